// Works out the corrections, and the layout that they give.
import ./anchors { Anchor, Sighting }
import ./comparison { Comparison }
import ./faults
import ./geometry { Axis, Rect, Span }
import ./intent
import ./layout { Layout, screen_index }
import ./placement { Correction, Part, Placed }
import ./scale

// What becomes of each element of the ultrawide capture, along each axis.
pub data Plan {
  x: List<Placed>,
  y: List<Placed>,
  better_x_anchors: List<Anchor?>,
  better_y_anchors: List<Anchor?>,
}

pub fn Plan.better_anchor(self, index: Size, axis: Axis) -> Anchor? {
  match axis {
    :horizontal => @better_x_anchors[index]
    :vertical => @better_y_anchors[index]
  }
}

pub fn Plan.rect(self, index: Size) -> Rect { Rect { x: @x[index].span, y: @y[index].span } }

pub fn Plan.rects(self) -> List<Rect> { List.filled_by(@x.size, index => @rect(index)) }

pub fn Plan.is_corrected(self, index: Size) -> Bool {
  @x[index].correction != Correction {} or @y[index].correction != Correction {}
}

pub fn Plan.is_held_back(self, index: Size) -> Bool {
  @x[index].is_held_back or @y[index].is_held_back
}

fn is_visible(wide: Layout, index: Size) -> Bool {
  element = wide.elements[index]
  element.is_shown and element.role is not :click_area and element.rect.overlaps(wide.screen())
}

// Where in its parent an element ought to be, or none if following the parent will do.
fn goal_of(sighting: Sighting, better_anchor: Anchor?, is_parent_resized: Bool) -> Span? {
  // In a parent of the ordinary size, any anchor leads to the ordinary place.
  has_ordinary_room = is_parent_resized or not sighting.has_new_room()
  if has_ordinary_room and sighting.anchor() is not :adrift { return none }

  place = if has_ordinary_room { sighting.home } else { sighting.place(try better_anchor) }
  if not has_ordinary_room and sighting.is_at(place) { return none }

  // A size that's only off by rounding is left alone.
  is_right_size = scale.is_near(sighting.span.size, place.size, sighting.tolerance)
  if is_right_size { Span { start: place.start, size: sighting.span.size } } else { place }
}

fn parts_along(comparison: Comparison, axis: Axis, better_anchors: [Anchor?]) -> List<Part> {
  wide = comparison.wide
  var parts = List<Part>(), is_resized = List<Bool>()
  for index, element in wide.elements {
    span = element.rect.along(axis)
    var part = Part { parent: element.parent, span, is_visible: is_visible(wide, index) }
    var size = span.size
    if index != screen_index and comparison.originals[index] is some(original) {
      sighting = comparison.sighting(index, axis)
      if sighting.anchor() is not :adrift {
        part.home = sighting.home
        if is_resized[element.parent] { size = sighting.home.size }
      }

      if original.role is not :group {
        part.goal = goal_of(sighting, better_anchors[index], is_resized[element.parent])
        if part.goal is some(goal) { size = goal.size }
      }
    }

    parts.push(part)
    is_resized.push(size != span.size)
  }

  parts
}

fn plan_with(comparison: Comparison, suspects: Set<Size>) -> Plan {
  better_x_anchors = intent.better_anchors(comparison, :horizontal, suspects)
  better_y_anchors = intent.better_anchors(comparison, :vertical, suspects)
  Plan {
    x: placement.place(parts_along(comparison, :horizontal, better_x_anchors)),
    y: placement.place(parts_along(comparison, :vertical, better_y_anchors)),
    better_x_anchors,
    better_y_anchors,
  }
}

// An anchor can look right and still run an element into another. So this tries a plan, suspects
// whatever overlaps in it, and tries again. It returns the suspects that left the fewest overlaps.
fn find_suspects(comparison: Comparison) -> Set<Size> {
  var suspects = Set<Size>(), best = Set<Size>(), fewest = Int.max_value()
  loop {
    overlaps = faults.new_overlaps(comparison, plan_with(comparison, suspects).rects())
    if overlaps.size < fewest { (best, fewest) = (suspects, overlaps.size) }

    known = suspects.size
    for (first, second) in overlaps {
      // Moving an ancestor that they share would move them both.
      shared = comparison.wide.common_ancestor(first, second)
      lineages = comparison.wide.lineage(first) + comparison.wide.lineage(second)
      suspects.extend(lineages.filter(index => index > shared))
    }

    if suspects.size == known { return best }
  }
}

pub fn Plan.new(comparison: Comparison) -> Plan { plan_with(comparison, find_suspects(comparison)) }
