// Works out the corrections, and the layout that they give.
import ./anchors { Anchor, Sighting }
import ./comparison { Comparison }
import ./faults
import ./geometry { Axis, Rect, Span }
import ./intent
import ./layout { Layout, screen_index }
import ./placement { Correction, Part, Placed }
import ./scale

// What becomes of each element of the ultrawide capture, along each axis.
pub data Plan {
  x: List<Placed>,
  y: List<Placed>,
  better_x_anchors: List<Anchor?>,
  better_y_anchors: List<Anchor?>,
}

pub fn Plan.better_anchor(self, index: Size, axis: Axis) -> Anchor? {
  match axis {
    :horizontal => @better_x_anchors[index]
    :vertical => @better_y_anchors[index]
  }
}

pub fn Plan.rect(self, index: Size) -> Rect { Rect { x: @x[index].span, y: @y[index].span } }

pub fn Plan.rects(self) -> List<Rect> { List.filled_by(@x.size, index => @rect(index)) }

pub fn Plan.is_corrected(self, index: Size) -> Bool {
  @x[index].correction != Correction {} or @y[index].correction != Correction {}
}

pub fn Plan.is_held_back(self, index: Size) -> Bool {
  @x[index].is_held_back or @y[index].is_held_back
}

fn is_visible(wide: Layout, index: Size) -> Bool {
  element = wide.elements[index]
  element.is_shown and element.role is not :click_area and element.rect.overlaps(wide.screen())
}

// The player can see some of it.
spec fn can_be_seen(wide: Layout, index: Int) -> Bool {
  (element, screen) = (wide.elements[index], wide.elements[0].rect)
  element.is_shown
    and element.role is not :click_area
    and max(element.rect.x.start, screen.x.start)
      < min(element.rect.x.start + element.rect.x.size, screen.x.start + screen.x.size)
    and max(element.rect.y.start, screen.y.start)
      < min(element.rect.y.start + element.rect.y.size, screen.y.start + screen.y.size)
}

// Along this axis, its parent has the ordinary size, and it has its ordinary place in that parent,
// give or take rounding. The parent can be anywhere.
spec fn merely_follows(comparison: Comparison, index: Int, axis: Axis) -> Bool {
  element = comparison.wide.elements[index]
  original = comparison.originals[index] else return false
  parent_original = comparison.originals[element.parent] else return false
  (span, parent) =
    (element.rect.along(axis), comparison.wide.elements[element.parent].rect.along(axis))
  (home, parent_home) = (original.home.along(axis), parent_original.home.along(axis))
  -2 <= parent.size - parent_home.size <= 2
    and -2 <= span.size - home.size <= 2
    and -2 <= (span.start - parent.start) - (home.start - parent_home.start) <= 2
}

// What the corrections promise for one element, along one axis.
spec fn keeps_the_rules(comparison: Comparison, axis: Axis, placed: [Placed], index: Int) -> Bool {
  element = comparison.wide.elements[index]
  (span, parent) =
    (element.rect.along(axis), comparison.wide.elements[element.parent].rect.along(axis))
  (after, parent_after, correction) =
    (placed[index].span, placed[element.parent].span, placed[index].correction)
  screen_size = comparison.wide.elements[0].rect.along(axis).size
  is_on_screen =
    not can_be_seen(comparison.wide, index) or placement.stays_on_screen(span, after, screen_size)
  is_spared = not merely_follows(comparison, index, axis) or correction == Correction {}

  // In a parent that has only moved, it ends up where that move and its own correction take it.
  adds_up = parent_after.size != parent.size
    or (after.start == span.start + (parent_after.start - parent.start) + correction.shift
      and after.size == span.size + correction.growth)
  is_on_screen and is_spared and adds_up
}

// A parent that's only a few pixels wide can stretch by too little for its children to be seen as
// anchored to it. They show it by their proportions.
fn goes_with_parent(sighting: Sighting, is_parent_resized: Bool) -> Bool {
  sighting.anchor() is not :adrift or (is_parent_resized and sighting.is_proportional())
}

// Where an element goes when its parent gets its ordinary size back. A hairline that was rounded
// away in the ordinary capture keeps its thickness, since to vanish would hold its parent back.
fn home_of(sighting: Sighting) -> Span {
  is_hairline = sighting.home.size == 0 and not sighting.has_new_size()
  if is_hairline { Span { ..sighting.home, size: sighting.span.size } } else { sighting.home }
}

// Where in its parent an element ought to be, or none if following the parent will do.
fn goal_of(sighting: Sighting, better_anchor: Anchor?, is_parent_resized: Bool) -> Span? {
  // In a parent of the ordinary size, any anchor leads to the ordinary place.
  has_ordinary_room = is_parent_resized or not sighting.has_new_room()
  if has_ordinary_room and goes_with_parent(sighting, is_parent_resized) { return none }

  place = if has_ordinary_room { sighting.home } else { sighting.place(try better_anchor) }
  if not has_ordinary_room and sighting.is_at(place) { return none }

  // A size that's only off by rounding is left alone.
  is_right_size = scale.is_near(sighting.span.size, place.size, sighting.tolerance)
  if is_right_size { Span { start: place.start, size: sighting.span.size } } else { place }
}

spec fn describes(comparison: Comparison, axis: Axis, part: Part, index: Int) -> Bool {
  element = comparison.wide.elements[index]
  part.parent == element.parent
    and part.span == element.rect.along(axis)
    and part.is_visible == can_be_seen(comparison.wide, index)
    and (index == 0 or part.goal is none or not merely_follows(comparison, index, axis))
}

fn parts_along(comparison: Comparison, axis: Axis, better_anchors: [Anchor?]) -> List<Part> {
  claim result.size == comparison.wide.elements.size
  claim every index, part in result { describes(comparison, axis, part, index) }

  wide = comparison.wide
  var parts = List<Part>(), is_resized = List<Bool>()
  for index, element in wide.elements {
    invariant parts.size == index
    invariant every done in 0..index { describes(comparison, axis, parts[done], done) }

    span = element.rect.along(axis)
    var part = Part { parent: element.parent, span, is_visible: is_visible(wide, index) }
    var size = span.size
    if index != screen_index and comparison.originals[index] is some(original) {
      sighting = comparison.sighting(index, axis)
      if goes_with_parent(sighting, is_resized[element.parent]) {
        home = home_of(sighting)
        part.home = home
        if is_resized[element.parent] { size = home.size }
      }

      if original.role is not :group {
        part.goal = goal_of(sighting, better_anchors[index], is_resized[element.parent])
        if part.goal is some(goal) { size = goal.size }
      }
    }

    parts.push(part)
    is_resized.push(size != span.size)
  }

  parts
}

fn plan_with(comparison: Comparison, suspects: Set<Size>) -> Plan {
  claim result.x.size == result.y.size == comparison.wide.elements.size
  claim every index in 1..comparison.wide.elements.size {
    keeps_the_rules(comparison, :horizontal, result.x, index)
      and keeps_the_rules(comparison, :vertical, result.y, index)
  }

  better_x_anchors = intent.better_anchors(comparison, :horizontal, suspects)
  better_y_anchors = intent.better_anchors(comparison, :vertical, suspects)
  Plan {
    x: placement.place(parts_along(comparison, :horizontal, better_x_anchors)),
    y: placement.place(parts_along(comparison, :vertical, better_y_anchors)),
    better_x_anchors,
    better_y_anchors,
  }
}

// An anchor can look right and still run an element into another. So this tries a plan, suspects
// whatever overlaps in it, and tries again. It returns the suspects that left the fewest overlaps.
fn find_suspects(comparison: Comparison) -> Set<Size> {
  var suspects = Set<Size>(), best = Set<Size>(), fewest = Int.max_value()
  loop {
    overlaps = faults.new_overlaps(comparison, plan_with(comparison, suspects).rects())
    if overlaps.size < fewest { (best, fewest) = (suspects, overlaps.size) }

    known = suspects.size
    for (first, second) in overlaps {
      // Moving an ancestor that they share would move them both.
      shared = comparison.wide.common_ancestor(first, second)
      lineages = comparison.wide.lineage(first) + comparison.wide.lineage(second)
      suspects.extend(lineages.filter(index => index > shared))
    }

    if suspects.size == known { return best }
  }
}

pub fn Plan.new(comparison: Comparison) -> Plan {
  claim result.x.size == result.y.size == comparison.wide.elements.size
  claim every index in 1..comparison.wide.elements.size {
    keeps_the_rules(comparison, :horizontal, result.x, index)
      and keeps_the_rules(comparison, :vertical, result.y, index)
  }

  plan_with(comparison, find_suspects(comparison))
}
