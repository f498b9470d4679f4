// Works out the corrections, and the layout that they give.
import ./anchors { Anchor, Sighting }
import ./comparison { Comparison }
import ./geometry { Axis, Rect, Span }
import ./intent
import ./layout { Layout, screen_index }
import ./placement { Correction, Part, Placed }
import ./scale

// What becomes of each element of the ultrawide capture, along each axis.
pub data Plan { x: List<Placed>, y: List<Placed> }

pub fn Plan.rect(self, index: Size) -> Rect { Rect { x: @x[index].span, y: @y[index].span } }

pub fn Plan.rects(self) -> List<Rect> { List.filled_by(@x.size, index => @rect(index)) }

pub fn Plan.is_corrected(self, index: Size) -> Bool {
  @x[index].correction != Correction {} or @y[index].correction != Correction {}
}

pub fn Plan.is_held_back(self, index: Size) -> Bool {
  @x[index].is_held_back or @y[index].is_held_back
}

fn is_visible(wide: Layout, index: Size) -> Bool {
  element = wide.elements[index]
  element.is_shown and element.role is not :click_area and element.rect.overlaps(wide.screen())
}

// Where in its parent an element ought to be, or none if following the parent will do.
fn goal_of(sighting: Sighting, better_anchor: Anchor?, is_parent_resized: Bool) -> Span? {
  // In a parent of the ordinary size, any anchor leads to the ordinary place.
  has_ordinary_room = is_parent_resized or not sighting.has_new_room()
  if has_ordinary_room and sighting.anchor() is not :adrift { return none }

  place = if has_ordinary_room { sighting.home } else { sighting.place(try better_anchor) }
  if not has_ordinary_room and sighting.is_at(place) { return none }

  // A size that's only off by rounding is left alone.
  is_right_size = scale.is_near(sighting.span.size, place.size, sighting.tolerance)
  if is_right_size { Span { start: place.start, size: sighting.span.size } } else { place }
}

fn parts_along(comparison: Comparison, axis: Axis, better_anchors: [Anchor?]) -> List<Part> {
  wide = comparison.wide
  var parts = List<Part>(), is_resized = List<Bool>()
  for index, element in wide.elements {
    span = element.rect.along(axis)
    var part = Part { parent: element.parent, span, is_visible: is_visible(wide, index) }
    var size = span.size
    if index != screen_index and comparison.originals[index] is some(original) {
      sighting = comparison.sighting(index, axis)
      if sighting.anchor() is not :adrift {
        part.home = sighting.home
        if is_resized[element.parent] { size = sighting.home.size }
      }

      if original.role is not :group {
        part.goal = goal_of(sighting, better_anchors[index], is_resized[element.parent])
        if part.goal is some(goal) { size = goal.size }
      }
    }

    parts.push(part)
    is_resized.push(size != span.size)
  }

  parts
}

fn place_along(comparison: Comparison, axis: Axis) -> List<Placed> {
  placement.place(parts_along(comparison, axis, intent.better_anchors(comparison, axis)))
}

pub fn Plan.new(comparison: Comparison) -> Plan {
  Plan { x: place_along(comparison, :horizontal), y: place_along(comparison, :vertical) }
}
