// The two captures side by side. Indexes here are those of the ultrawide capture.
import ./anchors { Sighting }
import ./geometry { Axis, Rect }
import ./layout { Layout, screen_index }
import ./layout_file { Bounds }
import ./originals { Original, Paired }
import ./scale { Scale }
import ./wrappers

pub data Comparison {
  ordinary: Layout,
  wide: Layout,
  scale: Scale,
  originals: List<Original?>,  // An element with no partner has none.
  ignored: Set<Size> = Set(),  // What the player leaves out of it, and all that's in that.
} where originals.size == wide.elements.size

// The scale is guessed unless it's `given`.
pub fn Comparison.new(
  take ordinary: Layout,
  take wide: Layout,
  given: Scale? = none,
) -> Comparison {
  // Both layouts keep their parents, names, artwork, what's shown and their rectangles as written.
  claim result.ordinary.is_kept_from(old ordinary) and result.wide.is_kept_from(old wide)
  claim given is none or given == result.scale

  Paired { scale, originals } = wrappers.settle(edit ordinary, edit wide, given)
  Comparison { ordinary, wide, scale, originals }
}

// Requires that the element has a partner. Its ancestors then have partners too.
pub fn Comparison.original(self, index: Size) -> Original {
  @originals[index] else panic("the element has a partner")
}

// Its rectangle in the ordinary file, before any scaling or rounding.
pub fn Comparison.ordinary_bounds(self, index: Size) -> Bounds {
  @ordinary.elements[@original(index).source].bounds
}

pub fn Comparison.filled_screen(self, index: Size, axis: Axis) -> Bool {
  anchors.fills(@original(index).home.along(axis), @original(screen_index).home.along(axis).size)
}

// Compares the ordinary capture with the element at `rect`, in a parent at `parent_rect`.
pub fn Comparison.sighting_at(
  self,
  index: Size,
  axis: Axis,
  rect: Rect,
  parent_rect: Rect,
) -> Sighting {
  parent = @original(@wide.elements[index].parent)
  @original(index).sighting(parent, axis, rect, parent_rect, @scale)
}

// Compares the element's two captures.
pub fn Comparison.sighting(self, index: Size, axis: Axis) -> Sighting {
  element = @wide.elements[index]
  @sighting_at(index, axis, element.rect, @wide.elements[element.parent].rect)
}

// The elements that are in both captures, apart from the screen.
pub fn Comparison.paired(self) -> List<Size> {
  claim every index in result {
    0 < index < @originals.size and @originals[index] is not none
  }

  claim every index in 1..@originals.size { @originals[index] is none or result.has(index) }

  var paired = List<Size>()
  for index, original in @originals {
    if index != screen_index and original is not none { paired.push(index) }
  }

  paired
}

// The paired elements that the player doesn't ignore.
pub fn Comparison.judged(self) -> List<Size> { @paired().filter(index => not @ignored.has(index)) }

// It has a partner, and isn't a wrapper, a zoomed backdrop or a click area.
pub fn Comparison.has_own_anchor(self, index: Size) -> Bool {
  @originals[index] is some(original) and original.role is some(:icon | :panel | :plain)
}

// A chosen anchor passes over any other element.
pub fn Comparison.takes_anchors(self, index: Size) -> Bool {
  @has_own_anchor(index) and not @ignored.has(index)
}

// It has a partner, and isn't a wrapper, a zoomed backdrop or ignored.
pub fn Comparison.may_be_corrected(self, index: Size) -> Bool {
  @originals[index] is some(original)
    and @wide.elements[index].form is not :wrapper
    and original.role != :zoomed_backdrop
    and not @ignored.has(index)
}
