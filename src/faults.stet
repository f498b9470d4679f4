// Finds what's wrong on the ultrawide screen. Each function takes a rectangle for every element of
// the ultrawide capture, so it can judge the corrected layout as well as the captured one.
import ./anchors { Sighting }
import ./comparison { Comparison }
import ./geometry { Axis, Rect, Span }
import ./layout { screen_index }
import ./layout_file
import ./scale { is_near }

pub data Faults {
  distorted_icons: List<Size>,
  new_overlaps: List<(Size, Size)>,
  separated_clicks: List<Size>,
}

// An icon that has only become larger or smaller still has its shape.
fn is_distorted(home: Rect, rect: Rect, tolerance: Int) -> Bool {
  has_its_size =
    Axis.all.all(axis => is_near(rect.along(axis).size, home.along(axis).size, tolerance))
  skew = (i128(rect.x.size) * home.y.size - i128(rect.y.size) * home.x.size).abs()
  not has_its_size and skew > tolerance * max(home.x.size, home.y.size)
}

fn distorted_icons(comparison: Comparison, rects: [Rect]) -> List<Size> {
  comparison.paired().filter(index => {
    original = comparison.original(index)
    original.role is :icon
      and is_distorted(original.home, rects[index], comparison.scale.tolerance())
  })
}

// A click area that filled its button has to go on filling it. A smaller one has to be anchored.
pub fn is_separated(area: Sighting) -> Bool {
  if area.has_new_room() and anchors.fills(area.home, area.home_room) {
    not area.is_at(area.place(:stretch)) and not area.is_proportional()
  } else {
    area.anchor() is :adrift
  }
}

fn separated_clicks(comparison: Comparison, rects: [Rect]) -> List<Size> {
  comparison.paired().filter(index => {
    button = rects[comparison.wide.elements[index].parent]
    comparison.original(index).role is :click_area
      and Axis.all.any(
        axis => is_separated(comparison.sighting_at(index, axis, rects[index], button))
      )
  })
}

// A frame that has children and no artwork only arranges them, so it can't hide anything.
fn is_drawn(comparison: Comparison, index: Size) -> Bool {
  element = comparison.wide.elements[index]
  element.is_shown
    and element.role is not :group | :click_area
    and (element.children.is_empty() or not element.art.is_empty())
}

fn was_overlapping(comparison: Comparison, first: Size, second: Size) -> Bool {
  claim result == not were_apart(comparison, (first, second))

  elements = comparison.ordinary.elements
  (a, b) = (elements[comparison.original(first).index], elements[comparison.original(second).index])
  a.rect.overlaps(b.rect) or layout_file.overlap(a.bounds, b.bounds)
}

// Both are in the ordinary capture, and they're apart there, both before and after rounding.
spec fn were_apart(comparison: Comparison, pair: (Size, Size)) -> Bool {
  opaque
  some(some(first)) = comparison.originals.get(pair.0) else return false
  some(some(second)) = comparison.originals.get(pair.1) else return false
  a = comparison.ordinary.elements.get(first.index) else return false
  b = comparison.ordinary.elements.get(second.index) else return false
  (are_disjoint(a.rect.x, b.rect.x) or are_disjoint(a.rect.y, b.rect.y))
    and layout_file.are_apart(a.bounds, b.bounds)
}

spec fn are_disjoint(a: Span, b: Span) -> Bool {
  a.size <= 0 or b.size <= 0 or a.start + a.size <= b.start or b.start + b.size <= a.start
}

// The nearest ancestor that's drawn, or else the screen.
fn backing(comparison: Comparison, index: Size) -> Size {
  var at = comparison.wide.elements[index].parent
  while at != screen_index and not is_drawn(comparison, at) {
    at = comparison.wide.elements[at].parent
  }

  at
}

// When two panels collide, what's on them collides too. This keeps just the panels.
fn outermost(comparison: Comparison, overlaps: [(Size, Size)]) -> List<(Size, Size)> {
  known = Set.of(overlaps)
  overlaps.filter(((first, second)) => {
    behind_second = backing(comparison, second)
    not known.has((backing(comparison, first), second))
      and not known.has((min(first, behind_second), max(first, behind_second)))
  })
}

pub fn new_overlaps(comparison: Comparison, rects: [Rect]) -> List<(Size, Size)> {
  claim every pair in result { were_apart(comparison, pair) }

  screen = comparison.wide.screen()
  on_screen = rects.map(rect => rect.clipped(screen))
  drawn = comparison.paired().filter(index => is_drawn(comparison, index))
  var overlaps = List<(Size, Size)>()
  geometry.each_overlap(on_screen, drawn, comparison.scale.tolerance(), (first, second) => {
    invariant every pair in overlaps { were_apart(comparison, pair) }

    if not was_overlapping(comparison, first, second)
        and comparison.wide.common_ancestor(first, second) != first {
      overlaps.push((first, second))
    }
  })

  outermost(comparison, overlaps.sorted())
}

pub fn find(comparison: Comparison, rects: [Rect]) -> Faults {
  claim every pair in result.new_overlaps { were_apart(comparison, pair) }

  Faults {
    distorted_icons: distorted_icons(comparison, rects),
    new_overlaps: new_overlaps(comparison, rects),
    separated_clicks: separated_clicks(comparison, rects),
  }
}
