// Decides how each paired box may be treated, which takes both captures.
import ./geometry { Axis, Rect }
import ./layout { Element, Layout }
import ./scale { Scale, is_near }

pub type Role =
  | icon   // It has to keep its shape.
  | panel  // The file says that it may stretch.
  | plain  // It may stretch if that does no harm.
  // It's artwork that's zoomed to cover the screen, or a parent with its rectangle.
  | zoomed_backdrop

// Both its sides have changed, and by the same factor, give or take the rounding of all four.
fn is_zoomed(home: Rect, rect: Rect, tolerance: Int) -> Bool {
  longest_sides = max(home.x.size, home.y.size) + max(rect.x.size, rect.y.size)
  Axis.all.all(axis => not is_near(rect.along(axis).size, home.along(axis).size, tolerance))
    and rect.skew(home) <= tolerance * longest_sides
}

fn covers_screen(layout: Layout, index: Size) -> Bool {
  layout.screen().clipped(layout.elements[index].rect) == layout.screen()
}

// Artwork is an icon by default, unless it's more than half as wide or as tall as the screen.
fn is_small_artwork(element: Element, screen: Rect) -> Bool {
  not element.art.is_empty()
    and 2 * element.rect.x.size <= screen.x.size
    and 2 * element.rect.y.size <= screen.y.size
}

// The role of the element `at`, whose partner is at `index`, or none unless it's a box. It comes
// from the capture that isn't distorted, but if the game has kept the shape of large artwork, then
// so must the corrections.
pub fn role_of(ordinary: Layout, index: Size, wide: Layout, at: Size, scale: Scale) -> Role? {
  (was, now) = (ordinary.elements[index], wide.elements[at])
  if now.form is not :box { return none }

  is_zoomed_art =
    not now.art.is_empty() and is_zoomed(scale.rounded(was.bounds), now.rect, scale.tolerance())
  if is_zoomed_art and covers_screen(ordinary, index) and covers_screen(wide, at) {
    return :zoomed_backdrop
  }

  if was.form is :box {
    if was.kind == :panel { return :panel }
    if was.kind == :icon or is_small_artwork(was, ordinary.screen()) { return :icon }
  }

  if is_zoomed_art { :icon } else { :plain }
}
