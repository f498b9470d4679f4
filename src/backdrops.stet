// Extends a zoomed backdrop to the parents that were zoomed with it. roles.stet finds its artwork.
import ./geometry { Axis, Rect }
import ./layout { Layout, screen_index }
import ./originals { Original }
import ./scale { Scale, is_near }

fn is_same_place(a: Rect, b: Rect, tolerance: Int) -> Bool {
  Axis.all.all(axis => {
    (first, second) = (a.along(axis), b.along(axis))
    is_near(first.start, second.start, tolerance) and is_near(first.size, second.size, tolerance)
  })
}

// A parent that has a zoomed backdrop's rectangle in both captures is part of that backdrop, and so
// may its own parent be.
fn include_parents_of(
  edit originals: List<Original?>,
  wide: Layout,
  backdrop: Size,
  tolerance: Int,
) {
  home = originals[backdrop]?.home else panic("a backdrop has a partner")
  var at = wide.elements[backdrop].parent
  while at != screen_index {
    edit parent = originals[at] else panic("an element is only paired if its parent is")
    has_its_rect = is_same_place(parent.home, home, tolerance)
      and is_same_place(wide.elements[at].rect, wide.elements[backdrop].rect, tolerance)
    if not has_its_rect { return }

    if parent.role is not none { parent.role = :zoomed_backdrop }
    at = wide.elements[at].parent
  }
}

pub fn include_parents(edit originals: List<Original?>, wide: Layout, scale: Scale) {
  for at in 0..originals.size {
    if originals[at]?.role == :zoomed_backdrop {
      include_parents_of(edit originals, wide, at, scale.tolerance())
    }
  }
}
