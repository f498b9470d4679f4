// Finds what the ordinary capture says about each element of the ultrawide one, at one scale.
import ./anchors { Sighting }
import ./backdrops
import ./geometry { Axis, Rect }
import ./layout { Layout, screen_index }
import ./pairing
import ./roles { Role }
import ./scale { Scale }

// What the ordinary capture says about an element.
pub data Original {
  index: Size,   // Its index in the ordinary capture.
  role: Role?,   // A wrapper or a click area has none.
  source: Size,  // Whose rectangle it has there, which is its own unless it's a wrapper.
  home: Rect,    // Its ordinary rectangle, at the ultrawide capture's scale.
}

// Compares it with the element at `rect`, in a parent that's now at `parent_rect`.
pub fn Original.sighting(
  self,
  parent: Original,
  axis: Axis,
  rect: Rect,
  parent_rect: Rect,
  scale: Scale,
) -> Sighting {
  parent_home = parent.home.along(axis)
  Sighting {
    home: @home.along(axis).within(parent_home),
    home_room: parent_home.size,
    span: rect.along(axis).within(parent_rect.along(axis)),
    room: parent_rect.along(axis).size,
    tolerance: scale.tolerance(),
  }
}

// Each ultrawide element's original at this scale, or none if it has no partner.
pub data Paired { scale: Scale, originals: List<Original?> }

pub fn find(ordinary: Layout, wide: Layout, scale: Scale) -> Paired {
  partners = pairing.pair(ordinary, wide, scale)
  var originals = List.filled_by(partners.size, at => {
    index = try partners[at]
    role = roles.role_of(ordinary, index, wide, at, scale)

    // A wrapper goes wherever its parent does, even if its partner has a rectangle of its own.
    var holder = at
    while holder != screen_index and wide.elements[holder].form is :wrapper {
      holder = wide.elements[holder].parent
    }

    source = partners[holder] else panic("an element is only paired if its parent is")
    some(Original { index, role, source, home: scale.rounded(ordinary.elements[source].bounds) })
  })

  backdrops.include_parents(edit originals, wide, scale)
  Paired { scale, originals }
}
