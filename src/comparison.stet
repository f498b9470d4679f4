// The two captures side by side. Indexes here are those of the ultrawide capture.
import ./anchors { Anchor, Sighting }
import ./geometry { Axis, Rect }
import ./layout { Layout, screen_index }
import ./layout_file { Bounds }
import ./pairing
import ./roles { Role }
import ./scale { Scale, is_near }

// What the ordinary capture says about an element.
pub data Original {
  index: Size,   // Its index in the ordinary capture.
  role: Role?,   // A wrapper or a click area has none.
  source: Size,  // Whose rectangle it has there, which is its own unless it's a wrapper.
  home: Rect,    // Its ordinary rectangle, at the ultrawide capture's scale.
}

// The anchors that the player has chosen, for the elements that take them.
pub data Chosen { across: Map<Size, Anchor> = Map(), down: Map<Size, Anchor> = Map() }

pub fn Chosen.is_empty(self) -> Bool { @across.is_empty() and @down.is_empty() }

pub fn Chosen.anchor(self, index: Size, axis: Axis) -> Anchor? {
  match axis {
    :horizontal => @across.get(index)
    :vertical => @down.get(index)
  }
}

pub data Comparison {
  ordinary: Layout,
  wide: Layout,
  scale: Scale,
  originals: List<Original?>,  // An element with no partner has none.

  // What the player's choices come to, which choices.stet fills in.
  ignored: Set<Size> = Set(),  // This includes all that's in an ignored element.
  chosen: Chosen = Chosen {},
  unmatched: List<Text> = [],  // The `element` of each choice that matches nothing.
} where originals.size == wide.elements.size

fn is_same_place(a: Rect, b: Rect, tolerance: Int) -> Bool {
  Axis.all.all(axis => {
    (first, second) = (a.along(axis), b.along(axis))
    is_near(first.start, second.start, tolerance) and is_near(first.size, second.size, tolerance)
  })
}

// A parent that has a zoomed backdrop's rectangle in both captures is part of that backdrop, and so
// may its own parent be.
fn include_parents(edit originals: List<Original?>, wide: Layout, backdrop: Size, tolerance: Int) {
  home = originals[backdrop]?.home else panic("a backdrop has a partner")
  var at = wide.elements[backdrop].parent
  while at != screen_index {
    edit parent = originals[at] else panic("an element is only paired if its parent is")
    has_its_rect = is_same_place(parent.home, home, tolerance)
      and is_same_place(wide.elements[at].rect, wide.elements[backdrop].rect, tolerance)
    if not has_its_rect { return }

    if parent.role is not none { parent.role = :zoomed_backdrop }
    at = wide.elements[at].parent
  }
}

fn find_originals(ordinary: Layout, wide: Layout, scale: Scale) -> List<Original?> {
  partners = pairing.pair(ordinary, wide, scale)
  var originals = List.filled_by(partners.size, at => {
    index = try partners[at]
    role = roles.role_of(ordinary, index, wide, at, scale)

    // A wrapper goes wherever its parent does, even if its partner has a rectangle of its own.
    var holder = at
    while holder != screen_index and wide.elements[holder].form is :wrapper {
      holder = wide.elements[holder].parent
    }

    source = partners[holder] else panic("an element is only paired if its parent is")
    some(Original { index, role, source, home: scale.rounded(ordinary.elements[source].bounds) })
  })

  for at in 0..originals.size {
    if originals[at]?.role == :zoomed_backdrop {
      include_parents(edit originals, wide, at, scale.tolerance())
    }
  }

  originals
}

// Counts the elements that have the height which the scale predicts, apart from any that fill the
// screen, as those do so at every scale.
fn count_predicted_heights(originals: [Original?], wide: Layout, scale: Scale) -> Int {
  var count = 0
  for index, element in wide.elements {
    original = originals[index] else continue
    is_explained = is_near(original.home.y.size, element.rect.y.size, scale.tolerance())
    if is_explained and element.rect.y.size < wide.screen().y.size { count += 1 }
  }

  count
}

// Counts each element once for each axis along which it has kept its size and stuck to an anchor.
// Again, filling the screen shows nothing.
fn Comparison.count_anchored(self) -> Int {
  @paired().sum(index => Axis.all.count(axis => {
    sighting = @sighting(index, axis)
    sighting.anchor().is_fixed and sighting.span.size != @wide.screen().along(axis).size
  }))
}

// Most games either scale their interface with the screen's height, or draw it at one size. Unless
// the scale is given, this takes whichever explains more.
fn at_best_scale(take ordinary: Layout, take wide: Layout, given: Scale?) -> Comparison {
  claim identical(result.ordinary, old ordinary) and identical(result.wide, old wide)
  claim given is none or given == result.scale

  if given is some(known) {
    originals = find_originals(ordinary, wide, known)
    return Comparison { ordinary, wide, scale: known, originals }
  }

  by_height = Scale { from: ordinary.screen().y.size, to: wide.screen().y.size }
  originals = find_originals(ordinary, wide, by_height)
  if by_height.from == by_height.to {
    return Comparison { ordinary, wide, scale: by_height, originals }
  }

  unscaled = find_originals(ordinary, wide, scale.same_size)
  lead = count_predicted_heights(originals, wide, by_height)
    - count_predicted_heights(unscaled, wide, scale.same_size)
  if lead > 0 {
    return Comparison { ordinary, wide, scale: by_height, originals }
  }

  if lead < 0 {
    return Comparison { ordinary, wide, scale: scale.same_size, originals: unscaled }
  }

  // The heights of thin bars, or of things taller than the screen, don't tell the two apart.
  first = Comparison { ordinary, wide, scale: by_height, originals }
  second = Comparison { ordinary, wide, scale: scale.same_size, originals: unscaled }
  if second.count_anchored() > first.count_anchored() { second } else { first }
}

// Four zeros only make a wrapper if its partner has them too, and yet pairing has to know what's a
// wrapper. So this takes them all for wrappers, and tries again without any that prove not to be.
pub fn Comparison.new(
  take ordinary: Layout,
  take wide: Layout,
  given: Scale? = none,
) -> Comparison {
  claim result.ordinary.is_written_like(old ordinary) and result.wide.is_written_like(old wide)
  claim given is none or given == result.scale

  var in_ordinary = ordinary.zeroed(), in_wide = wide.zeroed()
  while not in_ordinary.is_empty() and not in_wide.is_empty() {
    tried = at_best_scale(ordinary.with_wrappers(in_ordinary), wide.with_wrappers(in_wide), given)
    in_both = in_wide.filter(
      at => tried.originals[at] is some(original) and in_ordinary.has(original.index)
    )
    if in_both.size == in_ordinary.size == in_wide.size { return tried }

    in_ordinary = Set.of(in_both.map(at => tried.original(at).index))
    in_wide = in_both
  }

  at_best_scale(ordinary, wide, given)
}

// Requires that the element has a partner. Its ancestors then have partners too.
pub fn Comparison.original(self, index: Size) -> Original {
  @originals[index] else panic("the element has a partner")
}

// Its rectangle in the ordinary file, before any scaling or rounding.
pub fn Comparison.ordinary_bounds(self, index: Size) -> Bounds {
  @ordinary.elements[@original(index).source].bounds
}

pub fn Comparison.filled_screen(self, index: Size, axis: Axis) -> Bool {
  anchors.fills(@original(index).home.along(axis), @original(screen_index).home.along(axis).size)
}

// Compares the ordinary capture with the element at `rect`, in a parent at `parent_rect`.
pub fn Comparison.sighting_at(
  self,
  index: Size,
  axis: Axis,
  rect: Rect,
  parent_rect: Rect,
) -> Sighting {
  parent_home = @original(@wide.elements[index].parent).home.along(axis)
  Sighting {
    home: @original(index).home.along(axis).within(parent_home),
    home_room: parent_home.size,
    span: rect.along(axis).within(parent_rect.along(axis)),
    room: parent_rect.along(axis).size,
    tolerance: @scale.tolerance(),
  }
}

// Compares the element's two captures.
pub fn Comparison.sighting(self, index: Size, axis: Axis) -> Sighting {
  element = @wide.elements[index]
  @sighting_at(index, axis, element.rect, @wide.elements[element.parent].rect)
}

// The elements that are in both captures, apart from the screen.
pub fn Comparison.paired(self) -> List<Size> {
  claim every index in result {
    0 < index < @originals.size and @originals[index] is not none
  }

  claim every index in 1..@originals.size { @originals[index] is none or result.has(index) }

  var paired = List<Size>()
  for index, original in @originals {
    if index != screen_index and original is not none { paired.push(index) }
  }

  paired
}

// The paired elements that the player doesn't ignore.
pub fn Comparison.judged(self) -> List<Size> { @paired().filter(index => not @ignored.has(index)) }

// It has a partner, and isn't a wrapper, a zoomed backdrop or a click area.
pub fn Comparison.has_own_anchor(self, index: Size) -> Bool {
  @originals[index] is some(original) and original.role is some(:icon | :panel | :plain)
}

// A chosen anchor passes over any other element.
pub fn Comparison.takes_anchors(self, index: Size) -> Bool {
  @has_own_anchor(index) and not @ignored.has(index)
}

// It has a partner, and isn't a wrapper, a zoomed backdrop or ignored.
pub fn Comparison.may_be_corrected(self, index: Size) -> Bool {
  @originals[index] is some(original)
    and @wide.elements[index].form is not :wrapper
    and original.role != :zoomed_backdrop
    and not @ignored.has(index)
}
