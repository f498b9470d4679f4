// Guesses how large the game draws its interface on the ultrawide screen. Most games either scale
// it with the screen's height, or draw it at one size.
import ./geometry { Axis }
import ./layout { Layout, screen_index }
import ./originals { Paired }
import ./scale { Scale, is_near }

// Counts the elements that have the height which the scale predicts, apart from any that fill the
// screen, as those do so at every scale.
fn count_predicted_heights(paired: Paired, wide: Layout) -> Int {
  var count = 0
  for index, element in wide.elements {
    original = paired.originals[index] else continue
    is_predicted = is_near(original.home.y.size, element.rect.y.size, paired.scale.tolerance())
    if is_predicted and element.rect.y.size < wide.screen().y.size { count += 1 }
  }

  count
}

// Counts each element once for each axis along which it has kept its size and stuck to an anchor.
// Again, filling the screen shows nothing.
fn count_anchored(paired: Paired, wide: Layout) -> Int {
  var count = 0
  for index in screen_index + 1..wide.elements.size {
    original = paired.originals[index] else continue
    element = wide.elements[index]
    parent =
      paired.originals[element.parent] else panic("an element is only paired if its parent is")
    parent_rect = wide.elements[element.parent].rect
    count += Axis.all.count(axis => {
      sighting = original.sighting(parent, axis, element.rect, parent_rect, paired.scale)
      sighting.anchor().is_fixed and sighting.span.size != wide.screen().along(axis).size
    })
  }

  count
}

fn explains_more(paired: Paired, rival: Paired, wide: Layout) -> Bool {
  lead = count_predicted_heights(paired, wide) - count_predicted_heights(rival, wide)
  if lead != 0 { return lead > 0 }

  // The heights of thin bars, or of things taller than the screen, don't tell the two apart.
  count_anchored(paired, wide) > count_anchored(rival, wide)
}

// Pairs the captures at the scale that's `given`, or else at whichever explains more.
pub fn pair_at_best(ordinary: Layout, wide: Layout, given: Scale?) -> Paired {
  claim given is none or given == result.scale

  if given is some(known) { return originals.find(ordinary, wide, known) }

  by_height = Scale { from: ordinary.screen().y.size, to: wide.screen().y.size }
  scaled = originals.find(ordinary, wide, by_height)
  if by_height.from == by_height.to { return scaled }

  unscaled = originals.find(ordinary, wide, scale.same_size)
  if explains_more(unscaled, scaled, wide) { unscaled } else { scaled }
}
