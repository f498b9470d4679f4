// Finds the wrappers that are written with four zeros, in place of no rectangle.
import ./layout { Layout }
import ./originals { Paired }
import ./scale { Scale }
import ./scale_guess

// Pairs the captures, and makes wrappers of the partners that both have four zeros. Pairing has to
// know what's a wrapper, so this takes all that have the zeros for wrappers, and tries again
// without any that prove not to be.
pub fn settle(edit ordinary: Layout, edit wide: Layout, given: Scale?) -> Paired {
  claim ordinary.is_kept_from(old ordinary) and wide.is_kept_from(old wide)
  claim given is none or given == result.scale

  var in_ordinary = ordinary.zeroed(), in_wide = wide.zeroed()
  while not in_ordinary.is_empty() and not in_wide.is_empty() {
    tried_ordinary = ordinary.with_wrappers(in_ordinary)
    tried_wide = wide.with_wrappers(in_wide)
    paired = scale_guess.pair_at_best(tried_ordinary, tried_wide, given)
    in_both = in_wide.filter(
      at => paired.originals[at] is some(original) and in_ordinary.has(original.index)
    )
    if in_both.size == in_ordinary.size == in_wide.size {
      ordinary = tried_ordinary
      wide = tried_wide
      return paired
    }

    in_ordinary = Set.of(in_both.filter_map(at => paired.originals[at]?.index))
    in_wide = in_both
  }

  scale_guess.pair_at_best(ordinary, wide, given)
}
