// Lemmas and terms that only the proofs in faults.stet use.
part of faults

spec fn has_stand_in(wide: Layout, overlaps: [(Size, Size)], pair: (Size, Size)) -> Bool {
  any outer in overlaps {
    outer.0 + outer.1 < pair.0 + pair.1 and stands_for(wide, outer, pair)
  }
}

// Going from one stand-in to the next has to end at a pair that's kept.
proof fn reaches_kept(
  wide: Layout,
  overlaps: [(Size, Size)],
  kept: [(Size, Size)],
  pair: (Size, Size),
) {
  require overlaps.has(pair),
    every each in overlaps { kept.has(each) or has_stand_in(wide, overlaps, each) }
  decreases pair.0 + pair.1
  claim is_listed(wide, kept, pair)

  if kept.has(pair) {
    prove stands_for(wide, pair, pair)  // The chain ends here.
  } else if overlaps.first_where(
    outer => outer.0 + outer.1 < pair.0 + pair.1 and stands_for(wide, outer, pair)
  ) is some(middle) {
    reaches_kept(wide, overlaps, kept, middle)
    if kept.first_where(outer => stands_for(wide, outer, middle)) is some(outer) {
      stands_for_twice(wide, outer, middle, pair)
    }
  }
}

proof fn stands_for_twice(
  wide: Layout,
  outer: (Size, Size),
  middle: (Size, Size),
  inner: (Size, Size),
) {
  require stands_for(wide, outer, middle), stands_for(wide, middle, inner)
  claim stands_for(wide, outer, inner)

  // Either of each pair may lie in either of the next.
  layout.within_twice(wide, inner.0, middle.0, outer.0)
  layout.within_twice(wide, inner.0, middle.0, outer.1)
  layout.within_twice(wide, inner.0, middle.1, outer.0)
  layout.within_twice(wide, inner.0, middle.1, outer.1)
  layout.within_twice(wide, inner.1, middle.0, outer.0)
  layout.within_twice(wide, inner.1, middle.0, outer.1)
  layout.within_twice(wide, inner.1, middle.1, outer.0)
  layout.within_twice(wide, inner.1, middle.1, outer.1)
}

// The two were apart, and neither holds the other.
spec fn are_strangers(comparison: Comparison, pair: (Size, Size)) -> Bool {
  were_apart(comparison, pair) and not comparison.wide.is_within(pair.1, pair.0)
}

spec fn ordered(a: Size, b: Size) -> (Size, Size) { (min(a, b), max(a, b)) }

spec fn is_swept(
  comparison: Comparison,
  rects: [Rect],
  overlaps: [(Size, Size)],
  a: Size,
  b: Size,
) -> Bool {
  a >= rects.size
    or b >= rects.size
    or not geometry.share_more_than(rects[a], rects[b], rules.slack(comparison))
    or not are_strangers(comparison, ordered(a, b))
    or overlaps.has(ordered(a, b))
}
