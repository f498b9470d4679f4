// Finds what's wrong on the ultrawide screen. Each function takes a rectangle for every element of
// the ultrawide capture, so it can judge the corrected layout as well as the captured one.
part proofs/faults

import ./anchors { Sighting }
import ./comparison { Comparison }
import ./geometry { Axis, Rect, Span }
import ./layout { Layout, screen_index }
import ./layout_file
import ./rules { is_listed, newly_overlap, stands_for, were_apart }
import ./scale { is_near }

pub data Faults {
  distorted_icons: List<Size>,
  new_overlaps: List<(Size, Size)>,
  separated_clicks: List<Size>,
}

// An icon that has only become larger or smaller still has its shape.
fn is_distorted(home: Rect, rect: Rect, tolerance: Int) -> Bool {
  has_its_size =
    Axis.all.all(axis => is_near(rect.along(axis).size, home.along(axis).size, tolerance))
  not has_its_size and rect.skew(home) > tolerance * max(home.x.size, home.y.size)
}

fn distorted_icons(comparison: Comparison, rects: [Rect]) -> List<Size> {
  require rects.size == comparison.wide.elements.size
  claim every index in 1..rects.size {
    result.has(index) == rules.is_distorted_icon(comparison, rects, index)
  }

  comparison.judged().filter(index => {
    original = comparison.original(index)
    original.role == :icon
      and is_distorted(original.home, rects[index], comparison.scale.tolerance())
  })
}

// A click area that filled its button has to go on filling it. A smaller one has to be anchored.
pub fn is_separated(area: Sighting) -> Bool {
  claim if area.tolerance >= 0 and rules.child_of(area).has_come_loose() { result }
  claim if area.tolerance >= 0 and rules.child_of(area).is_outgrown() { result }

  if area.has_new_room() and anchors.fills(area.home, area.home_room) {
    // One that had the button's own edges has no margin for stretching to magnify.
    has_margin = area.home != Span { start: 0, size: area.home_room }
    not area.is_at(area.place(:stretch)) and not (has_margin and area.is_proportional())
  } else {
    area.anchor() is :adrift
  }
}

fn separated_clicks(comparison: Comparison, rects: [Rect]) -> List<Size> {
  require rects.size == comparison.wide.elements.size
  claim every index in 1..rects.size {
    if rules.has_left_its_button(comparison, rects, index) { result.has(index) }
  }

  comparison.judged().filter(index => {
    button = rects[comparison.wide.elements[index].parent]
    comparison.wide.elements[index].form is :click_area
      and Axis.all.any(
        axis => is_separated(comparison.sighting_at(index, axis, rects[index], button))
      )
  })
}

// A frame that has children and no artwork only arranges them, so it can't hide anything.
fn is_drawn(comparison: Comparison, index: Size) -> Bool {
  element = comparison.wide.elements[index]
  element.is_shown
    and element.form is not :wrapper | :click_area
    and (element.children.is_empty() or not element.art.is_empty())
}

fn was_overlapping(comparison: Comparison, first: Size, second: Size) -> Bool {
  claim result == not were_apart(comparison, (first, second))

  elements = comparison.ordinary.elements
  (a, b) = (elements[comparison.original(first).index], elements[comparison.original(second).index])
  layout_file.overlap(a.bounds, b.bounds)
}

// The nearest ancestor that's drawn, or else the screen.
fn backing(comparison: Comparison, index: Size) -> Size {
  claim comparison.wide.is_within(index, result) and (result < index or index == screen_index)

  var at = comparison.wide.elements[index].parent
  while at != screen_index and not is_drawn(comparison, at) {
    proof layout.within_twice(comparison.wide, index, at, comparison.wide.elements[at].parent)

    at = comparison.wide.elements[at].parent
  }

  at
}

// When two panels collide, what's on them collides too. This keeps just the panels.
fn outermost(comparison: Comparison, overlaps: [(Size, Size)]) -> List<(Size, Size)> {
  proved require every pair in overlaps { pair.0 > 0 and pair.1 > 0 }
  claim every pair in result { overlaps.has(pair) }
  claim every pair in overlaps { is_listed(comparison.wide, result, pair) }

  known = Set.of(overlaps)
  var kept = List<(Size, Size)>()
  for at, (first, second) in overlaps {
    invariant every pair in overlaps[..at] {
      kept.has(pair) or has_stand_in(comparison.wide, overlaps, pair)
    }

    behind_second = backing(comparison, second)
    by_first = (backing(comparison, first), second)
    by_second = (min(first, behind_second), max(first, behind_second))

    // The first would do in this pair's place.
    prove stands_for(comparison.wide, by_first, (first, second))

    // So would the second.
    prove stands_for(comparison.wide, by_second, (first, second))
    if not known.has(by_first) and not known.has(by_second) { kept.push((first, second)) }
  }

  prove every pair in overlaps { is_listed(comparison.wide, kept, pair) } by {
    reaches_kept(comparison.wide, overlaps, kept, pair)
  }

  kept
}

// Adds each new overlap of `member` with one of the `others`, which all overlap it.
fn add_new(
  edit overlaps: List<(Size, Size)>,
  comparison: Comparison,
  member: Size,
  others: [Size],
) {
  proved require member > 0, every other in others { other > 0 }
  claim every pair in old overlaps { overlaps.has(pair) }
  claim every pair in overlaps {
    (old overlaps).has(pair) or (pair.0 > 0 and pair.1 > 0 and were_apart(comparison, pair))
  }

  claim every pair in overlaps {
    (old overlaps).has(pair) or any other in others { pair == ordered(member, other) }
  }

  claim every other in others {
    if are_strangers(comparison, ordered(member, other)) { overlaps.has(ordered(member, other)) }
  }

  for other in others {
    (first, second) = (min(member, other), max(member, other))
    if not was_overlapping(comparison, first, second)
        and comparison.wide.common_ancestor(first, second) != first {
      overlaps.push((first, second))
    }
  }
}

fn sweep(comparison: Comparison, rects: [Rect], members: [Size]) -> List<(Size, Size)> {
  proved require every member in members { 0 < member < rects.size }
  claim every pair in result { pair.0 > 0 and pair.1 > 0 and were_apart(comparison, pair) }
  claim every pair in result { members.has(pair.0) and members.has(pair.1) }
  claim every a in members {
    every b in members { a == b or is_swept(comparison, rects, result, a, b) }
  }

  order = geometry.from_left(rects, members)
  depth = comparison.scale.tolerance()
  var overlaps = List<(Size, Size)>()
  for at, member in order {
    invariant every done in 0..at {
      every later in done + 1..order.size {
        is_swept(comparison, rects, overlaps, order[done], order[later])
      }
    }

    add_new(edit overlaps, comparison, member, geometry.later_overlaps(rects, order, at, depth))
  }

  overlaps
}

pub fn new_overlaps(comparison: Comparison, rects: [Rect]) -> List<(Size, Size)> {
  require rects.size == comparison.wide.elements.size
  claim every pair in result { were_apart(comparison, pair) }
  claim every pair in result { rules.are_heeded(comparison, pair) }
  claim every pair: (Size, Size) {
    if newly_overlap(comparison, rects, pair) { is_listed(comparison.wide, result, pair) }
  }

  screen = comparison.wide.screen()
  on_screen = rects.map(rect => rect.clipped(screen))

  // Leaving out the rows of a list that are below the screen saves comparing every two of them.
  drawn =
    comparison.judged().filter(index => is_drawn(comparison, index) and on_screen[index].y.size > 0)
  overlaps = sweep(comparison, on_screen, drawn)

  // These steps make the proof much quicker.
  prove every pair: (Size, Size) {
    if newly_overlap(comparison, rects, pair) { overlaps.has(pair) }
  } by {
    // Both were swept, and clipping them to the screen left their overlap.
    prove drawn.has(pair.0) and drawn.has(pair.1)
    prove geometry.share_more_than(on_screen[pair.0], on_screen[pair.1], rules.slack(comparison))
    prove is_swept(comparison, on_screen, overlaps, pair.0, pair.1)
  }

  outermost(comparison, overlaps.sorted())
}

pub fn find(comparison: Comparison, rects: [Rect]) -> Faults {
  require rects.size == comparison.wide.elements.size
  claim every index in 1..rects.size {
    result.distorted_icons.has(index) == rules.is_distorted_icon(comparison, rects, index)
  }

  claim every index in 1..rects.size {
    if rules.has_left_its_button(comparison, rects, index) { result.separated_clicks.has(index) }
  }

  claim every pair in result.new_overlaps { were_apart(comparison, pair) }
  claim every pair: (Size, Size) {
    if newly_overlap(comparison, rects, pair) {
      is_listed(comparison.wide, result.new_overlaps, pair)
    }
  }

  // What the player ignores is in no fault.
  claim every index in result.distorted_icons { not comparison.ignored.has(index) }
  claim every index in result.separated_clicks { not comparison.ignored.has(index) }
  claim every pair in result.new_overlaps { rules.are_heeded(comparison, pair) }

  Faults {
    distorted_icons: distorted_icons(comparison, rects),
    new_overlaps: new_overlaps(comparison, rects),
    separated_clicks: separated_clicks(comparison, rects),
  }
}
