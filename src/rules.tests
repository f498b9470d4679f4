// Tries the rules in NOTES.md on generated interfaces.
import sim
import ./choices_file { Across, Choice, Down }
import ./comparison { Comparison }
import ./engine {
  Behavior, Design, Game, Marking, Monitors, Widget, depth_of_overlap, share_a_pixel,
}
import ./faults
import ./geometry { Axis, Rect }
import ./layout_file { Entry }
import ./placement
import ./plan { Plan }
import ./samples { Run, frame, hidden, picture, screen }
import ./scale { Hundredths, Scale }
import ./sections { is_clean, rows_under, sections_of }

// Generated numbers lean to the ends of their range, so this also draws everyday ones.
fn given_scale(drawn: Hundredths) -> Scale {
  Scale { from: 10_000, to: sim.one_of([Int(drawn), 5000 + Sim.below(20_000)]) }
}

// How far a rectangle hangs over each edge of the screen.
fn overhangs(rect: Rect, monitor: Rect) -> List<Int> {
  [
    -rect.x.start,
    -rect.y.start,
    rect.x.start + rect.x.size - monitor.x.size,
    rect.y.start + rect.y.size - monitor.y.size,
  ].map(overhang => max(overhang, 0))
}

fn has_new_contact(played: engine.Played) -> Bool {
  for a, first in played.pieces {
    for second in played.pieces[..a] {
      if depth_of_overlap(first.now(), second.now()) > 1.0
          and depth_of_overlap(first.was(), second.was()) <= 1e-6 {
        return true
      }
    }
  }

  false
}

test "the scale is found if heights are kept, and one is large enough to show it" (sparse: Game) {
  game = sparse.crowded()
  played = game
    .with_each(widget => Widget {
      ..widget,
      down: Design { ..widget.down, behavior: :natural },
      click: none,
    })
    .play()
  for index, piece in played.pieces {
    if played.partners[index] is not none and 30.0 < piece.was()[3] < 700.0 {
      expect game.is_at_scale(played.compare())
      return
    }
  }
}

fn expect_all_in_sight(full: Run, monitors: Monitors) {
  Run { comparison, plan, .. } = if each(false, true) {
    full.skipping(engine.any_limit())
  } else {
    full
  }

  monitor = Rect(0, 0, monitors.wide[0], monitors.wide[1])
  for index, element in comparison.wide.elements {
    if element.is_shown and element.form != :click_area and share_a_pixel(element.rect, monitor) {
      expect share_a_pixel(plan.rect(index), monitor)
      for side, overhang in overhangs(plan.rect(index), monitor) {
        expect overhang <= overhangs(element.rect, monitor)[side]
      }
    }
  }
}

test "nothing visible is pushed off the screen" (sparse: Game, marking: Marking) {
  game = sparse.crowded()
  expect_all_in_sight(game.play(marking).run(), game.monitors)
}

test "nothing visible is pushed off the screen at a scale that's given, however wrong" (
  sparse: Game,
  marking: Marking,
  drawn: Hundredths,
) {
  game = sparse.crowded()
  expect_all_in_sight(game.play(marking).run(given: given_scale(drawn)), game.monitors)
}

test "a child that has its ordinary place in an ordinary-sized parent isn't corrected" (
  sparse: Game,
) {
  game = sparse.crowded()
  played = game.play()
  comparison = played.compare()
  if not game.is_at_scale(comparison) { return }

  plan = Plan(comparison)
  for index, element in comparison.wide.elements {
    (piece, parent) = (played.pieces[index], played.pieces[element.parent])
    is_in_place = Axis.all.all(axis => piece.behavior(axis) is not :jumps(_) | :swells(_))
    if is_in_place and parent.keeps_its_size() { expect not plan.is_corrected(index) }
  }
}

test "no overlap that was there already is reported, before or after the corrections" (
  sparse: Game,
  drawn: Hundredths,
) {
  game = sparse.crowded()
  played = game.play()
  comparison = played.compare(each(none, some(given_scale(drawn))))
  for rects in [comparison.wide.rects(), Plan(comparison).rects()] {
    for (a, b) in faults.find(comparison, rects).new_overlaps {
      expect share_a_pixel(rects[a], rects[b])
      expect depth_of_overlap(played.pieces[a].was(), played.pieces[b].was()) < 1e-6
    }
  }
}

// The same game with natural anchors.
fn healthy(game: Game, marking: Marking, zoom: F64 = 1.0) -> Game {
  anchored = game.with_each(widget => widget.behaving(:natural, click: :margins))
  if marking is not :nothing { return anchored }

  // No program could tell a look-alike that replaced another from one that moved, or say which of
  // two twins is listed first.
  whole = anchored.with_each(widget => widget.in_both())
  if whole.play(marking).has_twins(zoom) {
    whole.with_each(widget => widget.in_order())
  } else {
    whole
  }
}

fn expect_left_alone(played: engine.Played, given: Scale?) {
  // Children that stick out of their parents can collide even so, which is a real fault.
  if has_new_contact(played) { return }

  expect is_clean(played.run(given: given).report())
}

test "an interface with natural anchors is left alone" (sparse: Game, marking: Marking) {
  expect_left_alone(healthy(sparse.crowded(), marking).play(marking), none)
}

test "an interface with natural anchors is left alone at any scale that's given" (
  sparse: Game,
  marking: Marking,
  drawn: Hundredths,
) {
  given = given_scale(drawn)
  zoom = F64(given.to) / F64(given.from)
  expect_left_alone(healthy(sparse.crowded(), marking, zoom).play_at(zoom, marking), given)
}

// A square's center is about `offset` half pixels from a boundary between thirds.
type Offset = Int where -8 <= it <= 8
type Side = Int where 40 <= it <= 100

test "neighbors on either side of a third's boundary are left alone, at any scale" (
  drawn: Hundredths,
  offset: Offset,
  side: Side,
) {
  given = given_scale(drawn)
  (boundary, is_before) = (each(640, 1280), each(true, false))
  left = (2 * boundary + offset - side) / 2
  lefts = [left, if is_before { left - side - 10 } else { left + side + 10 }]

  // The second screen is wide enough that nothing collides.
  zoomed = lefts.map(start => [start, start + side].map(edge => (edge * given.to + 5000) / 10_000))
  growth = 20_000 - 1920 * given.to / 10_000
  var ordinary = List<Entry>(), wide = List<Entry>()
  for at, start in lefts {
    twice_center = 2 * start + side
    travel = if twice_center < 1280 { 0 } else if twice_center > 2560 { growth } else { growth / 2 }
    size = zoomed[at][1] - zoomed[at][0]
    ordinary.push(frame("{at}", [start, 0, side, side]))
    wide.push(frame("{at}", [zoomed[at][0] + travel, 0, size, size]))
  }

  comparison = Comparison(screen(1920, 1080, ordinary), screen(20_000, 1080, wide), given)
  expect Plan(comparison).rects() == comparison.wide.rects()
}

test "icons and click areas are all mended, unless the screen's edge is in the way" (sparse: Game) {
  game = sparse.crowded()
  comparison = game.play().compare()
  plan = Plan(comparison)
  if comparison.paired().any(index => plan.is_held_back(index)) { return }

  left = faults.find(comparison, plan.rects())
  expect left.distorted_icons == [] and left.separated_clicks == []
}

test "artwork that the game only zoomed keeps its shape through the corrections" (
  sparse: Game,
  fits_width: Bool,
) {
  played = sparse.crowded()
    .with_each(widget => Widget { ..widget, has_art: true })
    .play(:names, fits_width)
  comparison = played.compare()
  plan = Plan(comparison)
  if comparison.paired().any(index => plan.is_held_back(index)) { return }

  for index in comparison.paired() {
    piece = played.pieces[index]
    if piece.is_click_area or not piece.keeps_its_size() { continue }

    [_, _, width, height] = piece.now()
    (new_width, new_height) = (F64(plan.rect(index).x.size), F64(plan.rect(index).y.size))
    skew = (new_width * height - new_height * width).abs()
    expect skew <= 8.0 * (width + height + new_width + new_height)
  }
}

// The same design, but well inside its parent.
fn inset(design: Design) -> Design {
  start = design.start.clamp(1, 18)
  Design { ..design, start, size: design.size.clamp(1, 19 - start) }
}

test "nothing is held back in a stretched or a stale interface that keeps clear of the edges" (
  sparse: Game,
) {
  // A child with no partner doesn't shrink with its parent, so it could reach an edge after all.
  behavior = each(Behavior.scaled, Behavior.left)
  game = sparse.crowded()
    .with_each(widget => Widget {
      ..widget,
      across: inset(widget.across),
      down: inset(widget.down),
    })
    .with_each(widget => widget.in_both().behaving(behavior, click: behavior))
  comparison = game.play().compare()
  plan = Plan(comparison)
  expect not comparison.paired().any(index => plan.is_held_back(index))
}

test "a child that was stretched with its parent shrinks with it, uncorrected" (sparse: Game) {
  game = sparse.crowded()
  comparison = game.with_each(widget => widget.behaving(:scaled, click: :scaled)).play().compare()
  plan = Plan(comparison)
  for index, element in comparison.wide.elements {
    if plan.rect(element.parent).x.size != comparison.wide.elements[element.parent].rect.x.size {
      expect plan.x.placed[index].correction == placement.Correction {}
    }
  }
}

test "a child that did any regular thing in a parent that's resized isn't corrected" (
  sparse: Game,
) {
  game = sparse.crowded()
  played = game.play()
  comparison = played.compare()
  if not game.is_at_scale(comparison) { return }

  plan = Plan(comparison)
  for index, element in comparison.wide.elements {
    captured_parent = comparison.wide.elements[element.parent].rect
    for axis in Axis.all {
      placed = plan.outcome(index).along(axis)
      is_regular = played.pieces[index].behavior(axis) is not :jumps(_) | :swells(_)
      if is_regular
          and plan.rect(element.parent).along(axis).size != captured_parent.along(axis).size {
        expect placed.correction == placement.Correction {}
      }
    }
  }
}

test "the largest numbers at the largest scale don't overflow" {
  far = picture("far", [1_000_000, -1_000_000, 1_000_000, 1_000_000])
  near = picture("far", [0, 0, 9, 1])
  ordinary = screen(1, 1, [frame("", [0, 0, 1_000_000, 1_000_000], [Entry { ..far, kind: :icon }])])
  wide = screen(100_000, 100_000, [frame("", [0, 0, 9, 9], [hidden(near)])])
  expect Run(Comparison(ordinary, wide)).report().contains("2 elements paired")
}

test "whatever is chosen, nothing visible is pushed off the screen" (
  sparse: Game,
  marking: Marking,
) {
  game = sparse.crowded()
  played = game.play(marking)
  expect_all_in_sight(played.run(played.any_choices()), game.monitors)
}

// The last value that any choice gives this label. The engine's choices have stars in all steps or
// none.
fn last_choice<T: Owned>(listed: [Choice], label: Str, field: fn(Choice) -> T?) -> T? {
  stars = label.split('/').map(_ => "*").join("/")
  for choice in listed.reversed() {
    if choice.element != label and choice.element != stars { continue }
    if field(choice) is some(value) { return value }
  }

  none
}

fn is_ignored(comparison: Comparison, listed: [Choice], index: Size) -> Bool {
  comparison.wide.lineage(index).any(at => {
    comparison.originals[at] is not none
      and comparison.wide.elements[at].form != :click_area
      and last_choice(listed, comparison.wide.label(at), choice => choice.ignore) == true
  })
}

test "what's ignored is named nowhere from the faults on, and the anchors stay as they were" (
  sparse: Game,
) {
  played = sparse.crowded().play()
  listed = played.any_choices()
  (plain, run) = (played.run(), played.run(listed))
  comparison = run.comparison
  (found, without) = (sections_of(run.report()), sections_of(plain.report()))
  expect found[0] == without[0] and (plain.comparison.paired().is_empty() or found[1] == without[1])

  for section in found {
    if section.title != "Faults" and not section.is_after_faults() { continue }

    text = section.lines.join(" ")
    for index in comparison.paired() {
      if is_ignored(comparison, listed, index) {
        expect not text.words().has(comparison.wide.label(index).cut(' ').0)
      }
    }
  }
}

test "what isn't ignored is corrected the same, wherever what's ignored on the screen has gone" (
  sparse: Game,
) {
  var played = sparse.crowded().play()
  listed = played.any_choices()
  Run { comparison, plan, .. } = played.run(listed)
  for at, index in comparison.wide.elements[0].children {
    edit entry = played.wide.elements[at]
    if is_ignored(comparison, listed, index) and entry.rect is not none {
      entry.rect = samples.bounds(Sim.below(3000), Sim.below(1000), Sim.below(3000), Sim.below(300))
      entry.visible = Sim.below(2) == 0
    }
  }

  other = played.run(listed, comparison.scale).plan
  for index in comparison.judged() { expect plan.rect(index) == other.rect(index) }
}

test "an interface with natural anchors is left alone, whatever is ignored" (sparse: Game) {
  played = healthy(sparse.crowded(), :names).play()
  if has_new_contact(played) { return }

  run = played.run(played.any_choices().filter(choice => choice.ignore is not none))
  expect run.plan.rects() == run.comparison.wide.rects()
}

// How much of its parent's growth an element is to move by, unless that's left to its neighbors.
fn chosen_share(listed: [Choice], label: Str, axis: Axis) -> F64? {
  position = if axis is :horizontal {
    Int(try last_choice(listed, label, choice => choice.across))
  } else {
    Int(try last_choice(listed, label, choice => choice.down))
  }

  [0.0, 0.5, 1.0].get(position).map(share => copy share)
}

test "what takes an anchor ends up where that puts it, unless something is held back" (
  sparse: Game,
) {
  game = sparse.crowded()
  played = game.play()
  listed = played.any_choices()
  run = played.run(listed)
  Run { comparison, plan, .. } = run
  if not game.is_at_scale(comparison) or run.report().contains("held back") { return }

  (zoom, slack) = (game.monitors.zoom, F64(comparison.scale.tolerance()))
  for index in comparison.paired() {
    if comparison.original(index).role is none | some(:zoomed_backdrop) { continue }
    if is_ignored(comparison, listed, index) { continue }

    parent = comparison.wide.elements[index].parent
    for at, axis in Axis.all {
      share = chosen_share(listed, comparison.wide.label(index), axis) else continue
      (was, parent_was) = (played.pieces[index].was(), played.pieces[parent].was())
      (span, room) = (plan.rect(index).along(axis), plan.rect(parent).along(axis))
      growth = F64(room.size) - zoom * parent_was[at + 2]
      start = zoom * (was[at] - parent_was[at]) + share * growth
      expect (F64(span.start - room.start) - start).abs() <= 2.0 * slack + 2.0
      expect (F64(span.size) - zoom * was[at + 2]).abs() <= slack + 1.0
    }
  }
}

test "the anchors in parentheses change nothing" (sparse: Game) {
  played = sparse.crowded().play()
  run = played.run(played.any_choices())
  Run { comparison, plan, .. } = run
  if comparison.paired().any(index => plan.is_held_back(index)) { return }

  var fewer = copy plan.chosen
  rows = rows_under("Your choices", run.report())
  for index in comparison.paired() {
    label = comparison.wide.label(index)
    if rows.any(row => row.starts_with("{label} across (")) { _ = fewer.across.swap_remove(index) }

    if rows.any(row => row.starts_with("{label} ") and row.contains("down (")) {
      _ = fewer.down.swap_remove(index)
    }
  }

  expect Plan(comparison, fewer).rects() == plan.rects()
}

test "an interface that already suits the choices is left alone, at any scale" (
  sparse: Game,
  drawn: Hundredths,
) {
  given = given_scale(drawn)
  zoom = F64(given.to) / F64(given.from)
  (behavior, across, down) = each(
    (Behavior.left, Across.left, Down.top),
    (Behavior.center, Across.center, Down.middle),
    (Behavior.right, Across.right, Down.bottom),
  )

  played = sparse.crowded()
    .with_each(widget => widget.behaving(behavior, click: :margins))
    .play_at(zoom, :names)
  if has_new_contact(played) { return }

  listed = ["*", "*/*", "*/*/*", "*/*/*/*"].map(element => Choice { element, across, down })
  expect is_clean(played.run(listed, given).report())
}
