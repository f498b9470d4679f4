// Tries the rules in NOTES.md on generated interfaces.
import sim
import ./comparison { Comparison }
import ./engine {
  Behavior, Design, Game, Marking, Monitors, Widget, depth_of_overlap, share_a_pixel,
}
import ./faults
import ./geometry { Axis, Rect }
import ./layout_file { Entry }
import ./placement
import ./plan { Plan }
import ./report
import ./samples { frame, hidden, picture, screen }
import ./scale { Hundredths, Scale }

// Generated numbers lean to the ends of their range, so this also draws everyday ones.
fn given_scale(drawn: Hundredths) -> Scale {
  Scale { from: 10_000, to: sim.one_of([Int(drawn), 5000 + Sim.below(20_000)]) }
}

// How far a rectangle hangs over each edge of the screen.
fn overhangs(rect: Rect, monitor: Rect) -> List<Int> {
  [
    -rect.x.start,
    -rect.y.start,
    rect.x.start + rect.x.size - monitor.x.size,
    rect.y.start + rect.y.size - monitor.y.size,
  ].map(overhang => max(overhang, 0))
}

fn has_new_contact(played: engine.Played) -> Bool {
  for a, first in played.pieces {
    for second in played.pieces[..a] {
      if depth_of_overlap(first.now(), second.now()) > 1.0
          and depth_of_overlap(first.was(), second.was()) <= 1e-6 {
        return true
      }
    }
  }

  false
}

test "the scale is found if heights are kept, and one is large enough to show it" (sparse: Game) {
  game = sparse.crowded()
  played = game
    .with_each(widget => Widget {
      ..widget,
      down: Design { ..widget.down, behavior: :natural },
      click: none,
    })
    .play()
  for index, piece in played.pieces {
    if played.partners[index] is not none and 30.0 < piece.was()[3] < 700.0 {
      expect game.is_at_scale(played.compare())
      return
    }
  }
}

fn expect_all_in_sight(comparison: Comparison, monitors: Monitors) {
  plan = Plan(comparison)
  monitor = Rect(0, 0, monitors.wide[0], monitors.wide[1])
  for index, element in comparison.wide.elements {
    if element.is_shown and element.role != :click_area and share_a_pixel(element.rect, monitor) {
      expect share_a_pixel(plan.rect(index), monitor)
      for side, overhang in overhangs(plan.rect(index), monitor) {
        expect overhang <= overhangs(element.rect, monitor)[side]
      }
    }
  }
}

test "nothing visible is pushed off the screen" (sparse: Game, marking: Marking) {
  game = sparse.crowded()
  expect_all_in_sight(game.play(marking).compare(), game.monitors)
}

test "nor is it at a scale that's given, however wrong" (
  sparse: Game,
  marking: Marking,
  drawn: Hundredths,
) {
  game = sparse.crowded()
  expect_all_in_sight(game.play(marking).compare(given_scale(drawn)), game.monitors)
}

test "a child that has its ordinary place in an ordinary-sized parent isn't corrected" (
  sparse: Game,
) {
  game = sparse.crowded()
  played = game.play()
  comparison = played.compare()
  if not game.is_at_scale(comparison) { return }

  plan = Plan(comparison)
  for index, element in comparison.wide.elements {
    (piece, parent) = (played.pieces[index], played.pieces[element.parent])
    is_in_place = Axis.all.all(axis => piece.behavior(axis) is not :jumps(_) | :swells(_))
    if is_in_place and parent.keeps_its_size() { expect not plan.is_corrected(index) }
  }
}

test "no overlap that was there already is reported, before or after the corrections" (
  sparse: Game,
  drawn: Hundredths,
) {
  game = sparse.crowded()
  played = game.play()
  comparison = played.compare(each(none, some(given_scale(drawn))))
  for rects in [comparison.wide.rects(), Plan(comparison).rects()] {
    for (a, b) in faults.find(comparison, rects).new_overlaps {
      expect share_a_pixel(rects[a], rects[b])
      expect depth_of_overlap(played.pieces[a].was(), played.pieces[b].was()) < 1e-6
    }
  }
}

test "an interface with natural anchors is left alone" (sparse: Game, marking: Marking) {
  game = sparse.crowded()

  // No program could tell a look-alike that replaced another from one that moved, or say which of
  // two twins is listed first.
  var healthy = game.with_each(widget => widget.behaving(:natural, click: :margins))
  if marking is :nothing {
    healthy = healthy.with_each(widget => widget.in_both())
    if healthy.play(marking).has_twins() {
      healthy = healthy.with_each(widget => widget.in_order())
    }
  }

  played = healthy.play(marking)

  // Children that stick out of their parents can collide even so, which is a real fault.
  if has_new_contact(played) { return }

  comparison = played.compare()
  expect report.write(comparison, Plan(comparison))
    .ends_with("\n0 faults, 0 corrections, 0 left to fix by hand\n")
}

test "icons and click areas are all mended, unless the screen's edge is in the way" (sparse: Game) {
  game = sparse.crowded()
  comparison = game.play().compare()
  plan = Plan(comparison)
  if comparison.paired().any(index => plan.is_held_back(index)) { return }

  left = faults.find(comparison, plan.rects())
  expect left.distorted_icons == [] and left.separated_clicks == []
}

test "artwork that the game only zoomed keeps its shape through the corrections" (
  sparse: Game,
  fits_width: Bool,
) {
  played = sparse.crowded()
    .with_each(widget => Widget { ..widget, has_art: true })
    .play(:names, fits_width)
  comparison = played.compare()
  plan = Plan(comparison)
  if comparison.paired().any(index => plan.is_held_back(index)) { return }

  for index in comparison.paired() {
    piece = played.pieces[index]
    if piece.is_click_area or not piece.keeps_its_size() { continue }

    [_, _, width, height] = piece.now()
    (new_width, new_height) = (F64(plan.rect(index).x.size), F64(plan.rect(index).y.size))
    skew = (new_width * height - new_height * width).abs()
    expect skew <= 8.0 * (width + height + new_width + new_height)
  }
}

// The same design, but well inside its parent.
fn inset(design: Design) -> Design {
  start = design.start.clamp(1, 18)
  Design { ..design, start, size: design.size.clamp(1, 19 - start) }
}

test "nothing is held back in a stretched or a stale interface that keeps clear of the edges" (
  sparse: Game,
) {
  // A child with no partner doesn't shrink with its parent, so it could reach an edge after all.
  behavior = each(Behavior.scaled, Behavior.left)
  game = sparse.crowded()
    .with_each(widget => Widget {
      ..widget,
      across: inset(widget.across),
      down: inset(widget.down),
    })
    .with_each(widget => widget.in_both().behaving(behavior, click: behavior))
  comparison = game.play().compare()
  plan = Plan(comparison)
  expect not comparison.paired().any(index => plan.is_held_back(index))
}

test "a child that was stretched with its parent shrinks with it, uncorrected" (sparse: Game) {
  game = sparse.crowded()
  comparison = game.with_each(widget => widget.behaving(:scaled, click: :scaled)).play().compare()
  plan = Plan(comparison)
  for index, element in comparison.wide.elements {
    if plan.rect(element.parent).x.size != comparison.wide.elements[element.parent].rect.x.size {
      expect plan.x[index].correction == placement.Correction {}
    }
  }
}

test "a child that did any regular thing in a parent that's resized isn't corrected" (
  sparse: Game,
) {
  game = sparse.crowded()
  played = game.play()
  comparison = played.compare()
  if not game.is_at_scale(comparison) { return }

  plan = Plan(comparison)
  for index, element in comparison.wide.elements {
    captured_parent = comparison.wide.elements[element.parent].rect
    for axis in Axis.all {
      placed = if axis is :horizontal { plan.x[index] } else { plan.y[index] }
      is_regular = played.pieces[index].behavior(axis) is not :jumps(_) | :swells(_)
      if is_regular
          and plan.rect(element.parent).along(axis).size != captured_parent.along(axis).size {
        expect placed.correction == placement.Correction {}
      }
    }
  }
}

test "the largest numbers at the largest scale don't overflow" {
  far = picture("far", [1_000_000, -1_000_000, 1_000_000, 1_000_000])
  near = picture("far", [0, 0, 9, 1])
  ordinary = screen(1, 1, [frame("", [0, 0, 1_000_000, 1_000_000], [Entry { ..far, kind: :icon }])])
  wide = screen(100_000, 100_000, [frame("", [0, 0, 9, 9], [hidden(near)])])
  comparison = Comparison(ordinary, wide)
  expect report.write(comparison, Plan(comparison)).contains("2 elements paired")
}
