// These tests read the report's text, and hold it against what the toy engine did.
import ./engine { Game, Piece, Played, depth_of_overlap }
import ./layout_file { Bounds }
import ./samples { compare, frame }
import ./sections { rows_under }

// The elements in each row that begins with the words of `fault`.
fn listed(fault: Str, title: Str, comparison: Comparison) -> List<List<Size>> {
  labels = List.filled_by(comparison.wide.elements.size, index => comparison.wide.label(index))
  rows_under(title, write(comparison, Plan(comparison)))
    .filter(row => row.starts_with(fault))
    .map(row => row.words().filter_map(word => labels.find(word)))
}

// No rounding makes a length wrong by this much.
fn Game.margin(self) -> F64 { @monitors.zoom + 3.0 }

test "an icon is reported if it has plainly lost its shape, and not if it has its size" (
  sparse: Game,
) {
  game = sparse.crowded()
  played = game.play()
  comparison = played.compare()
  if not game.is_at_scale(comparison) { return }

  reported = listed("distorted icon", "Faults", comparison)
  for index, element in comparison.wide.elements {
    piece = played.pieces[index]
    ([_, _, width, height], [_, _, new_width, new_height]) = (piece.was(), piece.now())
    is_icon = played.partners[index] is not none
      and not element.art.is_empty()
      and element.form != :wrapper
      and 2.0 * width + 2.0 <= F64(game.monitors.ordinary[0])
      and 2.0 * height + 2.0 <= F64(game.monitors.ordinary[1])
    skew = game.monitors.zoom * (new_width * height - new_height * width).abs()
    sides = game.monitors.zoom * (width + height) + new_width + new_height
    if is_icon and skew > game.margin() * (sides + game.margin()) { expect reported.has([index]) }
    if piece.keeps_its_size() or element.art.is_empty() { expect not reported.has([index]) }
  }
}

test "a click area is reported if it has plainly left its button, and not if it fills it" (
  sparse: Game,
) {
  game = sparse.crowded()
  played = game.play()
  comparison = played.compare()
  if not game.is_at_scale(comparison) { return }

  reported = listed("separated click area", "Faults", comparison)
  for index, piece in played.pieces {
    if not piece.is_click_area or played.partners[index] is none { continue }

    button = comparison.wide.elements[index].parent
    (area, face) = (piece.now(), played.pieces[button].now())
    if [0, 1, 2, 3].all(at => (area[at] - face[at]).abs() < 0.01) {
      expect not reported.has([button])
    }

    // Rounding is magnified in a button that has grown.
    for axis in 0..2 {
      ratio = face[axis + 2] / max(game.monitors.zoom * piece.was()[axis + 2] - game.margin(), 0.01)
      near = area[axis] - face[axis]
      error = max(near.abs(), (near + area[axis + 2] - face[axis + 2]).abs())
      if error > 2.0 * game.margin() * max(ratio, 1.0) { expect reported.has([button]) }
    }
  }
}

fn on_screen(box: Bounds, screen: Bounds) -> Bounds {
  (left, top) = (max(box[0], 0.0), max(box[1], 0.0))
  (right, bottom) = (min(box[0] + box[2], screen[2]), min(box[1] + box[3], screen[3]))
  [left, top, max(right - left, 0.0), max(bottom - top, 0.0)]
}

test "a plain new overlap is reported, or else one of what the two lie on" (sparse: Game) {
  game = sparse.crowded()
  played = game.play()
  comparison = played.compare()
  (wide, pieces) = (comparison.wide, played.pieces)
  drawn = List<Size>.filled_by(pieces.size, index => index).filter(index => {
    element = wide.elements[index]
    played.partners[index] is not none
      and element.is_shown
      and element.form is not :wrapper | :click_area
      and (element.children.is_empty() or not element.art.is_empty())
  })

  reported = listed("new overlap", "Faults", comparison)
  for a in drawn {
    for b in drawn {
      is_new = a < b
        and not wide.lineage(b).has(a)
        and depth_of_overlap(pieces[a].was(), pieces[b].was()) <= 0.0
        and depth_of_overlap(on_screen(pieces[a].now(), pieces[0].now()), pieces[b].now())
          > game.margin()
      if is_new {
        expect wide.lineage(a)
          .any(first => wide.lineage(b).any(second => reported.has([first, second].sorted())))
      }
    }
  }
}

test "the report names no overlap that was there already" (sparse: Game) {
  game = sparse.crowded()
  played = game.play()
  for pair in listed(
    "new overlap",
    each("Faults", "Left after the corrections"),
    played.compare(),
  ) {
    expect depth_of_overlap(played.pieces[pair[0]].was(), played.pieces[pair[1]].was()) < 1e-6
  }
}

test "a frame that may stretch, and has only strayed downward, isn't said to have the wrong size" {
  comparison = compare([frame("chat", [0, 0, 600, 200])], [frame("chat", [0, 50, 800, 200])])
  expect rows_under("Faults", write(comparison, Plan(comparison)))
    == ["stray chat isn't where it was in its parent"]
}

test "a fault is called a wrong size if its correction resizes it, and otherwise a stray" (
  sparse: Game,
) {
  comparison = sparse.crowded().play().compare()
  plan = Plan(comparison)
  if comparison.paired().any(index => plan.is_held_back(index)) { return }

  is_resized = each(true, false)
  for row in listed(if is_resized { "wrong size" } else { "stray" }, "Faults", comparison) {
    (before, after) = (comparison.wide.elements[row[0]].rect, plan.rect(row[0]))
    expect is_resized == Axis.all.any(axis => {
      placed = plan.outcome(row[0]).along(axis)
      is_corrected = placed.correction.shift != 0 or placed.correction.growth != 0
      is_corrected and after.along(axis).size != before.along(axis).size
    })
  }
}
