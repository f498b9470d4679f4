// The text that the player reads.
import unicode
import ./anchors { Sighting }
import ./comparison { Comparison }
import ./faults { Faults }
import ./geometry { Axis, Rect }
import ./layout { Layout, screen_index }
import ./plan { Outcome, Plan }

// An empty section is left out.
fn section(title: Str, rows: [List<Text>]) -> Text {
  if rows.is_empty() { return "" }

  var text = "\n{title}\n"
  for line in unicode.format_table(rows, []).lines() { text.add("  {line}\n") }
  text
}

fn heading(comparison: Comparison) -> Text {
  screens = "{comparison.ordinary.screen().size_text()} -> {comparison.wide.screen().size_text()}"
  percent = (100.0 * F64(comparison.scale.to) / F64(comparison.scale.from)).to_fixed(0)
  paired =
    comparison.paired().count(index => comparison.wide.elements[index].form is not :click_area)
  "{screens}, interface at {percent}%, {paired.with_noun("element", "elements")} paired\n"
}

// A guess is in parentheses.
fn anchor_word(comparison: Comparison, index: Size, axis: Axis) -> Text {
  sighting = comparison.sighting(index, axis)
  anchor = sighting.anchor()
  is_guess = anchor.is_fixed and not sighting.has_new_room()
  if is_guess { "({anchor.word(axis)})" } else { anchor.word(axis) }
}

fn anchor_rows(comparison: Comparison) -> List<List<Text>> {
  comparison.paired()
    .filter(index => comparison.wide.elements[index].form is not :click_area)
    .map(
      index => [comparison.wide.label(index)]
        + Axis.all.map(axis => anchor_word(comparison, index, axis))
    )
}

// An anchor is in parentheses if the parent has or is given its ordinary size.
fn chosen_text(comparison: Comparison, plan: Plan, index: Size, axis: Axis) -> Text? {
  word = (try plan.chosen.anchor(index, axis)).word(axis)
  field = if axis is :horizontal { "across" } else { "down" }
  room = plan.along(axis).in_full[comparison.wide.elements[index].parent].span.size
  has_effect = Sighting { ..comparison.sighting(index, axis), room }.has_new_room()
  if has_effect { "{field} {word}" } else { "{field} ({word})" }
}

fn choice_rows(comparison: Comparison, plan: Plan, unmatched: [Text]) -> List<List<Text>> {
  var rows = List<List<Text>>()
  for index in comparison.paired() {
    if comparison.ignored.has(comparison.wide.elements[index].parent) { continue }

    chosen = Axis.all.filter_map(axis => chosen_text(comparison, plan, index, axis)).join(", ")
    text = if comparison.ignored.has(index) { "ignored" } else { chosen }
    if not text.is_empty() { rows.push([comparison.wide.label(index), text]) }
  }

  for element in unmatched { rows.push([element, "matches no paired element"]) }
  rows
}

fn rect_text(rect: Rect) -> Text { "{rect.size_text()} at {rect.x.start},{rect.y.start}" }

fn fault_rows(comparison: Comparison, found: Faults, rects: [Rect]) -> List<List<Text>> {
  wide = comparison.wide
  var rows = List<List<Text>>()
  for icon in found.distorted_icons {
    sizes = "is {rects[icon].size_text()}, should be {comparison.original(icon).home.size_text()}"
    rows.push(["distorted icon", wide.label(icon), sizes])
  }

  for (first, second) in found.new_overlaps {
    rows.push(["new overlap", wide.label(first), "overlaps {wide.label(second)}"])
  }

  for area in found.separated_clicks {
    button = wide.elements[area].parent
    places = "is {rect_text(rects[button])}, but takes clicks in {rect_text(rects[area])}"
    rows.push(["separated click area", wide.label(button), places])
  }

  rows
}

// Only the outermost elements are listed, since nothing in them can have a partner either.
fn unpaired_rows_of(layout: Layout, is_paired: [Bool], note: Str) -> List<List<Text>> {
  var rows = List<List<Text>>()
  for index, element in layout.elements {
    if not is_paired[index] and is_paired[element.parent] { rows.push([layout.label(index), note]) }
  }

  rows
}

fn unpaired_rows(comparison: Comparison) -> List<List<Text>> {
  var is_found = List.filled(comparison.ordinary.elements.size, false)
  for original in comparison.originals {
    if original is some(found) { is_found[found.index] = true }
  }

  has_original = comparison.originals.map(original => original is not none)
  unpaired_rows_of(comparison.ordinary, is_found, "only in the ordinary capture")
    + unpaired_rows_of(comparison.wide, has_original, "only in the ultrawide capture")
}

fn faulty_axes(plan: Plan, index: Size) -> List<Axis> {
  Axis.all.filter(axis => plan.along(axis).in_full[index].is_at_fault())
}

fn has_wrong_size(comparison: Comparison, plan: Plan, index: Size) -> Bool {
  faulty_axes(plan, index).any(axis => {
    (placed, sighting) = (plan.along(axis).in_full[index], comparison.sighting(index, axis))
    placed.span.size != sighting.span.size or (placed.is_held_back and sighting.has_new_size())
  })
}

fn misplacement_text(comparison: Comparison, plan: Plan, index: Size) -> Text {
  for axis in faulty_axes(plan, index) {
    better = plan.along(axis).advice[index]?.anchor else continue
    anchor = comparison.sighting(index, axis).anchor()
    return "has the anchor {anchor.word(axis)}, should have {better.word(axis)}"
  }

  "isn't where it was in its parent"
}

// Everything else that needs a correction. A distorted icon or a separated click area has its row.
fn misplaced_rows(comparison: Comparison, plan: Plan, found: Faults) -> List<List<Text>> {
  listed = Set.of(found.distorted_icons + found.separated_clicks)
  comparison.paired()
    .filter(index => not faulty_axes(plan, index).is_empty() and not listed.has(index))
    .map(index => {
      fault: Text = if has_wrong_size(comparison, plan, index) { "wrong size" } else { "stray" }
      [fault, comparison.wide.label(index), misplacement_text(comparison, plan, index)]
    })
}

fn correction_text(outcome: Outcome) -> Text {
  (x, y) = (outcome.x.correction, outcome.y.correction)
  [("x", x.shift), ("y", y.shift), ("width", x.growth), ("height", y.growth)]
    .filter(((_, amount)) => amount != 0)
    .map(((what, amount)) => if amount > 0 { "{what} +{amount}" } else { "{what} {amount}" })
    .join(", ")
}

fn correction_rows(comparison: Comparison, plan: Plan) -> List<List<Text>> {
  comparison.paired().filter(index => plan.is_corrected(index)).map(index => [
    comparison.wide.label(index),
    correction_text(plan.outcome(index)),
    "to {rect_text(plan.rect(index))}",
  ])
}

fn skipped_rows(comparison: Comparison, plan: Plan) -> List<List<Text>> {
  var rows = List<List<Text>>()
  for index in comparison.paired() {
    skipped = plan.skipped.get(index) else continue
    rows.push([comparison.wide.label(index), correction_text(skipped)])
  }

  rows
}

fn remaining_rows(comparison: Comparison, plan: Plan) -> List<List<Text>> {
  corrected = plan.rects()
  held_back: List<List<Text>> = comparison.paired()
    .filter(index => plan.is_held_back(index))
    .map(index => [
      "held back",
      comparison.wide.label(index),
      "a full correction would push something off the screen",
    ])
  held_back + fault_rows(comparison, faults.find(comparison, corrected), corrected)
}

fn summary(fault_count: Int, correction_count: Int, remaining_count: Int) -> Text {
  found = fault_count.with_noun("fault", "faults")
  corrections = correction_count.with_noun("correction", "corrections")
  "\n{found}, {corrections}, {remaining_count.with_commas()} left to fix by hand\n"
}

// `unmatched` has the `element` of each choice that matches nothing.
pub fn write(comparison: Comparison, plan: Plan, unmatched: [Text] = []) -> Text {
  captured = comparison.wide.rects()
  captured_faults = faults.find(comparison, captured)
  found = fault_rows(comparison, captured_faults, captured)
    + misplaced_rows(comparison, plan, captured_faults)
  corrections = correction_rows(comparison, plan)
  remaining = remaining_rows(comparison, plan)
  heading(comparison)
    + section("Anchors", anchor_rows(comparison))
    + section("Your choices", choice_rows(comparison, plan, unmatched))
    + section("Not paired, and so not checked", unpaired_rows(comparison))
    + section("Faults", found)
    + section("Corrections", corrections)
    + section("Skipped", skipped_rows(comparison, plan))
    + section("Left after the corrections", remaining)
    + summary(found.size, corrections.size, remaining.size)
}
