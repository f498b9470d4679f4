// These tests write a wrapper's rectangle as four zeros, which some engines do.
import json
import sim
import ./comparison { Comparison }
import ./engine { Game, Marking, Played, Widget }
import ./layout_file { Entry, LayoutFile }
import ./output
import ./samples { compare, frame, picture }

// `next` is the index that the first entry has in its layout, and is moved past them all.
fn write_zeros(edit entries: List<Entry>, edit next: Size, wrappers: [Size]) {
  for edit entry in entries {
    if wrappers.has(next) { entry.rect = [0.0, 0.0, 0.0, 0.0] }
    next += if entry.click is none { 1 } else { 2 }
    if edit entry.children is some(children) { write_zeros(edit children, edit next, wrappers) }
  }
}

fn with_zeros(take file: LayoutFile, wrappers: [Size]) -> LayoutFile {
  var first: Size = 1
  write_zeros(edit file.elements, edit first, wrappers)
  file
}

// This doubles the share of wrappers in a crowded game.
fn maybe_wrapper(widget: Widget) -> Widget {
  is_picked = widget.oddity is :usual and Sim.below(7) == 6
  if is_picked { Widget { ..widget, oddity: :wrapper } } else { widget }
}

test "a wrapper gives the same with four zeros in both captures as with no rectangle" (
  sparse: Game,
  marking: Marking,
) {
  played = sparse.crowded().with_each(widget => maybe_wrapper(widget)).play(marking)
  listed = if each(false, true) { played.any_choices() } else { [] }
  plain_run = played.run(listed)
  (plain, plain_plan) = (plain_run.comparison, plain_run.plan)
  wrappers = plain.paired().filter(index => {
    plain.wide.elements[index].form is :wrapper
      and plain.ordinary.elements[plain.original(index).index].form is :wrapper
      and Sim.below(4) != 3
  })

  rewritten = Played {
    ..played,
    ordinary: with_zeros(played.ordinary, wrappers.map(index => plain.original(index).index)),
    wide: with_zeros(played.wide, wrappers),
  }

  run = rewritten.run(listed)
  (zeroed, plan) = (run.comparison, run.plan)
  expect run.report() == plain_run.report()
  expect output.corrections(zeroed, plan) == output.corrections(plain, plain_plan)

  plain_fixed = layout_file.parse(output.fixed_layout(played.wide, plain, plain_plan))
  expect json.equals(
    output.fixed_layout(rewritten.wide, zeroed, plan),
    json.encode_deep(with_zeros(plain_fixed, wrappers)),
  )
}

fn wrappers_in(comparison: Comparison) -> List<Text> {
  comparison.paired()
    .filter(index => comparison.wide.elements[index].form is :wrapper)
    .map(index => comparison.wide.label(index))
}

test "it takes four zeros in both captures, and a list of children, to make a wrapper" {
  root = frame("root", [0, 0, 0, 0], [picture("map", [1650, 30, 240, 240])])
  other = Entry { ..root, name: "other" }
  point = Entry { ..other, rect: each([0.0, 5.0, 0.0, 0.0], [0.0, 0.0, 0.2, 0.0]) }
  expect wrappers_in(compare([root, other], [point, root])) == ["root"]
  expect wrappers_in(compare([point, root], [root, other])) == ["root"]
  expect wrappers_in(compare([root], [other])) == []

  (leaf, empty) = (Entry { ..root, children: none }, Entry { ..root, children: [] })
  expect wrappers_in(compare([leaf], [leaf])) == []
  expect wrappers_in(compare([empty], [Entry { ..root, rect: [-0.0, 0.0, 0.0, 0.0] }])) == ["root"]
}
