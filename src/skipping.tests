// These tests skip corrections in small layouts, and read the report.
import ./choices_file { Choice }
import ./engine { Game }
import ./layout_file { Entry }
import ./samples { Run, artwork, button, compare, frame }
import ./sections { Section, sections_of }

test "a limit for skipping is a whole number from 0 to 1000, in digits" {
  for number in 0..=1000 { expect Limit.read("{number}") == Limit { pixels: number } }
  expect Limit.read("008") == Limit { pixels: 8 }
  for text in [
    "", "1001", "-1", "-0", "+8", "8.0", "8px", " 8", "8 ", "1e2", "1_000", "1,000", "0x8", "٨",
    "18446744073709551624",
  ] {
    expect Limit.read(text) == none
  }
}

// The titles and rows between the report's faults and its last line, with `--skip 8`.
fn after_faults(ordinary: List<Entry>, wide: List<Entry>, listed: [Choice] = []) -> List<Text> {
  found = sections_of(Run(compare(ordinary, wide), listed).skipping(8).report())
  expect found.any(section => section.title == "Faults")
  found
    .filter(section => section.is_after_faults())
    .flat_map(section => [copy section.title] + section.rows())
}

test "each of a correction's four amounts counts toward the limit for skipping, either way" {
  (at, amount) = (each(0..4), each(-9, -8, 8, 9))
  var rect = [100, 100, 50, 50]
  ordinary = [frame("bag", [0, 0, 300, 300], [frame("gem", rect)])]
  rect[at] += amount
  lines = after_faults(ordinary, [frame("bag", [0, 0, 300, 300], [frame("gem", rect)])])
  expect lines.size == 2 and lines[0] == if amount.abs() == 8 { "Skipped" } else { "Corrections" }
}

test "small corrections don't add up, from a parent to its child" {
  ordinary = [frame("bag", [30, 0, 300, 60], [frame("gem", [40, 0, 60, 60])])]
  wide = [frame("bag", [36, 0, 300, 60], [frame("gem", [52, 0, 60, 60])])]
  expect after_faults(ordinary, wide) == ["Skipped", "bag x -6", "bag/gem x -6"]
}

// A bag that should be 300 wide, with a gem that should be at 240.
fn bag(width: Int, gem_left: Int) -> List<Entry> {
  [artwork("bag", [0, 0, width, 20], [frame("gem", [gem_left, 0, 60, 20])])]
}

test "what follows a parent whose new size is skipped gets no correction" {
  expect after_faults(bag(300, 240), bag(308, each(240, 244, 248))) == ["Skipped", "bag width -8"]
}

test "what was scaled with a parent whose new size is skipped gets no correction, however large" {
  ordinary = [artwork("pin", [0, 0, 24, 2], [artwork("flag", [0, 0, 300, 2])])]
  wide = [artwork("pin", [0, 0, 32, 2], [artwork("flag", [0, 0, 400, 2])])]
  expect after_faults(ordinary, wide) == ["Skipped", "pin width -8"]
}

test "a loose child is placed, and skipped, by the size that its skipped parent keeps" {
  expect after_faults(bag(300, 240), bag(308, 100))
    == ["Corrections", "bag/gem x +148 to 60x20 at 248,0", "Skipped", "bag width -8"]
  expect after_faults(bag(300, 240), bag(308, 255)) == ["Skipped", "bag width -8", "bag/gem x -7"]
}

test "a click area is made to fill the size that its skipped button keeps" {
  ordinary = [Entry { ..button("ok", [0, 0, 300, 20], [0, 0, 300, 20]), art: "ok" }]
  wide = [Entry { ..button("ok", [0, 0, 308, 20], [500, 0, 300, 20]), art: "ok" }]
  expect after_faults(ordinary, wide) == [
    "Corrections",
    "ok/(click area) x -500, width +8 to 308x20 at 0,0",
    "Skipped",
    "ok width -8",
  ]
}

test "a chosen anchor is reached in a parent whose new size is skipped" {
  expect after_faults(bag(300, 240), bag(308, 240), [Choice { element: "bag/gem", across: :right }])
    == ["Corrections", "bag/gem x +8 to 60x20 at 248,0", "Skipped", "bag width -8"]
}

test "an anchor in parentheses keeps a correction from being skipped, but not the click area's" {
  ordinary = [button("ok", [30, 0, 90, 60], [30, 0, 90, 60])]
  wide = [button("ok", [36, 0, 90, 60], [43, 0, 90, 60])]
  expect after_faults(ordinary, wide, [Choice { element: "ok", down: :top }]) == [
    "Corrections",
    "ok x -6 to 90x60 at 30,0",
    "Skipped",
    "ok/(click area) x -7",
    "Left after the corrections",
    "separated click area ok is 90x60 at 30,0, but takes clicks in 90x60 at 37,0",
  ]
}

test "an overlap that skipping causes is left to fix" {
  ordinary = [frame("a", [30, 0, 60, 60]), frame("b", [90, 0, 60, 60])]
  expect after_faults(ordinary, [frame("a", [37, 0, 60, 60]), frame("b", [300, 0, 60, 60])]) == [
    "Corrections",
    "b x -210 to 60x60 at 90,0",
    "Skipped",
    "a x -7",
    "Left after the corrections",
    "new overlap a overlaps b",
  ]
}

fn held_back(label: Str) -> Text {
  "held back {label} a full correction would push something off the screen"
}

test "a parent stops short rather than carry what's skipped off the screen" {
  ordinary = [frame("map", [1720, 0, 200, 200], [frame("tag", [1860, 0, 60, 60])])]
  wide = [frame("map", [1720, 0, 200, 200], [frame("tag", [1866, 0, 60, 60])])]
  expect after_faults(ordinary, wide) == [
    "Corrections",
    "map x +634 to 200x200 at 2354,0",
    "Skipped",
    "map/tag x -6",
    "Left after the corrections",
    held_back("map"),
  ]
}

// A map that stayed behind, with a tag that sticks out of it.
fn map_with_tag(tag_left: Int) -> Entry {
  frame("map", [1720, 0, 200, 60], [frame("tag", [tag_left, 100, 60, 60])])
}

test "what's held back to a few pixels is skipped, and its neighbor still stops short" {
  ordinary = [frame("clock", [1640, 0, 60, 60]), map_with_tag(2495)]
  expect after_faults(ordinary, [frame("clock", [1600, 0, 60, 60]), map_with_tag(2495)]) == [
    "Corrections",
    "clock x +45 to 60x60 at 1645,0",
    "Skipped",
    "map x +5",
    "Left after the corrections",
    held_back("clock"),
    held_back("map"),
  ]
}

test "a parent is skipped if a skipped child holds it back to a few pixels" {
  wide = [frame("map", [2350, 0, 200, 60], [frame("tag", [2496, 100, 60, 60])])]
  expect after_faults([map_with_tag(1860)], wide)
    == ["Skipped", "map x +4", "map/tag x -6", "Left after the corrections", held_back("map")]
}

test "a small fault isn't skipped if the edge makes its correction large" {
  expect after_faults([map_with_tag(2490)], [map_with_tag(2496)]) == [
    "Corrections",
    "map x +640 to 200x60 at 2360,0",
    "map/tag x -636 to 60x60 at 2500,100",
    "Left after the corrections",
    held_back("map/tag"),
  ]
}

// A generated interface, planned in full and then with a random limit.
data Trial { limit: Pixels, full: Run, skipping: Run }

fn Trial.new(sparse: Game) -> Trial {
  played = sparse.crowded().play()
  full = played.run(if each(false, true) { played.any_choices() } else { [] })
  limit = engine.any_limit()
  Trial { limit, full, skipping: full.skipping(limit) }
}

fn down_to_faults(report: Str) -> List<Section> {
  found = sections_of(report)
  found[..found.size - 1].filter(section => not section.is_after_faults())
}

test "skipping leaves the report unchanged down to the end of the faults" (sparse: Game) {
  trial = Trial(sparse)
  expect down_to_faults(trial.skipping.report()) == down_to_faults(trial.full.report())
}

fn amounts(outcome: Outcome) -> [Int; 4] {
  Outcome { x, y } = outcome
  [x.correction.shift, y.correction.shift, x.correction.growth, y.correction.growth]
}

test "a correction is made or skipped whole, unless an edge or its parent's size changes it" (
  sparse: Game,
) {
  trial = Trial(sparse)
  (comparison, limit) = (trial.full.comparison, trial.limit)
  (full, plan) = (trial.full.plan, trial.skipping.plan)
  for index in comparison.paired() {
    if comparison.wide.lineage(index).any(at => full.is_held_back(at) or plan.is_held_back(at)) {
      continue
    }

    parent = comparison.wide.elements[index].parent
    if plan.rect(parent).size_text() != full.rect(parent).size_text() { continue }

    wanted = amounts(full.outcome(index))
    made = amounts(plan.outcome(index))
    skipped = plan.skipped.get(index).map(found => amounts(found))
    is_small = wanted != [0, 0, 0, 0] and wanted.all(amount => -limit <= amount <= limit)
    if is_small and not full.chosen.across.has(index) and not full.chosen.down.has(index) {
      expect skipped == wanted and made == [0, 0, 0, 0]
    } else {
      expect skipped == none and made == wanted
    }
  }
}
