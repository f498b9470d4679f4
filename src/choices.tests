// These tests give choices to small layouts, and read the report.
import ./engine { Game }
import ./layout_file { Entry }
import ./samples { Run, button, compare, frame, hidden, icon, picture, screen }
import ./scale { Hundredths, Scale }
import ./sections { is_clean, rows_under, sections_of }

fn ignore(element: Str) -> Choice { Choice { element, ignore: true } }

// The report from 1920x1080 to 2560x1080.
fn report_on(ordinary: List<Entry>, wide: List<Entry>, choices: [Choice]) -> Text {
  Run(compare(ordinary, wide), choices).report()
}

test "ignoring covers the contents and the click area, whatever is said of them" {
  ordinary = [Entry { ..button("ok", [0, 0, 90, 60], [0, 0, 90, 60]), children: [icon("tick", 0)] }]
  wide = [
    Entry { ..button("ok", [99, 0, 90, 60], [0, 0, 90, 60]), children: [icon("tick", 0, 80)] },
  ]
  written =
    report_on(ordinary, wide, [ignore("ok"), Choice { element: "ok/*", ignore: each(true, false) }])
  expect is_clean(written) and rows_under("Your choices", written) == ["ok ignored"]
}

test "a choice not to ignore undoes an earlier choice to ignore, and not a later one" {
  stale = [icon("map", 1840), icon("menu", 1840, top: 900)]
  heed = Choice { element: "map", ignore: false }
  written = report_on(stale, stale, [ignore("*"), heed])
  expect rows_under("Your choices", written) == ["menu ignored"]
  expect rows_under("Corrections", written) == ["map x +640 to 60x60 at 2480,0"]
  expect is_clean(report_on(stale, stale, [heed, ignore("*")]))
}

test "neither a click area nor an element with no partner is matched" {
  ok = button("ok", [0, 0, 90, 60], [0, 0, 90, 60])
  written = report_on(
    [ok],
    [ok, icon("new", 500)],
    [ignore("ok/*"), ignore("new"), ignore("ok/(click area)")],
  )
  expect rows_under("Your choices", written) == [
    "ok/* matches no paired element",
    "new matches no paired element",
    "ok/(click area) matches no paired element",
  ]

  // The element is still listed as not paired, just after the choices.
  [.., choices, unpaired, _] = sections_of(written) else panic("there are three sections")
  expect choices.title == "Your choices" and unpaired.title == "Not paired, and so not checked"
  expect unpaired.rows() == ["new only in the ultrawide capture"]
}

test "an ignored icon is no reason to correct the frame that stretched it" {
  ordinary = [frame("bag", [0, 0, 300, 60], [icon("gem", 0)])]
  wide = [frame("bag", [0, 0, 400, 60], [icon("gem", 0, 80)])]
  expect not is_clean(report_on(ordinary, wide, []))
  expect is_clean(report_on(ordinary, wide, [ignore("bag/gem")]))
}

test "an ignored title is no reason to center its dialog" {
  stale = [icon("title", 930), icon("ok", 700, top: 500)]
  expect rows_under("Corrections", report_on(stale, stale, [])).size == 2
  expect is_clean(report_on(stale, stale, [ignore("title")]))
}

test "an overlap with what's ignored is no reason to move anything" {
  (ordinary, wide) = ([icon("a", 20), icon("b", 340)], [icon("a", 340), icon("b", 340)])
  expect rows_under("Corrections", report_on(ordinary, wide, [])) == ["a x -320 to 60x60 at 20,0"]
  expect is_clean(report_on(ordinary, wide, [ignore("b")]))
}

test "an ignored neighbor counts toward the center, whatever has become of it" {
  (tip, bar) = (icon("tip", 1200), Entry { ..icon("bar", 1280, 300), kind: :panel })
  expect rows_under("Corrections", report_on([tip, bar], [tip, bar], [])).size == 2

  now = each(bar, hidden(bar), icon("bar", 1600, 300), icon("bar", 1280, 940), icon("bar", 5, 9))
  expect rows_under("Corrections", report_on([tip, bar], [tip, now], [ignore("bar")]))
    == ["tip x +640 to 60x60 at 1840,0"]

  // If it was hidden, it only counts as a slot of the tip's row.
  lower = Entry { ..icon("bar", 1280, 300, top: 10), kind: :panel }
  expect is_clean(report_on([tip, hidden(lower)], [tip, now], [ignore("bar")]))
  expect rows_under("Corrections", report_on([tip, hidden(bar)], [tip, now], [ignore("bar")]))
    == ["tip x +640 to 60x60 at 1840,0"]
}

// A row of neighbors named s0, s1 and so on, one every 200 pixels.
fn slots(left: Int, count: Size) -> List<Entry> {
  List.filled_by(count, at => icon("s{at}", left + 200 * at, 190))
}

test "a healthy row is left alone, whichever of its slots are ignored, shown or not" {
  choices =
    ["s0", "s1", "s2", "s3", "s4"].map(element => Choice { element, ignore: each(true, false) })
  (was_shown, is_shown) = each((true, true), (true, false), (false, true))
  prefixed = choices.map(choice => Choice { ..choice, element: "hud/{choice.element}" })
  hud = Entry { name: "hud", visible: was_shown, children: slots(65, 5) }
  expect is_clean(report_on([hud], [Entry { ..hud, visible: is_shown }], prefixed))
}

test "a healthy row beside a chat box is left alone when its far end is ignored" {
  chat: List<Entry> = [icon("chat", 20, 870)]
  expect is_clean(report_on(chat + slots(910, 5), chat + slots(1550, 5), [
    ignore("s3"),
    ignore("s4"),
  ]))
}

test "a centered row that stuck to an edge is centered, though one end is ignored" {
  stale = slots(165, 8)
  expect rows_under("Corrections", report_on(stale, stale, [])).size == 8

  written = report_on(stale, stale, ["s4", "s5", "s6", "s7"].map(element => ignore(element)))
  expect rows_under("Corrections", written)
    == List.filled_by(4, at => "s{at} x +320 to 190x60 at {485 + 200 * at},0")
}

test "a parent carries what's ignored, but not off the screen" {
  ordinary = [frame("map", [1700, 0, 200, 200], [icon("tag", 1710)])]
  written = report_on(
    ordinary,
    [frame("map", [1700, 0, 200, 200], [icon("tag", 2000)])],
    [ignore("map/tag")],
  )
  expect rows_under("Corrections", written) == ["map x +500 to 200x200 at 2200,0"]
  expect rows_under("Left after the corrections", written)
    == ["held back map a full correction would push something off the screen"]
}

fn across(element: Str, word: Across) -> Choice { Choice { element, across: word } }

test "every anchor passes over a wrapper and a zoomed backdrop, and natural over what's full" {
  wrapper = Entry { name: "wrapper", children: [icon("a", 20)] }
  bar = frame("bar", [96, 900, 1728, 60])
  ordinary = [Entry { ..picture("sky", [0, 0, 1920, 1080]), name: "sky" }, wrapper, bar]
  wide = [Entry { ..picture("sky", [0, -180, 2560, 1440]), name: "sky" }, wrapper, bar]
  expect report_on(ordinary, wide, [across("*", :left), across("*", :natural)])
    == report_on(ordinary, wide, [])
  expect rows_under("Your choices", report_on(ordinary, wide, [
    across("*", :right),
    across("*/*", :right),
  ])) == ["wrapper/a across right", "bar across right"]
}

test "natural goes by all the neighbors, whatever is chosen for them, even if they're ignored" {
  stale = [icon("a", 1180), icon("b", 1260)]
  expect rows_under("Your choices", report_on(stale, stale, [
    across("a", :left),
    across("b", :natural),
  ])) == ["a across left", "b across center"]
  expect rows_under("Your choices", report_on(stale, stale, [ignore("a"), across("b", :natural)]))
    == ["a ignored", "b across center"]
}

test "natural is worked out in a parent of the ordinary size too" {
  stale = [frame("bag", [0, 0, 300, 60], [icon("a", 20), icon("b", 100), icon("c", 230)])]
  expect rows_under("Your choices", report_on(stale, stale, [across("bag/*", :natural)]))
    == ["bag/a across (left)", "bag/b across (left)", "bag/c across (right)"]
}

test "a neighbor doesn't follow a choice, nor does it hold the chosen one back" {
  (ordinary, wide) = ([icon("a", 20), icon("b", 100)], [icon("a", 340), icon("b", 420)])
  expect rows_under("Corrections", report_on(ordinary, wide, [across("a", :left)]))
    == ["a x -320 to 60x60 at 20,0"]
}

test "a title that's given the center takes its dialog along, but for what's chosen otherwise" {
  // The glow stretches harmlessly, so the title beside it would be left alone.
  dialog: List<Entry> = [icon("title", 930), icon("ok", 700, top: 500), icon("no", 1100, top: 500)]
  ordinary = dialog + [frame("glow", [900, 0, 120, 60])]
  wide = dialog + [frame("glow", [900, 0, 760, 60])]
  expect is_clean(report_on(ordinary, wide, []))
  expect rows_under("Corrections", report_on(ordinary, wide, [
    across("title", :center),
    across("no", :left),
  ])) == ["title x +320 to 60x60 at 1250,0", "ok x +320 to 60x60 at 1020,500"]
}

test "children and a click area follow what takes an anchor" {
  ordinary = [
    Entry {
      ..button("ok", [0, 0, 300, 60], [0, 0, 300, 60]),
      children: [frame("tick", [240, 0, 60, 60])],
    },
  ]
  wide = [
    Entry {
      ..button("ok", [0, 0, 400, 60], [0, 0, 400, 60]),
      children: [frame("tick", [340, 0, 60, 60])],
    },
  ]
  plan = Run(compare(ordinary, wide), [across("ok", :right)]).plan
  expect [1, 2, 3].map(
    index => (
      plan.x.placed[index].span.start,
      plan.x.placed[index].span.size,
      plan.is_corrected(index),
    )
  ) == [(640, 300, true), (640, 300, false), (880, 60, false)]
}

test "neighbors with the same anchor stop short together" {
  ordinary = [icon("a", -30), icon("b", 50)]
  written = report_on(ordinary, [icon("a", 290), icon("b", 370)], [across("*", :left)])
  expect rows_under("Corrections", written)
    == ["a x -290 to 60x60 at 0,0", "b x -290 to 60x60 at 80,0"]
}

test "an overlap that a choice causes is left to fix, though the other element could give way" {
  ordinary = [icon("quest", 1100), icon("map", 1420)]
  written = report_on(ordinary, [icon("quest", 1420), icon("map", 1740)], [across("quest", :right)])
  expect rows_under("Corrections", written) == ["quest x +320 to 60x60 at 1740,0"]
  expect rows_under("Left after the corrections", written) == ["new overlap quest overlaps map"]
}

test "an overlap that the game caused is still mended, but only by what has no chosen anchor" {
  (ordinary, wide) = ([icon("a", 20), icon("b", 340)], [icon("a", 340), icon("b", 340)])
  expect rows_under("Corrections", report_on(ordinary, wide, [across("b", :left)]))
    == ["a x -320 to 60x60 at 20,0"]

  written = report_on(ordinary, wide, [across("a", :center)])
  expect rows_under("Corrections", written) == []
  expect rows_under("Left after the corrections", written) == ["new overlap a overlaps b"]
}

test "in a parent that's given its ordinary size, a choice doesn't even reword a fault" {
  ordinary = [frame("bag", [0, 0, 300, 60], [icon("gem", 20)])]
  wide = [frame("bag", [0, 0, 400, 60], [icon("gem", 200)])]
  written = report_on(ordinary, wide, [across("bag", :left), across("bag/gem", :right)])
  expect rows_under("Your choices", written) == ["bag across left", "bag/gem across (right)"]
  expect rows_under("Faults", written) == [
    "wrong size bag has the anchor stretch, should have left",
    "stray bag/gem has the anchor adrift, should have left",
  ]
}

fn panel(left: Int, width: Int) -> Entry {
  Entry { ..frame("panel", [left, 0, width, 300]), kind: :panel }
}

test "a stretched panel that takes an anchor is a neighbor of what's on it" {
  (ordinary, wide) =
    ([panel(560, 800), icon("close", 1290)], [panel(560, 1440), icon("close", 1930)])
  expect rows_under("Your choices", report_on(ordinary, wide, [across("*", :natural)]))
    == ["panel across center", "close across center"]
  expect rows_under("Your choices", report_on(ordinary, wide, [across("close", :natural)]))
    == ["close across right"]
}

test "a stretched panel that takes an anchor stops short with what's on it" {
  (ordinary, wide) = ([panel(-30, 600), icon("close", 500)], [panel(0, 1200), icon("close", 1140)])
  expect rows_under("Corrections", report_on(ordinary, wide, [across("*", :left)]))
    == ["panel width -600 to 600x300 at 0,0", "close x -610 to 60x60 at 530,0"]
}

type Offset = Int where -4 <= it <= 4

test "natural isn't swayed by rounding at a third's boundary, at any scale" (
  to: Hundredths,
  offset: Offset,
) {
  stale: List<Entry> = [
    frame("a", [620, 0, 40 + offset, 40]),
    frame("b", [1260, 0, 40 + offset, 40]),
    frame("c", [0, 500, 1728 + offset, 40]),
  ]
  var comparison =
    Comparison(screen(1920, 1080, stale), screen(30_000, 1080, stale), Scale { from: 10_000, to })
  chosen = apply(edit comparison, [across("*", :natural)]).chosen
  expect chosen.anchor(1, :horizontal) == if offset < 0 { Anchor.start } else { Anchor.center }
  expect chosen.anchor(2, :horizontal) == if offset > 0 { Anchor.end } else { Anchor.center }
  expect chosen.across.has(3) == (offset < 0)
}

// Which elements a choice matches.
fn matched_by(element: Str, comparison: Comparison) -> List<Size> {
  wishes = match_all(comparison, [ignore(element)]).0
  comparison.paired().filter(index => wishes[index].is_ignored)
}

fn put_in_folder(edit entries: List<Entry>, folder: Str) {
  for edit entry in entries {
    if entry.art is some(art) and not art.is_empty() { entry.art = "{folder}/{art}" }
    if edit entry.children is some(children) { put_in_folder(edit children, folder) }
  }
}

const marks = ["ui", "/", "(", ")", "*", "?", "\\", " ", "\n"]

type Mark = Int where 0 <= it <= 8
type Folder = List<Mark> where it.size <= 5

test "a folder changes nothing that stars match, and each label still matches its element" (
  sparse: Game,
  drawn: Folder,
) {
  var played = sparse.crowded().play(:nothing)
  before = played.compare()
  folder = drawn.map(at => marks[at]).join("")
  put_in_folder(edit played.ordinary.elements, folder)
  put_in_folder(edit played.wide.elements, folder)
  after = played.compare()
  for stars in ["*", "*/*", "*/*/*"] {
    expect matched_by(stars, after) == matched_by(stars, before)
  }

  for index in after.paired() {
    if after.wide.elements[index].form is :click_area { continue }
    expect matched_by(after.wide.label(index), after).has(index)
  }
}
