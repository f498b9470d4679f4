// These tests read the saved text back, and do with it what README.md tells the player to.
import ./engine { Game, Marking, Played }
import ./geometry { Axis, Span }
import ./samples { Run }
import ./sections { rows_under }

// A capture in whole pixels, before and after the corrections.
data Replay { comparison: Comparison, changes: List<Change>, used: Int = 0, after: List<Rect> }

// Where the game puts an element when its parent is corrected.
fn Replay.carried(self, index: Size, axis: Axis) -> Span {
  element = @comparison.wide.elements[index]
  span = element.rect.along(axis)
  before = @comparison.wide.elements[element.parent].rect.along(axis)
  after = @after[element.parent].along(axis)
  if element.form is :wrapper { return after }

  if after.size != before.size and @comparison.originals[index] is not none {
    seen = @comparison.sighting(index, axis)
    expect (after.size - seen.home_room).abs() <= seen.tolerance
    if seen.anchor() is not :adrift or seen.is_proportional() {
      size = max(seen.home.size, min(span.size, 1))
      return Span { start: after.start + seen.home.start, size }
    }
  }

  Span { start: span.start + after.start - before.start, size: span.size }
}

// Places the next element. The corrections have to come in the order of the file.
fn Replay.place(edit self, path: [Int], target: Target) {
  (x, y) = (@carried(@after.size, :horizontal), @carried(@after.size, :vertical))
  var numbers = [x.start, y.start, x.size, y.size]
  if @changes.get(@used) is some(change) and change.path == path and change.target == target {
    amounts = [change.dx, change.dy, change.dwidth, change.dheight]
    for at, amount in amounts { numbers[at] += amount }
    expect amounts != [0, 0, 0, 0] and change.result == numbers
    @used += 1
  }

  @after.push(Rect(numbers[0], numbers[1], numbers[2], numbers[3]))
}

fn Replay.place_all(edit self, entries: [Entry], above: List<Int>) {
  for position, entry in entries {
    path = above + [position]
    @place(path, :rect)
    if entry.click is not none { @place(path, :click) }
    @place_all(entry.children else [], path)
  }
}

// One file can't show which of its zeros are a wrapper's.
fn saved_layout(played: Played, comparison: Comparison, plan: Plan) -> Layout {
  wrappers = comparison.paired().filter(index => comparison.wide.elements[index].form is :wrapper)
  Layout(layout_file.parse(fixed_layout(played.wide, comparison, plan)))
    .with_wrappers(Set.of(wrappers))
}

test "the saved corrections, applied to the capture, give the fixed layout" (
  sparse: Game,
  marking: Marking,
) {
  played = sparse.crowded().play(marking)
  var run = played.run(if each(false, true) { played.any_choices() } else { [] })
  if each(false, true) { run = run.skipping(engine.any_limit()) }

  Run { comparison, plan, .. } = run
  changes = json.decode<List<Change>>(corrections(comparison, plan))
  var replay = Replay { comparison, changes, after: [comparison.wide.screen()] }
  replay.place_all(played.wide.elements, [])
  expect replay.used == changes.size
  expect saved_layout(played, comparison, plan).rects() == replay.after
}

// The row that the report should have for it, with single spaces.
fn Change.row(self) -> Text {
  label = if @target is :click { "{@element}/(click area)" } else { @element }
  amounts = ["x +{@dx}", "y +{@dy}", "width +{@dwidth}", "height +{@dheight}"]
    .filter(amount => not amount.ends_with("+0"))
    .join(", ")
  [left, top, width, height] = @result
  "{label} {amounts.replace("+-", "-")} to {width}x{height} at {left},{top}"
}

test "the report has just the saved corrections, whatever is skipped" (sparse: Game) {
  played = sparse.crowded().play()
  run = played.run(played.any_choices()).skipping(engine.any_limit())
  expect rows_under("Corrections", run.report())
    == json.decode<List<Change>>(corrections(run.comparison, run.plan)).map(change => change.row())
}

// How far a box hangs over each edge of the screen, which is negative if it's clear of it.
fn overhangs(box: Bounds, screen: Bounds) -> [F64; 4] {
  [-box[0], -box[1], box[0] + box[2] - screen[2], box[1] + box[3] - screen[3]]
}

// Along each axis, it's wholly on the screen, or reaches onto it by more than half a pixel.
fn is_in_sight(box: Bounds, screen: Bounds) -> Bool {
  [0, 1].all(at => {
    (start, end, side) = (box[at], box[at] + box[at + 2], screen[at + 2])
    start < end and ((0.0 <= start and end <= side) or (end > 0.51 and start < side - 0.51))
  })
}

test "what could be seen still can in the fixed layout, and nothing else has changed" (
  sparse: Game,
  marking: Marking,
) {
  played = sparse.crowded().play(marking)
  comparison = played.compare()
  saved = saved_layout(played, comparison, Plan(comparison))
  screen = played.pieces[0].now()
  expect saved.elements.size == played.pieces.size and saved.elements[0].bounds == screen
  for index, element in comparison.wide.elements {
    (before, after) = (played.pieces[index].now(), saved.elements[index])
    expect (after.name, after.art, after.is_shown) == (element.name, element.art, element.is_shown)
    if element.is_shown and not played.pieces[index].is_click_area and is_in_sight(before, screen) {
      expect is_in_sight(after.bounds, screen)

      // What's moved is saved in whole pixels, so part of a pixel over an edge may become all of
      // it.
      for side, overhang in overhangs(after.bounds, screen) {
        expect overhang <= max(overhangs(before, screen)[side].ceil(), 0.0)
      }
    }
  }
}

// The first child of the first element, once a layout that stayed behind at 2560x1080 is fixed.
fn saved_child(parent: Bounds, child: Bounds) -> Bounds {
  elements: List<Entry> = [Entry { rect: parent, children: [Entry { rect: child }] }]
  wide = LayoutFile { width: 2560, height: 1080, elements }
  comparison = Comparison(Layout(LayoutFile { ..wide, width: 1920 }), Layout(wide))
  Layout(fixed_file(wide, comparison, Plan(comparison))).elements[2].bounds
}

test "a hairline along an edge of the screen stays on it, and doesn't hold its panel back" {
  panel: Bounds = [1720.0, 1000.0, 200.0, 80.0]
  expect saved_child(panel, [1720.0, 1079.5, 200.0, 0.5]) == [2360.0, 1079.0, 200.0, 1.0]
  expect saved_child(panel, [1919.5, 1000.0, 0.5, 80.0]) == [2559.0, 1000.0, 1.0, 80.0]
  expect saved_child(panel, [1720.0, 1000.0, 200.0, 0.5]) == [2360.0, 1000.0, 200.0, 1.0]
}
