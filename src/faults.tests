import ./layout_file { Entry }
import ./samples { button, compare, frame, hidden, picture }

fn faults_of(ordinary: List<Entry>, wide: List<Entry>) -> Faults {
  comparison = compare(ordinary, wide)
  find(comparison, comparison.wide.rects())
}

fn is_reported_distorted(width: Int, height: Int) -> Bool {
  found = faults_of([picture("gem", [0, 0, 60, 30])], [picture("gem", [0, 0, width, height])])
  found.distorted_icons == [1]
}

test "an icon is distorted if its shape changes by more than rounding would" {
  expect is_reported_distorted(80, 30) and is_reported_distorted(60, 27)
  expect not is_reported_distorted(62, 28)
  expect not is_reported_distorted(80, 40)
}

test "a backdrop or a blank frame may stretch" {
  found = faults_of(
    [picture("sky", [0, 0, 1920, 1080]), frame("chat", [0, 0, 300, 200])],
    [picture("sky", [0, 0, 2560, 1080]), frame("chat", [0, 0, 400, 200])],
  )
  expect found.distorted_icons == []
}

// A card with a gem on it.
fn card(name: Str, left: Int) -> Entry {
  Entry { ..picture("card", [left, 0, 100, 100], [picture("gem", [left, 0, 90, 90])]), name }
}

test "a new overlap is reported once, for the outermost elements" {
  found = faults_of([card("a", 0), card("b", 100)], [card("a", 0), card("b", 50)])
  expect found.new_overlaps == [(1, 3)]
}

test "an overlap of even one pixel in the ordinary layout is never reported" {
  found = faults_of(
    [frame("a", [0, 0, 100, 100]), frame("b", [99, 99, 100, 100])],
    [frame("a", [0, 0, 100, 100]), frame("b", [0, 0, 100, 100])],
  )
  expect found.new_overlaps == []
}

fn strip(name: Str, left: F64, width: F64) -> Entry {
  Entry { name, rect: [left, 30.0, width, 90.0] }
}

test "an old overlap of a fraction of a pixel isn't reported, though rounding would hide it" {
  left = each(1300.1, 1300.399_999)
  found = faults_of(
    [strip("a", 1200.0, 100.4), strip("b", left, 90.0)],
    [strip("a", 1560.0, 100.4), strip("b", 1620.1, 90.0)],
  )
  expect found.new_overlaps == []
}

test "elements that only met at a fraction of a pixel didn't overlap, however the sum rounds" {
  tenths = each(0..10)
  (width, left) = (F64(1000 + tenths) / 10.0, F64(13_002 + tenths) / 10.0)
  found = faults_of(
    [strip("a", 1200.2, width), strip("b", left, 90.0)],
    [strip("a", 1560.2, width), strip("b", 1620.1, 90.0)],
  )
  expect found.new_overlaps == [(1, 2)]
}

test "a hairline beside its neighbor didn't overlap it, though they're in one pixel" {
  found = faults_of(
    [strip("a", 1200.0, 0.1), strip("b", 1200.1, 90.0)],
    [strip("a", 1200.0, 30.0), strip("b", 1200.1, 90.0)],
  )
  expect found.new_overlaps == [(1, 2)]
}

test "an old overlap isn't reported when one look-alike is enlarged to the size of another" {
  found = faults_of(
    [
      picture("ring", [30, 30, 60, 60]),
      picture("ring", [1800, 30, 80, 80]),
      frame("hp", [45, 45, 30, 30]),
    ],
    [
      picture("ring", [40, 40, 80, 80]),
      picture("ring", [2400, 40, 107, 107]),
      frame("hp", [60, 60, 40, 40]),
    ],
  )
  expect found.new_overlaps == []
}

test "an old overlap of two panels doesn't hide a new one of what's on them" {
  found = faults_of([card("a", 0), card("b", 95)], [card("a", 0), card("b", 50)])
  expect found.new_overlaps == [(2, 3)]
}

test "an overlap that can't be seen, or may be rounding, isn't reported" {
  apart = [card("a", 0), card("b", 100)]
  expect faults_of(apart, [card("a", 0), hidden(card("b", 50))]).new_overlaps == []
  expect faults_of(apart, [card("a", 2560), card("b", 2600)]).new_overlaps == []
  expect faults_of(apart, [card("a", 0), card("b", 98)]).new_overlaps == []
}

test "an element with no partner may have overlapped before, so it isn't reported" {
  expect faults_of([card("a", 0)], [card("a", 0), card("b", 50)]).new_overlaps == []
}

test "frames that only arrange their children don't overlap, and nor does a child its parent" {
  gem = picture("gem", [0, 0, 9, 9])
  found = faults_of(
    [
      frame("a", [0, 0, 99, 99], [gem]),
      picture("b", [200, 0, 99, 99], [frame("tag", [300, 0, 9, 9])]),
    ],
    [
      frame("a", [0, 0, 99, 99], [gem]),
      picture("b", [50, 0, 99, 99], [frame("tag", [60, 0, 9, 9])]),
    ],
  )
  expect found.new_overlaps == []
}

fn is_reported_separated(was: [Int; 4], rect: [Int; 4], click: [Int; 4]) -> Bool {
  found = faults_of([button("ok", [900, 0, 120, 40], was)], [button("ok", rect, click)])
  found.separated_clicks == [2]
}

test "a click area has to move and grow with its button" {
  padded = [895, -5, 130, 50]
  expect is_reported_separated(padded, [1220, 0, 120, 40], padded)
  expect is_reported_separated(padded, [900, 0, 160, 40], padded)
  expect not is_reported_separated(padded, [1220, 0, 120, 40], [1215, -5, 130, 50])
  expect not is_reported_separated(padded, [900, 0, 160, 40], [895, -5, 170, 50])
}

test "a click area that covered its button exactly has to go on doing so, however much that grows" {
  exact = [900, 0, 120, 40]
  expect is_reported_separated(exact, [900, 0, 760, 40], [912, 0, 736, 40])
  expect not is_reported_separated(exact, [900, 0, 760, 40], [901, 0, 758, 40])
}

test "a click area on one end of a row needn't grow with it" {
  tick_box = [900, 0, 40, 40]
  expect not is_reported_separated(tick_box, [900, 0, 760, 40], tick_box)
}
