// These tests scatter siblings over the screen, and check which of them are centered together.
import sim
import ./choices_file { Choice }
import ./geometry { Rect }
import ./layout_file { Entry }
import ./plan { Plan }
import ./samples { Run, compare, picture, screen }

type Side = near | middle | far
type Percent = Int where 0 <= it <= 100
type Length = Int where 1 <= it <= 5

// A line of neighbors, which is `along` of the way from one edge to the other, and keeps to `side`.
data Line { along: Percent, length: Length, side: Side, is_hidden: Bool }

type Lines = List<Line> where it.size <= 8

// The interface is drawn at one size, at 1920x1080 and at 3440x1440, so both axes gain room.
fn room(axis: Axis) -> Int {
  if axis is :horizontal { 1920 } else { 1080 }
}

fn travel(axis: Axis, side: Side) -> Int {
  growth = if axis is :horizontal { 1520 } else { 360 }
  match side {
    :near => 0
    :middle => growth / 2
    :far => growth
  }
}

// Each neighbor is 40 pixels square, and 20 from the next.
fn Line.size(self) -> Int { 60 * @length - 20 }

fn Line.start(self, axis: Axis) -> Int { (room(axis) - @size()) * @along / 100 }

fn Line.is_in_middle_third(self, axis: Axis) -> Bool {
  room(axis) <= 3 * (@start(axis) + @size() / 2) <= 2 * room(axis)
}

// How far each neighbor in each line is from its ordinary place, after the corrections. The lines
// are too far apart to be neighbors themselves, and keep to the middle along the other axis.
fn corrected_travels(lines: [Line], axis: Axis) -> List<List<Int>> {
  other: Axis = if axis is :horizontal { :vertical } else { :horizontal }
  var ordinary = List<Entry>(), wide = List<Entry>()
  for lane, line in lines {
    for at in 0..line.length {
      for is_wide in [false, true] {
        start = line.start(axis) + 60 * at + if is_wide { travel(axis, line.side) } else { 0 }
        across = 100 * lane + if is_wide { travel(other, :middle) } else { 0 }
        rect = if axis is :horizontal { [start, across, 40, 40] } else { [across, start, 40, 40] }
        entry = Entry { ..picture("{lane}-{at}", rect), visible: not line.is_hidden }
        if is_wide { wide.push(entry) } else { ordinary.push(entry) }
      }
    }
  }

  comparison = Comparison(screen(1920, 1080, ordinary), screen(3440, 1440, wide))
  plan = Plan(comparison)
  var travels = lines.map(_ => List<Int>())
  for index in comparison.paired() {
    home: Rect = comparison.original(index).home
    lane = home.along(other).start / 100
    travels[lane].push(plan.rect(index).along(axis).start - home.along(axis).start)
  }

  travels
}

test "what stuck to an edge with a centered title is centered with it, and nothing else changes" (
  lines: Lines,
  title_length: Length,
  is_title_hidden: Bool,
) {
  (axis, edge) = (each(Axis.all), each(Side.near, Side.far))
  title = Line { along: 50, length: title_length, side: edge, is_hidden: is_title_hidden }
  without_title = corrected_travels(lines, axis)
  for lane, travels in corrected_travels(lines + [title], axis) {
    line = lines.get(lane) else title
    if line.side == edge and line.is_in_middle_third(axis) {
      expect travels == List.filled(line.length, travel(axis, :middle))
    } else {
      expect travels == without_title[lane]
    }
  }
}

test "the middle third keeps its anchors while all that's centered stays so" (lines: Lines) {
  axis = each(Axis.all)
  middling = lines.filter(line => line.is_in_middle_third(axis)).map(line => {
    if 49 <= line.along <= 51 { Line { ..line, side: :middle } } else { line }
  })

  expect corrected_travels(middling, axis)
    == middling.map(line => List.filled(line.length, travel(axis, line.side)))
}

type Slots = Int where 1 <= it <= 4
type Gap = Int where 0 <= it <= 80

// Some slots that meet, and all keep to one side.
data Strip { start: Int, size: Int, slots: Slots, side: Side }

// The slots along the bottom of a screen that has grown by this much, as seen in a mirror or not.
fn slots_of(strips: [Strip], growth: Int, is_mirrored: Bool) -> List<Entry> {
  var entries = List<Entry>()
  for strip in strips {
    for at in 0..strip.slots {
      size = strip.size / strip.slots
      start = strip.start + at * size + growth * Int(strip.side) / 2
      left = if is_mirrored { 1920 + growth - start - size } else { start }
      entries.push(picture("{entries.size}", [left, 990, size, 80]))
    }
  }

  entries
}

test "a stray that runs into a healthy hotbar is all that's moved, whatever is beside them" (
  slots: [Slots; 4],
  gaps: [Gap; 3],
  has_map: Bool,
) {
  (half, stray_size) = (168 + 12 * Sim.below(12), 24 + 12 * Sim.below(12))
  stray = Strip { start: 960 + half + gaps[1], size: stray_size, slots: slots[2], side: :near }
  healthy: List<Strip> = [
    Strip { start: 360 - half - gaps[0], size: 600, slots: slots[0], side: :near },
    Strip { start: 960 - half, size: 2 * half, slots: slots[1], side: :middle },
    Strip { start: stray.start + stray_size + gaps[2], size: 360, slots: slots[3], side: :far },
  ]

  strips = [stray] + healthy.first_items(if has_map { 3 } else { 2 })
  is_mirrored = each(false, true)
  comparison = compare(slots_of(strips, 0, is_mirrored), slots_of(strips, 640, is_mirrored))
  plan = Plan(comparison)
  expect faults.new_overlaps(comparison, plan.rects()) == []
  for index in comparison.paired() { expect plan.is_corrected(index) == (index <= stray.slots) }
}

// A slot is up to a pixel lower and taller than the others, and `gap` from the next.
data Slot { width: Width, gap: Reach, is_lower: Bool, is_taller: Bool, is_hidden: Bool }

type Width = Int where 200 <= it <= 220
type Reach = Int where 0 <= it <= 36
type Row = List<Slot> where 1 <= it.size <= 7

// A row that's `along` of the way across the ordinary screen, and has traveled on the second. Over
// it is a label that's a neighbor of its first slot.
fn row_of(row: [Slot], along: Percent, travel: Int) -> List<Entry> {
  var left = (1920 - row.sum(slot => slot.width + slot.gap)) * along / 100 + travel
  var entries: List<Entry> = [picture("label", [left, 950, 20, 40])]
  for at, slot in row {
    (top, height) = (if slot.is_lower { 1001 } else { 1000 }, if slot.is_taller { 61 } else { 60 })
    entries.push(Entry {
      ..picture("{at}", [left, top, slot.width, height]),
      visible: not slot.is_hidden,
    })

    left += slot.width + slot.gap
  }

  entries
}

fn corrected_row(row: Row, along: Percent, travel: Int, listed: [Choice]) -> List<Rect> {
  Run(compare(row_of(row, along, 0), row_of(row, along, travel)), listed).plan.rects()
}

test "a row is corrected as if it were all shown, whichever of its slots are hidden" (
  row: Row,
  drawn: Percent,
) {
  if row.all(slot => slot.is_hidden) { return }

  (along, travel) = (each(0, 50, Int(drawn)), each(0, 320, 640))
  listed: List<Choice> = each(
    List<Choice>(),
    [Choice { element: "*", across: :natural }],
    [Choice { element: "*({Sim.below(row.size)})", ignore: true }],
  )

  shown = row.map(slot => Slot { ..slot, is_hidden: false })
  expect corrected_row(row, along, travel, listed) == corrected_row(shown, along, travel, listed)
}

test "hiding some slots of a healthy row gets nothing corrected" (row: [Slot; 7]) {
  // The row reaches into each third, and keeps to the edge that it starts from, or to the center.
  (along, travel) = each((0, 0), (50, 320), (100, 640))
  if row.all(slot => slot.is_hidden) { return }

  comparison = compare(row_of(row, along, 0), row_of(row, along, travel))
  expect Plan(comparison).rects() == comparison.wide.rects()
}
