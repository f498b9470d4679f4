// A layout as it's written in a file. README.md describes the format.
import json { Json }
import ./geometry { Rect, Span }

// Both limits are far beyond any monitor. They keep a scaled length well inside an Int.
const max_screen_side = 100_000
const max_coordinate = 1_000_000.0

pub type ScreenSide = Int where 1 <= it <= max_screen_side

// The left, top, width and height, in screen pixels.
pub type Bounds = [F64; 4]
  where it.all(number => number.abs() <= max_coordinate), "has a number beyond 1,000,000 pixels",
    it[2] >= 0.0 and it[3] >= 0.0, "has a negative width or height"

pub type Kind = icon | panel

pub data Entry {
  name: Text? = none,
  art: Text? = none,
  kind: Kind? = none,
  visible: Bool? = none,
  rect: Bounds? = none,
  click: Bounds? = none,
  rest: json.Unknown = json.Unknown.empty(),  // The game's own fields, kept for the fixed layout.
  children: List<Entry>? = none,
} where rect is not none or children is not none, "needs a rect or children"

// Some engines give four zeros for a wrapper, in place of leaving its rectangle out.
pub fn Entry.may_be_wrapper(self) -> Bool {
  @children is not none and @rect is some(bounds) and bounds.all(number => number == 0.0)
}

pub data LayoutFile {
  width: ScreenSide,
  height: ScreenSide,
  rest: json.Unknown = json.Unknown.empty(),
  elements: List<Entry>,
}

pub LayoutFile is Json

pub fn parse(source: [u8]) -> LayoutFile { json.decode<LayoutFile>(source) }

// An entry's rect, any click area, and then those of its children. A wrapper's rect is none.
pub spec fn bounds_of(entry: Entry) -> [Bounds?] {
  own = if entry.click is none { [entry.rect] } else { [entry.rect, entry.click] }
  if entry.children is some(children) {
    own + children.flat_map(child => bounds_of(child))
  } else {
    own
  }
}

pub spec fn all_bounds(entries: [Entry]) -> [Bounds?] {
  entries.flat_map(entry => bounds_of(entry))
}

fn nearest_pixel(position: F64) -> Int {
  claim if position >= 0.0 { result >= 0 }
  claim every side: ScreenSide {
    if position <= F64(side) { result <= side }
  }

  (position + 0.5).floor().to_int() else panic("the numbers in Bounds are limited")
}

// Rounds the edges and not the size, so that elements which meet still meet. A hairline keeps the
// pixel that holds most of it, or it would count as invisible, and be saved with no thickness.
pub fn rounded_span(start: F64, size: F64) -> Span {
  claim every side: ScreenSide { is_kept_on(side, start, size, result) }

  (near, far) = (nearest_pixel(start), nearest_pixel(start + size))
  if size <= 0.0 { return Span { start: near, size: 0 } }
  if near < far { return Span { start: near, size: far - near } }

  is_mostly_before = F64(near) - start > start + size - F64(near)
  prove if start < F64(near) and start + size <= F64(near) { is_mostly_before }
  prove if 0.0 <= start < start + size and near == 0 { not is_mostly_before }
  Span { start: if is_mostly_before { near - 1 } else { near }, size: 1 }
}

// If it lies wholly on a screen of this size, then so do its pixels, and it has some.
spec fn is_kept_on(side: ScreenSide, start: F64, size: F64, span: Span) -> Bool {
  not (0.0 <= start < start + size <= F64(side)) or 0 <= span.start < span.start + span.size <= side
}

pub fn rounded(bounds: Bounds) -> Rect {
  claim never panics
  claim every side: ScreenSide {
    is_kept_on(side, bounds[0], bounds[2], result.x)
      and is_kept_on(side, bounds[1], bounds[3], result.y)
  }

  Rect { x: rounded_span(bounds[0], bounds[2]), y: rounded_span(bounds[1], bounds[3]) }
}

// As floats, 0.1 + 0.2 is just past 0.3. An error of that kind is less than this for any Bounds.
const float_noise = 1e-9

// Along some axis, `a` ends no more than a billionth of a pixel after `b` starts.
spec fn ends_before(a: Bounds, b: Bounds) -> Bool {
  a[0] + a[2] - 1e-9 <= b[0] or a[1] + a[3] - 1e-9 <= b[1]
}

// One is beyond the other, or one is empty.
pub spec fn are_apart(a: Bounds, b: Bounds) -> Bool {
  ends_before(a, b) or ends_before(b, a) or ends_before(a, a) or ends_before(b, b)
}

// Returns true if the two have any area in common, even if rounding would part them.
pub fn overlap(a: Bounds, b: Bounds) -> Bool {
  claim result == not are_apart(a, b)

  right = min(a[0] + a[2] - float_noise, b[0] + b[2] - float_noise)
  bottom = min(a[1] + a[3] - float_noise, b[1] + b[3] - float_noise)
  max(a[0], b[0]) < right and max(a[1], b[1]) < bottom
}

// The start and the size, unless they're beyond the numbers that a layout may have.
fn written_span(span: Span) -> (F64, F64)? {
  claim if result is some((start, size)) {
    start.abs() <= max_coordinate
      and 0.0 <= size <= max_coordinate
      and rounded_span(start, size) == span
  }

  (start, size) = (F64(span.start), F64(span.size))
  if not (start.abs() <= max_coordinate and 0.0 <= size <= max_coordinate) { return none }

  prove -1_000_000 <= span.start <= 1_000_000 and 0 <= span.size <= 1_000_000
  prove nearest_pixel(start) == span.start
  prove nearest_pixel(start + size) == span.start + span.size
  (start, size)
}

// Returns none if the rectangle can't be put in a file.
pub fn written(rect: Rect) -> Bounds? {
  claim if result is some(bounds) { rounded(bounds) == rect }

  (left, width) = try written_span(rect.x)
  (top, height) = try written_span(rect.y)
  Bounds.of([left, top, width, height])
}
