// A layout as it's written in a file. README.md describes the format.
import json { Json }
import ./geometry { Rect, Span }

// Both limits are far beyond any monitor. They keep a scaled length well inside an Int.
const max_screen_side = 100_000
const max_coordinate = 1_000_000.0

pub type ScreenSide = Int where 1 <= it <= max_screen_side

// The left, top, width and height, in screen pixels.
pub type Bounds = [F64; 4]
  where it.all(number => number.abs() <= max_coordinate), "has a number beyond 1,000,000 pixels",
    it[2] >= 0.0 and it[3] >= 0.0, "has a negative width or height"

pub type Kind = icon | panel

pub data Entry {
  name: Text? = none,
  art: Text? = none,
  kind: Kind? = none,
  visible: Bool? = none,
  rect: Bounds? = none,
  click: Bounds? = none,
  rest: json.Unknown = json.Unknown.empty(),  // The game's own fields, kept for the fixed layout.
  children: List<Entry>? = none,
} where rect is not none or children is not none, "needs a rect or children"

pub data LayoutFile {
  width: ScreenSide,
  height: ScreenSide,
  rest: json.Unknown = json.Unknown.empty(),
  elements: List<Entry>,
}

pub LayoutFile is Json

pub fn parse(source: [u8]) -> LayoutFile { json.decode<LayoutFile>(source) }

fn nearest_pixel(position: F64) -> Int {
  (position + 0.5).floor().to_int() else panic("the numbers in Bounds are limited")
}

// Rounds the edges and not the size, so that elements which meet still meet. A hairline keeps a
// pixel, or it would count as invisible, and be saved with no thickness.
fn rounded_span(start: F64, size: F64) -> Span {
  pixels = nearest_pixel(start + size) - nearest_pixel(start)
  Span { start: nearest_pixel(start), size: if size > 0.0 { max(pixels, 1) } else { 0 } }
}

pub fn rounded(bounds: Bounds) -> Rect {
  Rect { x: rounded_span(bounds[0], bounds[2]), y: rounded_span(bounds[1], bounds[3]) }
}

// As floats, 0.1 + 0.2 is just past 0.3. An error of that kind is less than this for any Bounds.
const float_noise = 1e-9

// Along some axis, `a` ends no more than a billionth of a pixel after `b` starts.
spec fn ends_before(a: Bounds, b: Bounds) -> Bool {
  a[0] + a[2] - 1e-9 <= b[0] or a[1] + a[3] - 1e-9 <= b[1]
}

// One is beyond the other, or one is empty.
pub spec fn are_apart(a: Bounds, b: Bounds) -> Bool {
  ends_before(a, b) or ends_before(b, a) or ends_before(a, a) or ends_before(b, b)
}

// Returns true if the two have any area in common, even if rounding would part them.
pub fn overlap(a: Bounds, b: Bounds) -> Bool {
  claim result == not are_apart(a, b)

  right = min(a[0] + a[2] - float_noise, b[0] + b[2] - float_noise)
  bottom = min(a[1] + a[3] - float_noise, b[1] + b[3] - float_noise)
  max(a[0], b[0]) < right and max(a[1], b[1]) < bottom
}
