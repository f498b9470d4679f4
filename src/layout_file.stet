// A layout as it's written in a file. README.md describes the format.
import json { Json }
import ./geometry { Rect, Span }

// Both limits are far beyond any monitor. They keep a scaled length well inside an Int.
const max_screen_side = 100_000
const max_coordinate = 1_000_000.0

pub type ScreenSide = Int where 1 <= it <= max_screen_side

// The left, top, width and height, in screen pixels.
pub type Bounds = [F64; 4]
  where it.all(number => number.abs() <= max_coordinate), "has a number beyond 1,000,000 pixels",
    it[2] >= 0.0 and it[3] >= 0.0, "has a negative width or height"

pub type Kind = icon | panel

pub data Entry {
  name: Text? = none,
  art: Text? = none,
  kind: Kind? = none,
  visible: Bool? = none,
  rect: Bounds? = none,
  click: Bounds? = none,
  rest: json.Unknown = json.Unknown.empty(),  // The game's own fields, kept for the fixed layout.
  children: List<Entry>? = none,
} where rect is not none or children is not none, "needs a rect or children"

pub data LayoutFile {
  width: ScreenSide,
  height: ScreenSide,
  rest: json.Unknown = json.Unknown.empty(),
  elements: List<Entry>,
}

pub LayoutFile is Json

pub fn parse(source: [u8]) -> LayoutFile { json.decode<LayoutFile>(source) }

fn nearest_pixel(position: F64) -> Int {
  (position + 0.5).floor().to_int() else panic("the numbers in Bounds are limited")
}

// Rounds the edges and not the size, so that elements which meet still meet.
fn rounded_span(start: F64, size: F64) -> Span {
  Span { start: nearest_pixel(start), size: nearest_pixel(start + size) - nearest_pixel(start) }
}

pub fn rounded(bounds: Bounds) -> Rect {
  Rect { x: rounded_span(bounds[0], bounds[2]), y: rounded_span(bounds[1], bounds[3]) }
}
