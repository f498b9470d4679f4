// How much larger the game draws its interface on the ultrawide screen.
import ./geometry { Rect, Span }
import ./layout_file { Bounds, ScreenSide, rounded_span }

// A length of `from` pixels in the ordinary capture should be `to` pixels in the ultrawide one.
pub data Scale { from: ScreenSide, to: ScreenSide }

pub const same_size = Scale { from: 1, to: 1 }

fn Scale.position(self, position: Int) -> Int { (2 * position * @to + @from).floor_div(2 * @from) }

fn Scale.span(self, span: Span) -> Span {
  start = @position(span.start)
  Span { start, size: @position(span.end()) - start }
}

pub fn Scale.rect(self, rect: Rect) -> Rect { Rect { x: @span(rect.x), y: @span(rect.y) } }

fn Scale.length(self, length: F64) -> F64 { length * F64(@to) / F64(@from) }

// Scales first and rounds afterward, so that the rounding isn't magnified.
pub fn Scale.rounded(self, bounds: Bounds) -> Rect {
  Rect {
    x: rounded_span(@length(bounds[0]), @length(bounds[2])),
    y: rounded_span(@length(bounds[1]), @length(bounds[3])),
  }
}

// How far two lengths may differ and still count as equal. Each capture has rounded both ends of a
// length, and scaling magnifies the ordinary capture's error.
pub fn Scale.tolerance(self) -> Int { 1 + Int(@to).ceil_div(@from) }

// A scale as the player gives it, from 10% to 1000%.
pub type Percent { hundredths: Hundredths }

pub type Hundredths = Int where 1000 <= it <= 100_000

pub const percent_rule = "must be a percent from 10 to 1000, with at most two digits after a point"

pub fn Percent.scale(self) -> Scale { Scale { from: 10_000, to: @hundredths } }

pub Percent is Shown {
  fn text(self) -> Text { "{@hundredths / 100}.{(@hundredths % 100).zero_pad(2)}" }
}

pub Percent is FromText {
  fn read(text: Str) -> Percent? {
    (whole, after_point) = text.cut('.')
    fraction = after_point else "0"
    if whole.is_empty() or not 1 <= fraction.size <= 2 { return none }

    digits = "{whole}{fraction.pad_end(2, '0')}"
    Percent { hundredths: try Hundredths.of(try digits.parse_digits(10)) }
  }
}

pub fn is_near(a: Int, b: Int, tolerance: Int) -> Bool { (a - b).abs() <= tolerance }

expect Scale { from: 1080, to: 1440 }.rect(Rect(-2, 20, 1922, 64)) == Rect(-3, 27, 2563, 85)
expect same_size.tolerance() == 2 and Scale { from: 1080, to: 1440 }.tolerance() == 3
