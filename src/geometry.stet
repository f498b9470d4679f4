// Rectangles in whole pixels. An element is anchored along each axis separately, so most of the
// program works on one span at a time.

pub type Axis = horizontal | vertical

// The pixels from `start` up to, but not including, `end()`.
pub data Span { start: Int, size: Int }

pub fn Span.end(self) -> Int { @start + @size }

pub fn Span.moved(self, distance: Int) -> Span { Span { start: @start + distance, size: @size } }

// The same span, measured from the start of `parent`.
pub fn Span.within(self, parent: Span) -> Span { @moved(-parent.start) }

pub data Rect { x: Span, y: Span }

pub fn Rect.new(left: Int, top: Int, width: Int, height: Int) -> Rect {
  Rect { x: Span { start: left, size: width }, y: Span { start: top, size: height } }
}

pub fn Rect.along(self, axis: Axis) -> Span {
  match axis {
    :horizontal => @x
    :vertical => @y
  }
}

pub fn Rect.size_text(self) -> Text { "{@x.size}x{@y.size}" }
