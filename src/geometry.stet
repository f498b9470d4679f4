// Rectangles in whole pixels. An element is anchored along each axis separately, so most of the
// program works on one span at a time.

pub type Axis = horizontal | vertical

// The pixels from `start` up to, but not including, `end()`.
pub data Span { start: Int, size: Int }

pub fn Span.end(self) -> Int { @start + @size }

pub fn Span.moved(self, distance: Int) -> Span { Span { start: @start + distance, size: @size } }

// The same span, measured from the start of `parent`.
pub fn Span.within(self, parent: Span) -> Span { @moved(-parent.start) }

// The smallest span that covers both.
pub fn Span.joined(self, other: Span) -> Span {
  start = min(@start, other.start)
  Span { start, size: max(@end(), other.end()) - start }
}

pub data Rect { x: Span, y: Span }

pub fn Rect.new(left: Int, top: Int, width: Int, height: Int) -> Rect {
  Rect { x: Span { start: left, size: width }, y: Span { start: top, size: height } }
}

pub fn Rect.along(self, axis: Axis) -> Span {
  match axis {
    :horizontal => @x
    :vertical => @y
  }
}

pub fn Rect.joined(self, other: Rect) -> Rect {
  Rect { x: @x.joined(other.x), y: @y.joined(other.y) }
}

pub fn Rect.size_text(self) -> Text { "{@x.size}x{@y.size}" }

// How many pixels the two spans share. It's negative if there's a gap between them.
pub fn Span.shared(self, other: Span) -> Int { min(@end(), other.end()) - max(@start, other.start) }

fn Span.clipped(self, bounds: Span) -> Span {
  Span { start: max(@start, bounds.start), size: max(@shared(bounds), 0) }
}

// The part that's inside `bounds`, which may be empty.
pub fn Rect.clipped(self, bounds: Rect) -> Rect {
  Rect { x: @x.clipped(bounds.x), y: @y.clipped(bounds.y) }
}

// Returns true if the two share more than `depth` pixels along both axes.
pub fn Rect.overlaps(self, other: Rect, depth: Int = 0) -> Bool {
  @x.shared(other.x) > depth and @y.shared(other.y) > depth
}

// Visits each two of `members` whose rectangles overlap by more than `depth`, with the lower index
// first. A negative depth reaches across a gap.
pub fn each_overlap(rects: [Rect], members: [Size], depth: Int, visit: fn(Size, Size)) {
  from_left = members.sorted_by(member => rects[member].x.start)
  for at, first in from_left {
    for second in from_left[at + 1..] {
      if rects[first].x.end() - rects[second].x.start <= depth { break }
      if rects[first].overlaps(rects[second], depth) {
        visit(min(first, second), max(first, second))
      }
    }
  }
}
