// Rectangles in whole pixels. An element is anchored along each axis separately, so most of the
// program works on one span at a time.

pub type Axis = horizontal | vertical

// The pixels from `start` up to, but not including, `end()`.
pub data Span { start: Int, size: Int }

pub fn Span.end(self) -> Int { @start + @size }

pub fn Span.moved(self, distance: Int) -> Span { Span { start: @start + distance, size: @size } }

// The same span, measured from the start of `parent`.
pub fn Span.within(self, parent: Span) -> Span { @moved(-parent.start) }

// The smallest span that covers both.
pub fn Span.joined(self, other: Span) -> Span {
  start = min(@start, other.start)
  Span { start, size: max(@end(), other.end()) - start }
}

pub data Rect { x: Span, y: Span }

pub fn Rect.new(left: Int, top: Int, width: Int, height: Int) -> Rect {
  Rect { x: Span { start: left, size: width }, y: Span { start: top, size: height } }
}

pub fn Rect.along(self, axis: Axis) -> Span {
  match axis {
    :horizontal => @x
    :vertical => @y
  }
}

pub fn Rect.moved(self, across: Int, down: Int) -> Rect {
  Rect { x: @x.moved(across), y: @y.moved(down) }
}

pub fn Rect.joined(self, other: Rect) -> Rect {
  Rect { x: @x.joined(other.x), y: @y.joined(other.y) }
}

pub fn Rect.size_text(self) -> Text { "{@x.size}x{@y.size}" }

// How far the two are from having one shape, as an area. It's 0 if they do.
pub fn Rect.skew(self, other: Rect) -> i128 {
  (i128(@x.size) * other.y.size - i128(@y.size) * other.x.size).abs()
}

// How many pixels the two spans share. It's negative if there's a gap between them.
pub fn Span.shared(self, other: Span) -> Int { min(@end(), other.end()) - max(@start, other.start) }

fn Span.clipped(self, bounds: Span) -> Span {
  Span { start: max(@start, bounds.start), size: max(@shared(bounds), 0) }
}

// The part that's inside `bounds`, which may be empty.
pub fn Rect.clipped(self, bounds: Rect) -> Rect {
  Rect { x: @x.clipped(bounds.x), y: @y.clipped(bounds.y) }
}

// Returns true if the two share more than `depth` pixels along both axes.
pub fn Rect.overlaps(self, other: Rect, depth: Int = 0) -> Bool {
  @x.shared(other.x) > depth and @y.shared(other.y) > depth
}

pub spec fn is_from_left(rects: [Rect], order: [Size]) -> Bool {
  (every member in order { member < rects.size }) and every later in 0..order.size {
    every earlier in 0..later { rects[order[earlier]].x.start <= rects[order[later]].x.start }
  }
}

pub spec fn share_more_than(a: Rect, b: Rect, depth: Int) -> Bool {
  min(a.x.start + a.x.size, b.x.start + b.x.size) - max(a.x.start, b.x.start) > depth
    and min(a.y.start + a.y.size, b.y.start + b.y.size) - max(a.y.start, b.y.start) > depth
}

// Sorts `members`, which are indexes of `rects`, for a sweep across the screen.
pub fn from_left(rects: [Rect], members: [Size]) -> List<Size> {
  claim is_permutation(result, members)
  claim if every member in members { member < rects.size } { is_from_left(rects, result) }

  members.sorted_by(member => rects[member].x.start)
}

// The members after the one at `at` that overlap it by more than `depth`. A negative depth reaches
// across a gap. `order` comes from `from_left`.
pub fn later_overlaps(rects: [Rect], order: [Size], at: Size, depth: Int) -> List<Size> {
  claim every member in result { order[at + 1..].has(member) }
  claim if is_from_left(rects, order) {
    every later in at + 1..order.size {
      if share_more_than(rects[order[at]], rects[order[later]], depth) { result.has(order[later]) }
    }
  }

  rect = rects[order[at]]
  var found = List<Size>()
  for later in at + 1..order.size {
    other = order[later]
    if rect.x.end() - rects[other].x.start <= depth { break }
    if rect.overlaps(rects[other], depth) { found.push(other) }
  }

  found
}
