// Infers how an element is anchored along one axis, from where it was seen in its parent.
import ./geometry { Axis, Span }
import ./layout_file { Bounds }
import ./scale { Scale, is_near }

pub table Anchor | across: Str | down: Str | is_fixed: Bool {
  start          | "left"      | "top"     | true  // It keeps its distance from that edge of its parent.
  center         | "center"    | "middle"  | true
  end            | "right"     | "bottom"  | true
  stretch        | "stretch"   | "stretch" | false  // It grows with its parent.
  slide          | "slide"     | "slide"   | false  // It keeps its size, and stays the same share of the way along.
  adrift         | "adrift"    | "adrift"  | false  // Nothing about its parent explains where it is.
}

pub fn Anchor.word(self, axis: Axis) -> Str {
  match axis {
    :horizontal => @across
    :vertical => @down
  }
}

// One element in both captures. Each span is measured from the start of the parent, and each room
// is the parent's size. `home` and `home_room` are the ordinary ones, at the ultrawide's scale.
pub data Sighting { home: Span, home_room: Int, span: Span, room: Int, tolerance: Int }

// If the parent is the same size in both captures, every anchor gives the same place.
pub fn Sighting.has_new_room(self) -> Bool { not is_near(@room, @home_room, @tolerance) }

pub fn Sighting.has_new_size(self) -> Bool { not is_near(@span.size, @home.size, @tolerance) }

// Where the element would be with this anchor. Stretching keeps both of its margins.
pub fn Sighting.place(self, anchor: Anchor) -> Span {
  growth = @room - @home_room
  match anchor {
    :start => @home
    :center => @home.moved(growth.floor_div(2))
    :end => @home.moved(growth)
    :stretch => Span { start: @home.start, size: max(@home.size + growth, 0) }
    :slide | :adrift => panic("only an anchor that a designer would choose gives a place")
  }
}

pub fn Sighting.is_at(self, place: Span) -> Bool {
  is_near(@span.start, place.start, @tolerance) and is_near(@span.size, place.size, @tolerance)
}

// Where an ordinary position goes if the whole parent is scaled to its new size.
fn Sighting.scaled(self, position: Int) -> Int {
  if @home_room == 0 { position } else { (position * @room).floor_div(@home_room) }
}

// How far rounding can take an edge from its scaled position. Scaling magnifies the error in the
// ordinary position, and the error in the parent's size counts for more the further out the edge
// is.
fn Sighting.scaled_tolerance(self, position: Int) -> i128 {
  claim if @home_room > 0 and @tolerance >= 0 {
    (result - 1) * @home_room >= @tolerance * max(@home_room, @room)
  }

  home_room = max(@home_room, 1)
  magnified = max(@tolerance, (@tolerance * @room).ceil_div(home_room)) + 1
  i128(magnified) * max(max(position, home_room - position).ceil_div(home_room), 1)
}

fn Sighting.is_scaled(self, ordinary: Int, position: Int) -> Bool {
  claim if @home_room > 0
      and (position * @home_room - ordinary * @room).abs() <= @tolerance * max(@home_room, @room) {
    result
  }

  // A parent that has grown from next to nothing could have been scaled by any factor.
  if @home_room <= @tolerance and @has_new_room() { return true }

  (position - @scaled(ordinary)).abs() <= @scaled_tolerance(ordinary)
}

pub fn Sighting.is_proportional(self) -> Bool {
  @is_scaled(@home.start, @span.start) and @is_scaled(@home.end(), @span.end())
}

// Returns true if the span takes up nine tenths of the room, or more.
pub fn fills(span: Span, room: Int) -> Bool { 10 * span.size >= 9 * room }

// The span is off center by no more than a hundredth of the room.
pub fn is_centered(span: Span, room: Int) -> Bool {
  50 * (span.start + span.end() - room).abs() <= room
}

// Each edge has moved by some share of the parent's growth, and the far edge by the larger share.
fn Sighting.shares_growth(self) -> Bool {
  growth = @room - @home_room
  near_edge = (@span.start - @home.start) * growth.sign()
  far_edge = (@span.end() - @home.end()) * growth.sign()
  -@tolerance <= near_edge < far_edge <= growth.abs() + @tolerance
}

// Some point of the element, which could be any, is the same share of the way along its parent.
fn Sighting.is_sliding(self) -> Bool {
  by_start = @scaled(@home.start)
  by_end = @scaled(@home.end()) - @home.size
  min(by_start, by_end) <= @span.start <= max(by_start, by_end)
    or @is_scaled(@home.start, @span.start)
    or @is_scaled(@home.end(), @span.start + @home.size)
}

// The anchor that a designer would choose, going by which third of the room the center is in.
pub fn natural_anchor(span: Span, room: Int) -> Anchor {
  twice_center = span.start + span.end()
  if 3 * twice_center < 2 * room {
    :start
  } else if 3 * twice_center > 4 * room {
    :end
  } else {
    :center
  }
}

// A span in its parent, and the room there, from the file's own numbers. Rounding to whole pixels
// can take a center into the next third, so this uses thousandths.
pub fn unrounded_place(bounds: Bounds, parent: Bounds, axis: Axis) -> (Span, Int) {
  fine = Scale { from: 1, to: 1000 }
  room = fine.rounded(parent).along(axis)
  (fine.rounded(bounds).along(axis).within(room), room.size)
}

pub fn unrounded_natural_anchor(bounds: Bounds, parent: Bounds, axis: Axis) -> Anchor {
  (span, room) = unrounded_place(bounds, parent, axis)
  natural_anchor(span, room)
}

pub const fixed_anchors = [Anchor.start, Anchor.center, Anchor.end]

pub fn Sighting.anchor(self) -> Anchor {
  if @has_new_size() {
    is_stretching = @has_new_room() and (@is_proportional() or @shares_growth())
    return if is_stretching { :stretch } else { :adrift }
  }

  natural = natural_anchor(@home, @home_room)
  if @is_at(@place(natural)) { return natural }
  if fixed_anchors.first_where(anchor => @is_at(@place(anchor))) is some(anchor) { return anchor }
  if @has_new_room() and @is_sliding() { :slide } else { :adrift }
}
