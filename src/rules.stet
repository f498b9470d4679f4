// What the corrections and the report promise, in the terms that the claims use. None of this is
// ever run, and it calls nothing that decides on a correction or a fault.
import ./anchors { Anchor, Sighting }
import ./choices { Chosen }
import ./comparison { Comparison }
import ./geometry { Axis, Rect, Span }
import ./layout { Layout }
import ./layout_file
import ./placement { Correction, Placed }

// The player can see some of it.
pub spec fn can_be_seen(wide: Layout, index: Int) -> Bool {
  (element, screen) = (wide.elements[index], wide.elements[0].rect)
  element.is_shown
    and element.form is not :click_area
    and max(element.rect.x.start, screen.x.start)
      < min(element.rect.x.start + element.rect.x.size, screen.x.start + screen.x.size)
    and max(element.rect.y.start, screen.y.start)
      < min(element.rect.y.start + element.rect.y.size, screen.y.start + screen.y.size)
}

// What's allowed for rounding: 2 pixels up to a scale of 100%, 3 up to 200%, and so on.
pub spec fn slack(comparison: Comparison) -> Int {
  1 + (comparison.scale.to + comparison.scale.from - 1) / comparison.scale.from
}

// An element's start and size in its parent, and the parent's size, along one axis of one capture.
pub spec data Fit { start: Int, size: Int, room: Int }

// A child in both captures, at the ultrawide's scale. Lengths may differ by `slack` from rounding.
pub spec data Child { was: Fit, now: Fit, slack: Int }

// The element, if it's at `span` and its parent at `parent`. Returns none unless both have
// partners.
spec fn child_in(
  comparison: Comparison,
  index: Int,
  axis: Axis,
  span: Span,
  parent: Span,
) -> Child? {
  original = comparison.originals[index] else return none
  parent_original = comparison.originals[comparison.wide.elements[index].parent] else return none
  (home, parent_home) = (original.home.along(axis), parent_original.home.along(axis))
  Child {
    was: Fit { start: home.start - parent_home.start, size: home.size, room: parent_home.size },
    now: Fit { start: span.start - parent.start, size: span.size, room: parent.size },
    slack: slack(comparison),
  }
}

// The element as it was captured.
pub spec fn child_at(comparison: Comparison, index: Int, axis: Axis) -> Child? {
  element = comparison.wide.elements[index]
  parent = comparison.wide.elements[element.parent]
  child_in(comparison, index, axis, element.rect.along(axis), parent.rect.along(axis))
}

// The same facts as the code holds them. Only the claims of helpers use this.
pub spec fn child_of(sighting: Sighting) -> Child {
  Child {
    was: Fit { start: sighting.home.start, size: sighting.home.size, room: sighting.home_room },
    now: Fit { start: sighting.span.start, size: sighting.span.size, room: sighting.room },
    slack: sighting.tolerance,
  }
}

pub spec fn Child.is_near(self, a: Int, b: Int) -> Bool { -@slack <= a - b <= @slack }

pub spec fn Child.has_ordinary_parent(self) -> Bool { @is_near(@now.room, @was.room) }

// It has its size, and has kept to an edge or to the center of its parent.
pub spec fn Child.is_anchored(self) -> Bool {
  (travel, growth) = (@now.start - @was.start, @now.room - @was.room)
  @is_near(@now.size, @was.size)
    and (@is_near(travel, 0) or @is_near(travel, growth.floor_div(2)) or @is_near(travel, growth))
}

// Its parent has grown or shrunk, and it has kept its distance from both edges.
pub spec fn Child.keeps_its_margins(self) -> Bool {
  not @has_ordinary_parent()
    and @is_near(@now.start, @was.start)
    and @is_near(@now.room - @now.start - @now.size, @was.room - @was.start - @was.size)
}

// An edge is the same share of the way along the parent, give or take rounding in either capture.
pub spec fn Child.is_scaled(self, was: Int, now: Int) -> Bool {
  error = now * @was.room - was * @now.room
  @was.room > 0 and error.abs() <= @slack * max(@was.room, @now.room)
}

pub spec fn Child.is_in_proportion(self) -> Bool {
  @is_scaled(@was.start, @now.start) and @is_scaled(@was.start + @was.size, @now.start + @now.size)
}

// It has only done what its parent made it do.
pub spec fn Child.merely_follows(self, is_parent_resized: Bool) -> Bool {
  opaque
  if is_parent_resized {
    @is_anchored() or @keeps_its_margins() or @is_in_proportion()
  } else {
    @has_ordinary_parent() and @is_anchored()
  }
}

// Its parent has the ordinary size, so nothing explains its new place or size.
pub spec fn Child.has_come_loose(self) -> Bool {
  @has_ordinary_parent()
    and (not @is_near(@now.size, @was.size) or (@now.start - @was.start).abs() > 2 * @slack)
}

// This is its ordinary place in its parent.
pub spec fn Child.is_home(self, start: Int, size: Int) -> Bool {
  start == @was.start and @is_near(size, @was.size)
}

// Along this axis, it stays on the screen if it could be seen.
pub spec fn is_kept_in_sight(wide: Layout, axis: Axis, placed: [Placed], index: Int) -> Bool {
  (span, screen) = (wide.elements[index].rect.along(axis), wide.elements[0].rect.along(axis))
  not can_be_seen(wide, index) or placement.stays_on_screen(span, placed[index].span, screen.size)
}

// In a parent that has only moved, it ends up where that move and its own correction take it.
pub spec fn moves_with_parent(wide: Layout, axis: Axis, placed: [Placed], index: Int) -> Bool {
  element = wide.elements[index]
  (span, parent) = (element.rect.along(axis), wide.elements[element.parent].rect.along(axis))
  (after, parent_after, correction) =
    (placed[index].span, placed[element.parent].span, placed[index].correction)
  parent_after.size != parent.size
    or (after.start == span.start + (parent_after.start - parent.start) + correction.shift
      and after.size == span.size + correction.growth)
}

// A follower gets no correction, and yet it goes home if its parent is resized.
pub spec fn is_spared(comparison: Comparison, axis: Axis, placed: [Placed], index: Int) -> Bool {
  child = child_at(comparison, index, axis) else return true
  (after, parent) = (placed[index], placed[comparison.wide.elements[index].parent].span)
  is_parent_resized = parent.size != child.now.room
  is_home = child.is_home(after.span.start - parent.start, after.span.size)
  not child.merely_follows(is_parent_resized)
    or (after.correction == Correction {} and (is_home or not is_parent_resized))
}

// The ultrawide file gives it no rectangle to correct, the game zooms it to cover the screen, or
// the player ignores it.
pub spec fn is_left_alone(comparison: Comparison, index: Int) -> Bool {
  comparison.wide.elements[index].form is :wrapper
    or (comparison.originals[index] is some(original) and original.role == :zoomed_backdrop)
    or comparison.ignored.has(index)
}

// If it has come loose, it's taken home.
pub spec fn is_mended(comparison: Comparison, axis: Axis, placed: [Placed], index: Int) -> Bool {
  child = child_at(comparison, index, axis) else return true
  (after, parent) = (placed[index].span, placed[comparison.wide.elements[index].parent].span)
  is_left_alone(comparison, index)
    or not child.has_come_loose()
    or child.is_home(after.start - parent.start, after.size)
}

// If it's to be left alone, it gets no correction, and isn't held back from one either.
pub spec fn is_untouched(comparison: Comparison, placed: [Placed], index: Int) -> Bool {
  not is_left_alone(comparison, index)
    or (placed[index].correction == Correction {} and not placed[index].is_held_back)
}

pub spec fn are_kept(comparison: Comparison, axis: Axis, placed: [Placed]) -> Bool {
  placed.size == comparison.wide.elements.size and every index in 1..placed.size {
    comparison.wide.elements[index].parent < index
      and is_kept_in_sight(comparison.wide, axis, placed, index)
      and moves_with_parent(comparison.wide, axis, placed, index)
      and is_spared(comparison, axis, placed, index)
      and is_untouched(comparison, placed, index)
  }
}

pub spec fn is_any_held_back(placed: [Placed]) -> Bool {
  any each in placed { each.is_held_back }
}

pub spec fn are_mended(comparison: Comparison, axis: Axis, placed: [Placed]) -> Bool {
  placed.size == comparison.wide.elements.size and every index in 1..placed.size {
    comparison.wide.elements[index].parent < index
      and (is_any_held_back(placed) or is_mended(comparison, axis, placed, index))
  }
}

// It's a correction with no amount beyond the limit, of an element with no chosen anchor.
pub spec fn is_negligible(chosen: Chosen, index: Size, x: Placed, y: Placed, limit: Int) -> Bool {
  (x.correction != Correction {} or y.correction != Correction {})
    and -limit <= x.correction.shift <= limit
    and -limit <= y.correction.shift <= limit
    and -limit <= x.correction.growth <= limit
    and -limit <= y.correction.growth <= limit
    and not chosen.across.has(index)
    and not chosen.down.has(index)
}

// This is its ordinary size, and the place that the anchor gives in its parent as that was
// captured. A parent of the ordinary size may itself be off by rounding, which doubles the
// allowance.
pub spec fn Child.is_placed_by(self, anchor: Anchor, start: Int, size: Int) -> Bool {
  growth = @now.room - @was.room
  travel = match anchor {
    :start => 0
    :center => growth.floor_div(2)
    :end => growth
    :stretch | :slide | :adrift => return true  // The player can't choose these.
  }

  allowance = if @has_ordinary_parent() { 2 * @slack } else { @slack }
  @is_near(size, @was.size) and (start - @was.start - travel).abs() <= allowance
}

// It's where any chosen anchor puts it, which is its ordinary place if its parent is resized.
pub spec fn is_as_chosen(
  comparison: Comparison,
  axis: Axis,
  chosen: Chosen,
  placed: [Placed],
  index: Size,
) -> Bool {
  anchor = chosen.anchor(index, axis) else return true
  child = child_at(comparison, index, axis) else return true
  (after, parent) = (placed[index].span, placed[comparison.wide.elements[index].parent].span)
  is_left_alone(comparison, index)
    or if parent.size == child.now.room {
      child.is_placed_by(anchor, after.start - parent.start, after.size)
    } else {
      child.is_home(after.start - parent.start, after.size)
    }
}

pub spec fn are_as_chosen(
  comparison: Comparison,
  axis: Axis,
  chosen: Chosen,
  placed: [Placed],
) -> Bool {
  placed.size == comparison.wide.elements.size
    and ((any each in placed { each.is_held_back }) or every index in 1..placed.size {
      comparison.wide.elements[index].parent < index
        and is_as_chosen(comparison, axis, chosen, placed, index)
    })
}

// Both are in the ordinary capture, and they're apart there, going by the numbers in the file.
pub spec fn were_apart(comparison: Comparison, pair: (Size, Size)) -> Bool {
  opaque
  some(some(first)) = comparison.originals.get(pair.0) else return false
  some(some(second)) = comparison.originals.get(pair.1) else return false
  a = comparison.ordinary.elements.get(first.index) else return false
  b = comparison.ordinary.elements.get(second.index) else return false
  layout_file.are_apart(a.bounds, b.bounds)
}

pub spec fn are_heeded(comparison: Comparison, pair: (Size, Size)) -> Bool {
  not comparison.ignored.has(pair.0) and not comparison.ignored.has(pair.1)
}

// It has a partner, it's shown and not ignored, and it has artwork or nothing in it.
spec fn is_solid(comparison: Comparison, index: Int) -> Bool {
  element = comparison.wide.elements[index]
  index > 0
    and comparison.originals[index] is not none
    and not comparison.ignored.has(index)
    and element.is_shown
    and element.form is not :wrapper | :click_area
    and (element.children.size == 0 or element.art.size > 0)
}

// The two spans have more than `depth` pixels of the screen in common.
spec fn meet_on_screen(a: Span, b: Span, screen: Span, depth: Int) -> Bool {
  min(min(a.start + a.size, b.start + b.size), screen.start + screen.size)
      - max(max(a.start, b.start), screen.start)
    > depth
}

// They were apart, neither holds the other, and now they overlap by more than rounding.
pub spec fn newly_overlap(comparison: Comparison, rects: [Rect], pair: (Size, Size)) -> Bool {
  (screen, depth) = (comparison.wide.elements[0].rect, slack(comparison))
  pair.0 < pair.1 < min(rects.size, comparison.wide.elements.size)
    and is_solid(comparison, pair.0)
    and is_solid(comparison, pair.1)
    and were_apart(comparison, pair)
    and not comparison.wide.is_within(pair.1, pair.0)
    and meet_on_screen(rects[pair.0].x, rects[pair.1].x, screen.x, depth)
    and meet_on_screen(rects[pair.0].y, rects[pair.1].y, screen.y, depth)
}

// Each of the two in `inner` is, or lies in, one of the two in `outer`.
pub spec fn stands_for(wide: Layout, outer: (Size, Size), inner: (Size, Size)) -> Bool {
  (wide.is_within(inner.0, outer.0) and wide.is_within(inner.1, outer.1))
    or (wide.is_within(inner.0, outer.1) and wide.is_within(inner.1, outer.0))
}

pub spec fn is_listed(wide: Layout, listed: [(Size, Size)], pair: (Size, Size)) -> Bool {
  any outer in listed { stands_for(wide, outer, pair) }
}

// Its size is off by more than rounding, and so is its shorter side for the length of its longer.
pub spec fn is_distorted_icon(comparison: Comparison, rects: [Rect], index: Int) -> Bool {
  original = comparison.originals[index] else return false
  (width, height) = (original.home.x.size, original.home.y.size)
  (new_width, new_height) = (rects[index].x.size, rects[index].y.size)
  original.role == :icon
    and not comparison.ignored.has(index)
    and max((new_width - width).abs(), (new_height - height).abs()) > slack(comparison)
    and (new_width * height - new_height * width).abs() > slack(comparison) * max(width, height)
}

// It covered its button exactly. The button has grown, and now their edges differ by more than
// rounding.
pub spec fn Child.is_outgrown(self) -> Bool {
  gap = max(@now.start.abs(), (@now.room - @now.start - @now.size).abs())
  @was.start == 0
    and @was.size == @was.room >= 0
    and @now.room > @was.room + @slack
    and gap > 2 * @slack
}

spec fn has_left_along(comparison: Comparison, rects: [Rect], index: Int, axis: Axis) -> Bool {
  button = rects[comparison.wide.elements[index].parent]
  child_in(comparison, index, axis, rects[index].along(axis), button.along(axis)) is some(area)
    and (area.has_come_loose() or area.is_outgrown())
}

pub spec fn has_left_its_button(comparison: Comparison, rects: [Rect], index: Int) -> Bool {
  comparison.originals[index] is not none
    and comparison.wide.elements[index].form is :click_area
    and not comparison.ignored.has(index)
    and (has_left_along(comparison, rects, index, :horizontal)
      or has_left_along(comparison, rects, index, :vertical))
}
