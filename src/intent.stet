// Decides which elements are anchored the wrong way along an axis, and how they should be. This
// only arises in a parent that has changed size, since every anchor gives the same place otherwise.
import ./anchors { Anchor, Sighting, fills, natural_anchor }
import ./comparison { Comparison }
import ./faults
import ./geometry { Axis, Span }
import ./layout { screen_index }

// An element that's being judged.
data Member {
  index: Size,
  sighting: Sighting,
  anchor: Anchor,
  distorts_icon: Bool,  // It stretches, and so does an icon that it is or holds.
  fills_screen: Bool,
  is_blank_sheet: Bool,  // There's nothing on it or in it that stretching could distort.
}

fn fills_screen(comparison: Comparison, index: Size, axis: Axis) -> Bool {
  screen = comparison.original(screen_index).home.along(axis)
  fills(comparison.original(index).home.along(axis), screen.size)
}

// For each element, whether it stretches and takes an icon with it.
fn find_stretched_icons(comparison: Comparison, axis: Axis) -> List<Bool> {
  var has_stretched_icon = List.filled(comparison.wide.elements.size, false)
  for index in comparison.paired().reversed() {
    role = comparison.original(index).role
    holds_one = comparison.wide.elements[index].children.any(child => has_stretched_icon[child])
    has_stretched_icon[index] = comparison.sighting(index, axis).anchor() is :stretch
      and (role is :icon or (holds_one and role is not :panel))
  }

  has_stretched_icon
}

fn Member.new(comparison: Comparison, index: Size, axis: Axis, has_stretched_icon: Bool) -> Member {
  element = comparison.wide.elements[index]
  role = comparison.original(index).role
  sighting = comparison.sighting(index, axis)
  is_full = fills_screen(comparison, index, axis)
  is_empty = element.children.is_empty() and element.click_area is none
  Member {
    index,
    sighting,
    anchor: sighting.anchor(),
    // A frame across the whole screen is right to stretch, so the blame passes to what's in it.
    distorts_icon: has_stretched_icon and (role is :icon or not is_full),
    fills_screen: is_full,
    is_blank_sheet: is_empty and (role is :panel or (role is :plain and element.art.is_empty())),
  }
}

// The span is off center by no more than a hundredth of the room.
fn is_centered(span: Span, room: Int) -> Bool {
  50 * (span.start + span.end() - room).abs() <= room
}

// Returns true if the ordinary layout shows that something can't be meant to have this anchor.
// Staying centered is always allowed, since many games keep their interface in the middle.
fn is_implausible(anchor: Anchor, home: Span, room: Int) -> Bool {
  natural = natural_anchor(home, room)
  if anchor is :center or anchor == natural { return false }
  natural is not :center or (is_centered(home, room) and not fills(home, room))
}

// Something that covered the ordinary screen shouldn't sit at one side of the ultrawide one.
fn judge_backdrop(member: Member) -> Anchor {
  if member.anchor is :center { return :center }
  if member.anchor is :stretch {
    return if member.distorts_icon { :center } else { :stretch }
  }

  if member.is_blank_sheet { :stretch } else { :center }
}

fn judge_alone(member: Member) -> Anchor {
  (home, room) = (member.sighting.home, member.sighting.home_room)
  is_right = match member.anchor {
    :start | :center | :end => not is_implausible(member.anchor, home, room)
    :stretch => not member.distorts_icon
    :slide | :adrift => false
  }

  if is_right { member.anchor } else { natural_anchor(home, room) }
}

fn judge_click_area(area: Sighting) -> Anchor? {
  if not faults.is_separated(area) { return none }
  if fills(area.home, area.home_room) {
    :stretch
  } else {
    natural_anchor(area.home, area.home_room)
  }
}

// Returns the anchor that each element should have, or none if it's right as it is. Only an element
// with nothing in it is ever told to stretch, which placement.stet relies on.
pub fn better_anchors(comparison: Comparison, axis: Axis) -> List<Anchor?> {
  has_stretched_icon = find_stretched_icons(comparison, axis)
  var better = List<Anchor?>.filled(comparison.wide.elements.size, none)
  for index in comparison.paired() {
    member = Member(comparison, index, axis, has_stretched_icon[index])
    if not member.sighting.has_new_room() { continue }

    match comparison.original(index).role {
      :group => {}
      :click_area => better[index] = judge_click_area(member.sighting)
      :icon | :panel | :plain => {
        anchor = if member.fills_screen { judge_backdrop(member) } else { judge_alone(member) }
        if anchor != member.anchor { better[index] = anchor }
      }
    }
  }

  better
}
