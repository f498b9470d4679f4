// Works out the corrections, and the layout that they give.
import ./anchors { Anchor, Sighting }
import ./blame { Overlapping }
import ./choices { Chosen }
import ./comparison { Comparison }
import ./faults
import ./geometry { Axis, Rect, Span }
import ./intent { Advice }
import ./layout { Layout, screen_index }
import ./placement { Correction, Leeway, Part, Placed }
import ./rules { Child, child_of }
import ./scale

// What becomes of each element of the ultrawide capture, along one axis.
pub data AxisPlan {
  advice: List<Advice?>,
  placed: List<Placed>,
  in_full: List<Placed>,  // This is `placed` as it is with nothing skipped. The faults go by it.
}

// What becomes of one element, along both axes.
pub data Outcome { x: Placed, y: Placed }

pub fn Outcome.along(self, axis: Axis) -> Placed {
  match axis {
    :horizontal => @x
    :vertical => @y
  }
}

fn Outcome.is_held_back(self) -> Bool { @x.is_held_back or @y.is_held_back }

pub data Plan {
  chosen: Chosen,  // The player's anchors, which it obeys.
  x: AxisPlan,
  y: AxisPlan,
  // What each would have come to. skipping.stet fills this in.
  skipped: Map<Size, Outcome> = Map(),
}

pub spec fn Plan.keeps_the_rules(self, comparison: Comparison) -> Bool {
  rules.are_kept(comparison, :horizontal, @x.placed)
    and rules.are_kept(comparison, :vertical, @y.placed)
}

pub spec fn Plan.mends_all(self, comparison: Comparison) -> Bool {
  rules.are_mended(comparison, :horizontal, @x.placed)
    and rules.are_mended(comparison, :vertical, @y.placed)
}

pub spec fn Plan.is_as_chosen(self, comparison: Comparison) -> Bool {
  rules.are_as_chosen(comparison, :horizontal, @chosen, @x.placed)
    and rules.are_as_chosen(comparison, :vertical, @chosen, @y.placed)
}

pub fn Plan.along(self, axis: Axis) -> read AxisPlan {
  match axis {
    :horizontal => @x
    :vertical => @y
  }
}

pub fn Plan.outcome(self, index: Size) -> Outcome {
  Outcome { x: @x.placed[index], y: @y.placed[index] }
}

pub fn Plan.rect(self, index: Size) -> Rect {
  Rect { x: @x.placed[index].span, y: @y.placed[index].span }
}

pub fn Plan.rects(self) -> List<Rect> { List.filled_by(@x.placed.size, index => @rect(index)) }

pub fn Plan.is_corrected(self, index: Size) -> Bool {
  @x.placed[index].correction != Correction {} or @y.placed[index].correction != Correction {}
}

pub fn Plan.is_held_back(self, index: Size) -> Bool {
  @outcome(index).is_held_back()
    or (@skipped.get(index) is some(skipped) and skipped.is_held_back())
}

fn is_visible(wide: Layout, index: Size) -> Bool {
  element = wide.elements[index]
  element.is_shown and element.form is not :click_area and element.rect.overlaps(wide.screen())
}

// A parent that's only a few pixels wide can stretch by too little for its children to be seen as
// anchored to it. They show it by their proportions.
fn goes_with_parent(sighting: Sighting, is_parent_resized: Bool) -> Bool {
  claim if child_of(sighting).merely_follows(false) { result }
  claim if is_parent_resized and child_of(sighting).merely_follows(true) { result }
  claim if not is_parent_resized and child_of(sighting).has_come_loose() { not result }

  prove if child_of(sighting).keeps_its_margins() { sighting.anchor() is not :adrift }
  sighting.anchor() is not :adrift or (is_parent_resized and sighting.is_proportional())
}

// What has no thickness in the ordinary capture keeps a pixel, since to vanish would count as
// leaving the screen.
fn with_thickness(place: Span, captured: Span) -> Span {
  if place.size == 0 and captured.size > 0 { Span { ..place, size: 1 } } else { place }
}

// Where in its parent an element ought to be, or none if following the parent will do.
fn goal_of(sighting: Sighting, better_anchor: Anchor?, is_parent_resized: Bool) -> Span? {
  // In a parent of the ordinary size, any anchor leads to the ordinary place.
  has_ordinary_room = is_parent_resized or not sighting.has_new_room()
  if has_ordinary_room and goes_with_parent(sighting, is_parent_resized) { return none }

  place = if has_ordinary_room { sighting.home } else { sighting.place(try better_anchor) }
  if not has_ordinary_room and sighting.is_at(place) { return none }

  // A size that's only off by rounding is left alone.
  is_right_size = scale.is_near(sighting.span.size, place.size, sighting.tolerance)
  if is_right_size {
    Span { ..place, size: sighting.span.size }
  } else {
    with_thickness(place, sighting.span)
  }
}

// What a part has to say for the child to be treated fairly.
spec fn is_fair(child: Child, part: Part, is_parent_resized: Bool, is_left_alone: Bool) -> Bool {
  opaque
  is_carried_home =
    part.goal is none and part.home is some(home) and child.is_home(home.start, home.size)
  is_sent_home = part.goal is some(goal) and child.is_home(goal.start, goal.size)
  (not child.merely_follows(false) or is_carried_home)
    and (not is_parent_resized or not child.merely_follows(true) or is_carried_home)
    and (not child.has_come_loose()
      or is_left_alone
      or is_sent_home
      or (is_parent_resized and is_carried_home))
}

// What a part has to say for the child to end up where a chosen anchor puts it.
spec fn obeys(child: Child, part: Part, is_parent_resized: Bool, anchor: Anchor) -> Bool {
  opaque
  if is_parent_resized {
    (part.goal else part.home) is some(place) and child.is_home(place.start, place.size)
  } else if part.goal is some(goal) {
    child.is_placed_by(anchor, goal.start, goal.size)
  } else {
    child.is_placed_by(anchor, child.now.start, child.now.size)
  }
}

spec fn describes(
  comparison: Comparison,
  axis: Axis,
  chosen: Chosen,
  part: Part,
  parent: Part,
  index: Size,
  is_carried: Bool,
) -> Bool {
  element = comparison.wide.elements[index]
  part.parent == element.parent
    and part.span == element.rect.along(axis)
    and part.is_visible == rules.can_be_seen(comparison.wide, index)
    and placement.is_sized(part, parent)
    and (part.goal is none or not (rules.is_left_alone(comparison, index) or is_carried))
    and if rules.child_at(comparison, index, axis) is some(child) {
      is_left_alone = is_carried or rules.is_left_alone(comparison, index)
      is_fair(child, part, parent.is_resized, is_left_alone)
        and if chosen.anchor(index, axis) is some(anchor) and not is_left_alone {
          obeys(child, part, parent.is_resized, anchor)
        } else {
          true
        }
    } else {
      true
    }
}

fn part_of(
  comparison: Comparison,
  axis: Axis,
  chosen: Chosen,
  index: Size,
  parent: Part,
  advice: Advice?,
  is_carried: Bool,
) -> Part {
  claim describes(comparison, axis, chosen, result, parent, index, is_carried)

  // Nothing is planned to vanish, which would hold it and its parent back far from any edge.
  claim if result.span.size > 0 {
    every planned in [result.home, result.goal] {
      planned is none or (planned is some(span) and span.size != 0)
    }
  }

  element = comparison.wide.elements[index]
  span = element.rect.along(axis)
  var part = Part { parent: element.parent, span, is_visible: is_visible(comparison.wide, index) }
  if comparison.originals[index] is none { return part }

  sighting = comparison.sighting(index, axis)
  var size = span.size
  if goes_with_parent(sighting, parent.is_resized) {
    home = with_thickness(sighting.home, span)
    part.home = home
    if parent.is_resized { size = home.size }
  }

  if comparison.may_be_corrected(index) and not is_carried {
    anchor = chosen.anchor(index, axis) else advice?.anchor
    part.goal = goal_of(sighting, anchor, parent.is_resized)
    part.company = advice?.company
    if part.goal is some(goal) { size = goal.size }
  }

  part.is_resized = size != span.size
  part
}

// What skipping.stet keeps a plan from doing along one axis. By default, that's nothing.
pub data Restraints {
  is_carried: List<Bool> = [],  // These just go with their parents, wherever they ought to be.
  held_to: Map<Size, Leeway> = Map(),  // These companies go no further than that.
}

pub fn Restraints.carries(self, index: Size) -> Bool {
  index < @is_carried.size and @is_carried[index]
}

fn parts_along(
  comparison: Comparison,
  axis: Axis,
  chosen: Chosen,
  advice: [Advice?],
  restraints: Restraints = Restraints {},
) -> List<Part> {
  claim result.size == comparison.wide.elements.size and result.size > 0
  claim result[0].span == comparison.wide.elements[0].rect.along(axis) and not result[0].is_resized
  claim every index in 1..result.size {
    result[index].parent < index
      and describes(
        comparison,
        axis,
        chosen,
        result[index],
        result[result[index].parent],
        index,
        restraints.carries(index),
      )
  }

  wide = comparison.wide
  var parts: List<Part> = [
    Part { parent: screen_index, span: wide.screen().along(axis), is_visible: true },
  ]
  for index in 1..wide.elements.size {
    parent = parts[wide.elements[index].parent]
    is_carried = restraints.carries(index)
    parts.push(part_of(comparison, axis, chosen, index, parent, advice[index], is_carried))
  }

  parts
}

pub fn place_along(
  comparison: Comparison,
  axis: Axis,
  chosen: Chosen,
  advice: [Advice?],
  restraints: Restraints = Restraints {},
) -> List<Placed> {
  proved require every index in 1..comparison.wide.elements.size {
    not restraints.carries(index) or chosen.anchor(index, axis) is none
  }

  claim rules.are_kept(comparison, axis, result)
  claim rules.are_as_chosen(comparison, axis, chosen, result)
  claim every index in 1..result.size {
    if restraints.carries(index) {
      result[index].correction == Correction {}
    } else {
      rules.is_any_held_back(result) or rules.is_mended(comparison, axis, result, index)
    }
  }

  placement.place(parts_along(comparison, axis, chosen, advice, restraints), restraints.held_to)
}

// A choice changes nothing in a parent that's given its ordinary size, not even who stops short
// together. So what's in such a parent gets the advice that it would without the choices.
fn advise(
  comparison: Comparison,
  axis: Axis,
  chosen: Chosen,
  overlapping: Overlapping,
) -> List<Advice?> {
  advice = intent.better_anchors(comparison, axis, chosen, overlapping)
  if chosen.is_empty() { return advice }

  parts = parts_along(comparison, axis, chosen, advice)
  if not parts.any(part => parts[part.parent].is_resized) { return advice }

  guesses = intent.better_anchors(comparison, axis, Chosen {}, overlapping)
  List.filled_by(parts.size, index => {
    if parts[parts[index].parent].is_resized { guesses[index] } else { advice[index] }
  })
}

fn plan_along(
  comparison: Comparison,
  axis: Axis,
  chosen: Chosen,
  overlapping: Overlapping,
) -> AxisPlan {
  advice = advise(comparison, axis, chosen, overlapping)
  placed = place_along(comparison, axis, chosen, advice)
  AxisPlan { advice, placed, in_full: placed }
}

fn plan_with(comparison: Comparison, chosen: Chosen, overlapping: Overlapping) -> Plan {
  claim result.keeps_the_rules(comparison)
  claim result.mends_all(comparison)
  claim identical(result.chosen, chosen) and result.is_as_chosen(comparison)

  Plan {
    chosen,
    x: plan_along(comparison, :horizontal, chosen, overlapping),
    y: plan_along(comparison, :vertical, chosen, overlapping),
  }
}

// Leaves out the overlaps that only the chosen anchors cause, which are for the player to fix.
fn not_from_choices(
  comparison: Comparison,
  chosen: Chosen,
  overlapping: Overlapping,
  take overlaps: List<(Size, Size)>,
) -> List<(Size, Size)> {
  if overlaps.is_empty() or chosen.is_empty() { return overlaps }

  guessed = plan_with(comparison, Chosen {}, overlapping)
  overlaps.filter(((first, second)) => {
    on_screen = guessed.rect(first).clipped(comparison.wide.screen())
    on_screen.overlaps(guessed.rect(second), comparison.scale.tolerance())
  })
}

// An anchor can look right and still run an element into another. So this tries a plan, suspects
// whatever overlaps in it, and tries again. It returns the suspects that left the fewest overlaps.
fn find_overlapping(comparison: Comparison, chosen: Chosen) -> Overlapping {
  wide = comparison.wide
  captured = blame.involved_in(wide, faults.new_overlaps(comparison, wide.rects()))
  var overlapping = Overlapping { captured }, best = Set<Size>(), fewest = Int.max_value()
  loop {
    tried = plan_with(comparison, chosen, overlapping)
    overlaps = faults.new_overlaps(comparison, tried.rects())
    if overlaps.size < fewest { (best, fewest) = (overlapping.suspects, overlaps.size) }

    involved = blame.involved_in(wide, not_from_choices(comparison, chosen, overlapping, overlaps))
    if overlapping.suspects.has_all(involved) { return Overlapping { captured, suspects: best } }

    overlapping.suspects.add_all(involved)
  }
}

pub fn Plan.new(comparison: Comparison, chosen: Chosen = Chosen {}) -> Plan {
  claim result.keeps_the_rules(comparison)
  claim result.mends_all(comparison)
  claim result.skipped.is_empty()
    and result.x.in_full == result.x.placed
    and result.y.in_full == result.y.placed
  claim identical(result.chosen, chosen) and result.is_as_chosen(comparison)

  plan_with(comparison, chosen, find_overlapping(comparison, chosen))
}
