// Leaves the corrections that are too small to bother with out of a plan.
import ./comparison { Comparison }
import ./geometry { Axis }
import ./placement { Leeway, Placed }
import ./plan { Plan, Skipped, place_along }

pub type Pixels = Int where 0 <= it <= 1000

// The largest amount to skip, as the player gives it.
pub data Limit { pixels: Pixels }

pub const limit_rule = "must be a whole number from 0 to 1000, in digits"

pub Limit is Shown {
  fn text(self) -> Text { "{@pixels}" }
}

pub Limit is FromText {
  fn read(text: Str) -> Limit? { Limit { pixels: try Pixels.of(try text.parse_digits(10)) } }
}

fn can_skip(comparison: Comparison, plan: Plan, index: Size, limit: Pixels) -> Bool {
  plan.is_corrected(index) and Axis.all.all(axis => {
    correction = plan.placed(index, axis).correction
    max(correction.shift.abs(), correction.growth.abs()) <= limit
      and comparison.chosen.anchor(index, axis) is none
  })
}

// The elements whose corrections can be skipped, apart from any that are in another of them.
fn outermost_to_skip(comparison: Comparison, plan: Plan, limit: Pixels) -> List<Size> {
  var found = List<Size>(), is_covered = List.filled(comparison.wide.elements.size, false)
  for index in 1..is_covered.size {
    if is_covered[comparison.wide.elements[index].parent] {
      is_covered[index] = true
    } else if can_skip(comparison, plan, index, limit) {
      is_covered[index] = true
      found.push(index)
    }
  }

  found
}

// What only followed its parent goes on doing so, even if the parent's new size is skipped. But a
// chosen anchor has to be reached in whatever size the parent is left with.
fn is_just_carried(comparison: Comparison, plan: Plan, index: Size, axis: Axis) -> Bool {
  comparison.chosen.anchor(index, axis) is none
    and (plan.skipped.has(index) or not plan.in_full(index, axis).is_at_fault())
}

// Neighbors that stopped short with a skipped element still do, or they'd be torn away from it.
fn held_companies(plan: Plan, axis: Axis) -> Map<Size, Leeway> {
  var held = Map<Size, Leeway>()
  for index, skipped in plan.skipped {
    placed = if axis is :horizontal { skipped.x } else { skipped.y }
    if placed.company_leeway is some(leeway) and plan.better_anchors(axis)[index] is some(advice) {
      held[advice.company] = leeway
    }
  }

  held
}

fn place_again(comparison: Comparison, plan: Plan, axis: Axis) -> List<Placed> {
  is_carried = List.filled_by(plan.x.size, index => is_just_carried(comparison, plan, index, axis))
  held_to = held_companies(plan, axis)
  place_along(comparison, axis, comparison.chosen, plan.better_anchors(axis), is_carried, held_to)
}

// Skipping a correction can change those of what's in the element, so this works from the outside
// in, and places everything again each time.
pub fn apply(edit plan: Plan, comparison: Comparison, limit: Pixels) {
  loop {
    found = outermost_to_skip(comparison, plan, limit)
    if found.is_empty() { return }

    for index in found {
      plan.skipped[index] = Skipped { x: plan.x[index], y: plan.y[index] }
    }

    plan.x = place_again(comparison, plan, :horizontal)
    plan.y = place_again(comparison, plan, :vertical)
  }
}
