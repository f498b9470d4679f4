// Leaves the corrections that are too small to bother with out of a plan.
import ./choices { Chosen }
import ./comparison { Comparison }
import ./geometry { Axis }
import ./placement { Correction, Leeway, Placed }
import ./plan { AxisPlan, Outcome, Plan, Restraints, place_along }
import ./rules { is_negligible }

pub type Pixels = Int where 0 <= it <= 1000

// The largest amount to skip, as the player gives it.
pub data Limit { pixels: Pixels }

pub const limit_rule = "must be a whole number from 0 to 1000, in digits"

pub Limit is Shown {
  fn text(self) -> Text { "{@pixels}" }
}

pub Limit is FromText {
  fn read(text: Str) -> Limit? { Limit { pixels: try Pixels.of(try text.parse_digits(10)) } }
}

spec fn has_nothing_negligible(plan: Plan, limit: Int) -> Bool {
  plan.x.placed.size == plan.y.placed.size and every index in 1..plan.x.placed.size {
    not is_negligible(plan.chosen, index, plan.x.placed[index], plan.y.placed[index], limit)
  }
}

spec fn skips_only_negligible(plan: Plan, limit: Int) -> Bool {
  every index, skipped in plan.skipped {
    is_negligible(plan.chosen, index, skipped.x, skipped.y, limit)
  }
}

// What's skipped gets no correction. Any other loose child that had one is still taken home.
spec fn mends_the_rest(
  comparison: Comparison,
  axis: Axis,
  skipped: Map<Size, Outcome>,
  along: AxisPlan,
) -> Bool {
  (full, placed) = (along.in_full, along.placed)
  full.size == placed.size == comparison.wide.elements.size and every index in 1..placed.size {
    comparison.wide.elements[index].parent < index
      and if skipped.has(index) {
        placed[index].correction == Correction {}
      } else {
        full[index].correction == Correction {}
          or rules.is_any_held_back(placed)
          or rules.is_mended(comparison, axis, placed, index)
      }
  }
}

// What had no fault along this axis still gets no correction there, unless its anchor is chosen.
spec fn adds_no_work(chosen: Chosen, axis: Axis, along: AxisPlan) -> Bool {
  (full, placed) = (along.in_full, along.placed)
  full.size == placed.size and every index: Size {
    if 0 < index < placed.size and placed[index].correction != Correction {} {
      full[index].correction != Correction {}
        or full[index].is_held_back
        or chosen.anchor(index, axis) is not none
    } else {
      true
    }
  }
}

spec fn is_sound(comparison: Comparison, plan: Plan) -> Bool {
  plan.keeps_the_rules(comparison)
    and plan.is_as_chosen(comparison)
    and mends_the_rest(comparison, :horizontal, plan.skipped, plan.x)
    and mends_the_rest(comparison, :vertical, plan.skipped, plan.y)
    and adds_no_work(plan.chosen, :horizontal, plan.x)
    and adds_no_work(plan.chosen, :vertical, plan.y)
}

fn can_skip(plan: Plan, index: Size, limit: Pixels) -> Bool {
  plan.is_corrected(index) and Axis.all.all(axis => {
    correction = plan.along(axis).placed[index].correction
    max(correction.shift.abs(), correction.growth.abs()) <= limit
      and plan.chosen.anchor(index, axis) is none
  })
}

// The elements whose corrections can be skipped, apart from any that are in another of them.
fn outermost_to_skip(comparison: Comparison, plan: Plan, limit: Pixels) -> List<Size> {
  require plan.x.placed.size == plan.y.placed.size == comparison.wide.elements.size
  claim every index in result {
    index < plan.x.placed.size
      and is_negligible(plan.chosen, index, plan.x.placed[index], plan.y.placed[index], limit)
  }

  claim if result.is_empty() { has_nothing_negligible(plan, limit) }

  var found = List<Size>(), is_covered = List.filled(comparison.wide.elements.size, false)
  for index in 1..is_covered.size {
    invariant if found.is_empty() {
      (every covered in is_covered { not covered }) and every done in 1..index {
        not is_negligible(plan.chosen, done, plan.x.placed[done], plan.y.placed[done], limit)
      }
    }

    if is_covered[comparison.wide.elements[index].parent] {
      is_covered[index] = true
    } else if can_skip(plan, index, limit) {
      is_covered[index] = true
      found.push(index)
    }
  }

  found
}

// What only followed its parent goes on doing so, even if the parent's new size is skipped. But a
// chosen anchor has to be reached in whatever size the parent is left with.
fn is_just_carried(plan: Plan, index: Size, axis: Axis) -> Bool {
  plan.chosen.anchor(index, axis) is none
    and (plan.skipped.has(index) or not plan.along(axis).in_full[index].is_at_fault())
}

// Neighbors that stopped short with a skipped element still do, or they'd be torn away from it.
fn held_companies(plan: Plan, axis: Axis) -> Map<Size, Leeway> {
  var held = Map<Size, Leeway>()
  for index, skipped in plan.skipped {
    placed = skipped.along(axis)
    if placed.company_leeway is some(leeway) and plan.along(axis).advice[index] is some(advice) {
      held[advice.company] = leeway
    }
  }

  held
}

fn place_again(comparison: Comparison, plan: Plan, axis: Axis) -> List<Placed> {
  restraints = Restraints {
    is_carried: List.filled_by(
      comparison.wide.elements.size,
      index => is_just_carried(plan, index, axis),
    ),
    held_to: held_companies(plan, axis),
  }

  place_along(comparison, axis, plan.chosen, plan.along(axis).advice, restraints)
}

// Skipping a correction can change those of what's in the element, so this works from the outside
// in, and places everything again each time.
pub fn apply(edit plan: Plan, comparison: Comparison, limit: Pixels) {
  proved require is_sound(comparison, plan), plan.skipped.is_empty()
  claim is_sound(comparison, plan)
  claim skips_only_negligible(plan, limit)
  claim has_nothing_negligible(plan, limit)
  claim identical(plan.chosen, (old plan).chosen)
  claim plan.x.in_full == (old plan).x.in_full and plan.y.in_full == (old plan).y.in_full
  claim if limit == 0 { identical(plan, old plan) }

  loop {
    invariant is_sound(comparison, plan)
    invariant skips_only_negligible(plan, limit)

    found = outermost_to_skip(comparison, plan, limit)
    if found.is_empty() { return }

    for index in found { plan.skipped[index] = plan.outcome(index) }

    plan.x.placed = place_again(comparison, plan, :horizontal)
    plan.y.placed = place_again(comparison, plan, :vertical)
  }
}
