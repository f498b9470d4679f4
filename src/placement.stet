// Turns the places where elements ought to be into corrections that keep everything on the screen.
// It works along one axis.
//
// An element that's to be corrected leads a block, which is itself and the descendants that just
// follow it. The followers can't be corrected to save them from going off the screen, so the whole
// block stops short instead, and so do any neighbors that it moves with.
import ./geometry { Span }
import ./layout { screen_index }

// An element along one axis. In a list of them, the screen is first, and parents precede children.
pub data Part {
  parent: Size,
  span: Span,  // Where it was captured on the screen.
  is_visible: Bool,
  home: Span? = none,  // If it's anchored, its place in a parent that has its ordinary size.
  goal: Span? = none,  // If it's to be corrected, the place in its parent where it ought to be.
  company: Size? = none,  // Siblings that have the same one stop short together.
  is_resized: Bool = false,  // Its goal, or else its parent's new size, is to change its size.
}

pub spec fn is_sized(part: Part, parent: Part) -> Bool {
  part.is_resized
    == if part.goal is some(goal) {
      goal.size != part.span.size
    } else {
      parent.is_resized and part.home is some(home) and home.size != part.span.size
    }
}

spec fn are_sized(parts: [Part]) -> Bool {
  parts.size > 0 and not parts[0].is_resized and every index in 1..parts.size {
    parts[index].parent < index and is_sized(parts[index], parts[parts[index].parent])
  }
}

// Where the game puts the part when its parent is corrected. The only size that a parent is ever
// corrected to is its ordinary one, so that's where an anchored child of it ends up too.
pub fn Part.carried(self, parent_before: Span, parent_after: Span) -> Span {
  if parent_after.size != parent_before.size and @home is some(home) {
    home.moved(parent_after.start)
  } else {
    @span.moved(parent_after.start - parent_before.start)
  }
}

// What to add to an element's position and size, after its parent has carried it.
pub data Correction { shift: Int = 0, growth: Int = 0 }

pub data Placed {
  span: Span,  // Where it is on the screen after all the corrections.
  correction: Correction = Correction {},
  is_held_back: Bool = false,      // It fell short of its goal, to keep something on the screen.
  company_leeway: Leeway? = none,  // If so, how far it and its company could go.
}

// It's corrected, or would be if there were room.
pub fn Placed.is_at_fault(self) -> Bool { @correction != Correction {} or @is_held_back }

// If any of it was on the screen then some still is, and it hangs no further over either edge.
pub spec fn stays_on_screen(before: Span, after: Span, screen_size: Int) -> Bool {
  if before.size > 0 and before.start < screen_size and before.start + before.size > 0 {
    after.size > 0
      and after.start < screen_size
      and after.start + after.size > 0
      and after.start >= min(before.start, 0)
      and after.start + after.size <= max(before.start + before.size, screen_size)
  } else {
    true
  }
}

// What `carried` and then the correction come to, in exact arithmetic.
pub spec fn adds_up(
  part: Part,
  parent_before: Span,
  parent_after: Span,
  correction: Correction,
  span: Span,
) -> Bool {
  if parent_after.size != parent_before.size and part.home is some(home) {
    span.start == parent_after.start + home.start + correction.shift
      and span.size == home.size + correction.growth
  } else {
    span.start == part.span.start + parent_after.start - parent_before.start + correction.shift
      and span.size == part.span.size + correction.growth
  }
}

// How far a block may be from its ideal place. There's no such place if `low` is above `high`.
pub data Leeway { low: Int, high: Int }

const no_leeway = Leeway { low: 1, high: 0 }
const any_leeway = Leeway { low: Int.min_value(), high: Int.max_value() }

fn Leeway.is_empty(self) -> Bool { @low > @high }

fn Leeway.shared(self, other: Leeway) -> Leeway {
  Leeway { low: max(@low, other.low), high: min(@high, other.high) }
}

// The shifts of `ideal` that leave some of it on the screen, and no more over an edge than was.
fn leeway_of(captured: Span, ideal: Span, screen_size: Int) -> Leeway {
  if ideal.size <= 0 { return no_leeway }

  Leeway {
    low: max(min(captured.start, 0) - ideal.start, 1 - ideal.end()),
    high: min(max(captured.end(), screen_size) - ideal.end(), screen_size - 1 - ideal.start),
  }
}

// Where a part would be if the screen had no edges, and which part leads its block.
data Ideal { span: Span, leader: Size }

spec fn is_ideal(parts: [Part], ideals: [Ideal], index: Int) -> Bool {
  part = parts[index]
  part.parent < index
    and ideals[index].leader <= index
    and if part.goal is none {
      ideals[index].leader == ideals[part.parent].leader
        and adds_up(
          part,
          parts[part.parent].span,
          ideals[part.parent].span,
          Correction {},
          ideals[index].span,
        )
    } else {
      ideals[index].leader == index
        and part.goal is some(goal)
        and ideals[index].span.size == goal.size
        and ideals[index].span.start == ideals[part.parent].span.start + goal.start
    }
}

fn ideal_places(parts: [Part]) -> List<Ideal> {
  proved require are_sized(parts)
  claim result.size == parts.size and parts.size > 0
  claim every index, part in parts {
    part.is_resized == (result[index].span.size != part.span.size)
  }

  claim result[0] == Ideal { span: parts[0].span, leader: 0 }
  claim every index in 1..parts.size { is_ideal(parts, result, index) }

  var ideals: List<Ideal> = [Ideal { span: parts[screen_index].span, leader: screen_index }]
  for index in 1..parts.size {
    part = parts[index]
    parent = ideals[part.parent]
    ideals.push(
      if part.goal is some(goal) {
        Ideal { span: goal.moved(parent.span.start), leader: index }
      } else {
        Ideal { span: part.carried(parts[part.parent].span, parent.span), leader: parent.leader }
      }
    )
  }

  ideals
}

// No shift within the leeway takes the part off the screen.
spec fn is_safe(part: Part, ideal: Span, leeway: Leeway, screen_size: Int) -> Bool {
  not part.is_visible
    or leeway.low > leeway.high
    or (ideal.size > 0
      and ideal.start + leeway.high < screen_size
      and ideal.start + ideal.size + leeway.low > 0
      and ideal.start + leeway.low >= min(part.span.start, 0)
      and ideal.start + ideal.size + leeway.high
        <= max(part.span.start + part.span.size, screen_size))
}

// Each block's leeway, at its leader's index.
fn block_leeways(parts: [Part], ideals: [Ideal]) -> List<Leeway> {
  require ideals.size == parts.size
  proved require every ideal in ideals { ideal.leader < parts.size }
  claim result.size == parts.size
  claim every index, part in parts {
    is_safe(part, ideals[index].span, result[ideals[index].leader], parts[0].span.size)
  }

  screen_size = parts[screen_index].span.size
  var leeways = List.filled(parts.size, any_leeway)
  for index, part in parts {
    if not part.is_visible { continue }
    own = leeway_of(part.span, ideals[index].span, screen_size)
    leader = ideals[index].leader
    leeways[leader] = leeways[leader].shared(own)
  }

  leeways
}

// Narrows each block's leeway to what its whole company has, if that leaves any.
fn company_leeways(parts: [Part], leeways: [Leeway], known: Map<Size, Leeway>) -> List<Leeway> {
  require leeways.size == parts.size
  claim result.size == leeways.size
  claim every index, own in leeways {
    result[index] == own or own.low <= result[index].low <= result[index].high <= own.high
  }

  var companies = copy known
  for index, part in parts {
    if part.company is some(company) and not leeways[index].is_empty() {
      companies[company] = leeways[index].shared(companies.get(company) else any_leeway)
    }
  }

  List.filled_by(parts.size, index => {
    company = parts[index].company else return leeways[index]
    together = leeways[index].shared(companies.get(company) else any_leeway)
    if together.is_empty() { leeways[index] } else { together }
  })
}

// The part is where its block is, which is either as captured or within the block's leeway.
spec fn is_with_block(
  parts: [Part],
  ideals: [Ideal],
  leeways: [Leeway],
  span: Span,
  index: Int,
) -> Bool {
  ideal = ideals[index]
  leeway = leeways[ideal.leader]
  if ideal.leader == 0 or leeway.low > leeway.high {
    span == parts[index].span
  } else {
    span.size == ideal.span.size and leeway.low <= span.start - ideal.span.start <= leeway.high
  }
}

pub spec fn is_accounted_for(parts: [Part], placed: [Placed], index: Int) -> Bool {
  part = parts[index]
  part.parent < index
    and adds_up(
      part,
      parts[part.parent].span,
      placed[part.parent].span,
      placed[index].correction,
      placed[index].span,
    )
    and (part.goal is not none
      or (placed[index].correction == Correction {} and not placed[index].is_held_back))
}

// It has the size that was planned for it, and has reached any goal.
pub spec fn has_arrived(parts: [Part], placed: [Placed], index: Int) -> Bool {
  (part, span) = (parts[index], placed[index].span)
  part.is_resized == (span.size != part.span.size)
    and if index > 0 and part.goal is some(goal) {
      part.parent < index
        and span.size == goal.size
        and span.start == placed[part.parent].span.start + goal.start
    } else {
      true
    }
}

// A company in `held_to` goes no further than that, even if these parts would let it.
pub fn place(parts: [Part], held_to: Map<Size, Leeway> = Map()) -> List<Placed> {
  proved require are_sized(parts)
  claim result.size == parts.size
  claim every index, part in parts {
    if part.is_visible {
      stays_on_screen(part.span, result[index].span, parts[0].span.size)
    }
  }

  claim every index in 1..parts.size { is_accounted_for(parts, result, index) }
  claim every index, part in parts { part.is_resized or result[index].span.size == part.span.size }
  claim if every each in result { not each.is_held_back } {
    every index in 0..parts.size { has_arrived(parts, result, index) }
  }

  ideals = ideal_places(parts)
  leeways = company_leeways(parts, block_leeways(parts, ideals), held_to)
  var placed: List<Placed> = [Placed { span: parts[screen_index].span }]
  for index in 1..parts.size {
    invariant placed.size == index

    // Until something is held back, each part is in its ideal place.
    invariant if every each in placed { not each.is_held_back } {
      every done in 0..index { placed[done].span == ideals[done].span }
    }

    invariant every done in 0..index {
      is_with_block(parts, ideals, leeways, placed[done].span, done)
    }

    part = parts[index]
    parent = placed[part.parent].span
    carried = part.carried(parts[part.parent].span, parent)
    goal = part.goal else {
      placed.push(Placed { span: carried })
      continue
    }

    // A block that fits nowhere stays where it was captured.
    wanted = goal.moved(parent.start)
    ideal = ideals[index].span
    leeway = leeways[index]
    span = if leeway.is_empty() {
      part.span
    } else {
      ideal.moved((wanted.start - ideal.start).clamp(leeway.low, leeway.high))
    }

    correction = Correction { shift: span.start - carried.start, growth: span.size - carried.size }
    is_held_back = span != wanted
    stops_in_company = is_held_back and part.company is not none and not leeway.is_empty()
    company_leeway: Leeway? = if stops_in_company { leeway } else { none }
    placed.push(Placed { span, correction, is_held_back, company_leeway })
  }

  placed
}
