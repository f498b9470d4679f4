// Turns the places where elements ought to be into corrections that keep everything on the screen.
// It works along one axis.
//
// An element that's to be corrected leads a block, which is itself and the descendants that just
// follow it. The followers can't be corrected to save them from going off the screen, so the whole
// block stops short instead.
import ./geometry { Span }
import ./layout { screen_index }

// An element along one axis. In a list of them, the screen is first, and parents precede children.
pub data Part {
  parent: Size,
  span: Span,  // Where it was captured on the screen.
  is_visible: Bool,
  home: Span? = none,  // If it's anchored, its place in a parent that has its ordinary size.
  goal: Span? = none,  // If it's to be corrected, the place in its parent where it ought to be.
}

// Where the game puts the part when its parent is corrected. The only size that a parent is ever
// corrected to is its ordinary one, so that's where an anchored child of it ends up too.
pub fn Part.carried(self, parent_before: Span, parent_after: Span) -> Span {
  if parent_after.size != parent_before.size and @home is some(home) {
    home.moved(parent_after.start)
  } else {
    @span.moved(parent_after.start - parent_before.start)
  }
}

// What to add to an element's position and size, after its parent has carried it.
pub data Correction { shift: Int = 0, growth: Int = 0 }

pub data Placed {
  span: Span,  // Where it is on the screen after all the corrections.
  correction: Correction = Correction {},
  is_held_back: Bool = false,  // It fell short of its goal, to keep something on the screen.
}

// How far a block may be from its ideal place. There's no such place if `low` is above `high`.
data Leeway { low: Int, high: Int }

const no_leeway = Leeway { low: 1, high: 0 }
const any_leeway = Leeway { low: Int.min_value(), high: Int.max_value() }

// The shifts of `ideal` that leave some of it on the screen, and no more over an edge than was.
fn leeway_of(captured: Span, ideal: Span, screen_size: Int) -> Leeway {
  if ideal.size <= 0 { return no_leeway }

  Leeway {
    low: max(min(captured.start, 0) - ideal.start, 1 - ideal.end()),
    high: min(max(captured.end(), screen_size) - ideal.end(), screen_size - 1 - ideal.start),
  }
}

// Where a part would be if the screen had no edges, and which part leads its block.
data Ideal { span: Span, leader: Size }

fn ideal_places(parts: [Part]) -> List<Ideal> {
  var ideals: List<Ideal> = [Ideal { span: parts[screen_index].span, leader: screen_index }]
  for index in 1..parts.size {
    part = parts[index]
    parent = ideals[part.parent]
    ideals.push(
      if part.goal is some(goal) {
        Ideal { span: goal.moved(parent.span.start), leader: index }
      } else {
        Ideal { span: part.carried(parts[part.parent].span, parent.span), leader: parent.leader }
      }
    )
  }

  ideals
}

// Each block's leeway, at its leader's index.
fn block_leeways(parts: [Part], ideals: [Ideal]) -> List<Leeway> {
  screen_size = parts[screen_index].span.size
  var leeways = List.filled(parts.size, any_leeway)
  for index, part in parts {
    if not part.is_visible { continue }
    own = leeway_of(part.span, ideals[index].span, screen_size)
    block = leeways[ideals[index].leader]
    leeways[ideals[index].leader] = Leeway {
      low: max(block.low, own.low),
      high: min(block.high, own.high),
    }
  }

  leeways
}

pub fn place(parts: [Part]) -> List<Placed> {
  ideals = ideal_places(parts)
  leeways = block_leeways(parts, ideals)
  var placed: List<Placed> = [Placed { span: parts[screen_index].span }]
  for index in 1..parts.size {
    part = parts[index]
    parent = placed[part.parent].span
    carried = part.carried(parts[part.parent].span, parent)
    goal = part.goal else {
      placed.push(Placed { span: carried })
      continue
    }

    // A block that fits nowhere stays where it was captured.
    wanted = goal.moved(parent.start)
    ideal = ideals[index].span
    leeway = leeways[index]
    span = if leeway.low > leeway.high {
      part.span
    } else {
      ideal.moved((wanted.start - ideal.start).clamp(leeway.low, leeway.high))
    }

    correction = Correction { shift: span.start - carried.start, growth: span.size - carried.size }
    placed.push(Placed { span, correction, is_held_back: span != wanted })
  }

  placed
}
