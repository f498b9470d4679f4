// Works out what the player's choices come to for each element.
import ./anchors { Anchor }
import ./choices_file { Across, Choice, Down, Pattern }
import ./comparison { Comparison }
import ./geometry { Axis }
import ./natural

// The anchors that the player has chosen, for the elements that take them.
pub data Chosen { across: Map<Size, Anchor> = Map(), down: Map<Size, Anchor> = Map() }

pub fn Chosen.is_empty(self) -> Bool { @across.is_empty() and @down.is_empty() }

pub fn Chosen.anchor(self, index: Size, axis: Axis) -> Anchor? {
  match axis {
    :horizontal => @across.get(index)
    :vertical => @down.get(index)
  }
}

pub data Applied {
  chosen: Chosen = Chosen {},
  unmatched: List<Text> = [],  // The `element` of each choice that matches nothing.
}

type Pick = fixed(Anchor) | natural

table pick_across(word: Across) -> Pick {
  :left    => :fixed(:start)
  :center  => :fixed(:center)
  :right   => :fixed(:end)
  :natural => :natural
}

table pick_down(word: Down) -> Pick {
  :top     => :fixed(:start)
  :middle  => :fixed(:center)
  :bottom  => :fixed(:end)
  :natural => :natural
}

// What the choices that match one element say, between them.
data Wish { across: Pick? = none, down: Pick? = none, is_ignored: Bool = false }

fn Wish.override(edit self, choice: Choice) {
  if choice.across is some(word) { @across = pick_across(word) }
  if choice.down is some(word) { @down = pick_down(word) }
  if choice.ignore is some(is_ignored) { @is_ignored = is_ignored }
}

// Returns a wish for each element, and the `element` of each choice that matched none.
fn match_all(comparison: Comparison, choices: [Choice]) -> (List<Wish>, List<Text>) {
  patterns = choices.map(choice => Pattern(choice.element))
  var wishes = List.filled(comparison.wide.elements.size, Wish {})
  var is_used = List.filled(choices.size, false)
  for index in comparison.paired() {
    if comparison.wide.elements[index].form is :click_area { continue }

    label = comparison.wide.label(index)
    steps = comparison.wide.label_steps(index)
    for at, pattern in patterns {
      if pattern.matches(label, steps) {
        wishes[index].override(choices[at])
        is_used[at] = true
      }
    }
  }

  var unmatched = List<Text>()
  for at, choice in choices {
    if not is_used[at] { unmatched.push(choice.element) }
  }

  (wishes, unmatched)
}

fn find_ignored(comparison: Comparison, wishes: [Wish]) -> Set<Size> {
  require wishes.size == comparison.wide.elements.size

  // Just what the player asks to ignore is ignored, along with all that's in it.
  claim every index in 1..wishes.size {
    result.has(index)
      == (wishes[index].is_ignored or result.has(comparison.wide.elements[index].parent))
  }

  claim result.has(0) == wishes[0].is_ignored

  var ignored = Set<Size>()
  for index, element in comparison.wide.elements {
    invariant every member in ignored { member < index }
    invariant index == 0 or ignored.has(0) == wishes[0].is_ignored
    invariant every done in 1..index {
      ignored.has(done)
        == (wishes[done].is_ignored or ignored.has(comparison.wide.elements[done].parent))
    }

    if wishes[index].is_ignored or ignored.has(element.parent) { ignored.add(index) }
  }

  ignored
}

fn find_anchors(comparison: Comparison, axis: Axis, picks: [Pick?]) -> Map<Size, Anchor> {
  var chosen = Map<Size, Anchor>(), naturals = Set<Size>()
  for index, pick in picks {
    if not comparison.takes_anchors(index) { continue }

    match pick {
      some(:fixed(anchor)) => chosen[index] = anchor
      some(:natural) => if not natural.filled_parent(comparison, index, axis) {
        naturals.add(index)
      }
      none => {}
    }
  }

  found = natural.anchors_for(comparison, axis, naturals, chosen)
  for index, anchor in found { chosen[index] = anchor }
  chosen
}

// Leaves what's ignored out of the comparison. The pairing and the scale stay as they are.
pub fn apply(edit comparison: Comparison, choices: [Choice]) -> Applied {
  if choices.is_empty() { return Applied {} }

  (wishes, unmatched) = match_all(comparison, choices)
  comparison.ignored = find_ignored(comparison, wishes)
  chosen = Chosen {
    across: find_anchors(comparison, :horizontal, wishes.map(wish => wish.across)),
    down: find_anchors(comparison, :vertical, wishes.map(wish => wish.down)),
  }

  Applied { chosen, unmatched }
}
