// Works out what the player's choices come to for each element.
import ./choices_file { Choice, Pattern }
import ./comparison { Comparison }

// What the choices that match one element say, between them.
data Wish { is_ignored: Bool = false }

fn Wish.override(edit self, choice: Choice) {
  if choice.ignore is some(is_ignored) { @is_ignored = is_ignored }
}

// Returns a wish for each element, and the `element` of each choice that matched none.
fn match_all(comparison: Comparison, choices: [Choice]) -> (List<Wish>, List<Text>) {
  patterns = choices.map(choice => Pattern(choice.element))
  var wishes = List.filled(comparison.wide.elements.size, Wish {})
  var is_used = List.filled(choices.size, false)
  for index in comparison.paired() {
    if comparison.wide.elements[index].role is :click_area { continue }

    label = comparison.wide.label(index)
    steps = label.split('/').list()
    for at, pattern in patterns {
      if pattern.matches(steps) {
        wishes[index].override(choices[at])
        is_used[at] = true
      }
    }
  }

  var unmatched = List<Text>()
  for at, choice in choices {
    if not is_used[at] { unmatched.push(choice.element) }
  }

  (wishes, unmatched)
}

fn find_ignored(comparison: Comparison, wishes: [Wish]) -> Set<Size> {
  var ignored = Set<Size>()
  for index, element in comparison.wide.elements {
    if wishes[index].is_ignored or ignored.has(element.parent) { ignored.add(index) }
  }

  ignored
}

// The pairing and the scale stay as they are.
pub fn apply(edit comparison: Comparison, choices: [Choice]) {
  (wishes, unmatched) = match_all(comparison, choices)
  comparison.unmatched = unmatched
  comparison.ignored = find_ignored(comparison, wishes)
}
