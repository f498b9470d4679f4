// The player's choices as they're written in a file. README.md describes the format.
import glob
import json { Json }

pub type Across = left | center | right | natural
pub type Down = top | middle | bottom | natural

pub data Choice { element: Text, across: Across? = none, down: Down? = none, ignore: Bool? = none }
  where across is not none or down is not none or ignore is not none, "needs across, down or ignore"

pub Choice is Json { null_is_none = false }

pub fn parse(source: [u8]) -> List<Choice> { json.decode_strict<List<Choice>>(source) }

// A choice's `element`, split at each slash. A star never reaches from one step of a label to the
// next. A slash parts two steps, or if it's inside parentheses, it may be one in a step's artwork.
pub type Pattern {
  element: Text,
  parts: List<Text>,
  inner_slashes: Set<Size>,  // The parts that end inside parentheses.
}

pub fn Pattern.new(element: Str) -> Pattern {
  escaped = element.replace("\\", "\\\\").replace("?", "\\?")  // Only a star is special.
  parts = escaped.split('/').map(part => copy part)
  var inner_slashes = Set<Size>(), depth = 0
  for at, part in parts[..parts.size - 1] {
    for byte in part.bytes {
      if byte == '(' { depth += 1 } else if byte == ')' and depth > 0 { depth -= 1 }
    }

    if depth > 0 { inner_slashes.add(at) }
  }

  Pattern { element, parts, inner_slashes }
}

// Tries each way to share the parts among the steps.
fn Pattern.matches_joined(self, steps: [Text]) -> Bool {
  var firsts = Set<Size>.of([0])  // Where the parts for the next step may begin.
  for step in steps {
    var next = Set<Size>()
    for first in firsts {
      for last in first..@parts.size {
        if glob.matches_wildcard(@parts[first..=last].join("/"), step) { next.add(last + 1) }
        if not @inner_slashes.has(last) { break }
      }
    }

    firsts = next
  }

  firsts.has(@parts.size)
}

// `steps` are those of the `label`. Labels mostly differ at their ends, so this starts there.
pub fn Pattern.matches(self, label: Str, steps: [Text]) -> Bool {
  if label == @element { return true }  // Its artwork may have parentheses that don't pair up.
  if steps.size != @parts.size {
    return 0 < @parts.size - steps.size <= @inner_slashes.size and @matches_joined(steps)
  }

  for at in reverse 0..steps.size {
    if not glob.matches_wildcard(@parts[at], steps[at]) { return false }
  }

  true
}
