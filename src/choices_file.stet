// The player's choices as they're written in a file. README.md describes the format.
import glob
import json { Json }

pub type Across = left | center | right | natural
pub type Down = top | middle | bottom | natural

pub data Choice { element: Text, across: Across? = none, down: Down? = none, ignore: Bool? = none }
  where across is not none or down is not none or ignore is not none, "needs across, down or ignore"

pub Choice is Json { null_is_none = false }

pub fn parse(source: [u8]) -> List<Choice> { json.decode_strict<List<Choice>>(source) }

// A choice's `element`. A star never stands for a slash, so each step between two is matched alone.
pub type Pattern { steps: List<Text> }

pub fn Pattern.new(element: Str) -> Pattern {
  escaped = element.replace("\\", "\\\\").replace("?", "\\?")  // Only a star is special.
  Pattern { steps: escaped.split('/').map(step => copy step) }
}

// `label` has been split at each slash. Labels mostly differ at their ends, so this starts there.
pub fn Pattern.matches(self, label: [Str]) -> Bool {
  if label.size != @steps.size { return false }

  for at in reverse 0..label.size {
    if not glob.matches_wildcard(@steps[at], label[at]) { return false }
  }

  true
}
