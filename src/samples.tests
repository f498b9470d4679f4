// Helpers that build layouts for the tests, and run the program's steps on them.
import ./choices
import ./choices_file { Choice }
import ./comparison { Comparison }
import ./layout { Layout }
import ./layout_file { Entry, LayoutFile }
import ./plan { Plan }
import ./report
import ./skipping { Pixels }

pub fn bounds(left: Int, top: Int, width: Int, height: Int) -> layout_file.Bounds {
  [F64(left), F64(top), F64(width), F64(height)]
}

// An element with no artwork. It's unnamed if `name` is empty.
pub fn frame(name: Str, rect: [Int; 4], take children: List<Entry> = []) -> Entry {
  Entry { name, rect: bounds(rect[0], rect[1], rect[2], rect[3]), children }
}

// An unnamed element with artwork.
pub fn picture(art: Str, rect: [Int; 4], take children: List<Entry> = []) -> Entry {
  Entry { ..frame("", rect, children), art }
}

// A named element with artwork.
pub fn artwork(name: Str, rect: [Int; 4], take children: List<Entry> = []) -> Entry {
  Entry { ..picture("icon", rect, children), name }
}

// The same, 60 pixels high, for tests in which only the places across matter.
pub fn icon(name: Str, left: Int, width: Int = 60, top: Int = 0) -> Entry {
  artwork(name, [left, top, width, 60])
}

pub fn button(name: Str, rect: [Int; 4], click: [Int; 4]) -> Entry {
  Entry { ..frame(name, rect), click: bounds(click[0], click[1], click[2], click[3]) }
}

pub fn hidden(take entry: Entry) -> Entry { Entry { ..entry, visible: false } }

pub fn screen(width: Int, height: Int, take elements: List<Entry>) -> Layout {
  Layout(LayoutFile { width, height, elements })
}

// Compares a capture at 1920x1080 with one at 2560x1080.
pub fn compare(take ordinary: List<Entry>, take wide: List<Entry>) -> Comparison {
  Comparison(screen(1920, 1080, ordinary), screen(2560, 1080, wide))
}

// What the command works out from a comparison and some choices.
pub data Run { comparison: Comparison, plan: Plan, unmatched: List<Text> }

pub fn Run.new(take comparison: Comparison, listed: [Choice] = []) -> Run {
  applied = choices.apply(edit comparison, listed)
  plan = Plan(comparison, applied.chosen)
  Run { comparison, plan, unmatched: applied.unmatched }
}

pub fn Run.skipping(take self, limit: Pixels) -> Run {
  skipping.apply(edit @plan, @comparison, limit)
  self
}

pub fn Run.report(self) -> Text { report.write(@comparison, @plan, @unmatched) }
