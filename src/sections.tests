// Helpers that cut a report into its sections, for the tests that read one.

// The heading and the last line are sections too, with nothing under their titles.
pub data Section { title: Text, lines: List<Text> }

pub fn sections_of(report: Str) -> List<Section> {
  report.split_text("\n\n").map(text => {
    lines = text.lines()
    Section { title: lines[0], lines: lines[1..].map(line => copy line) }
  })
}

// Its lines, with one space between words.
pub fn Section.rows(self) -> List<Text> { @lines.map(line => line.words().list().join(" ")) }

// There are no rows if the report leaves the section out.
pub fn rows_under(title: Str, report: Str) -> List<Text> {
  sections_of(report).filter(section => section.title == title).flat_map(section => section.rows())
}

// The sections that say what's corrected, what's skipped and what's left.
pub fn Section.is_after_faults(self) -> Bool {
  @title is "Corrections" | "Skipped" | "Left after the corrections"
}

pub fn is_clean(report: Str) -> Bool {
  report.ends_with("\n0 faults, 0 corrections, 0 left to fix by hand\n")
}

test "a report is cut at its blank lines, and a row has single spaces" {
  report = "heading\n\nFaults\n  stray  map\n  stray  chat\n\ntotals\n"
  expect sections_of(report).map(section => copy section.title) == ["heading", "Faults", "totals"]
  expect rows_under("Faults", report) == ["stray map", "stray chat"]
  expect rows_under("Skipped", report) == []
}
