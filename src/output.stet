// The files that the command saves. README.md describes them.
import json { Json }
import ./comparison { Comparison }
import ./geometry { Rect }
import ./layout { Layout, screen_index }
import ./layout_file { Bounds, Entry, LayoutFile, all_bounds, bounds_of }
import ./placement
import ./plan { Outcome, Plan }
import ./rules

data Change {
  element: Text,
  path: List<Int>,  // Its position in each list of the ultrawide file, from the outermost in.
  target: Target,
  dx: Int,
  dy: Int,
  dwidth: Int,
  dheight: Int,
  result: [Int; 4],
}

// The field of the element that's corrected.
type Target = rect | click

Change is Json

fn Change.new(wide: Layout, plan: Plan, index: Size) -> Change {
  is_click_area = wide.elements[index].form is :click_area
  owner = if is_click_area { wide.elements[index].parent } else { index }
  Outcome { x, y } = plan.outcome(index)
  Change {
    element: wide.label(owner),
    path: wide.lineage(owner).map(at => Int(wide.elements[at].position)),
    target: if is_click_area { :click } else { :rect },
    dx: x.correction.shift,
    dy: y.correction.shift,
    dwidth: x.correction.growth,
    dheight: y.correction.growth,
    result: [x.span.start, y.span.start, x.span.size, y.span.size],
  }
}

// A JSON list with one correction on each line.
pub fn corrections(comparison: Comparison, plan: Plan) -> Text {
  lines = comparison.paired()
    .filter(index => plan.is_corrected(index))
    .map(index => "\n  {json.encode(Change(comparison.wide, plan, index))}")
  "[{lines.join(",")}\n]\n"
}

// A correction took something that's out of sight beyond the numbers that a layout may have.
pub data OutOfRange { element: Text }

// It's read back as the plan's rectangle, or else it's a wrapper's, which stays as it was written.
spec fn is_saved_as_planned(
  before: Bounds?,
  after: Bounds?,
  wide: Layout,
  plan: Plan,
  index: Int,
) -> Bool {
  if before is none { return after is none }
  if wide.elements.get(index) is some(element) and element.form is :wrapper {
    return identical(after, before)
  }

  after is some(bounds)
    and 0 <= index < min(plan.x.placed.size, plan.y.placed.size)
    and layout_file.rounded(bounds)
      == Rect { x: plan.x.placed[index].span, y: plan.y.placed[index].span }
}

spec fn are_saved_as_planned(
  before: [Bounds?],
  after: [Bounds?],
  wide: Layout,
  plan: Plan,
  first: Int,
) -> Bool {
  after.size == before.size and every at in 0..before.size {
    is_saved_as_planned(before[at], after[at], wide, plan, first + at)
  }
}

// Bounds that haven't changed keep any fractions that they had.
fn updated(bounds: Bounds?, wide: Layout, plan: Plan, index: Size) -> Bounds? {
  claim if succeeds { is_saved_as_planned(bounds, result, wide, plan, index) }

  if wide.elements[index].form is :wrapper { return bounds }

  rect = plan.rect(index)
  if layout_file.rounded(try bounds) == rect { return bounds }

  written = layout_file.written(rect) else fail OutOfRange { element: wide.label(index) }
  written
}

// `next` is the entry's index in `wide`, and is moved past all that's in it.
fn update_entry(edit entry: Entry, edit next: Size, wide: Layout, plan: Plan) {
  claim if succeeds {
    next == old next + bounds_of(old entry).size
      and are_saved_as_planned(bounds_of(old entry), bounds_of(entry), wide, plan, old next)
  }

  if entry.rect is not none { entry.rect = updated(entry.rect, wide, plan, next) }
  next += 1
  if entry.click is not none {
    entry.click = updated(entry.click, wide, plan, next)
    next += 1
  }

  if edit entry.children is some(children) { update_entries(edit children, edit next, wide, plan) }
}

fn update_entries(edit entries: List<Entry>, edit next: Size, wide: Layout, plan: Plan) {
  claim if succeeds {
    next == old next + all_bounds(old entries).size
      and are_saved_as_planned(all_bounds(old entries), all_bounds(entries), wide, plan, old next)
  }

  for at in 0..entries.size {
    invariant entries.size == (old entries).size and identical(entries[at..], (old entries)[at..])
    invariant next == old next + all_bounds((old entries)[..at]).size
    invariant are_saved_as_planned(
      all_bounds((old entries)[..at]),
      all_bounds(entries[..at]),
      wide,
      plan,
      old next,
    )

    update_entry(edit entries[at], edit next, wide, plan)
  }
}

// If the element could be seen, what's saved for it stays on the screen that the file gives.
spec fn is_saved_in_sight(wide: Layout, fixed: LayoutFile, index: Int) -> Bool {
  element = wide.elements[index]
  if element.form is :wrapper or not rules.can_be_seen(wide, index) { return true }

  some(some(bounds)) = all_bounds(fixed.elements).get(index - 1) else return false
  saved = layout_file.rounded(bounds)
  placement.stays_on_screen(element.rect.x, saved.x, fixed.width)
    and placement.stays_on_screen(element.rect.y, saved.y, fixed.height)
}

// The ultrawide file with the corrections applied.
fn fixed_file(take file: LayoutFile, comparison: Comparison, plan: Plan) -> LayoutFile {
  proved require comparison.wide.is_read_from(file), plan.keeps_the_rules(comparison)
  claim if succeeds {
    are_saved_as_planned(
      all_bounds((old file).elements),
      all_bounds(result.elements),
      comparison.wide,
      plan,
      1,
    )
  }

  claim if succeeds {
    every index in 1..comparison.wide.elements.size {
      is_saved_in_sight(comparison.wide, result, index)
    }
  }

  var next: Size = screen_index + 1
  update_entries(edit file.elements, edit next, comparison.wide, plan)
  file
}

pub fn fixed_layout(take file: LayoutFile, comparison: Comparison, plan: Plan) -> Text {
  proved require comparison.wide.is_read_from(file), plan.keeps_the_rules(comparison)

  fixed = fixed_file(file, comparison, plan)
  written = json.encode_deep(fixed) catch _ { panic("it's no deeper than when it was read") }
  "{json.pretty(written)}\n"
}
