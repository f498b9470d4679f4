// The files that the command saves. README.md describes them.
import json { Json }
import ./comparison { Comparison }
import ./layout { Layout, screen_index }
import ./layout_file { Bounds, Entry, LayoutFile }
import ./plan { Plan }

data Change {
  element: Text,
  path: List<Int>,  // Its position in each list of the ultrawide file, from the outermost in.
  target: Target,
  dx: Int,
  dy: Int,
  dwidth: Int,
  dheight: Int,
  result: [Int; 4],
}

// The field of the element that's corrected.
type Target = rect | click

Change is Json

fn Change.new(wide: Layout, plan: Plan, index: Size) -> Change {
  is_click_area = wide.elements[index].role is :click_area
  owner = if is_click_area { wide.elements[index].parent } else { index }
  (x, y) = (plan.x[index], plan.y[index])
  Change {
    element: wide.label(owner),
    path: wide.lineage(owner).map(at => Int(wide.elements[at].position)),
    target: if is_click_area { :click } else { :rect },
    dx: x.correction.shift,
    dy: y.correction.shift,
    dwidth: x.correction.growth,
    dheight: y.correction.growth,
    result: [x.span.start, y.span.start, x.span.size, y.span.size],
  }
}

// A JSON list with one correction on each line.
pub fn corrections(comparison: Comparison, plan: Plan) -> Text {
  lines = comparison.paired()
    .filter(index => plan.is_corrected(index))
    .map(index => "\n  {json.encode(Change(comparison.wide, plan, index))}")
  "[{lines.join(",")}\n]\n"
}

// A correction took something that's out of sight beyond the numbers that a layout may have.
pub data OutOfRange { element: Text }

// Bounds that haven't changed keep any fractions that they had.
fn update(edit bounds: Bounds?, wide: Layout, plan: Plan, index: Size) {
  rect = plan.rect(index)
  if bounds is none or rect == wide.elements[index].rect { return }

  numbers = [F64(rect.x.start), F64(rect.y.start), F64(rect.x.size), F64(rect.y.size)]
  bounds = Bounds.of(numbers) else fail OutOfRange { element: wide.label(index) }
}

fn update_entries(edit entries: List<Entry>, wide: Layout, plan: Plan, parent: Size) {
  for position, index in wide.elements[parent].children {
    edit entry = entries[position]
    update(edit entry.rect, wide, plan, index)
    if wide.elements[index].click_area is some(area) { update(edit entry.click, wide, plan, area) }
    if edit entry.children is some(children) { update_entries(edit children, wide, plan, index) }
  }
}

// The ultrawide file with the corrections applied. `wide` is the layout that was read from it.
pub fn fixed_layout(take file: LayoutFile, wide: Layout, plan: Plan) -> Text {
  update_entries(edit file.elements, wide, plan, screen_index)
  written = json.encode_deep(file) catch _ { panic("it's no deeper than when it was read") }
  "{json.pretty(written)}\n"
}
