// Tries the rules in NOTES.md on generated interfaces. A toy engine lays each one out on both
// screens, so the tests know which element is which, and what was done to it.
import ./comparison { Comparison }
import ./faults
import ./geometry { Rect }
import ./layout_file { Entry }
import ./plan { Plan }
import ./report
import ./samples { bounds, frame, hidden, picture, screen }

type Cell = Int where -2 <= it <= 20  // Twentieths of the parent's size.
type Depth = Int where 0 <= it <= 3

type Behavior =
  | natural
  | left
  | center
  | right
  | margins
  | scaled
  | slides
  | jumps(Cell, Cell)
  | swells(Cell)

data Widget {
  depth: Depth,  // It goes in the latest widget that's less deep.
  left: Cell,
  top: Cell,
  width: Cell,
  height: Cell,
  behavior: Behavior,
  has_art: Bool,
  is_hidden: Bool,
  click: Behavior?,
}

type Widgets = List<Widget> where it.size <= 24

// The left, top, width and height.
type Box4 = [Int; 4]

fn design(widget: Widget, parent: Box4) -> Box4 {
  [
    parent[0] + widget.left * parent[2] / 20,
    parent[1] + widget.top * parent[3] / 20,
    widget.width.abs() * parent[2] / 20,
    widget.height.abs() * parent[3] / 20,
  ]
}

// Where the engine puts a box when its parent goes from `was` to `parent`.
fn lay_out(box: Box4, behavior: Behavior, was: Box4, parent: Box4) -> Box4 {
  (left, width, room) = (box[0] - was[0], box[2], was[2])
  growth = parent[2] - room
  scaled_left = if room == 0 { left } else { left * parent[2] / room }
  scaled_width = if room == 0 { width } else { width * parent[2] / room }
  thirds = 3 * (2 * left + width)
  (x, drop, new_width) = match behavior {
    :natural if thirds < 2 * room => (left, 0, width)
    :natural if thirds > 4 * room => (left + growth, 0, width)
    :natural | :center => (left + growth / 2, 0, width)
    :left => (left, 0, width)
    :right => (left + growth, 0, width)
    :margins => (left, 0, max(width + growth, 0))
    :scaled => (scaled_left, 0, scaled_width)
    :slides => (scaled_left, 0, width)
    :jumps(across, down) => (left + (across - 5) * 90, (down - 5) * 40, width)
    :swells(amount) => (left, 0, max(width + amount * 10, 0))
  }

  [parent[0] + x, parent[1] + box[1] - was[1] + drop, min(new_width, 100_000), box[3]]
}

fn entry_of(
  widget: Widget,
  name: Str,
  box: Box4,
  click: Box4,
  take children: List<Entry>,
) -> Entry {
  Entry {
    name,
    art: if widget.has_art { "art" } else { "" },
    visible: not widget.is_hidden,
    rect: bounds(box[0], box[1], box[2], box[3]),
    click: widget.click.map(_ => bounds(click[0], click[1], click[2], click[3])),
    children,
  }
}

data Captures { ordinary: List<Entry> = [], wide: List<Entry> = [] }

// Lays out the widgets from `next` on, for as long as they're at least `depth` deep.
fn capture(
  widgets: [Widget],
  edit next: Int,
  depth: Int,
  was: Box4,
  parent: Box4,
  is_named: Bool,
) -> Captures {
  var captures = Captures {}
  while widgets.get(next) is some(widget) and widget.depth >= depth {
    name = if is_named { "w{next}" } else { "" }
    next += 1
    before = design(widget, was)
    after = lay_out(before, widget.behavior, was, parent)
    click = lay_out(before, widget.click else :natural, before, after)
    inner = capture(widgets, edit next, widget.depth + 1, before, after, is_named)
    captures.ordinary.push(entry_of(widget, name, before, before, inner.ordinary))
    captures.wide.push(entry_of(widget, name, after, click, inner.wide))
  }

  captures
}

// Both captures list their elements in the same order.
fn play(widgets: [Widget], is_named: Bool = true) -> Comparison {
  var next = 0
  captures = capture(widgets, edit next, 0, [0, 0, 1920, 1080], [0, 0, 2560, 1080], is_named)
  Comparison(screen(1920, 1080, captures.ordinary), screen(2560, 1080, captures.wide))
}

fn share_a_pixel(a: Rect, b: Rect) -> Bool {
  (x, y) = (max(a.x.start, b.x.start), max(a.y.start, b.y.start))
  [a, b].all(rect => x < rect.x.start + rect.x.size and y < rect.y.start + rect.y.size)
}

// How far a rectangle hangs over each edge of the ultrawide screen.
fn overhangs(rect: Rect) -> List<Int> {
  [
    -rect.x.start,
    -rect.y.start,
    rect.x.start + rect.x.size - 2560,
    rect.y.start + rect.y.size - 1080,
  ].map(overhang => max(overhang, 0))
}

fn has_new_contact(before: [Rect], after: [Rect]) -> Bool {
  for a in 1..before.size {
    for b in 1..a {
      if share_a_pixel(after[a], after[b]) and not share_a_pixel(before[a], before[b]) {
        return true
      }
    }
  }

  false
}

fn in_parent(rect: Rect, parent: Rect) -> List<Int> {
  [rect.x.start - parent.x.start, rect.y.start - parent.y.start, rect.x.size, rect.y.size]
}

test "nothing visible is pushed off the screen" (widgets: Widgets, is_named: Bool) {
  comparison = play(widgets, is_named)
  plan = Plan(comparison)
  monitor = Rect(0, 0, 2560, 1080)
  for index, element in comparison.wide.elements {
    if element.is_shown and element.role != :click_area and share_a_pixel(element.rect, monitor) {
      expect share_a_pixel(plan.rect(index), monitor)
      for side, overhang in overhangs(plan.rect(index)) {
        expect overhang <= overhangs(element.rect)[side]
      }
    }
  }
}

test "a child that has its ordinary place in an ordinary-sized parent isn't corrected" (
  widgets: Widgets,
) {
  comparison = play(widgets)
  plan = Plan(comparison)
  (before, after) = (comparison.ordinary.rects(), comparison.wide.rects())
  for index, element in comparison.wide.elements {
    parent = element.parent
    if before[parent].x.size == after[parent].x.size
        and in_parent(before[index], before[parent]) == in_parent(after[index], after[parent]) {
      expect not plan.is_corrected(index)
    }
  }
}

test "no overlap that was there already is reported, before or after the corrections" (
  widgets: Widgets,
) {
  comparison = play(widgets)
  before = comparison.ordinary.rects()
  for rects in [comparison.wide.rects(), Plan(comparison).rects()] {
    for (a, b) in faults.find(comparison, rects).new_overlaps {
      expect share_a_pixel(rects[a], rects[b]) and not share_a_pixel(before[a], before[b])
    }
  }
}

test "an interface with natural anchors is left alone" (widgets: Widgets, is_named: Bool) {
  healthy = widgets.map(widget => Widget {
    ..widget,
    behavior: :natural,
    click: widget.click.map(_ => :margins),
  })

  comparison = play(healthy, is_named)

  // Children that stick out of their parents can collide even so, which is a real fault.
  if has_new_contact(comparison.ordinary.rects(), comparison.wide.rects()) { return }

  expect report.write(comparison, Plan(comparison))
    .ends_with("\n0 faults, 0 corrections, 0 left to fix by hand\n")
}

test "icons and click areas are all mended, unless the screen's edge is in the way" (
  widgets: Widgets,
) {
  comparison = play(widgets)
  plan = Plan(comparison)
  if comparison.paired().any(index => plan.is_held_back(index)) { return }

  left = faults.find(comparison, plan.rects())
  expect left.distorted_icons == [] and left.separated_clicks == []
}

test "a child that was stretched with its parent shrinks with it, uncorrected" (widgets: Widgets) {
  stretched = widgets.map(widget => Widget {
    ..widget,
    behavior: :scaled,
    click: widget.click.map(_ => :scaled),
  })

  comparison = play(stretched)
  plan = Plan(comparison)
  for index, element in comparison.wide.elements {
    if plan.rect(element.parent).x.size != comparison.wide.elements[element.parent].rect.x.size {
      expect not plan.is_corrected(index)
    }
  }
}

test "the largest numbers at the largest scale don't overflow" {
  far = picture("far", [1_000_000, -1_000_000, 1_000_000, 1_000_000])
  near = picture("far", [0, 0, 9, 1])
  ordinary = screen(1, 1, [frame("", [0, 0, 1_000_000, 1_000_000], [Entry { ..far, kind: :icon }])])
  wide = screen(100_000, 100_000, [frame("", [0, 0, 9, 9], [hidden(near)])])
  comparison = Comparison(ordinary, wide)
  expect report.write(comparison, Plan(comparison)).contains("2 elements paired")
}
