// A toy engine for the generated tests. It lays an interface out on two screens, and remembers
// which element is which and what was done to it. It uses none of the program's geometry.
import sim
import ./choices_file { Across, Choice, Down }
import ./comparison { Comparison }
import ./geometry { Axis, Rect }
import ./layout { Element, Layout }
import ./layout_file { Bounds, Entry, LayoutFile }
import ./samples { Run }
import ./scale { Scale }
import ./skipping { Pixels }

// `zoom` is how much larger the game draws its interface on the second screen.
pub table Monitors | ordinary: [Int; 2] | wide: [Int; 2] | zoom: F64 {
  same_height      | [1920, 1080]       | [2560, 1080]   | 1.0
  usual            | [1920, 1080]       | [3440, 1440]   | 1440.0 / 1080.0
  usual_unscaled   | [1920, 1080]       | [3440, 1440]   | 1.0
  doubly_wide      | [1920, 1080]       | [5120, 1440]   | 1440.0 / 1080.0
  from_laptop      | [1366, 768]        | [3440, 1440]   | 1440.0 / 768.0
  tripled          | [1280, 720]        | [5120, 2160]   | 3.0
  scaled_down      | [2560, 1440]       | [2560, 1080]   | 1080.0 / 1440.0
}

pub type Cell = Int where -2 <= it <= 20  // Twentieths of the parent's size.
pub type Digit = Int where 0 <= it <= 9
type Depth = Int where 0 <= it <= 3

// What the engine does with a box along one axis.
pub type Behavior =
  | natural
  | left
  | center
  | right
  | margins
  | scaled
  | slides
  | jumps(Cell)
  | swells(Cell)

// A box along one axis. `nudge` and `extra` are tenths of a pixel, added to its start and its size.
pub data Design { start: Cell, size: Cell, nudge: Digit, extra: Digit, behavior: Behavior }

pub type Oddity = usual | wrapper | only_in_ordinary | only_in_wide

pub data Widget {
  depth: Depth,  // It goes in the latest widget that's less deep.
  across: Design,
  down: Design,
  has_art: Bool,
  is_hidden: Bool,
  click: Behavior?,
  rank: Digit,  // The ultrawide capture lists siblings by this.
  oddity: Oddity = :usual,
}

pub fn Widget.is_wrapper(self) -> Bool { @oddity is :wrapper }

pub fn Widget.is_in_ordinary(self) -> Bool { @oddity is not :only_in_wide }

pub fn Widget.is_in_wide(self) -> Bool { @oddity is not :only_in_ordinary }

pub fn Widget.in_both(self) -> Widget {
  if @is_in_ordinary() and @is_in_wide() { self } else { Widget { ..self, oddity: :usual } }
}

pub fn Widget.in_order(self) -> Widget { Widget { ..self, rank: 0 } }

// The same widget, with one behavior along both axes and another for any click area.
pub fn Widget.behaving(self, behavior: Behavior, click: Behavior) -> Widget {
  Widget {
    ..self,
    across: Design { ..@across, behavior },
    down: Design { ..@down, behavior },
    click: @click.map(_ => click),
  }
}

pub type Widgets = List<Widget> where it.size <= 24

pub data Game { monitors: Monitors, has_fractions: Bool, widgets: Widgets }

pub fn Game.with_each(self, change: fn(Widget) -> Widget) -> Game {
  Game { ..self, widgets: @widgets.map(widget => change(widget)) }
}

fn any_behavior() -> Behavior {
  amount = Sim.below(23) - 2
  sim.one_of([
    Behavior.natural,
    :left,
    :center,
    :right,
    :margins,
    :scaled,
    :slides,
    :jumps(amount),
    :swells(amount),
  ])
}

fn any_design(behavior: Behavior) -> Design {
  Design {
    start: Sim.below(19),
    size: 1 + Sim.below(10),
    nudge: Sim.below(10),
    extra: Sim.below(10),
    behavior,
  }
}

fn any_widget() -> Widget {
  Widget {
    depth: Sim.below(3),
    across: any_design(any_behavior()),
    down: any_design(if Sim.below(4) == 3 { any_behavior() } else { :natural }),
    has_art: Sim.below(2) == 1,
    is_hidden: Sim.below(8) == 7,
    click: if Sim.below(3) == 2 { any_behavior() } else { none },
    rank: Sim.below(10),
    oddity: sim.one_of(Oddity.all),
  }
}

// The four cases are drawn equally often. This leaves each odd one on a widget in ten.
fn Widget.seldom_odd(self) -> Widget {
  if Sim.below(5) < 3 { Widget { ..self, oddity: :usual } } else { self }
}

// Generated values lean to small numbers, which make specks that seldom meet. So this adds some
// widgets of everyday sizes, all over the screen.
pub fn Game.crowded(self) -> Game {
  count = min(Sim.below(16), 24 - @widgets.size)
  widgets = List.filled_by(count, _ => any_widget()) + @widgets
  Game { ..self, widgets: widgets.map(widget => widget.seldom_odd()) }
}

// A stretch of one axis of a screen.
data Extent { start: F64, size: F64 }

// An extent on each screen. `zoom` is how much larger the engine draws what's in it on the second.
data Track { was: Extent, now: Extent, behavior: Behavior, zoom: F64 }

// A game without fractions puts each edge on the nearest pixel.
fn Game.extent(self, start: F64, size: F64) -> Extent {
  if @has_fractions { return Extent { start, size } }
  Extent { start: start.round(), size: (start + size).round() - start.round() }
}

fn Game.design(self, design: Design, parent: Extent) -> Extent {
  @extent(
    parent.start + F64(design.start) * parent.size / 20.0 + F64(design.nudge) / 10.0,
    F64(design.size.abs()) * parent.size / 20.0 + F64(design.extra) / 10.0,
  )
}

// Where the engine puts something on the second screen, given where it `was` on the first.
fn Game.lay_out(self, was: Extent, behavior: Behavior, parent: Track) -> Track {
  zoom = parent.zoom
  (left, width, room) =
    (zoom * (was.start - parent.was.start), zoom * was.size, zoom * parent.was.size)
  growth = parent.now.size - room
  ratio = if room == 0.0 { 1.0 } else { parent.now.size / room }
  thirds = 3.0 * (2.0 * left + width)
  (start, size) = match behavior {
    :natural if thirds < 2.0 * room => (left, width)
    :natural if thirds > 4.0 * room => (left + growth, width)
    :natural | :center => (left + growth / 2.0, width)
    :left => (left, width)
    :right => (left + growth, width)
    :margins => (left, max(width + growth, 0.0))
    :scaled => (left * ratio, width * ratio)
    :slides => (left * ratio, width)
    :jumps(distance) => (left + F64(distance - 5) * 90.0, width)
    :swells(amount) => (left, max(width + F64(amount) * 10.0, 0.0))
  }

  // A capture may not have numbers beyond a million.
  now = @extent((parent.now.start + start).clamp(-400_000.0, 400_000.0), min(size, 100_000.0))
  Track { was, now, behavior, zoom }
}

// What the engine knows of a widget, a click area or the screen.
pub data Piece { x: Track, y: Track, is_click_area: Bool = false }

pub fn Piece.was(self) -> Bounds { [@x.was.start, @y.was.start, @x.was.size, @y.was.size] }

pub fn Piece.now(self) -> Bounds { [@x.now.start, @y.now.start, @x.now.size, @y.now.size] }

pub fn Piece.behavior(self, axis: Axis) -> Behavior {
  if axis is :horizontal { @x.behavior } else { @y.behavior }
}

// The engine only zoomed it.
pub fn Piece.keeps_its_size(self) -> Bool {
  [@x, @y].all(track => track.behavior is not :margins | :scaled | :swells(_))
}

fn Game.screen(self, zoom: F64) -> Piece {
  tracks = [0, 1].map(side => Track {
    was: Extent { start: 0.0, size: F64(@monitors.ordinary[side]) },
    now: Extent { start: 0.0, size: F64(@monitors.wide[side]) },
    behavior: :scaled,
    zoom,
  })

  Piece { x: tracks[0], y: tracks[1] }
}

fn Game.piece(self, widget: Widget, parent: Piece) -> Piece {
  if widget.is_wrapper() {
    return Piece {
      x: Track { ..parent.x, behavior: :scaled },
      y: Track { ..parent.y, behavior: :scaled },
    }
  }

  Piece {
    x: @lay_out(@design(widget.across, parent.x.was), widget.across.behavior, parent.x),
    y: @lay_out(@design(widget.down, parent.y.was), widget.down.behavior, parent.y),
  }
}

// A box with four zeros in both captures is a wrapper, so the engine makes it one of its own.
// wrappers.tests writes those as zeros.
fn Game.as_captured(self, widget: Widget, parent: Piece) -> Widget {
  piece = @piece(widget, parent)
  has_zeros = [piece.was(), piece.now()].all(bounds => bounds == [0.0, 0.0, 0.0, 0.0])
  if has_zeros and widget == widget.in_both() {
    Widget { ..widget, oddity: :wrapper }
  } else {
    widget
  }
}

// A click area fills its button on the first screen.
fn Game.click_area(self, behavior: Behavior, button: Piece) -> Piece {
  Piece {
    x: @lay_out(button.x.was, behavior, button.x),
    y: @lay_out(button.y.was, behavior, button.y),
    is_click_area: true,
  }
}

// The positions of the widgets that are in the one at `parent`, which is -1 for the screen.
fn Game.children(self, parent: Int) -> List<Int> {
  var children = List<Int>(), depth = Int.max_value()
  for at in parent + 1..@widgets.size {
    if parent >= 0 and @widgets[at].depth <= @widgets[parent].depth { break }
    if @widgets[at].depth <= depth {
      children.push(at)
      depth = @widgets[at].depth
    }
  }

  children
}

// What tells the widgets apart, besides their sizes and places.
pub type Marking = names | own_artwork | nothing

// A capture's pieces in the order of its file, each with a number that's the same in both.
data Recorder { marking: Marking, is_wide: Bool, pieces: List<Piece>, numbers: List<Int> = [-1] }

fn Recorder.record(edit self, piece: Piece, number: Int) -> Bounds {
  @pieces.push(piece)
  @numbers.push(number)
  if @is_wide { piece.now() } else { piece.was() }
}

fn Recorder.capture(edit self, game: Game, parent_at: Int, parent: Piece) -> List<Entry> {
  is_wide = @is_wide
  present = game.children(parent_at).filter(at => {
    if is_wide { game.widgets[at].is_in_wide() } else { game.widgets[at].is_in_ordinary() }
  })

  var entries = List<Entry>()
  for at in present.sorted_by(each => if is_wide { Int(game.widgets[each].rank) } else { 0 }) {
    widget = game.as_captured(game.widgets[at], parent)
    piece = game.piece(widget, parent)
    rect = @record(piece, 2 * at)
    var click: Bounds? = none
    if widget.click is some(behavior) {
      click = @record(game.click_area(behavior, piece), 2 * at + 1)
    }

    entries.push(Entry {
      name: if @marking is :names { "w{at}" } else { "" },
      art: if @marking is :own_artwork { "art{at}" } else if widget.has_art { "art" } else { "" },
      visible: not widget.is_hidden,
      rect: if widget.is_wrapper() { none } else { rect },
      click,
      children: @capture(game, at, piece),
    })
  }

  entries
}

// The two captures, and the truth about each element of the ultrawide one, in its file's order.
pub data Played {
  ordinary: LayoutFile,
  wide: LayoutFile,
  pieces: List<Piece>,
  partners: List<Size?>,
}

// A game that `fits_width` zooms by the screen's width, which makes its interface too large.
pub fn Game.play(self, marking: Marking = :names, fits_width: Bool = false) -> Played {
  (ordinary, wide) = (@monitors.ordinary, @monitors.wide)
  @play_at(if fits_width { F64(wide[0]) / F64(ordinary[0]) } else { @monitors.zoom }, marking)
}

// Plays it at a zoom of its own, whatever the monitors are.
pub fn Game.play_at(self, zoom: F64, marking: Marking) -> Played {
  (ordinary, wide) = (@monitors.ordinary, @monitors.wide)
  screen = @screen(zoom)
  var first = Recorder { marking, is_wide: false, pieces: [screen] }
  var second = Recorder { marking, is_wide: true, pieces: [screen] }
  Played {
    ordinary: LayoutFile {
      width: ordinary[0],
      height: ordinary[1],
      elements: first.capture(self, -1, screen),
    },
    wide: LayoutFile {
      width: wide[0],
      height: wide[1],
      elements: second.capture(self, -1, screen),
    },
    pieces: second.pieces,
    partners: second.numbers.map(number => first.numbers.find(number)),
  }
}

pub fn Played.compare(self, given: Scale? = none) -> Comparison {
  Comparison(Layout(@ordinary), Layout(@wide), given)
}

fn any_choice(labels: [Text]) -> Choice {
  element = if Sim.below(3) == 0 {
    sim.one_of(["*", "*/*", "*/*/*"])
  } else {
    labels[Sim.below(labels.size)]
  }

  if Sim.below(4) == 3 { return Choice { element, ignore: Sim.below(4) != 3 } }
  if Sim.below(3) == 2 { return Choice { element, down: sim.one_of(Down.all) } }
  Choice { element, across: sim.one_of(Across.all) }
}

// A few choices, each for one element or for all at one depth.
pub fn Played.any_choices(self) -> List<Choice> {
  wide = Layout(@wide)
  labels = List.filled_by(wide.elements.size, index => wide.label(index))
  List.filled_by(1 + Sim.below(6), _ => any_choice(labels))
}

pub fn Played.run(self, listed: [Choice] = [], given: Scale? = none) -> Run {
  Run(@compare(given), listed)
}

// The engine's faults are of all sizes, so the limit for skipping is too.
pub fn any_limit() -> Pixels { Sim.below(sim.one_of([20, 200, 1001])) }

// Returns true if any two siblings in the ordinary capture are alike in this way.
pub fn Played.has_siblings(self, are_alike: fn(Element, Element) -> Bool) -> Bool {
  elements = Layout(@ordinary).elements
  elements.any(parent => parent.children.any(a => {
    parent.children.any(b => a < b and are_alike(elements[a], elements[b]))
  }))
}

// Twins have the same artwork, and much the same place and size in whichever capture is smaller.
pub fn Played.has_twins(self, zoom: F64 = 1.0) -> Bool {
  reach = 12.0 / min(zoom, 1.0)
  @has_siblings(
    (a, b) => a.art == b.art and [0, 1, 2, 3].all(at => (a.bounds[at] - b.bounds[at]).abs() < reach)
  )
}

// A broken interface may fit the wrong scale better than the right one, and then no program could
// know what the engine did.
pub fn Game.is_at_scale(self, comparison: Comparison) -> Bool {
  F64(comparison.scale.to) / F64(comparison.scale.from) == @monitors.zoom
}

// How much of their width or their height, whichever is less, two boxes have in common.
pub fn depth_of_overlap(a: Bounds, b: Bounds) -> F64 {
  depths = [0, 1].map(at => min(a[at] + a[at + 2], b[at] + b[at + 2]) - max(a[at], b[at]))
  min(depths[0], depths[1])
}

pub fn share_a_pixel(a: Rect, b: Rect) -> Bool {
  (x, y) = (max(a.x.start, b.x.start), max(a.y.start, b.y.start))
  [a, b].all(rect => x < rect.x.start + rect.x.size and y < rect.y.start + rect.y.size)
}
