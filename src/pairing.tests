import ./engine {
  Behavior, Design, Digit, Game, Marking, Monitors, Oddity, Played, Widget, depth_of_overlap,
}
import ./faults
import ./layout_file { Entry }
import ./samples { button, frame, picture, screen }

// The partner of each ultrawide element, with both counted from 1 in the order they're written.
fn partners(ordinary: List<Entry>, wide: List<Entry>) -> List<Size?> {
  copy pair(screen(1920, 1080, ordinary), screen(2560, 1080, wide), scale.same_size)[1..]
}

fn slots(lefts: [Int]) -> List<Entry> { lefts.map(left => picture("slot", [left, 1000, 60, 60])) }

test "a name outweighs artwork, size and place" {
  expect partners(
    [Entry { ..picture("on", [0, 0, 9, 9]), name: "lamp" }, frame("door", [50, 0, 90, 90])],
    [frame("door", [0, 0, 9, 9]), Entry { ..picture("off", [50, 0, 90, 90]), name: "lamp" }],
  ) == [2, 1]
}

test "different names are never paired, but a missing name is no obstacle" {
  gem = picture("gem", [0, 0, 9, 9])
  expect partners([Entry { ..gem, name: "a" }], [Entry { ..gem, name: "b" }]) == [none]
  expect partners([Entry { ..gem, name: "a" }], [gem]) == [1]
}

test "unnamed elements are told apart by artwork, and then by size" {
  expect partners(
    [picture("a", [0, 0, 9, 9]), picture("b", [20, 0, 9, 9]), picture("b", [40, 0, 30, 9])],
    [picture("b", [0, 0, 30, 9]), picture("b", [40, 0, 9, 9]), picture("a", [60, 0, 9, 9])],
  ) == [3, 2, 1]
}

test "an element that stretched to another's width isn't taken for it" {
  expect partners(
    [frame("", [0, 0, 300, 20]), frame("", [0, 50, 400, 20])],
    [frame("", [0, 0, 400, 20]), frame("", [0, 50, 533, 20])],
  ) == [1, 2]
}

test "blank frames are told apart by what's in them" {
  sword = frame("", [0, 0, 50, 50], [picture("sword", [0, 0, 9, 9])])
  shield = frame("", [0, 0, 50, 50], [picture("shield", [0, 0, 9, 9])])
  expect partners([sword, shield], [shield, sword]) == [3, 4, 1, 2]
}

test "blank frames of quite different heights aren't paired" {
  expect partners([frame("", [0, 0, 50, 50])], [frame("", [0, 0, 50, 101])]) == [none]
}

test "a frame isn't taken for a wrapper that has no rectangle" {
  (wrapper, sheet) = (Entry { children: [] }, frame("", [0, 0, 1920, 1080]))
  expect partners([wrapper, sheet], [sheet, wrapper]) == [2, 1]
}

test "a hairline is paired, however it was rounded" {
  expect partners([frame("", [0, 0, 50, 1])], [frame("", [0, 0, 50, each(0, 3)])]) == [1]
}

test "the same artwork under another parent isn't paired" {
  gem = picture("gem", [0, 0, 9, 9])
  expect partners(
    [frame("bag", [0, 0, 50, 50], [gem]), frame("shop", [0, 0, 50, 50])],
    [frame("bag", [0, 0, 50, 50]), frame("shop", [0, 0, 50, 50], [gem])],
  ) == [1, 3, none]
}

test "a row that shifts by whole places keeps its order, however it's listed" {
  expect partners(slots([640, 960, 1280]), slots([1600, 960, 1280])) == [3, 1, 2]
}

test "a look-alike that strays past the others doesn't displace them" {
  expect partners(slots([100, 200, 300]), slots([777, 200, 300])) == [1, 2, 3]
}

test "look-alikes that rounding has put in another order keep their own sizes" {
  expect partners(
    [picture("dot", [0, 1, 9, 5]), picture("dot", [0, 0, 9, 3])],
    [picture("dot", [0, 0, 9, 6]), picture("dot", [0, 1, 9, 2])],
  ) == [1, 2]
}

test "look-alikes that are in one row in just one capture keep their places" {
  expect partners(
    [picture("dot", [90, 0, 9, 9]), picture("dot", [0, 3, 9, 9])],
    [picture("dot", [0, 2, 9, 9]), picture("dot", [90, 0, 9, 9])],
  ) == [2, 1]
}

test "look-alikes that are in one row and in one column in just one capture keep their places" {
  expect partners(
    [picture("dot", [0, 2, 9, 9]), picture("dot", [2, 0, 9, 9])],
    [picture("dot", [3, 0, 9, 9]), picture("dot", [0, 3, 9, 9])],
  ) == [2, 1]
}

test "specks that a small scale makes hairlines of keep their partners" {
  ordinary = [frame("", [1548, 67, 0, 3]), frame("", [1543, 82, 0, 0])]
  wide = [frame("", [5083, 6, 0, 0]), frame("", [5083, 8, 0, 0])]
  expect pair(
    screen(1920, 1080, [frame("bag", [1536, 38, 14, 49], ordinary)]),
    screen(5120, 1440, [frame("bag", [5082, 3, 1, 5], wide)]),
    Scale { from: 10, to: 1 },
  ) == [0, 1, 2, 3]
}

test "look-alikes whose centers would fit either way are paired by their edges" {
  expect partners(
    [picture("dot", [1, 0, 8, 4]), picture("dot", [0, 2, 10, 2])],
    [picture("dot", [0, 1, 10, 4]), picture("dot", [0, 3, 10, 2])],
  ) == [1, 2]
}

test "in pairing, a stray's edges don't count against it as well as its center" {
  expect partners(
    [
      picture("a", [630, 995, 60, 60]),
      picture("a", [921, 327, 40, 60]),
      picture("a", [997, 329, 40, 60]),
    ],
    [
      picture("a", [1085, 329, 40, 60]),
      picture("a", [1561, 327, 40, 60]),
      picture("a", [840, 995, 80, 60]),
    ],
  )[2] == 1
}

test "twins that only rounding parts are taken in the order of their files" {
  first = [picture("sword", [0, 0, 9, 9]), picture("shield", [0, 50, 9, 9])]
  second = [picture("sword", [0, 50, 9, 9]), picture("shield", [0, 0, 9, 9])]
  expect partners(
    [frame("", [0, 1, 90, 90], first), frame("", [0, 0, 90, 90], second)],
    [frame("", [0, 0, 90, 90], first), frame("", [0, 0, 90, 90], second)],
  ) == [1, 2, 3, 4, 5, 6]
}

test "twins on either side of a third's boundary go by their natural anchors" {
  expect partners(slots([1251, 1249]), slots([1891, 1569])) == [1, 2]
  expect partners(slots([1251, 1249]), slots([1569, 1891])) == [2, 1]
}

test "look-alikes keep their partners if a large scale has taken them past each other" {
  // The first keeps to the top, and the second to the middle.
  ordinary = screen(1920, 1080, [300, 400].map(top => picture("dot", [0, top, 20, 20])))
  wide = screen(2560, 1080, [260, 600].map(top => picture("dot", [0, top, 40, 40])))
  expect pair(ordinary, wide, Scale { from: 1, to: 2 }) == [0, 2, 1]
}

test "look-alikes keep their partners if a large scale rounds one's center into the next third" {
  // The first one's center is at 359.9 of 1080, which becomes 720 of 2160.
  ordinary = [
    Entry { art: "dot", rect: [0.0, 349.9, 20.0, 20.0] },
    picture("dot", [0, 400, 20, 20]),
  ]
  wide = [260, 700].map(top => picture("dot", [0, top, 40, 40]))
  expect pair(screen(1920, 1080, ordinary), screen(2560, 1080, wide), Scale { from: 1, to: 2 })
    == [0, 2, 1]
}

test "wrappers that are listed in another order keep their own slots" {
  wrapped = [100, 200, 420, 520].map(left => Entry { children: slots([left]) })
  expect partners([wrapped[0], wrapped[1]], [wrapped[3], wrapped[2]]) == [3, 4, 1, 2]
}

test "a missing or an extra look-alike doesn't displace the others" {
  expect partners(slots([800, 870, 940, 1010]), slots([1120, 1330])) == [1, 4]
  expect partners(slots([800, 870]), slots([1050, 1120, 1190])) == [none, 1, 2]
}

test "a missing look-alike doesn't displace the others, though another anchor would fit one" {
  // The row is centered, which takes the one that's missing to where the last one was.
  expect partners(slots([600, 1020]), slots([920, 1020, 1340])) == [1, none, 2]
}

// Rings of 60 and 80 pixels, and then one of 80 that could be either.
fn two_rings() -> List<Entry> {
  [picture("ring", [150, 60, 60, 60]), picture("ring", [1690, 970, 80, 80])]
}

fn one_ring() -> List<Entry> { [picture("ring", [200, 80, 80, 80])] }

test "look-alikes that fit both scales go by the rest of the interface, however deep it lies" {
  bag = frame("bag", [0, 0, 900, 1080], [picture("gem", [0, 0, 120, 120])])
  enlarged = frame("bag", [0, 0, 1200, 1080], [picture("gem", [0, 0, 160, 160])])
  expect partners(two_rings() + [bag], one_ring() + [enlarged])[0] == 1
  expect partners(two_rings() + [bag], one_ring() + [bag])[0] == 2
}

test "look-alikes aren't compared at the width's scale if the whole interface fits both" {
  expect partners(two_rings(), one_ring()) == [2]
}

test "look-alikes whose own heights show the scale aren't outvoted by the rest" {
  gems = [picture("gem", [0, 0, 120, 120]), picture("gem", [0, 500, 300, 300])]
  enlarged = [picture("gem", [0, 0, 160, 160]), picture("gem", [0, 500, 400, 400])]
  expect partners(two_rings() + gems, two_rings().reversed() + enlarged) == [2, 1, 3, 4]
}

test "a click area is paired through its button" {
  clickable = button("ok", [0, 0, 9, 9], [0, 0, 9, 9])
  expect partners([clickable], [clickable]) == [1, 2]
  expect partners([frame("ok", [0, 0, 9, 9])], [clickable]) == [1, none]
}

// The partners that the program finds, at the scale that it finds.
fn Played.found(self) -> List<Size?> {
  @compare().originals.map(original => original.map(found => found.index))
}

test "a name or artwork of its own finds an element, whatever was done to it" (sparse: Game) {
  game = sparse.crowded()
  played = game.play(each(Marking.names, Marking.own_artwork))
  expect played.found() == played.partners
}

test "unmarked siblings are told apart by their heights, wherever they've gone" (sparse: Game) {
  game = sparse.crowded()
  played = game
    .with_each(widget => Widget {
      ..if widget.depth > 0 or not widget.is_in_ordinary() { widget.in_both() } else { widget },
      down: Design { ..widget.down, behavior: :natural },
    })
    .play(:nothing)
  if played.has_siblings((a, b) => a.art == b.art and (a.rect.y.size - b.rect.y.size).abs() < 12) {
    return
  }

  if not game.is_at_scale(played.compare()) { return }

  expect played.found() == played.partners
}

test "unmarked siblings are told apart by their heights if the game scales by the screen's width" (
  sparse: Game,
) {
  played = sparse.crowded()
    .with_each(widget => widget.in_both().behaving(:natural, click: :margins))
    .play(:nothing, fits_width: true)
  if played.has_siblings((a, b) => a.art == b.art and (a.rect.y.size - b.rect.y.size).abs() < 12) {
    return
  }

  expect played.found() == played.partners
}

test "well-anchored look-alikes are told apart by their places, in any order" (sparse: Game) {
  game = sparse.crowded()
  played =
    game.with_each(widget => widget.in_both().behaving(:natural, click: :margins)).play(:nothing)
  if not played.has_twins() { expect played.found() == played.partners }
}

fn oddity_for(is_missing: Bool, lacks_in_wide: Bool) -> Oddity {
  if not is_missing { :usual } else if lacks_in_wide { :only_in_ordinary } else { :only_in_wide }
}

// A place in a row of look-alikes.
data Slot { rank: Digit, is_missing: Bool }

type Row = List<Slot> where it.size <= 18

fn row_game(row: Row, monitors: Monitors, behavior: Behavior, lacks_in_wide: Bool) -> Game {
  widgets = List.filled_by(row.size, at => Widget {
    depth: 0,
    across: Design { start: at + 1, size: 1, nudge: 0, extra: 0, behavior },
    down: Design { start: 18, size: 1, nudge: 0, extra: 0, behavior: :natural },
    has_art: true,
    is_hidden: false,
    click: none,
    rank: row[at].rank,
    oddity: oddity_for(row[at].is_missing, lacks_in_wide),
  })

  Game { monitors, has_fractions: false, widgets }
}

// The middle of each slot that's in the ultrawide capture.
fn Game.middles(self) -> List<F64> {
  @play().pieces[1..].map(piece => piece.now()[0] + piece.now()[2] / 2.0)
}

test "a row of look-alikes keeps its partners when one capture lacks some" (
  row: Row,
  monitors: Monitors,
  lacks_in_wide: Bool,
) {
  behaviors = [Behavior.left, :center, :right, :scaled]
  behavior = each(behaviors)
  game = row_game(row, monitors, behavior, lacks_in_wide)

  // If the whole row lines up under another anchor too, nothing says which is right.
  for rival in behaviors.filter(other => other != behavior) {
    (actual, supposed) =
      (game.middles(), row_game(row, monitors, rival, not lacks_in_wide).middles())
    (few, many) = if lacks_in_wide { (actual, supposed) } else { (supposed, actual) }
    if few.all(middle => many.any(other => (other - middle).abs() < 8.0)) { return }
  }

  played = game.play(:nothing)
  expect played.found() == played.partners
}

test "wrappers with no rectangle are told apart by where their contents are" (
  row: Row,
  monitors: Monitors,
) {
  game = row_game(row, monitors, each(Behavior.natural, :left, :center, :right, :scaled), true)
  widgets = game.widgets.first_items(12).flat_map(slot => {
    wrapped: List<Widget> = [
      Widget { ..slot, has_art: false, oddity: :wrapper },
      Widget { ..slot.in_both(), depth: 1 },
    ]
    wrapped
  })

  played = Game { ..game, widgets }.play(:nothing)
  expect played.found() == played.partners
}

// One of several look-alikes. `column` and `row` are in tenths of their frame.
data Ring { column: Digit, row: Digit, rank: Digit, is_missing: Bool }

// In twentieths of the frame. Most are a third larger than another, or twice as large, as scaling
// by the width makes them on most of the monitors.
const ring_sizes = [3, 4, 6, 8, 9, 12, 16]

// A square of artwork with natural anchors.
fn square(depth: Int, column: Int, row: Int, size: Int) -> Widget {
  Widget {
    depth,
    across: Design { start: 2 * column, size, nudge: 0, extra: 0, behavior: :natural },
    down: Design { start: 2 * row, size, nudge: 0, extra: 0, behavior: :natural },
    has_art: true,
    is_hidden: false,
    click: none,
    rank: 0,
  }
}

test "look-alikes keep their partners when some are missing, whether or not it scales by width" (
  rings: [Ring?; 7],
  monitors: Monitors,
  has_fractions: Bool,
  is_wrapped: Bool,
) {
  (fits_width, lacks_in_wide) = (each(true, false), each(true, false))
  var widgets = List<Widget>()
  if is_wrapped {
    widgets.push(Widget { ..square(0, 0, 0, 20), has_art: false, oddity: :wrapper })
  }

  for at, drawn in rings {
    ring = drawn else continue
    widgets.push(Widget {
      ..square(1, ring.column, ring.row, ring_sizes[at]),
      rank: ring.rank,
      oddity: oddity_for(ring.is_missing, lacks_in_wide),
    })
  }

  // The rings alone may fit either scale. This frame, which is listed after them, shows which.
  widgets.push(Widget { ..square(0, 1, 1, 7), has_art: false, rank: 9 })
  played = Game { monitors, has_fractions, widgets }.play(:nothing, fits_width)
  expect played.found() == played.partners

  comparison = played.compare()
  for (a, b) in faults.find(comparison, comparison.wide.rects()).new_overlaps {
    expect depth_of_overlap(played.pieces[a].was(), played.pieces[b].was()) < 1e-6
  }
}
