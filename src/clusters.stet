// Finds siblings that a player sees as one thing, such as a hotbar's slots or a window and the
// buttons on it, even though no frame holds them together.
import graph { UnionFind }
import ./anchors { Anchor, Sighting, fills, is_centered }
import ./comparison { Comparison }
import ./geometry { Axis, Rect, Span }
import ./layout { screen_index }
import ./scale { is_near }

// Whether a sibling can be one thing with those that are close to it.
type Standing =
  | joins
  | apart                   // It filled its parent, or filled the screen evenly.
  | apart_while_stretching  // It's a panel that stretches, which a chosen anchor would stop.

// One of some siblings, along one axis.
pub data Member {
  index: Size,
  sighting: Sighting,
  anchor: Anchor,
  is_natural: Bool,            // That's its natural anchor, before any rounding.
  filled_screen_evenly: Bool,  // It filled the ordinary screen, and was centered on it.
  standing: Standing,
}

pub fn Member.new(comparison: Comparison, index: Size, axis: Axis) -> Member {
  sighting = comparison.sighting(index, axis)
  anchor = sighting.anchor()
  bounds = comparison.ordinary_bounds(index)
  parent_bounds = comparison.ordinary_bounds(comparison.wide.elements[index].parent)
  is_natural = anchor == anchors.unrounded_natural_anchor(bounds, parent_bounds, axis)
  filled_screen_evenly =
    comparison.filled_screen(index, axis) and is_centered(sighting.home, sighting.home_room)

  // What's ignored counts by its ordinary place alone, whether or not it has stretched.
  is_stretching = anchor is :stretch and not comparison.ignored.has(index)
  standing: Standing = if filled_screen_evenly or fills(sighting.home, sighting.home_room) {
    :apart
  } else if is_stretching and comparison.original(index).role == :panel {
    :apart_while_stretching
  } else {
    :joins
  }

  Member { index, sighting, anchor, is_natural, filled_screen_evenly, standing }
}

fn Member.stands_apart(self, is_anchored: fn(Size) -> Bool) -> Bool {
  match @standing {
    :joins => false
    :apart => true
    :apart_while_stretching => not is_anchored(@index)
  }
}

// Neighbors that are judged as one. There's at least one member.
pub data Cluster {
  members: List<Member>,
  ignored: List<Member>,  // These only join the members, and count toward their center.
  home: Span,  // What they all covered in the ordinary layout, in a parent of the size `room`.
  room: Int,
  stands_apart: Bool = false,  // It's one member, which joins nothing however close.
}

// The span that the members covered in the ordinary layout. There's at least one of them.
fn home_of(members: [Member]) -> Span {
  var home = members[0].sighting.home
  for member in members { home = home.joined(member.sighting.home) }
  home
}

// Returns none if the neighbors are all ignored.
pub fn Cluster.of(comparison: Comparison, neighbors: [Member]) -> Cluster? {
  members = neighbors.filter(member => not comparison.ignored.has(member.index))
  room = (try members.first()).sighting.home_room
  ignored = neighbors.filter(member => comparison.ignored.has(member.index))
  Cluster { members, ignored, home: home_of(neighbors), room }
}

pub fn Cluster.natural_anchor(self) -> Anchor { anchors.natural_anchor(@home, @room) }

pub fn Cluster.has_any(self, indexes: Set<Size>) -> Bool {
  @members.any(member => indexes.has(member.index))
}

// The members that have this anchor are where it's the natural one. So they may be a separate
// thing that happens to be close, like a chat box beside a hotbar.
pub fn Cluster.is_separate_thing(self, anchor: Anchor) -> Bool {
  alike = @members.filter(member => member.anchor == anchor)
  if alike.is_empty() { return false }
  if alike.all(member => member.is_natural) { return true }

  // What's ignored at an end of the cluster goes with the members at that end.
  (own, whole) = (home_of(alike), home_of(@members))
  start = if own.start == whole.start { @home.start } else { own.start }
  end = if own.end() == whole.end() { @home.end() } else { own.end() }
  anchors.natural_anchor(Span { start, size: end - start }, @room) == anchor
}

// Neighbors are at most this fraction of the screen's height apart, which is 36 pixels at 1080.
const reach_divisor = 30

// Of two rectangles that are close, either one is on the other or they're of a kind.
fn belong_together(a: Rect, b: Rect) -> Bool {
  common = a.clipped(b)
  common == a or common == b or max(a.y.size, b.y.size) <= 2 * min(a.y.size, b.y.size)
}

// How many pairs a sweep from the left would compare.
fn sweep_cost(rects: [Rect], members: [Size], reach: Int) -> Int {
  starts = members.map(member => rects[member].x.start).sorted()
  members.sum(member => {
    span = rects[member].x
    starts.partition_point(start => start <= span.end() + reach)
      - starts.partition_point(start => start < span.start)
  })
}

// Splits the indexes of `rects` into chains, in which each is close to the next and linked to it.
fn chains(
  rects: [Rect],
  screen_height: Int,
  are_linked: fn(Rect, Rect) -> Bool,
) -> List<List<Size>> {
  // A game may keep thousands of spares in one place, and one of them can stand for the rest.
  var sets = UnionFind(), firsts = Map<Rect, Size>()
  for member, rect in rects { _ = sets.union(firsts.get_or_insert(rect, member), member) }

  // The rows of a long list all share one column, so those are swept from the top instead.
  (distinct, reach) = (firsts.values(), screen_height / reach_divisor)
  turned = rects.map(rect => Rect { x: rect.y, y: rect.x })
  is_tall = sweep_cost(turned, distinct, reach) < sweep_cost(rects, distinct, reach)
  swept: [Rect] = if is_tall { turned } else { rects }
  order = geometry.from_left(swept, distinct)
  for at, first in order {
    for second in geometry.later_overlaps(swept, order, at, -1 - reach) {
      if are_linked(rects[first], rects[second]) { _ = sets.union(first, second) }
    }
  }

  var clusters = Map<Size, List<Size>>()
  for member in 0..rects.size { clusters.get_or_insert(sets.find(member), []).push(member) }
  clusters.values()
}

// Splits the indexes of `rects` into clusters.
fn find(rects: [Rect], screen_height: Int) -> List<List<Size>> {
  chains(rects, screen_height, belong_together)
}

// Splits them into rows, which are neighbors with the same top and height.
fn rows(rects: [Rect], screen_height: Int, tolerance: Int) -> List<List<Size>> {
  chains(rects, screen_height, (a, b) => {
    is_near(a.y.start, b.y.start, tolerance) and is_near(a.y.size, b.y.size, tolerance)
  })
}

// What's ignored goes by the ordinary capture, unless its parent is hidden in either.
fn counts_as_shown(comparison: Comparison, index: Size) -> Bool {
  (ordinary, wide) = (comparison.ordinary.elements, comparison.wide.elements)
  parent = wide[index].parent
  goes_by_ordinary = comparison.ignored.has(index)
    and wide[parent].is_shown
    and ordinary[comparison.original(parent).index].is_shown
  if goes_by_ordinary {
    ordinary[comparison.original(index).index].is_shown
  } else {
    wide[index].is_shown
  }
}

fn homes_of(comparison: Comparison, siblings: [Member]) -> List<Rect> {
  siblings.map(member => comparison.original(member.index).home)
}

fn screen_height(comparison: Comparison) -> Int { comparison.original(screen_index).home.y.size }

// For each sibling, whether it or any of its row counts as shown.
fn find_shown(comparison: Comparison, siblings: [Member]) -> List<Bool> {
  var is_shown = siblings.map(member => counts_as_shown(comparison, member.index))
  if not is_shown.has(true) or not is_shown.has(false) { return is_shown }

  homes = homes_of(comparison, siblings)
  for row in rows(homes, screen_height(comparison), comparison.scale.tolerance()) {
    if row.any(at => is_shown[at]) {
      for at in row { is_shown[at] = true }
    }
  }

  is_shown
}

// The clusters that these would make if they had no other siblings.
pub fn adjoining(comparison: Comparison, siblings: [Member]) -> List<Cluster> {
  find(homes_of(comparison, siblings), screen_height(comparison))
    .filter_map(positions => Cluster.of(comparison, positions.map(at => siblings[at])))
}

// The clusters that the siblings make once some have chosen anchors. Only siblings that are shown
// together can be seen as one thing.
pub fn once_anchored(
  comparison: Comparison,
  siblings: [Member],
  is_anchored: fn(Size) -> Bool,
) -> List<Cluster> {
  is_shown = find_shown(comparison, siblings)
  var apart = List<Cluster>(), shown = List<Member>(), hidden = List<Member>()
  for at, member in siblings {
    if member.stands_apart(is_anchored) {
      alone = Cluster.of(comparison, [member]) else continue
      apart.push(Cluster { ..alone, stands_apart: true })
    } else if is_shown[at] {
      shown.push(member)
    } else {
      hidden.push(member)
    }
  }

  apart + adjoining(comparison, shown) + adjoining(comparison, hidden)
}

pub fn as_captured(comparison: Comparison, siblings: [Member]) -> List<Cluster> {
  once_anchored(comparison, siblings, _ => false)
}

// The same as `once_anchored`, but it saves the search if the `captured` clusters still stand.
pub fn regrouped(
  comparison: Comparison,
  siblings: [Member],
  take captured: List<Cluster>,
  is_anchored: fn(Size) -> Bool,
) -> List<Cluster> {
  is_changed = captured.any(
    cluster => cluster.stands_apart and not cluster.members[0].stands_apart(is_anchored)
  )
  if is_changed { once_anchored(comparison, siblings, is_anchored) } else { captured }
}

test "neighbors form a chain, which a wider gap breaks" {
  rects = [0, 96, 289, 192].map(left => Rect(left, 0, 60, 60))
  expect find(rects, 1080) == [[0, 1, 3], [2]]
}

test "neighbors form a chain down a column, and twins are in the same one" {
  rects = [0, 96, 289, 192, 289].map(top => Rect(0, top, 60, 60))
  expect find(rects, 1080) == [[0, 1, 3], [2, 4]]
}

test "a window takes in what's on it, but not a small thing beside it" {
  rects = [Rect(0, 0, 500, 500), Rect(400, 400, 60, 60), Rect(490, 0, 60, 60)]
  expect find(rects, 1080) == [[0, 1], [2]]
}

test "a row's slots are close, and have the same top and height, give or take rounding" {
  (first, second) = (Rect(0, 0, 60, 60), Rect(96, 2, 200, 58))
  other =
    each(Rect(333, 0, 60, 60), Rect(300, 5, 60, 60), Rect(300, 0, 60, 63), Rect(0, 60, 60, 60))
  expect rows([first, second, other], 1080, 2) == [[0, 1], [2]]
}
