// Finds siblings that a player sees as one thing, such as a hotbar's slots or a window and the
// buttons on it, even though no frame holds them together.
import graph { UnionFind }
import ./geometry { Rect }
import ./scale { is_near }

// Neighbors are at most this fraction of the screen's height apart, which is 36 pixels at 1080.
const reach_divisor = 30

// Of two rectangles that are close, either one is on the other or they're of a kind.
fn belong_together(a: Rect, b: Rect) -> Bool {
  common = a.clipped(b)
  common == a or common == b or max(a.y.size, b.y.size) <= 2 * min(a.y.size, b.y.size)
}

// How many pairs a sweep from the left would compare.
fn sweep_cost(rects: [Rect], members: [Size], reach: Int) -> Int {
  starts = members.map(member => rects[member].x.start).sorted()
  members.sum(member => {
    span = rects[member].x
    starts.partition_point(start => start <= span.end() + reach)
      - starts.partition_point(start => start < span.start)
  })
}

// Splits the indexes of `rects` into chains, in which each is close to the next and linked to it.
fn chains(
  rects: [Rect],
  screen_height: Int,
  are_linked: fn(Rect, Rect) -> Bool,
) -> List<List<Size>> {
  // A game may keep thousands of spares in one place, and one of them can stand for the rest.
  var sets = UnionFind(), firsts = Map<Rect, Size>()
  for member, rect in rects { _ = sets.union(firsts.get_or_insert(rect, member), member) }

  // The rows of a long list all share one column, so those are swept from the top instead.
  (distinct, reach) = (firsts.values(), screen_height / reach_divisor)
  turned = rects.map(rect => Rect { x: rect.y, y: rect.x })
  is_tall = sweep_cost(turned, distinct, reach) < sweep_cost(rects, distinct, reach)
  swept: [Rect] = if is_tall { turned } else { rects }
  order = geometry.from_left(swept, distinct)
  for at, first in order {
    for second in geometry.later_overlaps(swept, order, at, -1 - reach) {
      if are_linked(rects[first], rects[second]) { _ = sets.union(first, second) }
    }
  }

  var clusters = Map<Size, List<Size>>()
  for member in 0..rects.size { clusters.get_or_insert(sets.find(member), []).push(member) }
  clusters.values()
}

// Splits the indexes of `rects` into clusters.
pub fn find(rects: [Rect], screen_height: Int) -> List<List<Size>> {
  chains(rects, screen_height, belong_together)
}

// Splits them into rows, which are neighbors with the same top and height.
pub fn rows(rects: [Rect], screen_height: Int, tolerance: Int) -> List<List<Size>> {
  chains(rects, screen_height, (a, b) => {
    is_near(a.y.start, b.y.start, tolerance) and is_near(a.y.size, b.y.size, tolerance)
  })
}

test "neighbors form a chain, which a wider gap breaks" {
  rects = [0, 96, 289, 192].map(left => Rect(left, 0, 60, 60))
  expect find(rects, 1080) == [[0, 1, 3], [2]]
}

test "so they do down a column, and with twins" {
  rects = [0, 96, 289, 192, 289].map(top => Rect(0, top, 60, 60))
  expect find(rects, 1080) == [[0, 1, 3], [2, 4]]
}

test "a window takes in what's on it, but not a small thing beside it" {
  rects = [Rect(0, 0, 500, 500), Rect(400, 400, 60, 60), Rect(490, 0, 60, 60)]
  expect find(rects, 1080) == [[0, 1], [2]]
}

test "a row's slots are close, and have the same top and height, give or take rounding" {
  (first, second) = (Rect(0, 0, 60, 60), Rect(96, 2, 200, 58))
  other =
    each(Rect(333, 0, 60, 60), Rect(300, 5, 60, 60), Rect(300, 0, 60, 63), Rect(0, 60, 60, 60))
  expect rows([first, second, other], 1080, 2) == [[0, 1], [2]]
}
