// Finds siblings that a player sees as one thing, such as a hotbar's slots or a window and the
// buttons on it, even though no frame holds them together.
import graph { UnionFind }
import ./geometry { Rect }

// Neighbors are at most this fraction of the screen's height apart, which is 36 pixels at 1080.
const reach_divisor = 30

// Of two rectangles that are close, either one is on the other or they're of a kind.
fn belong_together(a: Rect, b: Rect) -> Bool {
  common = a.clipped(b)
  common == a or common == b or max(a.y.size, b.y.size) <= 2 * min(a.y.size, b.y.size)
}

// How many pairs a sweep from the left would compare.
fn sweep_cost(rects: [Rect], members: [Size], reach: Int) -> Int {
  starts = members.map(member => rects[member].x.start).sorted()
  members.sum(member => {
    span = rects[member].x
    starts.partition_point(start => start <= span.end() + reach)
      - starts.partition_point(start => start < span.start)
  })
}

// Splits `members`, which are indexes of `rects`, into clusters.
pub fn find(rects: [Rect], members: [Size], screen_height: Int) -> List<List<Size>> {
  // A game may keep thousands of spares in one place, and one of them can stand for the rest.
  var sets = UnionFind(), firsts = Map<Rect, Size>()
  for member in members {
    _ = sets.union(firsts.get_or_insert(rects[member], member), member)
  }

  // The rows of a long list all share one column, so those are swept from the top instead.
  (distinct, reach) = (firsts.values(), screen_height / reach_divisor)
  turned = rects.map(rect => Rect { x: rect.y, y: rect.x })
  is_tall = sweep_cost(turned, distinct, reach) < sweep_cost(rects, distinct, reach)
  swept: [Rect] = if is_tall { turned } else { rects }
  order = geometry.from_left(swept, distinct)
  for at, first in order {
    for second in geometry.later_overlaps(swept, order, at, -1 - reach) {
      if belong_together(rects[first], rects[second]) { _ = sets.union(first, second) }
    }
  }

  var clusters = Map<Size, List<Size>>()
  for member in members { clusters.get_or_insert(sets.find(member), []).push(member) }
  clusters.values()
}

test "neighbors form a chain, which a wider gap breaks" {
  rects = [0, 96, 289, 192].map(left => Rect(left, 0, 60, 60))
  expect find(rects, [0, 1, 2, 3], 1080) == [[0, 1, 3], [2]]
}

test "so they do down a column, and with twins" {
  rects = [0, 96, 289, 192, 289].map(top => Rect(0, top, 60, 60))
  expect find(rects, [0, 1, 2, 3, 4], 1080) == [[0, 1, 3], [2, 4]]
}

test "a window takes in what's on it, but not a small thing beside it" {
  rects = [Rect(0, 0, 500, 500), Rect(400, 400, 60, 60), Rect(490, 0, 60, 60)]
  expect find(rects, [0, 1, 2], 1080) == [[0, 1], [2]]
}
