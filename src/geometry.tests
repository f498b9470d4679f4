type Small = Int where 0 <= it <= 12

test "the sweep finds what comparing every two finds" (boxes: List<[Small; 4]>, reach: Small) {
  rects = boxes.map(box => Rect(box[0], box[1], box[2], box[3]))
  depth = 3 - reach
  var expected = List<(Size, Size)>(), found = List<(Size, Size)>()
  for a in 0..rects.size {
    for b in a + 1..rects.size {
      if rects[a].overlaps(rects[b], depth) { expected.push((a, b)) }
    }
  }

  members = List<Size>.filled_by(rects.size, index => index)
  order = from_left(rects, members)
  for at, a in order {
    for b in later_overlaps(rects, order, at, depth) { found.push((min(a, b), max(a, b))) }
  }

  expect found.sorted() == expected
}

test "rectangles that only meet don't overlap" {
  expect not Rect(0, 0, 5, 5).overlaps(Rect(5, 0, 5, 5))
  expect Rect(0, 0, 5, 5).overlaps(Rect(4, 4, 5, 5))
}
