// The anchor of something 100 pixels wide at 300, in a parent that was 1000 wide.
fn anchor_at(start: Int, size: Int, room: Int = 1400) -> Anchor {
  home = Span { start: 300, size: 100 }
  Sighting { home, home_room: 1000, span: Span { start, size }, room, tolerance: 2 }.anchor()
}

test "an element sticks to an edge or stays centered, give or take rounding" {
  error = each(-2..3)
  expect anchor_at(300 + error, 100) == :start
  expect anchor_at(500 + error, 100 - error) == :center
  expect anchor_at(700 + error, 100) == :end
}

test "an element stretches by keeping its margins, in proportion, or by a share of the growth" {
  expect anchor_at(300, 500) == :stretch
  expect anchor_at(420, 140) == :stretch
  expect anchor_at(300, 300) == :stretch
  expect anchor_at(300, 50, room: 950) == :stretch
}

test "an element slides by its start, its center or its end" {
  expect anchor_at(each(420, 440, 460), 100) == :slide
}

test "scaling by 1.4 turns 2 pixels of rounding into 4" {
  expect anchor_at(each(416, 464), 100) == :slide
}

test "in a parent that has grown from a hairline, any stretch may be in proportion" {
  (home, span) = (Span { start: 0, size: 1 }, Span { start: 360, size: 738 })
  expect Sighting { home, home_room: 1, span, room: 360, tolerance: 2 }.anchor() == :stretch
}

test "an element that fits no anchor, and neither slides nor stretches, is adrift" {
  expect anchor_at(each(303, 415, 465, 900), 100) == :adrift
  expect anchor_at(300, each(50, 503)) == :adrift
}

test "in a parent that kept its size, the anchor is a guess and any change is adrift" {
  expect anchor_at(300, 100, room: 1000) == :center
  expect anchor_at(310, 100, room: 1000) == :adrift
  expect anchor_at(300, 110, room: 1000) == :adrift
}

test "the natural anchor goes by thirds" {
  expect [0, 24, 25, 55, 56].map(start => natural_anchor(Span { start, size: 10 }, 90))
    == [:start, :start, :center, :center, :end]
}
