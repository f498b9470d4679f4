fn span(start: Int, size: Int) -> Span { Span { start, size } }

// Places the parts on a screen of 100 pixels. They're numbered from 1.
fn placed_on_screen(parts: List<Part>) -> List<Placed> {
  copy place([Part { parent: 0, span: span(0, 100), is_visible: true }] + parts)[1..]
}

fn stray(from: Span, to: Span, parent: Size = 0) -> Part {
  Part { parent, span: from, is_visible: true, goal: to }
}

fn follower(parent: Size, at: Span) -> Part { Part { parent, span: at, is_visible: true } }

test "a child moves with its parent, and needs no correction" {
  expect placed_on_screen([stray(span(10, 20), span(70, 20)), follower(1, span(15, 5))]) == [
    Placed { span: span(70, 20), correction: Correction { shift: 60 } },
    Placed { span: span(75, 5) },
  ]
}

test "an anchored child shrinks with its parent" {
  child = Part { ..follower(1, span(20, 10)), home: span(5, 5) }
  expect placed_on_screen([stray(span(10, 40), span(10, 20)), child]) == [
    Placed { span: span(10, 20), correction: Correction { growth: -20 } },
    Placed { span: span(15, 5) },
  ]
}

test "a parent stops short rather than carry a visible child off the screen" {
  parent = stray(span(10, 20), span(80, 20))
  tag = follower(1, span(30, 5))
  expect placed_on_screen([parent, tag]) == [
    Placed { span: span(75, 20), correction: Correction { shift: 65 }, is_held_back: true },
    Placed { span: span(95, 5) },
  ]
  expect placed_on_screen([parent, Part { ..tag, is_visible: false }])[0].span == span(80, 20)
}

test "a child that has its own correction doesn't hold its parent back" {
  child = stray(span(90, 5), span(10, 5), parent: 1)
  expect placed_on_screen([stray(span(10, 20), span(80, 20)), child]) == [
    Placed { span: span(80, 20), correction: Correction { shift: 70 } },
    Placed { span: span(90, 5), correction: Correction { shift: -70 } },
  ]
}

test "something that hangs over an edge may go on doing so, but no further" {
  expect placed_on_screen([stray(span(-5, 20), span(-3, 20))])[0].span == span(-3, 20)
  expect placed_on_screen([stray(span(-5, 20), span(-9, 20))])[0].span == span(-5, 20)
  expect placed_on_screen([stray(span(-5, 20), span(-5, 3))])[0].span == span(-2, 3)
}

test "something that would fit nowhere is left as it was" {
  expect placed_on_screen([stray(span(10, 20), span(0, each(0, 101)))])
    == [Placed { span: span(10, 20), is_held_back: true }]
}
