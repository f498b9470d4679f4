fn problem_with(entry: Str) -> Text {
  _ = parse(`{"width": 16, "height": 9, "elements": [` + entry + "]}") catch e {
    return "{e.path}: {e.reason}"
  }

  "accepted"
}

test "a mistake in a file is named and located" {
  expect problem_with(`{"rect": [0, 0, -1, 5]}`)
    == "elements[0].rect: has a negative width or height"
  expect problem_with(`{"children": [{"rect": [0, 0, 1, 1], "click": [1e7, 0, 1, 5]}]}`)
    == "elements[0].children[0].click: has a number beyond 1,000,000 pixels"
  expect problem_with(`{"rect": ["NaN", 0, 1, 5]}`)
    == "elements[0].rect: has a number beyond 1,000,000 pixels"
  expect problem_with(`{"rcet": [0, 0, 1, 5]}`) == "elements[0]: needs a rect or children"
  expect problem_with(`{"rect": [0, 0, 1]}`).starts_with("elements[0].rect")
  expect parse(`{"width": 16, "height": 0, "elements": []}`) fails json.Error { path: "height", .. }
}

test "fields that the game added are allowed" {
  expect problem_with(`{"rect": [0, 0, 1, 5], "layer": 3}`) == "accepted"
}

test "each edge is rounded to the nearest pixel" {
  expect rounded([0.4, -2.5, 10.4, 5.0]) == Rect(0, -2, 11, 5)
}

test "a hairline isn't rounded away, and what's empty stays so" {
  expect rounded([5.0, 5.4, 0.4, 0.0]) == Rect(5, 5, 1, 0)
}
