// In `label`, a bar stands for a slash that's in artwork.
fn is_match(element: Str, label: Str) -> Bool {
  steps = label.split('/').map(step => step.replace("|", "/"))
  Pattern(element).matches(steps.join("/"), steps)
}

fn refusal(source: Str) -> Text {
  _ = parse(source) catch e { return "{e.path}: {e.reason}" }
  "accepted"
}

test "a choice has an element, and any of the other fields" {
  expect parse("[]") == []
  expect parse(
    `[{"element": "*", "across": "natural"}, {"element": "a", "down": "top", "ignore": false}]`
  )
    == [
      Choice { element: "*", across: :natural },
      Choice { element: "a", down: :top, ignore: false },
    ]
}

test "a choice with a wrong, missing or unknown field is refused, and the field is named" {
  (fields, message) = each(
    (`"element": "a", "across": "top"`, "[0].across: must be left, center, right or natural"),
    (`"element": "a", "down": "left"`, "[0].down: must be top, middle, bottom or natural"),
    (`"element": "a", "ignore": 1`, "[0].ignore: must be true or false"),
    (`"element": "a", "ignore": true, "down": null`, "[0].down: is null"),
    (`"element": "a", "ignore": true, "ignore": false`, "[0].ignore: appears twice"),
    (`"element": "a", "ignore": true, "note": ""`, "[0].note: "),
    (`"element": 1, "ignore": true`, "[0].element: must be a string"),
    (`"ignore": true`, "[0].element: is needed"),
    (`"element": "a"`, "[0]: needs across, down or ignore"),
  )

  expect refusal("[\{{fields}}]").starts_with(message)
}

test "a file of choices that isn't a list of objects is refused" {
  expect parse(each("", "[", "null", `{}`, "[null]", `[["a", "left"]]`)) fails json.Error { .. }
}

test "a pattern is held against the whole label, and a star stops at a slash" {
  expect is_match("m*p", each("map", "mp", "m*p", "mapp", "mép"))
  expect not is_match("m*p", each("maps", "amap", "Map", "m/p", "map/p"))
  expect is_match("health/*(fill.png)", "health/#0(fill.png)")
  expect not is_match("health/*", each("health", "health/bar/fill"))
}

test "a star covers a slash in artwork, which a slash only matches from inside parentheses" {
  expect is_match(each("*", "*(ui/*)", "*(*/ring.png)", "*ring*"), "#1(ui|ring.png)")
  expect not is_match(each("*/*", "*ui/*", "*/ring.png)", "*(ui/*/*)"), "#1(ui|ring.png)")
  expect is_match(each("*/*", "*(ui/*)/*", "*/*(ui/*)"), "#1(ui|ring.png)/#0(ui|arrow.png)")
  expect not is_match(each("*", "*(ui/*)"), "#1(ui|ring.png)/#0(ui|arrow.png)")
  expect is_match("*(ui (old)/*)", "#1(ui (old)|ring.png)")
}

test "a slash in parentheses still matches one in a name, and a whole label always matches" {
  expect is_match("sound (on/*)/*(ui/*)", "sound (on/off)/#0(ui|tick.png)")
  expect is_match("#0(a)/b.png)", "#0(a)|b.png)")
}

test "nothing but a star is special in a pattern" {
  expect is_match(`a?[b]\`, `a?[b]\`) and is_match(`\*`, `\a`)
  expect not is_match("a?", "ab") and not is_match("[a]", "a") and not is_match(`\a`, "a")
}

// Tries every run that each star could stand for. `depth` is how many parentheses are open.
fn matches_slowly(pattern: [u8], label: [u8], depth: Int = 0) -> Bool {
  first = pattern.first() else return label.is_empty()
  if first != '*' {
    is_same = label.first() == first or (first == '/' and depth > 0 and label.first() == '|')
    deeper = if first == '(' { depth + 1 } else if first == ')' { max(depth - 1, 0) } else { depth }
    return is_same and matches_slowly(pattern[1..], label[1..], deeper)
  }

  matches_slowly(pattern[1..], label, depth)
    or (label.first() is some(next) and next != '/' and matches_slowly(pattern, label[1..], depth))
}

const letters = ["*", "a", "/", "(", "|", ")", "é", "?", "\\"]

type Letter = Int where 0 <= it <= 8
type Word = List<Letter> where it.size <= 7

test "a pattern matches just what a slow search finds" (first: Word, second: Word) {
  written = first.map(at => letters[at]).join("")
  pattern = written.replace("|", "/")
  other = second.map(at => letters[at]).join("")
  label = each(other, written.replace("*", other), written.replace("*", "a"))
  is_whole = pattern == label.replace("|", "/")
  expect is_match(pattern, label) == (is_whole or matches_slowly(pattern, label))
}
