import ./layout_file { Entry }
import ./samples { button, frame, picture, screen }

// The partner of each ultrawide element, with both counted from 1 in the order they're written.
fn partners(ordinary: List<Entry>, wide: List<Entry>) -> List<Size?> {
  copy pair(screen(1920, 1080, ordinary), screen(2560, 1080, wide), scale.same_size)[1..]
}

fn slots(lefts: [Int]) -> List<Entry> { lefts.map(left => picture("slot", [left, 1000, 60, 60])) }

test "a name outweighs artwork, size and place" {
  expect partners(
    [Entry { ..picture("on", [0, 0, 9, 9]), name: "lamp" }, frame("door", [50, 0, 90, 90])],
    [frame("door", [0, 0, 9, 9]), Entry { ..picture("off", [50, 0, 90, 90]), name: "lamp" }],
  ) == [2, 1]
}

test "different names are never paired, but a missing name is no obstacle" {
  gem = picture("gem", [0, 0, 9, 9])
  expect partners([Entry { ..gem, name: "a" }], [Entry { ..gem, name: "b" }]) == [none]
  expect partners([Entry { ..gem, name: "a" }], [gem]) == [1]
}

test "unnamed elements are told apart by artwork, and then by size" {
  expect partners(
    [picture("a", [0, 0, 9, 9]), picture("b", [20, 0, 9, 9]), picture("b", [40, 0, 30, 9])],
    [picture("b", [0, 0, 30, 9]), picture("b", [40, 0, 9, 9]), picture("a", [60, 0, 9, 9])],
  ) == [3, 2, 1]
}

test "an element that stretched to another's width isn't taken for it" {
  expect partners(
    [frame("", [0, 0, 300, 20]), frame("", [0, 50, 400, 20])],
    [frame("", [0, 0, 400, 20]), frame("", [0, 50, 533, 20])],
  ) == [1, 2]
}

test "blank frames are told apart by what's in them" {
  sword = frame("", [0, 0, 50, 50], [picture("sword", [0, 0, 9, 9])])
  shield = frame("", [0, 0, 50, 50], [picture("shield", [0, 0, 9, 9])])
  expect partners([sword, shield], [shield, sword]) == [3, 4, 1, 2]
}

test "blank frames of quite different heights aren't paired" {
  expect partners([frame("", [0, 0, 50, 50])], [frame("", [0, 0, 50, 101])]) == [none]
}

test "a hairline is paired, however it was rounded" {
  expect partners([frame("", [0, 0, 50, 1])], [frame("", [0, 0, 50, each(0, 3)])]) == [1]
}

test "the same artwork under another parent isn't paired" {
  gem = picture("gem", [0, 0, 9, 9])
  expect partners(
    [frame("bag", [0, 0, 50, 50], [gem]), frame("shop", [0, 0, 50, 50])],
    [frame("bag", [0, 0, 50, 50]), frame("shop", [0, 0, 50, 50], [gem])],
  ) == [1, 3, none]
}

test "a row that shifts by whole places keeps its order, however it's listed" {
  expect partners(slots([640, 960, 1280]), slots([1600, 960, 1280])) == [3, 1, 2]
}

test "a look-alike that strays past the others doesn't displace them" {
  expect partners(slots([100, 200, 300]), slots([777, 200, 300])) == [1, 2, 3]
}

test "look-alikes that rounding has put in another order keep their own sizes" {
  expect partners(
    [picture("dot", [0, 1, 9, 5]), picture("dot", [0, 0, 9, 3])],
    [picture("dot", [0, 0, 9, 6]), picture("dot", [0, 1, 9, 2])],
  ) == [1, 2]
}

test "a missing or an extra look-alike doesn't displace the others" {
  expect partners(slots([800, 870, 940, 1010]), slots([1120, 1330])) == [1, 4]
  expect partners(slots([800, 870]), slots([1050, 1120, 1190])) == [none, 1, 2]
}

test "a click area is paired through its button" {
  clickable = button("ok", [0, 0, 9, 9], [0, 0, 9, 9])
  expect partners([clickable], [clickable]) == [1, 2]
  expect partners([frame("ok", [0, 0, 9, 9])], [clickable]) == [1, none]
}
