import ./samples { button, frame, hidden, picture, screen }

test "an element is labeled by its name, or else by its position and artwork" {
  slots = [frame("", [0, 0, 9, 9]), picture("slot.png", [9, 0, 9, 9])]
  layout = screen(160, 90, [
    frame("bar", [0, 0, 50, 9], slots),
    button("ok\n", [0, 20, 9, 9], [0, 20, 9, 9]),
  ])
  expect [1, 2, 3, 5].map(index => layout.label(index))
    == ["bar", "bar/#0", "bar/#1(slot.png)", "ok\u{FFFD}/(click area)"]
}

test "a label's steps are split at a slash in a name, and not at one in artwork" {
  layout = screen(160, 90, [frame("on/off", [0, 0, 50, 9], [picture("ui/a\n", [9, 0, 9, 9])])])
  expect layout.label_steps(2) == ["on", "off", "#0(ui/a\u{FFFD})"]
}

test "hiding an element hides all that's in it" {
  menu = hidden(frame("menu", [0, 0, 50, 50], [frame("item", [0, 0, 9, 9])]))
  layout = screen(160, 90, [menu, frame("map", [0, 0, 9, 9])])
  expect layout.elements.map(element => element.is_shown) == [true, false, false, true]
}

test "an element with no rectangle shares its parent's" {
  layout = screen(160, 90, [Entry { children: [frame("map", [0, 0, 9, 9])] }])
  expect layout.elements[1].form == :wrapper and layout.elements[1].rect == layout.screen()
}
