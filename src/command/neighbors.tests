// These tests run the command, and are about dialogs, rows and other neighbors with no frame.
import server/scenarios { CommandResult }
import ../main { dialog_capture, run_on, with_tool }

test "a dialog with no frame that stayed behind is centered whole" with scenarios {
  with_tool(() => {
    expected = """
      1920x1080 -> 2560x1080, interface at 100%, 3 elements paired

      Anchors
        title  left  (top)
        yes    left  (middle)
        no     left  (middle)

      Faults
        stray  title  has the anchor left, should have center
        stray  yes    has the anchor left, should have center
        stray  no     has the anchor left, should have center

      Corrections
        title  x +320  to 400x60 at 1080,300
        yes    x +320  to 160x60 at 1020,600
        no     x +320  to 160x60 at 1380,600

      3 faults, 3 corrections, 0 left to fix by hand

      """
    expect run_on(dialog_capture, dialog_capture.replace("1920", "2560"))
      == CommandResult { stdout: expected }
  })
}

test "a dialog leaves behind what's in an outer third, or kept to the other edge" with scenarios {
  with_tool(() => {
    ordinary = `
      {"width": 1920, "height": 1080, "elements": [
        {"name": "title", "art": "t.png", "rect": [760, 300, 400, 60]},
        {"name": "yes", "art": "b.png", "rect": [700, 600, 160, 60]},
        {"name": "no", "art": "b.png", "rect": [1060, 600, 160, 60]},
        {"name": "map", "art": "m.png", "rect": [1650, 30, 240, 240]},
        {"name": "tip", "art": "i.png", "rect": [660, 900, 120, 60]}]}
      `
    wide = `
      {"width": 2560, "height": 1080, "elements": [
        {"name": "title", "art": "t.png", "rect": [1400, 300, 400, 60]},
        {"name": "yes", "art": "b.png", "rect": [1340, 600, 160, 60]},
        {"name": "no", "art": "b.png", "rect": [1700, 600, 160, 60]},
        {"name": "map", "art": "m.png", "rect": [2290, 30, 240, 240]},
        {"name": "tip", "art": "i.png", "rect": [660, 900, 120, 60]}]}
      `
    expected = """
      1920x1080 -> 2560x1080, interface at 100%, 5 elements paired

      Anchors
        title  right  (top)
        yes    right  (middle)
        no     right  (middle)
        map    right  (top)
        tip    left   (bottom)

      Faults
        stray  title  has the anchor right, should have center
        stray  yes    has the anchor right, should have center
        stray  no     has the anchor right, should have center

      Corrections
        title  x -320  to 400x60 at 1080,300
        yes    x -320  to 160x60 at 1020,600
        no     x -320  to 160x60 at 1380,600

      3 faults, 3 corrections, 0 left to fix by hand

      """
    expect run_on(ordinary, wide) == CommandResult { stdout: expected }
  })
}

test "the middle third may keep to an edge if nothing centered has stuck to it" with scenarios {
  with_tool(() => {
    ordinary = `
      {"width": 1920, "height": 1080, "elements": [
        {"name": "title", "art": "t.png", "rect": [760, 300, 400, 60]},
        {"name": "tip", "art": "i.png", "rect": [660, 900, 120, 60]}]}
      `
    expected = """
      1920x1080 -> 2560x1080, interface at 100%, 2 elements paired

      Anchors
        title  center  (top)
        tip    left    (bottom)

      0 faults, 0 corrections, 0 left to fix by hand

      """
    expect run_on(ordinary, ordinary.replace("1920", "2560").replace("760", "1080"))
      == CommandResult { stdout: expected }
  })
}

test "hiding one slot of a healthy row doesn't tear the next one off" with scenarios {
  with_tool(() => {
    ordinary = `
      {"width": 1920, "height": 1080, "elements": [
        {"name": "s0", "art": "slot.png", "rect": [0, 1000, 260, 60]},
        {"name": "s1", "art": "slot.png", "rect": [270, 1000, 260, 60]},
        {"name": "s2", "art": "slot.png", "rect": [540, 1000, 260, 60]},
        {"name": "s3", "art": "slot.png", "rect": [810, 1000, 260, 60]},
        {"name": "s4", "art": "slot.png", "rect": [1080, 1000, 260, 60], "visible": false},
        {"name": "s5", "art": "slot.png", "rect": [1350, 1000, 260, 60]}]}
      `
    wide = ordinary.replace("1920", "2560")
    expected = """
      1920x1080 -> 2560x1080, interface at 100%, 6 elements paired

      Anchors
        s0  left  (bottom)
        s1  left  (bottom)
        s2  left  (bottom)
        s3  left  (bottom)
        s4  left  (bottom)
        s5  left  (bottom)

      0 faults, 0 corrections, 0 left to fix by hand

      """
    expect run_on(ordinary, wide) == CommandResult { stdout: expected }
  })
}

test "a centered row that stayed behind is centered whole, though its ends are hidden"
    with scenarios {
  with_tool(() => {
    ordinary = `
      {"width": 1920, "height": 1080, "elements": [
        {"name": "s0", "art": "slot.png", "rect": [420, 1000, 200, 60], "visible": false},
        {"name": "s1", "art": "slot.png", "rect": [640, 1000, 200, 60]},
        {"name": "s2", "art": "slot.png", "rect": [860, 1000, 200, 60]},
        {"name": "s3", "art": "slot.png", "rect": [1080, 1000, 200, 60]},
        {"name": "s4", "art": "slot.png", "rect": [1300, 1000, 200, 60], "visible": false}]}
      `
    wide = ordinary.replace("1920", "2560")
    expected = """
      1920x1080 -> 2560x1080, interface at 100%, 5 elements paired

      Anchors
        s0  left  (bottom)
        s1  left  (bottom)
        s2  left  (bottom)
        s3  left  (bottom)
        s4  left  (bottom)

      Faults
        stray  s0  has the anchor left, should have center
        stray  s1  has the anchor left, should have center
        stray  s2  has the anchor left, should have center
        stray  s3  has the anchor left, should have center
        stray  s4  has the anchor left, should have center

      Corrections
        s0  x +320  to 200x60 at 740,1000
        s1  x +320  to 200x60 at 960,1000
        s2  x +320  to 200x60 at 1180,1000
        s3  x +320  to 200x60 at 1400,1000
        s4  x +320  to 200x60 at 1620,1000

      5 faults, 5 corrections, 0 left to fix by hand

      """
    expect run_on(ordinary, wide) == CommandResult { stdout: expected }
  })
}

test "a stray that runs into the hotbar doesn't have the hotbar taken off center" with scenarios {
  with_tool(() => {
    ordinary = `
      {"width": 1920, "height": 1080, "elements": [
        {"name": "chat", "rect": [10, 960, 700, 110]},
        {"name": "hotbar", "art": "h.png", "rect": [740, 990, 440, 80]},
        {"name": "quest", "art": "q.png", "rect": [1230, 990, 60, 80]}]}
      `
    wide = `
      {"width": 2560, "height": 1080, "elements": [
        {"name": "chat", "rect": [10, 960, 700, 110]},
        {"name": "hotbar", "art": "h.png", "rect": [1060, 990, 440, 80]},
        {"name": "quest", "art": "q.png", "rect": [1230, 990, 60, 80]}]}
      `
    expected = """
      1920x1080 -> 2560x1080, interface at 100%, 3 elements paired

      Anchors
        chat    left    (bottom)
        hotbar  center  (bottom)
        quest   left    (bottom)

      Faults
        new overlap  hotbar  overlaps quest
        stray        quest   has the anchor left, should have center

      Corrections
        quest  x +320  to 60x80 at 1550,990

      2 faults, 1 correction, 0 left to fix by hand

      """
    expect run_on(ordinary, wide) == CommandResult { stdout: expected }
  })
}

test "a stray that runs into the hotbar doesn't have the chat box taken out of its corner"
    with scenarios {
  with_tool(() => {
    ordinary = `
      {"width": 1920, "height": 1080, "elements": [
        {"name": "chat", "rect": [10, 960, 700, 110]},
        {"name": "hotbar", "art": "h.png", "rect": [740, 990, 440, 80]},
        {"name": "quest", "art": "q.png", "rect": [1200, 990, 100, 80]}]}
      `
    wide = `
      {"width": 2560, "height": 1080, "elements": [
        {"name": "chat", "rect": [10, 960, 700, 110]},
        {"name": "hotbar", "art": "h.png", "rect": [1060, 990, 440, 80]},
        {"name": "quest", "art": "q.png", "rect": [1200, 990, 100, 80]}]}
      `
    expected = """
      1920x1080 -> 2560x1080, interface at 100%, 3 elements paired

      Anchors
        chat    left    (bottom)
        hotbar  center  (bottom)
        quest   left    (bottom)

      Faults
        new overlap  hotbar  overlaps quest
        stray        quest   has the anchor left, should have center

      Corrections
        quest  x +320  to 100x80 at 1520,990

      2 faults, 1 correction, 0 left to fix by hand

      """
    expect run_on(ordinary, wide) == CommandResult { stdout: expected }
  })
}
