// These tests run the command, and are about stretching, click areas and the screen's edge.
import server/scenarios { CommandResult }
import ../main { run_on, with_tool }

test "a frame that stretched its icons is corrected, and they follow it" with scenarios {
  with_tool(() => {
    ordinary = `
      {"width": 1920, "height": 1080, "elements": [
        {"name": "bag", "rect": [30, 30, 300, 60], "children": [
          {"name": "gem", "art": "gem.png", "rect": [30, 30, 60, 60]},
          {"name": "key", "art": "key.png", "rect": [270, 30, 60, 60]}]}]}
      `
    wide = `
      {"width": 2560, "height": 1080, "elements": [
        {"name": "bag", "rect": [40, 30, 400, 60], "children": [
          {"name": "gem", "art": "gem.png", "rect": [40, 30, 80, 60]},
          {"name": "key", "art": "key.png", "rect": [360, 30, 80, 60]}]}]}
      `
    expected = """
      1920x1080 -> 2560x1080, interface at 100%, 3 elements paired

      Anchors
        bag      stretch  (top)
        bag/gem  stretch  (middle)
        bag/key  stretch  (middle)

      Faults
        distorted icon  bag/gem  is 80x60, should be 60x60
        distorted icon  bag/key  is 80x60, should be 60x60
        wrong size      bag      has the anchor stretch, should have left

      Corrections
        bag  x -10, width -100  to 300x60 at 30,30

      3 faults, 1 correction, 0 left to fix by hand

      """
    expect run_on(ordinary, wide) == CommandResult { stdout: expected }
  })
}

test "stretching over a neighbor is corrected, unless the two overlapped already" with scenarios {
  with_tool(() => {
    ordinary = `
      {"width": 1920, "height": 1080, "elements": [
        {"name": "chat", "rect": [0, 0, 480, 300]},
        {"name": "mail", "art": "mail.png", "rect": [540, 0, 60, 60]},
        {"name": "log", "rect": [0, 750, 570, 300]},
        {"name": "tab", "art": "tab.png", "rect": [540, 750, 60, 60]}]}
      `
    wide = `
      {"width": 2560, "height": 1080, "elements": [
        {"name": "chat", "rect": [0, 0, 640, 300]},
        {"name": "mail", "art": "mail.png", "rect": [540, 0, 60, 60]},
        {"name": "log", "rect": [0, 750, 760, 300]},
        {"name": "tab", "art": "tab.png", "rect": [540, 750, 60, 60]}]}
      `
    expected = """
      1920x1080 -> 2560x1080, interface at 100%, 4 elements paired

      Anchors
        chat  stretch  (top)
        mail  left     (top)
        log   stretch  (bottom)
        tab   left     (bottom)

      Faults
        new overlap  chat  overlaps mail
        wrong size   chat  has the anchor stretch, should have left

      Corrections
        chat  width -160  to 480x300 at 0,0

      2 faults, 1 correction, 0 left to fix by hand

      """
    expect run_on(ordinary, wide) == CommandResult { stdout: expected }
  })
}

test "a click area that stayed behind is brought back to its button" with scenarios {
  with_tool(() => {
    ordinary = `
      {"width": 1920, "height": 1080, "elements": [
        {"name": "map", "art": "ring.png", "rect": [1650, 30, 240, 240]},
        {"name": "menu", "art": "gear.png", "rect": [1830, 990, 60, 60], "click": [1824, 984, 72, 72]}]}
      `
    wide = `
      {"width": 3440, "height": 1440, "elements": [
        {"name": "map", "art": "ring.png", "rect": [3080, 40, 320, 320]},
        {"name": "menu", "art": "gear.png", "rect": [3320, 1320, 80, 80], "click": [2432, 1312, 96, 96]}]}
      `
    expected = """
      1920x1080 -> 3440x1440, interface at 133%, 2 elements paired

      Anchors
        map   right  (top)
        menu  right  (bottom)

      Faults
        separated click area  menu  is 80x80 at 3320,1320, but takes clicks in 96x96 at 2432,1312

      Corrections
        menu/(click area)  x +880  to 96x96 at 3312,1312

      1 fault, 1 correction, 0 left to fix by hand

      """
    expect run_on(ordinary, wide) == CommandResult { stdout: expected }
  })
}

test "a drawer that came into view stops at the edge, and a hidden one doesn't" with scenarios {
  with_tool(() => {
    ordinary = `
      {"width": 1920, "height": 1080, "elements": [
        {"name": "drawer", "rect": [1920, 0, 300, 900]},
        {"name": "spare", "rect": [1920, 950, 300, 100], "visible": false}]}
      `
    wide = `
      {"width": 2560, "height": 1080, "elements": [
        {"name": "drawer", "rect": [1920, 0, 300, 900]},
        {"name": "spare", "rect": [1920, 950, 300, 100], "visible": false}]}
      `
    expected = """
      1920x1080 -> 2560x1080, interface at 100%, 2 elements paired

      Anchors
        drawer  left  (middle)
        spare   left  (bottom)

      Faults
        stray  drawer  has the anchor left, should have right
        stray  spare   has the anchor left, should have right

      Corrections
        drawer  x +340  to 300x900 at 2260,0
        spare   x +640  to 300x100 at 2560,950

      Left after the corrections
        held back  drawer  a full correction would push something off the screen

      2 faults, 2 corrections, 1 left to fix by hand

      """
    expect run_on(ordinary, wide) == CommandResult { stdout: expected }
  })
}
