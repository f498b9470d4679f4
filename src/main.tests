// The real main on a simulated machine. The tests in command/ use these helpers too, and have a
// file for each subject.
import server/scenarios { CommandResult, run_command, start_command, write_file }

pub const ordinary_capture = `
  {"width": 1920, "height": 1080, "elements": [
    {"name": "map", "rect": [1700, 20, 200, 200], "children": [
      {"art": "arrow.png", "rect": [1790, 110, 20, 20]}]}]}
  `

// The map hasn't moved, so it's no longer at the right edge.
pub const wide_capture = ordinary_capture.replace("1920", "2560")

// A dialog with no frame, on a 1920x1080 screen.
pub const dialog_capture = `
  {"width": 1920, "height": 1080, "elements": [
    {"name": "title", "art": "t.png", "rect": [760, 300, 400, 60]},
    {"name": "yes", "art": "b.png", "rect": [700, 600, 160, 60]},
    {"name": "no", "art": "b.png", "rect": [1060, 600, 160, 60]}]}
  `

pub fn with_tool(scene: fn()) {
  files = [("a.json", ordinary_capture), ("b.json", wide_capture[..])]
  scenarios.run(main, autostart: false, files: files.map(x => (x.0, x.1.bytes)), scene)
}

pub fn refusal(message: Str) -> CommandResult {
  CommandResult { exit_code: 2, stderr: "ultrawide: {message}\n" }
}

// Runs the command on these two captures.
pub fn run_on(ordinary: Str, wide: Str, options: Str = "") -> CommandResult {
  write_file("c.json", ordinary)
  write_file("d.json", wide)
  run_command("c.json d.json {options}")
}

// Runs the command on these two captures, with these choices.
pub fn run_choosing(ordinary: Str, wide: Str, chosen: Str, options: Str = "") -> CommandResult {
  write_file("choices.json", chosen)
  run_on(ordinary, wide, "--choices choices.json {options}")
}

test "two captures give a report" with scenarios {
  with_tool(() => {
    expected = """
      1920x1080 -> 2560x1080, interface at 100%, 2 elements paired

      Anchors
        map                left      (top)
        map/#0(arrow.png)  (center)  (middle)

      Faults
        stray  map  has the anchor left, should have right

      Corrections
        map  x +640  to 200x200 at 2340,20

      1 fault, 1 correction, 0 left to fix by hand

      """
    expect run_command("a.json b.json") == CommandResult { stdout: expected }
  })
}

test "input that can't be used is refused, with the reason" with scenarios {
  with_tool(() => {
    expect run_command("a.json x") == refusal(`"x": no such file or folder`)
    expect run_command("b.json a.json")
      == refusal("the second screen is the narrower one; give the ordinary capture first")
    write_file("c.json", wide_capture.replace("200, 200", "200, -200"))
    expect run_command("a.json c.json")
      == refusal("c.json: elements[0].rect: has a negative width or height")
    expect run_command("a.json").exit_code == 2
  })
}

test "a reader that goes away ends the tool with 141" with scenarios {
  with_tool(() => {
    process = start_command("a.json b.json")
    process.close_output()
    expect process.wait_for_exit(1m) == 141
  })
}

test "a root with four zeros in both captures is a wrapper" with scenarios {
  with_tool(() => {
    ordinary = `
      {"width": 1920, "height": 1080, "elements": [
        {"name": "root", "rect": [0, 0, 0, 0], "children": [
          {"name": "map", "art": "ring.png", "rect": [1650, 30, 240, 240]},
          {"name": "cross", "art": "x.png", "rect": [936, 516, 48, 48]},
          {"name": "ammo", "art": "ammo.png", "rect": [1740, 990, 150, 60]}]}]}
      `
    wide = `
      {"width": 2560, "height": 1080, "elements": [
        {"name": "root", "rect": [0, 0, 0, 0], "children": [
          {"name": "map", "art": "ring.png", "rect": [2290, 30, 240, 240]},
          {"name": "cross", "art": "x.png", "rect": [1256, 516, 48, 48]},
          {"name": "ammo", "art": "ammo.png", "rect": [1740, 990, 150, 60]}]}]}
      `
    expected = """
      1920x1080 -> 2560x1080, interface at 100%, 4 elements paired

      Anchors
        root        stretch  (middle)
        root/map    right    (top)
        root/cross  center   (middle)
        root/ammo   left     (bottom)

      Faults
        stray  root/ammo  has the anchor left, should have right

      Corrections
        root/ammo  x +640  to 150x60 at 2380,990

      1 fault, 1 correction, 0 left to fix by hand

      """
    expect run_on(ordinary, wide) == CommandResult { stdout: expected }
  })
}

test "any other parent with no size is a point that its children follow" with scenarios {
  with_tool(() => {
    ordinary = `
      {"width": 1920, "height": 1080, "elements": [
        {"name": "pivot", "rect": [1800, 100, 0, 0], "children": [
          {"name": "icon", "art": "i.png", "rect": [1710, 100, 60, 60]}]}]}
      `
    wide = ordinary.replace("1920", "2560")
    expected = """
      1920x1080 -> 2560x1080, interface at 100%, 2 elements paired

      Anchors
        pivot       left    (top)
        pivot/icon  (left)  (bottom)

      Faults
        stray  pivot  has the anchor left, should have right

      Corrections
        pivot  x +640  to 0x0 at 2440,100

      1 fault, 1 correction, 0 left to fix by hand

      """
    expect run_on(ordinary, wide) == CommandResult { stdout: expected }
  })
}

test "a zoomed backdrop is left alone, in a parent that's zoomed with it or a centered frame"
    with scenarios {
  with_tool(() => {
    ordinary = `
      {"width": 1920, "height": 1080, "elements": [
        {"name": "scene", "rect": [0, 0, 1920, 1080], "children": [
          {"name": "sky", "art": "sky.png", "rect": [0, 0, 1920, 1080]}]},
        {"name": "frame", "rect": [0, 0, 1920, 1080], "children": [
          {"name": "hills", "art": "hills.png", "rect": [0, 0, 1920, 1080]}]}]}
      `
    wide = `
      {"width": 2560, "height": 1080, "elements": [
        {"name": "scene", "rect": [0, -180, 2560, 1440], "children": [
          {"name": "sky", "art": "sky.png", "rect": [0, -180, 2560, 1440]}]},
        {"name": "frame", "rect": [320, 0, 1920, 1080], "children": [
          {"name": "hills", "art": "hills.png", "rect": [0, -180, 2560, 1440]}]}]}
      `
    expected = """
      1920x1080 -> 2560x1080, interface at 100%, 4 elements paired

      Anchors
        scene        stretch  adrift
        scene/sky    stretch  stretch
        frame        center   (middle)
        frame/hills  adrift   adrift

      0 faults, 0 corrections, 0 left to fix by hand

      """
    expect run_on(ordinary, wide) == CommandResult { stdout: expected }
  })
}

test "a frame that stretched its icons is corrected, and they follow it" with scenarios {
  with_tool(() => {
    ordinary = `
      {"width": 1920, "height": 1080, "elements": [
        {"name": "bag", "rect": [30, 30, 300, 60], "children": [
          {"name": "gem", "art": "gem.png", "rect": [30, 30, 60, 60]},
          {"name": "key", "art": "key.png", "rect": [270, 30, 60, 60]}]}]}
      `
    wide = `
      {"width": 2560, "height": 1080, "elements": [
        {"name": "bag", "rect": [40, 30, 400, 60], "children": [
          {"name": "gem", "art": "gem.png", "rect": [40, 30, 80, 60]},
          {"name": "key", "art": "key.png", "rect": [360, 30, 80, 60]}]}]}
      `
    expected = """
      1920x1080 -> 2560x1080, interface at 100%, 3 elements paired

      Anchors
        bag      stretch  (top)
        bag/gem  stretch  (middle)
        bag/key  stretch  (middle)

      Faults
        distorted icon  bag/gem  is 80x60, should be 60x60
        distorted icon  bag/key  is 80x60, should be 60x60
        wrong size      bag      has the anchor stretch, should have left

      Corrections
        bag  x -10, width -100  to 300x60 at 30,30

      3 faults, 1 correction, 0 left to fix by hand

      """
    expect run_on(ordinary, wide) == CommandResult { stdout: expected }
  })
}

test "a click area that stayed behind is brought back to its button" with scenarios {
  with_tool(() => {
    ordinary = `
      {"width": 1920, "height": 1080, "elements": [
        {"name": "map", "art": "ring.png", "rect": [1650, 30, 240, 240]},
        {"name": "menu", "art": "gear.png", "rect": [1830, 990, 60, 60], "click": [1824, 984, 72, 72]}]}
      `
    wide = `
      {"width": 3440, "height": 1440, "elements": [
        {"name": "map", "art": "ring.png", "rect": [3080, 40, 320, 320]},
        {"name": "menu", "art": "gear.png", "rect": [3320, 1320, 80, 80], "click": [2432, 1312, 96, 96]}]}
      `
    expected = """
      1920x1080 -> 3440x1440, interface at 133%, 2 elements paired

      Anchors
        map   right  (top)
        menu  right  (bottom)

      Faults
        separated click area  menu  is 80x80 at 3320,1320, but takes clicks in 96x96 at 2432,1312

      Corrections
        menu/(click area)  x +880  to 96x96 at 3312,1312

      1 fault, 1 correction, 0 left to fix by hand

      """
    expect run_on(ordinary, wide) == CommandResult { stdout: expected }
  })
}

test "a blank sheet that covered the screen is widened, and artwork that did is centered"
    with scenarios {
  with_tool(() => {
    ordinary = `
      {"width": 1920, "height": 1080, "elements": [
        {"name": "dim", "rect": [0, 0, 1920, 1080]},
        {"name": "sky", "art": "sky.png", "rect": [0, 0, 1920, 1080]}]}
      `
    wide = `
      {"width": 2560, "height": 1080, "elements": [
        {"name": "dim", "rect": [0, 0, 1920, 1080]},
        {"name": "sky", "art": "sky.png", "rect": [0, 0, 1920, 1080]}]}
      `
    expected = """
      1920x1080 -> 2560x1080, interface at 100%, 2 elements paired

      Anchors
        dim  left  (middle)
        sky  left  (middle)

      Faults
        wrong size  dim  has the anchor left, should have stretch
        stray       sky  has the anchor left, should have center

      Corrections
        dim  width +640  to 2560x1080 at 0,0
        sky  x +320      to 1920x1080 at 320,0

      2 faults, 2 corrections, 0 left to fix by hand

      """
    expect run_on(ordinary, wide) == CommandResult { stdout: expected }
  })
}

test "a drawer that came into view stops at the edge, and a hidden one doesn't" with scenarios {
  with_tool(() => {
    ordinary = `
      {"width": 1920, "height": 1080, "elements": [
        {"name": "drawer", "rect": [1920, 0, 300, 900]},
        {"name": "spare", "rect": [1920, 950, 300, 100], "visible": false}]}
      `
    wide = `
      {"width": 2560, "height": 1080, "elements": [
        {"name": "drawer", "rect": [1920, 0, 300, 900]},
        {"name": "spare", "rect": [1920, 950, 300, 100], "visible": false}]}
      `
    expected = """
      1920x1080 -> 2560x1080, interface at 100%, 2 elements paired

      Anchors
        drawer  left  (middle)
        spare   left  (bottom)

      Faults
        stray  drawer  has the anchor left, should have right
        stray  spare   has the anchor left, should have right

      Corrections
        drawer  x +340  to 300x900 at 2260,0
        spare   x +640  to 300x100 at 2560,950

      Left after the corrections
        held back  drawer  a full correction would push something off the screen

      2 faults, 2 corrections, 1 left to fix by hand

      """
    expect run_on(ordinary, wide) == CommandResult { stdout: expected }
  })
}

test "stretching over a neighbor is corrected, unless the two overlapped already" with scenarios {
  with_tool(() => {
    ordinary = `
      {"width": 1920, "height": 1080, "elements": [
        {"name": "chat", "rect": [0, 0, 480, 300]},
        {"name": "mail", "art": "mail.png", "rect": [540, 0, 60, 60]},
        {"name": "log", "rect": [0, 750, 570, 300]},
        {"name": "tab", "art": "tab.png", "rect": [540, 750, 60, 60]}]}
      `
    wide = `
      {"width": 2560, "height": 1080, "elements": [
        {"name": "chat", "rect": [0, 0, 640, 300]},
        {"name": "mail", "art": "mail.png", "rect": [540, 0, 60, 60]},
        {"name": "log", "rect": [0, 750, 760, 300]},
        {"name": "tab", "art": "tab.png", "rect": [540, 750, 60, 60]}]}
      `
    expected = """
      1920x1080 -> 2560x1080, interface at 100%, 4 elements paired

      Anchors
        chat  stretch  (top)
        mail  left     (top)
        log   stretch  (bottom)
        tab   left     (bottom)

      Faults
        new overlap  chat  overlaps mail
        wrong size   chat  has the anchor stretch, should have left

      Corrections
        chat  width -160  to 480x300 at 0,0

      2 faults, 1 correction, 0 left to fix by hand

      """
    expect run_on(ordinary, wide) == CommandResult { stdout: expected }
  })
}

test "captures that are given in the wrong order are refused" with scenarios {
  with_tool(() => {
    ordinary = `
      {"width": 1920, "height": 1080, "elements": [
        {"name": "map", "art": "ring.png", "rect": [1650, 30, 240, 240]}]}
      `
    wide = ordinary.replace("1920", "2560")
    expect run_on(wide, ordinary)
      == refusal("the second screen is the narrower one; give the ordinary capture first")
  })
}
