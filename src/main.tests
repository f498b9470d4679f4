// The real main on a simulated machine. The tests in command/ use these helpers too, and have a
// file for each subject.
import json
import server/scenarios { CommandResult, read_file, run_command, start_command, write_file }

pub const ordinary_capture = `
  {"width": 1920, "height": 1080, "elements": [
    {"name": "map", "rect": [1700, 20, 200, 200], "children": [
      {"art": "arrow.png", "rect": [1790, 110, 20, 20]}]}]}
  `

// The map hasn't moved, so it's no longer at the right edge.
pub const wide_capture = ordinary_capture.replace("1920", "2560")

// A dialog with no frame, on a 1920x1080 screen.
pub const dialog_capture = `
  {"width": 1920, "height": 1080, "elements": [
    {"name": "title", "art": "t.png", "rect": [760, 300, 400, 60]},
    {"name": "yes", "art": "b.png", "rect": [700, 600, 160, 60]},
    {"name": "no", "art": "b.png", "rect": [1060, 600, 160, 60]}]}
  `

const corners_capture = `
  {"width": 1920, "height": 1080, "elements": [
    {"name": "health", "art": "hp.png", "rect": [30, 30, 360, 36]},
    {"name": "map", "art": "ring.png", "rect": [1650, 30, 240, 240]},
    {"name": "chat", "art": "chat.png", "rect": [30, 800, 450, 240]},
    {"name": "ammo", "art": "ammo.png", "rect": [1740, 990, 150, 60]}]}
  `

// Two have stayed behind, and three are off by a few pixels.
const corners_astray = `
  {"width": 2560, "height": 1080, "elements": [
    {"name": "health", "art": "hp.png", "rect": [36, 24, 360, 36]},
    {"name": "map", "art": "ring.png", "rect": [1650, 30, 240, 240]},
    {"name": "chat", "art": "chat.png", "rect": [37, 800, 450, 240]},
    {"name": "ammo", "art": "ammo.png", "rect": [1740, 995, 150, 60]}]}
  `

pub fn with_tool(scene: fn()) {
  files = [("a.json", ordinary_capture), ("b.json", wide_capture[..])]
  scenarios.run(main, autostart: false, files: files.map(x => (x.0, x.1.bytes)), scene)
}

pub fn refusal(message: Str) -> CommandResult {
  CommandResult { exit_code: 2, stderr: "ultrawide: {message}\n" }
}

// Runs the command on these two captures.
pub fn run_on(ordinary: Str, wide: Str, options: Str = "") -> CommandResult {
  write_file("c.json", ordinary)
  write_file("d.json", wide)
  run_command("c.json d.json {options}")
}

// Runs the command on these two captures, with these choices.
pub fn run_choosing(ordinary: Str, wide: Str, chosen: Str, options: Str = "") -> CommandResult {
  write_file("choices.json", chosen)
  run_on(ordinary, wide, "--choices choices.json {options}")
}

test "two captures give a report" with scenarios {
  with_tool(() => {
    expected = """
      1920x1080 -> 2560x1080, interface at 100%, 2 elements paired

      Anchors
        map                left      (top)
        map/#0(arrow.png)  (center)  (middle)

      Faults
        stray  map  has the anchor left, should have right

      Corrections
        map  x +640  to 200x200 at 2340,20

      1 fault, 1 correction, 0 left to fix by hand

      """
    expect run_command("a.json b.json") == CommandResult { stdout: expected }
  })
}

test "elements with no partner are listed" with scenarios {
  with_tool(() => {
    write_file("c.json", wide_capture.replace("map", "radar"))
    expected = """
      1920x1080 -> 2560x1080, interface at 100%, 0 elements paired

      Not paired, and so not checked
        map    only in the ordinary capture
        radar  only in the ultrawide capture

      0 faults, 0 corrections, 0 left to fix by hand

      """
    expect run_command("a.json c.json") == CommandResult { stdout: expected }
  })
}

test "a dialog with no frame that stayed behind is centered whole" with scenarios {
  with_tool(() => {
    expected = """
      1920x1080 -> 2560x1080, interface at 100%, 3 elements paired

      Anchors
        title  left  (top)
        yes    left  (middle)
        no     left  (middle)

      Faults
        stray  title  has the anchor left, should have center
        stray  yes    has the anchor left, should have center
        stray  no     has the anchor left, should have center

      Corrections
        title  x +320  to 400x60 at 1080,300
        yes    x +320  to 160x60 at 1020,600
        no     x +320  to 160x60 at 1380,600

      3 faults, 3 corrections, 0 left to fix by hand

      """
    expect run_on(dialog_capture, dialog_capture.replace("1920", "2560"))
      == CommandResult { stdout: expected }
  })
}

test "a dialog leaves behind what's in an outer third, or kept to the other edge" with scenarios {
  with_tool(() => {
    ordinary = `
      {"width": 1920, "height": 1080, "elements": [
        {"name": "title", "art": "t.png", "rect": [760, 300, 400, 60]},
        {"name": "yes", "art": "b.png", "rect": [700, 600, 160, 60]},
        {"name": "no", "art": "b.png", "rect": [1060, 600, 160, 60]},
        {"name": "map", "art": "m.png", "rect": [1650, 30, 240, 240]},
        {"name": "tip", "art": "i.png", "rect": [660, 900, 120, 60]}]}
      `
    wide = `
      {"width": 2560, "height": 1080, "elements": [
        {"name": "title", "art": "t.png", "rect": [1400, 300, 400, 60]},
        {"name": "yes", "art": "b.png", "rect": [1340, 600, 160, 60]},
        {"name": "no", "art": "b.png", "rect": [1700, 600, 160, 60]},
        {"name": "map", "art": "m.png", "rect": [2290, 30, 240, 240]},
        {"name": "tip", "art": "i.png", "rect": [660, 900, 120, 60]}]}
      `
    expected = """
      1920x1080 -> 2560x1080, interface at 100%, 5 elements paired

      Anchors
        title  right  (top)
        yes    right  (middle)
        no     right  (middle)
        map    right  (top)
        tip    left   (bottom)

      Faults
        stray  title  has the anchor right, should have center
        stray  yes    has the anchor right, should have center
        stray  no     has the anchor right, should have center

      Corrections
        title  x -320  to 400x60 at 1080,300
        yes    x -320  to 160x60 at 1020,600
        no     x -320  to 160x60 at 1380,600

      3 faults, 3 corrections, 0 left to fix by hand

      """
    expect run_on(ordinary, wide) == CommandResult { stdout: expected }
  })
}

test "the middle third may keep to an edge if nothing centered has stuck to it" with scenarios {
  with_tool(() => {
    ordinary = `
      {"width": 1920, "height": 1080, "elements": [
        {"name": "title", "art": "t.png", "rect": [760, 300, 400, 60]},
        {"name": "tip", "art": "i.png", "rect": [660, 900, 120, 60]}]}
      `
    expected = """
      1920x1080 -> 2560x1080, interface at 100%, 2 elements paired

      Anchors
        title  center  (top)
        tip    left    (bottom)

      0 faults, 0 corrections, 0 left to fix by hand

      """
    expect run_on(ordinary, ordinary.replace("1920", "2560").replace("760", "1080"))
      == CommandResult { stdout: expected }
  })
}

test "an enlarged ring isn't taken for a missing one that had its new size" with scenarios {
  with_tool(() => {
    ordinary = `
      {"width": 1920, "height": 1080, "elements": [
        {"art": "ring.png", "rect": [150, 60, 60, 60]},
        {"art": "gem.png", "rect": [150, 60, 120, 120]},
        {"art": "ring.png", "rect": [1690, 970, 80, 80]}]}
      `
    wide = `
      {"width": 2560, "height": 1080, "elements": [
        {"art": "ring.png", "rect": [200, 80, 80, 80]},
        {"art": "gem.png", "rect": [200, 80, 160, 160]}]}
      `
    expected = """
      1920x1080 -> 2560x1080, interface at 100%, 2 elements paired

      Anchors
        #0(ring.png)  stretch  adrift
        #1(gem.png)   stretch  adrift

      Not paired, and so not checked
        #2(ring.png)  only in the ordinary capture

      Faults
        wrong size  #0(ring.png)  has the anchor stretch, should have left
        wrong size  #1(gem.png)   has the anchor stretch, should have left

      Corrections
        #0(ring.png)  x -50, y -20, width -20, height -20  to 60x60 at 150,60
        #1(gem.png)   x -50, y -20, width -40, height -40  to 120x120 at 150,60

      2 faults, 2 corrections, 0 left to fix by hand

      """
    expect run_on(ordinary, wide) == CommandResult { stdout: expected }
  })
}

test "input that can't be used is refused, with the reason" with scenarios {
  with_tool(() => {
    expect run_command("a.json x") == refusal(`"x": no such file or folder`)
    expect run_command("b.json a.json")
      == refusal("the second screen is the narrower one; give the ordinary capture first")
    write_file("c.json", wide_capture.replace("200, 200", "200, -200"))
    expect run_command("a.json c.json")
      == refusal("c.json: elements[0].rect: has a negative width or height")
    expect run_command("a.json").exit_code == 2
  })
}

test "a reader that goes away ends the tool with 141" with scenarios {
  with_tool(() => {
    process = start_command("a.json b.json")
    process.close_output()
    expect process.wait_for_exit(1m) == 141
  })
}

test "what's ignored is in no fault, and a choice that matches nothing is listed" with scenarios {
  with_tool(() => {
    ordinary = `
      {"width": 1920, "height": 1080, "elements": [
        {"name": "health", "art": "hp.png", "rect": [30, 30, 360, 36], "children": [
          {"art": "fill.png", "rect": [33, 33, 300, 30]}]},
        {"name": "map", "art": "ring.png", "rect": [1650, 30, 240, 240]},
        {"name": "tip", "art": "tip.png", "rect": [700, 500, 200, 60], "children": [
          {"art": "coin.png", "rect": [710, 510, 40, 40]}]}]}
      `
    wide = `
      {"width": 2560, "height": 1080, "elements": [
        {"name": "health", "art": "hp.png", "rect": [30, 30, 360, 36], "children": [
          {"art": "fill.png", "rect": [33, 33, 200, 30]}]},
        {"name": "map", "art": "ring.png", "rect": [2290, 30, 240, 240]},
        {"name": "tip", "art": "tip.png", "rect": [2300, 100, 200, 60], "children": [
          {"art": "coin.png", "rect": [2400, 110, 60, 40]}]}]}
      `
    chosen = `
      [{"element": "health/*(fill.png)", "ignore": true},
       {"element": "boss", "across": "center"},
       {"element": "tip", "ignore": true},
       {"element": "tip", "across": "left"}]
      `
    expected = """
      1920x1080 -> 2560x1080, interface at 100%, 5 elements paired

      Anchors
        health               left    (top)
        health/#0(fill.png)  adrift  (middle)
        map                  right   (top)
        tip                  adrift  adrift
        tip/#0(coin.png)     adrift  (middle)

      Your choices
        health/#0(fill.png)  ignored
        tip                  ignored
        boss                 matches no paired element

      0 faults, 0 corrections, 0 left to fix by hand

      """
    expect run_choosing(ordinary, wide, chosen) == CommandResult { stdout: expected }
  })
}

test "an empty list of choices changes nothing" with scenarios {
  with_tool(() => {
    expect run_choosing(ordinary_capture, wide_capture, "[]") == run_command("a.json b.json")
  })
}

test "choices that can't be used are refused, and nothing is printed or saved" with scenarios {
  with_tool(() => {
    (chosen, message) = each(
      (
        `[{"element": "title", "across": "top"}]`,
        "[0].across: must be left, center, right or natural",
      ),
      (`[{"element": "title"}]`, "[0]: needs across, down or ignore"),
      ("[", "must be JSON, but ends too soon"),
    )

    wide = dialog_capture.replace("1920", "2560")
    expect run_choosing(dialog_capture, wide, chosen, "--out e --fixed f")
      == refusal("choices.json: {message}")
    expect run_command("a.json b.json --out e --choices x")
      == refusal(`"x": no such file or folder`)
    expect read_file("e") == none and read_file("f") == none
  })
}

test "an output never replaces the choices" with scenarios {
  with_tool(() => {
    options = each("--out ./choices.json --fixed e", "--out e --fixed ./choices.json")
    expect run_choosing(ordinary_capture, wide_capture, "[]", options)
      == refusal("./choices.json would overwrite your choices")
    expect read_file("choices.json") == "[]" and read_file("e") == none
  })
}

test "natural anchors take an interface from the middle to the edges" with scenarios {
  with_tool(() => {
    ordinary = `
      {"width": 1920, "height": 1080, "elements": [
        {"name": "sky", "art": "sky.png", "rect": [0, 0, 1920, 1080]},
        {"name": "health", "art": "hp.png", "rect": [30, 30, 360, 36]},
        {"name": "map", "art": "ring.png", "rect": [1650, 30, 240, 240], "children": [
          {"art": "arrow.png", "rect": [1758, 138, 24, 24]}]},
        {"art": "slot.png", "rect": [1180, 990, 60, 60]},
        {"art": "slot.png", "rect": [1260, 990, 60, 60]}]}
      `
    wide = `
      {"width": 2560, "height": 1080, "elements": [
        {"name": "sky", "art": "sky.png", "rect": [0, 0, 2560, 1080]},
        {"name": "health", "art": "hp.png", "rect": [350, 30, 360, 36]},
        {"name": "map", "art": "ring.png", "rect": [1970, 30, 240, 240], "children": [
          {"art": "arrow.png", "rect": [2078, 138, 24, 24]}]},
        {"art": "slot.png", "rect": [1500, 990, 60, 60]},
        {"art": "slot.png", "rect": [1580, 990, 60, 60]}]}
      `
    chosen = `[{"element": "*", "across": "natural"}]`
    expected = """
      1920x1080 -> 2560x1080, interface at 100%, 6 elements paired

      Anchors
        sky                stretch   (middle)
        health             center    (top)
        map                center    (top)
        map/#0(arrow.png)  (center)  (middle)
        #3(slot.png)       center    (bottom)
        #4(slot.png)       center    (bottom)

      Your choices
        health        across left
        map           across right
        #3(slot.png)  across center
        #4(slot.png)  across center

      Faults
        stray  health  has the anchor center, should have left
        stray  map     has the anchor center, should have right

      Corrections
        health  x -320  to 360x36 at 30,30
        map     x +320  to 240x240 at 2290,30

      2 faults, 2 corrections, 0 left to fix by hand

      """
    expect run_choosing(ordinary, wide, chosen) == CommandResult { stdout: expected }
  })
}

test "the center takes it to the middle, and a later choice overrides an earlier one"
    with scenarios {
  with_tool(() => {
    ordinary = `
      {"width": 1920, "height": 1080, "elements": [
        {"name": "health", "art": "hp.png", "rect": [30, 30, 360, 36]},
        {"name": "map", "art": "ring.png", "rect": [1650, 30, 240, 240]},
        {"name": "menu", "art": "gear.png", "rect": [1830, 990, 60, 60], "click": [1824, 984, 72, 72]}]}
      `
    wide = `
      {"width": 5120, "height": 1440, "elements": [
        {"name": "health", "art": "hp.png", "rect": [40, 40, 480, 48]},
        {"name": "map", "art": "ring.png", "rect": [4760, 40, 320, 320]},
        {"name": "menu", "art": "gear.png", "rect": [5000, 1320, 80, 80], "click": [4992, 1312, 96, 96]}]}
      `
    chosen = `[{"element": "*", "across": "center"}, {"element": "m*p", "across": "right"}]`
    expected = """
      1920x1080 -> 5120x1440, interface at 133%, 3 elements paired

      Anchors
        health  left   (top)
        map     right  (top)
        menu    right  (bottom)

      Your choices
        health  across center
        map     across right
        menu    across center

      Faults
        stray  health  has the anchor left, should have center
        stray  menu    has the anchor right, should have center

      Corrections
        health  x +1280  to 480x48 at 1320,40
        menu    x -1280  to 80x80 at 3720,1320

      2 faults, 2 corrections, 0 left to fix by hand

      """
    expect run_choosing(ordinary, wide, chosen) == CommandResult { stdout: expected }
  })
}

test "a chosen anchor undoes stretching, and then changes nothing for what's inside"
    with scenarios {
  with_tool(() => {
    ordinary = `
      {"width": 1920, "height": 1080, "elements": [
        {"name": "logo", "art": "logo.png", "rect": [360, 100, 1200, 300]},
        {"name": "chat", "rect": [30, 800, 450, 240], "children": [
          {"name": "send", "art": "send.png", "rect": [420, 990, 48, 36]}]}]}
      `
    wide = `
      {"width": 2560, "height": 1080, "elements": [
        {"name": "logo", "art": "logo.png", "rect": [480, 100, 1600, 300]},
        {"name": "chat", "rect": [40, 800, 600, 240], "children": [
          {"name": "send", "art": "send.png", "rect": [580, 990, 48, 36]}]}]}
      `
    chosen = `
      [{"element": "logo", "across": "center"},
       {"element": "chat", "across": "left"},
       {"element": "chat/send", "across": "left"}]
      `
    expected = """
      1920x1080 -> 2560x1080, interface at 100%, 3 elements paired

      Anchors
        logo       stretch  (top)
        chat       stretch  (bottom)
        chat/send  right    (bottom)

      Your choices
        logo       across center
        chat       across left
        chat/send  across (left)

      Faults
        wrong size  logo  has the anchor stretch, should have center
        wrong size  chat  has the anchor stretch, should have left

      Corrections
        logo  x +200, width -400  to 1200x300 at 680,100
        chat  x -10, width -150   to 450x240 at 30,800

      2 faults, 2 corrections, 0 left to fix by hand

      """
    expect run_choosing(ordinary, wide, chosen) == CommandResult { stdout: expected }
  })
}

test "a title that's kept left doesn't have its dialog centered" with scenarios {
  with_tool(() => {
    ordinary = `
      {"width": 1920, "height": 1080, "elements": [
        {"name": "title", "art": "title.png", "rect": [760, 300, 400, 60]},
        {"name": "ok", "art": "ok.png", "rect": [700, 600, 160, 60]},
        {"name": "cancel", "art": "no.png", "rect": [1060, 600, 160, 60]}]}
      `
    wide = ordinary.replace("1920", "2560")
    chosen = `[{"element": "title", "across": "left"}]`
    expected = """
      1920x1080 -> 2560x1080, interface at 100%, 3 elements paired

      Anchors
        title   left  (top)
        ok      left  (middle)
        cancel  left  (middle)

      Your choices
        title  across left

      0 faults, 0 corrections, 0 left to fix by hand

      """
    expect run_choosing(ordinary, wide, chosen) == CommandResult { stdout: expected }
  })
}

test "a chosen anchor stops at the screen's edge, and may cause an overlap" with scenarios {
  with_tool(() => {
    ordinary = `
      {"width": 1920, "height": 1080, "elements": [
        {"name": "banner", "art": "banner.png", "rect": [-200, 500, 400, 60]},
        {"name": "quest", "art": "scroll.png", "rect": [700, 30, 200, 60]},
        {"name": "compass", "art": "compass.png", "rect": [1000, 30, 120, 60]}]}
      `
    wide = `
      {"width": 2560, "height": 1080, "elements": [
        {"name": "banner", "art": "banner.png", "rect": [120, 500, 400, 60]},
        {"name": "quest", "art": "scroll.png", "rect": [1020, 30, 200, 60]},
        {"name": "compass", "art": "compass.png", "rect": [1320, 30, 120, 60]}]}
      `
    chosen = `[{"element": "banner", "across": "left"}, {"element": "quest", "across": "right"}]`
    expected = """
      1920x1080 -> 2560x1080, interface at 100%, 3 elements paired

      Anchors
        banner   center  (middle)
        quest    center  (top)
        compass  center  (top)

      Your choices
        banner  across left
        quest   across right

      Faults
        stray  banner  has the anchor center, should have left
        stray  quest   has the anchor center, should have right

      Corrections
        banner  x -120  to 400x60 at 0,500
        quest   x +320  to 200x60 at 1340,30

      Left after the corrections
        held back    banner  a full correction would push something off the screen
        new overlap  quest   overlaps compass

      2 faults, 2 corrections, 2 left to fix by hand

      """
    expect run_choosing(ordinary, wide, chosen) == CommandResult { stdout: expected }
  })
}

test "anchors are chosen along both axes, and overridden field by field" with scenarios {
  with_tool(() => {
    ordinary = `
      {"width": 1920, "height": 1080, "elements": [
        {"name": "health", "art": "hp.png", "rect": [30, 990, 360, 36]},
        {"name": "ammo", "art": "ammo.png", "rect": [1740, 990, 150, 60]}]}
      `
    wide = `
      {"width": 3440, "height": 1440, "elements": [
        {"name": "health", "art": "hp.png", "rect": [790, 1170, 360, 36]},
        {"name": "ammo", "art": "ammo.png", "rect": [2500, 1170, 150, 60]}]}
      `
    chosen = `
      [{"element": "*", "across": "natural", "down": "natural"},
       {"element": "health", "down": "middle"}]
      `
    expected = """
      1920x1080 -> 3440x1440, interface at 100%, 2 elements paired

      Anchors
        health  center  middle
        ammo    center  middle

      Your choices
        health  across left, down middle
        ammo    across right, down bottom

      Faults
        stray  health  has the anchor center, should have left
        stray  ammo    has the anchor center, should have right

      Corrections
        health  x -760          to 360x36 at 30,1170
        ammo    x +760, y +180  to 150x60 at 3260,1350

      2 faults, 2 corrections, 0 left to fix by hand

      """
    expect run_choosing(ordinary, wide, chosen, "--scale 100") == CommandResult { stdout: expected }
  })
}

test "both saved files include what the choices cause" with scenarios {
  with_tool(() => {
    chosen = `[{"element": "map", "across": "center"}]`
    expect run_choosing(ordinary_capture, wide_capture, chosen, "--out e --fixed f").exit_code == 0
    expect read_file("e") == `
      [
        {"element":"map","path":[0],"target":"rect","dx":320,"dy":0,"dwidth":0,"dheight":0,"result":[2020,20,200,200]}
      ]

      `
    expected = wide_capture.replace("1700", "2020").replace("1790", "2110")
    expect json.equals(read_file("f") else "", expected)
  })
}

test "ignoring one slot of a healthy row doesn't tear the next one off" with scenarios {
  with_tool(() => {
    ordinary = `
      {"width": 1920, "height": 1080, "elements": [
        {"name": "s0", "art": "slot.png", "rect": [65, 990, 190, 80]},
        {"name": "s1", "art": "slot.png", "rect": [265, 990, 190, 80]},
        {"name": "s2", "art": "slot.png", "rect": [465, 990, 190, 80]},
        {"name": "s3", "art": "slot.png", "rect": [665, 990, 190, 80]},
        {"name": "s4", "art": "slot.png", "rect": [865, 990, 190, 80]}]}
      `
    wide = ordinary.replace("1920", "2560")
    expected = """
      1920x1080 -> 2560x1080, interface at 100%, 5 elements paired

      Anchors
        s0  left  (bottom)
        s1  left  (bottom)
        s2  left  (bottom)
        s3  left  (bottom)
        s4  left  (bottom)

      Your choices
        s3  ignored

      0 faults, 0 corrections, 0 left to fix by hand

      """
    expect run_choosing(ordinary, wide, `[{"element": "s3", "ignore": true}]`)
      == CommandResult { stdout: expected }
  })
}

test "a small correction is skipped, and a larger one keeps its small amounts" with scenarios {
  with_tool(() => {
    expected = """
      1920x1080 -> 2560x1080, interface at 100%, 4 elements paired

      Anchors
        health  slide  adrift
        map     left   (top)
        chat    slide  (bottom)
        ammo    left   adrift

      Faults
        stray  health  has the anchor slide, should have left
        stray  map     has the anchor left, should have right
        stray  chat    has the anchor slide, should have left
        stray  ammo    has the anchor left, should have right

      Corrections
        map   x +640        to 240x240 at 2290,30
        chat  x -7          to 450x240 at 30,800
        ammo  x +640, y -5  to 150x60 at 2380,990

      Skipped
        health  x -6, y +6

      4 faults, 3 corrections, 0 left to fix by hand

      """
    expect run_on(corners_capture, corners_astray, "--skip 6") == CommandResult { stdout: expected }
  })
}

test "what's in a skipped element is placed by where that really is" with scenarios {
  with_tool(() => {
    ordinary = `
      {"width": 1920, "height": 1080, "elements": [
        {"name": "chat", "art": "chat.png", "rect": [30, 800, 450, 240], "children": [
          {"name": "send", "art": "send.png", "rect": [420, 990, 48, 36]},
          {"name": "tab", "art": "tab.png", "rect": [40, 810, 90, 30]}]}]}
      `
    wide = `
      {"width": 2560, "height": 1080, "elements": [
        {"name": "chat", "art": "chat.png", "rect": [36, 800, 450, 240], "children": [
          {"name": "send", "art": "send.png", "rect": [626, 990, 48, 36]},
          {"name": "tab", "art": "tab.png", "rect": [46, 810, 90, 30]}]}]}
      `
    expected = """
      1920x1080 -> 2560x1080, interface at 100%, 3 elements paired

      Anchors
        chat       slide   (bottom)
        chat/send  adrift  (bottom)
        chat/tab   (left)  (top)

      Faults
        stray  chat       has the anchor slide, should have left
        stray  chat/send  isn't where it was in its parent

      Corrections
        chat/send  x -200  to 48x36 at 426,990

      Skipped
        chat  x -6

      2 faults, 1 correction, 0 left to fix by hand

      """
    expect run_on(ordinary, wide, "--skip 8") == CommandResult { stdout: expected }
  })
}

test "a skipped icon or click area is left to fix by hand" with scenarios {
  with_tool(() => {
    ordinary = `
      {"width": 1920, "height": 1080, "elements": [
        {"name": "map", "art": "ring.png", "rect": [1650, 30, 240, 240], "children": [
          {"name": "zoom", "art": "plus.png", "rect": [1700, 200, 40, 40], "click": [1700, 200, 40, 40]}]},
        {"name": "coin", "art": "coin.png", "rect": [30, 30, 40, 40]}]}
      `
    wide = `
      {"width": 2560, "height": 1080, "elements": [
        {"name": "map", "art": "ring.png", "rect": [1650, 30, 240, 240], "children": [
          {"name": "zoom", "art": "plus.png", "rect": [1700, 200, 40, 40], "click": [1707, 200, 40, 40]}]},
        {"name": "coin", "art": "coin.png", "rect": [30, 30, 46, 40]}]}
      `
    expected = """
      1920x1080 -> 2560x1080, interface at 100%, 3 elements paired

      Anchors
        map       left     (top)
        map/zoom  (left)   (bottom)
        coin      stretch  (top)

      Faults
        distorted icon        coin      is 46x40, should be 40x40
        separated click area  map/zoom  is 40x40 at 1700,200, but takes clicks in 40x40 at 1707,200
        stray                 map       has the anchor left, should have right

      Corrections
        map  x +640  to 240x240 at 2290,30

      Skipped
        map/zoom/(click area)  x -7
        coin                   width -6

      Left after the corrections
        distorted icon        coin      is 46x40, should be 40x40
        separated click area  map/zoom  is 40x40 at 2340,200, but takes clicks in 40x40 at 2347,200

      3 faults, 1 correction, 2 left to fix by hand

      """
    expect run_on(ordinary, wide, "--skip 8") == CommandResult { stdout: expected }
  })
}

test "what has a chosen anchor isn't skipped" with scenarios {
  with_tool(() => {
    chosen = `[{"element": "health", "across": "left"}]`
    expected = """
      1920x1080 -> 2560x1080, interface at 100%, 4 elements paired

      Anchors
        health  slide  adrift
        map     left   (top)
        chat    slide  (bottom)
        ammo    left   adrift

      Your choices
        health  across left

      Faults
        stray  health  has the anchor slide, should have left
        stray  map     has the anchor left, should have right
        stray  chat    has the anchor slide, should have left
        stray  ammo    has the anchor left, should have right

      Corrections
        health  x -6, y +6    to 360x36 at 30,30
        map     x +640        to 240x240 at 2290,30
        ammo    x +640, y -5  to 150x60 at 2380,990

      Skipped
        chat  x -7

      4 faults, 3 corrections, 0 left to fix by hand

      """
    expect run_choosing(corners_capture, corners_astray, chosen, "--skip 8")
      == CommandResult { stdout: expected }
  })
}

test "every correction may be skipped" with scenarios {
  with_tool(() => {
    expected = """
      1920x1080 -> 2560x1080, interface at 100%, 4 elements paired

      Anchors
        health  slide  adrift
        map     left   (top)
        chat    slide  (bottom)
        ammo    left   adrift

      Faults
        stray  health  has the anchor slide, should have left
        stray  map     has the anchor left, should have right
        stray  chat    has the anchor slide, should have left
        stray  ammo    has the anchor left, should have right

      Skipped
        health  x -6, y +6
        map     x +640
        chat    x -7
        ammo    x +640, y -5

      4 faults, 0 corrections, 0 left to fix by hand

      """
    expect run_on(corners_capture, corners_astray, "--skip 1000")
      == CommandResult { stdout: expected }
  })
}

test "--skip 0 skips nothing" with scenarios {
  with_tool(() => {
    expected = """
      1920x1080 -> 2560x1080, interface at 100%, 4 elements paired

      Anchors
        health  slide  adrift
        map     left   (top)
        chat    slide  (bottom)
        ammo    left   adrift

      Faults
        stray  health  has the anchor slide, should have left
        stray  map     has the anchor left, should have right
        stray  chat    has the anchor slide, should have left
        stray  ammo    has the anchor left, should have right

      Corrections
        health  x -6, y +6    to 360x36 at 30,30
        map     x +640        to 240x240 at 2290,30
        chat    x -7          to 450x240 at 30,800
        ammo    x +640, y -5  to 150x60 at 2380,990

      4 faults, 4 corrections, 0 left to fix by hand

      """
    expect run_on(corners_capture, corners_astray, "--skip 0") == CommandResult { stdout: expected }
    expect run_on(corners_capture, corners_astray) == CommandResult { stdout: expected }
  })
}

test "any other amount to skip is refused, and nothing is printed or saved" with scenarios {
  with_tool(() => {
    value = each("2.5", "1001", "-1", "+8", "8px", "-x", "")
    expect run_on(corners_capture, corners_astray, "--out e --fixed f --skip {value}")
      == refusal("--skip must be a whole number from 0 to 1000, in digits")
    expect read_file("e") == none and read_file("f") == none
  })
}

test "a skipped correction is in neither saved file" with scenarios {
  with_tool(() => {
    wide = wide_capture.replace("1790", "1797")
    expect run_on(ordinary_capture, wide, "--skip 8 --out e --fixed f").exit_code == 0
    expect read_file("e") == `
      [
        {"element":"map","path":[0],"target":"rect","dx":640,"dy":0,"dwidth":0,"dheight":0,"result":[2340,20,200,200]}
      ]

      `
    expect json.equals(read_file("f") else "", wide.replace("1700", "2340").replace("1797", "2437"))
  })
}

test "a root with four zeros in both captures is a wrapper" with scenarios {
  with_tool(() => {
    ordinary = `
      {"width": 1920, "height": 1080, "elements": [
        {"name": "root", "rect": [0, 0, 0, 0], "children": [
          {"name": "map", "art": "ring.png", "rect": [1650, 30, 240, 240]},
          {"name": "cross", "art": "x.png", "rect": [936, 516, 48, 48]},
          {"name": "ammo", "art": "ammo.png", "rect": [1740, 990, 150, 60]}]}]}
      `
    wide = `
      {"width": 2560, "height": 1080, "elements": [
        {"name": "root", "rect": [0, 0, 0, 0], "children": [
          {"name": "map", "art": "ring.png", "rect": [2290, 30, 240, 240]},
          {"name": "cross", "art": "x.png", "rect": [1256, 516, 48, 48]},
          {"name": "ammo", "art": "ammo.png", "rect": [1740, 990, 150, 60]}]}]}
      `
    expected = """
      1920x1080 -> 2560x1080, interface at 100%, 4 elements paired

      Anchors
        root        stretch  (middle)
        root/map    right    (top)
        root/cross  center   (middle)
        root/ammo   left     (bottom)

      Faults
        stray  root/ammo  has the anchor left, should have right

      Corrections
        root/ammo  x +640  to 150x60 at 2380,990

      1 fault, 1 correction, 0 left to fix by hand

      """
    expect run_on(ordinary, wide) == CommandResult { stdout: expected }
  })
}

test "any other parent with no size is a point that its children follow" with scenarios {
  with_tool(() => {
    ordinary = `
      {"width": 1920, "height": 1080, "elements": [
        {"name": "pivot", "rect": [1800, 100, 0, 0], "children": [
          {"name": "icon", "art": "i.png", "rect": [1710, 100, 60, 60]}]}]}
      `
    wide = ordinary.replace("1920", "2560")
    expected = """
      1920x1080 -> 2560x1080, interface at 100%, 2 elements paired

      Anchors
        pivot       left    (top)
        pivot/icon  (left)  (bottom)

      Faults
        stray  pivot  has the anchor left, should have right

      Corrections
        pivot  x +640  to 0x0 at 2440,100

      1 fault, 1 correction, 0 left to fix by hand

      """
    expect run_on(ordinary, wide) == CommandResult { stdout: expected }
  })
}

test "a stray that runs into the hotbar doesn't have it taken off center" with scenarios {
  with_tool(() => {
    ordinary = `
      {"width": 1920, "height": 1080, "elements": [
        {"name": "chat", "rect": [10, 960, 700, 110]},
        {"name": "hotbar", "art": "h.png", "rect": [740, 990, 440, 80]},
        {"name": "quest", "art": "q.png", "rect": [1230, 990, 60, 80]}]}
      `
    wide = `
      {"width": 2560, "height": 1080, "elements": [
        {"name": "chat", "rect": [10, 960, 700, 110]},
        {"name": "hotbar", "art": "h.png", "rect": [1060, 990, 440, 80]},
        {"name": "quest", "art": "q.png", "rect": [1230, 990, 60, 80]}]}
      `
    expected = """
      1920x1080 -> 2560x1080, interface at 100%, 3 elements paired

      Anchors
        chat    left    (bottom)
        hotbar  center  (bottom)
        quest   left    (bottom)

      Faults
        new overlap  hotbar  overlaps quest
        stray        quest   has the anchor left, should have center

      Corrections
        quest  x +320  to 60x80 at 1550,990

      2 faults, 1 correction, 0 left to fix by hand

      """
    expect run_on(ordinary, wide) == CommandResult { stdout: expected }
  })
}

test "nor does it have the chat box taken out of its corner" with scenarios {
  with_tool(() => {
    ordinary = `
      {"width": 1920, "height": 1080, "elements": [
        {"name": "chat", "rect": [10, 960, 700, 110]},
        {"name": "hotbar", "art": "h.png", "rect": [740, 990, 440, 80]},
        {"name": "quest", "art": "q.png", "rect": [1200, 990, 100, 80]}]}
      `
    wide = `
      {"width": 2560, "height": 1080, "elements": [
        {"name": "chat", "rect": [10, 960, 700, 110]},
        {"name": "hotbar", "art": "h.png", "rect": [1060, 990, 440, 80]},
        {"name": "quest", "art": "q.png", "rect": [1200, 990, 100, 80]}]}
      `
    expected = """
      1920x1080 -> 2560x1080, interface at 100%, 3 elements paired

      Anchors
        chat    left    (bottom)
        hotbar  center  (bottom)
        quest   left    (bottom)

      Faults
        new overlap  hotbar  overlaps quest
        stray        quest   has the anchor left, should have center

      Corrections
        quest  x +320  to 100x80 at 1520,990

      2 faults, 1 correction, 0 left to fix by hand

      """
    expect run_on(ordinary, wide) == CommandResult { stdout: expected }
  })
}

test "hiding one slot of a healthy row doesn't tear the next one off" with scenarios {
  with_tool(() => {
    ordinary = `
      {"width": 1920, "height": 1080, "elements": [
        {"name": "s0", "art": "slot.png", "rect": [0, 1000, 260, 60]},
        {"name": "s1", "art": "slot.png", "rect": [270, 1000, 260, 60]},
        {"name": "s2", "art": "slot.png", "rect": [540, 1000, 260, 60]},
        {"name": "s3", "art": "slot.png", "rect": [810, 1000, 260, 60]},
        {"name": "s4", "art": "slot.png", "rect": [1080, 1000, 260, 60], "visible": false},
        {"name": "s5", "art": "slot.png", "rect": [1350, 1000, 260, 60]}]}
      `
    wide = ordinary.replace("1920", "2560")
    expected = """
      1920x1080 -> 2560x1080, interface at 100%, 6 elements paired

      Anchors
        s0  left  (bottom)
        s1  left  (bottom)
        s2  left  (bottom)
        s3  left  (bottom)
        s4  left  (bottom)
        s5  left  (bottom)

      0 faults, 0 corrections, 0 left to fix by hand

      """
    expect run_on(ordinary, wide) == CommandResult { stdout: expected }
  })
}

test "a centered row that stayed behind is centered whole, though its ends are hidden"
    with scenarios {
  with_tool(() => {
    ordinary = `
      {"width": 1920, "height": 1080, "elements": [
        {"name": "s0", "art": "slot.png", "rect": [420, 1000, 200, 60], "visible": false},
        {"name": "s1", "art": "slot.png", "rect": [640, 1000, 200, 60]},
        {"name": "s2", "art": "slot.png", "rect": [860, 1000, 200, 60]},
        {"name": "s3", "art": "slot.png", "rect": [1080, 1000, 200, 60]},
        {"name": "s4", "art": "slot.png", "rect": [1300, 1000, 200, 60], "visible": false}]}
      `
    wide = ordinary.replace("1920", "2560")
    expected = """
      1920x1080 -> 2560x1080, interface at 100%, 5 elements paired

      Anchors
        s0  left  (bottom)
        s1  left  (bottom)
        s2  left  (bottom)
        s3  left  (bottom)
        s4  left  (bottom)

      Faults
        stray  s0  has the anchor left, should have center
        stray  s1  has the anchor left, should have center
        stray  s2  has the anchor left, should have center
        stray  s3  has the anchor left, should have center
        stray  s4  has the anchor left, should have center

      Corrections
        s0  x +320  to 200x60 at 740,1000
        s1  x +320  to 200x60 at 960,1000
        s2  x +320  to 200x60 at 1180,1000
        s3  x +320  to 200x60 at 1400,1000
        s4  x +320  to 200x60 at 1620,1000

      5 faults, 5 corrections, 0 left to fix by hand

      """
    expect run_on(ordinary, wide) == CommandResult { stdout: expected }
  })
}

test "a zoomed backdrop is left alone, in a parent that's zoomed with it or a centered frame"
    with scenarios {
  with_tool(() => {
    ordinary = `
      {"width": 1920, "height": 1080, "elements": [
        {"name": "scene", "rect": [0, 0, 1920, 1080], "children": [
          {"name": "sky", "art": "sky.png", "rect": [0, 0, 1920, 1080]}]},
        {"name": "frame", "rect": [0, 0, 1920, 1080], "children": [
          {"name": "hills", "art": "hills.png", "rect": [0, 0, 1920, 1080]}]}]}
      `
    wide = `
      {"width": 2560, "height": 1080, "elements": [
        {"name": "scene", "rect": [0, -180, 2560, 1440], "children": [
          {"name": "sky", "art": "sky.png", "rect": [0, -180, 2560, 1440]}]},
        {"name": "frame", "rect": [320, 0, 1920, 1080], "children": [
          {"name": "hills", "art": "hills.png", "rect": [0, -180, 2560, 1440]}]}]}
      `
    expected = """
      1920x1080 -> 2560x1080, interface at 100%, 4 elements paired

      Anchors
        scene        stretch  adrift
        scene/sky    stretch  stretch
        frame        center   (middle)
        frame/hills  adrift   adrift

      0 faults, 0 corrections, 0 left to fix by hand

      """
    expect run_on(ordinary, wide) == CommandResult { stdout: expected }
  })
}

test "a star matches an unnamed element whose artwork is in a folder" with scenarios {
  with_tool(() => {
    ordinary = `
      {"width": 1920, "height": 1080, "elements": [
        {"name": "bar", "art": "bar.png", "rect": [30, 30, 300, 30]},
        {"art": "ui/ring.png", "rect": [1650, 30, 240, 240], "children": [
          {"art": "ui/arrow.png", "rect": [1758, 138, 24, 24]}]}]}
      `
    wide = `
      {"width": 2560, "height": 1080, "elements": [
        {"name": "bar", "art": "bar.png", "rect": [350, 30, 300, 30]},
        {"art": "ui/ring.png", "rect": [1970, 30, 240, 240], "children": [
          {"art": "ui/arrow.png", "rect": [2078, 138, 24, 24]}]}]}
      `
    chosen = `[{"element": "*", "across": "natural"}, {"element": "*/*", "ignore": true}]`
    expected = """
      1920x1080 -> 2560x1080, interface at 100%, 3 elements paired

      Anchors
        bar                               center    (top)
        #1(ui/ring.png)                   center    (top)
        #1(ui/ring.png)/#0(ui/arrow.png)  (center)  (middle)

      Your choices
        bar                               across left
        #1(ui/ring.png)                   across right
        #1(ui/ring.png)/#0(ui/arrow.png)  ignored

      Faults
        stray  bar              has the anchor center, should have left
        stray  #1(ui/ring.png)  has the anchor center, should have right

      Corrections
        bar              x -320  to 300x30 at 30,30
        #1(ui/ring.png)  x +320  to 240x240 at 2290,30

      2 faults, 2 corrections, 0 left to fix by hand

      """
    expect run_choosing(ordinary, wide, chosen) == CommandResult { stdout: expected }
  })
}

test "a frame that stretched its icons is corrected, and they follow it" with scenarios {
  with_tool(() => {
    ordinary = `
      {"width": 1920, "height": 1080, "elements": [
        {"name": "bag", "rect": [30, 30, 300, 60], "children": [
          {"name": "gem", "art": "gem.png", "rect": [30, 30, 60, 60]},
          {"name": "key", "art": "key.png", "rect": [270, 30, 60, 60]}]}]}
      `
    wide = `
      {"width": 2560, "height": 1080, "elements": [
        {"name": "bag", "rect": [40, 30, 400, 60], "children": [
          {"name": "gem", "art": "gem.png", "rect": [40, 30, 80, 60]},
          {"name": "key", "art": "key.png", "rect": [360, 30, 80, 60]}]}]}
      `
    expected = """
      1920x1080 -> 2560x1080, interface at 100%, 3 elements paired

      Anchors
        bag      stretch  (top)
        bag/gem  stretch  (middle)
        bag/key  stretch  (middle)

      Faults
        distorted icon  bag/gem  is 80x60, should be 60x60
        distorted icon  bag/key  is 80x60, should be 60x60
        wrong size      bag      has the anchor stretch, should have left

      Corrections
        bag  x -10, width -100  to 300x60 at 30,30

      3 faults, 1 correction, 0 left to fix by hand

      """
    expect run_on(ordinary, wide) == CommandResult { stdout: expected }
  })
}

test "a click area that stayed behind is brought back to its button" with scenarios {
  with_tool(() => {
    ordinary = `
      {"width": 1920, "height": 1080, "elements": [
        {"name": "map", "art": "ring.png", "rect": [1650, 30, 240, 240]},
        {"name": "menu", "art": "gear.png", "rect": [1830, 990, 60, 60], "click": [1824, 984, 72, 72]}]}
      `
    wide = `
      {"width": 3440, "height": 1440, "elements": [
        {"name": "map", "art": "ring.png", "rect": [3080, 40, 320, 320]},
        {"name": "menu", "art": "gear.png", "rect": [3320, 1320, 80, 80], "click": [2432, 1312, 96, 96]}]}
      `
    expected = """
      1920x1080 -> 3440x1440, interface at 133%, 2 elements paired

      Anchors
        map   right  (top)
        menu  right  (bottom)

      Faults
        separated click area  menu  is 80x80 at 3320,1320, but takes clicks in 96x96 at 2432,1312

      Corrections
        menu/(click area)  x +880  to 96x96 at 3312,1312

      1 fault, 1 correction, 0 left to fix by hand

      """
    expect run_on(ordinary, wide) == CommandResult { stdout: expected }
  })
}

test "a blank sheet that covered the screen is widened, and artwork that did is centered"
    with scenarios {
  with_tool(() => {
    ordinary = `
      {"width": 1920, "height": 1080, "elements": [
        {"name": "dim", "rect": [0, 0, 1920, 1080]},
        {"name": "sky", "art": "sky.png", "rect": [0, 0, 1920, 1080]}]}
      `
    wide = `
      {"width": 2560, "height": 1080, "elements": [
        {"name": "dim", "rect": [0, 0, 1920, 1080]},
        {"name": "sky", "art": "sky.png", "rect": [0, 0, 1920, 1080]}]}
      `
    expected = """
      1920x1080 -> 2560x1080, interface at 100%, 2 elements paired

      Anchors
        dim  left  (middle)
        sky  left  (middle)

      Faults
        wrong size  dim  has the anchor left, should have stretch
        stray       sky  has the anchor left, should have center

      Corrections
        dim  width +640  to 2560x1080 at 0,0
        sky  x +320      to 1920x1080 at 320,0

      2 faults, 2 corrections, 0 left to fix by hand

      """
    expect run_on(ordinary, wide) == CommandResult { stdout: expected }
  })
}

test "a drawer that came into view stops at the edge, and a hidden one doesn't" with scenarios {
  with_tool(() => {
    ordinary = `
      {"width": 1920, "height": 1080, "elements": [
        {"name": "drawer", "rect": [1920, 0, 300, 900]},
        {"name": "spare", "rect": [1920, 950, 300, 100], "visible": false}]}
      `
    wide = `
      {"width": 2560, "height": 1080, "elements": [
        {"name": "drawer", "rect": [1920, 0, 300, 900]},
        {"name": "spare", "rect": [1920, 950, 300, 100], "visible": false}]}
      `
    expected = """
      1920x1080 -> 2560x1080, interface at 100%, 2 elements paired

      Anchors
        drawer  left  (middle)
        spare   left  (bottom)

      Faults
        stray  drawer  has the anchor left, should have right
        stray  spare   has the anchor left, should have right

      Corrections
        drawer  x +340  to 300x900 at 2260,0
        spare   x +640  to 300x100 at 2560,950

      Left after the corrections
        held back  drawer  a full correction would push something off the screen

      2 faults, 2 corrections, 1 left to fix by hand

      """
    expect run_on(ordinary, wide) == CommandResult { stdout: expected }
  })
}

test "stretching over a neighbor is corrected, unless the two overlapped already" with scenarios {
  with_tool(() => {
    ordinary = `
      {"width": 1920, "height": 1080, "elements": [
        {"name": "chat", "rect": [0, 0, 480, 300]},
        {"name": "mail", "art": "mail.png", "rect": [540, 0, 60, 60]},
        {"name": "log", "rect": [0, 750, 570, 300]},
        {"name": "tab", "art": "tab.png", "rect": [540, 750, 60, 60]}]}
      `
    wide = `
      {"width": 2560, "height": 1080, "elements": [
        {"name": "chat", "rect": [0, 0, 640, 300]},
        {"name": "mail", "art": "mail.png", "rect": [540, 0, 60, 60]},
        {"name": "log", "rect": [0, 750, 760, 300]},
        {"name": "tab", "art": "tab.png", "rect": [540, 750, 60, 60]}]}
      `
    expected = """
      1920x1080 -> 2560x1080, interface at 100%, 4 elements paired

      Anchors
        chat  stretch  (top)
        mail  left     (top)
        log   stretch  (bottom)
        tab   left     (bottom)

      Faults
        new overlap  chat  overlaps mail
        wrong size   chat  has the anchor stretch, should have left

      Corrections
        chat  width -160  to 480x300 at 0,0

      2 faults, 1 correction, 0 left to fix by hand

      """
    expect run_on(ordinary, wide) == CommandResult { stdout: expected }
  })
}

test "a slash in parentheses matches one in artwork" with scenarios {
  with_tool(() => {
    ordinary = `
      {"width": 1920, "height": 1080, "elements": [
        {"name": "hud", "children": [
          {"art": "ui/ring.png", "rect": [1650, 30, 240, 240]},
          {"art": "fx/glow.png", "rect": [30, 30, 60, 60]}]}]}
      `
    wide = `
      {"width": 2560, "height": 1080, "elements": [
        {"name": "hud", "children": [
          {"art": "ui/ring.png", "rect": [1970, 30, 240, 240]},
          {"art": "fx/glow.png", "rect": [350, 30, 60, 60]}]}]}
      `
    chosen = `[{"element": "hud/*(ui/*)", "across": "natural"}]`
    expected = """
      1920x1080 -> 2560x1080, interface at 100%, 3 elements paired

      Anchors
        hud                  stretch  (middle)
        hud/#0(ui/ring.png)  center   (top)
        hud/#1(fx/glow.png)  center   (top)

      Your choices
        hud/#0(ui/ring.png)  across right

      Faults
        stray  hud/#0(ui/ring.png)  has the anchor center, should have right

      Corrections
        hud/#0(ui/ring.png)  x +320  to 240x240 at 2290,30

      1 fault, 1 correction, 0 left to fix by hand

      """
    expect run_choosing(ordinary, wide, chosen) == CommandResult { stdout: expected }
  })
}

test "captures that are given in the wrong order are refused" with scenarios {
  with_tool(() => {
    ordinary = `
      {"width": 1920, "height": 1080, "elements": [
        {"name": "map", "art": "ring.png", "rect": [1650, 30, 240, 240]}]}
      `
    wide = ordinary.replace("1920", "2560")
    expect run_on(wide, ordinary)
      == refusal("the second screen is the narrower one; give the ordinary capture first")
  })
}
