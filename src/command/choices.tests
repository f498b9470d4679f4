// These tests run the command, and are about `--choices`.
import json
import server/scenarios { CommandResult, read_file, run_command }
import ../main { dialog_capture, ordinary_capture, refusal, run_choosing, wide_capture, with_tool }

test "an empty list of choices changes nothing" with scenarios {
  with_tool(() => {
    expect run_choosing(ordinary_capture, wide_capture, "[]") == run_command("a.json b.json")
  })
}

test "choices that can't be used are refused, and nothing is printed or saved" with scenarios {
  with_tool(() => {
    (chosen, message) = each(
      (
        `[{"element": "title", "across": "top"}]`,
        "[0].across: must be left, center, right or natural",
      ),
      (`[{"element": "title"}]`, "[0]: needs across, down or ignore"),
      ("[", "must be JSON, but ends too soon"),
    )

    wide = dialog_capture.replace("1920", "2560")
    expect run_choosing(dialog_capture, wide, chosen, "--out e --fixed f")
      == refusal("choices.json: {message}")
    expect run_command("a.json b.json --out e --choices x")
      == refusal(`"x": no such file or folder`)
    expect read_file("e") == none and read_file("f") == none
  })
}

test "an output never replaces the choices" with scenarios {
  with_tool(() => {
    options = each("--out ./choices.json --fixed e", "--out e --fixed ./choices.json")
    expect run_choosing(ordinary_capture, wide_capture, "[]", options)
      == refusal("./choices.json would overwrite your choices")
    expect read_file("choices.json") == "[]" and read_file("e") == none
  })
}

test "a star matches an unnamed element whose artwork is in a folder" with scenarios {
  with_tool(() => {
    ordinary = `
      {"width": 1920, "height": 1080, "elements": [
        {"name": "bar", "art": "bar.png", "rect": [30, 30, 300, 30]},
        {"art": "ui/ring.png", "rect": [1650, 30, 240, 240], "children": [
          {"art": "ui/arrow.png", "rect": [1758, 138, 24, 24]}]}]}
      `
    wide = `
      {"width": 2560, "height": 1080, "elements": [
        {"name": "bar", "art": "bar.png", "rect": [350, 30, 300, 30]},
        {"art": "ui/ring.png", "rect": [1970, 30, 240, 240], "children": [
          {"art": "ui/arrow.png", "rect": [2078, 138, 24, 24]}]}]}
      `
    chosen = `[{"element": "*", "across": "natural"}, {"element": "*/*", "ignore": true}]`
    expected = """
      1920x1080 -> 2560x1080, interface at 100%, 3 elements paired

      Anchors
        bar                               center    (top)
        #1(ui/ring.png)                   center    (top)
        #1(ui/ring.png)/#0(ui/arrow.png)  (center)  (middle)

      Your choices
        bar                               across left
        #1(ui/ring.png)                   across right
        #1(ui/ring.png)/#0(ui/arrow.png)  ignored

      Faults
        stray  bar              has the anchor center, should have left
        stray  #1(ui/ring.png)  has the anchor center, should have right

      Corrections
        bar              x -320  to 300x30 at 30,30
        #1(ui/ring.png)  x +320  to 240x240 at 2290,30

      2 faults, 2 corrections, 0 left to fix by hand

      """
    expect run_choosing(ordinary, wide, chosen) == CommandResult { stdout: expected }
  })
}

test "a slash in parentheses matches one in artwork" with scenarios {
  with_tool(() => {
    ordinary = `
      {"width": 1920, "height": 1080, "elements": [
        {"name": "hud", "children": [
          {"art": "ui/ring.png", "rect": [1650, 30, 240, 240]},
          {"art": "fx/glow.png", "rect": [30, 30, 60, 60]}]}]}
      `
    wide = `
      {"width": 2560, "height": 1080, "elements": [
        {"name": "hud", "children": [
          {"art": "ui/ring.png", "rect": [1970, 30, 240, 240]},
          {"art": "fx/glow.png", "rect": [350, 30, 60, 60]}]}]}
      `
    chosen = `[{"element": "hud/*(ui/*)", "across": "natural"}]`
    expected = """
      1920x1080 -> 2560x1080, interface at 100%, 3 elements paired

      Anchors
        hud                  stretch  (middle)
        hud/#0(ui/ring.png)  center   (top)
        hud/#1(fx/glow.png)  center   (top)

      Your choices
        hud/#0(ui/ring.png)  across right

      Faults
        stray  hud/#0(ui/ring.png)  has the anchor center, should have right

      Corrections
        hud/#0(ui/ring.png)  x +320  to 240x240 at 2290,30

      1 fault, 1 correction, 0 left to fix by hand

      """
    expect run_choosing(ordinary, wide, chosen) == CommandResult { stdout: expected }
  })
}

test "what's ignored is in no fault, and a choice that matches nothing is listed" with scenarios {
  with_tool(() => {
    ordinary = `
      {"width": 1920, "height": 1080, "elements": [
        {"name": "health", "art": "hp.png", "rect": [30, 30, 360, 36], "children": [
          {"art": "fill.png", "rect": [33, 33, 300, 30]}]},
        {"name": "map", "art": "ring.png", "rect": [1650, 30, 240, 240]},
        {"name": "tip", "art": "tip.png", "rect": [700, 500, 200, 60], "children": [
          {"art": "coin.png", "rect": [710, 510, 40, 40]}]}]}
      `
    wide = `
      {"width": 2560, "height": 1080, "elements": [
        {"name": "health", "art": "hp.png", "rect": [30, 30, 360, 36], "children": [
          {"art": "fill.png", "rect": [33, 33, 200, 30]}]},
        {"name": "map", "art": "ring.png", "rect": [2290, 30, 240, 240]},
        {"name": "tip", "art": "tip.png", "rect": [2300, 100, 200, 60], "children": [
          {"art": "coin.png", "rect": [2400, 110, 60, 40]}]}]}
      `
    chosen = `
      [{"element": "health/*(fill.png)", "ignore": true},
       {"element": "boss", "across": "center"},
       {"element": "tip", "ignore": true},
       {"element": "tip", "across": "left"}]
      `
    expected = """
      1920x1080 -> 2560x1080, interface at 100%, 5 elements paired

      Anchors
        health               left    (top)
        health/#0(fill.png)  adrift  (middle)
        map                  right   (top)
        tip                  adrift  adrift
        tip/#0(coin.png)     adrift  (middle)

      Your choices
        health/#0(fill.png)  ignored
        tip                  ignored
        boss                 matches no paired element

      0 faults, 0 corrections, 0 left to fix by hand

      """
    expect run_choosing(ordinary, wide, chosen) == CommandResult { stdout: expected }
  })
}

test "ignoring one slot of a healthy row doesn't tear the next one off" with scenarios {
  with_tool(() => {
    ordinary = `
      {"width": 1920, "height": 1080, "elements": [
        {"name": "s0", "art": "slot.png", "rect": [65, 990, 190, 80]},
        {"name": "s1", "art": "slot.png", "rect": [265, 990, 190, 80]},
        {"name": "s2", "art": "slot.png", "rect": [465, 990, 190, 80]},
        {"name": "s3", "art": "slot.png", "rect": [665, 990, 190, 80]},
        {"name": "s4", "art": "slot.png", "rect": [865, 990, 190, 80]}]}
      `
    wide = ordinary.replace("1920", "2560")
    expected = """
      1920x1080 -> 2560x1080, interface at 100%, 5 elements paired

      Anchors
        s0  left  (bottom)
        s1  left  (bottom)
        s2  left  (bottom)
        s3  left  (bottom)
        s4  left  (bottom)

      Your choices
        s3  ignored

      0 faults, 0 corrections, 0 left to fix by hand

      """
    expect run_choosing(ordinary, wide, `[{"element": "s3", "ignore": true}]`)
      == CommandResult { stdout: expected }
  })
}

test "natural anchors take an interface from the middle to the edges" with scenarios {
  with_tool(() => {
    ordinary = `
      {"width": 1920, "height": 1080, "elements": [
        {"name": "sky", "art": "sky.png", "rect": [0, 0, 1920, 1080]},
        {"name": "health", "art": "hp.png", "rect": [30, 30, 360, 36]},
        {"name": "map", "art": "ring.png", "rect": [1650, 30, 240, 240], "children": [
          {"art": "arrow.png", "rect": [1758, 138, 24, 24]}]},
        {"art": "slot.png", "rect": [1180, 990, 60, 60]},
        {"art": "slot.png", "rect": [1260, 990, 60, 60]}]}
      `
    wide = `
      {"width": 2560, "height": 1080, "elements": [
        {"name": "sky", "art": "sky.png", "rect": [0, 0, 2560, 1080]},
        {"name": "health", "art": "hp.png", "rect": [350, 30, 360, 36]},
        {"name": "map", "art": "ring.png", "rect": [1970, 30, 240, 240], "children": [
          {"art": "arrow.png", "rect": [2078, 138, 24, 24]}]},
        {"art": "slot.png", "rect": [1500, 990, 60, 60]},
        {"art": "slot.png", "rect": [1580, 990, 60, 60]}]}
      `
    chosen = `[{"element": "*", "across": "natural"}]`
    expected = """
      1920x1080 -> 2560x1080, interface at 100%, 6 elements paired

      Anchors
        sky                stretch   (middle)
        health             center    (top)
        map                center    (top)
        map/#0(arrow.png)  (center)  (middle)
        #3(slot.png)       center    (bottom)
        #4(slot.png)       center    (bottom)

      Your choices
        health        across left
        map           across right
        #3(slot.png)  across center
        #4(slot.png)  across center

      Faults
        stray  health  has the anchor center, should have left
        stray  map     has the anchor center, should have right

      Corrections
        health  x -320  to 360x36 at 30,30
        map     x +320  to 240x240 at 2290,30

      2 faults, 2 corrections, 0 left to fix by hand

      """
    expect run_choosing(ordinary, wide, chosen) == CommandResult { stdout: expected }
  })
}

test "the center takes an interface to the middle, and a later choice overrides an earlier one"
    with scenarios {
  with_tool(() => {
    ordinary = `
      {"width": 1920, "height": 1080, "elements": [
        {"name": "health", "art": "hp.png", "rect": [30, 30, 360, 36]},
        {"name": "map", "art": "ring.png", "rect": [1650, 30, 240, 240]},
        {"name": "menu", "art": "gear.png", "rect": [1830, 990, 60, 60], "click": [1824, 984, 72, 72]}]}
      `
    wide = `
      {"width": 5120, "height": 1440, "elements": [
        {"name": "health", "art": "hp.png", "rect": [40, 40, 480, 48]},
        {"name": "map", "art": "ring.png", "rect": [4760, 40, 320, 320]},
        {"name": "menu", "art": "gear.png", "rect": [5000, 1320, 80, 80], "click": [4992, 1312, 96, 96]}]}
      `
    chosen = `[{"element": "*", "across": "center"}, {"element": "m*p", "across": "right"}]`
    expected = """
      1920x1080 -> 5120x1440, interface at 133%, 3 elements paired

      Anchors
        health  left   (top)
        map     right  (top)
        menu    right  (bottom)

      Your choices
        health  across center
        map     across right
        menu    across center

      Faults
        stray  health  has the anchor left, should have center
        stray  menu    has the anchor right, should have center

      Corrections
        health  x +1280  to 480x48 at 1320,40
        menu    x -1280  to 80x80 at 3720,1320

      2 faults, 2 corrections, 0 left to fix by hand

      """
    expect run_choosing(ordinary, wide, chosen) == CommandResult { stdout: expected }
  })
}

test "a chosen anchor undoes stretching, and then changes nothing for what's inside"
    with scenarios {
  with_tool(() => {
    ordinary = `
      {"width": 1920, "height": 1080, "elements": [
        {"name": "logo", "art": "logo.png", "rect": [360, 100, 1200, 300]},
        {"name": "chat", "rect": [30, 800, 450, 240], "children": [
          {"name": "send", "art": "send.png", "rect": [420, 990, 48, 36]}]}]}
      `
    wide = `
      {"width": 2560, "height": 1080, "elements": [
        {"name": "logo", "art": "logo.png", "rect": [480, 100, 1600, 300]},
        {"name": "chat", "rect": [40, 800, 600, 240], "children": [
          {"name": "send", "art": "send.png", "rect": [580, 990, 48, 36]}]}]}
      `
    chosen = `
      [{"element": "logo", "across": "center"},
       {"element": "chat", "across": "left"},
       {"element": "chat/send", "across": "left"}]
      `
    expected = """
      1920x1080 -> 2560x1080, interface at 100%, 3 elements paired

      Anchors
        logo       stretch  (top)
        chat       stretch  (bottom)
        chat/send  right    (bottom)

      Your choices
        logo       across center
        chat       across left
        chat/send  across (left)

      Faults
        wrong size  logo  has the anchor stretch, should have center
        wrong size  chat  has the anchor stretch, should have left

      Corrections
        logo  x +200, width -400  to 1200x300 at 680,100
        chat  x -10, width -150   to 450x240 at 30,800

      2 faults, 2 corrections, 0 left to fix by hand

      """
    expect run_choosing(ordinary, wide, chosen) == CommandResult { stdout: expected }
  })
}

test "a title that's kept left doesn't have its dialog centered" with scenarios {
  with_tool(() => {
    ordinary = `
      {"width": 1920, "height": 1080, "elements": [
        {"name": "title", "art": "title.png", "rect": [760, 300, 400, 60]},
        {"name": "ok", "art": "ok.png", "rect": [700, 600, 160, 60]},
        {"name": "cancel", "art": "no.png", "rect": [1060, 600, 160, 60]}]}
      `
    wide = ordinary.replace("1920", "2560")
    chosen = `[{"element": "title", "across": "left"}]`
    expected = """
      1920x1080 -> 2560x1080, interface at 100%, 3 elements paired

      Anchors
        title   left  (top)
        ok      left  (middle)
        cancel  left  (middle)

      Your choices
        title  across left

      0 faults, 0 corrections, 0 left to fix by hand

      """
    expect run_choosing(ordinary, wide, chosen) == CommandResult { stdout: expected }
  })
}

test "a chosen anchor stops at the screen's edge, and may cause an overlap" with scenarios {
  with_tool(() => {
    ordinary = `
      {"width": 1920, "height": 1080, "elements": [
        {"name": "banner", "art": "banner.png", "rect": [-200, 500, 400, 60]},
        {"name": "quest", "art": "scroll.png", "rect": [700, 30, 200, 60]},
        {"name": "compass", "art": "compass.png", "rect": [1000, 30, 120, 60]}]}
      `
    wide = `
      {"width": 2560, "height": 1080, "elements": [
        {"name": "banner", "art": "banner.png", "rect": [120, 500, 400, 60]},
        {"name": "quest", "art": "scroll.png", "rect": [1020, 30, 200, 60]},
        {"name": "compass", "art": "compass.png", "rect": [1320, 30, 120, 60]}]}
      `
    chosen = `[{"element": "banner", "across": "left"}, {"element": "quest", "across": "right"}]`
    expected = """
      1920x1080 -> 2560x1080, interface at 100%, 3 elements paired

      Anchors
        banner   center  (middle)
        quest    center  (top)
        compass  center  (top)

      Your choices
        banner  across left
        quest   across right

      Faults
        stray  banner  has the anchor center, should have left
        stray  quest   has the anchor center, should have right

      Corrections
        banner  x -120  to 400x60 at 0,500
        quest   x +320  to 200x60 at 1340,30

      Left after the corrections
        held back    banner  a full correction would push something off the screen
        new overlap  quest   overlaps compass

      2 faults, 2 corrections, 2 left to fix by hand

      """
    expect run_choosing(ordinary, wide, chosen) == CommandResult { stdout: expected }
  })
}

test "anchors are chosen along both axes, and overridden field by field" with scenarios {
  with_tool(() => {
    ordinary = `
      {"width": 1920, "height": 1080, "elements": [
        {"name": "health", "art": "hp.png", "rect": [30, 990, 360, 36]},
        {"name": "ammo", "art": "ammo.png", "rect": [1740, 990, 150, 60]}]}
      `
    wide = `
      {"width": 3440, "height": 1440, "elements": [
        {"name": "health", "art": "hp.png", "rect": [790, 1170, 360, 36]},
        {"name": "ammo", "art": "ammo.png", "rect": [2500, 1170, 150, 60]}]}
      `
    chosen = `
      [{"element": "*", "across": "natural", "down": "natural"},
       {"element": "health", "down": "middle"}]
      `
    expected = """
      1920x1080 -> 3440x1440, interface at 100%, 2 elements paired

      Anchors
        health  center  middle
        ammo    center  middle

      Your choices
        health  across left, down middle
        ammo    across right, down bottom

      Faults
        stray  health  has the anchor center, should have left
        stray  ammo    has the anchor center, should have right

      Corrections
        health  x -760          to 360x36 at 30,1170
        ammo    x +760, y +180  to 150x60 at 3260,1350

      2 faults, 2 corrections, 0 left to fix by hand

      """
    expect run_choosing(ordinary, wide, chosen, "--scale 100") == CommandResult { stdout: expected }
  })
}

test "both saved files include what the choices cause" with scenarios {
  with_tool(() => {
    chosen = `[{"element": "map", "across": "center"}]`
    expect run_choosing(ordinary_capture, wide_capture, chosen, "--out e --fixed f").exit_code == 0
    expect read_file("e") == `
      [
        {"element":"map","path":[0],"target":"rect","dx":320,"dy":0,"dwidth":0,"dheight":0,"result":[2020,20,200,200]}
      ]

      `
    expected = wide_capture.replace("1700", "2020").replace("1790", "2110")
    expect json.equals(read_file("f") else "", expected)
  })
}
