// These tests run the command, and are about `--skip`.
import json
import server/scenarios { CommandResult, read_file }
import ../main { ordinary_capture, refusal, run_choosing, run_on, wide_capture, with_tool }

const corners_capture = `
  {"width": 1920, "height": 1080, "elements": [
    {"name": "health", "art": "hp.png", "rect": [30, 30, 360, 36]},
    {"name": "map", "art": "ring.png", "rect": [1650, 30, 240, 240]},
    {"name": "chat", "art": "chat.png", "rect": [30, 800, 450, 240]},
    {"name": "ammo", "art": "ammo.png", "rect": [1740, 990, 150, 60]}]}
  `

// Two have stayed behind, and three are off by a few pixels.
const corners_astray = `
  {"width": 2560, "height": 1080, "elements": [
    {"name": "health", "art": "hp.png", "rect": [36, 24, 360, 36]},
    {"name": "map", "art": "ring.png", "rect": [1650, 30, 240, 240]},
    {"name": "chat", "art": "chat.png", "rect": [37, 800, 450, 240]},
    {"name": "ammo", "art": "ammo.png", "rect": [1740, 995, 150, 60]}]}
  `

test "a small correction is skipped, and a larger one keeps its small amounts" with scenarios {
  with_tool(() => {
    expected = """
      1920x1080 -> 2560x1080, interface at 100%, 4 elements paired

      Anchors
        health  slide  adrift
        map     left   (top)
        chat    slide  (bottom)
        ammo    left   adrift

      Faults
        stray  health  has the anchor slide, should have left
        stray  map     has the anchor left, should have right
        stray  chat    has the anchor slide, should have left
        stray  ammo    has the anchor left, should have right

      Corrections
        map   x +640        to 240x240 at 2290,30
        chat  x -7          to 450x240 at 30,800
        ammo  x +640, y -5  to 150x60 at 2380,990

      Skipped
        health  x -6, y +6

      4 faults, 3 corrections, 0 left to fix by hand

      """
    expect run_on(corners_capture, corners_astray, "--skip 6") == CommandResult { stdout: expected }
  })
}

test "what's in a skipped element is placed by where that really is" with scenarios {
  with_tool(() => {
    ordinary = `
      {"width": 1920, "height": 1080, "elements": [
        {"name": "chat", "art": "chat.png", "rect": [30, 800, 450, 240], "children": [
          {"name": "send", "art": "send.png", "rect": [420, 990, 48, 36]},
          {"name": "tab", "art": "tab.png", "rect": [40, 810, 90, 30]}]}]}
      `
    wide = `
      {"width": 2560, "height": 1080, "elements": [
        {"name": "chat", "art": "chat.png", "rect": [36, 800, 450, 240], "children": [
          {"name": "send", "art": "send.png", "rect": [626, 990, 48, 36]},
          {"name": "tab", "art": "tab.png", "rect": [46, 810, 90, 30]}]}]}
      `
    expected = """
      1920x1080 -> 2560x1080, interface at 100%, 3 elements paired

      Anchors
        chat       slide   (bottom)
        chat/send  adrift  (bottom)
        chat/tab   (left)  (top)

      Faults
        stray  chat       has the anchor slide, should have left
        stray  chat/send  isn't where it was in its parent

      Corrections
        chat/send  x -200  to 48x36 at 426,990

      Skipped
        chat  x -6

      2 faults, 1 correction, 0 left to fix by hand

      """
    expect run_on(ordinary, wide, "--skip 8") == CommandResult { stdout: expected }
  })
}

test "a skipped icon or click area is left to fix by hand" with scenarios {
  with_tool(() => {
    ordinary = `
      {"width": 1920, "height": 1080, "elements": [
        {"name": "map", "art": "ring.png", "rect": [1650, 30, 240, 240], "children": [
          {"name": "zoom", "art": "plus.png", "rect": [1700, 200, 40, 40], "click": [1700, 200, 40, 40]}]},
        {"name": "coin", "art": "coin.png", "rect": [30, 30, 40, 40]}]}
      `
    wide = `
      {"width": 2560, "height": 1080, "elements": [
        {"name": "map", "art": "ring.png", "rect": [1650, 30, 240, 240], "children": [
          {"name": "zoom", "art": "plus.png", "rect": [1700, 200, 40, 40], "click": [1707, 200, 40, 40]}]},
        {"name": "coin", "art": "coin.png", "rect": [30, 30, 46, 40]}]}
      `
    expected = """
      1920x1080 -> 2560x1080, interface at 100%, 3 elements paired

      Anchors
        map       left     (top)
        map/zoom  (left)   (bottom)
        coin      stretch  (top)

      Faults
        distorted icon        coin      is 46x40, should be 40x40
        separated click area  map/zoom  is 40x40 at 1700,200, but takes clicks in 40x40 at 1707,200
        stray                 map       has the anchor left, should have right

      Corrections
        map  x +640  to 240x240 at 2290,30

      Skipped
        map/zoom/(click area)  x -7
        coin                   width -6

      Left after the corrections
        distorted icon        coin      is 46x40, should be 40x40
        separated click area  map/zoom  is 40x40 at 2340,200, but takes clicks in 40x40 at 2347,200

      3 faults, 1 correction, 2 left to fix by hand

      """
    expect run_on(ordinary, wide, "--skip 8") == CommandResult { stdout: expected }
  })
}

test "what has a chosen anchor isn't skipped" with scenarios {
  with_tool(() => {
    chosen = `[{"element": "health", "across": "left"}]`
    expected = """
      1920x1080 -> 2560x1080, interface at 100%, 4 elements paired

      Anchors
        health  slide  adrift
        map     left   (top)
        chat    slide  (bottom)
        ammo    left   adrift

      Your choices
        health  across left

      Faults
        stray  health  has the anchor slide, should have left
        stray  map     has the anchor left, should have right
        stray  chat    has the anchor slide, should have left
        stray  ammo    has the anchor left, should have right

      Corrections
        health  x -6, y +6    to 360x36 at 30,30
        map     x +640        to 240x240 at 2290,30
        ammo    x +640, y -5  to 150x60 at 2380,990

      Skipped
        chat  x -7

      4 faults, 3 corrections, 0 left to fix by hand

      """
    expect run_choosing(corners_capture, corners_astray, chosen, "--skip 8")
      == CommandResult { stdout: expected }
  })
}

test "every correction may be skipped" with scenarios {
  with_tool(() => {
    expected = """
      1920x1080 -> 2560x1080, interface at 100%, 4 elements paired

      Anchors
        health  slide  adrift
        map     left   (top)
        chat    slide  (bottom)
        ammo    left   adrift

      Faults
        stray  health  has the anchor slide, should have left
        stray  map     has the anchor left, should have right
        stray  chat    has the anchor slide, should have left
        stray  ammo    has the anchor left, should have right

      Skipped
        health  x -6, y +6
        map     x +640
        chat    x -7
        ammo    x +640, y -5

      4 faults, 0 corrections, 0 left to fix by hand

      """
    expect run_on(corners_capture, corners_astray, "--skip 1000")
      == CommandResult { stdout: expected }
  })
}

test "--skip 0 skips nothing" with scenarios {
  with_tool(() => {
    expected = """
      1920x1080 -> 2560x1080, interface at 100%, 4 elements paired

      Anchors
        health  slide  adrift
        map     left   (top)
        chat    slide  (bottom)
        ammo    left   adrift

      Faults
        stray  health  has the anchor slide, should have left
        stray  map     has the anchor left, should have right
        stray  chat    has the anchor slide, should have left
        stray  ammo    has the anchor left, should have right

      Corrections
        health  x -6, y +6    to 360x36 at 30,30
        map     x +640        to 240x240 at 2290,30
        chat    x -7          to 450x240 at 30,800
        ammo    x +640, y -5  to 150x60 at 2380,990

      4 faults, 4 corrections, 0 left to fix by hand

      """
    expect run_on(corners_capture, corners_astray, "--skip 0") == CommandResult { stdout: expected }
    expect run_on(corners_capture, corners_astray) == CommandResult { stdout: expected }
  })
}

test "a --skip that isn't a whole number from 0 to 1000 is refused, with nothing printed or saved"
    with scenarios {
  with_tool(() => {
    value = each("2.5", "1001", "-1", "+8", "8px", "-x", "")
    expect run_on(corners_capture, corners_astray, "--out e --fixed f --skip {value}")
      == refusal("--skip must be a whole number from 0 to 1000, in digits")
    expect read_file("e") == none and read_file("f") == none
  })
}

test "a skipped correction is in neither saved file" with scenarios {
  with_tool(() => {
    wide = wide_capture.replace("1790", "1797")
    expect run_on(ordinary_capture, wide, "--skip 8 --out e --fixed f").exit_code == 0
    expect read_file("e") == `
      [
        {"element":"map","path":[0],"target":"rect","dx":640,"dy":0,"dwidth":0,"dheight":0,"result":[2340,20,200,200]}
      ]

      `
    expect json.equals(read_file("f") else "", wide.replace("1700", "2340").replace("1797", "2437"))
  })
}
