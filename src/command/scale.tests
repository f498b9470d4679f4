// These tests run the command, and are about `--scale`.
import json
import server/scenarios { CommandResult, read_file }
import ../main { refusal, run_on, with_tool }

const hud_capture = `
  {"width": 1920, "height": 1080, "elements": [
    {"name": "health", "art": "hp.png", "rect": [24, 24, 360, 36]},
    {"name": "map", "art": "ring.png", "rect": [1656, 24, 240, 240]},
    {"name": "cross", "art": "cross.png", "rect": [936, 516, 48, 48]},
    {"name": "ammo", "art": "ammo.png", "rect": [1752, 996, 144, 60]}]}
  `

// Everything is in its place, at a scale that wouldn't be guessed.
const hud_at_125 = `
  {"width": 3440, "height": 1440, "elements": [
    {"name": "health", "art": "hp.png", "rect": [30, 30, 450, 45]},
    {"name": "map", "art": "ring.png", "rect": [3110, 30, 300, 300]},
    {"name": "cross", "art": "cross.png", "rect": [1690, 690, 60, 60]},
    {"name": "ammo", "art": "ammo.png", "rect": [3230, 1335, 180, 75]}]}
  `

test "a healthy interface is left alone at the scale that's given" with scenarios {
  with_tool(() => {
    expected = """
      1920x1080 -> 3440x1440, interface at 125%, 4 elements paired

      Anchors
        health  left    top
        map     right   top
        cross   center  middle
        ammo    right   bottom

      0 faults, 0 corrections, 0 left to fix by hand

      """
    expect run_on(hud_capture, hud_at_125, "--scale 125") == CommandResult { stdout: expected }

    guessed = run_on(hud_capture, hud_at_125).stdout
    expect guessed.contains("interface at 133%") and guessed.contains("4 corrections")
  })
}

test "a stray is corrected at the scale that's given" with scenarios {
  with_tool(() => {
    expected = """
      1920x1080 -> 3440x1440, interface at 125%, 4 elements paired

      Anchors
        health  left    top
        map     left    top
        cross   center  middle
        ammo    right   bottom

      Faults
        stray  map  has the anchor left, should have right

      Corrections
        map  x +1040  to 300x300 at 3110,30

      1 fault, 1 correction, 0 left to fix by hand

      """
    expect run_on(hud_capture, hud_at_125.replace("3110", "2070"), "--scale 125 --fixed e.json")
      == CommandResult { stdout: expected }
    expect json.equals(read_file("e.json") else "", hud_at_125)
  })
}

test "a scale may have a fraction, which the heading rounds" with scenarios {
  with_tool(() => {
    wide = `
      {"width": 2560, "height": 1080, "elements": [
        {"name": "health", "art": "hp.png", "rect": [32, 32, 480, 48]},
        {"name": "map", "art": "ring.png", "rect": [2208, 32, 320, 320]},
        {"name": "cross", "art": "cross.png", "rect": [1248, 508, 64, 64]},
        {"name": "ammo", "art": "ammo.png", "rect": [2336, 968, 192, 80]}]}
      `
    expected = """
      1920x1080 -> 2560x1080, interface at 133%, 4 elements paired

      Anchors
        health  (left)    top
        map     (right)   top
        cross   (center)  middle
        ammo    (right)   bottom

      0 faults, 0 corrections, 0 left to fix by hand

      """
    expect run_on(hud_capture, wide, "--scale 133.33") == CommandResult { stdout: expected }
    expect run_on(hud_capture, wide, "--scale 112.5").stdout.contains("interface at 113%")
  })
}

test "a scale that isn't a percent from 10 to 1000 is refused, and nothing is printed or saved"
    with scenarios {
  with_tool(() => {
    value = each("1.25", "9.99", "1000.01", "133.333", "125%", "-125", "-x", "")
    expect run_on(hud_capture, hud_at_125, "--out e --fixed f --scale {value}")
      == refusal("--scale must be a percent from 10 to 1000, with at most two digits after a point")
    expect read_file("e") == none and read_file("f") == none
  })
}
