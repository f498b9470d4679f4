// These tests run the command, and are about parents that have no size.
import server/scenarios { CommandResult }
import ../main { run_on, with_tool }

test "a root with four zeros in both captures is a wrapper" with scenarios {
  with_tool(() => {
    ordinary = `
      {"width": 1920, "height": 1080, "elements": [
        {"name": "root", "rect": [0, 0, 0, 0], "children": [
          {"name": "map", "art": "ring.png", "rect": [1650, 30, 240, 240]},
          {"name": "cross", "art": "x.png", "rect": [936, 516, 48, 48]},
          {"name": "ammo", "art": "ammo.png", "rect": [1740, 990, 150, 60]}]}]}
      `
    wide = `
      {"width": 2560, "height": 1080, "elements": [
        {"name": "root", "rect": [0, 0, 0, 0], "children": [
          {"name": "map", "art": "ring.png", "rect": [2290, 30, 240, 240]},
          {"name": "cross", "art": "x.png", "rect": [1256, 516, 48, 48]},
          {"name": "ammo", "art": "ammo.png", "rect": [1740, 990, 150, 60]}]}]}
      `
    expected = """
      1920x1080 -> 2560x1080, interface at 100%, 4 elements paired

      Anchors
        root        stretch  (middle)
        root/map    right    (top)
        root/cross  center   (middle)
        root/ammo   left     (bottom)

      Faults
        stray  root/ammo  has the anchor left, should have right

      Corrections
        root/ammo  x +640  to 150x60 at 2380,990

      1 fault, 1 correction, 0 left to fix by hand

      """
    expect run_on(ordinary, wide) == CommandResult { stdout: expected }
  })
}

test "a parent with a place and no size is a point that its children follow" with scenarios {
  with_tool(() => {
    ordinary = `
      {"width": 1920, "height": 1080, "elements": [
        {"name": "pivot", "rect": [1800, 100, 0, 0], "children": [
          {"name": "icon", "art": "i.png", "rect": [1710, 100, 60, 60]}]}]}
      `
    wide = ordinary.replace("1920", "2560")
    expected = """
      1920x1080 -> 2560x1080, interface at 100%, 2 elements paired

      Anchors
        pivot       left    (top)
        pivot/icon  (left)  (bottom)

      Faults
        stray  pivot  has the anchor left, should have right

      Corrections
        pivot  x +640  to 0x0 at 2440,100

      1 fault, 1 correction, 0 left to fix by hand

      """
    expect run_on(ordinary, wide) == CommandResult { stdout: expected }
  })
}
