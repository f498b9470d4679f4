// These tests run the command, and are about what covers the screen.
import server/scenarios { CommandResult }
import ../main { run_on, with_tool }

test "a blank sheet that covered the screen is widened, and artwork that did is centered"
    with scenarios {
  with_tool(() => {
    ordinary = `
      {"width": 1920, "height": 1080, "elements": [
        {"name": "dim", "rect": [0, 0, 1920, 1080]},
        {"name": "sky", "art": "sky.png", "rect": [0, 0, 1920, 1080]}]}
      `
    wide = `
      {"width": 2560, "height": 1080, "elements": [
        {"name": "dim", "rect": [0, 0, 1920, 1080]},
        {"name": "sky", "art": "sky.png", "rect": [0, 0, 1920, 1080]}]}
      `
    expected = """
      1920x1080 -> 2560x1080, interface at 100%, 2 elements paired

      Anchors
        dim  left  (middle)
        sky  left  (middle)

      Faults
        wrong size  dim  has the anchor left, should have stretch
        stray       sky  has the anchor left, should have center

      Corrections
        dim  width +640  to 2560x1080 at 0,0
        sky  x +320      to 1920x1080 at 320,0

      2 faults, 2 corrections, 0 left to fix by hand

      """
    expect run_on(ordinary, wide) == CommandResult { stdout: expected }
  })
}

test "a zoomed backdrop is left alone, in a parent that's zoomed with it or a centered frame"
    with scenarios {
  with_tool(() => {
    ordinary = `
      {"width": 1920, "height": 1080, "elements": [
        {"name": "scene", "rect": [0, 0, 1920, 1080], "children": [
          {"name": "sky", "art": "sky.png", "rect": [0, 0, 1920, 1080]}]},
        {"name": "frame", "rect": [0, 0, 1920, 1080], "children": [
          {"name": "hills", "art": "hills.png", "rect": [0, 0, 1920, 1080]}]}]}
      `
    wide = `
      {"width": 2560, "height": 1080, "elements": [
        {"name": "scene", "rect": [0, -180, 2560, 1440], "children": [
          {"name": "sky", "art": "sky.png", "rect": [0, -180, 2560, 1440]}]},
        {"name": "frame", "rect": [320, 0, 1920, 1080], "children": [
          {"name": "hills", "art": "hills.png", "rect": [0, -180, 2560, 1440]}]}]}
      `
    expected = """
      1920x1080 -> 2560x1080, interface at 100%, 4 elements paired

      Anchors
        scene        stretch  adrift
        scene/sky    stretch  stretch
        frame        center   (middle)
        frame/hills  adrift   adrift

      0 faults, 0 corrections, 0 left to fix by hand

      """
    expect run_on(ordinary, wide) == CommandResult { stdout: expected }
  })
}
