// These tests run the command, and are about which elements are paired.
import server/scenarios { CommandResult, run_command, write_file }
import ../main { run_on, wide_capture, with_tool }

test "elements with no partner are listed" with scenarios {
  with_tool(() => {
    write_file("c.json", wide_capture.replace("map", "radar"))
    expected = """
      1920x1080 -> 2560x1080, interface at 100%, 0 elements paired

      Not paired, and so not checked
        map    only in the ordinary capture
        radar  only in the ultrawide capture

      0 faults, 0 corrections, 0 left to fix by hand

      """
    expect run_command("a.json c.json") == CommandResult { stdout: expected }
  })
}

test "an enlarged ring isn't taken for a missing one that had its new size" with scenarios {
  with_tool(() => {
    ordinary = `
      {"width": 1920, "height": 1080, "elements": [
        {"art": "ring.png", "rect": [150, 60, 60, 60]},
        {"art": "gem.png", "rect": [150, 60, 120, 120]},
        {"art": "ring.png", "rect": [1690, 970, 80, 80]}]}
      `
    wide = `
      {"width": 2560, "height": 1080, "elements": [
        {"art": "ring.png", "rect": [200, 80, 80, 80]},
        {"art": "gem.png", "rect": [200, 80, 160, 160]}]}
      `
    expected = """
      1920x1080 -> 2560x1080, interface at 100%, 2 elements paired

      Anchors
        #0(ring.png)  stretch  adrift
        #1(gem.png)   stretch  adrift

      Not paired, and so not checked
        #2(ring.png)  only in the ordinary capture

      Faults
        wrong size  #0(ring.png)  has the anchor stretch, should have left
        wrong size  #1(gem.png)   has the anchor stretch, should have left

      Corrections
        #0(ring.png)  x -50, y -20, width -20, height -20  to 60x60 at 150,60
        #1(gem.png)   x -50, y -20, width -40, height -40  to 120x120 at 150,60

      2 faults, 2 corrections, 0 left to fix by hand

      """
    expect run_on(ordinary, wide) == CommandResult { stdout: expected }
  })
}
