// These tests run the real main on a simulated machine.
import server/scenarios { CommandResult, run_command, start_command, write_file }

const ordinary_capture = `
  {"width": 1920, "height": 1080, "elements": [
    {"name": "map", "rect": [1700, 20, 200, 200], "children": [
      {"art": "arrow.png", "rect": [1790, 110, 20, 20]}]}]}
  `

// The map hasn't moved, so it's no longer at the right edge.
const wide_capture = ordinary_capture.replace("1920", "2560")

fn with_tool(scene: fn()) {
  files = [("a.json", ordinary_capture), ("b.json", wide_capture[..])]
  scenarios.run(main, autostart: false, files: files.map(x => (x.0, x.1.bytes)), scene)
}

fn refusal(message: Str) -> CommandResult {
  CommandResult { exit_code: 2, stderr: "ultrawide: {message}\n" }
}

test "two captures give a report" with scenarios {
  with_tool(() => {
    expected = """
      1920x1080 -> 2560x1080, interface at 100%, 2 elements paired

      Anchors
        map                left      (top)
        map/#0(arrow.png)  (center)  (middle)

      Faults
        stray  map  has the anchor left, should have right

      Corrections
        map  x +640  to 200x200 at 2340,20

      1 fault, 1 correction, 0 left to fix by hand

      """
    expect run_command("a.json b.json") == CommandResult { stdout: expected }
  })
}

test "elements with no partner are listed" with scenarios {
  with_tool(() => {
    write_file("c.json", wide_capture.replace("map", "radar"))
    expected = """
      1920x1080 -> 2560x1080, interface at 100%, 0 elements paired

      Not paired, and so not checked
        map    only in the ordinary capture
        radar  only in the ultrawide capture

      0 faults, 0 corrections, 0 left to fix by hand

      """
    expect run_command("a.json c.json") == CommandResult { stdout: expected }
  })
}

test "input that can't be used is refused, with the reason" with scenarios {
  with_tool(() => {
    expect run_command("a.json x") == refusal(`"x": no such file or folder`)
    expect run_command("b.json a.json")
      == refusal("the second screen is the narrower one; give the ordinary capture first")
    write_file("c.json", wide_capture.replace("200, 200", "200, -200"))
    expect run_command("a.json c.json")
      == refusal("c.json: elements[0].rect: has a negative width or height")
    expect run_command("a.json").exit_code == 2
  })
}

test "a reader that goes away ends the tool with 141" with scenarios {
  with_tool(() => {
    process = start_command("a.json b.json")
    process.close_output()
    expect process.wait_for_exit(1m) == 141
  })
}
