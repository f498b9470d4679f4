// The real main on a simulated machine. The tests in command/ use these helpers too, and have a
// file for each subject.
import server/scenarios { CommandResult, run_command, start_command, write_file }

pub const ordinary_capture = `
  {"width": 1920, "height": 1080, "elements": [
    {"name": "map", "rect": [1700, 20, 200, 200], "children": [
      {"art": "arrow.png", "rect": [1790, 110, 20, 20]}]}]}
  `

// The map hasn't moved, so it's no longer at the right edge.
pub const wide_capture = ordinary_capture.replace("1920", "2560")

// A dialog with no frame, on a 1920x1080 screen.
pub const dialog_capture = `
  {"width": 1920, "height": 1080, "elements": [
    {"name": "title", "art": "t.png", "rect": [760, 300, 400, 60]},
    {"name": "yes", "art": "b.png", "rect": [700, 600, 160, 60]},
    {"name": "no", "art": "b.png", "rect": [1060, 600, 160, 60]}]}
  `

pub fn with_tool(scene: fn()) {
  files = [("a.json", ordinary_capture), ("b.json", wide_capture[..])]
  scenarios.run(main, autostart: false, files: files.map(x => (x.0, x.1.bytes)), scene)
}

pub fn refusal(message: Str) -> CommandResult {
  CommandResult { exit_code: 2, stderr: "ultrawide: {message}\n" }
}

// Runs the command on these two captures.
pub fn run_on(ordinary: Str, wide: Str, options: Str = "") -> CommandResult {
  write_file("c.json", ordinary)
  write_file("d.json", wide)
  run_command("c.json d.json {options}")
}

// Runs the command on these two captures, with these choices.
pub fn run_choosing(ordinary: Str, wide: Str, chosen: Str, options: Str = "") -> CommandResult {
  write_file("choices.json", chosen)
  run_on(ordinary, wide, "--choices choices.json {options}")
}

test "two captures give a report" with scenarios {
  with_tool(() => {
    expected = """
      1920x1080 -> 2560x1080, interface at 100%, 2 elements paired

      Anchors
        map                left      (top)
        map/#0(arrow.png)  (center)  (middle)

      Faults
        stray  map  has the anchor left, should have right

      Corrections
        map  x +640  to 200x200 at 2340,20

      1 fault, 1 correction, 0 left to fix by hand

      """
    expect run_command("a.json b.json") == CommandResult { stdout: expected }
  })
}

test "input that can't be used is refused, with the reason" with scenarios {
  with_tool(() => {
    expect run_command("a.json x") == refusal(`"x": no such file or folder`)
    expect run_command("b.json a.json")
      == refusal("the second screen is the narrower one; give the ordinary capture first")
    write_file("c.json", wide_capture.replace("200, 200", "200, -200"))
    expect run_command("a.json c.json")
      == refusal("c.json: elements[0].rect: has a negative width or height")
    expect run_command("a.json").exit_code == 2
  })
}

test "a reader that goes away ends the tool with 141" with scenarios {
  with_tool(() => {
    process = start_command("a.json b.json")
    process.close_output()
    expect process.wait_for_exit(1m) == 141
  })
}

test "captures that are given in the wrong order are refused" with scenarios {
  with_tool(() => {
    ordinary = `
      {"width": 1920, "height": 1080, "elements": [
        {"name": "map", "art": "ring.png", "rect": [1650, 30, 240, 240]}]}
      `
    wide = ordinary.replace("1920", "2560")
    expect run_on(wide, ordinary)
      == refusal("the second screen is the narrower one; give the ordinary capture first")
  })
}
