// These tests run the command, and are about the two saved files, and what they may not replace.
import json
import server/scenarios { CommandResult, check_all_or_nothing, read_file, run_command, write_file }
import ../main { ordinary_capture, refusal, run_on, wide_capture, with_tool }

test "the corrections are saved, for rectangles and for click areas" with scenarios {
  with_tool(() => {
    ok = `{"width": 1920, "height": 1080, "elements": [{"children": [{"name": "ok", "rect": [0, 0, 9, 9], "click": [0, 0, 9, 9]}]}]}`
    write_file("c.json", ok)
    write_file("d.json", ok.replace(`"click": [0, 0, 9, 9]`, `"click": [1, 7, 20, 30]`))
    expect run_command("a.json b.json -o map").exit_code == 0
    expect run_command("c.json d.json -o ok").exit_code == 0
    expect run_command("a.json a.json -o none").exit_code == 0
    expect read_file("map") == `
      [
        {"element":"map","path":[0],"target":"rect","dx":640,"dy":0,"dwidth":0,"dheight":0,"result":[2340,20,200,200]}
      ]

      `
    expect read_file("ok") == `
      [
        {"element":"#0/ok","path":[0,0],"target":"click","dx":-1,"dy":-7,"dwidth":-11,"dheight":-21,"result":[0,0,9,9]}
      ]

      `
    expect read_file("none") == "[\n]\n"
  })
}

test "the fixed layout keeps the game's own fields, and needs no more corrections" with scenarios {
  with_tool(() => {
    marked = wide_capture.replace(`"name"`, `"layer": [3], "name"`)
    write_file("c.json", marked)
    expect run_command("a.json c.json --fixed d.json").exit_code == 0
    expected = marked.replace("1700", "2340").replace("1790", "2430")
    expect json.equals(read_file("d.json") else "", expected)
    expect run_command("a.json d.json").stdout
      .ends_with("0 faults, 0 corrections, 0 left to fix by hand\n")
  })
}

test "an output never replaces a capture, or the other output" with scenarios {
  with_tool(() => {
    (option, name) = (each("--out", "--fixed"), each("a.json", "./b.json"))
    expect run_command("a.json b.json {option} {name}")
      == refusal("{name} would overwrite a capture")
    expect read_file("a.json") == ordinary_capture and read_file("b.json") == wide_capture
    expect run_command("a.json b.json --out c --fixed c")
      == refusal("c would overwrite the corrections")
  })
}

test "the fixed layout is refused if it would replace the ultrawide capture" with scenarios {
  with_tool(() => {
    ordinary = `
      {"width": 1920, "height": 1080, "elements": [
        {"name": "map", "art": "ring.png", "rect": [1650, 30, 240, 240]}]}
      `
    wide = ordinary.replace("1920", "2560")
    expect run_on(ordinary, wide, "--fixed d.json") == refusal("d.json would overwrite a capture")
    expect read_file("d.json") == wide
  })
}

test "a refusal to save both outputs under one name leaves that file as it was" with scenarios {
  with_tool(() => {
    write_file("c", "last week's corrections")
    expect run_command("a.json b.json --out c --fixed ./c")
      == refusal("./c would overwrite the corrections")
    expect read_file("c") == "last week's corrections"
  })
}

test "whatever is refused, no file that was there is changed" with scenarios {
  with_tool(() => {
    write_file("c", "earlier corrections")
    write_file("d", "an earlier layout")
    existing = ["a.json", "b.json", "c", "d"]
    before = existing.map(name => read_file(name))
    captures = each("a.json b.json", "b.json a.json", "a.json c", "a.json missing")
    (out, fixed) = (each("a.json", "c", "new"), each("b.json", "./c", "d", "new"))
    is_usable = captures == "a.json b.json"
      and ((out == "c" and fixed is "d" | "new") or (out == "new" and fixed is "./c" | "d"))
    exit_code = run_command("{captures} --out {out} --fixed {fixed}").exit_code
    expect exit_code == if is_usable { 0 } else { 2 }
    if not is_usable { expect existing.map(name => read_file(name)) == before }
  })
}

test "an output that can't be saved ends the tool with 3" with scenarios {
  with_tool(() => {
    expect run_command("a.json b.json --out nowhere/c").exit_code == 3
    write_file("c.json", ordinary_capture.replace("1790", "999999"))
    write_file("d.json", wide_capture.replace("1790", "999999"))
    expect run_command("c.json d.json --fixed e") == CommandResult {
      exit_code: 3,
      stderr: "ultrawide: map/#0(arrow.png) would be beyond 1,000,000 pixels in the fixed layout\n",
    }
  })
}

test "whatever fails, the corrections are saved whole or not at all" with scenarios {
  with_tool(() => check_all_or_nothing("a.json b.json --out c"))
}
