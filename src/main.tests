// These tests run the real main on a simulated machine.
import server/scenarios { CommandResult, read_file, run_command, start_command, write_file }

// A red triangle in front of a blue square.
const sample = """
  \{"pens": [\{"name": "red", "color": "#ff0000"}, \{"name": "blue", "color": "#0000ff"}],
   "shapes": [
     \{"pen": "red", "spacing": 1, "direction": [1, 0], "points": [[0, 0], [2, 0], [0, 3]]},
     \{"pen": "blue", "spacing": 1, "direction": [1, 0], "points": [[0, 0], [3, 0], [3, 3], [0, 3]]}]}
  """

const sample_report = "red: 1 lift\nblue: 1 lift\n2 pen lifts in all\n"

fn with_tool(scene: fn()) {
  scenarios.run(main, autostart: false, files: [("in.json", sample)], scene)
}

test "each pen gets an exact path, and the lifts are printed" with scenarios {
  with_tool(() => {
    expect run_command("in.json out") == CommandResult { stdout: sample_report }
    expect read_file("out/pen-red.txt") == "0,0 2,0 4/3,1 0,1 0,2 2/3,2\n"
    expect read_file("out/pen-blue.txt") == "2,0 3,0 3,1 4/3,1 2/3,2 3,2\n"
  })
}

const svg_start =
  "<svg xmlns='http://www.w3.org/2000/svg' width='13mm' height='13mm' viewBox='-5 -8 13 13'>\n"

const pen_style = "stroke-width='0.3' stroke-linecap='round' stroke-linejoin='round'"

const red_layer = """
  <g id='pen-red' fill='none' stroke='#ff0000' {pen_style}>
  <polyline points='0,0 2,0 1.333333,-1 0,-1 0,-2 0.666667,-2'/>
  </g>

  """

const blue_layer = """
  <g id='pen-blue' fill='none' stroke='#0000ff' {pen_style}>
  <polyline points='2,0 3,0 3,-1 1.333333,-1 0.666667,-2 3,-2'/>
  </g>

  """

test "each pen's SVG and the preview are on the same sheet" with scenarios {
  with_tool(() => {
    expect run_command("in.json out").exit_code == 0
    paper = "<rect x='-5' y='-8' width='100%' height='100%' fill='white'/>\n"
    expect read_file("out/pen-red.svg") == "{svg_start}{red_layer}</svg>\n"
    expect read_file("out/pen-blue.svg") == "{svg_start}{blue_layer}</svg>\n"
    expect read_file("out/preview.svg") == "{svg_start}{paper}{red_layer}{blue_layer}</svg>\n"
  })
}

test "an empty drawing has no lifts" with scenarios {
  with_tool(() => {
    write_file("empty.json", `{"pens": [{"name": "red"}], "shapes": []}`)
    expect run_command("empty.json out")
      == CommandResult { stdout: "red: 0 lifts\n0 pen lifts in all\n" }
    expect read_file("out/pen-red.txt") == ""
  })
}

test "a mistake in the drawing exits with 1, and writes nothing" with scenarios {
  with_tool(() => {
    write_file("bad.json", sample.replace(`"pen": "blue"`, `"pen": "green"`))
    expect run_command("bad.json out")
      == CommandResult { exit_code: 1, stderr: "hatch: \"shapes[1].pen\": isn't one of the pens\n" }
    expect read_file("out/pen-red.txt") is none
  })
}

test "a missing file or operand exits with 2" with scenarios {
  with_tool(() => {
    expect run_command("x out")
      == CommandResult { exit_code: 2, stderr: "hatch: \"x\": no such file or folder\n" }
    expect run_command("in.json").exit_code == 2
    expect run_command("--help").stdout.contains("usage")
  })
}

test "the drawing is never overwritten" with scenarios {
  with_tool(() => {
    write_file("pen-blue.txt", sample)
    expect run_command("pen-blue.txt .") == CommandResult {
      exit_code: 2,
      stderr: "hatch: pen-blue.txt would replace the drawing, so choose another folder\n",
    }

    expect read_file("pen-blue.txt") == sample and read_file("pen-red.txt") is none
  })
}

test "a full disk exits with 3, and prints no count" with scenarios {
  with_tool(() => {
    scenarios.set_disk_fault(:full)
    outcome = run_command("in.json out")
    expect outcome.exit_code == 3 and outcome.stdout == ""
    expect outcome.stderr.starts_with("hatch: the output is incomplete: ")
  })
}

test "a reader that goes away ends the tool with 141" with scenarios {
  with_tool(() => {
    process = start_command("in.json out")
    process.close_output()
    expect process.wait_for_exit(1m) == 141
  })
}
