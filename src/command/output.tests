// What a run prints, and what it writes in each kind of file.
import server/scenarios { CommandResult, read_file, run_command, start_command, write_file }
import ../main { output, sample_report, with_tool }

test "each pen gets an exact path, and the lifts are printed" with scenarios {
  with_tool(() => {
    expect run_command("in.json out") == CommandResult { stdout: sample_report }
    expect read_file("out/pen-red.txt") == "0,0 2,0 4/3,1 0,1 0,2 2/3,2\n"
    expect read_file("out/pen-blue.txt") == "2,0 3,0 3,1 4/3,1 2/3,2 3,2\n"
  })
}

const svg_start =
  "<svg xmlns='http://www.w3.org/2000/svg' width='13mm' height='13mm' viewBox='-5 -8 13 13'>\n"

const pen_style = "stroke-width='0.3' stroke-linecap='round' stroke-linejoin='round'"

const red_layer = """
  <g id='pen-red' fill='none' stroke='#ff0000' {pen_style}>
  <polyline points='0,0 2,0 1.333333,-1 0,-1 0,-2 0.666667,-2'/>
  </g>

  """

const blue_layer = """
  <g id='pen-blue' fill='none' stroke='#0000ff' {pen_style}>
  <polyline points='2,0 3,0 3,-1 1.333333,-1 0.666667,-2 3,-2'/>
  </g>

  """

test "each pen's SVG and the preview are on the same sheet" with scenarios {
  with_tool(() => {
    expect run_command("in.json out").exit_code == 0
    paper = "<rect x='-5' y='-8' width='100%' height='100%' fill='white'/>\n"
    expect read_file("out/pen-red.svg") == "{svg_start}{red_layer}</svg>\n"
    expect read_file("out/pen-blue.svg") == "{svg_start}{blue_layer}</svg>\n"
    expect read_file("out/preview.svg") == "{svg_start}{paper}{red_layer}{blue_layer}</svg>\n"
  })
}

test "the frame is around all of the shapes, and a pen has its own width" with scenarios {
  with_tool(() => {
    write_file(
      "wide.json",
      """
        \{"pens": [\{"name": "ink", "width": 1.25}], "shapes": [
          \{"pen": "ink", "spacing": 1, "direction": [1, 0], "points": [[-20.5, 7], [0, 7], [0, 9]]},
          \{"pen": "ink", "spacing": 1, "direction": [1, 0], "points": [[1, 8], [40, 8], [1, 12]]}]}
        """,
    )
    expect run_command("wide.json out").exit_code == 0
    file = output(each("pen-ink.svg", "preview.svg"))
    expect file.contains("width='70.5mm' height='15mm' viewBox='-25.5 -17 70.5 15'")
    expect file.contains("stroke='#000000' stroke-width='1.25'")
  })
}

test "an unfilled shape draws nothing, hides what's behind it and is in the frame" with scenarios {
  with_tool(() => {
    write_file(
      "cloud.json",
      """
        \{"pens": [\{"name": "ink"}], "shapes": [
          \{"points": [[1, -20], [2, -20], [2, 9], [1, 9]]},
          \{"pen": "ink", "spacing": 1, "direction": [1, 0], "points": [[0, 0], [3, 0], [3, 1], [0, 1]]}]}
        """,
    )
    expect run_command("cloud.json out").exit_code == 0
    expect output("pen-ink.txt") == "0,0 1,0\n2,0 3,0\n"
    expect output("pen-ink.svg").contains("viewBox='-5 -14 13 39'")
  })
}

test "an empty drawing has no lifts" with scenarios {
  with_tool(() => {
    write_file("empty.json", `{"pens": [{"name": "red"}], "shapes": []}`)
    expect run_command("empty.json out")
      == CommandResult { stdout: "red: 0 lifts\n0 pen lifts in all\n" }
    expect read_file("out/pen-red.txt") == ""
  })
}

test "a reader that goes away ends the tool with 141" with scenarios {
  with_tool(() => {
    process = start_command("in.json out")
    process.close_output()
    expect process.wait_for_exit(1m) == 141
  })
}
