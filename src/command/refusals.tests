// How the command refuses a wrong command line or a mistake in the drawing.
import server/scenarios { CommandResult, read_file, run_command, write_file }
import ../main { files_in, plot_into, plot_shapes, sample, squares, with_tool }

test "a missing file or operand exits with 2" with scenarios {
  with_tool(() => {
    expect run_command("x out")
      == CommandResult { exit_code: 2, stderr: "hatch: \"x\": no such file or folder\n" }
    expect run_command("in.json").exit_code == 2
    expect run_command("--help").stdout.contains("usage")
  })
}

test "a mistake in the drawing exits with 1, and writes nothing" with scenarios {
  with_tool(() => {
    write_file("bad.json", sample.replace(`"pen": "blue"`, `"pen": "green"`))
    expect run_command("bad.json out")
      == CommandResult { exit_code: 1, stderr: "hatch: \"shapes[1].pen\": isn't one of the pens\n" }
    expect read_file("out/pen-red.txt") is none
  })
}

test "an outline's pen has to be listed" with scenarios {
  with_tool(() => {
    outcome = plot_shapes(
      ["navy"],
      [
        `{"points": [[4, 4], [6, 4], [6, 6], [4, 6]]}`,
        `{"pen": "navy", "spacing": 1, "direction": [1, 0], "outline": "black", "points": [[0, 0], [10, 0], [10, 10], [0, 10]]}`,
      ],
    )
    expect outcome.exit_code == 1 and outcome.stdout == "" and files_in("out").is_empty()
    expect outcome.stderr.starts_with(`hatch: "shapes[1].outline": `)
  })
}

test "a shape with only some of a fill is a mistake" with scenarios {
  with_tool(() => {
    outcome = plot_shapes(
      ["navy"],
      [
        `{"points": [[4, 4], [6, 4], [6, 6], [4, 6]]}`,
        `{"pen": "navy", "direction": [1, 0], "outline": "navy", "points": [[0, 0], [10, 0], [10, 10], [0, 10]]}`,
      ],
    )
    expect outcome.exit_code == 1 and outcome.stdout == "" and files_in("out").is_empty()
    expect outcome.stderr.starts_with(`hatch: "shapes[1]": `)
  })
}

test "a length may have an exponent, unless that gives it too many decimals" with scenarios {
  with_tool(() => {
    shape = """
      \{"pen": "navy", "spacing": 5e-1, "direction": [1, 0], "join": false,
       "points": [[0, 2.5e-1], [4, 2.5e-1], [4, 2.25e0], [0, 2.25e0]]}
      """
    expect plot_shapes(["navy"], [shape])
      == CommandResult { stdout: "navy: 4 lifts\n4 pen lifts in all\n" }
    expect plot_shapes(["navy"], [shape.replace("[[0,", "[[6.123e-17,")]) == CommandResult {
      exit_code: 1,
      stderr: "hatch: \"shapes[0].points[0][0]\": must have at most 3 digits after the point\n",
    }
  })
}

test "a direction can't have an exponent, even if it's a whole number" with scenarios {
  with_tool(() => {
    shape = `{"pen": "navy", "spacing": 1, "direction": [1.5e1, 1], "points": [[0, 0], [4, 0], [4, 4], [0, 4]]}`
    expect plot_shapes(["navy"], [shape]) == CommandResult {
      exit_code: 1,
      stderr: "hatch: \"shapes[0].direction[0]\": can't have an exponent\n",
    }
  })
}

test "a field that's given twice is a mistake" with scenarios {
  with_tool(() => {
    shape = `{"pen": "navy", "spacing": 1, "spacing": 2, "direction": [1, 0], "points": [[0, 0], [4, 0], [4, 4], [0, 4]]}`
    expect plot_shapes(["navy"], [shape])
      == CommandResult { exit_code: 1, stderr: "hatch: \"shapes[0].spacing\": appears twice\n" }
  })
}

type NameLength = Int where 1 <= it <= 400

test "a pen's name is either a mistake or fits in its files' names" (length: NameLength)
    with scenarios {
  with_tool(() => {
    write_file("in.json", squares(["a".repeat(length)], 2))
    outcome = run_command("in.json out")
    expect (outcome.exit_code, files_in("out").size) == if length <= 200 { (0, 3) } else { (1, 0) }
  })
}

test "a hidden shape with too many lines is refused, and before any leftover" with scenarios {
  with_tool(() => {
    before = plot_into("out", squares(["navy"], 2))
    write_file(
      "in.json",
      """
        \{"pens": [\{"name": "ink"}], "shapes": [
          \{"pen": "ink", "spacing": 100, "direction": [1, 0],
           "points": [[0, 0], [1, 0], [1, 1001], [0, 1001]]},
          \{"pen": "ink", "spacing": 0.001, "direction": [1, 0],
           "points": [[0, 0], [1, 0], [1, 1000.001], [0, 1000.001]]}]}
        """,
    )
    expect run_command("in.json out") == CommandResult {
      exit_code: 1,
      stderr: "hatch: \"shapes[1]\": spans more than 1,000,000 hatch lines, so try a wider spacing\n",
    }

    expect files_in("out") == before
  })
}
