// Small examples of shapes that have a second layer.
import server/scenarios { CommandResult }
import ../main { files_in, output, plot_shapes, with_tool }

// A navy rectangle from (0.5, 0.5) to (3.5, 2.5), with a spacing of 1 and these other fields.
fn navy_rectangle(fields: Str) -> Text {
  points = `"points": [[0.5, 0.5], [3.5, 0.5], [3.5, 2.5], [0.5, 2.5]]`
  "\{\"pen\": \"navy\", \"spacing\": 1, {fields}, {points}}"
}

const first_layer = "1/2,1 7/2,1 7/2,2 1/2,2\n"
const second_layer = "3,1/2 3,5/2 2,5/2 2,1/2 1,1/2 1,5/2\n"

test "a cross-hatched shape gets its first layer, a lift and its second" with scenarios {
  with_tool(() => {
    expect plot_shapes(["navy"], [navy_rectangle(`"direction": [1, 0], "cross": [0, 1]`)])
      == CommandResult { stdout: "navy: 2 lifts\n2 pen lifts in all\n" }
    expect output("pen-navy.txt") == first_layer + second_layer
    expect output(each("pen-navy.svg", "preview.svg"))
      .contains("<polyline points='3,-0.5 3,-2.5 2,-2.5 2,-0.5 1,-0.5 1,-2.5'/>")
  })
}

test "the pen lifts between layers, even if the second starts where the first ended"
    with scenarios {
  with_tool(() => {
    outcome = plot_shapes(
      ["navy"],
      [
        `{"pen": "navy", "spacing": 1, "direction": [1, 0], "cross": [0, 1], "points": [[0.5, 0], [1, 0], [1, 1], [0.5, 1]]}`,
      ],
    )
    expect outcome == CommandResult { stdout: "navy: 2 lifts\n2 pen lifts in all\n" }
    expect output("pen-navy.txt") == "1/2,0 1,0\n1,0 1,1\n"
  })
}

test "the pen draws both layers before it goes on to the next shape" with scenarios {
  with_tool(() => {
    outcome = plot_shapes(
      ["navy", "red"],
      [
        navy_rectangle(`"direction": [1, 0], "cross": [0, 1], "outline": "red"`),
        `{"pen": "navy", "spacing": 1, "direction": [1, 0], "outline": "red", "points": [[3.5, 0.5], [6.5, 0.5], [6.5, 2.5], [3.5, 2.5]]}`,
      ],
    )
    expect outcome == CommandResult { stdout: "navy: 3 lifts\nred: 2 lifts\n5 pen lifts in all\n" }
    expect output("pen-navy.txt") == "{first_layer}{second_layer}7/2,1 13/2,1 13/2,2 7/2,2\n"
  })
}

test "neither layer has links if the shape isn't joined, at right angles or not" with scenarios {
  with_tool(() => {
    (directions, lifts) =
      each((`"direction": [1, 0], "cross": [0, 1]`, 5), (`"direction": [3, 4], "cross": [4, 3]`, 7))
    expect plot_shapes(["navy"], [navy_rectangle(directions + `, "join": false`)])
      == CommandResult { stdout: "navy: {lifts} lifts\n{lifts} pen lifts in all\n" }
  })
}

test "a shape that gets no ink from one layer still gets the other" with scenarios {
  with_tool(() => {
    directions =
      each(`"direction": [1, 0], "cross": [0, 1]`, `"direction": [0, 1], "cross": [1, 0]`)
    thin = navy_rectangle(directions).replace("0.5]", "0.2]").replace("2.5]", "0.8]")
    expect plot_shapes(["navy"], [thin])
      == CommandResult { stdout: "navy: 1 lift\n1 pen lift in all\n" }
    expect output("pen-navy.txt") == "3,1/5 3,4/5 2,4/5 2,1/5 1,1/5 1,4/5\n"
  })
}

test "a shape in front hides both layers" with scenarios {
  with_tool(() => {
    outcome = plot_shapes(
      ["navy", "red"],
      [
        `{"outline": "red", "points": [[2.5, -1], [3.5, -1], [3.5, 4], [2.5, 4]]}`,
        `{"pen": "navy", "spacing": 1, "direction": [1, 0], "cross": [0, 1], "join": false, "points": [[0.5, 0.5], [5.5, 0.5], [5.5, 2.5], [0.5, 2.5]]}`,
      ],
    )
    expect outcome == CommandResult { stdout: "navy: 8 lifts\nred: 1 lift\n9 pen lifts in all\n" }
  })
}

test "a cross that's parallel to the direction doesn't ink the same lines again" with scenarios {
  with_tool(() => {
    cross = each("[1, 0]", "[-1, 0]", "[1000, 0]")
    expect plot_shapes(["navy"], [navy_rectangle("\"direction\": [1, 0], \"cross\": {cross}")])
      == CommandResult { stdout: "navy: 1 lift\n1 pen lift in all\n" }
    expect output("pen-navy.txt") == first_layer
  })
}

test "a parallel cross adds no strokes to a shape that isn't joined" with scenarios {
  with_tool(() => {
    shape = navy_rectangle(`"direction": [2, 0], "cross": [-1, 0], "join": false`)
    expect plot_shapes(["navy"], [shape])
      == CommandResult { stdout: "navy: 2 lifts\n2 pen lifts in all\n" }
  })
}

test "a cross of [0, 0], or one on an unfilled shape, is a mistake" with scenarios {
  with_tool(() => {
    unfilled = `{"outline": "navy", "cross": [0, 1], "points": [[0, 0], [5, 0], [5, 5], [0, 5]]}`
    outcome = plot_shapes(["navy"], [navy_rectangle(`"direction": [1, 0], "cross": [0, 0]`)])
    expect outcome
      == CommandResult { exit_code: 1, stderr: "hatch: \"shapes[0].cross\": can't be [0, 0]\n" }
    expect plot_shapes(["navy"], [navy_rectangle(`"direction": [1, 0]`), unfilled])
      == CommandResult {
        exit_code: 1,
        stderr: "hatch: \"shapes[1]\": can't have cross, since it's unfilled\n",
      }

    expect files_in("out").is_empty()
  })
}

test "a shape whose two layers have too many lines between them is told so" with scenarios {
  with_tool(() => {
    shape = """
      \{"pen": "navy", "spacing": 0.001, "direction": [1, 0], "cross": [0, 1],
       "points": [[0, 0], [500.001, 0], [500.001, 500], [0, 500]]}
      """
    expect plot_shapes(["navy"], [shape]) == CommandResult {
      exit_code: 1,
      stderr: """
        hatch: "shapes[0]": spans more than 1,000,000 hatch lines over its two layers, so try a wider spacing

        """,
    }
  })
}
