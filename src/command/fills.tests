// Small examples of what hides a fill, and of where its pen lifts.
import server/scenarios { CommandResult }
import ../main { output, plot_shapes, with_tool }

test "of the slanted shapes in front, one that crosses a fill cuts it, and those beside it don't"
    with scenarios {
  with_tool(() => {
    shapes: List<Text> = [
      `{"points": [[-1.2, -1.6], [-0.6, -0.8], [-16.6, 11.2], [-17.2, 10.4]]}`,
      `{"points": [[1.2, 1.6], [1.8, 2.4], [-1.8, 5.1], [-2.4, 4.3]]}`,
      `{"points": [[-7.1, 4.7], [-2.6, 10.7], [-11.8, 17.6], [-16.3, 11.6]]}`,
      """
        \{"pen": "navy", "spacing": 1, "direction": [3, 4], "join": false,
         "points": [[-0.4, 0.3], [3.2, 5.1], [-4.8, 11.1], [-8.4, 6.3]]}
        """,
    ]
    expect plot_shapes(["navy"], shapes)
      == CommandResult { stdout: "navy: 12 lifts\n12 pen lifts in all\n" }
  })
}

test "a mat hides what's under it, and not what's in its window" with scenarios {
  with_tool(() => {
    shapes: List<Text> = [
      """
        \{"points": [[0, 0], [20, 0], [20, 20], [0, 20], [0, 0], [5, 5], [15, 5], [15, 15],
         [5, 15], [5, 5]]}
        """,
      """
        \{"pen": "navy", "spacing": 1, "direction": [1, 0], "join": false,
         "points": [[6.5, 6.5], [9.5, 6.5], [9.5, 9.5], [6.5, 9.5]]}
        """,
      """
        \{"pen": "navy", "spacing": 1, "direction": [1, 0], "join": false,
         "points": [[12.5, 12.5], [17.5, 12.5], [17.5, 17.5], [12.5, 17.5]]}
        """,
      """
        \{"pen": "navy", "spacing": 1, "direction": [1, 0], "join": false,
         "points": [[1.5, 10.5], [3.5, 10.5], [3.5, 13.5], [1.5, 13.5]]}
        """,
    ]
    expect plot_shapes(["navy"], shapes)
      == CommandResult { stdout: "navy: 5 lifts\n5 pen lifts in all\n" }
  })
}

test "a line along a shared edge belongs to the shape above it, or to the one on its left"
    with scenarios {
  with_tool(() => {
    outcome = plot_shapes(
      ["lower", "upper", "left", "right"],
      [
        `{"pen": "lower", "spacing": 1, "direction": [1, 0], "join": false, "points": [[0, 0], [4, 0], [4, 2], [0, 2]]}`,
        `{"pen": "upper", "spacing": 1, "direction": [1, 0], "join": false, "points": [[0, 2], [4, 2], [4, 2.5], [0, 2.5]]}`,
        `{"pen": "right", "spacing": 1, "direction": [0, 1], "join": false, "points": [[12, 0], [12.5, 0], [12.5, 1], [12, 1]]}`,
        `{"pen": "left", "spacing": 1, "direction": [0, 1], "join": false, "points": [[10, 0], [12, 0], [12, 1], [10, 1]]}`,
      ],
    )
    expect outcome == CommandResult {
      stdout: "lower: 2 lifts\nupper: 1 lift\nleft: 2 lifts\nright: 0 lifts\n5 pen lifts in all\n",
    }

    expect output("pen-upper.txt") == "0,2 4,2\n"
    expect output("pen-left.txt") == "12,0 12,1\n11,1 11,0\n"
  })
}

test "a star hides what's behind its arms, and not what's behind its middle" with scenarios {
  with_tool(() => {
    outcome = plot_shapes(
      ["middle", "arm"],
      [
        `{"points": [[0, 10], [6, -8], [-10, 3], [10, 3], [-6, -8]]}`,
        `{"pen": "middle", "spacing": 1, "direction": [1, 0], "join": false, "points": [[-1, -0.5], [1, -0.5], [1, 1.5], [-1, 1.5]]}`,
        `{"pen": "arm", "spacing": 1, "direction": [1, 0], "points": [[-0.5, 4.5], [0.5, 4.5], [0.5, 5.5], [-0.5, 5.5]]}`,
      ],
    )
    expect outcome
      == CommandResult { stdout: "middle: 2 lifts\narm: 0 lifts\n2 pen lifts in all\n" }
  })
}

test "the pen lifts for a bar or a flat shape across its link, but not for one that touches it"
    with scenarios {
  with_tool(() => {
    outcome = plot_shapes(
      ["barred", "flat", "touched"],
      [
        `{"points": [[-1, 0.4], [5, 0.4], [5, 0.6], [-1, 0.6]]}`,
        `{"points": [[9, 0.5], [15, 0.5], [12, 0.5]]}`,
        `{"points": [[19, 0.4], [20, 0.4], [20, 0.6], [19, 0.6]]}`,
        `{"points": [[24, 0.4], [25, 0.4], [25, 0.6], [24, 0.6]]}`,
        `{"pen": "barred", "spacing": 1, "direction": [1, 0], "points": [[0, 0], [4, 0], [4, 2], [0, 2]]}`,
        `{"pen": "flat", "spacing": 1, "direction": [1, 0], "points": [[10, 0], [14, 0], [14, 2], [10, 2]]}`,
        `{"pen": "touched", "spacing": 1, "direction": [1, 0], "points": [[20, 0], [24, 0], [24, 2], [20, 2]]}`,
      ],
    )
    expect outcome == CommandResult {
      stdout: "barred: 2 lifts\nflat: 2 lifts\ntouched: 1 lift\n5 pen lifts in all\n",
    }
  })
}

test "a shape deep in a pile shows through a crack of a micrometer, but not through a seam"
    with scenarios {
  with_tool(() => {
    var shapes = List<Text>()
    shapes.grow_by(20, `{"points": [[1, 1], [2, 1], [2, 2], [1, 2]]}`)
    shapes.push(`{"points": [[0, 0], [5, 0], [5, 3], [0, 3]]}`)
    shapes.push(`{"points": [[5.001, 0], [10, 0], [10, 3], [5.001, 3]]}`)
    shapes.grow_by(20, `{"points": [[21, 1], [22, 1], [22, 2], [21, 2]]}`)
    shapes.extend([
      `{"points": [[20, 0], [25, 0], [25, 3], [20, 3]]}`,
      `{"points": [[25, 0], [30, 0], [30, 3], [25, 3]]}`,
      `{"pen": "cracked", "spacing": 1, "direction": [1, 0], "join": false, "points": [[0, 0], [10, 0], [10, 3], [0, 3]]}`,
      `{"pen": "buried", "spacing": 1, "direction": [1, 0], "join": false, "points": [[20, 0], [30, 0], [30, 3], [20, 3]]}`,
    ])
    expect plot_shapes(["cracked", "buried"], shapes)
      == CommandResult { stdout: "cracked: 3 lifts\nburied: 0 lifts\n3 pen lifts in all\n" }
    expect output("pen-cracked.txt") == "5,0 5001/1000,0\n5001/1000,1 5,1\n5,2 5001/1000,2\n"
  })
}
