// Small examples of which pieces of an outline are drawn, and in what order.
import server/scenarios { CommandResult }
import ../main { output, plot_shapes, with_tool }

test "an unfilled triangle cuts a piece out of a square's outline" with scenarios {
  with_tool(() => {
    outcome = plot_shapes(
      ["black"],
      [
        `{"points": [[3, -1], [6, -1], [4, 2]]}`,
        `{"outline": "black", "points": [[0, 0], [10, 0], [10, 10], [0, 10]]}`,
      ],
    )
    expect outcome == CommandResult { stdout: "black: 1 lift\n1 pen lift in all\n" }
    expect output("pen-black.txt") == "16/3,0 10,0 10,10 0,10 0,0 10/3,0\n"
  })
}

test "a fill and its outline may have different pens" with scenarios {
  with_tool(() => {
    outcome = plot_shapes(
      ["navy", "black", "red"],
      [
        `{"outline": "red", "points": [[4, -1], [6, -1], [6, 11], [4, 11]]}`,
        `{"pen": "navy", "spacing": 1, "direction": [1, 0], "outline": "black", "points": [[0, 0], [10, 0], [10, 10], [0, 10]]}`,
      ],
    )
    expect outcome == CommandResult {
      stdout: "navy: 2 lifts\nblack: 2 lifts\nred: 1 lift\n5 pen lifts in all\n",
    }

    expect output("pen-black.txt") == "6,0 10,0 10,10 6,10\n4,10 0,10 0,0 4,0\n"
  })
}

test "a pen draws its fills, joined or not, and then its outlines" with scenarios {
  with_tool(() => {
    outcome = plot_shapes(
      ["navy", "red"],
      [
        `{"pen": "navy", "spacing": 1, "direction": [1, 0], "join": false, "outline": "navy", "points": [[0, 0], [10, 0], [10, 10], [0, 10]]}`,
        `{"pen": "red", "spacing": 1, "direction": [1, 0], "join": true, "outline": "red", "points": [[20, 0], [30, 0], [30, 10], [20, 10]]}`,
      ],
    )
    expect outcome
      == CommandResult { stdout: "navy: 11 lifts\nred: 2 lifts\n13 pen lifts in all\n" }
    expect output("pen-navy.txt").starts_with("0,0 10,0\n10,1 0,1\n")
    expect output("pen-navy.txt").ends_with("10,9 0,9\n0,0 10,0 10,10 0,10 0,0\n")
  })
}

test "a shared edge is drawn by the shape in front, unless that has no outline" with scenarios {
  with_tool(() => {
    outcome = plot_shapes(
      ["sides", "middle", "free"],
      [
        `{"outline": "sides", "points": [[0, 0], [10, 0], [10, 10], [0, 10]]}`,
        `{"outline": "sides", "points": [[20, 0], [30, 0], [30, 10], [20, 10]]}`,
        `{"outline": "middle", "points": [[10, 0], [20, 0], [20, 10], [10, 10]]}`,
        `{"points": [[0, 20], [10, 20], [10, 30], [0, 30]]}`,
        `{"points": [[20, 20], [30, 20], [30, 30], [20, 30]]}`,
        `{"outline": "free", "points": [[10, 20], [20, 20], [20, 30], [10, 30]]}`,
      ],
    )
    expect outcome == CommandResult {
      stdout: "sides: 2 lifts\nmiddle: 2 lifts\nfree: 1 lift\n5 pen lifts in all\n",
    }

    expect output("pen-middle.txt") == "10,0 20,0\n20,10 10,10\n"
  })
}

test "an edge under a seam or a twin isn't drawn, but a thin or touched shape's is" with scenarios {
  with_tool(() => {
    outcome = plot_shapes(
      ["seam", "twin", "navy", "thin", "touched"],
      [
        `{"points": [[0, 0], [5, 0], [5, 10], [0, 10]]}`,
        `{"points": [[5, 0], [10, 0], [10, 10], [5, 10]]}`,
        `{"outline": "seam", "points": [[5, 2], [8, 2], [8, 8], [5, 8]]}`,
        `{"outline": "twin", "points": [[0, 0], [10, 0], [10, 10], [0, 10]]}`,
        `{"pen": "navy", "spacing": 1, "direction": [1, 0], "outline": "thin", "points": [[20, 0.2], [30, 0.2], [30, 0.8], [20, 0.8]]}`,
        `{"points": [[45, 10], [48, 15], [42, 15]]}`,
        `{"points": [[45, 0], [42, -5], [48, -5]]}`,
        `{"outline": "touched", "points": [[40, 0], [50, 0], [50, 10], [40, 10]]}`,
      ],
    )
    expect outcome == CommandResult {
      stdout: "seam: 0 lifts\ntwin: 0 lifts\nnavy: 0 lifts\nthin: 1 lift\ntouched: 1 lift\n2 pen lifts in all\n",
    }

    expect output("pen-touched.txt") == "40,0 50,0 50,10 40,10 40,0\n"
  })
}

test "a shape that runs along an edge hides it from the inside, but not from the outside"
    with scenarios {
  with_tool(() => {
    outcome = plot_shapes(
      ["black"],
      [
        `{"points": [[1, 0], [2, 0], [2, 3], [1, 3]]}`,
        `{"points": [[3, 0], [4, 0], [4, 3], [3, 3]]}`,
        `{"points": [[6, -3], [8, -3], [8, 0], [6, 0]]}`,
        `{"outline": "black", "points": [[0, 0], [0, 10], [10, 10], [10, 0]]}`,
      ],
    )
    expect outcome == CommandResult { stdout: "black: 2 lifts\n2 pen lifts in all\n" }
    expect output("pen-black.txt") == "3,0 2,0\n1,0 0,0 0,10 10,10 10,0 4,0\n"
  })
}

test "bridges, spikes and flat shapes aren't drawn, but a bow is" with scenarios {
  with_tool(() => {
    outcome = plot_shapes(
      ["ring", "spike", "bow", "flat"],
      [
        `{"outline": "ring", "points": [[0, 0], [10, 0], [10, 10], [7, 7], [7, 3], [3, 3], [3, 7], [7, 7], [10, 10], [0, 10], [0, 0]]}`,
        `{"outline": "spike", "points": [[20, 0], [30, 0], [30, 5], [35, 5], [30, 5], [30, 10], [20, 10]]}`,
        `{"outline": "bow", "points": [[40, 0], [50, 10], [50, 0], [40, 10]]}`,
        `{"outline": "flat", "points": [[60, 0], [65, 5], [70, 10]]}`,
      ],
    )
    expect outcome == CommandResult {
      stdout: "ring: 2 lifts\nspike: 1 lift\nbow: 1 lift\nflat: 0 lifts\n4 pen lifts in all\n",
    }

    expect output("pen-ring.txt") == "7,7 7,3 3,3 3,7 7,7\n10,10 0,10 0,0 10,0 10,10\n"
  })
}

test "each hole is one run, though all the bridges go to one corner" with scenarios {
  with_tool(() => {
    shapes: List<Text> = [
      """
        \{"outline": "navy", "points": [[0, 0], [10, 0], [10, 10], [0, 10], [0, 0], [2, 2],
         [3, 2], [3, 3], [2, 3], [2, 2], [0, 0], [5, 5], [6, 5], [6, 6], [5, 6], [5, 5], [0, 0],
         [7, 2], [8, 2], [8, 3], [7, 3], [7, 2]]}
        """,
    ]
    expect plot_shapes(["navy"], shapes)
      == CommandResult { stdout: "navy: 4 lifts\n4 pen lifts in all\n" }
  })
}

test "edges that span the page cross exactly, though the numbers don't fit in 64 bits"
    with scenarios {
  with_tool(() => {
    outcome = plot_shapes(
      ["ink"],
      [
        `{"points": [[-9999.997, 10000], [9999.993, -9000.001], [10000, 10000]]}`,
        `{"outline": "ink", "points": [[-10000, -9999.999], [10000, 9999.998], [10000, -10000]]}`,
      ],
    )
    expect outcome.exit_code == 0
    crossing = "19999913999996000/77999976000003,199998720000208999991/779999760000030000"
    expect output("pen-ink.txt").ends_with(" -10000,-9999999/1000 {crossing}\n")
    expect output("pen-ink.svg").contains(" -10000,9999.999 256.409233,-256.408694'/>")
  })
}
