// Small examples of what hides a fill, and of where its pen lifts.
import server/scenarios { CommandResult }
import ../main { plot_shapes, with_tool }

test "of the slanted shapes in front, one that crosses a fill cuts it, and those beside it don't"
    with scenarios {
  with_tool(() => {
    shapes: List<Str> = [
      `{"points": [[-1.2, -1.6], [-0.6, -0.8], [-16.6, 11.2], [-17.2, 10.4]]}`,
      `{"points": [[1.2, 1.6], [1.8, 2.4], [-1.8, 5.1], [-2.4, 4.3]]}`,
      `{"points": [[-7.1, 4.7], [-2.6, 10.7], [-11.8, 17.6], [-16.3, 11.6]]}`,
      """
        \{"pen": "navy", "spacing": 1, "direction": [3, 4], "join": false,
         "points": [[-0.4, 0.3], [3.2, 5.1], [-4.8, 11.1], [-8.4, 6.3]]}
        """,
    ]
    expect plot_shapes(["navy"], shapes)
      == CommandResult { stdout: "navy: 12 lifts\n12 pen lifts in all\n" }
  })
}

test "a mat hides what's under it, and not what's in its window" with scenarios {
  with_tool(() => {
    shapes: List<Str> = [
      """
        \{"points": [[0, 0], [20, 0], [20, 20], [0, 20], [0, 0], [5, 5], [15, 5], [15, 15],
         [5, 15], [5, 5]]}
        """,
      """
        \{"pen": "navy", "spacing": 1, "direction": [1, 0], "join": false,
         "points": [[6.5, 6.5], [9.5, 6.5], [9.5, 9.5], [6.5, 9.5]]}
        """,
      """
        \{"pen": "navy", "spacing": 1, "direction": [1, 0], "join": false,
         "points": [[12.5, 12.5], [17.5, 12.5], [17.5, 17.5], [12.5, 17.5]]}
        """,
      """
        \{"pen": "navy", "spacing": 1, "direction": [1, 0], "join": false,
         "points": [[1.5, 10.5], [3.5, 10.5], [3.5, 13.5], [1.5, 13.5]]}
        """,
    ]
    expect plot_shapes(["navy"], shapes)
      == CommandResult { stdout: "navy: 5 lifts\n5 pen lifts in all\n" }
  })
}
