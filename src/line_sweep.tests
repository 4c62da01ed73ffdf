// Takes (position, shape) pairs, and returns each stroke of shape 2 as a pair of positions.
fn spans(crossings: [(Int, Size)]) -> List<(Int, Int)> {
  point = ExactPoint { x: 0, y: 0, denominator: 1 }
  placed =
    crossings.map(((position, shape)) => LineCrossing { at: LinePlace { position, point }, shape })
  visible_strokes(placed, 2).map(stroke => (Int(stroke.from.position), Int(stroke.to.position)))
}

expect spans([]) == []

test "a shape in front cuts a stroke in two" {
  expect spans([(9, 2), (0, 2), (3, 0), (5, 0)]) == [(0, 3), (5, 9)]
}

test "shapes in front that overlap don't cancel each other" {
  expect spans([(0, 2), (9, 2), (2, 0), (6, 0), (4, 1), (8, 1)]) == [(0, 2), (8, 9)]
}

test "there's no dot between shapes in front that adjoin" {
  expect spans([(0, 2), (9, 2), (0, 0), (4, 0), (4, 1), (9, 1)]) == []
}

test "a corner that only touches the line doesn't break the stroke" {
  expect spans([(0, 2), (9, 2), (4, 0), (4, 0)]) == [(0, 9)]
}
