import ./geometry { max_coordinate }

fn segment(x: Int, y: Int, to_x: Int, to_y: Int) -> Segment {
  Segment { from: Point { x, y }, to: Point { x: to_x, y: to_y } }
}

const edge = Segment { from: Point { x: 0, y: 0 }, to: Point { x: 10, y: 0 } }

fn tenths(part: Int) -> EdgePosition { EdgePlace.nearest(part, 10).position }

test "a segment that ends on an edge crosses on just its own side" {
  above = each(segment(3, 0, 5, 4), segment(5, 4, 3, 0))
  expect edge.crossing(above, :left)?.position == tenths(3)
  expect edge.crossing(above, :right) is none
  expect edge.crossing(segment(2, 0, 7, 0), each(Hand.all)) is none
}

test "a crossing beyond an edge is at that end" {
  expect edge.crossing(segment(-1, -1, -1, 1), each(Hand.all)) == start
  expect edge.crossing(segment(11, -1, 11, 1), each(Hand.all)) == end
}

test "an overlap is in the edge's own direction, and is more than a point" {
  span = edge.overlap(each(segment(4, 0, 15, 0), segment(15, 0, 4, 0))) else panic("they overlap")
  expect span.from.position == tenths(4) and span.to == end
  expect edge.overlap(each(segment(10, 0, 15, 0), segment(4, 0, 4, 0), segment(4, 0, 6, 1))) is none
}

test "the page's diagonals cross at its middle" {
  far = max_coordinate
  rising = segment(-far, -far, far, far)
  place = rising.crossing(segment(-far, far, far, -far), :left) else panic("they cross")
  expect rising.point_at(place) == WidePoint { x: 0, y: 0, denominator: max_wide_denominator }
}

test "the closest shares have different positions, and equal ones the same" {
  most = max_wide_denominator
  expect EdgePlace.nearest(most - 2, most - 1).position < EdgePlace.nearest(most - 1, most).position
  expect EdgePlace.nearest(1, 3).position == EdgePlace.nearest(most / 4, most / 4 * 3).position
}
