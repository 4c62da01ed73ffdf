test "the pitch makes the spacing a true distance between lines" {
  expect Hatch.new(1, 0, 1500).pitch == 1500
  expect Hatch.new(3, 4, 1000).pitch == 5000
  expect Hatch.new(2, 1, 1000).pitch == 2236
  expect Hatch.new(1, 1, 2).pitch == 3
  expect Hatch.new(1000, 999, 1_000_000).pitch == 1_413_506_632
}

test "parallel directions give the same hatch" (spacing: Spacing) {
  for across in -5..=5 {
    for up in -5..=5 {
      if across == 0 and up == 0 { continue }
      for factor in [-200, -3, -1, 2, 7] {
        expect Hatch.new(across * factor, up * factor, spacing) == Hatch.new(across, up, spacing)
      }
    }
  }
}

test "a crossing is an exact fraction" {
  point = Hatch.new(1, 0, 1).point_at(Point { x: 0, y: 0 }, Point { x: 10, y: 3 }, 1)
  expect point == ExactPoint { x: 10, y: 3, denominator: 3 }
}

// The position of a point that's 1 / denominator short of the page's right edge.
fn position_near_edge(denominator: geometry.Denominator) -> i128 {
  Hatch.new(1, 0, 1).position(ExactPoint { x: max_coordinate * denominator - 1, y: 0, denominator })
}

test "positions tell the closest fractions apart" {
  expect position_near_edge(geometry.max_denominator - 1)
    < position_near_edge(geometry.max_denominator)
}

test "equal fractions have the same position" {
  hatch = Hatch.new(0, 1, 1)
  expect hatch.position(ExactPoint { x: 0, y: -1, denominator: 3 })
    == hatch.position(ExactPoint { x: 0, y: -7, denominator: 21 })
}

test "points that face each other across a steep hatch have the same position" {
  hatch = Hatch.new(1, 10, 1)
  expect hatch.position(Point { x: 0, y: 0 }.exact())
    == hatch.position(Point { x: -10, y: 1 }.exact())
}
