import ./scenes { polygon }

// An outline that goes from the origin to a small hole at each height.
fn with_holes_at(heights: [Int]) -> Polygon {
  polygon(heights.flat_map(y => [(0, 0), (100, y), (101, y), (101, y + 1), (100, y)]))
}

test "the trips from one point are taken in turn around it" {
  shuffled = with_holes_at(List.filled_by(31, n => n * 7 % 31))
  expect tour_of(shuffled) == with_holes_at(List.filled_by(31, n => n))
}
