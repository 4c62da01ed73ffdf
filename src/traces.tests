import ./atlas { Atlas }
import ./geometry { Polygon }
import ./outlines { Outliner }
import ./scenes { polygon, rectangle }

// Outlines the last polygon, and returns the whole part of each point.
fn traces_of(polygons: [Polygon]) -> List<List<(Int, Int)>> {
  shape = polygons.size - 1
  atlas = Atlas.new(polygons)
  is_outlined = List.filled_by(polygons.size, index => index == shape)
  outliner = Outliner { atlas, is_outlined }
  traces = join(outliner.pieces(shape, 100) else panic("there's room"))
  traces.map(trace => trace.map(p => (Int(p.x / p.denominator), Int(p.y / p.denominator))))
}

test "a square that all shows is one run, from its first point and back" {
  expect traces_of([rectangle(0, 0, 9, 9)]) == [[(0, 0), (9, 0), (9, 9), (0, 9), (0, 0)]]
}

test "the run through the first point comes last, since it begins last" {
  expect traces_of([rectangle(4, -1, 6, 10), rectangle(0, 0, 9, 9)])
    == [[(6, 0), (9, 0), (9, 9), (6, 9)], [(4, 9), (0, 9), (0, 0), (4, 0)]]
}

test "a run that begins at the first point comes first" {
  expect traces_of([rectangle(4, 8, 6, 10), rectangle(-1, 0, 1, 1), rectangle(0, 0, 9, 9)])
    == [[(1, 0), (9, 0), (9, 9), (6, 9)], [(4, 9), (0, 9), (0, 1)]]
  expect traces_of([polygon([(0, 0), (1, 2), (-1, 2)]), rectangle(0, 0, 9, 9)])
    == [[(0, 0), (9, 0), (9, 9), (0, 9), (0, 2)]]
}

test "the pen stays down past a spike, and lists its foot once" {
  expect traces_of([polygon([(0, 0), (9, 0), (9, 5), (15, 5), (9, 5), (9, 9)])])
    == [[(0, 0), (9, 0), (9, 5), (9, 9), (0, 0)]]
}

test "the pen turns where the outline crosses itself, if the loop beyond is hidden" {
  bow = polygon([(0, 0), (10, 10), (10, 0), (0, 10)])
  expect traces_of([rectangle(5, -1, 11, 11), bow]) == [[(0, 0), (5, 5), (0, 10), (0, 0)]]
}

test "a shape with no area has no runs" {
  expect traces_of([polygon([(0, 0), each((5, 5), (0, 0)), each((9, 9), (0, 0))])]).is_empty()
}
