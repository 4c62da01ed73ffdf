import ./geometry { Polygon }
import ./scenes { rectangle }

// Tries the last polygon, with level lines 10 apart.
fn is_last_buried(polygons: [Polygon]) -> Bool {
  shape = polygons.size - 1
  atlas = Atlas.new(polygons)
  is_buried(atlas.fronts_of(shape), atlas, shape, Hatch.new(1, 0, 10))
}

test "a shape is buried by two that adjoin, but not if there's a crack between them" {
  crumbs = List.filled(20, rectangle(1, 1, 2, 2))
  crack = each(0, 1)
  halves = [rectangle(0, 0, 50, 100), rectangle(50 + crack, 0, 100, 100)]
  expect is_last_buried(crumbs + halves + [rectangle(0, 0, 100, 100)]) == (crack == 0)
}
