// Groups a polygon's edges by the line that they lie on. Only the edges that run along one another
// decide which of them are borders, however many others cross them.
part proofs/tracks

import ./clusters { Cluster, Member }
import ./geometry { Polygon }
import ./hulls { Hull }
import ./segments { Segment }
import ./stretches { Leg, chord, edge_at, edges_along, hull_of, leg_of, legs_along }
import ./visibility { Spot }

// A line with no more edges than this is quicker to go through than to search.
const few_edges = 32

// A line's slope, and where it meets an axis. Both are rounded, so lines that all but coincide may
// share a key.
type Key = (Int, Int)

const slope_scale = 1 << 36

fn key_of(edge: Segment) -> Key {
  (left, right) = if edge.from.x < edge.to.x { (edge.from, edge.to) } else { (edge.to, edge.from) }
  run = right.x - left.x
  if run == 0 { return (Int.max_value(), left.x) }
  (
    ((right.y - left.y) * slope_scale).floor_div(run),
    (left.y * right.x - left.x * right.y).floor_div(run),
  )
}

// Each line has the indexes of its edges, in order. One that has many has a cluster of them too.
pub type Tracks { edges: Map<Key, List<Size>>, crowded: Map<Key, Cluster> }

pub fn Tracks.of(polygon: Polygon) -> Tracks {
  var edges = Map<Key, List<Size>>(), crowded = Map<Key, Cluster>()
  for index in 0..polygon.corners.size {
    edge = chord(polygon, index, index + 1)
    if edge.from != edge.to { edges.get_or_insert(key_of(edge), []).push(index) }
  }

  for key, indexes in edges {
    if indexes.size > few_edges {
      crowded[key] =
        Cluster.of(indexes.map(index => Member { index, hull: hull_of(polygon, index, index + 1) }))
    }
  }

  Tracks { edges, crowded }
}

// Returns some of the polygon's edges, among which are all that run along `edge`.
pub fn Tracks.passes(self, polygon: Polygon, edge: Segment, edge_hull: Hull) -> List<Leg> {
  key = key_of(edge)
  indexes = @edges.get(key) else return []
  if @crowded.get(key) is some(cluster)
      and cluster.near(edge_hull, :at_a_point, polygon.corners.size, indexes.size / 8)
        is some(near) {
    return legs_at(polygon, near)
  }

  legs_at(polygon, indexes)
}

fn legs_at(polygon: Polygon, indexes: [Size]) -> List<Leg> {
  indexes.map(index => leg_of(polygon, index, index + 1))
}
