// Groups a polygon's edges by the line that they lie on. Only the edges that run along one another
// decide which of them are borders, however many others cross them.
part proofs/tracks

import ./clusters { Cluster, Member }
import ./geometry { Polygon }
import ./hulls { Hull }
import ./segments { Segment }
import ./stretches {
  Leg, edge_at, edge_of, edges_along, encloses, hull_of, leg_of, legs_along, times_along,
}
import ./visibility { Spot }

// A line with no more edges than this is quicker to go through than to search.
const few_edges = 32

// A search costs more for each edge that it finds than going through the line's edges does. So it
// gives up once it has found more than one in this many of them.
const search_share = 8

// A line's slope, and where it meets an axis. Both are rounded, so lines that all but coincide may
// share a key.
type Key = (Int, Int)

const slope_scale = 1 << 36

fn key_of(edge: Segment) -> Key {
  claim never panics

  (left, right) = if edge.from.x < edge.to.x { (edge.from, edge.to) } else { (edge.to, edge.from) }
  run = right.x - left.x
  if run == 0 { return (Int.max_value(), left.x) }
  (
    ((right.y - left.y) * slope_scale).floor_div(run),
    (left.y * right.x - left.x * right.y).floor_div(run),
  )
}

// Each line has the indexes of its edges, in order. One that has many has a cluster of them too.
pub type Tracks { edges: Map<Key, List<Size>>, crowded: Map<Key, Cluster> }

pub fn Tracks.of(polygon: Polygon) -> Tracks {
  claim result.are_of(polygon)

  var edges = Map<Key, List<Size>>(), crowded = Map<Key, Cluster>()
  for index in 0..polygon.corners.size {
    invariant are_grouped(edges, polygon, index)

    edge = edge_of(polygon, index)
    if edge.from != edge.to { edges.get_or_insert(key_of(edge), []).push(index) }
  }

  for key, indexes in edges {
    if indexes.size > few_edges { crowded[key] = cluster_of(polygon, indexes) }
  }

  Tracks { edges, crowded }
}

fn cluster_of(polygon: Polygon, indexes: [Size]) -> Cluster {
  proved require indexes.size > 0, are_in_order(indexes, polygon.corners.size)
  claim every index in indexes { has_edge(result, polygon, index) }

  Cluster.of(indexes.map(index => Member { index, hull: hull_of(polygon, index, index + 1) }))
}

// Returns some of the polygon's edges, among which are all that run along `edge`.
pub fn Tracks.passes(self, polygon: Polygon, edge: Segment, edge_hull: Hull) -> List<Leg> {
  proved require @are_of(polygon), edge_hull.holds(edge.from), edge_hull.holds(edge.to)
  claim every spot: Spot {
    if edge.carries(spot) { has_all_passes(result, polygon, edge, spot) }
  }

  key = key_of(edge)
  prove every spot: Spot {
    every index in 0..polygon.corners.size {
      if edge.carries(spot) and edge.is_retraced_by(edge_at(polygon, index), spot) {
        @edges.get(key) is some(listed) and listed.has(index)
      }
    }
  } by {
    passes_share_a_key(edge, edge_at(polygon, index), spot)
  }

  indexes = @edges.get(key) else return []
  most = indexes.size / search_share
  if @crowded.get(key) is some(cluster)
      and cluster.near(edge_hull, :at_a_point, polygon.corners.size, most) is some(near) {
    prove every spot: Spot {
      every index in indexes {
        if edge.carries(spot) and not near.has(index) {
          not edge.is_retraced_by(edge_at(polygon, index), spot)
        }
      }
    } by {
      unfound_edge_does_not_retrace(cluster, near, polygon, index, edge, edge_hull, spot)
    }

    return legs_at(polygon, near)
  }

  legs_at(polygon, indexes)
}

fn legs_at(polygon: Polygon, indexes: [Size]) -> List<Leg> {
  proved require are_in_order(indexes, polygon.corners.size)
  claim every edge: Segment {
    every spot: Spot {
      if every index in 0..polygon.corners.size {
        indexes.has(index) or not edge.is_retraced_by(edge_at(polygon, index), spot)
      } {
        has_all_passes(result, polygon, edge, spot)
      }
    }
  }

  legs = indexes.map(index => leg_of(polygon, index, index + 1))
  prove every edge: Segment {
    every spot: Spot {
      if every index in 0..polygon.corners.size {
        indexes.has(index) or not edge.is_retraced_by(edge_at(polygon, index), spot)
      } {
        has_all_passes(legs, polygon, edge, spot)
      }
    }
  } by {
    listed_edges_have_all_passes(legs, indexes, polygon, edge, spot)
  }

  legs
}
