// Why the edges that run along one another are all on one track.
part of tracks

spec fn are_in_order(indexes: [Size], end: Int) -> Bool {
  every i in 0..indexes.size {
    indexes[i] < end and every j in 0..i { indexes[j] < indexes[i] }
  }
}

// Each of the polygon's edges before `end` is listed under its key, unless it's just a point.
spec fn are_grouped(edges: Map<Key, List<Size>>, polygon: Polygon, end: Int) -> Bool {
  (every _, indexes in edges { are_in_order(indexes, end) }) and every index in 0..end {
    edge = edge_at(polygon, index)
    edge.from == edge.to or (edges.get(key_of(edge)) is some(indexes) and indexes.has(index))
  }
}

spec fn has_edge(cluster: Cluster, polygon: Polygon, index: Int) -> Bool {
  any member: Member {
    cluster.has(member)
      and member.index == index
      and encloses(member.hull, polygon, index, index + 1)
  }
}

spec fn are_clustered(
  crowded: Map<Key, Cluster>,
  edges: Map<Key, List<Size>>,
  polygon: Polygon,
) -> Bool {
  every key, cluster in crowded {
    edges.get(key) is some(indexes) and every index in indexes { has_edge(cluster, polygon, index) }
  }
}

pub spec fn Tracks.are_of(self, polygon: Polygon) -> Bool {
  opaque

  are_grouped(@edges, polygon, polygon.corners.size) and are_clustered(@crowded, @edges, polygon)
}

// As many of the legs run along `edge` at a spot as of the polygon's edges, in all and before any
// index.
pub spec fn has_all_passes(legs: [Leg], polygon: Polygon, edge: Segment, spot: Spot) -> Bool {
  legs.count(leg => edge.is_retraced_by(leg.segment, spot)) == times_along(polygon, edge, spot)
    and every index: Size {
      legs_along(legs, index, edge, spot)
        == edges_along(polygon, 0, polygon.corners.size, index, edge, spot)
    }
}

proof fn equal_fractions_round_alike(a: Int, m: Int, b: Int, n: Int) {
  require m > 0, n > 0, a * n == b * m
  claim a.floor_div(m) == b.floor_div(n)

  (p, q) = (a.floor_div(m), b.floor_div(n))
  prove p * (m * n) <= a * n < (p + 1) * (m * n)
}

proof fn passes_share_a_key(edge: Segment, other: Segment, spot: Spot) {
  require edge.carries(spot), edge.is_retraced_by(other, spot)
  claim other.from != other.to and key_of(other) == key_of(edge)

  (a, b) = if edge.from.x < edge.to.x { (edge.from, edge.to) } else { (edge.to, edge.from) }
  (c, d) = if other.from.x < other.to.x { (other.from, other.to) } else { (other.to, other.from) }
  prove a != b and c != d
  prove geometry.offset(a, b, c) == 0 and geometry.offset(a, b, d) == 0

  // Unless the line is upright, they have the same slope and meet the axis at the same place.
  if a.x != b.x {
    equal_fractions_round_alike(
      (b.y - a.y) * slope_scale,
      b.x - a.x,
      (d.y - c.y) * slope_scale,
      d.x - c.x,
    )
    equal_fractions_round_alike(a.y * b.x - a.x * b.y, b.x - a.x, c.y * d.x - c.x * d.y, d.x - c.x)
  }
}

proof fn unfound_edge_does_not_retrace(
  cluster: Cluster,
  found: [Size],
  polygon: Polygon,
  index: Size,
  edge: Segment,
  area: Hull,
  spot: Spot,
) {
  require index < polygon.corners.size, has_edge(cluster, polygon, index), not found.has(index)
  require cluster.is_found(found, area, :at_a_point, polygon.corners.size)
  require edge.carries(spot), area.holds(edge.from), area.holds(edge.to)
  claim not edge.is_retraced_by(edge_at(polygon, index), spot)

  prove every member: Member {
    if cluster.has(member)
        and member.index == index
        and encloses(member.hull, polygon, index, index + 1) {
      not edge.is_retraced_by(edge_at(polygon, index), spot)
    }
  } by {
    stretches.apart_edge_does_not_retrace(polygon, index, member.hull, edge, area, spot)
  }
}

proof fn unlisted_add_nothing(indexes: [Size], end: Int, test: fn(Int) -> Bool) {
  require 0 <= end <= 1 << 56,
    are_in_order(indexes, end),
    every index: Size { index >= end or indexes.has(index) or not test(index) }
  decreases end
  claim indexes.count(index => test(index)) == range_list(0, end).count(test)

  if end > 0 {
    is_listed = indexes.last() is some(last) and last == end - 1
    unlisted_add_nothing(indexes[..indexes.size - Int(is_listed)], end - 1, test)
  }
}

proof fn listed_edges_have_all_passes(
  legs: [Leg],
  indexes: [Size],
  polygon: Polygon,
  edge: Segment,
  spot: Spot,
) {
  require are_in_order(indexes, polygon.corners.size), legs.size == indexes.size
  require every at, leg in legs {
    leg.first == indexes[at] and leg.segment == edge_at(polygon, indexes[at])
  }

  require every index in 0..polygon.corners.size {
    indexes.has(index) or not edge.is_retraced_by(edge_at(polygon, index), spot)
  }

  claim has_all_passes(legs, polygon, edge, spot)

  unlisted_add_nothing(
    indexes,
    polygon.corners.size,
    each => edge.is_retraced_by(edge_at(polygon, each), spot),
  )
  prove every index: Size {
    legs_along(legs, index, edge, spot)
      == edges_along(polygon, 0, polygon.corners.size, index, edge, spot)
  } by {
    unlisted_add_nothing(
      indexes,
      polygon.corners.size,
      each => each < index and edge.is_retraced_by(edge_at(polygon, each), spot),
    )
  }
}
