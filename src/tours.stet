// An outline may go out from one point to each of many holes, in any order. Taking those trips in
// turn around the point gives the same shape, in which edges that follow one another are close.
import ./geometry { Point, Polygon }
import ./segments { Hand, Segment }
import ./stretches { Ray, edge_of, edges_of, is_beside }
import ./visibility { Spot }

// A point with no more trips than this isn't worth sorting them.
const few_trips = 16

// A trip to a hole has at least the point that it starts from, and the hole's three corners.
const least_corners_per_trip = 4

// The two have the same inside, to a ray and to a walk along an edge.
pub spec fn are_alike(a: Polygon, b: Polygon) -> Bool {
  opaque

  (every ray: Ray { ray.is_inside(a) == ray.is_inside(b) }) and every edge: Segment {
    every hand: Hand {
      every spot: Spot {
        is_beside(a, edge, hand, spot) == is_beside(b, edge, hand, spot)
      }
    }
  }
}

// Returns a polygon with the same edges, perhaps in another order.
pub fn tour_of(polygon: Polygon) -> Polygon {
  claim are_alike(result, polygon)

  corners = with_trips_sorted(polygon.corners) else return polygon
  if corners.size < 3 { return polygon }
  tour = Polygon { corners }
  if sorted_edges(tour) != sorted_edges(polygon) { return polygon }
  proof order_is_ignored(tour, polygon)
  tour
}

fn with_trips_sorted(corners: [Point]) -> List<Point>? {
  // Most outlines are too short to have that many trips, and this saves counting their visits.
  if corners.size <= few_trips * least_corners_per_trip { return none }

  var visits = Map<Point, Int>()
  for corner in corners { visits.increment(corner) }
  first = try corners.find_max_by(corner => visits.get(corner) else 0)
  hub = corners[first]
  if corners.count(corner => corner == hub) <= few_trips { return none }

  var trips = List<List<Point>>()
  for corner in corners[first..] + corners[..first] {
    if corner != hub and edit trips.last() is some(trip) {
      trip.push(corner)
    } else {
      trips.push([corner])
    }
  }

  trips.sort_by(trip => {
    next = trip.get(1) else hub
    F64(next.y - hub.y).atan2(F64(next.x - hub.x))
  })

  trips.flat_map(trip => trip)
}

fn sorted_edges(polygon: Polygon) -> List<Segment> {
  claim is_permutation(result, edges_of(polygon))

  var edges = List.filled_by(polygon.corners.size, index => edge_of(polygon, index))
  prove edges == edges_of(polygon)
  edges.sort_by(edge => (edge.from.x, edge.from.y, edge.to.x, edge.to.y))
  edges
}

proof fn order_is_ignored(a: Polygon, b: Polygon) {
  require is_permutation(edges_of(a), edges_of(b))
  claim are_alike(a, b)

  prove every ray: Ray { ray.is_inside(a) == ray.is_inside(b) } by {
    stretches.inside_is_odd(ray, a)
    stretches.inside_is_odd(ray, b)
    prove edges_of(a).count(edge => ray.crosses(edge))
      == edges_of(b).count(edge => ray.crosses(edge))
  }

  prove every edge: Segment {
    every hand: Hand {
      every spot: Spot {
        is_beside(a, edge, hand, spot) == is_beside(b, edge, hand, spot)
      }
    }
  } by {
    prove edges_of(a).count(other => edge.has_passed(spot, other, hand))
      == edges_of(b).count(other => edge.has_passed(spot, other, hand))
  }
}
