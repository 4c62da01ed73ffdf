// Knows where a drawing's shapes are, so that work on one only looks at those that are near it.
import ./clusters { Cluster, Member }
import ./geometry { Polygon }
import ./hulls { Hull, Touch, are_apart }
import ./stretches { Stretch }
import ./visibility { Region }

// A shape is in a deep pile if more than about one in this many of those in front are near it.
const crowded_share = 32

// The polygons are in front-to-back order.
pub type Atlas {
  pub readonly polygons: List<Polygon>,
  pub readonly stretches: List<Stretch>,
  cluster: Cluster?,
} where polygons.size == stretches.size
  claim every index, stretch in @stretches {
    stretch.is_all_of(@polygons[index])
      and @cluster is some(all)
      and all.has(Member { index, hull: stretch.hull })
  }

pub fn Atlas.new(take polygons: List<Polygon>) -> Atlas {
  claim result.polygons == old polygons

  stretches = polygons.map(polygon => Stretch.around(polygon))
  members = List.filled_by(stretches.size, index => Member { index, hull: stretches[index].hull })
  Atlas {
    polygons,
    stretches,
    cluster: if members.is_empty() { none } else { Cluster.of(members) },
  }
}

// `fronts` lists, in order, shapes in front of `shape`. The area is apart from any that it leaves
// out.
pub spec fn Atlas.are_fronts(self, fronts: [Size], shape: Size, area: Hull, touch: Touch) -> Bool {
  shape < @polygons.size
    and (every i in 0..fronts.size {
      fronts[i] < shape and every j in 0..i { fronts[j] < fronts[i] }
    })
    and every other in 0..shape {
      fronts.has(other) or are_apart(area, @stretches[other].hull, touch)
    }
}

pub fn Atlas.fronts_near(self, shape: Size, area: Hull, touch: Touch) -> List<Size> {
  require shape < @polygons.size
  claim @are_fronts(result, shape, area, touch)

  all = @cluster else panic("there's a shape")
  if all.near(area, touch, shape, shape / crowded_share + crowded_share) is some(fronts) {
    return fronts
  }

  // In a deep pile, so many are near that it's quicker to go through them all, by their bounds.
  var fronts = List<Size>()
  for front in 0..shape {
    if not area.has_bounds_apart_from(@stretches[front].hull, touch) { fronts.push(front) }
  }

  fronts
}

// Returns the shapes that may hide some of a shape's fill.
pub fn Atlas.fronts_of(self, shape: Size) -> List<Size> {
  require shape < @polygons.size
  claim @are_fronts(result, shape, @stretches[shape].hull, :along_a_line)

  @fronts_near(shape, @stretches[shape].hull, :along_a_line)
}

// Returns a small drawing that has what's near the shape of each of `fronts`, and then the shape.
pub fn Atlas.scene(self, fronts: [Size], shape: Size) -> List<Polygon> {
  proved require shape < @polygons.size and every front in fronts { front < shape }
  claim result.size > 0

  area = @stretches[shape].hull
  var scene = fronts.filter_map(front => @stretches[front].trimmed(@polygons[front], area))
  scene.push(@polygons[shape])
  scene
}
