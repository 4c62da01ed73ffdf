// Knows where a drawing's shapes are, so that work on one only looks at those that are near it.
import ./clusters { Cluster, Member }
import ./geometry { Bounds, Polygon }
import ./hatch { Hatch }
import ./hulls { Hull, Touch, are_apart }
import ./stretches { Ray, Stretch }
import ./tours { are_alike, tour_of }
import ./visibility { Region, Side, Spot }

// A search costs more for each shape that it finds than a pass over all the bounds does. So it
// gives up once it has found more than about one in this many of the shapes in front.
const search_share = 32

// It may find this many besides. Otherwise a shape near the front would give up at its first few
// neighbors, and go by bounds, which don't tell slanted shapes apart.
const few_fronts = 32

// The polygons are in front-to-back order. Each one's stretches are cut from its tour.
pub type Atlas {
  pub readonly polygons: List<Polygon>,
  pub readonly tours: List<Polygon>,
  pub readonly stretches: List<Stretch>,
  pub readonly bounds: List<Bounds>,  // These are side by side, since a pile goes through them all.
  cluster: Cluster?,
}
  where polygons.size == tours.size
    and tours.size == stretches.size
    and stretches.size == bounds.size
  claim every index, stretch in @stretches {
    are_alike(@tours[index], @polygons[index])
      and stretch.is_all_of(@tours[index])
      and @bounds[index] == stretch.hull.bounds
      and @cluster is some(all)
      and all.has(Member { index, hull: stretch.hull })
  }

pub fn Atlas.new(take polygons: List<Polygon>) -> Atlas {
  claim result.polygons == old polygons

  tours = polygons.map(polygon => tour_of(polygon))
  stretches = tours.map(tour => Stretch.around(tour))
  members = List.filled_by(stretches.size, index => Member { index, hull: stretches[index].hull })
  bounds = stretches.map(stretch => stretch.hull.bounds)
  Atlas {
    polygons,
    tours,
    stretches,
    bounds,
    cluster: if members.is_empty() { none } else { Cluster.of(members) },
  }
}

// `fronts` lists, in order, shapes in front of `shape`. The area is apart from any that it leaves
// out.
pub spec fn Atlas.are_fronts(self, fronts: [Size], shape: Size, area: Hull, touch: Touch) -> Bool {
  shape < @polygons.size
    and (every i in 0..fronts.size {
      fronts[i] < shape and every j in 0..i { fronts[j] < fronts[i] }
    })
    and every other in 0..shape {
      fronts.has(other) or are_apart(area, @stretches[other].hull, touch)
    }
}

pub fn Atlas.fronts_near(self, shape: Size, area: Hull, touch: Touch) -> List<Size> {
  require shape < @polygons.size
  claim @are_fronts(result, shape, area, touch)

  all = @cluster else panic("there's a shape")
  most = shape / search_share + few_fronts
  if all.near(area, touch, shape, most) is some(fronts) { return fronts }

  // In a deep pile, so many are near that it's quicker to go through them all, by their bounds.
  var fronts = List<Size>()
  for front in 0..shape {
    if not area.has_bounds_apart_from(@bounds[front], touch) { fronts.push(front) }
  }

  fronts
}

// Returns the shapes that may hide some of a shape's fill.
pub fn Atlas.fronts_of(self, shape: Size) -> List<Size> {
  require shape < @polygons.size
  claim @are_fronts(result, shape, @stretches[shape].hull, :along_a_line)

  @fronts_near(shape, @stretches[shape].hull, :along_a_line)
}

// Returns a small drawing that has what's near the shape of each of `fronts`, and then the shape.
pub fn Atlas.scene(self, fronts: [Size], shape: Size, hatch: Hatch) -> List<Polygon> {
  proved require shape < @polygons.size and every front in fronts { front < shape }
  claim @is_scene(result, fronts, shape, hatch)

  own = @stretches[shape]
  prove every ray: Ray {
    if ray.is_inside(@polygons[shape]) { ray.starts_in(own.hull, :along_a_line) }
  } by {
    stretches.inside_is_in_hull(ray, own, @tours[shape])
  }

  var scene = List<Polygon>()
  for done, front in fronts {
    invariant every ray: Ray {
      if ray.hatch == hatch and ray.is_inside(@polygons[shape]) {
        (any part in scene { ray.is_inside(part) })
          == any each in fronts[..done] { ray.is_inside(@polygons[each]) }
      }
    }

    if own.is_clear_of(@tours[shape], @stretches[front], @tours[front], hatch) { continue }
    if @stretches[front].trimmed(@tours[front], own.hull) is some(part) { scene.push(part) }
  }

  scene.push(@polygons[shape])
  scene
}

// The scene ends with the shape, and the rest hide just as much of it as `fronts` do.
pub spec fn Atlas.is_scene(
  self,
  scene: [Polygon],
  fronts: [Size],
  shape: Size,
  hatch: Hatch,
) -> Bool {
  shape < @polygons.size
    and (every front in fronts { front < shape })
    and scene.size > 0
    and scene[scene.size - 1] == @polygons[shape]
    and every ray: Ray {
      if ray.hatch == hatch and ray.is_inside(@polygons[shape]) {
        (any part in scene[..scene.size - 1] { ray.is_inside(part) })
          == any front in fronts { ray.is_inside(@polygons[front]) }
      }
    }
}

// A shape shows in its scene wherever it does in the drawing. If the scene has all its fronts, it
// shows nowhere else.
pub proof fn scene_shows_shape(
  atlas: Atlas,
  scene: [Polygon],
  fronts: [Size],
  shape: Size,
  hatch: Hatch,
) {
  require atlas.is_scene(scene, fronts, shape, hatch)

  spec whole = Region { polygons: atlas.polygons, shape, hatch }
  spec small = Region { polygons: scene, shape: scene.size - 1, hatch }
  claim every spot: Spot {
    every side: Side {
      if whole.shows(spot, side) { small.shows(spot, side) }
    }
  }

  claim every spot: Spot {
    every side: Side {
      if atlas.are_fronts(fronts, shape, atlas.stretches[shape].hull, :along_a_line)
          and small.shows(spot, side) {
        whole.shows(spot, side)
      }
    }
  } by {
    ray = Ray { spot, hatch, side }
    stretches.inside_is_in_hull(ray, atlas.stretches[shape], atlas.tours[shape])
    prove every other in 0..shape { not ray.is_inside(atlas.polygons[other]) } by {
      if not fronts.has(other) {
        stretches.apart_polygon_hides_nothing(
          ray,
          atlas.stretches[other],
          atlas.tours[other],
          atlas.stretches[shape].hull,
        )
      }
    }
  }
}
