// In a deep pile, most shapes are hidden by a few of the many in front of them. Finding that out
// saves clipping each one against all the rest.
import ./atlas { Atlas, scene_shows_shape }
import ./hatch { Hatch }
import ./tally { has_no_ink }
import ./visibility { Region }

// Each try takes this many times as many shapes as the last, and the largest takes no more than one
// in this many. So all the tries together take at most a third of the shapes.
const growth = 4

// Whether a small share of `fronts` is enough to hide all of a shape's lines.
pub fn is_buried(fronts: [Size], atlas: Atlas, shape: Size, hatch: Hatch) -> Bool {
  proved require shape < atlas.polygons.size and every front in fronts { front < shape }
  claim if result {
    has_no_ink(Region { polygons: atlas.polygons, shape, hatch })
  }

  // Any of them would give a right answer, but those that overlap it most are likeliest to hide it.
  bounds = atlas.bounds[shape]
  var by_overlap = fronts.map(front => (-atlas.bounds[front].shared_area(bounds), front))
  by_overlap.sort_by_int(((rank, _)) => rank)
  likeliest = by_overlap.map(((_, front)) => front)
  var count = 1
  while count <= likeliest.size / growth {
    if is_hidden_by(likeliest[..count], atlas, shape, hatch) { return true }
    count *= growth
  }

  false
}

fn is_hidden_by(fronts: [Size], atlas: Atlas, shape: Size, hatch: Hatch) -> Bool {
  proved require shape < atlas.polygons.size and every front in fronts { front < shape }
  claim if result {
    has_no_ink(Region { polygons: atlas.polygons, shape, hatch })
  }

  scene = atlas.scene(fronts, shape, hatch)

  // The shape shows in the scene wherever it does in the drawing, so no ink there means none here.
  proof scene_shows_shape(atlas, scene, fronts, shape, hatch)
  tally.has_no_strokes(scene, scene.size - 1, hatch)
}
