// Why a strip's edges tell as much as the whole drawing does.
part of strips

proof fn outline_has_one_shape(polygon: Polygon, shape: Size, hatch: Hatch) {
  claim every other: Size {
    outline(polygon, shape, hatch).filter(edge => edge.shape == other)
      == if other == shape { outline(polygon, shape, hatch) } else { [] }
  }

  prove every edge in outline(polygon, shape, hatch) { edge.shape == shape }
}

proof fn filtering_cuts(strip: Strip, edges: [Edge], region: Region) {
  require strip.shape == region.shape, strip.hatch == region.hatch
  require strip.edges == edges.filter(edge => strip.is_entered_by(edge))
  require every shape: Size {
    edges.filter(edge => edge.shape == shape) == edges_near(region, shape)
  }

  claim strip.is_cut_from(region)

  prove every shape: Size {
    strip.edges.filter(edge => edge.shape == shape)
      == edges_near(region, shape).filter(edge => strip.is_entered_by(edge))
  } by {
    filters_commute(edges, edge => strip.is_entered_by(edge), edge => edge.shape == shape)
  }
}

proof fn filters_commute(edges: [Edge], f: fn(Edge) -> Bool, g: fn(Edge) -> Bool) {
  claim edges.filter(f).filter(g) == edges.filter(g).filter(f)
}

// A spot that's inside a shape is between its lowest and highest corners, so its line has a strip.
proof fn lines_cover(strips: [Strip], region: Region, first_line: Int, lowest: Int, highest: Int) {
  require every corner in region.polygons[region.shape].corners {
    lowest <= level_of(corner, region.hatch) <= highest
  }

  require (first_line - 1) * region.hatch.pitch < lowest,
    highest <= (first_line + strips.size) * region.hatch.pitch
  require every index, strip in strips {
    strip.is_cut_from(region) and strip.level == (first_line + index) * region.hatch.pitch
  }

  claim cover(strips, region)

  hatch = region.hatch
  prove every strip in strips { strip.level % hatch.pitch == 0 }
  prove every spot: Spot {
    if spot.is_on_a_line(hatch) and region.shows(spot, :after) {
      any strip in strips { spot.is_at(strip.level, hatch) }
    }
  } by {
    prove spot.is_inside(region.polygons[region.shape], hatch, :after)
    prove lowest <= spot.whole_level(hatch) < highest
    line = spot.whole_level(hatch).floor_div(hatch.pitch)
    prove line * hatch.pitch == spot.whole_level(hatch)
    prove first_line <= line < first_line + strips.size
    prove spot.is_at(strips[line - first_line].level, hatch)
  }
}
