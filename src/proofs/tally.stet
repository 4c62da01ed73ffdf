// Why a shape has no ink if none of its lines was found to have a stroke.
part of tally

proof fn narrower_filter_decides(edges: [Edge], wide: fn(Edge) -> Bool, narrow: fn(Edge) -> Bool) {
  require every edge in edges { wide(edge) or not narrow(edge) }
  claim edges.filter(wide).filter(narrow) == edges.filter(narrow)
}

proof fn part_keeps_its_edges(band: Band, half: Band, edges: [Edge]) {
  require half.shape == band.shape, half.hatch == band.hatch
  require band.first_line <= half.first_line, half.end_line <= band.end_line
  claim every region: Region {
    if band.has_edges_of(edges, region) {
      half.has_edges_of(edges.filter(edge => band.is_entered_by(edge)), region)
    }
  } by {
    prove every shape: Size {
      edges
          .filter(edge => band.is_entered_by(edge))
          .filter(edge => edge.shape == shape)
          .filter(edge => half.is_entered_by(edge))
        == edges_in(region, shape).filter(edge => half.is_entered_by(edge))
    } by {
      strips.filters_commute(edges, edge => band.is_entered_by(edge), edge => edge.shape == shape)
      narrower_filter_decides(
        edges_in(region, shape),
        edge => band.is_entered_by(edge),
        edge => half.is_entered_by(edge),
      )
    }
  }
}

proof fn empty_strip_is_blank(band: Band, edges: [Edge], strip: Strip, strokes: [Stroke]) {
  require band.first_line + 1 == band.end_line, strip.level == band.first_line * band.hatch.pitch
  require strip.shape == band.shape, strip.hatch == band.hatch
  require strip.edges == edges.filter(edge => band.is_entered_by(edge)), strip.is_filled_by(strokes)
  claim every region: Region {
    if strokes.is_empty() and band.has_edges_of(edges, region) { band.is_blank(region) }
  } by {
    prove every edge: Edge { band.is_entered_by(edge) == strip.is_entered_by(edge) }
    prove every shape: Size {
      strip.edges.filter(edge => edge.shape == shape)
        == edges_in(region, shape).filter(edge => strip.is_entered_by(edge))
    } by {
      strips.filters_commute(edges, edge => band.is_entered_by(edge), edge => edge.shape == shape)
    }
  }
}
