// Why a link that passes the check stays visible.
//
// An edge that doesn't cross the link keeps to one side of it. A corner that's off the link has
// both of its edges on the same side, so passing its level changes nothing that's seen beside the
// link. That leaves the levels where a corner is on the link, and those are the ones checked.
part of links

// Counts one shape's edges that have a given order and are there just above a level.
spec fn edges_passed(
  strip: Strip,
  orders: [Order],
  passing: Order,
  level: Int,
  shape: Size,
) -> Int {
  range_list(0, min(orders.size, strip.edges.size)).count(index => {
    edge = strip.edges[index]
    edge.shape == shape and orders[index] == passing and edge.rises_past(level, strip.hatch)
  })
}

// Whether the shape shows after a walk over the edges before the link, or those along it too.
spec fn shows_beside(strip: Strip, orders: [Order], side: Side, level: Int) -> Bool {
  every shape: Size {
    before = edges_passed(strip, orders, :before_link, level, shape)
    along = if side == :after { edges_passed(strip, orders, :along_link, level, shape) } else { 0 }
    ((before + along) % 2 == 1) == (shape == strip.shape)
  }
}

spec fn Link.is_touched_by(self, corner: Point, strip: Strip) -> Bool {
  strip.level < level_of(corner, strip.hatch) < strip.level + strip.hatch.pitch
    and turn(corner, @from, @to) == 0
}

spec fn is_passed(order: Order, side: Side) -> Bool {
  order == :before_link or (order == :along_link and side == :after)
}

// Whether a walk just above a level steps over the edge to reach one side of the link.
spec fn Link.is_beyond(self, edge: Edge, side: Side, level: Int, strip: Strip) -> Bool {
  is_passed(@order_of(edge, strip), side) and edge.rises_past(level, strip.hatch)
}

spec fn Link.is_inside(self, shape: Size, side: Side, level: Int, strip: Strip) -> Bool {
  strip.edges.count(edge => edge.shape == shape and @is_beyond(edge, side, level, strip)) % 2 == 1
}

spec fn Link.is_clear_on(self, side: Side, level: Int, strip: Strip) -> Bool {
  every shape: Size {
    @is_inside(shape, side, level, strip) == (shape == strip.shape)
  }
}

spec fn Link.is_clear_at(self, level: Int, strip: Strip) -> Bool {
  @is_clear_on(:before, level, strip) or @is_clear_on(:after, level, strip)
}

proof fn orders_are_listed(link: Link, strip: Strip, orders: [Order], level: Int) {
  require orders == strip.edges.map(edge => link.order_of(edge, strip))
  claim every shape: Size {
    before = edges_passed(strip, orders, :before_link, level, shape)
    along = edges_passed(strip, orders, :along_link, level, shape)
    link.is_inside(shape, :before, level, strip) == (before % 2 == 1)
      and link.is_inside(shape, :after, level, strip) == ((before + along) % 2 == 1)
  }
}

// What `is_safe` makes sure of.
spec fn Link.is_checked(self, strip: Strip) -> Bool {
  @is_clear_at(strip.level, strip) and every edge in strip.edges {
    @order_of(edge, strip) != :across_link and every corner in [edge.low, edge.high] {
      if @is_touched_by(corner, strip) { @is_clear_at(level_of(corner, strip.hatch), strip) }
    }
  }
}

proof fn checked_link_stays_visible(link: Link, strip: Strip) {
  require link.spans(strip), link.is_checked(strip)
  claim link.stays_visible(strip)

  (from, to) = (spot_at(link.from), spot_at(link.to))
  prove every region: Region {
    if strip.is_cut_from(region) { region.shows_along(from, to) }
  } by {
    prove every spot: Spot {
      if spot.is_on_link(from, to, region.hatch) {
        region.shows(spot, :before) or region.shows(spot, :after)
      }
    } by {
      every_level_is_clear(link, strip, region, spot.whole_level(strip.hatch))
      orders_decide_what_shows(link, strip, region, spot, :before)

      // It may be clear on either side.
      orders_decide_what_shows(link, strip, region, spot, :after)
    }
  }
}

proof fn every_level_is_clear(link: Link, strip: Strip, region: Region, level: Int) {
  require strip.is_cut_from(region), link.is_checked(strip)
  require strip.level <= level < strip.level + strip.hatch.pitch
  decreases level - strip.level
  claim link.is_clear_at(level, strip)

  if level > strip.level and not link.is_touched_at(level, strip) {
    every_level_is_clear(link, strip, region, level - 1)
    prove every shape: Size {
      link.is_inside(shape, :before, level, strip)
        == link.is_inside(shape, :before, level - 1, strip)
    } by {
      untouched_level_changes_nothing(link, strip, region, shape, :before, level)
    }

    prove every shape: Size {
      link.is_inside(shape, :after, level, strip) == link.is_inside(shape, :after, level - 1, strip)
    } by {
      untouched_level_changes_nothing(link, strip, region, shape, :after, level)
    }
  }
}

spec fn Link.is_touched_at(self, level: Int, strip: Strip) -> Bool {
  any edge in strip.edges {
    any corner in [edge.low, edge.high] {
      level_of(corner, strip.hatch) == level and @is_touched_by(corner, strip)
    }
  }
}

spec fn Link.follows(self, corner: Point, level: Int, strip: Strip) -> Bool {
  level_of(corner, strip.hatch) == level and turn(corner, @from, @to) > 0
}

proof fn untouched_level_changes_nothing(
  link: Link,
  strip: Strip,
  region: Region,
  shape: Size,
  side: Side,
  level: Int,
) {
  require strip.is_cut_from(region), not link.is_touched_at(level, strip)
  require every edge in strip.edges { link.order_of(edge, strip) != :across_link }
  require strip.level < level < strip.level + strip.hatch.pitch
  claim link.is_inside(shape, side, level, strip) == link.is_inside(shape, side, level - 1, strip)

  strips.edges_rise(strip, region)

  // An edge starts or stops counting just where one of its ends is on the level, before the link.
  // The edges that do so come in pairs.
  strips.corners_pair_up(strip, region, shape, corner => link.follows(corner, level, strip))
  visibility.parities_add(
    strip.edges,
    edge => edge.shape == shape and link.is_beyond(edge, side, level, strip),
    edge => edge.shape == shape and link.is_beyond(edge, side, level - 1, strip),
    edge => edge.shape == shape
      and link.follows(edge.low, level, strip) != link.follows(edge.high, level, strip),
  )
}

proof fn orders_decide_what_shows(
  link: Link,
  strip: Strip,
  region: Region,
  spot: Spot,
  side: Side,
) {
  require strip.is_cut_from(region), link.spans(strip), strip.holds(spot)
  require spot.is_on_link(spot_at(link.from), spot_at(link.to), strip.hatch)
  require every edge in strip.edges { link.order_of(edge, strip) != :across_link }
  claim region.shows(spot, side) == link.is_clear_on(side, spot.whole_level(strip.hatch), strip)

  level = spot.whole_level(strip.hatch)
  strips.edges_rise(strip, region)
  prove every edge in strip.edges {
    spot.has_passed(edge.low, edge.high, strip.hatch, side)
      == link.is_beyond(edge, side, level, strip)
  } by {
    if edge.rises_past(level, strip.hatch) { edge_keeps_to_its_side(link, strip, edge, spot) }
  }

  strips.edges_decide_what_shows(strip, region, spot, side)
}

// How far the link is past an edge's line at the level `scaled / w`, times a positive number.
spec fn Link.lead(self, edge: Edge, scaled: Int, w: Int, strip: Strip) -> Int {
  (from, to) = (spot_at(@from), spot_at(@to))
  -from.offset_from(edge.low, edge.high) * to.w * ((strip.level + strip.hatch.pitch) * w - scaled)
    - to.offset_from(edge.low, edge.high) * from.w * (scaled - strip.level * w)
}

// The lead at a spot's level is the spot's distance to the link, plus its distance from the edge.
proof fn lead_splits_at_spot(link: Link, strip: Strip, edge: Edge, spot: Spot) {
  require link.spans(strip)
  claim link.lead(edge, spot.scaled_level(strip.hatch), spot.w, strip)
    == spot.offset_from_spots(spot_at(link.from), spot_at(link.to)) * (
      level_of(edge.high, strip.hatch) - level_of(edge.low, strip.hatch)
    )
      - spot.offset_from(edge.low, edge.high) * (
        link.from.denominator * link.to.denominator * strip.hatch.pitch
      )
}

proof fn lead_at_corner(link: Link, strip: Strip, edge: Edge, corner: Point) {
  require link.spans(strip), corner == edge.low or corner == edge.high
  require level_of(edge.low, strip.hatch) < level_of(edge.high, strip.hatch)
  claim link.lead(edge, level_of(corner, strip.hatch), 1, strip).sign()
    == turn(corner, link.from, link.to)

  spot = Spot { x: corner.x, y: corner.y, w: 1 }
  offset = spot.offset_from_spots(spot_at(link.from), spot_at(link.to))
  lead_splits_at_spot(link, strip, edge, spot)
  sign_survives(offset, level_of(edge.high, strip.hatch) - level_of(edge.low, strip.hatch))
}

proof fn lead_at_lines(link: Link, strip: Strip, edge: Edge) {
  claim link.lead(edge, strip.level, 1, strip).sign()
    == -turn(edge.low, edge.high.exact(), link.from)
  claim link.lead(edge, strip.level + strip.hatch.pitch, 1, strip).sign()
    == -turn(edge.low, edge.high.exact(), link.to)

  (from, to) = (spot_at(link.from), spot_at(link.to))
  sign_survives(-from.offset_from(edge.low, edge.high), to.w * strip.hatch.pitch)
  sign_survives(-to.offset_from(edge.low, edge.high), from.w * strip.hatch.pitch)
}

// The lead changes evenly with the level, so its signs at two levels settle it in between.
proof fn edge_keeps_to_its_side(link: Link, strip: Strip, edge: Edge, spot: Spot) {
  require link.spans(strip),
    strip.holds(spot),
    edge.rises_past(spot.whole_level(strip.hatch), strip.hatch)
  require spot.is_on_link(spot_at(link.from), spot_at(link.to), strip.hatch)
  claim match link.order_of(edge, strip) {
    :before_link => spot.offset_from(edge.low, edge.high) < 0
    :along_link => spot.offset_from(edge.low, edge.high) == 0
    :after_link => spot.offset_from(edge.low, edge.high) > 0
    :across_link => true
  }

  hatch = strip.hatch
  low = max(level_of(edge.low, hatch), strip.level)
  high = min(level_of(edge.high, hatch), strip.level + hatch.pitch)
  (low_lead, high_lead) = (link.lead(edge, low, 1, strip), link.lead(edge, high, 1, strip))
  prove link.order_of(edge, strip) == order_from_sides(low_lead.sign(), high_lead.sign()) by {
    lead_at_lines(link, strip, edge)
    lead_at_corner(link, strip, edge, edge.low)
    lead_at_corner(link, strip, edge, edge.high)
  }

  scaled = spot.scaled_level(hatch)
  lead = link.lead(edge, scaled, spot.w, strip)
  prove lead.sign() == -spot.offset_from(edge.low, edge.high).sign() by {
    lead_splits_at_spot(link, strip, edge, spot)
  }

  prove lead * (high - low)
    == low_lead * (high * spot.w - scaled) + high_lead * (scaled - low * spot.w)
  sign_survives(lead, high - low)
  sign_survives(low_lead, high * spot.w - scaled)
  sign_survives(high_lead, scaled - low * spot.w)
}
