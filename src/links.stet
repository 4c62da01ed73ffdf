// Decides whether the pen may stay down between two neighboring hatch lines.
//
// A link usually runs along an edge, with the shape showing on only one side of it. So it's safe
// when it crosses no edge, and all along it the shape is visible on one side or the other.
part proofs/links

import ./geometry { ExactPoint, Point, turn }
import ./strips { Edge, Strip }
import ./line_sweep { LineView }
import ./visibility { Region, Side, Spot, level_of, sign_survives, spot_at }

// `from` is on a strip's lower line, and `to` is on its upper one.
pub data Link { from: ExactPoint, to: ExactPoint }

// Where an edge is, for someone who walks through the strip in the hatch's direction.
type Order = before_link | along_link | after_link | across_link

pub spec fn Link.spans(self, strip: Strip) -> Bool {
  spot_at(@from).is_at(strip.level, strip.hatch)
    and spot_at(@to).is_at(strip.level + strip.hatch.pitch, strip.hatch)
}

// The whole link is in the visible part of the shape that the strip was cut from.
pub spec fn Link.stays_visible(self, strip: Strip) -> Bool {
  every region: Region {
    if strip.is_cut_from(region) { region.shows_along(spot_at(@from), spot_at(@to)) }
  }
}

pub fn Link.is_safe(self, strip: Strip) -> Bool {
  claim if result and @spans(strip) { @stays_visible(strip) }
  claim if result {
    every edge in strip.edges { not @crosses(edge, strip) }
  }

  top = strip.level + strip.hatch.pitch
  var orders = List<Order>(), levels: List<Int> = [strip.level]
  for done, edge in strip.edges {
    invariant every each in strip.edges[..done] {
      @order_of(each, strip) != :across_link and every corner in [each.low, each.high] {
        if @is_touched_by(corner, strip) { levels.has(level_of(corner, strip.hatch)) }
      }
    }

    order = @order_of(edge, strip)
    if order == :across_link { return false }
    orders.push(order)

    // What's beside a link that crosses no edge can only change where a corner touches it.
    for corner in [edge.low, edge.high] {
      level = strip.hatch.level(corner)
      if strip.level < level < top and turn(corner, @from, @to) == 0 { levels.push_unique(level) }
    }
  }

  is_visible = levels.all(level => is_visible_beside(strip, orders, level))
  prove if is_visible and @spans(strip) { @stays_visible(strip) } by {
    prove every level in levels { @is_clear_at(level, strip) } by {
      orders_are_listed(self, strip, orders, level)
    }

    checked_link_stays_visible(self, strip)
  }

  is_visible
}

pub fn Link.crosses(self, edge: Edge, strip: Strip) -> Bool {
  @order_of(edge, strip) == :across_link
}

// Compares the edge with the link at both ends of the part of the edge that's in the strip.
fn Link.order_of(self, edge: Edge, strip: Strip) -> Order {
  claim never panics

  low_side = if strip.hatch.level(edge.low) <= strip.level {
    -turn(edge.low, edge.high.exact(), @from)
  } else {
    turn(edge.low, @from, @to)
  }

  high_side = if strip.hatch.level(edge.high) >= strip.level + strip.hatch.pitch {
    -turn(edge.low, edge.high.exact(), @to)
  } else {
    turn(edge.high, @from, @to)
  }

  order_from_sides(low_side, high_side)
}

// 1 is before the link, -1 is after it, and 0 is on it.
table order_from_sides(low: Int, high: Int) -> Order {
  0      | 0      => :along_link
  0..=1  | 0..=1  => :before_link
  -1..=0 | -1..=0 => :after_link
  _      | _      => :across_link
}

// Walks up to the link and then over it, just above a level, and looks for the shape at both stops.
fn is_visible_beside(strip: Strip, orders: [Order], level: Int) -> Bool {
  require orders.size == strip.edges.size
  claim result
    == (shows_beside(strip, orders, :before, level) or shows_beside(strip, orders, :after, level))

  var view = LineView.new(strip.shape)
  pass_edges(edit view, strip, orders, :before_link, level)
  if view.is_clear() { return true }
  pass_edges(edit view, strip, orders, :along_link, level)
  view.is_clear()
}

fn pass_edges(edit view: LineView, strip: Strip, orders: [Order], passing: Order, level: Int) {
  require orders.size == strip.edges.size
  claim every shape: Size {
    view.is_blocked_by(shape)
      == ((old view).is_blocked_by(shape)
        != (edges_passed(strip, orders, passing, level, shape) % 2 == 1))
  }

  for index, edge in strip.edges {
    invariant every shape: Size {
      view.is_blocked_by(shape)
        == ((old view).is_blocked_by(shape)
          != (edges_passed(strip, orders[..index], passing, level, shape) % 2 == 1))
    }

    if orders[index] == passing and edge.spans(strip.hatch, level) { view.cross(edge.shape) }
  }
}
