// Decides whether the pen may stay down between two neighboring hatch lines.
//
// A link usually runs along an edge, with the shape showing on only one side of it. So it's safe
// when it crosses no edge, and all along it the shape is visible on one side or the other.
import ./geometry { ExactPoint, turn }
import ./strips { Edge, Strip }
import ./sweep { View }

// `from` is on a strip's lower line, and `to` is on its upper one.
pub data Link { from: ExactPoint, to: ExactPoint }

// Where an edge is, for someone who walks through the strip in the hatch's direction.
type Order = before_link | along_link | after_link | across_link

pub fn Link.is_safe(self, strip: Strip) -> Bool {
  top = strip.level + strip.hatch.pitch
  var orders = List<Order>(), levels: List<Int> = [strip.level]
  for edge in strip.edges {
    order = @order_of(edge, strip)
    if order == :across_link { return false }
    orders.push(order)

    // What's beside a link that crosses no edge can only change where a corner touches it.
    for corner in [edge.low, edge.high] {
      level = strip.hatch.level(corner)
      if strip.level < level < top and turn(corner, @from, @to) == 0 { levels.push_unique(level) }
    }
  }

  levels.all(level => is_visible_beside(strip, orders, level))
}

// Compares the edge with the link at both ends of the part of the edge that's in the strip.
fn Link.order_of(self, edge: Edge, strip: Strip) -> Order {
  low_side = if strip.hatch.level(edge.low) <= strip.level {
    -turn(edge.low, edge.high.exact(), @from)
  } else {
    turn(edge.low, @from, @to)
  }

  high_side = if strip.hatch.level(edge.high) >= strip.level + strip.hatch.pitch {
    -turn(edge.low, edge.high.exact(), @to)
  } else {
    turn(edge.high, @from, @to)
  }

  order_from_sides(low_side, high_side)
}

// 1 is before the link, -1 is after it, and 0 is on it.
table order_from_sides(low: Int, high: Int) -> Order {
  0      | 0      => :along_link
  0..=1  | 0..=1  => :before_link
  -1..=0 | -1..=0 => :after_link
  _      | _      => :across_link
}

// Walks up to the link and then over it, just above a level, and looks for the shape at both stops.
fn is_visible_beside(strip: Strip, orders: [Order], level: Int) -> Bool {
  var view = View.new(strip.shape)
  for passing in [Order.before_link, Order.along_link] {
    for index, edge in strip.edges {
      if orders[index] == passing and edge.spans(strip.hatch, level) { view.cross(edge.shape) }
    }

    if view.is_clear() { return true }
  }

  false
}
