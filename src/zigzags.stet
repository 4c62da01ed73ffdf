// Joins a shape's strokes into zigzags, so that the pen is lifted less often.
part proofs/zigzags

import ./geometry { ExactPoint }
import ./hatch { Hatch }
import ./links { Link }
import ./strips { Strip, cover, times_covered }
import ./line_sweep { LinePlace, Stroke }
import ./visibility { Region, Spot, spot_at, times_drawn }

// What the pen draws without lifting: one stroke on each of several neighboring lines. The stroke
// in strip `first_strip + n` goes from `points[2 * n]` to `points[2 * n + 1]`, and links join the
// rest.
pub data Zigzag { first_strip: Size, points: List<ExactPoint> }

// Which way the pen moves along a stroke, compared with the hatch's direction.
type Heading = forward | backward

table reversed(heading: Heading) -> Heading {
  :forward  => :backward
  :backward => :forward
}

fn start_of(stroke: Stroke, heading: Heading) -> LinePlace {
  if heading == :forward { stroke.from } else { stroke.to }
}

fn end_of(stroke: Stroke, heading: Heading) -> LinePlace { start_of(stroke, reversed(heading)) }

// A zigzag that could be drawn, and the index of the waiting stroke that it takes from each line.
type Route { zigzag: Zigzag, picks: List<Size> }

spec fn has_safe_links(zigzag: Zigzag, strips: [Strip]) -> Bool {
  zigzag.points.size % 2 == 0
    and zigzag.first_strip + zigzag.points.size / 2 <= strips.size
    and every n in 1..zigzag.points.size / 2 {
      Link { from: zigzag.points[2 * n - 1], to: zigzag.points[2 * n] }.is_safe(
        strips[zigzag.first_strip + n - 1]
      )
    }
}

// The line after the zigzag's last one.
spec fn Zigzag.next_line(self) -> Int { @first_strip + @points.size / 2 }

// Whether the pen could stay down at the end of the zigzag, and go on to the same end of the stroke
// between `a` and `b`.
spec fn Zigzag.could_reach(self, a: ExactPoint, b: ExactPoint, strips: [Strip]) -> Bool {
  if @points.size < 2 or @next_line() >= strips.size { return false }
  (strip, above) = (strips[@next_line() - 1], strips[@next_line()])
  (start, pen) = (@points[@points.size - 2], @points[@points.size - 1])
  is_parallel = spot_at(start).is_before(spot_at(pen), strip.hatch)
    == spot_at(a).is_before(spot_at(b), above.hatch)
  Link { from: pen, to: if is_parallel { b } else { a } }.is_safe(strip)
}

// Whether `later` draws a stroke that the zigzag could have gone on to.
spec fn Zigzag.could_join(self, later: Zigzag, strips: [Strip]) -> Bool {
  n = @next_line() - later.first_strip
  0 <= n < later.points.size / 2
    and @could_reach(later.points[2 * n], later.points[2 * n + 1], strips)
}

// The pen is lifted only when it has no safe link to a stroke that's still undrawn.
spec fn has_no_needless_lift(zigzags: [Zigzag], strips: [Strip]) -> Bool {
  every later in 0..zigzags.size {
    every earlier in 0..later { not zigzags[earlier].could_join(zigzags[later], strips) }
  }
}

// Returns zigzags that draw each visible stroke in a shape's strips once.
pub fn fill(strips: [Strip]) -> List<Zigzag> {
  claim every zigzag in result { has_safe_links(zigzag, strips) }
  claim has_no_needless_lift(result, strips)
  claim every region: Region {
    if cover(strips, region) { region.is_filled_by(result.map(zigzag => zigzag.points)) }
  }

  var waiting = strips.map(strip => strip.strokes()), zigzags = List<Zigzag>()
  spec strokes = waiting
  for line in 0..strips.size {
    invariant are_carried(waiting, strips)
      and every earlier in 0..line { waiting[earlier].is_empty() }
    invariant every zigzag in zigzags {
      has_safe_links(zigzag, strips) and keeps_to_lines(zigzag, strips)
    }

    invariant is_accounted_for(strokes, zigzags, waiting)
    invariant has_no_needless_lift(zigzags, strips)
    invariant every zigzag in zigzags { zigzag.is_stuck(waiting, strips) }

    while not waiting[line].is_empty() {
      invariant are_carried(waiting, strips)
        and every earlier in 0..line { waiting[earlier].is_empty() }
      invariant every zigzag in zigzags {
        has_safe_links(zigzag, strips) and keeps_to_lines(zigzag, strips)
      }

      invariant is_accounted_for(strokes, zigzags, waiting)
      invariant has_no_needless_lift(zigzags, strips)
      invariant every zigzag in zigzags { zigzag.is_stuck(waiting, strips) }

      // The first heading decides on which side each later link falls, so both are tried.
      forward = follow(strips, waiting, line, :forward)
      backward = follow(strips, waiting, line, :backward)
      route = if backward.picks.size > forward.picks.size { backward } else { forward }
      proof route_keeps_to_lines(route, waiting, strips)
      proof route_adds_no_needless_lift(zigzags, route, waiting, strips)
      spec before = waiting
      cross_off(edit waiting, route)
      zigzags.push(route.zigzag)
      proof fewer_strokes_keep_them_stuck(zigzags, before, waiting, strips)
    }
  }

  prove every region: Region {
    if cover(strips, region) { region.is_filled_by(zigzags.map(zigzag => zigzag.points)) }
  } by {
    drawing_every_stroke_fills(region, strips, strokes, zigzags, waiting)
  }

  zigzags
}

// Takes a route's strokes out of those that are waiting.
fn cross_off(edit waiting: List<List<Stroke>>, route: Route) {
  proved require route.draws_its_picks(waiting)
  claim waiting.size == (old waiting).size
  claim every line, strokes in waiting {
    every stroke in strokes { (old waiting)[line].has(stroke) }
  }

  claim are_moved(old waiting, waiting, route.zigzag.points, route.picks.size)

  first = route.zigzag.first_strip
  for offset, pick in route.picks {
    invariant waiting.size == (old waiting).size
    invariant every line in first + offset..waiting.size { waiting[line] == (old waiting)[line] }
    invariant every line, strokes in waiting {
      every stroke in strokes { (old waiting)[line].has(stroke) }
    }

    invariant are_moved(old waiting, waiting, route.zigzag.points, offset)

    spec before = waiting
    _ = waiting[first + offset].remove(pick)
    proof one_more_is_moved(
      old waiting,
      before,
      waiting,
      first + offset,
      pick,
      route.zigzag.points,
      offset,
    )
  }
}

// Starts with the first waiting stroke on a line, and goes on for as long as there's a safe link.
fn follow(
  strips: [Strip],
  waiting: [List<Stroke>],
  first_strip: Size,
  first_heading: Heading,
) -> Route {
  require first_strip < strips.size,
    waiting.size == strips.size,
    not waiting[first_strip].is_empty()
  proved require are_carried(waiting, strips)
  claim result.zigzag.is_stuck(waiting, strips)
  claim has_safe_links(result.zigzag, strips)
  claim result.zigzag.first_strip == first_strip and result.draws_its_picks(waiting)

  var stroke = waiting[first_strip][0], heading = first_heading
  var points: List<ExactPoint> = [start_of(stroke, heading).point, end_of(stroke, heading).point]
  var picks: List<Size> = [0]
  for line in first_strip + 1..strips.size {
    invariant points.size == 2 * (line - first_strip)
      and points[points.size - 1] == end_of(stroke, heading).point
    invariant Route { zigzag: Zigzag { first_strip, points }, picks }.draws_its_picks(waiting)
    invariant points[points.size - 2] == start_of(stroke, heading).point
      and strips[line - 1].carries(stroke)

    pen = end_of(stroke, heading)
    heading = reversed(heading)
    pick = next_stroke(strips[line - 1], pen, waiting[line], heading) else break
    stroke = waiting[line][pick]
    points.push(start_of(stroke, heading).point)
    points.push(end_of(stroke, heading).point)
    picks.push(pick)
  }

  Route { zigzag: Zigzag { first_strip, points }, picks }
}

fn link_to(stroke: Stroke, heading: Heading, pen: LinePlace) -> Link {
  Link { from: pen.point, to: start_of(stroke, heading).point }
}

// Returns the index of the nearest stroke on the strip's upper line that the pen can reach without
// lifting.
fn next_stroke(strip: Strip, pen: LinePlace, strokes: [Stroke], heading: Heading) -> Size? {
  claim match result {
    some(index) => index < strokes.size and link_to(strokes[index], heading, pen).is_safe(strip)
    none => every stroke in strokes { not link_to(stroke, heading, pen).is_safe(strip) }
  }

  // The nearest stroke is usually the answer, and trying it first saves a pass over the edges.
  after = strokes.partition_point(stroke => start_of(stroke, heading).position < pen.position)
  neighbors = [after - 1, after].filter(index => 0 <= index < strokes.size)
  nearest = neighbors.min_by(index => distance_to(strokes[index], heading, pen)) else return none
  if link_to(strokes[nearest], heading, pen).is_safe(strip) { return nearest }

  (first, end) = within_sight(strip, pen, strokes, heading)
  var others = List.filled_by(end - first, offset => first + offset)
  prove every index in first..end { others[index - first] == index }
  others.retain(index => index != nearest)
  others.sort_by(index => distance_to(strokes[index], heading, pen))
  for done, index in others {
    invariant every tried in others[..done] {
      not link_to(strokes[tried], heading, pen).is_safe(strip)
    }

    if link_to(strokes[index], heading, pen).is_safe(strip) { return index }
  }

  none
}

fn distance_to(stroke: Stroke, heading: Heading, pen: LinePlace) -> i128 {
  (start_of(stroke, heading).position - pen.position).abs()
}

// Returns the range of strokes that's left when those behind an edge are dropped from both ends.
// That's usually a few, where checking the link to each of a line's strokes would take too long.
fn within_sight(strip: Strip, pen: LinePlace, strokes: [Stroke], heading: Heading) -> (Size, Size) {
  claim result.0 <= result.1 <= strokes.size
  claim every index, stroke in strokes {
    result.0 <= index < result.1 or not link_to(stroke, heading, pen).is_safe(strip)
  }

  var first = 0, end = strokes.size
  for edge in strip.edges {
    // Checking the last stroke's link takes one pass over the edges, and so would ruling it out
    // here. So going on saves nothing, and is slow in a strip that has thousands of bridges.
    if end - first <= 1 { break }

    while first < end and link_to(strokes[first], heading, pen).crosses(edge, strip) { first += 1 }
    while first < end and link_to(strokes[end - 1], heading, pen).crosses(edge, strip) { end -= 1 }
  }

  (first, end)
}
