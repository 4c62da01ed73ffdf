// Why the zigzags draw each stroke once: a stroke stops waiting just when a zigzag takes it.
part of zigzags

spec fn has_ends(stroke: Stroke, a: ExactPoint, b: ExactPoint) -> Bool {
  (a == stroke.from.point and b == stroke.to.point)
    or (a == stroke.to.point and b == stroke.from.point)
}

spec fn Route.draws_its_picks(self, waiting: [List<Stroke>]) -> Bool {
  (first, points) = (@zigzag.first_strip, @zigzag.points)
  @picks.size >= 1
    and points.size == 2 * @picks.size
    and first + @picks.size <= waiting.size
    and every n, pick in @picks {
      pick < waiting[first + n].size
        and has_ends(waiting[first + n][pick], points[2 * n], points[2 * n + 1])
    }
}

spec fn are_carried(waiting: [List<Stroke>], strips: [Strip]) -> Bool {
  waiting.size == strips.size and every line, strokes in waiting {
    every stroke in strokes { strips[line].carries(stroke) }
  }
}

spec fn runs_along(a: ExactPoint, b: ExactPoint, strip: Strip) -> Bool {
  (start, end) = (spot_at(a), spot_at(b))
  start.is_at(strip.level, strip.hatch)
    and end.is_at(strip.level, strip.hatch)
    and (start.is_before(end, strip.hatch) or end.is_before(start, strip.hatch))
}

spec fn keeps_to_lines(zigzag: Zigzag, strips: [Strip]) -> Bool {
  (first, points) = (zigzag.first_strip, zigzag.points)
  points.size >= 2 and first + points.size / 2 <= strips.size and every n in 0..points.size / 2 {
    runs_along(points[2 * n], points[2 * n + 1], strips[first + n])
  }
}

spec fn times_waiting(waiting: [List<Stroke>], spot: Spot, hatch: Hatch) -> Int {
  waiting.sum(strokes => times_covered(strokes, spot, hatch))
}

// Wherever there's a stroke, it has either been drawn or is still waiting.
spec fn is_accounted_for(
  strokes: [List<Stroke>],
  zigzags: [Zigzag],
  waiting: [List<Stroke>],
) -> Bool {
  every spot: Spot {
    every hatch: Hatch {
      zigzags.sum(zigzag => times_drawn(zigzag.points, spot, hatch))
          + times_waiting(waiting, spot, hatch)
        == times_waiting(strokes, spot, hatch)
    }
  }
}

proof fn route_keeps_to_lines(route: Route, waiting: [List<Stroke>], strips: [Strip]) {
  require route.draws_its_picks(waiting), are_carried(waiting, strips)
  claim keeps_to_lines(route.zigzag, strips)
}

// What has stopped waiting is just the first `count` strokes of the run.
spec fn are_moved(
  before: [List<Stroke>],
  after: [List<Stroke>],
  run: [ExactPoint],
  count: Int,
) -> Bool {
  every spot: Spot {
    every hatch: Hatch {
      times_waiting(after, spot, hatch)
          + range_list(0, count).count(n => spot.is_on_stroke_of(run, n, hatch))
        == times_waiting(before, spot, hatch)
    }
  }
}

proof fn one_more_is_moved(
  start: [List<Stroke>],
  before: [List<Stroke>],
  after: [List<Stroke>],
  line: Int,
  pick: Int,
  run: [ExactPoint],
  n: Int,
) {
  require 0 <= line < before.size, 0 <= pick < before[line].size, 0 <= n < run.size / 2
  require after == before.with_item_at(line, before[line].without(pick))
  require has_ends(before[line][pick], run[2 * n], run[2 * n + 1]), are_moved(start, before, run, n)
  claim are_moved(start, after, run, n + 1)

  prove every spot: Spot {
    every hatch: Hatch {
      times_waiting(after, spot, hatch) + Int(spot.is_on_stroke_of(run, n, hatch))
        == times_waiting(before, spot, hatch)
    }
  }
}

proof fn drawing_every_stroke_fills(
  region: Region,
  strips: [Strip],
  strokes: [List<Stroke>],
  zigzags: [Zigzag],
  waiting: [List<Stroke>],
) {
  require cover(strips, region), strokes.size == strips.size
  require every line, strip in strips { strip.is_filled_by(strokes[line]) }
  require every zigzag in zigzags {
    has_safe_links(zigzag, strips) and keeps_to_lines(zigzag, strips)
  }

  require is_accounted_for(strokes, zigzags, waiting), every left in waiting { left.is_empty() }
  claim region.is_filled_by(zigzags.map(zigzag => zigzag.points))

  hatch = region.hatch
  prove every zigzag in zigzags { region.is_zigzag(zigzag.points) } by {
    safe_links_make_zigzag(region, strips, zigzag)
  }

  prove every spot: Spot {
    zigzags.map(zigzag => zigzag.points).sum(run => times_drawn(run, spot, hatch))
      == Int(spot.is_on_a_line(hatch) and region.shows(spot, :after))
  } by {
    prove times_waiting(waiting, spot, hatch) == 0
    one_strip_has_the_spot(region, strips, strokes, spot, strips.size)
  }
}

proof fn level_is_whole(spot: Spot, level: Int, hatch: Hatch) {
  require spot.is_at(level, hatch)
  claim spot.whole_level(hatch) == level
}

proof fn one_strip_has_the_spot(
  region: Region,
  strips: [Strip],
  strokes: [List<Stroke>],
  spot: Spot,
  lines: Int,
) {
  require cover(strips, region), strokes.size == strips.size, 0 <= lines <= strips.size
  require every line, strip in strips { strip.is_filled_by(strokes[line]) }
  decreases lines
  claim times_waiting(strokes[..lines], spot, region.hatch) == Int(
    region.shows(spot, :after)
      and any line in 0..lines { spot.is_at(strips[line].level, region.hatch) }
  )

  if lines > 0 {
    (hatch, last) = (region.hatch, strips[lines - 1])
    one_strip_has_the_spot(region, strips, strokes, spot, lines - 1)
    prove last.is_cut_from(region) and last.is_filled_by(strokes[lines - 1])
  }
}

proof fn safe_links_make_zigzag(region: Region, strips: [Strip], zigzag: Zigzag) {
  require cover(strips, region), has_safe_links(zigzag, strips), keeps_to_lines(zigzag, strips)
  claim region.is_zigzag(zigzag.points)

  (hatch, first, run) = (region.hatch, zigzag.first_strip, zigzag.points)
  prove every n in 0..run.size / 2 {
    strips[first + n].is_cut_from(region)
      and strips[first + n].level == strips[first].level + n * hatch.pitch
  }

  prove runs_along(run[0], run[1], strips[first])
  level_is_whole(spot_at(run[0]), strips[first].level, hatch)
  prove every n in 0..run.size / 2 { spot_at(run[2 * n]).is_on_a_line(hatch) } by {
    level_is_whole(spot_at(run[2 * n]), strips[first + n].level, hatch)
  }

  prove every n in 1..run.size / 2 {
    region.shows_along(spot_at(run[2 * n - 1]), spot_at(run[2 * n]))
  } by {
    (link, strip) = (Link { from: run[2 * n - 1], to: run[2 * n] }, strips[first + n - 1])
    prove runs_along(run[2 * (n - 1)], run[2 * (n - 1) + 1], strips[first + (n - 1)])
    prove link.spans(strip)
  }
}

// The zigzag can't go on to any stroke that's waiting, whichever way around that's written.
spec fn Zigzag.is_stuck(self, waiting: [List<Stroke>], strips: [Strip]) -> Bool {
  @next_line() >= waiting.size or every stroke in waiting[@next_line()] {
    not @could_reach(stroke.from.point, stroke.to.point, strips)
      and not @could_reach(stroke.to.point, stroke.from.point, strips)
  }
}

proof fn route_adds_no_needless_lift(
  zigzags: [Zigzag],
  route: Route,
  waiting: [List<Stroke>],
  strips: [Strip],
) {
  require has_no_needless_lift(zigzags, strips), route.draws_its_picks(waiting)
  require every zigzag in zigzags { zigzag.is_stuck(waiting, strips) }
  claim has_no_needless_lift(zigzags + [route.zigzag], strips)
}

proof fn fewer_strokes_keep_them_stuck(
  zigzags: [Zigzag],
  before: [List<Stroke>],
  after: [List<Stroke>],
  strips: [Strip],
) {
  require after.size == before.size
  require every line, strokes in after {
    every stroke in strokes { before[line].has(stroke) }
  }

  require every zigzag in zigzags { zigzag.is_stuck(before, strips) }
  claim every zigzag in zigzags { zigzag.is_stuck(after, strips) }
}
