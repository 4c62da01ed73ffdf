// Takes the links out of a fill that has `"join": false`. It's joined first all the same, since
// that decides the order and the direction of its strokes.
import ./hatch { Hatch }
import ./pen_path { FillRun }
import ./visibility { Region, Spot, times_drawn }

// Makes each stroke a run of its own.
pub fn without_links(runs: [FillRun]) -> List<FillRun> {
  claim every stroke in result { stroke.size == 2 }
  claim every region: Region {
    if region.is_filled_by(runs) { region.is_filled_by(result) }
  }

  var strokes = List<FillRun>()
  for done, run in runs {
    invariant every stroke in strokes { stroke.size == 2 }
    invariant every region: Region {
      if every each in runs { region.is_zigzag(each) } {
        every stroke in strokes { region.is_zigzag(stroke) }
      }
    }

    invariant every hatch: Hatch {
      every spot: Spot {
        strokes.sum(each => times_drawn(each, spot, hatch))
          == runs[..done].sum(each => times_drawn(each, spot, hatch))
      }
    }

    strokes.append(strokes_of(run))
  }

  strokes
}

fn strokes_of(run: FillRun) -> List<FillRun> {
  claim every stroke in result { stroke.size == 2 }
  claim every region: Region {
    if region.is_zigzag(run) {
      every stroke in result { region.is_zigzag(stroke) }
    }
  }

  claim every hatch: Hatch {
    every spot: Spot {
      result.sum(stroke => times_drawn(stroke, spot, hatch)) == times_drawn(run, spot, hatch)
    }
  }

  var strokes = List<FillRun>()
  for n in 0..run.size / 2 {
    invariant every stroke in strokes { stroke.size == 2 }
    invariant every region: Region {
      if region.is_zigzag(run) {
        every stroke in strokes { region.is_zigzag(stroke) }
      }
    }

    invariant every hatch: Hatch {
      every spot: Spot {
        strokes.sum(stroke => times_drawn(stroke, spot, hatch))
          == range_list(0, n).count(each => spot.is_on_stroke_of(run, each, hatch))
      }
    }

    stroke: FillRun = [run[2 * n], run[2 * n + 1]]
    prove every region: Region {
      if region.is_zigzag(run) { region.is_zigzag(stroke) }
    }

    prove every hatch: Hatch {
      every spot: Spot {
        times_drawn(stroke, spot, hatch) == Int(spot.is_on_stroke_of(run, n, hatch))
      }
    }

    strokes.push(stroke)
  }

  strokes
}
