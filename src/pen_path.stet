// What each pen draws. A run is the points that it visits between going down and lifting again.
import ./drawing { Pen }
import ./geometry { ExactPoint, WidePoint }
import ./traces { Trace }

pub type FillRun = List<ExactPoint>

// The pen draws the runs of its fills, and then those of its outlines. They're kept apart since a
// fill's points take half the memory, and a plot may have ten million.
pub data PenPath { pen: Pen, fill_runs: List<FillRun>, traces: List<Trace> }

// The pen starts raised, and is lifted at the end of each run, including the last.
pub fn PenPath.lifts(self) -> Int { @fill_runs.size + @traces.size }

// Passes each run to `add`, in the order that they're drawn, as its points with spaces between.
pub fn PenPath.write_runs(self, point_text: fn(WidePoint) -> Text, add: fn(Str)) {
  for run in @fill_runs { add(run.map(point => point_text(point.wide())).join(" ")) }
  for trace in @traces { add(trace.map(point => point_text(point)).join(" ")) }
}
