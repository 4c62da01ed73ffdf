// What each pen draws.
import ./drawing { Pen }
import ./geometry { ExactPoint }
import ./traces { Trace }

// The points that a pen visits between going down and lifting again.
pub type Run = List<ExactPoint>

// The pen draws the runs of its fills, and then those of its outlines.
pub data PenPath { pen: Pen, runs: List<Run>, traces: List<Trace> }

// The pen starts raised, and is lifted at the end of each run, including the last.
pub fn PenPath.lifts(self) -> Int { @runs.size + @traces.size }
