// Fills every shape of a drawing, and gathers what each pen draws.
import ./drawing { Drawing, Pen }
import ./geometry { ExactPoint }
import ./strips
import ./zigzags

// The points that a pen visits between going down and lifting again.
pub type Run = List<ExactPoint>

pub data PenPath { pen: Pen, runs: List<Run> }

// The pen starts raised, and is lifted at the end of each run, including the last.
pub fn PenPath.lifts(self) -> Int { @runs.size }

// Returns a path for each pen, in the order that the drawing lists them.
pub fn pen_paths(drawing: Drawing) -> List<PenPath> {
  polygons = drawing.shapes.map(shape => shape.polygon)
  var paths = drawing.pens.map(pen => PenPath { pen, runs: [] })
  for index, shape in drawing.shapes {
    for zigzag in take zigzags.fill(strips.of_shape(polygons, index, shape.hatch)) {
      paths[shape.pen].runs.push(zigzag.points)
    }
  }

  paths
}
