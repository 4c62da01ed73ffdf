// Limits the time and memory for large drawings whose shapes have little to do with one another.
import tasks
import ./crowds { Bend, Bridges, Detail, Sliver }
import ./drawing { Drawing, Fill, Pen, Shape }
import ./geometry { Bounds, Polygon }
import ./hatch { Hatch }
import ./pen_path { PenPath }
import ./plot { pen_paths }
import ./scenes

// Plots the shapes with one pen, within limits that comparing each with all the rest would pass.
fn plot_on_a_budget(shapes: [Shape]) -> PenPath {
  tasks.isolated(
    limits: tasks.Limits { cpu: :total(3s), memory: 200 << 20 },
    () => pen_paths(Drawing { pens: [Pen { name: "ink" }], shapes })[0],
  )
}

fn filled_and_outlined(polygons: [Polygon], hatch: Hatch) -> List<Shape> {
  polygons.map(polygon => Shape { polygon, fill: Fill { hatch, pen: 0 }, outline: 0 })
}

fn only_outlined(polygons: [Polygon]) -> List<Shape> {
  polygons.map(polygon => Shape { polygon, fill: none, outline: 0 })
}

test "long shapes that lie side by side are quick to fill and outline, at any angle" {
  set_time_limit(120s)
  seed = u64(each(0..3))
  polygons = crowds.slivers(seed, each(Sliver.all), 3000)
  hatch = Hatch.new(Int(seed), 1, 40_000)
  path = plot_on_a_budget(filled_and_outlined(polygons, hatch))
  expect path.fill_runs.size >= 2500 and path.traces.size >= 2500
}

test "bent shapes that lie in one another's hollows are quick to fill and outline" {
  set_time_limit(120s)
  seed = u64(each(0..2))
  polygons = crowds.bands(seed, each(Bend.all), 150)
  path = plot_on_a_budget(filled_and_outlined(polygons, Hatch.new(Int(seed), 1, 2000)))
  expect path.fill_runs.size >= 150 and path.traces.size >= 150
}

test "small shapes are quick to fill and outline behind a detailed one, whatever it hides" {
  set_time_limit(120s)
  seed = u64(each(0..3))
  front = crowds.detailed(seed, each(Detail.all), 30_000)
  hatch = Hatch.new(Int(seed), 1, 5000)
  path = plot_on_a_budget(filled_and_outlined([front] + crowds.dots(50), hatch))
  expect path.fill_runs.size > 1000 and path.traces.size > 1000
}

test "a detailed shape is quick to outline behind many small ones" {
  set_time_limit(120s)
  back = crowds.detailed(0, each(Detail.all), 30_000)
  expect plot_on_a_budget(only_outlined(crowds.dots(70) + [back])).traces.size > 4900
}

test "many holes are quick to outline, in any order and wherever their bridges go" {
  set_time_limit(120s)
  plate = crowds.plate(u64(each(0..3)), each(Bridges.all), 50)
  expect plot_on_a_budget(only_outlined([plate])).traces.size == 1 + 50 * 50
}

test "small shapes are quick behind many holes, in any order, whose bridges meet at one point" {
  set_time_limit(120s)
  plate = crowds.plate(0, each(Bridges.corner, Bridges.middle), 50)
  middle = Bounds.around(plate.corners).middle()
  var shapes: List<Shape> = [Shape { polygon: plate, fill: none }]
  for dot in crowds.dots(40) {
    shapes.push(Shape {
      polygon: scenes.polygon(
        dot.corners.map(corner => (middle.x + corner.x, middle.y + corner.y))
      ),
      fill: Fill { hatch: Hatch.new(1, 0, 10_000), pen: 0 },
      outline: 0,
    })
  }

  expect plot_on_a_budget(shapes).fill_runs.size > 500
}
