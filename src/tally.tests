import tasks
import ./model
import ./scenes { Scale, rectangle }
import ./sketches

test "a shape has no strokes just when the model finds none" (seed: u64, scale: Scale) {
  shapes = sketches.random_drawing(seed, scale).first_items(4)
  (polygons, shape) = (shapes.map(each => each.polygon), shapes.size - 1)
  last = shapes[shape]
  expect has_no_strokes(polygons, shape, Hatch.new(last.across, last.up, last.spacing))
    == (model.stroke_count(polygons, shape, last.across, last.up, last.spacing) == 0)
}

test "a hidden shape's lines aren't all held in memory" {
  square = rectangle(0, 0, 20_000, 20_000)
  expect tasks.isolated(
    limits: tasks.Limits { cpu: :total(30s), memory: 1 << 20 },
    () => has_no_strokes([square, square], 1, Hatch.new(1, 0, 1)),
  )
}
