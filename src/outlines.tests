import random
import tasks
import ./geometry { Polygon, WidePoint }
import ./model
import ./scenes { Scale, polygon, random_pile, random_scene, random_walk, rectangle }

fn whole(point: WidePoint) -> (Int, Int) {
  (Int(point.x / point.denominator), Int(point.y / point.denominator))
}

// Returns the pieces of the last polygon. Of those in front, only the listed ones have outlines.
fn pieces_of(polygons: [Polygon], outlined: [Int] = []) -> List<((Int, Int), (Int, Int))> {
  shape = polygons.size - 1
  atlas = Atlas.new(polygons)
  is_outlined = List.filled_by(polygons.size, n => n == shape or outlined.has(n))
  outliner = Outliner { atlas, is_outlined }
  pieces = outliner.pieces(shape, 100) else panic("there's room")
  pieces.map(piece => (whole(piece.from), whole(piece.to)))
}

test "a shared edge is left to the shape that shows across it, if that one has an outline" {
  beside = rectangle(10, 0, 20, 10)
  polygons = [beside, beside, rectangle(0, 0, 10, 10)]
  (outlined, is_drawn) = each(([0, 0], false), ([0, 1], false), ([1, 1], true))
  expect pieces_of(polygons, outlined).has(((10, 0), (10, 10))) == is_drawn
}

test "a piece that's traced three times is drawn on its first pass" {
  expect pieces_of([polygon([(0, 0), (10, 0), (5, 0), (15, 0), (0, 9)])])
    == [((0, 0), (10, 0)), ((10, 0), (15, 0)), ((15, 0), (0, 9)), ((0, 9), (0, 0))]
}

test "a corner that touches an edge doesn't break it, and a repeated point makes no piece" {
  tip = polygon([(5, 0), (6, 1), (7, 1)])
  expect pieces_of([tip, polygon([(0, 0), (0, 0), (20, 0), (0, 20), (0, 0)])])
    == [((0, 0), (20, 0)), ((20, 0), (0, 20)), ((0, 20), (0, 0))]
}

test "the drawn pieces of each outline are the model's" (
  seed: u64,
  scale: Scale,
  outlined: [Bool; 4],
) {
  polygons = random_scene(seed, scale).polygons
  expect_model_pieces(polygons, outlined[..polygons.size])
}

test "long outlines have the model's pieces, despite the shortcuts" (
  seed: u64,
  outlined: [Bool; 3],
) {
  set_time_limit(120s)
  var rng = random.new(seed), polygons = List<Polygon>()
  for _ in outlined { polygons.push(random_walk(edit rng)) }
  expect_model_pieces(polygons, outlined)
}

fn expect_model_pieces(polygons: [Polygon], is_outlined: [Bool]) {
  atlas = Atlas.new(polygons)
  outliner = Outliner { atlas, is_outlined }
  for shape in 0..polygons.size {
    if not is_outlined[shape] { continue }
    expected = model.outline_pieces(polygons, is_outlined, shape)
    pieces = outliner.pieces(shape, expected.size) else panic("there are too many")
    expect pieces.size == expected.size
    for index, (from, to) in expected {
      expect model.wide_spot(pieces[index].from).compare(from) == 0
      expect model.wide_spot(pieces[index].to).compare(to) == 0
    }

    if pieces.size > 0 { expect outliner.pieces(shape, pieces.size - 1) is none }
  }
}

test "a deep pile is outlined without clipping each hidden edge against all the rest" {
  set_time_limit(120s)
  polygons = random_pile(u64(each(0..3)), 5000).polygons
  (atlas, is_outlined) = (Atlas.new(polygons), polygons.map(_ => true))
  outliner = Outliner { atlas, is_outlined }
  counts = tasks.isolated(
    limits: tasks.Limits { cpu: :total(10s) },
    () => List.filled_by(polygons.size, shape => outliner.pieces(shape, 1000)?.size),
  )

  expect not counts.has(none) and counts.count(count => count != 0) < 1000
}
