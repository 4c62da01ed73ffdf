// These tests run the real main on a simulated machine.
import file_details
import io
import random
import server/scenarios { CommandResult, read_file, run_command, start_command, write_file }
import ./model { Spot }
import ./readback { TextRun }
import ./scenes { Scale }
import ./sketches { Sketch, pen_names }

// A red triangle in front of a blue square.
const sample = """
  \{"pens": [\{"name": "red", "color": "#ff0000"}, \{"name": "blue", "color": "#0000ff"}],
   "shapes": [
     \{"pen": "red", "spacing": 1, "direction": [1, 0], "points": [[0, 0], [2, 0], [0, 3]]},
     \{"pen": "blue", "spacing": 1, "direction": [1, 0], "points": [[0, 0], [3, 0], [3, 3], [0, 3]]}]}
  """

const sample_report = "red: 1 lift\nblue: 1 lift\n2 pen lifts in all\n"

fn with_tool(scene: fn()) {
  scenarios.run(main, autostart: false, files: [("in.json", sample)], scene)
}

test "each pen gets an exact path, and the lifts are printed" with scenarios {
  with_tool(() => {
    expect run_command("in.json out") == CommandResult { stdout: sample_report }
    expect read_file("out/pen-red.txt") == "0,0 2,0 4/3,1 0,1 0,2 2/3,2\n"
    expect read_file("out/pen-blue.txt") == "2,0 3,0 3,1 4/3,1 2/3,2 3,2\n"
  })
}

const svg_start =
  "<svg xmlns='http://www.w3.org/2000/svg' width='13mm' height='13mm' viewBox='-5 -8 13 13'>\n"

const pen_style = "stroke-width='0.3' stroke-linecap='round' stroke-linejoin='round'"

const red_layer = """
  <g id='pen-red' fill='none' stroke='#ff0000' {pen_style}>
  <polyline points='0,0 2,0 1.333333,-1 0,-1 0,-2 0.666667,-2'/>
  </g>

  """

const blue_layer = """
  <g id='pen-blue' fill='none' stroke='#0000ff' {pen_style}>
  <polyline points='2,0 3,0 3,-1 1.333333,-1 0.666667,-2 3,-2'/>
  </g>

  """

test "each pen's SVG and the preview are on the same sheet" with scenarios {
  with_tool(() => {
    expect run_command("in.json out").exit_code == 0
    paper = "<rect x='-5' y='-8' width='100%' height='100%' fill='white'/>\n"
    expect read_file("out/pen-red.svg") == "{svg_start}{red_layer}</svg>\n"
    expect read_file("out/pen-blue.svg") == "{svg_start}{blue_layer}</svg>\n"
    expect read_file("out/preview.svg") == "{svg_start}{paper}{red_layer}{blue_layer}</svg>\n"
  })
}

test "the frame is around all of the shapes, and a pen has its own width" with scenarios {
  with_tool(() => {
    write_file(
      "wide.json",
      """
        \{"pens": [\{"name": "ink", "width": 1.25}], "shapes": [
          \{"pen": "ink", "spacing": 1, "direction": [1, 0], "points": [[-20.5, 7], [0, 7], [0, 9]]},
          \{"pen": "ink", "spacing": 1, "direction": [1, 0], "points": [[1, 8], [40, 8], [1, 12]]}]}
        """,
    )
    expect run_command("wide.json out").exit_code == 0
    file = output(each("pen-ink.svg", "preview.svg"))
    expect file.contains("width='70.5mm' height='15mm' viewBox='-25.5 -17 70.5 15'")
    expect file.contains("stroke='#000000' stroke-width='1.25'")
  })
}

test "an unfilled shape draws nothing, hides what's behind it and is in the frame" with scenarios {
  with_tool(() => {
    write_file(
      "cloud.json",
      """
        \{"pens": [\{"name": "ink"}], "shapes": [
          \{"points": [[1, -20], [2, -20], [2, 9], [1, 9]]},
          \{"pen": "ink", "spacing": 1, "direction": [1, 0], "points": [[0, 0], [3, 0], [3, 1], [0, 1]]}]}
        """,
    )
    expect run_command("cloud.json out").exit_code == 0
    expect output("pen-ink.txt") == "0,0 1,0\n2,0 3,0\n"
    expect output("pen-ink.svg").contains("viewBox='-5 -14 13 39'")
  })
}

test "a second run replaces its own files" with scenarios {
  with_tool(() => {
    expect run_command("in.json out").exit_code == 0
    write_file("in.json", `{"pens": [{"name": "red"}, {"name": "blue"}], "shapes": []}`)
    expect run_command("in.json out").exit_code == 0
    expect output("pen-red.txt") == ""
    expect not output(each("pen-red.svg", "preview.svg")).contains("polyline")
  })
}

test "a run that would leave a renamed pen's files is refused, and leaves them alone"
    with scenarios {
  with_tool(() => {
    expect run_command("in.json out").exit_code == 0
    (blue_path, blue_svg) = (output("pen-blue.txt"), output("pen-blue.svg"))
    write_file("in.json", sample.replace("blue", "navy"))
    expect run_command("in.json out") == CommandResult {
      exit_code: 2,
      stderr: """
        hatch: these files are for pens that the drawing doesn't list, so remove them or choose another folder: pen-blue.svg, pen-blue.txt

        """,
    }

    expect output("pen-blue.txt") == blue_path and output("pen-blue.svg") == blue_svg
    expect read_file("out/pen-navy.txt") is none
  })
}

test "an empty drawing has no lifts" with scenarios {
  with_tool(() => {
    write_file("empty.json", `{"pens": [{"name": "red"}], "shapes": []}`)
    expect run_command("empty.json out")
      == CommandResult { stdout: "red: 0 lifts\n0 pen lifts in all\n" }
    expect read_file("out/pen-red.txt") == ""
  })
}

test "a mistake in the drawing exits with 1, and writes nothing" with scenarios {
  with_tool(() => {
    write_file("bad.json", sample.replace(`"pen": "blue"`, `"pen": "green"`))
    expect run_command("bad.json out")
      == CommandResult { exit_code: 1, stderr: "hatch: \"shapes[1].pen\": isn't one of the pens\n" }
    expect read_file("out/pen-red.txt") is none
  })
}

test "a missing file or operand exits with 2" with scenarios {
  with_tool(() => {
    expect run_command("x out")
      == CommandResult { exit_code: 2, stderr: "hatch: \"x\": no such file or folder\n" }
    expect run_command("in.json").exit_code == 2
    expect run_command("--help").stdout.contains("usage")
  })
}

test "the drawing is never overwritten" with scenarios {
  with_tool(() => {
    name = each("pen-blue.txt", "pen-blue.svg", "preview.svg")
    write_file(name, sample)
    expect run_command("{name} .") == CommandResult {
      exit_code: 2,
      stderr: "hatch: {name} would replace the drawing, so choose another folder\n",
    }

    expect read_file(name) == sample and read_file("pen-red.txt") is none
  })
}

test "a full disk exits with 3, and prints no count" with scenarios {
  with_tool(() => {
    scenarios.set_disk_fault(:full)
    outcome = run_command("in.json out")
    expect outcome.exit_code == 3 and outcome.stdout == ""
    expect outcome.stderr.starts_with("hatch: the output is incomplete: ")
  })
}

test "a reader that goes away ends the tool with 141" with scenarios {
  with_tool(() => {
    process = start_command("in.json out")
    process.close_output()
    expect process.wait_for_exit(1m) == 141
  })
}

// Runs the tool on a drawing, with `out` as its folder, and returns what it prints.
fn plot_sketches(shapes: [Sketch]) -> Text {
  write_file("drawing.json", sketches.to_json(shapes))
  outcome = run_command("drawing.json out")
  expect outcome.exit_code == 0 and outcome.stderr == ""
  outcome.stdout
}

fn output(name: Str) -> Text { read_file("out/{name}") else panic("{name} wasn't written") }

data ModelStroke { shape: Int, layer: Int, line: Int, from: Spot, to: Spot }

fn ModelStroke.is_on_line_after(self, other: ModelStroke) -> Bool {
  @shape == other.shape and @layer == other.layer and @line == other.line + 1
}

fn model_strokes(shapes: [Sketch], pen: Int) -> List<ModelStroke> {
  polygons = shapes.map(each => each.polygon)
  var strokes = List<ModelStroke>()
  for shape, sketch in shapes {
    if sketch.pen != pen { continue }
    for layer, (across, up) in sketch.layers() {
      for (number, line) in model.hatch_lines(across, up, sketch.spacing, sketch.polygon) {
        for (from, to) in model.strokes(polygons, shape, line) {
          strokes.push(ModelStroke { shape, layer, line: number, from, to })
        }
      }
    }
  }

  strokes
}

// Removes the stroke that has these ends, either way around.
fn cross_off(edit strokes: List<ModelStroke>, a: Spot, b: Spot) -> ModelStroke {
  (from, to) = if a.compare(b) < 0 { (a, b) } else { (b, a) }
  index = strokes.find_where(each => each.from.compare(from) == 0 and each.to.compare(to) == 0)
    else panic("it isn't one of this pen's strokes, or it's drawn twice")
  strokes.swap_remove(index)
}

// Returns the end of `next` that a link would go to, from a pen that has drawn `last` up to `pen`.
fn same_end(last: ModelStroke, pen: Spot, next: ModelStroke) -> Spot {
  if pen.compare(last.to) == 0 { next.to } else { next.from }
}

// The runs have to draw each of the pen's strokes once, and join them only by safe links. A run
// can't end while there's a safe link to a stroke that's still undrawn. The shapes come in order,
// and so do each one's layers.
fn expect_model_path(shapes: [Sketch], pen: Int, runs: [TextRun]) {
  polygons = shapes.map(each => each.polygon)
  var undrawn = model_strokes(shapes, pen)
  for run in runs {
    expect run.size >= 2 and run.size % 2 == 0
    spots = run.map(point => readback.spot(point))
    var last = cross_off(edit undrawn, spots[0], spots[1])
    expect undrawn.all(each => (each.shape, each.layer) >= (last.shape, last.layer))
    for n in 1..spots.size / 2 {
      stroke = cross_off(edit undrawn, spots[2 * n], spots[2 * n + 1])
      expect stroke.is_on_line_after(last)
      (from, to) = (spots[2 * n - 1], spots[2 * n])
      expect to.compare(same_end(last, from, stroke)) == 0
      expect model.is_safe_link(polygons, last.shape, from, to)
      last = stroke
    }

    end = spots[spots.size - 1]
    for next in undrawn.filter(each => each.is_on_line_after(last)) {
      expect not model.is_safe_link(polygons, last.shape, end, same_end(last, end, next))
    }
  }

  expect undrawn.is_empty()
}

test "a drawing's exact paths are the model's strokes, joined wherever that's safe" (
  seed: u64,
  scale: Scale,
) with scenarios {
  set_time_limit(120s)
  plain = sketches.random_drawing(seed, scale)
  shapes = each(copy plain, sketches.with_crosses(plain, seed, scale))
  with_tool(() => {
    _ = plot_sketches(shapes)
    for pen, name in pen_names {
      expect_model_path(shapes, pen, readback.exact_runs(output("pen-{name}.txt")))
    }
  })
}

test "the SVGs and the printed lifts agree with the exact paths" (seed: u64, scale: Scale)
    with scenarios {
  plain = sketches.random_drawing(seed, scale)
  outlined = sketches.with_outlines(plain, seed)
  with_tool(() => {
    printed = plot_sketches(each(plain, outlined, sketches.with_crosses(outlined, seed, scale)))
    var report = "", all_runs = List<TextRun>()
    for name in pen_names {
      exact = readback.exact_runs(output("pen-{name}.txt"))
      rounded = readback.svg_runs(output("pen-{name}.svg"))
      expect rounded.map(run => run.size) == exact.map(run => run.size)
      for i, run in rounded {
        for j, point in run { expect readback.is_rounded_from(point, exact[i][j]) }
      }

      report.add("{name}: {rounded.size.with_noun("lift", "lifts")}\n")
      all_runs.append(rounded)
    }

    expect readback.svg_runs(output("preview.svg")) == all_runs
    expect printed == "{report}{all_runs.size.with_noun("pen lift", "pen lifts")} in all\n"
  })
}

// Returns what's in each pen's exact path.
fn exact_paths(shapes: [Sketch]) -> List<List<TextRun>> {
  _ = plot_sketches(shapes)
  pen_names.map(name => readback.exact_runs(output("pen-{name}.txt")))
}

// Shapes that overlap anyhow, or a few of those over tiles that share many edges.
fn outlined_drawing(seed: u64, scale: Scale, is_tiled: Bool) -> List<Sketch> {
  var shapes = sketches.random_drawing(seed, scale)
  if is_tiled {
    mosaic = sketches.random_mosaic(seed, scale)
    shapes = shapes.first_items(1) + mosaic.tiles.first_items(10) + [mosaic.whole]
  }

  sketches.with_outlines(shapes, seed)
}

test "a pen draws the same fills as without outlines, and then the model's outlines" (
  seed: u64,
  scale: Scale,
  is_tiled: Bool,
) with scenarios {
  set_time_limit(120s)
  shapes = outlined_drawing(seed, scale, is_tiled)
  polygons = shapes.map(each => each.polygon)
  is_outlined = shapes.map(each => each.outline is not none)
  with_tool(() => {
    fills = exact_paths(shapes.map(each => Sketch { ..each, outline: none }))
    for pen, runs in exact_paths(shapes) {
      var expected = List<List<Spot>>()
      for shape, sketch in shapes {
        if sketch.outline == pen {
          expected.append(model.outline_runs(polygons, is_outlined, shape))
        }
      }

      expect runs.first_items(fills[pen].size) == fills[pen]
      traces = runs[fills[pen].size..]
      expect traces.map(run => run.size) == expected.map(run => run.size)
      for i, trace in traces {
        for j, point in trace { expect readback.spot(point).compare(expected[i][j]) == 0 }
      }
    }
  })
}

test "if every shape is outlined, each border between two that show is inked once, and no more" (
  seed: u64,
  scale: Scale,
  is_tiled: Bool,
) with scenarios {
  set_time_limit(120s)
  shapes = outlined_drawing(seed, scale, is_tiled).first_items(6)
  polygons = shapes.map(each => each.polygon)
  with_tool(() => {
    var steps = List<(Spot, Spot)>()
    for run in exact_paths(shapes.map(each => Sketch { ..each, is_filled: false, outline: 0 }))[0] {
      for i in 1..run.size {
        steps.push((readback.spot(run[i - 1]), readback.spot(run[i])))
      }
    }

    for (a, b) in polygons.flat_map(polygon => model.sides(polygon)) {
      (line, stops) = (model.line_through(a, b), model.stops(polygons, a, b))
      along = steps.filter(((from, to)) => line.side(from) == 0 and line.side(to) == 0)
      for i in 1..stops.size {
        middle = model.midpoint(stops[i - 1], stops[i])
        seen = [1, -1].map(side => model.shape_seen(polygons, line.beside(middle, side)))
        expect along.count(((from, to)) => model.is_between(middle, from, to))
          == Int(seen[0] != seen[1])
      }
    }
  })
}

// Returns the stroke ends that no other stroke meets, as they're written in one kind of file.
fn loose_ends(shapes: [Sketch], extension: Str, read_runs: fn(Str) -> List<TextRun>) -> Set<Text> {
  _ = plot_sketches(shapes)
  var ends = Set<Text>()
  for name in pen_names {
    for run in read_runs(output("pen-{name}.{extension}")) {
      for point in run {
        if not ends.swap_remove(point) { ends.add(point) }
      }
    }
  }

  ends
}

test "the lines of a shape's tiles meet, digit for digit, and make the shape's own lines" (
  seed: u64,
  scale: Scale,
) with scenarios {
  mosaic = sketches.random_mosaic(seed, scale)

  // The mosaic is also tried behind other shapes, which hide parts of its seams.
  front = sketches.random_drawing(seed, scale).first_items(each(0, 2))
  (whole, tiled) = (front + [mosaic.whole], front + mosaic.tiles)
  with_tool(() => {
    expect loose_ends(tiled, "txt", readback.exact_runs)
      == loose_ends(whole, "txt", readback.exact_runs)
    expect loose_ends(tiled, "svg", readback.svg_runs)
      == loose_ends(whole, "svg", readback.svg_runs)
  })
}

test "cross-hatched tiles meet too, whichever of the two directions each has as its cross" (
  seed: u64,
  scale: Scale,
) with scenarios {
  mosaic = sketches.random_mosaic(seed, scale)
  other = sketches.random_drawing(seed, scale)[0]
  whole = Sketch { ..mosaic.whole, cross: (other.across, other.up) }
  var tiles = mosaic.tiles.map(tile => Sketch { ..tile, cross: whole.cross })
  for index in 0..tiles.size by 2 {
    tile = tiles[index]
    tiles[index] = Sketch {
      ..tile,
      across: other.across,
      up: other.up,
      cross: (tile.across, tile.up),
    }
  }

  with_tool(() => {
    expect loose_ends(tiles, "txt", readback.exact_runs)
      == loose_ends([whole], "txt", readback.exact_runs)
  })
}

type Files = Map<Text, Text>

// Returns all that's in a folder or below it, including hidden files.
fn files_in(folder: Str) -> Files {
  scenarios.main_host().edit_disk(disk => {
    var files = Files()
    for path, contents in disk.files {
      if path.strip_prefix("{folder}/") is some(name) { files[name] = contents.utf8_lossy() }
    }

    files
  })
}

// A drawing with a square for each pen. Two of different sizes have no file in common.
fn squares(pens: [Text], size: Int) -> Text {
  shapes = List.filled_by(pens.size, index => {
    (left, right) = (index * size, (index + 1) * size)
    """
      \{"pen": "{pens[index]}", "spacing": 1, "direction": [1, 0],
       "points": [[{left}, 0], [{right}, 0], [{right}, {size}], [{left}, {size}]]}
      """
  })

  entries = pens.map(name => "\{\"name\": \"{name}\"}")
  "\{\"pens\": [{entries.join(", ")}], \"shapes\": [{shapes.join(",\n")}]}"
}

// Makes a drawing the contents of in.json, and returns its plot in a folder.
fn plot_into(folder: Str, source: Str) -> Files {
  write_file("in.json", source)
  expect run_command("in.json {folder}").exit_code == 0
  files_in(folder)
}

test "a run leaves just its own plot, or else changes nothing and names what's in the way" (
  seed: u64,
) with scenarios {
  var rng = random.new(seed)
  names: List<Text> = ["a", "a-1", "pen-a", "_", "svg"]
  with_tool(() => {
    for size in 1..=3 {
      before = files_in("out")
      wanted = plot_into("fresh-{size}", squares(names.filter(_ => rng.below(4) > 0), size))
      in_the_way = before.keys().filter(name => not wanted.has(name)).sorted()
      outcome = run_command("in.json out")
      if in_the_way.is_empty() {
        expect outcome.exit_code == 0 and files_in("out") == wanted
      } else {
        expect outcome.exit_code == 2 and outcome.stdout == "" and files_in("out") == before
        expect outcome.stderr.ends_with(": {in_the_way.join(", ")}\n")
      }
    }
  })
}

test "a dropped pen that's listed again has its files emptied" with scenarios {
  with_tool(() => {
    _ = plot_into("out", squares(["blue"], 10))
    renamed = squares(["red", "navy"], 10)
    write_file("in.json", renamed.replace(`"pens": [`, `"pens": [{"name": "blue"}, `))
    expect run_command("in.json out")
      == CommandResult { stdout: "blue: 0 lifts\nred: 1 lift\nnavy: 1 lift\n2 pen lifts in all\n" }
    expect output("pen-blue.txt") == ""
  })
}

test "the drawing and other files aren't leftovers, and are left alone" with scenarios {
  mine = [
    "pen-study.txt", "pen-navy.svg.bak", "pen-navy copy.svg", "old/pen-navy.svg", "notes.txt",
    "pen-.svg", "pen-Navy.svg", "pen-navy.old.svg", "pen-navy.png", "pen-navy", "open-navy.svg",
  ]
  with_tool(() => {
    for name in mine { write_file("out/{name}", sample) }
    expect run_command("{each("out", "./out/old/..")}/pen-study.txt out")
      == CommandResult { stdout: sample_report }
    for name in mine { expect output(name) == sample }
  })
}

// Changes the files on the tool's machine.
fn prepare(change: fn() fails io.Error) {
  scenarios.main_host().run_function(() => change() catch e { panic("{e}") })
}

test "a link is a leftover, wherever it leads" with scenarios {
  with_tool(() => {
    write_file("out/notes.txt", "mine")
    write_file("elsewhere.svg", "mine")
    target: Path = each("notes.txt", "missing", "pen-navy.svg", "../elsewhere.svg")
    prepare(() => file_details.make_symlink(target, "out/pen-navy.svg"))
    outcome = run_command("in.json out")
    expect outcome.exit_code == 2 and outcome.stderr.ends_with(": pen-navy.svg\n")
  })
}

test "a mistake in the drawing is reported before a leftover" with scenarios {
  with_tool(() => {
    before = plot_into("out", squares(["navy"], 2))
    write_file("in.json", sample.replace("[1, 0]", "[0, 0]"))
    outcome = run_command("in.json out")
    expect outcome.exit_code == 1 and outcome.stdout == "" and files_in("out") == before
  })
}

test "if there's room for the first pen's files but not the next, the old plot stays"
    with scenarios {
  with_tool(() => {
    before = plot_into("out", squares(["red", "navy"], 2))
    wanted = plot_into("fresh", squares(["red", "navy"], 100))
    room =
      wanted.filter_map((name, text) => if name.contains("red") { text.size } else { none }).sum()
    scenarios.main_host().edit_disk(disk => disk.free_bytes = room)
    outcome = run_command("in.json out")
    expect outcome.exit_code == 3 and outcome.stdout == "" and outcome.stderr.contains("pen-navy")
    expect files_in("out") == before
  })
}

fn without_hidden(take files: Files) -> Files {
  files.retain((name, _) => not name.starts_with("."))
  files
}

// The files are whole and all from this plot, and none is missing if the preview is there.
fn are_from(files: Files, plot: Files) -> Bool {
  if files.has("preview.svg") { return files == plot }
  files.all((name, text) => plot.get(name) == text)
}

test "however a run ends, the folder has one plot, and the next run works" with scenarios {
  set_time_limit(120s)
  with_tool(() => {
    for folder in ["out", "fresh"] { write_file("{folder}/notes.txt", "mine") }
    earlier = plot_into("out", squares(["red", "navy"], 2))
    wanted = plot_into("fresh", squares(["gold", "red", "navy"], 3))

    // The earlier run may have been cut short too.
    if each(false, true) { scenarios.remove_file("out/preview.svg") }

    outcome = simulate(() => run_command("in.json out"))
    left = without_hidden(files_in("out"))
    expect are_from(left, earlier) or are_from(left, wanted)
    expect output("notes.txt") == "mine"
    if outcome.exit_code == 0 { expect left == wanted }

    expect run_command("in.json out").exit_code == 0
    expect files_in("out") == wanted
  })
}

type Room = Int where 0 <= it <= 5000

test "with any amount of room, the folder has all of the old plot or all of the new" (room: Room)
    with scenarios {
  with_tool(() => {
    earlier = plot_into("out", squares(["red", "navy"], 2))
    wanted = plot_into("fresh", squares(["gold", "red", "navy"], 20))
    scenarios.main_host().edit_disk(disk => disk.free_bytes = room)
    has_room = room >= wanted.values().sum(text => text.size)
    expect run_command("in.json out").exit_code == if has_room { 0 } else { 3 }
    expect files_in("out") == if has_room { wanted } else { earlier }
  })
}

test "an output that isn't a writable file exits with 3, and the old plot stays" with scenarios {
  with_tool(() => {
    _ = plot_into("out", squares(["red", "navy"], 2))
    write_file("out/notes.txt", "mine")
    obstacle = each("read-only", "link", "folder")
    prepare(() => {
      if obstacle != "read-only" { io.remove("out/pen-navy.txt") }
      match obstacle {
        "link" => file_details.make_symlink("notes.txt", "out/pen-navy.txt")
        "folder" => io.make_folders("out/pen-navy.txt")
        else => file_details.chmod("out/pen-navy.txt", 0o444)
      }
    })

    before = files_in("out")
    write_file("in.json", squares(["red", "navy"], 3))
    outcome = run_command("in.json out")
    expect outcome.exit_code == 3 and outcome.stderr.contains("pen-navy.txt")
    expect files_in("out") == before
  })
}

test "a killed run's drafts are removed, but not the drawing or other hidden files" with scenarios {
  mine = [".pen-study.txt.hatch-draft~", ".notes.hatch-draft~", ".pen-red.txt"]
  with_tool(() => {
    for name in mine { write_file("out/{name}", sample) }
    write_file("out/.pen-dropped.svg.hatch-draft~", "<svg")
    expect run_command("out/{mine[0]} out") == CommandResult { stdout: sample_report }
    expect read_file("out/.pen-dropped.svg.hatch-draft~") is none
    for name in mine { expect output(name) == sample }
  })
}

type NameLength = Int where 1 <= it <= 400

test "a pen's name is either a mistake or fits in its files' names" (length: NameLength)
    with scenarios {
  with_tool(() => {
    write_file("in.json", squares(["a".repeat(length)], 2))
    outcome = run_command("in.json out")
    expect (outcome.exit_code, files_in("out").size) == if length <= 200 { (0, 3) } else { (1, 0) }
  })
}

test "a hidden shape with too many lines is refused, and before any leftover" with scenarios {
  with_tool(() => {
    before = plot_into("out", squares(["navy"], 2))
    write_file(
      "in.json",
      """
        \{"pens": [\{"name": "ink"}], "shapes": [
          \{"pen": "ink", "spacing": 100, "direction": [1, 0],
           "points": [[0, 0], [1, 0], [1, 1001], [0, 1001]]},
          \{"pen": "ink", "spacing": 0.001, "direction": [1, 0],
           "points": [[0, 0], [1, 0], [1, 1000.001], [0, 1000.001]]}]}
        """,
    )
    expect run_command("in.json out") == CommandResult {
      exit_code: 1,
      stderr: "hatch: \"shapes[1]\": spans more than 1,000,000 hatch lines, so try a wider spacing\n",
    }

    expect files_in("out") == before
  })
}

// Runs the tool on a drawing that has these pens and shapes.
fn plot_shapes(pens: [Str], shapes: [Str]) -> CommandResult {
  entries = pens.map(name => "\{\"name\": \"{name}\"}")
  write_file("d.json", "\{\"pens\": [{entries.join(", ")}], \"shapes\": [{shapes.join(", ")}]}")
  run_command("d.json out")
}

test "an unfilled triangle cuts a piece out of a square's outline" with scenarios {
  with_tool(() => {
    outcome = plot_shapes(
      ["black"],
      [
        `{"points": [[3, -1], [6, -1], [4, 2]]}`,
        `{"outline": "black", "points": [[0, 0], [10, 0], [10, 10], [0, 10]]}`,
      ],
    )
    expect outcome == CommandResult { stdout: "black: 1 lift\n1 pen lift in all\n" }
    expect output("pen-black.txt") == "16/3,0 10,0 10,10 0,10 0,0 10/3,0\n"
  })
}

test "a fill and its outline may have different pens" with scenarios {
  with_tool(() => {
    outcome = plot_shapes(
      ["navy", "black", "red"],
      [
        `{"outline": "red", "points": [[4, -1], [6, -1], [6, 11], [4, 11]]}`,
        `{"pen": "navy", "spacing": 1, "direction": [1, 0], "outline": "black", "points": [[0, 0], [10, 0], [10, 10], [0, 10]]}`,
      ],
    )
    expect outcome == CommandResult {
      stdout: "navy: 2 lifts\nblack: 2 lifts\nred: 1 lift\n5 pen lifts in all\n",
    }

    expect output("pen-black.txt") == "6,0 10,0 10,10 6,10\n4,10 0,10 0,0 4,0\n"
  })
}

test "a shared edge is drawn by the shape in front, unless that has no outline" with scenarios {
  with_tool(() => {
    outcome = plot_shapes(
      ["sides", "middle", "free"],
      [
        `{"outline": "sides", "points": [[0, 0], [10, 0], [10, 10], [0, 10]]}`,
        `{"outline": "sides", "points": [[20, 0], [30, 0], [30, 10], [20, 10]]}`,
        `{"outline": "middle", "points": [[10, 0], [20, 0], [20, 10], [10, 10]]}`,
        `{"points": [[0, 20], [10, 20], [10, 30], [0, 30]]}`,
        `{"points": [[20, 20], [30, 20], [30, 30], [20, 30]]}`,
        `{"outline": "free", "points": [[10, 20], [20, 20], [20, 30], [10, 30]]}`,
      ],
    )
    expect outcome == CommandResult {
      stdout: "sides: 2 lifts\nmiddle: 2 lifts\nfree: 1 lift\n5 pen lifts in all\n",
    }

    expect output("pen-middle.txt") == "10,0 20,0\n20,10 10,10\n"
  })
}

test "bridges, spikes and flat shapes aren't drawn, but a bow is" with scenarios {
  with_tool(() => {
    outcome = plot_shapes(
      ["ring", "spike", "bow", "flat"],
      [
        `{"outline": "ring", "points": [[0, 0], [10, 0], [10, 10], [7, 7], [7, 3], [3, 3], [3, 7], [7, 7], [10, 10], [0, 10], [0, 0]]}`,
        `{"outline": "spike", "points": [[20, 0], [30, 0], [30, 5], [35, 5], [30, 5], [30, 10], [20, 10]]}`,
        `{"outline": "bow", "points": [[40, 0], [50, 10], [50, 0], [40, 10]]}`,
        `{"outline": "flat", "points": [[60, 0], [65, 5], [70, 10]]}`,
      ],
    )
    expect outcome == CommandResult {
      stdout: "ring: 2 lifts\nspike: 1 lift\nbow: 1 lift\nflat: 0 lifts\n4 pen lifts in all\n",
    }

    expect output("pen-ring.txt") == "7,7 7,3 3,3 3,7 7,7\n10,10 0,10 0,0 10,0 10,10\n"
  })
}

test "an edge under a seam or a twin isn't drawn, but a thin or touched shape's is" with scenarios {
  with_tool(() => {
    outcome = plot_shapes(
      ["seam", "twin", "navy", "thin", "touched"],
      [
        `{"points": [[0, 0], [5, 0], [5, 10], [0, 10]]}`,
        `{"points": [[5, 0], [10, 0], [10, 10], [5, 10]]}`,
        `{"outline": "seam", "points": [[5, 2], [8, 2], [8, 8], [5, 8]]}`,
        `{"outline": "twin", "points": [[0, 0], [10, 0], [10, 10], [0, 10]]}`,
        `{"pen": "navy", "spacing": 1, "direction": [1, 0], "outline": "thin", "points": [[20, 0.2], [30, 0.2], [30, 0.8], [20, 0.8]]}`,
        `{"points": [[45, 10], [48, 15], [42, 15]]}`,
        `{"points": [[45, 0], [42, -5], [48, -5]]}`,
        `{"outline": "touched", "points": [[40, 0], [50, 0], [50, 10], [40, 10]]}`,
      ],
    )
    expect outcome == CommandResult {
      stdout: "seam: 0 lifts\ntwin: 0 lifts\nnavy: 0 lifts\nthin: 1 lift\ntouched: 1 lift\n2 pen lifts in all\n",
    }

    expect output("pen-touched.txt") == "40,0 50,0 50,10 40,10 40,0\n"
  })
}

test "a pen draws its fills, joined or not, and then its outlines" with scenarios {
  with_tool(() => {
    outcome = plot_shapes(
      ["navy", "red"],
      [
        `{"pen": "navy", "spacing": 1, "direction": [1, 0], "join": false, "outline": "navy", "points": [[0, 0], [10, 0], [10, 10], [0, 10]]}`,
        `{"pen": "red", "spacing": 1, "direction": [1, 0], "join": true, "outline": "red", "points": [[20, 0], [30, 0], [30, 10], [20, 10]]}`,
      ],
    )
    expect outcome
      == CommandResult { stdout: "navy: 11 lifts\nred: 2 lifts\n13 pen lifts in all\n" }
    expect output("pen-navy.txt").starts_with("0,0 10,0\n10,1 0,1\n")
    expect output("pen-navy.txt").ends_with("10,9 0,9\n0,0 10,0 10,10 0,10 0,0\n")
  })
}

test "an outline's pen has to be listed" with scenarios {
  with_tool(() => {
    outcome = plot_shapes(
      ["navy"],
      [
        `{"points": [[4, 4], [6, 4], [6, 6], [4, 6]]}`,
        `{"pen": "navy", "spacing": 1, "direction": [1, 0], "outline": "black", "points": [[0, 0], [10, 0], [10, 10], [0, 10]]}`,
      ],
    )
    expect outcome.exit_code == 1 and outcome.stdout == "" and files_in("out").is_empty()
    expect outcome.stderr.starts_with(`hatch: "shapes[1].outline": `)
  })
}

test "a shape with only some of a fill is a mistake" with scenarios {
  with_tool(() => {
    outcome = plot_shapes(
      ["navy"],
      [
        `{"points": [[4, 4], [6, 4], [6, 6], [4, 6]]}`,
        `{"pen": "navy", "direction": [1, 0], "outline": "navy", "points": [[0, 0], [10, 0], [10, 10], [0, 10]]}`,
      ],
    )
    expect outcome.exit_code == 1 and outcome.stdout == "" and files_in("out").is_empty()
    expect outcome.stderr.starts_with(`hatch: "shapes[1]": `)
  })
}

test "edges that span the page cross exactly, though the numbers don't fit in 64 bits"
    with scenarios {
  with_tool(() => {
    outcome = plot_shapes(
      ["ink"],
      [
        `{"points": [[-9999.997, 10000], [9999.993, -9000.001], [10000, 10000]]}`,
        `{"outline": "ink", "points": [[-10000, -9999.999], [10000, 9999.998], [10000, -10000]]}`,
      ],
    )
    expect outcome.exit_code == 0
    crossing = "19999913999996000/77999976000003,199998720000208999991/779999760000030000"
    expect output("pen-ink.txt").ends_with(" -10000,-9999999/1000 {crossing}\n")
    expect output("pen-ink.svg").contains(" -10000,9999.999 256.409233,-256.408694'/>")
  })
}

// A navy rectangle from (0.5, 0.5) to (3.5, 2.5), with a spacing of 1 and these other fields.
fn navy_rectangle(fields: Str) -> Text {
  points = `"points": [[0.5, 0.5], [3.5, 0.5], [3.5, 2.5], [0.5, 2.5]]`
  "\{\"pen\": \"navy\", \"spacing\": 1, {fields}, {points}}"
}

const first_layer = "1/2,1 7/2,1 7/2,2 1/2,2\n"
const second_layer = "3,1/2 3,5/2 2,5/2 2,1/2 1,1/2 1,5/2\n"

test "a cross-hatched shape gets its first layer, a lift and its second" with scenarios {
  with_tool(() => {
    expect plot_shapes(["navy"], [navy_rectangle(`"direction": [1, 0], "cross": [0, 1]`)])
      == CommandResult { stdout: "navy: 2 lifts\n2 pen lifts in all\n" }
    expect output("pen-navy.txt") == first_layer + second_layer
    expect output(each("pen-navy.svg", "preview.svg"))
      .contains("<polyline points='3,-0.5 3,-2.5 2,-2.5 2,-0.5 1,-0.5 1,-2.5'/>")
  })
}

test "neither layer has links if the shape isn't joined, at right angles or not" with scenarios {
  with_tool(() => {
    (directions, lifts) =
      each((`"direction": [1, 0], "cross": [0, 1]`, 5), (`"direction": [3, 4], "cross": [4, 3]`, 7))
    expect plot_shapes(["navy"], [navy_rectangle(directions + `, "join": false`)])
      == CommandResult { stdout: "navy: {lifts} lifts\n{lifts} pen lifts in all\n" }
  })
}

test "a shape that gets no ink from one layer still gets the other" with scenarios {
  with_tool(() => {
    directions =
      each(`"direction": [1, 0], "cross": [0, 1]`, `"direction": [0, 1], "cross": [1, 0]`)
    thin = navy_rectangle(directions).replace("0.5]", "0.2]").replace("2.5]", "0.8]")
    expect plot_shapes(["navy"], [thin])
      == CommandResult { stdout: "navy: 1 lift\n1 pen lift in all\n" }
    expect output("pen-navy.txt") == "3,1/5 3,4/5 2,4/5 2,1/5 1,1/5 1,4/5\n"
  })
}

test "a shape in front hides both layers" with scenarios {
  with_tool(() => {
    outcome = plot_shapes(
      ["navy", "red"],
      [
        `{"outline": "red", "points": [[2.5, -1], [3.5, -1], [3.5, 4], [2.5, 4]]}`,
        `{"pen": "navy", "spacing": 1, "direction": [1, 0], "cross": [0, 1], "join": false, "points": [[0.5, 0.5], [5.5, 0.5], [5.5, 2.5], [0.5, 2.5]]}`,
      ],
    )
    expect outcome == CommandResult { stdout: "navy: 8 lifts\nred: 1 lift\n9 pen lifts in all\n" }
  })
}

test "the pen draws both layers before it goes on to the next shape" with scenarios {
  with_tool(() => {
    outcome = plot_shapes(
      ["navy", "red"],
      [
        navy_rectangle(`"direction": [1, 0], "cross": [0, 1], "outline": "red"`),
        `{"pen": "navy", "spacing": 1, "direction": [1, 0], "outline": "red", "points": [[3.5, 0.5], [6.5, 0.5], [6.5, 2.5], [3.5, 2.5]]}`,
      ],
    )
    expect outcome == CommandResult { stdout: "navy: 3 lifts\nred: 2 lifts\n5 pen lifts in all\n" }
    expect output("pen-navy.txt") == "{first_layer}{second_layer}7/2,1 13/2,1 13/2,2 7/2,2\n"
  })
}

test "the pen lifts between layers, even if the second starts where the first ended"
    with scenarios {
  with_tool(() => {
    outcome = plot_shapes(
      ["navy"],
      [
        `{"pen": "navy", "spacing": 1, "direction": [1, 0], "cross": [0, 1], "points": [[0.5, 0], [1, 0], [1, 1], [0.5, 1]]}`,
      ],
    )
    expect outcome == CommandResult { stdout: "navy: 2 lifts\n2 pen lifts in all\n" }
    expect output("pen-navy.txt") == "1/2,0 1,0\n1,0 1,1\n"
  })
}

test "a cross of [0, 0], or one on an unfilled shape, is a mistake" with scenarios {
  with_tool(() => {
    unfilled = `{"outline": "navy", "cross": [0, 1], "points": [[0, 0], [5, 0], [5, 5], [0, 5]]}`
    outcome = plot_shapes(["navy"], [navy_rectangle(`"direction": [1, 0], "cross": [0, 0]`)])
    expect outcome
      == CommandResult { exit_code: 1, stderr: "hatch: \"shapes[0].cross\": can't be [0, 0]\n" }
    expect plot_shapes(["navy"], [navy_rectangle(`"direction": [1, 0]`), unfilled])
      == CommandResult {
        exit_code: 1,
        stderr: "hatch: \"shapes[1]\": can't have cross, since it's unfilled\n",
      }

    expect files_in("out").is_empty()
  })
}

test "a cross that's parallel to the direction doesn't ink the same lines again" with scenarios {
  with_tool(() => {
    cross = each("[1, 0]", "[-1, 0]", "[1000, 0]")
    expect plot_shapes(["navy"], [navy_rectangle("\"direction\": [1, 0], \"cross\": {cross}")])
      == CommandResult { stdout: "navy: 1 lift\n1 pen lift in all\n" }
    expect output("pen-navy.txt") == first_layer
  })
}

test "a shape whose two layers have too many lines between them is told so" with scenarios {
  with_tool(() => {
    shape = """
      \{"pen": "navy", "spacing": 0.001, "direction": [1, 0], "cross": [0, 1],
       "points": [[0, 0], [500.001, 0], [500.001, 500], [0, 500]]}
      """
    expect plot_shapes(["navy"], [shape]) == CommandResult {
      exit_code: 1,
      stderr: """
        hatch: "shapes[0]": spans more than 1,000,000 hatch lines over its two layers, so try a wider spacing

        """,
    }
  })
}

test "of the slanted shapes in front, one that crosses a fill cuts it, and those beside it don't"
    with scenarios {
  with_tool(() => {
    shapes: List<Str> = [
      `{"points": [[-1.2, -1.6], [-0.6, -0.8], [-16.6, 11.2], [-17.2, 10.4]]}`,
      `{"points": [[1.2, 1.6], [1.8, 2.4], [-1.8, 5.1], [-2.4, 4.3]]}`,
      `{"points": [[-7.1, 4.7], [-2.6, 10.7], [-11.8, 17.6], [-16.3, 11.6]]}`,
      """
        \{"pen": "navy", "spacing": 1, "direction": [3, 4], "join": false,
         "points": [[-0.4, 0.3], [3.2, 5.1], [-4.8, 11.1], [-8.4, 6.3]]}
        """,
    ]
    expect plot_shapes(["navy"], shapes)
      == CommandResult { stdout: "navy: 12 lifts\n12 pen lifts in all\n" }
  })
}

test "a mat hides what's under it, and not what's in its window" with scenarios {
  with_tool(() => {
    shapes: List<Str> = [
      """
        \{"points": [[0, 0], [20, 0], [20, 20], [0, 20], [0, 0], [5, 5], [15, 5], [15, 15],
         [5, 15], [5, 5]]}
        """,
      """
        \{"pen": "navy", "spacing": 1, "direction": [1, 0], "join": false,
         "points": [[6.5, 6.5], [9.5, 6.5], [9.5, 9.5], [6.5, 9.5]]}
        """,
      """
        \{"pen": "navy", "spacing": 1, "direction": [1, 0], "join": false,
         "points": [[12.5, 12.5], [17.5, 12.5], [17.5, 17.5], [12.5, 17.5]]}
        """,
      """
        \{"pen": "navy", "spacing": 1, "direction": [1, 0], "join": false,
         "points": [[1.5, 10.5], [3.5, 10.5], [3.5, 13.5], [1.5, 13.5]]}
        """,
    ]
    expect plot_shapes(["navy"], shapes)
      == CommandResult { stdout: "navy: 5 lifts\n5 pen lifts in all\n" }
  })
}

test "each hole is one run, though all the bridges go to one corner" with scenarios {
  with_tool(() => {
    shapes: List<Str> = [
      """
        \{"outline": "navy", "points": [[0, 0], [10, 0], [10, 10], [0, 10], [0, 0], [2, 2],
         [3, 2], [3, 3], [2, 3], [2, 2], [0, 0], [5, 5], [6, 5], [6, 6], [5, 6], [5, 5], [0, 0],
         [7, 2], [8, 2], [8, 3], [7, 3], [7, 2]]}
        """,
    ]
    expect plot_shapes(["navy"], shapes)
      == CommandResult { stdout: "navy: 4 lifts\n4 pen lifts in all\n" }
  })
}

test "a length may have an exponent, unless that gives it too many decimals" with scenarios {
  with_tool(() => {
    shape = """
      \{"pen": "navy", "spacing": 5e-1, "direction": [1, 0], "join": false,
       "points": [[0, 2.5e-1], [4, 2.5e-1], [4, 2.25e0], [0, 2.25e0]]}
      """
    expect plot_shapes(["navy"], [shape])
      == CommandResult { stdout: "navy: 4 lifts\n4 pen lifts in all\n" }
    expect plot_shapes(["navy"], [shape.replace("[[0,", "[[6.123e-17,")]) == CommandResult {
      exit_code: 1,
      stderr: "hatch: \"shapes[0].points[0][0]\": must have at most 3 digits after the point\n",
    }
  })
}
