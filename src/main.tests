// Runs the real main on a simulated machine, for the tests in command/.
import server/scenarios { CommandResult, read_file, run_command, write_file }
import ./scenes
import ./sketches { Sketch }

// A red triangle in front of a blue square.
pub const sample = """
  \{"pens": [\{"name": "red", "color": "#ff0000"}, \{"name": "blue", "color": "#0000ff"}],
   "shapes": [
     \{"pen": "red", "spacing": 1, "direction": [1, 0], "points": [[0, 0], [2, 0], [0, 3]]},
     \{"pen": "blue", "spacing": 1, "direction": [1, 0], "points": [[0, 0], [3, 0], [3, 3], [0, 3]]}]}
  """

pub const sample_report = "red: 1 lift\nblue: 1 lift\n2 pen lifts in all\n"

pub fn with_tool(scene: fn()) {
  scenarios.run(main, autostart: false, files: [("in.json", sample)], scene)
}

pub fn output(name: Str) -> Text { read_file("out/{name}") else panic("{name} wasn't written") }

pub type Files = Map<Text, Text>

// Returns all that's in a folder or below it, including hidden files.
pub fn files_in(folder: Str) -> Files {
  scenarios.main_host().edit_disk(disk => {
    var files = Files()
    for path, contents in disk.files {
      if path.strip_prefix("{folder}/") is some(name) { files[name] = contents.utf8_lossy() }
    }

    files
  })
}

// Runs the tool on a drawing that has these pens and shapes, with `out` as its folder.
pub fn plot_shapes(pens: [Text], shapes: [Text]) -> CommandResult {
  write_file("d.json", sketches.drawing_json(pens, shapes))
  run_command("d.json out")
}

// A drawing with a square for each pen. Two of different sizes have no file in common.
pub fn squares(pens: [Text], millimeters: Int) -> Text {
  size = 1000 * millimeters
  shapes = List.filled_by(pens.size, pen => {
    polygon = scenes.rectangle(pen * size, 0, (pen + 1) * size, size)
    Sketch { pen, spacing: 1000, across: 1, up: 0, polygon }
  })

  sketches.to_json(shapes, pens)
}

// Makes a drawing the contents of in.json, and returns its plot in a folder.
pub fn plot_into(folder: Str, source: Str) -> Files {
  write_file("in.json", source)
  expect run_command("in.json {folder}").exit_code == 0
  files_in(folder)
}
