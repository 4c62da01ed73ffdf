// hatch DRAWING FOLDER
//
// Reads the drawing, writes the plot's files into the folder, and prints the number of pen lifts.
must only panic explicitly

import cli
import io
import system
import ./drawing { Drawing }
import ./exact_text
import ./pen_path { PenPath }
import ./plot
import ./plot_folder { OutputFile }
import ./svg

// Fills stacked polygons with pen strokes for a plotter.
data Options {
  drawing: cli.File,  // a JSON file of pens, and of shapes from front to back
  folder: cli.File,   // where to write the paths and the preview
}

Options is cli.Cli { drawing as "DRAWING", folder as "FOLDER" }

// The ways that a run can fail. Each one holds the message for the user.
type Failure = invalid_drawing(Text) | cannot_start(Text) | write_failed(Text)

fn read_drawing(path: Path) -> Drawing {
  source = io.read(path) catch e { fail Failure.cannot_start("{e}") }
  drawing.parse(source) catch e { fail Failure.invalid_drawing(e.message) }
}

fn output_files(drawing: Drawing, paths: [PenPath]) -> List<OutputFile> {
  sheet = svg.Sheet.around(drawing)
  var files = List<OutputFile>()
  for path in paths {
    files.push(OutputFile { name: "pen-{path.pen.name}.txt", contents: exact_text.of_path(path) })
    files.push(OutputFile { name: "pen-{path.pen.name}.svg", contents: sheet.pen_file(path) })
  }

  files.push(OutputFile { name: plot_folder.preview_name, contents: sheet.preview(paths) })
  files
}

fn lift_report(paths: [PenPath]) -> Text {
  var report = "", total = 0
  for path in paths {
    report.add("{path.pen.name}: {path.lifts().with_noun("lift", "lifts")}\n")
    total = total.checked_add(path.lifts()) else panic("the runs are all in memory")
  }

  report + "{total.with_noun("pen lift", "pen lifts")} in all\n"
}

fn save_files(files: [OutputFile], folder: Path, input: Path) {
  io.make_folders(folder)
  leftovers = plot_folder.leftovers(folder, files, input)
  if not leftovers.is_empty() {
    fail Failure.cannot_start(
      "these files are for pens that the drawing doesn't list, "
        + "so remove them or choose another folder: {leftovers.join(", ")}"
    )
  }

  for file in files {
    if io.is_same_file("{folder}/{file.name}", input) {
      fail Failure.cannot_start("{file.name} would replace the drawing, so choose another folder")
    }
  }

  plot_folder.replace_plot(folder, files, input)
}

fn run(options: Options) {
  artwork = read_drawing(options.drawing.path())
  paths = plot.pen_paths(artwork) catch e { fail Failure.invalid_drawing(e.message()) }
  files = output_files(artwork, paths)
  save_files(files, options.folder.path(), options.drawing.path()) catch io.Error(e) {
    fail Failure.write_failed("the output is incomplete: {e}")
  }

  io.with_stdout(print => print(lift_report(paths))) catch e {
    fail Failure.write_failed("the output is incomplete: {e}")
  }
}

// Prints the message on standard error, with any control characters escaped, and returns the code.
fn report_error(exit_code: u8, message: Str) -> u8 {
  io.report(exit_code, "hatch: {system.unquoted_line(message)}")
}

fn main() -> u8 {
  options = cli.read<Options>("hatch") catch e { return cli.report(e) }
  run(options) catch failure {
    return match failure {
      :invalid_drawing(message) => report_error(1, message)
      :cannot_start(message) => report_error(2, message)
      :write_failed(message) => report_error(3, message)
    }
  }

  0
}
