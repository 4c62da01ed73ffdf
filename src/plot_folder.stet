// Keeps a folder to one plot, since the pens of two different ones would ink over each other.
import io
import ./drawing

pub data OutputFile { name: Text, contents: Text }

fn is_pen_file(name: Str) -> Bool {
  rest = name.strip_prefix("pen-") else return false
  (pen, extension) = rest.cut('.')
  drawing.is_spelled_like_a_name(pen) and (extension == "svg" or extension == "txt")
}

// Returns the pen files in the folder that `files` wouldn't replace, apart from the drawing's own.
pub fn leftovers(folder: Path, files: [OutputFile], input: Path) -> List<Text> {
  replaced = Set.of(files.map(file => file.name))
  var found = List<Text>()
  for name in io.list_names(folder) {
    if not is_pen_file(name) or replaced.has(name) { continue }

    // The drawing can't have been read through a link that leaves the folder or goes in a circle.
    is_drawing = io.is_same_file("{folder}/{name}", input) catch io.Error {
      reason: :denied | :invalid,
      ..,
    } {
      false
    }

    if not is_drawing { found.push(name) }
  }

  found
}
