// Keeps a folder to one plot, since the pens of two different ones would ink over each other.
import io
import ./drawing

pub data OutputFile { name: Text, contents: Text }

// This file is only there while the plot is complete.
pub const preview_name = "preview.svg"

// A new file is written as a hidden draft, and renamed once all the others have been written too.
const draft_suffix = ".hatch-draft~"

fn draft_name(name: Str) -> Text { ".{name}{draft_suffix}" }

fn is_draft(name: Str) -> Bool {
  rest = name.strip_prefix(".") else return false
  final_name = rest.strip_suffix(draft_suffix) else return false
  final_name == preview_name or is_pen_file(final_name)
}

fn is_pen_file(name: Str) -> Bool {
  rest = name.strip_prefix("pen-") else return false
  (pen, extension) = rest.cut('.')
  drawing.is_spelled_like_a_name(pen) and (extension == "svg" or extension == "txt")
}

fn is_drawing(path: Path, input: Path) -> Bool {
  // The drawing can't have been read through a link that leaves the folder or goes in a circle.
  io.is_same_file(path, input) catch io.Error { reason: :denied | :invalid, .. } { false }
}

// Returns the pen files in the folder that `files` wouldn't replace, apart from the drawing's own.
pub fn leftovers(folder: Path, files: [OutputFile], input: Path) -> List<Text> {
  replaced = Set.of(files.map(file => file.name))
  io.list_names(folder).filter(name => {
    is_pen_file(name) and not replaced.has(name) and not is_drawing("{folder}/{name}", input)
  })
}

// Puts `files`, which include the preview, in place of the old plot in a folder with no leftovers.
pub fn replace_plot(folder: Path, files: [OutputFile], input: Path) {
  for file in files { check_replaceable("{folder}/{file.name}") }
  remove_drafts(folder, input)
  {
    for file in files {
      io.stage("{folder}/{file.name}", file.contents, at: "{folder}/{draft_name(file.name)}")
    }

    publish_drafts(folder, files.map(file => file.name).filter(name => name != preview_name))
  } catch e {
    // It's the first failure that has to be reported, and the next run removes any draft that
    // stays.
    remove_drafts(folder, input) catch _ {}
    fail e
  }
}

// A rename would replace a link, a pipe or a read-only file, which the artist means to keep.
fn check_replaceable(path: Path) {
  stat = io.stat_no_follow(path) else return
  match stat.kind {
    :file => _ = io.open_to_write(path, create: false)
    :folder => fail io.error(path, :is_folder)
    :link => fail io.error(path, :link)
    else => fail io.error(path, :not_file)
  }
}

fn remove_drafts(folder: Path, input: Path) {
  for name in io.list_names(folder) {
    if is_draft(name) and not is_drawing("{folder}/{name}", input) { io.remove("{folder}/{name}") }
  }
}

// All the old files go before any new one comes, and the preview is first out and last in. Each of
// the four steps is synced before the next, so that a power cut can't reorder them.
fn publish_drafts(folder: Path, pen_files: [Text]) {
  io.remove("{folder}/{preview_name}")

  for name in pen_files { io.remove("{folder}/{name}", durable: false) }
  io.sync(folder)

  for name in pen_files {
    io.rename("{folder}/{draft_name(name)}", "{folder}/{name}", durable: false)
  }

  io.sync(folder)

  io.rename("{folder}/{draft_name(preview_name)}", "{folder}/{preview_name}")
}
