// A folder has one plot however a run ends, and the artist's other files are left alone.
import file_details
import io
import random
import server/scenarios { CommandResult, read_file, run_command, write_file }
import ../main { Files, files_in, output, plot_into, sample, sample_report, squares, with_tool }

// Changes the files on the tool's machine.
fn prepare(change: fn() fails io.Error) {
  scenarios.main_host().run_function(() => change() catch e { panic("{e}") })
}

test "a second run replaces its own files" with scenarios {
  with_tool(() => {
    expect run_command("in.json out").exit_code == 0
    write_file("in.json", `{"pens": [{"name": "red"}, {"name": "blue"}], "shapes": []}`)
    expect run_command("in.json out").exit_code == 0
    expect output("pen-red.txt") == ""
    expect not output(each("pen-red.svg", "preview.svg")).contains("polyline")
  })
}

test "a dropped pen that's listed again has its files emptied" with scenarios {
  with_tool(() => {
    _ = plot_into("out", squares(["blue"], 10))
    renamed = squares(["red", "navy"], 10)
    write_file("in.json", renamed.replace(`"pens": [`, `"pens": [{"name": "blue"}, `))
    expect run_command("in.json out")
      == CommandResult { stdout: "blue: 0 lifts\nred: 1 lift\nnavy: 1 lift\n2 pen lifts in all\n" }
    expect output("pen-blue.txt") == ""
  })
}

test "the drawing is never overwritten" with scenarios {
  with_tool(() => {
    name = each("pen-blue.txt", "pen-blue.svg", "preview.svg")
    write_file(name, sample)
    expect run_command("{name} .") == CommandResult {
      exit_code: 2,
      stderr: "hatch: {name} would replace the drawing, so choose another folder\n",
    }

    expect read_file(name) == sample and read_file("pen-red.txt") is none
  })
}

test "a run that would leave a renamed pen's files is refused, and leaves them alone"
    with scenarios {
  with_tool(() => {
    expect run_command("in.json out").exit_code == 0
    (blue_path, blue_svg) = (output("pen-blue.txt"), output("pen-blue.svg"))
    write_file("in.json", sample.replace("blue", "navy"))
    expect run_command("in.json out") == CommandResult {
      exit_code: 2,
      stderr: """
        hatch: these files are for pens that the drawing doesn't list, so remove them or choose another folder: pen-blue.svg, pen-blue.txt

        """,
    }

    expect output("pen-blue.txt") == blue_path and output("pen-blue.svg") == blue_svg
    expect read_file("out/pen-navy.txt") is none
  })
}

test "a run leaves just its own plot, or else changes nothing and names what's in the way" (
  seed: u64,
) with scenarios {
  var rng = random.new(seed)
  names: List<Text> = ["a", "a-1", "pen-a", "_", "svg"]
  with_tool(() => {
    for size in 1..=3 {
      before = files_in("out")
      wanted = plot_into("fresh-{size}", squares(names.filter(_ => rng.below(4) > 0), size))
      in_the_way = before.keys().filter(name => not wanted.has(name)).sorted()
      outcome = run_command("in.json out")
      if in_the_way.is_empty() {
        expect outcome.exit_code == 0 and files_in("out") == wanted
      } else {
        expect outcome.exit_code == 2 and outcome.stdout == "" and files_in("out") == before
        expect outcome.stderr.ends_with(": {in_the_way.join(", ")}\n")
      }
    }
  })
}

test "the drawing and other files aren't leftovers, and are left alone" with scenarios {
  mine = [
    "pen-study.txt", "pen-navy.svg.bak", "pen-navy copy.svg", "old/pen-navy.svg", "notes.txt",
    "pen-.svg", "pen-Navy.svg", "pen-navy.old.svg", "pen-navy.png", "pen-navy", "open-navy.svg",
  ]
  with_tool(() => {
    for name in mine { write_file("out/{name}", sample) }
    expect run_command("{each("out", "./out/old/..")}/pen-study.txt out")
      == CommandResult { stdout: sample_report }
    for name in mine { expect output(name) == sample }
  })
}

test "a symbolic link with a pen file's name is a leftover, wherever it leads" with scenarios {
  with_tool(() => {
    write_file("out/notes.txt", "mine")
    write_file("elsewhere.svg", "mine")
    target: Path = each("notes.txt", "missing", "pen-navy.svg", "../elsewhere.svg")
    prepare(() => file_details.make_symlink(target, "out/pen-navy.svg"))
    outcome = run_command("in.json out")
    expect outcome.exit_code == 2 and outcome.stderr.ends_with(": pen-navy.svg\n")
  })
}

test "a mistake in the drawing is reported before a leftover" with scenarios {
  with_tool(() => {
    before = plot_into("out", squares(["navy"], 2))
    write_file("in.json", sample.replace("[1, 0]", "[0, 0]"))
    outcome = run_command("in.json out")
    expect outcome.exit_code == 1 and outcome.stdout == "" and files_in("out") == before
  })
}

test "an output that isn't a writable file exits with 3, and the old plot stays" with scenarios {
  with_tool(() => {
    _ = plot_into("out", squares(["red", "navy"], 2))
    write_file("out/notes.txt", "mine")
    obstacle = each("read-only", "link", "folder")
    prepare(() => {
      if obstacle != "read-only" { io.remove("out/pen-navy.txt") }
      match obstacle {
        "link" => file_details.make_symlink("notes.txt", "out/pen-navy.txt")
        "folder" => io.make_folders("out/pen-navy.txt")
        else => file_details.chmod("out/pen-navy.txt", 0o444)
      }
    })

    before = files_in("out")
    write_file("in.json", squares(["red", "navy"], 3))
    outcome = run_command("in.json out")
    expect outcome.exit_code == 3 and outcome.stderr.contains("pen-navy.txt")
    expect files_in("out") == before
  })
}

test "a full disk exits with 3, and prints no count" with scenarios {
  with_tool(() => {
    scenarios.set_disk_fault(:full)
    outcome = run_command("in.json out")
    expect outcome.exit_code == 3 and outcome.stdout == ""
    expect outcome.stderr.starts_with("hatch: the output is incomplete: ")
  })
}

test "if there's room for the first pen's files but not the next, the old plot stays"
    with scenarios {
  with_tool(() => {
    before = plot_into("out", squares(["red", "navy"], 2))
    wanted = plot_into("fresh", squares(["red", "navy"], 100))
    room =
      wanted.filter_map((name, text) => if name.contains("red") { text.size } else { none }).sum()
    scenarios.main_host().edit_disk(disk => disk.free_bytes = room)
    outcome = run_command("in.json out")
    expect outcome.exit_code == 3 and outcome.stdout == "" and outcome.stderr.contains("pen-navy")
    expect files_in("out") == before
  })
}

type Room = Int where 0 <= it <= 5000

test "with any amount of room, the folder has all of the old plot or all of the new" (room: Room)
    with scenarios {
  with_tool(() => {
    earlier = plot_into("out", squares(["red", "navy"], 2))
    wanted = plot_into("fresh", squares(["gold", "red", "navy"], 20))
    scenarios.main_host().edit_disk(disk => disk.free_bytes = room)
    has_room = room >= wanted.values().sum(text => text.size)
    expect run_command("in.json out").exit_code == if has_room { 0 } else { 3 }
    expect files_in("out") == if has_room { wanted } else { earlier }
  })
}

fn without_hidden(take files: Files) -> Files {
  files.retain((name, _) => not name.starts_with("."))
  files
}

// The files are whole and all from this plot, and none is missing if the preview is there.
fn are_from(files: Files, plot: Files) -> Bool {
  if files.has("preview.svg") { return files == plot }
  files.all((name, text) => plot.get(name) == text)
}

test "however a run ends, the folder has one plot, and the next run works" with scenarios {
  set_time_limit(120s)
  with_tool(() => {
    for folder in ["out", "fresh"] { write_file("{folder}/notes.txt", "mine") }
    earlier = plot_into("out", squares(["red", "navy"], 2))
    wanted = plot_into("fresh", squares(["gold", "red", "navy"], 3))

    // The earlier run may have been cut short too.
    if each(false, true) { scenarios.remove_file("out/preview.svg") }

    outcome = simulate(() => run_command("in.json out"))
    left = without_hidden(files_in("out"))
    expect are_from(left, earlier) or are_from(left, wanted)
    expect output("notes.txt") == "mine"
    if outcome.exit_code == 0 { expect left == wanted }

    expect run_command("in.json out").exit_code == 0
    expect files_in("out") == wanted
  })
}

test "a killed run's drafts are removed, but not the drawing or other hidden files" with scenarios {
  mine = [".pen-study.txt.hatch-draft~", ".notes.hatch-draft~", ".pen-red.txt"]
  with_tool(() => {
    for name in mine { write_file("out/{name}", sample) }
    write_file("out/.pen-dropped.svg.hatch-draft~", "<svg")
    expect run_command("out/{mine[0]} out") == CommandResult { stdout: sample_report }
    expect read_file("out/.pen-dropped.svg.hatch-draft~") is none
    for name in mine { expect output(name) == sample }
  })
}
