import file_details
import io
import system { FakeDisk }
import ./steps { Step, StepNumber }

with Fs, Disk, FileInfo, FileControl = FakeDisk.new()

fn load(table: Str, files: List<Text>) -> Step {
  Step { code: "", folder: "/here", writes: [table], sources: files }
}

fn export(tables: List<Text>) -> Step {
  Step { code: "", folder: "/here", reads: tables, is_export: true }
}

// The steps, with what their sources hold now.
fn record(steps: [Step]) -> List<Entry> {
  List.filled_by(steps.size, at => Entry {
    number: StepNumber(at + 1),
    step: steps[at],
    sources: sources.paths_of(steps[at]).map(path => snapshot(path).fingerprint),
  })
}

fn write_both(text: Str) {
  io.save("x", text)
  io.save("y", text)
}

test "only the steps that a table rests on take anything in" {
  write_both("1")
  entries = record([load("a", ["x", "y"]), load("a", ["x"]), load("b", [])])
  write_both("2")
  expect Intake.find(entries, []) == Intake {
    sources: Map.of_pairs([(1, [snapshot("/here/x").fingerprint])]),
    files: ["/here/x"],
    unreadable: [],
  }

  expect Intake.find(entries, ["/here/x", "/here/y"]) fails BadFile {
    why: "no table rests on a step that loaded /here/y",
  }
}

test "a step keeps the old contents of a source that isn't named, or can't be read" {
  write_both("1")
  entries = record([load("a", ["x", "y"])])
  write_both("2")
  expected = [snapshot("/here/x").fingerprint, entries[0].sources[1]]
  expect Intake.find(entries, ["/here/x"]).sources[0] == expected

  io.remove("y")
  intake = Intake.find(entries, [])
  expect intake.sources[0] == expected
  expect intake.unreadable == ["/here/y can't be read: no such file or folder"]
  expect Intake.find(entries, ["/here/x", "/here/y"]) fails BadFile {
    why: "/here/y can't be read: no such file or folder",
  }
}

test "a step that loaded today's contents takes nothing in" {
  write_both("1")
  early = record([load("a", ["x"])])
  expect Intake.find(early, ["/here/x"]) == Intake { sources: Map(), files: [], unreadable: [] }

  write_both("2")
  expect Intake.find(early + record([load("b", ["x"])]), ["/here/x"]).sources.keys() == [0]
}

test "a file is every source that leads to it, and is listed once" {
  write_both("1")
  io.make_folders("sub")
  file_details.make_symlink("x", "link")
  file_details.make_hard_link("x", "z")
  spellings: List<Text> = ["z", "link", "./x", "sub/../x", "/here//x"]
  entries = record(spellings.map(path => load(path, [path])) + [load("other", ["y"])])
  io.append_lines("x", "2\n")
  io.append_lines("y", "2\n")

  intake = Intake.find(entries, [each("/here/x", "/here/z", "/here/sub/../link")])
  expect intake.sources.keys() == [0, 1, 2, 3, 4] and intake.files == ["/here/x"]
}

test "the summary has the tables that rest on new contents, and the exports of their names" {
  write_both("1")
  entries = record([
    load("b", []),
    export(["b"]),
    load("b", ["y", "x"]),
    Step { ..load("a", []), reads: ["b"] },
    load("c", []),
    export(["c"]),
    export(["c", "a", "b"]),
    Step { ..export(["a"]), is_export: false },
  ])

  write_both("2")
  expect Intake.find(entries, []).summary(entries)
    == Refreshed { sources: ["/here/x", "/here/y"], tables: ["a", "b"], stale_exports: [2, 7] }
}
