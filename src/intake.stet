// Works out what a refresh takes in. It only reads files.
import ./history { Entry }
import ./plan { plan }
import ./protocol { Refreshed }
import ./sources { FileId, Fingerprint, Snapshot, snapshot }

// A file that was named can't be taken in.
pub data BadFile { why: Text }

pub data Intake {
  // All the sources of each step that takes in new contents, by the step's position.
  sources: Map<Int, List<Fingerprint>>,
  files: List<Text>,       // the full path of each file that's taken in, sorted
  unreadable: List<Text>,  // a sentence about each source that can't be read
}

// What the sources hold today, by their paths.
data Readings { snapshots: Map<Text, Snapshot> = Map(), problems: Map<Text, Text> = Map() }

// Takes in the files at the paths in `named`, or every source that can be read if there are none.
pub fn Intake.find(entries: [Entry], named: [Text]) -> Intake {
  // With nothing held back, a plan has each step that some table, ready or lost, rests on.
  in_use = plan(entries.map(entry => entry.step), Set()).replay
  today = read_sources(in_use.flat_map(at => entries[at].sources))
  chosen = if named.is_empty() { today.snapshots } else { today.of_files(named) }

  var sources = Map<Int, List<Fingerprint>>(), taken = Map<Text, FileId>()
  for at in in_use {
    for loaded in entries[at].sources {
      if chosen.get(loaded.path) is some(seen) and seen.fingerprint != loaded {
        taken[loaded.path] = seen.file
      }
    }

    fingerprints =
      entries[at].sources.map(each => copy chosen.get(each.path)?.fingerprint else each)
    if fingerprints != entries[at].sources { sources[at] = fingerprints }
  }

  Intake { sources, files: full_paths(taken), unreadable: today.problems.values().sorted() }
}

// Reads each path once, so that all the steps which loaded it take in the same contents.
fn read_sources(loaded: [Fingerprint]) -> Readings {
  var today = Readings {}
  for each in loaded {
    if today.snapshots.has(each.path) or today.problems.has(each.path) { continue }
    today.snapshots[each.path] = snapshot(each.path) catch e {
      today.problems[each.path] = "{each.path} can't be read: {e.reason}"
      continue
    }
  }

  today
}

// The sources whose paths lead to the same files as those in `named`.
fn Readings.of_files(self, named: [Text]) -> Map<Text, Snapshot> {
  loaded = Set.of(@snapshots.map((_, seen) => seen.file))
  var files = Set<FileId>()
  for path in named {
    file = @snapshots.get(path)?.file else (snapshot(path).file catch e {
      fail BadFile { why: "{path} can't be read: {e.reason}" }
    })

    if not loaded.has(file) {
      fail BadFile { why: "no table rests on a step that loaded {path}" }
    }

    files.add(file)
  }

  var chosen = @snapshots
  chosen.retain((_, seen) => files.has(seen.file))
  chosen
}

// One path for each file, however many lead to it, in order.
fn full_paths(taken: Map<Text, FileId>) -> List<Text> {
  var paths = Map<FileId, Text>()
  for (path, file) in taken
      .map((path, file) => (sources.resolve(path), file))
      .sorted_by(t => t.0[..]) {
    if not paths.has(file) { paths[file] = path }
  }

  paths.values()
}

// What taking it in means for the tables and the exports.
pub fn Intake.summary(self, entries: [Entry]) -> Refreshed {
  // The tables that rest on some steps are those that would be lost without them.
  tables = plan(entries.map(entry => entry.step), Set.of(@sources.keys())).lost
  stale =
    entries.filter(entry => entry.step.is_export and entry.step.reads.any(name => tables.has(name)))
  Refreshed {
    sources: @files,
    tables: tables.keys().sorted(),
    stale_exports: stale.map(entry => entry.number),
  }
}
