// Works out what a refresh takes in. It only reads files.
import ./entry { Entry, steps_of }
import ./plan { Blocked, is_needed, plan }
import ./protocol { Refreshed }
import ./sources { FileId, Fingerprint, Snapshot, snapshot, was_found }
import ./steps { Position }

// A file that was named can't be taken in.
pub data BadFile { why: Text }

pub data Intake {
  // All the sources of each step that takes in new contents.
  sources: Map<Position, List<Fingerprint>>,
  files: List<Text>,       // the full path of each file that's taken in, sorted
  unreadable: List<Text>,  // a sentence about each source that can't be read
}

// What the sources hold today, by their paths.
data Readings { snapshots: Map<Text, Snapshot> = Map(), problems: Map<Text, Text> = Map() }

// Whether `path` has been found to lead to the same file as one of the paths in `named`.
spec fn was_named(path: Text, named: [Text]) -> Bool {
  any snapshot(looked_at) returned source {
    looked_at == path
      and any snapshot(name) returned seen { named.has(name) and seen.file == source.file }
  }
}

// Whether each source either stays as it was loaded, or was asked for and has the contents that
// have just been read at its path.
spec fn takes_only(named: [Text], loaded: [Fingerprint], now: [Fingerprint]) -> Bool {
  now.size == loaded.size and every at, each in loaded {
    now[at] == each
      or (now[at].path == each.path
        and was_found(now[at])
        and (named.is_empty() or was_named(each.path, named)))
  }
}

// Takes in the files at the paths in `named`, or every source that can be read if there are none.
pub fn Intake.find(entries: [Entry], named: [Text]) -> Intake {
  // Only a step that some table rests on takes anything in, and only what was asked for.
  claim if succeeds {
    every at, fingerprints in result.sources {
      is_needed(steps_of(entries), Map(), at)
        and 0 <= at < entries.size
        and takes_only(named, entries[at].sources, fingerprints)
    }
  }

  // With nothing blocked, a plan has each step that some table, ready or lost, rests on.
  in_use = plan(entries, Map()).replay
  today = read_sources(in_use.flat_map(at => entries[at].sources))
  chosen = if named.is_empty() { today.snapshots } else { today.of_files(named) }

  var sources = Map<Position, List<Fingerprint>>(), taken = Map<Text, FileId>()
  prove every path, seen in chosen {
    seen.fingerprint.path == path
      and was_found(seen.fingerprint)
      and (named.is_empty() or was_named(path, named))
  }

  for at in in_use {
    for loaded in entries[at].sources {
      if chosen.get(loaded.path) is some(seen) and seen.fingerprint != loaded {
        taken[loaded.path] = seen.file
      }
    }

    fingerprints =
      entries[at].sources.map(each => copy chosen.get(each.path)?.fingerprint else each)
    if fingerprints != entries[at].sources { sources[at] = fingerprints }
  }

  Intake { sources, files: full_paths(taken), unreadable: today.problems.values().sorted() }
}

spec fn Readings.is_fresh(self) -> Bool {
  every path, seen in @snapshots {
    snapshot(path) returned seen and seen.fingerprint.path == path
  }
}

spec fn Readings.leads_to(self, named: [Text], file: FileId) -> Bool {
  (any path in named { @snapshots.get(path)?.file == file })
    or any snapshot(path) returned seen { named.has(path) and seen.file == file }
}

// Reads each path once, so that all the steps which loaded it take in the same contents.
fn read_sources(loaded: [Fingerprint]) -> Readings {
  claim result.is_fresh()

  var today = Readings {}
  for each in loaded {
    if today.snapshots.has(each.path) or today.problems.has(each.path) { continue }
    today.snapshots[each.path] = snapshot(each.path) catch e {
      today.problems[each.path] = "{each.path} can't be read: {e.reason}"
      continue
    }
  }

  today
}

// The sources whose paths lead to the same files as those in `named`.
fn Readings.of_files(self, named: [Text]) -> Map<Text, Snapshot> {
  claim if succeeds {
    every path, seen in result { @snapshots.get(path) == seen and @leads_to(named, seen.file) }
  }

  loaded = Set.of(@snapshots.map((_, seen) => seen.file))
  var files = Set<FileId>()
  for path in named {
    invariant every each in files { @leads_to(named, each) }

    file = @snapshots.get(path)?.file else (snapshot(path).file catch e {
      fail BadFile { why: "{path} can't be read: {e.reason}" }
    })

    if not loaded.has(file) {
      fail BadFile { why: "no table rests on a step that loaded {path}" }
    }

    files.add(file)
  }

  var chosen = @snapshots
  chosen.retain((_, seen) => files.has(seen.file))
  chosen
}

// One path for each file, however many lead to it, in order.
fn full_paths(taken: Map<Text, FileId>) -> List<Text> {
  var paths = Map<FileId, Text>()
  for (path, file) in taken
      .map((path, file) => (sources.resolve(path), file))
      .sorted_by(t => t.0[..]) {
    if not paths.has(file) { paths[file] = path }
  }

  paths.values()
}

// What taking it in means for the tables and the exports.
pub fn Intake.summary(self, entries: [Entry]) -> Refreshed {
  // The tables that rest on some steps are those that would be lost without them.
  blocked: Blocked = Map.of(@sources.keys(), at => (at, "loaded other contents"))
  tables = plan(entries, blocked).lost
  stale =
    entries.filter(entry => entry.step.is_export and entry.step.reads.any(name => tables.has(name)))
  Refreshed {
    sources: @files,
    tables: tables.keys().sorted(),
    stale_exports: stale.map(entry => entry.number),
  }
}
