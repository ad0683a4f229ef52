// Tells whether a step's folder is still there, and the files that it loads are what they were.
import bytes { Bytes }
import file_details
import io
import sha256 { Sha256 }
import system { FileTime }
import tasks
import ./steps { Reason, Step }

// What a source held when a step loaded it. Only the contents count, since a tool may put a file's
// time back, or replace the file with an equal one.
pub data Fingerprint { path: Text, sha256: [u8; 32] }

pub Fingerprint is Bytes

// Paths lead to the same file just if they give the same FileId.
pub data FileId { device: Int, inode: Int }

// One look at a source. If the file or its change time differs in a later one, the file may have
// held something else in between, even if the contents are the same again.
pub data Snapshot { fingerprint: Fingerprint, file: FileId, changed: FileTime }

// The absolute paths of the sources that a replay of `step` would read. Links are left as they are,
// so that one which is pointed elsewhere counts as a change.
pub fn paths_of(step: Step) -> List<Text> {
  claim result.size == if step.writes.is_empty() { 0 } else { step.sources.size }
  claim every at, path in result { path.ends_with(step.sources[at]) }

  if step.writes.is_empty() { return [] }  // Such a step is never replayed.
  step.sources.map(name => if name.starts_with("/") {
    name
  } else {
    "{step.folder.trim_suffix("/")}/{name}"
  })
}

// Reads the whole file, and lets other tasks run meanwhile.
pub fn snapshot(path: Str) -> Snapshot {
  claim if succeeds { result.fingerprint.path == path }

  file = file_details.open_regular_file(system.any_path(path))
  details = file_details.metadata_of(file)
  var hash = Sha256.new()
  file.read_with(chunk => {
    hash.add(chunk)
    if not tasks.yield_now() { fail file.error(:canceled) }
  })

  fingerprint = Fingerprint { path, sha256: hash.digest() }
  id = FileId { device: details.device, inode: details.inode }
  Snapshot { fingerprint, file: id, changed: details.changed }
}

// The path without links or dots, to show to a person. One that can't be resolved is shown as it
// is.
pub fn resolve(path: Str) -> Text {
  io.real_path(system.any_path(path)) catch _ { path }
}

// Whether the file has been read, and had these contents.
pub spec fn was_found(wanted: Fingerprint) -> Bool {
  any snapshot(_) returned seen { seen.fingerprint == wanted }
}

// Whether the file has been read and had other contents, or couldn't be read.
pub spec fn was_missed(wanted: Fingerprint) -> Bool {
  snapshot(wanted.path) failed _
    or any snapshot(path) returned seen { path == wanted.path and seen.fingerprint != wanted }
}

// Returns the path of a file that has been disturbed since its snapshot, or can't be read any more.
pub fn first_disturbed(snapshots: [Snapshot]) -> Text? {
  claim if result is some(path) {
    snapshot(path) failed _ or any before in snapshots {
      any snapshot(looked_at) returned after {
        looked_at == before.fingerprint.path and after != before
      }
    }
  } else {
    every before in snapshots { snapshot(_) returned before }
  }

  for before in snapshots {
    path = before.fingerprint.path
    after = snapshot(path) catch _ { return path }
    if after != before { return path }
  }

  none
}

// Says why a step that ran in `folder` can't be replayed there, or returns none if it can.
pub fn reason_from_folder(folder: Str) -> Reason? {
  claim io.stat called
  claim (result is none) == any io.stat(_) returned some(found) { found.kind is :folder }

  found = io.stat(system.any_path(folder)) catch e {
    return "ran in {folder}, which can't be reached: {e.reason}"
  }

  match found?.kind {
    some(:folder) => none
    some(_) => "ran in {folder}, which is no longer a folder"
    none => "ran in {folder}, which is missing"
  }
}

// Whether the step's folder has been looked for, and was there.
pub spec fn had_folder(step: Step) -> Bool { reason_from_folder(step.folder) returned none }

// Whether it has been looked for, and wasn't.
pub spec fn lacked_folder(step: Step) -> Bool { reason_from_folder(step.folder) returned some(_) }

// The snapshots for one plan or one replayed step. A file that's named many times is read once.
pub type Survey { pub readonly snapshots: Map<Text, Snapshot> = Map() }

pub spec fn Survey.confirms(self, fingerprints: [Fingerprint]) -> Bool {
  every wanted in fingerprints { @snapshots.get(wanted.path)?.fingerprint == wanted }
}

// Whether each of its snapshots was taken by the call that a claim is about.
pub spec fn Survey.is_fresh(self) -> Bool {
  every path, seen in @snapshots { snapshot(path) returned seen }
}

pub fn Survey.new() -> Survey { Survey {} }

// Says why a step that loaded `fingerprints` can't be replayed, or returns none if it can.
pub fn Survey.reason_from_sources(edit self, fingerprints: [Fingerprint]) -> Reason? {
  claim (result is none) == @confirms(fingerprints)
  claim if result is not none {
    any wanted in fingerprints {
      snapshot(wanted.path) failed _
        or (@snapshots.get(wanted.path) is some(seen) and seen.fingerprint != wanted)
    }
  }

  claim every path, seen in old @snapshots { @snapshots.get(path) == seen }
  claim every path, seen in @snapshots {
    (old @snapshots).has(path) or snapshot(path) returned seen
  }

  for wanted in fingerprints {
    if not @snapshots.has(wanted.path) {
      @snapshots[wanted.path] = snapshot(wanted.path) catch e {
        return "loaded {wanted.path}, which can't be read: {e.reason}"
      }
    }

    if @snapshots[wanted.path].fingerprint != wanted {
      return "loaded {wanted.path}, which has changed"
    }
  }

  none
}

// Call this after replaying a step whose sources were right, since a load can take minutes.
pub fn Survey.late_reason_from_sources(self, fingerprints: [Fingerprint]) -> Reason? {
  proved require @confirms(fingerprints)
  claim (result is none) == first_disturbed returned none
  claim if result is none {
    every wanted in fingerprints { was_found(wanted) }
  }

  path = try first_disturbed(fingerprints.map(each => @snapshots[each.path]))
  "loaded {path}, which changed during the replay"
}
