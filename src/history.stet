// The steps that have succeeded. They're kept on disk as a log of changes.
import bytes { Bytes }
import error
import file_details
import unix
import server/wal
import ./entry { Entry, steps_of }
import ./plan { maker, removal_keeps_makers }
import ./sources { Fingerprint }
import ./steps { Position, Step, StepNumber }

// Whether `later` has the same steps as `earlier`, and still marks each one that had crashed.
pub spec fn keeps_steps(earlier: [Entry], later: [Entry]) -> Bool {
  later.size == earlier.size and every at, entry in earlier {
    later[at] == Entry { ..entry, has_crashed: entry.has_crashed or later[at].has_crashed }
  }
}

// What `entries` are once the step at `at` is marked as crashed.
pub spec fn with_mark(entries: [Entry], at: Position) -> [Entry] {
  if not (0 <= at < entries.size) { return entries }
  entries.with_item_at(at, Entry { ..entries[at], has_crashed: true })
}

// What a refresh changes in the steps.
pub data Revision {
  sources: Map<Position, List<Fingerprint>>,  // all those of each step that takes in new contents
  cleared: Set<Position> = Set(),             // the steps that no longer count as having crashed
}

// Whether `later` differs from `earlier` by just what the revision says.
pub spec fn is_revised(earlier: [Entry], revision: Revision, later: [Entry]) -> Bool {
  later.size == earlier.size and every at, entry in earlier {
    later[at].number == entry.number
      and later[at].step == entry.step
      and later[at].sources == (revision.sources.get(at) else entry.sources)
      and later[at].has_crashed == (entry.has_crashed and not revision.cleared.has(at))
      and later[at].stranded_by == entry.stranded_by
  }
}

// What `entries` are once the refresh is recorded.
pub fn revised(entries: [Entry], revision: Revision) -> List<Entry> {
  claim is_revised(entries, revision, result)

  List.filled_by(entries.size, at => Entry {
    ..entries[at],
    sources: copy revision.sources.get(at) else entries[at].sources,
    has_crashed: entries[at].has_crashed and not revision.cleared.has(at),
  })
}

// Whether the step at `reader` reads a table as the step at `writer` left it.
spec fn reads_from(steps: [Step], reader: Position, writer: Position) -> Bool {
  0 <= reader < steps.size
    and any table in steps[reader].reads { maker(steps, reader, table) == writer }
}

// What `entries` are once the step at `at` is undone.
pub spec fn after_undo(entries: [Entry], at: Position) -> [Entry] {
  if not (0 <= at < entries.size) { return entries }
  steps = steps_of(entries)
  range_list(0, entries.size)
    .map(reader => Entry {
      ..entries[reader],
      stranded_by: entries[reader].stranded_by
        else if reads_from(steps, reader, at) { entries[at].number } else { none },
    })
    .without(at)
}

// The number of the step whose version of `table` is there just before position `before`.
spec fn version(entries: [Entry], before: Position, table: Text) -> StepNumber? {
  at = maker(steps_of(entries), before, table)
  if at < 0 { none } else { entries[at].number }
}

// What an undo must never do is change a table behind the user's back.
pub proof fn undo_changes_nothing_else(entries: [Entry], at: Position, table: Text) {
  require 0 <= at < entries.size

  spec after = after_undo(entries, at)
  spec was_last = maker(steps_of(entries), entries.size, table) == at

  // A table goes back to what it was before the step if that wrote it last, and otherwise stays.
  claim version(after, after.size, table)
    == version(entries, if was_last { at } else { entries.size }, table)

  // A step that can still be replayed finds the version of each input that it found before.
  claim every now, entry in after {
    if entry.stranded_by is none and entry.step.reads.has(table) {
      version(after, now, table) == version(entries, if now < at { now } else { now + 1 }, table)
    }
  }

  spec steps = steps_of(entries)
  spec fewer = steps_of(after)
  prove after.size == entries.size - 1 and every now, entry in after {
    was = if now < at { now } else { now + 1 }
    entry.number == entries[was].number
      and identical(fewer[now], steps[was])
      and (entry.stranded_by is not none or not reads_from(steps, was, at))
  }

  removal_keeps_makers(steps, at, fewer, after.size, table)
  prove every now in 0..after.size {
    if after[now].stranded_by is none and after[now].step.reads.has(table) {
      version(after, now, table) == version(entries, if now < at { now } else { now + 1 }, table)
    }
  } by {
    removal_keeps_makers(steps, at, fewer, now, table)
  }
}

// Removes the step at `at`, and strands the steps that read what it wrote.
pub fn take_back(edit entries: List<Entry>, at: Size) {
  claim identical(entries, after_undo(old entries, at))

  var standing = Set.of(entries[at].step.writes)  // those that haven't been overwritten yet
  number = entries[at].number
  spec steps = steps_of(entries)
  for later in at + 1..entries.size {
    invariant every table: Text { standing.has(table) == (maker(steps, later, table) == at) }
    invariant entries.size == steps.size and every reader, was in old entries {
      is_reader = reader < later and reads_from(steps, reader, at)
      identical(entries[reader], Entry {
        ..was,
        stranded_by: was.stranded_by else if is_reader { number } else { none },
      })
    }

    edit entry = entries[later]
    if entry.stranded_by is none and entry.step.reads.any(table => standing.has(table)) {
      entry.stranded_by = number
    }

    spec before = standing
    for done, table in entry.step.writes {
      invariant every each: Text {
        standing.has(each) == (before.has(each) and not steps[later].writes[..done].has(each))
      }

      standing.swap_remove(table)
    }
  }

  _ = entries.remove(at)
}

type Change =
  | added(step: Step, sources: List<Fingerprint>)
  | crashed(at: Size)
  | undid(at: Size)
  | crashes_cleared
  | refreshed(Revision)  // It's one record, so that a power cut leaves all of it or none.

Change is Bytes { is_saved = true }

// An Entry, as a log of changes describes it.
spec data Saved {
  number: Int,
  step: Step,
  sources: List<Fingerprint>,
  has_crashed: Bool = false,
  stranded_by: Int? = none,
}

// The steps that a log of `changes` holds, or none if it has a change that makes no sense.
spec fn read_back(changes: [Change]) -> List<Saved>? {
  change = changes.last() else return []
  saved = try read_back(changes[..changes.size - 1])
  match change {
    :added(step, sources) => saved + [Saved { number: steps_added(changes), step, sources }]
    :crashed(at) => if at < saved.size {
      saved.with_item_at(at, Saved { ..saved[at], has_crashed: true })
    } else {
      none
    }
    :undid(at) => if at < saved.size {
      steps = saved.map(each => each.step)
      range_list(0, saved.size)
        .map(reader => Saved {
          ..saved[reader],
          stranded_by: saved[reader].stranded_by
            else if reads_from(steps, reader, at) { saved[at].number } else { none },
        })
        .without(at)
    } else {
      none
    }
    :crashes_cleared => saved.map(each => Saved { ..each, has_crashed: false })
    :refreshed(revision) => range_list(0, saved.size).map(at => Saved {
      ..saved[at],
      sources: revision.sources.get(at) else saved[at].sources,
      has_crashed: saved[at].has_crashed and not revision.cleared.has(at),
    })
  }
}

spec fn steps_added(changes: [Change]) -> Int { changes.count(change => change is :added(_, _)) }

// Whether `entries` are the steps in a log of `changes`. The marks that it lacks are just those
// of the steps in `unsaved`, since a crash is remembered even if the disk refuses it.
spec fn agrees_with(entries: [Entry], changes: [Change], unsaved: Set<StepNumber>) -> Bool {
  read_back(changes) is some(saved) and saved.size == entries.size and every at in 0..entries.size {
    Int(entries[at].number) == saved[at].number
      and entries[at].step == saved[at].step
      and entries[at].sources == saved[at].sources
      and entries[at].has_crashed == (saved[at].has_crashed or unsaved.has(entries[at].number))
      and entries[at].stranded_by.map(number => Int(number)) == saved[at].stranded_by
  }
}

// Whether a log of `changes` has every mark that `entries` have, so that a restart forgets no
// crash.
spec fn has_every_mark(changes: [Change], entries: [Entry]) -> Bool {
  read_back(changes) is some(saved)
    and saved.size == entries.size
    and every at in 0..entries.size { saved[at].has_crashed or not entries[at].has_crashed }
}

proof fn no_mark_is_waiting(entries: [Entry], changes: [Change], unsaved: Set<StepNumber>) {
  require agrees_with(entries, changes, unsaved)
  require every entry in entries { not unsaved.has(entry.number) }
  claim has_every_mark(changes, entries)
}

type Ledger {
  entries: List<Entry> = [],
  last_number: Int = 0,
  unsaved_crashes: Set<StepNumber> = Set(),           // the steps whose marks aren't in the log yet
  changes: ProofOnly<List<Change>> = proof_only([]),  // those that made it, in order
}
  claim agrees_with(@entries, @changes, @unsaved_crashes) and @last_number == steps_added(@changes)

  // No number is used twice.
  claim every i in 0..@entries.size, j in 0..i { @entries[j].number < @entries[i].number }
  claim every entry in @entries { Int(entry.number) <= @last_number }
  claim every number in @unsaved_crashes { Int(number) <= @last_number }

// Returns false if the change makes no sense here, as only one from a damaged log could.
fn Ledger.apply(edit self, change: Change) -> Bool {
  claim result == (read_back(old @changes + [change]) is not none)
  claim identical(@changes, if result { old @changes + [change] } else { old @changes })
  claim if change is :added(step, sources) {
    identical(@entries, old @entries + [Entry { number: StepNumber(@last_number), step, sources }])
  }

  claim if result and change is :undid(at) { identical(@entries, after_undo(old @entries, at)) }
  claim if result and change is :crashed(at) { identical(@entries, with_mark(old @entries, at)) }
  claim if change is :crashes_cleared {
    identical(@entries, (old @entries).map(entry => Entry { ..entry, has_crashed: false }))
  }

  claim if change is :refreshed(revision) { is_revised(old @entries, revision, @entries) }

  match change {
    :added(step, sources) => {
      @last_number += 1
      @entries.push(Entry { number: StepNumber(@last_number), step, sources })
    }
    :crashed(at) => {
      edit entry = @entries.get(at) else return false
      entry.has_crashed = true
      @unsaved_crashes.swap_remove(entry.number)
    }
    :undid(at) => {
      if at >= @entries.size { return false }
      take_back(edit @entries, at)
    }
    :crashes_cleared => {
      for edit entry in @entries { entry.has_crashed = false }
      @unsaved_crashes.clear()
    }
    :refreshed(revision) => {
      @entries = revised(@entries, revision)
      marked = Set.of(@entries.filter(entry => entry.has_crashed).map(entry => entry.number))
      prove every entry in @entries { marked.has(entry.number) == entry.has_crashed }
      @unsaved_crashes.retain(number => marked.has(number))
    }
  }

  @changes = proof_only(@changes + [change])
  true
}

// Applies a record that was read from the log.
fn Ledger.load(edit self, record: [u8]) -> Bool {
  claim if bytes.try_decode<Change>(record) is some(change) {
    result == (read_back(old @changes + [change]) is not none)
      and (not result or identical(@changes, old @changes + [change]))
  } else {
    not result
  }

  bytes.try_decode<Change>(record) is some(change) and @apply(change)
}

pub type History { log: wal.BlockingLog, ledger: Ledger }
  // The ledger gets each change that's saved, and no other, so reopening the log rebuilds it.
  claim every method {
    known = (old @ledger.changes).size
    refused = if wal.BlockingLog.append failed _ { 1 } else { 0 }
    @ledger.changes.size == known + wal.BlockingLog.append.calls.size - refused
      and @ledger.changes[..known] == old @ledger.changes
      and every at in known..@ledger.changes.size { was_saved(@ledger.changes[at]) }
  }

// The log stays locked until the program ends, so a second daemon fails here.
pub fn History.open(folder: Path) -> History {
  // It starts from nothing, and passes over no record.
  claim if succeeds { result.ledger.changes.size == Ledger.load.calls.size }

  // Its steps will run as this user. The files may date from when the folder was open to others.
  check_only_ours(folder)
  check_only_ours("{folder}/history.0")
  check_only_ours("{folder}/history.1")

  var ledger = Ledger {}
  log = wal.open_blocking(folder, "history", record => {
    claim Ledger.load(_, record) returned result

    ledger.load(record)
  })

  History { log, ledger }
}

const writable_by_others = 0o022

// Fails if anyone but this user and root can change what's at `path`.
fn check_only_ours(path: Path) {
  found = file_details.metadata(path, follow: true) else return
  is_ours = found.user == Process.user() or found.user == 0
  if not is_ours or (found.mode & writable_by_others) != 0 {
    fail error.other("another user can write to {path.display()}, so it needs chown or chmod go-w")
  }
}

pub fn History.entries(self) -> [Entry] { @ledger.entries }

pub fn History.crashed_steps(self) -> Set<Position> {
  var found = Set<Position>()
  for at, entry in @ledger.entries {
    if entry.has_crashed { found.add(at) }
  }

  found
}

// Returns the step's number, once it's on the disk.
pub fn History.add(edit self, step: Step, sources: [Fingerprint]) -> StepNumber {
  claim if succeeds { was_saved(:added(step, sources)) }
  claim if succeeds {
    @entries() == old @entries() + [Entry { number: result, step, sources }]
  }

  claim if fails { @entries() == old @entries() }

  @save_crashes()
  @commit(:added(step, copy sources))
  StepNumber(@ledger.last_number)
}

// The position of the step with this number, or with no number, of the latest that wrote a table.
pub fn History.to_undo(self, number: StepNumber?) -> Size? {
  claim if result is some(at) { at < @entries().size }
  claim if number is some(wanted) {
    every at, entry in @entries() { (entry.number == wanted) == (result == at) }
  }

  claim if number is none and result is some(at) { not @entries()[at].step.writes.is_empty() }
  claim if number is none {
    every later in (result else -1) + 1..@entries().size {
      @entries()[later].step.writes.is_empty()
    }
  }

  if number is some(wanted) {
    return @ledger.entries.find_where(entry => entry.number == wanted)
  }

  @ledger.entries.find_last_where(entry => not entry.step.writes.is_empty())
}

pub fn History.undo(edit self, at: Size) {
  require at < @entries().size
  claim if succeeds { was_saved(:undid(at)) }
  claim if succeeds { @entries() == after_undo(old @entries(), at) }
  claim if fails { @entries() == old @entries() }

  @save_crashes()

  // Saving the marks moves no step, so `at` is still the one to take back.
  spec before = @ledger.entries
  prove identical(before, old @entries())
  @commit(:undid(at))
  prove identical(@ledger.entries, after_undo(before, at))
}

// If the mark can't be saved this fails, but the mark holds, and waits for `save_crashes`.
pub fn History.mark_crashed(edit self, at: Size) {
  claim if succeeds { was_saved(:crashed(at)) and @has_saved_crashes() }
  claim @entries() == with_mark(old @entries(), at)

  @ledger.entries[at].has_crashed = true
  @ledger.unsaved_crashes.add(@ledger.entries[at].number)
  @save_crashes()
}

// Whether the log has every mark, so that a restart forgets no crash.
pub spec fn History.has_saved_crashes(self) -> Bool {
  has_every_mark(@ledger.changes, @ledger.entries)
}

// Saves the marks that the disk hasn't taken yet.
pub fn History.save_crashes(edit self) {
  claim fails == wal.BlockingLog.append failed _
  claim if succeeds { @has_saved_crashes() }
  claim if succeeds {
    every at, entry in @entries() {
      not (old @ledger.unsaved_crashes).has(entry.number) or was_saved(:crashed(at))
    }
  }

  claim identical(@entries(), old @entries())

  // Otherwise each step would visit all the others.
  if @ledger.unsaved_crashes.is_empty() {
    proof no_mark_is_waiting(@ledger.entries, @ledger.changes, @ledger.unsaved_crashes)
    return
  }

  for at in 0..@ledger.entries.size {
    invariant identical(@entries(), old @entries())
    invariant every step, entry in @entries() {
      if step < at {
        not @ledger.unsaved_crashes.has(entry.number)
          and (not (old @ledger.unsaved_crashes).has(entry.number) or was_saved(:crashed(step)))
      } else {
        @ledger.unsaved_crashes.has(entry.number) == (old @ledger.unsaved_crashes).has(entry.number)
      }
    }

    if @ledger.unsaved_crashes.has(@ledger.entries[at].number) { @commit(:crashed(at)) }
  }

  proof no_mark_is_waiting(@ledger.entries, @ledger.changes, @ledger.unsaved_crashes)
}

pub fn History.clear_crashes(edit self) {
  claim if succeeds { was_saved(:crashes_cleared) }
  claim if succeeds {
    @entries() == (old @entries()).map(entry => Entry { ..entry, has_crashed: false })
  }

  claim if fails { @entries() == old @entries() }

  @commit(:crashes_cleared)
}

pub fn History.revise(edit self, revision: Revision) {
  claim if succeeds { was_saved(:refreshed(revision)) }
  claim if succeeds { is_revised(old @entries(), revision, @entries()) }
  claim if fails { @entries() == old @entries() }

  @save_crashes()
  @commit(:refreshed(revision))
}

// Whether a record that reads back as `change` has reached the disk.
spec fn was_saved(change: Change) -> Bool {
  any wal.BlockingLog.append(_, record) returned _ { bytes.spells(record, change) }
}

fn History.commit(edit self, change: Change) {
  // A record that made no sense would keep the history from ever opening again.
  proved require read_back(@ledger.changes + [change]) is not none

  // The disk takes no step, undo or refresh until it has every crash that came before.
  proved require change is :crashed(_) | :crashes_cleared or @has_saved_crashes()

  claim succeeds == was_saved(change)
  claim wal.BlockingLog.append.calls.size == 1
  claim if fails { identical(@ledger, old @ledger) }
  claim identical(
    @ledger.changes,
    if succeeds { old @ledger.changes + [change] } else { old @ledger.changes },
  )
  claim if succeeds and change is :added(step, sources) {
    identical(
      @entries(),
      old @entries() + [Entry { number: StepNumber(@ledger.last_number), step, sources }],
    )
  }

  claim if succeeds and change is :undid(at) {
    identical(@entries(), after_undo(old @entries(), at))
  }

  claim if succeeds and change is :crashed(at) {
    identical(@entries(), with_mark(old @entries(), at))
  }

  claim if succeeds and change is :refreshed(revision) {
    is_revised(old @entries(), revision, @entries())
  }

  repair(edit @log)
  @log.append(bytes.encode(change))
  if not @ledger.apply(change) { panic("a change was made for another history") }
}

const max_skipped_repairs = 32  // The log skips up to this many after one has failed.

// A log that was opened on a full disk takes no record until it's repaired. If that fails, so does
// the append, which says why.
fn repair(edit log: wal.BlockingLog) {
  for _ in 0..=max_skipped_repairs {
    if log.repair() { return }
  }
}
