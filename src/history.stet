// The steps that have succeeded. They're kept on disk as a log of changes.
import bytes { Bytes }
import server/wal
import ./sources { Fingerprint }
import ./steps { Step }

pub data Entry {
  number: Int,  // Users name a step by this. It counts from 1, and is never reused.
  step: Step,
  sources: List<Fingerprint>,
  has_crashed: Bool = false,  // It crashed the helper when it was replayed.
}

type Change =
  | added(step: Step, sources: List<Fingerprint>)
  | crashed(at: Size)
  | undid(at: Size)
  | crashes_cleared

Change is Bytes { is_saved = true }

type Ledger { entries: List<Entry> = [], last_number: Int = 0 }

// Returns false if the change makes no sense here, as only one from a damaged log could.
fn Ledger.apply(edit self, change: Change) -> Bool {
  match change {
    :added(step, sources) => {
      @last_number += 1
      @entries.push(Entry { number: @last_number, step, sources })
    }
    :crashed(at) => {
      edit entry = @entries.get(at) else return false
      entry.has_crashed = true
    }
    :undid(at) => {
      if at >= @entries.size { return false }
      _ = @entries.remove(at)
    }
    :crashes_cleared => for edit entry in @entries { entry.has_crashed = false }
  }

  true
}

pub type History { log: wal.BlockingLog, ledger: Ledger }

// The log stays locked until the program ends, so a second daemon fails here.
pub fn History.open(folder: Path) -> History {
  var ledger = Ledger {}
  log = wal.open_blocking(folder, "history", record => {
    bytes.try_decode<Change>(record) is some(change) and ledger.apply(change)
  })

  History { log, ledger }
}

pub fn History.entries(self) -> [Entry] { @ledger.entries }

// Returns the step's number, once it's on the disk.
pub fn History.add(edit self, step: Step, sources: [Fingerprint]) -> Int {
  claim if succeeds { wal.BlockingLog.append returned _ }

  @commit(:added(step, copy sources))
  @ledger.last_number
}

// The position of the step that an undo takes back. No later step writes a table, so none of them
// is ever replayed, and it doesn't matter what they read.
pub fn History.undoable(self) -> Size? {
  @ledger.entries.find_last_where(entry => not entry.step.writes.is_empty())
}

pub fn History.undo(edit self, at: Size) {
  require @undoable() == at
  claim if succeeds { wal.BlockingLog.append returned _ }

  @commit(:undid(at))
}

// The mark holds for the rest of this run even if it can't be saved, and then this fails.
pub fn History.mark_crashed(edit self, at: Size) {
  @ledger.entries[at].has_crashed = true
  @commit(:crashed(at))
}

pub fn History.clear_crashes(edit self) { @commit(:crashes_cleared) }

fn History.commit(edit self, change: Change) {
  @log.append(bytes.encode(change))
  if not @ledger.apply(change) { panic("a change was made for another history") }
}
