// What a client and the daemon say to each other. Each request and each reply is one line of JSON.
import json { Json }
import net
import sockets
import unix
import ./steps { AskedNumber, FullPath, Step, StepNumber }

pub type Request =
  | run(Step)
  | undo(UndoRequest)
  | rebuild(RebuildRequest)
  | refresh(RefreshRequest)
  | status
  | history
  | interrupt

// Without `force`, these are refused if they would lose a table that the helper holds.
pub data UndoRequest {
  step: AskedNumber? = none,  // With none, it takes back the latest step that wrote a table.
  force: Bool = false,
}

pub data RebuildRequest { force: Bool = false, retry: Bool = false }

pub data RefreshRequest {
  files: List<FullPath> = [],  // With none, it takes in every changed source that can be read.
  force: Bool = false,
  retry: Bool = false,
  dry_run: Bool = false,
}

pub Request is Json { tag = :member("command") }

pub type Outcome =
  | done
  | refused  // Nothing was run or changed.
  | failed   // The step failed, or the refresh was given up.
  | crashed
  | unrecorded  // It didn't get into the history, so the tables are as they were before it.

pub data Reply {
  outcome: Outcome,
  message: Text = "",        // what happened, for a person
  output: Text = "",         // what the step printed
  step: StepNumber? = none,  // the number that the step was recorded under, or that was undone
  rebuilt: Report? = none,
  refreshed: Refreshed? = none,
  status: Status? = none,
  history: List<Record>? = none,
}

// How a rebuild went.
pub data Report { replayed: List<StepNumber>, lost: List<Loss> }
pub data Loss { table: Text, reason: Text }

pub spec fn Report.calls_lost(self, table: Text) -> Bool {
  any loss in @lost { loss.table == table }
}

pub fn Loss.describe(self) -> Text { "{@table} is lost, because {@reason}" }

// What a refresh took in, or would in a dry run.
pub data Refreshed {
  sources: List<Text>,              // the files, by their full paths, sorted
  tables: List<Text>,               // those that rest on a step that took one in, sorted
  stale_exports: List<StepNumber>,  // the exports that read a table of one of those names, in order
}

pub data Record { number: StepNumber, step: Step }

// While a request is under way, `tables` are as they were before it.
pub data Status { activity: Activity, tables: List<Table> }

pub type Activity =
  | idle
  | busy  // with the daemon's own work, such as reading the sources
  | starting_helper
  | running
  | replaying(step: StepNumber)

pub data Table {
  name: Text,
  step: StepNumber,  // the last one that wrote it
  lost_because: Text? = none,
}

pub Reply is Json

pub fn refusal(message: Str) -> Reply { Reply { outcome: :refused, message } }

pub fn socket_in(folder: Path) -> Path { "{folder}/socket" }

// Whether the process at the other end runs as this one's user.
pub fn is_own_user(connection: net.Conn) -> Bool {
  claim result
    == any Sockets.peer_credentials(asked) returned :known(peer) {
      asked == connection and Process.user returned peer.user
    }

  // It does ask, so that it can't refuse everyone.
  claim Sockets.peer_credentials(connection) returned :unknown or Process.user called

  Sockets.peer_credentials(connection) is :known(peer) and peer.user == Process.user()
}
