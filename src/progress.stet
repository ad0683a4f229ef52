// What the session is doing, for clients that can't wait their turn behind a step that takes
// minutes.
import tasks
import ./protocol { Activity, Status, Table }

pub shared port Progress = Board { status, set_activity, set_idle }

pub type Board { shown: Status }

pub fn Board.new() -> Board { Board { shown: Status { activity: :busy, tables: [] } } }

pub fn Board.status(self) -> Status { @shown }

pub fn Board.set_activity(edit self, activity: Activity) { @shown.activity = activity }

pub fn Board.set_idle(edit self, take tables: List<Table>) {
  @shown = Status { activity: :idle, tables }
}

const interrupts = tasks.Notify.new()

// Waits for the helper in a way that `interrupt` can cancel.
pub fn await_helper<R, E>(activity: Activity, wait: fn() -> R fails E) -> R fails E {
  Progress.set_activity(activity)
  result = tasks.cancel_on_wake(interrupts, wait) catch e {
    Progress.set_activity(:busy)
    fail e
  }

  Progress.set_activity(:busy)
  result
}

// Returns false if nothing is waiting for the helper.
pub fn interrupt() -> Bool {
  if Progress.status().activity is :idle | :busy { return false }
  interrupts.wake_all()
  true
}
