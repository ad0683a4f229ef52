// Replays the history into a fresh helper.
import tasks
import ./helper { Helper }
import ./history { Entry, History }
import ./plan { plan }
import ./protocol { Loss, Report }
import ./steps { Step }

// The daemon is shutting down.
pub data Stopped {}

// Why each blocked step can't be replayed, by its position in the history.
type Obstacles = Map<Int, Text>

const crash_reason = "crashed the helper when it was replayed"

// Returns a helper that holds every table but those that the report calls lost.
pub fn rebuild(command: Command, edit history: History) -> (Helper, Report) {
  var obstacles = Obstacles()
  for at, entry in history.entries() {
    if entry.has_crashed { obstacles[at] = crash_reason }
  }

  // Each crash blocks one more step, so this ends.
  loop {
    var helper = Helper.start(command)
    replayed = replay(edit helper, history.entries(), edit obstacles) catch Crash(crash) {
      obstacles[crash.at] = crash_reason
      history.mark_crashed(crash.at) catch e { Log.line("a crash couldn't be recorded: {e}") }
      continue
    }

    return (helper, Report { replayed, lost: losses(history.entries(), obstacles) })
  }
}

data Crash { at: Size }

// Returns the numbers of the steps that it replayed.
fn replay(edit helper: Helper, entries: [Entry], edit obstacles: Obstacles) -> List<Int> {
  steps = steps_of(entries)
  var replayed = List<Int>(), left = steps_after(-1, steps, obstacles)
  while left.pop() is some(at) {
    outcome = helper.run(steps[at])

    // A shutdown kills the helper too, and that's no fault of the step's.
    if tasks.is_canceled() { fail Stopped {} }

    match outcome {
      :done(_) => replayed.push(entries[at].number)
      :crashed(_) => fail Crash { at }
      :failed(_, error, _) => {
        // This helper can go on, since the new plan reads nothing that the step may have spoiled.
        obstacles[at] = "failed when it was replayed: {error}"
        left = steps_after(at, steps, obstacles)
      }
    }
  }

  replayed
}

// Returns the planned steps that come after position `done`, with the next one last.
fn steps_after(done: Int, steps: [Step], obstacles: Obstacles) -> List<Int> {
  plan(steps, Set.of(obstacles.keys())).replay.filter(at => at > done).reversed()
}

fn losses(entries: [Entry], obstacles: Obstacles) -> List<Loss> {
  lost = plan(steps_of(entries), Set.of(obstacles.keys())).lost
  lost
    .map((table, at) => Loss { table, reason: "step {entries[at].number} {obstacles[at]}" })
    .sorted_by(loss => loss.table[..])
}

fn steps_of(entries: [Entry]) -> List<Step> { entries.map(entry => entry.step) }
