// Replays the history into a fresh helper.
import tasks
import ./helper { Helper }
import ./history { Entry, History }
import ./plan { Plan, plan }
import ./progress { await_helper }
import ./protocol { Loss, Report }
import ./sources { Survey }
import ./steps { Step }

// The daemon is shutting down.
pub data Stopped {}

data Crash { at: Size }

const crash_reason = "crashed the helper when it was replayed"

// A rebuild that's ready to run. Making one only reads the sources.
pub type Rebuild {
  steps: List<Step>,
  numbers: List<Int>,
  // Why each blocked step can't be replayed, by its position in the history.
  obstacles: Map<Int, Text> = Map(),
  survey: Survey,
}

pub fn Rebuild.prepare(entries: [Entry], retries_crashes: Bool = false) -> Rebuild {
  var rebuild = Rebuild {
    steps: entries.map(entry => entry.step),
    numbers: entries.map(entry => entry.number),
    survey: Survey.new(),
  }

  for at, entry in entries {
    if entry.has_crashed and not retries_crashes { rebuild.obstacles[at] = crash_reason }
  }

  // A source matters only if its step would be replayed.
  for at in rebuild.plan().replay {
    if rebuild.survey.objection(entries[at].sources) is some(why) { rebuild.obstacles[at] = why }
  }

  check_not_stopped()
  rebuild
}

// The tables that are known so far to be beyond rebuilding.
pub fn Rebuild.losses(self) -> List<Loss> {
  @plan().lost
    .map((table, at) => Loss { table, reason: "step {@numbers[at]} {@obstacles[at]}" })
    .sorted_by(loss => loss.table[..])
}

// Returns a helper that holds every table but those that the report calls lost. `history` has to
// begin with the entries that this was prepared from.
pub fn Rebuild.run(take self, command: Command, edit history: History) -> (Helper, Report) {
  // Each crash blocks one more step, so this ends.
  loop {
    var helper = await_helper(:starting_helper, () => Helper.start(command))
    replayed = @replay(edit helper, history.entries()) catch Crash(crash) {
      @obstacles[crash.at] = crash_reason
      history.mark_crashed(crash.at) catch e { Log.line("a crash couldn't be recorded: {e}") }
      continue
    }

    return (helper, Report { replayed, lost: @losses() })
  }
}

// Returns the numbers of the steps that it replayed.
fn Rebuild.replay(edit self, edit helper: Helper, entries: [Entry]) -> List<Int> {
  claim before Helper.run(_, step) { not step.is_export }

  var replayed = List<Int>(), left = @plan().replay.reversed()
  while left.pop() is some(at) {
    invariant every later in left { 0 <= later < @steps.size and not @steps[later].is_export }

    outcome = await_helper(:replaying(@numbers[at]), () => helper.run(@steps[at]))
    check_not_stopped()
    obstacle: Text? = match outcome {
      :done(_) => @survey.late_objection(entries[at].sources)
      :failed(_, error, _) => "failed when it was replayed: {error}"
      :crashed(_) => fail Crash { at }
    }

    check_not_stopped()
    if obstacle is some(why) {
      // This helper can go on, since the new plan reads nothing that the step may have spoiled.
      @obstacles[at] = why
      left = @plan().replay.filter(later => later > at).reversed()
    } else {
      replayed.push(@numbers[at])
    }
  }

  replayed
}

fn Rebuild.plan(self) -> Plan { plan(@steps, Set.of(@obstacles.keys())) }

// A shutdown kills the helper and cuts reads short, and that's no fault of any step's.
fn check_not_stopped() {
  if tasks.is_canceled() { fail Stopped {} }
}
