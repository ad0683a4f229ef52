// A helper for scenes, and the steps that their stories share.
//
// Each table that a step writes gets a text that shows how it was made, such as clean(load()). A
// step that writes nothing prints its inputs. A step also acts out the trouble that's set for its
// code.
import io
import json { Json }
import tasks
import server/scenarios { CommandResult, HostProcess, power_loss, run_command, start_command, wait }
import ./steps { Step }

pub type Trouble =
  | crash
  | messy_failure  // It spoils the tables that it writes.
  | clean_failure
  | takes(Duration)
  | late_crash  // It succeeds, and the helper dies a minute later.

pub data Bench { troubles: Map<Text, Trouble> = Map(), runs: List<Text> = [] }

// From now on, each step with this code has the trouble. The code | stands for a helper's start.
pub fn Bench.set(edit self, code: Str, trouble: Trouble) { @troubles[code] = trouble }

// Ends that trouble.
pub fn Bench.mend(edit self, code: Str) { @troubles.swap_remove(code) }

pub fn Bench.note(edit self, code: Str) -> Trouble? {
  @runs.push(code)
  @troubles.get(code)
}

// What helpers have run since the last call. A | marks the start of a fresh one.
pub fn Bench.take_runs(edit self) -> Text { replace(edit @runs, []).join(" ") }

pub shared port Toy = Bench { set, mend, note, take_runs }

data Question is Json { id: Int, step: Step }

pub fn helper_main() -> u8 {
  if Toy.note("|") is some(:crash) { return 9 }
  var tables = Map<Text, Text>()
  {
    io.write_stdout(`{"ready":true}` + "\n")
    var input = io.stdin()
    while input.read_line() is some(line) {
      Question { id, step } = json.decode<Question>(line)
      trouble = Toy.note(step.code)
      members = answer(step, trouble, edit tables) else return 9
      io.write_stdout("\{\"id\":{id},{members}}\n")
      if trouble is some(:late_crash) {
        _ = tasks.sleep(1m)
        return 9
      }
    }
  } catch _ {
    return 1
  }

  0
}

// Returns none to crash.
fn answer(step: Step, trouble: Trouble?, edit tables: Map<Text, Text>) -> Text? {
  match trouble {
    some(:crash) => return none
    some(:messy_failure) => {
      for table in step.writes { tables[table] = "spoiled" }
      return `"ok":false,"error":"oops"`
    }
    some(:clean_failure) => return `"ok":false,"error":"oops","unchanged":true`
    some(:takes(time)) => { _ = tasks.sleep(time) }
    some(:late_crash) | none => {}
  }

  files = step.sources.map(name => io.read_text("./{name}") catch _ { "unreadable" })
  inputs = (step.reads.map(table => copy tables.get(table) else "missing") + files).join(",")
  for table in step.writes { tables[table] = "{step.code}({inputs})" }
  `"ok":true,"output":` + json.quote(if step.writes.is_empty() { inputs } else { "" })
}

pub fn start_daemon() -> HostProcess {
  daemon = start_command("s serve --helper toy")
  wait(1s)
  daemon
}

pub fn session(arguments: Str) -> CommandResult { run_command("s {arguments}") }

// Runs steps that have to succeed.
pub fn run_all(steps: [Str]) {
  for step in steps { expect session("run {step}").exit_code == 0 }
}

pub fn contents(table: Str) -> Text { session("run show -r {table}").stdout }

pub fn crash_helper() -> CommandResult {
  Toy.set("boom", :crash)
  session("run boom")
}

pub fn restart_after_power_loss() {
  power_loss()
  _ = start_daemon()
}

// A fault may kill a helper in the middle of a replay. The daemon can't tell that from a crash that
// the step caused, so it holds the step back until the user asks for a retry.
pub fn contents_after_faults(table: Str) -> Text {
  restart_after_power_loss()
  if session("status").stdout.contains("crashed the helper when it was replayed") {
    expect session("rebuild --retry").exit_code == 0
  }

  contents(table)
}
