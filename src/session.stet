// The session owns the helper and the history, and carries out one request at a time.
import ./helper { CannotStart, Helper }
import ./history { History }
import ./protocol { Reply, Report, Request, Table, refusal }
import ./rebuild { Rebuild }
import ./sources { Snapshot }
import ./steps { Step }

pub type Session {
  command: Command,
  history: History,
  // If there's a helper, it holds each of `tables` that isn't lost, as the history made it.
  helper: Helper? = none,
  tables: Map<Text, Table> = Map(),
}

pub fn Session.new(take command: Command, take history: History) -> Session {
  Session { command, history }
}

pub fn Session.handle(edit self, request: Request) -> Reply {
  match request {
    :run(step) => @run(step)
  }
}

fn Session.run(edit self, step: Step) -> Reply {
  var earlier_rebuild: Report? = none
  if not (@helper is some(helper) and helper.is_alive()) {
    earlier_rebuild = @rebuild() catch CannotStart(e) { return refusal("{e}") }
  }

  var reply = if @why_unreadable(step.reads) is some(why) { refusal(why) } else { @forward(step) }
  reply.rebuilt = earlier_rebuild
  if @helper is none { @then_rebuild(reply) } else { reply }
}

fn Session.why_unreadable(self, names: [Text]) -> Text? {
  for name in names {
    table = @tables.get(name) else return "there's no table named {name}"
    if table.lost_because is some(reason) { return "{name} is lost, because {reason}" }
  }

  none
}

// Runs a step and records it. If the helper no longer matches the history, this discards it.
fn Session.forward(edit self, step: Step) -> Reply {
  snapshots = sources.paths_of(step).map(path => sources.snapshot(path)) catch e {
    return refusal("a source can't be read: {e}")
  }

  edit helper = @helper else panic("the caller has started a helper")
  match helper.run(step) {
    :done(output) => Reply { ..@record(step, snapshots), output }
    :failed(output, error, is_unchanged) => {
      if not is_unchanged { @disown_writes(step) }
      Reply { outcome: :failed, message: "the step failed: {error}", output }
    }
    :crashed(how) => {
      @discard_helper()
      Reply { outcome: :crashed, message: "the helper {how}, and the step won't be replayed" }
    }
  }
}

fn Session.record(edit self, step: Step, snapshots: [Snapshot]) -> Reply {
  // There would be no knowing which contents a replay has to find.
  if sources.first_disturbed(snapshots) is some(path) {
    @disown_writes(step)
    message = "the step wasn't recorded, because {path} changed while it ran"
    return Reply { outcome: :unrecorded, message }
  }

  number = @history.add(step, snapshots.map(each => each.fingerprint)) catch e {
    @disown_writes(step)
    doubt = if e.had_no_effect() { "" } else { ". It may be in the history after a restart" }
    return Reply { outcome: :unrecorded, message: "the step ran, but wasn't recorded: {e}{doubt}" }
  }

  for name in step.writes { @tables[name] = Table { name, step: number } }
  Reply { outcome: :done, step: number }
}

// A step that isn't recorded may have written its tables all the same. That's harmless if they're
// all new or lost, since nobody can read one of those until it's written again.
fn Session.disown_writes(edit self, step: Step) {
  if step.writes.any(name => @is_ready(name)) { @discard_helper() }
}

fn Session.is_ready(self, name: Str) -> Bool {
  @tables.get(name) is some(table) and table.lost_because is none
}

fn Session.discard_helper(edit self) {
  if @helper.take() is some(helper) { helper.kill() }
}

// Rebuilds, and adds how that went to `reply`.
fn Session.then_rebuild(edit self, take reply: Reply) -> Reply {
  report = @rebuild() catch CannotStart(e) {
    return Reply { ..reply, message: "{reply.message}\n{e}" }
  }

  Reply { ..reply, rebuilt: report }
}

// Replaces the helper with a fresh one, and replays the history into it.
pub fn Session.rebuild(edit self) -> Report {
  @discard_helper()
  (helper, report) = Rebuild.prepare(@history.entries()).run(@command, edit @history)

  @tables.clear()
  for entry in @history.entries() {
    for name in entry.step.writes { @tables[name] = Table { name, step: entry.number } }
  }

  for loss in report.lost {
    @tables[loss.table].lost_because = loss.reason
    Log.line("{loss.table} is lost: {loss.reason}")
  }

  Log.line(
    "a fresh helper is ready, after replaying {report.replayed.size.with_noun("step", "steps")}"
  )
  @helper = helper
  report
}
