// The session owns the helper and the history, and carries out one request at a time.
//
// Each request has a method of its name: `run`, `undo`, `rebuild` and `refresh`. `recover` is for
// when there's no helper. They all replay by `replace_helper`, which kills the old helper first,
// apart from an unforced refresh, which keeps it through `try_refresh`.
import error
import system
import tasks
import ./entry { Entry }
import ./helper { CannotStart, Helper }
import ./history { History, Revision, after_undo, keeps_steps, revised, take_back }
import ./intake { BadFile, Intake }
import ./progress { await_helper }
import ./protocol { Loss, Record, Reply, Report, Table, refusal }
import ./rebuild { GivenUp, Rebuild, Stopped, check_not_stopped, has_crashed }
import ./sources { Snapshot }
import ./steps { Step, current_edition }

const no_helper = "there's no helper"

pub type Session {
  command: Command,
  history: History,
  // If there's a helper, it holds each of `tables` that isn't lost, as the history made it.
  helper: Helper? = none,
  tables: Map<Text, Table> = Map(),
}
  claim if @helper is none {
    every _, table in @tables { table.lost_because is not none }
  }

// Whether some recorded step writes the table.
spec fn Session.has_table(self, name: Text) -> Bool {
  any entry in @history.entries() { entry.step.writes.has(name) }
}

spec fn Session.would_lose_tables(self, rebuild: Rebuild) -> Bool {
  any name, _ in @tables { @is_ready(name) and rebuild.loses(name) }
}

// Whether each of the history's tables that was ready in `earlier` still is.
spec fn Session.keeps_tables_of(self, earlier: Session) -> Bool {
  every name: Text {
    not (earlier.has_table(name) and earlier.is_ready(name)) or @is_ready(name)
  }
}

// Whether the step is the history's last entry, and was saved under the reply's number.
spec fn Session.has_just_recorded(self, step: Step, reply: Reply) -> Bool {
  @history.entries().last() is some(entry)
    and entry.step == step
    and reply.step == entry.number
    and History.add(_, step) returned entry.number
}

// Whether the ready tables are just those of `earlier`, and the step's if it's done. None is ready
// without a helper.
spec fn Session.has_tables_after(self, earlier: Session, step: Step, reply: Reply) -> Bool {
  every name: Text {
    @is_ready(name)
      == (@helper is not none
        and (earlier.is_ready(name) or (reply.outcome is :done and step.writes.has(name))))
  }
}

spec fn has_done_nothing() -> Bool {
  Helper.kill never called and Rebuild.run never called and History.commit never called
}

// Whether the reply tells of a rebuild, and names each table that can't be read.
spec fn Session.is_reported(self, reply: Reply) -> Bool {
  reply.rebuilt is some(report) and every name: Text {
    not @has_table(name) or @is_ready(name) or report.calls_lost(name)
  }
}

pub fn Session.new(take command: Command, take history: History) -> Session {
  Session { command, history }
}

pub fn Session.table_list(self) -> List<Table> { @tables.values() }

pub fn Session.records(self) -> List<Record> {
  @history.entries().map(entry => Record { number: entry.number, step: entry.step })
}

// Offers the disk the crashes that it has refused so far, even if the daemon is stopping.
pub fn Session.save_crashes(edit self) {
  claim History.save_crashes called

  as_cleanup(() => @history.save_crashes()) catch e {
    Log.line("a crash couldn't be recorded: {e}")
  }
}

// Says how the helper ended, or returns none if the task is canceled first.
pub fn Session.wait_for_crash(self) -> Text? {
  if @helper is some(helper) { return helper.wait_for_end() }
  _ = tasks.sleep(forever)
  none
}

pub fn Session.run(edit self, step: Step) -> Reply {
  proved require step.edition == current_edition

  // The step goes to the helper at most once, and is passed on whenever its inputs are there.
  claim before Session.forward(_, sent) { sent == step and Session.forward never called }
  claim if succeeds and Session.forward never called {
    result.outcome is :refused
      and (Session.recover failed _
        or any Session.why_unreadable(_, names) returned some(_) { names == step.reads })
  }

  // It's in the history just when it's said to be done, and under the number that's given.
  claim if succeeds and result.outcome is :done {
    @has_just_recorded(step, result)
      and keeps_steps(old @history.entries(), @history.entries()[..@history.entries().size - 1])
  }

  claim if succeeds and result.outcome is not :done {
    keeps_steps(old @history.entries(), @history.entries())
  }

  // If it took a rebuild, before or after the step, the reply names each table that's lost.
  claim if succeeds and (Session.recover returned _ or Session.replace_helper_and_reply called) {
    @is_reported(result)
  }

  var earlier_rebuild: Report? = none
  if not (@helper is some(helper) and helper.is_alive()) {
    earlier_rebuild = @recover() catch CannotStart(e) { return refusal("{e}") }
  }

  var reply = if @why_unreadable(step.reads) is some(why) { refusal(why) } else { @forward(step) }
  reply.rebuilt = earlier_rebuild

  if @helper is not none { return reply }
  @replace_helper_and_reply(reply, Rebuild.prepare(@history.entries()))
}

fn Session.why_unreadable(self, names: [Text]) -> Text? {
  claim (result is none) == every name in names { @is_ready(name) }

  for name in names {
    table = @tables.get(name) else return "there's no table named {name}"
    if table.lost_because is some(reason) { return "{name} is lost, because {reason}" }
  }

  none
}

// Runs a step and records it. If the helper no longer matches the history, this discards it.
fn Session.forward(edit self, step: Step) -> Reply {
  // No step is given a table that's lost, or that doesn't exist.
  proved require @helper is not none and every name in step.reads { @is_ready(name) }
  claim before Helper.run(_, sent) { sent == step and Helper.run never called }
  claim Helper.run called or sources.snapshot failed _

  // Only a step that succeeded is recorded, so one that crashed is never replayed.
  claim before History.add(_, added, _) { added == step and Helper.run returned :done(_) }

  // It's recorded with what each of its sources held, both before it ran and afterward.
  claim before Helper.run(_, _) {
    every path in sources.paths_of(step) { sources.snapshot(path) returned _ }
  }

  claim before History.add(_, _, fingerprints) {
    any sources.first_disturbed(snapshots) returned none {
      fingerprints == snapshots.map(each => each.fingerprint)
        and snapshots.map(each => each.fingerprint.path) == sources.paths_of(step)
    }
  }

  claim if result.outcome is :done {
    @has_just_recorded(step, result)
      and @history.entries()[..@history.entries().size - 1] == old @history.entries()
      and @helper is not none
  } else {
    @history.entries() == old @history.entries()
  }

  // A lost table stays lost until a recorded step writes it.
  claim @has_tables_after(old self, step, result)

  // No table can be read that an unrecorded step may have written.
  claim if result.outcome is not :done and Helper.run called {
    Helper.run returned :failed(_, _, true) or every name in step.writes { not @is_ready(name) }
  }

  claim if Helper.run returned :crashed(_) { @helper is none }

  snapshots = sources.paths_of(step).map(path => sources.snapshot(path)) catch e {
    return refusal("a source can't be read: {e}")
  }

  prove snapshots.map(each => each.fingerprint.path) == sources.paths_of(step)
  edit helper = @helper else panic("the caller has started a helper")
  match await_helper(:running, () => helper.run(step)) {
    :done(output) => Reply { ..@record(step, snapshots), output }
    :failed(output, error, is_unchanged) => {
      if not is_unchanged { @disown_writes(step) }
      Reply { outcome: :failed, message: "the step failed: {error}", output }
    }
    :crashed(how) => {
      @discard_helper()
      Reply { outcome: :crashed, message: "the helper {how}, and the step won't be replayed" }
    }
  }
}

fn Session.record(edit self, step: Step, snapshots: [Snapshot]) -> Reply {
  proved require @helper is not none
  claim @has_tables_after(old self, step, result)

  claim if result.outcome is :done {
    @has_just_recorded(step, result)
      and @history.entries()[..@history.entries().size - 1] == old @history.entries()
      and @helper is not none
  } else {
    @history.entries() == old @history.entries()
      and every name in step.writes { not @is_ready(name) }
  }

  // There would be no knowing which contents a replay has to find.
  if sources.first_disturbed(snapshots) is some(path) {
    @disown_writes(step)
    message = "the step wasn't recorded, because {path} changed while it ran"
    return Reply { outcome: :unrecorded, message }
  }

  number = @history.add(step, snapshots.map(each => each.fingerprint)) catch e {
    @disown_writes(step)
    return unrecorded("the step ran, but wasn't recorded", e)
  }

  for at, name in step.writes {
    invariant every each: Text {
      @is_ready(each) == ((old self).is_ready(each) or step.writes[..at].has(each))
    }

    @tables[name] = Table { name, step: number }
  }

  Reply { outcome: :done, step: number }
}

fn unrecorded(what: Str, e: error.Error) -> Reply {
  doubt = if e.had_no_effect() { "" } else { ". It may be recorded after a restart" }
  Reply { outcome: :unrecorded, message: "{what}: {e}{doubt}" }
}

pub fn Session.undo(edit self, asked: protocol.UndoRequest) -> Reply {
  // It's refused just if there's no such step that wrote a table, or it would lose a ready table
  // and isn't forced.
  claim if succeeds {
    (result.outcome is :refused)
      == (not ((old @history.to_undo(asked.step)) is some(at)
          and not (old @history.entries())[at].step.writes.is_empty())
        or (not asked.force
          and any Rebuild.prepare returned rebuild { (old self).would_lose_tables(rebuild) }))
  }

  claim if succeeds and result.outcome is :refused {
    identical(self, old self) and has_done_nothing()
  }

  claim before Session.replace_helper(session, rebuild) {
    asked.force or not session.would_lose_tables(rebuild)
  }

  // What it would lose is judged on the history as the undo would leave it.
  claim before Rebuild.prepare(entries, _) {
    (old @history.to_undo(asked.step)) is some(at)
      and identical(entries, after_undo(old @history.entries(), at))
  }

  // It takes back the step that was asked for, and no other, just when it's said to be done.
  claim if succeeds and result.outcome is :done {
    (old @history.to_undo(asked.step)) is some(at)
      and (asked.step is none or result.step == asked.step)
      and History.undo(_, at) returned _
      and result.step == (old @history.entries())[at].number
      and keeps_steps(after_undo(old @history.entries(), at), @history.entries())
      and @is_reported(result)
  }

  claim if succeeds and result.outcome is not :done {
    @history.entries() == old @history.entries() and Helper.kill never called
  }

  at = @history.to_undo(asked.step) else {
    if asked.step is some(number) { return refusal("the history has no step {number}") }
    return refusal("there's no step to undo")
  }

  number = @history.entries()[at].number
  if @history.entries()[at].step.writes.is_empty() {
    return refusal("step {number} wrote no table, so it can't be undone")
  }

  var remaining = copy @history.entries()
  take_back(edit remaining, at)
  rebuild = Rebuild.prepare(remaining)
  if not asked.force and @refusal_for_losses(rebuild) is some(refused) { return refused }

  @history.undo(at) catch e { return unrecorded("the undo wasn't recorded", e) }
  @replace_helper_and_reply(
    Reply { outcome: :done, message: "step {number} is undone", step: number },
    rebuild,
  )
}

pub fn Session.rebuild(edit self, asked: protocol.RebuildRequest) -> Reply {
  // It's refused just if it would lose a ready table and isn't forced.
  claim if succeeds {
    (result.outcome is :refused)
      == (not asked.force
        and any Rebuild.prepare returned rebuild { (old self).would_lose_tables(rebuild) })
  }

  claim if succeeds and result.outcome is :refused {
    identical(self, old self) and has_done_nothing()
  }

  claim before Session.replace_helper(session, rebuild) {
    asked.force or not session.would_lose_tables(rebuild)
  }

  claim before History.clear_crashes(_) { asked.retry }
  claim if succeeds and result.outcome is :done { @is_reported(result) }

  rebuild = Rebuild.prepare(@history.entries(), retries_crashes: asked.retry)
  if not asked.force and @refusal_for_losses(rebuild) is some(refused) { return refused }

  if asked.retry {
    @history.clear_crashes() catch e { return unrecorded("the retry wasn't recorded", e) }
  }

  @replace_helper_and_reply(Reply { outcome: :done }, rebuild)
}

pub fn Session.refresh(edit self, asked: protocol.RefreshRequest) -> Reply {
  // Unless it's forced, it costs no ready table, however it ends.
  claim if not asked.force { @keeps_tables_of(old self) }

  // Forced or not, the old helper stays until the refresh is on the disk.
  claim before Session.discard_helper(_) { History.revise returned _ }

  // It's refused just for a bad file, or if it's known to lose a ready table and isn't forced.
  claim if succeeds {
    (result.outcome is :refused)
      == (Intake.find failed _
        or (not asked.force
          and any Rebuild.prepare returned rebuild { (old self).would_lose_tables(rebuild) }))
  }

  claim if succeeds and (result.outcome is :refused or asked.dry_run) {
    identical(self, old self) and has_done_nothing()
  }

  // It takes in all that was found for the files that were asked for, in one record, or nothing.
  claim History.revise.calls.size <= 1
  claim before History.revise(_, revision) {
    (asked.retry or revision.cleared.is_empty())
      and any Intake.find(_, files) returned intake {
        files == asked.files and identical(revision.sources, intake.sources)
      }
  }

  claim if succeeds and result.outcome is :done and not asked.dry_run {
    (History.revise returned _ and @is_reported(result))
      or any Intake.find returned intake {
        intake.sources.is_empty() and identical(self, old self) and has_done_nothing()
      }
  }

  claim if succeeds and result.outcome is not :done {
    keeps_steps(old @history.entries(), @history.entries()) and identical(@tables, old @tables)
  }

  // A step that has crashed is only replayed on request.
  claim before Rebuild.run(rebuild, _, history, _) {
    asked.retry or rebuild.avoids_crashes(history.entries())
  }

  intake = Intake.find(@history.entries(), asked.files) catch BadFile(e) { return refusal(e.why) }
  check_not_stopped()
  done = Reply { outcome: :done, refreshed: intake.summary(@history.entries()) }
  if intake.sources.is_empty() {
    return Reply {
      ..done,
      message: "there's nothing to take in\n{intake.unreadable.join("\n")}".trim_end(),
    }
  }

  cleared = if asked.retry { @history.crashed_steps() } else { Set() }
  revision = Revision { sources: intake.sources, cleared }
  rebuild = Rebuild.prepare(revised(@history.entries(), revision))
  if not asked.force and @refusal_for_losses(rebuild) is some(refused) { return refused }
  if asked.dry_run { return done }
  if not asked.force { return @try_refresh(done, revision, rebuild) }

  @history.revise(revision) catch e { return unrecorded("the refresh wasn't recorded", e) }
  @replace_helper_and_reply(done, rebuild)
}

// Replays into a second helper. Nothing is recorded or killed until that has every ready table.
fn Session.try_refresh(
  edit self,
  take done: Reply,
  revision: Revision,
  take rebuild: Rebuild,
) -> Reply {
  proved require rebuild.has_steps_of(@history.entries()) and not @would_lose_tables(rebuild)
  proved require rebuild.is_for(revised(@history.entries(), revision))
  proved require done.outcome is :done
  claim @keeps_tables_of(old self)
  claim if succeeds { result.outcome is not :refused }
  claim if succeeds and result.outcome is :done {
    History.revise returned _ and @is_reported(result)
  }

  claim if succeeds and result.outcome is not :done {
    keeps_steps(old @history.entries(), @history.entries()) and identical(@tables, old @tables)
  }

  // Later replays expect the very contents that this one found.
  claim if succeeds and result.outcome is :done {
    any Rebuild.run(replayed, _, _, _) returned _ { replayed.is_for(@history.entries()) }
  }

  // No mark is cleared of a step that crashed in this replay.
  claim before History.revise(_, recorded) {
    every at in recorded.cleared { revision.cleared.has(at) and not has_crashed(at) }
  }

  ready = Set.of(@tables.keys().filter(name => @is_ready(name)))
  (fresh, report) = rebuild.run(@command, edit @history, ready) catch e {
    match e {
      GivenUp(_) => return given_up("it would lose tables{describe_doomed(@doomed_by(rebuild))}")
      CannotStart(reason) => return given_up("{reason}")
      Stopped(stopped) => fail stopped
    }
  }

  prove every name: Text { not @is_ready(name) or ready.has(name) }
  prove every name: Text { not @is_ready(name) or not report.calls_lost(name) }

  // Checking the last step's sources may have taken minutes, with two helpers in memory.
  if not fresh.is_alive() { return given_up("the fresh helper died after its replay") }

  // A step that was retried and crashed again keeps its mark.
  cleared = revision.cleared.difference(rebuild.crashed)
  @history.revise(Revision { ..revision, cleared }) catch e {
    fresh.kill()
    return unrecorded("the refresh wasn't recorded", e)
  }

  prove every name: Text { not (old self).has_table(name) or @has_table(name) }
  @clear_tables()
  @adopt(fresh, report)
  Reply { ..done, rebuilt: report }
}

fn given_up(why: Str) -> Reply {
  Reply { outcome: :failed, message: "nothing was taken in, because {why}" }
}

// The helper may hold the only copy of a table, so look before killing one that's alive.
fn Session.refusal_for_losses(self, rebuild: Rebuild) -> Reply? {
  claim (result is not none) == @would_lose_tables(rebuild)

  doomed = @doomed_by(rebuild)
  if doomed.is_empty() { return none }
  refusal("that would lose tables, so it has to be forced{describe_doomed(doomed)}")
}

fn Session.doomed_by(self, rebuild: Rebuild) -> List<Loss> {
  rebuild.losses().filter(loss => @is_ready(loss.table))
}

fn describe_doomed(doomed: [Loss]) -> Text {
  doomed.map(loss => "\n{loss.table} can't be rebuilt, because {loss.reason}").join("")
}

// A step that isn't recorded may have written its tables all the same. That's harmless if they're
// all new or lost, since nobody can read one of those until it's written again.
fn Session.disown_writes(edit self, step: Step) {
  claim every name in step.writes { not @is_ready(name) }
  claim identical(@history, old @history) and (@helper is none or identical(self, old self))

  if step.writes.any(name => @is_ready(name)) { @discard_helper() }
}

fn Session.is_ready(self, name: Str) -> Bool {
  @tables.get(name) is some(table) and table.lost_because is none
}

pub fn Session.discard_helper(edit self) {
  claim @helper is none and identical(@history, old @history)

  if @helper.take() is some(helper) { helper.kill() }
  for _, edit table in @tables { table.lost_because = no_helper }
}

// Gets a helper when the daemon starts, or the last one has died. Nothing refuses this.
pub fn Session.recover(edit self) -> Report {
  claim keeps_steps(old @history.entries(), @history.entries())
  claim if succeeds {
    @helper is not none and every name: Text {
      @is_ready(name) == (@has_table(name) and not result.calls_lost(name))
    }
  }

  @replace_helper(Rebuild.prepare(@history.entries()))
}

// Adds how the replay went to `reply`, even if no helper starts.
fn Session.replace_helper_and_reply(edit self, take reply: Reply, take rebuild: Rebuild) -> Reply {
  proved require rebuild.is_for(@history.entries()) and rebuild.avoids_crashes(@history.entries())
  claim keeps_steps(old @history.entries(), @history.entries())
  claim if succeeds {
    result.outcome == reply.outcome and result.step == reply.step and @is_reported(result)
  }

  report = @replace_helper(rebuild) catch CannotStart(e) {
    lost = @tables.map((table, _) => Loss { table, reason: no_helper })
    return Reply {
      ..reply,
      message: "{reply.message}\n{e}".trim(),
      rebuilt: Report { replayed: [], lost },
    }
  }

  Reply { ..reply, rebuilt: report }
}

// Kills any helper, and replays the history into a fresh one.
fn Session.replace_helper(edit self, take rebuild: Rebuild) -> Report {
  proved require rebuild.is_for(@history.entries()) and rebuild.avoids_crashes(@history.entries())
  claim keeps_steps(old @history.entries(), @history.entries())
  claim every name: Text { @tables.has(name) == @has_table(name) }

  // The tables that can be read are just those that were rebuilt.
  claim if succeeds {
    @helper is not none
      and (any Rebuild.run returned rebuilt { rebuilt.1 == result })
      and every name: Text {
        @is_ready(name) == (@has_table(name) and not result.calls_lost(name))
      }
  } else {
    @helper is none
  }

  @clear_tables()
  (helper, report) = rebuild.run(@command, edit @history) catch GivenUp(_) {
    panic("no table had to be kept")
  }

  @adopt(helper, report)
  report
}

// Kills the helper, and lists each of the history's tables as lost.
fn Session.clear_tables(edit self) {
  claim @helper is none and identical(@history, old @history)
  claim every name: Text { @tables.has(name) == @has_table(name) }

  @discard_helper()
  @tables = tables_without_helper(@history.entries())
}

// Takes on a helper that has replayed the history.
fn Session.adopt(edit self, take helper: Helper, report: Report) {
  proved require every name: Text { @tables.has(name) == @has_table(name) }
  claim @helper is not none and identical(@history, old @history)
  claim every name: Text { @tables.has(name) == @has_table(name) }
  claim every name: Text {
    @is_ready(name) == (@has_table(name) and not report.calls_lost(name))
  }

  @helper = helper
  for _, edit table in @tables { table.lost_because = none }
  for at, loss in report.lost {
    invariant every name: Text { @tables.has(name) == @has_table(name) }
    invariant every name, table in @tables {
      (table.lost_because is not none) == any done in report.lost[..at] { done.table == name }
    }

    @tables[loss.table].lost_because = loss.reason
    Log.line(system.unquoted_line(loss.describe()))
  }

  Log.line("a fresh helper is ready. Steps replayed: {report.replayed.size}")
}

fn tables_without_helper(entries: [Entry]) -> Map<Text, Table> {
  claim every name: Text {
    result.has(name) == any entry in entries { entry.step.writes.has(name) }
  }

  claim every _, table in result { table.lost_because is not none }

  var tables = Map<Text, Table>()
  for entry in entries {
    for name in entry.step.writes {
      tables[name] = Table { name, step: entry.number, lost_because: no_helper }
    }
  }

  tables
}
