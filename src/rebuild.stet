// Replays the history into a fresh helper.
import tasks
import ./entry { Entry, steps_of }
import ./helper { Helper }
import ./history { History, keeps_steps }
import ./plan { Blocked, Plan, blocking_needs_no_more, is_needed, is_lost, maker, plan }
import ./progress { await_helper }
import ./protocol { Loss, Report }
import ./sources { Survey, had_folder, lacked_folder, reason_from_folder, was_found, was_missed }
import ./steps { Position, Reason, StepNumber }

// The daemon is shutting down.
pub data Stopped {}

// The replay has lost a table that it had to keep.
pub data GivenUp {}

data Crash { at: Size }

const crash_reason = "crashed the helper when it was replayed"

// A rebuild that's ready to run. Making one only looks at the steps' folders and sources.
pub type Rebuild {
  entries: List<Entry>,  // as they were when it was prepared
  blocked: Blocked,
  pub readonly crashed: Set<Position> = Set(),  // those of them that crashed in this rebuild
}

// Whether it was prepared from `entries`, and so blocks each of them that's stranded.
pub spec fn Rebuild.is_for(self, entries: [Entry]) -> Bool {
  @has_steps_of(entries) and every at, entry in entries { entry.sources == @entries[at].sources }
}

// The same, but it may expect other contents of the sources, as a refresh does until it's recorded.
pub spec fn Rebuild.has_steps_of(self, entries: [Entry]) -> Bool {
  @entries.size == entries.size and every at, entry in entries {
    entry.step == @entries[at].step
      and entry.number == @entries[at].number
      and (entry.stranded_by is none or @blocked.has(at))
  }
}

pub spec fn Rebuild.avoids_crashes(self, entries: [Entry]) -> Bool {
  every at, entry in entries { not entry.has_crashed or @blocked.has(at) }
}

pub spec fn Rebuild.loses(self, table: Text) -> Bool {
  is_lost(steps_of(@entries), @blocked, table)
}

spec fn Rebuild.needs(self, at: Position) -> Bool { is_needed(steps_of(@entries), @blocked, at) }

// Whether it's the same rebuild as `earlier`, apart from steps that have been blocked since.
spec fn Rebuild.continues(self, earlier: Rebuild) -> Bool {
  identical(self, Rebuild { ..earlier, blocked: @blocked, crashed: @crashed })
    and every at, _ in earlier.blocked { @blocked.has(at) }
}

// Whether the helper has run the step at `at`, and what it made can be trusted.
spec fn was_replayed(at: Position) -> Bool {
  any Rebuild.replay_step(_, _, sent) returned none { sent == at }
}

// Whether the step at `at` had its turn, and failed, crashed, or had its folder go or a source
// change.
spec fn went_wrong(at: Position) -> Bool {
  (any Rebuild.replay_step(_, _, sent) returned some(_) { sent == at }) or has_crashed(at)
}

// A shutdown fails that call too, so the claims that use this leave out `Stopped`.
pub spec fn has_crashed(at: Position) -> Bool {
  any Rebuild.replay_step(_, _, sent) failed _ { sent == at }
}

pub fn Rebuild.prepare(entries: [Entry], retries_crashes: Bool = false) -> Rebuild {
  claim if succeeds { result.is_for(entries) }

  // A step that has crashed is blocked, unless the user asks for a retry.
  claim if succeeds and not retries_crashes { result.avoids_crashes(entries) }

  // Each source of each step that will be replayed has just been read, and was as it's recorded.
  claim if succeeds {
    every at, entry in entries {
      if result.needs(at) {
        every wanted in entry.sources { was_found(wanted) }
      }
    }
  }

  // Each of those steps' folders has just been found.
  claim if succeeds {
    every at, entry in entries { not result.needs(at) or had_folder(entry.step) }
  }

  // No step is blocked for any other reason.
  claim if succeeds {
    every at, _ in result.blocked {
      entries.get(at) is some(entry)
        and (entry.stranded_by is not none
          or (entry.has_crashed and not retries_crashes)
          or lacked_folder(entry.step)
          or any wanted in entry.sources { was_missed(wanted) })
    }
  }

  var blocked: Blocked = Map(), survey = Survey.new()
  for at, entry in entries {
    if entry.stranded_by is some(undone) {
      blocked[at] = "read what step {undone} wrote, and can't be replayed without that step"
    } else if entry.has_crashed and not retries_crashes {
      blocked[at] = crash_reason
    }
  }

  // A folder or a source matters only if its step would be replayed.
  spec marked = blocked
  candidates = plan(entries, blocked).replay
  for index, at in candidates {
    invariant survey.is_fresh()

    // Each step that's blocked has a reason, and none has been found for the others so far.
    invariant every step, _ in blocked {
      marked.has(step)
        or (0 <= step < entries.size
          and (lacked_folder(entries[step].step)
            or any wanted in entries[step].sources { was_missed(wanted) }))
    }

    invariant every step in candidates[..index] {
      blocked.has(step)
        or (had_folder(entries[step].step) and survey.confirms(entries[step].sources))
    }

    reason = reason_from_folder(entries[at].step.folder)
      else survey.reason_from_sources(entries[at].sources)
    if reason is some(why) { blocked[at] = why }
  }

  check_not_stopped()
  proof blocking_needs_no_more(steps_of(entries), marked, blocked, 0)
  Rebuild { entries, blocked }
}

// The tables that are known so far to be beyond rebuilding.
pub fn Rebuild.losses(self) -> List<Loss> {
  claim every table: Text {
    @loses(table) == any loss in result { loss.table == table }
  }

  @plan().lost
    .map((table, at) => Loss { table, reason: "step {@entries[at].number} {@blocked[at]}" })
    .sorted_by(loss => loss.table[..])
}

// Returns a helper that holds every table but those that the report calls lost. It gives up as soon
// as it has lost one of the tables in `kept`.
pub fn Rebuild.run(
  edit self,
  command: Command,
  edit history: History,
  kept: Set<Text> = Set(),
) -> (Helper, Report) {
  proved require @has_steps_of(history.entries())
  claim never uses Helper.run except [Rebuild.replay_step]

  // However many helpers it takes, none gets an export, a step that's stranded or was blocked, or
  // one that has gone wrong in this rebuild. Nor does it get one that has crashed before, short of
  // a retry.
  claim before Rebuild.replay_step(rebuild, _, at) {
    steps_of(rebuild.entries) == steps_of(old @entries)
      and 0 <= at < rebuild.entries.size
      and not rebuild.entries[at].step.is_export
      and (old history.entries())[at].stranded_by is none
      and not (old @blocked).has(at)
      and not ((old history.entries())[at].has_crashed
        and (old self).avoids_crashes(old history.entries()))
      and not went_wrong(at)
  }

  // Each attempt starts in a fresh helper, and it's the last one that's returned.
  claim before Rebuild.replay(_, _, _) { Rebuild.replay.calls.size < Helper.start.calls.size }
  claim if succeeds {
    any Rebuild.replay(rebuild, helper, _) returned replayed {
      identical(rebuild, self) and identical(helper, result.0) and replayed == result.1.replayed
    }
  }

  claim if succeeds {
    every table: Text { @loses(table) == result.1.calls_lost(table) }
  }

  // It keeps each table that it's asked to, and only gives up if it has lost one.
  claim if succeeds {
    every table in kept { (old self).loses(table) or not @loses(table) }
  }

  claim if fails GivenUp(_) {
    any table in kept { @loses(table) }
  }

  // A step is only given up on if it went wrong.
  claim @continues(old self)
  claim if succeeds {
    every at: Position {
      @blocked.has(at) == ((old @blocked).has(at) or went_wrong(at))
    }
  }

  // The history marks the steps that crashed, for later rebuilds, and is otherwise left alone.
  claim keeps_steps(old history.entries(), history.entries())
  claim if not fails Stopped(_) {
    every at, entry in history.entries() {
      entry.has_crashed == ((old history.entries())[at].has_crashed or has_crashed(at))
    }
  }

  claim if succeeds {
    every at: Position { not has_crashed(at) or @crashed.has(at) }
  }

  // Each crash blocks one more step, so this ends.
  loop {
    invariant every at: Position { not has_crashed(at) or @crashed.has(at) }
    invariant every table in kept { (old self).loses(table) or not @loses(table) }
    invariant every at: Position {
      @blocked.has(at) == ((old @blocked).has(at) or went_wrong(at))
    }

    var helper = await_helper(:starting_helper, () => Helper.start(command))
    replayed = @replay(edit helper, kept) catch Crash(crash) {
      history.mark_crashed(crash.at) catch e { Log.line("a crash couldn't be recorded: {e}") }
      if @loses_any(kept) { fail GivenUp {} }
      continue
    }

    return (helper, Report { replayed, lost: @losses() })
  }
}

// Gives one helper the steps that are needed. Returns those that it replayed.
fn Rebuild.replay(edit self, edit helper: Helper, kept: Set<Text>) -> List<StepNumber> {
  // The order is the original one, even if it has to plan again, and no step runs twice.
  claim before Rebuild.replay_step(_, _, at) {
    every Rebuild.replay_step(_, _, earlier) returned _ { earlier < at }
  }

  // Nothing follows a crash.
  claim before Rebuild.replay_step(_, _, _) { Rebuild.replay_step never failed }

  claim if fails Crash(crash) {
    every at: Position { has_crashed(at) == (at == crash.at) }
  }

  claim if succeeds or fails GivenUp(_) { Rebuild.replay_step never failed }
  claim if fails Crash(crash) { @crashed.has(crash.at) }
  claim every at in old @crashed { @crashed.has(at) }

  claim if succeeds {
    every table in kept { (old self).loses(table) or not @loses(table) }
  }

  claim if fails GivenUp(_) {
    any table in kept { @loses(table) }
  }

  // A step is only sent if it's still needed, and its inputs have been made again.
  claim before Rebuild.replay_step(rebuild, _, at) {
    rebuild.continues(old self)
      and rebuild.needs(at)
      and not rebuild.entries[at].step.is_export
      and not rebuild.blocked.has(at)
      and every table in rebuild.entries[at].step.reads {
        maker(steps_of(rebuild.entries), at, table) < 0
          or was_replayed(maker(steps_of(rebuild.entries), at, table))
      }
  }

  // None is left out.
  claim if succeeds {
    every at: Position { not @needs(at) or was_replayed(at) }
  }

  claim @continues(old self)
  claim if not fails Stopped(_) {
    every at: Position {
      @blocked.has(at) == ((old @blocked).has(at) or went_wrong(at))
    }
  }

  var replayed = List<StepNumber>(), left = @steps_after(-1)
  while left.pop() is some(at) {
    invariant @continues(old self)
    invariant every step: Position {
      @blocked.has(step) == ((old @blocked).has(step) or went_wrong(step))
    }

    invariant Rebuild.replay_step never failed
    invariant identical(@crashed, old @crashed)
    invariant every table in kept { (old self).loses(table) or not @loses(table) }
    invariant every i in 0..left.size, j in 0..i { left[i] < left[j] }

    invariant every later in left {
      @needs(later)
        and 0 <= later < @entries.size
        and not @entries[later].step.is_export
        and not @blocked.has(later)
    }

    invariant every later in left {
      every Rebuild.replay_step(_, _, sent) returned _ { sent < later }
    }

    invariant every step: Position { not @needs(step) or was_replayed(step) or left.has(step) }

    // Its inputs' makers are needed too, and come earlier, so they've been replayed.
    prove every step: Position { not @needs(step) or was_replayed(step) or step >= at }
    prove every table in @entries[at].step.reads {
      maker(steps_of(@entries), at, table) < 0 or @needs(maker(steps_of(@entries), at, table))
    }

    reason = @replay_step(edit helper, at) catch Crash(crash) {
      @block(at, crash_reason)
      @crashed.add(at)
      fail crash
    }

    if reason is some(why) {
      // This helper can go on, since the new plan reads nothing that the step may have spoiled.
      @block(at, why)
      if @loses_any(kept) {
        helper.kill()
        fail GivenUp {}
      }

      prove every step: Position { not @needs(step) or was_replayed(step) or step >= at }
      left = @steps_after(at)
    } else {
      replayed.push(@entries[at].number)
    }
  }

  replayed
}

// Replays the step at `at`, and says why its tables can't be trusted, or returns none if they can.
fn Rebuild.replay_step(self, edit helper: Helper, at: Position) -> Reason? {
  proved require @needs(at)
  claim before Helper.run(_, step) { step == @entries[at].step }
  claim Helper.run.calls.size <= 1

  // Its folder and sources are judged at its own turn, whatever happened during earlier steps.
  claim before Helper.run(_, _) {
    had_folder(@entries[at].step) and every wanted in @entries[at].sources { was_found(wanted) }
  }

  claim if not fails Stopped(_) {
    Helper.run called
      or lacked_folder(@entries[at].step)
      or any wanted in @entries[at].sources { was_missed(wanted) }
  }

  claim before Survey.late_reason_from_sources(survey, _) { survey.is_fresh() }

  claim if succeeds {
    not Helper.run returned :crashed(_)
      and (result is none)
        == (Helper.run returned :done(_)
          and Survey.late_reason_from_sources(_, @entries[at].sources) returned none)
  }

  claim if fails Crash(crash) { crash.at == at and Helper.run returned :crashed(_) }

  entry = @entries[at]

  // The earlier steps may have taken minutes since the plan was made.
  var survey = Survey.new()
  early_reason =
    reason_from_folder(entry.step.folder) else survey.reason_from_sources(entry.sources)
  check_not_stopped()
  if early_reason is not none { return early_reason }

  outcome = await_helper(:replaying(entry.number), () => helper.run(entry.step))
  check_not_stopped()
  reason: Reason? = match outcome {
    :done(_) => survey.late_reason_from_sources(entry.sources)
    :failed(_, error, _) => "failed when it was replayed: {error}"
    :crashed(_) => fail Crash { at }
  }

  check_not_stopped()
  reason
}

// The steps after `done` that are needed, with the last one first.
fn Rebuild.steps_after(self, done: Position) -> List<Position> {
  claim every at: Position { result.has(at) == (at > done and @needs(at)) }
  claim every at in result {
    0 <= at < @entries.size and not @entries[at].step.is_export and not @blocked.has(at)
  }

  claim every i in 0..result.size, j in 0..i { result[i] < result[j] }

  @plan().replay.filter(at => at > done).reversed()
}

fn Rebuild.loses_any(self, tables: Set<Text>) -> Bool {
  claim result == any table in tables { @loses(table) }

  not tables.is_empty() and @plan().lost.any((table, _) => tables.has(table))
}

fn Rebuild.plan(self) -> Plan { plan(@entries, @blocked) }

fn Rebuild.block(edit self, at: Position, take reason: Reason) {
  claim @continues(old self) and identical(@crashed, old @crashed)
  claim every step: Position {
    @blocked.has(step) == (step == at or (old @blocked).has(step))
  }

  claim every step: Position { not @needs(step) or (step != at and (old self).needs(step)) }

  spec before = @blocked
  @blocked[at] = reason
  proof blocking_needs_no_more(steps_of(@entries), before, @blocked, 0)
}

// A shutdown kills the helper and cuts reads short, and that's no fault of any step's.
pub fn check_not_stopped() {
  if tasks.is_canceled() { fail Stopped {} }
}
