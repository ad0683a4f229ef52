// Decides which steps a fresh helper has to be given.
import ./entry { Entry, steps_of }
import ./steps { Position, Reason, Step }

// The steps that can't be replayed, and why.
pub type Blocked = Map<Position, Reason>

// The step whose version of `table` is there just before position `before`, or -1 if there's none.
pub spec fn maker(steps: [Step], before: Position, table: Text) -> Position {
  claim -1 <= result < steps.size
  claim result == -1 or (result < before and steps[result].writes.has(table))
  claim every at in 0..steps.size {
    if result < at < before { not steps[at].writes.has(table) }
  }

  if before <= 0 { return -1 }
  if before <= steps.size and steps[before - 1].writes.has(table) { return before - 1 }
  maker(steps, before - 1, table)
}

// Without the step at `gone`, its versions give way to those before it, and the others stay.
pub proof fn removal_keeps_makers(
  steps: [Step],
  gone: Position,
  fewer: [Step],
  before: Position,
  table: Text,
) {
  require 0 <= gone < steps.size and fewer.size == steps.size - 1 and 0 <= before <= fewer.size
  require every at in 0..fewer.size {
    identical(fewer[at], steps[if at < gone { at } else { at + 1 }])
  }

  spec was = maker(steps, if before < gone { before } else { before + 1 }, table)
  claim maker(fewer, before, table)
    == if was == gone { maker(steps, gone, table) } else if was < gone { was } else { was - 1 }

  decreases before

  if before > 0 { removal_keeps_makers(steps, gone, fewer, before - 1, table) }
}

// `replay` has the steps to run, in order. `lost` has the tables that can't be rebuilt, each with a
// blocked step that it depends on.
pub data Plan { replay: List<Position>, lost: Map<Text, Position> }

// Whether the step at `at` is blocked, or depends on one that is.
pub spec fn is_spoiled(steps: [Step], blocked: Blocked, at: Position) -> Bool {
  decreases max(at + 1, 0)

  if not (0 <= at < steps.size) { return false }
  blocked.has(at)
    or any table in steps[at].reads { is_spoiled(steps, blocked, maker(steps, at, table)) }
}

// Whether the last version of `table` depends on a blocked step.
pub spec fn is_lost(steps: [Step], blocked: Blocked, table: Text) -> Bool {
  is_spoiled(steps, blocked, maker(steps, steps.size, table))
}

// Whether the step at `at` made the last version of a table that isn't lost, or an input of a step
// that's needed.
pub spec fn is_needed(steps: [Step], blocked: Blocked, at: Position) -> Bool {
  decreases max(steps.size - at, 0)

  if not (0 <= at < steps.size) { return false }
  (any table in steps[at].writes {
    maker(steps, steps.size, table) == at and not is_spoiled(steps, blocked, at)
  })
    or any later in at + 1..steps.size {
      is_needed(steps, blocked, later)
        and any table in steps[later].reads { maker(steps, later, table) == at }
    }
}

// Blocking more steps never calls for one that was skipped before. So a replay that has to plan
// again partway through can go on from where it is.
pub proof fn blocking_needs_no_more(steps: [Step], few: Blocked, more: Blocked, from: Position) {
  require 0 <= from <= steps.size
  require every at, _ in few { more.has(at) }
  claim every at in from..steps.size {
    if is_needed(steps, more, at) {
      is_needed(steps, few, at) and not is_spoiled(steps, more, at)
    }
  }

  decreases steps.size - from

  if from < steps.size {
    blocking_needs_no_more(steps, few, more, from + 1)
    blocking_spoils_no_less(steps, few, more, steps.size)
  }
}

pub proof fn blocking_spoils_no_less(steps: [Step], few: Blocked, more: Blocked, end: Int) {
  require 0 <= end <= steps.size
  require every at, _ in few { more.has(at) }
  claim every at in 0..end {
    if is_spoiled(steps, few, at) { is_spoiled(steps, more, at) }
  }

  decreases end

  if end > 0 { blocking_spoils_no_less(steps, few, more, end - 1) }
}

// Plans to rebuild every table that doesn't depend on a step in `blocked`.
pub fn plan(entries: [Entry], blocked: Blocked) -> Plan {
  spec steps = steps_of(entries)

  // The order is the original one, and no step runs twice.
  claim every i in 0..result.replay.size, j in 0..i { result.replay[j] < result.replay[i] }

  // No export is repeated, and nothing runs that is blocked or depends on a step that is.
  claim every at in result.replay { 0 <= at < steps.size and not steps[at].is_export }
  claim every at in result.replay { not blocked.has(at) and not is_spoiled(steps, blocked, at) }

  // A table is reported just when it depends on a blocked step. Any other gets its last version.
  claim every table: Text {
    result.lost.has(table) == is_spoiled(steps, blocked, maker(steps, steps.size, table))
  }

  claim every table: Text {
    if maker(steps, steps.size, table) >= 0 and not result.lost.has(table) {
      result.replay.has(maker(steps, steps.size, table))
    }
  }

  claim every _, cause in result.lost { 0 <= cause < steps.size and blocked.has(cause) }

  // Each step finds the versions of its inputs that it found the first time.
  claim every at in result.replay {
    every table in steps[at].reads {
      if maker(steps, at, table) >= 0 { result.replay.has(maker(steps, at, table)) }
    }
  }

  // No step runs in vain.
  claim every at in result.replay {
    (any table in steps[at].writes {
      maker(steps, steps.size, table) == at and not result.lost.has(table)
    })
      or any later in result.replay {
        any table in steps[later].reads { maker(steps, later, table) == at }
      }
  }

  claim every at: Position { result.replay.has(at) == is_needed(steps, blocked, at) }

  lost = lost_tables(entries, blocked)
  goals = surviving_tables(entries, lost)
  chosen = needed_steps(entries, goals)
  proof needed_steps_are_sound(steps, blocked, goals, chosen, 0)
  proof needed_steps_are_exact(steps, blocked, goals, chosen, 0)

  Plan { replay: positions(chosen), lost }
}

// Works forward from the blocked steps to the tables whose last versions depend on them.
fn lost_tables(entries: [Entry], blocked: Blocked) -> Map<Text, Position> {
  spec steps = steps_of(entries)

  claim every table: Text {
    result.has(table) == is_spoiled(steps, blocked, maker(steps, steps.size, table))
  }

  claim every _, cause in result { 0 <= cause < steps.size and blocked.has(cause) }

  var lost = Map<Text, Position>()
  for at, entry in entries {
    invariant every table: Text {
      lost.has(table) == is_spoiled(steps, blocked, maker(steps, at, table))
    }

    cause: Position? = if blocked.has(at) { at } else { first_cause(lost, entry.step.reads) }
    set_causes(edit lost, entry.step.writes, cause)
  }

  lost
}

fn first_cause(lost: Map<Text, Position>, tables: [Text]) -> Position? {
  table = try tables.first_where(each => lost.has(each))
  lost.get(table)
}

fn set_causes(edit lost: Map<Text, Position>, tables: [Text], cause: Position?) {
  claim every table: Text {
    lost.get(table) == if tables.has(table) { cause } else { (old lost).get(table) }
  }

  for table in tables {
    if cause is some(at) { lost[table] = at } else { lost.swap_remove(table) }
  }
}

fn surviving_tables(entries: [Entry], lost: Map<Text, Position>) -> Set<Text> {
  spec steps = steps_of(entries)

  claim every table: Text {
    result.has(table) == (maker(steps, steps.size, table) >= 0 and not lost.has(table))
  }

  var tables = Set<Text>()
  for at, entry in entries {
    invariant every table: Text {
      tables.has(table) == (maker(steps, at, table) >= 0 and not lost.has(table))
    }

    tables.extend(entry.step.writes.filter(table => not lost.has(table)))
  }

  tables
}

fn positions(flags: [Bool]) -> List<Position> {
  claim every i in 0..result.size, j in 0..i { result[j] < result[i] }
  claim every at in result { 0 <= at < flags.size and flags[at] }
  claim every at in 0..flags.size {
    if flags[at] { result.has(at) }
  }

  var found = List<Position>()
  for at, flag in flags {
    if flag { found.push(at) }
  }

  found
}

// A goal that isn't spoiled can't need a step that is.
proof fn needed_steps_are_sound(
  steps: [Step],
  blocked: Blocked,
  goals: Set<Text>,
  chosen: [Bool],
  from: Position,
) {
  require 0 <= from <= steps.size and chosen.size == steps.size
  require every table in goals {
    not is_spoiled(steps, blocked, maker(steps, steps.size, table))
  }

  require every at in 0..steps.size { chosen[at] == is_used(steps, goals, chosen, at) }
  claim every at in from..steps.size {
    if chosen[at] { not is_spoiled(steps, blocked, at) }
  }

  decreases steps.size - from

  if from < steps.size {
    needed_steps_are_sound(steps, blocked, goals, chosen, from + 1)
  }
}

proof fn needed_steps_are_exact(
  steps: [Step],
  blocked: Blocked,
  goals: Set<Text>,
  chosen: [Bool],
  from: Position,
) {
  require 0 <= from <= steps.size and chosen.size == steps.size
  require every table: Text {
    goals.has(table)
      == (maker(steps, steps.size, table) >= 0 and not is_lost(steps, blocked, table))
  }

  require every at in 0..steps.size { chosen[at] == is_used(steps, goals, chosen, at) }
  claim every at in from..steps.size { chosen[at] == is_needed(steps, blocked, at) }
  decreases steps.size - from

  if from < steps.size {
    needed_steps_are_exact(steps, blocked, goals, chosen, from + 1)
  }
}

// Whether the step at `at` made the final version of a goal, or a version that a chosen step reads.
spec fn is_used(steps: [Step], goals: Set<Text>, chosen: [Bool], at: Position) -> Bool {
  (any table in goals { maker(steps, steps.size, table) == at })
    or any later in 0..min(steps.size, chosen.size) {
      chosen[later] and any table in steps[later].reads { maker(steps, later, table) == at }
    }
}

// Works backward from the tables in `goals`, and says of each step whether they depend on it.
fn needed_steps(entries: [Entry], goals: Set<Text>) -> List<Bool> {
  spec steps = steps_of(entries)

  claim result.size == steps.size
  claim every at in 0..steps.size { result[at] == is_used(steps, goals, result, at) }

  var chosen = List.filled(entries.size, false), wanted = goals
  for at, entry in reverse entries {
    invariant chosen.size == steps.size
    invariant every earlier in 0..at { not chosen[earlier] }
    invariant every done in at..steps.size { chosen[done] == is_used(steps, goals, chosen, done) }

    invariant every table: Text {
      wanted.has(table) == is_wanted(steps, goals, chosen, at, table)
    }

    if entry.step.writes.any(table => wanted.has(table)) {
      chosen[at] = true
      want_inputs(edit wanted, entry.step)
    }
  }

  chosen
}

// Whether the version of `table` from just before `at` is a goal, or is read by a chosen step.
spec fn is_wanted(
  steps: [Step],
  goals: Set<Text>,
  chosen: [Bool],
  at: Position,
  table: Text,
) -> Bool {
  (goals.has(table) and maker(steps, steps.size, table) < at)
    or any later in 0..min(steps.size, chosen.size) {
      later >= at
        and chosen[later]
        and steps[later].reads.has(table)
        and maker(steps, later, table) < at
    }
}

// Before a needed step, the tables that it replaces don't matter, and those that it reads do.
fn want_inputs(edit wanted: Set<Text>, step: Step) {
  claim every table: Text {
    wanted.has(table)
      == (step.reads.has(table) or ((old wanted).has(table) and not step.writes.has(table)))
  }

  for table in step.writes { wanted.swap_remove(table) }
  for table in step.reads { wanted.add(table) }
}
