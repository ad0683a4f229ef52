// Decides which steps a fresh helper has to be given. Steps are named by their positions.
import ./steps { Step }

// The step whose version of `table` is there just before position `before`, or -1 if there's none.
spec fn maker(steps: [Step], before: Int, table: Text) -> Int {
  claim -1 <= result < steps.size
  claim result == -1 or (result < before and steps[result].writes.has(table))
  claim every at in 0..steps.size {
    if result < at < before { not steps[at].writes.has(table) }
  }

  if before <= 0 { return -1 }
  if before <= steps.size and steps[before - 1].writes.has(table) { return before - 1 }
  maker(steps, before - 1, table)
}

// Whether the step at `at` made the final version of a goal, or a version that a chosen step reads.
spec fn is_used(steps: [Step], goals: Set<Text>, chosen: [Bool], at: Int) -> Bool {
  (any table in goals { maker(steps, steps.size, table) == at })
    or any later in 0..min(steps.size, chosen.size) {
      chosen[later] and any table in steps[later].reads { maker(steps, later, table) == at }
    }
}

// Works backward from the tables in `goals`, and says of each step whether they depend on it.
pub fn needed_steps(steps: [Step], goals: Set<Text>) -> List<Bool> {
  claim result.size == steps.size
  claim every at in 0..steps.size { result[at] == is_used(steps, goals, result, at) }

  var is_needed = List.filled(steps.size, false), wanted = goals
  for at, step in reverse steps {
    invariant is_needed.size == steps.size
    invariant every earlier in 0..at { not is_needed[earlier] }
    invariant every done in at..steps.size {
      is_needed[done] == is_used(steps, goals, is_needed, done)
    }

    invariant every table: Text {
      wanted.has(table) == is_wanted(steps, goals, is_needed, at, table)
    }

    if step.writes.any(table => wanted.has(table)) {
      is_needed[at] = true
      want_inputs(edit wanted, step)
    }
  }

  is_needed
}

// Whether the version of `table` from just before `at` is a goal, or is read by a chosen step.
spec fn is_wanted(steps: [Step], goals: Set<Text>, chosen: [Bool], at: Int, table: Text) -> Bool {
  (goals.has(table) and maker(steps, steps.size, table) < at)
    or any later in 0..min(steps.size, chosen.size) {
      later >= at
        and chosen[later]
        and steps[later].reads.has(table)
        and maker(steps, later, table) < at
    }
}

// Before a needed step, the tables that it replaces don't matter, and those that it reads do.
fn want_inputs(edit wanted: Set<Text>, step: Step) {
  claim every table: Text {
    wanted.has(table)
      == (step.reads.has(table) or ((old wanted).has(table) and not step.writes.has(table)))
  }

  for table in step.writes { wanted.swap_remove(table) }
  for table in step.reads { wanted.add(table) }
}
