// Taking back the latest step, or an earlier one, with `undo`.
import tasks
import server/scenarios { CommandResult, write_file }
import ../main { with_daemon }
import ../toy { Bench, Toy, contents, restart_after_power_loss, run_all, session }

with Toy = Bench {}

fn with_five_steps(story: fn()) {
  with_daemon(() => {
    run_all(["load -w a", "filter -r a -w a", "one -w b", "add -r b -w b", "save -r a --export"])
    _ = Toy.take_runs()
    story()
  })
}

// The steps that `history` lists.
fn numbers() -> Text {
  session("history").stdout.lines().map(line => line.trim().cut(' ').0).join(" ")
}

test "an undo brings back what the step overwrote, and passes over exports" with scenarios {
  with_daemon(() => {
    run_all(["old -w a", "new -w a -w b", "save -r a --export"])
    _ = Toy.take_runs()
    expect session("undo") == CommandResult { stderr: "step 2 is undone\nsteps replayed: 1\n" }
    expect Toy.take_runs() == "| old"
    expect contents("a") == "old()"
    expect session("run show -r b").stderr == "there's no table named b\n"

    restart_after_power_loss()
    expect contents("a") == "old()"
    expect session("undo").exit_code == 0
    expect session("undo") == CommandResult { exit_code: 1, stderr: "there's no step to undo\n" }
  })
}

test "an undo that would lose a table has to be forced" with scenarios {
  with_daemon(() => {
    write_file("x.csv", "1")
    run_all(["x -s x.csv -w a", "one -w b", "two -w b", "three -w b"])
    write_file("x.csv", "2")
    refused = session("undo")
    expect refused.exit_code == 1 and refused.stderr.contains("a can't be rebuilt, because step 1")
    expect contents("a") == "x(1)" and contents("b") == "three()"

    forced = session("undo --force")
    expect forced.exit_code == 3 and forced.stderr.contains("a is lost")
    expect contents("b") == "two()"

    // There's nothing more to lose.
    expect session("undo").exit_code == 3 and contents("b") == "one()"
  })
}

test "an undo with a number takes back that step alone" with scenarios {
  with_five_steps(() => {
    expect session("undo 2")
      == CommandResult { stderr: "step 2 is undone\nsteps replayed: 1 3 4\n" }
    expect Toy.take_runs() == "| load one add" and numbers() == "1 3 4 5"
    if each(false, true) { restart_after_power_loss() }
    expect contents("a") == "load()" and contents("b") == "add(one())"
  })
}

test "an undo of a step that's missing or wrote no table is refused, even if it's forced"
    with scenarios {
  with_five_steps(() => {
    run_all(["show -r a", "gone -w c"])
    expect session("undo 7").exit_code == 0
    _ = Toy.take_runs()
    (number, why) = each(
      (5, "step 5 wrote no table, so it can't be undone"),
      (6, "step 6 wrote no table, so it can't be undone"),
      (7, "the history has no step 7"),
      (9, "the history has no step 9"),
    )

    expect session("undo {number}{each("", " --force")}")
      == CommandResult { exit_code: 1, stderr: "{why}\n" }
    expect Toy.take_runs() == "" and numbers() == "1 2 3 4 5 6"
  })
}

test "an undo takes one whole number from 1 up" with scenarios {
  with_five_steps(() => {
    expect session("undo {each("0", "-1", "two", "2.0", "2 4")}").exit_code == 2
    expect Toy.take_runs() == "" and numbers() == "1 2 3 4 5"
  })
}

test "an undo has to be forced if a later step read what it takes back" with scenarios {
  with_five_steps(() => {
    run_all(["count -r a -w c"])
    _ = Toy.take_runs()
    why = "because step 6 read what step 2 wrote, and can't be replayed without that step\n"
    expect session("undo 2") == CommandResult {
      exit_code: 1,
      stderr: "that would lose tables, so it has to be forced\nc can't be rebuilt, {why}",
    }

    expect Toy.take_runs() == "" and numbers() == "1 2 3 4 5 6"
    expect contents("c") == "count(filter(load()))"
    expect session("undo 2 --force") == CommandResult {
      exit_code: 3,
      stderr: "step 2 is undone\nsteps replayed: 1 3 4\nc is lost, {why}",
    }

    // Nothing gives step 6 the unfiltered table.
    restart_after_power_loss()
    expect session("rebuild --retry").exit_code == 3
    expect session("run show -r c").stderr == "c is lost, {why}" and contents("a") == "load()"
    expect session("undo 6").exit_code == 0
  })
}

test "a later undo can't go back to a table that was made from an undone step" with scenarios {
  with_five_steps(() => {
    run_all(["count -r a -w c", "other -w c"])
    expect session("undo 2").exit_code == 0
    if each(false, true) { restart_after_power_loss() }
    refused = session(each("undo", "undo 7"))
    expect refused.exit_code == 1 and refused.stderr.contains("c can't be rebuilt, because step 6")
    expect contents("c") == "other()"
  })
}

test "undos and a step that are sent at once take turns" with scenarios {
  with_five_steps(() => {
    Toy.set("load", :takes(1s))
    commands = ["undo 2", "run count -r a -w c", "undo 2"]
    results = simulate(only: [], () => tasks.map_index(3, at => session(commands[at])))
    expect results[1].exit_code == 0
    exit_codes = [results[0].exit_code, results[2].exit_code].sorted()
    if numbers() == "1 3 4 5 6" {
      expect exit_codes == [0, 1] and contents("c") == "count(load())"
    } else {
      expect numbers() == "1 2 3 4 5 6"
      expect exit_codes == [1, 1] and contents("c") == "count(filter(load()))"
    }
  })
}
