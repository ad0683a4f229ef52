// What's replayed after a crash, a failure or a restart, and what happens if the replay goes wrong.
import server/scenarios { CommandResult, power_loss, wait }
import ../main { in_scene, with_daemon }
import ../toy {
  Bench, Toy, contents, crash_helper, restart_after_power_loss, run_all, session, start_daemon,
}

with Toy = Bench {}

test "a crash replays just the steps that are needed, in order" with scenarios {
  with_daemon(() => {
    run_all(["old -w a", "load -w a", "clean -r a -w b", "save -r b --export", "again -w a"])
    _ = Toy.take_runs()
    Toy.set("boom", :crash)
    expect session("run boom -r b -w b") == CommandResult {
      exit_code: 1,
      stderr: "the helper exited with code 9, and the step won't be replayed\n"
        + "steps replayed: 2 3 5\n",
    }

    expect Toy.take_runs() == "boom | load clean again"
    expect contents("a") == "again()" and contents("b") == "clean(load())"
  })
}

test "the tables come back after the daemon stops, however it stops" with scenarios {
  in_scene(() => {
    daemon = start_daemon()
    run_all(["load -w a", "clean -r a -w a", "save -r a --export"])
    match each(0..3) {
      0 => daemon.signal(:term)
      1 => daemon.signal(:kill)
      else => power_loss()
    }

    wait(1s)
    _ = Toy.take_runs()
    _ = start_daemon()
    expect Toy.take_runs() == "| load clean"
    expect contents("a") == "clean(load())"
  })
}

test "a failure forces a rebuild only if it may have spoiled a table" with scenarios {
  with_daemon(() => {
    run_all(["load -w a"])
    Toy.set("typo", :clean_failure)
    Toy.set("mess", :messy_failure)
    for step in ["typo -r a -w a", "mess -r a -w b", "mess -r a -w a"] {
      expect session("run {step}").exit_code == 1
    }

    expect Toy.take_runs() == "load typo mess mess | load"
    expect contents("a") == "load()"
    expect session("run show -r b").stderr == "there's no table named b\n"
  })
}

test "a step that crashes in a replay isn't run again, even after a restart" with scenarios {
  with_daemon(() => {
    run_all(["one -w a", "two -w b", "three -r b -w c", "four -w d"])
    Toy.set("two", :crash)
    _ = Toy.take_runs()
    expect crash_helper().stderr.contains("c is lost, because step 2 crashed the helper")
    expect Toy.take_runs() == "boom | one two | one four"

    restart_after_power_loss()
    expect Toy.take_runs() == "| one four"
    expect session("run show -r c").stderr.starts_with("c is lost")
  })
}

test "a step that fails in a replay loses only what depends on it" with scenarios {
  with_daemon(() => {
    run_all(["one -w a", "two -r a -w b", "three -r a -w a", "four -r a -w c", "five -r b -w d"])
    Toy.set("three", :messy_failure)
    _ = Toy.take_runs()
    expect crash_helper().stderr.contains("a is lost, because step 3 failed when it was replayed")
    expect Toy.take_runs() == "boom | one two three five"
    expect contents("d") == "five(two(one()))" and session("run show -r a").exit_code == 1

    run_all(["fresh -w a"])
    expect contents("a") == "fresh()"
  })
}

test "a replay that meets a failure and then crashes goes on without any of those steps"
    with scenarios {
  with_daemon(() => {
    run_all(["one -w a", "two -w b", "three -w c", "four -r b -r c -w c", "five -w d", "six -w e"])
    run_all(["save -r a --export", "seven -r a -w f"])
    Toy.set("two", :messy_failure)
    for code in ["five", "six"] { Toy.set(code, :crash) }
    _ = Toy.take_runs()
    expect crash_helper().stderr.contains("steps replayed: 1 8\n")
    expect Toy.take_runs() == "boom | one two five | one six | one seven"
    expect contents("f") == "seven(one())"
  })
}

test "a shutdown during a replay isn't blamed on the step" with scenarios {
  with_daemon(() => {
    run_all(["load -w a"])
    power_loss()
    Toy.set("load", :takes(1m))
    daemon = start_daemon()
    daemon.signal(:term)
    expect daemon.wait_for_exit(5s) == 143
    _ = start_daemon()
    expect contents("a") == "load()"
  })
}

test "a step that crashed in a replay is tried again only on request" with scenarios {
  with_daemon(() => {
    run_all(["load -w a"])
    Toy.set("load", :crash)
    _ = crash_helper()
    Toy.mend("load")
    expect session("rebuild").exit_code == 3
    expect session("rebuild --retry").exit_code == 0

    restart_after_power_loss()
    expect contents("a") == "load()"
  })
}

test "if a fresh helper can't start, the next step tries again" with scenarios {
  with_daemon(() => {
    run_all(["load -w a", "clean -r a -w a"])
    Toy.set("|", :crash)
    undone = session("undo")
    expect undone.exit_code == 3 and undone.stderr.contains("the helper can't be started")
    expect session("run show -r a").exit_code == 1

    Toy.mend("|")
    expect contents("a") == "load()"
  })
}

test "a helper that dies while it's idle is rebuilt without waiting for a command" with scenarios {
  with_daemon(() => {
    Toy.set("leak", :late_crash)
    run_all(["load -w a", "leak"])
    wait(5m)
    expect Toy.take_runs() == "load leak | load"
    expect session("run show -r a") == CommandResult { stdout: "load()" }
  })
}

test "a helper that keeps dying isn't restarted forever" with scenarios {
  with_daemon(() => {
    Toy.set("leak", :late_crash)
    run_all(["leak -w a"])
    wait(10m)
    expect Toy.take_runs() == "leak | leak"
    expect session("status").stdout == "idle\na  step 1  lost, because there's no helper\n"

    Toy.mend("leak")
    expect contents("a") == "leak()"
  })
}
