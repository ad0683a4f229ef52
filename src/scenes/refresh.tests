// Taking in changed sources with `refresh`.
import tasks
import server/scenarios {
  CommandResult, HostProcess, remove_file, set_disk_fault, start_command, wait, write_file,
}
import ../main { in_scene, with_daemon }
import ../toy {
  Bench, Toy, Trouble, contents, crash_helper, restart_after_power_loss, run_all, session,
  start_daemon,
}

with Toy = Bench {}

// Steps 1 and 2 rest on x.csv, which has changed since, and the export is step 3.
fn daemon_with_changed_source() -> HostProcess {
  daemon = start_daemon()
  write_file("x.csv", "1")
  run_all(["x -s x.csv -w b", "clean -r b -w a", "save -r a --export", "other -w c"])
  write_file("x.csv", "2")
  _ = Toy.take_runs()
  daemon
}

fn with_changed_source(story: fn()) {
  in_scene(() => {
    _ = daemon_with_changed_source()
    story()
  })
}

const taken_in = "source /here/x.csv\ntable a\ntable b\nstale export 3\n"

// The living helper still has the old tables, and the history still expects the old contents.
fn expect_nothing_taken_in() {
  expect contents("a") == "clean(x(1))"
  restart_after_power_loss()
  expect session("run show -r a").stderr.ends_with("x.csv, which has changed\n")
}

test "a refresh replays the new contents, and from then on the old ones are a change"
    with scenarios {
  with_changed_source(() => {
    expect session(each("refresh", "refresh x.csv", "refresh /here/x.csv ./x.csv"))
      == CommandResult { stdout: taken_in, stderr: "steps replayed: 1 2 4\n" }
    expect Toy.take_runs() == "| x clean other" and contents("a") == "clean(x(2))"

    restart_after_power_loss()
    expect contents("a") == "clean(x(2))"
    expect session("undo") == CommandResult { stderr: "step 4 is undone\nsteps replayed: 1 2\n" }

    // Steps 5 and 6 showed `a`, so the refresh took no number.
    run_all(["next -w d"])
    expect session("status").stdout.contains("d  step 7")

    write_file("x.csv", "1")
    expect session("rebuild").exit_code == 1
  })
}

test "a dry run says what a refresh would take in, and does nothing" with scenarios {
  with_changed_source(() => {
    expect session("refresh --dry-run{each("", " --force")}") == CommandResult { stdout: taken_in }
    expect Toy.take_runs() == ""
    expect_nothing_taken_in()
  })
}

test "a refresh with nothing to take in names the unreadable sources, and leaves the helper"
    with scenarios {
  with_changed_source(() => {
    remove_file("x.csv")
    expect session(each("refresh", "refresh --force --retry")) == CommandResult {
      stderr: "there's nothing to take in\n/here/x.csv can't be read: no such file or folder\n",
    }

    expect Toy.take_runs() == "" and contents("a") == "clean(x(1))"
  })
}

test "a file that can't be taken in refuses the whole refresh" with scenarios {
  with_changed_source(() => {
    write_file("unused.csv", "2")
    name = each("unused.csv", "missing.csv", "s")
    result = session("refresh x.csv {name}{each("", " --dry-run", " --force")}")
    expect result.exit_code == 1 and result.stdout == "" and result.stderr.contains("/here/{name}")
    expect Toy.take_runs() == ""
    expect_nothing_taken_in()
  })
}

test "a refresh is given up at the step that loses a ready table" with scenarios {
  with_changed_source(() => {
    (trouble, reason) = each(
      (Trouble.messy_failure, "failed when it was replayed: oops"),
      (Trouble.crash, "crashed the helper when it was replayed"),
    )

    Toy.set("clean", trouble)
    expect session("refresh") == CommandResult {
      exit_code: 1,
      stderr: "nothing was taken in, because it would lose tables\n"
        + "a can't be rebuilt, because step 2 {reason}\n",
    }

    expect Toy.take_runs() == "| x clean" and contents("a") == "clean(x(1))"
    write_file("x.csv", "1")
    Toy.mend("clean")
    restart_after_power_loss()
    expect contents("b") == "x(1)" and (contents("a") == "") == (trouble is :crash)
  })
}

test "a refresh is given up if the fresh helper can't start" with scenarios {
  with_changed_source(() => {
    Toy.set("|", :crash)
    result = session("refresh")
    expect result.exit_code == 1 and result.stderr.contains("the helper can't be started")
    Toy.mend("|")
    expect_nothing_taken_in()
  })
}

test "a refresh is given up if its source changes again during the replay" with scenarios {
  with_changed_source(() => {
    Toy.set("x", :takes(1m))
    client = start_command("s refresh")
    wait(1s)
    write_file("x.csv", "3")
    expect client.wait_for_exit(2m) == 1 and client.stderr().contains("changed during the replay")
    expect_nothing_taken_in()
  })
}

test "a refresh can be seen, and an interrupt kills only the fresh helper" with scenarios {
  with_changed_source(() => {
    Toy.set("clean", :takes(24h))
    client = start_command("s refresh")
    wait(1s)
    expect session("status").stdout.starts_with("replaying step 2\na  step 2  ready\n")
    expect session("interrupt").exit_code == 0
    expect client.wait_for_exit(5s) == 1 and client.stderr().contains("step 2 crashed")
    expect Toy.take_runs() == "| x clean" and contents("a") == "clean(x(1))"
  })
}

test "a refresh goes on if the old helper dies, and still isn't kept if it loses a table"
    with scenarios {
  with_changed_source(() => {
    Toy.set("leak", :late_crash)
    Toy.set("x", :takes(5m))
    is_broken = each(false, true)
    if is_broken { Toy.set("clean", :clean_failure) }
    run_all(["leak"])
    expect start_command("s refresh").wait_for_exit(10m) == if is_broken { 1 } else { 0 }
    expect contents("a") == if is_broken { "" } else { "clean(x(2))" }
    expect contents("c") == "other()"
    expect Toy.take_runs()
      .starts_with(if is_broken { "leak | x clean | other" } else { "leak | x clean other show" })
  })
}

test "a refresh takes nothing in if the daemon ends during its replay" with scenarios {
  in_scene(() => {
    daemon = daemon_with_changed_source()
    Toy.set("clean", :takes(1m))
    _ = start_command("s refresh")
    wait(1s)
    daemon.signal(each(:term, :kill))
    wait(5s)
    Toy.mend("clean")
    write_file("x.csv", "1")
    _ = start_daemon()
    expect contents("a") == "clean(x(1))"
  })
}

test "a refresh that can't be recorded leaves the tables" with scenarios {
  with_changed_source(() => {
    set_disk_fault(:error)
    result = session(each("refresh", "refresh --force"))
    set_disk_fault(:ok)
    expect result.exit_code == 1
      and result.stdout == ""
      and result.stderr.contains("wasn't recorded")
    expect_nothing_taken_in()
  })
}

test "a refresh that's known to lose a ready table has to be forced" with scenarios {
  with_changed_source(() => {
    write_file("y.csv", "1")
    run_all(["y -s y.csv -w d"])
    write_file("y.csv", "2")
    _ = Toy.take_runs()
    expect session(each("refresh x.csv", "refresh x.csv --dry-run")) == CommandResult {
      exit_code: 1,
      stderr: "that would lose tables, so it has to be forced\n"
        + "d can't be rebuilt, because step 5 loaded /here/y.csv, which has changed\n",
    }

    expect session("refresh x.csv --force --dry-run") == CommandResult { stdout: taken_in }
    expect Toy.take_runs() == "" and contents("d") == "y(1)"

    expect session("refresh x.csv --force") == CommandResult {
      exit_code: 3,
      stdout: taken_in,
      stderr: "steps replayed: 1 2 4\n"
        + "d is lost, because step 5 loaded /here/y.csv, which has changed\n",
    }

    expect session("refresh").stdout == "source /here/y.csv\ntable d\n" and contents("d") == "y(2)"
  })
}

test "a forced refresh keeps the new contents, whatever happens in its replay" with scenarios {
  with_changed_source(() => {
    (code, trouble, exit_code) = each(
      ("clean", Trouble.messy_failure, 3),
      ("|", Trouble.crash, 3),
      ("clean", Trouble.takes(24h), -1),  // The power fails first.
    )

    Toy.set(code, trouble)
    expect (start_command("s refresh --force").wait_for_exit(1m) else -1) == exit_code
    Toy.mend(code)
    restart_after_power_loss()
    expect contents("a") == "clean(x(2))"
  })
}

test "a step that crashed in a refresh is retried on request, and cleared only if that's done"
    with scenarios {
  with_changed_source(() => {
    Toy.set("x", :crash)
    expect session("refresh").exit_code == 1 and Toy.take_runs() == "| x"
    Toy.mend("x")
    Toy.set("clean", :clean_failure)
    expect session("refresh --retry --dry-run") == CommandResult { stdout: taken_in }
    expect session("refresh --retry").exit_code == 1 and Toy.take_runs() == "| x clean"

    Toy.mend("clean")
    refused = session("refresh")
    expect refused.exit_code == 1 and refused.stderr.contains("step 1 crashed")
    expect Toy.take_runs() == "" and contents("a") == "clean(x(1))"

    expect session(each("refresh --retry", "refresh --retry --force")).exit_code == 0
    restart_after_power_loss()
    expect contents("a") == "clean(x(2))"
  })
}

test "a step that crashes again in a refresh that's done keeps its mark" with scenarios {
  with_changed_source(() => {
    for code in ["clean", "other"] { Toy.set(code, :crash) }
    write_file("x.csv", "1")
    _ = crash_helper()
    write_file("x.csv", "2")
    Toy.mend("other")
    _ = Toy.take_runs()
    expect session(each("refresh --retry", "refresh --retry --force")).exit_code == 3
    expect Toy.take_runs() == "| x clean | x other"

    restart_after_power_loss()
    expect Toy.take_runs() == "| x other"
  })
}

test "whatever fails, a refresh takes in all of its files or none" with scenarios {
  set_time_limit(120s)
  with_daemon(() => {
    for name in ["x", "y"] { write_file(name, "1") }
    run_all(["x -s x -w a", "y -s y -w b"])
    for name in ["x", "y"] { write_file(name, "2") }

    // With no FILE, a forced refresh would rightly pass over a source that a fault makes
    // unreadable.
    command = each("refresh", "refresh x y", "refresh --force x y")
    result = simulate(() => session(command))
    restart_after_power_loss()

    // This retries, since a helper that a fault killed counts as a crash.
    is_taken_in = session("rebuild --retry").exit_code == 0
    if not is_taken_in {
      could_read_neither = command == "refresh" and result.stderr.count("can't be read") == 2
      expect result.stdout == "" and (result.exit_code is not 0 | 3 or could_read_neither)
      for name in ["x", "y"] { write_file(name, "1") }
      expect session("rebuild").exit_code == 0
    }

    version = if is_taken_in { 2 } else { 1 }
    expect contents("a") == "x({version})" and contents("b") == "y({version})"
  })
}

test "refreshes and a step that are sent at once take turns" with scenarios {
  with_changed_source(() => {
    Toy.set("x", :takes(1s))
    commands = ["refresh", "run more -r a -w a", "refresh"]
    results = simulate(only: [], () => tasks.map_index(3, at => session(commands[at])))
    expect results.all(result => result.exit_code == 0)
    expect results.count(result => result.stdout == taken_in) == 1
    expect contents("a") == "more(clean(x(2)))"
  })
}
