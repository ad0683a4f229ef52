// What's kept when the disk refuses writes, the power fails or a process is killed.
import server/scenarios { HostProcess, power_loss, set_disk_fault, start_command, wait, write_file }
import ../main { in_scene, with_daemon }
import ../toy {
  Bench, Toy, contents, contents_after_faults, crash_helper, restart_after_power_loss, run_all,
  session, start_daemon,
}

with Toy = Bench {}

// Step 1 crashes in a replay while the disk refuses writes, and then the disk recovers.
fn daemon_with_unsaved_crash() -> HostProcess {
  daemon = start_daemon()
  run_all(["one -w a", "two -w b"])
  Toy.set("one", :crash)
  set_disk_fault(:error)
  result = session("rebuild")
  expect result.exit_code == 3 and result.stderr.contains("a is lost")
  set_disk_fault(:ok)
  _ = Toy.take_runs()
  daemon
}

test "whatever fails, a step that was done is kept, and no export is repeated" with scenarios {
  with_daemon(() => {
    run_all(["load -w a"])
    (cleaned, _) =
      simulate(() => (session("run clean -r a -w a"), session("run save -r a --export")))
    table = contents_after_faults("a")
    expect table == "clean(load())" or (table == "load()" and cleaned.exit_code != 0)
    expect Toy.take_runs().count("save") <= 1
  })
}

test "whatever fails, an undo that was done stays done, and takes back one step" with scenarios {
  with_daemon(() => {
    run_all(["load -w a", "clean -r a -w a"])
    undone = simulate(() => session("undo"))
    table = contents_after_faults("a")
    was_told_done = undone.exit_code is 0 | 3  // A fault may kill the client too.
    expect table == "load()" or (table == "clean(load())" and not was_told_done)
  })
}

test "whatever fails, an undo by number stays done, and asking again takes back no other step"
    with scenarios {
  set_time_limit(120s)
  with_daemon(() => {
    run_all(["load -w a", "clean -r a -w a", "other -w b"])
    results = simulate(() => [session("undo 2"), session("undo 2")])
    table = contents_after_faults("a")
    was_told_done = results.any(result => result.exit_code is 0 | 3)
    expect table == "load()" or (table == "clean(load())" and not was_told_done)
    expect contents("b") == "other()"
  })
}

test "a step that can't be recorded leaves no trace in the tables" with scenarios {
  with_daemon(() => {
    run_all(["load -w a"])
    set_disk_fault(:error)
    result = session("run clean -r a -w a")
    set_disk_fault(:ok)
    expect result.exit_code == 1 and result.stderr.contains("the step ran, but wasn't recorded")
    expect contents("a") == "load()"
  })
}

test "an undo or a retry that can't be recorded does nothing" with scenarios {
  with_daemon(() => {
    run_all(["load -w a", "clean -r a -w a"])
    _ = Toy.take_runs()
    set_disk_fault(:error)
    result = session(each("undo", "undo 2", "rebuild --retry"))
    set_disk_fault(:ok)
    expect result.exit_code == 1 and result.stderr.contains("wasn't recorded")
    expect Toy.take_runs() == "" and contents("a") == "clean(load())"

    restart_after_power_loss()
    expect contents("a") == "clean(load())"
  })
}

test "a crash in a replay is remembered even if the disk refuses it" with scenarios {
  with_daemon(() => {
    run_all(["one -w a", "two -w b"])
    Toy.set("one", :crash)
    _ = Toy.take_runs()
    set_disk_fault(:error)
    _ = crash_helper()
    set_disk_fault(:ok)
    expect session("rebuild").exit_code == 3
    expect Toy.take_runs() == "boom | one | two | two"
  })
}

test "a history that's cut short opens with its earlier steps, and says so" with scenarios {
  in_scene(() => {
    daemon = start_daemon()
    run_all(["load -w a", "clean -r a -w a"])
    daemon.signal(:term)
    wait(1s)
    whole = scenarios.read_file_bytes("s/history.0") else panic("the log starts in this file")
    cut = whole.find_bytes("clean") else panic("a record has its step's code")
    write_file("s/history.0", whole[..cut])
    expect start_daemon().stderr().contains("history.torn")
    expect contents("a") == "load()"
  })
}

test "a daemon that starts on a full disk records steps as soon as there's room" with scenarios {
  with_daemon(() => {
    run_all(["load -w a"])
    power_loss()
    set_disk_fault(:full)
    _ = start_daemon()
    for _ in 0..each(0, 1, 40) { expect session("run other -w b").exit_code == 1 }
    set_disk_fault(:ok)
    run_all(["clean -r a -w a"])
    restart_after_power_loss()
    expect contents("a") == "clean(load())"
  })
}

test "a crash that the disk refused is saved with the next step or undo" with scenarios {
  in_scene(() => {
    daemon = daemon_with_unsaved_crash()
    (command, exit_code, replayed) =
      each(("run three -w c", 0, "| two three"), ("run show -r b", 0, "| two"), ("undo", 3, "|"))

    expect session(command).exit_code == exit_code
    daemon.signal(:kill)
    wait(1s)
    _ = Toy.take_runs()
    _ = start_daemon()
    expect Toy.take_runs() == replayed
    expect session("run show -r a").stderr.starts_with("a is lost, because step 1 crashed")
  })
}

test "a crash in an undo's own replay is saved by its reply, if the disk is back" with scenarios {
  with_daemon(() => {
    run_all(["slow -w z", "one -w a", "two -w b"])
    Toy.set("slow", :takes(1m))
    Toy.set("one", :crash)
    client = start_command("s undo")
    wait(1s)
    set_disk_fault(:error)
    wait(90s)  // The second helper is halfway through its replay.
    set_disk_fault(:ok)
    expect client.wait_for_exit(1m) == 3

    _ = Toy.take_runs()
    restart_after_power_loss()
    wait(5m)
    expect Toy.take_runs() == "| slow"
  })
}

test "a crash that the disk refused is saved when the daemon is stopped" with scenarios {
  in_scene(() => {
    daemon = daemon_with_unsaved_crash()
    is_busy = each(false, true)
    if is_busy {
      Toy.set("spin", :takes(24h))
      _ = start_command("s run spin")
      wait(1s)
    }

    daemon.signal(each(:term, :int, :hup))
    expect daemon.wait_for_exit(5s) is not none
    _ = Toy.take_runs()
    restart_after_power_loss()
    expect Toy.take_runs() == "| two"
    expect session("run show -r a").stderr.starts_with("a is lost, because step 1 crashed")
  })
}

test "a crash that the disk refused stays cleared after a retry" with scenarios {
  in_scene(() => {
    daemon = daemon_with_unsaved_crash()
    Toy.mend("one")
    expect session("rebuild --retry").exit_code == 0
    run_all(["three -w c"])
    daemon.signal(each(:term, :kill))
    wait(1s)
    _ = start_daemon()
    expect contents("a") == "one()" and contents("b") == "two()" and contents("c") == "three()"
  })
}
