// Sources that change and folders that go, before a replay or during one.
import server/scenarios { CommandResult, remove_file, run_command, start_command, wait, write_file }
import ../main { set_scratch, with_daemon }
import ../toy { Bench, Toy, contents, crash_helper, restart_after_power_loss, run_all, session }

with Toy = Bench {}

test "a changed source is reported with all that depends on it, and the rest is rebuilt"
    with scenarios {
  with_daemon(() => {
    write_file("x.csv", "1")
    write_file("y.csv", "2")
    run_all(["x -s x.csv -w a", "y -s y.csv -w b", "join -r a -r b -w c"])
    write_file("x.csv", "9")
    write_file("y.csv", "2")  // Only the contents count.
    _ = Toy.take_runs()

    report = crash_helper().stderr.lines()
    expect report.size == 4 and report[1] == "steps replayed: 2"
    expect report[2].starts_with("a is lost, because step 1 loaded /")
    expect report[3].starts_with("c is lost") and report[3].ends_with("x.csv, which has changed")
    expect session("run more -r c -w d").exit_code == 1
    expect Toy.take_runs() == "boom | y"
    expect contents("b") == "y(2)"

    run_all(["x -s x.csv -w a", "join -r a -r b -w c"])
    expect not crash_helper().stderr.contains("lost")
    expect contents("c") == "join(x(9),y(2))"
  })
}

test "a missing source is reported, unless its step isn't needed" with scenarios {
  with_daemon(() => {
    write_file("x.csv", "1")
    run_all(["x -s x.csv -w a"])
    remove_file("x.csv")
    expect crash_helper().stderr.contains("x.csv, which can't be read")
    expect session("run x -s x.csv -w a").stderr.starts_with("a source can't be read")
    run_all(["other -w a"])
    expect not crash_helper().stderr.contains("lost")
  })
}

test "a step isn't recorded if its source changes while it runs" with scenarios {
  with_daemon(() => {
    write_file("x.csv", "1")
    run_all(["first -w a"])
    Toy.set("x", :takes(1m))
    client = start_command("s run x -s x.csv -w a")
    wait(1s)
    write_file("x.csv", "2")
    expect client.wait_for_exit(2m) == 1 and client.stderr().contains("changed while it ran")
    expect contents("a") == "first()"
  })
}

test "a source that changes during a replay is reported" with scenarios {
  with_daemon(() => {
    write_file("x.csv", "1")
    run_all(["slow -w z", "x -s x.csv -w a", "clean -r a -w b"])
    (running, how) = each(("slow", "has changed"), ("x", "changed during the replay"))
    Toy.set(running, :takes(1m))
    restart_after_power_loss()
    write_file("x.csv", "2")
    expect session("run show -r b").stderr.contains("x.csv, which {how}")
    expect contents("z") == "slow()"
  })
}

test "a source that's saved unchanged before its step is replayed loses nothing" with scenarios {
  with_daemon(() => {
    write_file("x.csv", "1")
    run_all(["slow -w z", "x -s x.csv -w a"])
    Toy.set("slow", :takes(1m))
    restart_after_power_loss()
    write_file("x.csv", "1")
    expect contents("a") == "x(1)"
  })
}

test "a step isn't given a source that changed earlier in the replay" with scenarios {
  with_daemon(() => {
    write_file("x.csv", "1")
    run_all(["slow -w z", "x -s x.csv -w a"])
    Toy.set("slow", :takes(1m))
    _ = Toy.take_runs()
    restart_after_power_loss()
    write_file("x.csv", "half written")
    Toy.set("x", :crash)
    wait(5m)
    expect Toy.take_runs() == "| slow"

    write_file("x.csv", "1")
    Toy.mend("x")
    expect session("rebuild").exit_code == 0 and contents("a") == "x(1)"
  })
}

test "a source that's removed during a replay is reported" with scenarios {
  with_daemon(() => {
    write_file("x.csv", "1")
    run_all(["x -s x.csv -w a"])
    Toy.set("x", :takes(1m))
    restart_after_power_loss()
    remove_file("x.csv")
    expect session("run show -r a").stderr.contains("x.csv, which changed during the replay")
  })
}

test "a step isn't sent to a folder that was removed earlier in the replay" with scenarios {
  with_daemon(() => {
    set_scratch(:folder)
    run_all(["slow -w z"])
    expect run_command("s run one -w a", program: "in_scratch").exit_code == 0
    Toy.set("slow", :takes(1m))
    _ = Toy.take_runs()
    restart_after_power_loss()
    set_scratch(:missing)
    expect session("run show -r a").stderr
      == "a is lost, because step 2 ran in /here/scratch, which is missing\n"
    expect Toy.take_runs() == "| slow"
  })
}

test "each source is checked against what its own step loaded" with scenarios {
  with_daemon(() => {
    write_file("x.csv", "1")
    write_file("y.csv", "1")
    run_all(["early -s y.csv -s x.csv -w a"])
    write_file("x.csv", "2")
    run_all(["late -s y.csv -s x.csv -w b"])
    expect crash_helper().stderr.contains("steps replayed: 2\na is lost")

    write_file("x.csv", "1")
    expect crash_helper().stderr.contains("steps replayed: 1\nb is lost")
  })
}

test "a rebuild brings tables back once their source is put back" with scenarios {
  with_daemon(() => {
    write_file("x.csv", "1")
    run_all(["x -s x.csv -w a"])
    write_file("x.csv", "2")
    expect session("rebuild").exit_code == 1 and contents("a") == "x(1)"
    expect session("rebuild --force").exit_code == 3

    write_file("x.csv", "1")
    expect session("rebuild") == CommandResult { stderr: "steps replayed: 1\n" }
    expect contents("a") == "x(1)"
  })
}
