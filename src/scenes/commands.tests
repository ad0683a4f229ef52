// The everyday use of `serve`, `run`, `status`, `history` and `interrupt`.
import tasks
import server/scenarios { CommandResult, remove_file, run_command, start_command, wait, write_file }
import ../main { in_scene, with_daemon }
import ../toy { Bench, Toy, contents, crash_helper, restart_after_power_loss, run_all, session }

with Toy = Bench {}

test "tables stay loaded between commands" with scenarios {
  with_daemon(() => {
    run_all(["load -w a", "clean -r a -w b"])
    expect contents("b") == "clean(load())"
    expect Toy.take_runs() == "load clean show"
  })
}

test "a step's failure is passed on" with scenarios {
  with_daemon(() => {
    Toy.set("typo", :clean_failure)
    expect session("run typo -w a")
      == CommandResult { exit_code: 1, stderr: "the step failed: oops\n" }
  })
}

test "an export can't write a table" with scenarios {
  with_daemon(() => {
    expect session("run save --export -w a").exit_code == 2
    expect Toy.take_runs() == ""
  })
}

test "steps that are sent at once run one at a time, and none is lost" with scenarios {
  with_daemon(() => {
    run_all(["load -w a"])
    Toy.set("add", :takes(1s))
    simulate(only: [], () => { _ = tasks.map_index(3, _ => run_all(["add -r a -w a"])) })
    expect contents("a") == "add(add(add(load())))"
  })
}

test "a client that leaves withdraws a step that's waiting, but not one that has begun"
    with scenarios {
  with_daemon(() => {
    Toy.set("load", :takes(1m))
    running = start_command("s run load -w a")
    wait(1s)
    waiting = start_command("s run other -w a")
    wait(1s)
    for each in [running, waiting] { each.signal(:kill) }
    expect contents("a") == "load()"
  })
}

test "a client says when there's no daemon" with scenarios {
  in_scene(() => { expect session("run load -w a").exit_code == 2 })
}

test "the daemon stops if its helper can't start" with scenarios {
  in_scene(() => {
    Toy.set("|", :crash)
    result = run_command("s serve --helper toy")
    expect result.exit_code == 1 and result.stderr.contains("exited with code 9")
  })
}

test "a second daemon leaves the first alone" with scenarios {
  with_daemon(() => {
    expect run_command("s serve --helper toy").exit_code == 1
    run_all(["load -w a"])
    expect Toy.take_runs() == "load"
  })
}

test "the status and the history show what's there" with scenarios {
  with_daemon(() => {
    write_file("x.csv", "1")
    run_all(["x -s x.csv -w b", "wrong -w a"])
    expect session("undo").exit_code == 0
    run_all(["clean -r b -w a", "save -r a --export"])
    expect session("status").stdout == "idle\na  step 3  ready\nb  step 1  ready\n"
    expect session("history").stdout
      == "1  x.csv -> b     x\n3  b -> a         clean\n4  a -> (export)  save\n"

    remove_file("x.csv")
    _ = crash_helper()
    expect session("status").stdout.contains("a  step 3  lost, because step 1 loaded")
  })
}

test "a step that never ends can be seen and interrupted" with scenarios {
  with_daemon(() => {
    run_all(["load -w a"])
    expect session("interrupt").exit_code == 1
    Toy.set("spin", :takes(24h))
    client = start_command("s run spin -r a -w a")
    wait(1s)
    expect session("status").stdout == "running a step\na  step 1  ready\n"
    expect session("interrupt").exit_code == 0
    expect client.wait_for_exit(1s) == 1 and client.stderr().contains("was interrupted")
    expect Toy.take_runs() == "load spin | load"
  })
}

test "an interrupted replay goes on without that step" with scenarios {
  with_daemon(() => {
    run_all(["one -w a", "two -w b"])
    Toy.set("one", :takes(24h))
    restart_after_power_loss()
    expect session("status").stdout == "replaying step 1\n"
    expect session("interrupt").exit_code == 0
    expect contents("b") == "two()" and session("run show -r a").exit_code == 1
  })
}
