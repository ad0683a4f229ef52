// These run the real daemon and clients on a simulated machine. The scripts in test/ use real ones.
import tasks
import server/scenarios { CommandResult, run_command, start_command, wait }
import ./toy { Bench, Toy, contents, run_all, session, start_daemon }

with Toy = Bench {}

fn in_scene(story: fn()) {
  scenarios.run(main, autostart: false, other_programs: _ => toy.helper_main(), story)
}

fn with_daemon(story: fn()) {
  in_scene(() => {
    _ = start_daemon()
    _ = Toy.take_runs()
    story()
  })
}

test "tables stay loaded between commands" with scenarios {
  with_daemon(() => {
    run_all(["load -w a", "clean -r a -w b"])
    expect contents("b") == "clean(load())"
    expect Toy.take_runs() == "load clean show"
  })
}

test "a step's failure is passed on" with scenarios {
  with_daemon(() => {
    Toy.set("typo", :clean_failure)
    expect session("run typo -w a") == CommandResult { exit_code: 1, stderr: "oops\n" }
  })
}

test "an export can't write a table" with scenarios {
  with_daemon(() => {
    expect session("run save --export -w a").exit_code == 2
    expect Toy.take_runs() == ""
  })
}

test "steps that are sent at once run one at a time, and none is lost" with scenarios {
  with_daemon(() => {
    run_all(["load -w a"])
    Toy.set("add", :takes(1s))
    simulate(only: [], () => { _ = tasks.map_index(3, _ => run_all(["add -r a -w a"])) })
    expect contents("a") == "add(add(add(load())))"
  })
}

test "a client that leaves withdraws a step that's waiting, but not one that has begun"
    with scenarios {
  with_daemon(() => {
    Toy.set("load", :takes(1m))
    running = start_command("s run load -w a")
    wait(1s)
    waiting = start_command("s run other -w a")
    wait(1s)
    for each in [running, waiting] { each.signal(:kill) }
    expect contents("a") == "load()"
  })
}

test "a client says when there's no daemon" with scenarios {
  in_scene(() => { expect session("run load -w a").exit_code == 2 })
}

test "the daemon stops if its helper can't start" with scenarios {
  in_scene(() => {
    Toy.set("|", :crash)
    result = run_command("s serve --helper toy")
    expect result.exit_code == 1 and result.stderr.contains("exited with code 9")
  })
}
