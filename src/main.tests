// These run the real daemon and clients on a simulated machine. The scripts in test/ use real ones.
import file_details
import tasks
import unix { FakeProcess }
import server/scenarios {
  CommandResult, HostProcess, run_command, power_loss, remove_file, set_disk_fault, start_command,
  wait, write_file,
}
import ./toy {
  Bench, Toy, Trouble, contents, contents_after_faults, crash_helper, restart_after_power_loss,
  run_all, session, start_daemon,
}

with Toy = Bench {}

// Runs a story on a fresh machine, which has no daemon yet.
pub fn in_scene(story: fn()) {
  scenarios.run(main, autostart: false, other_programs: name => run_program(name), story)
}

// The same, with a daemon that's serving an empty session.
pub fn with_daemon(story: fn()) {
  in_scene(() => {
    _ = start_daemon()
    _ = Toy.take_runs()
    story()
  })
}

// The programs that a scene has besides main.
fn run_program(name: Str) -> u8 {
  match name {
    "guest" => run_as_guest()
    "in_scratch" => run_in_scratch()
    else => toy.helper_main()
  }
}

// The scene's own user is root, and this is main as another.
fn run_as_guest() -> u8 {
  var process = FakeProcess.new()
  process.own_user = 1000
  with Process = take process { main() }
}

const scratch = "/here/scratch"

// A scene's programs all start in /here, so this stands in for a client in another folder.
fn run_in_scratch() -> u8 {
  options = cli.read<Options>("session") catch e { return cli.report(e) }
  :run(code, Declarations { reads, writes, .. }) = options.action else panic("it only runs steps")
  client.send(options.folder.path(), :run(Step { code, folder: scratch, reads, writes }))
}

pub type Scratch = folder | missing | file

pub fn set_scratch(state: Scratch) {
  scenarios.main_host().run_function(() => {
    {
      io.remove(scratch)
      if state is :folder { io.make_folders(scratch) }
      if state is :file { io.save(scratch, "") }
    } catch e {
      panic("{e}")
    }
  })
}

test "tables stay loaded between commands" with scenarios {
  with_daemon(() => {
    run_all(["load -w a", "clean -r a -w b"])
    expect contents("b") == "clean(load())"
    expect Toy.take_runs() == "load clean show"
  })
}

test "a step's failure is passed on" with scenarios {
  with_daemon(() => {
    Toy.set("typo", :clean_failure)
    expect session("run typo -w a")
      == CommandResult { exit_code: 1, stderr: "the step failed: oops\n" }
  })
}

test "an export can't write a table" with scenarios {
  with_daemon(() => {
    expect session("run save --export -w a").exit_code == 2
    expect Toy.take_runs() == ""
  })
}

test "steps that are sent at once run one at a time, and none is lost" with scenarios {
  with_daemon(() => {
    run_all(["load -w a"])
    Toy.set("add", :takes(1s))
    simulate(only: [], () => { _ = tasks.map_index(3, _ => run_all(["add -r a -w a"])) })
    expect contents("a") == "add(add(add(load())))"
  })
}

test "a client that leaves withdraws a step that's waiting, but not one that has begun"
    with scenarios {
  with_daemon(() => {
    Toy.set("load", :takes(1m))
    running = start_command("s run load -w a")
    wait(1s)
    waiting = start_command("s run other -w a")
    wait(1s)
    for each in [running, waiting] { each.signal(:kill) }
    expect contents("a") == "load()"
  })
}

test "a client says when there's no daemon" with scenarios {
  in_scene(() => { expect session("run load -w a").exit_code == 2 })
}

test "the daemon stops if its helper can't start" with scenarios {
  in_scene(() => {
    Toy.set("|", :crash)
    result = run_command("s serve --helper toy")
    expect result.exit_code == 1 and result.stderr.contains("exited with code 9")
  })
}

test "a crash replays just the steps that are needed, in order" with scenarios {
  with_daemon(() => {
    run_all(["old -w a", "load -w a", "clean -r a -w b", "save -r b --export", "again -w a"])
    _ = Toy.take_runs()
    Toy.set("boom", :crash)
    expect session("run boom -r b -w b") == CommandResult {
      exit_code: 1,
      stderr: "the helper exited with code 9, and the step won't be replayed\n"
        + "steps replayed: 2 3 5\n",
    }

    expect Toy.take_runs() == "boom | load clean again"
    expect contents("a") == "again()" and contents("b") == "clean(load())"
  })
}

test "the tables come back after the daemon stops, however it stops" with scenarios {
  in_scene(() => {
    daemon = start_daemon()
    run_all(["load -w a", "clean -r a -w a", "save -r a --export"])
    match each(0..3) {
      0 => daemon.signal(:term)
      1 => daemon.signal(:kill)
      else => power_loss()
    }

    wait(1s)
    _ = Toy.take_runs()
    _ = start_daemon()
    expect Toy.take_runs() == "| load clean"
    expect contents("a") == "clean(load())"
  })
}

test "a failure forces a rebuild only if it may have spoiled a table" with scenarios {
  with_daemon(() => {
    run_all(["load -w a"])
    Toy.set("typo", :clean_failure)
    Toy.set("mess", :messy_failure)
    for step in ["typo -r a -w a", "mess -r a -w b", "mess -r a -w a"] {
      expect session("run {step}").exit_code == 1
    }

    expect Toy.take_runs() == "load typo mess mess | load"
    expect contents("a") == "load()"
    expect session("run show -r b").stderr == "there's no table named b\n"
  })
}

test "a step that crashes in a replay isn't run again, even after a restart" with scenarios {
  with_daemon(() => {
    run_all(["one -w a", "two -w b", "three -r b -w c", "four -w d"])
    Toy.set("two", :crash)
    _ = Toy.take_runs()
    expect crash_helper().stderr.contains("c is lost, because step 2 crashed the helper")
    expect Toy.take_runs() == "boom | one two | one four"

    restart_after_power_loss()
    expect Toy.take_runs() == "| one four"
    expect session("run show -r c").stderr.starts_with("c is lost")
  })
}

test "a step that fails in a replay loses only what depends on it" with scenarios {
  with_daemon(() => {
    run_all(["one -w a", "two -r a -w b", "three -r a -w a", "four -r a -w c", "five -r b -w d"])
    Toy.set("three", :messy_failure)
    _ = Toy.take_runs()
    expect crash_helper().stderr.contains("a is lost, because step 3 failed when it was replayed")
    expect Toy.take_runs() == "boom | one two three five"
    expect contents("d") == "five(two(one()))" and session("run show -r a").exit_code == 1

    run_all(["fresh -w a"])
    expect contents("a") == "fresh()"
  })
}

test "a replay that meets a failure and then crashes goes on without any of those steps"
    with scenarios {
  with_daemon(() => {
    run_all(["one -w a", "two -w b", "three -w c", "four -r b -r c -w c", "five -w d", "six -w e"])
    run_all(["save -r a --export", "seven -r a -w f"])
    Toy.set("two", :messy_failure)
    for code in ["five", "six"] { Toy.set(code, :crash) }
    _ = Toy.take_runs()
    expect crash_helper().stderr.contains("steps replayed: 1 8\n")
    expect Toy.take_runs() == "boom | one two five | one six | one seven"
    expect contents("f") == "seven(one())"
  })
}

test "a shutdown during a replay isn't blamed on the step" with scenarios {
  with_daemon(() => {
    run_all(["load -w a"])
    power_loss()
    Toy.set("load", :takes(1m))
    daemon = start_daemon()
    daemon.signal(:term)
    expect daemon.wait_for_exit(5s) == 143
    _ = start_daemon()
    expect contents("a") == "load()"
  })
}

test "a second daemon leaves the first alone" with scenarios {
  with_daemon(() => {
    expect run_command("s serve --helper toy").exit_code == 1
    run_all(["load -w a"])
    expect Toy.take_runs() == "load"
  })
}

test "a daemon answers nothing from another user, even root" with scenarios {
  in_scene(() => {
    daemon = start_command("s serve --helper toy", program: "guest")
    wait(1s)
    expect session(
      each("run load -w a", "undo", "rebuild", "refresh", "status", "history", "interrupt")
    )
      == CommandResult {
        exit_code: 2,
        stderr: "session: the daemon didn't answer, so this may or may not have been done\n",
      }

    expect Toy.take_runs() == "|" and daemon.exit_code() is none
  })
}

test "a client sends nothing to another user's daemon" with scenarios {
  in_scene(() => {
    _ = start_daemon()
    expect run_command("s run load -w a", program: "guest")
      == CommandResult { exit_code: 2, stderr: "session: that daemon is another user's\n" }
    expect Toy.take_runs() == "|"
  })
}

data Access { owner: Int, mode: Int }

fn set_access(path: Path, access: Access) {
  scenarios.main_host().edit_disk((edit disk) => {
    with Fs, Disk, FileInfo, FileControl = edit disk {
      {
        file_details.chmod(path, access.mode)
        file_details.chown(path, access.owner, none)
      } catch e {
        panic("{e}")
      }
    }
  })
}

test "a history that another user put in the folder isn't replayed" with scenarios {
  with_daemon(() => {
    run_all(["planted -w a"])
    power_loss()
    _ = Toy.take_runs()
    set_access("s", Access { owner: 0, mode: 0o777 })
    set_access("s/history.0", Access { owner: 1000, mode: 0o600 })
    set_access("s/history.1", Access { owner: 1000, mode: 0o600 })
    daemon = start_daemon()
    expect Toy.take_runs() == ""
    expect daemon.exit_code() == 1 and daemon.stderr().contains("another user")
  })
}

test "a session is served just if nobody else could have written its history" with scenarios {
  with_daemon(() => {
    run_all(["load -w a"])
    power_loss()
    _ = Toy.take_runs()
    paths: List<Path> = ["s", "s/history.0", "s/history.1"]
    (access, is_safe) = each(
      (Access { owner: 0, mode: 0o700 }, true),
      (Access { owner: 0, mode: 0o755 }, true),
      (Access { owner: 0, mode: 0o720 }, false),
      (Access { owner: 0, mode: 0o702 }, false),
      (Access { owner: 1000, mode: 0o700 }, false),
    )

    set_access(paths[each(0..3)], access)
    daemon = start_daemon()
    expect Toy.take_runs() == if is_safe { "| load" } else { "" }
    expect daemon.exit_code() == if is_safe { none } else { 1 }
  })
}

test "a changed source is reported with all that depends on it, and the rest is rebuilt"
    with scenarios {
  with_daemon(() => {
    write_file("x.csv", "1")
    write_file("y.csv", "2")
    run_all(["x -s x.csv -w a", "y -s y.csv -w b", "join -r a -r b -w c"])
    write_file("x.csv", "9")
    write_file("y.csv", "2")  // Only the contents count.
    _ = Toy.take_runs()

    report = crash_helper().stderr.lines()
    expect report.size == 4 and report[1] == "steps replayed: 2"
    expect report[2].starts_with("a is lost, because step 1 loaded /")
    expect report[3].starts_with("c is lost") and report[3].ends_with("x.csv, which has changed")
    expect session("run more -r c -w d").exit_code == 1
    expect Toy.take_runs() == "boom | y"
    expect contents("b") == "y(2)"

    run_all(["x -s x.csv -w a", "join -r a -r b -w c"])
    expect not crash_helper().stderr.contains("lost")
    expect contents("c") == "join(x(9),y(2))"
  })
}

test "a missing source is reported, unless its step isn't needed" with scenarios {
  with_daemon(() => {
    write_file("x.csv", "1")
    run_all(["x -s x.csv -w a"])
    remove_file("x.csv")
    expect crash_helper().stderr.contains("x.csv, which can't be read")
    expect session("run x -s x.csv -w a").stderr.starts_with("a source can't be read")
    run_all(["other -w a"])
    expect not crash_helper().stderr.contains("lost")
  })
}

test "a step isn't recorded if its source changes while it runs" with scenarios {
  with_daemon(() => {
    write_file("x.csv", "1")
    run_all(["first -w a"])
    Toy.set("x", :takes(1m))
    client = start_command("s run x -s x.csv -w a")
    wait(1s)
    write_file("x.csv", "2")
    expect client.wait_for_exit(2m) == 1 and client.stderr().contains("changed while it ran")
    expect contents("a") == "first()"
  })
}

test "a source that changes during a replay is reported" with scenarios {
  with_daemon(() => {
    write_file("x.csv", "1")
    run_all(["slow -w z", "x -s x.csv -w a", "clean -r a -w b"])
    (running, how) = each(("slow", "has changed"), ("x", "changed during the replay"))
    Toy.set(running, :takes(1m))
    restart_after_power_loss()
    write_file("x.csv", "2")
    expect session("run show -r b").stderr.contains("x.csv, which {how}")
    expect contents("z") == "slow()"
  })
}

test "a source that's saved unchanged before its step is replayed loses nothing" with scenarios {
  with_daemon(() => {
    write_file("x.csv", "1")
    run_all(["slow -w z", "x -s x.csv -w a"])
    Toy.set("slow", :takes(1m))
    restart_after_power_loss()
    write_file("x.csv", "1")
    expect contents("a") == "x(1)"
  })
}

test "a step isn't given a source that changed earlier in the replay" with scenarios {
  with_daemon(() => {
    write_file("x.csv", "1")
    run_all(["slow -w z", "x -s x.csv -w a"])
    Toy.set("slow", :takes(1m))
    _ = Toy.take_runs()
    restart_after_power_loss()
    write_file("x.csv", "half written")
    Toy.set("x", :crash)
    wait(5m)
    expect Toy.take_runs() == "| slow"

    write_file("x.csv", "1")
    Toy.mend("x")
    expect session("rebuild").exit_code == 0 and contents("a") == "x(1)"
  })
}

test "a source that's removed during a replay is reported" with scenarios {
  with_daemon(() => {
    write_file("x.csv", "1")
    run_all(["x -s x.csv -w a"])
    Toy.set("x", :takes(1m))
    restart_after_power_loss()
    remove_file("x.csv")
    expect session("run show -r a").stderr.contains("x.csv, which changed during the replay")
  })
}

test "a step isn't sent to a folder that was removed earlier in the replay" with scenarios {
  with_daemon(() => {
    set_scratch(:folder)
    run_all(["slow -w z"])
    expect run_command("s run one -w a", program: "in_scratch").exit_code == 0
    Toy.set("slow", :takes(1m))
    _ = Toy.take_runs()
    restart_after_power_loss()
    set_scratch(:missing)
    expect session("run show -r a").stderr
      == "a is lost, because step 2 ran in /here/scratch, which is missing\n"
    expect Toy.take_runs() == "| slow"
  })
}

test "each source is checked against what its own step loaded" with scenarios {
  with_daemon(() => {
    write_file("x.csv", "1")
    write_file("y.csv", "1")
    run_all(["early -s y.csv -s x.csv -w a"])
    write_file("x.csv", "2")
    run_all(["late -s y.csv -s x.csv -w b"])
    expect crash_helper().stderr.contains("steps replayed: 2\na is lost")

    write_file("x.csv", "1")
    expect crash_helper().stderr.contains("steps replayed: 1\nb is lost")
  })
}

test "a rebuild brings tables back once their source is put back" with scenarios {
  with_daemon(() => {
    write_file("x.csv", "1")
    run_all(["x -s x.csv -w a"])
    write_file("x.csv", "2")
    expect session("rebuild").exit_code == 1 and contents("a") == "x(1)"
    expect session("rebuild --force").exit_code == 3

    write_file("x.csv", "1")
    expect session("rebuild") == CommandResult { stderr: "steps replayed: 1\n" }
    expect contents("a") == "x(1)"
  })
}

test "a step that crashed in a replay is tried again only on request" with scenarios {
  with_daemon(() => {
    run_all(["load -w a"])
    Toy.set("load", :crash)
    _ = crash_helper()
    Toy.mend("load")
    expect session("rebuild").exit_code == 3
    expect session("rebuild --retry").exit_code == 0

    restart_after_power_loss()
    expect contents("a") == "load()"
  })
}

test "if a fresh helper can't start, the next step tries again" with scenarios {
  with_daemon(() => {
    run_all(["load -w a", "clean -r a -w a"])
    Toy.set("|", :crash)
    undone = session("undo")
    expect undone.exit_code == 3 and undone.stderr.contains("the helper can't be started")
    expect session("run show -r a").exit_code == 1

    Toy.mend("|")
    expect contents("a") == "load()"
  })
}

test "the status and the history show what's there" with scenarios {
  with_daemon(() => {
    write_file("x.csv", "1")
    run_all(["x -s x.csv -w b", "wrong -w a"])
    expect session("undo").exit_code == 0
    run_all(["clean -r b -w a", "save -r a --export"])
    expect session("status").stdout == "idle\na  step 3  ready\nb  step 1  ready\n"
    expect session("history").stdout
      == "1  x.csv -> b     x\n3  b -> a         clean\n4  a -> (export)  save\n"

    remove_file("x.csv")
    _ = crash_helper()
    expect session("status").stdout.contains("a  step 3  lost, because step 1 loaded")
  })
}

test "a step that never ends can be seen and interrupted" with scenarios {
  with_daemon(() => {
    run_all(["load -w a"])
    expect session("interrupt").exit_code == 1
    Toy.set("spin", :takes(24h))
    client = start_command("s run spin -r a -w a")
    wait(1s)
    expect session("status").stdout == "running a step\na  step 1  ready\n"
    expect session("interrupt").exit_code == 0
    expect client.wait_for_exit(1s) == 1 and client.stderr().contains("was interrupted")
    expect Toy.take_runs() == "load spin | load"
  })
}

test "an interrupted replay goes on without that step" with scenarios {
  with_daemon(() => {
    run_all(["one -w a", "two -w b"])
    Toy.set("one", :takes(24h))
    restart_after_power_loss()
    expect session("status").stdout == "replaying step 1\n"
    expect session("interrupt").exit_code == 0
    expect contents("b") == "two()" and session("run show -r a").exit_code == 1
  })
}

test "a helper that dies while it's idle is rebuilt without waiting for a command" with scenarios {
  with_daemon(() => {
    Toy.set("leak", :late_crash)
    run_all(["load -w a", "leak"])
    wait(5m)
    expect Toy.take_runs() == "load leak | load"
    expect session("run show -r a") == CommandResult { stdout: "load()" }
  })
}

test "a helper that keeps dying isn't restarted forever" with scenarios {
  with_daemon(() => {
    Toy.set("leak", :late_crash)
    run_all(["leak -w a"])
    wait(10m)
    expect Toy.take_runs() == "leak | leak"
    expect session("status").stdout == "idle\na  step 1  lost, because there's no helper\n"

    Toy.mend("leak")
    expect contents("a") == "leak()"
  })
}
