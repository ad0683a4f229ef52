// These run the real daemon and clients on a simulated machine. The scripts in test/ use real ones.
import file_details
import tasks
import unix { FakeProcess }
import server/scenarios {
  CommandResult, HostProcess, run_command, power_loss, remove_file, set_disk_fault, start_command,
  wait, write_file,
}
import ./toy {
  Bench, Toy, Trouble, contents, contents_after_faults, crash_helper, restart_after_power_loss,
  run_all, session, start_daemon,
}

with Toy = Bench {}

// Runs a story on a fresh machine, which has no daemon yet.
pub fn in_scene(story: fn()) {
  scenarios.run(main, autostart: false, other_programs: name => run_program(name), story)
}

// The same, with a daemon that's serving an empty session.
pub fn with_daemon(story: fn()) {
  in_scene(() => {
    _ = start_daemon()
    _ = Toy.take_runs()
    story()
  })
}

// The programs that a scene has besides main.
fn run_program(name: Str) -> u8 {
  match name {
    "guest" => run_as_guest()
    "in_scratch" => run_in_scratch()
    else => toy.helper_main()
  }
}

// The scene's own user is root, and this is main as another.
fn run_as_guest() -> u8 {
  var process = FakeProcess.new()
  process.own_user = 1000
  with Process = take process { main() }
}

const scratch = "/here/scratch"

// A scene's programs all start in /here, so this stands in for a client in another folder.
fn run_in_scratch() -> u8 {
  options = cli.read<Options>("session") catch e { return cli.report(e) }
  :run(code, Declarations { reads, writes, .. }) = options.action else panic("it only runs steps")
  client.send(options.folder.path(), :run(Step { code, folder: scratch, reads, writes }))
}

pub type Scratch = folder | missing | file

pub fn set_scratch(state: Scratch) {
  scenarios.main_host().run_function(() => {
    {
      io.remove(scratch)
      if state is :folder { io.make_folders(scratch) }
      if state is :file { io.save(scratch, "") }
    } catch e {
      panic("{e}")
    }
  })
}

test "tables stay loaded between commands" with scenarios {
  with_daemon(() => {
    run_all(["load -w a", "clean -r a -w b"])
    expect contents("b") == "clean(load())"
    expect Toy.take_runs() == "load clean show"
  })
}

test "a step's failure is passed on" with scenarios {
  with_daemon(() => {
    Toy.set("typo", :clean_failure)
    expect session("run typo -w a")
      == CommandResult { exit_code: 1, stderr: "the step failed: oops\n" }
  })
}

test "an export can't write a table" with scenarios {
  with_daemon(() => {
    expect session("run save --export -w a").exit_code == 2
    expect Toy.take_runs() == ""
  })
}

test "steps that are sent at once run one at a time, and none is lost" with scenarios {
  with_daemon(() => {
    run_all(["load -w a"])
    Toy.set("add", :takes(1s))
    simulate(only: [], () => { _ = tasks.map_index(3, _ => run_all(["add -r a -w a"])) })
    expect contents("a") == "add(add(add(load())))"
  })
}

test "a client that leaves withdraws a step that's waiting, but not one that has begun"
    with scenarios {
  with_daemon(() => {
    Toy.set("load", :takes(1m))
    running = start_command("s run load -w a")
    wait(1s)
    waiting = start_command("s run other -w a")
    wait(1s)
    for each in [running, waiting] { each.signal(:kill) }
    expect contents("a") == "load()"
  })
}

test "a client says when there's no daemon" with scenarios {
  in_scene(() => { expect session("run load -w a").exit_code == 2 })
}

test "the daemon stops if its helper can't start" with scenarios {
  in_scene(() => {
    Toy.set("|", :crash)
    result = run_command("s serve --helper toy")
    expect result.exit_code == 1 and result.stderr.contains("exited with code 9")
  })
}

test "a crash replays just the steps that are needed, in order" with scenarios {
  with_daemon(() => {
    run_all(["old -w a", "load -w a", "clean -r a -w b", "save -r b --export", "again -w a"])
    _ = Toy.take_runs()
    Toy.set("boom", :crash)
    expect session("run boom -r b -w b") == CommandResult {
      exit_code: 1,
      stderr: "the helper exited with code 9, and the step won't be replayed\n"
        + "steps replayed: 2 3 5\n",
    }

    expect Toy.take_runs() == "boom | load clean again"
    expect contents("a") == "again()" and contents("b") == "clean(load())"
  })
}

test "the tables come back after the daemon stops, however it stops" with scenarios {
  in_scene(() => {
    daemon = start_daemon()
    run_all(["load -w a", "clean -r a -w a", "save -r a --export"])
    match each(0..3) {
      0 => daemon.signal(:term)
      1 => daemon.signal(:kill)
      else => power_loss()
    }

    wait(1s)
    _ = Toy.take_runs()
    _ = start_daemon()
    expect Toy.take_runs() == "| load clean"
    expect contents("a") == "clean(load())"
  })
}

test "a failure forces a rebuild only if it may have spoiled a table" with scenarios {
  with_daemon(() => {
    run_all(["load -w a"])
    Toy.set("typo", :clean_failure)
    Toy.set("mess", :messy_failure)
    for step in ["typo -r a -w a", "mess -r a -w b", "mess -r a -w a"] {
      expect session("run {step}").exit_code == 1
    }

    expect Toy.take_runs() == "load typo mess mess | load"
    expect contents("a") == "load()"
    expect session("run show -r b").stderr == "there's no table named b\n"
  })
}

test "a step that crashes in a replay isn't run again, even after a restart" with scenarios {
  with_daemon(() => {
    run_all(["one -w a", "two -w b", "three -r b -w c", "four -w d"])
    Toy.set("two", :crash)
    _ = Toy.take_runs()
    expect crash_helper().stderr.contains("c is lost, because step 2 crashed the helper")
    expect Toy.take_runs() == "boom | one two | one four"

    restart_after_power_loss()
    expect Toy.take_runs() == "| one four"
    expect session("run show -r c").stderr.starts_with("c is lost")
  })
}

test "a step that fails in a replay loses only what depends on it" with scenarios {
  with_daemon(() => {
    run_all(["one -w a", "two -r a -w b", "three -r a -w a", "four -r a -w c", "five -r b -w d"])
    Toy.set("three", :messy_failure)
    _ = Toy.take_runs()
    expect crash_helper().stderr.contains("a is lost, because step 3 failed when it was replayed")
    expect Toy.take_runs() == "boom | one two three five"
    expect contents("d") == "five(two(one()))" and session("run show -r a").exit_code == 1

    run_all(["fresh -w a"])
    expect contents("a") == "fresh()"
  })
}

test "a replay that meets a failure and then crashes goes on without any of those steps"
    with scenarios {
  with_daemon(() => {
    run_all(["one -w a", "two -w b", "three -w c", "four -r b -r c -w c", "five -w d", "six -w e"])
    run_all(["save -r a --export", "seven -r a -w f"])
    Toy.set("two", :messy_failure)
    for code in ["five", "six"] { Toy.set(code, :crash) }
    _ = Toy.take_runs()
    expect crash_helper().stderr.contains("steps replayed: 1 8\n")
    expect Toy.take_runs() == "boom | one two five | one six | one seven"
    expect contents("f") == "seven(one())"
  })
}

test "a shutdown during a replay isn't blamed on the step" with scenarios {
  with_daemon(() => {
    run_all(["load -w a"])
    power_loss()
    Toy.set("load", :takes(1m))
    daemon = start_daemon()
    daemon.signal(:term)
    expect daemon.wait_for_exit(5s) == 143
    _ = start_daemon()
    expect contents("a") == "load()"
  })
}

test "a second daemon leaves the first alone" with scenarios {
  with_daemon(() => {
    expect run_command("s serve --helper toy").exit_code == 1
    run_all(["load -w a"])
    expect Toy.take_runs() == "load"
  })
}

test "a daemon answers nothing from another user, even root" with scenarios {
  in_scene(() => {
    daemon = start_command("s serve --helper toy", program: "guest")
    wait(1s)
    expect session(
      each("run load -w a", "undo", "rebuild", "refresh", "status", "history", "interrupt")
    )
      == CommandResult {
        exit_code: 2,
        stderr: "session: the daemon didn't answer, so this may or may not have been done\n",
      }

    expect Toy.take_runs() == "|" and daemon.exit_code() is none
  })
}

test "a client sends nothing to another user's daemon" with scenarios {
  in_scene(() => {
    _ = start_daemon()
    expect run_command("s run load -w a", program: "guest")
      == CommandResult { exit_code: 2, stderr: "session: that daemon is another user's\n" }
    expect Toy.take_runs() == "|"
  })
}

data Access { owner: Int, mode: Int }

fn set_access(path: Path, access: Access) {
  scenarios.main_host().edit_disk((edit disk) => {
    with Fs, Disk, FileInfo, FileControl = edit disk {
      {
        file_details.chmod(path, access.mode)
        file_details.chown(path, access.owner, none)
      } catch e {
        panic("{e}")
      }
    }
  })
}

test "a history that another user put in the folder isn't replayed" with scenarios {
  with_daemon(() => {
    run_all(["planted -w a"])
    power_loss()
    _ = Toy.take_runs()
    set_access("s", Access { owner: 0, mode: 0o777 })
    set_access("s/history.0", Access { owner: 1000, mode: 0o600 })
    set_access("s/history.1", Access { owner: 1000, mode: 0o600 })
    daemon = start_daemon()
    expect Toy.take_runs() == ""
    expect daemon.exit_code() == 1 and daemon.stderr().contains("another user")
  })
}

test "a session is served just if nobody else could have written its history" with scenarios {
  with_daemon(() => {
    run_all(["load -w a"])
    power_loss()
    _ = Toy.take_runs()
    paths: List<Path> = ["s", "s/history.0", "s/history.1"]
    (access, is_safe) = each(
      (Access { owner: 0, mode: 0o700 }, true),
      (Access { owner: 0, mode: 0o755 }, true),
      (Access { owner: 0, mode: 0o720 }, false),
      (Access { owner: 0, mode: 0o702 }, false),
      (Access { owner: 1000, mode: 0o700 }, false),
    )

    set_access(paths[each(0..3)], access)
    daemon = start_daemon()
    expect Toy.take_runs() == if is_safe { "| load" } else { "" }
    expect daemon.exit_code() == if is_safe { none } else { 1 }
  })
}

test "a changed source is reported with all that depends on it, and the rest is rebuilt"
    with scenarios {
  with_daemon(() => {
    write_file("x.csv", "1")
    write_file("y.csv", "2")
    run_all(["x -s x.csv -w a", "y -s y.csv -w b", "join -r a -r b -w c"])
    write_file("x.csv", "9")
    write_file("y.csv", "2")  // Only the contents count.
    _ = Toy.take_runs()

    report = crash_helper().stderr.lines()
    expect report.size == 4 and report[1] == "steps replayed: 2"
    expect report[2].starts_with("a is lost, because step 1 loaded /")
    expect report[3].starts_with("c is lost") and report[3].ends_with("x.csv, which has changed")
    expect session("run more -r c -w d").exit_code == 1
    expect Toy.take_runs() == "boom | y"
    expect contents("b") == "y(2)"

    run_all(["x -s x.csv -w a", "join -r a -r b -w c"])
    expect not crash_helper().stderr.contains("lost")
    expect contents("c") == "join(x(9),y(2))"
  })
}

test "a missing source is reported, unless its step isn't needed" with scenarios {
  with_daemon(() => {
    write_file("x.csv", "1")
    run_all(["x -s x.csv -w a"])
    remove_file("x.csv")
    expect crash_helper().stderr.contains("x.csv, which can't be read")
    expect session("run x -s x.csv -w a").stderr.starts_with("a source can't be read")
    run_all(["other -w a"])
    expect not crash_helper().stderr.contains("lost")
  })
}

test "a step isn't recorded if its source changes while it runs" with scenarios {
  with_daemon(() => {
    write_file("x.csv", "1")
    run_all(["first -w a"])
    Toy.set("x", :takes(1m))
    client = start_command("s run x -s x.csv -w a")
    wait(1s)
    write_file("x.csv", "2")
    expect client.wait_for_exit(2m) == 1 and client.stderr().contains("changed while it ran")
    expect contents("a") == "first()"
  })
}

test "a source that changes during a replay is reported" with scenarios {
  with_daemon(() => {
    write_file("x.csv", "1")
    run_all(["slow -w z", "x -s x.csv -w a", "clean -r a -w b"])
    (running, how) = each(("slow", "has changed"), ("x", "changed during the replay"))
    Toy.set(running, :takes(1m))
    restart_after_power_loss()
    write_file("x.csv", "2")
    expect session("run show -r b").stderr.contains("x.csv, which {how}")
    expect contents("z") == "slow()"
  })
}

test "a source that's saved unchanged before its step is replayed loses nothing" with scenarios {
  with_daemon(() => {
    write_file("x.csv", "1")
    run_all(["slow -w z", "x -s x.csv -w a"])
    Toy.set("slow", :takes(1m))
    restart_after_power_loss()
    write_file("x.csv", "1")
    expect contents("a") == "x(1)"
  })
}

test "a step isn't given a source that changed earlier in the replay" with scenarios {
  with_daemon(() => {
    write_file("x.csv", "1")
    run_all(["slow -w z", "x -s x.csv -w a"])
    Toy.set("slow", :takes(1m))
    _ = Toy.take_runs()
    restart_after_power_loss()
    write_file("x.csv", "half written")
    Toy.set("x", :crash)
    wait(5m)
    expect Toy.take_runs() == "| slow"

    write_file("x.csv", "1")
    Toy.mend("x")
    expect session("rebuild").exit_code == 0 and contents("a") == "x(1)"
  })
}

test "a source that's removed during a replay is reported" with scenarios {
  with_daemon(() => {
    write_file("x.csv", "1")
    run_all(["x -s x.csv -w a"])
    Toy.set("x", :takes(1m))
    restart_after_power_loss()
    remove_file("x.csv")
    expect session("run show -r a").stderr.contains("x.csv, which changed during the replay")
  })
}

test "a step isn't sent to a folder that was removed earlier in the replay" with scenarios {
  with_daemon(() => {
    set_scratch(:folder)
    run_all(["slow -w z"])
    expect run_command("s run one -w a", program: "in_scratch").exit_code == 0
    Toy.set("slow", :takes(1m))
    _ = Toy.take_runs()
    restart_after_power_loss()
    set_scratch(:missing)
    expect session("run show -r a").stderr
      == "a is lost, because step 2 ran in /here/scratch, which is missing\n"
    expect Toy.take_runs() == "| slow"
  })
}

test "each source is checked against what its own step loaded" with scenarios {
  with_daemon(() => {
    write_file("x.csv", "1")
    write_file("y.csv", "1")
    run_all(["early -s y.csv -s x.csv -w a"])
    write_file("x.csv", "2")
    run_all(["late -s y.csv -s x.csv -w b"])
    expect crash_helper().stderr.contains("steps replayed: 2\na is lost")

    write_file("x.csv", "1")
    expect crash_helper().stderr.contains("steps replayed: 1\nb is lost")
  })
}

test "an undo brings back what the step overwrote, and passes over exports" with scenarios {
  with_daemon(() => {
    run_all(["old -w a", "new -w a -w b", "save -r a --export"])
    _ = Toy.take_runs()
    expect session("undo") == CommandResult { stderr: "step 2 is undone\nsteps replayed: 1\n" }
    expect Toy.take_runs() == "| old"
    expect contents("a") == "old()"
    expect session("run show -r b").stderr == "there's no table named b\n"

    restart_after_power_loss()
    expect contents("a") == "old()"
    expect session("undo").exit_code == 0
    expect session("undo") == CommandResult { exit_code: 1, stderr: "there's no step to undo\n" }
  })
}

test "an undo that would lose a table has to be forced" with scenarios {
  with_daemon(() => {
    write_file("x.csv", "1")
    run_all(["x -s x.csv -w a", "one -w b", "two -w b", "three -w b"])
    write_file("x.csv", "2")
    refused = session("undo")
    expect refused.exit_code == 1 and refused.stderr.contains("a can't be rebuilt, because step 1")
    expect contents("a") == "x(1)" and contents("b") == "three()"

    forced = session("undo --force")
    expect forced.exit_code == 3 and forced.stderr.contains("a is lost")
    expect contents("b") == "two()"

    // There's nothing more to lose.
    expect session("undo").exit_code == 3 and contents("b") == "one()"
  })
}

fn with_five_steps(story: fn()) {
  with_daemon(() => {
    run_all(["load -w a", "filter -r a -w a", "one -w b", "add -r b -w b", "save -r a --export"])
    _ = Toy.take_runs()
    story()
  })
}

// The steps that `history` lists.
fn numbers() -> Text {
  session("history").stdout.lines().map(line => line.trim().cut(' ').0).join(" ")
}

test "an undo with a number takes back that step alone" with scenarios {
  with_five_steps(() => {
    expect session("undo 2")
      == CommandResult { stderr: "step 2 is undone\nsteps replayed: 1 3 4\n" }
    expect Toy.take_runs() == "| load one add" and numbers() == "1 3 4 5"
    if each(false, true) { restart_after_power_loss() }
    expect contents("a") == "load()" and contents("b") == "add(one())"
  })
}

test "an undo of a step that's missing or wrote no table is refused, even if it's forced"
    with scenarios {
  with_five_steps(() => {
    run_all(["show -r a", "gone -w c"])
    expect session("undo 7").exit_code == 0
    _ = Toy.take_runs()
    (number, why) = each(
      (5, "step 5 wrote no table, so it can't be undone"),
      (6, "step 6 wrote no table, so it can't be undone"),
      (7, "the history has no step 7"),
      (9, "the history has no step 9"),
    )

    expect session("undo {number}{each("", " --force")}")
      == CommandResult { exit_code: 1, stderr: "{why}\n" }
    expect Toy.take_runs() == "" and numbers() == "1 2 3 4 5 6"
  })
}

test "an undo takes one whole number from 1 up" with scenarios {
  with_five_steps(() => {
    expect session("undo {each("0", "-1", "two", "2.0", "2 4")}").exit_code == 2
    expect Toy.take_runs() == "" and numbers() == "1 2 3 4 5"
  })
}

test "an undo has to be forced if a later step read what it takes back" with scenarios {
  with_five_steps(() => {
    run_all(["count -r a -w c"])
    _ = Toy.take_runs()
    why = "because step 6 read what step 2 wrote, and can't be replayed without that step\n"
    expect session("undo 2") == CommandResult {
      exit_code: 1,
      stderr: "that would lose tables, so it has to be forced\nc can't be rebuilt, {why}",
    }

    expect Toy.take_runs() == "" and numbers() == "1 2 3 4 5 6"
    expect contents("c") == "count(filter(load()))"
    expect session("undo 2 --force") == CommandResult {
      exit_code: 3,
      stderr: "step 2 is undone\nsteps replayed: 1 3 4\nc is lost, {why}",
    }

    // Nothing gives step 6 the unfiltered table.
    restart_after_power_loss()
    expect session("rebuild --retry").exit_code == 3
    expect session("run show -r c").stderr == "c is lost, {why}" and contents("a") == "load()"
    expect session("undo 6").exit_code == 0
  })
}

test "a later undo can't go back to a table that was made from an undone step" with scenarios {
  with_five_steps(() => {
    run_all(["count -r a -w c", "other -w c"])
    expect session("undo 2").exit_code == 0
    if each(false, true) { restart_after_power_loss() }
    refused = session(each("undo", "undo 7"))
    expect refused.exit_code == 1 and refused.stderr.contains("c can't be rebuilt, because step 6")
    expect contents("c") == "other()"
  })
}

test "undos and a step that are sent at once take turns" with scenarios {
  with_five_steps(() => {
    Toy.set("load", :takes(1s))
    commands = ["undo 2", "run count -r a -w c", "undo 2"]
    results = simulate(only: [], () => tasks.map_index(3, at => session(commands[at])))
    expect results[1].exit_code == 0
    exit_codes = [results[0].exit_code, results[2].exit_code].sorted()
    if numbers() == "1 3 4 5 6" {
      expect exit_codes == [0, 1] and contents("c") == "count(load())"
    } else {
      expect numbers() == "1 2 3 4 5 6"
      expect exit_codes == [1, 1] and contents("c") == "count(filter(load()))"
    }
  })
}

test "a rebuild brings tables back once their source is put back" with scenarios {
  with_daemon(() => {
    write_file("x.csv", "1")
    run_all(["x -s x.csv -w a"])
    write_file("x.csv", "2")
    expect session("rebuild").exit_code == 1 and contents("a") == "x(1)"
    expect session("rebuild --force").exit_code == 3

    write_file("x.csv", "1")
    expect session("rebuild") == CommandResult { stderr: "steps replayed: 1\n" }
    expect contents("a") == "x(1)"
  })
}

test "a step that crashed in a replay is tried again only on request" with scenarios {
  with_daemon(() => {
    run_all(["load -w a"])
    Toy.set("load", :crash)
    _ = crash_helper()
    Toy.mend("load")
    expect session("rebuild").exit_code == 3
    expect session("rebuild --retry").exit_code == 0

    restart_after_power_loss()
    expect contents("a") == "load()"
  })
}

test "if a fresh helper can't start, the next step tries again" with scenarios {
  with_daemon(() => {
    run_all(["load -w a", "clean -r a -w a"])
    Toy.set("|", :crash)
    undone = session("undo")
    expect undone.exit_code == 3 and undone.stderr.contains("the helper can't be started")
    expect session("run show -r a").exit_code == 1

    Toy.mend("|")
    expect contents("a") == "load()"
  })
}

test "the status and the history show what's there" with scenarios {
  with_daemon(() => {
    write_file("x.csv", "1")
    run_all(["x -s x.csv -w b", "wrong -w a"])
    expect session("undo").exit_code == 0
    run_all(["clean -r b -w a", "save -r a --export"])
    expect session("status").stdout == "idle\na  step 3  ready\nb  step 1  ready\n"
    expect session("history").stdout
      == "1  x.csv -> b     x\n3  b -> a         clean\n4  a -> (export)  save\n"

    remove_file("x.csv")
    _ = crash_helper()
    expect session("status").stdout.contains("a  step 3  lost, because step 1 loaded")
  })
}

test "a step that never ends can be seen and interrupted" with scenarios {
  with_daemon(() => {
    run_all(["load -w a"])
    expect session("interrupt").exit_code == 1
    Toy.set("spin", :takes(24h))
    client = start_command("s run spin -r a -w a")
    wait(1s)
    expect session("status").stdout == "running a step\na  step 1  ready\n"
    expect session("interrupt").exit_code == 0
    expect client.wait_for_exit(1s) == 1 and client.stderr().contains("was interrupted")
    expect Toy.take_runs() == "load spin | load"
  })
}

test "an interrupted replay goes on without that step" with scenarios {
  with_daemon(() => {
    run_all(["one -w a", "two -w b"])
    Toy.set("one", :takes(24h))
    restart_after_power_loss()
    expect session("status").stdout == "replaying step 1\n"
    expect session("interrupt").exit_code == 0
    expect contents("b") == "two()" and session("run show -r a").exit_code == 1
  })
}

test "a helper that dies while it's idle is rebuilt without waiting for a command" with scenarios {
  with_daemon(() => {
    Toy.set("leak", :late_crash)
    run_all(["load -w a", "leak"])
    wait(5m)
    expect Toy.take_runs() == "load leak | load"
    expect session("run show -r a") == CommandResult { stdout: "load()" }
  })
}

test "a helper that keeps dying isn't restarted forever" with scenarios {
  with_daemon(() => {
    Toy.set("leak", :late_crash)
    run_all(["leak -w a"])
    wait(10m)
    expect Toy.take_runs() == "leak | leak"
    expect session("status").stdout == "idle\na  step 1  lost, because there's no helper\n"

    Toy.mend("leak")
    expect contents("a") == "leak()"
  })
}

test "whatever fails, a step that was done is kept, and no export is repeated" with scenarios {
  with_daemon(() => {
    run_all(["load -w a"])
    (cleaned, _) =
      simulate(() => (session("run clean -r a -w a"), session("run save -r a --export")))
    table = contents_after_faults("a")
    expect table == "clean(load())" or (table == "load()" and cleaned.exit_code != 0)
    expect Toy.take_runs().count("save") <= 1
  })
}

test "whatever fails, an undo that was done stays done, and takes back one step" with scenarios {
  with_daemon(() => {
    run_all(["load -w a", "clean -r a -w a"])
    undone = simulate(() => session("undo"))
    table = contents_after_faults("a")
    was_told_done = undone.exit_code is 0 | 3  // A fault may kill the client too.
    expect table == "load()" or (table == "clean(load())" and not was_told_done)
  })
}

test "whatever fails, an undo by number stays done, and asking again takes back no other step"
    with scenarios {
  set_time_limit(120s)
  with_daemon(() => {
    run_all(["load -w a", "clean -r a -w a", "other -w b"])
    results = simulate(() => [session("undo 2"), session("undo 2")])
    table = contents_after_faults("a")
    was_told_done = results.any(result => result.exit_code is 0 | 3)
    expect table == "load()" or (table == "clean(load())" and not was_told_done)
    expect contents("b") == "other()"
  })
}

test "a step that can't be recorded leaves no trace in the tables" with scenarios {
  with_daemon(() => {
    run_all(["load -w a"])
    set_disk_fault(:error)
    result = session("run clean -r a -w a")
    set_disk_fault(:ok)
    expect result.exit_code == 1 and result.stderr.contains("the step ran, but wasn't recorded")
    expect contents("a") == "load()"
  })
}

test "an undo or a retry that can't be recorded does nothing" with scenarios {
  with_daemon(() => {
    run_all(["load -w a", "clean -r a -w a"])
    _ = Toy.take_runs()
    set_disk_fault(:error)
    result = session(each("undo", "undo 2", "rebuild --retry"))
    set_disk_fault(:ok)
    expect result.exit_code == 1 and result.stderr.contains("wasn't recorded")
    expect Toy.take_runs() == "" and contents("a") == "clean(load())"

    restart_after_power_loss()
    expect contents("a") == "clean(load())"
  })
}

test "a crash in a replay is remembered even if the disk refuses it" with scenarios {
  with_daemon(() => {
    run_all(["one -w a", "two -w b"])
    Toy.set("one", :crash)
    _ = Toy.take_runs()
    set_disk_fault(:error)
    _ = crash_helper()
    set_disk_fault(:ok)
    expect session("rebuild").exit_code == 3
    expect Toy.take_runs() == "boom | one | two | two"
  })
}

test "a history that's cut short opens with its earlier steps, and says so" with scenarios {
  in_scene(() => {
    daemon = start_daemon()
    run_all(["load -w a", "clean -r a -w a"])
    daemon.signal(:term)
    wait(1s)
    whole = scenarios.read_file_bytes("s/history.0") else panic("the log starts in this file")
    cut = whole.find_bytes("clean") else panic("a record has its step's code")
    write_file("s/history.0", whole[..cut])
    expect start_daemon().stderr().contains("history.torn")
    expect contents("a") == "load()"
  })
}

test "a daemon that starts on a full disk records steps as soon as there's room" with scenarios {
  with_daemon(() => {
    run_all(["load -w a"])
    power_loss()
    set_disk_fault(:full)
    _ = start_daemon()
    for _ in 0..each(0, 1, 40) { expect session("run other -w b").exit_code == 1 }
    set_disk_fault(:ok)
    run_all(["clean -r a -w a"])
    restart_after_power_loss()
    expect contents("a") == "clean(load())"
  })
}

// Step 1 crashes in a replay while the disk refuses writes, and then the disk recovers.
fn daemon_with_unsaved_crash() -> HostProcess {
  daemon = start_daemon()
  run_all(["one -w a", "two -w b"])
  Toy.set("one", :crash)
  set_disk_fault(:error)
  result = session("rebuild")
  expect result.exit_code == 3 and result.stderr.contains("a is lost")
  set_disk_fault(:ok)
  _ = Toy.take_runs()
  daemon
}

test "a crash that the disk refused is saved with the next step or undo" with scenarios {
  in_scene(() => {
    daemon = daemon_with_unsaved_crash()
    (command, exit_code, replayed) =
      each(("run three -w c", 0, "| two three"), ("run show -r b", 0, "| two"), ("undo", 3, "|"))

    expect session(command).exit_code == exit_code
    daemon.signal(:kill)
    wait(1s)
    _ = Toy.take_runs()
    _ = start_daemon()
    expect Toy.take_runs() == replayed
    expect session("run show -r a").stderr.starts_with("a is lost, because step 1 crashed")
  })
}

test "a crash in an undo's own replay is saved by its reply, if the disk is back" with scenarios {
  with_daemon(() => {
    run_all(["slow -w z", "one -w a", "two -w b"])
    Toy.set("slow", :takes(1m))
    Toy.set("one", :crash)
    client = start_command("s undo")
    wait(1s)
    set_disk_fault(:error)
    wait(90s)  // The second helper is halfway through its replay.
    set_disk_fault(:ok)
    expect client.wait_for_exit(1m) == 3

    _ = Toy.take_runs()
    restart_after_power_loss()
    wait(5m)
    expect Toy.take_runs() == "| slow"
  })
}

test "a crash that the disk refused is saved when the daemon is stopped" with scenarios {
  in_scene(() => {
    daemon = daemon_with_unsaved_crash()
    is_busy = each(false, true)
    if is_busy {
      Toy.set("spin", :takes(24h))
      _ = start_command("s run spin")
      wait(1s)
    }

    daemon.signal(each(:term, :int, :hup))
    expect daemon.wait_for_exit(5s) is not none
    _ = Toy.take_runs()
    restart_after_power_loss()
    expect Toy.take_runs() == "| two"
    expect session("run show -r a").stderr.starts_with("a is lost, because step 1 crashed")
  })
}

test "a crash that the disk refused stays cleared after a retry" with scenarios {
  in_scene(() => {
    daemon = daemon_with_unsaved_crash()
    Toy.mend("one")
    expect session("rebuild --retry").exit_code == 0
    run_all(["three -w c"])
    daemon.signal(each(:term, :kill))
    wait(1s)
    _ = start_daemon()
    expect contents("a") == "one()" and contents("b") == "two()" and contents("c") == "three()"
  })
}

// Steps 1 and 2 rest on x.csv, which has changed since, and the export is step 3.
fn daemon_with_changed_source() -> HostProcess {
  daemon = start_daemon()
  write_file("x.csv", "1")
  run_all(["x -s x.csv -w b", "clean -r b -w a", "save -r a --export", "other -w c"])
  write_file("x.csv", "2")
  _ = Toy.take_runs()
  daemon
}

fn with_changed_source(story: fn()) {
  in_scene(() => {
    _ = daemon_with_changed_source()
    story()
  })
}

const taken_in = "source /here/x.csv\ntable a\ntable b\nstale export 3\n"

// The living helper still has the old tables, and the history still expects the old contents.
fn expect_nothing_taken_in() {
  expect contents("a") == "clean(x(1))"
  restart_after_power_loss()
  expect session("run show -r a").stderr.ends_with("x.csv, which has changed\n")
}

test "a refresh replays the new contents, and from then on the old ones are a change"
    with scenarios {
  with_changed_source(() => {
    expect session(each("refresh", "refresh x.csv", "refresh /here/x.csv ./x.csv"))
      == CommandResult { stdout: taken_in, stderr: "steps replayed: 1 2 4\n" }
    expect Toy.take_runs() == "| x clean other" and contents("a") == "clean(x(2))"

    restart_after_power_loss()
    expect contents("a") == "clean(x(2))"
    expect session("undo") == CommandResult { stderr: "step 4 is undone\nsteps replayed: 1 2\n" }

    // Steps 5 and 6 showed `a`, so the refresh took no number.
    run_all(["next -w d"])
    expect session("status").stdout.contains("d  step 7")

    write_file("x.csv", "1")
    expect session("rebuild").exit_code == 1
  })
}

test "a dry run says what a refresh would take in, and does nothing" with scenarios {
  with_changed_source(() => {
    expect session("refresh --dry-run{each("", " --force")}") == CommandResult { stdout: taken_in }
    expect Toy.take_runs() == ""
    expect_nothing_taken_in()
  })
}

test "a refresh with nothing to take in names the unreadable sources, and leaves the helper"
    with scenarios {
  with_changed_source(() => {
    remove_file("x.csv")
    expect session(each("refresh", "refresh --force --retry")) == CommandResult {
      stderr: "there's nothing to take in\n/here/x.csv can't be read: no such file or folder\n",
    }

    expect Toy.take_runs() == "" and contents("a") == "clean(x(1))"
  })
}

test "a file that can't be taken in refuses the whole refresh" with scenarios {
  with_changed_source(() => {
    write_file("unused.csv", "2")
    name = each("unused.csv", "missing.csv", "s")
    result = session("refresh x.csv {name}{each("", " --dry-run", " --force")}")
    expect result.exit_code == 1 and result.stdout == "" and result.stderr.contains("/here/{name}")
    expect Toy.take_runs() == ""
    expect_nothing_taken_in()
  })
}

test "a refresh is given up at the step that loses a ready table" with scenarios {
  with_changed_source(() => {
    (trouble, reason) = each(
      (Trouble.messy_failure, "failed when it was replayed: oops"),
      (Trouble.crash, "crashed the helper when it was replayed"),
    )

    Toy.set("clean", trouble)
    expect session("refresh") == CommandResult {
      exit_code: 1,
      stderr: "nothing was taken in, because it would lose tables\n"
        + "a can't be rebuilt, because step 2 {reason}\n",
    }

    expect Toy.take_runs() == "| x clean" and contents("a") == "clean(x(1))"
    write_file("x.csv", "1")
    Toy.mend("clean")
    restart_after_power_loss()
    expect contents("b") == "x(1)" and (contents("a") == "") == (trouble is :crash)
  })
}

test "a refresh is given up if the fresh helper can't start" with scenarios {
  with_changed_source(() => {
    Toy.set("|", :crash)
    result = session("refresh")
    expect result.exit_code == 1 and result.stderr.contains("the helper can't be started")
    Toy.mend("|")
    expect_nothing_taken_in()
  })
}

test "a refresh is given up if its source changes again during the replay" with scenarios {
  with_changed_source(() => {
    Toy.set("x", :takes(1m))
    client = start_command("s refresh")
    wait(1s)
    write_file("x.csv", "3")
    expect client.wait_for_exit(2m) == 1 and client.stderr().contains("changed during the replay")
    expect_nothing_taken_in()
  })
}

test "a refresh can be seen, and an interrupt kills only the fresh helper" with scenarios {
  with_changed_source(() => {
    Toy.set("clean", :takes(24h))
    client = start_command("s refresh")
    wait(1s)
    expect session("status").stdout.starts_with("replaying step 2\na  step 2  ready\n")
    expect session("interrupt").exit_code == 0
    expect client.wait_for_exit(5s) == 1 and client.stderr().contains("step 2 crashed")
    expect Toy.take_runs() == "| x clean" and contents("a") == "clean(x(1))"
  })
}

test "a refresh goes on if the old helper dies, and still isn't kept if it loses a table"
    with scenarios {
  with_changed_source(() => {
    Toy.set("leak", :late_crash)
    Toy.set("x", :takes(5m))
    is_broken = each(false, true)
    if is_broken { Toy.set("clean", :clean_failure) }
    run_all(["leak"])
    expect start_command("s refresh").wait_for_exit(10m) == if is_broken { 1 } else { 0 }
    expect contents("a") == if is_broken { "" } else { "clean(x(2))" }
    expect contents("c") == "other()"
    expect Toy.take_runs()
      .starts_with(if is_broken { "leak | x clean | other" } else { "leak | x clean other show" })
  })
}

test "a refresh takes nothing in if the daemon ends during its replay" with scenarios {
  in_scene(() => {
    daemon = daemon_with_changed_source()
    Toy.set("clean", :takes(1m))
    _ = start_command("s refresh")
    wait(1s)
    daemon.signal(each(:term, :kill))
    wait(5s)
    Toy.mend("clean")
    write_file("x.csv", "1")
    _ = start_daemon()
    expect contents("a") == "clean(x(1))"
  })
}

test "a refresh that can't be recorded leaves the tables" with scenarios {
  with_changed_source(() => {
    set_disk_fault(:error)
    result = session(each("refresh", "refresh --force"))
    set_disk_fault(:ok)
    expect result.exit_code == 1
      and result.stdout == ""
      and result.stderr.contains("wasn't recorded")
    expect_nothing_taken_in()
  })
}

test "a refresh that's known to lose a ready table has to be forced" with scenarios {
  with_changed_source(() => {
    write_file("y.csv", "1")
    run_all(["y -s y.csv -w d"])
    write_file("y.csv", "2")
    _ = Toy.take_runs()
    expect session(each("refresh x.csv", "refresh x.csv --dry-run")) == CommandResult {
      exit_code: 1,
      stderr: "that would lose tables, so it has to be forced\n"
        + "d can't be rebuilt, because step 5 loaded /here/y.csv, which has changed\n",
    }

    expect session("refresh x.csv --force --dry-run") == CommandResult { stdout: taken_in }
    expect Toy.take_runs() == "" and contents("d") == "y(1)"

    expect session("refresh x.csv --force") == CommandResult {
      exit_code: 3,
      stdout: taken_in,
      stderr: "steps replayed: 1 2 4\n"
        + "d is lost, because step 5 loaded /here/y.csv, which has changed\n",
    }

    expect session("refresh").stdout == "source /here/y.csv\ntable d\n" and contents("d") == "y(2)"
  })
}

test "a forced refresh keeps the new contents, whatever happens in its replay" with scenarios {
  with_changed_source(() => {
    (code, trouble, exit_code) = each(
      ("clean", Trouble.messy_failure, 3),
      ("|", Trouble.crash, 3),
      ("clean", Trouble.takes(24h), -1),  // The power fails first.
    )

    Toy.set(code, trouble)
    expect (start_command("s refresh --force").wait_for_exit(1m) else -1) == exit_code
    Toy.mend(code)
    restart_after_power_loss()
    expect contents("a") == "clean(x(2))"
  })
}

test "a step that crashed in a refresh is retried on request, and cleared only if that's done"
    with scenarios {
  with_changed_source(() => {
    Toy.set("x", :crash)
    expect session("refresh").exit_code == 1 and Toy.take_runs() == "| x"
    Toy.mend("x")
    Toy.set("clean", :clean_failure)
    expect session("refresh --retry --dry-run") == CommandResult { stdout: taken_in }
    expect session("refresh --retry").exit_code == 1 and Toy.take_runs() == "| x clean"

    Toy.mend("clean")
    refused = session("refresh")
    expect refused.exit_code == 1 and refused.stderr.contains("step 1 crashed")
    expect Toy.take_runs() == "" and contents("a") == "clean(x(1))"

    expect session(each("refresh --retry", "refresh --retry --force")).exit_code == 0
    restart_after_power_loss()
    expect contents("a") == "clean(x(2))"
  })
}

test "a step that crashes again in a refresh that's done keeps its mark" with scenarios {
  with_changed_source(() => {
    for code in ["clean", "other"] { Toy.set(code, :crash) }
    write_file("x.csv", "1")
    _ = crash_helper()
    write_file("x.csv", "2")
    Toy.mend("other")
    _ = Toy.take_runs()
    expect session(each("refresh --retry", "refresh --retry --force")).exit_code == 3
    expect Toy.take_runs() == "| x clean | x other"

    restart_after_power_loss()
    expect Toy.take_runs() == "| x other"
  })
}

test "whatever fails, a refresh takes in all of its files or none" with scenarios {
  set_time_limit(120s)
  with_daemon(() => {
    for name in ["x", "y"] { write_file(name, "1") }
    run_all(["x -s x -w a", "y -s y -w b"])
    for name in ["x", "y"] { write_file(name, "2") }

    // With no FILE, a forced refresh would rightly pass over a source that a fault makes
    // unreadable.
    command = each("refresh", "refresh x y", "refresh --force x y")
    result = simulate(() => session(command))
    restart_after_power_loss()

    // This retries, since a helper that a fault killed counts as a crash.
    is_taken_in = session("rebuild --retry").exit_code == 0
    if not is_taken_in {
      could_read_neither = command == "refresh" and result.stderr.count("can't be read") == 2
      expect result.stdout == "" and (result.exit_code is not 0 | 3 or could_read_neither)
      for name in ["x", "y"] { write_file(name, "1") }
      expect session("rebuild").exit_code == 0
    }

    version = if is_taken_in { 2 } else { 1 }
    expect contents("a") == "x({version})" and contents("b") == "y({version})"
  })
}

test "refreshes and a step that are sent at once take turns" with scenarios {
  with_changed_source(() => {
    Toy.set("x", :takes(1s))
    commands = ["refresh", "run more -r a -w a", "refresh"]
    results = simulate(only: [], () => tasks.map_index(3, at => session(commands[at])))
    expect results.all(result => result.exit_code == 0)
    expect results.count(result => result.stdout == taken_in) == 1
    expect contents("a") == "more(clean(x(2)))"
  })
}
