// Keeping other users away from the socket and the history.
import file_details
import server/scenarios { CommandResult, power_loss, run_command, start_command, wait }
import ../main { in_scene, with_daemon }
import ../toy { Bench, Toy, run_all, session, start_daemon }

with Toy = Bench {}

data Access { owner: Int, mode: Int }

fn set_access(path: Path, access: Access) {
  scenarios.main_host().edit_disk((edit disk) => {
    with Fs, Disk, FileInfo, FileControl = edit disk {
      {
        file_details.chmod(path, access.mode)
        file_details.chown(path, access.owner, none)
      } catch e {
        panic("{e}")
      }
    }
  })
}

test "a daemon answers nothing from another user, even root" with scenarios {
  in_scene(() => {
    daemon = start_command("s serve --helper toy", program: "guest")
    wait(1s)
    expect session(
      each("run load -w a", "undo", "rebuild", "refresh", "status", "history", "interrupt")
    )
      == CommandResult {
        exit_code: 2,
        stderr: "session: the daemon didn't answer, so this may or may not have been done\n",
      }

    expect Toy.take_runs() == "|" and daemon.exit_code() is none
  })
}

test "a client sends nothing to another user's daemon" with scenarios {
  in_scene(() => {
    _ = start_daemon()
    expect run_command("s run load -w a", program: "guest")
      == CommandResult { exit_code: 2, stderr: "session: that daemon is another user's\n" }
    expect Toy.take_runs() == "|"
  })
}

test "a history that another user put in the folder isn't replayed" with scenarios {
  with_daemon(() => {
    run_all(["planted -w a"])
    power_loss()
    _ = Toy.take_runs()
    set_access("s", Access { owner: 0, mode: 0o777 })
    set_access("s/history.0", Access { owner: 1000, mode: 0o600 })
    set_access("s/history.1", Access { owner: 1000, mode: 0o600 })
    daemon = start_daemon()
    expect Toy.take_runs() == ""
    expect daemon.exit_code() == 1 and daemon.stderr().contains("another user")
  })
}

test "a session is served just if nobody else could have written its history" with scenarios {
  with_daemon(() => {
    run_all(["load -w a"])
    power_loss()
    _ = Toy.take_runs()
    paths: List<Path> = ["s", "s/history.0", "s/history.1"]
    (access, is_safe) = each(
      (Access { owner: 0, mode: 0o700 }, true),
      (Access { owner: 0, mode: 0o755 }, true),
      (Access { owner: 0, mode: 0o720 }, false),
      (Access { owner: 0, mode: 0o702 }, false),
      (Access { owner: 1000, mode: 0o700 }, false),
    )

    set_access(paths[each(0..3)], access)
    daemon = start_daemon()
    expect Toy.take_runs() == if is_safe { "| load" } else { "" }
    expect daemon.exit_code() == if is_safe { none } else { 1 }
  })
}
