// Sets up scenes, which run the real daemon and clients on a simulated machine. The tests that use
// them are in scenes/, with a file for each subject and each model, and toy.tests has their helper.
// The scripts in test/ use real processes.
import unix { FakeProcess }
import server/scenarios
import ./toy { Toy, start_daemon }

// Runs a story on a fresh machine, which has no daemon yet.
pub fn in_scene(story: fn()) {
  scenarios.run(main, autostart: false, other_programs: name => run_program(name), story)
}

// The same, with a daemon that's serving an empty session.
pub fn with_daemon(story: fn()) {
  in_scene(() => {
    _ = start_daemon()
    _ = Toy.take_runs()
    story()
  })
}

// The programs that a scene has besides main.
fn run_program(name: Str) -> u8 {
  match name {
    "guest" => run_as_guest()
    "in_scratch" => run_in_scratch()
    else => toy.helper_main()
  }
}

// The scene's own user is root, and this is main as another.
fn run_as_guest() -> u8 {
  var process = FakeProcess.new()
  process.own_user = 1000
  with Process = take process { main() }
}

const scratch = "/here/scratch"

// A scene's programs all start in /here, so this stands in for a client in another folder.
fn run_in_scratch() -> u8 {
  options = cli.read<Options>("session") catch e { return cli.report(e) }
  :run(code, Declarations { reads, writes, .. }) = options.action else panic("it only runs steps")
  client.send(options.folder.path(), :run(Step { code, folder: scratch, reads, writes }))
}

pub type Scratch = folder | missing | file

pub fn set_scratch(state: Scratch) {
  scenarios.main_host().run_function(() => {
    {
      io.remove(scratch)
      if state is :folder { io.make_folders(scratch) }
      if state is :file { io.save(scratch, "") }
    } catch e {
      panic("{e}")
    }
  })
}
