// The command line. `serve` is the daemon, and every other command is a client of it.
import cli
import exec
import io
import sockets
import tasks
import ./client
import ./daemon
import ./protocol
import ./steps { AskedNumber, FullPath, Step }

// Keeps a data-cleaning helper loaded between commands, and rebuilds its tables after a crash.
data Options {
  folder: cli.File,  // where the session's socket and history are kept
  action: Action,
}

type Action =
  | serve(arguments: List<Text>, Serve)  // be the daemon. Any arguments are for the helper
  | run(code: Text, Declarations)  // run a step
  | undo(UndoOptions)  // take back step N alone, or else the latest step that wrote a table
  | rebuild(RebuildOptions)  // replay into a fresh helper, as after putting a source back
  // take in changed sources, or just these, and replay
  | refresh(files: List<Text>, RefreshOptions)
  | status     // list the tables, and say what the daemon is doing
  | history    // list the recorded steps
  | interrupt  // kill the helper to stop a step, which then counts as having crashed

data Serve {
  helper: cli.Setting,  // the program that holds the tables
}

data Declarations {
  reads: List<Text>,    // a table that it uses
  writes: List<Text>,   // a table that it replaces. To change part of one, read it too
  sources: List<Text>,  // a file that it loads
  export: Bool,         // it has effects outside the helper
} where not export or writes.is_empty(), "an export can't write a table, as it's never replayed"

data UndoOptions {
  step: AskedNumber?,  // the step's number, as `history` shows it
  force: Bool,         // even if that loses tables which can't be rebuilt
}

data RebuildOptions {
  force: Bool,  // even if that loses tables which can't be rebuilt
  retry: Bool,  // give recorded steps that crashed in a replay another try
}

data RefreshOptions {
  force: Bool,    // drop the helper first, and keep the new contents even if that loses tables
  retry: Bool,    // give recorded steps that crashed in a replay another try
  dry_run: Bool,  // only say what would be taken in
}

Options is cli.Cli { folder as "FOLDER", action as "COMMAND" }

Serve is cli.Cli { helper as "--helper PROGRAM" }

UndoOptions is cli.Cli { step as "N" }

Declarations is cli.Cli {
  reads as "-r --read TABLE"
  writes as "-w --write TABLE"
  sources as "-s --source FILE"
}

fn main() -> u8 {
  options = cli.read<Options>("session") catch e { return cli.report(e) }
  folder = options.folder.path()
  match options.action {
    :serve(arguments, given) => serve(folder, exec.any_program(given.helper.setting(), arguments))
    :run(code, declared) => run(folder, code, declared)
    :undo(UndoOptions { step, force }) =>
      client.send(folder, :undo(protocol.UndoRequest { step, force }))
    :rebuild(RebuildOptions { force, retry }) =>
      client.send(folder, :rebuild(protocol.RebuildRequest { force, retry }))
    :refresh(files, given) => refresh(folder, files, given)
    :status => client.send(folder, :status)
    :history => client.send(folder, :history)
    :interrupt => client.send(folder, :interrupt)
  }
}

fn serve(folder: Path, helper_command: Command) -> u8 {
  (exit_code, received) = sockets.until_signal([:int, :term, :hup], 10s, () => {
    daemon.serve(folder, helper_command) catch e {
      if not tasks.is_canceled() { return io.report(1, "session: {e}") }
    }

    0
  })

  if received is some(signal) { Signals.exit_with_signal(signal) }
  exit_code
}

fn run(folder: Path, code: Str, declared: Declarations) -> u8 {
  here = io.real_path(".") catch e { return io.report(2, "session: {e}") }
  Declarations { reads, writes, sources, export } = declared
  client.send(folder, :run(Step { code, folder: here, reads, writes, sources, is_export: export }))
}

fn refresh(folder: Path, names: [Text], given: RefreshOptions) -> u8 {
  files = names.map(name => full_path(name)) catch e { return io.report(2, "session: {e}") }
  RefreshOptions { force, retry, dry_run } = given
  client.send(folder, :refresh(protocol.RefreshRequest { files, force, retry, dry_run }))
}

fn full_path(name: Str) -> FullPath {
  if name.starts_with("/") { name } else { "{io.real_path(".").trim_suffix("/")}/{name}" }
}
