// Drawn sessions on a disk that comes and goes, compared with a model of which crashes the daemon
// has to remember.
import server/scenarios { HostProcess, power_loss, set_disk_fault, wait }
import ../main { in_scene }
import ../toy { Bench, Toy, run_all, session, start_daemon }

with Toy = Bench {}

type DrawnCommand = step | undo | rebuild | retry
type Ending = term | int | hup | kill | power_loss
type DiskState = ok | full | error
type FirstStep = a | b | c

// Each turn has a disk in some state, and may make one of the three first steps crash.
data Turn { disk: DiskState, crashing: FirstStep?, event: TurnEvent }

type TurnEvent = ask(DrawnCommand) | restart(Ending)
type Turns = List<Turn> where it.size <= 8

// The steps that have crashed since the last retry. A daemon that ends abruptly may forget some.
data Crashes { all: Set<Text> = Set(), known: Set<Text> = Set(), kept: Set<Text> = Set() }

// Returns a daemon that's serving, which may be `daemon` itself.
fn take_turn(turn: Turn, daemon: HostProcess, edit crashes: Crashes) -> HostProcess {
  set_disk_fault(
    match turn.disk {
      :ok => :ok
      :full => :full
      :error => :error
    },
    optional: true,
  )
  match turn.event {
    :ask(:step) => if session("run more -w d").exit_code is 0 | 3 { crashes.kept = crashes.known }
    :ask(:undo) => if session("undo").exit_code is 0 | 3 { crashes.kept = crashes.known }
    :ask(:rebuild) => { _ = session("rebuild") }
    :ask(:retry) => {
      crashes.kept = Set()  // One that wasn't recorded may still be, after a restart.
      if session("rebuild --retry").exit_code is 0 | 3 { crashes = Crashes {} }
    }
    :restart(ending) => {
      match ending {
        :term => daemon.signal(:term)
        :int => daemon.signal(:int)
        :hup => daemon.signal(:hup)
        :kill => daemon.signal(:kill)
        :power_loss => power_loss()
      }

      wait(1s)
      if ending is :term | :int | :hup and turn.disk is :ok { crashes.kept = crashes.known }
      crashes.known = crashes.kept
      next = start_daemon()
      if turn.disk is :ok or next.exit_code() is none { return next }
      set_disk_fault(:ok)
      return start_daemon()
    }
  }

  daemon
}

test "whenever the disk refuses writes, a crash is kept from the next step, undo or stop on" (
  turns: Turns,
) with scenarios {
  set_time_limit(120s)
  in_scene(() => {
    var daemon = start_daemon(), crashes = Crashes {}
    run_all(["a -w a", "b -w b", "c -w c", "more -w d"])
    _ = Toy.take_runs()
    opening: List<Turn> = [Turn { disk: :error, crashing: :a, event: :ask(:rebuild) }]
    ending: List<Turn> = [Turn { disk: :ok, crashing: none, event: :restart(:term) }]

    for turn in opening + turns + ending {
      for name in FirstStep.all {
        if name == turn.crashing { Toy.set(name.name, :crash) } else { Toy.mend(name.name) }
      }

      daemon = take_turn(turn, daemon, edit crashes)
      for code in Toy.take_runs().words() {
        expect not crashes.known.has(code)
        if turn.crashing is some(name) and name.name == code {
          crashes.known.add(code)
          crashes.all.add(code)
        }
      }

      for line in session("status").stdout.lines() {
        if line.contains("crashed") { expect crashes.all.has(line.cut(' ').0) }
      }
    }
  })
}
