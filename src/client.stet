// Sends one request to the daemon, and shows its reply.
import io
import json
import net
import streams
import system
import unicode
import ./protocol { Record, Refreshed, Reply, Report, Request, Status }

// Returns the exit code.
pub fn send(folder: Path, request: Request) -> u8 {
  // A step's code may hold a password, so it mustn't go to a socket that someone else put there.
  claim before exchange(peer, _) { protocol.is_own_user(peer) returned true }

  daemon = net.connect_at(protocol.socket_in(folder)) catch e {
    return io.report(2, "session: can't reach a daemon in {folder.display()}: {e}")
  }

  if not protocol.is_own_user(daemon) {
    return io.report(2, "session: that daemon is another user's")
  }

  reply = exchange(daemon, request) else return io.report(
    2,
    "session: the daemon didn't answer, so this may or may not have been done",
  )

  io.write_stdout(output_of(reply)) catch e { return io.report(2, "session: output was lost: {e}") }
  if not reply.message.is_empty() { io.print_error(reply.message) }
  if reply.rebuilt is some(report) { io.print_error(describe(report)) }
  exit_code(reply)
}

fn exit_code(reply: Reply) -> u8 {
  if reply.outcome is not :done { return 1 }
  if reply.rebuilt is some(report) and not report.lost.is_empty() { 3 } else { 0 }
}

fn output_of(reply: Reply) -> Text {
  if reply.status is some(status) { return show_status(status) }
  if reply.refreshed is some(refreshed) { return show_refreshed(refreshed) }
  if reply.history is some(records) {
    return unicode.format_table(records.map(history_row), [:right])
  }

  reply.output
}

fn show_status(status: Status) -> Text {
  activity: Text = match status.activity {
    :idle => "idle"
    :busy => "checking sources or recording"
    :starting_helper => "starting the helper"
    :running => "running a step"
    :replaying(number) => "replaying step {number}"
  }

  rows: List<List<Text>> = status.tables.sorted_by(table => table.name[..]).map(table => {
    state: Text = if table.lost_because is some(reason) {
      "lost, because {reason}"
    } else {
      "ready"
    }

    [table.name, "step {table.step}", state]
  })

  "{activity}\n{unicode.format_table(rows, [])}"
}

fn show_refreshed(refreshed: Refreshed) -> Text {
  var text = ""
  for path in refreshed.sources { text.add("source {path}\n") }
  for name in refreshed.tables { text.add("table {name}\n") }
  for number in refreshed.stale_exports { text.add("stale export {number}\n") }
  text
}

fn history_row(record: Record) -> List<Text> {
  step = record.step
  results: List<Text> = if step.is_export { ["(export)"] } else { step.writes }
  flow = (step.sources + step.reads + ["->"] + results).join(" ")
  ["{record.number}", flow, step.code.lines().join("\\n")]
}

fn describe(report: Report) -> Text {
  numbers = report.replayed.map(number => "{number}").join(" ")
  var text = "steps replayed: {if numbers.is_empty() { "none" } else { numbers }}"
  for loss in report.lost { text.add("\n{loss.describe()}") }
  text
}

fn exchange(daemon: net.Conn, request: Request) -> Reply? {
  var lines = streams.LineReader.new(system.no_limit)
  {
    daemon.add("{json.encode(request)}\n")
    if not daemon.next_line(edit lines) { return none }
    json.decode<Reply>(lines.line())
  } catch _ {
    none
  }
}
