// Sends one request to the daemon, and shows its reply.
import io
import json
import net
import streams
import system
import ./protocol { Reply, Report, Request }

// Returns the exit code.
pub fn send(folder: Path, request: Request) -> u8 {
  daemon = net.connect_at(protocol.socket_in(folder)) catch e {
    return io.report(2, "session: can't reach a daemon in {folder.display()}: {e}")
  }

  reply = exchange(daemon, request) else return io.report(
    2,
    "session: the daemon didn't answer, so this may or may not have been done",
  )

  io.write_stdout(reply.output) catch e { return io.report(2, "session: output was lost: {e}") }
  if not reply.message.is_empty() { io.print_error(reply.message) }
  if reply.rebuilt is some(report) { io.print_error(describe(report)) }
  exit_code(reply)
}

fn exit_code(reply: Reply) -> u8 {
  if reply.outcome is not :done { return 1 }
  if reply.rebuilt is some(report) and not report.lost.is_empty() { 3 } else { 0 }
}

fn describe(report: Report) -> Text {
  numbers = report.replayed.map(number => "{number}").join(" ")
  var text = "steps replayed: {if numbers.is_empty() { "none" } else { numbers }}"
  for loss in report.lost { text.add("\n{loss.describe()}") }
  text
}

fn exchange(daemon: net.Conn, request: Request) -> Reply? {
  var lines = streams.LineReader.new(system.no_limit)
  {
    daemon.add("{json.encode(request)}\n")
    if not daemon.next_line(edit lines) { return none }
    json.decode<Reply>(lines.line())
  } catch _ {
    none
  }
}
