// Sends one request to the daemon, and shows its reply.
import io
import json
import net
import streams
import system
import ./protocol { Reply, Request }

// Returns the exit code.
pub fn send(folder: Path, request: Request) -> u8 {
  daemon = net.connect_at(protocol.socket_in(folder)) catch e {
    return io.report(2, "session: can't reach a daemon in {folder.display()}: {e}")
  }

  reply = exchange(daemon, request) else return io.report(
    2,
    "session: the daemon didn't answer, so this may or may not have been done",
  )

  io.write_stdout(reply.output) catch e { return io.report(2, "session: output was lost: {e}") }
  if not reply.message.is_empty() { io.print_error(reply.message) }
  if reply.outcome is :done { 0 } else { 1 }
}

fn exchange(daemon: net.Conn, request: Request) -> Reply? {
  var lines = streams.LineReader.new(system.no_limit)
  {
    daemon.add("{json.encode(request)}\n")
    if not daemon.next_line(edit lines) { return none }
    json.decode<Reply>(lines.line())
  } catch _ {
    none
  }
}
