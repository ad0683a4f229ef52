// The socket. Each client has a task of its own, which passes its requests to the one task that
// owns the session.
import error
import io
import json
import net
import streams
import system
import tasks
import server/mailbox
import server/wal
import ./helper { CannotStart, Helper }
import ./history { History }
import ./progress { Board, Progress }
import ./protocol { Reply, Request }
import ./rebuild { Rebuild }
import ./session { Session }
import ./steps { Step, current_edition }

shared port Inbox = mailbox.Mailbox<Request, Reply>

// Serves the session that's kept in `folder`, until the task is canceled.
pub fn serve(folder: Path, helper_command: Command) {
  // Requests have no way in but the one that checks their user.
  claim never uses answer except [serve_client]
  claim never uses mailbox.call except [answer]

  // A step has no way to the helper but these two, which check what it reads.
  claim never uses Helper.run except [Session.forward, Rebuild.run]

  // Only a request for a retry gives the steps that crashed another try, and only a refresh takes
  // in new contents.
  claim never uses History.clear_crashes except [Session.rebuild]
  claim never uses History.revise except [Session.refresh]
  claim never uses Rebuild.run except [Session.replace_helper, Session.refresh]

  // The log and the steps in memory only change together, a record at a time.
  claim never uses wal.BlockingLog.append except [History.commit]
  claim never uses history.Ledger.apply except [History.commit, History.open]

  // However the serving ends, the crashes that the disk refused are offered to it once more.
  claim after answer_requests(_) returned _ { Session.save_crashes called }
  claim after answer_requests(_) failed _ { Session.save_crashes called }

  io.make_private_folders(folder)

  // This takes the lock, so it has to come before the socket is replaced.
  history = History.open(folder) catch error.Error { cause: :busy, .. } {
    fail error.other("another daemon is serving {folder.display()}")
  }

  var session = Session.new(helper_command, history)
  listener = net.listen_at(protocol.socket_in(folder))
  with Inbox = mailbox.new(), Progress = Board.new() {
    tasks.cancel_when(
      () => answer_requests(edit session),
      () => tasks.workers(() => listener.next_client(), client => serve_client(client)),
    ) catch e {
      session.save_crashes()
      fail e
    }
  }

  session.save_crashes()
}

fn answer_requests(edit session: Session) {
  _ = session.recover()

  // A helper that keeps dying by itself is replaced only once between requests.
  var may_recover = true
  while not tasks.is_canceled() {
    Progress.set_idle(session.table_list())
    (crash, received) = tasks.race(() => session.wait_for_crash(), () => mailbox.receive(Inbox))
    Progress.set_activity(:busy)
    if crash is some(how) {
      Log.line("the idle helper {system.unquoted_line(how)}")
      session.discard_helper()
    }

    if received is some((ticket, request)) {
      reply = carry_out(edit session, request)
      session.save_crashes()  // The disk may have recovered since a crash in this request's replay.
      Inbox.reply(ticket, reply)
      may_recover = true
    } else if crash is not none and may_recover {
      may_recover = false
      _ = session.recover() catch CannotStart(e) { Log.line("{e}") }
    }
  }
}

fn carry_out(edit session: Session, request: Request) -> Reply {
  match request {
    :run(step) => session.run(Step { ..step, edition: current_edition })
    :undo(asked) => session.undo(asked)
    :rebuild(restore) => session.rebuild(restore)
    :refresh(asked) => session.refresh(asked)
    :history => Reply { outcome: :done, history: session.records() }
    :status | :interrupt => panic("`answer` doesn't queue these")
  }
}

fn serve_client(client: net.Conn) {
  claim before answer(_) { protocol.is_own_user(client) returned true }

  // A step is code that runs as this user, and someone may have opened up the folder.
  if not protocol.is_own_user(client) { return }

  // A client that hangs up gives up its place in line. A request that has begun runs to its end.
  Net.cancel_on_close(client, true)

  var lines = streams.LineReader.new(system.no_limit)
  {
    while client.next_line(edit lines) { client.add("{json.encode(answer(lines.line()))}\n") }
  } catch _ {}  // The client has gone or the daemon is stopping, so there's nobody to tell.
}

fn answer(line: [u8]) -> Reply {
  // It's strict because a misspelled "reads" would otherwise make a wrong replay.
  request = json.decode_strict<Request>(line) catch e { return protocol.refusal("{e}") }
  match request {
    :status => Reply { outcome: :done, status: Progress.status() }
    :interrupt => if progress.interrupt() {
      Reply { outcome: :done }
    } else {
      protocol.refusal("no step is running")
    }
    :run(_) | :undo(_) | :rebuild(_) | :refresh(_) | :history => mailbox.call(Inbox, request)
  }
}
