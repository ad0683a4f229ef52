// The session owns the helper, and carries out one request at a time.
import ./helper { Helper }
import ./protocol { Reply, Request }
import ./steps { Step }

pub type Session { helper: Helper }

pub fn Session.start(command: Command) -> Session { Session { helper: Helper.start(command) } }

pub fn Session.handle(edit self, request: Request) -> Reply {
  match request {
    :run(step) => @run(step)
  }
}

fn Session.run(edit self, step: Step) -> Reply {
  match @helper.run(step) {
    :done(output) => Reply { outcome: :done, output }
    :failed(output, error, _) => Reply { outcome: :failed, message: error, output }
    :crashed(how) => Reply { outcome: :crashed, message: "the helper {how}" }
  }
}
