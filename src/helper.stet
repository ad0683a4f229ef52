// One running copy of the helper, which answers each line of JSON with one line.
import exec
import json { Json }
import net
import streams
import system
import tasks
import ./steps { Step }

pub data CannotStart { reason: Text }

pub CannotStart is Shown {
  fn text(self) -> LogLine {
    "the helper can't be started: {system.unquoted_line(@reason)}"
  }
}

pub type Outcome =
  | done(output: Text)
  // `is_unchanged` is the helper's word that the failure left every table as it was.
  | failed(output: Text, error: Text, is_unchanged: Bool)
  | crashed(how: Text)  // The helper is gone, so don't use it again.

data Greeting is Json { ready: Bool }
data Question is Json { id: Int, edition: Int, step: Step }

data Answer is Json {
  id: Int,
  ok: Bool,
  output: Text = "",
  error: Text = "",
  unchanged: Bool = false,
}

// How long a helper that has closed its output gets to exit, so that its status can be reported.
const exit_grace = 2s

// Dropping a Helper kills its processes.
pub type Helper {
  child: exec.Child,
  input: net.ConnId,
  output: net.ConnId,
  lines: streams.LineReader,
  questions: Int = 0,
}

// Returns once the helper says that it's ready, so that no step is blamed for a bad start.
pub fn Helper.start(command: Command) -> Helper {
  options = exec.Start {
    input: :pipe,
    output: :pipe,
    error: :inherit,
    // Otherwise a worker that it forked could outlive a crash, and hold its memory and its pipes.
    group: :tree(0s),
  }

  child = match exec.start(command, options) {
    :started(started) => started
    :not_runnable => fail CannotStart { reason: "it isn't a program" }
    :failed(cause) => fail CannotStart { reason: "{cause}" }
  }

  input = Exec.stream(child, :input) else panic("the input is a pipe")
  output = Exec.stream(child, :output) else panic("the output is a pipe")
  var helper = Helper { child, input, output, lines: streams.LineReader.new(system.no_limit) }
  if not helper.next_line() { fail CannotStart { reason: "it {helper.describe_end()}" } }
  greeting = json.decode<Greeting>(helper.lines.line()) catch _ { Greeting { ready: false } }
  if not greeting.ready {
    fail CannotStart { reason: `its first line wasn't {"ready":true}` }
  }

  helper
}

// Runs a step, for as long as it takes. Canceling the task kills the helper.
pub fn Helper.run(edit self, step: Step) -> Outcome {
  // A success, or a failure that changed nothing, is only ever the helper's answer to this step.
  claim if result is not :crashed(_) {
    any json.decode<Answer>(_) returned answer {
      answer.id == old @questions + 1
        and answer.ok == (result is :done(_))
        and (answer.ok or answer.unchanged == (result is :failed(_, _, true)))
    }
  }

  claim @questions == old @questions + 1

  @questions += 1
  question = json.encode(Question { id: @questions, edition: step.edition, step })
  @input.add("{question}\n") catch _ { return :crashed(@describe_end()) }
  if not @next_line() { return :crashed(@describe_end()) }

  // After a stray line, there's no telling which step a later answer is about.
  answer = json.decode<Answer>(@lines.line()) catch _ { return @reject_answer() }
  if answer.id != @questions { return @reject_answer() }

  if answer.ok {
    :done(answer.output)
  } else {
    :failed(answer.output, answer.error, answer.unchanged)
  }
}

pub fn Helper.is_alive(self) -> Bool { not Exec.has_ended(@child) }

// Says how the helper ended, or returns none if the task is canceled first.
pub fn Helper.wait_for_end(self) -> Text? {
  match exec.wait_for_end(@child) {
    :exited(code) => "exited with code {code}"
    :killed(signal) => "was killed by signal {signal}"
    :gone => "is gone"
    :timed_out => none
  }
}

// Waits until its processes are gone, so that a fresh helper has their memory to load into.
pub fn Helper.kill(self) { _ = exec.stop(@child, :kill, 0s) }

fn Helper.next_line(edit self) -> Bool {
  @output.next_line(edit @lines) catch _ { false }
}

fn Helper.reject_answer(self) -> Outcome {
  @kill()
  :crashed("sent a line that wasn't the step's answer")
}

fn Helper.describe_end(self) -> Text {
  if tasks.limit_waits(exit_grace, () => @wait_for_end()) is some(how) { return how }
  @kill()
  if tasks.is_canceled() { "was interrupted" } else { "closed its pipes" }
}
