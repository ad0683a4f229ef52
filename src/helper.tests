import exec { FakeExec, FakeStreams, Script, ScriptStep, Scripts }

with Exec, Scripts = FakeExec.new(), Net = FakeStreams.new()

fn start_with(steps: List<ScriptStep>) -> Helper {
  Exec.register("helper", Script { steps, code: 3 })
  Helper.start(exec.any_program("helper"))
}

// Runs one step in a helper that responds by doing this.
fn outcome_of(response: List<ScriptStep>) -> Outcome {
  opening: List<ScriptStep> = [:stdout(`{"ready":true}` + "\n"), :read_until("\n")]
  var helper = start_with(opening + response)
  helper.run(Step { code: "x", folder: "/" })
}

fn line(text: Str) -> ScriptStep { :stdout("{text}\n") }

test "a step may take hours" {
  expect outcome_of([:sleep(5h), line(`{"id":1,"ok":true,"output":"hi"}`)]) == :done("hi")
}

test "a failure may have changed the tables, unless the helper says that it didn't" {
  expect outcome_of([line(`{"id":1,"ok":false,"error":"no"}`)]) == :failed("", "no", false)
  expect outcome_of([line(`{"id":1,"ok":false,"unchanged":true}`)]) == :failed("", "", true)
}

test "a helper that dies, even as it answers, has crashed" {
  expect outcome_of([]) == :crashed("exited with code 3")
  expect outcome_of([:stdout(`{"id":1,"ok":true}`)]) == :crashed("exited with code 3")
}

test "a stray line isn't taken for an answer" {
  stray = each("loading...", `{"id":0,"ok":true}`, `{"id":1}`)
  expect outcome_of([line(stray), :sleep(1h)])
    == :crashed("sent a line that wasn't the step's answer")
}

test "a helper that doesn't say that it's ready hasn't started" {
  expect start_with([]) fails CannotStart { reason: "it exited with code 3" }
  expect start_with([line("hello")]) fails CannotStart { .. }
}
