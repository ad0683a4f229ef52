// What a client and the daemon say to each other. Each request and each reply is one line of JSON.
import json { Json }
import ./steps { Step }

pub type Request = run(Step)

pub Request is Json { tag = :member("command") }

pub type Outcome =
  | done
  | refused  // Nothing was run or changed.
  | failed
  | crashed

pub data Reply {
  outcome: Outcome,
  message: Text = "",  // what happened, for a person
  output: Text = "",   // what the step printed
}

pub Reply is Json

pub fn refusal(message: Str) -> Reply { Reply { outcome: :refused, message } }

pub fn socket_in(folder: Path) -> Path { "{folder}/socket" }
