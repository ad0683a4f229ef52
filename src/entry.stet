// A step as the history has it.
import ./sources { Fingerprint }
import ./steps { Step, StepNumber }

pub data Entry {
  number: StepNumber,
  step: Step,
  sources: List<Fingerprint>,
  has_crashed: Bool = false,  // It crashed the helper when it was replayed.
  // An undone step that made one of its inputs. A replay would give it another one.
  stranded_by: StepNumber? = none,
}

pub spec fn steps_of(entries: [Entry]) -> [Step] { entries.map(entry => entry.step) }
