// A step as the history has it.
import ./sources { Fingerprint }
import ./steps { Step }

pub data Entry {
  number: Int,  // Users name a step by this. It counts from 1, and is never reused.
  step: Step,
  sources: List<Fingerprint>,
  has_crashed: Bool = false,  // It crashed the helper when it was replayed.
  // The number of an undone step that made one of its inputs. A replay would give it another one.
  stranded_by: Int? = none,
}

pub spec fn steps_of(entries: [Entry]) -> [Step] { entries.map(entry => entry.step) }
