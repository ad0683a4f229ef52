// A step is a piece of code for the helper, and what its author declares about it. The daemon never
// looks at the code, so it works from the declarations alone.
import bytes { Bytes }
import json { Json }

pub type FullPath = Text where it.starts_with("/"), "must be an absolute path"

// What users call a recorded step. It counts from 1, never changes, and is never reused. It's
// distinct so that it can't be mixed up with a Position.
pub type StepNumber = distinct Int

// One that a request may name, whether or not the history has it.
pub type AskedNumber = StepNumber where it >= 1, "must be a whole number from 1 up"

// Where a step is in the history's list, from 0. An undo moves the later ones down, so users never
// see it. A variable that holds one is usually called `at`.
pub type Position = Int

// Why a step can't be replayed. It's worded to follow "step 2" in a report.
pub type Reason = Text

// A change to how helpers run steps takes a new edition, so that recorded steps replay as they ran.
// `EditionRules` in helpers/python_helper.py says what each one means for a Python step.
pub const current_edition = 3

pub data Step {
  code: Text,
  folder: FullPath,  // Relative paths start here, both in `code` and in `sources`.
  reads: List<Text> = [],
  // These tables are replaced whole. A step that changes part of one has to read it too.
  writes: List<Text> = [],
  sources: List<Text> = [],  // the files that it loads
  is_export: Bool = false,
  // The daemon sets this. The default is for steps that were recorded without it.
  edition: Int = 1,
} where not is_export or writes.is_empty(), "an export can't write a table, as it's never replayed"

pub Step is Json {
  is_export as "export"
  skip edition
}

pub Step is Bytes
