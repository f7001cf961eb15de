// How a command, or its work on one file, ends.

import io
import system

// From best to worst. A command ends with the worst of its files' outcomes.
pub table Outcome | exit_code: u8 {
  fine            | 0
  unfit           | 1
  failed          | 2
}

pub fn Outcome.or_worse(self, other: Outcome) -> Outcome {
  if other.exit_code > @exit_code { other } else { self }
}

// Something that the user has to put right.
pub data Trouble { message: Text }

pub fn about(file_name: Str, reason: Str) -> Trouble {
  Trouble { message: "{file_name}: {reason}" }
}

pub fn from_io(error: io.Error) -> Trouble { Trouble { message: error.unquoted() } }

pub fn report(trouble: Trouble) -> Outcome {
  Log.line("echotaps: {system.unquoted_line(trouble.message)}")
  :failed
}
