// The ways that testbed itself can fail.
import io
import ./statements { Mistake }

// Most codes are from sysexits.h, so that they're unlikely to be a test command's own.
pub table Kind    | exit_code: u8 {
  usage           | 2
  bad_input       | 65
  impossible      | 69
  lock_folder     | 74
  gave_up         | 75
  cannot_run      | 126
  no_such_command | 127
}

pub data Failure { kind: Kind, message: Text }

pub fn in_file(file: Path, mistake: Mistake) -> Failure {
  place = if mistake.line is some(line) { "{file.display()}:{line}" } else { file.display() }
  Failure { kind: :bad_input, message: "{place}: {mistake.message}" }
}

// Reads a lab or a request.
pub fn read_input(file: Path) -> Text {
  io.read_text(file) catch e { fail Failure { kind: :bad_input, message: "{e.unquoted()}" } }
}
