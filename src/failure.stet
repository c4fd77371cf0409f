// The ways that testbed itself can fail.

// Most codes are from sysexits.h, so that they're unlikely to be a test command's own.
pub table Kind    | exit_code: u8 {
  usage           | 2
  bad_input       | 65
  impossible      | 69
  lock_folder     | 74
  gave_up         | 75
  cannot_run      | 126
  no_such_command | 127
}

pub data Failure { kind: Kind, message: Text }
