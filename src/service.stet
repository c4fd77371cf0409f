// The commands that take pieces out of service, and put them back.
import io
import system
import unicode
import unix { Process }
import ./failure { Failure }
import ./lab { Lab }
import ./withdrawals { Note }

pub type Reason = Text where is_reason(it), "can't be blank or have a control character"

fn is_reason(text: Str) -> Bool {
  not unicode.trim(text).is_empty() and not text.chars.any(c => c.is_unsafe_to_print())
}

// Returns the user's number if there's no name. $USER could name anyone.
fn user_name() -> Text {
  number = "{Process.user()}"
  accounts = io.read("/etc/passwd") catch _ { return number }
  for line in accounts.utf8_lossy().lines() {
    if line.split(':').list() is [name, _, id, ..] and id == number { return name }
  }

  number
}

fn unknown(piece: Str) -> Failure {
  Failure { kind: :bad_input, message: "{piece} isn't a router or a cabled port in the lab" }
}

pub fn withdraw(lab: Lab, lock_folder: Path, pieces: [Text], reason: Reason) {
  known = lab.pieces()
  for piece in pieces {
    if not known.has(piece) { fail unknown(piece) }
  }

  note = Note { user: user_name(), time: Clock.now(), reason }
  withdrawals.withdraw(io.Folder.open_to_edit(lock_folder), pieces, note)
}

pub fn restore(lab: Lab, lock_folder: Path, pieces: [Text]) {
  folder = io.Folder.open_to_edit(lock_folder)
  known = lab.pieces()
  in_service = Set.of(pieces.filter(piece => not withdrawals.is_withdrawn(folder, piece)))
  for piece in in_service {
    if not known.has(piece) { fail unknown(piece) }
  }

  withdrawals.restore(folder, pieces.filter(piece => not in_service.has(piece)))
  for piece in in_service {
    Log.line("testbed: {system.unquoted_line(piece)} isn't withdrawn")
  }
}
