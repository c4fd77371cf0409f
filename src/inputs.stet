// Reads the lab and request files.
import io
import tasks
import ./failure { Failure }
import ./lab as labs { Lab }
import ./request as requests { Pins, Request }
import ./search
import ./statements { Mistake }

// A lab, and the text that it was read from.
pub data LabFile { text: Text, lab: Lab }

// An editor may empty or remove a file before it writes the new one.
const time_to_save = 1s

fn in_file(file: Path, mistake: Mistake) -> Failure {
  place = if mistake.line is some(line) { "{file.display()}:{line}" } else { file.display() }
  Failure { kind: :bad_input, message: "{place}: {mistake.message}" }
}

fn read_text(file: Path) -> Text {
  io.read_text(file) catch e { fail Failure { kind: :bad_input, message: "{e.unquoted()}" } }
}

pub fn read_request(file: Path, pins: Pins) -> Request {
  claim if succeeds { result.has_pins(pins) }

  requests.parse(read_text(file)).with_pins(pins) catch Mistake(mistake) {
    fail in_file(file, mistake)
  }
}

// A pipe, as from a shell's <(…), can only be read once, and so never changes.
fn is_read_once(file: Path) -> Bool {
  (io.stat(file) is some(stat) and stat.kind is not :file) catch _ { false }
}

pub fn read_lab(file: Path) -> LabFile {
  claim if fails { fails Failure { kind: :bad_input, .. } }

  var text = read_text(file)
  if text.is_empty() and not is_read_once(file) {
    _ = tasks.sleep(time_to_save)
    text = read_text(file)
  }

  lab = labs.parse(text) catch mistake { fail in_file(file, mistake) }
  LabFile { text, lab }
}

// A file that can't be read may be in the middle of a save, and `read_lab` will report it if it
// isn't.
fn LabFile.is_current(self, file: Path) -> Bool {
  is_read_once(file) or ((io.read(file) == @text.bytes) catch _ { false })
}

// Reads the file again if it has been edited, and returns whether it now describes another lab.
pub fn LabFile.refresh(edit self, file: Path) -> Bool {
  if @is_current(file) { return false }
  _ = tasks.sleep(time_to_save)
  earlier = replace(edit self, read_lab(file))
  @lab != earlier.lab
}

// Once the latest search had ended, the file was found to have the lab that was searched.
pub spec fn is_checked_since_search() -> Bool {
  last search.find(searched) returned _
    and (last read_lab returned latest and latest.lab == searched)
    and after search.find returned _ { LabFile.refresh returned false }
}
