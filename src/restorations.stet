// A notice tells the marked waiters which pieces `restore` is about to put back. It's a file in the
// lock folder that lists them, and it counts only while that command has the file locked.
import io
import ./locks
import ./withdrawals

// The file is named RANDOM.restoring. As with marks, names are never reused.
// Until it's under way, its command is only waiting, and may never put them back.
pub data Notice { name: Text, pieces: List<Text>, is_under_way: Bool = false }

pub type OwnNotice { file: io.File }

// No piece has a space in its name.
const under_way_line = "under way"

// Says that the wait is over. It has to come before the first piece is put back.
pub fn OwnNotice.begin(self) { @file.add("\n{under_way_line}") }

const suffix = ".restoring"

// Keeps a notice of these pieces in the folder for as long as `work` lasts.
pub fn with_notice<T: Owned>(
  folder: io.Folder,
  pieces: [Text],
  work: fn(OwnNotice) -> T fails io.Error,
) -> T {
  name = "{Random.below(1 << 62).hex(16)}{suffix}"
  own = OwnNotice { file: locks.create_live(folder, name, pieces.join("\n")) }
  outcome = work(own)
  folder.remove(name, durable: false)
  outcome
}

fn is_notice_name(name: Str) -> Bool {
  name.strip_suffix(suffix) is some(stem) and stem.size == 16 and stem.parse_digits(16) is not none
}

// Returns the notices among the folder's `names` whose commands are still running. One that's still
// waiting has no say in the pieces that someone else has restored.
pub fn live(folder: io.Folder, names: [Text]) -> List<Notice> {
  names.filter_map(name => {
    if not is_notice_name(name) { return none }
    text = try locks.read_if_live(folder, name)
    var lines = text.lines().map(line => copy line)
    if lines.last() == under_way_line {
      _ = lines.pop()
      return Notice { name, pieces: lines, is_under_way: true }
    }

    pieces = withdrawals.with_records(names, lines)
    if pieces.is_empty() { none } else { Notice { name, pieces } }
  })
}

// The pieces that are on their way back.
pub fn returning(notices: [Notice]) -> Set<Text> {
  Set.of(notices.flat_map(notice => notice.pieces))
}
