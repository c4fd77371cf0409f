// A notice tells the marked waiters which pieces `restore` is about to put back. It's a file in the
// lock folder that lists them, and it counts only while that command has the file locked.
import io
import ./locks

// The file is named RANDOM.restoring. As with marks, names are never reused.
pub data Notice { name: Text, pieces: List<Text> }

const suffix = ".restoring"

// Keeps a notice of these pieces in the folder for as long as `work` lasts.
pub fn with_notice<T: Owned>(
  folder: io.Folder,
  pieces: [Text],
  work: fn() -> T fails io.Error,
) -> T {
  name = "{Random.below(1 << 62).hex(16)}{suffix}"
  _file = locks.create_live(folder, name, pieces.join("\n"))
  outcome = work()
  folder.remove(name, durable: false)
  outcome
}

fn is_notice_name(name: Str) -> Bool {
  name.strip_suffix(suffix) is some(stem) and stem.size == 16 and stem.parse_digits(16) is not none
}

// Returns the notices among the folder's `names` whose commands are still running.
pub fn live(folder: io.Folder, names: [Text]) -> List<Notice> {
  names.filter_map(name => {
    if not is_notice_name(name) { return none }
    text = try locks.read_if_live(folder, name)
    Notice { name, pieces: text.lines().map(line => copy line) }
  })
}

// The pieces that are on their way back.
pub fn returning(notices: [Notice]) -> Set<Text> {
  Set.of(notices.flat_map(notice => notice.pieces))
}
