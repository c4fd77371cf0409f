// A mark asks other scripts to leave some routers for a long waiter. It's a file in the lock folder
// that lists them, and it counts only while its waiter has that file locked. It locks no router.
import io
import unix { Process }
import ./locks

// The file is named TICKET-PID-RANDOM.mark. Names are never reused, so whoever removes a dead mark
// can't remove a live one by mistake.
pub data Mark { name: Text, ticket: u32, pid: Int, routers: List<Text> }

// This script's own mark, which dies when it's dropped.
pub type OwnMark { pub readonly mark: Mark, file: io.File }

// Two marks that are made at the same moment may have the same ticket.
pub fn Mark.is_before(self, other: Mark) -> Bool {
  @ticket < other.ticket or (@ticket == other.ticket and @name < other.name)
}

// Of two waiters, exactly one yields to the other, and no ring of them can each yield to the next.
pub proof fn marks_form_a_queue(a: Mark, b: Mark, c: Mark) {
  claim not a.is_before(a)
  claim if a.name != b.name { a.is_before(b) != b.is_before(a) }
  claim if a.is_before(b) and b.is_before(c) { a.is_before(c) }
}

// Returns how many marks on a router a script has to respect. One with no mark respects them all.
pub fn count_ahead(marks: [Mark], own: Mark?, router: Text) -> Size {
  claim (result == 0) == every mark in marks {
    if mark.routers.has(router) { own is some(ours) and not mark.is_before(ours) }
  }

  marks.count(
    mark => mark.routers.has(router) and (own.map(ours => mark.is_before(ours)) else true)
  )
}

// Returns the ticket and the process ID, or none if it isn't a mark's name.
fn parse_name(name: Str) -> (u32, u32)? {
  [ticket, pid, _] = (try name.strip_suffix(".mark")).split('-').list() else return none
  (try u32.of(try ticket.parse_digits(10)), try u32.of(try pid.parse_digits(10)))
}

// Returns none if the mark's waiter has gone.
fn read_if_live(folder: io.Folder, name: Str) -> Mark? {
  (ticket, pid) = try parse_name(name)
  text = try locks.read_if_live(folder, name)
  (line, _) = text.cut('\n')
  Mark { name, ticket, pid, routers: line.words().map(word => copy word) }
}

// Returns the marks whose waiters are still waiting, earliest first.
pub fn live(folder: io.Folder) -> List<Mark> {
  var marks = folder.list_names().filter_map(name => read_if_live(folder, name))
  marks.sort_with((a, b) => a.is_before(b))
  marks
}

// Only the file's first line is read, so a move is one write, and the mark is never empty
// meanwhile.
fn contents(routers: [Text]) -> Text { "{routers.join(" ")}\n" }

// Moves the mark, which keeps its place in the queue.
pub fn OwnMark.move_to(edit self, routers: [Text]) {
  @file.write_at(0, contents(routers))
  @mark.routers = routers
}

// Makes a mark that comes after all the live ones. No clock is involved, so none can reorder them.
pub fn place(folder: io.Folder, routers: [Text]) -> OwnMark {
  claim if succeeds {
    last live returned others and every other in others { other.ticket < result.mark.ticket }
  }

  ticket: u32 = match live(folder).last() {
    some(latest) => latest.ticket.checked_add(1) else fail folder.error(latest.name, :too_large)
    none => 1
  }

  pid = Process.pid()
  name = "{ticket}-{pid}-{Random.below(1 << 62).hex(16)}.mark"
  file = locks.create_live(folder, name, contents(routers))
  OwnMark { mark: Mark { name, ticket, pid, routers }, file }
}
