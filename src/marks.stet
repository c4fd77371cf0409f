// A mark asks other scripts to leave some routers for a long waiter. It's a file in the lock folder
// that lists them, and it counts only while its waiter has that file locked. It locks no router.
import codec
import io
import sha256
import unix { Process }
import ./locks
import ./restorations { Notice }
import ./withdrawals

// A mark as its file has it. That's named TICKET-PID-RANDOM.mark. Names are never reused, so
// whoever removes a dead mark can't remove a live one by mistake.
pub data Mark { name: Text, ticket: u32, pid: Int, routers: List<Text>, intent: Intent? = none }

// A mark, and the routers that it keeps others off now. Those are its own `routers`, unless a
// restoration has brought its intent into force.
pub data LiveMark { mark: Mark, covered: List<Text> }

// A waiter's reply to the notices of a restoration, which `restore` waits for. It says where the
// mark is to be from the moment that the pieces are back, before the waiter has looked again.
pub type Intent = plan(Plan) | reservation(Reservation)

// The routers that a waiter has chosen for when the `awaited` pieces are restored. `basis` is that
// of the outlook in which they were chosen.
pub data Plan { routers: List<Text>, awaited: List<Text>, basis: Text }

// If restores overlap, no plan can tell which of them will finish. So from the moment that one of
// these pieces is back until the waiter has chosen, the mark is also on that piece's router.
pub data Reservation {
  pieces: List<Text>,
  // It's then on these routers too, which the marks ahead were on and may leave.
  marked_ahead: List<Text>,
  // The names of the notices that the waiter has seen.
  notices: List<Text>,
}

pub fn Mark.plan(self) -> read Plan? {
  if @intent is some(:plan(plan)) { plan } else { none }
}

pub fn Mark.reservation(self) -> read Reservation? {
  if @intent is some(:reservation(reservation)) { reservation } else { none }
}

pub fn reserved_by(marks: [Mark]) -> Set<Text> {
  Set.of(marks.flat_map(mark => mark.reservation()?.pieces else []))
}

// The marks that are ahead of a script, and where they'll be once some notices' pieces are back.
pub data Outlook {
  ahead: List<Mark>,
  // The routers that they'll be on then, and how many will be on each.
  foreseen: Map<Text, Size>,
  // A digest of those notices and marks.
  basis: Text,
  // How many of them haven't allowed for the notices, and for the marks before them.
  unsettled: Int,
}

pub fn Outlook.has_reservations(self) -> Bool { @ahead.any(mark => mark.reservation() is not none) }

// This script's own mark, which dies when it's dropped.
pub type OwnMark { pub readonly mark: Mark, file: io.File }

// Two marks that are made at the same moment may have the same ticket.
pub fn Mark.is_before(self, other: Mark) -> Bool {
  @ticket < other.ticket or (@ticket == other.ticket and @name < other.name)
}

// Of two waiters, exactly one yields to the other, and no ring of them can each yield to the next.
pub proof fn marks_form_a_queue(a: Mark, b: Mark, c: Mark) {
  claim not a.is_before(a)
  claim if a.name != b.name { a.is_before(b) != b.is_before(a) }
  claim if a.is_before(b) and b.is_before(c) { a.is_before(c) }
}

// Returns how many marks on a router a script has to respect. One with no mark respects them all.
pub fn count_ahead(marks: [LiveMark], own: Mark?, router: Text) -> Size {
  claim (result == 0) == every other in marks {
    if other.covered.has(router) { own is some(ours) and not other.mark.is_before(ours) }
  }

  marks.count(
    other => other.covered.has(router) and (own.map(ours => other.mark.is_before(ours)) else true)
  )
}

// Returns the ticket and the process ID, or none if it isn't a mark's name.
fn parse_name(name: Str) -> (u32, u32)? {
  [ticket, pid, _] = (try name.strip_suffix(".mark")).split('-').list() else return none
  (try u32.of(try ticket.parse_digits(10)), try u32.of(try pid.parse_digits(10)))
}

// No router's name has a colon, so what's left of a longer first line can't begin with these.
const plan_label = "plan: "
const reservation_label = "reserved: "

// Whatever follows these lines isn't read, so a change is one write, and the mark is never empty
// meanwhile.
fn contents(routers: [Text], intent: Intent?) -> Text {
  rest = match intent {
    none => ""
    some(:plan(plan)) =>
      "{plan_label}{plan.basis}\n{plan.routers.join(" ")}\n{plan.awaited.join(" ")}"
    some(:reservation(Reservation { pieces, marked_ahead, notices })) =>
      "{reservation_label}{notices.join(" ")}\n{pieces.join(" ")}\n{marked_ahead.join(" ")}"
  }

  "{routers.join(" ")}\n{rest}\n"
}

fn words_of(line: Str) -> List<Text> { line.words().map(word => copy word) }

fn parse_intent(lines: [Str]) -> Intent? {
  [heading, first, second, ..] = lines else return none
  if heading.strip_prefix(plan_label) is some(basis) {
    return :plan(Plan { routers: words_of(first), awaited: words_of(second), basis })
  }

  notices = words_of(try heading.strip_prefix(reservation_label))
  :reservation(Reservation { pieces: words_of(first), marked_ahead: words_of(second), notices })
}

// Returns none if the mark's waiter has gone.
fn read_if_live(folder: io.Folder, name: Str) -> Mark? {
  (ticket, pid) = try parse_name(name)
  text = try locks.read_if_live(folder, name)
  lines = text.split('\n').list()
  Mark { name, ticket, pid, routers: words_of(lines[0]), intent: parse_intent(lines[1..]) }
}

// Returns the live marks among the folder's `names`, earliest first.
fn read_all(folder: io.Folder, names: [Text]) -> List<Mark> {
  var marks = names.filter_map(name => read_if_live(folder, name))
  marks.sort_with((a, b) => a.is_before(b))
  marks
}

// Each piece that it awaits is back, or is among those `returning`.
pub fn Plan.is_met(self, folder: io.Folder, returning: Set<Text> = Set()) -> Bool {
  @awaited.all(piece => returning.has(piece) or not withdrawals.is_withdrawn(folder, piece))
}

// Records are removed one at a time, so a plan is in force as soon as the first of its pieces is
// back. It lapses if `restore` is killed before the last.
fn Plan.is_in_force(self, folder: io.Folder, returning: Set<Text>) -> Bool {
  @awaited.any(piece => not withdrawals.is_withdrawn(folder, piece)) and @is_met(folder, returning)
}

// Returns the routers that it now puts the mark on. None of them is withdrawn.
fn Reservation.routers(self, names: [Text]) -> Set<Text> {
  back = withdrawals.without_records(names, @pieces)
  if back.is_empty() { return Set() }

  // A cable can't be granted without the router at either end.
  routers = back.map(piece => copy piece.cut(':').0) + @marked_ahead
  Set.of(withdrawals.without_records(names, routers))
}

// Returns the routers that it's on now, while the pieces that are `returning` are being put back.
fn Mark.covered(self, folder: io.Folder, names: [Text], returning: Set<Text>) -> List<Text> {
  match @intent {
    some(:plan(plan)) if plan.is_in_force(folder, returning) => plan.routers
    some(:plan(_)) | none => @routers
    some(:reservation(reservation)) => Set.of(@routers).union(reservation.routers(names)).keys()
  }
}

// Returns the routers that it will be on once those pieces are back, as far as anyone can tell.
fn Mark.foreseen(self, folder: io.Folder, returning: Set<Text>) -> List<Text> {
  if @plan() is some(plan) and plan.is_met(folder, returning) { plan.routers } else { @routers }
}

// Returns the marks whose waiters are still waiting, earliest first.
pub fn live(folder: io.Folder) -> List<LiveMark> {
  claim if succeeds and result.last() is some(latest) {
    every other in result { other.mark.ticket <= latest.mark.ticket }
  }

  names = folder.list_names()
  marks = read_all(folder, names)

  // Notices are read before records, since `restore` removes its notice last.
  notices = restorations.live(folder, names)
  returning = restorations.returning(notices.filter(notice => notice.is_under_way))
  var live_marks = List<LiveMark>()
  spec sorted = marks
  for at, mark in take marks {
    invariant live_marks.size == at
      and every done in 0..at { live_marks[done].mark == sorted[done] }

    covered = mark.covered(folder, names, returning)
    live_marks.push(LiveMark { mark, covered })
  }

  live_marks
}

fn digest(words: [Text]) -> Text { codec.hex(sha256.sha256(words.join(" "))) }

// Returns the outlook from behind all the marks, if `own` is none.
pub fn foresee(folder: io.Folder, notices: [Notice], own: Mark?) -> Outlook {
  returning = restorations.returning(notices)
  var ahead = read_all(folder, folder.list_names())
  if own is some(ours) { ahead.retain(mark => mark.is_before(ours)) }

  var basis = digest(notices.map(notice => notice.name)), unsettled = 0, are_plans_void = false
  var foreseen = Map<Text, Size>()
  for mark in ahead {
    routers = mark.foreseen(folder, returning)
    for router in Set.of(routers) { foreseen.get_or_insert(router, 0) += 1 }

    if mark.intent is some(:reservation(reservation)) {
      if not notices.all(notice => reservation.notices.has(notice.name)) { unsettled += 1 }

      // Those behind it can't tell what it will choose.
      are_plans_void = true
    } else if are_plans_void or mark.plan()?.basis != basis {
      unsettled += 1
    }

    basis = digest([basis, mark.name, routers.join(" ")])
  }

  Outlook { ahead, foreseen, basis, unsettled }
}

// Moves the mark, which keeps its place in the queue.
pub fn OwnMark.move_to(edit self, routers: [Text]) {
  @file.write_at(0, contents(routers, @mark.intent))
  @mark.routers = routers
}

pub fn OwnMark.set_intent(edit self, intent: Intent?) {
  if intent == @mark.intent { return }
  @file.write_at(0, contents(@mark.routers, intent))
  @mark.intent = intent
}

// Makes a mark that comes after all the live ones. No clock is involved, so none can reorder them.
pub fn place(folder: io.Folder, routers: [Text]) -> OwnMark {
  claim if succeeds {
    last live returned others and every other in others { other.mark.ticket < result.mark.ticket }
  }

  ticket: u32 = match live(folder).last()?.mark {
    some(latest) => latest.ticket.checked_add(1) else fail folder.error(latest.name, :too_large)
    none => 1
  }

  pid = Process.pid()
  name = "{ticket}-{pid}-{Random.below(1 << 62).hex(16)}.mark"
  file = locks.create_live(folder, name, contents(routers, none))
  OwnMark { mark: Mark { name, ticket, pid, routers }, file }
}
