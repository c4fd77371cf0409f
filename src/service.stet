// The commands that take pieces out of service, and put them back.
import io
import sockets
import system
import tasks
import unicode
import unix { Process }
import ./failure { Failure }
import ./lab { Lab }
import ./locks
import ./marks
import ./report
import ./restorations
import ./withdrawals { Note, Stamp }

pub type Reason = Text where is_reason(it), "can't be blank or have a control character"

fn is_reason(text: Str) -> Bool {
  not unicode.trim(text).is_empty() and not text.chars.any(c => c.is_unsafe_to_print())
}

// Returns the user's number if there's no name. $USER could name anyone.
fn user_name() -> Text {
  number = "{Process.user()}"
  accounts = io.read("/etc/passwd") catch _ { return number }
  for line in accounts.utf8_lossy().lines() {
    if line.split(':').list() is [name, _, id, ..] and id == number { return name }
  }

  number
}

fn unknown(piece: Str) -> Failure {
  Failure { kind: :bad_input, message: "{piece} isn't a router or a cabled port in the lab" }
}

// It's `hidden` if no router is free, but an unusable one might be.
type Use = given_back | in_use | hidden

spec fn was_one_free(routers: [Text]) -> Bool {
  any router in routers { locks.look(_, router) returned :free }
}

// A test that has a piece holds all of its routers, so one that's free is enough.
fn look_at(folder: io.Folder, routers: [Text], edit named: Set<Text>) -> Use {
  claim if succeeds and result is :given_back { was_one_free(routers) }

  var use = Use.in_use
  for router in routers {
    match locks.look(folder, router) {
      :free => return :given_back
      :taken => {}
      :unusable(error) => {
        if not named.has(router) { report.name_unusable(router, error) }
        named.add(router)
        use = :hidden
      }
    }
  }

  use
}

// Waits until each piece has been seen given back. `pieces` has the routers of each.
fn drain(lock_folder: Path, pieces: Map<Text, List<Text>>, wait: Duration) {
  claim if succeeds {
    every _, routers in pieces { was_one_free(routers) }
  }

  deadline = Clock.monotonic() + wait

  // A piece can't be granted again while it has the record that it had when it was seen free. A
  // repairer may take it meanwhile, so it isn't looked at again.
  var drained = Map<Text, Stamp>(), named = Set<Text>()
  loop {
    invariant every piece, routers in pieces {
      if drained.has(piece) { was_one_free(routers) }
    }

    // It's opened anew each time, in case someone has replaced it.
    folder = io.Folder.open_to_edit(lock_folder)
    var in_use = List<Text>(), hidden = List<Text>()
    for piece, routers in pieces {
      invariant every other, ends in pieces {
        if drained.has(other) { was_one_free(ends) }
      }

      invariant if in_use.is_empty() and hidden.is_empty() {
        every other, ends in pieces { _rest.has(other) or was_one_free(ends) }
      }

      stamp = withdrawals.stamp(folder, piece)
      if stamp is some(record) and drained.get(piece) == record { continue }
      match look_at(folder, routers, edit named) {
        :given_back => if stamp is some(record) { drained[piece] = record }
        :in_use => in_use.push(piece)
        :hidden => hidden.push(piece)
      }
    }

    if in_use.is_empty() and hidden.is_empty() { return }
    time_left = deadline - Clock.monotonic()
    if time_left <= 0s {
      fail if in_use.is_empty() {
        Failure {
          kind: :lock_folder,
          message: "gave up: withdrawn, but an unusable router hides whether it's in use: {hidden.join(" ")}",
        }
      } else {
        Failure {
          kind: :gave_up,
          message: "gave up: withdrawn, but still in use: {in_use.join(" ")}",
        }
      }
    }

    _ = tasks.sleep(min(200ms, time_left))
  }
}

// With a `wait`, it goes on until every test that has one of the pieces has given it back.
pub fn withdraw(lab: Lab, lock_folder: Path, pieces: [Text], reason: Reason, wait: Duration?) {
  // A router that was free before the records were written could have been granted since.
  claim before locks.look { withdrawals.withdraw(_, pieces, _) returned _ }

  known = lab.pieces()
  var routers = Map<Text, List<Text>>()
  for piece in pieces { routers[piece] = known.get(piece) else fail unknown(piece) }

  note = Note { user: user_name(), time: Clock.now(), reason }
  withdrawals.withdraw(io.Folder.open_to_edit(lock_folder), pieces, note)
  if wait is some(time) { drain(lock_folder, routers, time) }
}

// `restore` may take two seconds longer for the marks' sake, and that includes its last look.
// Waiters that reserve the pieces need some of that time once they're back.
const time_to_plan = 1.8s
const time_to_reserve = 1.5s
const time_in_all = 1.95s

fn is_wait_over(folder: io.Folder, waited: Duration) -> Bool {
  outlook = marks.foresee(folder, restorations.live(folder, folder.list_names()), none)
  limit = if outlook.has_reservations() { time_to_reserve } else { time_to_plan }
  outlook.unsettled == 0 or waited >= limit
}

// Waits until every marked waiter has published its intent, or the time is over. Returns false
// if a piece is withdrawn anew meanwhile, or someone else restores them all.
fn wait_for_intents(
  folder: io.Folder,
  records: Map<Text, Stamp>,
  resumptions: sockets.SignalQueue,
  edit started: MonotonicTime,
) -> Bool {
  loop {
    is_over = is_wait_over(folder, Clock.monotonic() - started)
    are_same = records.filter_map(
      (piece, stamp) => withdrawals.stamp(folder, piece).map(now => now == stamp)
    )
    has_changed = are_same.is_empty() or are_same.has(false)

    // Anything may have happened while it was suspended, so the waiters get their time again.
    if resumptions.next(wait: 0s) is not none {
      started = Clock.monotonic()
      continue
    }

    if has_changed or is_over { return not has_changed }
    _ = tasks.sleep(10ms)
  }
}

// Waits for the waiters that reserved the pieces to choose, so that the rest can be had at once.
// The marks keep their order without this.
fn wait_for_choices(folder: io.Folder, pieces: [Text], deadline: MonotonicTime) {
  while marks.reserved_by(marks.live(folder).map(live => live.mark)).has_any(Set.of(pieces))
      and Clock.monotonic() < deadline {
    _ = tasks.sleep(10ms)
  }
}

// The pieces stay withdrawn while the marked waiters choose, so a kill then changes nothing.
fn restore_in_order(
  folder: io.Folder,
  edit records: Map<Text, Stamp>,
  resumptions: sockets.SignalQueue,
) {
  var started = Clock.monotonic()
  while not records.is_empty() {
    pieces = records.keys()
    is_done = restorations.with_notice(folder, pieces, notice => {
      if not wait_for_intents(folder, records, resumptions, edit started) { return false }
      notice.begin()
      withdrawals.restore(folder, pieces)
      true
    })

    if is_done {
      return wait_for_choices(folder, pieces, started + time_in_all)
    }

    // Someone else has restored a piece, or withdrawn it anew, and theirs is the later word.
    for piece in pieces {
      stamp = withdrawals.stamp(folder, piece)
      if stamp == records.get(piece) { continue }
      _ = records.swap_remove(piece)
      if stamp is not none {
        Log.line("testbed: {system.unquoted_line(piece)} was withdrawn again meanwhile")
      }
    }
  }
}

pub fn restore(lab: Lab, lock_folder: Path, pieces: [Text]) {
  folder = io.Folder.open_to_edit(lock_folder)
  known = lab.pieces()
  var records = Map<Text, Stamp>(), in_service = Set<Text>()
  for piece in pieces {
    if withdrawals.stamp(folder, piece) is some(stamp) {
      records[piece] = stamp
    } else if known.has(piece) {
      in_service.add(piece)
    } else {
      fail unknown(piece)
    }
  }

  if records.is_empty() or marks.live(folder).is_empty() {
    withdrawals.restore(folder, records.keys())
  } else {
    sockets.receive_signals(
      [:cont],
      resumptions => restore_in_order(folder, edit records, resumptions),
    )
  }

  for piece in in_service {
    Log.line("testbed: {system.unquoted_line(piece)} isn't withdrawn")
  }
}
