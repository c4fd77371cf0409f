// The commands that take pieces out of service, and put them back.
import io
import system
import tasks
import unicode
import unix { Process }
import ./failure { Failure }
import ./lab { Lab }
import ./locks
import ./report
import ./withdrawals { Note, Stamp }

pub type Reason = Text where is_reason(it), "can't be blank or have a control character"

fn is_reason(text: Str) -> Bool {
  not unicode.trim(text).is_empty() and not text.chars.any(c => c.is_unsafe_to_print())
}

// Returns the user's number if there's no name. $USER could name anyone.
fn user_name() -> Text {
  number = "{Process.user()}"
  accounts = io.read("/etc/passwd") catch _ { return number }
  for line in accounts.utf8_lossy().lines() {
    if line.split(':').list() is [name, _, id, ..] and id == number { return name }
  }

  number
}

fn unknown(piece: Str) -> Failure {
  Failure { kind: :bad_input, message: "{piece} isn't a router or a cabled port in the lab" }
}

// It's `hidden` if no router is free, but an unusable one might be.
type Use = given_back | in_use | hidden

spec fn was_one_free(routers: [Text]) -> Bool {
  any router in routers { locks.look(_, router) returned :free }
}

// A test that has a piece holds all of its routers, so one that's free is enough.
fn look_at(folder: io.Folder, routers: [Text], edit named: Set<Text>) -> Use {
  claim if succeeds and result is :given_back { was_one_free(routers) }

  var use = Use.in_use
  for router in routers {
    match locks.look(folder, router) {
      :free => return :given_back
      :taken => {}
      :unusable(error) => {
        if not named.has(router) { report.name_unusable(router, error) }
        named.add(router)
        use = :hidden
      }
    }
  }

  use
}

// Waits until each piece has been seen given back. `pieces` has the routers of each.
fn drain(lock_folder: Path, pieces: Map<Text, List<Text>>, wait: Duration) {
  claim if succeeds {
    every _, routers in pieces { was_one_free(routers) }
  }

  deadline = Clock.monotonic() + wait

  // A piece can't be granted again while it has the record that it had when it was seen free. A
  // repairer may take it meanwhile, so it isn't looked at again.
  var drained = Map<Text, Stamp>(), named = Set<Text>()
  loop {
    invariant every piece, routers in pieces {
      if drained.has(piece) { was_one_free(routers) }
    }

    // It's opened anew each time, in case someone has replaced it.
    folder = io.Folder.open_to_edit(lock_folder)
    var in_use = List<Text>(), hidden = List<Text>()
    for piece, routers in pieces {
      invariant every other, ends in pieces {
        if drained.has(other) { was_one_free(ends) }
      }

      invariant if in_use.is_empty() and hidden.is_empty() {
        every other, ends in pieces { _rest.has(other) or was_one_free(ends) }
      }

      stamp = withdrawals.stamp(folder, piece)
      if stamp is some(record) and drained.get(piece) == record { continue }
      match look_at(folder, routers, edit named) {
        :given_back => if stamp is some(record) { drained[piece] = record }
        :in_use => in_use.push(piece)
        :hidden => hidden.push(piece)
      }
    }

    if in_use.is_empty() and hidden.is_empty() { return }
    time_left = deadline - Clock.monotonic()
    if time_left <= 0s {
      fail if in_use.is_empty() {
        Failure {
          kind: :lock_folder,
          message: "gave up: withdrawn, but an unusable router hides whether it's in use: {hidden.join(" ")}",
        }
      } else {
        Failure {
          kind: :gave_up,
          message: "gave up: withdrawn, but still in use: {in_use.join(" ")}",
        }
      }
    }

    _ = tasks.sleep(min(200ms, time_left))
  }
}

// With a `wait`, it goes on until every test that has one of the pieces has given it back.
pub fn withdraw(lab: Lab, lock_folder: Path, pieces: [Text], reason: Reason, wait: Duration?) {
  // A router that was free before the records were written could have been granted since.
  claim before locks.look { withdrawals.withdraw(_, pieces, _) returned _ }

  known = lab.pieces()
  var routers = Map<Text, List<Text>>()
  for piece in pieces { routers[piece] = known.get(piece) else fail unknown(piece) }

  note = Note { user: user_name(), time: Clock.now(), reason }
  withdrawals.withdraw(io.Folder.open_to_edit(lock_folder), pieces, note)
  if wait is some(time) { drain(lock_folder, routers, time) }
}

pub fn restore(lab: Lab, lock_folder: Path, pieces: [Text]) {
  folder = io.Folder.open_to_edit(lock_folder)
  known = lab.pieces()
  in_service = Set.of(pieces.filter(piece => not withdrawals.is_withdrawn(folder, piece)))
  for piece in in_service {
    if not known.has(piece) { fail unknown(piece) }
  }

  withdrawals.restore(folder, pieces.filter(piece => not in_service.has(piece)))
  for piece in in_service {
    Log.line("testbed: {system.unquoted_line(piece)} isn't withdrawn")
  }
}
