// What the scenes about `restore` share, and a model of the order in which waiters have to choose.
import server/scenarios { start_command, wait, write_file }
import ../locks
import ../marks
import ../main { with_lab }
import ./example { Job, example_cables, example_routers, one_router_or_none }
import ./steps {
  first_arguments, granted_to, grants, in_lock_folder, register_sleep, restore, stranger_takes,
  withdraw,
}

with scenarios

// Makes a mark whose waiter never looks, as if it were suspended. It's on no router.
pub fn mark_of_sleeper() -> marks.OwnMark { in_lock_folder(folder => marks.place(folder, [])) }

// Runs `scene` while a notice says that these pieces are about to be restored.
pub fn while_announced(pieces: [Text], scene: fn()) {
  _notice = in_lock_folder(
    folder => locks.create_live(folder, "0123456789abcdef.restoring", pieces.join("\n"))
  )

  scene()
}

pub fn time_to_restore(pieces: Str) -> Duration {
  started = Clock.monotonic()
  restore(pieces)
  Clock.monotonic() - started
}

// A script's matches that are in service, and the one that it was granted.
data Turn { matches: List<List<Text>>, granted: List<Text>? }

// Whether the scripts could have chosen one after another. Each takes a match that has nobody ahead
// of it, or else marks one that has the fewest. `claimed` has a router once for each holder or
// mark.
fn chose_in_order(turns: [Turn], claimed: List<Text>) -> Bool {
  turn = turns.first() else return true
  ahead = turn.matches.map(routers => claimed.count(router => routers.has(router)))
  fewest = ahead.min() else return turn.granted is none and chose_in_order(turns[1..], claimed)
  for at, routers in turn.matches {
    if ahead[at] == fewest
        and turn.granted == (if fewest == 0 { some(routers) } else { none })
        and chose_in_order(turns[1..], claimed + routers) {
      return true
    }
  }

  false
}

pub type PossibleJob = Job where it is not :impossible

pub type Jobs = List<PossibleJob> where it.size <= 5

// A job with no mark is already waiting, or else tries once as soon as `restore` has returned.
pub data Unmarked { job: PossibleJob, is_waiting: Bool }

pub fn drawn_piece(choice: u8) -> Text {
  pieces = example_routers + example_routers + example_cables.map(((from, _)) => from)
  pieces[Int(choice) % pieces.size]
}

// Queues the jobs while some pieces are withdrawn, and has `put_back` restore those `coming_back`.
pub fn expect_turns_in_order(
  jobs: Jobs,
  unmarked: Unmarked,
  coming_back: [Text],
  others: [Text],
  held: u8,
  put_back: fn(),
) {
  still_out = others.filter(piece => not coming_back.has(piece))
  held_routers = one_router_or_none(held)
  with_lab(() => {
    register_sleep("long", 1h)
    for job in Job.all { write_file("{job.name}.txt", job.request) }
    _strangers = held_routers.map(router => stranger_takes(router))
    withdraw((coming_back + still_out).join(" "))
    for turn, job in jobs {
      _ = start_command("run --mark-after 0s {job.name}.txt long {turn}")
      wait(500ms)
    }

    last = "{unmarked.job.name}.txt long {jobs.size}"
    if unmarked.is_waiting { _ = start_command("run {last}") }
    wait(1s)
    running = first_arguments()
    claimed = grants().flat_map(routers => routers.words().map(word => copy word)) + held_routers

    put_back()
    if not unmarked.is_waiting { _ = start_command("run --wait 0s {last}") }
    wait(1s)

    var turns = List<Turn>()
    for turn, job in jobs + [unmarked.job] {
      if running.has("{turn}") { continue }
      matches = job.matches_without(still_out).map(routers => routers.sorted())
      turns.push(Turn { matches, granted: granted_to("{turn}") })
    }

    expect chose_in_order(turns, claimed)
  })
}
