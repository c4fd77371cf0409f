// Restores that overlap, or that are suspended or killed as they wait.
import tasks
import server/scenarios { CommandResult, HostProcess, run_command, start_command, wait, write_file }
import ../main { with_lab }
import ./example { Job, cedar_only, needs_elm }
import ./steps {
  first_arguments, grants, marked_routers, queue, register_sleep, restore, while_stranger_holds,
  withdraw, withdrawn_pieces,
}
import ./turns {
  Jobs, Unmarked, drawn_piece, expect_turns_in_order, mark_of_sleeper, time_to_restore,
  while_announced,
}

with scenarios

test "two restores that overlap share out their routers in the marks' order" {
  (pieces, delay) = (each(("cedar", "oak"), ("oak", "cedar")), 40ms * each(0..8))
  with_lab(() => {
    register_sleep("long", 1h)
    write_file("mpls", Job.mpls.request)
    withdraw("cedar oak")
    for turn in 0..4 {
      _ = start_command("run --mark-after 0s mpls long {turn}")
      wait(500ms)
    }

    _ = start_command("run mpls long unmarked")
    _ = tasks.all(
      () => restore(pieces.0),
      () => {
        wait(delay)
        restore(pieces.1)
      },
    )

    wait(1s)
    expect first_arguments().sorted() == ["0", "1"]
  })
}

test "a restore that's suspended keeps nobody from a router, even once another has restored it" {
  with_lab(() => {
    write_file("needs-elm", needs_elm)
    write_file("small", cedar_only)
    withdraw("elm")
    _ = queue("needs-elm", "marked")
    while_announced(["elm"], () => {
      wait(1m)
      expect run_command("run --wait 0s small test small") == CommandResult {}
      restore("elm")
      wait(400ms)
      expect first_arguments() == ["small", "marked"]
    })
  })
}

// Starts a restore, and suspends it as it waits.
fn stalled_restore(pieces: Str) -> HostProcess {
  _sleeper = mark_of_sleeper()
  restoring = start_command("restore {pieces}")
  wait(500ms)
  restoring.signal(:stop)
  restoring
}

test "a restore that's suspended or killed doesn't let a newcomer pass a mark for another's router" {
  (is_killed, has_sleeper) = (each(false, true), each(false, true))
  with_lab(() => {
    write_file("mpls", Job.mpls.request)
    withdraw("cedar oak")
    _ = queue("mpls", "first")
    _sleeper = if has_sleeper { some(mark_of_sleeper()) } else { none }
    stalled = stalled_restore("cedar")
    expect time_to_restore("oak") < 2s
    if is_killed { stalled.signal(:kill) }
    expect run_command("run --wait 0s mpls test newcomer").exit_code == 75
    wait(500ms)
    expect first_arguments() == ["first"] and grants() == ["oak"]
  })
}

test "a restore that's resumed finishes, and lets the marks choose again first" {
  with_lab(() => {
    write_file("mpls", Job.mpls.request)
    withdraw("cedar oak")
    _ = queue("mpls", "first")
    stalled = stalled_restore("cedar oak")
    wait(1m)
    withdraw("cedar")
    stalled.signal(:cont)
    expect stalled.wait_for_exit(2s) == 0
    expect run_command("run --wait 0s mpls test newcomer").exit_code == 75
    wait(500ms)
    expect first_arguments() == ["first"]
      and grants() == ["oak"]
      and withdrawn_pieces() == ["cedar"]
  })
}

test "a restore that's suspended puts no mark on a router that's still withdrawn" {
  with_lab(() => {
    write_file("two", "router a ptx1000\nrouter b mpls mx204")
    write_file("macsec", Job.macsec.request)
    withdraw("cedar oak")
    _ = queue("two", "marked")
    _stalled = stalled_restore("cedar oak")
    restore("oak")
    expect marked_routers().is_empty()
    expect run_command("run --wait 0s macsec true") == CommandResult {}
    wait(1s)
    expect marked_routers().is_empty()
  })
}

// What becomes of a restore that has stalled, beside one that finishes.
type Fate = suspended | killed_before | killed_during | killed_after

data Stall { pieces: [u8; 2], fate: Fate }

type Stalls = List<Stall> where it.size <= 3

fn kill_those(stalled: [HostProcess], stalls: [Stall], fate: Fate) {
  for at, stall in stalls {
    if stall.fate == fate { stalled[at].signal(:kill) }
  }
}

test "restores that never finish cost no mark its turn, and keep nobody out" (
  jobs: Jobs,
  unmarked: Unmarked,
  restored: [u8; 2],
  stalls: Stalls,
  held: u8,
  has_sleeper: Bool,
  is_resumed: Bool,
) {
  coming_back = Set.of(restored.map(choice => drawn_piece(choice))).keys()
  wanted = stalls.map(stall => stall.pieces.map(choice => drawn_piece(choice)))
  expect_turns_in_order(
    jobs,
    unmarked,
    coming_back,
    wanted.flat_map(pieces => pieces),
    held,
    () => {
      _sleeper = if has_sleeper { some(mark_of_sleeper()) } else { none }

      // The one that finishes may have been suspended too, since before the others began.
      early = if is_resumed { some(stalled_restore(coming_back.join(" "))) } else { none }
      stalled = wanted.map(pieces => stalled_restore(pieces.join(" ")))
      kill_those(stalled, stalls, :killed_before)
      finishing = early else start_command("restore {coming_back.join(" ")}")
      finishing.signal(:cont)
      _ = finishing.wait_for_exit(100ms)
      kill_those(stalled, stalls, :killed_during)
      expect finishing.wait_for_exit(1.9s) == 0
      kill_those(stalled, stalls, :killed_after)
    },
  )
}

test "once restores no longer overlap, a waiter that's suspended keeps nobody from a router it didn't choose" {
  with_lab(() => {
    write_file("needs-elm", needs_elm)
    write_file("macsec", Job.macsec.request)
    withdraw("ash elm oak")
    waiter = queue("needs-elm", "suspended")
    stalled = stalled_restore("oak")
    restore("ash")
    wait(1s)
    waiter.signal(:stop)
    stalled.signal(:cont)
    expect stalled.wait_for_exit(2s) == 0
    expect run_command("run --wait 0s macsec true") == CommandResult {}
  })
}

test "when restores overlap, a router that one mark leaves goes to the next, whoever looks first" {
  with_lab(() => while_stranger_holds("birch", () => while_stranger_holds("cedar", () => {
    write_file("fast-pair", Job.pair.request)
    write_file("mx", Job.mx204.request)
    withdraw("ash")
    _ = queue("fast-pair", "first")
    second = queue("mx", "second")
    _ = queue("mx", "third")
    _stalled = stalled_restore("ash")
    _sleeper = mark_of_sleeper()
    restoring = start_command("restore ash")
    wait(1s)
    second.signal(:stop)
    expect restoring.wait_for_exit(1s) == 0
    expect first_arguments() == ["first"]
    second.signal(:cont)
    wait(400ms)
    expect first_arguments() == ["first", "second"] and grants() == ["ash oak", "elm"]
  })))
}
