// Withdrawing pieces, and what runs and marks do while they're out.
import shlex
import sim
import time
import server/scenarios { CommandResult, HostProcess, run_command, start_command, wait, write_file }
import ../locks
import ../withdrawals
import ../main { with_lab }
import ./example {
  Job, example_cables, example_lab, example_routers, needs_elm, one_router_or_none, recabled,
  with_spare, square,
}
import ./steps {
  at_each_operation, expect_best_match, failed, first_arguments, grants, in_lock_folder,
  make_lock_files, marked_routers, needs_withdrawn, reason_for, register_sleep, restore,
  routers_that_are, spoil, stranger_takes, variables, while_stranger_holds, with_each_call_failing,
  withdraw, withdrawn_pieces,
}

with scenarios

fn set_clock(to: Str) {
  scenarios.move_clock((time.parse(to) else panic("it's a time")) - Clock.now())
}

test "status shows what's withdrawn, by whom, when and why" {
  with_lab(() => while_stranger_holds("oak", () => {
    write_file("/etc/passwd", "ann:x:1000:0::/:\n\nroot:x:0:0::/:\ntoor:x:0:0::/:\n")
    set_clock("2027-01-09T14:05:00.100Z")
    withdraw("oak elm birch:xe2 ash oak")
    spoil("ash", :folder)
    wait(1m)
    scenarios.remove_file("/etc/passwd")
    expect run_command("withdraw --reason 'bad fan' elm") == CommandResult {}
    expect run_command("status").stdout.lines() == [
      "ash    mx204    unusable",
      "birch  mx204    free",
      "cedar  mx204    free",
      "elm    mx204    withdrawn",
      "oak    ptx1000  draining",
      "",
      "ash withdrawn by root at 2027-01-09T14:05:00Z: broken",
      "birch:xe2 withdrawn by root at 2027-01-09T14:05:00Z: broken",
      "elm withdrawn by 0 at 2027-01-09T14:06:00Z: bad fan",
      "oak withdrawn by root at 2027-01-09T14:05:00Z: broken",
    ]

    restore("ash elm oak birch:xe2 elm")
    expect run_command("status").stdout.lines().size == 5
    expect routers_that_are("free") == ["birch", "cedar", "elm"]
  }))
}

test "status shows an empty record as a withdrawal that it can't explain" {
  with_lab(() => {
    write_file("lab", "router elm mx204\nrouter oak ptx1000\n")
    write_file("locks/elm.withdrawn", "")
    expect run_command("status").stdout.lines() == [
      "elm  mx204    withdrawn",
      "oak  ptx1000  free",
      "",
      "elm withdrawn by ? at ?: its record can't be read",
    ]
  })
}

test "a bad reason withdraws nothing" {
  reason = each("", " ", "\u{a0}\u{3000}", "two\nlines", "a\tb", "\u{1b}[2J", "\u{7f}", "a\u{85}b")
  with_lab(() => {
    outcome = run_command(shlex.join(["withdraw", "--reason", reason, "elm"]))
    expect outcome.exit_code == 2
      and outcome.stdout.is_empty()
      and outcome.stderr.contains("--reason")
    expect run_command("withdraw elm").exit_code == 2 and withdrawn_pieces().is_empty()
    expect run_command("withdraw --reason broken").exit_code == 2
  })
}

test "a piece that isn't in the lab changes no other" {
  typo = each("fir", "elm:xe9", "elm:", ":xe3", "ELM", "../lab", "x".repeat(300))
  with_lab(() => {
    withdraw("oak")
    rejected = failed(65, "{typo} isn't a router or a cabled port in the lab")
    expect run_command("withdraw --reason typo elm {typo}") == rejected
    expect run_command("restore oak {typo}") == rejected
    expect withdrawn_pieces() == ["oak"]
  })
}

test "restoring a piece that's in service says so, even if its cable's other end is withdrawn" {
  with_lab(() => {
    withdraw("oak elm:et1")
    expect run_command("restore cedar:et1 oak")
      == CommandResult { stderr: "testbed: cedar:et1 isn't withdrawn\n" }
    expect withdrawn_pieces() == ["elm:et1"]
  })
}

test "a withdrawal outlasts a power cut and its piece's removal from the lab, and so does a restoration" {
  with_lab(() => {
    withdraw("elm elm:et1")
    write_file("lab", "router oak ptx1000")
    scenarios.power_loss()
    expect withdrawn_pieces() == ["elm", "elm:et1"]
    restore("elm elm:et1")
    scenarios.power_loss()
    expect run_command("status").stdout == "oak  ptx1000  free\n"
  })
}

table Change  | command: Str                    | afterward: Str {
  withdrawal  | "withdraw --reason new elm oak" | "new"
  restoration | "restore elm oak"               | "in service"
}

type Mishap = kill | power_cut | failing_call

test "however a command is stopped, each piece is as it was or as asked" {
  (change, mishap) = (each(Change.all), each(Mishap.all))
  with_lab(() => {
    withdraw("elm")
    outcome = if mishap is :failing_call {
      with_each_call_failing(change.command)
    } else {
      at_each_operation(
        () => run_command(change.command),
        caller => if mishap is :kill { sim.kill(caller) } else { scenarios.power_loss() },
      ).0
    }

    for (piece, before) in [("elm", "broken"), ("oak", "in service")] {
      expect reason_for(piece) == change.afterward
        or (outcome.exit_code != 0 and reason_for(piece) == before)
    }
  })
}

test "a piece is never in service while it's being withdrawn again" {
  with_lab(() => {
    withdraw("elm")
    (_, seen) = at_each_operation(
      () => run_command("withdraw --reason again elm"),
      _ => in_lock_folder(folder => withdrawals.is_withdrawn(folder, "elm")),
    )

    expect seen != false
  })
}

test "run takes the other triangle while a router or a cable of the best one is withdrawn" {
  piece = each("elm", "elm:et1", "cedar:et1", "birch:xe3")
  with_lab(() => {
    write_file("needs-elm", "{needs_elm}\nrouter c\ncable b c")
    checked = run_command("check needs-elm")
    withdraw(piece)
    expect run_command("run triangle true") == CommandResult {}
    expect run_command("run --wait 1s needs-elm true") == CommandResult {
      exit_code: 75,
      stderr: "testbed: waiting: {needs_withdrawn}\ntestbed: gave up: {needs_withdrawn}\n",
    }

    expect run_command("check needs-elm") == checked and checked.exit_code == 0
    restore(piece)
    expect run_command("run triangle true") == CommandResult {}
    expect grants() == ["ash oak birch", "cedar elm birch"]
  })
}

const parallel_lab = """
  router r1 mx204
  router r2 ptx1000
  cable r1:et-0/0/0:1 r2:et-1/0/0:1
  cable r1:et-0/0/0:2 r2:et-1/0/0:2
  """

const mixed_pair = "router a mx204\nrouter b ptx1000\ncable a b"

// The ports of the cable that the request gets at once, or else why it gets none.
fn ports_for(request: Str) -> Text {
  write_file("request", request)
  outcome = run_command("run --wait 0s request true")
  if outcome.exit_code != 0 { return "{outcome.exit_code} {outcome.stderr.trim()}" }
  variables().last() else panic("there are variables")
}

test "a withdrawn port keeps out whichever cable is in it, and neither router" {
  with_lab(() => {
    gave_up = "75 testbed: gave up: {needs_withdrawn}"
    write_file("lab", parallel_lab)
    withdraw("r2:et-1/0/0:1")
    expect ports_for(mixed_pair) == "TESTBED_PORTS_1=et-0/0/0:2 et-1/0/0:2"
    expect ports_for("{mixed_pair}\ncable a b") == gave_up

    withdraw("r1:et-0/0/0:2")
    expect ports_for(mixed_pair) == gave_up
    expect ports_for("router a mx204\nrouter b ptx1000") == "TESTBED_ROUTER_b=r2"

    restore("r2:et-1/0/0:1")
    expect ports_for(mixed_pair) == "TESTBED_PORTS_1=et-0/0/0:1 et-1/0/0:1"
    write_file("lab", "router r2 ptx1000\nrouter r1 mx204\ncable r2:new r1:et-0/0/0:2")
    expect ports_for(mixed_pair) == gave_up
  })
}

test "a withdrawn router still counts in its model's stock" {
  with_lab(() => {
    write_file("lab", "router p1 ptx\nrouter p2 ptx\nrouter m1 mx\nrouter m2 mx\nrouter m3 mx")
    withdraw("m1 m2")
    expect ports_for("router a") == "TESTBED_ROUTER_a=m3"
  })
}

type Choices = List<u8> where it.size <= 3

test "whatever is withdrawn, held or unusable, a run gets the best match that's left" (
  out: Choices,
  held: u8,
  bad: u8,
  job: Job,
  is_damaged: Bool,
) {
  pieces = example_routers + example_cables.flat_map(((from, to)) => [from, to])
  withdrawn = out.map(choice => pieces[Int(choice) % pieces.size])

  (held_routers, bad_routers) = (one_router_or_none(held), one_router_or_none(bad))
  usable = job.matches_without(bad_routers)
  in_service = job.matches_without(bad_routers + withdrawn)
  with_lab(() => {
    for piece in withdrawn {
      withdraw(piece)
      if is_damaged { write_file("locks/{piece}.withdrawn", "") }
    }

    _strangers = held_routers.map(router => stranger_takes(router))
    for router in bad_routers { spoil(router, :read_only) }
    outcome = expect_best_match(job, bad_routers, withdrawn + held_routers)
    expect outcome.stderr.count(needs_withdrawn)
      == if in_service.is_empty() and not usable.is_empty() { 2 } else { 0 }
    marked = outcome.stderr.lines().filter_map(line => line.strip_prefix("testbed: marked "))
    expect marked.all(names => in_service.any(routers => routers.join(" ") == names))
  })
}

test "a piece that's withdrawn at any moment isn't granted, unless the script already held it" {
  piece = each("elm", "elm:et1", "cedar:et1")
  with_lab(() => {
    make_lock_files()
    (outcome, was_in_time) = at_each_operation(
      () => run_command("run --wait 0s triangle true"),
      _ => in_lock_folder(folder => {
        withdrawals.write_records(folder, [piece])
        locks.look(folder, "elm") is :free
      }),
    )

    expect outcome == CommandResult {} and grants().size == 1
    if was_in_time == true { expect grants() == ["ash oak birch"] }
  })
}

test "withdrawals don't decide a request that the search hasn't" {
  with_lab(() => {
    withdraw("birch")
    expect run_command("run --effort 1 --wait 0s triangle true")
      == failed(75, "gave up: the search hasn't decided whether a match is in service")
    write_file("square", square)
    outcome = run_command("run --effort 1 square true")
    expect outcome.exit_code == 69 and not outcome.stderr.contains(needs_withdrawn)
  })
}

test "a waiter says once that it needs a withdrawn piece, each time that begins" {
  // With little effort, each search is undecided at first.
  effort = each(10_000, 1)
  with_lab(() => {
    var waiter: HostProcess? = none
    while_stranger_holds("birch", () => {
      waiter = start_command("run --effort {effort} triangle true")
      wait(5s)
      for turn in 1..=2 {
        withdraw("elm")
        wait(5s)
        expect waiter?.stderr().count(needs_withdrawn) == turn - 1

        for pieces in ["ash:et0", "cedar"] {
          withdraw(pieces)
          wait(5s)
        }

        write_file("lab", if turn == 1 { with_spare() } else { example_lab.utf8_lossy() })
        wait(5s)
        expect waiter?.stderr().count("testbed: waiting: {needs_withdrawn}\n") == turn
        restore("elm ash:et0 cedar")
        wait(5s)
      }

      withdraw("birch")
    })

    expect waiter?.wait_for_exit(5s) is none
    restore("birch")
    expect waiter?.wait_for_exit(if effort == 1 { 5s } else { 400ms }) == 0
    expect grants() == ["cedar elm birch"]
  })
}

test "a mark leaves a withdrawn piece, and keeps its place in the queue" {
  (effort, piece) = (each(10_000, 1), each("elm", "elm:et1"))
  with_lab(() => {
    register_sleep("test", 1s)
    write_file("pair", "router a bgp\nrouter b macsec\ncable a b fast")
    while_stranger_holds("birch", () => while_stranger_holds("oak", () => {
      _ = start_command("run --effort {effort} --mark-after 0s triangle test first")
      wait(5s)
      expect marked_routers() == ["birch", "cedar", "elm"]

      _ = start_command("run --mark-after 0s pair test second")
      wait(1s)
      withdraw(piece)
      wait(400ms)
      expect not marked_routers().has("elm")
      wait(5s)
      expect marked_routers() == ["ash", "birch", "oak"]
    }))

    wait(5s)
    expect first_arguments() == ["first", "second"]
  })
}

test "a mark stays on its routers if another cable between them will do" {
  with_lab(() => {
    write_file("lab", "router r3 mx204\nrouter r4 ptx1000\ncable r3:0 r4:0\n{parallel_lab}")
    write_file("pair", mixed_pair)
    while_stranger_holds("r3", () => while_stranger_holds("r1", () => {
      while_stranger_holds("r4", () => {
        _ = start_command("run --mark-after 0s pair true")
        wait(1s)
      })

      withdraw("r1:et-0/0/0:1")
      wait(1s)
      expect marked_routers() == ["r1", "r2"]
      withdraw("r2:et-1/0/0:2")
      wait(400ms)
      expect marked_routers() == ["r3", "r4"]
    }))
  })
}

test "while no match is in service, marks are on no router and their waiters stay in order" {
  // How many of the four waiters have marked before the withdrawal.
  early = each(0..=4)
  with_lab(() => {
    register_sleep("test", 1s)
    write_file("lab", parallel_lab)
    write_file("pair", mixed_pair)
    write_file("small", "router a ptx1000")
    while_stranger_holds("r1", () => {
      for turn in 0..=4 {
        if turn == early { withdraw("r1") }
        if turn < 4 { _ = start_command("run --mark-after 0s pair test {turn}") }
        wait(1s)
      }

      expect marked_routers().is_empty() and routers_that_are("draining") == ["r1"]
      expect run_command("run --wait 0s small test small") == CommandResult {}
      restore("r1")
      wait(400ms)
      expect marked_routers() == ["r1", "r2"]
    })

    wait(10s)
    expect first_arguments() == ["small", "0", "1", "2", "3"]
  })
}

test "a waiter that needs a withdrawn piece still fails if its lock file goes bad, or it leaves the lab" {
  is_removed = each(false, true)
  with_lab(() => {
    write_file("needs-elm", needs_elm)
    withdraw("elm")
    waiter = start_command("run needs-elm true")
    expect waiter.wait_for_exit(1s) is none
    if is_removed { write_file("lab", recabled("")) } else { spoil("elm", :read_only) }
    expect waiter.wait_for_exit(2s) == if is_removed { 69 } else { 74 }
  })
}
