// These tests run the real main on a simulated machine. Those here are of its command line, and
// scenes/ has a file for each other subject.
import exec { Script }
import shlex
import sim
import tasks
import time
import server/scenarios {
  CommandResult, HostProcess, becomes_true, main_host, run_command, start_command, wait, write_file,
}
import ./scenes/example {
  Job, cedar_only, example_cables, example_lab, example_routers, needs_elm, one_router_or_none,
  recabled, triangle, with_spare,
}
import ./scenes/steps {
  at_each_operation, expect_best_match, failed, first_arguments, granted_to, grants, in_lock_folder,
  live_marks, lock_folder_names, make_lock_files, marked_routers, needs_withdrawn, queue,
  reason_for, register_sleep, restore, routers_that_are, spoil, stranger_takes, variables,
  while_stranger_holds, with_each_call_failing, withdraw, withdrawn_pieces,
}
import ./scenes/turns {
  Jobs, Unmarked, drawn_piece, expect_turns_in_order, mark_of_sleeper, time_to_restore,
  while_announced,
}

with scenarios

pub fn with_lab(scene: fn()) {
  scenarios.run(
    main,
    autostart: false,
    settings: ["TESTBED_LAB=lab", "TESTBED_LOCKS=locks"],
    files: [("lab", example_lab), ("triangle", triangle), ("locks/README", "")],
    other_programs: _ => witness.serve(),
    () => {
      Exec.register("true", Script {})
      scene()
    },
  )
}

test "status says which routers are free" {
  with_lab(() => while_stranger_holds("elm", () => {
    expect run_command("status").stdout.lines() == [
      "ash    mx204    free",
      "birch  mx204    free",
      "cedar  mx204    free",
      "elm    mx204    taken",
      "oak    ptx1000  free",
    ]
  }))
}

test "a mistyped lock folder isn't created" {
  with_lab(() => {
    expect run_command("status --locks lokcs") == failed(74, "lokcs: no such file or folder")
  })
}

test "a lab that can't be read is reported" {
  with_lab(() => {
    write_file("bad", "router a mx\nrouter a mx")
    expect run_command("status --lab bad") == failed(65, "bad:2: a is listed twice")
    expect run_command("status --lab gone") == failed(65, "gone: no such file or folder")
  })
}

test "the lab and its lock folder have to be named" {
  scenarios.run(main, autostart: false, files: [("lab", example_lab)], () => {
    expect run_command("status --lab lab")
      == failed(2, "name the lock folder with --locks or TESTBED_LOCKS")
    expect run_command("status") == failed(2, "name the lab with --lab or TESTBED_LAB")
  })
}

test "a mistyped command or request is reported before the wait" {
  with_lab(() => while_stranger_holds("birch", () => {
    Exec.only_scripts = true
    expect run_command("run --wait 1m triangle ture")
      == failed(127, "can't run ture: no such file or folder")
    write_file("empty", "")
    expect run_command("run --wait 1m empty true") == failed(65, "empty: it asks for no router")
  }))
}

test "a waiter has no time limit unless it's given one" {
  with_lab(() => { expect patience(Waiting { wait: none }, 1).wait == forever })
}

fn set_clock(to: Str) {
  scenarios.move_clock((time.parse(to) else panic("it's a time")) - Clock.now())
}

test "status shows what's withdrawn, by whom, when and why" {
  with_lab(() => while_stranger_holds("oak", () => {
    write_file("/etc/passwd", "ann:x:1000:0::/:\n\nroot:x:0:0::/:\ntoor:x:0:0::/:\n")
    set_clock("2027-01-09T14:05:00.100Z")
    withdraw("oak elm birch:xe2 ash oak")
    spoil("ash", :folder)
    wait(1m)
    scenarios.remove_file("/etc/passwd")
    expect run_command("withdraw --reason 'bad fan' elm") == CommandResult {}
    expect run_command("status").stdout.lines() == [
      "ash    mx204    unusable",
      "birch  mx204    free",
      "cedar  mx204    free",
      "elm    mx204    withdrawn",
      "oak    ptx1000  draining",
      "",
      "ash withdrawn by root at 2027-01-09T14:05:00Z: broken",
      "birch:xe2 withdrawn by root at 2027-01-09T14:05:00Z: broken",
      "elm withdrawn by 0 at 2027-01-09T14:06:00Z: bad fan",
      "oak withdrawn by root at 2027-01-09T14:05:00Z: broken",
    ]

    restore("ash elm oak birch:xe2 elm")
    expect run_command("status").stdout.lines().size == 5
    expect routers_that_are("free") == ["birch", "cedar", "elm"]
  }))
}

test "a bad reason withdraws nothing" {
  reason = each("", " ", "\u{a0}\u{3000}", "two\nlines", "a\tb", "\u{1b}[2J", "\u{7f}", "a\u{85}b")
  with_lab(() => {
    outcome = run_command(shlex.join(["withdraw", "--reason", reason, "elm"]))
    expect outcome.exit_code == 2
      and outcome.stdout.is_empty()
      and outcome.stderr.contains("--reason")
    expect run_command("withdraw elm").exit_code == 2 and withdrawn_pieces().is_empty()
    expect run_command("withdraw --reason broken").exit_code == 2
  })
}

test "a piece that isn't in the lab changes no other" {
  typo = each("fir", "elm:xe9", "elm:", ":xe3", "ELM", "../lab", "x".repeat(300))
  with_lab(() => {
    withdraw("oak")
    rejected = failed(65, "{typo} isn't a router or a cabled port in the lab")
    expect run_command("withdraw --reason typo elm {typo}") == rejected
    expect run_command("restore oak {typo}") == rejected
    expect withdrawn_pieces() == ["oak"]
  })
}

test "restoring a piece that's in service says so, even if its cable's other end is withdrawn" {
  with_lab(() => {
    withdraw("oak elm:et1")
    expect run_command("restore cedar:et1 oak")
      == CommandResult { stderr: "testbed: cedar:et1 isn't withdrawn\n" }
    expect withdrawn_pieces() == ["elm:et1"]
  })
}

test "a withdrawal outlasts a power cut and its piece's removal from the lab, and so does a restoration" {
  with_lab(() => {
    withdraw("elm elm:et1")
    write_file("lab", "router oak ptx1000")
    scenarios.power_loss()
    expect withdrawn_pieces() == ["elm", "elm:et1"]
    restore("elm elm:et1")
    scenarios.power_loss()
    expect run_command("status").stdout == "oak  ptx1000  free\n"
  })
}

table Change  | command: Str                    | afterward: Str {
  withdrawal  | "withdraw --reason new elm oak" | "new"
  restoration | "restore elm oak"               | "in service"
}

type Mishap = kill | power_cut | failing_call

test "however a command is stopped, each piece is as it was or as asked" {
  (change, mishap) = (each(Change.all), each(Mishap.all))
  with_lab(() => {
    withdraw("elm")
    outcome = if mishap is :failing_call {
      with_each_call_failing(change.command)
    } else {
      at_each_operation(
        () => run_command(change.command),
        caller => if mishap is :kill { sim.kill(caller) } else { scenarios.power_loss() },
      ).0
    }

    for (piece, before) in [("elm", "broken"), ("oak", "in service")] {
      expect reason_for(piece) == change.afterward
        or (outcome.exit_code != 0 and reason_for(piece) == before)
    }
  })
}

test "run takes the other triangle while a router or a cable of the best one is withdrawn" {
  piece = each("elm", "elm:et1", "cedar:et1", "birch:xe3")
  with_lab(() => {
    write_file("needs-elm", "{needs_elm}\nrouter c\ncable b c")
    checked = run_command("check needs-elm")
    withdraw(piece)
    expect run_command("run triangle true") == CommandResult {}
    expect run_command("run --wait 1s needs-elm true") == CommandResult {
      exit_code: 75,
      stderr: "testbed: waiting: {needs_withdrawn}\ntestbed: gave up: {needs_withdrawn}\n",
    }

    expect run_command("check needs-elm") == checked and checked.exit_code == 0
    restore(piece)
    expect run_command("run triangle true") == CommandResult {}
    expect grants() == ["ash oak birch", "cedar elm birch"]
  })
}

const parallel_lab = """
  router r1 mx204
  router r2 ptx1000
  cable r1:et-0/0/0:1 r2:et-1/0/0:1
  cable r1:et-0/0/0:2 r2:et-1/0/0:2
  """

const mixed_pair = "router a mx204\nrouter b ptx1000\ncable a b"

// The ports of the cable that the request gets at once, or else why it gets none.
fn ports_for(request: Str) -> Text {
  write_file("request", request)
  outcome = run_command("run --wait 0s request true")
  if outcome.exit_code != 0 { return "{outcome.exit_code} {outcome.stderr.trim()}" }
  variables().last() else panic("there are variables")
}

test "a withdrawn port keeps out whichever cable is in it, and neither router" {
  with_lab(() => {
    gave_up = "75 testbed: gave up: {needs_withdrawn}"
    write_file("lab", parallel_lab)
    withdraw("r2:et-1/0/0:1")
    expect ports_for(mixed_pair) == "TESTBED_PORTS_1=et-0/0/0:2 et-1/0/0:2"
    expect ports_for("{mixed_pair}\ncable a b") == gave_up

    withdraw("r1:et-0/0/0:2")
    expect ports_for(mixed_pair) == gave_up
    expect ports_for("router a mx204\nrouter b ptx1000") == "TESTBED_ROUTER_b=r2"

    restore("r2:et-1/0/0:1")
    expect ports_for(mixed_pair) == "TESTBED_PORTS_1=et-0/0/0:1 et-1/0/0:1"
    write_file("lab", "router r2 ptx1000\nrouter r1 mx204\ncable r2:new r1:et-0/0/0:2")
    expect ports_for(mixed_pair) == gave_up
  })
}

test "a withdrawn router still counts in its model's stock" {
  with_lab(() => {
    write_file("lab", "router p1 ptx\nrouter p2 ptx\nrouter m1 mx\nrouter m2 mx\nrouter m3 mx")
    withdraw("m1 m2")
    expect ports_for("router a") == "TESTBED_ROUTER_a=m3"
  })
}

type Choices = List<u8> where it.size <= 3

test "whatever is withdrawn, held or unusable, a run gets the best match that's left" (
  out: Choices,
  held: u8,
  bad: u8,
  job: Job,
  is_damaged: Bool,
) {
  pieces = example_routers + example_cables.flat_map(((from, to)) => [from, to])
  withdrawn = out.map(choice => pieces[Int(choice) % pieces.size])

  (held_routers, bad_routers) = (one_router_or_none(held), one_router_or_none(bad))
  usable = job.matches_without(bad_routers)
  in_service = job.matches_without(bad_routers + withdrawn)
  with_lab(() => {
    for piece in withdrawn {
      withdraw(piece)
      if is_damaged { write_file("locks/{piece}.withdrawn", "") }
    }

    _strangers = held_routers.map(router => stranger_takes(router))
    for router in bad_routers { spoil(router, :read_only) }
    outcome = expect_best_match(job, bad_routers, withdrawn + held_routers)
    expect outcome.stderr.count(needs_withdrawn)
      == if in_service.is_empty() and not usable.is_empty() { 2 } else { 0 }
    marked = outcome.stderr.lines().filter_map(line => line.strip_prefix("testbed: marked "))
    expect marked.all(names => in_service.any(routers => routers.join(" ") == names))
  })
}

test "a piece that's withdrawn at any moment isn't granted, unless the script already held it" {
  piece = each("elm", "elm:et1", "cedar:et1")
  with_lab(() => {
    make_lock_files()
    (outcome, was_in_time) = at_each_operation(
      () => run_command("run --wait 0s triangle true"),
      _ => in_lock_folder(folder => {
        withdrawals.write_records(folder, [piece])
        locks.look(folder, "elm") is :free
      }),
    )

    expect outcome == CommandResult {} and grants().size == 1
    if was_in_time == true { expect grants() == ["ash oak birch"] }
  })
}

test "a piece is never in service while it's being withdrawn again" {
  with_lab(() => {
    withdraw("elm")
    (_, seen) = at_each_operation(
      () => run_command("withdraw --reason again elm"),
      _ => in_lock_folder(folder => withdrawals.is_withdrawn(folder, "elm")),
    )

    expect seen != false
  })
}

test "withdrawals don't decide a request that the search hasn't" {
  with_lab(() => {
    withdraw("birch")
    expect run_command("run --effort 1 --wait 0s triangle true")
      == failed(75, "gave up: the search hasn't decided whether a match is in service")
    write_file(
      "square",
      "router a\nrouter b\nrouter c\nrouter d\ncable a b\ncable b c\ncable c d\ncable d a",
    )
    outcome = run_command("run --effort 1 square true")
    expect outcome.exit_code == 69 and not outcome.stderr.contains(needs_withdrawn)
  })
}

test "a waiter says once that it needs a withdrawn piece, each time that begins" {
  // With little effort, each search is undecided at first.
  effort = each(10_000, 1)
  with_lab(() => {
    var waiter: HostProcess? = none
    while_stranger_holds("birch", () => {
      waiter = start_command("run --effort {effort} triangle true")
      wait(5s)
      for turn in 1..=2 {
        withdraw("elm")
        wait(5s)
        expect waiter?.stderr().count(needs_withdrawn) == turn - 1

        for pieces in ["ash:et0", "cedar"] {
          withdraw(pieces)
          wait(5s)
        }

        write_file("lab", if turn == 1 { with_spare() } else { example_lab.utf8_lossy() })
        wait(5s)
        expect waiter?.stderr().count("testbed: waiting: {needs_withdrawn}\n") == turn
        restore("elm ash:et0 cedar")
        wait(5s)
      }

      withdraw("birch")
    })

    expect waiter?.wait_for_exit(5s) is none
    restore("birch")
    expect waiter?.wait_for_exit(if effort == 1 { 5s } else { 400ms }) == 0
    expect grants() == ["cedar elm birch"]
  })
}

test "a mark leaves a withdrawn piece, and keeps its place in the queue" {
  (effort, piece) = (each(10_000, 1), each("elm", "elm:et1"))
  with_lab(() => {
    register_sleep("test", 1s)
    write_file("pair", "router a bgp\nrouter b macsec\ncable a b fast")
    while_stranger_holds("birch", () => while_stranger_holds("oak", () => {
      _ = start_command("run --effort {effort} --mark-after 0s triangle test first")
      wait(5s)
      expect marked_routers() == ["birch", "cedar", "elm"]

      _ = start_command("run --mark-after 0s pair test second")
      wait(1s)
      withdraw(piece)
      wait(400ms)
      expect not marked_routers().has("elm")
      wait(5s)
      expect marked_routers() == ["ash", "birch", "oak"]
    }))

    wait(5s)
    expect first_arguments() == ["first", "second"]
  })
}

test "a mark stays on its routers if another cable between them will do" {
  with_lab(() => {
    write_file("lab", "router r3 mx204\nrouter r4 ptx1000\ncable r3:0 r4:0\n{parallel_lab}")
    write_file("pair", mixed_pair)
    while_stranger_holds("r3", () => while_stranger_holds("r1", () => {
      while_stranger_holds("r4", () => {
        _ = start_command("run --mark-after 0s pair true")
        wait(1s)
      })

      withdraw("r1:et-0/0/0:1")
      wait(1s)
      expect marked_routers() == ["r1", "r2"]
      withdraw("r2:et-1/0/0:2")
      wait(400ms)
      expect marked_routers() == ["r3", "r4"]
    }))
  })
}

test "while no match is in service, marks are on no router and their waiters stay in order" {
  // How many of the four waiters have marked before the withdrawal.
  early = each(0..=4)
  with_lab(() => {
    register_sleep("test", 1s)
    write_file("lab", parallel_lab)
    write_file("pair", mixed_pair)
    write_file("small", "router a ptx1000")
    while_stranger_holds("r1", () => {
      for turn in 0..=4 {
        if turn == early { withdraw("r1") }
        if turn < 4 { _ = start_command("run --mark-after 0s pair test {turn}") }
        wait(1s)
      }

      expect marked_routers().is_empty() and routers_that_are("draining") == ["r1"]
      expect run_command("run --wait 0s small test small") == CommandResult {}
      restore("r1")
      wait(400ms)
      expect marked_routers() == ["r1", "r2"]
    })

    wait(10s)
    expect first_arguments() == ["small", "0", "1", "2", "3"]
  })
}

test "a waiter that needs a withdrawn piece still fails if its lock file goes bad, or it leaves the lab" {
  is_removed = each(false, true)
  with_lab(() => {
    write_file("needs-elm", needs_elm)
    withdraw("elm")
    waiter = start_command("run needs-elm true")
    expect waiter.wait_for_exit(1s) is none
    if is_removed { write_file("lab", recabled("")) } else { spoil("elm", :read_only) }
    expect waiter.wait_for_exit(2s) == if is_removed { 69 } else { 74 }
  })
}

fn still_in_use(pieces: Str) -> CommandResult {
  failed(75, "gave up: withdrawn, but still in use: {pieces}")
}

test "withdraw leaves a test running, and with --wait ends once that has, ahead of any waiter" {
  piece = each("cedar", "cedar:et1")
  with_lab(() => {
    register_sleep("test", 10s)
    write_file("needs-elm", needs_elm)
    running = start_command("run needs-elm test")
    wait(1s)
    waiter = start_command("run --mark-after 0s needs-elm true")
    expect run_command("withdraw --reason upgrade --wait 2s oak {piece}") == still_in_use(piece)
    expect withdrawn_pieces() == [piece, "oak"]

    draining = start_command("withdraw --reason upgrade --wait 1m {piece}")
    expect draining.wait_for_exit(6s) is none and running.wait_for_exit(2s) == 0
    expect draining.wait_for_exit(300ms) == 0 and draining.stdout() + draining.stderr() == ""
    expect waiter.wait_for_exit(5s) is none and grants().size == 1
    restore(piece)
    expect waiter.wait_for_exit(1s) == 0
  })
}

test "inside a test command, withdraw looks once and never waits" {
  with_lab(() => while_stranger_holds("oak", () => {
    nested = "TESTBED_ROUTERS=oak withdraw --reason broken"
    started = Clock.monotonic()
    expect run_command("{nested} --wait 1h oak") == still_in_use("oak")
    expect run_command("{nested} --wait 1h elm") == CommandResult {}
    expect run_command("{nested} oak") == CommandResult {}
    expect Clock.monotonic() - started < 1s
  }))
}

type LockState = free | taken | unusable

// Returns the exit code of a wait for these pieces, with cedar and elm in these states.
fn exit_code_of_wait(pieces: Str, cedar: LockState, elm: LockState) -> Int {
  var code = 0
  with_lab(() => {
    var strangers = List<io.Lock>()
    for (router, state) in [("cedar", cedar), ("elm", elm)] {
      match state {
        :free => {}
        :taken => strangers.push(stranger_takes(router))
        :unusable => spoil(router, :folder)
      }
    }

    started = Clock.monotonic()
    outcome = run_command("withdraw --reason upgrade --wait 2s {pieces}")
    code = outcome.exit_code
    expect (Clock.monotonic() - started >= 2s) == (code != 0)
    expect outcome.stderr.count("elm.lock") <= 1 and withdrawn_pieces().join(" ") == pieces
  })

  code
}

test exit_code_of_wait {
  "elm", :taken, :free           => 0
  "elm", :free, :taken           => 75
  "elm", :free, :unusable        => 74
  "elm:et1", :free, :taken       => 0
  "elm:et1", :taken, :free       => 0
  "elm:et1", :taken, :taken      => 75
  "elm:et1", :unusable, :free    => 0
  "elm:et1", :free, :unusable    => 0
  "elm:et1", :taken, :unusable   => 74
  "elm:et1", :unusable, :taken   => 74
  "cedar elm", :free, :taken     => 75
  "cedar elm", :free, :unusable  => 74
  "cedar elm", :taken, :unusable => 75
}

test "a repairer who takes a router that has drained doesn't hold up the wait for another" {
  with_lab(() => {
    stranger = stranger_takes("oak")
    draining = start_command("withdraw --reason upgrade --wait 1m elm oak")
    wait(1s)
    _repairer = stranger_takes("elm")
    wait(1s)
    _ = take stranger
    expect draining.wait_for_exit(1s) == 0
  })
}

test "a wait also covers a test that's granted a router which someone restored meanwhile" {
  is_withdrawn_again = each(false, true)
  with_lab(() => {
    register_sleep("test", 10s)
    write_file("small", cedar_only)
    stranger = stranger_takes("oak")
    draining = start_command("withdraw --reason upgrade --wait 1m cedar oak")
    wait(1s)
    restore("cedar")
    running = start_command("run small test")
    expect becomes_true(1s, () => grants() == ["cedar"])
    if is_withdrawn_again { withdraw("cedar") }
    _ = take stranger
    expect draining.wait_for_exit(5s) is none
    expect running.wait_for_exit(10s) == 0 and draining.wait_for_exit(1s) == 0
  })
}

test "scripts that run as a piece is withdrawn have all ended when the wait has, in any order" {
  piece = each("cedar", "elm:et1")
  with_lab(() => {
    write_file("needs-elm", needs_elm)
    register_sleep("test", 1s)
    delay = each(0ms, 20ms, 1s)
    endings = simulate(only: [], () => tasks.map_index(3, i => {
      if i == 0 { wait(delay) }
      command = if i == 0 {
        "withdraw --reason upgrade --wait 1m {piece}"
      } else {
        "run --wait 3s needs-elm test"
      }

      (run_command(command).exit_code, Clock.monotonic())
    }))

    // A script ends a moment after it gives its routers back, and its command lasts a second.
    (code, drained_at) = endings[0]
    expect code == 0 and endings[1..].count(ending => ending.0 == 0) == grants().size
    expect endings[1..].all(
      ending => ending.0 == 75 or (ending.0 == 0 and ending.1 < drained_at + 100ms)
    )
  })
}

test "a restored router or port goes to the marks in their order, and not to a newcomer" {
  piece = each("elm", "elm:et1")
  with_lab(() => {
    write_file("needs-elm", needs_elm)
    withdraw(piece)
    for turn in 0..4 { _ = queue("needs-elm", "{turn}") }
    restore(piece)
    expect run_command("run --wait 0s needs-elm test newcomer").exit_code == 75
    wait(10s)
    expect first_arguments() == ["0", "1", "2", "3"]
  })
}

test "whatever is restored, the marks choose in their order, and then a script with none" (
  jobs: Jobs,
  unmarked: Unmarked,
  restored: [u8; 3],
  left_out: u8,
  held: u8,
) {
  coming_back = Set.of(restored.map(choice => drawn_piece(choice))).keys()
  others: List<Text> = if left_out >= 128 { [drawn_piece(left_out)] } else { [] }
  expect_turns_in_order(
    jobs,
    unmarked,
    coming_back,
    others,
    held,
    () => restore(coming_back.join(" ")),
  )
}

// The routers in each mark's plan, and the pieces that it awaits.
fn plans() -> List<Text> {
  live_marks().filter_map(
    live => live.mark.plan()
      .map(plan => "{plan.routers.sorted().join(" ")} after {plan.awaited.join(" ")}")
  )
}

test "waiters plan in their order, and their plans keep nobody out until the pieces are back" {
  // With little effort, each search is undecided at first.
  effort = each(10_000, 1)
  with_lab(() => {
    write_file("needs-elm", needs_elm)
    write_file("small", cedar_only)
    write_file("fast-pair", Job.pair.request)
    withdraw("elm ash:et0")
    for request in ["needs-elm", "fast-pair", "fast-pair"] {
      _ = queue("--effort {effort} {request}", request)
      wait(5s)
    }

    while_announced(["elm", "ash:et0"], () => {
      wait(1s)
      expect plans().first_items(2) == ["cedar elm after elm", "ash oak after ash:et0"]
      expect plans().size == 3 and marked_routers().is_empty() and grants().is_empty()
      expect run_command("run --wait 0s small test small") == CommandResult {}
    })

    wait(400ms)
    expect plans().is_empty() and marked_routers().is_empty() and grants() == ["cedar"]
  })
}

test "restore waits only for marks, and only until their waiters have chosen" {
  with_lab(() => {
    write_file("needs-elm", needs_elm)
    withdraw("elm oak")
    _ = start_command("run needs-elm true")
    wait(1s)
    expect time_to_restore("oak") < 10ms

    withdraw("oak")
    _ = queue("needs-elm", "marked")
    expect time_to_restore("oak") < 400ms
  })
}

test "a waiter that can't look is passed after two seconds at most, and the rest stay in order" {
  // How many of the four waiters have marked before it.
  early = each(0..=4)
  with_lab(() => {
    write_file("mpls", Job.mpls.request)
    withdraw("cedar oak")
    var sleeper: marks.OwnMark? = none
    for turn in 0..=4 {
      if turn == early { sleeper = mark_of_sleeper() }
      if turn < 4 { _ = queue("mpls", "{turn}") }
    }

    expect 1.8s <= time_to_restore("oak cedar") < 2s
    expect run_command("run --wait 0s mpls test newcomer").exit_code == 75
    wait(500ms)
    expect granted_to("0") == ["cedar"] and granted_to("1") == ["oak"] and grants().size == 2
    _ = take sleeper
  })
}

test "a long queue shares out many restored routers in its order" {
  with_lab(() => {
    register_sleep("long", 1h)
    routers = List.filled_by(12, i => "r{i}")
    write_file("lab", routers.map(router => "router {router} mx204").join("\n"))
    write_file("single", "router a")
    withdraw(routers.join(" "))
    for turn in 0..16 {
      _ = start_command("run --mark-after 0s single long {turn}")
      wait(50ms)
    }

    expect time_to_restore(routers.join(" ")) < 1.8s
    wait(500ms)
    expect Set.of(first_arguments()) == Set.of(List.filled_by(12, turn => "{turn}"))
  })
}

test "a piece that's withdrawn again while restore waits stays out, and the marks choose without it" {
  with_lab(() => {
    write_file("mpls", Job.mpls.request)
    withdraw("cedar oak")
    _sleeper = mark_of_sleeper()
    for turn in 0..2 { _ = queue("mpls", "{turn}") }
    restoring = start_command("restore cedar oak")
    wait(1s)
    expect run_command("withdraw --reason again --wait 1s cedar") == CommandResult {}
    expect restoring.wait_for_exit(1s) == 0
    expect restoring.stderr() == "testbed: cedar was withdrawn again meanwhile\n"
    wait(5s)
    expect reason_for("cedar") == "again"
    expect first_arguments() == ["0", "1"] and grants() == ["oak", "oak"]
  })
}

test "a restore that's suspended keeps nobody from a router, even once another has restored it" {
  with_lab(() => {
    write_file("needs-elm", needs_elm)
    write_file("small", cedar_only)
    withdraw("elm")
    _ = queue("needs-elm", "marked")
    while_announced(["elm"], () => {
      wait(1m)
      expect run_command("run --wait 0s small test small") == CommandResult {}
      restore("elm")
      wait(400ms)
      expect first_arguments() == ["small", "marked"]
    })
  })
}

test "a restore that can't tell the marks restores nothing" {
  with_lab(() => {
    withdraw("elm")
    _sleeper = mark_of_sleeper()
    main_host().edit_disk(disk => { disk.free_bytes = 0 })
    expect run_command("restore elm").exit_code == 74
    expect lock_folder_names().count(name => name.ends_with(".withdrawn")) == 1
  })
}

// Returns how many of the pieces are back, and whether a mark or a holder keeps others off elm.
fn restoration_so_far(pieces: [Text]) -> (Int, Bool) {
  in_lock_folder(folder => {
    (
      pieces.count(piece => not withdrawals.is_withdrawn(folder, piece)),
      marks.count_ahead(marks.live(folder), none, "elm") > 0 or locks.look(folder, "elm") is :taken,
    )
  })
}

test "a mark is on each piece from the moment it's back, and in nobody's way if restore is killed" {
  pieces: List<Text> = each(["cedar", "elm"], ["elm:et1", "cedar:et1"])
  with_lab(() => {
    register_sleep("long", 1h)
    write_file("needs-elm", needs_elm)
    withdraw(pieces.join(" "))
    _ = start_command("run --mark-after 0s needs-elm long marked")
    wait(1s)

    restoring = start_command("restore {pieces.join(" ")}")
    (_, stop) = at_each_operation(
      () => restoring.wait_for_exit(2s),
      _ => {
        (back, is_kept) = restoration_so_far(pieces)
        expect is_kept == (back > 0)
        restoring.signal(:kill)
        _ = restoring.wait_for_exit(1s)
        expect restoration_so_far(pieces) == (back, back == 2)
        back
      },
    )

    wait(400ms)
    expect grants() == if (stop else 2) == 2 { ["cedar elm"] } else { [] }
    expect marked_routers().is_empty()
    names = lock_folder_names()
    expect not names.any(name => name.ends_with(".restoring"))
  })
}

test "two restores that overlap share out their routers in the marks' order" {
  (pieces, delay) = (each(("cedar", "oak"), ("oak", "cedar")), 40ms * each(0..8))
  with_lab(() => {
    register_sleep("long", 1h)
    write_file("mpls", Job.mpls.request)
    withdraw("cedar oak")
    for turn in 0..4 {
      _ = start_command("run --mark-after 0s mpls long {turn}")
      wait(500ms)
    }

    _ = start_command("run mpls long unmarked")
    _ = tasks.all(
      () => restore(pieces.0),
      () => {
        wait(delay)
        restore(pieces.1)
      },
    )

    wait(1s)
    expect first_arguments().sorted() == ["0", "1"]
  })
}

test "a mark that has to make way for an earlier one keeps its routers until the piece is back" {
  with_lab(() => while_stranger_holds("cedar", () => {
    register_sleep("long", 1h)
    write_file("fast-pair", Job.pair.request)
    withdraw("birch")
    for request in ["triangle", "fast-pair", "fast-pair"] {
      _ = start_command("run --mark-after 0s {request} long")
      wait(500ms)
    }

    while_announced(["birch"], () => {
      wait(1s)
      expect marked_routers() == ["cedar", "elm"]
    })

    expect marked_routers() == ["cedar", "elm"]
    restore("birch")
    expect marked_routers() == example_routers
  }))
}

// The ways that a router can stay out while others are restored.
type Outage = unusable | withdrawn

fn take_out(router: Str, how: Outage) {
  if how is :unusable { spoil(router, :read_only) } else { withdraw(router) }
}

test "restore doesn't move a mark onto a router that stays out" {
  (how, has_other_match) = (each(Outage.all), each(true, false))
  with_lab(() => while_stranger_holds("oak", () => {
    // Without elm's outage, the best match would be birch, cedar and elm, with as few ahead.
    withdraw("birch ash")
    take_out("elm", how)
    _ = queue("triangle", "marked")
    returning: List<Text> = if has_other_match { ["birch", "ash"] } else { ["birch"] }
    expected: List<Text> = if has_other_match { ["ash", "birch", "oak"] } else { [] }
    while_announced(returning, () => {
      wait(1s)
      expect plans().map(plan => copy plan.cut_text(" after ").0) == [expected.join(" ")]
    })

    restore(returning.join(" "))
    expect marked_routers() == expected
  }))
}

test "a plan leaves a router that goes out while restore waits" {
  // With little effort, the search for another plan is undecided at first.
  (how, effort) = (each(Outage.all), each(10_000, 1))
  with_lab(() => while_stranger_holds("oak", () => {
    withdraw("birch")
    _ = queue("--effort {effort} triangle", "marked")
    wait(5s)
    while_announced(["birch"], () => {
      wait(1s)
      expect plans() == ["birch cedar elm after birch"]
      take_out("elm", how)
      wait(1s)
      expect plans() == ["ash birch oak after birch"]
    })
  }))
}

// Starts a restore, and suspends it as it waits.
fn stalled_restore(pieces: Str) -> HostProcess {
  _sleeper = mark_of_sleeper()
  restoring = start_command("restore {pieces}")
  wait(500ms)
  restoring.signal(:stop)
  restoring
}

test "a restore that's suspended or killed doesn't let a newcomer pass a mark for another's router" {
  (is_killed, has_sleeper) = (each(false, true), each(false, true))
  with_lab(() => {
    write_file("mpls", Job.mpls.request)
    withdraw("cedar oak")
    _ = queue("mpls", "first")
    _sleeper = if has_sleeper { some(mark_of_sleeper()) } else { none }
    stalled = stalled_restore("cedar")
    expect time_to_restore("oak") < 2s
    if is_killed { stalled.signal(:kill) }
    expect run_command("run --wait 0s mpls test newcomer").exit_code == 75
    wait(500ms)
    expect first_arguments() == ["first"] and grants() == ["oak"]
  })
}

test "a restore that's resumed finishes, and lets the marks choose again first" {
  with_lab(() => {
    write_file("mpls", Job.mpls.request)
    withdraw("cedar oak")
    _ = queue("mpls", "first")
    stalled = stalled_restore("cedar oak")
    wait(1m)
    withdraw("cedar")
    stalled.signal(:cont)
    expect stalled.wait_for_exit(2s) == 0
    expect run_command("run --wait 0s mpls test newcomer").exit_code == 75
    wait(500ms)
    expect first_arguments() == ["first"]
      and grants() == ["oak"]
      and withdrawn_pieces() == ["cedar"]
  })
}

test "a restore that's suspended puts no mark on a router that's still withdrawn" {
  with_lab(() => {
    write_file("two", "router a ptx1000\nrouter b mpls mx204")
    write_file("macsec", Job.macsec.request)
    withdraw("cedar oak")
    _ = queue("two", "marked")
    _stalled = stalled_restore("cedar oak")
    restore("oak")
    expect marked_routers().is_empty()
    expect run_command("run --wait 0s macsec true") == CommandResult {}
    wait(1s)
    expect marked_routers().is_empty()
  })
}

test "restore doesn't move a mark onto a cable that stays withdrawn" {
  with_lab(() => {
    write_file("needs-elm", needs_elm)
    write_file("small", cedar_only)
    withdraw("cedar cedar:et1")
    _ = queue("needs-elm", "marked")
    restore("cedar")
    expect run_command("run --wait 0s small test small") == CommandResult {}
    restore("cedar:et1")
    wait(500ms)
    expect first_arguments() == ["small", "marked"]
  })
}

// What becomes of a restore that has stalled, beside one that finishes.
type Fate = suspended | killed_before | killed_during | killed_after

data Stall { pieces: [u8; 2], fate: Fate }

type Stalls = List<Stall> where it.size <= 3

fn kill_those(stalled: [HostProcess], stalls: [Stall], fate: Fate) {
  for at, stall in stalls {
    if stall.fate == fate { stalled[at].signal(:kill) }
  }
}

test "restores that never finish cost no mark its turn, and keep nobody out" (
  jobs: Jobs,
  unmarked: Unmarked,
  restored: [u8; 2],
  stalls: Stalls,
  held: u8,
  has_sleeper: Bool,
  is_resumed: Bool,
) {
  coming_back = Set.of(restored.map(choice => drawn_piece(choice))).keys()
  wanted = stalls.map(stall => stall.pieces.map(choice => drawn_piece(choice)))
  expect_turns_in_order(
    jobs,
    unmarked,
    coming_back,
    wanted.flat_map(pieces => pieces),
    held,
    () => {
      _sleeper = if has_sleeper { some(mark_of_sleeper()) } else { none }

      // The one that finishes may have been suspended too, since before the others began.
      early = if is_resumed { some(stalled_restore(coming_back.join(" "))) } else { none }
      stalled = wanted.map(pieces => stalled_restore(pieces.join(" ")))
      kill_those(stalled, stalls, :killed_before)
      finishing = early else start_command("restore {coming_back.join(" ")}")
      finishing.signal(:cont)
      _ = finishing.wait_for_exit(100ms)
      kill_those(stalled, stalls, :killed_during)
      expect finishing.wait_for_exit(1.9s) == 0
      kill_those(stalled, stalls, :killed_after)
    },
  )
}

test "a script doesn't lock a router for an instant if it came back under a mark, at any moment" {
  with_lab(() => {
    write_file("small", cedar_only)
    withdraw("cedar")
    var earlier = mark_of_sleeper()
    main_host().run_function(() => earlier.set_intent(:plan(marks.Plan {
      routers: ["cedar"],
      awaited: ["cedar"],
      basis: "",
    })))

    make_lock_files()
    locks_so_far = FileControl.flock.calls.count(call => call.args.mode == :exclusive)
    (outcome, _) = at_each_operation(
      () => run_command("run --wait 0s small true"),
      _ => scenarios.remove_file("locks/cedar.withdrawn"),
    )

    expect outcome.exit_code == 75
    expect FileControl.flock.calls.count(call => call.args.mode == :exclusive) == locks_so_far
  })
}

test "once restores no longer overlap, a waiter that's suspended keeps nobody from a router it didn't choose" {
  with_lab(() => {
    write_file("needs-elm", needs_elm)
    write_file("macsec", Job.macsec.request)
    withdraw("ash elm oak")
    waiter = queue("needs-elm", "suspended")
    stalled = stalled_restore("oak")
    restore("ash")
    wait(1s)
    waiter.signal(:stop)
    stalled.signal(:cont)
    expect stalled.wait_for_exit(2s) == 0
    expect run_command("run --wait 0s macsec true") == CommandResult {}
  })
}

test "when restores overlap, a router that one mark leaves goes to the next, whoever looks first" {
  with_lab(() => while_stranger_holds("birch", () => while_stranger_holds("cedar", () => {
    write_file("fast-pair", Job.pair.request)
    write_file("mx", Job.mx204.request)
    withdraw("ash")
    _ = queue("fast-pair", "first")
    second = queue("mx", "second")
    _ = queue("mx", "third")
    _stalled = stalled_restore("ash")
    _sleeper = mark_of_sleeper()
    restoring = start_command("restore ash")
    wait(1s)
    second.signal(:stop)
    expect restoring.wait_for_exit(1s) == 0
    expect first_arguments() == ["first"]
    second.signal(:cont)
    wait(400ms)
    expect first_arguments() == ["first", "second"] and grants() == ["ash oak", "elm"]
  })))
}
