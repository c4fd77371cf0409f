// How one `restore` hands its pieces to the marks, in their order.
import unix { FileControl }
import server/scenarios { CommandResult, main_host, run_command, start_command, wait, write_file }
import ../locks
import ../marks
import ../withdrawals
import ../main { with_lab }
import ./example { Job, cedar_only, example_routers, needs_elm }
import ./steps {
  at_each_operation, first_arguments, granted_to, grants, in_lock_folder, live_marks,
  lock_folder_names, make_lock_files, marked_routers, queue, reason_for, register_sleep, restore,
  spoil, while_stranger_holds, withdraw,
}
import ./turns {
  Jobs, Unmarked, drawn_piece, expect_turns_in_order, mark_of_sleeper, time_to_restore,
  while_announced,
}

with scenarios

test "a restored router or port goes to the marks in their order, and not to a newcomer" {
  piece = each("elm", "elm:et1")
  with_lab(() => {
    write_file("needs-elm", needs_elm)
    withdraw(piece)
    for turn in 0..4 { _ = queue("needs-elm", "{turn}") }
    restore(piece)
    expect run_command("run --wait 0s needs-elm test newcomer").exit_code == 75
    wait(10s)
    expect first_arguments() == ["0", "1", "2", "3"]
  })
}

test "whatever is restored, the marks choose in their order, and then a script with none" (
  jobs: Jobs,
  unmarked: Unmarked,
  restored: [u8; 3],
  left_out: u8,
  held: u8,
) {
  coming_back = Set.of(restored.map(choice => drawn_piece(choice))).keys()
  others: List<Text> = if left_out >= 128 { [drawn_piece(left_out)] } else { [] }
  expect_turns_in_order(
    jobs,
    unmarked,
    coming_back,
    others,
    held,
    () => restore(coming_back.join(" ")),
  )
}

test "a long queue shares out many restored routers in its order" {
  with_lab(() => {
    register_sleep("long", 1h)
    routers = List.filled_by(12, i => "r{i}")
    write_file("lab", routers.map(router => "router {router} mx204").join("\n"))
    write_file("single", "router a")
    withdraw(routers.join(" "))
    for turn in 0..16 {
      _ = start_command("run --mark-after 0s single long {turn}")
      wait(50ms)
    }

    expect time_to_restore(routers.join(" ")) < 1.8s
    wait(500ms)
    expect Set.of(first_arguments()) == Set.of(List.filled_by(12, turn => "{turn}"))
  })
}

test "restore waits only for marks, and only until their waiters have chosen" {
  with_lab(() => {
    write_file("needs-elm", needs_elm)
    withdraw("elm oak")
    _ = start_command("run needs-elm true")
    wait(1s)
    expect time_to_restore("oak") < 10ms

    withdraw("oak")
    _ = queue("needs-elm", "marked")
    expect time_to_restore("oak") < 400ms
  })
}

test "a waiter that can't look is passed after two seconds at most, and the rest stay in order" {
  // How many of the four waiters have marked before it.
  early = each(0..=4)
  with_lab(() => {
    write_file("mpls", Job.mpls.request)
    withdraw("cedar oak")
    var sleeper: marks.OwnMark? = none
    for turn in 0..=4 {
      if turn == early { sleeper = mark_of_sleeper() }
      if turn < 4 { _ = queue("mpls", "{turn}") }
    }

    expect 1.8s <= time_to_restore("oak cedar") < 2s
    expect run_command("run --wait 0s mpls test newcomer").exit_code == 75
    wait(500ms)
    expect granted_to("0") == ["cedar"] and granted_to("1") == ["oak"] and grants().size == 2
    _ = take sleeper
  })
}

test "a piece that's withdrawn again while restore waits stays out, and the marks choose without it" {
  with_lab(() => {
    write_file("mpls", Job.mpls.request)
    withdraw("cedar oak")
    _sleeper = mark_of_sleeper()
    for turn in 0..2 { _ = queue("mpls", "{turn}") }
    restoring = start_command("restore cedar oak")
    wait(1s)
    expect run_command("withdraw --reason again --wait 1s cedar") == CommandResult {}
    expect restoring.wait_for_exit(1s) == 0
    expect restoring.stderr() == "testbed: cedar was withdrawn again meanwhile\n"
    wait(5s)
    expect reason_for("cedar") == "again"
    expect first_arguments() == ["0", "1"] and grants() == ["oak", "oak"]
  })
}

test "a restore that can't tell the marks restores nothing" {
  with_lab(() => {
    withdraw("elm")
    _sleeper = mark_of_sleeper()
    main_host().edit_disk(disk => { disk.free_bytes = 0 })
    expect run_command("restore elm").exit_code == 74
    expect lock_folder_names().count(name => name.ends_with(".withdrawn")) == 1
  })
}

// The routers in each mark's plan, and the pieces that it awaits.
fn plans() -> List<Text> {
  live_marks().filter_map(
    live => live.mark.plan()
      .map(plan => "{plan.routers.sorted().join(" ")} after {plan.awaited.join(" ")}")
  )
}

test "waiters plan in their order, and their plans keep nobody out until the pieces are back" {
  // With little effort, each search is undecided at first.
  effort = each(10_000, 1)
  with_lab(() => {
    write_file("needs-elm", needs_elm)
    write_file("small", cedar_only)
    write_file("fast-pair", Job.pair.request)
    withdraw("elm ash:et0")
    for request in ["needs-elm", "fast-pair", "fast-pair"] {
      _ = queue("--effort {effort} {request}", request)
      wait(5s)
    }

    while_announced(["elm", "ash:et0"], () => {
      wait(1s)
      expect plans().first_items(2) == ["cedar elm after elm", "ash oak after ash:et0"]
      expect plans().size == 3 and marked_routers().is_empty() and grants().is_empty()
      expect run_command("run --wait 0s small test small") == CommandResult {}
    })

    wait(400ms)
    expect plans().is_empty() and marked_routers().is_empty() and grants() == ["cedar"]
  })
}

test "a mark that has to make way for an earlier one keeps its routers until the piece is back" {
  with_lab(() => while_stranger_holds("cedar", () => {
    register_sleep("long", 1h)
    write_file("fast-pair", Job.pair.request)
    withdraw("birch")
    for request in ["triangle", "fast-pair", "fast-pair"] {
      _ = start_command("run --mark-after 0s {request} long")
      wait(500ms)
    }

    while_announced(["birch"], () => {
      wait(1s)
      expect marked_routers() == ["cedar", "elm"]
    })

    expect marked_routers() == ["cedar", "elm"]
    restore("birch")
    expect marked_routers() == example_routers
  }))
}

// The ways that a router can stay out while others are restored.
type Outage = unusable | withdrawn

fn take_out(router: Str, how: Outage) {
  if how is :unusable { spoil(router, :read_only) } else { withdraw(router) }
}

test "restore doesn't move a mark onto a router that stays out" {
  (how, has_other_match) = (each(Outage.all), each(true, false))
  with_lab(() => while_stranger_holds("oak", () => {
    // Without elm's outage, the best match would be birch, cedar and elm, with as few ahead.
    withdraw("birch ash")
    take_out("elm", how)
    _ = queue("triangle", "marked")
    returning: List<Text> = if has_other_match { ["birch", "ash"] } else { ["birch"] }
    expected: List<Text> = if has_other_match { ["ash", "birch", "oak"] } else { [] }
    while_announced(returning, () => {
      wait(1s)
      expect plans().map(plan => copy plan.cut_text(" after ").0) == [expected.join(" ")]
    })

    restore(returning.join(" "))
    expect marked_routers() == expected
  }))
}

test "restore doesn't move a mark onto a cable that stays withdrawn" {
  with_lab(() => {
    write_file("needs-elm", needs_elm)
    write_file("small", cedar_only)
    withdraw("cedar cedar:et1")
    _ = queue("needs-elm", "marked")
    restore("cedar")
    expect run_command("run --wait 0s small test small") == CommandResult {}
    restore("cedar:et1")
    wait(500ms)
    expect first_arguments() == ["small", "marked"]
  })
}

test "a plan leaves a router that goes out while restore waits" {
  // With little effort, the search for another plan is undecided at first.
  (how, effort) = (each(Outage.all), each(10_000, 1))
  with_lab(() => while_stranger_holds("oak", () => {
    withdraw("birch")
    _ = queue("--effort {effort} triangle", "marked")
    wait(5s)
    while_announced(["birch"], () => {
      wait(1s)
      expect plans() == ["birch cedar elm after birch"]
      take_out("elm", how)
      wait(1s)
      expect plans() == ["ash birch oak after birch"]
    })
  }))
}

// Returns how many of the pieces are back, and whether a mark or a holder keeps others off elm.
fn restoration_so_far(pieces: [Text]) -> (Int, Bool) {
  in_lock_folder(folder => {
    (
      pieces.count(piece => not withdrawals.is_withdrawn(folder, piece)),
      marks.count_ahead(marks.live(folder), none, "elm") > 0 or locks.look(folder, "elm") is :taken,
    )
  })
}

test "a mark is on each piece from the moment it's back, and in nobody's way if restore is killed" {
  pieces: List<Text> = each(["cedar", "elm"], ["elm:et1", "cedar:et1"])
  with_lab(() => {
    register_sleep("long", 1h)
    write_file("needs-elm", needs_elm)
    withdraw(pieces.join(" "))
    _ = start_command("run --mark-after 0s needs-elm long marked")
    wait(1s)

    restoring = start_command("restore {pieces.join(" ")}")
    (_, stop) = at_each_operation(
      () => restoring.wait_for_exit(2s),
      _ => {
        (back, is_kept) = restoration_so_far(pieces)
        expect is_kept == (back > 0)
        restoring.signal(:kill)
        _ = restoring.wait_for_exit(1s)
        expect restoration_so_far(pieces) == (back, back == 2)
        back
      },
    )

    wait(400ms)
    expect grants() == if (stop else 2) == 2 { ["cedar elm"] } else { [] }
    expect marked_routers().is_empty()
    names = lock_folder_names()
    expect not names.any(name => name.ends_with(".restoring"))
  })
}

test "a script doesn't lock a router for an instant if it came back under a mark, at any moment" {
  with_lab(() => {
    write_file("small", cedar_only)
    withdraw("cedar")
    var earlier = mark_of_sleeper()
    main_host().run_function(() => earlier.set_intent(:plan(marks.Plan {
      routers: ["cedar"],
      awaited: ["cedar"],
      basis: "",
    })))

    make_lock_files()
    locks_so_far = FileControl.flock.calls.count(call => call.args.mode == :exclusive)
    (outcome, _) = at_each_operation(
      () => run_command("run --wait 0s small true"),
      _ => scenarios.remove_file("locks/cedar.withdrawn"),
    )

    expect outcome.exit_code == 75
    expect FileControl.flock.calls.count(call => call.args.mode == :exclusive) == locks_so_far
  })
}
