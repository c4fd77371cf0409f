// Where a long waiter's mark goes, and who has to give way to it.
import io
import server/scenarios {
  CommandResult, HostProcess, main_host, run_command, start_command, wait, write_file,
}
import ../locks
import ../marks
import ../main { with_lab }
import ./example { cedar_only }
import ./steps {
  at_each_operation, first_arguments, grants, in_lock_folder, live_marks, lock_folder_names,
  make_lock_files, marked_routers, register_sleep, routers_that_are, while_stranger_holds,
}

with scenarios

test "a long waiter's mark keeps others off, holds nothing, and ends with its grant" {
  with_lab(() => {
    write_file("small", cedar_only)
    var waiter: HostProcess? = none
    while_stranger_holds("birch", () => {
      waiter = start_command("run --mark-after 5s triangle true")
      wait(4s)
      expect marked_routers().is_empty() and run_command("run --wait 0s small true").exit_code == 0

      wait(2s)
      expect marked_routers() == ["birch", "cedar", "elm"]
        and routers_that_are("taken") == ["birch"]
      expect run_command("run --wait 0s small true").exit_code == 75
      expect run_command("run --wait 2s --mark-after 0s small true").exit_code == 75
    })

    expect waiter?.wait_for_exit(1s) == 0 and marked_routers().is_empty()
    expect grants() == ["cedar", "cedar elm birch"]
  })
}

test "a waiter marks after a minute unless it's told otherwise" {
  with_lab(() => while_stranger_holds("birch", () => {
    _ = start_command("run triangle true")
    wait(59s)
    expect marked_routers().is_empty()
    wait(2s)
    expect marked_routers() == ["birch", "cedar", "elm"]
  }))
}

test "a mark goes where the fewest holders and earlier marks are ahead of it" {
  with_lab(() => while_stranger_holds("cedar", () => while_stranger_holds("oak", () => {
    write_file("small", cedar_only)
    _ = start_command("run --mark-after 0s small true")
    wait(1s)
    _ = start_command("run --mark-after 0s triangle true")
    wait(1s)
    expect marked_routers() == ["ash", "birch", "cedar", "oak"]
  })))
}

test "a mark moves only to an arrangement that's nearer to being free" {
  with_lab(() => while_stranger_holds("birch", () => {
    _ = start_command("run --mark-after 0s triangle true")
    wait(1s)
    while_stranger_holds("elm", () => {
      wait(1s)
      expect marked_routers() == ["ash", "birch", "oak"]
    })

    wait(1s)
    expect marked_routers() == ["ash", "birch", "oak"]
  }))
}

test "a waiter takes another match that comes free first, and its mark ends as its command starts" {
  with_lab(() => while_stranger_holds("elm", () => {
    register_sleep("test", 10s)
    while_stranger_holds("oak", () => {
      _ = start_command("run --mark-after 0s triangle test")
      wait(1s)
      expect marked_routers() == ["birch", "cedar", "elm"]
    })

    wait(1s)
    expect grants() == ["ash oak birch"]
      and routers_that_are("taken") == ["ash", "birch", "elm", "oak"]
    expect marked_routers().is_empty()
  }))
}

test "waiters who want the same router get it in the order of their marks" {
  with_lab(() => {
    write_file("small", cedar_only)
    var waiters = List<HostProcess>()
    while_stranger_holds(
      "cedar",
      () => for turn in 0..4 {
        register_sleep("test", 1s)
        waiters.push(start_command("run --mark-after 0s small test {turn}"))
        wait(1s)
      },
    )

    for waiter in waiters { expect waiter.wait_for_exit(10s) == 0 }
    expect first_arguments() == ["0", "1", "2", "3"]
  })
}

test "a waiter whose mark is removed makes another, at the back of the queue" {
  with_lab(() => {
    write_file("small", cedar_only)
    register_sleep("test", 1s)
    while_stranger_holds("cedar", () => {
      for turn in 0..2 {
        _ = start_command("run --mark-after 0s small test {turn}")
        wait(1s)
      }

      in_lock_folder(folder => folder.remove(marks.live(folder)[0].mark.name))
      wait(1s)
      expect live_marks().size == 2
    })

    wait(5s)
    expect first_arguments() == ["1", "0"]
  })
}

test "a killed waiter's mark is in nobody's way" {
  with_lab(() => while_stranger_holds("birch", () => {
    write_file("small", cedar_only)
    waiter = start_command("run --mark-after 0s triangle true")
    wait(1s)
    expect marked_routers() == ["birch", "cedar", "elm"]
    waiter.signal(:kill)
    _ = waiter.wait_for_exit(1s)
    expect run_command("run --wait 0s small true").exit_code == 0
  }))
}

test "a waiter names the mark that has the last ticket, and leaves no files" {
  with_lab(() => while_stranger_holds("birch", () => {
    forged = "locks/4294967295-1-0.mark"
    _lock = main_host().run_function(() => io.lock("locks/4294967295-1-0.mark"))
    outcome = run_command("run --wait 5s --mark-after 0s triangle true")
    expect outcome.exit_code == 74 and outcome.stderr.contains(forged)
    names = lock_folder_names()
    expect names.count(name => name.ends_with(".mark")) == 1
  }))
}

test "a mark that's being made isn't taken for a dead one" {
  with_lab(() => while_stranger_holds("birch", () => {
    expect routers_that_are("taken") == ["birch"]
    (waiter, _) = at_each_operation(
      () => {
        started = start_command("run --mark-after 0s triangle true")
        wait(1s)
        started
      },
      _ => live_marks(),
    )

    expect waiter.stderr().lines()
      == ["testbed: waiting: every match is in use or marked", "testbed: marked cedar elm birch"]
  }))
}

test "a mark that goes while a script is reading the folder does no harm" {
  with_lab(() => {
    make_lock_files()
    own = in_lock_folder(folder => marks.place(folder, ["oak"]))
    (outcome, _) = at_each_operation(
      () => run_command("run --wait 0s triangle true"),
      _ => scenarios.remove_file("locks/{own.mark.name}"),
    )

    expect outcome == CommandResult {} and grants() == ["cedar elm birch"]
  })
}

test "a mark that appears during a search is still respected" {
  with_lab(() => {
    make_lock_files()
    router = each("cedar", "elm", "birch")
    instead: List<Text> = if router == "birch" { [] } else { ["ash oak birch"] }
    (_, marker) = at_each_operation(
      () => run_command("run --wait 0s triangle true"),
      _ => in_lock_folder(folder => {
        if locks.look(folder, router) is :taken {
          none
        } else {
          some(marks.place(folder, [router]))
        }
      }),
    )

    expect grants() == if marker is some(some(_)) { instead } else { ["cedar elm birch"] }
  })
}
