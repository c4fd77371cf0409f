// Edits to the lab's file, as commands start, search and wait.
import io
import sim
import tasks
import server/scenarios {
  HostProcess, becomes_true, main_host, run_command, start_command, wait, write_file,
}
import ../main { with_lab }
import ./example { example_lab, needs_elm, recabled, with_spare }
import ./steps {
  failed, first_arguments, grants, make_lock_files, marked_routers, register_sleep, spoil,
  while_stranger_holds,
}

with scenarios

test "a script that starts while the lab is being saved isn't refused" {
  with_lab(() => {
    write_file("lab", "")
    script = start_command("run triangle true")
    wait(10ms)
    write_file("lab", example_lab)
    expect script.wait_for_exit(2s) == 0 and grants() == ["cedar elm birch"]
  })
}

// Saves the lab as most programs do, by emptying the file first.
fn save_in_place(lab: [u8]) {
  write_file("lab", "")
  wait(400ms)
  write_file("lab", lab)
}

test "no command takes a lab that's being saved for an empty one" {
  command = each("run --wait 0s triangle true", "check triangle", "status")
  with_lab(() => {
    usual = run_command(command)
    delay = 100ms * each(0..6)
    (_, outcome) = tasks.all(
      () => save_in_place(example_lab),
      () => {
        wait(delay)
        run_command(command)
      },
    )

    expect outcome == usual
  })
}

test "a lab that stays empty has no match" {
  with_lab(() => {
    write_file("lab", "")
    expect run_command("run triangle true")
      == failed(69, "impossible in this lab: no router has bgp")
  })
}

test "a waiter follows the lab's new cabling, even through a save that isn't atomic" {
  with_lab(() => {
    var waiter: HostProcess? = none
    while_stranger_holds("birch", () => {
      waiter = start_command("run --mark-after 0s triangle true")
      wait(1s)
      write_file("lab", "")
      wait(500ms)
      write_file("lab", recabled("cable oak:et0 ash:et0 fast"))
      wait(2s)
      expect marked_routers() == ["ash", "birch", "oak"]
    })

    expect waiter?.wait_for_exit(1s) == 0 and grants() == ["ash oak birch"]
  })
}

test "a waiter outlasts two saves, however far apart they are" {
  with_lab(() => while_stranger_holds("birch", () => {
    waiter = start_command("run triangle true")
    wait(1s)
    save_in_place(with_spare())
    wait(100ms * each(0..15))
    save_in_place(example_lab)
    expect waiter.wait_for_exit(5s) is none
  }))
}

test "a waiter takes the free routers that an edit has cabled together" {
  with_lab(() => while_stranger_holds("oak", () => {
    write_file("lab", recabled("cable oak:et0 ash:et0 fast"))
    waiter = start_command("run triangle true")
    wait(1s)
    write_file("lab", example_lab)
    expect waiter.wait_for_exit(2s) == 0 and grants() == ["cedar elm birch"]
  }))
}

test "a waiter is refused once an edit makes its request impossible" {
  with_lab(() => while_stranger_holds("birch", () => {
    waiter = start_command("run triangle true")
    wait(1s)
    write_file("lab", recabled(""))
    expect waiter.wait_for_exit(2s) == 69
  }))
}

table Unreadable | reason: Str {
  removed        | "no such file or folder"
  denied         | "access is denied"
}

fn spoil_lab(how: Unreadable) {
  match how {
    :removed => scenarios.remove_file("lab")
    :denied => main_host().edit_disk(disk => { disk.denied = ["lab"] })
  }
}

test "a waiter outlasts a lab that can't be read for a moment" {
  how = each(Unreadable.all)
  with_lab(() => while_stranger_holds("birch", () => {
    waiter = start_command("run triangle true")
    wait(1s)
    spoil_lab(how)
    wait(500ms)
    main_host().edit_disk(disk => { disk.denied = [] })
    write_file("lab", example_lab)
    expect waiter.wait_for_exit(5s) is none
  }))
}

test "a waiter blames the lab if it stays unreadable" {
  how = each(Unreadable.all)
  with_lab(() => while_stranger_holds("birch", () => {
    waiter = start_command("run triangle true")
    wait(1s)
    spoil_lab(how)
    expect waiter.wait_for_exit(2s) == 65
    expect waiter.stderr().ends_with("testbed: lab: {how.reason}\n")
  }))
}

test "an edit to the lab leaves the waiters in their order" {
  edited = each(with_spare(), recabled("cable oak:et0 ash:et0 fast"))

  // With little effort, the search of a new lab is undecided at first.
  effort = each(10_000, 1)
  with_lab(() => {
    register_sleep("test", 1s)
    write_file("unedited", example_lab)
    while_stranger_holds("birch", () => {
      _ = start_command("run --effort {effort} --mark-after 0s triangle test first")
      wait(5s)

      // This one sees no edit, so it would move up if the first lost its place.
      _ = start_command("run --lab unedited --mark-after 0s triangle test second")
      wait(1s)
      write_file("lab", edited)
      wait(5s)
    })

    wait(5s)
    expect first_arguments() == ["first", "second"]
  })
}

test "an edit to the lab doesn't move a mark that still fits" {
  with_lab(() => while_stranger_holds("birch", () => {
    while_stranger_holds("elm", () => {
      _ = start_command("run --mark-after 0s triangle true")
      wait(1s)
    })

    expect marked_routers() == ["ash", "birch", "oak"]
    write_file("lab", with_spare())
    wait(3s)
    expect marked_routers() == ["ash", "birch", "oak"]
  }))
}

test "a mark is on no router while an edit leaves its request undecided" {
  with_lab(() => while_stranger_holds("birch", () => {
    _ = start_command("run --effort 1 --mark-after 0s triangle true")
    wait(5s)
    expect marked_routers() == ["birch", "cedar", "elm"]
    write_file("lab", recabled("cable oak:et0 ash:et0 fast"))
    expect becomes_true(3s, () => marked_routers().is_empty())
    expect becomes_true(3s, () => marked_routers() == ["ash", "birch", "oak"])
  }))
}

// Replaces the lab in one step, as README.md advises.
fn replace_lab(lab: [u8]) {
  write_file("new-lab", lab)
  main_host().run_function(() => io.rename("new-lab", "lab"))
}

// Runs a command that has no match in the lab it starts with, and replaces that lab just before one
// of its file operations. Returns its exit code, or none if it had ended by then.
fn exit_code_if_replaced(command: Str, lab: [u8], operation: Int) -> Int? {
  var code: Int? = none
  with_lab(() => {
    write_file("lab", recabled("cable oak:et0 ash:et0 fast"))
    write_file("needs-elm", needs_elm)
    spoil("oak", :folder)
    (outcome, edit_made) =
      sim.pause_at_file_operation(operation, 1m, () => run_command(command), _ => replace_lab(lab))
    if edit_made is not none { code = outcome.exit_code }
  })

  code
}

table Refused | command: Str                   | exit_code: Int {
  waiter      | "run needs-elm true"           | 69
  single_try  | "run --wait 0s needs-elm true" | 69
  check       | "check needs-elm"              | 69
  unusable    | "run triangle true"            | 74
}

test "a request isn't refused for a lab that was replaced before the search ended" {
  case = each(Refused.all)
  var codes = List<Int>()
  while exit_code_if_replaced(case.command, example_lab, codes.size + 1) is some(code) {
    codes.push(code)
  }

  expect codes.size > 1 and codes.all(code => code == 0)
}

test "an edit that doesn't help leaves a refusal as it was, whenever it comes" {
  case = each(Refused.all)
  edited = recabled("cable oak:et0 ash:et0 fast\n{each("# a comment", "router fir ex4300")}")
  var operation = 1
  while exit_code_if_replaced(case.command, edited, operation) is some(code) {
    expect code == case.exit_code
    operation += 1
  }
}

test "a script whose time is over doesn't follow edits for ever" {
  with_lab(() => {
    write_file("lab", recabled(""))
    make_lock_files()
    script = start_command("run --wait 0s triangle true")

    // Each lab is read a second after the last, and is replaced in the middle of the look that
    // follows.
    for spare in 0..5 {
      lab = recabled("router spare{spare} ex4300")
      _ = sim.pause_at_file_operation(15, 1m, () => wait(900ms), _ => replace_lab(lab))
    }

    expect script.wait_for_exit(0s) == 75
  })
}
