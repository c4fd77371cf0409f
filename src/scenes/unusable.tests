// Routers whose lock files can't be opened.
import file_details
import io
import server/scenarios { CommandResult, HostProcess, run_command, start_command, wait, write_file }
import ../main { with_lab }
import ./example { Job, example_routers, with_spare, square }
import ./steps {
  Flaw, at_each_operation, expect_best_match, first_arguments, grants, in_lock_folder,
  make_lock_files, marked_routers, mend, register_sleep, remove_if_unused, spoil, stranger_takes,
  while_stranger_holds,
}

with scenarios

test "a folder in place of one lock file doesn't stop a run that needs other routers, or status" {
  with_lab(() => {
    write_file("locks/oak.lock/stray", "")
    named = "testbed: oak is unusable: locks/oak.lock: it's a folder\n"
    expect run_command("run triangle true") == CommandResult { stderr: named }
    expect grants() == ["cedar elm birch"]

    status = run_command("status")
    expect status.exit_code == 0 and status.stderr == named
    expect status.stdout.lines().last() == "oak    ptx1000  unusable"
  })
}

fn naming(router: Str, flaw: Flaw) -> Text {
  "testbed: {router} is unusable: locks/{router}.lock: {flaw.reason}"
}

fn lock_file_details(router: Str) -> Text {
  file = in_lock_folder(folder => file_details.metadata_in(folder, "{router}.lock"))
    else return "missing"
  "{file.kind} {file.inode} {file.mode} {file.size}"
}

data Condition { is_held: Bool, flaw: Flaw? }

test "whichever lock files are bad, a run gets the best of the other matches" (
  conditions: [Condition; 5],
  job: Job,
) {
  with_lab(() => {
    var strangers = List<io.Lock>(), states = Map<Text, Text>(), namings = List<Text>()
    for at, router in example_routers {
      Condition { is_held, flaw } = conditions[at]
      if is_held { strangers.push(stranger_takes(router)) }

      states[router] = if flaw is not none {
        "unusable"
      } else if is_held {
        "taken"
      } else {
        "free"
      }

      if flaw is some(how) {
        spoil(router, how)
        namings.push(naming(router, how))
      }
    }

    bad = example_routers.filter(router => states.get(router) == "unusable")
    details = bad.map(router => lock_file_details(router))
    held = example_routers.filter(router => states.get(router) == "taken")
    outcome = expect_best_match(job, bad, held)
    lines = outcome.stderr.lines()
    expect lines.filter(line => line.contains(".lock")).map(line => copy line) == namings
    expect not lines.any(
      line => line.contains("marked ") and line.words().any(word => bad.has(word))
    )

    status = run_command("status")
    expect status.exit_code == 0 and status.stderr.lines().map(line => copy line) == namings
    expect status.stdout.lines().filter_map(line => line.words().last()).map(word => copy word)
      == states.values()
    expect run_command("check request").exit_code == if job is :impossible { 69 } else { 0 }
    expect bad.map(router => lock_file_details(router)) == details
  })
}

test "a lock file that goes bad at any moment isn't granted, and doesn't stop the run" {
  flaw = each(Flaw.folder, :link, :read_only)
  has_lock_files = each(true, false)
  with_lab(() => {
    if has_lock_files { make_lock_files() }
    (outcome, spoiling) = at_each_operation(
      () => run_command("run --wait 0s triangle true"),
      _ => if remove_if_unused("elm") {
        spoil("elm", flaw)
        true
      } else {
        false
      },
    )

    expect outcome.exit_code == 0
    expect grants() == [if spoiling == true { "ash oak birch" } else { "cedar elm birch" }]
    expect outcome.stderr == if spoiling == true { "{naming("elm", flaw)}\n" } else { "" }
  })
}

test "bad lock files don't decide a request that the search hasn't" {
  with_lab(() => {
    spoil("birch", :folder)
    expect run_command("run --effort 1 --wait 0s triangle true").stderr.lines().last()
      == "testbed: gave up: the search hasn't decided whether the lab has a usable match"
    expect run_command("run --effort 1 triangle true").exit_code == 74

    write_file("square", square)
    expect run_command("run --effort 1 square true").exit_code == 69
  })
}

test "a lock folder that can't be entered isn't blamed on its files" {
  command = each("status", "run triangle true")
  with_lab(() => {
    make_lock_files()
    in_lock_folder(folder => file_details.set_metadata(folder, mode: 0o666))
    outcome = run_command(command)
    expect outcome.exit_code == 74 and not outcome.stderr.contains("unusable")
  })
}

test "a mark leaves a router that becomes unusable, and keeps its place in the queue" {
  // With little effort, the search for another match is undecided at first.
  effort = each(10_000, 1)
  with_lab(() => {
    register_sleep("test", 1s)
    write_file("pair", "router a bgp\nrouter b macsec\ncable a b fast")
    while_stranger_holds("birch", () => while_stranger_holds("oak", () => {
      _ = start_command("run --effort {effort} --mark-after 0s triangle test first")
      wait(5s)
      expect marked_routers() == ["birch", "cedar", "elm"]

      _ = start_command("run --mark-after 0s pair test second")
      wait(1s)
      spoil("elm", :read_only)
      wait(400ms)
      expect not marked_routers().has("elm")
      wait(5s)
      expect marked_routers() == ["ash", "birch", "oak"]
    }))

    wait(5s)
    expect first_arguments() == ["first", "second"]
  })
}

test "a waiter uses a router again once its file is put right, and names the file only once" {
  with_lab(() => while_stranger_holds("oak", () => {
    spoil("elm", :folder)
    var waiter: HostProcess? = none
    while_stranger_holds("birch", () => {
      waiter = start_command("run --mark-after 0s triangle true")
      wait(1s)
      write_file("lab", with_spare())
      wait(3s)
      expect marked_routers() == ["ash", "birch", "oak"]

      mend("elm")
      wait(1s)
      expect marked_routers() == ["birch", "cedar", "elm"]
    })

    expect waiter?.wait_for_exit(1s) == 0 and grants() == ["cedar elm birch"]
    expect waiter?.stderr().count("elm.lock") == 1
  }))
}

test "a waiter fails once each match needs an unusable router, and leaves no mark" {
  with_lab(() => while_stranger_holds("birch", () => {
    waiter = start_command("run --mark-after 0s triangle true")
    wait(1s)
    spoil("oak", :pipe)
    expect waiter.wait_for_exit(1s) is none
    spoil("cedar", :private)
    expect waiter.wait_for_exit(1s) == 74 and marked_routers().is_empty()
    expect waiter.stderr().lines().last() == "testbed: every match needs an unusable router"
  }))
}
