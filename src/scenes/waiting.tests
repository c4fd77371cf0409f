// Waiting for routers to come free, and for a search to be decided.
import io
import server/scenarios {
  CommandResult, HostProcess, main_host, run_command, start_command, wait, write_file,
}
import ../fabrics
import ../main { with_lab }
import ./example { square }
import ./steps { failed, grants, routers_that_are, while_stranger_holds }

with scenarios

test "a waiter holds nothing, and runs once a match is free" {
  with_lab(() => {
    var waiter: HostProcess? = none
    while_stranger_holds("birch", () => {
      waiter = start_command("run triangle true")
      for _ in 0..10 {
        wait(170ms)
        expect routers_that_are("taken") == ["birch"] and grants().is_empty()
      }
    })

    expect waiter?.wait_for_exit(1s) == 0 and grants() == ["cedar elm birch"]
    expect waiter?.stderr() == "testbed: waiting: every match is in use or marked\n"
  })
}

test "a waiter searches again when as many routers are free, but not the same ones" {
  with_lab(() => while_stranger_holds("elm", () => {
    while_stranger_holds("oak", () => {
      _ = start_command("run triangle true")
      wait(1s)
    })

    while_stranger_holds("cedar", () => {
      wait(1s)
      expect grants() == ["ash oak birch"]
    })
  }))
}

test "a waiter respects the locks in a folder that has replaced the old one" {
  with_lab(() => {
    write_file("new/README", "")
    new_stranger = main_host().run_function(() => io.lock("new/birch.lock"))
    while_stranger_holds("birch", () => {
      _ = start_command("run triangle true")
      wait(1s)
      expect main_host().run_function(() => io.swap("locks", "new"))
    })

    wait(1s)
    expect grants().is_empty()
    _ = take new_stranger
    wait(1s)
    expect grants() == ["cedar elm birch"]
  })
}

test "a waiter gives up when its time is over" {
  with_lab(() => while_stranger_holds("birch", () => {
    expect run_command("run --wait 0s triangle true")
      == failed(75, "gave up: every match is in use or marked")

    waiter = start_command("run --wait 5s triangle true")
    expect waiter.wait_for_exit(4.5s) is none and waiter.wait_for_exit(1s) == 75
    expect grants().is_empty()
  }))
}

test "a test command that holds routers doesn't wait for more" {
  with_lab(() => while_stranger_holds("birch", () => {
    expect run_command("TESTBED_ROUTERS=oak run --wait 1h triangle true")
      == failed(75, "gave up: every match is in use or marked")
  }))
}

test "check doesn't refuse what it couldn't decide" {
  with_lab(() => {
    expect run_command("check triangle --effort 1")
      == failed(75, "the search is undecided, so try more --effort")
  })
}

test "an undecided request is queued until more effort decides it" {
  with_lab(() => {
    queued = "testbed: waiting: the search hasn't decided whether the lab has a match\n"
    expect run_command("run --effort 1 triangle true") == CommandResult { stderr: queued }
    expect grants() == ["cedar elm birch"]

    write_file("square", square)
    refused = "testbed: impossible in this lab: too few suitable routers are cabled that way\n"
    expect run_command("run --effort 1 square true")
      == CommandResult { exit_code: 69, stderr: queued + refused }
  })
}

test "an undecided request that runs out of time isn't called impossible" {
  with_lab(() => {
    expect run_command("run --effort 1 --wait 0s triangle true")
      == failed(75, "gave up: the search hasn't decided whether the lab has a match")
  })
}

test "a waiter doesn't say that every match is in use when it just hasn't found the free one" {
  with_lab(() => while_stranger_holds("elm", () => {
    expect run_command("run --effort 1 --wait 5s triangle true").stderr.lines().last()
      == "testbed: gave up: the search hasn't decided whether a match is free"
  }))
}

// How many of these routers are a fabric's spines.
fn spines_among(routers: Str) -> Int {
  routers.words().filter(router => router.starts_with("s")).size
}

test "a larger effort lengthens the hunt for a cheaper match, and a smaller one doesn't shorten it" {
  (effort, spines) = each((10_000, 4), (10_000_000, 4), (100_000_000, 2))

  // Each spine lacks a different leaf, so that no two are alike.
  missing = List.filled_by(8, spine => "cable s{spine}:{spine} l{spine}:{spine}")
  with_lab(() => {
    write_file("lab", fabrics.paired_fabric(8, 24).filter(line => not missing.has(line)).join("\n"))
    write_file("request", fabrics.fan_with_tails(2, 4).join("\n"))
    checked = run_command("check --effort {effort} request").stdout.lines()
    routers =
      checked.filter(line => line.starts_with("router ")).map(line => line.cut_last(' ').1 else "")
    expect spines_among(routers.join(" ")) == spines
    expect run_command("run --effort {effort} request true") == CommandResult {}
    expect grants() == [routers.join(" ")]
  })
}
