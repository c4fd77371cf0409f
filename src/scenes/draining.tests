// Waiting for tests to give pieces back, with `withdraw --wait`.
import io
import tasks
import server/scenarios {
  CommandResult, becomes_true, run_command, start_command, wait, write_file,
}
import ../main { with_lab }
import ./example { cedar_only, needs_elm }
import ./steps {
  failed, grants, register_sleep, restore, spoil, stranger_takes, while_stranger_holds, withdraw,
  withdrawn_pieces,
}

with scenarios

fn still_in_use(pieces: Str) -> CommandResult {
  failed(75, "gave up: withdrawn, but still in use: {pieces}")
}

test "withdraw leaves a test running, and with --wait ends once that has, ahead of any waiter" {
  piece = each("cedar", "cedar:et1")
  with_lab(() => {
    register_sleep("test", 10s)
    write_file("needs-elm", needs_elm)
    running = start_command("run needs-elm test")
    wait(1s)
    waiter = start_command("run --mark-after 0s needs-elm true")
    expect run_command("withdraw --reason upgrade --wait 2s oak {piece}") == still_in_use(piece)
    expect withdrawn_pieces() == [piece, "oak"]

    draining = start_command("withdraw --reason upgrade --wait 1m {piece}")
    expect draining.wait_for_exit(6s) is none and running.wait_for_exit(2s) == 0
    expect draining.wait_for_exit(300ms) == 0 and draining.stdout() + draining.stderr() == ""
    expect waiter.wait_for_exit(5s) is none and grants().size == 1
    restore(piece)
    expect waiter.wait_for_exit(1s) == 0
  })
}

test "inside a test command, withdraw looks once and never waits" {
  with_lab(() => while_stranger_holds("oak", () => {
    nested = "TESTBED_ROUTERS=oak withdraw --reason broken"
    started = Clock.monotonic()
    expect run_command("{nested} --wait 1h oak") == still_in_use("oak")
    expect run_command("{nested} --wait 1h elm") == CommandResult {}
    expect run_command("{nested} oak") == CommandResult {}
    expect Clock.monotonic() - started < 1s
  }))
}

type LockState = free | taken | unusable

// Returns the exit code of a wait for these pieces, with cedar and elm in these states.
fn exit_code_of_wait(pieces: Str, cedar: LockState, elm: LockState) -> Int {
  var code = 0
  with_lab(() => {
    var strangers = List<io.Lock>()
    for (router, state) in [("cedar", cedar), ("elm", elm)] {
      match state {
        :free => {}
        :taken => strangers.push(stranger_takes(router))
        :unusable => spoil(router, :folder)
      }
    }

    started = Clock.monotonic()
    outcome = run_command("withdraw --reason upgrade --wait 2s {pieces}")
    code = outcome.exit_code
    expect (Clock.monotonic() - started >= 2s) == (code != 0)
    expect outcome.stderr.count("elm.lock") <= 1 and withdrawn_pieces().join(" ") == pieces
  })

  code
}

test exit_code_of_wait {
  "elm", :taken, :free           => 0
  "elm", :free, :taken           => 75
  "elm", :free, :unusable        => 74
  "elm:et1", :free, :taken       => 0
  "elm:et1", :taken, :free       => 0
  "elm:et1", :taken, :taken      => 75
  "elm:et1", :unusable, :free    => 0
  "elm:et1", :free, :unusable    => 0
  "elm:et1", :taken, :unusable   => 74
  "elm:et1", :unusable, :taken   => 74
  "cedar elm", :free, :taken     => 75
  "cedar elm", :free, :unusable  => 74
  "cedar elm", :taken, :unusable => 75
}

test "a repairer who takes a router that has drained doesn't hold up the wait for another" {
  with_lab(() => {
    stranger = stranger_takes("oak")
    draining = start_command("withdraw --reason upgrade --wait 1m elm oak")
    wait(1s)
    _repairer = stranger_takes("elm")
    wait(1s)
    _ = take stranger
    expect draining.wait_for_exit(1s) == 0
  })
}

test "a wait also covers a test that's granted a router which someone restored meanwhile" {
  is_withdrawn_again = each(false, true)
  with_lab(() => {
    register_sleep("test", 10s)
    write_file("small", cedar_only)
    stranger = stranger_takes("oak")
    draining = start_command("withdraw --reason upgrade --wait 1m cedar oak")
    wait(1s)
    restore("cedar")
    running = start_command("run small test")
    expect becomes_true(1s, () => grants() == ["cedar"])
    if is_withdrawn_again { withdraw("cedar") }
    _ = take stranger
    expect draining.wait_for_exit(5s) is none
    expect running.wait_for_exit(10s) == 0 and draining.wait_for_exit(1s) == 0
  })
}

test "scripts that run as a piece is withdrawn have all ended when the wait has, in any order" {
  piece = each("cedar", "elm:et1")
  with_lab(() => {
    write_file("needs-elm", needs_elm)
    register_sleep("test", 1s)
    delay = each(0ms, 20ms, 1s)
    endings = simulate(only: [], () => tasks.map_index(3, i => {
      if i == 0 { wait(delay) }
      command = if i == 0 {
        "withdraw --reason upgrade --wait 1m {piece}"
      } else {
        "run --wait 3s needs-elm test"
      }

      (run_command(command).exit_code, Clock.monotonic())
    }))

    // A script ends a moment after it gives its routers back, and its command lasts a second.
    (code, drained_at) = endings[0]
    expect code == 0 and endings[1..].count(ending => ending.0 == 0) == grants().size
    expect endings[1..].all(
      ending => ending.0 == 75 or (ending.0 == 0 and ending.1 < drained_at + 100ms)
    )
  })
}
