// Signals that come while the test command runs.
import exec { Script }
import unix { SignalKind }
import server/scenarios { HostProcess, start_command, wait }
import ../witness
import ../main { with_lab }
import ./steps { routers_that_are, witness_file }

with scenarios

// The signals that testbed has sent, apart from those that ask its witness to catch up.
fn passed_on() -> List<SignalKind> { Exec.signals.filter(signal => witness.watched.has(signal)) }

// Runs `scene` a second into a command that outlasts it, with testbed's process and its witness's.
fn while_command_runs(has_terminal: Bool, scene: fn(HostProcess, HostProcess)) {
  Exec.register("test", Script { steps: [:sleep(1m)], ignores_signals: true, code: 7 })
  testbed = start_command("run triangle test", has_terminal: has_terminal)
  wait(1s)
  scene(testbed, HostProcess { n: testbed.n + 1 })
  expect routers_that_are("taken") == ["birch", "cedar", "elm"]
  expect testbed.wait_for_exit(1m) == 7
}

const six_signals: List<SignalKind> = [:term, :hup, :int, :quit, :usr1, :usr2]

test "a signal is passed on once, and testbed waits for the command to end" {
  signal = each(six_signals)
  with_lab(() => while_command_runs(each(false, true), (testbed, _) => {
    testbed.signal(signal)
    wait(110ms)
    expect passed_on() == [signal]
    wait(1s)
    expect passed_on() == [signal] and testbed.stderr().is_empty()
  }))
}

// `witness_only` is as from pkill -P, and `testbed_then_group` as from timeout(1).
type Sending = testbed_only | group | witness_only | testbed_then_group

type Sendings = List<(Sending, u8)> where it.size <= 6

test "just the signals that the command has missed are passed on" (sendings: Sendings) {
  with_lab(() => while_command_runs(false, (testbed, its_witness) => {
    var missed = List<SignalKind>()
    for (sending, choice) in sendings {
      signal = six_signals[choice % 6]
      if sending is :testbed_then_group {
        testbed.signal(signal)
        wait(50ms)
      }

      if sending is not :witness_only { testbed.signal(signal) }
      if sending is :testbed_only { missed.push(signal) } else { its_witness.signal(signal) }
      wait(500ms)
      expect passed_on() == missed
    }
  }))
}

test "a signal to the group doesn't hide a different one to testbed" {
  with_lab(() => while_command_runs(false, (testbed, its_witness) => {
    testbed.signal(:usr1)
    its_witness.signal(:usr1)
    wait(each(0ms, 50ms, 100ms))
    testbed.signal(:term)
    wait(500ms)
    expect passed_on() == [:term]
  }))
}

test "a witness that's slow to report a signal is waited for" {
  with_lab(() => {
    (ready, term) = ("{Char(u8(SignalKind.rt0.number))}", "{Char(u8(SignalKind.term.number))}")
    steps: List<exec.ScriptStep> = [:stdout(ready), :sleep(1.35s), :stdout(term), :sleep(1h)]
    Exec.register(witness_file, Script { steps, ignores_signals: true })
    while_command_runs(false, (testbed, _) => {
      testbed.signal(:term)
      wait(1s)
      expect passed_on().is_empty() and testbed.stderr().is_empty()

      // This one it never reports.
      testbed.signal(:term)
      wait(500ms)
      expect passed_on() == [:term]
    })
  })
}

test "a signal is passed on with a warning if the witness is dead or couldn't start" {
  can_start = each(true, false)
  with_lab(() => {
    if not can_start { Exec.register(witness_file, Script { runnable: false }) }
    while_command_runs(false, (testbed, its_witness) => {
      if can_start { its_witness.signal(:kill) }
      testbed.signal(:term)
      wait(500ms)
      expect passed_on() == [:term]
      expect testbed.stderr()
        == "testbed: signal-witness isn't answering, so the command may get term twice\n"
    })
  })
}
