// Passes a signal on to the command, unless the command has had it too. A second one would cut its
// cleanup short.
import exec
import io
import sockets
import tasks
import unix { Process, SignalKind }
import ./witness { Witness }

// Some senders, such as timeout(1), signal testbed and then its group. So a signal is held for this
// long, and its repeats meanwhile count as one. Each nested run holds it again.
const time_held = 100ms

// How much longer it's held for a witness that's slow to answer.
const time_to_answer = 300ms

// What Linux says of a process. Bit n - 1 of `handled` is set if it catches or blocks signal n.
data Standing { group: Int, handled: Int }

// Reads a line of /proc/PID/stat, whose second field is a name that may contain anything.
fn parse_standing(line: [u8]) -> Standing? {
  from_third = (try line.cut_last(')').1).words().list()
  group = try (try from_third.get(5 - 3)).to_int()
  blocked = try (try from_third.get(32 - 3)).to_int()
  caught = try (try from_third.get(34 - 3)).to_int()
  Standing { group, handled: blocked | caught }
}

// Whether the command has had a signal, supposing that it was sent to `group`.
fn Standing.is_in_reach(self, signal: SignalKind, group: Int, came_during_start: Bool) -> Bool {
  // The signal may be older than the command, which can't have had one that it would have died of.
  is_handled = (@handled >> (signal.number - 1)) & 1 == 1
  @group == group and (is_handled or not came_during_start)
}

fn standing_of(child: exec.ChildId) -> Standing? {
  parse_standing(io.read("/proc/{Exec.pid(child)}/stat")) catch _ { none }
}

data Held { signal: SignalKind, came_at: MonotonicTime, is_in_reach: Bool }

type Relay { child: exec.ChildId, held: Deque<Held> = Deque() }

fn Relay.hold(edit self, signal: SignalKind, came_during_start: Bool) {
  if @held.any(held => held.signal == signal) { return }
  group = Process.identity().process_group

  // A command that /proc hides, as it may sudo, is most likely still as it was started.
  standing = standing_of(@child) else Standing { group, handled: 0 }
  is_in_reach = standing.is_in_reach(signal, group, came_during_start)
  @held.push_back(Held { signal, came_at: Clock.monotonic(), is_in_reach })
}

fn Relay.time_until_due(self) -> Duration {
  if @held.first() is some(held) { held.came_at + time_held - Clock.monotonic() } else { forever }
}

// When in doubt it sends the signal, since a test that's never cancelled keeps its routers.
fn Relay.pass_on_first(edit self, edit witness: Witness) {
  Held { signal, came_at, is_in_reach } = @held.pop_front() else return
  is_in_doubt = is_in_reach and not witness.catch_up(time_to_answer)

  // testbed may have read the report first, while it was catching up for another signal.
  if is_in_reach and witness.has_reported(signal, since: came_at - time_to_answer) { return }
  if Exec.has_ended(@child) { return }
  if is_in_doubt {
    Log.line("testbed: signal-witness isn't answering, so the command may get {signal.name} twice")
  }

  if Exec.signal(@child, signal, false) is :failed(reason) {
    Log.line("testbed: can't pass {signal.name} on to the command: {reason}")
  }
}

// Goes on until this task is canceled. Call it as soon as the command has started.
pub fn pass_on(signals: sockets.SignalQueue, child: exec.ChildId, edit witness: Witness) {
  var relay = Relay { child }
  while signals.next(wait: 0s) is some(signal) { relay.hold(signal, came_during_start: true) }

  while not tasks.is_canceled() {
    wait = relay.time_until_due()
    if wait > 0s {
      (_, received) = tasks.race(() => witness.listen(), () => signals.next(wait))
      if received is some(signal) { relay.hold(signal, came_during_start: false) }
    } else {
      relay.pass_on_first(edit witness)
    }
  }
}
