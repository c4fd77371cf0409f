// Stet can't tell whether a signal was sent to testbed or to its whole process group. So a second
// process in that group, the witness, reports the signals that it gets. Nobody aims one at it.
import exec
import io
import sockets
import tasks
import unix { Process, SignalKind }

pub const watched: List<SignalKind> = [:term, :hup, :int, :quit, :usr1, :usr2]

// Linux delivers a real-time signal after any others that are pending. So once the witness has
// reported this one, it has reported all that came before.
const probe = SignalKind.rt0

// The witness is this program under another name, which `killall testbed` doesn't match.
const program_name = "signal-witness"

pub fn is_this_process() -> Bool { Process.program_name() is :ok(name) and name == program_name }

// The witness's whole work. It writes a byte for each signal, and a probe's to say that it's ready.
pub fn serve() -> u8 {
  sockets.receive_signals(watched + [probe], signals => {
    var signal = probe
    loop {
      io.write_stdout([u8(signal.number)]) catch _ { return 1 }
      signal = signals.next() else return 1
    }
  })
}

// testbed's side. The process holds no lock or stream of testbed's, and dies with it.
pub type Witness { child: exec.Child?, reported_at: Map<SignalKind, MonotonicTime> = Map() }

// One that can't start, or that's killed later, reports nothing.
fn Witness.start() -> Witness {
  options = exec.Start {
    output: :pipe,
    group: :inherit,
    argv0: program_name,
    settings: [exec.unset("*")],
  }

  :started(child) = exec.start("/proc/self/exe", options) else return Witness { child: none }
  var witness = Witness { child }
  _ = witness.read_until_probe()
  witness
}

// Just dropping the child would kill it, but leave a zombie.
fn Witness.stop(self) {
  if @child is some(child) { _ = exec.stop(child, :kill, 0s) }
}

// Runs `work` once a witness is listening.
pub fn with_witness<E>(work: fn(edit Witness) -> u8 fails E) -> u8 {
  var witness = Witness.start()
  exit_code = work(edit witness) catch e {
    witness.stop()
    fail e
  }

  witness.stop()
  exit_code
}

// Notes reports as they come. Returns false if the witness ends, or the wait is cut short.
fn Witness.read_until_probe(edit self) -> Bool {
  reports =
    (if @child is some(child) { Exec.stream(child, :output) } else { none }) else return false
  loop {
    var bytes = List<u8>()
    :ok(_) = Net.read(reports, edit bytes, 1) else return false
    signal = SignalKind.of_number(bytes[0]) else panic("the witness writes signals' numbers")
    if signal == probe { return true }
    @reported_at[signal] = Clock.monotonic()
  }
}

// Notes reports until this task is canceled.
pub fn Witness.listen(edit self) {
  while @read_until_probe() {}
  _ = tasks.sleep(forever)
}

// Notes the reports that a slow witness has yet to make, and returns whether they came in time.
pub fn Witness.catch_up(edit self, time: Duration) -> Bool {
  @child is some(child)
    and Exec.signal(child, probe, false) is :done
    and tasks.within(time, () => @read_until_probe()) is :whole(true)
}

pub fn Witness.has_reported(self, signal: SignalKind, since: MonotonicTime) -> Bool {
  @reported_at.get(signal) is some(time) and time >= since
}
