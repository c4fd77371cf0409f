// Runs the test command, and passes it the arrangement and its locks.
import exec
import net
import sockets
import system
import tasks
import unix { SignalKind, Terminal }
import ./borrow { Grant }
import ./failure { Failure }
import ./report

// The most descriptors that `exec` can pass to a child.
const max_descriptors = 64

pub fn check_descriptor_count(count: Int) {
  if count > max_descriptors {
    message = "the command needs {count} descriptors for its locks and files, and can be passed {max_descriptors}"
    fail Failure { kind: :cannot_run, message }
  }
}

// A program and its arguments.
pub type Words = List<Text> where it.size > 0

fn command_of(words: Words) -> exec.Command { exec.any_program(words[0], words[1..]) }

fn cannot_run(words: Words, reason: system.FsError) -> Failure {
  kind: failure.Kind = if reason is :missing { :no_such_command } else { :cannot_run }
  Failure { kind, message: "can't run {words[0]}: {reason}" }
}

// Finds a mistyped command before the wait, and not after it.
pub fn check_exists(words: Words) {
  exec.check_exists(command_of(words)) catch reason { fail cannot_run(words, reason) }
}

// After the list of routers come a router and a descriptor for each role, and then the ports of
// each link. There's nothing else.
spec fn describes(env: [exec.Variable], grant: Grant) -> Bool {
  first_link = 1 + 2 * grant.request.roles.size
  env.size == first_link + grant.request.links.size
    and (every at, role in grant.request.roles {
      router = grant.lab.routers[grant.arrangement.routers[at]]
      env[1 + 2 * at].name == "TESTBED_ROUTER_{role.name}" and env[1 + 2 * at].value == router.name
    })
    and (every link in 0..grant.request.links.size {
      (from, to) = report.ports(grant.lab, grant.request, grant.arrangement, link)
      env[first_link + link].name == "TESTBED_PORTS_{link + 1}"
        and env[first_link + link].value == "{from} {to}"
    })
}

fn variable(name: Str, value: Str) -> exec.Variable {
  exec.Variable { name: system.any_setting(name), value }
}

// Returns the variables that tell the command what it has.
fn variables(grant: Grant, lock_numbers: Map<Text, Int>) -> List<exec.Variable> {
  claim describes(result, grant)

  names = grant.arrangement.router_names(grant.lab)
  var env: List<exec.Variable> = [variable("TESTBED_ROUTERS", names.join(" "))]
  for at, role in grant.request.roles {
    lock = lock_numbers.get(names[at]) else panic("each router is locked")
    env.push(variable("TESTBED_ROUTER_{role.name}", names[at]))
    env.push(variable("TESTBED_FD_{role.name}", "{lock}"))
  }

  for link in 0..grant.request.links.size {
    (from, to) = report.ports(grant.lab, grant.request, grant.arrangement, link)
    env.push(variable("TESTBED_PORTS_{link + 1}", "{from} {to}"))
  }

  env
}

// A child's extra descriptors are numbered from 3, and replace any that it would have inherited. So
// those of ours that are in the way go in the list too, and the locks fill the gaps. Returns the
// list, and the number of each router's lock.
fn descriptors_for(grant: Grant) -> (List<net.Conn>, Map<Text, Int>) {
  var descriptors = List<net.Conn>(), numbers = Map<Text, Int>()
  for lock in grant.locks {
    while Exec.inherited(system.any_setting("{3 + descriptors.size}")) is :ok(inherited) {
      descriptors.push(inherited)
    }

    numbers[lock.router] = 3 + descriptors.size
    match Exec.from_file(lock.file.handle, 0) {
      :ok(descriptor) => descriptors.push(descriptor)
      :failed(reason) => fail lock.file.error(reason)
    }
  }

  (descriptors, numbers)
}

// The child is detached, so that if testbed is killed the test goes on and keeps its locks.
fn start(grant: Grant, words: Words) -> exec.ChildId {
  claim before exec.start_detached(_, options) { describes(options.env, grant) }

  (descriptors, lock_numbers) = descriptors_for(grant)
  check_descriptor_count(descriptors.size)
  options = exec.Start {
    input: :inherit,
    output: :inherit,
    error: :inherit,
    group: :inherit,
    passes_inherited_fds: true,
    extra_fds: descriptors.map(descriptor => descriptor.id()),
    env: variables(grant, lock_numbers),
  }

  match exec.start_detached(command_of(words), options) {
    :started(child) => child
    :not_runnable => fail Failure {
      kind: :cannot_run,
      message: "can't run {words[0]}: it isn't a program",
    }
    :failed(reason) => fail cannot_run(words, reason)
  }
}

// A terminal sends Ctrl-C and Ctrl-\ to the command itself. A second one would cut its cleanup
// short.
fn is_passed_on(signal: SignalKind) -> Bool {
  has_terminal =
    Terminal.is_terminal(:input) or Terminal.is_terminal(:output) or Terminal.is_terminal(:error)
  not (has_terminal and signal is :int | :quit)
}

fn wait_for_exit(child: exec.ChildId, signals: sockets.SignalQueue) -> u8 {
  loop {
    (ending, received) = tasks.race(() => exec.wait_for_end(child), () => signals.next())
    match ending {
      :exited(code) => return u8(code)
      :killed(number) => {
        // A shell only leaves a loop at Ctrl-C if its command died of that.
        if number == SignalKind.int.number { Signals.exit_with_signal(:int) }
        return u8(128 + number)
      }
      :gone => panic("nothing else waits for the command")
      :timed_out => {}
    }

    if received is some(signal)
        and is_passed_on(signal)
        and Exec.signal(child, signal, false) is :failed(reason) {
      Log.line("testbed: can't pass {signal.name} on to the command: {reason}")
    }
  }
}

// Returns the command's exit code, as a shell would give it. The grant outlasts the command, so the
// routers stay taken even if the command closes its descriptors.
pub fn run(grant: Grant, words: Words) -> u8 {
  sockets.receive_signals([:term, :hup, :int, :quit, :usr1, :usr2], signals => {
    wait_for_exit(start(grant, words), signals)
  })
}
