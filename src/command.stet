// Runs the test command, and passes it the arrangement and its locks.
import exec
import net
import sockets
import system
import tasks
import unix { SignalKind }
import ./borrow { Grant }
import ./failure { Failure }
import ./relay
import ./report
import ./witness { Witness, watched, with_witness }

// The most descriptors that `exec` can pass to a child.
const max_descriptors = 64

pub fn check_descriptor_count(count: Int) {
  if count > max_descriptors {
    message = "the command needs {count} descriptors for its locks and files, and can be passed {max_descriptors}"
    fail Failure { kind: :cannot_run, message }
  }
}

// A program and its arguments.
pub type Words = List<Text> where it.size > 0

fn command_of(words: Words) -> exec.Command { exec.any_program(words[0], words[1..]) }

fn cannot_run(words: Words, reason: system.FsError) -> Failure {
  kind: failure.Kind = if reason is :missing { :no_such_command } else { :cannot_run }
  Failure { kind, message: "can't run {words[0]}: {reason}" }
}

// Finds a mistyped command before the wait, and not after it.
pub fn check_exists(words: Words) {
  exec.check_exists(command_of(words)) catch reason { fail cannot_run(words, reason) }
}

// After the list of routers come a router and a descriptor for each role, and then the ports of
// each link. There's nothing else.
spec fn describes(env: [exec.Variable], grant: Grant) -> Bool {
  first_link = 1 + 2 * grant.request.roles.size
  env.size == first_link + grant.request.links.size
    and (every at, role in grant.request.roles {
      router = grant.lab.routers[grant.arrangement.routers[at]]
      env[1 + 2 * at].name == "TESTBED_ROUTER_{role.name}" and env[1 + 2 * at].value == router.name
    })
    and (every link in 0..grant.request.links.size {
      (from, to) = report.ports(grant.lab, grant.request, grant.arrangement, link)
      env[first_link + link].name == "TESTBED_PORTS_{link + 1}"
        and env[first_link + link].value == "{from} {to}"
    })
}

fn variable(name: Str, value: Str) -> exec.Variable {
  exec.Variable { name: system.any_setting(name), value }
}

// Returns the variables that tell the command what it has.
fn variables(grant: Grant, lock_numbers: Map<Text, Int>) -> List<exec.Variable> {
  claim describes(result, grant)

  names = grant.arrangement.router_names(grant.lab)
  var env: List<exec.Variable> = [variable("TESTBED_ROUTERS", names.join(" "))]
  for at, role in grant.request.roles {
    lock = lock_numbers.get(names[at]) else panic("each router is locked")
    env.push(variable("TESTBED_ROUTER_{role.name}", names[at]))
    env.push(variable("TESTBED_FD_{role.name}", "{lock}"))
  }

  for link in 0..grant.request.links.size {
    (from, to) = report.ports(grant.lab, grant.request, grant.arrangement, link)
    env.push(variable("TESTBED_PORTS_{link + 1}", "{from} {to}"))
  }

  env
}

// Whether testbed is itself being run by a test command.
pub fn is_nested() -> Bool { Env.get("TESTBED_ROUTERS") is not none }

// An outer run's roles and cables would look like part of this arrangement.
fn outer_variables_unset() -> List<exec.EnvVar> {
  if not is_nested() { return [] }
  [exec.unset("TESTBED_ROUTER_*"), exec.unset("TESTBED_FD_*"), exec.unset("TESTBED_PORTS_*")]
}

// A shell script may use any number below this for its own files, and so close a lock that's there.
const first_spare_number = 10

// The descriptors that testbed inherited. Those that `exec` can't list, such as folders, are none.
type Inherited = Map<Int, net.Conn?>

// Looks at each number that a lock could take.
fn find_inherited() -> Inherited {
  var inherited = Inherited()
  for number in 3..first_spare_number + max_descriptors {
    match Exec.inherited(system.any_setting("{number}")) {
      :ok(descriptor) => inherited[number] = some(descriptor)
      :failed(:closed) => {}
      :failed(_) => inherited[number] = none
    }
  }

  inherited
}

// A child's extra descriptors, whose numbers run on from `first`, and the number of each router's
// lock.
type Descriptors { first: Int, list: List<net.Conn>, lock_numbers: Map<Text, Int> }

// A child inherits nothing below its last extra descriptor. So if any of ours are in the way, the
// list begins at 3 and includes them, and the locks fill the gaps.
fn descriptors_for(grant: Grant, edit inherited: Inherited) -> Descriptors {
  is_crowded = inherited.any((number, _) => number < first_spare_number + grant.locks.size)
  first = if is_crowded { 3 } else { first_spare_number }
  var list = List<net.Conn>(), lock_numbers = Map<Text, Int>()
  for lock in grant.locks {
    while inherited.swap_remove(first + list.size) is some(some(descriptor)) {
      list.push(descriptor)
    }

    lock_numbers[lock.router] = first + list.size
    match Exec.from_file(lock.file.handle, 0) {
      :ok(descriptor) => list.push(descriptor)
      :failed(reason) => fail lock.file.error(reason)
    }
  }

  Descriptors { first, list, lock_numbers }
}

// The child is detached, so that if testbed is killed the test goes on and keeps its locks.
fn start(grant: Grant, words: Words) -> exec.ChildId {
  claim before exec.start_detached(_, options) { describes(options.env, grant) }

  // Dropping one of these would put /dev/null in its place, so they're kept until the start.
  var inherited = find_inherited()
  descriptors = descriptors_for(grant, edit inherited)
  check_descriptor_count(descriptors.list.size)
  options = exec.Start {
    input: :inherit,
    output: :inherit,
    error: :inherit,
    group: :inherit,
    passes_inherited_fds: true,
    extra_fds: descriptors.list.map(descriptor => descriptor.id()),
    first_extra_fd: descriptors.first,
    env: variables(grant, descriptors.lock_numbers),
    settings: outer_variables_unset(),
  }

  match exec.start_detached(command_of(words), options) {
    :started(child) => child
    :not_runnable => fail Failure {
      kind: :cannot_run,
      message: "can't run {words[0]}: it isn't a program",
    }
    :failed(reason) => fail cannot_run(words, reason)
  }
}

fn wait_for_exit(child: exec.ChildId, signals: sockets.SignalQueue, edit witness: Witness) -> u8 {
  (_, ending) =
    tasks.race(() => relay.pass_on(signals, child, edit witness), () => exec.wait_for_end(child))
  match ending {
    :exited(code) => u8(code)
    :killed(number) => {
      // A shell only leaves a loop at Ctrl-C if its command died of that.
      if number == SignalKind.int.number { Signals.exit_with_signal(:int) }
      u8(128 + number)
    }
    :gone | :timed_out => panic("nothing else waits for the command, or cancels this wait")
  }
}

// Returns the command's exit code, as a shell would give it. The grant outlasts the command, so the
// routers stay taken even if the command closes its descriptors.
pub fn run(grant: Grant, words: Words) -> u8 {
  with_witness((edit witness) => sockets.receive_signals(watched, signals => {
    wait_for_exit(start(grant, words), signals, edit witness)
  }))
}
