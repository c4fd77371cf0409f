// What the scenes do to the simulated machine, and what they read back from it.
import exec { Script }
import file_details
import io
import sim
import server/scenarios {
  CommandResult, HostProcess, main_host, run_command, start_command, wait, write_file,
}
import ../marks
import ./example { Job }

with scenarios

// Commands

// What a command gives when testbed itself fails.
pub fn failed(exit_code: Int, message: Str) -> CommandResult {
  CommandResult { exit_code, stderr: "testbed: {message}\n" }
}

pub const needs_withdrawn = "every match needs a withdrawn piece"

// Has this program run for so long, and succeed.
pub fn register_sleep(program: Str, length: Duration) {
  Exec.register(program, Script { steps: [:sleep(length)] })
}

// Starts a script that marks at once, and gives it time to. Its command lasts a second.
pub fn queue(request: Str, name: Str) -> HostProcess {
  register_sleep("test", 1s)
  waiter = start_command("run --mark-after 0s {request} test {name}")
  wait(500ms)
  waiter
}

pub fn withdraw(pieces: Str) {
  expect run_command("withdraw --reason broken {pieces}") == CommandResult {}
}

pub fn restore(pieces: Str) { expect run_command("restore {pieces}") == CommandResult {} }

// What has been granted

pub const witness_file = "/proc/self/exe"

// The first argument of each command so far.
pub fn first_arguments() -> List<Text> {
  Exec.calls.filter(call => call[0] != witness_file).map(call => call[1])
}

// The routers that each command so far was given.
pub fn grants() -> List<Text> {
  Exec.start_settings.filter_map(start => {
    start.env.first_where(variable => variable.name == "TESTBED_ROUTERS")?.value
  })
}

// The routers that the script with this name was granted, in byte order.
pub fn granted_to(name: Str) -> List<Text>? {
  at = try first_arguments().find_where(argument => argument == name)
  grants()[at].words().map(word => copy word).sorted()
}

// The variables that the latest command was given, apart from its descriptors' numbers.
pub fn variables() -> List<Text> {
  Exec.start_settings[Exec.start_settings.size - 1].env
    .filter(variable => not variable.name.starts_with("TESTBED_FD_"))
    .map(variable => "{variable.name}={variable.value}")
}

// Runs the job for a second, while some routers are `unusable` and some pieces are `busy`. It has
// to get the best match that's left, or else the right exit code.
pub fn expect_best_match(job: Job, unusable: [Text], busy: [Text]) -> CommandResult {
  free = job.matches_without(unusable + busy)
  write_file("request", job.request)
  outcome = run_command("run --wait 1s --mark-after 0s request true")
  expect outcome.exit_code
    == if job is :impossible {
      69
    } else if job.matches_without(unusable).is_empty() {
      74
    } else if free.is_empty() {
      75
    } else {
      0
    }

  expect grants() == free.first_items(1).map(routers => routers.join(" "))
  outcome
}

// What `status` shows

// The routers that status shows in this state.
pub fn routers_that_are(state: Str) -> List<Text> {
  rows = run_command("status").stdout
    .cut_text("\n\n").0
    .lines()
    .map(line => line.words().map(word => copy word))
  rows.filter(row => row[2] == state).map(row => row[0])
}

pub fn marked_routers() -> List<Text> {
  lines = run_command("status").stdout.lines()
  lines.filter(line => line.contains("marked by pid")).map(line => copy line.cut(' ').0)
}

// The lines that status shows below its table.
fn withdrawal_lines() -> List<Text> {
  (_, below) = run_command("status").stdout.cut_text("\n\n")
  (below else "").lines().map(line => copy line)
}

pub fn withdrawn_pieces() -> List<Text> { withdrawal_lines().map(line => copy line.cut(' ').0) }

pub fn reason_for(piece: Str) -> Text {
  line =
    withdrawal_lines().first_where(shown => shown.starts_with("{piece} ")) else return "in service"
  line.cut_text(": ").1 else panic("each line has a reason")
}

// The lock folder

// Calls `action` on the simulated machine, with the lock folder.
pub fn in_lock_folder<T: Owned>(action: fn(io.Folder) -> T fails io.Error) -> T {
  main_host().run_function(() => action(io.Folder.open_to_edit("locks")))
}

pub fn lock_folder_names() -> List<Text> { in_lock_folder(folder => folder.list_names()) }

pub fn live_marks() -> List<marks.LiveMark> { in_lock_folder(folder => marks.live(folder)) }

// Makes the lock files, as any earlier command would have.
pub fn make_lock_files() { expect routers_that_are("taken").is_empty() }

// Takes a router as another program would, until the lock is dropped.
pub fn stranger_takes(router: Str) -> io.Lock {
  main_host().run_function(() => io.lock("locks/{router}.lock"))
}

pub fn while_stranger_holds(router: Str, scene: fn()) {
  _lock = stranger_takes(router)
  scene()
}

// The ways that a lock file can be unusable. Another user's flock(1) makes a `read_only` one.
pub table Flaw | reason: Str {
  folder       | "it's a folder"
  pipe         | "it's a pipe, a socket or a device that can't be used here"
  link         | "it's a symbolic link, which isn't followed"
  broken_link  | "it's a symbolic link, which isn't followed"
  read_only    | "access is denied"
  private      | "access is denied"
}

// A file that stays a file keeps any lock that's on it.
pub fn spoil(router: Str, flaw: Flaw) {
  main_host().run_function(() => {
    path: Path = "locks/{router}.lock"
    if flaw is not :read_only | :private { io.remove(path) }
    match flaw {
      :folder => io.make_folders(path)
      :pipe => file_details.make_pipe(path, 0o666)
      :link => file_details.make_symlink("README", path)
      :broken_link => file_details.make_symlink("nowhere", path)
      :read_only => file_details.set_metadata(io.open_to_write(path), mode: 0o444)
      :private => file_details.set_metadata(io.open_to_write(path), mode: 0o000)
    }
  })
}

pub fn mend(router: Str) {
  main_host().run_function(() => io.remove("locks/{router}.lock"))
}

// Removes a router's lock file, as someone who was tidying up might, unless it's in use.
pub fn remove_if_unused(router: Str) -> Bool {
  main_host().run_function(() => {
    _lock = io.lock("locks/{router}.lock", 0s) catch io.Error { reason: :busy, .. } { return false }
    io.remove("locks/{router}.lock")
    true
  })
}

// Interruptions

// More than any test's commands take.
const most_operations = 400

// Runs the test once for each file operation that's made during `first`, which is paused just
// before it while `second` runs. The second result is none in the runs where `first` isn't
// interrupted.
pub fn at_each_operation<A, B>(
  first: concurrent fn() -> A,
  second: concurrent fn(Int) -> B,
) -> (A, B?) {
  operation = each(1..=most_operations)
  results = sim.pause_at_file_operation(operation, 1m, first, second)
  if operation == most_operations { expect results.1 is none }  // So no moment was left out.
  results
}

// Runs the test once for each call that the command makes to the disk, and has that one fail.
pub fn with_each_call_failing(command: Str) -> CommandResult {
  call = each(0..most_operations)
  main_host().edit_disk(disk => { disk.failing_calls = [call] })
  outcome = run_command(command)
  main_host().edit_disk(disk => {
    // So no call was left out.
    if call == most_operations - 1 { expect not disk.failing_calls.is_empty() }
    disk.failing_calls = []
  })

  outcome
}
