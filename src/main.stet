// testbed lends out lab routers that are cabled as a test asks. README.md describes its commands.
import cli
import io
import settings
import system
import unicode
import unix { FileControl }
import ./borrow
import ./budgets { Budget, Effort }
import ./command
import ./failure { Failure }
import ./inputs { read_lab, read_request }
import ./lab as labs
import ./locks
import ./marks
import ./report
import ./request as requests
import ./restorations
import ./search
import ./service
import ./solver { Solver }
import ./withdrawals
import ./witness

// There's no way round `borrow` and its claims. Apart from `take_all`, what may lock a file either
// looks for an instant or locks a mark or a notice.
claim never uses FileControl.flock except [locks.try_lock]

claim never uses locks.try_lock except [
  locks.take_all,
  locks.look,
  locks.read_if_live,
  locks.create_live,
]

claim never uses locks.read_if_live except [marks.live, marks.foresee, restorations.live]
claim never uses locks.create_live except [marks.place, restorations.with_notice]
claim never uses locks.take_all except [borrow.borrow]

// Nothing is reported as impossible but by `refusal`, whose callers have to prove that it is.
claim before complain(kind, _) { kind != :impossible or report.refusal called }

// Lends out lab routers that are cabled as a test asks.
data Options {
  lab: cli.File?,               // the file that describes the lab, in place of $TESTBED_LAB
  locks: cli.File?,             // the folder of lock files, in place of $TESTBED_LOCKS
  effort: Effort = 10_000_000,  // how many steps a search may take
  action: Action,
}

type Action =
  // borrow a match, and run a command on it
  | run(request: cli.File, command: command.Words, Using, Waiting)
  | check(request: cli.File, Using)  // print a match from the whole lab, and take nothing
  | status  // list the routers, and say which are taken, marked, unusable or withdrawn
  // take routers, or the cables at ports (ROUTER:PORT), out of service
  | withdraw(piece: Pieces, Withdrawing)
  | restore(piece: Pieces)  // put them back

type Pieces = List<Text> where it.size > 0

data Withdrawing {
  reason: service.Reason,  // why, for status to show
  wait: Duration?,         // then wait up to this long for tests to give them back
}

Withdrawing is cli.Cli { reason as "--reason TEXT", wait as "--wait TIME" }

data Using {
  pins: requests.Pins,  // have this router play this role
} where pins.all(pin => not pin.0.is_empty() and not pin.1.is_empty()), "--use takes ROLE=ROUTER"

Using is cli.Cli { pins as "--use ROLE=ROUTER" }

data Waiting {
  wait: Duration?,            // give up after this long, such as 10m or 0s
  mark_after: Duration = 1m,  // mark an arrangement after waiting this long
}

Waiting is cli.Cli { wait as "--wait TIME", mark_after as "--mark-after TIME" }

Options is cli.Cli {
  lab as "--lab FILE", locks as "--locks FOLDER", effort as "--effort STEPS", action as "COMMAND"
}

fn check(lab_path: Path, request_path: Path, pins: requests.Pins, effort: Effort) {
  claim if fails Failure { kind: :impossible, .. } {
    report.refusal called and inputs.is_checked_since_search()
  }

  var lab_file = read_lab(lab_path), solver = Solver()
  request = read_request(request_path, pins)
  loop {
    invariant last inputs.read_lab returned latest and latest.lab == lab_file.lab

    match search.find_in_whole_lab(lab_file.lab, request, Budget.whole(effort), edit solver) {
      :found(arrangement) => {
        for line in report.describe(lab_file.lab, request, arrangement) { Console.print(line) }
        return
      }
      :impossible => if not lab_file.refresh(lab_path) {
        fail report.refusal(lab_file.lab, request)
      }
      :undecided => fail Failure {
        kind: :gave_up,
        message: "the search is undecided, so try more --effort",
      }
    }
  }
}

// A test command already holds routers, so if it waited, two could wait for each other.
fn allowed_wait(asked: Duration) -> Duration {
  if command.is_nested() { 0s } else { asked }
}

fn patience(waiting: Waiting, effort: Effort) -> borrow.Patience {
  borrow.Patience {
    wait: allowed_wait(waiting.wait else forever),
    mark_after: waiting.mark_after,
    effort,
  }
}

fn run(
  lab_file: Path,
  folder: Path,
  request: requests.Request,
  words: command.Words,
  limits: borrow.Patience,
) -> u8 {
  command.check_descriptor_count(request.roles.size)
  command.check_exists(words)
  grant = borrow.borrow(lab_file, folder, request, limits)
  command.run(grant, words)
}

fn print_status(lab: labs.Lab, folder: io.Folder) {
  live_marks = marks.live(folder)
  records = withdrawals.records(folder, lab)
  withdrawn = Set.of(records.map(record => record.piece))
  rows = lab.routers.map(router => {
    state = match locks.look(folder, router.name) {
      :free => if withdrawn.has(router.name) { "withdrawn" } else { "free" }
      :taken => if withdrawn.has(router.name) { "draining" } else { "taken" }
      :unusable(error) => {
        report.name_unusable(router.name, error)
        "unusable"
      }
    }

    var row: List<Text> = [router.name, router.model, state]
    pids = live_marks.filter(live => live.covered.has(router.name)).map(live => "{live.mark.pid}")
    if not pids.is_empty() { row.push("marked by pid {pids.join(", ")}") }
    row
  })

  for line in unicode.format_table(rows, []).lines() { Console.print(line) }
  if not records.is_empty() { Console.print("") }
  for record in records { Console.print(record.line) }
}

// The folder has no default and is never created, since a script with a folder of its own would
// take routers that others are using.
fn lock_folder(options: Options) -> Path {
  options.locks?.path() else settings.path("TESTBED_LOCKS") else fail Failure {
    kind: :usage,
    message: "name the lock folder with --locks or TESTBED_LOCKS",
  }
}

// The role is in the grant, and no other router plays it.
spec fn plays(grant: borrow.Grant, router: Text, role: Text) -> Bool {
  (any asked in grant.request.roles { asked.name == role })
    and every at, asked in grant.request.roles {
      if asked.name == role {
        grant.lab.routers[grant.arrangement.routers[at]].name == router
      }
    }
}

fn perform(options: Options) -> u8 {
  // A command never runs with another router in a role that --use has named.
  claim before command.run(grant, _) {
    options.action is :run(_, _, using, _)
      and every pin in using.pins { plays(grant, pin.1, pin.0) }
  }

  claim if fails Failure { kind: :impossible, .. } { report.refusal called }

  // No command refuses a request for a lab that has been replaced.
  claim if fails Failure { kind: :impossible, .. } { inputs.is_checked_since_search() }

  lab_file = options.lab?.path()
    else settings.path("TESTBED_LAB")
    else fail Failure { kind: :usage, message: "name the lab with --lab or TESTBED_LAB" }
  match options.action {
    :run(request, words, using, waiting) => {
      return run(
        lab_file,
        lock_folder(options),
        read_request(request.path(), using.pins),
        words,
        patience(waiting, options.effort),
      )
    }
    :check(request, using) => check(lab_file, request.path(), using.pins, options.effort)
    :status => print_status(read_lab(lab_file).lab, io.Folder.open_to_edit(lock_folder(options)))
    :withdraw(pieces, how) => service.withdraw(
      read_lab(lab_file).lab,
      lock_folder(options),
      pieces,
      how.reason,
      how.wait.map(asked => allowed_wait(asked)),
    )
    :restore(pieces) => service.restore(read_lab(lab_file).lab, lock_folder(options), pieces)
  }

  0
}

fn complain(kind: failure.Kind, message: Str) -> u8 {
  io.report(kind.exit_code, "testbed: {system.unquoted_line(message)}")
}

fn main() -> u8 {
  if witness.is_this_process() { return witness.serve() }
  options = cli.read<Options>("testbed") catch e { return cli.report(e) }
  perform(options) catch e {
    match e {
      Failure(f) => complain(f.kind, f.message)
      io.Error(error) => complain(:lock_folder, error.unquoted())
      settings.Invalid(invalid) => settings.report(invalid)
    }
  }
}
