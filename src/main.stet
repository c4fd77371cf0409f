// testbed lends out lab routers that are cabled as a test asks. README.md describes its commands.
import cli
import io
import settings
import system
import ./failure { Failure }
import ./lab as labs
import ./report
import ./request as requests
import ./search

// Lends out lab routers that are cabled as a test asks.
data Options {
  lab: cli.File?,               // the file that describes the lab, in place of $TESTBED_LAB
  effort: Effort = 10_000_000,  // how many steps a search may take
  action: Action,
}

type Effort = Int where it >= 1

type Action =
  | check(request: cli.File)  // print a match from the whole lab, and take nothing
  | status                    // list the routers

Options is cli.Cli {
  lab as "--lab FILE", effort as "--effort STEPS", action as "COMMAND"
}

fn read_lab(file: Path) -> labs.Lab {
  text = failure.read_input(file)
  labs.parse(text) catch mistake { fail failure.in_file(file, mistake) }
}

fn read_request(file: Path) -> requests.Request {
  text = failure.read_input(file)
  requests.parse(text) catch mistake { fail failure.in_file(file, mistake) }
}

fn check(lab: labs.Lab, request: requests.Request, effort: Effort) {
  match search.find_in_whole_lab(lab, request, effort) {
    :found(arrangement) => for line in report.describe(lab, request, arrangement) {
      Console.print(line)
    }
    :impossible => fail report.refusal(lab, request)
    :undecided => fail Failure {
      kind: :gave_up,
      message: "the search is undecided, so try more --effort",
    }
  }
}

fn perform(options: Options) -> u8 {
  lab_file = options.lab?.path()
    else settings.path("TESTBED_LAB")
    else fail Failure { kind: :usage, message: "name the lab with --lab or TESTBED_LAB" }
  match options.action {
    :check(request) => check(read_lab(lab_file), read_request(request.path()), options.effort)
    :status => for router in read_lab(lab_file).routers {
      Console.print("{router.name} {router.model}")
    }
  }

  0
}

fn main() -> u8 {
  options = cli.read<Options>("testbed") catch e { return cli.report(e) }
  perform(options) catch e {
    match e {
      Failure(f) => io.report(f.kind.exit_code, "testbed: {system.unquoted_line(f.message)}")
      settings.Invalid(invalid) => settings.report(invalid)
    }
  }
}
