// testbed lends out lab routers that are cabled as a test asks. README.md describes its commands.
import cli
import io
import settings
import system
import ./lab as labs
import ./failure { Failure }

// Lends out lab routers that are cabled as a test asks.
data Options {
  lab: cli.File?,  // the file that describes the lab, in place of $TESTBED_LAB
  action: Action,
}

type Action =
  | status  // list the routers

Options is cli.Cli { lab as "--lab FILE", action as "COMMAND" }

fn read_lab(file: Path) -> labs.Lab {
  text = failure.read_input(file)
  labs.parse(text) catch mistake { fail failure.in_file(file, mistake) }
}

fn perform(options: Options) -> u8 {
  lab_file = options.lab?.path()
    else settings.path("TESTBED_LAB")
    else fail Failure { kind: :usage, message: "name the lab with --lab or TESTBED_LAB" }
  match options.action {
    :status => for router in read_lab(lab_file).routers {
      Console.print("{router.name} {router.model}")
    }
  }

  0
}

fn main() -> u8 {
  options = cli.read<Options>("testbed") catch e { return cli.report(e) }
  perform(options) catch e {
    match e {
      Failure(f) => io.report(f.kind.exit_code, "testbed: {system.unquoted_line(f.message)}")
      settings.Invalid(invalid) => settings.report(invalid)
    }
  }
}
