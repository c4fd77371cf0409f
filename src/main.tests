// These tests run the real main on a simulated machine.
import server/scenarios { CommandResult, run_command, write_file }

const example_lab: [u8] = embed "../examples/lab.txt"

fn with_lab(scene: fn()) {
  scenarios.run(
    main,
    autostart: false,
    settings: ["TESTBED_LAB=lab"],
    files: [("lab", example_lab)],
    scene,
  )
}

fn refusal(exit_code: Int, message: Str) -> CommandResult {
  CommandResult { exit_code, stderr: "testbed: {message}\n" }
}

test "status lists the routers" with scenarios {
  with_lab(() => {
    expect run_command("status").stdout
      == "ash mx204\nbirch mx204\ncedar mx204\nelm mx204\noak ptx1000\n"
  })
}

test "a lab that can't be read is reported" with scenarios {
  with_lab(() => {
    write_file("bad", "router a mx\nrouter a mx")
    expect run_command("status --lab bad") == refusal(65, "bad:2: a is listed twice")
    expect run_command("status --lab gone") == refusal(65, "gone: no such file or folder")
  })
}

test "the lab has to be named" with scenarios {
  scenarios.run(main, autostart: false, () => {
    expect run_command("status") == refusal(2, "name the lab with --lab or TESTBED_LAB")
  })
}
