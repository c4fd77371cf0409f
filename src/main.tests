// These tests run the real main on a simulated machine. Those here are of its command line, and
// scenes/ has a file for each other subject.
import exec { Script }
import server/scenarios { run_command, wait, write_file }
import ./scenes/example { example_lab, triangle }
import ./scenes/steps { failed, while_stranger_holds }

with scenarios

pub fn with_lab(scene: fn()) {
  scenarios.run(
    main,
    autostart: false,
    settings: ["TESTBED_LAB=lab", "TESTBED_LOCKS=locks"],
    files: [("lab", example_lab), ("triangle", triangle), ("locks/README", "")],
    other_programs: _ => witness.serve(),
    () => {
      Exec.register("true", Script {})
      scene()
    },
  )
}

test "status says which routers are free" {
  with_lab(() => while_stranger_holds("elm", () => {
    expect run_command("status").stdout.lines() == [
      "ash    mx204    free",
      "birch  mx204    free",
      "cedar  mx204    free",
      "elm    mx204    taken",
      "oak    ptx1000  free",
    ]
  }))
}

test "a mistyped lock folder isn't created" {
  with_lab(() => {
    expect run_command("status --locks lokcs") == failed(74, "lokcs: no such file or folder")
  })
}

test "a lab that can't be read is reported" {
  with_lab(() => {
    write_file("bad", "router a mx\nrouter a mx")
    expect run_command("status --lab bad") == failed(65, "bad:2: a is listed twice")
    write_file("doubled", "router x mx\nrouter y mx\ncable x:0 y:0\ncable y:1 x:0\n")
    expect run_command("run --lab doubled triangle true")
      == failed(65, "doubled:4: x:0 already has a cable")
    expect run_command("status --lab gone") == failed(65, "gone: no such file or folder")
  })
}

test "the lab and its lock folder have to be named" {
  scenarios.run(main, autostart: false, files: [("lab", example_lab)], () => {
    expect run_command("status --lab lab")
      == failed(2, "name the lock folder with --locks or TESTBED_LOCKS")
    expect run_command("status") == failed(2, "name the lab with --lab or TESTBED_LAB")
  })
}

test "a mistyped command or request is reported before the wait" {
  with_lab(() => while_stranger_holds("birch", () => {
    Exec.only_scripts = true
    expect run_command("run --wait 1m triangle ture")
      == failed(127, "can't run ture: no such file or folder")
    write_file("empty", "")
    expect run_command("run --wait 1m empty true") == failed(65, "empty: it asks for no router")
  }))
}

test "a waiter has no time limit unless it's given one" {
  with_lab(() => { expect patience(Waiting { wait: none }, 1).wait == forever })
}
