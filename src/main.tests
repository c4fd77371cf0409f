// These tests run the real main on a simulated machine.
import server/scenarios { CommandResult, run_command, write_file }

const example_lab: [u8] = embed "../examples/lab.txt"
const triangle: [u8] = embed "../examples/triangle.txt"

fn with_lab(scene: fn()) {
  scenarios.run(
    main,
    autostart: false,
    settings: ["TESTBED_LAB=lab"],
    files: [("lab", example_lab), ("triangle", triangle)],
    scene,
  )
}

fn refusal(exit_code: Int, message: Str) -> CommandResult {
  CommandResult { exit_code, stderr: "testbed: {message}\n" }
}

test "status lists the routers" with scenarios {
  with_lab(() => {
    expect run_command("status").stdout
      == "ash mx204\nbirch mx204\ncedar mx204\nelm mx204\noak ptx1000\n"
  })
}

test "a lab that can't be read is reported" with scenarios {
  with_lab(() => {
    write_file("bad", "router a mx\nrouter a mx")
    expect run_command("status --lab bad") == refusal(65, "bad:2: a is listed twice")
    expect run_command("status --lab gone") == refusal(65, "gone: no such file or folder")
  })
}

test "the lab has to be named" with scenarios {
  scenarios.run(main, autostart: false, () => {
    expect run_command("status") == refusal(2, "name the lab with --lab or TESTBED_LAB")
  })
}

test "check prefers the triangle of common routers" with scenarios {
  with_lab(() => {
    expect run_command("check triangle").stdout.lines() == [
      "router a cedar",
      "router b elm",
      "router c birch",
      "cable a b cedar:et1 elm:et1",
      "cable b c elm:xe3 birch:xe3",
      "cable c a birch:xe2 cedar:xe2",
    ]
  })
}

test "check prints each link's ports in the request's order" with scenarios {
  with_lab(() => {
    write_file("pair", "router near\nrouter far macsec\ncable near far fast")
    expect run_command("check pair") == CommandResult {
      stdout: "router near ash\nrouter far oak\ncable near far ash:et0 oak:et0\n",
    }
  })
}

table Impossible | request: Str                               | reason: Str {
  feature        | "router a bgp ospf"                        | "no router has bgp and ospf"
  cable          | "router a\nrouter b\ncable a b fats"       | "no cable has fats"
  count          | "router a macsec\nrouter b macsec"         | "too few suitable routers are cabled that way"
  shape          | "router a\nrouter b\ncable a b\ncable a b" | "too few suitable routers are cabled that way"
}

test "check refuses what's impossible, and says why" with scenarios {
  case = each(Impossible.all)
  with_lab(() => {
    write_file("request", case.request)
    expect run_command("check request") == refusal(69, "impossible in this lab: {case.reason}")
  })
}

test "check doesn't refuse what it couldn't decide" with scenarios {
  with_lab(() => {
    expect run_command("check triangle --effort 1")
      == refusal(75, "the search is undecided, so try more --effort")
  })
}
