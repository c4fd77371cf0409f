// Which match `check` prints and `run` takes, and that nothing gets a router granted twice.
import io
import sim
import tasks
import server/scenarios { CommandResult, main_host, run_command, start_command, wait, write_file }
import ../main { with_lab }
import ./example { cedar_only }
import ./steps {
  at_each_operation, failed, grants, lock_folder_names, make_lock_files, marked_routers,
  register_sleep, remove_if_unused, routers_that_are, stranger_takes, variables,
  while_stranger_holds, with_each_call_failing,
}

with scenarios

test "check prefers the triangle of common routers" {
  with_lab(() => {
    expect run_command("check triangle").stdout.lines() == [
      "router a cedar",
      "router b elm",
      "router c birch",
      "cable a b cedar:et1 elm:et1",
      "cable b c elm:xe3 birch:xe3",
      "cable c a birch:xe2 cedar:xe2",
    ]
  })
}

test "check prints each link's ports in the request's order" {
  with_lab(() => {
    write_file("pair", "router near\nrouter far macsec\ncable near far fast")
    expect run_command("check pair") == CommandResult {
      stdout: "router near ash\nrouter far oak\ncable near far ash:et0 oak:et0\n",
    }
  })
}

test "check takes a lab whose cables come first, with comments and CR LF" {
  with_lab(() => {
    write_file(
      "lab",
      "# Cables may come first.\r\ncable y:loop1 y:loop2\r\ncable x:x1 y:y1 fast long\r\n"
        + "cable y:y2 x:x2 fast  # the short one\r\n\r\nrouter x mx\r\nrouter y mx edge\r\n",
    )
    write_file("request", "router a edge\nrouter b\ncable b a fast\ncable a a\ncable a b fast long")
    expect run_command("check request").stdout.lines() == [
      "router a y",
      "router b x",
      "cable b a x:x2 y:y2",
      "cable a a y:loop1 y:loop2",
      "cable a b y:y1 x:x1",
    ]
  })
}

table Impossible | request: Str                               | reason: Str {
  feature        | "router a bgp ospf"                        | "no router has bgp and ospf"
  cable          | "router a\nrouter b\ncable a b fats"       | "no cable has fats"
  count          | "router a macsec\nrouter b macsec"         | "too few suitable routers are cabled that way"
  shape          | "router a\nrouter b\ncable a b\ncable a b" | "too few suitable routers are cabled that way"
}

test "check refuses what's impossible, and says why" {
  case = each(Impossible.all)
  with_lab(() => {
    write_file("request", case.request)
    expect run_command("check request") == failed(69, "impossible in this lab: {case.reason}")
  })
}

test "run refuses what's impossible, and runs nothing" {
  case = each(Impossible.all)
  with_lab(() => {
    write_file("request", case.request)
    expect run_command("run request true") == failed(69, "impossible in this lab: {case.reason}")
    expect grants().is_empty()
  })
}

test "run takes a rare router only when a stranger has a common one" {
  with_lab(() => {
    expect run_command("run triangle true") == CommandResult {}
    while_stranger_holds("elm", () => {
      expect run_command("run triangle true") == CommandResult {}
    })

    expect grants() == ["cedar elm birch", "ash oak birch"]
  })
}

test "the command is told each role's router and each cable's ports" {
  with_lab(() => {
    expect run_command("run triangle true") == CommandResult {}
    expect variables() == [
      "TESTBED_ROUTERS=cedar elm birch",
      "TESTBED_ROUTER_a=cedar",
      "TESTBED_ROUTER_b=elm",
      "TESTBED_ROUTER_c=birch",
      "TESTBED_PORTS_1=et1 et1",
      "TESTBED_PORTS_2=xe3 xe3",
      "TESTBED_PORTS_3=xe2 xe2",
    ]
  })
}

test "parallel cables and loops get their own ports, in the order that each line names its roles" {
  with_lab(() => {
    write_file(
      "lab",
      """
        router x mx
        router y mx edge
        cable y:loop1 y:loop2
        cable x:x1 y:y1 fast long
        cable y:y2 x:x2 fast
        cable x:x3 y:y3
        """,
    )
    write_file(
      "request",
      "router a edge\nrouter b\ncable a b\ncable b a fast\ncable a a\ncable a b fast long",
    )
    expect run_command("run request true") == CommandResult {}
    expect variables() == [
      "TESTBED_ROUTERS=y x",
      "TESTBED_ROUTER_a=y",
      "TESTBED_ROUTER_b=x",
      "TESTBED_PORTS_1=y3 x3",
      "TESTBED_PORTS_2=x2 y2",
      "TESTBED_PORTS_3=loop1 loop2",
      "TESTBED_PORTS_4=y1 x1",
    ]
  })
}

test "a router that a stranger takes at any moment isn't granted" {
  has_lock_files = each(true, false)
  with_lab(() => {
    if has_lock_files { make_lock_files() }
    (outcome, theft) = at_each_operation(
      () => run_command("run --wait 0s triangle true"),
      _ => main_host()
        .run_function(() => io.lock("locks/elm.lock", 0s) catch io.Error { reason: :busy, .. } {
          return none
        }),
    )

    expect outcome == CommandResult {}
    expect grants() == [if theft is some(some(_)) { "ash oak birch" } else { "cedar elm birch" }]
  })
}

test "two scripts don't share a router whose lock file is removed as one of them takes it" {
  with_lab(() => {
    make_lock_files()
    write_file("small", cedar_only)
    register_sleep("test", 10s)
    has_rival = each(false, true)
    _ = at_each_operation(
      () => {
        _ = start_command("run --wait 0s small test")
        wait(2s)
      },
      _ => if remove_if_unused("cedar") and has_rival {
        _ = start_command("run --wait 0s small test")
        wait(1s)
      },
    )

    expect grants() == ["cedar"] and routers_that_are("taken") == ["cedar"]
  })
}

test "scripts that run at once never share a router, in any order" {
  with_lab(() => {
    write_file("small", cedar_only)
    register_sleep("test", 10s)
    requests: List<Text> = ["triangle", "small", "triangle"]
    ended_at = simulate(only: [], () => tasks.map_index(3, i => {
      expect run_command("run --mark-after 1s {requests[i]} test").exit_code == 0
      Clock.monotonic()
    }))

    // Each command lasts 10 s, so two that shared a router have to end at least that far apart.
    ends = ended_at.sorted()
    given = grants().map(routers => Set.of(routers.words().map(word => copy word)))
    for later in 1..3 {
      for earlier in 0..later {
        expect not given[earlier].has_any(given[later]) or ends[later] - ends[earlier] >= 10s
      }
    }
  })
}

test "a script that's killed at any moment leaves nothing in the way" {
  is_blocked = each(false, true)
  with_lab(() => {
    var stranger = if is_blocked { some(stranger_takes("birch")) } else { none }

    _ = at_each_operation(
      () => run_command("run --wait 50ms --mark-after 0s triangle true"),
      caller => sim.kill(caller),
    )

    _ = stranger.take()
    expect run_command("run --wait 0s triangle true") == CommandResult {}
    expect grants().last() == "cedar elm birch" and marked_routers().is_empty()
  })
}

test "a disk that fails at any call grants nothing that's taken, and leaves no draft" {
  with_lab(() => while_stranger_holds("birch", () => {
    code = with_each_call_failing("run --wait 50ms --mark-after 0s triangle true").exit_code
    expect code is 65 | 74 | 75 and grants().is_empty()
    names = lock_folder_names()
    expect not names.any(name => name.starts_with(".draft"))
    expect routers_that_are("taken") == ["birch"] and marked_routers().is_empty()
  }))
}
