// Naming a role's router with --use.
import io
import server/scenarios { CommandResult, HostProcess, run_command, start_command, wait, write_file }
import ../main { with_lab }
import ./example { Job, example_lab, example_routers, needs_elm, recabled, with_spare }
import ./steps {
  failed, first_arguments, grants, marked_routers, mend, needs_withdrawn, queue, register_sleep,
  restore, routers_that_are, spoil, stranger_takes, variables, while_stranger_holds, withdraw,
}

with scenarios

test "check puts a named router in its role, however rare it is" {
  with_lab(() => {
    expect run_command("check --use a=oak triangle").stdout.lines() == [
      "router a oak",
      "router b ash",
      "router c birch",
      "cable a b oak:et0 ash:et0",
      "cable b c ash:xe1 birch:xe1",
      "cable c a birch:xe0 oak:xe0",
    ]
  })
}

test "run can be told every role's router, in any order" {
  with_lab(() => {
    expect run_command("run --use c=birch --use a=ash --use b=oak triangle true")
      == CommandResult {}
    expect variables() == [
      "TESTBED_ROUTERS=ash oak birch",
      "TESTBED_ROUTER_a=ash",
      "TESTBED_ROUTER_b=oak",
      "TESTBED_ROUTER_c=birch",
      "TESTBED_PORTS_1=et0 et0",
      "TESTBED_PORTS_2=xe0 xe0",
      "TESTBED_PORTS_3=xe1 xe1",
    ]
  })
}

const bgp_pair = "router a bgp\nrouter b bgp\ncable a b"

test "the other roles get the cheapest match around a named router, which may be named twice" {
  with_lab(() => {
    write_file("pair", bgp_pair)
    expect run_command("run --use b=ash --use b=ash pair true") == CommandResult {}
    expect grants() == ["birch ash"] and variables().last() == "TESTBED_PORTS_1=xe1 xe1"
  })
}

test "a router's name is exact, and isn't a model or a feature" {
  with_lab(() => {
    write_file(
      "lab",
      "router r1 mx204 edge\nrouter r2 mx204 edge\nrouter edge ptx1000\nrouter edge2 mx204",
    )
    write_file("any", "router a")
    expect run_command("check --use a=edge any") == CommandResult { stdout: "router a edge\n" }
    for name in ["Edge", "mx204", "walnut", "edg", "r1=r2"] {
      expect run_command("check --use a={name} any")
        == failed(69, "impossible in this lab: no router is named {name}")
    }

    write_file("r1", "router a r1")
    expect run_command("check r1") == failed(69, "impossible in this lab: no router has r1")
    expect run_command("check --use a=r1 r1") == failed(69, "impossible in this lab: r1 lacks r1")
  })
}

// Returns the exit code and the message, which have to be the same for `run` and `check`.
fn failure_of(options: Str) -> Text {
  var outcome = CommandResult {}
  with_lab(() => {
    write_file("secure", "router a bgp\nrouter b macsec\ncable a b")
    outcome = run_command("run secure true {options}")
    checked = run_command("check secure {options}")
    expect checked.exit_code == outcome.exit_code and checked.stdout.is_empty()
    expect checked.stderr.lines().first() == outcome.stderr.lines().first()
    expect grants().is_empty()
  })

  "{outcome.exit_code} {outcome.stderr.cut('\n').0.trim_prefix("testbed: ")}"
}

test failure_of {
  "--use a=elm"                         => "69 impossible in this lab: too few suitable routers are cabled that way around elm"
  "--use a=oak"                         => "69 impossible in this lab: too few suitable routers are cabled that way around oak"
  "--use b=ash"                         => "69 impossible in this lab: ash lacks macsec"
  "--use a=oak --use b=oak"             => "69 impossible in this lab: oak can't play two roles"
  "--use a=fir --use b=yew"             => "69 impossible in this lab: no router is named fir or yew"
  "--use b=fir --effort 1"              => "69 impossible in this lab: no router is named fir"
  "--use spine=oak"                     => "65 secure: there's no role named spine"
  "--use a=fir --use A=oak"             => "65 secure: there's no role named A"
  "--use oak"                           => "2 --use takes NAME=VALUE (see --help)"
  "--use a="                            => "2 --use takes ROLE=ROUTER (see --help)"
  "--use =oak"                          => "2 --use takes NAME=VALUE (see --help)"
  "--use a=oak --use b=oak --use a=ash" => "2 --use: gives one role two different routers (see --help)"
  "--use spine=oak --use spine=ash"     => "2 --use: gives one role two different routers (see --help)"
}

test "a script waits for its named router, though other matches are free" {
  with_lab(() => {
    write_file("pair", bgp_pair)
    while_stranger_holds("birch", () => {
      expect run_command("run --wait 0s --use a=ash pair true") == CommandResult {}
      expect run_command("run --wait 0s --use a=birch pair true")
        == failed(75, "gave up: every match is in use or marked")
      _ = start_command("run --use a=birch --use b=elm pair true")
      wait(5s)
      expect grants() == ["ash oak"] and routers_that_are("taken") == ["birch"]
    })

    wait(400ms)
    expect grants() == ["ash oak", "birch elm"]
  })
}

test "a waiter follows its named router through an edit that moves it" {
  with_lab(() => {
    write_file("mx", Job.mx204.request)
    while_stranger_holds("elm", () => {
      _ = queue("--use a=elm mx", "named")
      write_file("lab", with_spare())
      wait(3s)
      expect marked_routers() == ["elm"] and grants().is_empty()
    })

    wait(400ms)
    expect grants() == ["elm"]
  })
}

table Edit  | from: Str            | to: Str              | reason: Str {
  renamed   | "elm"                | "fir"                | "no router is named elm"
  recabled  | "elm:et1"            | "ash:et1"            | "too few suitable routers are cabled that way around elm"
  remodeled | "router elm   mx204" | "router elm   mx480" | "elm lacks mx204"
}

test "a waiter is refused once an edit leaves no match with its named router" {
  (change, is_withdrawn) = (each(Edit.all), each(false, true))
  with_lab(() => while_stranger_holds("elm", () => {
    write_file("pair", "router a mx204\nrouter b\ncable a b fast")
    if is_withdrawn { withdraw("elm") }
    waiter = queue("--use a=elm pair", "named")
    write_file("lab", example_lab.utf8_lossy().replace(change.from, change.to))
    expect waiter.wait_for_exit(2s) == 69 and grants().is_empty() and marked_routers().is_empty()
    expect waiter.stderr().ends_with("testbed: impossible in this lab: {change.reason}\n")
  }))
}

test "naming a router doesn't get round its withdrawal or its bad lock file" {
  with_lab(() => {
    write_file("mx", Job.mx204.request)
    spoil("ash", :folder)
    outcome = run_command("run --use a=ash mx true")
    expect outcome.exit_code == 74
      and outcome.stderr.ends_with("testbed: every match needs an unusable router\n")

    mend("ash")
    withdraw("elm")
    expect run_command("check --use a=elm mx") == CommandResult { stdout: "router a elm\n" }
    expect run_command("run --wait 0s --use a=elm mx true")
      == failed(75, "gave up: {needs_withdrawn}")
    expect grants().is_empty()
  })
}

test "scripts that name a router get it in the order of their marks, and a newcomer doesn't" {
  is_withdrawn = each(false, true)
  with_lab(() => {
    write_file("mx", Job.mx204.request)
    write_file("needs-elm", needs_elm)
    if is_withdrawn { withdraw("ash elm") }
    while_stranger_holds("elm", () => {
      _ = queue("--use a=elm mx", "0")
      _ = queue("needs-elm", "1")
      _ = queue("--use a=elm mx", "2")
    })

    if is_withdrawn { restore("ash elm") }
    expect run_command("run --wait 0s --use a=elm mx test newcomer").exit_code == 75
    wait(10s)
    expect first_arguments() == ["0", "1", "2"] and grants() == ["elm", "cedar elm", "elm"]
  })
}

// What may happen to a router while scripts wait.
type Event = take_or_leave | withdraw | restore | reorder_lab

type Events = List<(Event, u8)> where it.size <= 6

test "whatever happens meanwhile, each script runs on the router that it named" (
  named: [u8; 3],
  events: Events,
) {
  routers = named.map(choice => example_routers[choice % 5])
  with_lab(() => {
    write_file("pair", bgp_pair)
    register_sleep("test", 2s)
    var scripts = List<HostProcess>()
    for turn, router in routers {
      scripts.push(start_command("run --mark-after {turn}s --use b={router} pair test {turn}"))
    }

    var strangers = Map<Text, io.Lock>(), out = Set<Text>()
    for at, (event, choice) in events {
      router = example_routers[choice % 5]
      match event {
        :take_or_leave => if strangers.swap_remove(router) is none {
          strangers[router] = stranger_takes(router)
        }
        :withdraw => {
          withdraw(router)
          out.add(router)
        }
        :restore => if out.swap_remove(router) { restore(router) }
        :reorder_lab =>
          write_file("lab", if at % 2 == 0 { with_spare() } else { example_lab.utf8_lossy() })
      }

      wait(600ms)
    }

    strangers.clear()
    for router in out { restore(router) }
    for script in scripts { expect script.wait_for_exit(20s) == 0 }
    for at, given in grants() {
      expect given.words().last()
        == routers[first_arguments()[at].to_int() else panic("it's a turn")]
    }
  })
}
