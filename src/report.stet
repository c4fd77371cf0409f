// The words that testbed uses for arrangements and refusals.
import io
import system
import ./arrangement { Arrangement, can_carry, can_play, has_feature, runs_between, satisfies }
import ./failure { Failure }
import ./lab { Lab }
import ./request { Request }
import ./search

// Returns the ports that a link's cable is plugged into, in the order that the link names its
// roles.
pub fn ports(lab: Lab, request: Request, arrangement: Arrangement, link: Size) -> (Text, Text) {
  claim if satisfies(lab, request, arrangement) {
    runs_between(
      lab.cables[arrangement.cables[link]],
      arrangement.routers[request.links[link].from],
      result.0,
      arrangement.routers[request.links[link].to],
      result.1,
    )
  }

  cable = lab.cables[arrangement.cables[link]]
  if cable.from.router == arrangement.routers[request.links[link].from] {
    (cable.from.port, cable.to.port)
  } else {
    (cable.to.port, cable.from.port)
  }
}

// Returns a line for each role and each link.
pub fn describe(lab: Lab, request: Request, arrangement: Arrangement) -> List<Text> {
  names = arrangement.router_names(lab)
  var lines = List<Text>()
  for at, role in request.roles { lines.push("router {role.name} {names[at]}") }
  for at, link in request.links {
    (from_port, to_port) = ports(lab, request, arrangement, at)
    roles = "{request.roles[link.from].name} {request.roles[link.to].name}"
    lines.push("cable {roles} {names[link.from]}:{from_port} {names[link.to]}:{to_port}")
  }

  lines
}

// Says what's wrong with the routers that the request names, if they alone are at fault.
fn obstacle_in_names(lab: Lab, request: Request) -> Text? {
  names = request.roles.filter_map(role => role.router)
  missing = Set.of(names.filter(name => not lab.routers.any(router => router.name == name)))
  if not missing.is_empty() { return "no router is named {missing.keys().join(" or ")}" }

  for role in request.roles {
    name = role.router else continue
    if names.count(other => other == name) > 1 { return "{name} can't play two roles" }
    router = lab.routers.first_where(known => known.name == name) else panic("none is missing")
    lacking = role.needs.filter(need => not has_feature(router, need))
    if not lacking.is_empty() { return "{name} lacks {lacking.join(" and ")}" }
  }

  none
}

// Names a line of the request if that alone is at fault, as it is after a typo.
fn obstacle(lab: Lab, request: Request) -> Text {
  if obstacle_in_names(lab, request) is some(reason) { return reason }
  for role in request.roles {
    if not role.needs.is_empty() and not lab.routers.any(router => can_play(router, role)) {
      return "no router has {role.needs.join(" and ")}"
    }
  }

  for link in request.links {
    if not link.needs.is_empty() and not lab.cables.any(cable => can_carry(cable, link.needs)) {
      return "no cable has {link.needs.join(" and ")}"
    }
  }

  names = request.roles.filter_map(role => role.router)
  around = if names.is_empty() { "" } else { " around {names.join(" and ")}" }
  "too few suitable routers are cabled that way{around}"
}

// The failure for a request that the search has proved impossible.
pub fn refusal(lab: Lab, request: Request) -> Failure {
  proved require every arrangement: Arrangement { not satisfies(lab, request, arrangement) }

  Failure { kind: :impossible, message: "impossible in this lab: {obstacle(lab, request)}" }
}

pub fn name_unusable(router: Str, error: io.Error) {
  Log.line("testbed: {system.unquoted_line("{router} is unusable: {error.unquoted()}")}")
}

// The failure for a request that the lab could satisfy, but not with just the `usable` routers.
pub fn needs_unusable(lab: Lab, request: Request, usable: [Size]) -> Failure {
  proved require any arrangement: Arrangement { satisfies(lab, request, arrangement) }
  proved require search.has_no_match(lab, request, usable, Set())

  Failure { kind: :lock_folder, message: "every match needs an unusable router" }
}
