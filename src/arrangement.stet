// What it means for equipment to satisfy a request. Whatever the search proposes is checked here.
import ./lab { Cable, Lab, Plug, Router }
import ./request { Link, Request, Role }

// A router for each of a request's roles and a cable for each of its links, as positions in the
// lab.
pub data Arrangement { routers: List<Size>, cables: List<Size> }

pub fn Arrangement.router_names(self, lab: Lab) -> List<Text> {
  @routers.map(router => lab.routers[router].name)
}

// Its routers, and then both ports of each of its cables.
pub fn Arrangement.pieces(self, lab: Lab) -> List<Text> {
  plugs = @cables.flat_map(cable => [lab.cables[cable].from, lab.cables[cable].to])
  @router_names(lab) + plugs.map(plug => lab.port_name(plug))
}

pub fn avoids(pieces: [Size], others: Set<Size>) -> Bool {
  claim result == has_none_of(pieces, others)

  pieces.all(piece => not others.has(piece))
}

pub spec fn has_none_of(pieces: [Size], others: Set<Size>) -> Bool {
  every piece in pieces { not others.has(piece) }
}

pub spec fn has_no_repeats(pieces: [Size]) -> Bool {
  every j in 0..pieces.size {
    every i in 0..j { pieces[i] != pieces[j] }
  }
}

pub spec fn fills_role(lab: Lab, router: Size, role: Role) -> Bool {
  router < lab.routers.size
    and (if role.router is some(name) { lab.routers[router].name == name })
    and every need in role.needs {
      lab.routers[router].model == need or lab.routers[router].features.has(need)
    }
}

spec fn fills_link(lab: Lab, routers: [Size], cable: Size, link: Link) -> Bool {
  if cable >= lab.cables.size or link.from >= routers.size or link.to >= routers.size {
    return false
  }

  ends = (lab.cables[cable].from.router, lab.cables[cable].to.router)
  (ends == (routers[link.from], routers[link.to]) or ends == (routers[link.to], routers[link.from]))
    and every need in link.needs { lab.cables[cable].features.has(need) }
}

// The arrangement has all the requested routers, features and cables, and nothing plays two parts.
pub spec fn satisfies(lab: Lab, request: Request, arrangement: Arrangement) -> Bool {
  arrangement.routers.size == request.roles.size
    and arrangement.cables.size == request.links.size
    and has_no_repeats(arrangement.routers)
    and has_no_repeats(arrangement.cables)
    and (every i, role in request.roles { fills_role(lab, arrangement.routers[i], role) })
    and (every i, link in request.links {
      fills_link(lab, arrangement.routers, arrangement.cables[i], link)
    })
}

// The cable runs from one router's port to the other's, whichever way round the lab lists it.
pub spec fn runs_between(cable: Cable, from: Size, from_port: Str, to: Size, to_port: Str) -> Bool {
  (is_at(cable.from, from, from_port) and is_at(cable.to, to, to_port))
    or (is_at(cable.to, from, from_port) and is_at(cable.from, to, to_port))
}

spec fn is_at(plug: Plug, router: Size, port: Str) -> Bool {
  plug.router == router and plug.port == port
}

pub fn has_feature(router: Router, need: Text) -> Bool {
  need == router.model or router.features.has(need)
}

pub fn can_play(router: Router, role: Role) -> Bool {
  (role.router is none or role.router == router.name)
    and role.needs.all(need => has_feature(router, need))
}

pub fn can_carry(cable: Cable, needs: [Text]) -> Bool {
  needs.all(need => cable.features.has(need))
}

fn are_all_different(pieces: [Size]) -> Bool {
  claim result == has_no_repeats(pieces)

  for at, piece in pieces {
    if pieces[..at].has(piece) { return false }
  }

  true
}

fn is_role_filled(lab: Lab, position: Size, role: Role) -> Bool {
  claim result == fills_role(lab, position, role)

  lab.routers.get(position) is some(router) and can_play(router, role)
}

fn is_link_filled(lab: Lab, routers: [Size], position: Size, link: Link) -> Bool {
  claim result == fills_link(lab, routers, position, link)

  cable = lab.cables.get(position) else return false
  from = routers.get(link.from) else return false
  to = routers.get(link.to) else return false
  runs_forward = cable.from.router == from and cable.to.router == to
  runs_backward = cable.from.router == to and cable.to.router == from
  (runs_forward or runs_backward) and can_carry(cable, link.needs)
}

pub fn Arrangement.is_valid(self, lab: Lab, request: Request) -> Bool {
  claim result == satisfies(lab, request, self)

  if @routers.size != request.roles.size or @cables.size != request.links.size { return false }
  for i, role in request.roles {
    if not is_role_filled(lab, @routers[i], role) { return false }
  }

  for i, link in request.links {
    if not is_link_filled(lab, @routers, @cables[i], link) { return false }
  }

  are_all_different(@routers) and are_all_different(@cables)
}
