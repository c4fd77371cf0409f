// Turns a request's links into the solver's ties, without ruling out any arrangement that the
// wiring has the cables for.
import ./arrangement { Arrangement, has_no_repeats, has_none_of, satisfies }
import ./lab { Lab }
import ./request { Link, Request }
import ./solver { Tie, keeps_tie }
import ./wiring { Bundle, Wiring, has_every_pair, wires }

// The partners for each bundle so far. Most pairs of roles ask for the same one.
type KnownPartners = Map<Bundle, Frozen<List<List<Size>>>>

spec fn is_sound(known: KnownPartners, lab: Lab, left_out: Set<Size>) -> Bool {
  every bundle, partners in known { has_every_pair(lab, left_out, bundle, partners) }
}

// No arrangement for the request is ruled out by this tie of `role`, unless it needs a cable that's
// `left_out`.
pub spec fn loses_nothing(
  lab: Lab,
  left_out: Set<Size>,
  request: Request,
  role: Int,
  tie: Tie,
) -> Bool {
  every arrangement: Arrangement {
    if satisfies(lab, request, arrangement) and has_none_of(arrangement.cables, left_out) {
      0 <= role < arrangement.routers.size
        and keeps_tie(tie, arrangement.routers[role], arrangement.routers)
    }
  }
}

fn joins(link: Link, role: Size, other: Size) -> Bool {
  (link.from == role and link.to == other) or (link.from == other and link.to == role)
}

// Returns the positions of the links between two roles.
fn links_between(request: Request, role: Size, other: Size) -> List<Size> {
  claim has_no_repeats(result)
  claim every at in result {
    at < request.links.size and joins(request.links[at], role, other)
  }

  var positions = List<Size>()
  for at, link in request.links {
    if joins(link, role, other) { positions.push(at) }
  }

  positions
}

// An arrangement's own cables show that the routers in two linked roles are partners.
proof fn keeps_ties(
  lab: Lab,
  left_out: Set<Size>,
  request: Request,
  arrangement: Arrangement,
  role: Size,
  tie: Tie,
  links: [Size],
  bundle: Bundle,
) {
  require satisfies(lab, request, arrangement), has_every_pair(lab, left_out, bundle, tie.partners)
  require has_none_of(arrangement.cables, left_out)
  require 0 < links.size == bundle.size, has_no_repeats(links)
  require every i, at in links {
    at < request.links.size
      and joins(request.links[at], role, tie.other)
      and bundle[i] == request.links[at].needs
  }

  claim role < arrangement.routers.size
    and keeps_tie(tie, arrangement.routers[role], arrangement.routers)

  cables = links.map(at => arrangement.cables[at])
  prove wires(
    lab,
    left_out,
    cables,
    arrangement.routers[role],
    arrangement.routers[tie.other],
    bundle,
  )
}

fn tie_between(
  lab: Lab,
  wiring: Wiring,
  request: Request,
  role: Size,
  other: Size,
  edit known: KnownPartners,
) -> Tie? {
  proved require wiring.covers(lab, lab.cables.size), is_sound(known, lab, wiring.left_out)
  claim is_sound(known, lab, wiring.left_out)
  claim if result is some(tie) { loses_nothing(lab, wiring.left_out, request, role, tie) }

  links = links_between(request, role, other)
  if links.is_empty() { return none }
  bundle = links.map(at => request.links[at].needs)
  if not known.has(bundle) { known[bundle] = Frozen.of(wiring.partners(lab, bundle)) }
  tie = Tie { other, partners: known.get(bundle) else panic("it has just been added") }
  prove every arrangement: Arrangement {
    if satisfies(lab, request, arrangement) and has_none_of(arrangement.cables, wiring.left_out) {
      role < arrangement.routers.size
        and keeps_tie(tie, arrangement.routers[role], arrangement.routers)
    }
  } by {
    keeps_ties(lab, wiring.left_out, request, arrangement, role, tie, links, bundle)
  }

  tie
}

// Returns the ties of each role.
pub fn ties_of(lab: Lab, wiring: Wiring, request: Request) -> List<List<Tie>> {
  proved require wiring.covers(lab, lab.cables.size)
  claim result.size == request.roles.size
  claim every role, own in result {
    every tie in own { loses_nothing(lab, wiring.left_out, request, role, tie) }
  }

  var known = KnownPartners(), ties = List<List<Tie>>()
  for role in 0..request.roles.size {
    invariant is_sound(known, lab, wiring.left_out) and ties.size == role

    // The ties so far rule out no arrangement.
    invariant every done, own in ties {
      every tie in own { loses_nothing(lab, wiring.left_out, request, done, tie) }
    }

    var own = List<Tie>()
    for other in 0..request.roles.size {
      if tie_between(lab, wiring, request, role, other, edit known) is some(tie) { own.push(tie) }
    }

    ties.push(own)
  }

  ties
}
