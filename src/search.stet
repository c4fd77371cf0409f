// Finds an arrangement for a request among some of the lab's routers.
import ./arrangement { Arrangement, can_play, satisfies }
import ./lab { Lab }
import ./matching { Choices }
import ./request { Request, Role }
import ./solver { Puzzle, Tie }
import ./wiring { Bundle, Wiring }

// It's `undecided` if the search ran out of steps.
pub type Answer = found(Arrangement) | impossible | undecided

fn candidates(lab: Lab, role: Role, usable: [Size]) -> Choices {
  Frozen.of(Set.of(usable.filter(router => can_play(lab.routers[router], role))))
}

fn bundle_between(request: Request, role: Size, other: Size) -> Bundle {
  request.links
    .filter(link => (link.from, link.to) == (role, other) or (link.to, link.from) == (role, other))
    .map(link => link.needs)
}

fn ties_of(lab: Lab, wiring: Wiring, request: Request) -> List<List<Tie>> {
  // Most pairs of roles ask for the same cables, and can share their partners.
  var known = Map<Bundle, Frozen<List<List<Size>>>>(), ties = List<List<Tie>>()
  for role in 0..request.roles.size {
    var own = List<Tie>()
    for other in 0..request.roles.size {
      bundle = bundle_between(request, role, other)
      if bundle.is_empty() { continue }
      partners = known.get_or_insert_by(bundle, () => Frozen.of(wiring.partners(lab, bundle)))
      own.push(Tie { other, partners })
    }

    ties.push(own)
  }

  ties
}

fn with_cables(lab: Lab, wiring: Wiring, request: Request, routers: [Size]) -> Arrangement {
  choices = request.links.map(link => {
    wiring.suitable(lab, routers[link.from], routers[link.to], link.needs)
  })

  cables = matching.one_each(choices) else panic("partners have the cables that their roles need")
  Arrangement { routers, cables }
}

// Looks among the `usable` routers for about `effort` steps, and prefers the lowest total of
// `prices`.
pub fn find(lab: Lab, request: Request, usable: [Size], prices: [Int], effort: Int) -> Answer {
  claim if result is :found(arrangement) { satisfies(lab, request, arrangement) }

  wiring = Wiring.of(lab)
  puzzle = Puzzle {
    choices: request.roles.map(role => candidates(lab, role, usable)),
    ties: ties_of(lab, wiring, request),
    prices,
  }

  match puzzle.solve(effort) {
    :found(routers) => {
      arrangement = with_cables(lab, wiring, request, routers)
      if not arrangement.is_valid(lab, request) { panic("the search's answer fits the request") }
      :found(arrangement)
    }
    :impossible => :impossible
    :undecided => :undecided
  }
}

pub fn find_in_whole_lab(lab: Lab, request: Request, effort: Int) -> Answer {
  find(lab, request, List.filled_by(lab.routers.size, router => Size(router)), lab.prices(), effort)
}
