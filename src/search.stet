// Finds an arrangement for a request among some of the lab's routers and cables.
import ./arrangement { Arrangement, avoids, can_play, fills_role, has_none_of, satisfies }
import ./budgets { Budget }
import ./lab { Lab }
import ./matching { Choices }
import ./request { Request, Role }
import ./solver { Puzzle, Solver }
import ./ties { ties_of }
import ./wiring { Wiring }

// It's `undecided` if the search ran out of steps.
pub type Answer = found(Arrangement) | impossible | undecided

fn candidates(lab: Lab, role: Role, usable: [Size]) -> Choices {
  claim every router in usable {
    if fills_role(lab, router, role) { result.has(router) }
  }

  Frozen.of(Set.of(usable.filter(router => can_play(lab.routers[router], role))))
}

fn with_cables(lab: Lab, wiring: Wiring, request: Request, routers: [Size]) -> Arrangement? {
  choices = request.links.map(link => {
    wiring.suitable(lab, routers[link.from], routers[link.to], link.needs)
  })

  Arrangement { routers, cables: try matching.one_each(choices) }
}

// Returns an arrangement with these routers in its roles, if there is one without the cables that
// are `left_out`. That needs no search.
pub fn rewired(lab: Lab, request: Request, routers: [Size], left_out: Set<Size>) -> Arrangement? {
  claim if result is some(arrangement) {
    satisfies(lab, request, arrangement) and arrangement.routers == routers
  }

  if routers.size != request.roles.size { return none }
  arrangement = try with_cables(lab, Wiring.of(lab, left_out), request, routers)
  if arrangement.is_valid(lab, request) { arrangement } else { none }
}

// Returns an arrangement with the named router in each role, if there is one.
pub fn with_routers(lab: Lab, request: Request, names: [Text]) -> Arrangement? {
  claim if result is some(arrangement) { satisfies(lab, request, arrangement) }

  routers: List<Size> =
    names.filter_map(name => lab.routers.find_where(router => router.name == name))
  rewired(lab, request, routers, Set())
}

pub spec fn has_no_match(lab: Lab, request: Request, usable: [Size], left_out: Set<Size>) -> Bool {
  every arrangement: Arrangement {
    not (satisfies(lab, request, arrangement)
      and has_none_of(arrangement.cables, left_out)
      and every router in arrangement.routers { usable.has(router) })
  }
}

// Looks among the `usable` routers, and the cables that aren't `left_out`. It prefers the lowest
// total of `prices`. If the solver has left the same search undecided, it goes on from there.
pub fn find(
  lab: Lab,
  request: Request,
  usable: [Size],
  left_out: Set<Size>,
  prices: [Int],
  budget: Budget,
  edit solver: Solver,
) -> Answer {
  claim if result is :found(arrangement) { satisfies(lab, request, arrangement) }
  claim if result is :found(arrangement) {
    every router in arrangement.routers { usable.has(router) }
  }

  claim if result is :found(arrangement) { has_none_of(arrangement.cables, left_out) }
  claim if result is :impossible { has_no_match(lab, request, usable, left_out) }

  wiring = Wiring.of(lab, left_out)
  puzzle = Puzzle {
    choices: request.roles.map(role => candidates(lab, role, usable)),
    ties: ties_of(lab, wiring, request),
    prices,
  }

  match solver.solve(puzzle, budget) {
    :found(routers) => {
      arrangement = with_cables(lab, wiring, request, routers)
        else panic("partners have the cables that their roles need")
      if not arrangement.is_valid(lab, request) { panic("the search's answer fits the request") }
      if not routers.all(router => usable.has(router)) { panic("the search keeps to `usable`") }
      if not avoids(arrangement.cables, left_out) {
        panic("the wiring has no cable that's left out")
      }

      :found(arrangement)
    }
    :impossible => :impossible
    :undecided => :undecided
  }
}

pub fn find_in_whole_lab(
  lab: Lab,
  request: Request,
  budget: Budget,
  edit solver: Solver,
) -> Answer {
  claim if result is :found(arrangement) { satisfies(lab, request, arrangement) }

  claim last find(searched) returned _ and searched == lab

  // A request is never called impossible if the lab could satisfy it.
  claim if result is :impossible {
    every arrangement: Arrangement { not satisfies(lab, request, arrangement) }
  }

  routers = lab.positions()
  prove every arrangement: Arrangement {
    if satisfies(lab, request, arrangement) {
      every role, router in arrangement.routers {
        fills_role(lab, router, request.roles[role])
          and routers[router] == router
          and routers.has(router)
      }
    }
  }

  find(lab, request, routers, Set(), lab.prices(), budget, edit solver)
}
