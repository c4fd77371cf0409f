// A backtracking search that casts a router in each role. It sees only numbers, so features and
// cables have to be turned into a Puzzle first.
import ./matching { Choices, is_matching }

// A role is cabled to the role `other`. If router r plays it, one of `partners[r]` has to play
// that.
pub data Tie { other: Size, partners: Frozen<List<List<Size>>> }

// `choices` and `ties` have an item for each role.
pub data Puzzle { choices: List<Choices>, ties: List<List<Tie>> }

// It's `undecided` if the search ran out of steps.
pub type Outcome = found(List<Size>) | impossible | undecided

spec fn keeps_tie(tie: Tie, router: Size, cast: [Size]) -> Bool {
  router < tie.partners.size and tie.other < cast.size and tie.partners[router].has(cast[tie.other])
}

spec fn solves(choices: [Choices], ties: [List<Tie>], cast: [Size]) -> Bool {
  is_matching(choices, cast) and ties.size == cast.size and every role in 0..cast.size {
    every tie in ties[role] { keeps_tie(tie, cast[role], cast) }
  }
}

fn only_those_in(routers: [Size], choices: Choices) -> Choices {
  claim every router in routers {
    if choices.has(router) { result.has(router) }
  }

  Frozen.of(Set.of(routers.filter(router => choices.has(router))))
}

// Returns the choices that are left once `router` plays `role`.
fn narrowed(choices: [Choices], ties: [List<Tie>], role: Size, router: Size) -> List<Choices> {
  claim every cast: List<Size> {
    if solves(choices, ties, cast) and role < cast.size and cast[role] == router {
      solves(result, ties, cast)
    }
  }

  var left = copy choices
  left[role] = Frozen.of(Set.of([router]))
  for tie in ties[role] {
    invariant every cast: List<Size> {
      if solves(choices, ties, cast) and role < cast.size and cast[role] == router {
        is_matching(left, cast)
      }
    }

    left[tie.other] = only_those_in(tie.partners[router], left[tie.other])
  }

  left
}

// Returns the role that's likeliest to fail: the one with the fewest choices for each tie that it
// has to an open role. Roles with no such tie are left to the matching, which needs no search.
fn next_role(choices: [Choices], ties: [List<Tie>], is_open: [Bool]) -> Size? {
  var best: Size? = none, best_score = F64.infinity()
  for role, open in is_open {
    if not open { continue }
    open_ties = ties[role].count(tie => is_open[tie.other])
    if open_ties == 0 { continue }
    score = F64(choices[role].size) / F64(open_ties)
    if score < best_score { (best, best_score) = (role, score) }
  }

  best
}

fn descend(choices: [Choices], ties: [List<Tie>], is_open: [Bool], edit steps: Int) -> Outcome {
  claim if result is :impossible {
    every cast: List<Size> { not solves(choices, ties, cast) }
  }

  if steps <= 0 { return :undecided }
  steps -= 1

  picks = matching.one_each(choices) else return :impossible
  role = next_role(choices, ties, is_open) else return :found(picks)
  var still_open = copy is_open
  still_open[role] = false
  routers = choices[role].keys()
  for at, router in routers {
    invariant every cast: List<Size> {
      if solves(choices, ties, cast) { not routers[..at].has(cast[role]) }
    }

    outcome = descend(narrowed(choices, ties, role, router), ties, still_open, edit steps)
    if outcome is not :impossible { return outcome }
  }

  :impossible
}

// Looks for a cast, and takes one of `steps` for each router that it tries in a role. Each tie has
// to be listed under both of its roles.
pub fn Puzzle.solve(self, edit steps: Int) -> Outcome {
  // It never calls a puzzle impossible that has a solution.
  claim if result is :impossible {
    every cast: List<Size> { not solves(@choices, @ties, cast) }
  }

  descend(@choices, @ties, List.filled(@choices.size, true), edit steps)
}
