// A backtracking search that casts a router in each role. It sees only numbers, so features and
// cables have to be turned into a Puzzle first.
import ./matching { Choices, is_matching }

// A role is cabled to the role `other`. If router r plays it, one of `partners[r]` has to play
// that.
pub data Tie { other: Size, partners: Frozen<List<List<Size>>> }

// `choices` and `ties` have an item for each role, and `prices` has one for each router.
pub data Puzzle { choices: List<Choices>, ties: List<List<Tie>>, prices: List<Int> }

// How long to look for a cheaper cast once there's a cast. The longer that takes, the likelier it
// is that someone else takes the routers first.
const bargaining_steps = 100_000

// It's `undecided` if the search ran out of steps.
pub type Outcome = found(List<Size>) | impossible | undecided

pub spec fn keeps_tie(tie: Tie, router: Size, cast: [Size]) -> Bool {
  router < tie.partners.size and tie.other < cast.size and tie.partners[router].has(cast[tie.other])
}

pub spec fn solves(choices: [Choices], ties: [List<Tie>], cast: [Size]) -> Bool {
  is_matching(choices, cast) and ties.size == cast.size and every role in 0..cast.size {
    every tie in ties[role] { keeps_tie(tie, cast[role], cast) }
  }
}

fn Puzzle.by_price(self, routers: [Size]) -> Choices {
  claim every router in routers { result.has(router) }

  Frozen.of(Set.of(routers.sorted_by(router => @prices[router])))
}

fn Puzzle.price_of(self, cast: [Size]) -> Int { cast.sum(router => @prices[router]) }

// Returns the choices that are left once `router` plays `role`.
fn Puzzle.narrowed(self, choices: [Choices], role: Size, router: Size) -> List<Choices> {
  claim every cast: List<Size> {
    if solves(choices, @ties, cast) and role < cast.size and cast[role] == router {
      solves(result, @ties, cast)
    }
  }

  var left = copy choices
  left[role] = Frozen.of(Set.of([router]))
  for tie in @ties[role] {
    invariant every cast: List<Size> {
      if solves(choices, @ties, cast) and role < cast.size and cast[role] == router {
        is_matching(left, cast)
      }
    }

    left[tie.other] = @by_price(tie.partners[router].filter(other => left[tie.other].has(other)))
  }

  left
}

// Returns the choices to start from. Leaving out the routers that lack a partner makes the search
// begin at a scarce cable, where it would otherwise come to it last.
fn Puzzle.first_choices(self) -> List<Choices> {
  claim every cast: List<Size> {
    if solves(@choices, @ties, cast) { solves(result, @ties, cast) }
  }

  var first = List<Choices>()
  for role, own in @choices {
    invariant first.size == role and every cast: List<Size> {
      if solves(@choices, @ties, cast) {
        every done in 0..role { first[done].has(cast[done]) }
      }
    }

    first.push(@by_price(own.keys().filter(router => @has_partners(role, router))))
  }

  first
}

fn Puzzle.has_partners(self, role: Size, router: Size) -> Bool {
  @ties[role].all(tie => tie.partners[router].any(other => @choices[tie.other].has(other)))
}

// Returns the role that's likeliest to fail: the one with the fewest choices for each tie that it
// has to an open role. Roles with no such tie are left to the matching, which needs no search.
fn Puzzle.next_role(self, choices: [Choices], is_open: [Bool]) -> Size? {
  var best: Size? = none, best_score = F64.infinity()
  for role, open in is_open {
    if not open { continue }
    open_ties = @ties[role].count(tie => is_open[tie.other])
    if open_ties == 0 { continue }
    score = F64(choices[role].size) / F64(open_ties)
    if score < best_score { (best, best_score) = (role, score) }
  }

  best
}

// With a price `to_beat`, it's :impossible if no cast costs less.
fn Puzzle.descend(
  self,
  choices: [Choices],
  is_open: [Bool],
  to_beat: Int?,
  edit steps: Int,
) -> Outcome {
  claim if result is :impossible and to_beat is none {
    every cast: List<Size> { not solves(choices, @ties, cast) }
  }

  if steps <= 0 { return :undecided }
  steps -= choices.size

  if matching.one_each(choices) is none { return :impossible }
  if to_beat is some(price) and @price_of(matching.cheapest(choices, @prices)) >= price {
    return :impossible
  }

  role = @next_role(choices, is_open) else return :found(matching.cheapest(choices, @prices))
  var still_open = copy is_open
  still_open[role] = false
  routers = choices[role].keys()
  for at, router in routers {
    invariant every cast: List<Size> {
      if to_beat is none and solves(choices, @ties, cast) { not routers[..at].has(cast[role]) }
    }

    outcome = @descend(@narrowed(choices, role, router), still_open, to_beat, edit steps)
    if outcome is not :impossible { return outcome }
  }

  :impossible
}

// Looks for a cast for about `effort` steps, and then for cheaper ones. Trying a router takes a
// step for each of the puzzle's roles. Each tie has to be listed under both of its roles.
pub fn Puzzle.solve(self, effort: Int) -> Outcome {
  // It never calls a puzzle impossible that has a solution.
  claim if result is :impossible {
    every cast: List<Size> { not solves(@choices, @ties, cast) }
  }

  choices = @first_choices()
  all_open = List.filled(choices.size, true)
  var steps = effort
  outcome = @descend(choices, all_open, none, edit steps)
  :found(first) = outcome else return outcome

  var best = copy first
  steps = bargaining_steps
  while @descend(choices, all_open, @price_of(best), edit steps) is :found(cheaper) {
    best = cheaper
  }

  :found(best)
}
