// A backtracking search that casts a router in each role. It sees only numbers, so features and
// cables have to be turned into a Puzzle first.
part alike, twins

import ./budgets { Budget }
import ./matching { Choices, is_matching }

// A role is cabled to the role `other`. If router r plays it, one of `partners[r]` has to play
// that.
pub data Tie { other: Size, partners: Frozen<List<List<Size>>> }

// `choices` and `ties` have an item for each role, and `prices` has one for each router.
pub data Puzzle { choices: List<Choices>, ties: List<List<Tie>>, prices: List<Int> }

// It's `undecided` if the search ran out of steps.
pub type Outcome = found(List<Size>) | impossible | undecided

pub spec fn keeps_tie(tie: Tie, router: Size, cast: [Size]) -> Bool {
  router < tie.partners.size and tie.other < cast.size and tie.partners[router].has(cast[tie.other])
}

pub spec fn solves(choices: [Choices], ties: [List<Tie>], cast: [Size]) -> Bool {
  is_matching(choices, cast) and ties.size == cast.size and every role in 0..cast.size {
    every tie in ties[role] { keeps_tie(tie, cast[role], cast) }
  }
}

fn Puzzle.by_price(self, routers: [Size]) -> Choices {
  claim every router in routers { result.has(router) }

  Frozen.of(Set.of(routers.sorted_by(router => @prices[router])))
}

fn Puzzle.price_of(self, cast: [Size]) -> Int { cast.sum(router => @prices[router]) }

// Returns the choices that are left once `router` plays `role`.
fn Puzzle.narrowed(self, choices: [Choices], role: Size, router: Size) -> List<Choices> {
  claim every cast: List<Size> {
    if solves(choices, @ties, cast) and role < cast.size and cast[role] == router {
      solves(result, @ties, cast)
    }
  }

  var left = copy choices
  left[role] = Frozen.of(Set.of([router]))
  for tie in @ties[role] {
    invariant every cast: List<Size> {
      if solves(choices, @ties, cast) and role < cast.size and cast[role] == router {
        is_matching(left, cast)
      }
    }

    left[tie.other] = @by_price(tie.partners[router].filter(other => left[tie.other].has(other)))
  }

  left
}

// Returns the choices to start from. Leaving out the routers that lack a partner makes the search
// begin at a scarce cable, where it would otherwise come to it last.
fn Puzzle.first_choices(self) -> List<Choices> {
  claim every cast: List<Size> {
    if solves(@choices, @ties, cast) { solves(result, @ties, cast) }
  }

  var first = List<Choices>()
  for role, own in @choices {
    invariant first.size == role and every cast: List<Size> {
      if solves(@choices, @ties, cast) {
        every done in 0..role { first[done].has(cast[done]) }
      }
    }

    first.push(@by_price(own.keys().filter(router => @has_partners(role, router))))
  }

  first
}

fn Puzzle.has_partners(self, role: Size, router: Size) -> Bool {
  @ties[role].all(tie => tie.partners[router].any(other => @choices[tie.other].has(other)))
}

// Returns the role that's likeliest to fail: the one with the fewest choices for each tie that it
// has to an open role. Roles with no such tie are left to the matching, which needs no search.
fn Puzzle.next_role(self, choices: [Choices], is_open: [Bool]) -> Size? {
  var best: Size? = none, best_score = F64.infinity()
  for role, open in is_open {
    if not open { continue }
    open_ties = @ties[role].count(tie => is_open[tie.other])
    if open_ties == 0 { continue }
    score = F64(choices[role].size) / F64(open_ties)
    if score < best_score { (best, best_score) = (role, score) }
  }

  best
}

fn Puzzle.lowest_price(self, choices: [Choices]) -> Int {
  @price_of(matching.cheapest(choices, @prices))
}

spec fn is_unsolvable(choices: [Choices], ties: [List<Tie>]) -> Bool {
  every cast: List<Size> { not solves(choices, ties, cast) }
}

// A point where the search tries each of `routers` in a role. It has begun on the first `tried`.
data Branch {
  choices: List<Choices>,
  is_open: List<Bool>,
  role: Size,
  routers: List<Size>,
  tried: Size = 0,
}

// None of the routers that are still to be tried leads to a cast.
spec fn Branch.is_dead_end(self, ties: [List<Tie>]) -> Bool {
  every cast: List<Size> {
    if solves(@choices, ties, cast) {
      every at in @tried..@routers.size { @role >= cast.size or cast[@role] != @routers[at] }
    }
  }
}

type Finding = nothing | cast(List<Size>) | branch(Branch)

// With a price `to_beat`, it finds nothing if no cast costs less.
fn Puzzle.examine(self, take choices: List<Choices>, is_open: [Bool], to_beat: Int?) -> Finding {
  claim if result is :nothing and to_beat is none { is_unsolvable(old choices, @ties) }
  claim if result is :branch(branch) and branch.is_dead_end(@ties) {
    is_unsolvable(old choices, @ties)
  }

  if matching.one_each(choices) is none { return :nothing }
  if to_beat is some(price) and @lowest_price(choices) >= price { return :nothing }

  role = @next_role(choices, is_open) else return :cast(matching.cheapest(choices, @prices))
  var still_open = copy is_open
  still_open[role] = false
  routers = choices[role].keys()
  :branch(Branch { choices, is_open: still_open, role, routers })
}

// A search that can be stopped after any step, and taken up again.
type Search {
  puzzle: Puzzle,
  families: List<Size>,
  // What's still to be tried, deepest last.
  branches: List<Branch> = [],
  // The cheapest cast so far.
  best: List<Size>? = none,
  // Trying a router takes a step for each of the puzzle's roles.
  steps_taken: Int = 0,
  steps_allowed: Int = 0,
}
  claim are_families(@puzzle.ties, @families) and go_both_ways(@puzzle.ties)

  // However often it's stopped, it loses no part of the puzzle.
  claim if @best is none and are_dead_ends(@branches, @puzzle.ties) {
    is_unsolvable(@puzzle.choices, @puzzle.ties)
  }

spec fn are_dead_ends(branches: [Branch], ties: [List<Tie>]) -> Bool {
  every branch in branches { branch.is_dead_end(ties) }
}

fn Search.new(take puzzle: Puzzle) -> Search {
  claim identical(result.puzzle, old puzzle)

  if not puzzle.has_two_way_ties() { panic("a cable has no direction") }
  (families, steps_taken) = (puzzle.families(), puzzle.choices.size)
  match puzzle.examine(puzzle.first_choices(), List.filled(puzzle.choices.size, true), none) {
    :nothing => Search { puzzle, families, steps_taken }
    :cast(best) => Search { puzzle, families, steps_taken, best }
    :branch(branch) => Search { puzzle, families, steps_taken, branches: [branch] }
  }
}

// Tries the next router of the deepest branch.
fn Search.try_next(edit self) {
  var branch = @branches.pop() else return
  router = branch.routers[branch.tried]
  choices = @puzzle.narrowed(branch.choices, branch.role, router)
  finding = @puzzle.examine(choices, branch.is_open, @best.map(cast => @puzzle.price_of(cast)))
  @steps_taken += branch.choices.size
  branch.tried += 1
  @steps_taken += @puzzle.skip_alike(edit branch, router) * branch.choices.size
  @puzzle.spare_twins(@families, edit branch, router)
  if branch.tried < branch.routers.size { @branches.push(branch) }

  match take finding {
    :nothing => {}
    :branch(deeper) => @branches.push(deeper)
    :cast(cast) => {
      // A deeper branch has fewer choices, so it can't be any cheaper.
      price = @puzzle.price_of(cast)
      too_dear = @branches.find_where(open => @puzzle.lowest_price(open.choices) >= price)
      if too_dear is some(depth) { @branches.truncate(depth) }
      @best = cast
    }
  }
}

// Looks for a cast, and then hunts for cheaper ones.
fn Search.go_on(edit self, budget: Budget) -> Outcome {
  claim if result is :impossible { is_unsolvable(@puzzle.choices, @puzzle.ties) }
  claim identical(@puzzle, old @puzzle)

  @steps_allowed += min(budget.steps, max(budget.in_all - @steps_allowed, 0))
  while @best is none {
    if @branches.is_empty() { return :impossible }
    if @steps_taken >= @steps_allowed { return :undecided }
    @try_next()
  }

  found_at = @steps_taken
  while not @branches.is_empty() and @steps_taken - found_at < budget.hunt { @try_next() }
  :found(@best else panic("a cast only gives way to a cheaper one"))
}

// Solves puzzles, and remembers how far it got with the latest ones that it had to leave undecided.
pub type Solver { long_searches: List<Search> = [] }

pub fn Solver.new() -> Solver { Solver {} }

// A waiter takes turns at up to six searches. Each can take 30 MB in a lab of 5,000 routers.
const searches_kept = 8

// Each tie has to be listed under both of its roles.
pub fn Solver.solve(edit self, puzzle: Puzzle, budget: Budget) -> Outcome {
  // It never calls a puzzle impossible that has a solution.
  claim if result is :impossible {
    every cast: List<Size> { not solves(puzzle.choices, puzzle.ties, cast) }
  }

  earlier = @long_searches.find_where(search => search.puzzle == puzzle)
  var search = if earlier is some(at) { @long_searches.remove(at) } else { Search(puzzle) }
  outcome = search.go_on(budget)
  if earlier is not none or outcome is :undecided {
    @long_searches.insert(0, search)
    @long_searches.truncate(searches_kept)
  }

  outcome
}
