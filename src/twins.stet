// Twins are roles that are tied to all the others in the same way, as a fan's edges are. They can
// swap routers in a cast, so the search needn't try each order of the same routers among them.
part of solver

// Any tie that leads to one of the roles has a copy that leads to the other.
spec fn are_twins(ties: [List<Tie>], one: Size, other: Size) -> Bool {
  one < ties.size and other < ties.size and ties[one] == ties[other] and every own in ties {
    every tie in own {
      (if tie.other == one { own.has(Tie { ..tie, other }) })
        and (if tie.other == other { own.has(Tie { ..tie, other: one }) })
    }
  }
}

fn Puzzle.is_twin(self, one: Size, other: Size) -> Bool {
  claim if result { are_twins(@ties, one, other) }

  // Partners take far longer to compare than roles do.
  @ties[one].map(tie => tie.other) == @ties[other].map(tie => tie.other)
    and @ties[one] == @ties[other]
    and @ties.all(own => own.all(tie => {
      (tie.other != one or own.has(Tie { ..tie, other }))
        and (tie.other != other or own.has(Tie { ..tie, other: one }))
    }))
}

// Each role has a number, which only its twins share.
spec fn are_families(ties: [List<Tie>], families: [Size]) -> Bool {
  every role, first in families { are_twins(ties, role, first) }
}

// Returns the first twin of each role, which may be the role itself.
fn Puzzle.families(self) -> List<Size> {
  claim are_families(@ties, result)

  var families = List<Size>()
  for role in 0..@ties.size {
    families.push(families.first_where(first => @is_twin(role, first)) else role)
  }

  families
}

// What a role or a router becomes when `one` and `other` are swapped.
spec fn stand_in(at: Size, one: Size, other: Size) -> Size {
  if at == one { other } else if at == other { one } else { at }
}

spec fn swapped(cast: [Size], one: Size, other: Size) -> [Size] {
  require one < cast.size, other < cast.size
  claim result.size == cast.size
  claim every role in 0..cast.size { result[role] == cast[stand_in(role, one, other)] }

  range_list(0, cast.size).map(role => cast[stand_in(role, one, other)])
}

spec fn rules_out(choices: [Choices], ties: [List<Tie>], role: Size, router: Size) -> Bool {
  every cast: List<Size> {
    if solves(choices, ties, cast) and role < cast.size { cast[role] != router }
  }
}

// If a role can't have a router, then its twin can't have it in a cast where they could swap.
proof fn twin_fares_no_better(
  choices: [Choices],
  ties: [List<Tie>],
  cast: [Size],
  role: Size,
  twin: Size,
) {
  require solves(choices, ties, cast), are_twins(ties, role, twin)
  require choices[role].has(cast[twin]), choices[twin].has(cast[role])
  claim not rules_out(choices, ties, role, cast[twin])

  spec other = swapped(cast, role, twin)
  prove every at in 0..cast.size {
    every tie in ties[at] { keeps_tie(tie, other[at], other) }
  }
}

// Taking a router out of a longer list than this costs more than it's likely to save.
const most_to_sift = 64

// The branch has begun on `router`. Any cast in which a twin plays it can be swapped into one in
// which the branch's role does, so the twins needn't try it too.
fn Puzzle.spare_twins(self, families: [Size], edit branch: Branch, router: Size) {
  proved require are_families(@ties, families)
  claim if branch.is_dead_end(@ties)
      and rules_out((old branch).choices, @ties, branch.role, router) {
    (old branch).is_dead_end(@ties)
  }

  untried = branch.routers[branch.tried..]
  if untried.size > most_to_sift or not branch.choices[branch.role].has(router) { return }
  spec before = branch.choices
  for twin, family in families {
    // If the role can't have the router, then no cast that's still to be tried is lost.
    invariant every cast: List<Size> {
      if solves(before, @ties, cast)
          and rules_out(before, @ties, branch.role, router)
          and untried.has(cast[branch.role]) {
        is_matching(branch.choices, cast)
      }
    }

    invariant every later in twin..before.size { identical(branch.choices[later], before[later]) }

    if twin == branch.role or family != families[branch.role] { continue }
    own = branch.choices[twin]
    if not untried.all(other => own.has(other)) { continue }
    prove every cast: List<Size> {
      if solves(before, @ties, cast) and untried.has(cast[branch.role]) and cast[twin] == router {
        not rules_out(before, @ties, branch.role, router)
      }
    } by {
      twin_fares_no_better(before, @ties, cast, branch.role, twin)
    }

    branch.choices[twin] = Frozen.of(own.filter(other => other != router))
  }
}
