// Routers are alike if they have the same partners and suit the same roles, as a fabric's leaves
// do. They can swap places in a cast, so a role needn't try more than one of them.
part of solver

spec fn is_mutual(partners: [List<Size>]) -> Bool {
  every router, own in partners {
    every other in own { other < partners.size and partners[other].has(router) }
  }
}

spec fn go_both_ways(ties: [List<Tie>]) -> Bool {
  every own in ties {
    every tie in own { is_mutual(tie.partners) }
  }
}

fn is_two_way(partners: [List<Size>]) -> Bool {
  claim if result { is_mutual(partners) }

  sets = partners.map(own => Set.of(own))
  for router, own in partners {
    if not own.all(other => sets[other].has(router)) { return false }
  }

  true
}

fn Puzzle.has_two_way_ties(self) -> Bool {
  claim if result { go_both_ways(@ties) }

  // Most ties have the same partners.
  var checked = List<Frozen<List<List<Size>>>>()
  for role, own in @ties {
    // The ties so far go both ways, and so do the lists of partners that are skipped.
    invariant go_both_ways(@ties[..role]) and every partners in checked { is_mutual(partners) }

    for tie in own {
      invariant every partners in checked { is_mutual(partners) }

      if checked.has(tie.partners) { continue }
      if not is_two_way(tie.partners) { return false }
      checked.push(tie.partners)
    }
  }

  true
}

spec fn are_alike(choices: [Choices], ties: [List<Tie>], one: Size, other: Size) -> Bool {
  (every own in choices { own.has(one) == own.has(other) }) and every own in ties {
    every tie in own {
      one < tie.partners.size
        and other < tie.partners.size
        and tie.partners[one] == tie.partners[other]
    }
  }
}

// Their prices have to be the same too, or the hunt could miss a cheaper cast.
fn Puzzle.is_like(self, choices: [Choices], one: Size, other: Size) -> Bool {
  claim if result { are_alike(choices, @ties, one, other) }

  @prices[one] == @prices[other]
    and choices.all(own => own.has(one) == own.has(other))
    and @ties.all(own => own.all(tie => tie.partners[one] == tie.partners[other]))
}

proof fn alike_fares_no_better(
  choices: [Choices],
  ties: [List<Tie>],
  cast: [Size],
  role: Size,
  router: Size,
) {
  require solves(choices, ties, cast), role < cast.size, go_both_ways(ties)
  require are_alike(choices, ties, router, cast[role])
  claim not rules_out(choices, ties, role, router)

  spec other = cast.map(played => stand_in(played, router, cast[role]))
  prove is_matching(choices, other)
  prove every at in 0..cast.size {
    every tie in ties[at] { keeps_tie(tie, other[at], other) }
  }

  prove solves(choices, ties, other)
}

// The branch has begun on `router`. This passes over the next ones that are like it, and returns
// how many there were.
fn Puzzle.skip_alike(self, edit branch: Branch, router: Size) -> Size {
  proved require go_both_ways(@ties)
  claim if branch.is_dead_end(@ties) and rules_out(branch.choices, @ties, branch.role, router) {
    (old branch).is_dead_end(@ties)
  }

  untried = branch.routers[branch.tried..]
  alike = untried.find_where(next => not @is_like(branch.choices, router, next)) else untried.size
  prove every cast: List<Size> {
    if solves(branch.choices, @ties, cast)
        and branch.role < cast.size
        and untried[..alike].has(cast[branch.role]) {
      not rules_out(branch.choices, @ties, branch.role, router)
    }
  } by {
    alike_fares_no_better(branch.choices, @ties, cast, branch.role, router)
  }

  branch.tried += alike
  alike
}
