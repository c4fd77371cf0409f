fn Puzzle.solve(self, steps: Int) -> Outcome {
  var solver = Solver()
  solver.solve(self, Budget { steps })
}

// The roles form a ring, and so do the routers.
fn ring_in_ring(role_count: Int, router_count: Int) -> Puzzle {
  beside = Frozen.of(List.filled_by(router_count, router => ring_neighbors(router, router_count)))
  everyone = Frozen.of(Set.of(List.filled_by(router_count, router => Size(router))))
  Puzzle {
    choices: List.filled(role_count, everyone),
    ties: List.filled_by(role_count, role => {
      ring_neighbors(role, role_count).map(other => Tie { other, partners: beside })
    }),
    prices: List.filled(router_count, 1),
  }
}

fn ring_neighbors(at: Int, size: Int) -> List<Size> { [(at + 1) % size, (at + size - 1) % size] }

test "a ring fits only a ring of its own size" {
  expect ring_in_ring(5, 5).solve(1000) == :found([0, 1, 2, 3, 4])
  expect ring_in_ring(each(3, 4, 6), 5).solve(1000) == :impossible
}

test "running out of steps isn't taken for a proof" {
  expect ring_in_ring(each(4, 5), 5).solve(each(0..9)) == :undecided
}

test "more roles than routers are refused in one step" {
  expect ring_in_ring(41, 40).solve(1) == :impossible
}

test "searches that take turns, a step at a time, end as each would alone" {
  puzzles = [ring_in_ring(each(3..=7), 7), ring_in_ring(each(3..=6), 6)]
  var solver = Solver(), outcomes = List<Outcome>()
  while outcomes.is_empty() or outcomes.has(:undecided) {
    outcomes = puzzles.map(puzzle => solver.solve(puzzle, Budget { steps: 1 }))
  }

  expect outcomes == puzzles.map(puzzle => puzzle.solve(10_000))
}

test "a search gets no more steps in all than it's allowed, however many turns it has" {
  var solver = Solver()
  in_all = each(1..=20)
  outcomes = List.filled_by(30, _ => solver.solve(ring_in_ring(5, 5), Budget { steps: 3, in_all }))
  expect outcomes.last() == ring_in_ring(5, 5).solve(in_all)
}
