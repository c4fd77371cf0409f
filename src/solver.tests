fn Puzzle.solve(self, steps: Int) -> Outcome {
  var search = Search(self)
  search.go_on(steps)
}

// The roles form a ring, and so do the routers.
fn ring_in_ring(role_count: Int, router_count: Int) -> Puzzle {
  beside = Frozen.of(List.filled_by(router_count, router => ring_neighbors(router, router_count)))
  everyone = Frozen.of(Set.of(List.filled_by(router_count, router => Size(router))))
  Puzzle {
    choices: List.filled(role_count, everyone),
    ties: List.filled_by(role_count, role => {
      ring_neighbors(role, role_count).map(other => Tie { other, partners: beside })
    }),
    prices: List.filled(router_count, 1),
  }
}

fn ring_neighbors(at: Int, size: Int) -> List<Size> { [(at + 1) % size, (at + size - 1) % size] }

test "a ring fits only a ring of its own size" {
  expect ring_in_ring(5, 5).solve(1000) == :found([0, 1, 2, 3, 4])
  expect ring_in_ring(each(3, 4, 6), 5).solve(1000) == :impossible
}

test "running out of steps isn't taken for a proof" {
  expect ring_in_ring(each(4, 5), 5).solve(each(0..9)) == :undecided
}

test "more roles than routers are refused in one step" {
  expect ring_in_ring(41, 40).solve(1) == :impossible
}

test "a search that's stopped after every step ends as one that isn't" {
  puzzle = ring_in_ring(each(3..=7), each(3..=7))
  var search = Search(puzzle)
  while search.go_on(1) is :undecided {}
  expect search.go_on(0) == puzzle.solve(10_000)
}
