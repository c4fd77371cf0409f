fn match_lists(lists: [List<Size>]) -> List<Size>? {
  one_each(lists.map(list => Frozen.of(Set.of(list))))
}

test "an earlier taker makes room for a later one" {
  expect match_lists([[0, 1], [1, 2], [0]]) == [1, 2, 0]
}

test "a crowd is found even if there are pieces to spare" {
  expect match_lists([[5, 6, 7], [0, 1], [1, 0], [0, 1]]) is none
  expect match_lists([[]]) is none
}

type Piece = Size where it < 6
type Lists = List<List<Piece>> where it.size <= 6

test "each taker gets a different piece of its own choosing" (generated: Lists) {
  lists = generated.map(list => list.map(piece => Size(piece)))
  picks = match_lists(lists) else return
  expect picks.size == lists.size and Set.of(picks).size == picks.size
  for taker, pick in picks { expect lists[taker].has(pick) }
}

test "a cheap piece is passed along so that a dear one isn't needed" {
  lists: List<List<Size>> = [[0, 1], [0, 2]]
  expect cheapest(lists.map(list => Frozen.of(Set.of(list))), [1, 1, 9]) == [1, 0]
}
