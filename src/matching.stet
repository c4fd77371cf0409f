// Gives each of several takers a different piece from its own choices. This picks the cables, and
// tells the search early when roles outnumber the routers that could play them.
import ./arrangement { has_no_repeats }

// The pieces that would suit one taker, best first.
pub type Choices = Frozen<Set<Size>>

pub spec fn is_matching(choices: [Choices], picks: [Size]) -> Bool {
  picks.size == choices.size
    and has_no_repeats(picks)
    and every taker in 0..choices.size { choices[taker].has(picks[taker]) }
}

// Finds `taker` a piece, and moves earlier takers to others if it has to. `asked` gains every
// taker that was tried.
fn make_room(
  choices: [Choices],
  taker: Size,
  edit takers: Map<Size, Size>,
  edit asked: Set<Size>,
) -> Bool {
  asked.add(taker)
  for piece in choices[taker] {
    if not takers.has(piece) {
      takers[piece] = taker
      return true
    }
  }

  for piece in choices[taker] {
    rival = takers.get(piece) else panic("every choice is taken")
    if not asked.has(rival) and make_room(choices, rival, edit takers, edit asked) {
      takers[piece] = taker
      return true
    }
  }

  false
}

// In a matching, any group of takers has at least as many pieces to choose from as it has members.
proof fn enough_to_go_round(choices: [Choices], picks: [Size], crowd: [Size], pieces: [Size]) {
  require is_matching(choices, picks), crowd.all_distinct(taker => taker)
  require every taker in crowd { taker < picks.size and pieces.has(picks[taker]) }
  claim crowd.size <= pieces.size

  pigeonhole(crowd, taker => picks.get(taker) else 0, pieces)
}

// Whether these takers have fewer pieces to choose from, between them, than they need.
fn is_crowded(choices: [Choices], crowd: Set<Size>) -> Bool {
  claim if result {
    every picks: List<Size> { not is_matching(choices, picks) }
  }

  takers = crowd.keys()
  var pieces = Set<Size>()
  for at, taker in takers {
    invariant every earlier in takers[..at] {
      earlier < choices.size and every piece in choices[earlier] { pieces.has(piece) }
    }

    pieces.add_all(choices[taker])
  }

  prove every picks: List<Size> {
    if is_matching(choices, picks) { takers.size <= pieces.size }
  } by {
    enough_to_go_round(choices, picks, takers, pieces.keys())
  }

  pieces.size < takers.size
}

// Returns a piece for each taker, or none if that can't be done.
pub fn one_each(choices: [Choices]) -> List<Size>? {
  claim if result is none {
    every picks: List<Size> { not is_matching(choices, picks) }
  }

  var takers = Map<Size, Size>(), asked = Set<Size>()
  for taker in 0..choices.size {
    asked.clear()
    if not make_room(choices, taker, edit takers, edit asked) {
      if not is_crowded(choices, asked) { panic("those who can't make room share too few pieces") }
      return none
    }
  }

  var picks = List.filled(choices.size, Size(0))
  for piece, taker in takers { picks[taker] = piece }
  picks
}

// Returns the matching whose pieces cost least. There has to be one, and each taker's choices have
// to be in order of price.
pub fn cheapest(choices: [Choices], prices: [Int]) -> List<Size> {
  // Its rivals can't use up a taker's first `choices.size` choices, so the rest are never needed.
  var wanted_by = Map<Size, Set<Size>>()
  for taker, own in choices {
    var rank = 0
    for piece in own {
      if rank == choices.size { break }
      wanted_by.get_or_insert(piece, Set()).add(taker)
      rank += 1
    }
  }

  // Here the pieces do the choosing, cheapest first. One that's been placed is never dropped again.
  pieces = wanted_by.entry_list().sorted_by(entry => prices[entry.key])
  takers_of = pieces.map(entry => Frozen.of(entry.value))
  var placed = Map<Size, Size>(), asked = Set<Size>()
  for at in 0..pieces.size {
    if placed.size == choices.size { break }
    asked.clear()
    _ = make_room(takers_of, at, edit placed, edit asked)
  }

  List.filled_by(
    choices.size,
    taker => pieces[placed.get(taker) else panic("there's a matching")].key,
  )
}
