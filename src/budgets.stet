// How the user's --effort becomes the steps that each search may take. A search first looks for any
// match, and then hunts for a cheaper one.

// The value of --effort.
pub type Effort = Int where it >= 1

// The longer a hunt takes, the likelier it is that someone else takes the routers first.
const usual_hunt = 100_000

// What one turn at a search may spend.
pub data Budget {
  // About how many steps to take now, in looking for a match.
  steps: Int,
  // A search that has been allowed this many, counting earlier turns, gets no more.
  in_all: Int = Int.max_value(),
  // How many more to take in the hunt, once there's a match.
  hunt: Int = usual_hunt,
}

// All that the effort allows, in one turn. Only this budget's hunt grows with the effort, because
// its match is printed or taken at once. A target or a plan is only something to wait for.
pub fn Budget.whole(effort: Effort) -> Budget {
  Budget { steps: effort, in_all: effort, hunt: max(effort / 100, usual_hunt) }
}

// A waiter doesn't see the lab while it searches. This many steps take about as long as a pause.
const steps_between_looks = 1_000_000

pub spec fn is_short(budget: Budget) -> Bool {
  budget.steps <= steps_between_looks and budget.hunt <= steps_between_looks
}

// Gives out the budgets of one `run`.
pub data Pace {
  effort: Effort,
  // Whether its first try is over.
  has_waited: Bool = false,
  // The steps for its next turn at a search that has to be decided, which is that for a target or
  // that for a plan. It's none if the last turn left too little time for a longer one.
  next_turn: Int?,
}

pub fn Pace.new(effort: Effort) -> Pace { Pace { effort, next_turn: effort } }

// Only a first try takes all the steps at once. A waiter has to keep looking at the lab.
fn Pace.shortened(self, budget: Budget) -> Budget {
  if not @has_waited { return budget }
  Budget {
    ..budget,
    steps: min(budget.steps, steps_between_looks),
    hunt: min(budget.hunt, steps_between_looks),
  }
}

// The search of the free routers may give up, since the waiter can still wait for its target.
pub fn Pace.for_grant(self) -> Budget { @shortened(Budget.whole(@effort)) }

// So may the search for a nearer target, since the waiter has one already.
pub fn Pace.for_nearer_target(self) -> Budget {
  @shortened(Budget { steps: @effort, in_all: @effort })
}

// A turn at a search that has to be decided, and so has no limit in all.
pub data Turn { budget: Budget, started: MonotonicTime }

pub fn Pace.begin_turn(self) -> Turn {
  claim is_short(result.budget) or not @has_waited

  Turn { budget: @shortened(Budget { steps: @next_turn else @effort }), started: Clock.monotonic() }
}

// A search goes on from where it stopped, but a pause follows each turn, so one with a small effort
// would take hours. Doubling brings its turns up to `steps_between_looks`, where they stay.
fn doubled(steps: Int, took: Duration, time_left: Duration) -> Int? {
  if took * 2 <= time_left { steps.checked_mul(2) } else { none }
}

pub fn Pace.note_undecided(edit self, turn: Turn, deadline: MonotonicTime) {
  now = Clock.monotonic()
  @next_turn = doubled(turn.budget.steps, now - turn.started, deadline - now)
}

// Goes back to the first length of turn, for a new search.
pub fn Pace.start_again(edit self) { @next_turn = @effort }

// Allows another turn even if time is short. An undecided search keeps the length that it has
// reached.
pub fn Pace.allow_turn(edit self) { @next_turn = @next_turn else @effort }
