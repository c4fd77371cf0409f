// A waiter's target is a match that shows that its request is worth waiting for, and that gets
// marked. It's in service and has only usable routers, but they needn't be free.
part of borrow

type Target =
  // The search hasn't decided.
  | unknown
  // The search has proved that there's no target until a piece is restored.
  | needs_withdrawn
  // `aimed_for` is the queues for which a nearer one was last sought.
  | found(arrangement: Arrangement, aimed_for: Queues?)

// A target that nothing else is known about.
fn Target.of(arrangement: Arrangement?) -> Target {
  if arrangement is some(target) { :found(target, none) } else { :unknown }
}

fn Target.arrangement(self) -> Arrangement? {
  if self is :found(target, _) { target } else { none }
}

fn Target.aimed_for(self) -> Queues? {
  if self is :found(_, queues) { queues } else { none }
}

fn Waiter.target_names(self) -> List<Text> { @target.arrangement()?.router_names(@lab) else [] }

// The next call of `seek_target` will search the whole lab.
spec fn Waiter.is_search_due(self) -> Bool { @target is :unknown and @pace.next_turn is not none }

// Looks for a match among the usable routers that has no withdrawn piece.
fn Waiter.find_in_service(edit self, prices: [Int], budget: Budget) -> search.Answer {
  claim if result is :found(arrangement) {
    is_usable_match(@lab, @request, @seen.unusable, arrangement)
      and @seen.withdrawn.spares(arrangement)
  }

  claim if result is :impossible {
    spares_no_match(@lab, @request, @seen.unusable, @seen.withdrawn)
  }

  routers = @in_service(@seen.withdrawn)
  prove every arrangement: Arrangement {
    if is_usable_match(@lab, @request, @seen.unusable, arrangement)
        and has_none_of(arrangement.routers, @seen.withdrawn.routers) {
      every role, router in arrangement.routers {
        fills_role(@lab, router, @request.roles[role]) and routers.has(router)
      }
    }
  }

  search.find(@lab, @request, routers, @seen.withdrawn.cables, prices, budget, edit @solver)
}

fn total_ahead(arrangement: Arrangement, queues: Queues) -> Int {
  arrangement.routers.sum(router => queues[router])
}

// One fewer to wait for outweighs any choice of models.
fn Waiter.prices_with(self, queues: Queues) -> List<Int> {
  price_of_waiting = top_price * @request.roles.size
  var prices = @lab.prices()
  for router, ahead in queues { prices[router] += ahead * price_of_waiting }
  prices
}

// Changes the target only for one with fewer ahead of it. Otherwise a mark could wander for ever,
// and never gather its routers.
fn Waiter.aim(edit self, queues: Queues) {
  current = @target.arrangement() else return
  if @target.aimed_for() == queues { return }
  :found(other) = @find_in_service(@prices_with(queues), @pace.for_nearer_target()) else return
  is_nearer = total_ahead(other, queues) < total_ahead(current, queues)
  @target = :found(if is_nearer { other } else { current }, queues)
}

// While there's no target, as after an edit to the lab, the mark is on no router. A waiter that
// only a withdrawal leaves without one still joins the queue, or later scripts could get ahead of
// it.
fn Waiter.mark_target(edit self, folder: io.Folder) {
  // A mark keeps its place in the queue.
  claim if (old @own_mark)?.mark is some(was) {
    @own_mark?.mark is some(mark) and mark.ticket == was.ticket and mark.name == was.name
  }

  claim if (old @own_mark) is none and @own_mark is some(own) {
    any marks.place returned placed { placed.mark == own.mark }
  }

  // It's on the target's routers, and so on none that was unusable or withdrawn.
  claim if succeeds and @own_mark is some(own) { own.mark.routers == @target_names() }

  routers = @target_names()
  if edit @own_mark is some(own) {
    if routers == own.mark.routers { return }
    own.move_to(routers)
  } else if @target is not :unknown {
    @own_mark = marks.place(folder, routers)
  }

  if not routers.is_empty() {
    Log.line("testbed: marked {system.unquoted_line(routers.join(" "))}")
  }
}

// Fails if the search proves that the whole lab has no match, or that each needs an unusable
// router. If each of the rest needs a withdrawn piece, that's only noted.
fn Waiter.seek_target(edit self, deadline: MonotonicTime) {
  claim if fails Failure { kind: :impossible, .. } {
    every arrangement: Arrangement { not satisfies(@lab, @request, arrangement) }
  }

  claim (fails Failure { kind: :impossible, .. }) == (search.find_in_whole_lab returned :impossible)
  claim fails == (search.find returned :impossible and @target is not :needs_withdrawn)
  claim if (old self).is_search_due() { search.find_in_whole_lab called }
  claim if fails { last search.find(searched) returned _ and searched == @lab }

  if @target is not :unknown or @pace.next_turn is none { return }
  turn = @pace.begin_turn()
  var answer = search.find_in_whole_lab(@lab, @request, turn.budget, edit @solver)
  if answer is :impossible { fail report.refusal(@lab, @request) }

  usable = @usable()
  if answer is :found(best) and not avoids(best.routers, @seen.unusable) {
    answer = search.find(@lab, @request, usable, Set(), @lab.prices(), turn.budget, edit @solver)
  }

  if answer is :impossible { fail report.needs_unusable(@lab, @request, usable) }

  // Withdrawals come last, so that they play no part in either failure.
  if answer is :found(best) and not @seen.withdrawn.spares(best) {
    prove is_usable_match(@lab, @request, @seen.unusable, best)
    prove has_usable_match(@lab, @request, @seen.unusable)
    answer = @find_in_service(@lab.prices(), turn.budget)
  }

  match answer {
    :found(target) => @target = Target.of(target)
    :impossible => @target = :needs_withdrawn
    :undecided => @pace.note_undecided(turn, deadline)
  }
}
