// A marked waiter chooses while `restore` waits for it, so that its mark is already on the pieces
// when they come back. Waiters look in any order, so each chooses again whenever one ahead has.
// If restores overlap, the waiters reserve all the pieces instead, and choose in turn once they're
// back.
part of borrow

// What a waiter goes by between two looks, while pieces are on their way back.
data Restoration {
  // The pieces in the notices.
  returning: Set<Text>,
  // Those that are back already, and that the waiter keeps reserved until it has had its turn.
  kept: Set<Text>,
  // What will still be out of service afterward.
  withdrawn: Withdrawn,
}

// The lab as it will be once the pieces in the notices are back.
data Prospect { withdrawn: Withdrawn, in_service: List<Size>, queues: Queues }

// What a waiter has chosen or been offered during a restoration.
data Planning {
  // The match that it has chosen for when the notices' pieces are back, and what it went by.
  plan: Arrangement? = none,
  planned_for: Prospect? = none,
  // The pieces that it has reserved, and that were its to choose from before its last look.
  offered: Set<Text> = Set(),
}

// Returns the plan if it could be granted now, but for holders and marks.
fn Waiter.plan_in_service(self) -> Arrangement? {
  claim if result is some(plan) {
    is_usable_match(@lab, @request, @seen.unusable, plan) and @seen.withdrawn.spares(plan)
  }

  plan = try @planning.plan
  if plan.is_valid(@lab, @request)
      and avoids(plan.routers, @seen.unusable)
      and @seen.withdrawn.spares(plan) {
    plan
  } else {
    none
  }
}

// Records are removed one at a time. If a waiter took another of the pieces before its own were
// back, it would upset the plans behind it, so for now those others still count as withdrawn.
fn Waiter.promised_to_others(self) -> Set<Text> {
  restorations.returning(@seen.notices).difference(Set.of(@planning.plan?.pieces(@lab) else []))
}

// The prospect's routers in service are just those that are usable and won't be withdrawn.
spec fn Waiter.is_current(self, prospect: Prospect) -> Bool {
  every router: Size {
    prospect.in_service.has(router)
      == (router < @lab.routers.size
        and not @seen.unusable.has(router)
        and not prospect.withdrawn.routers.has(router))
  }
}

spec fn Prospect.allows(self, plan: Arrangement) -> Bool {
  every router in plan.routers { @in_service.has(router) }
}

fn Waiter.prospect(self, withdrawn: Withdrawn, outlook: Outlook) -> Prospect {
  claim @is_current(result) and identical(result.withdrawn, withdrawn)

  queues = @queues(withdrawn, router => outlook.foreseen.get(router) else 0)
  Prospect { withdrawn, in_service: @in_service(withdrawn), queues }
}

// Returns the cheapest match that will be free, or else one with the fewest ahead of it. As in
// `aim`, a tie doesn't move the mark.
fn Waiter.best_in(edit self, prospect: Prospect, budget: Budget) -> search.Answer {
  proved require @is_current(prospect)
  claim if result is :found(best) { satisfies(@lab, @request, best) and prospect.allows(best) }

  Prospect { withdrawn, in_service, queues } = prospect
  free = in_service.filter(router => queues[router] == 0)
  cheapest =
    search.find(@lab, @request, free, withdrawn.cables, @lab.prices(), budget, edit @solver)
  if cheapest is :found(_) { return cheapest }

  nearest = search.find(
    @lab,
    @request,
    in_service,
    withdrawn.cables,
    @prices_with(queues),
    budget,
    edit @solver,
  )
  var matches = List<Arrangement>()
  for earlier in [@target.arrangement(), @planning.plan] {
    if earlier is some(kept) and avoids(kept.routers, @seen.unusable) and withdrawn.spares(kept) {
      matches.push(kept)
    }
  }

  if nearest is :found(other) { matches.push(other) }
  :found(matches.min_by(candidate => total_ahead(candidate, queues)) else return nearest)
}

// Returns false if the search is undecided, as it may be for several turns.
fn Waiter.choose_plan(edit self, prospect: Prospect, deadline: MonotonicTime) -> Bool {
  proved require @is_current(prospect)
  claim if result and @planning.plan is some(plan) { prospect.allows(plan) }
  claim before search.find(budget: given) { is_short(given) or not old @pace.has_waited }

  if @planning.planned_for == prospect { return true }
  turn = @pace.begin_turn()
  plan: Arrangement? = match @best_in(prospect, turn.budget) {
    :found(best) => best
    :impossible => none
    :undecided => {
      @pace.note_undecided(turn, deadline)
      return false
    }
  }

  @planning = Planning { plan, planned_for: prospect }
  true
}

// A plan that needs none of the pieces only makes way for others, so it waits for the last piece.
// If its mark moved sooner, a later script could take the routers that it left.
fn Waiter.awaited(self, returning: Set<Text>) -> List<Text> {
  needed = (@planning.plan?.pieces(@lab) else []).filter(piece => returning.has(piece))
  if needed.is_empty() { returning.keys().last_items(1) } else { needed }
}

// A mark is there only if it was before, and has the same place in the queue.
spec fn has_same_place(own: OwnMark?, before: OwnMark?) -> Bool {
  match before {
    some(was) =>
      own is some(now) and now.mark.ticket == was.mark.ticket and now.mark.name == was.mark.name
    none => own is none
  }
}

// The router is in the lab, wasn't unusable at the last survey, and isn't among those `withdrawn`.
spec fn is_fit(lab: Lab, unusable: Set<Size>, withdrawn: Withdrawn, name: Text) -> Bool {
  any at, router in lab.routers {
    router.name == name and not unusable.has(at) and not withdrawn.routers.has(at)
  }
}

// If it's a plan, it has no router that's unusable, or that the latest look found to be staying
// withdrawn.
spec fn keeps_off(lab: Lab, unusable: Set<Size>, intent: Intent?) -> Bool {
  if intent is some(:plan(chosen)) {
    last withdrawals.in_lab_once_restored returned staying_out
      and every name in chosen.routers { is_fit(lab, unusable, staying_out, name) }
  }
}

fn Waiter.publish(edit self, intent: Intent?) {
  claim has_same_place(@own_mark, old @own_mark)
  claim if succeeds and @own_mark is some(own) { own.mark.intent == intent }

  if edit @own_mark is some(own) { own.set_intent(intent) }
}

// It goes by names, since a plan that's been published may be from before an edit to the lab.
fn Waiter.can_mark(self, name: Text, withdrawn: Withdrawn) -> Bool {
  claim if result { is_fit(@lab, @seen.unusable, withdrawn, name) }

  router = @lab.routers.find_where(known => known.name == name) else return false
  not @seen.unusable.has(router) and not withdrawn.routers.has(router)
}

// A plan with a router that has gone out can't stay until the search finds another.
fn Waiter.drop_stale_plan(edit self, withdrawn: Withdrawn) {
  plan = @own_mark?.mark.plan() else return
  if not plan.routers.all(name => @can_mark(name, withdrawn)) { @publish(none) }
}

// A long queue may settle only one waiter at a time. Those near that point check often, and the
// rest leave the processors to them.
const time_per_choice = 10ms

// Returns the reserved pieces that are back, and that the waiter hasn't had its turn to choose
// from.
fn Waiter.still_to_choose_from(self, folder: io.Folder) -> Set<Text> {
  reserved = @own_mark?.mark.reservation()?.pieces else []
  Set.of(
    reserved.filter(
      piece => not @planning.offered.has(piece) and not withdrawals.is_withdrawn(folder, piece)
    )
  )
}

// A piece is offered once it's back, and each of the marks ahead has chosen whether to have it.
// Returns how many of them are still to choose, or may have to if none is back yet.
fn Waiter.reserve(
  edit self,
  folder: io.Folder,
  restoration: Restoration,
  outlook: Outlook,
) -> Size {
  claim has_same_place(@own_mark, old @own_mark)
  claim if succeeds { @own_mark?.mark.intent is not some(:plan(_)) }

  @planning = Planning {}
  pieces = restoration.kept.union(restoration.returning)
  back = pieces.filter(piece => not withdrawals.is_withdrawn(folder, piece))
  var marked_ahead = Set.of(outlook.foreseen.keys())

  // Those ahead may have left their routers already.
  if not back.is_empty() {
    marked_ahead.extend(@own_mark?.mark.reservation()?.marked_ahead else [])
  }

  @publish(:reservation(marks.Reservation {
    pieces: pieces.keys(),
    marked_ahead: marked_ahead.keys(),
    notices: @seen.notices.map(notice => notice.name),
  }))

  @planning.offered = back.difference(marks.reserved_by(outlook.ahead))
  outlook.ahead.count(mark => back.is_empty() or marks.reserved_by([mark]).has_any(back))
}

// A plan has to foresee which pieces will be back, and what the marks ahead will take. With several
// notices, any may be the one to finish, and a mark ahead that has reserved hasn't chosen yet. A
// plan would also give up the pieces that this waiter is keeping for its turn.
fn Waiter.can_plan(self, restoration: Restoration, outlook: Outlook) -> Bool {
  @seen.notices.size == 1 and not outlook.has_reservations() and restoration.kept.is_empty()
}

// Publishes a plan if it can, and otherwise a reservation. Returns how soon to do so again.
fn Waiter.update_intent(
  edit self,
  folder: io.Folder,
  restoration: Restoration,
  outlook: Outlook,
  deadline: MonotonicTime,
) -> Duration {
  if @can_plan(restoration, outlook) {
    if @choose_plan(@prospect(restoration.withdrawn, outlook), deadline) {
      @publish(:plan(marks.Plan {
        routers: @planning.plan?.router_names(@lab) else [],
        awaited: @awaited(restoration.returning),
        basis: outlook.basis,
      }))

      return if outlook.unsettled == 0 { forever } else { time_per_choice * outlook.unsettled }
    }

    // Until the search is decided, a mark that has a reservation keeps it up to date.
    if @own_mark?.mark.reservation() is none { return time_per_choice }
  }

  time_per_choice * max(@reserve(folder, restoration, outlook), 1)
}

// Spends the time until the next look. During a restoration, it keeps the mark's intent up to date
// meanwhile, which costs much less than a look does in a large lab.
fn Waiter.await_next_look(edit self, folder: io.Folder, time: Duration, deadline: MonotonicTime) {
  claim has_same_place(@own_mark, old @own_mark)

  // A restoration can't move the mark onto a router that stays out. No plan with one is written,
  // and none is left from before.
  claim before marks.OwnMark.set_intent(_, intent) {
    keeps_off(old @lab, old @seen.unusable, intent)
  }

  claim if succeeds { keeps_off(@lab, @seen.unusable, @own_mark?.mark.intent) }

  // A router only counts as coming back if it's in one of the notices.
  claim before withdrawals.in_lab_once_restored(_, lab, pieces) {
    lab == old @lab and pieces == restorations.returning(old @seen.notices)
  }

  kept = @still_to_choose_from(folder)
  @planning.offered.clear()
  if @seen.notices.is_empty() and kept.is_empty() {
    @planning = Planning {}
    @publish(none)
    pause(time)
    return
  }

  next_look = Clock.monotonic() + time
  returning = restorations.returning(@seen.notices)
  withdrawn = withdrawals.in_lab_once_restored(folder, @lab, returning)
  restoration = Restoration { returning, kept, withdrawn }
  @drop_stale_plan(restoration.withdrawn)
  own = copy @own_mark?.mark
  loop {
    invariant has_same_place(@own_mark, old @own_mark)
    invariant keeps_off(@lab, @seen.unusable, @own_mark?.mark.intent)

    outlook = marks.foresee(folder, @seen.notices, own)

    // A waiter that has left the queue may hold routers that were free at the last look.
    if outlook.ahead.size != @seen.place_in_queue { return }

    until_due = @update_intent(folder, restoration, outlook, deadline)
    pause(min(until_due, next_look - Clock.monotonic()))
    if Clock.monotonic() >= next_look or not @planning.offered.is_empty() { return }
  }
}

// Once its pieces are back, the mark stays where its plan has put it.
fn Waiter.adopt_plan(edit self, folder: io.Folder) {
  plan = @plan_in_service() else return
  if @own_mark?.mark.plan() is some(published) and published.is_met(folder) {
    @target = :found(plan, @target.aimed_for())
  }
}
