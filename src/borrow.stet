// Gets hold of an arrangement, while other scripts and strangers try for the same routers.
part planning, surveying, targeting

import io
import system
import tasks
import ./arrangement { Arrangement, avoids, fills_role, has_none_of, satisfies }
import ./budgets { Budget, Effort, Pace, is_short }
import ./failure { Failure }
import ./inputs
import ./lab { Lab, top_price }
import ./locks { Lock }
import ./marks { Intent, LiveMark, Mark, Outlook, OwnMark }
import ./report
import ./request { Request }
import ./restorations { Notice }
import ./search
import ./solver { Solver }
import ./withdrawals { Withdrawn }

// An arrangement, and the locks on its routers.
pub type Grant {
  pub readonly lab: Lab,
  pub readonly request: Request,
  pub readonly arrangement: Arrangement,
  pub readonly locks: List<Lock>,
}
  claim satisfies(@lab, @request, @arrangement)
  claim every router in @arrangement.routers {
    router < @lab.routers.size and any lock in @locks { lock.router == @lab.routers[router].name }
  }

pub data Patience { wait: Duration, mark_after: Duration, effort: Effort }

type Attempt = granted(Grant) | blocked(Queues)

// What a script has said on standard error, so that it doesn't say it at every look.
data Said {
  // The routers that it has named as unusable.
  unusable: Set<Text> = Set(),
  // Whether it has said that it needs a withdrawn piece, and has had no target since.
  needs_withdrawn: Bool = false,
}

// What a script knows between its tries. It has no room for a lock on a router.
type Waiter {
  // These outlast an edit to the lab.
  request: Request,
  pace: Pace,
  // Its long searches go on from one look to the next.
  solver: Solver = Solver(),
  own_mark: OwnMark? = none,
  said: Said = Said {},
  // The rest go by positions in the lab, so an edit replaces them all.
  lab: Lab,
  seen: Survey = Survey {},
  target: Target = :unknown,
  // The routers that were free at the last search of them, if it proved that they have no match.
  ruled_out: List<Size>? = none,
  planning: Planning = Planning {},
}
  claim if @target is :found(target, _) { satisfies(@lab, @request, target) }
  claim if @target is :found(target, _) { avoids(target.routers, @seen.unusable) }
  claim if @target is :found(target, _) { @seen.withdrawn.spares(target) }
  claim if @planning.plan is some(plan) { satisfies(@lab, @request, plan) }
  claim if @planning.plan is some(plan) and @planning.planned_for is some(prospect) {
    prospect.allows(plan)
  }

  // A withdrawal is only blamed if the usable routers have matches, and it's in the way of each.
  claim if @target is :needs_withdrawn { has_usable_match(@lab, @request, @seen.unusable) }
  claim if @target is :needs_withdrawn {
    spares_no_match(@lab, @request, @seen.unusable, @seen.withdrawn)
  }
  claim if @ruled_out is some(free) {
    search.has_no_match(@lab, @request, free, @seen.withdrawn.cables)
  }

spec fn is_usable_match(
  lab: Lab,
  request: Request,
  unusable: Set<Size>,
  arrangement: Arrangement,
) -> Bool {
  satisfies(lab, request, arrangement) and has_none_of(arrangement.routers, unusable)
}

spec fn has_usable_match(lab: Lab, request: Request, unusable: Set<Size>) -> Bool {
  any arrangement: Arrangement { is_usable_match(lab, request, unusable, arrangement) }
}

spec fn spares_no_match(
  lab: Lab,
  request: Request,
  unusable: Set<Size>,
  withdrawn: Withdrawn,
) -> Bool {
  every arrangement: Arrangement {
    not (is_usable_match(lab, request, unusable, arrangement)
      and has_none_of(arrangement.routers, withdrawn.routers)
      and has_none_of(arrangement.cables, withdrawn.cables))
  }
}

// Forgets what was found in the old lab. The mark stays, and so does a target that still fits.
fn Waiter.change_lab(edit self, lab: Lab) {
  claim @own_mark?.mark == (old @own_mark)?.mark

  target = Target.of(search.with_routers(lab, @request, @target_names()))
  (@lab, @seen, @target, @ruled_out, @planning) = (lab, Survey {}, target, none, Planning {})
  @pace.start_again()
}

fn Waiter.choose(edit self, free: List<Size>) -> Arrangement? {
  claim if result is some(arrangement) { satisfies(@lab, @request, arrangement) }
  claim if result is none and @ruled_out is some(searched) { searched == free }

  // The waiters behind have chosen around the plan.
  if @plan_in_service() is some(plan) and plan.routers.all(router => free.has(router)) {
    return plan
  }

  if @ruled_out != free {
    budget = @pace.for_grant()
    match search.find(
      @lab,
      @request,
      free,
      @seen.withdrawn.cables,
      @lab.prices(),
      budget,
      edit @solver,
    ) {
      :found(arrangement) => return arrangement
      :impossible => @ruled_out = free
      :undecided => @ruled_out = none
    }
  }

  // The target may have taken more effort to find than that search had.
  :found(target, _) = @target else return none
  if target.routers.all(router => free.has(router)) { target } else { none }
}

// Takes the routers, and backs out if a mark or a withdrawal has appeared since the survey.
fn Waiter.take_unmarked(self, folder: io.Folder, arrangement: Arrangement) -> locks.Taking {
  claim if succeeds and result is :collided(_) { locks.holds_nothing() }

  routers = arrangement.router_names(@lab)
  held = match locks.take_all(folder, routers) {
    :held(taken) => taken
    :collided(router) => return :collided(router)
  }

  if withdrawals.find_in(folder, @lab, arrangement) is some(router) {
    locks.give_back(held)
    return :collided(@lab.routers[router].name)
  }

  // The marks come last, since one may be on a piece only from the moment that it's restored.
  live_marks = marks.live(folder)
  for router in routers {
    if @marks_ahead(live_marks, router) > 0 {
      locks.give_back(held)
      return :collided(router)
    }
  }

  :held(held)
}

// A claim can't name `tasks.sleep`, so this is the waiter's only way to it.
fn pause(time: Duration) { _ = tasks.sleep(time) }

// Some look at the folder didn't find this mark.
spec fn was_missed(ours: Mark) -> Bool {
  any marks.live returned seen {
    every live in seen { live.mark.name != ours.name }
  }
}

// Tries matches among the free routers, until it holds one or there's none left.
fn Waiter.try_to_take(edit self, folder: io.Folder) -> Attempt {
  claim if succeeds and result is :blocked(_) { locks.holds_nothing() }
  claim before search.find { locks.holds_nothing() }
  claim before search.find(budget: budget) { is_short(budget) or not old @pace.has_waited }
  claim @pace.has_waited == old @pace.has_waited
  claim if (old self).is_search_due() { @is_search_due() }
  claim @own_mark is none or @own_mark?.mark == (old @own_mark)?.mark
  claim if (old @own_mark)?.mark is some(was) and @own_mark is none { was_missed(was) }
  claim if succeeds and result is :granted(grant) {
    grant.lab == @lab and grant.request == @request
  }

  claim if succeeds and result is :granted(grant) {
    last marks.live returned live_marks and every live in live_marks {
      every router in grant.arrangement.routers {
        if live.covered.has(grant.lab.routers[router].name) {
          @own_mark is some(own) and not live.mark.is_before(own.mark)
        }
      }
    }
  }

  claim if succeeds and result is :granted(grant) {
    withdrawals.found_none(grant.lab, grant.arrangement)
      and after locks.take_all returned :held(_) {
        withdrawals.found_none(grant.lab, grant.arrangement)
      }
  }

  claim if succeeds and result is :granted(_) {
    after withdrawals.find_in returned _ { marks.live returned _ }
  }

  claim if succeeds and result is :granted(_) {
    marks.live returned _ and after locks.take_all returned :held(_) { marks.live returned _ }
  }

  var collisions = List<Text>()
  loop {
    queues = @survey(folder, collisions)
    free = @lab.positions().filter(router => queues[router] == 0)
    arrangement = @choose(free) else return :blocked(queues)
    match @take_unmarked(folder, arrangement) {
      :held(held) =>
        return :granted(Grant { lab: @lab, request: @request, arrangement, locks: held })
      :collided(router) => collisions.push(router)
    }

    pause(1ms * (1 + Random.below(10)))
  }
}

fn Waiter.situation(self) -> Str {
  claim (result == "every match needs a withdrawn piece") == (@target is :needs_withdrawn)
  claim if result == "every match is in use or marked" {
    @ruled_out is some(free) and search.has_no_match(@lab, @request, free, @seen.withdrawn.cables)
  }

  match @target {
    :needs_withdrawn => "every match needs a withdrawn piece"
    :unknown if @seen.withdrawn != Withdrawn {} =>
      "the search hasn't decided whether a match is in service"
    :unknown if @seen.unusable.is_empty() => "the search hasn't decided whether the lab has a match"
    :unknown => "the search hasn't decided whether the lab has a usable match"
    :found(_, _) if @ruled_out is not none => "every match is in use or marked"
    :found(_, _) => "the search hasn't decided whether a match is free"
  }
}

// Says why it's waiting as the wait begins, and whenever it comes to need a withdrawn piece.
fn Waiter.explain_wait(edit self) {
  if not @pace.has_waited or (@target is :needs_withdrawn and not @said.needs_withdrawn) {
    Log.line("testbed: waiting: {system.unquoted_line(@situation())}")
  }

  // A search that's undecided for a while, as after an edit, isn't the end of that need.
  if @target is not :unknown { @said.needs_withdrawn = @target is :needs_withdrawn }
}

fn Waiter.giving_up(self) -> Failure {
  Failure { kind: :gave_up, message: "gave up: {@situation()}" }
}

type TimeLimit { deadline: MonotonicTime, has_run_over: Bool = false }

// Returns whether to try a lab that has replaced one with no match. Even a late script tries one,
// so that its answer isn't out of date, but it doesn't follow edits for ever.
fn TimeLimit.allows_new_lab(edit self) -> Bool {
  if @has_run_over { return false }
  @has_run_over = Clock.monotonic() >= @deadline
  true
}

// The mark is one that this script placed, or comes after one in the queue.
spec fn is_ours_or_later(mark: Mark) -> Bool {
  any marks.place returned ours {
    ours.mark.ticket < mark.ticket
      or (ours.mark.ticket == mark.ticket and ours.mark.name <= mark.name)
  }
}

// This very lab was searched for the request, or was seen to have the match from an earlier one.
spec fn was_weighed(lab: Lab, request: Request) -> Bool {
  search.find_in_whole_lab(lab, request) called
    or search.with_routers(lab, request, _) returned some(_)
}

spec fn is_first_try() -> Bool {
  Waiter.await_next_look never called and marks.place never called
}

// The lab has been replaced since any search that ruled the request out.
spec fn is_no_refusal_owed() -> Bool {
  after search.find_in_whole_lab returned :impossible { inputs.LabFile.refresh returned true }
}

// Waits for a match to come free, and takes it.
pub fn borrow(lab_path: Path, lock_folder: Path, request: Request, patience: Patience) -> Grant {
  // It grants or refuses the request that was made, in the lab as it was last read.
  claim if succeeds {
    result.request == request and last inputs.read_lab returned latest and latest.lab == result.lab
  }

  claim before report.refusal(lab, refused) {
    refused == request and last inputs.read_lab returned latest and latest.lab == lab
  }

  claim before report.needs_unusable(lab, refused, _) {
    refused == request and last inputs.read_lab returned latest and latest.lab == lab
  }

  // However long the search took, it's not turned away for a lab that has been replaced meanwhile.
  claim if fails Failure { kind: :impossible | :lock_folder, .. } {
    inputs.is_checked_since_search()
  }

  // A request is queued only after a search of the whole lab. That goes for each edit of the lab
  // too, and for making a mark.
  claim before Waiter.await_next_look { search.find_in_whole_lab called }
  claim before inputs.LabFile.refresh(current, _) { was_weighed(current.lab, request) }
  claim before marks.place {
    last inputs.read_lab returned latest and was_weighed(latest.lab, request)
  }

  // Once that search has ruled it out, it isn't queued, unless the lab has been replaced since.
  claim before Waiter.await_next_look { is_no_refusal_owed() }
  claim is_no_refusal_owed() or fails Failure { kind: :impossible | :bad_input, .. }
  claim if fails Failure { kind: :impossible, .. } { report.refusal called }

  // Once it has begun to wait, no search keeps it from the lab for long, whatever its effort.
  claim before search.find(budget: budget) { is_short(budget) or is_first_try() }

  // A waiting script holds no equipment, whether it's pausing, searching or about to try again.
  claim before pause { locks.holds_nothing() }
  claim before inputs.LabFile.refresh { locks.holds_nothing() }
  claim before inputs.read_lab { locks.holds_nothing() }
  claim before search.find { locks.holds_nothing() }
  claim before locks.take_all { locks.holds_nothing() }
  claim never uses tasks except [pause, inputs.LabFile.refresh, inputs.read_lab]
  claim never uses Timer

  // There's no way round the claims about where a plan puts the mark.
  claim never uses marks.OwnMark.set_intent except [Waiter.await_next_look]

  // The marks were read with the routers already locked, and none on them had a better right.
  claim if succeeds {
    after locks.take_all returned :held(_) { marks.live returned _ }
  }

  claim if succeeds {
    last marks.live returned live_marks and every live in live_marks {
      every router in result.arrangement.routers {
        if live.covered.has(result.lab.routers[router].name) { is_ours_or_later(live.mark) }
      }
    }
  }

  // With the routers already locked, no record was found for any of them, or for a cable's port.
  claim if succeeds {
    after locks.take_all returned :held(_) {
      withdrawals.found_none(result.lab, result.arrangement)
    }
  }

  // The marks were read after that, so a restoration can't have slipped in between.
  claim if succeeds {
    after withdrawals.find_in returned _ { marks.live returned _ }
  }

  // It goes to the back of the queue only if its mark has been removed.
  claim before marks.place {
    after marks.place returned ours { was_missed(ours.mark) }
  }

  started = Clock.monotonic()
  var limit = TimeLimit { deadline: started + patience.wait }
  var lab_file = inputs.read_lab(lab_path)
  var waiter = Waiter { request, pace: Pace(patience.effort), lab: lab_file.lab }
  loop {
    invariant waiter.request == request and waiter.lab == lab_file.lab
    invariant last inputs.read_lab returned latest and latest.lab == waiter.lab

    invariant is_no_refusal_owed()
    invariant waiter.pace.has_waited or is_first_try()

    // Until the first search of the whole lab, one is due.
    invariant search.find_in_whole_lab called or waiter.is_search_due()

    // So is one after each edit.
    invariant was_weighed(waiter.lab, request) or waiter.is_search_due()

    // The mark may have moved, but it has the place that it was given.
    invariant if waiter.own_mark is some(own) {
      any marks.place returned ours {
        ours.mark.ticket == own.mark.ticket and ours.mark.name == own.mark.name
      }
    }

    // No mark of ours is forgotten while it's still in the folder.
    invariant after marks.place returned ours {
      (waiter.own_mark is some(own) and own.mark.name == ours.mark.name) or was_missed(ours.mark)
    }

    // It's opened anew each time, in case someone has replaced it.
    folder = io.Folder.open_to_edit(lock_folder)
    queues = match waiter.try_to_take(folder) {
      :granted(grant) => return grant
      :blocked(blocking) => blocking
    }

    prove locks.holds_nothing()
    looked_at = Clock.monotonic()
    waiter.seek_target(limit.deadline) catch refusal {
      // The lab may have been replaced during the search.
      if not lab_file.refresh(lab_path) { fail refusal }
      waiter.change_lab(lab_file.lab)
      if not limit.allows_new_lab() { fail waiter.giving_up() }
      continue
    }

    if Clock.monotonic() >= limit.deadline { fail waiter.giving_up() }
    waiter.explain_wait()
    waiter.pace.has_waited = true
    if Clock.monotonic() - started >= patience.mark_after {
      waiter.adopt_plan(folder)
      waiter.aim(queues)
      waiter.mark_target(folder)
    }

    // The pause varies, so that scripts which began together drift apart. Searching counts toward
    // it.
    next_look = min(looked_at + 1ms * (100 + Random.below(200)), limit.deadline)
    waiter.await_next_look(folder, max(next_look - Clock.monotonic(), 0s), limit.deadline)
    if lab_file.refresh(lab_path) { waiter.change_lab(lab_file.lab) }
  }
}
