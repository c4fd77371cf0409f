// Gets hold of an arrangement, while other scripts and strangers try for the same routers.
import io
import system
import tasks
import ./arrangement { Arrangement, satisfies }
import ./failure { Failure }
import ./lab { Lab }
import ./locks { Lock }
import ./report
import ./request { Request }
import ./search

// An arrangement, and the locks on its routers.
pub type Grant {
  pub readonly lab: Lab,
  pub readonly request: Request,
  pub readonly arrangement: Arrangement,
  pub readonly locks: List<Lock>,
}
  claim satisfies(@lab, @request, @arrangement)

pub data Patience { wait: Duration, effort: Int }

// A collision may be with a script that was only looking, or that has backed out too. After this
// many, a router counts as taken even though it looks free, as one with a shared lock does.
const collisions_per_router = 3

fn free_routers(folder: io.Folder, lab: Lab, collisions: [Text]) -> List<Size> {
  var free = List<Size>()
  for position, router in lab.routers {
    is_contested = collisions.count(name => name == router.name) >= collisions_per_router
    if not is_contested and not locks.is_taken(folder, router.name) { free.push(position) }
  }

  free
}

// What a script knows between its tries. It has no room for a lock on a router.
type Waiter {
  lab: Lab,
  request: Request,
  effort: Int,
  // A match in the whole lab, which shows that the request is worth waiting for.
  target: Arrangement? = none,
  // The effort for the next search of the whole lab, or none if there's no time for another.
  target_effort: Int?,
  // The free routers at the last search that found nothing, so that it isn't repeated.
  searched_in_vain: List<Size>? = none,
}
  claim if @target is some(target) { satisfies(@lab, @request, target) }

fn Waiter.new(lab: Lab, request: Request, effort: Int) -> Waiter {
  Waiter { lab, request, effort, target_effort: effort }
}

fn Waiter.choose(edit self, free: List<Size>) -> Arrangement? {
  claim if result is some(arrangement) { satisfies(@lab, @request, arrangement) }

  if @searched_in_vain != free {
    if search.find(@lab, @request, free, @lab.prices(), @effort) is :found(arrangement) {
      return arrangement
    }

    @searched_in_vain = free
  }

  // The target may have taken more effort to find than that search had.
  target = try @target
  if target.routers.all(router => free.has(router)) { target } else { none }
}

// Tries matches among the free routers, until it holds one or there's none left.
fn Waiter.try_to_take(edit self, folder: io.Folder) -> Grant? {
  var collisions = List<Text>()
  loop {
    arrangement = try @choose(free_routers(folder, @lab, collisions))
    match locks.take_all(folder, arrangement.router_names(@lab)) {
      :held(held) => return Grant { lab: @lab, request: @request, arrangement, locks: held }
      :collided(router) => collisions.push(router)
    }

    _ = tasks.sleep(1ms * (1 + Random.below(10)))
  }
}

// Returns twice the effort of a search that was undecided, if there's time for that.
fn more_effort(effort: Int, took: Duration, time_left: Duration) -> Int? {
  if took * 2 <= time_left { effort.checked_mul(2) } else { none }
}

// Fails if the search proves that the whole lab has no match.
fn Waiter.seek_target(edit self, deadline: MonotonicTime) {
  if @target is not none { return }
  effort = @target_effort else return
  started = Clock.monotonic()
  match search.find_in_whole_lab(@lab, @request, effort) {
    :found(target) => @target = target
    :impossible => fail report.refusal(@lab, @request)
    :undecided => {
      now = Clock.monotonic()
      @target_effort = more_effort(effort, now - started, deadline - now)
    }
  }
}

fn Waiter.situation(self) -> Str {
  if @target is none {
    "the search hasn't decided whether the lab has a match"
  } else {
    "every match is in use"
  }
}

// Waits for a match to come free, and takes it.
pub fn borrow(lab: Lab, lock_folder: Path, request: Request, patience: Patience) -> Grant {
  deadline = Clock.monotonic() + patience.wait
  var waiter = Waiter.new(lab, request, patience.effort), has_waited = false
  loop {
    // It's opened anew each time, in case someone has replaced it.
    folder = io.Folder.open_to_edit(lock_folder)
    if waiter.try_to_take(folder) is some(grant) { return grant }
    waiter.seek_target(deadline)

    time_left = deadline - Clock.monotonic()
    if time_left <= 0s {
      fail Failure { kind: :gave_up, message: "gave up: {waiter.situation()}" }
    }

    if not has_waited {
      Log.line("testbed: waiting: {system.unquoted_line(waiter.situation())}")
    }

    has_waited = true

    // The pause varies, so that scripts which began together drift apart.
    _ = tasks.sleep(min(1ms * (100 + Random.below(200)), time_left))
  }
}
