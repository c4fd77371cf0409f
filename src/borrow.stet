// Gets hold of an arrangement, while other scripts and strangers try for the same routers.
import io
import tasks
import ./arrangement { Arrangement, satisfies }
import ./failure { Failure }
import ./lab { Lab }
import ./locks { Lock }
import ./report
import ./request { Request }
import ./search

// An arrangement, and the locks on its routers.
pub type Grant {
  pub readonly lab: Lab,
  pub readonly request: Request,
  pub readonly arrangement: Arrangement,
  pub readonly locks: List<Lock>,
}
  claim satisfies(@lab, @request, @arrangement)

// A collision may be with a script that was only looking, or that has backed out too. After this
// many, a router counts as taken even though it looks free, as one with a shared lock does.
const collisions_per_router = 3

fn free_routers(folder: io.Folder, lab: Lab, collisions: [Text]) -> List<Size> {
  var free = List<Size>()
  for position, router in lab.routers {
    is_contested = collisions.count(name => name == router.name) >= collisions_per_router
    if not is_contested and not locks.is_taken(folder, router.name) { free.push(position) }
  }

  free
}

// Tries matches among the free routers, until it holds one or there's none left.
fn try_to_take(folder: io.Folder, lab: Lab, request: Request, effort: Int) -> Grant? {
  var collisions = List<Text>()
  loop {
    free = free_routers(folder, lab, collisions)
    :found(arrangement) = search.find(lab, request, free, lab.prices(), effort) else return none
    match locks.take_all(folder, arrangement.router_names(lab)) {
      :held(held) => return Grant { lab, request, arrangement, locks: held }
      :collided(router) => collisions.push(router)
    }

    _ = tasks.sleep(1ms * (1 + Random.below(10)))
  }
}

pub fn borrow(lab: Lab, lock_folder: Path, request: Request, effort: Int) -> Grant {
  folder = io.Folder.open_to_edit(lock_folder)
  if try_to_take(folder, lab, request, effort) is some(grant) { return grant }
  if search.find_in_whole_lab(lab, request, effort) is :impossible {
    fail report.refusal(lab, request)
  }

  fail Failure { kind: :gave_up, message: "no match came free in time" }
}
