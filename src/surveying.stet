// Each look at the lab begins with a survey of the lock folder.
part of borrow

// A collision may be with a script that was only looking, or that has backed out too. After this
// many, a router counts as taken even though it looks free, as one with a shared lock does.
const collisions_per_router = 3

// What the last survey found. Routers and cables are positions in the waiter's lab.
data Survey {
  unusable: Set<Size> = Set(),
  withdrawn: Withdrawn = Withdrawn {},
  // Whether each router was held or unusable.
  is_held: List<Bool> = [],
  // If this script had a mark, how many were ahead, and the restorations that were under way.
  place_in_queue: Size = 0,
  notices: List<Notice> = [],
}

// For each of the lab's routers, how many come before this script: its holder, and earlier marks.
// An unusable or withdrawn router counts as held.
type Queues = List<Size>

fn Waiter.usable(self) -> List<Size> {
  @lab.positions().filter(router => not @seen.unusable.has(router))
}

// Returns the usable routers that aren't among those `withdrawn`.
fn Waiter.in_service(self, withdrawn: Withdrawn) -> List<Size> {
  claim every router: Size {
    result.has(router)
      == (router < @lab.routers.size
        and not @seen.unusable.has(router)
        and not withdrawn.routers.has(router))
  }

  @lab.positions()
    .filter(router => not @seen.unusable.has(router) and not withdrawn.routers.has(router))
}

fn Waiter.marks_ahead(self, live_marks: [LiveMark], router: Text) -> Size {
  marks.count_ahead(live_marks, @own_mark?.mark, router)
}

fn Waiter.queues(self, withdrawn: Withdrawn, marks_on: fn(Text) -> Size) -> Queues {
  @lab.positions().map(position => {
    holders = if @seen.is_held[position] or withdrawn.routers.has(position) { 1 } else { 0 }
    holders + marks_on(@lab.routers[position].name)
  })
}

// Gives up a target that needs an unusable router. The mark stays, until there's another.
fn Waiter.note_unusable(edit self, states: [locks.State]) {
  claim every router, state in states { @seen.unusable.has(router) == (state is :unusable(_)) }

  var unusable = Set<Size>()
  for router, state in states {
    :unusable(error) = state else continue
    unusable.add(router)
    name = @lab.routers[router].name
    if not @said.unusable.has(name) { report.name_unusable(name, error) }
    @said.unusable.add(name)
  }

  if unusable == @seen.unusable { return }
  var kept = @target.arrangement()
  if kept is some(target) and not avoids(target.routers, unusable) { kept = none }
  (@seen.unusable, @target) = (unusable, Target.of(kept))
  @pace.start_again()
}

// Gives up a target that needs a withdrawn piece, unless other cables between its routers will do.
fn Waiter.note_withdrawn(edit self, withdrawn: Withdrawn) {
  if withdrawn == @seen.withdrawn { return }
  var kept = @target.arrangement()
  if kept is some(target) and not withdrawn.spares(target) {
    rewired = search.rewired(@lab, @request, target.routers, withdrawn.cables)
    kept = if rewired is some(other) and withdrawn.spares(other) { other } else { none }
  }

  (@seen.withdrawn, @target, @ruled_out) = (withdrawn, Target.of(kept), none)
  @pace.allow_turn()
}

fn Waiter.survey(edit self, folder: io.Folder, collisions: [Text]) -> Queues {
  claim if (old self).is_search_due() { @is_search_due() }

  // It never sees a piece as restored, and goes by marks from before that.
  claim if succeeds {
    after withdrawals.in_lab returned _ { marks.live returned _ }
  }

  // Notices are read before records, or a plan could be dropped just as its pieces came back.
  @seen.notices = if @own_mark is none {
    []
  } else {
    restorations.live(folder, folder.list_names())
  }

  @note_withdrawn(withdrawals.in_lab(folder, @lab, @promised_to_others()))
  live_marks = marks.live(folder)
  if @own_mark is some(own) {
    @seen.place_in_queue = live_marks.count(live => live.mark.is_before(own.mark))

    // If someone has removed our mark, others can't see it, so it mustn't outrank theirs.
    if not live_marks.any(live => live.mark.name == own.mark.name) {
      (@own_mark, @seen.notices) = (none, [])
    }
  }

  states = @lab.routers.map(router => locks.look(folder, router.name))
  @note_unusable(states)
  @seen.is_held = @lab.positions().map(position => {
    router = @lab.routers[position]
    is_contested = collisions.count(name => name == router.name) >= collisions_per_router
    is_contested or states[position] is not :free
  })

  @queues(@seen.withdrawn, router => @marks_ahead(live_marks, router))
}
