// An index of the lab's cables by the routers that they join.
import ./arrangement { can_carry, has_no_repeats, has_none_of }
import ./lab { Lab }
import ./matching { Choices }

// For each router, the cables that lead to each of its neighbors, apart from those `left_out`.
pub data Wiring { cables: List<Map<Size, List<Size>>>, left_out: Set<Size> }

// What each of the links between two roles needs.
pub type Bundle = List<List<Text>>

spec fn Wiring.lists(self, from: Size, to: Size, cable: Int) -> Bool {
  from < @cables.size and @cables[from].get(to) is some(between) and between.has(cable)
}

// The lab's first `count` cables are listed at both of their ends, unless they're left out.
pub spec fn Wiring.covers(self, lab: Lab, count: Int) -> Bool {
  every at, cable in lab.cables {
    if at < count and not @left_out.has(at) {
      @lists(cable.from.router, cable.to.router, at)
        and @lists(cable.to.router, cable.from.router, at)
    }
  }
}

pub spec fn serves(lab: Lab, cable: Size, from: Size, to: Size, needs: [Text]) -> Bool {
  if cable >= lab.cables.size { return false }
  ends = (lab.cables[cable].from.router, lab.cables[cable].to.router)
  (ends == (from, to) or ends == (to, from))
    and every need in needs { lab.cables[cable].features.has(need) }
}

// `cables` has a separate cable between two routers for each link of the bundle.
pub spec fn wires(
  lab: Lab,
  left_out: Set<Size>,
  cables: [Size],
  from: Size,
  to: Size,
  bundle: [List<Text>],
) -> Bool {
  0 < cables.size == bundle.size
    and has_no_repeats(cables)
    and has_none_of(cables, left_out)
    and every at in 0..bundle.size { serves(lab, cables[at], from, to, bundle[at]) }
}

// `partners` misses no two routers that have the cables for the bundle, without those `left_out`.
pub spec fn has_every_pair(
  lab: Lab,
  left_out: Set<Size>,
  bundle: [List<Text>],
  partners: [List<Size>],
) -> Bool {
  every from: Size {
    every to: Size {
      every cables: List<Size> {
        if wires(lab, left_out, cables, from, to, bundle) {
          from < partners.size and partners[from].has(to)
        }
      }
    }
  }
}

fn Wiring.add(edit self, from: Size, to: Size, cable: Size) {
  @cables[from].get_or_insert(to, []).push(cable)
}

pub fn Wiring.of(lab: Lab, left_out: Set<Size>) -> Wiring {
  claim result.covers(lab, lab.cables.size) and identical(result.left_out, left_out)

  var wiring = Wiring { cables: List.filled(lab.routers.size, Map<Size, List<Size>>()), left_out }
  for position, cable in lab.cables {
    invariant wiring.covers(lab, position)

    if left_out.has(position) { continue }
    wiring.add(cable.from.router, cable.to.router, position)
    wiring.add(cable.to.router, cable.from.router, position)
  }

  wiring
}

// Returns the cables between two routers that have all of `needs`.
pub fn Wiring.suitable(self, lab: Lab, from: Size, to: Size, needs: [Text]) -> Choices {
  claim if @covers(lab, lab.cables.size) {
    every cable: Size {
      if serves(lab, cable, from, to, needs) and not @left_out.has(cable) { result.has(cable) }
    }
  }

  between = @cables[from].get(to) else return Frozen.of(Set<Size>())
  Frozen.of(Set.of(between.filter(cable => can_carry(lab.cables[cable], needs))))
}

fn Wiring.has_cables_for(self, lab: Lab, from: Size, to: Size, bundle: Bundle) -> Bool {
  proved require @covers(lab, lab.cables.size)
  claim every cables: List<Size> {
    if wires(lab, @left_out, cables, from, to, bundle) { result }
  }

  choices = bundle.map(needs => @suitable(lab, from, to, needs))

  matching.one_each(choices) is not none
}

fn Wiring.partners_of(self, lab: Lab, from: Size, bundle: Bundle) -> List<Size> {
  proved require @covers(lab, lab.cables.size)
  claim every to: Size {
    every cables: List<Size> {
      if wires(lab, @left_out, cables, from, to, bundle) { result.has(to) }
    }
  }

  neighbors = @cables[from].keys()
  var partners = List<Size>()
  for at, neighbor in neighbors {
    invariant every to in neighbors[..at] {
      every cables: List<Size> {
        if wires(lab, @left_out, cables, from, to, bundle) { partners.has(to) }
      }
    }

    if @has_cables_for(lab, from, neighbor, bundle) { partners.push(neighbor) }
  }

  partners
}

// Returns, for each router, the neighbors to which it has a separate cable for each link of the
// bundle.
pub fn Wiring.partners(self, lab: Lab, bundle: Bundle) -> List<List<Size>> {
  proved require @covers(lab, lab.cables.size)
  claim has_every_pair(lab, @left_out, bundle, result)

  List.filled_by(@cables.size, from => @partners_of(lab, from, bundle))
}
