// An index of the lab's cables by the routers that they join.
import ./arrangement { can_carry }
import ./lab { Lab }
import ./matching { Choices }

// For each router, the cables that lead to each of its neighbors.
pub data Wiring { cables: List<Map<Size, List<Size>>> }

// What each of the links between two roles needs.
pub type Bundle = List<List<Text>>

fn Wiring.add(edit self, from: Size, to: Size, cable: Size) {
  @cables[from].get_or_insert(to, []).push(cable)
}

pub fn Wiring.of(lab: Lab) -> Wiring {
  var wiring = Wiring { cables: List.filled(lab.routers.size, Map<Size, List<Size>>()) }
  for position, cable in lab.cables {
    wiring.add(cable.from.router, cable.to.router, position)
    wiring.add(cable.to.router, cable.from.router, position)
  }

  wiring
}

// Returns the cables between two routers that have all of `needs`.
pub fn Wiring.suitable(self, lab: Lab, from: Size, to: Size, needs: [Text]) -> Choices {
  between = @cables[from].get(to) else return Frozen.of(Set<Size>())
  Frozen.of(Set.of(between.filter(cable => can_carry(lab.cables[cable], needs))))
}

fn Wiring.has_cables_for(self, lab: Lab, from: Size, to: Size, bundle: Bundle) -> Bool {
  matching.one_each(bundle.map(needs => @suitable(lab, from, to, needs))) is not none
}

// Returns, for each router, the neighbors to which it has a separate cable for each link of the
// bundle.
pub fn Wiring.partners(self, lab: Lab, bundle: Bundle) -> List<List<Size>> {
  List.filled_by(@cables.size, from => {
    @cables[from].keys().filter(to => @has_cables_for(lab, from, to, bundle))
  })
}
