// Labs and requests that make the search work hard.

// The lines of a lab in which each spine is cabled to each leaf.
pub fn fabric(spines: Int, leaves: Int) -> List<Text> {
  var lines = List.filled_by(spines, spine => "router s{spine} spine")
  lines.append(List.filled_by(leaves, leaf => "router l{leaf} leaf"))
  for spine in 0..spines {
    for leaf in 0..leaves { lines.push("cable s{spine}:{leaf} l{leaf}:{spine}") }
  }

  lines
}

pub fn paired_fabric(spines: Int, leaves: Int) -> List<Text> {
  fabric(spines, leaves) + List.filled_by(leaves / 2, i => "cable l{2 * i}:peer l{2 * i + 1}:peer")
}

// The lines of a request in which each edge is cabled to each hub.
pub fn fan(hubs: Int, edges: Int) -> List<Text> {
  var lines = List.filled_by(hubs, hub => "router h{hub}")
  for edge in 0..edges {
    lines.push("router e{edge}")
    for hub in 0..hubs { lines.push("cable e{edge} h{hub}") }
  }

  lines
}

// A fan whose edges each have a router of their own beyond them, so that they aren't twins.
pub fn fan_with_tails(hubs: Int, edges: Int) -> List<Text> {
  fan(hubs, edges) + List.filled_by(edges, edge => "router t{edge}\ncable e{edge} t{edge}")
}
