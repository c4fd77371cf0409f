// The example lab, some edits of it, and requests to make of it.

pub const example_lab: [u8] = embed "../../examples/lab.txt"

pub const triangle: [u8] = embed "../../examples/triangle.txt"

pub const example_routers: List<Text> = ["ash", "birch", "cedar", "elm", "oak"]

// The example lab's cables, by their ports.
pub const example_cables: List<(Text, Text)> = [
  ("oak:et0", "ash:et0"),
  ("oak:xe0", "birch:xe0"),
  ("ash:xe1", "birch:xe1"),
  ("birch:xe2", "cedar:xe2"),
  ("birch:xe3", "elm:xe3"),
  ("cedar:et1", "elm:et1"),
]

// It's none half of the time.
pub fn one_router_or_none(choice: u8) -> List<Text> {
  if example_routers.get(choice % 10) is some(router) { [router] } else { [] }
}

// The example lab with a spare router and its cable listed first, so that every position changes.
pub fn with_spare() -> Text {
  "router fir ex4300\ncable fir:0 ash:0\n{example_lab.utf8_lossy()}"
}

// The example lab, with the triangle's two fast cables replaced by these.
pub fn recabled(cables: Str) -> Text {
  example_lab.utf8_lossy().lines().filter(line => not line.ends_with("fast")).join("\n")
    + "\n{cables}"
}

// A request for the example lab's only MX204 with MPLS.
pub const cedar_only = "router a mx204 mpls"

// A request that only cedar and elm can satisfy.
pub const needs_elm = "router a mx204 mpls\nrouter b mx204\ncable a b fast"

// A request that has no match, though only a search can show that.
pub const square =
  "router a\nrouter b\nrouter c\nrouter d\ncable a b\ncable b c\ncable c d\ncable d a"

// Requests, and the routers of all their matches in the example lab. The best comes first, with its
// routers in the order that they're granted.
pub table Job | request: Str                         | match_list: Str {
  triangle    | "router a bgp\nrouter b bgp\nrouter c bgp\ncable a b fast\ncable b c\ncable c a" | "cedar elm birch,ash oak birch"
  pair        | "router a\nrouter b\ncable a b fast" | "cedar elm,ash oak"
  mpls        | "router a mpls"                      | "cedar,oak"
  macsec      | "router a macsec"                    | "oak"
  mx204       | "router a mx204"                     | "ash,birch,cedar,elm"
  impossible  | "router a macsec\nrouter b macsec"   | ""
}

// Returns the matches that need none of these pieces. Each has all the cables between its routers.
pub fn Job.matches_without(self, pieces: [Text]) -> List<List<Text>> {
  matches = @match_list.split(',').map(names => names.words().map(word => copy word))
  matches.filter(routers => {
    cables = example_cables.filter(
      ((from, to)) => routers.has(from.cut(':').0) and routers.has(to.cut(':').0)
    )
    needed = routers + cables.flat_map(((from, to)) => [from, to])
    not routers.is_empty() and not needed.any(piece => pieces.has(piece))
  })
}
