// The lab's routers and cables, and the text file that describes them.
import ./statements { Statement }

pub data Router { name: Text, model: Text, features: List<Text> }

// One end of a cable. `router` is a position in the lab's routers.
pub data Plug { router: Size, port: Text }

// A cable has no direction, and may join two ports of one router.
pub data Cable { from: Plug, to: Plug, features: List<Text> }

pub data Lab { routers: List<Router>, cables: List<Cable> }

// A router's name begins its lock file's, and Linux allows that 255 bytes with its ".lock".
const max_name_bytes = 250

fn is_router_name(name: Str) -> Bool {
  1 <= name.size <= max_name_bytes
    and name[0] is not '.' | '-'
    and name.bytes.all(b => b.is_letter() or b.is_digit() or b is '.' | '-' | '_')
}

fn parse_router(statement: Statement) -> Router {
  [name, model, ..] =
    statement.words else fail statement.mistake("expected: router NAME MODEL [FEATURE...]")
  if not is_router_name(name) {
    fail statement.mistake(
      "a router's name has up to {max_name_bytes} letters, digits, '_', '.' and '-', "
        + "and can't begin with '.' or '-'"
    )
  }

  Router { name, model, features: statement.words[2..] }
}

fn parse_plug(statement: Statement, word: Str, positions: Map<Text, Size>) -> Plug {
  (name, rest) = word.cut(':')
  port = rest else ""
  if port.is_empty() {
    fail statement.mistake("expected ROUTER:PORT, and not {word}")
  }

  router = positions.get(name) else fail statement.mistake("there's no router named {name}")
  Plug { router, port }
}

pub fn parse(text: Str) -> Lab {
  // Otherwise one router could play two parts, from two positions.
  claim if succeeds { result.routers.all_distinct(router => router.name) }

  lines = statements.parse(text)
  var routers = List<Router>(), positions = Map<Text, Size>()
  for statement in lines.filter(line => line.keyword == "router") {
    router = parse_router(statement)
    if positions.has(router.name) { fail statement.mistake("{router.name} is listed twice") }
    positions[router.name] = routers.size
    routers.push(router)
  }

  var cables = List<Cable>(), used_ports = Set<Text>()
  for statement in lines.filter(line => line.keyword == "cable") {
    [from, to, ..] = statement.words
      else fail statement.mistake("expected: cable ROUTER:PORT ROUTER:PORT [FEATURE...]")
    cables.push(Cable {
      from: parse_plug(statement, from, positions),
      to: parse_plug(statement, to, positions),
      features: statement.words[2..],
    })

    for end in statement.words[..2] {
      if used_ports.has(end) { fail statement.mistake("{end} already has a cable") }
      used_ports.add(end)
    }
  }

  Lab { routers, cables }
}

pub fn Lab.positions(self) -> List<Size> { List.filled_by(@routers.size, router => Size(router)) }

// A port's name as a piece, which is how the lab's file spells it.
pub fn Lab.port_name(self, plug: Plug) -> Text { "{@routers[plug.router].name}:{plug.port}" }

// Returns each router and each port that has a cable, with the routers that a test has to hold to
// use it.
pub fn Lab.pieces(self) -> Map<Text, List<Text>> {
  var pieces = Map<Text, List<Text>>()
  for router in @routers { pieces[router.name] = [router.name] }
  for cable in @cables {
    ends: List<Text> = [@routers[cable.from.router].name, @routers[cable.to.router].name]
    pieces[@port_name(cable.from)] = ends
    pieces[@port_name(cable.to)] = ends
  }

  pieces
}

// The price of the only router of its model.
pub const top_price = 1_000_000_000

// Returns a price for each router, which is its share of the lab's stock of that model.
pub fn Lab.prices(self) -> List<Int> {
  var stock = Map<Text, Int>()
  for router in @routers { stock.increment(router.model) }
  @routers.map(router => top_price / (stock.get(router.model) else panic("it was counted")))
}
