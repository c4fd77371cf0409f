import random
import ./fabrics { fabric, fan, paired_fabric }
import ./lab as labs
import ./request as requests

fn find_in(lab_text: Str, request_text: Str) -> Answer {
  var solver = Solver()
  find_in_whole_lab(
    labs.parse(lab_text),
    requests.parse(request_text),
    Budget { steps: 10_000 },
    edit solver,
  )
}

const pair = "router x mx\nrouter y mx\n"

test "a plain link leaves the fast cable to the link that needs it" {
  lab = pair + "cable x:0 y:0 fast\ncable x:1 y:1"
  expect find_in(lab, "router a\nrouter b\ncable a b\ncable b a fast")
    == :found(Arrangement { routers: [0, 1], cables: [1, 0] })
  expect find_in(lab, "router a\nrouter b\ncable a b fast\ncable b a fast") == :impossible
}

test "a loop on one router isn't a link between two" {
  lab = pair + "cable y:0 y:1"
  expect find_in(lab, "router a\ncable a a") == :found(Arrangement { routers: [1], cables: [0] })
  expect find_in(lab, "router a\nrouter b\ncable a b") == :impossible
}

test "an empty lab satisfies nothing" { expect find_in("", "router a") == :impossible }

test "a common router is passed over if its only neighbor is rare" {
  lab = "router x mx\nrouter rare ptx\nrouter y mx\nrouter z mx\ncable x:0 rare:0\ncable y:0 z:0"
  expect find_in(lab, "router a\nrouter b\ncable a b")
    == :found(Arrangement { routers: [2, 3], cables: [1] })
}

fn a_fast_pair_on(lab_text: Str) -> Arrangement? {
  request = requests.parse("router a bgp\nrouter b\ncable a b fast")
  with_routers(labs.parse(lab_text), request, ["y", "x"])
}

test a_fast_pair_on {
  "router x mx\nrouter y mx bgp\ncable x:0 y:0\ncable x:1 y:1 fast" => Arrangement { routers: [1, 0], cables: [1] }
  "router x mx\nrouter y mx bgp\ncable x:0 y:0"                     => none
  "router x mx bgp\nrouter y mx\ncable x:1 y:1 fast"                => none
  "router z mx\nrouter y mx bgp\ncable z:1 y:1 fast"                => none
}

test "a cable that's left out gives way to a parallel one" {
  lab = labs.parse(pair + "cable x:0 y:0\ncable x:1 y:1")
  request = requests.parse("router a\nrouter b\ncable a b")
  expect rewired(lab, request, [0, 1], Set.of([0]))?.cables == [1]
  expect rewired(lab, request, [0, 1], Set.of([0, 1])) is none
}

// A slow and obvious model. It tries every router in every role, and every cable for every link.

fn model_can_wire(lab: Lab, links: [requests.Link], cast: [Size], used: [Size]) -> Bool {
  link = links.first() else return true
  wanted = [cast[link.from], cast[link.to]].sorted()
  for position, cable in lab.cables {
    fits = not used.has(position)
      and [cable.from.router, cable.to.router].sorted() == wanted
      and Set.of(cable.features).has_all(Set.of(link.needs))
    if fits and model_can_wire(lab, links[1..], cast, used + [position]) { return true }
  }

  false
}

fn model_casts(lab: Lab, request: Request, usable: [Size], begun: [Size]) -> List<List<Size>> {
  role = request.roles.get(begun.size) else {
    return if model_can_wire(lab, request.links, begun, []) { [begun] } else { [] }
  }

  var casts = List<List<Size>>()
  for position in usable {
    router = lab.routers[position]
    if not begun.has(position)
        and (role.router else router.name) == router.name
        and Set.of(router.features + [router.model]).has_all(Set.of(role.needs)) {
      casts.append(model_casts(lab, request, usable, begun + [position]))
    }
  }

  casts
}

// Each router counts for its share of its model's stock, in sixtieths.
fn model_rarity(lab: Lab, cast: [Size]) -> Int {
  cast.sum(router => 60 / lab.routers.count(other => other.model == lab.routers[router].model))
}

fn some_words(edit rng: random.Rng, words: [Str], one_in: Int) -> Text {
  var text = ""
  for word in words {
    if rng.below(one_in) == 0 { text.add(" {word}") }
  }

  text
}

fn random_lab(edit rng: random.Rng) -> Lab {
  size = 3 + rng.below(4)
  var text = ""
  for router in 0..size {
    text.add("router r{router} m{rng.below(3)}{some_words(edit rng, ["bgp", "mpls"], 2)}\n")
  }

  for cable in 0..rng.below(20) {
    ends = "r{rng.below(size)}:a{cable} r{rng.below(size)}:b{cable}"
    text.add("cable {ends}{some_words(edit rng, ["fast", "long"], 2)}\n")
  }

  labs.parse(text)
}

fn random_request(edit rng: random.Rng) -> Request {
  size = 1 + rng.below(4)
  var text = ""
  for role in 0..size {
    text.add("router p{role}{some_words(edit rng, ["bgp", "mpls", "m0"], 8)}\n")
  }

  for _ in 0..rng.below(6) {
    ends = "p{rng.below(size)} p{rng.below(size)}"
    text.add("cable {ends}{some_words(edit rng, ["fast", "long"], 5)}\n")
  }

  requests.parse(text)
}

// Adds a role that's cabled as one of the others is, and usually has its needs too.
fn add_twin(edit rng: random.Rng, edit request: Request) {
  (original, twin) = (rng.below(request.roles.size), request.roles.size)
  needs = if rng.below(4) == 0 { List<Text>() } else { request.roles[original].needs }
  request.roles.push(Role { name: "p{twin}", needs })
  for link in request.links.filter(link => link.from == original or link.to == original) {
    request.links.push(requests.Link {
      from: if link.from == original { twin } else { link.from },
      to: if link.to == original { twin } else { link.to },
      needs: link.needs,
    })
  }
}

test "the search agrees with trying everything" (seed: Int) {
  var rng = random.new(seed), solver = Solver()
  for round in 0..80 {
    lab = random_lab(edit rng)
    var request = random_request(edit rng)
    if round >= 40 {
      for _ in 0..=rng.below(2) { add_twin(edit rng, edit request) }
    }

    // Half of the rounds name some routers, which may be missing from the lab or named twice.
    for edit role in request.roles {
      if round % 40 >= 20 and rng.below(3) == 0 {
        role.router = "r{rng.below(lab.routers.size + 1)}"
      }
    }

    usable = lab.positions().filter(_ => rng.below(8) > 0)
    var left_out = Set<Size>(), remaining = Lab { ..lab, cables: [] }
    leaves_some_out = rng.below(2) == 0
    for at, cable in lab.cables {
      if leaves_some_out and rng.below(4) == 0 {
        left_out.add(at)
      } else {
        remaining.cables.push(cable)
      }
    }

    casts = model_casts(remaining, request, usable, [])

    // Half of the searches are stopped and taken up again, many times.
    budget = Budget { steps: if round % 2 == 0 { 10_000 } else { 1 + rng.below(10) } }
    var answer = Answer.undecided
    for _ in 0..10_000 / budget.steps {
      answer = find(lab, request, usable, left_out, lab.prices(), budget, edit solver)
      if answer is not :undecided { break }
    }

    if answer is :found(arrangement) {
      expect casts.has(arrangement.routers) and not left_out.has_any(Set.of(arrangement.cables))
      expect model_rarity(lab, arrangement.routers)
        == casts.map(cast => model_rarity(lab, cast)).min()
    } else {
      expect answer == :impossible and casts.is_empty()
    }
  }
}

const default_budget = Budget.whole(10_000_000)

// Returns none if no match is found.
fn spines_taken(lab_lines: [Text], request_lines: [Text], budget: Budget) -> Int? {
  (lab, request) = (labs.parse(lab_lines.join("\n")), requests.parse(request_lines.join("\n")))
  var solver = Solver()
  :found(arrangement) = find_in_whole_lab(lab, request, budget, edit solver) else return none
  arrangement.routers.count(router => lab.routers[router].model == "spine")
}

test "a fan is found in a fabric whose leaves are cabled in pairs" {
  expect spines_taken(paired_fabric(8, 48), fan(each(3, 4), 9), default_budget) is not none
}

test "a fan takes no more spines than it needs" {
  (hubs, edges) = (each(2..=4), each(2..=12))
  expect spines_taken(paired_fabric(8, 48), fan(hubs, edges), default_budget) == min(hubs, edges)
}

test "roles that could swap places never hide the cheapest match, in whatever order they come" (
  seed: Int,
) {
  var rng = random.new(seed)
  (spines, hubs, edges) = (4 + rng.below(7), 2 + rng.below(3), 2 + rng.below(11))
  var lab = paired_fabric(spines, 2 * (8 + rng.below(17))), request = fan(hubs, edges)
  rng.shuffle(edit lab)
  rng.shuffle(edit request)

  // No leaf is cabled to two others, so either the hubs or the edges all have to be spines.
  expect spines_taken(lab, request, default_budget) == min(hubs, edges)
}

test "the hunt ends at the greatest effort, in a fabric whose routers are all alike" {
  size = each(5, 6)
  pairs = List.filled_by(size, i => "router a{i}\nrouter b{i}\ncable a{i} b{i}")
  expect spines_taken(fabric(size, 48), pairs, Budget.whole(Int.max_value())) == size
}

test "too many pairs for a fabric's spines are refused at the default effort" {
  (spines, leaves) = each((4, 20), (5, 48))
  pairs = List.filled_by(spines + 1, i => "router a{i}\nrouter b{i}\ncable a{i} b{i}")
  (lab, request) = (labs.parse(fabric(spines, leaves).join("\n")), requests.parse(pairs.join("\n")))
  var solver = Solver()
  expect find_in_whole_lab(lab, request, default_budget, edit solver) == :impossible
}
