import ./lab as labs
import ./request as requests

const lab_text = """
  router r0 mx bgp
  router r1 mx
  router r2 ptx bgp
  cable r0:0 r1:0 fast
  cable r1:1 r0:1
  cable r1:2 r2:2 fast
  """

fn accepts(request: Str, routers: [Size], cables: [Size]) -> Bool {
  Arrangement { routers, cables }.is_valid(labs.parse(lab_text), requests.parse(request))
}

test "a role needs its features and its model" {
  expect accepts("router a mx bgp", [0], [])
  expect not accepts("router a mx bgp", [each(1, 2, 3)], [])
}

test "a role that names a router needs that one, and its features too" {
  var request = requests.parse("router a bgp")
  (name, router) = (each("r0", "r1", "r2", "R0", "r", "mx", "bgp"), each(0..3))
  request.roles[0].router = name
  expect Arrangement { routers: [router], cables: [] }.is_valid(labs.parse(lab_text), request)
    == (name == "r{router}" and router != 1)
}

test "a link needs a cable with its features, in either direction" {
  request = "router a\nrouter b\ncable a b fast"
  expect accepts(request, [0, 1], [0]) and accepts(request, [1, 0], [0])
  expect not accepts(request, [0, 1], [each(1, 2, 3)])
  expect not accepts(request, [0, 1], [])
}

test "nothing plays two parts" {
  expect not accepts("router a\nrouter b", [0, 0], [])

  request = "router a\nrouter b\ncable a b\ncable a b"
  expect accepts(request, [0, 1], [1, 0])
  expect not accepts(request, [0, 1], [0, 0])
}
