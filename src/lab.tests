import ./statements { Mistake }

test "a cable may come before its routers, and a port may have a colon" {
  expect parse("cable b:et-0/0/1:2 a:e0 fast\nrouter a mx bgp\nrouter b ptx") == Lab {
    routers: [
      Router { name: "a", model: "mx", features: ["bgp"] },
      Router { name: "b", model: "ptx", features: [] },
    ],
    cables: [
      Cable {
        from: Plug { router: 1, port: "et-0/0/1:2" },
        to: Plug { router: 0, port: "e0" },
        features: ["fast"],
      },
    ],
  }
}

type Word = bgp | mpls | fast | router | cable

fn names(words: [Word]) -> List<Text> { words.map(word => copy word.name) }

test "a lab reads back as it was written" (
  kinds: List<(Word, List<Word>)>,
  ends: List<(u8, u8, List<Word>)>,
) {
  var lab = Lab { routers: [], cables: [] }, text = ""
  for at, (model, words) in kinds {
    features = names(words)
    lab.routers.push(Router { name: "r{at}", model: model.name, features })
    text.add("router r{at} {model.name} {features.join(" ")}\n")
  }

  for at, (a, b, words) in ends {
    if kinds.is_empty() { break }
    from = Plug { router: Int(a) % kinds.size, port: "a{at}" }
    to = Plug { router: Int(b) % kinds.size, port: "b{at}" }
    features = names(words)
    lab.cables.push(Cable { from, to, features })
    text.add("cable r{from.router}:a{at} r{to.router}:b{at} {features.join(" ")} # a note\n")
  }

  expect parse(text) == lab
}

fn complaint(last_line: Str) -> Text {
  _ = parse("router a mx\nrouter b mx\ncable a:0 b:0\n{last_line}") catch Mistake(mistake) {
    expect mistake.line == 4
    return mistake.message
  }

  "none"
}

test complaint {
  "router c"      => "expected: router NAME MODEL [FEATURE...]"
  "router a ptx"  => "a is listed twice"
  "cable a:1"     => "expected: cable ROUTER:PORT ROUTER:PORT [FEATURE...]"
  "cable a:1 b"   => "expected ROUTER:PORT, and not b"
  "cable a: b:1"  => "expected ROUTER:PORT, and not a:"
  "cable a:1 c:1" => "there's no router named c"
  "cable b:1 a:0" => "a:0 already has a cable"
  "cable a:1 a:1" => "a:1 already has a cable"
  "cable a:1 a:2" => "none"
}

test "a router's name has to suit a lock file" {
  name = each("../x", "x/y", ".x", "-x", "x:y", "é", "x".repeat(251))
  expect complaint("router {name} mx").starts_with("a router's name")
  expect complaint("router {"x".repeat(250)} mx") == "none"
}
