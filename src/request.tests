expect parse("cable b a fast\nrouter a bgp mx\nrouter b") == Request {
  roles: [Role { name: "a", needs: ["bgp", "mx"] }, Role { name: "b", needs: [] }],
  links: [Link { from: 1, to: 0, needs: ["fast"] }],
}

type Word = bgp | mpls | fast | router | cable
type Roles = List<List<Word>> where it.size > 0

fn names(words: [Word]) -> List<Text> { words.map(word => copy word.name) }

test "a request reads back as it was written" (roles: Roles, links: List<(u8, u8, List<Word>)>) {
  var request = Request { roles: [], links: [] }, text = ""
  for at, words in roles {
    request.roles.push(Role { name: "p{at}", needs: names(words) })
    text.add("router p{at} {names(words).join(" ")}\n")
  }

  for (a, b, words) in links {
    link = Link { from: Int(a) % roles.size, to: Int(b) % roles.size, needs: names(words) }
    request.links.push(link)
    text.add("cable p{link.from} p{link.to} {link.needs.join(" ")} # a note\n")
  }

  expect parse(text) == request
}

fn complaint(text: Str) -> Text {
  _ = parse(text) catch Mistake(mistake) { return "{mistake.line else 0}: {mistake.message}" }
  "none"
}

test complaint {
  "# nothing"           => "0: it asks for no router"
  "router"              => "1: expected: router ROLE [FEATURE...]"
  "router a=b"          => "1: a role's name has only letters, digits and '_'"
  "router a\nrouter a"  => "2: a is listed twice"
  "router a\ncable a"   => "2: expected: cable ROLE ROLE [FEATURE...]"
  "router a\ncable a b" => "2: there's no role named b"
  "router a\ncable a a" => "none"
}
