expect parse("cable b a fast\nrouter a bgp mx\nrouter b") == Request {
  roles: [Role { name: "a", needs: ["bgp", "mx"] }, Role { name: "b", needs: [] }],
  links: [Link { from: 1, to: 0, needs: ["fast"] }],
}

fn complaint(text: Str) -> Text {
  _ = parse(text) catch Mistake(mistake) { return "{mistake.line else 0}: {mistake.message}" }
  "none"
}

test complaint {
  "# nothing"           => "0: it asks for no router"
  "router"              => "1: expected: router ROLE [FEATURE...]"
  "router a=b"          => "1: a role's name has only letters, digits and '_'"
  "router a\nrouter a"  => "2: a is listed twice"
  "router a\ncable a"   => "2: expected: cable ROLE ROLE [FEATURE...]"
  "router a\ncable a b" => "2: there's no role named b"
  "router a\ncable a a" => "none"
}
