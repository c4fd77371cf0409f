// What a test asks for: the roles that routers have to play, and the links between them.
import ./statements { Mistake, Statement }

// Each of `needs` is a feature or a model. If it names a `router`, no other may play it.
pub data Role { name: Text, needs: List<Text>, router: Text? = none }

// A cable that's wanted. `from` and `to` are positions in the request's roles.
pub data Link { from: Size, to: Size, needs: List<Text> }

pub data Request { roles: List<Role>, links: List<Link> }

// Each pin has the name of a role, and then that of the router that has to play it.
pub type Pins = List<(Text, Text)> where agree(it), "gives one role two different routers"

fn agree(pins: [(Text, Text)]) -> Bool {
  pins.all(one => pins.all(other => one.0 != other.0 or one.1 == other.1))
}

// A role's name goes into the names of environment variables.
fn is_role_name(name: Str) -> Bool {
  name.bytes.all(b => b.is_letter() or b.is_digit() or b == '_')
}

fn find_role(roles: [Role], statement: Statement, name: Str) -> Size {
  roles.find_where(role => role.name == name)
    else fail statement.mistake("there's no role named {name}")
}

pub fn parse(text: Str) -> Request {
  // Otherwise two roles would share their variables.
  claim if succeeds { result.roles.all_distinct(role => role.name) }

  lines = statements.parse(text)
  var roles = List<Role>()
  for statement in lines.filter(line => line.keyword == "router") {
    [name, ..] = statement.words else fail statement.mistake("expected: router ROLE [FEATURE...]")
    if not is_role_name(name) {
      fail statement.mistake("a role's name has only letters, digits and '_'")
    }

    if roles.any(role => role.name == name) { fail statement.mistake("{name} is listed twice") }
    roles.push(Role { name, needs: statement.words[1..] })
  }

  var links = List<Link>()
  for statement in lines.filter(line => line.keyword == "cable") {
    [from, to, ..] =
      statement.words else fail statement.mistake("expected: cable ROLE ROLE [FEATURE...]")
    links.push(Link {
      from: find_role(roles, statement, from),
      to: find_role(roles, statement, to),
      needs: statement.words[2..],
    })
  }

  if roles.is_empty() {
    fail Mistake { line: none, message: "it asks for no router" }
  }

  Request { roles, links }
}

// Each pin's role is in the request, and names the pin's router.
pub spec fn Request.has_pins(self, pins: Pins) -> Bool {
  every pin in pins {
    (any role in @roles { role.name == pin.0 }) and every role in @roles {
      if role.name == pin.0 { role.router == pin.1 }
    }
  }
}

// Fails if a pin is for a role that the request doesn't have.
pub fn Request.with_pins(self, pins: Pins) -> Request {
  claim succeeds == every pin in pins {
    any role in @roles { role.name == pin.0 }
  }

  claim if succeeds { result.has_pins(pins) }

  // Nothing else is asked for, and nothing is lost.
  claim if succeeds {
    result.links == @links and result.roles.size == @roles.size and every at, role in result.roles {
      role.name == @roles[at].name
        and role.needs == @roles[at].needs
        and if role.router is some(router) { pins.has((role.name, router)) }
    }
  }

  for (name, _) in pins {
    if not @roles.any(role => role.name == name) {
      fail Mistake { line: none, message: "there's no role named {name}" }
    }
  }

  roles =
    @roles.map(role => Role { ..role, router: pins.first_where(pin => pin.0 == role.name)?.1 })
  Request { roles, links: @links }
}
