// The route notation, whose grammar is in README.md.
import ./altitude { Altitude, altitude_examples, ceiling, obeys_ceiling }
import ./charts { Charts }
import ./diagnostic { Diagnostic, Span }
import ./names { Reference }

pub data Route { start: Mention, hops: List<Hop> }

// An airway or DCT, and the waypoint after it. `cruise` is the last altitude written before it.
pub data Hop { via: Via, via_span: Span, to: Mention, cruise: Cruise }

pub type Via = direct | airway(Text)

pub Via is Shown {
  fn text(self) -> Text {
    match self {
      :direct => names.direct
      :airway(name) => name
    }
  }
}

// A waypoint and an altitude, each with the place where the route has it.
pub data Mention { reference: Reference, span: Span }
pub data Cruise { altitude: Altitude, span: Span } where altitude.feet <= ceiling.feet

data Token { text: Str, start: Int }

pub fn Route.parse(line: Str) -> Route {
  claim if succeeds {
    result.hops.size > 0 and tokenize(line).size == 2 * result.hops.size + 1
  }

  claim if succeeds { parse_point(tokenize(line)[0]).0 == result.start }

  // Each hop is its own two tokens, and has the altitude at its start, or else the last hop's.
  claim if succeeds {
    every at, hop in result.hops {
      tokens = tokenize(line)
      hop.via == parse_via(tokens[2 * at + 1])
        and hop.via_span == tokens[2 * at + 1].span()
        and hop.to == parse_point(tokens[2 * at + 2]).0
        and hop.cruise == (parse_point(tokens[2 * at]).1 else result.hops.get(at - 1)?.cruise)
    }
  }

  tokens = tokenize(line)
  first = tokens.first() else fail Span { start: 0, end: 0 }.problem("the route is empty")
  (start, initial) = parse_point(first)
  var cruise = initial
    else fail start.span.problem("the first waypoint needs an altitude, as in {first.text}/FL240")
  if tokens.size == 1 {
    fail start.span.problem("expected an airway or DCT after this waypoint")
  }

  var hops = List<Hop>()
  for at in 1..tokens.size by 2 {
    invariant at == 2 * hops.size + 1
    invariant cruise == (parse_point(tokens[at - 1]).1 else hops.last()?.cruise)
    invariant every i, hop in hops {
      hop.via == parse_via(tokens[2 * i + 1])
        and hop.via_span == tokens[2 * i + 1].span()
        and hop.to == parse_point(tokens[2 * i + 2]).0
        and hop.cruise == (parse_point(tokens[2 * i]).1 else hops.get(i - 1)?.cruise)
    }

    via = parse_via(tokens[at])
    via_span = tokens[at].span()
    point =
      tokens.get(at + 1) else fail via_span.problem("expected a waypoint after {tokens[at].text}")
    (to, change) = parse_point(point)
    hops.push(Hop { via, via_span, to, cruise })

    cruise = change else continue
    if at + 2 == tokens.size {
      fail cruise.span.problem("an altitude applies to the legs after it, but the route ends here")
    }
  }

  Route { start, hops }
}

// What to report for a line that Route.parse refused with `error`. Waypoints and airways look
// alike, so after a missing or an extra word, each is read as the other until the notation breaks.
// Only the charts can tell where that began.
pub fn first_mistake(line: Str, error: Diagnostic, charts: Charts) -> Diagnostic {
  for at, token in tokenize(line) {
    if token.start > error.span.start { break }
    look_up(token, at % 2 == 0, charts) catch e { return e }
  }

  error
}

fn look_up(token: Token, is_waypoint: Bool, charts: Charts) {
  if is_waypoint {
    mention = parse_mention(token)
    _ = charts.matching_waypoints(mention.reference, mention.span)
  } else if parse_via(token) is :airway(name) {
    _ = charts.airway(name, token.span())
  }
}

fn tokenize(line: Str) -> List<Token> {
  var tokens = List<Token>(), start = 0
  for text in line.split_in(ascii_set(" \t")) {
    if not text.is_empty() { tokens.push(Token { text, start }) }
    start += text.size + 1
  }

  tokens
}

fn Token.span(self) -> Span { Span { start: @start, end: @start + @text.size } }

fn Token.unexpected(self, wanted: Str) -> Diagnostic {
  found = if @text.is_empty() { "nothing" } else { "'{@text}'" }
  @span().problem("expected {wanted}, but found {found}")
}

// Reads WAYPOINT or WAYPOINT/ALTITUDE.
fn parse_point(token: Token) -> (Mention, Cruise?) {
  mention = parse_mention(token)
  text = token.text.cut('/').1 else return (mention, none)
  (mention, parse_cruise(Token { text, start: mention.span.end + 1 }))
}

// Reads just the waypoint, whatever follows its slash.
fn parse_mention(token: Token) -> Mention {
  name = Token { text: token.text.cut('/').0, start: token.start }
  reference = Reference.parse(name.text) else fail name.unexpected("a waypoint")
  Mention { reference, span: name.span() }
}

fn parse_cruise(token: Token) -> Cruise {
  claim succeeds == (Altitude.parse(token.text) returns written and obeys_ceiling(written.feet))

  altitude = Altitude.parse(token.text) catch e {
    fail match e {
      :malformed => token.unexpected("an altitude such as {altitude_examples}")
      :too_large => token.above_ceiling()
    }
  }

  if altitude.feet > ceiling.feet { fail token.above_ceiling() }
  Cruise { altitude, span: token.span() }
}

fn Token.above_ceiling(self) -> Diagnostic { @unexpected("an altitude of at most {ceiling}") }

fn parse_via(token: Token) -> Via {
  if token.text.upper_ascii() == names.direct { return :direct }
  :airway(names.parse_name(token.text) else fail token.unexpected("an airway or DCT"))
}
