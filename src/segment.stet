// One row of the airways file, and the restrictions that it sets.
import ./altitude { Altitude, Band, altitude_examples }
import ./names { Ident }
import ./rows { Row }
import ./waypoints { Waypoints, parse_ident }

// A one-way segment may only be flown from its `from` to its `to`.
pub type Direction = one_way | two_way

pub data Segment {
  airway: Text,
  from: Ident,
  to: Ident,
  direction: Direction,
  band: Band,
  line: Int,
}

pub type Breach = wrong_way | too_low | too_high

pub fn Segment.parse(row: Row, known: Waypoints) -> Segment {
  // Each column ends up in its own field.
  claim if succeeds {
    row.fields is [name, start, end, way, low, high]
      and result.airway == name.upper_ascii()
      and Ident.parse(start) == result.from
      and Ident.parse(end) == result.to
      and way.lower_ascii() == (if result.direction == :two_way { "both" } else { "oneway" })
      and Altitude.parse(low) returns lowest
      and lowest == result.band.lowest
      and Altitude.parse(high) returns highest
      and highest == result.band.highest
      and result.line == row.line
  }

  claim if succeeds { known.has(result.from) and known.has(result.to) }

  [name, start, end, way, low, high] =
    row.fields else fail row.problem("expected AIRWAY FROM TO DIRECTION LOWEST HIGHEST")
  airway =
    names.parse_name(name) else fail row.problem("expected an airway's name, but found '{name}'")

  from = parse_end(row, start, known)
  to = parse_end(row, end, known)
  if from == to { fail row.problem("the segment joins {from} to itself") }

  direction: Direction = match way.lower_ascii() {
    "oneway" => :one_way
    "both" => :two_way
    else => fail row.problem("expected the direction 'oneway' or 'both', but found '{way}'")
  }

  lowest = parse_limit(row, low)
  highest = parse_limit(row, high)
  if lowest.feet > highest.feet {
    fail row.problem("the lowest altitude, {lowest}, is above the highest, {highest}")
  }

  Segment { airway, from, to, direction, band: Band { lowest, highest }, line: row.line }
}

fn parse_end(row: Row, word: Str, known: Waypoints) -> Ident {
  ident = parse_ident(row, word)
  if not known.has(ident) { fail row.problem("{ident} isn't in the waypoints file") }
  ident
}

fn parse_limit(row: Row, word: Str) -> Altitude {
  Altitude.parse(word) catch _ {
    fail row.problem("expected an altitude such as {altitude_examples}, but found '{word}'")
  }
}

// Whether these are the segment's two ends, in either order.
pub fn Segment.joins(self, a: Ident, b: Ident) -> Bool {
  claim result == ([a, b] == [@from, @to] or [b, a] == [@from, @to])

  (@from == a and @to == b) or (@from == b and @to == a)
}

pub spec fn Segment.ends_at(self, ident: Ident) -> Bool { ident == @from or ident == @to }

pub fn Segment.other_end(self, end: Ident) -> Ident? {
  if end == @from { @to } else if end == @to { @from } else { none }
}

pub fn Segment.bars_entry(self, entry: Ident) -> Bool { @direction == :one_way and entry != @from }

// The restrictions broken by a leg that flies the segment from the end `entry`.
pub fn Segment.breaches(self, entry: Ident, feet: Int) -> List<Breach> {
  claim result.has(:wrong_way) == (@direction == :one_way and entry != @from)
  claim result.has(:too_low) == (feet < @band.lowest.feet)
  claim result.has(:too_high) == (feet > @band.highest.feet)

  var found = List<Breach>()
  if @bars_entry(entry) { found.push(:wrong_way) }
  if feet < @band.lowest.feet { found.push(:too_low) }
  if feet > @band.highest.feet { found.push(:too_high) }
  found
}

pub Segment is Shown {
  fn text(self) -> Text {
    arrow = match @direction {
      :one_way => "->"
      :two_way => "<->"
    }

    "{@airway} {@from} {arrow} {@to}"
  }
}
