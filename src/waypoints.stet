// The waypoints file.
import ./geo { Latitude, Longitude, Position }
import ./names { Ident, Reference, are_distinct }
import ./rows { Row }

pub data Waypoint { ident: Ident, position: Position, line: Int }

pub type Waypoints {
  by_ident: Map<Ident, Waypoint> = Map(),
  by_name: Map<Text, List<Ident>> = Map(),
}
  // by_name has each waypoint once, under its own name, and has nothing else.
  claim every ident, _ in @by_ident {
    @by_name.get(ident.name) is some(idents) and idents.has(ident)
  }
  claim every name, idents in @by_name {
    are_distinct(idents) and every ident in idents { ident.name == name and @by_ident.has(ident) }
  }

pub fn Waypoints.parse(text: Str) -> Waypoints {
  // Every row is kept with its own position, and no waypoint is made up.
  claim if succeeds {
    every index, line in rows.lines(text) {
      if Row.of(index, line) is some(row) {
        parse_waypoint(row) returns waypoint and result.by_ident.get(waypoint.ident) == waypoint
      }
    }
  }

  claim if succeeds {
    every ident, waypoint in result.by_ident {
      waypoint.ident == ident
        and rows.lines(text).get(waypoint.line - 1) is some(line)
        and Row.of(waypoint.line - 1, line) is some(row)
        and parse_waypoint(row) == waypoint
    }
  }

  var waypoints = Waypoints {}
  lines = rows.lines(text)
  for index, line in lines {
    invariant every done in 0..index {
      if Row.of(done, lines[done]) is some(row) {
        parse_waypoint(row) returns waypoint and waypoints.by_ident.get(waypoint.ident) == waypoint
      }
    }

    invariant every ident, waypoint in waypoints.by_ident {
      waypoint.ident == ident
        and 0 < waypoint.line <= index
        and Row.of(waypoint.line - 1, lines[waypoint.line - 1]) is some(row)
        and parse_waypoint(row) == waypoint
    }

    row = Row.of(index, line) else continue
    waypoint = parse_waypoint(row)
    if waypoints.by_ident.get(waypoint.ident) is some(earlier) {
      fail row.problem("{waypoint.ident} is already on line {earlier.line}")
    }

    waypoints.add(waypoint)
  }

  waypoints
}

fn Waypoints.add(edit self, take waypoint: Waypoint) {
  proved require not @by_ident.has(waypoint.ident)

  ident = waypoint.ident
  @by_name.get_or_insert(ident.name, []).push(ident)
  @by_ident[ident] = waypoint
}

fn parse_waypoint(row: Row) -> Waypoint {
  claim if succeeds {
    row.fields is [name, north, east]
      and Ident.parse(name) == result.ident
      and north.to_float() == result.position.latitude
      and east.to_float() == result.position.longitude
      and result.line == row.line
  }

  [name, north, east] = row.fields else fail row.problem("expected NAME.REGION LATITUDE LONGITUDE")
  ident = parse_ident(row, name)
  latitude = parse_latitude(north)
    else fail row.problem("expected a latitude from -90 to 90, but found '{north}'")
  longitude = parse_longitude(east)
    else fail row.problem("expected a longitude from -180 to 180, but found '{east}'")
  Waypoint { ident, position: Position { latitude, longitude }, line: row.line }
}

pub fn parse_ident(row: Row, word: Str) -> Ident {
  Ident.parse(word) else fail row.problem("expected a waypoint as NAME.REGION, but found '{word}'")
}

fn parse_latitude(word: Str) -> Latitude? { Latitude.of(try word.to_float()) }
fn parse_longitude(word: Str) -> Longitude? { Longitude.of(try word.to_float()) }

pub fn Waypoints.has(self, ident: Ident) -> Bool { @by_ident.has(ident) }

// Every waypoint that the reference could mean, in the file's order.
pub fn Waypoints.matching(self, reference: Reference) -> List<Ident> {
  claim every ident: Ident { result.has(ident) == (@has(ident) and reference.fits(ident)) }
  claim are_distinct(result)

  if reference.region is some(region) {
    ident = Ident { name: reference.name, region }
    return if @has(ident) { [ident] } else { [] }
  }

  @by_name.get(reference.name) else []
}

// Names the waypoint, with its region just if its name is shared.
pub fn Waypoints.reference_to(self, ident: Ident) -> Reference {
  is_shared = @by_name.get(ident.name) is some(idents) and idents.size > 1
  Reference { name: ident.name, region: if is_shared { ident.region } else { none } }
}

pub fn Waypoints.position(self, ident: Ident) -> Position {
  @by_ident.get(ident)?.position else panic("an Ident is checked against this file as it's read")
}

pub fn Waypoints.meters_between(self, from: Ident, to: Ident) -> F64 {
  @position(from).meters_to(@position(to))
}

// The distance that namesakes are compared by. It's optional so that claims can use it.
pub fn Waypoints.whole_meters(self, from: Ident, to: Ident) -> Int? {
  @meters_between(from, to).round().to_int()
}
