// The waypoints file.
import ./geo { Latitude, Longitude, Position }
import ./names { Ident, Reference }
import ./rows { Row }

pub data Waypoint { ident: Ident, position: Position, line: Int }

pub type Waypoints {
  by_ident: Map<Ident, Waypoint> = Map(),
  by_name: Map<Text, List<Ident>> = Map(),
}

pub fn Waypoints.parse(text: Str) -> Waypoints {
  var waypoints = Waypoints {}
  rows.for_each(text, row => {
    waypoint = parse_waypoint(row)
    ident = waypoint.ident
    if waypoints.by_ident.get(ident) is some(earlier) {
      fail row.problem("{ident} is already on line {earlier.line}")
    }

    waypoints.by_name.get_or_insert(ident.name, []).push(ident)
    waypoints.by_ident[ident] = waypoint
  })

  waypoints
}

fn parse_waypoint(row: Row) -> Waypoint {
  [name, north, east] = row.fields else fail row.problem("expected NAME.REGION LATITUDE LONGITUDE")
  ident = parse_ident(row, name)
  latitude = parse_latitude(north)
    else fail row.problem("expected a latitude from -90 to 90, but found '{north}'")
  longitude = parse_longitude(east)
    else fail row.problem("expected a longitude from -180 to 180, but found '{east}'")
  Waypoint { ident, position: Position { latitude, longitude }, line: row.line }
}

pub fn parse_ident(row: Row, word: Str) -> Ident {
  Ident.parse(word) else fail row.problem("expected a waypoint as NAME.REGION, but found '{word}'")
}

fn parse_latitude(word: Str) -> Latitude? { Latitude.of(try word.to_float()) }
fn parse_longitude(word: Str) -> Longitude? { Longitude.of(try word.to_float()) }

pub fn Waypoints.has(self, ident: Ident) -> Bool { @by_ident.has(ident) }

// Every waypoint that the reference could mean, in the file's order.
pub fn Waypoints.matching(self, reference: Reference) -> List<Ident> {
  if reference.region is some(region) {
    ident = Ident { name: reference.name, region }
    return if @has(ident) { [ident] } else { [] }
  }

  @by_name.get(reference.name) else []
}

pub fn Waypoints.position(self, ident: Ident) -> Position {
  @by_ident.get(ident)?.position else panic("an Ident is checked against this file as it's read")
}

pub fn Waypoints.meters_between(self, from: Ident, to: Ident) -> F64 {
  @position(from).meters_to(@position(to))
}
