// Predicts a route's table, errors and warnings, with or without --return.
import ./kind { Kind }
import ./world { Change, Fix, Point, Token, Trip, World, ceiling_feet, degrees }

// A route with no table was refused, and its remarks are errors. Otherwise they're warnings.
pub data Outcome { table: List<Text> = [], remarks: List<Remark> = [], kinds: List<Kind> = [] }

// A remark about a restriction has a `gist`, which is what it says without the leg's ends, and with
// its height in feet.
pub data Remark {
  kind: Kind,
  token: Token,
  message: Text,
  notes: List<Text> = [],
  gist: Text? = none,
}

// `edge` is an index in the world's edges, and a direct leg has none.
pub data Flown { from: Point, to: Point, via: Token, cruise: Change, edge: Int? }

fn World.is_on(self, point: Point, via: Str) -> Bool {
  via == "DCT"
    or @edges.any(edge => edge.airway == via and (edge.from == point or edge.to == point))
}

// Searches depth first, and returns each edge's index with the point that it leads to.
fn World.search(self, via: Str, from: Point, to: Point, came_by: Int) -> List<(Int, Point)>? {
  if from == to { return [] }
  for index, edge in @edges {
    if edge.airway != via or index == came_by or (edge.from != from and edge.to != from) {
      continue
    }

    next = if edge.from == from { edge.to } else { edge.from }
    var path = @search(via, next, to, index) else continue
    path.insert(0, (index, next))
    return path
  }

  none
}

fn World.check_airway(self, via: Token) {
  if not @points.any(point => @is_on(point, via.text)) {
    fail Remark { kind: :unknown_airway, token: via, message: "there's no airway {via.text}" }
  }
}

fn World.keep_on(self, points: [Point], via: Token, blamed: Token) -> List<Point> {
  @check_airway(via)
  kept = points.filter(point => @is_on(point, via.text))
  if not kept.is_empty() { return kept }
  listed = points.map(point => point.id()).join(" or ")
  fail Remark {
    kind: :off_airway,
    token: blamed,
    message: "{via.text} doesn't pass through {listed}",
  }
}

fn choose(world: World, trip: Trip, at: Int, previous: Point?) -> Point {
  Fix { name, region, token, .. } = trip.fixes[at]
  var fits =
    world.points.filter(point => point.name == name and (region is none or region == point.region))
  if fits.is_empty() {
    fail Remark { kind: :unknown_waypoint, token, message: "there's no waypoint {token.text}" }
  }

  if at > 0 { fits = world.keep_on(fits, trip.vias[at - 1], token) }
  if trip.vias.get(at) is some(via) { fits = world.keep_on(fits, via, via) }

  best = fits.filter(point => {
    here = previous else return true
    fits.all(other => here.meters_to(point).round() <= here.meters_to(other).round() + 1.0)
  })

  if best.size == 1 { return best[0] }

  var notes: List<Text> = ["write one of these instead:"]
  for point in best {
    distance = previous.map(here => " {miles(here.meters_to(point).round())} NM") else ""
    (north, east) = (degrees(point.north), degrees(point.east))
    notes.push("{point.id()} {north.to_fixed(4)} {east.to_fixed(4)}{distance}")
  }

  (kind, reason): (Kind, Text) = if previous is some(here) {
    (:tie, "they're equally near to {here.id()}")
  } else {
    (:unsettled_start, "there's no previous position")
  }

  fail Remark { kind, token, message: "{name} could be {best.size} waypoints, and {reason}", notes }
}

pub fn fly(world: World, trip: Trip) -> List<Flown> {
  for fix in trip.fixes {
    if fix.change is some(Change { height, token }) and height.feet > ceiling_feet {
      found = trip.line[token.start..token.start + token.text.size]
      message = "expected an altitude of at most FL999, but found '{found}'"
      fail Remark { kind: :above_ceiling, token, message }
    }
  }

  var chosen = List<Point>(), legs = List<Flown>()
  for at in 0..trip.fixes.size { chosen.push(choose(world, trip, at, chosen.last())) }

  for at, via in trip.vias {
    (from, to, cruise) = (chosen[at], chosen[at + 1], trip.cruise(at))
    if from == to {
      token = trip.fixes[at + 1].token
      fail Remark { kind: :goes_nowhere, token, message: "the route is already at {to.id()}" }
    }

    if via.text == "DCT" {
      legs.push(Flown { from, to, via, cruise, edge: none })
      continue
    }

    gap = "{via.text} has a gap between {from.id()} and {to.id()}"
    path = world.search(via.text, from, to, -1)
      else fail Remark { kind: :gap, token: via, message: gap }
    var here = from
    for (index, next) in path {
      legs.push(Flown { from: here, to: next, via, cruise, edge: index })
      here = next
    }
  }

  legs
}

// What the edge at `index` has against the leg.
fn World.objections(self, index: Int, leg: Flown) -> List<Remark> {
  edge = @edges[index]
  Change { height, token } = leg.cruise
  flown = "{if leg.edge is none { "direct leg" } else { "leg" }} {leg.from.id()} to {leg.to.id()}"
  arrow = if edge.is_one_way { "->" } else { "<->" }
  segment = "segment {edge.airway} {edge.from.id()} {arrow} {edge.to.id()}"
  band = "the band of {segment} ({edge.low.shown} to {edge.high.shown})"
  notes: List<Text> = ["the segment is on line {index + 1} of the airways file"]

  var found = List<Remark>()
  if edge.is_one_way and leg.to == edge.from {
    gist = "runs against the one-way {segment}"
    found.push(Remark { kind: :wrong_way, token: leg.via, message: "{flown} {gist}", notes, gist })
  }

  if not edge.low.feet <= height.feet <= edge.high.feet {
    (kind, side): (Kind, Str) = if height.feet < edge.low.feet {
      (:too_low, "below")
    } else {
      (:too_high, "above")
    }

    message = "{flown} at {height.shown} is {side} {band}"
    found.push(Remark { kind, token, message, notes, gist: "at {height.feet}FT is {side} {band}" })
  }

  found
}

fn World.errors(self, legs: [Flown]) -> List<Remark> {
  legs.flat_map(leg => leg.edge.map(index => @objections(index, leg)) else [])
}

// They come in the order that the file first names their airways.
fn World.direct_warnings(self, leg: Flown) -> List<Remark> {
  if leg.edge is not none { return [] }
  var retraced = List<Int>()
  for index, edge in @edges {
    ends = [edge.from, edge.to]
    if ends.has(leg.from) and ends.has(leg.to) { retraced.push(index) }
  }

  if retraced.any(index => @objections(index, leg).is_empty()) { return [] }
  retraced.sort_by(index => @edges[index].airway != @edges[0].airway)
  retraced.flat_map(index => @objections(index, leg))
}

// The warning for one of the trip's hops, if it comes to the name that ends it too soon.
pub fn namesake_warning(trip: Trip, hop: Int, legs: [Flown]) -> Remark? {
  Fix { name, region, token, .. } = trip.fixes[hop + 1]
  stops = legs.filter(leg => leg.via == trip.vias[hop]).map(leg => leg.to)
  (first, chosen) = (stops.filter(point => point.name == name)[0], stops[stops.size - 1])
  if region is not none or first == chosen { return none }
  Remark {
    kind: :namesake,
    token,
    message: "{name} means {chosen.id()}, but the hop flies through {first.id()} first",
    notes: ["add a region to say which you mean"],
  }
}

pub fn outcome_going_out(world: World, trip: Trip) -> Outcome {
  legs = fly(world, trip) catch e { return Outcome { remarks: [e] } }
  errors = world.errors(legs)
  if not errors.is_empty() {
    return Outcome { remarks: errors, kinds: [:broken_restriction] }
  }

  var outcome = Outcome { table: table_of(legs), kinds: [:passed] }
  for hop, via in trip.vias {
    direct = legs.filter(leg => leg.via == via).flat_map(leg => world.direct_warnings(leg))
    if not direct.is_empty() { outcome.kinds.push(:direct_warning) }
    outcome.remarks.append(direct)
    if namesake_warning(trip, hop, legs) is some(warning) { outcome.remarks.push(warning) }
  }

  outcome
}

pub fn outcome_with_return(world: World, trip: Trip) -> Outcome {
  out = outcome_going_out(world, trip)
  if out.table.is_empty() { return Outcome { ..out, kinds: [:refused_going_out] } }

  legs = fly(world, trip)
  back = way_back(legs)
  errors = world.errors(back)
  if not errors.is_empty() {
    return Outcome { remarks: errors.map(coming_back), kinds: [:refused_coming_back] }
  }

  var outcome = Outcome { ..out, table: table_of(legs + back), kinds: [:passed_both_ways] }
  for warning in back.flat_map(leg => world.direct_warnings(leg)) {
    is_repeat = out.remarks.any(given => given.gist == warning.gist)
    outcome.kinds.push(if is_repeat { :repeated_warning } else { :new_warning })
    if not is_repeat { outcome.remarks.push(coming_back(warning)) }
  }

  outcome
}

pub fn way_back(legs: [Flown]) -> List<Flown> {
  legs.reversed().map(leg => Flown { ..leg, from: leg.to, to: leg.from })
}

fn coming_back(remark: Remark) -> Remark {
  Remark { ..remark, notes: remark.notes + ["the leg is on the way back"] }
}

fn table_of(legs: [Flown]) -> List<Text> {
  var table: List<Text> = ["LEG FROM TO VIA NM ALTITUDE"]
  for index, leg in legs {
    Flown { from, to, via, cruise, .. } = leg
    distance = miles(from.meters_to(to))
    table.push("{index + 1} {from.id()} {to.id()} {via.text} {distance} {cruise.height.shown}")
  }

  total = miles(legs.sum(leg => leg.from.meters_to(leg.to)))
  table.push("Total: {legs.size} {if legs.size == 1 { "leg" } else { "legs" }}, {total} NM")
  table
}

pub fn miles(meters: F64) -> Text { (meters / 1852.0).to_fixed(1) }

pub fn Outcome.stdout(self, trip: Trip, line: Int) -> List<Text> {
  var lines: List<Text> = ["Line {line}: {squeezed(trip.line)}"]
  if @table.is_empty() { lines.push("Refused") } else { lines.extend(@table) }
  lines
}

pub fn Outcome.stderr(self, trip: Trip, line: Int) -> List<Text> {
  label = if @table.is_empty() { "error" } else { "warning" }
  var lines = List<Text>()
  for remark in @remarks {
    Token { text, start } = remark.token
    lines.push("{line}:{start + 1}: {label}: {remark.message}")
    lines.push(squeezed(trip.line))
    lines.push(" ".repeat(start + 2) + "^".repeat(text.size))
    lines.extend(remark.notes)
  }

  lines
}

pub fn squeezed(line: Str) -> Text { line.words().list().join(" ") }
