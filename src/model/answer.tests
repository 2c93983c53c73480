// Predicts a route's table, errors and warnings, with or without --return.
import ./world { Change, Fix, Point, Token, Trip, World, degrees }

// A route with no table was refused, and its remarks are errors. Otherwise they're warnings.
pub data Outcome { table: List<Text> = [], remarks: List<Remark> = [] }
pub data Remark { token: Token, message: Text, notes: List<Text> = [] }

// `namesake` is the warning for a leg that comes to the hop's own name too soon.
pub data Flown {
  from: Point,
  to: Point,
  via: Token,
  cruise: Change,
  edge: Int?,
  namesake: Remark? = none,
}

fn World.is_on(self, point: Point, via: Str) -> Bool {
  via == "DCT"
    or @edges.any(edge => edge.airway == via and (edge.from == point or edge.to == point))
}

// Searches depth first, and returns each edge's index with the point that it leads to.
fn World.search(self, via: Str, from: Point, to: Point, came_by: Int) -> List<(Int, Point)>? {
  if from == to { return [] }
  for index, edge in @edges {
    if edge.airway != via or index == came_by or (edge.from != from and edge.to != from) {
      continue
    }

    next = if edge.from == from { edge.to } else { edge.from }
    var path = @search(via, next, to, index) else continue
    path.insert(0, (index, next))
    return path
  }

  none
}

fn World.check_airway(self, via: Token) {
  if not @points.any(point => @is_on(point, via.text)) {
    fail Remark { token: via, message: "there's no airway {via.text}" }
  }
}

fn World.keep_on(self, points: [Point], via: Token, blamed: Token) -> List<Point> {
  @check_airway(via)
  kept = points.filter(point => @is_on(point, via.text))
  if not kept.is_empty() { return kept }
  listed = points.map(point => point.id()).join(" or ")
  fail Remark { token: blamed, message: "{via.text} doesn't pass through {listed}" }
}

fn choose(world: World, trip: Trip, at: Int, previous: Point?) -> Point {
  Fix { name, region, token, .. } = trip.fixes[at]
  var fits =
    world.points.filter(point => point.name == name and (region is none or region == point.region))
  if fits.is_empty() {
    fail Remark { token, message: "there's no waypoint {token.text}" }
  }

  if at > 0 { fits = world.keep_on(fits, trip.vias[at - 1], token) }
  if trip.vias.get(at) is some(via) { fits = world.keep_on(fits, via, via) }

  best = fits.filter(point => {
    here = previous else return true
    fits.all(other => here.meters_to(point).round() <= here.meters_to(other).round() + 1.0)
  })

  if best.size == 1 { return best[0] }

  var notes: List<Text> = ["write one of these instead:"]
  for point in best {
    distance = previous.map(here => " {miles(here.meters_to(point).round())} NM") else ""
    (north, east) = (degrees(point.north), degrees(point.east))
    notes.push("{point.id()} {north.to_fixed(4)} {east.to_fixed(4)}{distance}")
  }

  reason =
    previous.map(here => "they're equally near to {here.id()}") else "there's no previous position"
  fail Remark { token, message: "{name} could be {best.size} waypoints, and {reason}", notes }
}

pub fn fly(world: World, trip: Trip) -> List<Flown> {
  for fix in trip.fixes {
    if fix.change is some(Change { height, token }) and height.feet > 99_900 {
      found = trip.line[token.start..token.start + token.text.size]
      fail Remark { token, message: "expected an altitude of at most FL999, but found '{found}'" }
    }
  }

  var chosen = List<Point>(), legs = List<Flown>()
  for at in 0..trip.fixes.size { chosen.push(choose(world, trip, at, chosen.last())) }

  for at, via in trip.vias {
    (from, to, cruise) = (chosen[at], chosen[at + 1], trip.cruise(at))
    if from == to {
      fail Remark { token: trip.fixes[at + 1].token, message: "the route is already at {to.id()}" }
    }

    if via.text == "DCT" {
      legs.push(Flown { from, to, via, cruise, edge: none })
      continue
    }

    gap = "{via.text} has a gap between {from.id()} and {to.id()}"
    path = world.search(via.text, from, to, -1) else fail Remark { token: via, message: gap }
    Fix { name, region, token, .. } = trip.fixes[at + 1]
    first = path.map(step => step.1).filter(point => point.name == name)[0]
    warning = Remark {
      token,
      message: "{name} means {to.id()}, but the hop flies through {first.id()} first",
      notes: ["add a region to say which you mean"],
    }

    var here = from
    for (index, next) in path {
      namesake = if region is none and next == first and first != to { warning } else { none }
      legs.push(Flown { from: here, to: next, via, cruise, edge: index, namesake })
      here = next
    }
  }

  legs
}

// What the edge at `index` has against the leg.
fn World.objections(self, index: Int, leg: Flown) -> List<Remark> {
  edge = @edges[index]
  Change { height, token } = leg.cruise
  flown = "{if leg.edge is none { "direct leg" } else { "leg" }} {leg.from.id()} to {leg.to.id()}"
  arrow = if edge.is_one_way { "->" } else { "<->" }
  segment = "segment {edge.airway} {edge.from.id()} {arrow} {edge.to.id()}"
  band = "the band of {segment} ({edge.low.shown} to {edge.high.shown})"
  notes: List<Text> = ["the segment is on line {index + 1} of the airways file"]

  var found = List<Remark>()
  if edge.is_one_way and leg.to == edge.from {
    found.push(Remark {
      token: leg.via,
      message: "{flown} runs against the one-way {segment}",
      notes,
    })
  }

  if not edge.low.feet <= height.feet <= edge.high.feet {
    side = if height.feet < edge.low.feet { "below" } else { "above" }
    found.push(Remark { token, message: "{flown} at {height.shown} is {side} {band}", notes })
  }

  found
}

// Warnings come in the order that the file first names their airways.
fn World.warnings(self, leg: Flown) -> List<Remark> {
  if leg.namesake is some(warning) { return [warning] }
  if leg.edge is not none { return [] }
  var retraced = List<Int>()
  for index, edge in @edges {
    ends = [edge.from, edge.to]
    if ends.has(leg.from) and ends.has(leg.to) { retraced.push(index) }
  }

  if retraced.any(index => @objections(index, leg).is_empty()) { return [] }
  retraced.sort_by(index => @edges[index].airway != @edges[0].airway)
  retraced.flat_map(index => @objections(index, leg))
}

pub fn model(world: World, trip: Trip) -> Outcome {
  legs = fly(world, trip) catch e { return Outcome { remarks: [e] } }
  judge(world, legs)
}

fn judge(world: World, legs: [Flown]) -> Outcome {
  errors = legs.flat_map(leg => leg.edge.map(index => world.objections(index, leg)) else [])
  if not errors.is_empty() { return Outcome { remarks: errors } }

  var table: List<Text> = ["LEG FROM TO VIA NM ALTITUDE"]
  for index, leg in legs {
    Flown { from, to, via, cruise, .. } = leg
    distance = miles(from.meters_to(to))
    table.push("{index + 1} {from.id()} {to.id()} {via.text} {distance} {cruise.height.shown}")
  }

  total = miles(legs.sum(leg => leg.from.meters_to(leg.to)))
  table.push("Total: {legs.size} {if legs.size == 1 { "leg" } else { "legs" }}, {total} NM")
  Outcome { table, remarks: legs.flat_map(leg => world.warnings(leg)) }
}

pub fn miles(meters: F64) -> Text { (meters / 1852.0).to_fixed(1) }

// A warning's words without the leg's ends, and with its height in feet.
fn Remark.gist(self) -> Text {
  var words = @message.words().map(word => "{word}")
  if words[5] == "at" and words[6].strip_prefix("FL")?.to_int() is some(level) {
    words[6] = "{level * 100}FT"
  }

  words[5..].join(" ")
}

// The answer with --return. `seen` counts the kinds of case that come up.
pub fn model_return(world: World, trip: Trip, edit seen: Map<Text, Int>) -> Outcome {
  out = model(world, trip)
  if out.table.is_empty() {
    seen.increment("refused going out")
    return out
  }

  legs = fly(world, trip)
  back = legs.reversed().map(leg => Flown { ..leg, from: leg.to, to: leg.from, namesake: none })
  whole = judge(world, legs + back)
  is_refused = whole.table.is_empty()
  seen.increment(if is_refused { "refused coming back" } else { "passed" })

  given: List<Remark> = if is_refused { [] } else { out.remarks }
  var remarks = given
  for remark in whole.remarks[given.size..] {
    if given.any(earlier => earlier.gist() == remark.gist()) {
      seen.increment("repeated warning")
      continue
    }

    if not is_refused { seen.increment("new warning") }
    remarks.push(Remark { ..remark, notes: remark.notes + ["the leg is on the way back"] })
  }

  Outcome { table: whole.table, remarks }
}

pub fn Outcome.stdout(self, trip: Trip, line: Int) -> List<Text> {
  var lines: List<Text> = ["Line {line}: {squeezed(trip.line)}"]
  if @table.is_empty() { lines.push("Refused") } else { lines.extend(@table) }
  lines
}

pub fn Outcome.stderr(self, trip: Trip, line: Int) -> List<Text> {
  label = if @table.is_empty() { "error" } else { "warning" }
  var lines = List<Text>()
  for remark in @remarks {
    Token { text, start } = remark.token
    lines.push("{line}:{start + 1}: {label}: {remark.message}")
    lines.push(squeezed(trip.line))
    lines.push(" ".repeat(start + 2) + "^".repeat(text.size))
    lines.extend(remark.notes)
  }

  lines
}

pub fn squeezed(line: Str) -> Text { line.words().list().join(" ") }
