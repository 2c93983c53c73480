// Compares all that the command prints, and its exit code, with a plain model of the spec on small
// worlds. The model calls none of the program's code.
import random { Rng }
import server/scenarios { run_command, write_file }
import ./main

// Coordinates are in millionths of a degree.
data Point { name: Text, region: Text, north: Int, east: Int }
data Height { feet: Int, written: Text, shown: Text }
data Edge { airway: Text, from: Point, to: Point, is_one_way: Bool, low: Height, high: Height }

// The model of --fit draws its heights upward from `base_feet`.
data World { points: List<Point>, edges: List<Edge>, base_feet: Int = 0 }

// Hop i goes from fixes[i] to fixes[i + 1] by vias[i].
data Trip { line: Text = "", fixes: List<Fix> = [], vias: List<Token> = [] }
data Fix { name: Text, region: Text?, token: Token, change: Change? }
data Change { height: Height, token: Token }
data Token { text: Text, start: Int }

// A route with no table was refused, and its remarks are errors. Otherwise they're warnings.
data Outcome { table: List<Text> = [], remarks: List<Remark> = [] }
data Remark { token: Token, message: Text, notes: List<Text> = [] }

// `namesake` is the warning for a leg that comes to the hop's own name too soon.
data Flown {
  from: Point,
  to: Point,
  via: Token,
  cruise: Change,
  edge: Int?,
  namesake: Remark? = none,
}

// Ties are common in all but `anywhere`. In `huddle`, distances differ by only a few meters.
type Layout = equator | date_line | pole | huddle | anywhere

const degree = 1_000_000

fn random_place(edit rng: Rng, layout: Layout) -> (Int, Int) {
  match layout {
    :equator => (0, rng.below(7) * degree)
    :date_line => ((rng.below(3) - 41) * degree, [179, 180, -180, -179][rng.below(4)] * degree)
    :pole => ((90 - rng.below(3)) * degree, (rng.below(4) - 2) * 90 * degree)
    :huddle => (60 * degree + rng.below(40), rng.below(80))
    :anywhere => (rng.below(180 * degree) - 90 * degree, rng.below(360 * degree) - 180 * degree)
  }
}

// The flight level itself, or else a height in feet that's within a foot of it.
fn height_near(edit rng: Rng, level: Int) -> Height {
  if rng.below(2) == 0 {
    return Height { feet: level * 100, written: "FL{level}", shown: "FL00{level}" }
  }

  feet = max(level * 100 + rng.below(3) - 1, 0)
  Height { feet, written: "{feet}FT", shown: "{feet}FT" }
}

fn random_world(edit rng: Rng, layout: Layout) -> World {
  var points = List<Point>(), edges = List<Edge>()
  for id in "AX BX CX DX DY EX EY EZ".words() {
    (north, east) = random_place(edit rng, layout)
    points.push(Point { name: id[..1], region: id[1..], north, east })
  }

  for airway in ["J1", "J2"] {
    rng.shuffle(edit points)
    for at in 1..points.size - 1 {
      if rng.below(12) == 0 { continue }
      flip = rng.below(2)
      (from, to) = (points[at - flip], points[at - 1 + flip])
      is_one_way = rng.below(5) == 0
      (lowest, highest) = (rng.below(4), 4 + rng.below(4))
      low = height_near(edit rng, lowest)
      high = height_near(edit rng, highest)
      edges.push(Edge { airway, from, to, is_one_way, low, high })
    }
  }

  rng.shuffle(edit edges)
  World { points, edges }
}

// Adds the text to the line in either case, after one of the separators.
fn Trip.write(edit self, edit rng: Rng, separators: [Str], text: Str) -> Token {
  @line += separators[rng.below(separators.size)]
  token = Token { text, start: @line.size }
  @line += if rng.below(4) == 0 { text.lower_ascii() } else { text }
  token
}

// Now and then it's a name or a region that no world has.
fn random_name(edit rng: Rng) -> (Text, Text?) {
  name = if rng.below(100) == 0 { "F" } else { ["A", "B", "C", "D", "E"][rng.below(5)] }
  (name, if rng.below(5) == 0 { ["X", "X", "Y", "Z"][rng.below(4)] } else { none })
}

// Some routes shuttle between the ends of one edge, since few others would earn a warning.
fn random_trip(edit rng: Rng, world: World) -> Trip {
  gaps = [" ", "  ", "\t"]
  hops = 1 + rng.below(3)
  shuttle = if rng.below(3) == 0 { world.edges.first() } else { none }
  var trip = Trip {}
  for at in 0..=hops {
    end = shuttle.map(edge => if (at + hops) % 2 == 0 { edge.from } else { edge.to })
    (name, region): (Text, Text?) = if end is some(point) {
      (point.name, point.region)
    } else {
      random_name(edit rng)
    }

    written = name + (region.map(label => ".{label}") else "")
    token = trip.write(edit rng, if at == 0 { ["", "", " "] } else { gaps }, written)

    var change: Change? = none
    if at == 0 or (at < hops and rng.below(2) == 0) {
      level = 2 + rng.below(4)
      height = height_near(edit rng, level)
      change = Change { height, token: trip.write(edit rng, ["/"], height.written) }
    }

    trip.fixes.push(Fix { name, region, token, change })
    if at == hops { break }
    via = if rng.below(40) == 0 { "J3" } else { ["J1", "J2", "DCT"][rng.below(3)] }
    via_token = trip.write(edit rng, gaps, via)
    trip.vias.push(via_token)
  }

  trip
}

fn Point.id(self) -> Text { "{@name}.{@region}" }

fn degrees(millionths: Int) -> F64 { F64(millionths) / F64(degree) }

fn Point.unit_vector(self) -> [F64; 3] {
  (north, east) = (degrees(@north).to_radians(), degrees(@east).to_radians())
  [north.cos() * east.cos(), north.cos() * east.sin(), north.sin()]
}

// The angle comes from the difference and the sum of two vectors, which isn't how geo finds it.
fn Point.meters_to(self, other: Point) -> F64 {
  (a, b) = (@unit_vector(), other.unit_vector())
  apart = (a[0] - b[0]).hypot(a[1] - b[1]).hypot(a[2] - b[2])
  together = (a[0] + b[0]).hypot(a[1] + b[1]).hypot(a[2] + b[2])
  2.0 * apart.atan2(together) * 6_371_008.8
}

fn World.is_on(self, point: Point, via: Str) -> Bool {
  via == "DCT"
    or @edges.any(edge => edge.airway == via and (edge.from == point or edge.to == point))
}

// Searches depth first, and returns each edge's index with the point that it leads to.
fn World.search(self, via: Str, from: Point, to: Point, came_by: Int) -> List<(Int, Point)>? {
  if from == to { return [] }
  for index, edge in @edges {
    if edge.airway != via or index == came_by or (edge.from != from and edge.to != from) {
      continue
    }

    next = if edge.from == from { edge.to } else { edge.from }
    var path = @search(via, next, to, index) else continue
    path.insert(0, (index, next))
    return path
  }

  none
}

fn World.check_airway(self, via: Token) {
  if not @points.any(point => @is_on(point, via.text)) {
    fail Remark { token: via, message: "there's no airway {via.text}" }
  }
}

fn World.keep_on(self, points: [Point], via: Token, blamed: Token) -> List<Point> {
  @check_airway(via)
  kept = points.filter(point => @is_on(point, via.text))
  if not kept.is_empty() { return kept }
  listed = points.map(point => point.id()).join(" or ")
  fail Remark { token: blamed, message: "{via.text} doesn't pass through {listed}" }
}

fn choose(world: World, trip: Trip, at: Int, previous: Point?) -> Point {
  Fix { name, region, token, .. } = trip.fixes[at]
  var fits =
    world.points.filter(point => point.name == name and (region is none or region == point.region))
  if fits.is_empty() {
    fail Remark { token, message: "there's no waypoint {token.text}" }
  }

  if at > 0 { fits = world.keep_on(fits, trip.vias[at - 1], token) }
  if trip.vias.get(at) is some(via) { fits = world.keep_on(fits, via, via) }

  best = fits.filter(point => {
    here = previous else return true
    fits.all(other => here.meters_to(point).round() <= here.meters_to(other).round() + 1.0)
  })

  if best.size == 1 { return best[0] }

  var notes: List<Text> = ["write one of these instead:"]
  for point in best {
    distance = previous.map(here => " {miles(here.meters_to(point).round())} NM") else ""
    (north, east) = (degrees(point.north), degrees(point.east))
    notes.push("{point.id()} {north.to_fixed(4)} {east.to_fixed(4)}{distance}")
  }

  reason =
    previous.map(here => "they're equally near to {here.id()}") else "there's no previous position"
  fail Remark { token, message: "{name} could be {best.size} waypoints, and {reason}", notes }
}

// The last change that's written at or before the start of the hop.
fn Trip.cruise(self, hop: Int) -> Change { @fixes[hop].change else @cruise(hop - 1) }

fn fly(world: World, trip: Trip) -> List<Flown> {
  for fix in trip.fixes {
    if fix.change is some(Change { height, token }) and height.feet > 99_900 {
      found = trip.line[token.start..token.start + token.text.size]
      fail Remark { token, message: "expected an altitude of at most FL999, but found '{found}'" }
    }
  }

  var chosen = List<Point>(), legs = List<Flown>()
  for at in 0..trip.fixes.size { chosen.push(choose(world, trip, at, chosen.last())) }

  for at, via in trip.vias {
    (from, to, cruise) = (chosen[at], chosen[at + 1], trip.cruise(at))
    if from == to {
      fail Remark { token: trip.fixes[at + 1].token, message: "the route is already at {to.id()}" }
    }

    if via.text == "DCT" {
      legs.push(Flown { from, to, via, cruise, edge: none })
      continue
    }

    gap = "{via.text} has a gap between {from.id()} and {to.id()}"
    path = world.search(via.text, from, to, -1) else fail Remark { token: via, message: gap }
    Fix { name, region, token, .. } = trip.fixes[at + 1]
    first = path.map(step => step.1).filter(point => point.name == name)[0]
    warning = Remark {
      token,
      message: "{name} means {to.id()}, but the hop flies through {first.id()} first",
      notes: ["add a region to say which you mean"],
    }

    var here = from
    for (index, next) in path {
      namesake = if region is none and next == first and first != to { warning } else { none }
      legs.push(Flown { from: here, to: next, via, cruise, edge: index, namesake })
      here = next
    }
  }

  legs
}

// What the edge at `index` has against the leg.
fn World.objections(self, index: Int, leg: Flown) -> List<Remark> {
  edge = @edges[index]
  Change { height, token } = leg.cruise
  flown = "{if leg.edge is none { "direct leg" } else { "leg" }} {leg.from.id()} to {leg.to.id()}"
  arrow = if edge.is_one_way { "->" } else { "<->" }
  segment = "segment {edge.airway} {edge.from.id()} {arrow} {edge.to.id()}"
  band = "the band of {segment} ({edge.low.shown} to {edge.high.shown})"
  notes: List<Text> = ["the segment is on line {index + 1} of the airways file"]

  var found = List<Remark>()
  if edge.is_one_way and leg.to == edge.from {
    found.push(Remark {
      token: leg.via,
      message: "{flown} runs against the one-way {segment}",
      notes,
    })
  }

  if not edge.low.feet <= height.feet <= edge.high.feet {
    side = if height.feet < edge.low.feet { "below" } else { "above" }
    found.push(Remark { token, message: "{flown} at {height.shown} is {side} {band}", notes })
  }

  found
}

// Warnings come in the order that the file first names their airways.
fn World.warnings(self, leg: Flown) -> List<Remark> {
  if leg.namesake is some(warning) { return [warning] }
  if leg.edge is not none { return [] }
  var retraced = List<Int>()
  for index, edge in @edges {
    ends = [edge.from, edge.to]
    if ends.has(leg.from) and ends.has(leg.to) { retraced.push(index) }
  }

  if retraced.any(index => @objections(index, leg).is_empty()) { return [] }
  retraced.sort_by(index => @edges[index].airway != @edges[0].airway)
  retraced.flat_map(index => @objections(index, leg))
}

fn model(world: World, trip: Trip) -> Outcome {
  legs = fly(world, trip) catch e { return Outcome { remarks: [e] } }
  judge(world, legs)
}

fn judge(world: World, legs: [Flown]) -> Outcome {
  errors = legs.flat_map(leg => leg.edge.map(index => world.objections(index, leg)) else [])
  if not errors.is_empty() { return Outcome { remarks: errors } }

  var table: List<Text> = ["LEG FROM TO VIA NM ALTITUDE"]
  for index, leg in legs {
    Flown { from, to, via, cruise, .. } = leg
    distance = miles(from.meters_to(to))
    table.push("{index + 1} {from.id()} {to.id()} {via.text} {distance} {cruise.height.shown}")
  }

  total = miles(legs.sum(leg => leg.from.meters_to(leg.to)))
  table.push("Total: {legs.size} {if legs.size == 1 { "leg" } else { "legs" }}, {total} NM")
  Outcome { table, remarks: legs.flat_map(leg => world.warnings(leg)) }
}

fn miles(meters: F64) -> Text { (meters / 1852.0).to_fixed(1) }

fn Point.row(self) -> Text {
  "{@id()} {degrees(@north).to_fixed(6)} {degrees(@east).to_fixed(6)}"
}

fn Edge.row(self) -> Text {
  direction = if @is_one_way { "oneway" } else { "both" }
  "{@airway} {@from.id()} {@to.id()} {direction} {@low.written} {@high.written}"
}

fn Outcome.stdout(self, trip: Trip, line: Int) -> List<Text> {
  var lines: List<Text> = ["Line {line}: {squeezed(trip.line)}"]
  if @table.is_empty() { lines.push("Refused") } else { lines.extend(@table) }
  lines
}

fn Outcome.stderr(self, trip: Trip, line: Int) -> List<Text> {
  label = if @table.is_empty() { "error" } else { "warning" }
  var lines = List<Text>()
  for remark in @remarks {
    Token { text, start } = remark.token
    lines.push("{line}:{start + 1}: {label}: {remark.message}")
    lines.push(squeezed(trip.line))
    lines.push(" ".repeat(start + 2) + "^".repeat(text.size))
    lines.extend(remark.notes)
  }

  lines
}

fn squeezed(line: Str) -> Text { line.words().list().join(" ") }

// The padding of tables is left to the examples in other files, but a pointer's matters.
fn unpadded(output: Str) -> List<Text> {
  output.lines()
    .filter(line => not line.is_empty())
    .map(line => if line.ends_with("^") { "{line}" } else { squeezed(line) })
}

const routes_per_world = 3

// Each of these has to come up often, or the comparison would say little about it.
const kinds_of_outcome: List<Text> = [
  "Total:",
  "error: there's no waypoint",
  "error: there's no airway",
  "doesn't pass through",
  "there's no previous position",
  "they're equally near",
  "the route is already at",
  "has a gap",
  "error: leg",
  "warning: direct leg",
  "runs against",
  "is below",
  "is above",
]

fn World.write_files(self) {
  write_file("w", @points.map(point => point.row()).join("\n"))
  write_file("a", @edges.map(edge => edge.row()).join("\n"))
}

// Runs the command on a world and its routes, and returns all that it printed.
fn compare(
  seed: Int,
  options: Str,
  draw: fn(edit Rng, World) -> Trip,
  predict: fn(World, Trip) -> Outcome,
) -> Text {
  var rng = random.new(u64(seed))
  world = random_world(edit rng, Layout.all[seed % Layout.all.size])
  world.write_files()

  var input = "", stdout = List<Text>(), stderr = List<Text>(), exit_code = 0
  for line in 1..=routes_per_world {
    trip = draw(edit rng, world)
    expected = predict(world, trip)
    input += "{trip.line}\n"
    stdout.extend(expected.stdout(trip, line))
    stderr.extend(expected.stderr(trip, line))
    if expected.table.is_empty() { exit_code = 1 }
  }

  ran = run_command("-w w -a a {options}", input: input)
  expect (seed, unpadded(ran.stdout)) == (seed, stdout)
  expect (seed, unpadded(ran.stderr)) == (seed, stderr)
  expect (seed, ran.exit_code) == (seed, exit_code)
  ran.stdout + ran.stderr
}

test "the command agrees with the model, on plenty of each outcome" with scenarios {
  set_time_limit(120s)
  scenarios.run(main.main, autostart: false, () => {
    var printed = List<Text>()
    for seed in 0..5000 { printed.push(compare(seed, "", random_trip, model)) }
    rare = kinds_of_outcome.filter(kind => printed.count(text => text.contains(kind)) < 300)
    expect rare == []
  })
}

// A warning's words without the leg's ends, and with its height in feet.
fn Remark.gist(self) -> Text {
  var words = @message.words().map(word => "{word}")
  if words[5] == "at" and words[6].strip_prefix("FL")?.to_int() is some(level) {
    words[6] = "{level * 100}FT"
  }

  words[5..].join(" ")
}

// The answer with --return. `seen` counts the kinds of case that come up.
fn model_return(world: World, trip: Trip, edit seen: Map<Text, Int>) -> Outcome {
  out = model(world, trip)
  if out.table.is_empty() {
    seen.increment("refused going out")
    return out
  }

  legs = fly(world, trip)
  back = legs.reversed().map(leg => Flown { ..leg, from: leg.to, to: leg.from, namesake: none })
  whole = judge(world, legs + back)
  is_refused = whole.table.is_empty()
  seen.increment(if is_refused { "refused coming back" } else { "passed" })

  given: List<Remark> = if is_refused { [] } else { out.remarks }
  var remarks = given
  for remark in whole.remarks[given.size..] {
    if given.any(earlier => earlier.gist() == remark.gist()) {
      seen.increment("repeated warning")
      continue
    }

    if not is_refused { seen.increment("new warning") }
    remarks.push(Remark { ..remark, notes: remark.notes + ["the leg is on the way back"] })
  }

  Outcome { table: whole.table, remarks }
}

// Most random routes are refused, and so have no way back. This draws again for one that passes.
fn likely_trip(edit rng: Rng, world: World) -> Trip {
  // A shuttle always ends against its edge. With the edges turned, only its way back need do so.
  edges = world.edges.map(edge => Edge { ..edge, from: edge.to, to: edge.from })
  for _ in 0..10 {
    trip = random_trip(edit rng, World { ..world, edges })
    if not model(world, trip).table.is_empty() { return trip }
  }

  random_trip(edit rng, world)
}

test "--return agrees with the model, on plenty of each outcome" with scenarios {
  set_time_limit(120s)
  scenarios.run(main.main, autostart: false, () => {
    var seen = Map<Text, Int>()
    for seed in 0..1500 {
      _ = compare(
        seed,
        "--return",
        likely_trip,
        (world, trip) => model_return(world, trip, edit seen),
      )
    }

    kinds = [
      "refused going out",
      "refused coming back",
      "passed",
      "repeated warning",
      "new warning",
    ]
    expect kinds.filter(kind => (seen.get(kind) else 0) < 50) == []
  })
}

// Few random routes fly through a namesake. This draws again for one that does.
fn namesake_trip(edit rng: Rng, world: World) -> Trip {
  for _ in 0..50 {
    trip = random_trip(edit rng, world)
    legs = fly(world, trip) catch _ { continue }
    if legs.any(leg => leg.namesake is not none) { return trip }
  }

  random_trip(edit rng, world)
}

test "hops through a namesake agree with the model, and plenty are warned about" with scenarios {
  set_time_limit(120s)
  scenarios.run(main.main, autostart: false, () => {
    var printed = List<Text>()
    for seed in 0..1000 { printed.push(compare(seed, "", namesake_trip, model)) }
    expect printed.count(text => text.contains("flies through")) >= 100
  })
}

// The rest is the model of --fit. It needs longer routes, and bands that are thousands of feet
// deep.

fn height_of(feet: Int, is_flight_level: Bool) -> Height {
  shown = if is_flight_level { "FL{(feet / 100).zero_pad(3)}" } else { "{feet}FT" }
  Height { feet, written: shown, shown }
}

// A multiple of 500 feet from `lowest` on, or now and then a foot more.
fn random_height(edit rng: Rng, lowest: Int, choices: Int) -> Height {
  feet = lowest + 500 * rng.below(choices)
  if rng.below(8) == 0 { height_of(feet + 1, false) } else { height_of(feet, rng.below(3) > 0) }
}

// J1 and J2 both follow the points eastward. The bands cluster high, low or anywhere.
fn banded_world(edit rng: Rng, base_feet: Int) -> World {
  var points = List<Point>(), edges = List<Edge>(), east = 0
  longest = [degree / 2, degree, 2 * degree][rng.below(3)]
  for id in "AX BX CX DX EX BY FX GX HX IX JX BZ KX EY".words() {
    east += rng.below(longest)
    points.push(Point { name: id[..1], region: id[1..], north: rng.below(degree / 10), east })
  }

  (floors, ceilings) = [(24, 1), (1, 24), (24, 24)][rng.below(3)]
  for airway in ["J1", "J2"] {
    for at in 1..points.size {
      low = random_height(edit rng, base_feet, floors)
      above_base = max((low.feet - base_feet) / 500 * 500 + 1000, 13_000 - 500 * ceilings)
      high = random_height(edit rng, base_feet + above_base, 12)
      is_one_way = rng.below(20) == 0
      edges.push(Edge { airway, from: points[at - 1], to: points[at], is_one_way, low, high })
    }
  }

  World { points, edges, base_feet }
}

fn banded_trip(edit rng: Rng, world: World) -> Trip {
  hops = 1 + rng.below(4)
  var trip = Trip {}
  for at in 0..=hops {
    point = world.points[rng.below(world.points.size)]
    region: Text? = if rng.below(4) > 0 { point.region } else { none }
    written = if region is none { point.name } else { point.id() }
    token = trip.write(edit rng, if at == 0 { [""] } else { [" ", "  "] }, written)

    var change: Change? = none
    if at == 0 or (at < hops and rng.below(3) == 0) {
      height = if at > 0 and rng.below(3) == 0 {
        trip.cruise(at - 1).height
      } else {
        random_height(edit rng, world.base_feet, 28)
      }

      change = Change { height, token: trip.write(edit rng, ["/"], height.written) }
    }

    trip.fixes.push(Fix { name: point.name, region, token, change })
    if at == hops { break }
    via = ["J1", "J1", "J2", "J2", "DCT"][rng.below(5)]
    via_token = trip.write(edit rng, [" "], via)
    trip.vias.push(via_token)
  }

  trip
}

fn World.allows(self, leg: Flown, feet: Int) -> Bool {
  index = leg.edge else return true
  @edges[index].low.feet <= feet <= @edges[index].high.feet
}

// Tries each level in turn, going out from the first leg's written altitude.
fn World.nearest_level(self, legs: [Flown]) -> Int? {
  written = legs[0].cruise.height.feet
  for steps in 0..20 {
    for feet in [written - 2000 * steps, written + 2000 * steps] {
      if feet <= 99_900 and legs.all(leg => @allows(leg, feet)) { return feet }
    }
  }

  none
}

fn World.steady(self, legs: [Flown]) -> List<Int>? {
  var heights = List<Int>()
  for leg in legs {
    heights.push(try @nearest_level(legs.filter(other => other.cruise.token == leg.cruise.token)))
  }

  heights
}

data Move { start: Int, end: Int, feet: Int }

// Every move that a run could make now.
fn World.moves(self, legs: [Flown], heights: [Int]) -> List<Move> {
  var moves = List<Move>()
  for start in 1..legs.size {
    var end = start
    while end < legs.size and heights[end] == heights[start] { end += 1 }
    if end == legs.size or legs[start - 1].cruise.token != legs[end].cruise.token { continue }

    (before, level, after) = (heights[start - 1], heights[start], heights[end])
    is_hump_or_dip = (before < level and after < level) or (before > level and after > level)
    feet = if (before - level).abs() < (after - level).abs() { before } else { after }
    run = legs[start..end]
    is_short = run.sum(leg => leg.from.meters_to(leg.to)) < 185_200.0
    if is_hump_or_dip and is_short and run.all(leg => @allows(leg, feet)) {
      moves.push(Move { start, end, feet })
    }
  }

  moves
}

// The moves are made in a random order, which mustn't matter.
fn World.flattened(self, edit rng: Rng, legs: [Flown], take heights: List<Int>) -> List<Int> {
  moves = @moves(legs, heights)
  move = rng.choice(moves) else return heights
  for at in move.start..move.end { heights[at] = move.feet }
  @flattened(edit rng, legs, heights)
}

fn World.offered_name(self, point: Point) -> Text {
  if @points.count(other => other.name == point.name) > 1 { point.id() } else { point.name }
}

fn World.offer(self, title: Str, legs: [Flown], heights: [Int]) -> List<Text> {
  var words = List<Text>(), meters = 0.0
  for at, leg in legs {
    is_change = heights.get(at - 1) != heights[at]
    if is_change or legs[at - 1].via != leg.via {
      height = height_of(heights[at], leg.cruise.height.shown.starts_with("FL"))
      words.push(@offered_name(leg.from) + if is_change { "/{height.shown}" } else { "" })
      words.push(leg.via.text)
    }

    if at == legs.size - 1 { words.push(@offered_name(leg.to)) }
    if heights[at] != leg.cruise.height.feet { meters += leg.from.meters_to(leg.to) }
  }

  ["{title}: {words.join(" ")}", "{miles(meters)} NM at another altitude"]
}

// The lines that --fit adds for the trip. `seen` counts the kinds of case that come up.
fn model_fit(edit rng: Rng, world: World, trip: Trip, edit seen: Map<Text, Int>) -> List<Text> {
  legs = fly(world, trip) catch _ { return [] }
  if legs.all(leg => world.allows(leg, leg.cruise.height.feet)) { return [] }
  edges = world.edges
  if legs.any(leg => leg.edge is some(at) and edges[at].is_one_way and leg.to == edges[at].from) {
    seen.increment("wrong way too")
    return []
  }

  misfits = legs.filter(leg => world.nearest_level([leg]) is none)
  if not misfits.is_empty() {
    seen.increment("no fit")
    return misfits.map(leg => "No fit: leg {leg.from.id()} to {leg.to.id()}")
  }

  nearest = legs.filter_map(leg => world.nearest_level([leg]))
  heights = world.flattened(edit rng, legs, nearest)
  if heights != nearest {
    seen.increment(if heights < nearest { "hump" } else { "dip" })
  }

  stepped = world.offer("Stepped", legs, heights)
  steady = world.steady(legs).map(found => world.offer("Steady", legs, found)) else []
  is_same = steady.first()?.trim_prefix("Steady") == stepped[0].trim_prefix("Stepped")
  seen.increment(if steady.is_empty() { "stepped" } else if is_same { "steady" } else { "both" })
  if is_same { steady } else { steady + stepped }
}

fn offered_route(line: Str) -> Text? {
  ("Steady" | "Stepped", some(offer)) = line.cut_text(": ") else return none
  offer
}

// Pastes the offer back, and compares its table's legs with those of the trip.
fn check_pasted(offer: Str, legs: [Flown]) {
  ran = run_command("-w w -a a {offer}")
  rows = ran.stdout.lines().filter(line => line.starts_with(" "))
  expect (offer, ran.exit_code) == (offer, 0)
  expect rows.map(row => row.words().list()[1..4].join(" "))
    == legs.map(leg => "{leg.from.id()} {leg.to.id()} {leg.via.text}")
}

fn compare_fit(seed: Int, base_feet: Int, edit seen: Map<Text, Int>) {
  var rng = random.new(u64(seed))
  world = banded_world(edit rng, base_feet)
  world.write_files()

  var input = "", stdout = List<Text>()
  for line in 1..=routes_per_world {
    trip = banded_trip(edit rng, world)
    added = model_fit(edit rng, world, trip, edit seen)
    input += "{trip.line}\n"
    stdout.extend(model(world, trip).stdout(trip, line) + added)
    for text in added {
      if offered_route(text) is some(offer) { check_pasted(offer, fly(world, trip)) }
    }
  }

  plain = run_command("-w w -a a", input: input)
  ran = run_command("-w w -a a --fit", input: input)
  expect (seed, unpadded(ran.stdout)) == (seed, stdout)
  expect (seed, ran.stderr, ran.exit_code) == (seed, plain.stderr, plain.exit_code)
}

test "--fit agrees with the model, and its offers pass when they're pasted back" with scenarios {
  set_time_limit(120s)
  scenarios.run(main.main, autostart: false, () => {
    var seen = Map<Text, Int>()
    for seed in 0..1200 { compare_fit(seed, 0, edit seen) }
    kinds = ["wrong way too", "no fit", "steady", "stepped", "both", "hump", "dip"]
    expect kinds.filter(kind => (seen.get(kind) else 0) < 100) == []
  })
}

test "--fit agrees with the model where heights lie on both sides of FL999" with scenarios {
  set_time_limit(120s)
  scenarios.run(main.main, autostart: false, () => {
    var seen = Map<Text, Int>()
    for seed in 0..400 { compare_fit(seed, 88_900, edit seen) }
    kinds = ["no fit", "steady", "stepped", "both"]
    expect kinds.filter(kind => (seen.get(kind) else 0) < 20) == []
  })
}

fn compare_fit_return(seed: Int, edit seen: Map<Text, Int>) {
  var rng = random.new(u64(seed))
  world = banded_world(edit rng, 0)
  world.write_files()

  for _ in 0..routes_per_world {
    trip = banded_trip(edit rng, world)
    var stdout = model_fit(edit rng, world, trip, edit seen)
    if stdout.is_empty() { continue }

    // This part doesn't rely on the model: an offer comes home unless the answer says that it
    // won't.
    ran = run_command("-w w -a a --fit --return {trip.line}")
    offers = ran.stdout.lines().filter_map(offered_route)
    is_stranded = ran.stdout.contains("No way back")
    for offer in offers {
      pasted = run_command("-w w -a a --return {offer}")
      expect (seed, offer, pasted.exit_code) == (seed, offer, if is_stranded { 1 } else { 0 })
      seen.increment(if is_stranded { "no way back" } else { "comes home" })
    }

    for leg in reverse fly(world, trip) {
      if not offers.is_empty() and leg.edge is some(at) and world.edges[at].is_one_way {
        stdout.push("No way back: leg {leg.to.id()} to {leg.from.id()}")
      }
    }

    expect (seed, ran.exit_code, unpadded(ran.stdout)) == (seed, 1, stdout)
  }
}

test "an offer passes with --return just if it came with no line against that" with scenarios {
  set_time_limit(120s)
  scenarios.run(main.main, autostart: false, () => {
    var seen = Map<Text, Int>()
    for seed in 0..500 { compare_fit_return(seed, edit seen) }
    expect ["no way back", "comes home", "no fit"].filter(kind => (seen.get(kind) else 0) < 50)
      == []
  })
}
