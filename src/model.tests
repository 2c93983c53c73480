// Compares the interpreter, from text to table, with a plain model of the spec on small worlds.
import random { Rng }
import ./helpers { read_charts }
import ./plan { Plan }
import ./report
import ./route { Route }

// Coordinates are in millionths of a degree.
data Point { name: Text, region: Text, north: Int, east: Int }
data Height { feet: Int, written: Text, shown: Text }
data Edge { airway: Text, from: Point, to: Point, is_one_way: Bool, low: Height, high: Height }
data World { points: List<Point>, edges: List<Edge> }

// Hop i goes from fixes[i] to fixes[i + 1] by vias[i].
data Trip { line: Text = "", fixes: List<Fix> = [], vias: List<Token> = [] }
data Fix { name: Text, region: Text?, token: Token, change: Change? }
data Change { height: Height, token: Token }
data Token { text: Text, start: Int }

// Tokens are given by their offsets, and segments by their lines.
type Outcome = passed(List<Text>) | ambiguous(Int) | stopped(Int) | breached(List<(Int, Int)>)

// Ties are common in all but `anywhere`. In `huddle`, distances differ by only a few meters.
type Layout = equator | date_line | pole | huddle | anywhere

const degree = 1_000_000

fn random_place(edit rng: Rng, layout: Layout) -> (Int, Int) {
  match layout {
    :equator => (0, rng.below(7) * degree)
    :date_line => ((rng.below(3) - 41) * degree, [179, 180, -180, -179][rng.below(4)] * degree)
    :pole => ((90 - rng.below(3)) * degree, (rng.below(4) - 2) * 90 * degree)
    :huddle => (60 * degree + rng.below(40), rng.below(80))
    :anywhere => (rng.below(180 * degree) - 90 * degree, rng.below(360 * degree) - 180 * degree)
  }
}

// The flight level itself, or else a height in feet that's within a foot of it.
fn height_near(edit rng: Rng, level: Int) -> Height {
  if rng.below(2) == 0 {
    return Height { feet: level * 100, written: "FL{level}", shown: "FL00{level}" }
  }

  feet = max(level * 100 + rng.below(3) - 1, 0)
  Height { feet, written: "{feet}FT", shown: "{feet}FT" }
}

fn random_world(edit rng: Rng, layout: Layout) -> World {
  var points = List<Point>(), edges = List<Edge>()
  for id in "AX BX CX DX DY EX EY EZ".words() {
    (north, east) = random_place(edit rng, layout)
    points.push(Point { name: id[..1], region: id[1..], north, east })
  }

  for airway in ["J1", "J2"] {
    rng.shuffle(edit points)
    for at in 1..points.size - 1 {
      if rng.below(12) == 0 { continue }
      flip = rng.below(2)
      (from, to) = (points[at - flip], points[at - 1 + flip])
      is_one_way = rng.below(5) == 0
      (lowest, highest) = (rng.below(4), 4 + rng.below(4))
      low = height_near(edit rng, lowest)
      high = height_near(edit rng, highest)
      edges.push(Edge { airway, from, to, is_one_way, low, high })
    }
  }

  rng.shuffle(edit edges)
  World { points, edges }
}

// Adds the text to the line in either case, after one of the separators.
fn Trip.write(edit self, edit rng: Rng, separators: [Str], text: Str) -> Token {
  @line += separators[rng.below(separators.size)]
  token = Token { text, start: @line.size }
  @line += if rng.below(4) == 0 { text.lower_ascii() } else { text }
  token
}

// Now and then it names a waypoint, a region or an airway that no world has.
fn random_trip(edit rng: Rng) -> Trip {
  gaps = [" ", "  ", "\t"]
  hops = 1 + rng.below(3)
  var trip = Trip {}
  for at in 0..=hops {
    name = if rng.below(100) == 0 { "F" } else { ["A", "B", "C", "D", "E"][rng.below(5)] }
    region: Text? = if rng.below(5) == 0 { ["X", "X", "Y", "Z"][rng.below(4)] } else { none }
    written = name + (region.map(label => ".{label}") else "")
    token = trip.write(edit rng, if at == 0 { ["", "", " "] } else { gaps }, written)

    var change: Change? = none
    if at == 0 or (at < hops and rng.below(2) == 0) {
      level = 2 + rng.below(4)
      height = height_near(edit rng, level)
      change = Change { height, token: trip.write(edit rng, ["/"], height.written) }
    }

    trip.fixes.push(Fix { name, region, token, change })
    if at == hops { break }
    via = if rng.below(100) == 0 { "J3" } else { ["J1", "J2", "DCT"][rng.below(3)] }
    via_token = trip.write(edit rng, gaps, via)
    trip.vias.push(via_token)
  }

  trip
}

fn Point.id(self) -> Text { "{@name}.{@region}" }

fn degrees(millionths: Int) -> F64 { F64(millionths) / F64(degree) }

fn Point.unit_vector(self) -> [F64; 3] {
  (north, east) = (degrees(@north).to_radians(), degrees(@east).to_radians())
  [north.cos() * east.cos(), north.cos() * east.sin(), north.sin()]
}

// The angle comes from the difference and the sum of two vectors, which isn't how geo finds it.
fn Point.meters_to(self, other: Point) -> F64 {
  (a, b) = (@unit_vector(), other.unit_vector())
  apart = (a[0] - b[0]).hypot(a[1] - b[1]).hypot(a[2] - b[2])
  together = (a[0] + b[0]).hypot(a[1] + b[1]).hypot(a[2] + b[2])
  2.0 * apart.atan2(together) * 6_371_008.8
}

fn World.is_on(self, point: Point, via: Str) -> Bool {
  via == "DCT"
    or @edges.any(edge => edge.airway == via and (edge.from == point or edge.to == point))
}

// Searches depth first, and returns each edge's index with the point that it leads to.
fn World.search(self, via: Str, from: Point, to: Point, came_by: Int) -> List<(Int, Point)>? {
  if from == to { return [] }
  for index, edge in @edges {
    if edge.airway != via or index == came_by or (edge.from != from and edge.to != from) {
      continue
    }

    next = if edge.from == from { edge.to } else { edge.from }
    var path = @search(via, next, to, index) else continue
    path.insert(0, (index, next))
    return path
  }

  none
}

fn model(world: World, trip: Trip) -> Outcome {
  var chosen = List<Point>()
  for at, fix in trip.fixes {
    reached = world.points.filter(point => {
      point.name == fix.name
        and (fix.region is none or fix.region == point.region)
        and (at == 0 or world.is_on(point, trip.vias[at - 1].text))
    })

    if reached.is_empty() { return :stopped(fix.token.start) }
    fits = reached.filter(point => at == trip.vias.size or world.is_on(point, trip.vias[at].text))
    if fits.is_empty() { return :stopped(trip.vias[at].start) }

    best = fits.filter(point => {
      here = chosen.last() else return true
      fits.all(other => here.meters_to(point).round() <= here.meters_to(other).round() + 1.0)
    })

    if best.size > 1 { return :ambiguous(fix.token.start) }
    chosen.push(best[0])
  }

  fly(world, trip, chosen)
}

// The last change that's written at or before the start of the hop.
fn Trip.cruise(self, hop: Int) -> Change { @fixes[hop].change else @cruise(hop - 1) }

fn fly(world: World, trip: Trip, chosen: [Point]) -> Outcome {
  var legs = List<Text>(), breaches = List<(Int, Int)>()
  for at, via in trip.vias {
    Change { height, token } = trip.cruise(at)
    var here = chosen[at]
    if here == chosen[at + 1] { return :stopped(trip.fixes[at + 1].token.start) }
    if via.text == "DCT" {
      legs.push(leg_row(legs.size + 1, here, chosen[at + 1], via.text, height))
      continue
    }

    path = world.search(via.text, here, chosen[at + 1], -1) else return :stopped(via.start)
    for (index, next) in path {
      edge = world.edges[index]
      if edge.is_one_way and next == edge.from { breaches.push((via.start, index + 1)) }
      if not edge.low.feet <= height.feet <= edge.high.feet {
        breaches.push((token.start, index + 1))
      }

      legs.push(leg_row(legs.size + 1, here, next, via.text, height))
      here = next
    }
  }

  if breaches.is_empty() { :passed(legs) } else { :breached(breaches) }
}

fn leg_row(number: Int, from: Point, to: Point, via: Str, height: Height) -> Text {
  miles = from.meters_to(to) / 1852.0
  "{number} {from.id()} {to.id()} {via} {miles.to_fixed(1)} {height.shown}"
}

fn Point.row(self) -> Text {
  "{@id()} {degrees(@north).to_fixed(6)} {degrees(@east).to_fixed(6)}"
}

fn Edge.row(self) -> Text {
  direction = if @is_one_way { "oneway" } else { "both" }
  "{@airway} {@from.id()} {@to.id()} {direction} {@low.written} {@high.written}"
}

fn interpret(world: World, trip: Trip) -> Outcome {
  known = read_charts(
    world.points.map(point => point.row()).join("\n"),
    world.edges.map(edge => edge.row()).join("\n"),
  )
  parsed = Route.parse(trip.line)
  approved = Plan.of(parsed, known) catch e {
    first = e.errors[0]
    if first.message.contains("could be") { return :ambiguous(first.span.start) }
    if not first.message.starts_with("leg") { return :stopped(first.span.start) }
    return :breached(e.errors.map(error => {
      (error.span.start, error.notes[0].words().filter_map(word => word.to_int())[0])
    }))
  }

  lines =
    report.leg_table(approved, known.waypoints).lines().map(line => line.words().list().join(" "))
  :passed(lines[1..lines.size - 1])
}

test "the interpreter agrees with the model, on plenty of each outcome" {
  set_time_limit(120s)
  var counts = [0; 4]
  for seed in 0..7500 {
    var rng = random.new(u64(seed))
    world = random_world(edit rng, Layout.all[seed % Layout.all.size])
    trip = random_trip(edit rng)
    expected = model(world, trip)
    expect (seed, interpret(world, trip)) == (seed, expected)

    kind = match expected {
      :passed(_) => 0
      :ambiguous(_) => 1
      :stopped(_) => 2
      :breached(_) => 3
    }

    counts[kind] += 1
  }

  for count in counts { expect count >= 300 }
}
