// Compares the interpreter, from text to table, with a plain model of the spec on small worlds.
// Every waypoint is on the equator at a whole degree, so ties are common and distances are exact.
import random { Rng }
import ./helpers { read_charts }
import ./plan { Plan }
import ./report
import ./route { Route }

data Point { name: Text, id: Text, east: Int }
data Edge { airway: Text, from: Point, to: Point, is_one_way: Bool, low: Int, high: Int }
data World { points: List<Point>, edges: List<Edge> }

// Hop i goes from names[i] to names[i + 1] by vias[i]. levels[i] is written after names[i].
data Trip { names: List<Text>, vias: List<Text>, levels: List<Int?> }

// Tokens are given by their offsets, and segments by their lines.
type Outcome = passed(List<Text>) | ambiguous(Int) | stopped(Int) | breached(List<(Int, Int)>)

// Each hop is written in a field of this width, as in "A/FL3 J1  ".
const hop_width = 10
const level_offset = 2
const via_offset = 6

fn random_world(edit rng: Rng) -> World {
  var points = List<Point>(), edges = List<Edge>()
  for id in "A.X B.X C.X D.X D.Y E.X E.Y E.Z".words() {
    points.push(Point { name: id[..1], id, east: rng.below(7) })
  }

  for airway in ["J1", "J2"] {
    rng.shuffle(edit points)
    for at in 1..points.size - 1 {
      if rng.below(12) == 0 { continue }
      flip = rng.below(2)
      (from, to) = (points[at - flip], points[at - 1 + flip])
      is_one_way = rng.below(5) == 0
      edges.push(Edge { airway, from, to, is_one_way, low: rng.below(4), high: 4 + rng.below(4) })
    }
  }

  rng.shuffle(edit edges)
  World { points, edges }
}

fn random_trip(edit rng: Rng) -> Trip {
  letters = ["A", "B", "C", "D", "E"]
  var trip = Trip { names: [letters[rng.below(5)]], vias: [], levels: [] }
  for at in 0..=rng.below(3) {
    trip.names.push(letters[rng.below(5)])
    trip.vias.push(["J1", "J2", "DCT"][rng.below(3)])
    trip.levels.push(if at == 0 or rng.below(2) == 0 { 2 + rng.below(4) } else { none })
  }

  trip
}

fn World.is_on(self, point: Point, via: Str) -> Bool {
  via == "DCT"
    or @edges.any(edge => edge.airway == via and (edge.from == point or edge.to == point))
}

// Searches depth first, and returns each edge's index with the point that it leads to.
fn World.search(self, via: Str, from: Point, to: Point, came_by: Int) -> List<(Int, Point)>? {
  if from == to { return [] }
  for index, edge in @edges {
    if edge.airway != via or index == came_by or (edge.from != from and edge.to != from) {
      continue
    }

    next = if edge.from == from { edge.to } else { edge.from }
    var path = @search(via, next, to, index) else continue
    path.insert(0, (index, next))
    return path
  }

  none
}

fn model(world: World, trip: Trip) -> Outcome {
  var chosen = List<Point>()
  for at, name in trip.names {
    reached = world.points.filter(
      point => point.name == name and (at == 0 or world.is_on(point, trip.vias[at - 1]))
    )
    if reached.is_empty() { return :stopped(at * hop_width) }
    fits = reached.filter(point => at == trip.vias.size or world.is_on(point, trip.vias[at]))
    if fits.is_empty() { return :stopped(at * hop_width + via_offset) }

    best = fits.filter(point => {
      here = chosen.last()?.east else return true
      fits.all(other => (point.east - here).abs() <= (other.east - here).abs())
    })

    if best.size > 1 { return :ambiguous(at * hop_width) }
    chosen.push(best[0])
  }

  fly(world, trip, chosen)
}

fn fly(world: World, trip: Trip, chosen: [Point]) -> Outcome {
  var legs = List<Text>(), breaches = List<(Int, Int)>(), level = 0, level_token = 0
  for at, via in trip.vias {
    if trip.levels[at] is some(written) {
      level = written
      level_token = at * hop_width + level_offset
    }

    var here = chosen[at]
    if here == chosen[at + 1] { return :stopped((at + 1) * hop_width) }
    if via == "DCT" {
      legs.push(leg_row(legs.size + 1, here, chosen[at + 1], via, level))
      continue
    }

    via_token = at * hop_width + via_offset
    path = world.search(via, here, chosen[at + 1], -1) else return :stopped(via_token)
    for (index, next) in path {
      edge = world.edges[index]
      if edge.is_one_way and next == edge.from { breaches.push((via_token, index + 1)) }
      if not edge.low <= level <= edge.high { breaches.push((level_token, index + 1)) }
      legs.push(leg_row(legs.size + 1, here, next, via, level))
      here = next
    }
  }

  if breaches.is_empty() { :passed(legs) } else { :breached(breaches) }
}

fn leg_row(number: Int, from: Point, to: Point, via: Str, level: Int) -> Text {
  miles = F64((from.east - to.east).abs()) * 60.0405
  "{number} {from.id} {to.id} {via} {miles.to_fixed(1)} FL00{level}"
}

fn Edge.row(self) -> Text {
  "{@airway} {@from.id} {@to.id} {if @is_one_way { "oneway" } else { "both" }} FL{@low} FL{@high}"
}

fn Trip.line(self) -> Text {
  var line = ""
  for at, via in @vias {
    change = @levels[at].map(level => "/FL{level}") else ""
    line += ("{@names[at]}{change}".pad_end(via_offset) + via).pad_end(hop_width)
  }

  line + @names[@vias.size]
}

fn interpret(world: World, trip: Trip) -> Outcome {
  known = read_charts(
    world.points.map(point => "{point.id} 0 {point.east}").join("\n"),
    world.edges.map(edge => edge.row()).join("\n"),
  )
  parsed = Route.parse(trip.line())
  approved = Plan.of(parsed, known) catch e {
    first = e.errors[0]
    if first.message.contains("could be") { return :ambiguous(first.span.start) }
    if not first.message.starts_with("leg") { return :stopped(first.span.start) }
    return :breached(e.errors.map(error => {
      (error.span.start, error.notes[0].words().filter_map(word => word.to_int())[0])
    }))
  }

  lines =
    report.leg_table(approved, known.waypoints).lines().map(line => line.words().list().join(" "))
  :passed(lines[1..lines.size - 1])
}

test "the interpreter agrees with the model, on plenty of each outcome" {
  set_time_limit(120s)
  var counts = [0; 4]
  for seed in 0..5000 {
    var rng = random.new(u64(seed))
    world = random_world(edit rng)
    trip = random_trip(edit rng)
    expected = model(world, trip)
    expect (seed, interpret(world, trip)) == (seed, expected)

    kind = match expected {
      :passed(_) => 0
      :ambiguous(_) => 1
      :stopped(_) => 2
      :breached(_) => 3
    }

    counts[kind] += 1
  }

  for count in counts { expect count >= 300 }
}
