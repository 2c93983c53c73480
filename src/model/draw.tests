// Draws random worlds, and routes through them.
import random { Rng }
import ./answer { fly, namesake_warning, outcome_going_out }
import ./world { Change, Edge, Fix, Height, Point, Token, Trip, World, degree, height_of }

// A tangled world has many shared names, and bands a few hundred feet deep. --fit needs a banded
// one, which has longer routes, and bands that are thousands of feet deep from `base_feet` upward.
pub type Terrain = tangled | banded(base_feet: Int)

// Most random routes are refused, and few fly through a namesake, so a test can favor the others.
pub type Favor = any_route | passing | through_namesake

// Ties are common in all but `anywhere`. In `huddle`, distances differ by only a few meters.
type Layout = equator | date_line | pole | huddle | anywhere

// Tangled worlds take the layouts in turn, by their `number`.
pub fn random_world(edit rng: Rng, terrain: Terrain, number: Int) -> World {
  match terrain {
    :tangled => tangled_world(edit rng, Layout.all[number % Layout.all.size])
    :banded(base_feet) => banded_world(edit rng, base_feet)
  }
}

// J1 and J2 each take the points in an order of their own, and now and then have a gap.
fn tangled_world(edit rng: Rng, layout: Layout) -> World {
  var points = List<Point>(), edges = List<Edge>()
  for id in "AX BX CX DX DY EX EY EZ".words() {
    (north, east) = random_place(edit rng, layout)
    points.push(Point { name: id[..1], region: id[1..], north, east })
  }

  for airway in ["J1", "J2"] {
    rng.shuffle(edit points)
    for at in 1..points.size - 1 {
      if rng.below(12) == 0 { continue }
      flip = rng.below(2)
      (from, to) = (points[at - flip], points[at - 1 + flip])
      is_one_way = rng.below(5) == 0
      (lowest, highest) = (rng.below(4), 4 + rng.below(4))
      low = height_near(edit rng, lowest)
      high = height_near(edit rng, highest)
      edges.push(Edge { airway, from, to, is_one_way, low, high })
    }
  }

  rng.shuffle(edit edges)
  World { points, edges }
}

fn random_place(edit rng: Rng, layout: Layout) -> (Int, Int) {
  match layout {
    :equator => (0, rng.below(7) * degree)
    :date_line => ((rng.below(3) - 41) * degree, [179, 180, -180, -179][rng.below(4)] * degree)
    :pole => ((90 - rng.below(3)) * degree, (rng.below(4) - 2) * 90 * degree)
    :huddle => (60 * degree + rng.below(40), rng.below(80))
    :anywhere => (rng.below(180 * degree) - 90 * degree, rng.below(360 * degree) - 180 * degree)
  }
}

// The flight level itself, or else a height in feet that's within a foot of it.
fn height_near(edit rng: Rng, level: Int) -> Height {
  if rng.below(2) == 0 {
    return Height { feet: level * 100, written: "FL{level}", shown: "FL00{level}" }
  }

  feet = max(level * 100 + rng.below(3) - 1, 0)
  Height { feet, written: "{feet}FT", shown: "{feet}FT" }
}

// J1 and J2 both follow the points eastward. The bands cluster high, low or anywhere.
fn banded_world(edit rng: Rng, base_feet: Int) -> World {
  var points = List<Point>(), edges = List<Edge>(), east = 0
  longest = [degree / 2, degree, 2 * degree][rng.below(3)]
  for id in "AX BX CX DX EX BY FX GX HX IX JX BZ KX EY".words() {
    east += rng.below(longest)
    points.push(Point { name: id[..1], region: id[1..], north: rng.below(degree / 10), east })
  }

  (floors, ceilings) = [(24, 1), (1, 24), (24, 24)][rng.below(3)]
  for airway in ["J1", "J2"] {
    for at in 1..points.size {
      low = random_height(edit rng, base_feet, floors)
      above_base = max((low.feet - base_feet) / 500 * 500 + 1000, 13_000 - 500 * ceilings)
      high = random_height(edit rng, base_feet + above_base, 12)
      is_one_way = rng.below(20) == 0
      edges.push(Edge { airway, from: points[at - 1], to: points[at], is_one_way, low, high })
    }
  }

  World { points, edges }
}

// A multiple of 500 feet from `lowest` on, or now and then a foot more.
fn random_height(edit rng: Rng, lowest: Int, choices: Int) -> Height {
  feet = lowest + 500 * rng.below(choices)
  if rng.below(8) == 0 { height_of(feet + 1, false) } else { height_of(feet, rng.below(3) > 0) }
}

// Draws again, a limited number of times, until the route is of the kind that's favored.
pub fn favored_trip(edit rng: Rng, world: World, terrain: Terrain, favor: Favor) -> Trip {
  match favor {
    :any_route => {}
    :passing => {
      // A shuttle always ends against its edge. With the edges turned, only its way back need to.
      edges = world.edges.map(edge => Edge { ..edge, from: edge.to, to: edge.from })
      for _ in 0..10 {
        trip = random_trip(edit rng, World { ..world, edges }, terrain)
        if not outcome_going_out(world, trip).table.is_empty() { return trip }
      }
    }
    :through_namesake => for _ in 0..50 {
      trip = random_trip(edit rng, world, terrain)
      legs = fly(world, trip) catch _ { continue }
      for hop in 0..trip.vias.size {
        if namesake_warning(trip, hop, legs) is not none { return trip }
      }
    }
  }

  random_trip(edit rng, world, terrain)
}

// How routes are written. One waypoint in `change_odds` has a new altitude, and each list has the
// choices for the space before a word.
data Habits {
  max_hops: Int,
  change_odds: Int,
  indents: List<Text>,
  before_name: List<Text>,
  before_via: List<Text>,
}

fn Terrain.habits(self) -> Habits {
  match self {
    :tangled => Habits {
      max_hops: 3,
      change_odds: 2,
      indents: ["", "", " "],
      before_name: [" ", "  ", "\t"],
      before_via: [" ", "  ", "\t"],
    }
    :banded(_) => Habits {
      max_hops: 4,
      change_odds: 3,
      indents: [""],
      before_name: [" ", "  "],
      before_via: [" "],
    }
  }
}

fn random_trip(edit rng: Rng, world: World, terrain: Terrain) -> Trip {
  Habits { max_hops, change_odds, indents, before_name, before_via } = terrain.habits()
  hops = 1 + rng.below(max_hops)

  // Some routes shuttle between the ends of one edge, since few others would earn a warning.
  shuttle = if terrain == :tangled and rng.below(3) == 0 { world.edges.first() } else { none }
  var trip = Trip {}
  for at in 0..=hops {
    end = shuttle.map(edge => if (at + hops) % 2 == 0 { edge.from } else { edge.to })
    (name, region): (Text, Text?) = if end is some(point) {
      (point.name, point.region)
    } else {
      random_name(edit rng, world, terrain)
    }

    written = name + (region.map(label => ".{label}") else "")
    token = trip.write(edit rng, if at == 0 { indents } else { before_name }, written)

    var change: Change? = none
    if at == 0 or (at < hops and rng.below(change_odds) == 0) {
      in_force = if at == 0 { none } else { trip.cruise(at - 1).height }
      height = random_cruise(edit rng, terrain, in_force)
      change = Change { height, token: trip.write(edit rng, ["/"], height.written) }
    }

    trip.fixes.push(Fix { name, region, token, change })
    if at == hops { break }
    via = random_via(edit rng, terrain)
    via_token = trip.write(edit rng, before_via, via)
    trip.vias.push(via_token)
  }

  trip
}

// Adds the text to the line in either case, after one of the separators.
fn Trip.write(edit self, edit rng: Rng, separators: [Text], text: Str) -> Token {
  @line += separators[rng.below(separators.size)]
  token = Token { text, start: @line.size }
  @line += if rng.below(4) == 0 { text.lower_ascii() } else { text }
  token
}

// In a tangled world, now and then it's a name or a region that no waypoint has.
fn random_name(edit rng: Rng, world: World, terrain: Terrain) -> (Text, Text?) {
  match terrain {
    :tangled => {
      name = if rng.below(100) == 0 { "F" } else { ["A", "B", "C", "D", "E"][rng.below(5)] }
      (name, if rng.below(5) == 0 { ["X", "X", "Y", "Z"][rng.below(4)] } else { none })
    }
    :banded(_) => {
      point = world.points[rng.below(world.points.size)]
      (point.name, if rng.below(4) > 0 { point.region } else { none })
    }
  }
}

// In a banded world it often repeats the height in force, since that still begins a new stretch.
fn random_cruise(edit rng: Rng, terrain: Terrain, in_force: Height?) -> Height {
  match terrain {
    :tangled => {
      level = 2 + rng.below(4)
      height_near(edit rng, level)
    }
    :banded(base_feet) => {
      if in_force is some(height) and rng.below(3) == 0 { return height }
      random_height(edit rng, base_feet, 28)
    }
  }
}

// No world has J3.
fn random_via(edit rng: Rng, terrain: Terrain) -> Text {
  match terrain {
    :tangled => if rng.below(40) == 0 { "J3" } else { ["J1", "J2", "DCT"][rng.below(3)] }
    :banded(_) => ["J1", "J1", "J2", "J2", "DCT"][rng.below(5)]
  }
}
