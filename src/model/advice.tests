// Predicts the lines that --fit adds.
import random { Rng }
import ./answer { Flown, fly, miles, way_back }
import ./kind { Kind }
import ./world { Point, Trip, World, ceiling_feet, height_of }

pub data Advice { lines: List<Text> = [], kinds: List<Kind> = [] }

pub fn advice_for(edit rng: Rng, world: World, trip: Trip, wants_return: Bool) -> Advice {
  legs = fly(world, trip) catch _ { return Advice {} }
  if legs.all(leg => world.allows(leg, leg.cruise.height.feet)) { return Advice {} }
  if legs.any(leg => world.is_wrong_way(leg)) { return Advice { kinds: [:wrong_way_too] } }

  misfits = legs.filter(leg => world.nearest_level([leg]) is none)
  if not misfits.is_empty() {
    lines = misfits.map(leg => "No fit: leg {leg.from.id()} to {leg.to.id()}")
    return Advice { lines, kinds: [:no_fit] }
  }

  var advice = world.offers(edit rng, legs)
  if wants_return {
    barred = way_back(legs).filter(leg => world.is_wrong_way(leg))
    for leg in barred {
      advice.lines.push("No way back: leg {leg.from.id()} to {leg.to.id()}")
    }

    advice.kinds.push(if barred.is_empty() { :comes_home } else { :no_way_back })
  }

  advice
}

// Each of the legs allows some level.
fn World.offers(self, edit rng: Rng, legs: [Flown]) -> Advice {
  nearest = legs.filter_map(leg => @nearest_level([leg]))
  heights = @flattened(edit rng, legs, nearest)
  stepped = @offer("Stepped", legs, heights)
  steady = @steady(legs).map(found => @offer("Steady", legs, found)) else []
  is_same = steady.first()?.trim_prefix("Steady") == stepped[0].trim_prefix("Stepped")

  var kinds = List<Kind>()
  kinds.push(
    if steady.is_empty() { :stepped_only } else if is_same { :steady_only } else { :both_offers }
  )
  if heights != nearest {
    kinds.push(if heights < nearest { :hump } else { :dip })
  }

  Advice { lines: if is_same { steady } else { steady + stepped }, kinds }
}

fn World.allows(self, leg: Flown, feet: Int) -> Bool {
  index = leg.edge else return true
  @edges[index].low.feet <= feet <= @edges[index].high.feet
}

// Tries each level in turn, going out from the first leg's written altitude.
fn World.nearest_level(self, legs: [Flown]) -> Int? {
  written = legs[0].cruise.height.feet
  for steps in 0..20 {
    for feet in [written - 2000 * steps, written + 2000 * steps] {
      if feet <= ceiling_feet and legs.all(leg => @allows(leg, feet)) { return feet }
    }
  }

  none
}

fn World.steady(self, legs: [Flown]) -> List<Int>? {
  var heights = List<Int>()
  for leg in legs {
    heights.push(try @nearest_level(legs.filter(other => other.cruise.token == leg.cruise.token)))
  }

  heights
}

data Move { start: Int, end: Int, feet: Int }

// Every move that a run could make now.
fn World.moves(self, legs: [Flown], heights: [Int]) -> List<Move> {
  var moves = List<Move>()
  for start in 1..legs.size {
    var end = start
    while end < legs.size and heights[end] == heights[start] { end += 1 }
    if end == legs.size or legs[start - 1].cruise.token != legs[end].cruise.token { continue }

    (before, level, after) = (heights[start - 1], heights[start], heights[end])
    is_hump_or_dip = (before < level and after < level) or (before > level and after > level)
    feet = if (before - level).abs() < (after - level).abs() { before } else { after }
    run = legs[start..end]
    is_short = run.sum(leg => leg.from.meters_to(leg.to)) < 185_200.0
    if is_hump_or_dip and is_short and run.all(leg => @allows(leg, feet)) {
      moves.push(Move { start, end, feet })
    }
  }

  moves
}

// The moves are made in a random order, which mustn't matter.
fn World.flattened(self, edit rng: Rng, legs: [Flown], take heights: List<Int>) -> List<Int> {
  moves = @moves(legs, heights)
  move = rng.choice(moves) else return heights
  for at in move.start..move.end { heights[at] = move.feet }
  @flattened(edit rng, legs, heights)
}

fn World.offered_name(self, point: Point) -> Text {
  if @points.count(other => other.name == point.name) > 1 { point.id() } else { point.name }
}

fn World.offer(self, title: Str, legs: [Flown], heights: [Int]) -> List<Text> {
  var words = List<Text>(), meters = 0.0
  for at, leg in legs {
    is_change = heights.get(at - 1) != heights[at]
    if is_change or legs[at - 1].via != leg.via {
      height = height_of(heights[at], leg.cruise.height.shown.starts_with("FL"))
      words.push(@offered_name(leg.from) + if is_change { "/{height.shown}" } else { "" })
      words.push(leg.via.text)
    }

    if at == legs.size - 1 { words.push(@offered_name(leg.to)) }
    if heights[at] != leg.cruise.height.feet { meters += leg.from.meters_to(leg.to) }
  }

  ["{title}: {words.join(" ")}", "{miles(meters)} NM at another altitude"]
}

fn World.is_wrong_way(self, leg: Flown) -> Bool {
  leg.edge is some(at) and @edges[at].is_one_way and leg.to == @edges[at].from
}
