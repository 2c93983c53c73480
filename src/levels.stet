// Chooses the heights at which a route's legs would fit their bands. All heights are in feet.
import ./expand { Stage }
import ./leg { Leg }
import ./route { Hop }
import ./waypoints { Waypoints }

// Levels are this far apart, so odd stays odd and even stays even.
const level_spacing = 2000

// A leg, and the hop that it's part of.
pub data Flown { hop: Hop, leg: Leg }

pub fn legs_of(stages: [Stage]) -> List<Flown> {
  stages.flat_map(stage => stage.legs.map(leg => Flown { hop: stage.hop, leg }))
}

pub fn Flown.written_feet(self) -> Int { @hop.cruise.altitude.feet }

pub fn Flown.meters(self, known: Waypoints) -> F64 { known.meters_between(@leg.from, @leg.to) }

// The level that the leg allows nearest to its written altitude.
pub fn Flown.nearest_level(self) -> Int? { @limits().nearest_level(@written_feet()) }

// The heights that are allowed, including both limits. There are none if the limits cross.
data Limits { lowest: Int, highest: Int }

const unlimited = Limits { lowest: Int.min_value(), highest: Int.max_value() }

fn Flown.limits(self) -> Limits {
  segment = @leg.segment else return unlimited
  Limits { lowest: segment.band.lowest.feet, highest: segment.band.highest.feet }
}

fn Limits.allow(self, feet: Int) -> Bool { @lowest <= feet <= @highest }

fn Limits.intersection(self, other: Limits) -> Limits {
  Limits { lowest: max(@lowest, other.lowest), highest: min(@highest, other.highest) }
}

fn Limits.nearest_level(self, written: Int) -> Int? {
  if @allow(written) { return written }

  // This measures inward from the limit that's broken, since a level outside might not fit an Int.
  is_below = written < @lowest
  inset = (if is_below { written - @lowest } else { @highest - written }).floor_mod(level_spacing)
  if inset > @highest - @lowest { return none }
  if is_below { @lowest + inset } else { @highest - inset }
}

// A height for each leg, with each stretch at the nearest level that all its legs allow. A stretch
// is the legs that share one written altitude, at one place in the route.
pub fn steady(legs: [Flown]) -> List<Int>? {
  var heights = List<Int>(), shared = unlimited
  for at, flown in legs {
    shared = shared.intersection(flown.limits())
    if at + 1 < legs.size and legs[at + 1].hop.cruise == flown.hop.cruise { continue }
    heights.grow_to(at + 1, try shared.nearest_level(flown.written_feet()))
    shared = unlimited
  }

  heights
}
