// Chooses the heights at which a route's legs would fit their bands. All heights are in feet.
import ./expand { Stage }
import ./geo { meters_per_nautical_mile }
import ./leg { Leg }
import ./route { Cruise, Hop }
import ./waypoints { Waypoints }

// Levels are this far apart, so odd stays odd and even stays even.
const level_spacing = 2000

// A hump or a dip is only flattened if it's shorter than this.
const short_run_miles = 100.0

// A leg, and the hop that it's part of.
pub data Flown { hop: Hop, leg: Leg }

pub fn legs_of(stages: [Stage]) -> List<Flown> {
  stages.flat_map(stage => stage.legs.map(leg => Flown { hop: stage.hop, leg }))
}

pub fn Flown.written_feet(self) -> Int { @hop.cruise.altitude.feet }

pub fn Flown.meters(self, known: Waypoints) -> F64 { known.meters_between(@leg.from, @leg.to) }

// The level that the leg allows nearest to its written altitude.
pub fn Flown.nearest_level(self) -> Int? { @limits().nearest_level(@written_feet()) }

// The heights that are allowed, including both limits. There are none if the limits cross.
data Limits { lowest: Int, highest: Int }

const unlimited = Limits { lowest: Int.min_value(), highest: Int.max_value() }

fn Flown.limits(self) -> Limits {
  segment = @leg.segment else return unlimited
  Limits { lowest: segment.band.lowest.feet, highest: segment.band.highest.feet }
}

fn Limits.allow(self, feet: Int) -> Bool { @lowest <= feet <= @highest }

fn Limits.intersection(self, other: Limits) -> Limits {
  Limits { lowest: max(@lowest, other.lowest), highest: min(@highest, other.highest) }
}

fn Limits.nearest_level(self, written: Int) -> Int? {
  if @allow(written) { return written }

  // This measures inward from the limit that's broken, since a level outside might not fit an Int.
  is_below = written < @lowest
  inset = (if is_below { written - @lowest } else { @highest - written }).floor_mod(level_spacing)
  if inset > @highest - @lowest { return none }
  if is_below { @lowest + inset } else { @highest - inset }
}

// A height for each leg, with each stretch at the nearest level that all its legs allow. A stretch
// is the legs that share one written altitude, at one place in the route.
pub fn steady(legs: [Flown]) -> List<Int>? {
  var heights = List<Int>(), shared = unlimited
  for at, flown in legs {
    shared = shared.intersection(flown.limits())
    if at + 1 < legs.size and legs[at + 1].hop.cruise == flown.hop.cruise { continue }
    heights.grow_to(at + 1, try shared.nearest_level(flown.written_feet()))
    shared = unlimited
  }

  heights
}

// A height for each leg: its own nearest level, with short humps and dips flattened. It's none if
// a leg allows no level.
pub fn stepped(legs: [Flown], known: Waypoints) -> List<Int>? {
  var runs = List<Run>()
  for at, flown in legs {
    add_run(edit runs, Run {
      cruise: flown.hop.cruise,
      feet: try flown.nearest_level(),
      limits: flown.limits(),
      meters: flown.meters(known),
      end: at + 1,
    })
  }

  var heights = List<Int>()
  for run in runs { heights.grow_to(run.end, run.feet) }
  heights
}

// Consecutive legs of one stretch at one level, from the previous run's end up to the index `end`.
data Run { cruise: Cruise, feet: Int, limits: Limits, meters: F64, end: Size }

// Adds a run, and flattens all that it exposes. One pass is enough, since the order of the moves
// makes no difference: a run can only move away from the written altitude, so while it's free to
// move, neither of its neighbors is.
fn add_run(edit runs: List<Run>, take added: Run) {
  var next = added
  while runs.last() is some(last) and last.cruise == next.cruise {
    feet = if last.feet == next.feet {
      last.feet
    } else {
      before = runs.get(runs.size - 2) else break
      last.flattened(before, next) else break
    }

    if feet == next.feet {
      next = last.joined(next, feet)
    } else {
      runs[runs.size - 2] = runs[runs.size - 2].joined(last, feet)
    }

    _ = runs.pop()
  }

  runs.push(next)
}

// The level that the run moves to, if it's a short hump or dip, and its legs allow that.
fn Run.flattened(self, before: Run, after: Run) -> Int? {
  if before.cruise != @cruise or after.cruise != @cruise { return none }
  if @meters / meters_per_nautical_mile >= short_run_miles { return none }

  (lower, higher) = (min(before.feet, after.feet), max(before.feet, after.feet))
  feet = if @feet > higher { higher } else if @feet < lower { lower } else { return none }
  if @limits.allow(feet) { feet } else { none }
}

fn Run.joined(self, next: Run, feet: Int) -> Run {
  Run { ..next, feet, limits: @limits.intersection(next.limits), meters: @meters + next.meters }
}
