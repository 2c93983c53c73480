// Chooses the heights at which a route's legs would fit their bands. All heights are in feet.
import ./altitude { ceiling, obeys_ceiling }
import ./expand { Stage }
import ./geo { meters_per_nautical_mile }
import ./leg { Leg }
import ./route { Cruise, Hop }
import ./waypoints { Waypoints }

// Levels are this far apart, so odd stays odd and even stays even.
const level_spacing = 2000

// A hump or a dip is only flattened if it's shorter than this.
const short_run_miles = 100.0

// A leg, and the hop that it's part of.
pub data Flown { hop: Hop, leg: Leg }

pub fn legs_of(stages: [Stage]) -> List<Flown> {
  claim result.size == stages.sum(stage => stage.legs.size)
  claim every stage in stages {
    every leg in stage.legs { result.has(Flown { hop: stage.hop, leg }) }
  }

  stages.flat_map(stage => stage.legs.map(leg => Flown { hop: stage.hop, leg }))
}

pub fn Flown.written_feet(self) -> Int { @hop.cruise.altitude.feet }

pub fn Flown.meters(self, known: Waypoints) -> F64 { known.meters_between(@leg.from, @leg.to) }

// The rule as README.md gives it. It's deliberately separate from Limits, which it checks.
pub spec fn Flown.allows(self, feet: Int) -> Bool {
  (feet - @hop.cruise.altitude.feet) % 2000 == 0
    and obeys_ceiling(feet)
    and if @leg.segment is some(segment) {
      segment.band.lowest.feet <= feet <= segment.band.highest.feet
    }
}

pub spec fn Flown.has_level(self) -> Bool {
  any feet: Int { @allows(feet) }
}

spec fn Flown.change_to(self, feet: Int) -> Int { (feet - @hop.cruise.altitude.feet).abs() }

// Whether each leg has a height, which is a level that it allows.
pub spec fn are_allowed(heights: [Int], legs: [Flown]) -> Bool {
  heights.size == legs.size and every at, feet in heights { legs[at].allows(feet) }
}

// The level that the leg allows nearest to its written altitude.
pub fn Flown.nearest_level(self) -> Int? {
  claim (result is not none) == @has_level()
  claim if result is some(feet) {
    @allows(feet) and every other: Int {
      if @allows(other) { @change_to(feet) <= @change_to(other) }
    }
  }

  nearest = @limits().nearest_level(@written_feet())
  prove if nearest is some(feet) { @allows(feet) }
  nearest
}

// The heights that are allowed, including both limits. There are none if the limits cross.
data Limits { lowest: Int, highest: Int }

const widest = Limits { lowest: Int.min_value(), highest: ceiling.feet }

fn Flown.limits(self) -> Limits {
  segment = @leg.segment else return widest
  Limits { lowest: segment.band.lowest.feet, highest: min(segment.band.highest.feet, ceiling.feet) }
}

fn Limits.allow(self, feet: Int) -> Bool { @lowest <= feet <= @highest }

spec fn Limits.are_within(self, flown: Flown) -> Bool {
  obeys_ceiling(@highest)
    and if flown.leg.segment is some(segment) {
      segment.band.lowest.feet <= @lowest and @highest <= segment.band.highest.feet
    }
}

fn Limits.intersection(self, other: Limits) -> Limits {
  Limits { lowest: max(@lowest, other.lowest), highest: min(@highest, other.highest) }
}

fn Limits.nearest_level(self, written: Int) -> Int? {
  claim if result is some(feet) { @allow(feet) and (feet - written) % 2000 == 0 }
  claim every other: Int {
    if @allow(other) and (other - written) % 2000 == 0 {
      result is some(feet) and (feet - written).abs() <= (other - written).abs()
    }
  }

  if @allow(written) { return written }

  // This measures inward from the limit that's broken, since a level outside might not fit an Int.
  is_below = written < @lowest
  inset = (if is_below { written - @lowest } else { @highest - written }).floor_mod(level_spacing)
  if inset > @highest - @lowest { return none }
  if is_below { @lowest + inset } else { @highest - inset }
}

// A height for each leg, with each stretch at the nearest level that all its legs allow. A stretch
// is the legs that share one written altitude, at one place in the route.
pub fn steady(legs: [Flown]) -> List<Int>? {
  claim if result is some(heights) { are_allowed(heights, legs) }
  claim if result is some(heights) {
    every at in 1..legs.size {
      if legs[at - 1].hop.cruise == legs[at].hop.cruise { heights[at - 1] == heights[at] }
    }
  }

  var heights = List<Int>(), shared = widest
  for at, flown in legs {
    invariant heights.size <= at and are_allowed(heights, legs[..heights.size])
    invariant every i in heights.size..at {
      at < legs.size and legs[i].hop.cruise == legs[at].hop.cruise and shared.are_within(legs[i])
    }

    invariant every i in 1..=heights.size {
      if i < legs.size and legs[i - 1].hop.cruise == legs[i].hop.cruise {
        i < heights.size and heights[i - 1] == heights[i]
      }
    }

    shared = shared.intersection(flown.limits())
    if at + 1 < legs.size and legs[at + 1].hop.cruise == flown.hop.cruise { continue }
    heights.grow_to(at + 1, try shared.nearest_level(flown.written_feet()))
    shared = widest
  }

  heights
}

// A height for each leg: its own nearest level, with short humps and dips flattened. It's none if
// a leg allows no level.
pub fn stepped(legs: [Flown], known: Waypoints) -> List<Int>? {
  claim (result is not none) == every flown in legs { flown.has_level() }
  claim if result is some(heights) { are_allowed(heights, legs) }

  var runs = List<Run>()
  for at, flown in legs {
    invariant are_sound(runs, legs) and start_of(runs, runs.size) == at

    add_run(edit runs, Run {
      cruise: flown.hop.cruise,
      feet: try flown.nearest_level(),
      limits: flown.limits(),
      meters: flown.meters(known),
      end: at + 1,
    })
  }

  var heights = List<Int>()
  for at, run in runs {
    invariant heights.size == start_of(runs, at) and are_allowed(heights, legs[..heights.size])

    heights.grow_to(run.end, run.feet)
  }

  heights
}

// Consecutive legs of one stretch at one level, from the previous run's end up to the index `end`.
data Run { cruise: Cruise, feet: Int, limits: Limits, meters: F64, end: Size }

spec fn start_of(runs: [Run], at: Int) -> Int { runs.get(at - 1)?.end else 0 }

// Whether the run is at a level of its stretch, and inside limits that all its legs allow.
spec fn Run.is_sound(self, start: Int, legs: [Flown]) -> Bool {
  0 <= start < @end <= legs.size
    and (@feet - @cruise.altitude.feet) % 2000 == 0
    and @limits.lowest <= @feet <= @limits.highest
    and every i in start..@end {
      legs[i].hop.cruise == @cruise and @limits.are_within(legs[i])
    }
}

spec fn are_sound(runs: [Run], legs: [Flown]) -> Bool {
  every at, run in runs { run.is_sound(start_of(runs, at), legs) }
}

// Adds a run, and flattens all that it exposes. One pass is enough, since the order of the moves
// makes no difference: a run can only move away from the written altitude, so while it's free to
// move, neither of its neighbors is.
fn add_run(edit runs: List<Run>, take added: Run) {
  claim start_of(runs, runs.size) == (old added).end
  claim every legs: List<Flown> {
    if are_sound(old runs, legs) and (old added).is_sound(start_of(old runs, old runs.size), legs) {
      are_sound(runs, legs)
    }
  }

  var next = added
  while runs.last() is some(last) and last.cruise == next.cruise {
    feet = if last.feet == next.feet {
      last.feet
    } else {
      before = runs.get(runs.size - 2) else break
      last.flattened(before, next) else break
    }

    if feet == next.feet {
      next = last.joined(next, feet)
    } else {
      runs[runs.size - 2] = runs[runs.size - 2].joined(last, feet)
    }

    _ = runs.pop()
  }

  runs.push(next)
}

// The level that the run moves to, if it's a short hump or dip, and its legs allow that.
fn Run.flattened(self, before: Run, after: Run) -> Int? {
  if before.cruise != @cruise or after.cruise != @cruise { return none }
  if @meters / meters_per_nautical_mile >= short_run_miles { return none }

  (lower, higher) = (min(before.feet, after.feet), max(before.feet, after.feet))
  feet = if @feet > higher { higher } else if @feet < lower { lower } else { return none }
  if @limits.allow(feet) { feet } else { none }
}

fn Run.joined(self, next: Run, feet: Int) -> Run {
  Run { ..next, feet, limits: @limits.intersection(next.limits), meters: @meters + next.meters }
}
