// Checks every leg of a route against its segment's restrictions.
import ./airways { carried_row_is_unique }
import ./altitude { obeys_ceiling }
import ./charts { Charts }
import ./diagnostic { Diagnostic }
import ./expand { Stage, expand, fly_through, is_way_back, way_back }
import ./fault { Fault, describe_each, describes, faults, faults_of_leg, faults_of_legs, retraces }
import ./leg { Leg }
import ./name_rules { are_meant }
import ./names { Ident }
import ./resolve { resolve }
import ./route { Hop, Route }
import ./segment { Breach, Segment }

// A route that has passed. Legs are only ever printed from one of these.
pub type Plan { pub readonly stages: List<Stage> }
  claim every stage in @stages { is_permitted(stage) }
  claim every stage in @stages { obeys_ceiling(stage.hop.cruise.altitude.feet) }

// `out_of_band` has the route's stages if it's refused only for its bands.
pub data Refusal { errors: List<Diagnostic>, out_of_band: List<Stage>? = none }

// The rule as SPEC.md gives it. It's deliberately separate from Segment.breaches, which it checks.
pub spec fn is_permitted(stage: Stage) -> Bool {
  every leg in stage.legs { obeys_segment(leg, stage.hop.cruise.altitude.feet) }
}

pub spec fn obeys_segment(leg: Leg, feet: Int) -> Bool {
  segment = leg.segment else return true
  (segment.direction == :two_way or leg.from == segment.from)
    and segment.band.lowest.feet <= feet <= segment.band.highest.feet
}

spec fn keep_directions(stages: [Stage]) -> Bool {
  every stage in stages {
    every leg in stage.legs {
      if leg.segment is some(segment) { segment.direction == :two_way or leg.from == segment.from }
    }
  }
}

pub spec fn is_safe(leg: Leg, hop: Hop, charts: Charts) -> Bool {
  :airway(name) = hop.via else return true
  feet = hop.cruise.altitude.feet
  any row: Segment { row.airway == name and retraces(leg, row, charts) } and every row: Segment {
    if row.airway == name and retraces(leg, row, charts) {
      not (row.direction == :one_way and leg.to == row.from)
        and row.band.lowest.feet <= feet <= row.band.highest.feet
    }
  }
}

proof fn permitted_leg_is_safe(leg: Leg, hop: Hop, charts: Charts) {
  require obeys_segment(leg, hop.cruise.altitude.feet)
  require if hop.via is :airway(name) {
    charts.airways.by_name.get(name) is some(airway) and airway.carries(leg)
  }

  claim is_safe(leg, hop, charts)

  // The segment that was checked is the only row that the leg could break.
  if hop.via is :airway(name) { carried_row_is_unique(charts.airways, name, leg) }
}

pub proof fn way_back_is_safe(back: Plan, out: Plan, route: Route, charts: Charts) {
  require is_way_back(back.stages, out.stages) and is_expansion(out.stages, route, charts)
  claim every stage in back.stages {
    every leg in stage.legs { is_safe(leg, stage.hop, charts) }
  } by {
    permitted_leg_is_safe(leg, stage.hop, charts)
  }
}

// A one-way segment can't allow both a leg and its twin.
pub proof fn round_trip_is_two_way(back: Plan, out: Plan, route: Route, charts: Charts) {
  require is_way_back(back.stages, out.stages) and is_expansion(out.stages, route, charts)
  claim not uses_one_way(out.stages)
}

pub fn Plan.of(route: Route, charts: Charts) -> Plan {
  // No leg escapes the check by being left out, or by being passed off as direct.
  claim if succeeds { is_expansion(result.stages, route, charts) }
  claim if succeeds { is_unbroken(result.stages) }

  // The harm, from the file's side: whatever segment a leg carries, it breaks no row of the airway
  // that was named.
  claim if succeeds {
    every stage in result.stages {
      every leg in stage.legs { is_safe(leg, stage.hop, charts) }
    }
  }

  // A route that can be expanded at all passes, unless one of its legs breaks a restriction.
  claim every stages: List<Stage> {
    if is_expansion(stages, route, charts) {
      succeeds == every stage in stages { is_permitted(stage) }
    }
  }

  // Then there's an error for each restriction that's broken, and no other.
  claim every stages: List<Stage> {
    if is_expansion(stages, route, charts) and fails refusal {
      describe_each(refusal.errors, faults(stages))
    }
  }

  // A route counts as out of band just if it can be expanded, and breaks no direction.
  claim if fails refusal and refusal.out_of_band is some(stages) {
    is_expansion(stages, route, charts) and keep_directions(stages)
  }

  claim every stages: List<Stage> {
    if is_expansion(stages, route, charts) and keep_directions(stages) and fails refusal {
      refusal.out_of_band == stages
    }
  }

  stages = expand_route(route, charts) catch e { fail Refusal { errors: [e] } }
  prove every stage in stages {
    every leg in stage.legs {
      if is_permitted(stage) { is_safe(leg, stage.hop, charts) }
    }
  } by {
    permitted_leg_is_safe(leg, stage.hop, charts)
  }

  approve(stages)
}

// The same legs from the other end, which have to pass in their own right.
pub fn Plan.reversed(self) -> Plan {
  claim if succeeds { is_way_back(result.stages, @stages) }
  claim if fails refusal {
    uses_one_way(@stages) and describe_each(refusal.errors, faults(way_back(@stages)))
  }

  approve(way_back(@stages))
}

pub spec fn uses_one_way(stages: [Stage]) -> Bool {
  any stage in stages {
    any leg in stage.legs { leg.segment?.direction == :one_way }
  }
}

fn expand_route(route: Route, charts: Charts) -> List<Stage> {
  claim if succeeds { is_expansion(result, route, charts) and is_unbroken(result) }
  claim every stages: List<Stage> {
    if is_expansion(stages, route, charts) { succeeds and result == stages }
  }

  expand(route.hops, resolve(route, charts), charts)
}

// Whether the stages fly the route's hops, between the waypoints that its names mean.
pub spec fn is_expansion(stages: [Stage], route: Route, charts: Charts) -> Bool {
  any points: List<Ident> {
    are_meant(points, route, charts) and fly_through(stages, route.hops, points, charts)
  }
}

// Whether every stage has legs, and every leg starts where the one before it ended.
pub spec fn is_unbroken(stages: [Stage]) -> Bool {
  every at, stage in stages {
    stage.legs.size > 0
      and (at == 0 or stages[at - 1].legs.last()?.to == stage.legs[0].from)
      and every i in 1..stage.legs.size { stage.legs[i - 1].to == stage.legs[i].from }
  }
}

fn approve(take stages: List<Stage>) -> Plan {
  claim succeeds == every stage in old stages { is_permitted(stage) }
  claim if succeeds { result.stages == old stages }
  claim if fails refusal { describe_each(refusal.errors, faults(old stages)) }
  claim if fails refusal {
    refusal.out_of_band == if keep_directions(old stages) { old stages } else { none }
  }

  var errors = List<Diagnostic>()
  for at, stage in stages {
    invariant describe_each(errors, faults(stages[..at]))

    errors.append(violations(stage))
  }

  if errors.is_empty() { return Plan { stages } }
  is_wrong_way = stages.any(stage => stage.legs.any(leg => leg.is_wrong_way()))
  fail Refusal { errors, out_of_band: if is_wrong_way { none } else { stages } }
}

fn violations(stage: Stage) -> List<Diagnostic> {
  claim result.is_empty() == is_permitted(stage)
  claim describe_each(result, faults_of_legs(stage.hop, stage.legs))

  var errors = List<Diagnostic>()
  for at, leg in stage.legs {
    invariant describe_each(errors, faults_of_legs(stage.hop, stage.legs[..at]))

    errors.append(leg_violations(stage.hop, leg))
  }

  errors
}

fn leg_violations(hop: Hop, leg: Leg) -> List<Diagnostic> {
  claim result.is_empty() == obeys_segment(leg, hop.cruise.altitude.feet)
  claim describe_each(result, faults_of_leg(hop, leg))

  leg_faults(hop, leg).map(explain)
}

pub fn leg_faults(hop: Hop, leg: Leg) -> List<Fault> {
  claim result == faults_of_leg(hop, leg)

  segment = leg.segment else return []
  segment.breaches(leg.from, hop.cruise.altitude.feet)
    .map(breach => Fault { hop, leg, segment, breach })
}

// A direction is blamed on the airway, and a band on the altitude in force, however far back that
// was written.
pub fn explain(fault: Fault) -> Diagnostic {
  claim describes(result, fault)

  Fault { hop, leg, segment, breach } = fault
  altitude = hop.cruise.altitude
  band = "the band of segment {segment} ({segment.band})"
  (span, wording) = match breach {
    :wrong_way => (hop.via_span, "runs against the one-way segment {segment}")
    :too_low => (hop.cruise.span, "at {altitude} is below {band}")
    :too_high => (hop.cruise.span, "at {altitude} is above {band}")
  }

  Diagnostic {
    span,
    message: "leg {leg.from} to {leg.to} {wording}",
    notes: ["the segment is on line {segment.line} of the airways file"],
  }
}
