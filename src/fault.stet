// A Fault is a broken restriction, which the program finds and then words as an error or a warning.
// The spec functions here never run. They say, for claims, which faults a route has and how each
// is worded.
import ./charts { Charts }
import ./diagnostic { Diagnostic }
import ./expand { Stage }
import ./leg { Leg }
import ./route { Hop }
import ./segment { Breach, Segment }

// One restriction that one leg breaks.
pub data Fault { hop: Hop, leg: Leg, segment: Segment, breach: Breach }

// Every fault of the stages, once, in the order flown.
pub spec fn faults(stages: [Stage]) -> [Fault] {
  stages.flat_map(stage => faults_of_legs(stage.hop, stage.legs))
}

pub spec fn faults_of_legs(hop: Hop, legs: [Leg]) -> [Fault] {
  legs.flat_map(leg => faults_of_leg(hop, leg))
}

pub spec fn faults_of_leg(hop: Hop, leg: Leg) -> [Fault] {
  segment = leg.segment else return []
  feet = hop.cruise.altitude.feet
  var found: List<Fault> = []
  if segment.direction == :one_way and leg.from != segment.from {
    found = found + [Fault { hop, leg, segment, breach: :wrong_way }]
  }

  if feet < segment.band.lowest.feet {
    found = found + [Fault { hop, leg, segment, breach: :too_low }]
  }

  if feet > segment.band.highest.feet {
    found = found + [Fault { hop, leg, segment, breach: :too_high }]
  }

  found
}

// Whether the error points to the token responsible, and names the leg, the restriction and the
// segment.
pub spec fn describes(error: Diagnostic, fault: Fault) -> Bool {
  Fault { hop, leg, segment, breach } = fault
  (from, to, altitude, band) = (leg.from, leg.to, hop.cruise.altitude, segment.band)
  match breach {
    :wrong_way => error.span == hop.via_span
      and error.message == "leg {from} to {to} runs against the one-way segment {segment}"
    :too_low => error.span == hop.cruise.span
      and error.message
        == "leg {from} to {to} at {altitude} is below the band of segment {segment} ({band})"
    :too_high => error.span == hop.cruise.span
      and error.message
        == "leg {from} to {to} at {altitude} is above the band of segment {segment} ({band})"
  }
}

pub spec fn describe_each(errors: [Diagnostic], found: [Fault]) -> Bool {
  errors.size == found.size and every at, error in errors { describes(error, found[at]) }
}

pub spec fn retraces(leg: Leg, segment: Segment, charts: Charts) -> Bool {
  charts.airways.lists(segment) and segment.joins(leg.from, leg.to)
}
