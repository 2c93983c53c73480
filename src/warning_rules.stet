// Which warnings a flight has earned, as the claims in warnings.stet state it. None of these rules
// ever runs.
import ./charts { Charts }
import ./diagnostic { Diagnostic }
import ./expand { Stage }
import ./fault { Fault, describes, faults_of_leg, retraces }
import ./flight { Flight }
import ./leg { Leg }
import ./plan { Plan, obeys_segment }
import ./route { Hop }
import ./segment { Segment }

// Whether the leg retraces some segment, and none of those would allow it.
pub spec fn is_barred(hop: Hop, leg: Leg, charts: Charts) -> Bool {
  any segment: Segment { retraces(leg, segment, charts) } and every segment: Segment {
    if retraces(leg, segment, charts) {
      not obeys_segment(Leg { ..leg, segment }, hop.cruise.altitude.feet)
    }
  }
}

// Whether a direct leg would have this fault on a segment that it retraces.
pub spec fn would_have(fault: Fault, hop: Hop, leg: Leg, charts: Charts) -> Bool {
  retraces(leg, fault.segment, charts)
    and faults_of_leg(hop, Leg { ..leg, segment: fault.segment }).has(fault)
}

pub spec fn needs_warning(stage: Stage, charts: Charts) -> Bool {
  stage.hop.via == :direct and stage.legs.first() is some(leg) and is_barred(stage.hop, leg, charts)
}

pub spec fn stage_earns(stage: Stage, fault: Fault, charts: Charts) -> Bool {
  needs_warning(stage, charts) and would_have(fault, stage.hop, stage.legs[0], charts)
}

pub spec fn way_earns(way: Plan, fault: Fault, charts: Charts) -> Bool {
  any stage in way.stages { stage_earns(stage, fault, charts) }
}

// Whether the way out earns a warning of the fault, or the way back does and it's no repeat.
pub spec fn flight_earns(flight: Flight, fault: Fault, charts: Charts) -> Bool {
  if way_earns(flight.out, fault, charts) { return true }
  flight.back is some(back) and way_earns(back, fault, charts) and every given: Fault {
    if way_earns(flight.out, given, charts) { not repeats(fault, given) }
  }
}

// The rule as NOTES.md gives it. It's deliberately separate from Concern, which it checks.
pub spec fn repeats(fault: Fault, given: Fault) -> Bool {
  fault.segment == given.segment
    and if fault.breach == :wrong_way {
      given.breach == :wrong_way
    } else {
      given.breach != :wrong_way
        and fault.hop.cruise.altitude.feet == given.hop.cruise.altitude.feet
    }
}

pub spec fn warns_of(warning: Diagnostic, fault: Fault) -> Bool {
  opaque
  any error: Diagnostic {
    describes(error, fault)
      and warning.span == error.span
      and warning.message == "direct {error.message}"
  }
}

// Whether one of the warnings is about the fault, or about another that the fault repeats.
pub spec fn is_covered(fault: Fault, warnings: [Diagnostic]) -> Bool {
  any told: Fault {
    (told == fault or repeats(fault, told)) and any warning in warnings { warns_of(warning, told) }
  }
}

// Whether leg `at` ends strictly inside its hop, at a waypoint with the bare name that ends the
// hop.
spec fn ends_at_namesake(stage: Stage, at: Int) -> Bool {
  written = stage.hop.to.reference
  written.region is none
    and 0 <= at < stage.legs.size - 1
    and stage.legs[at].to.name == written.name
}

pub spec fn is_first_namesake(stage: Stage, at: Int) -> Bool {
  ends_at_namesake(stage, at) and every earlier in 0..at { not ends_at_namesake(stage, earlier) }
}

pub spec fn flies_through_namesake(stage: Stage) -> Bool {
  any at in 0..stage.legs.size { ends_at_namesake(stage, at) }
}

// Whether the warning points to the name, and gives the waypoint chosen and the first namesake.
pub spec fn warns_of_namesake(warning: Diagnostic, stage: Stage) -> Bool {
  opaque
  warning.span == stage.hop.to.span and any at, leg in stage.legs {
    (name, chosen) = (stage.hop.to.reference.name, stage.legs[stage.legs.size - 1].to)
    is_first_namesake(stage, at)
      and warning.message == "{name} means {chosen}, but the hop flies through {leg.to} first"
  }
}
