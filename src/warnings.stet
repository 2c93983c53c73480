// The warnings for a flight that has passed: about direct hops that their segments would refuse,
// and about hops that fly through a namesake of their end.
import ./charts { Charts }
import ./diagnostic { Diagnostic }
import ./expand { Stage }
import ./fault { Fault, retraces }
import ./flight { Flight, on_way_back }
import ./leg { Leg }
import ./plan { Plan, explain, leg_faults, obeys_segment }
import ./route { Hop, Mention }
import ./segment { Segment }
import ./warning_rules {
  flies_through_namesake, flight_earns, is_barred, needs_warning, repeats, stage_earns, warns_of,
  warns_of_namesake, way_earns, would_have,
}

pub fn warnings_for(flight: Flight, charts: Charts) -> List<Diagnostic> {
  claim every warning in result {
    any fault: Fault {
      flight_earns(flight, fault, charts) and warns_of(warning, fault)
    } or any stage in flight.out.stages { warns_of_namesake(warning, stage) }
  }

  claim every fault: Fault {
    if flight_earns(flight, fault, charts) {
      any warning in result { warns_of(warning, fault) }
    }
  }

  // A hop never flies past the name that was written in silence.
  claim every stage in flight.out.stages {
    if flies_through_namesake(stage) {
      any warning in result { warns_of_namesake(warning, stage) }
    }
  }

  (warnings, given) = warnings_going_out(flight.out, charts)
  back = flight.back else return warnings
  added = without_repeats(direct_faults(back, charts), given)
  prove every fault: Fault {
    flight_earns(flight, fault, charts) == (given.has(fault) or added.has(fault))
  }

  warnings + added.map(fault => on_way_back(warning_for(fault)))
}

// The way out's warnings in the order flown, and the faults of its direct hops.
fn warnings_going_out(out: Plan, charts: Charts) -> (List<Diagnostic>, List<Fault>) {
  claim every fault: Fault { result.1.has(fault) == way_earns(out, fault, charts) }
  claim every fault in result.1 {
    any warning in result.0 { warns_of(warning, fault) }
  }

  claim every warning in result.0 {
    any fault in result.1 { warns_of(warning, fault) }
      or any stage in out.stages { warns_of_namesake(warning, stage) }
  }

  claim every stage in out.stages {
    if flies_through_namesake(stage) {
      any warning in result.0 { warns_of_namesake(warning, stage) }
    }
  }

  var warnings = List<Diagnostic>(), given = List<Fault>()
  for stage in out.stages {
    found = direct_faults_of(stage, charts)
    warnings.append(found.map(warning_for))
    given.append(found)
    if namesake_warning(stage) is some(warning) { warnings.push(warning) }
  }

  (warnings, given)
}

// A direct hop isn't bound by any airway. But if it retraces segments, and none of them would allow
// it, the dispatcher should know.
fn direct_faults(way: Plan, charts: Charts) -> List<Fault> {
  claim every fault: Fault { result.has(fault) == way_earns(way, fault, charts) }

  // A direct hop that its segments would all refuse never passes in silence.
  claim every stage in way.stages {
    if needs_warning(stage, charts) {
      any fault in result { stage_earns(stage, fault, charts) }
    }
  }

  var all_found = List<Fault>()
  for stage in way.stages {
    found = direct_faults_of(stage, charts)
    prove if needs_warning(stage, charts) {
      found.size > 0 and stage_earns(stage, found[0], charts)
    }

    all_found.append(found)
  }

  all_found
}

fn direct_faults_of(stage: Stage, charts: Charts) -> List<Fault> {
  claim every fault: Fault { result.has(fault) == stage_earns(stage, fault, charts) }
  claim (result.size > 0) == needs_warning(stage, charts)

  if stage.hop.via == :direct { retracings(stage.hop, stage.legs[0], charts) } else { [] }
}

fn retracings(hop: Hop, leg: Leg, charts: Charts) -> List<Fault> {
  claim every fault: Fault {
    result.has(fault) == (is_barred(hop, leg, charts) and would_have(fault, hop, leg, charts))
  }

  claim (result.size > 0) == is_barred(hop, leg, charts)

  var found = List<Fault>()
  retraced = charts.airways.segments_joining(leg.from, leg.to)
  for at, segment in retraced {
    // Each segment so far has objected. Without this, the proof takes a long search.
    invariant (found.size > 0) == (at > 0) and every earlier in retraced[..at] {
      not obeys_segment(Leg { ..leg, segment: earlier }, hop.cruise.altitude.feet)
    }

    invariant every fault: Fault {
      found.has(fault)
        == (retraced[..at].has(fault.segment) and would_have(fault, hop, leg, charts))
    }

    objections = leg_faults(hop, Leg { ..leg, segment })
    if objections.is_empty() { return [] }
    found.append(objections)
  }

  // The first segment shows that the leg retraces one.
  prove retraced.size == 0 or retraces(leg, retraced[0], charts)
  found
}

fn warning_for(fault: Fault) -> Diagnostic {
  claim warns_of(result, fault)

  error = explain(fault)
  Diagnostic { ..error, message: "direct {error.message}" }
}

// A shared name means the nearest in a straight line, which needn't be the first along the airway.
fn namesake_warning(stage: Stage) -> Diagnostic? {
  claim (result is not none) == flies_through_namesake(stage)
  claim if result is some(warning) { warns_of_namesake(warning, stage) }

  Mention { reference, span } = stage.hop.to
  if reference.region is not none { return none }
  first = try stage.legs.find_where(leg => leg.to.name == reference.name)
  last = stage.legs.size - 1
  if first == last { return none }

  (namesake, chosen) = (stage.legs[first].to, stage.legs[last].to)
  Diagnostic {
    span,
    message: "{reference.name} means {chosen}, but the hop flies through {namesake} first",
    notes: ["add a region to say which you mean"],
  }
}

fn without_repeats(found: [Fault], given: [Fault]) -> List<Fault> {
  claim every fault: Fault {
    result.has(fault) == (found.has(fault) and every other in given { not repeats(fault, other) })
  }

  raised = Set.of(given.map(concern_of))
  found.filter(fault => not raised.has(concern_of(fault)))
}

// What a warning tells the dispatcher, whichever hop it's about. A direction has no height.
data Concern { segment: Segment, feet: Int? }

fn concern_of(fault: Fault) -> Concern {
  feet = fault.hop.cruise.altitude.feet
  Concern { segment: fault.segment, feet: if fault.breach == :wrong_way { none } else { feet } }
}
