// All that's flown for a route: the way out, and with --return the way back.
import ./charts { Charts }
import ./diagnostic { Diagnostic }
import ./expand { is_way_back, way_back }
import ./fault {
  Fault, describe_each, describes, faults, flies_through_namesake, warns_of, warns_of_namesake,
}
import ./plan {
  Plan, Refusal, direct_faults_of, is_safe, namesake_warning, uses_one_way, warning_for,
}
import ./route { Route }
import ./segment { Segment }

pub type Flight { pub readonly out: Plan, pub readonly back: Plan? }
  claim if @back is some(back) { is_way_back(back.stages, @out.stages) }

pub fn Flight.of(route: Route, charts: Charts, wants_return: Bool) -> Flight {
  // The way out is answered in the same way, with or without the way back.
  claim if Plan.of(route, charts) fails refusal { fails given and given == refusal }
  claim if succeeds {
    Plan.of(route, charts) returns out
      and result.out == out
      and (result.back is not none) == wants_return
  }

  // Only a one-way segment stops the way back, and no other altitude would mend that.
  claim if Plan.of(route, charts) returns out {
    fails == (wants_return and uses_one_way(out.stages))
  }

  claim if Plan.of(route, charts) returns out and fails refusal {
    refusal.out_of_band is none and describe_each(refusal.errors, faults(way_back(out.stages)))
  }

  // The harm, from the file's side: the way back breaks no row of the airways that were named.
  claim if succeeds and result.back is some(back) {
    every stage in back.stages {
      every leg in stage.legs { is_safe(leg, stage.hop, charts) }
    }
  }

  out = Plan.of(route, charts)
  if not wants_return { return Flight { out, back: none } }

  back = out.reversed() catch e {
    spec found = faults(way_back(out.stages))
    prove describe_each(e.errors, found)
    errors = e.errors.map(on_way_back)
    prove describe_each(errors, found)
    fail Refusal { errors }
  }

  proof plan.way_back_is_safe(back, out, route, charts)
  proof plan.round_trip_is_two_way(back, out, route, charts)
  Flight { out, back }
}

pub fn Flight.warnings(self, charts: Charts) -> List<Diagnostic> {
  claim every warning in result {
    any fault: Fault { @earns(fault, charts) and warns_of(warning, fault) }
      or any stage in @out.stages { warns_of_namesake(warning, stage) }
  }

  claim every fault: Fault {
    if @earns(fault, charts) {
      any warning in result { warns_of(warning, fault) }
    }
  }

  // A hop never flies past the name that was written in silence.
  claim every stage in @out.stages {
    if flies_through_namesake(stage) {
      any warning in result { warns_of_namesake(warning, stage) }
    }
  }

  (warnings, given) = warnings_going_out(@out, charts)
  back = @back else return warnings
  added = without_repeats(back.direct_faults(charts), given)
  prove every fault: Fault {
    @earns(fault, charts) == (given.has(fault) or added.has(fault))
  }

  warnings + added.map(fault => on_way_back(warning_for(fault)))
}

// The way out's warnings in the order flown, and the faults of its direct hops.
fn warnings_going_out(out: Plan, charts: Charts) -> (List<Diagnostic>, List<Fault>) {
  claim every fault: Fault { result.1.has(fault) == out.earns(fault, charts) }
  claim every fault in result.1 {
    any warning in result.0 { warns_of(warning, fault) }
  }

  claim every warning in result.0 {
    any fault in result.1 { warns_of(warning, fault) }
      or any stage in out.stages { warns_of_namesake(warning, stage) }
  }

  claim every stage in out.stages {
    if flies_through_namesake(stage) {
      any warning in result.0 { warns_of_namesake(warning, stage) }
    }
  }

  var warnings = List<Diagnostic>(), given = List<Fault>()
  for stage in out.stages {
    found = direct_faults_of(stage, charts)
    warnings.append(found.map(warning_for))
    given.append(found)
    if namesake_warning(stage) is some(warning) { warnings.push(warning) }
  }

  (warnings, given)
}

spec fn Flight.earns(self, fault: Fault, charts: Charts) -> Bool {
  if @out.earns(fault, charts) { return true }
  @back is some(back) and back.earns(fault, charts) and every given: Fault {
    if @out.earns(given, charts) { not repeats(fault, given) }
  }
}

// The rule in the notes' words. It's deliberately separate from Concern, which it checks.
spec fn repeats(fault: Fault, given: Fault) -> Bool {
  fault.segment == given.segment
    and if fault.breach == :wrong_way {
      given.breach == :wrong_way
    } else {
      given.breach != :wrong_way
        and fault.hop.cruise.altitude.feet == given.hop.cruise.altitude.feet
    }
}

fn without_repeats(found: [Fault], given: [Fault]) -> List<Fault> {
  claim every fault: Fault {
    result.has(fault) == (found.has(fault) and every other in given { not repeats(fault, other) })
  }

  raised = Set.of(given.map(concern_of))
  found.filter(fault => not raised.has(concern_of(fault)))
}

// What a warning tells the dispatcher, whichever hop it's about. A direction has no height.
data Concern { segment: Segment, feet: Int? }

fn concern_of(fault: Fault) -> Concern {
  feet = fault.hop.cruise.altitude.feet
  Concern { segment: fault.segment, feet: if fault.breach == :wrong_way { none } else { feet } }
}

// The route that a message points into shows only the way out.
fn on_way_back(remark: Diagnostic) -> Diagnostic {
  claim every fault: Fault { warns_of(result, fault) == warns_of(remark, fault) }
  claim every fault: Fault { describes(result, fault) == describes(remark, fault) }

  Diagnostic { ..remark, notes: remark.notes + ["the leg is on the way back"] }
}
