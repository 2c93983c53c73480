// All that's flown for a route: the way out, and with --return the way back.
import ./charts { Charts }
import ./diagnostic { Diagnostic }
import ./expand { is_way_back, way_back }
import ./fault { Fault, describe_each, describes, faults }
import ./plan { Plan, Refusal, is_safe, uses_one_way }
import ./route { Route }
import ./warning_rules { warns_of }

pub type Flight { pub readonly out: Plan, pub readonly back: Plan? }
  claim if @back is some(back) { is_way_back(back.stages, @out.stages) }

pub fn Flight.of(route: Route, charts: Charts, wants_return: Bool) -> Flight {
  // The way out is answered in the same way, with or without the way back.
  claim if Plan.of(route, charts) fails refusal { fails given and given == refusal }
  claim if succeeds {
    Plan.of(route, charts) returns out
      and result.out == out
      and (result.back is not none) == wants_return
  }

  // Only a one-way segment stops the way back, and no other altitude would mend that.
  claim if Plan.of(route, charts) returns out {
    fails == (wants_return and uses_one_way(out.stages))
  }

  claim if Plan.of(route, charts) returns out and fails refusal {
    refusal.out_of_band is none and describe_each(refusal.errors, faults(way_back(out.stages)))
  }

  // The harm, from the file's side: the way back breaks no row of the airways that were named.
  claim if succeeds and result.back is some(back) {
    every stage in back.stages {
      every leg in stage.legs { is_safe(leg, stage.hop, charts) }
    }
  }

  out = Plan.of(route, charts)
  if not wants_return { return Flight { out, back: none } }

  back = out.reversed() catch e {
    spec found = faults(way_back(out.stages))
    prove describe_each(e.errors, found)
    errors = e.errors.map(on_way_back)
    prove describe_each(errors, found)
    fail Refusal { errors }
  }

  proof plan.way_back_is_safe(back, out, route, charts)
  proof plan.round_trip_is_two_way(back, out, route, charts)
  Flight { out, back }
}

// The route that a message points into shows only the way out.
pub fn on_way_back(remark: Diagnostic) -> Diagnostic {
  claim every fault: Fault { warns_of(result, fault) == warns_of(remark, fault) }
  claim every fault: Fault { describes(result, fault) == describes(remark, fault) }

  Diagnostic { ..remark, notes: remark.notes + ["the leg is on the way back"] }
}
