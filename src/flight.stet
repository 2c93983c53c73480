// All that's flown for a route: the way out, and with --return the way back.
import ./charts { Charts }
import ./diagnostic { Diagnostic }
import ./fault { Fault }
import ./plan { Plan, Refusal, warning_for }
import ./route { Route }
import ./segment { Segment }

pub type Flight { pub readonly out: Plan, pub readonly back: Plan? }

pub fn Flight.of(route: Route, charts: Charts, wants_return: Bool) -> Flight {
  out = Plan.of(route, charts)
  if not wants_return { return Flight { out, back: none } }

  back = out.reversed() catch e { fail Refusal { errors: e.errors.map(on_way_back) } }
  Flight { out, back }
}

pub fn Flight.warnings(self, charts: Charts) -> List<Diagnostic> {
  given = @out.direct_faults(charts)
  warnings = given.map(warning_for)
  back = @back else return warnings
  added = without_repeats(back.direct_faults(charts), given)
  warnings + added.map(fault => on_way_back(warning_for(fault)))
}

fn without_repeats(found: [Fault], given: [Fault]) -> List<Fault> {
  raised = Set.of(given.map(concern_of))
  found.filter(fault => not raised.has(concern_of(fault)))
}

// What a warning tells the dispatcher, whichever hop it's about. A direction has no height.
data Concern { segment: Segment, feet: Int? }

fn concern_of(fault: Fault) -> Concern {
  feet = fault.hop.cruise.altitude.feet
  Concern { segment: fault.segment, feet: if fault.breach == :wrong_way { none } else { feet } }
}

// The route that a message points into shows only the way out.
fn on_way_back(remark: Diagnostic) -> Diagnostic {
  Diagnostic { ..remark, notes: remark.notes + ["the leg is on the way back"] }
}
