// All that's flown for a route: the way out, and with --return the way back.
import ./charts { Charts }
import ./diagnostic { Diagnostic }
import ./plan { Plan, Refusal, warning_for }
import ./route { Route }

pub type Flight { pub readonly out: Plan, pub readonly back: Plan? }

pub fn Flight.of(route: Route, charts: Charts, wants_return: Bool) -> Flight {
  out = Plan.of(route, charts)
  if not wants_return { return Flight { out, back: none } }

  back = out.reversed() catch e { fail Refusal { errors: e.errors.map(on_way_back) } }
  Flight { out, back }
}

pub fn Flight.warnings(self, charts: Charts) -> List<Diagnostic> {
  @out.direct_faults(charts).map(warning_for)
}

// The route that a message points into shows only the way out.
fn on_way_back(remark: Diagnostic) -> Diagnostic {
  Diagnostic { ..remark, notes: remark.notes + ["the leg is on the way back"] }
}
