import ./airways { Airway, Airways }
import ./diagnostic { Span }
import ./names { Ident, Reference }
import ./waypoints { Waypoints }

// All that the dispatcher's two files say.
pub data Charts { waypoints: Waypoints, airways: Airways }

// Finds the airway that a route names at `span`.
pub fn Charts.airway(self, name: Str, span: Span) -> read Airway {
  @airways.by_name.get(name) else fail span.problem("there's no airway {name}")
}

// Finds every waypoint that a route could mean by the name at `span`.
pub fn Charts.matching_waypoints(self, reference: Reference, span: Span) -> List<Ident> {
  found = @waypoints.matching(reference)
  if found.is_empty() { fail span.problem("there's no waypoint {reference}") }
  found
}
