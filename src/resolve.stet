// Decides which waypoint each name in a route means. Directions and bands play no part, so a route
// is never steered to a namesake to make it pass.
import unicode
import ./charts { Charts }
import ./diagnostic { Diagnostic, Span }
import ./geo { nautical_miles_text }
import ./names { Ident }
import ./route { Hop, Mention, Route }
import ./waypoints { Waypoints }

// Candidates' distances are rounded to meters, so two equal ones can come out this far apart.
const tie_meters = 1

data Candidate { ident: Ident, meters: Int }

// Returns the route's first waypoint, and then the one at the end of each hop.
pub fn resolve(route: Route, charts: Charts) -> List<Ident> {
  claim if succeeds { result.size == route.hops.size + 1 }

  starts = candidates(route.start, none, route.hops.first(), charts)
  [start] = starts else fail unsettled_start(route.start, starts, charts.waypoints)

  var points: List<Ident> = [start]
  for at, hop in route.hops {
    found = candidates(hop.to, hop, route.hops.get(at + 1), charts)
    points.push(choose_nearest(hop.to, found, points[at], charts.waypoints))
  }

  points
}

// The waypoints that fit the name, and are on the airways before and after it.
fn candidates(mention: Mention, arriving: Hop?, leaving: Hop?, charts: Charts) -> List<Ident> {
  var found = charts.waypoints.matching(mention.reference)
  if found.is_empty() {
    fail mention.span.problem("there's no waypoint {mention.reference}")
  }

  // When a waypoint and an airway don't meet, whichever is written second is blamed.
  if arriving is some(hop) { found = on_airway(found, hop, mention.span, charts) }
  if leaving is some(hop) { found = on_airway(found, hop, hop.via_span, charts) }
  found
}

fn on_airway(idents: [Ident], hop: Hop, blamed: Span, charts: Charts) -> List<Ident> {
  :airway(name) = hop.via else return idents
  airway = charts.airway(name, hop.via_span)
  kept = idents.filter(ident => airway.has(ident))
  if kept.is_empty() {
    fail blamed.problem("{name} doesn't pass through {idents.map(ident => "{ident}").join(" or ")}")
  }

  kept
}

fn choose_nearest(mention: Mention, idents: [Ident], previous: Ident, known: Waypoints) -> Ident {
  measured = idents.map(ident => {
    meters = known.meters_between(previous, ident).round().to_int()
      else panic("a distance is at most half the Earth")
    Candidate { ident, meters }
  })

  tied = nearest(measured)
  [winner] = tied else fail unsettled_tie(mention, tied, previous, known)
  winner.ident
}

// The nearest candidate, and any that tie with it.
fn nearest(measured: [Candidate]) -> List<Candidate> {
  claim every candidate in measured {
    result.has(candidate) == every other in measured { candidate.meters - other.meters <= 1 }
  }

  // A lone winner is a candidate, and is nearer than each of the others.
  claim if result is [winner] {
    measured.has(winner)
      and every other in measured { other == winner or other.meters > winner.meters }
  }

  best = measured.min_by(candidate => candidate.meters) else return []
  measured.filter(candidate => candidate.meters - best.meters <= tie_meters)
}

fn unsettled_start(mention: Mention, idents: [Ident], known: Waypoints) -> Diagnostic {
  unsettled(mention, "there's no previous position", idents.map(ident => describe(ident, known)))
}

fn unsettled_tie(
  mention: Mention,
  tied: [Candidate],
  previous: Ident,
  known: Waypoints,
) -> Diagnostic {
  listed = tied.map(candidate => {
    describe(candidate.ident, known) + ["{nautical_miles_text(F64(candidate.meters))} NM"]
  })

  unsettled(mention, "they're equally near to {previous}", listed)
}

fn unsettled(mention: Mention, reason: Str, listed: [List<Text>]) -> Diagnostic {
  var notes: List<Text> = ["write one of these instead:"]
  for line in unicode.format_table(listed, [:left, :right, :right, :right]).lines() {
    notes.push("  {line}")
  }

  message = "{mention.reference} could be {listed.size} waypoints, and {reason}"
  Diagnostic { span: mention.span, message, notes }
}

fn describe(ident: Ident, known: Waypoints) -> List<Text> {
  position = known.position(ident)
  ["{ident}", position.latitude.to_fixed(4), position.longitude.to_fixed(4)]
}
