// Decides which waypoint each name in a route means. Directions and bands play no part, so a route
// is never steered to a namesake to make it pass.
import unicode
import ./charts { Charts }
import ./diagnostic { Diagnostic, Span }
import ./geo { nautical_miles_text }
import ./name_rules { Fix, are_meant, fix_at, is_blamed, is_nearer, is_on, is_unknown }
import ./names { Ident, are_distinct }
import ./route { Hop, Mention, Route }
import ./waypoints { Waypoints }

// Candidates' distances are rounded to meters, so two equal ones can come out this far apart.
const tie_meters = 1

data Candidate { ident: Ident, meters: Int }

// Returns the route's first waypoint, and then the one at the end of each hop.
pub fn resolve(route: Route, charts: Charts) -> List<Ident> {
  claim if succeeds { are_meant(result, route, charts) }

  // It never refuses a route whose names are settled.
  claim every points: List<Ident> {
    if are_meant(points, route, charts) { succeeds and result == points }
  }

  first = Fix { mention: route.start, arriving: none, leaving: route.hops.first() }
  var points: List<Ident> = [settle(first, none, charts)]
  for at, hop in route.hops {
    invariant points.size == at + 1
    invariant every i, point in points { fix_at(route, i).means(point, points.get(i - 1), charts) }
    invariant every meant: List<Ident> {
      if are_meant(meant, route, charts) { points == meant[..at + 1] }
    }

    fix = Fix { mention: hop.to, arriving: hop, leaving: route.hops.get(at + 1) }
    points.push(settle(fix, points[at], charts))
  }

  points
}

fn settle(fix: Fix, previous: Ident?, charts: Charts) -> Ident {
  claim if succeeds { fix.means(result, previous, charts) }
  claim every ident: Ident {
    if fix.means(ident, previous, charts) { succeeds and result == ident }
  }

  claim if fails error { is_blamed(error.span, fix, charts) }

  // A name that has candidates is only refused with a list of them, which has just those that tie.
  claim if fails and any ident: Ident { fix.could_mean(ident, charts) } {
    unsettled_start called or unsettled_tie called
  }

  claim before unsettled_start(_, shown, _) {
    previous is none
      and shown.size > 1
      and every ident: Ident { shown.has(ident) == fix.could_mean(ident, charts) }
  }

  claim before unsettled_tie(_, shown, here, _) {
    previous == here and shown.size > 1 and every ident: Ident {
      shown.any(candidate => candidate.ident == ident) == fix.is_unbeaten(ident, here, charts)
    }
  }

  found = candidates(fix, charts)
  if previous is some(here) {
    return choose_nearest(fix.mention, found, here, charts.waypoints)
  }

  [only] = found else fail unsettled_start(fix.mention, found, charts.waypoints)
  only
}

// The waypoints that fit the name, and are on the airways before and after it.
fn candidates(fix: Fix, charts: Charts) -> List<Ident> {
  claim succeeds == any ident: Ident { fix.could_mean(ident, charts) }
  claim if succeeds {
    every ident: Ident { result.has(ident) == fix.could_mean(ident, charts) }
  }

  claim if succeeds { result.size > 0 and are_distinct(result) }
  claim if fails error { is_blamed(error.span, fix, charts) }

  Fix { mention, arriving, leaving } = fix
  var found = charts.matching_waypoints(mention.reference, mention.span)

  // When a waypoint and an airway don't meet, whichever is written second is blamed.
  if arriving is some(hop) { found = on_airway(found, hop, mention.span, charts) }
  if leaving is some(hop) { found = on_airway(found, hop, hop.via_span, charts) }
  found
}

fn on_airway(idents: [Ident], hop: Hop, blamed: Span, charts: Charts) -> List<Ident> {
  proved require idents.size > 0 and are_distinct(idents)
  claim succeeds == any ident in idents { is_on(ident, hop, charts) }
  claim if succeeds {
    every ident: Ident {
      result.has(ident) == (idents.has(ident) and is_on(ident, hop, charts))
    }
  }

  claim if succeeds { result.size > 0 and are_distinct(result) }
  claim if fails error {
    error.span == if is_unknown(hop, charts) { hop.via_span } else { blamed }
  }

  :airway(name) = hop.via else return idents
  airway = charts.airway(name, hop.via_span)
  kept = idents.filter(ident => airway.has(ident))
  if kept.is_empty() {
    fail blamed.problem("{name} doesn't pass through {idents.map(ident => "{ident}").join(" or ")}")
  }

  kept
}

spec fn is_nearest(ident: Ident, idents: [Ident], here: Ident, known: Waypoints) -> Bool {
  idents.has(ident)
    and every other in idents { other == ident or is_nearer(ident, other, here, known) }
}

fn choose_nearest(mention: Mention, idents: [Ident], previous: Ident, known: Waypoints) -> Ident {
  proved require idents.size > 0 and are_distinct(idents)
  claim if fails error { error.span == mention.span and unsettled_tie called }
  claim before unsettled_tie(_, shown, here, _) {
    here == previous and shown.size > 1 and every ident: Ident {
      shown.any(candidate => candidate.ident == ident)
        == (idents.has(ident)
          and every other in idents { not is_nearer(other, ident, previous, known) })
    }
  }

  claim if succeeds { is_nearest(result, idents, previous, known) }
  claim every ident in idents {
    if is_nearest(ident, idents, previous, known) { succeeds and result == ident }
  }

  measured = idents.map(ident => {
    meters = known.whole_meters(previous, ident) else panic("a distance is at most half the Earth")
    Candidate { ident, meters }
  })

  tied = nearest(measured)
  prove if tied.size > 1 {
    tied[0].ident != tied[1].ident and tied.has(tied[0]) and tied.has(tied[1])
  }

  prove every each in tied { measured.has(each) }
  prove every each in tied {
    idents.has(each.ident) and known.whole_meters(previous, each.ident) == each.meters
  }

  prove every at, ident in idents {
    measured[at].ident == ident and known.whole_meters(previous, ident) == measured[at].meters
  }

  prove every each in tied {
    every ident in idents { not is_nearer(ident, each.ident, previous, known) }
  }

  prove idents.size == 0 or tied.size > 0
  [winner] = tied else fail unsettled_tie(mention, tied, previous, known)
  winner.ident
}

// The nearest candidate, and any that tie with it.
fn nearest(measured: [Candidate]) -> List<Candidate> {
  claim every candidate in measured {
    result.has(candidate) == every other in measured { candidate.meters - other.meters <= 1 }
  }

  // A lone winner is a candidate, and is nearer than each of the others.
  claim if result is [winner] {
    measured.has(winner)
      and every other in measured { other == winner or other.meters > winner.meters }
  }

  // No candidate is listed twice, so none ties with itself.
  claim if are_distinct(measured.map(candidate => candidate.ident)) {
    are_distinct(result.map(candidate => candidate.ident))
  }

  best = measured.min_by(candidate => candidate.meters) else return []
  measured.filter(candidate => candidate.meters - best.meters <= tie_meters)
}

fn unsettled_start(mention: Mention, idents: [Ident], known: Waypoints) -> Diagnostic {
  unsettled(mention, "there's no previous position", idents.map(ident => describe(ident, known)))
}

fn unsettled_tie(
  mention: Mention,
  tied: [Candidate],
  previous: Ident,
  known: Waypoints,
) -> Diagnostic {
  listed = tied.map(candidate => {
    describe(candidate.ident, known) + ["{nautical_miles_text(F64(candidate.meters))} NM"]
  })

  unsettled(mention, "they're equally near to {previous}", listed)
}

fn unsettled(mention: Mention, reason: Str, listed: [List<Text>]) -> Diagnostic {
  claim result.span == mention.span

  var notes: List<Text> = ["write one of these instead:"]
  for line in unicode.format_table(listed, [:left, :right, :right, :right]).lines() {
    notes.push("  {line}")
  }

  message = "{mention.reference} could be {listed.size} waypoints, and {reason}"
  Diagnostic { span: mention.span, message, notes }
}

fn describe(ident: Ident, known: Waypoints) -> List<Text> {
  position = known.position(ident)
  ["{ident}", position.latitude.to_fixed(4), position.longitude.to_fixed(4)]
}
