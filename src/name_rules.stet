// What a name in a route means, as resolve's claims state it. The spec functions here never run,
// though resolve does use Fix.
import ./charts { Charts }
import ./diagnostic { Span }
import ./names { Ident }
import ./route { Hop, Mention, Route }
import ./waypoints { Waypoints }

// A name in a route, with the hops on either side of it. Pilots call such a position a fix.
pub data Fix { mention: Mention, arriving: Hop?, leaving: Hop? }

// Fix 0 is the route's first waypoint, and fix `at` ends hop `at - 1`.
pub spec fn fix_at(route: Route, at: Int) -> Fix {
  arriving = route.hops.get(at - 1)
  Fix { mention: arriving?.to else route.start, arriving, leaving: route.hops.get(at) }
}

// Whether the waypoint has the name and region written, and is on the adjoining airways.
pub spec fn Fix.could_mean(self, ident: Ident, charts: Charts) -> Bool {
  charts.waypoints.has(ident)
    and @mention.reference.fits(ident)
    and is_on(ident, @arriving, charts)
    and is_on(ident, @leaving, charts)
}

pub spec fn is_on(ident: Ident, hop: Hop?, charts: Charts) -> Bool {
  some(:airway(name)) = hop?.via else return true
  charts.airways.by_name.get(name) is some(airway) and airway.has(ident)
}

// The rule for shared names: any other candidate is more than a meter farther from the previous
// position. With no previous position, there can't be another.
pub spec fn Fix.means(self, ident: Ident, previous: Ident?, charts: Charts) -> Bool {
  @could_mean(ident, charts) and every other: Ident {
    if other != ident and @could_mean(other, charts) {
      previous is some(here) and is_nearer(ident, other, here, charts.waypoints)
    }
  }
}

pub spec fn is_nearer(ident: Ident, other: Ident, here: Ident, known: Waypoints) -> Bool {
  known.whole_meters(here, ident) is some(near)
    and known.whole_meters(here, other) is some(far)
    and far > near + 1
}

// Whether these are the waypoints that the route's names mean, in order.
pub spec fn are_meant(points: [Ident], route: Route, charts: Charts) -> Bool {
  points.size == route.hops.size + 1
    and every at, point in points { fix_at(route, at).means(point, points.get(at - 1), charts) }
}

// Whether the waypoint is a candidate, and no other is more than a meter nearer.
pub spec fn Fix.is_unbeaten(self, ident: Ident, here: Ident, charts: Charts) -> Bool {
  @could_mean(ident, charts) and every other: Ident {
    not (@could_mean(other, charts) and is_nearer(other, ident, here, charts.waypoints))
  }
}

// The airway that leaves a waypoint is blamed if it's what rules out the last candidate. Otherwise
// the name is, unless the airway before it doesn't exist.
pub spec fn is_blamed(span: Span, fix: Fix, charts: Charts) -> Bool {
  is_reached = any ident: Ident { Fix { ..fix, leaving: none }.could_mean(ident, charts) }
  if is_reached and not any ident: Ident { fix.could_mean(ident, charts) } {
    span == fix.leaving?.via_span
  } else {
    span == fix.mention.span
      or (is_unknown(fix.arriving, charts) and span == fix.arriving?.via_span)
  }
}

pub spec fn is_unknown(hop: Hop?, charts: Charts) -> Bool {
  hop?.via is some(:airway(name)) and not charts.airways.by_name.has(name)
}
