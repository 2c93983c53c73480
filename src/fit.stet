// What --fit says about a route that's refused only for its bands.
import ./altitude { Altitude }
import ./charts { Charts }
import ./expand { Stage }
import ./flight { Flight }
import ./leg { Leg }
import ./levels { Flown, are_allowed, legs_of }
import ./plan { Plan, uses_one_way }
import ./route { Route }
import ./waypoints { Waypoints }

// `no_fit` has the legs that allow no level, in the order flown. With --return, `no_way_back` has
// the legs of the offers' way back that would run against a one-way segment.
pub type Advice = no_fit(List<Leg>) | offers(List<Offer>, no_way_back: List<Leg>)

// `moved_meters` is the length of the legs that aren't at their written height.
pub data Offer { style: Style, route: Text, moved_meters: F64 }

pub table Style | title: Str {
  steady        | "Steady"
  stepped       | "Stepped"
}

pub fn advise(stages: [Stage], charts: Charts, wants_return: Bool) -> Advice {
  // There's always an offer, unless a leg allows no level.
  claim (result is :offers(_, _)) == every flown in legs_of(stages) { flown.has_level() }
  claim if result is :offers(offers, _) { offers.size > 0 }
  claim if result is :no_fit(named) {
    every flown in legs_of(stages) { flown.has_level() or named.has(flown.leg) }
      and every leg in named {
        any flown in legs_of(stages) { flown.leg == leg and not flown.has_level() }
      }
  }

  claim if result is :offers(offers, _) {
    every each in offers {
      Route.parse(each.route) returns pasted
        and Plan.of(pasted, charts) returns passed
        and are_flown_again(legs_of(stages), legs_of(passed.stages))
    }
  }

  // Pasted back with the same options, an offer passes just if no leg is said to have no way back.
  claim if result is :offers(offers, no_way_back) {
    every each in offers {
      Route.parse(each.route) returns pasted
        and (if Flight.of(pasted, charts, wants_return) returns _ { no_way_back.is_empty() })
        and (if Flight.of(pasted, charts, wants_return) fails _ { not no_way_back.is_empty() })
    }
  }

  legs = legs_of(stages)
  stepped = levels.stepped(legs, charts.waypoints)
    else return :no_fit(legs.filter(flown => flown.nearest_level() is none).map(flown => flown.leg))
  steady = levels.steady(legs)

  var offers = List<Offer>()
  if steady is some(heights) { offers.push(offer(:steady, legs, heights, charts)) }
  if steady != stepped { offers.push(offer(:stepped, legs, stepped, charts)) }
  prove every again: List<Stage> {
    if are_flown_again(legs, legs_of(again)) { uses_one_way(again) == has_one_way(legs) }
  } by {
    one_way_is_kept(legs, again)
  }

  :offers(offers, if wants_return { barred_coming_back(legs) } else { [] })
}

// The way out breaks no direction, so the way back runs against each one-way segment that it has.
fn barred_coming_back(out: [Flown]) -> List<Leg> {
  claim result.is_empty() == not has_one_way(out)

  one_way = out.filter(flown => flown.leg.segment?.direction == :one_way)
  one_way.reversed().map(flown => flown.leg.reversed())
}

// Whether they're the same legs along the same airways, each at a level that the original allows.
spec fn are_flown_again(legs: [Flown], again: [Flown]) -> Bool {
  again.size == legs.size and every at, flown in again {
    flown.leg == legs[at].leg
      and flown.hop.via == legs[at].hop.via
      and legs[at].allows(flown.hop.cruise.altitude.feet)
  }
}

spec fn has_one_way(legs: [Flown]) -> Bool {
  any flown in legs { flown.leg.segment?.direction == :one_way }
}

proof fn one_way_is_kept(legs: [Flown], again: [Stage]) {
  require are_flown_again(legs, legs_of(again))
  claim uses_one_way(again) == has_one_way(legs)
}

fn offer(style: Style, legs: [Flown], heights: [Int], charts: Charts) -> Offer {
  proved require are_allowed(heights, legs)
  claim Route.parse(result.route) returns pasted
    and Plan.of(pasted, charts) returns passed
    and are_flown_again(legs, legs_of(passed.stages))

  route = write_route(legs, heights, charts.waypoints)
  if not pastes_back(route, legs, heights, charts) { panic("an offer flies the route's own legs") }

  var moved_meters = 0.0
  for at, flown in legs {
    if heights[at] != flown.written_feet() { moved_meters += flown.meters(charts.waypoints) }
  }

  Offer { style, route, moved_meters }
}

// A hop is written wherever the dispatcher began one, and wherever the height changes.
fn write_route(legs: [Flown], heights: [Int], known: Waypoints) -> Text {
  var route = ""
  for at, flown in legs {
    Flown { hop, leg } = flown
    if at == 0 or heights[at] != heights[at - 1] {
      altitude = Altitude { ..hop.cruise.altitude, feet: heights[at] }
      route += "{known.reference_to(leg.from)}/{altitude} {hop.via} "
    } else if hop.via_span != legs[at - 1].hop.via_span {
      route += "{known.reference_to(leg.from)} {hop.via} "
    }
  }

  route + "{known.reference_to(legs[legs.size - 1].leg.to)}"
}

// Reads the text as any route would be read, to see that it passes with these legs and heights.
fn pastes_back(route: Str, legs: [Flown], heights: [Int], charts: Charts) -> Bool {
  passed = Plan.of(Route.parse(route), charts) catch _ { return false }
  pasted = legs_of(passed.stages)
  if pasted.size != legs.size { return false }
  for at, flown in pasted {
    is_same = flown.leg == legs[at].leg and flown.hop.via == legs[at].hop.via
    if not is_same or flown.written_feet() != heights[at] { return false }
  }

  true
}
