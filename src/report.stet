// The table of legs for a route that has passed, and the advice for one that needs other altitudes.
import unicode
import ./fit { Advice, Offer }
import ./flight { Flight }
import ./geo { nautical_miles_text }
import ./leg { Leg }
import ./plan { Plan }
import ./waypoints { Waypoints }

pub fn leg_table(passed: Flight, known: Waypoints) -> Text {
  var table = LegTable {}
  table.add(passed.out, leg => known.meters_between(leg.from, leg.to))

  // Each leg is measured as it was going out, since from its other end it could round differently.
  if passed.back is some(back) {
    table.add(back, leg => known.meters_between(leg.to, leg.from))
  }

  unicode.format_table(table.lines, [:right, :left, :left, :left, :right, :left])
    + "Total: {table.count.with_noun("leg", "legs")}, {nautical_miles_text(table.meters)} NM"
}

data LegTable {
  lines: List<List<Text>> = [["LEG", "FROM", "TO", "VIA", "NM", "ALTITUDE"]],
  count: Int = 0,
  meters: F64 = 0.0,
}

fn LegTable.add(edit self, way: Plan, measure: fn(Leg) -> F64) {
  for stage in way.stages {
    for leg in stage.legs {
      meters = measure(leg)
      @count += 1
      @meters += meters
      @lines.push([
        "{@count}",
        "{leg.from}",
        "{leg.to}",
        "{stage.hop.via}",
        nautical_miles_text(meters),
        "{stage.hop.cruise.altitude}",
      ])
    }
  }
}

pub fn advice_lines(advice: Advice) -> List<Text> {
  match advice {
    :no_fit(legs) => legs.map(leg => "No fit: leg {leg.from} to {leg.to}")
    :offers(offers, no_way_back) => offers.flat_map(offer_lines)
      + no_way_back.map(leg => "No way back: leg {leg.from} to {leg.to}")
  }
}

fn offer_lines(offer: Offer) -> List<Text> {
  [
    "{offer.style.title}: {offer.route}",
    "  {nautical_miles_text(offer.moved_meters)} NM at another altitude",
  ]
}
