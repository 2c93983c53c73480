// The table of legs for a route that has passed, and the advice for one that needs other altitudes.
import unicode
import ./fit { Advice }
import ./geo { nautical_miles_text }
import ./plan { Plan }
import ./waypoints { Waypoints }

pub fn leg_table(passed: Plan, known: Waypoints) -> Text {
  var lines: List<List<Text>> = [["LEG", "FROM", "TO", "VIA", "NM", "ALTITUDE"]]
  var count = 0, total_meters = 0.0
  for stage in passed.stages {
    for leg in stage.legs {
      meters = known.meters_between(leg.from, leg.to)
      count += 1
      total_meters += meters
      lines.push([
        "{count}",
        "{leg.from}",
        "{leg.to}",
        "{stage.hop.via}",
        nautical_miles_text(meters),
        "{stage.hop.cruise.altitude}",
      ])
    }
  }

  unicode.format_table(lines, [:right, :left, :left, :left, :right, :left])
    + "Total: {count.with_noun("leg", "legs")}, {nautical_miles_text(total_meters)} NM"
}

pub fn advice_lines(advice: Advice) -> List<Text> {
  match advice {
    :no_fit(legs) => legs.map(leg => "No fit: leg {leg.from} to {leg.to}")
    :offers(offers) => offers.flat_map(offer => [
      "{offer.style.title}: {offer.route}",
      "  {nautical_miles_text(offer.moved_meters)} NM at another altitude",
    ])
  }
}
