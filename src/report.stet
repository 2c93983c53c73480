// The table of legs for a route that has passed.
import unicode
import ./geo { nautical_miles_text }
import ./plan { Plan }
import ./waypoints { Waypoints }

pub fn leg_table(passed: Plan, known: Waypoints) -> Text {
  var lines: List<List<Text>> = [["LEG", "FROM", "TO", "VIA", "NM", "ALTITUDE"]]
  var count = 0, total_meters = 0.0
  for stage in passed.stages {
    for leg in stage.legs {
      meters = known.meters_between(leg.from, leg.to)
      count += 1
      total_meters += meters
      lines.push([
        "{count}",
        "{leg.from}",
        "{leg.to}",
        "{stage.hop.via}",
        nautical_miles_text(meters),
        "{stage.hop.cruise.altitude}",
      ])
    }
  }

  unicode.format_table(lines, [:right, :left, :left, :left, :right, :left])
    + "Total: {count.with_noun("leg", "legs")}, {nautical_miles_text(total_meters)} NM"
}
