import ./helpers { blame, read_charts }
import ./route { Route }

const line_waypoints = "A.X 0 0\nB.X 0 1\nC.X 0 2\nD.X 0 3"

// Two one-way segments join B and C, in opposite directions and with different bands.
const line_airways = """
  J1 A.X B.X both FL050 FL400
  J1 B.X C.X oneway FL100 FL200
  J1 C.X D.X both FL050 FL400
  J2 C.X B.X oneway FL300 FL400
  """

// The warnings that the command prints for the route.
fn warnings_in(line: Str, wants_return: Bool = false) -> List<Text> {
  charts = read_charts(line_waypoints, line_airways)
  flight = Flight.of(Route.parse(line), charts, wants_return)
  warnings_for(flight, charts).map(warning => blame(line, warning))
}

test "a direct hop gets a warning if no segment that it retraces would allow it" {
  expect warnings_in("B/FL010 DCT A") == [
    "FL010@2: direct leg B.X to A.X at FL010 is below the band of segment J1 A.X <-> B.X "
      + "(FL050 to FL400)",
  ]
  expect warnings_in("C/FL150 DCT B").size == 2
  expect warnings_in(each("C/FL300 DCT B", "B/FL150 DCT C", "D/FL010 DCT A")).is_empty()
}

test "the way back adds a direct hop's warnings, apart from those that it had going out" {
  out = warnings_in("B/FL010 DCT C")
  expect out.size == 3
  expect warnings_in("B/FL010 DCT C", wants_return: true)
    == out + ["DCT@8: direct leg C.X to B.X runs against the one-way segment J1 B.X -> C.X"]
}
