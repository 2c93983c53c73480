import ./helpers { blame, read_charts }

const waypoints_text = "A.X 0 0\nB.X 0 1\nC.X 0 2\nD.X 0 3"

// Only J1's middle segment is one-way, and it has the narrowest band.
const airways_text = """
  J1 A.X B.X both FL050 FL400
  J1 B.X C.X oneway FL100 FL200
  J1 C.X D.X both FL050 FL400
  J2 C.X B.X oneway FL300 FL400
  """

fn errors_in(line: Str) -> List<Text> {
  charts = read_charts(waypoints_text, airways_text)
  parsed = Route.parse(line)
  _ = Plan.of(parsed, charts) catch e { return e.errors.map(error => blame(line, error)) }
  []
}

test "a route within its restrictions passes" {
  expect errors_in(each("A/FL100 J1 D", "A/FL200 J1 D", "D/FL300 J1 C J2 B J1 A")).is_empty()
}

test "a one-way leg that was never spelled out is blamed on its airway" {
  expect errors_in("A/FL150 J1 D J1 A")
    == ["J1@13: leg C.X to B.X runs against the one-way segment J1 B.X -> C.X"]
}

test "a band is blamed on the altitude in force" {
  band = "the band of segment J1 B.X -> C.X (FL100 to FL200)"
  expect errors_in("A/9999FT J1 D") == ["9999FT@2: leg B.X to C.X at 9999FT is below {band}"]
  expect errors_in("C/FL150 J1 D/FL210 DCT A J1 D")
    == ["FL210@13: leg B.X to C.X at FL210 is above {band}"]
}

test "a change applies to the leg that leaves its waypoint, and not the one that arrives" {
  expect errors_in("A/FL400 J1 B/FL150 J1 C/FL050 J1 D").is_empty()
}

test "another airway between the same waypoints excuses nothing" {
  expect errors_in("C/FL300 J1 B").size == 2
}

test "every breach is reported, in the order flown" {
  expect errors_in("D/FL410 J1 A").map(error => error.words().list()[..6].join(" ")) == [
    "FL410@2: leg D.X to C.X at",
    "J1@8: leg C.X to B.X runs",
    "FL410@2: leg C.X to B.X at",
    "FL410@2: leg B.X to A.X at",
  ]
}

test "a direct hop has no restrictions" { expect errors_in("C/FL010 DCT B").is_empty() }
