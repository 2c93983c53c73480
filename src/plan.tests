import ./helpers { blame, restricted_charts }

fn errors_in(line: Str) -> List<Text> {
  charts = restricted_charts()
  parsed = Route.parse(line)
  _ = Plan.of(parsed, charts) catch e { return e.errors.map(error => blame(line, error)) }
  []
}

test "a route within its restrictions passes" {
  expect errors_in(each("A/FL100 J1 D", "A/FL200 J1 D", "D/FL300 J1 C J2 B J1 A")).is_empty()
}

test "a one-way leg that was never spelled out is blamed on its airway" {
  expect errors_in("A/FL150 J1 D J1 A")
    == ["J1@13: leg C.X to B.X runs against the one-way segment J1 B.X -> C.X"]
}

test "a band is blamed on the altitude in force" {
  band = "the band of segment J1 B.X -> C.X (FL100 to FL200)"
  expect errors_in("A/9999FT J1 D") == ["9999FT@2: leg B.X to C.X at 9999FT is below {band}"]
  expect errors_in("C/FL150 J1 D/FL210 DCT A J1 D")
    == ["FL210@13: leg B.X to C.X at FL210 is above {band}"]
}

test "a change applies to the leg that leaves its waypoint, and not the one that arrives" {
  expect errors_in("A/FL400 J1 B/FL150 J1 C/FL050 J1 D").is_empty()
}

test "another airway between the same waypoints excuses nothing" {
  expect errors_in("C/FL300 J1 B").size == 2
}

test "every breach is reported, in the order flown" {
  expect errors_in("D/FL410 J1 A").map(error => error.words().list()[..6].join(" ")) == [
    "FL410@2: leg D.X to C.X at",
    "J1@8: leg C.X to B.X runs",
    "FL410@2: leg C.X to B.X at",
    "FL410@2: leg B.X to A.X at",
  ]
}

test "a direct hop has no restrictions" { expect errors_in("C/FL010 DCT B").is_empty() }
