fn matches(waypoints: Waypoints, word: Str) -> Text {
  reference = Reference.parse(word) else panic("the test's name is valid")
  waypoints.matching(reference).map(ident => "{ident}").join(" ")
}

fn refusal(text: Str) -> Text {
  _ = Waypoints.parse(text) catch e { return "{e.line}: {e.message}" }
  "accepted"
}

test "a name matches all that share it, and a region picks one" {
  waypoints = Waypoints.parse("ALPHA.EG 51 0\nBRAVO.EG 52 0\nalpha.lf 48 2")
  expect matches(waypoints, "ALPHA") == "ALPHA.EG ALPHA.LF"
  expect matches(waypoints, "ALPHA.LF") == "ALPHA.LF"
  expect matches(waypoints, "BRAVO.LF") == ""
  expect matches(waypoints, "DELTA") == ""
}

test "comments, blank lines, tabs, CR LF and a byte-order mark are allowed" {
  waypoints = Waypoints.parse("\u{feff}# title\r\n\r\n A.X\t-90  180 # pole\r\n")
  expect waypoints.position(Ident { name: "A", region: "X" })
    == Position { latitude: -90.0, longitude: 180.0 }
}

test "a bad row is refused with its line" {
  expect refusal("# title\nA.X 1") == "2: expected NAME.REGION LATITUDE LONGITUDE"
  expect refusal("A.X 1 2 3") == "1: expected NAME.REGION LATITUDE LONGITUDE"
  expect refusal("A 1 2") == "1: expected a waypoint as NAME.REGION, but found 'A'"
  expect refusal("A.X 90.1 2") == "1: expected a latitude from -90 to 90, but found '90.1'"
  expect refusal("A.X nan 2") == "1: expected a latitude from -90 to 90, but found 'nan'"
  expect refusal("A.X 1 -181") == "1: expected a longitude from -180 to 180, but found '-181'"
  expect refusal("A.X 1 2\n\na.x 3 4") == "3: A.X is already on line 1"
}
