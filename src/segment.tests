fn read_segment(line: Str) -> Segment {
  Segment.parse(Row { line: 1, fields: line.words().list() }, Waypoints.parse("A.X 0 0\nB.X 0 1"))
}

fn refusal(line: Str) -> Text {
  _ = read_segment(line) catch e { return e.message }
  "accepted"
}

test "only a one-way segment has a wrong way" {
  one_way = read_segment("J1 A.X B.X oneway FL100 FL200")
  expect "{one_way}" == "J1 A.X -> B.X"
  expect one_way.breaches(one_way.from, 15_000).is_empty()
  expect one_way.breaches(one_way.to, 15_000) == [:wrong_way]
  expect one_way.breaches(one_way.to, 25_000) == [:wrong_way, :too_high]

  two_way = read_segment("j1 a.x b.x BOTH fl100 fl200")
  expect "{two_way}" == "J1 A.X <-> B.X"
  expect two_way.breaches(two_way.to, 15_000).is_empty()
}

test "a band includes its limits, and not a foot more" {
  segment = read_segment("J1 A.X B.X both 5000FT FL200")
  expect segment.breaches(segment.from, 4999) == [:too_low]
  expect segment.breaches(segment.from, each(5000, 20_000)).is_empty()
  expect segment.breaches(segment.from, 20_001) == [:too_high]
}

test "a bad row is refused" {
  expect refusal("J1 A.X B.X FL100 FL200") == "expected AIRWAY FROM TO DIRECTION LOWEST HIGHEST"
  expect refusal("DCT A.X B.X both FL100 FL200") == "expected an airway's name, but found 'DCT'"
  expect refusal("J1 A B.X both FL100 FL200") == "expected a waypoint as NAME.REGION, but found 'A'"
  expect refusal("J1 A.X B.Y both FL100 FL200") == "B.Y isn't in the waypoints file"
  expect refusal("J1 A.X A.X both FL100 FL200") == "the segment joins A.X to itself"
  expect refusal("J1 A.X B.X east FL100 FL200")
    == "expected the direction 'oneway' or 'both', but found 'east'"
  expect refusal("J1 A.X B.X both 100 FL200")
    == "expected an altitude such as FL240 or 8500FT, but found '100'"
  expect refusal("J1 A.X B.X both FL200 9000FT")
    == "the lowest altitude, FL200, is above the highest, 9000FT"
}
