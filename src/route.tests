import ./helpers { blame }

fn refusal(line: Str) -> Text {
  _ = Route.parse(line) catch e { return blame(line, e) }
  "accepted"
}

test "a route alternates waypoints with airways and direct hops" {
  route = Route.parse("  a/fl100\tj1  B.X dct C ")
  expect "{route.start.reference}" == "A" and route.start.span == Span { start: 2, end: 3 }
  expect route.hops.map(hop => hop.via) == [:airway("J1"), :direct]
  expect route.hops.map(hop => hop.via_span.start) == [10, 18]
  expect route.hops.map(hop => "{hop.to.reference}") == ["B.X", "C"]
}

test "an altitude holds from its waypoint until the next change" {
  hops = Route.parse("A/FL100 J1 B J2 C/9500FT DCT D J3 E").hops
  expect hops.map(hop => hop.cruise.altitude.feet) == [10_000, 10_000, 9500, 9500]
  expect hops.map(hop => hop.cruise.span.start) == [2, 2, 18, 18]
}

test "a mistake in the notation is blamed on its token" {
  expect refusal(" ") == "@0: the route is empty"
  expect refusal("A J1 B") == "A@0: the first waypoint needs an altitude, as in A/FL240"
  expect refusal("A/FL100") == "A@0: expected an airway or DCT after this waypoint"
  expect refusal("A/FL100 J1 B J2") == "J2@13: expected a waypoint after J2"
  expect refusal("A/FL100 DCT DCT B") == "DCT@12: expected a waypoint, but found 'DCT'"
  expect refusal("/FL100 J1 B") == "@0: expected a waypoint, but found nothing"
  expect refusal("A/FL100 J1/FL2 B") == "J1/FL2@8: expected an airway or DCT, but found 'J1/FL2'"
  expect refusal("A/240 J1 B")
    == "240@2: expected an altitude such as FL240 or 8500FT, but found '240'"
  expect refusal("A/FL100 J1 B/FL200")
    == "FL200@13: an altitude applies to the legs after it, but the route ends here"
}
