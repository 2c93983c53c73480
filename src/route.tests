import ./helpers { blame }

fn refusal(line: Str) -> Text {
  _ = Route.parse(line) catch e { return blame(line, e) }
  "accepted"
}

test "a route alternates waypoints with airways and direct hops" {
  route = Route.parse("  a/fl100\tj1  B.X dct C ")
  expect "{route.start.reference}" == "A" and route.start.span == Span { start: 2, end: 3 }
  expect route.hops.map(hop => hop.via) == [:airway("J1"), :direct]
  expect route.hops.map(hop => hop.via_span.start) == [10, 18]
  expect route.hops.map(hop => "{hop.to.reference}") == ["B.X", "C"]
}

test "an altitude holds from its waypoint until the next change" {
  hops = Route.parse("A/FL100 J1 B J2 C/9500FT DCT D J3 E").hops
  expect hops.map(hop => hop.cruise.altitude.feet) == [10_000, 10_000, 9500, 9500]
  expect hops.map(hop => hop.cruise.span.start) == [2, 2, 18, 18]
}

test "a mistake in the notation is blamed on its token" {
  expect refusal(" ") == "@0: the route is empty"
  expect refusal("A J1 B") == "A@0: the first waypoint needs an altitude, as in A/FL240"
  expect refusal("A/FL100") == "A@0: expected an airway or DCT after this waypoint"
  expect refusal("A/FL100 J1 B J2") == "J2@13: expected a waypoint after J2"
  expect refusal("A/FL100 DCT DCT B") == "DCT@12: expected a waypoint, but found 'DCT'"
  expect refusal("/FL100 J1 B") == "@0: expected a waypoint, but found nothing"
  expect refusal("A/FL100 J1/FL2 B") == "J1/FL2@8: expected an airway or DCT, but found 'J1/FL2'"
  expect refusal("A/240 J1 B")
    == "240@2: expected an altitude such as FL240 or 8500FT, but found '240'"
  expect refusal("A/FL100 J1 B/FL200")
    == "FL200@13: an altitude applies to the legs after it, but the route ends here"
}

test "an altitude may be at most FL999, however many digits it has" {
  zeros = "0".repeat(each(0, 1, 40))
  for highest in ["FL{zeros}999", "{zeros}99900ft"] {
    expect refusal("A/{highest} DCT B") == "accepted"
  }

  // The last two don't fit an Int, once they're in feet.
  too_high = each(
    "fl{zeros}1000",
    "{zeros}99901FT",
    "FL{zeros}92233720368547759",
    "{zeros}9223372036854775808FT",
  )
  rest = each("", " J1 C", " DCT C")
  expect refusal("A/FL100 J1 B/{too_high}{rest}")
    == "{too_high}@13: expected an altitude of at most FL999, but found '{too_high}'"
}
