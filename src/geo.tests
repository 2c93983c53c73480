fn at(latitude: Latitude, longitude: Longitude) -> Position { Position { latitude, longitude } }

test "a degree of a great circle is 111,195 m, even across the date line or a pole" {
  expect at(0.0, 0.0).meters_to(at(0.0, 1.0)).round() == 111_195.0
  expect at(50.0, 8.0).meters_to(at(51.0, 8.0)).round() == 111_195.0
  expect at(0.0, 179.5).meters_to(at(0.0, -179.5)).round() == 111_195.0
  expect at(89.5, 0.0).meters_to(at(89.5, 180.0)).round() == 111_195.0
}

test "opposite points are half the Earth apart" {
  expect at(30.0, 10.0).meters_to(at(-30.0, -170.0)).round() == 20_015_114.0
}

test "Los Angeles to New York is the Aviation Formulary's 0.623585 radians" {
  meters = at(33.95, -118.4).meters_to(at(40.633333, -73.783333))
  expect (meters / 6_371_008.8).to_fixed(6) == "0.623585"
}

test "a distance is at most half the Earth, and 0 from a point to itself" (
  a: Position,
  b: Position,
) {
  expect 0.0 <= a.meters_to(b).round() <= 20_015_114.0
  expect a.meters_to(a).round() == 0.0
}

expect nautical_miles_text(111_195.0) == "60.0"
expect nautical_miles_text(0.0) == "0.0"
