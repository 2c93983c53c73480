import ./altitude { Altitude }
import ./diagnostic { Span }

fn nearest(written: Int, lowest: Int, highest: Int) -> Int? {
  Limits { lowest, highest }.nearest_level(written)
}

test nearest {
  24_000, 10_000, 28_500 => 24_000
  35_000, 10_000, 28_500 => 27_000
  36_000, 10_000, 28_000 => 28_000
  6500, 10_500, 46_000   => 10_500
  6500, 10_501, 46_000   => 12_500
  24_000, 24_500, 25_500 => none
  24_000, 25_000, 25_000 => none
  3000, 0, 999           => none
}

// A route stops at the ceiling, but a band doesn't, and this arithmetic relies on neither.
test "heights as large as an Int can hold don't overflow" {
  top = Int.max_value()
  expect nearest(top, 0, 2000) == 1807
  expect nearest(1807, top, top) == top
  expect nearest(0, top - 1000, top) is none
}

// Adds runs that have no floor, each given by its ceiling and its miles, and returns what's left.
fn flatten(ceilings: [(Int, F64)]) -> List<Int> {
  altitude = Altitude { feet: 9, is_flight_level: false }
  cruise = Cruise { altitude, span: Span { start: 0, end: 3 } }
  var runs = List<Run>()
  for at, (feet, miles) in ceilings {
    limits = Limits { lowest: 0, highest: feet }
    add_run(edit runs, Run { cruise, feet, limits, meters: miles * 1852.0, end: at + 1 })
  }

  runs.map(run => run.feet)
}

test "a run is short if it's under 100 NM before rounding" {
  expect flatten([(1, 5.0), (2, 99.99), (1, 5.0)]) == [1]
  expect flatten([(1, 5.0), (2, 100.0), (1, 5.0)]) == [1, 2, 1]
  expect flatten([(1, 5.0), (2, 50.0), (2, 50.0), (1, 5.0)]) == [1, 2, 1]
}

test "flattening goes on until the hump is long enough" {
  expect flatten([(1, 5.0), (2, 30.0), (4, 30.0), (3, 30.0), (1, 5.0)]) == [1]
  expect flatten([(1, 5.0), (2, 40.0), (4, 40.0), (3, 40.0), (1, 5.0)]) == [1, 2, 1]
  expect flatten([(1, 5.0), (2, 60.0), (4, 60.0), (3, 60.0), (1, 5.0)]) == [1, 2, 3, 1]
}
