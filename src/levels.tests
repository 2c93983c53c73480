fn nearest(written: Int, lowest: Int, highest: Int) -> Int? {
  Limits { lowest, highest }.nearest_level(written)
}

test nearest {
  24_000, 10_000, 28_500 => 24_000
  35_000, 10_000, 28_500 => 27_000
  36_000, 10_000, 28_000 => 28_000
  6500, 10_500, 46_000   => 10_500
  6500, 10_501, 46_000   => 12_500
  24_000, 24_500, 25_500 => none
  24_000, 25_000, 25_000 => none
  3000, 0, 999           => none
}

test "the highest altitudes that can be written don't overflow" {
  top = Int.max_value()
  expect nearest(top, 0, 2000) == 1807
  expect nearest(1807, top, top) == top
  expect nearest(0, top - 1000, top) is none
}
