expect Altitude.parse("FL240").feet == 24_000
expect Altitude.parse("8500ft").feet == 8500

test "an altitude is shown in the unit that it was written in" {
  for (written, shown) in [("fl80", "FL080"), ("8000FT", "8000FT"), ("0FT", "0FT")] {
    expect "{Altitude.parse(written)}" == shown
  }
}

test "an altitude is a whole number with one unit" {
  word = each("", "240", "FL", "FT", "FL-10", "-5FT", "FL24.5", "FL240FT", "FL{"9".repeat(20)}X")
  expect Altitude.parse(word) fails :malformed
}

test "an altitude that doesn't fit an Int is refused" {
  expect Altitude.parse(each("FL92233720368547759", "9223372036854775808FT")) fails :too_large
}
