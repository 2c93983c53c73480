// Altitudes and bands, which are written the same way in a route and in the airways file.

const feet_per_flight_level = 100

pub const altitude_examples = "FL240 or 8500FT"

// The highest that a route may fly. A band may reach higher.
pub const ceiling = Altitude { feet: 99_900, is_flight_level: true }

// The ceiling, as claims state it. The number is deliberately written out again, so that a slip in
// `ceiling` can't change both the code and the claims that check it.
pub spec fn obeys_ceiling(feet: Int) -> Bool { feet <= 99_900 }

// It remembers its unit, so that it's shown as it was written.
pub data Altitude { feet: Int, is_flight_level: Bool }

// A word is `too_large` if it's written as an altitude, but its feet don't fit an Int.
pub type BadAltitude = malformed | too_large

pub fn Altitude.parse(word: Str) -> Altitude {
  claim if succeeds {
    if result.is_flight_level {
      word.upper_ascii().strip_prefix("FL")?.parse_digits(10) is some(level)
        and result.feet == level * 100
    } else {
      word.upper_ascii().strip_suffix("FT")?.parse_digits(10) == result.feet
    }
  }

  upper = word.upper_ascii()
  if upper.strip_prefix("FL") is some(digits) {
    feet = parse_number(digits).checked_mul(feet_per_flight_level) else fail BadAltitude.too_large
    return Altitude { feet, is_flight_level: true }
  }

  digits = upper.strip_suffix("FT") else fail BadAltitude.malformed
  Altitude { feet: parse_number(digits), is_flight_level: false }
}

fn parse_number(digits: Str) -> Int {
  if digits.parse_digits(10) is some(number) { return number }
  is_number = not digits.is_empty() and digits.bytes.all(c => c.is_digit())
  fail if is_number { BadAltitude.too_large } else { BadAltitude.malformed }
}

pub Altitude is Shown {
  fn text(self) -> Text {
    if @is_flight_level { "FL{(@feet / feet_per_flight_level).zero_pad(3)}" } else { "{@feet}FT" }
  }
}

// Both limits are inside the band.
pub data Band { lowest: Altitude, highest: Altitude } where lowest.feet <= highest.feet

pub Band is Shown {
  fn text(self) -> Text { "{@lowest} to {@highest}" }
}
