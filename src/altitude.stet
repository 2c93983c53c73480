// Altitudes and bands, which are written the same way in a route and in the airways file.

const feet_per_flight_level = 100

pub const altitude_examples = "FL240 or 8500FT"

// The highest that a route may fly. A band may reach higher.
pub const ceiling = Altitude { feet: 99_900, is_flight_level: true }

// It remembers its unit, so that it's shown as it was written.
pub data Altitude { feet: Int, is_flight_level: Bool }

pub fn Altitude.parse(word: Str) -> Altitude? {
  claim if result is some(altitude) {
    if altitude.is_flight_level {
      word.upper_ascii().strip_prefix("FL")?.parse_digits(10) is some(level)
        and altitude.feet == level * 100
    } else {
      word.upper_ascii().strip_suffix("FT")?.parse_digits(10) == altitude.feet
    }
  }

  upper = word.upper_ascii()
  if upper.strip_prefix("FL") is some(digits) {
    level = try digits.parse_digits(10)
    return Altitude { feet: try level.checked_mul(feet_per_flight_level), is_flight_level: true }
  }

  digits = try upper.strip_suffix("FT")
  Altitude { feet: try digits.parse_digits(10), is_flight_level: false }
}

// Whether it's written as an altitude, even if its number is too large for Altitude.parse.
pub fn is_altitude(word: Str) -> Bool {
  upper = word.upper_ascii()
  digits = upper.strip_prefix("FL") else upper.strip_suffix("FT") else return false
  digits.bytes.parse_size_clamped() is not none
}

pub Altitude is Shown {
  fn text(self) -> Text {
    if @is_flight_level { "FL{(@feet / feet_per_flight_level).zero_pad(3)}" } else { "{@feet}FT" }
  }
}

// Both limits are inside the band.
pub data Band { lowest: Altitude, highest: Altitude } where lowest.feet <= highest.feet

pub Band is Shown {
  fn text(self) -> Text { "{@lowest} to {@highest}" }
}
