// What --fit says about a route that's refused only for its bands.
import ./expand { Stage }
import ./leg { Leg }
import ./levels { legs_of }

// The legs that allow no level, in the order flown.
pub fn misfits(stages: [Stage]) -> List<Leg> {
  legs_of(stages).filter(flown => flown.nearest_level() is none).map(flown => flown.leg)
}
