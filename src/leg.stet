import ./names { Ident }
import ./segment { Segment }

// A flight from one waypoint to the next. A direct hop has no segment.
pub data Leg { from: Ident, to: Ident, segment: Segment? }

pub fn Leg.reversed(self) -> Leg { Leg { ..self, from: @to, to: @from } }

pub fn Leg.is_wrong_way(self) -> Bool { @segment is some(segment) and segment.bars_entry(@from) }

// Whether the legs go from one waypoint to the other, each starting where the last one ended.
pub spec fn lead(legs: [Leg], from: Ident, to: Ident) -> Bool {
  legs.size > 0
    and legs[0].from == from
    and legs[legs.size - 1].to == to
    and every i in 1..legs.size { legs[i - 1].to == legs[i].from }
}

// Whether no waypoint is visited twice, given that the legs join up.
pub spec fn never_return(legs: [Leg]) -> Bool {
  every j in 0..legs.size {
    every i in 0..=j { legs[i].from != legs[j].to }
  }
}
