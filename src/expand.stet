// Turns each hop of a route into the legs that it stands for.
import ./charts { Charts }
import ./leg { Leg, lead }
import ./names { Ident }
import ./route { Hop }

pub data Stage { hop: Hop, legs: List<Leg> }

// Whether the stage is one direct leg, or is made only of segments of the airway that it names.
pub spec fn Stage.follows_hop(self, charts: Charts) -> Bool {
  match @hop.via {
    :direct => @legs.size == 1 and @legs[0].segment is none
    :airway(name) => charts.airways.by_name.get(name) is some(airway)
      and every leg in @legs { airway.carries(leg) }
  }
}

// `points` has the route's first waypoint, and then the one at the end of each hop.
pub fn expand(hops: [Hop], points: [Ident], charts: Charts) -> List<Stage> {
  require points.size == hops.size + 1
  claim if succeeds {
    result.size == hops.size and every at, stage in result {
      stage.hop == hops[at]
        and stage.follows_hop(charts)
        and lead(stage.legs, points[at], points[at + 1])
    }
  }

  var stages = List<Stage>()
  for at, hop in hops {
    stages.push(expand_hop(hop, points[at], points[at + 1], charts))
  }

  stages
}

fn expand_hop(hop: Hop, from: Ident, to: Ident, charts: Charts) -> Stage {
  claim if succeeds {
    result.hop == hop and result.follows_hop(charts) and lead(result.legs, from, to)
  }

  if from == to { fail hop.to.span.problem("the route is already at {to}") }
  match hop.via {
    :direct => Stage { hop, legs: [Leg { from, to, segment: none }] }
    :airway(name) => {
      legs = charts.airway(name, hop.via_span).legs_between(from, to)
        else fail hop.via_span.problem("{name} has a gap between {from} and {to}")
      Stage { hop, legs }
    }
  }
}
