// Turns each hop of a route into the legs that it stands for.
import ./charts { Charts }
import ./leg { Leg }
import ./names { Ident }
import ./route { Hop }

pub data Stage { hop: Hop, legs: List<Leg> }

pub fn way_back(out: [Stage]) -> List<Stage> {
  claim is_way_back(result, out)

  out.reversed().map(stage => stage.reversed())
}

// The hop stays as it was written, since it has the altitude and the tokens to blame.
fn Stage.reversed(self) -> Stage {
  claim result.mirrors(self)

  Stage { hop: @hop, legs: @legs.reversed().map(leg => leg.reversed()) }
}

// Whether it has the other's airway, altitude and legs, in the opposite order and with their ends
// swapped.
pub spec fn Stage.mirrors(self, other: Stage) -> Bool {
  @hop == other.hop and @legs.size == other.legs.size and every at, leg in @legs {
    twin = other.legs[other.legs.size - 1 - at]
    leg.from == twin.to and leg.to == twin.from and leg.segment == twin.segment
  }
}

pub spec fn is_way_back(back: [Stage], out: [Stage]) -> Bool {
  back.size == out.size and every at, stage in back { stage.mirrors(out[out.size - 1 - at]) }
}

// Whether the stage is one direct leg between the two waypoints, or the way between them along the
// airway that it names.
pub spec fn Stage.flies(self, from: Ident, to: Ident, charts: Charts) -> Bool {
  match @hop.via {
    :direct => from != to and @legs == [Leg { from, to, segment: none }]
    :airway(name) =>
      charts.airways.by_name.get(name) is some(airway) and airway.is_way(@legs, from, to)
  }
}

// Whether there's a stage for each hop, which flies it from its own point to the next.
pub spec fn fly_through(stages: [Stage], hops: [Hop], points: [Ident], charts: Charts) -> Bool {
  stages.size == hops.size and points.size == hops.size + 1 and every at, stage in stages {
    stage.hop == hops[at] and stage.flies(points[at], points[at + 1], charts)
  }
}

// `points` has the route's first waypoint, and then the one at the end of each hop.
pub fn expand(hops: [Hop], points: [Ident], charts: Charts) -> List<Stage> {
  require points.size == hops.size + 1
  claim if succeeds { fly_through(result, hops, points, charts) }
  claim every wanted: List<Stage> {
    if fly_through(wanted, hops, points, charts) { succeeds and result == wanted }
  }

  var stages = List<Stage>()
  for at, hop in hops {
    invariant every wanted: List<Stage> {
      if fly_through(wanted, hops, points, charts) { stages == wanted[..at] }
    }

    stages.push(expand_hop(hop, points[at], points[at + 1], charts))
  }

  stages
}

fn expand_hop(hop: Hop, from: Ident, to: Ident, charts: Charts) -> Stage {
  claim if succeeds { result.hop == hop and result.flies(from, to, charts) }
  claim every wanted: Stage {
    if wanted.hop == hop and wanted.flies(from, to, charts) { succeeds and result == wanted }
  }

  claim if fails error {
    error.span == if from == to { hop.to.span } else { hop.via_span }
  }

  if from == to { fail hop.to.span.problem("the route is already at {to}") }
  match hop.via {
    :direct => Stage { hop, legs: [Leg { from, to, segment: none }] }
    :airway(name) => {
      legs = charts.airway(name, hop.via_span).legs_between(from, to)
        else fail hop.via_span.problem("{name} has a gap between {from} and {to}")
      Stage { hop, legs }
    }
  }
}
