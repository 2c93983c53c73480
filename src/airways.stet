// The airways file. Its segments may come in any order, and are linked into chains here.
import ./leg { Leg, lead }
import ./names { Ident }
import ./rows { BadRow }
import ./segment { Segment }
import ./waypoints { Waypoints }

pub type Airways {
  pub readonly by_name: Map<Text, Airway>,
  names_at: Map<Ident, List<Text>>,  // The airways that pass through each waypoint.
}
  claim every name, airway in @by_name { airway.name == name }

// An airway's waypoints in order. If it has gaps, its chains are laid end to end. No chain forks
// or loops, so there's never more than one way between two waypoints.
pub type Airway {
  pub readonly name: Text,
  stops: List<Stop> = [],
  places: Map<Ident, Size> = Map(),
}
  claim every ident, at in @places { at < @stops.size and @stops[at].ident == ident }
  claim every at in 1..@stops.size {
    if @stops[at].link is some(segment) { segment.joins(@stops[at - 1].ident, @stops[at].ident) }
  }

// `link` joins the stop to the one before it, and is none at the start of a chain.
type Stop { ident: Ident, link: Segment? }

// For each waypoint of an airway, the indexes of the one or two segments that end there.
type Junctions = Map<Ident, List<Int>>

pub fn Airways.parse(text: Str, known: Waypoints) -> Airways {
  var groups = Map<Text, List<Segment>>()
  for row in rows.of(text) {
    segment = Segment.parse(row, known)
    groups.get_or_insert(segment.airway, []).push(segment)
  }

  var by_name = Map<Text, Airway>()
  for name, segments in groups { by_name[name] = Airway.link(name, segments) }

  var names_at = Map<Ident, List<Text>>()
  for name, airway in by_name {
    for stop in airway.stops { names_at.get_or_insert(stop.ident, []).push(name) }
  }

  Airways { by_name, names_at }
}

// The segments, of any airway, whose ends are these two waypoints.
pub fn Airways.segments_joining(self, a: Ident, b: Ident) -> List<Segment> {
  passing = @names_at.get(a) else return []
  passing.filter_map(name => {
    airway = @by_name.get(name) else panic("names_at is made from by_name")
    airway.segment_joining(a, b)
  })
}

fn Airway.segment_joining(self, a: Ident, b: Ident) -> Segment? {
  first = try @places.get(a)
  second = try @places.get(b)
  if (first - second).abs() == 1 { @stops[max(first, second)].link } else { none }
}

fn Airway.link(name: Str, segments: [Segment]) -> Airway {
  junctions = find_junctions(segments)
  var airway = Airway { name }
  for ident, touching in junctions {
    if touching.size == 1 and not airway.has(ident) { airway.add_chain(ident, segments, junctions) }
  }

  // Chains were followed from their ends, so only a loop can be left over.
  if segments.last_where(segment => not airway.has(segment.from)) is some(closing) {
    fail BadRow { line: closing.line, message: "{name} must be a chain, but this closes a loop" }
  }

  airway
}

fn find_junctions(segments: [Segment]) -> Junctions {
  var junctions: Junctions = Map()
  for index, segment in segments {
    Segment { airway, from, to, line, .. } = segment
    for end in [from, to] {
      edit touching = junctions.get_or_insert(end, [])
      if touching.first_where(other => segments[other].joins(from, to)) is some(twin) {
        message = "{airway} already joins {from} and {to}, on line {segments[twin].line}"
        fail BadRow { line, message }
      }

      if touching.size == 2 {
        fail BadRow { line, message: "{airway} must be a chain, but this forks it at {end}" }
      }

      touching.push(index)
    }
  }

  junctions
}

fn Airway.add_chain(edit self, start: Ident, segments: [Segment], junctions: Junctions) {
  @places[start] = @stops.size
  @stops.push(Stop { ident: start, link: none })

  var came_by: Int? = none
  loop {
    here = @stops[@stops.size - 1].ident
    touching = junctions.get(here) else panic("each end of a segment has a junction")
    index = touching.first_where(other => other != came_by) else return
    segment = segments[index]
    next = segment.other_end(here) else panic("a junction's segments end there")

    @places[next] = @stops.size
    @stops.push(Stop { ident: next, link: segment })
    came_by = index
  }
}

pub fn Airway.has(self, ident: Ident) -> Bool { @places.has(ident) }

// Whether the leg is exactly one of this airway's segments, flown in either direction.
pub spec fn Airway.carries(self, leg: Leg) -> Bool {
  leg.segment is some(segment)
    and segment.joins(leg.from, leg.to)
    and any stop in @stops { stop.link == leg.segment }
}

// Every leg along the airway, whatever its restrictions. It's none unless the two waypoints are
// different ones on the same chain.
pub fn Airway.legs_between(self, from: Ident, to: Ident) -> List<Leg>? {
  claim if result is some(legs) {
    lead(legs, from, to) and every leg in legs { @carries(leg) }
  }

  start = try @places.get(from)
  goal = try @places.get(to)
  if start == goal { return none }

  var legs = List<Leg>(), at = start
  while at != goal {
    invariant if legs.is_empty() { at == start } else { lead(legs, from, @stops[at].ident) }

    next = if at < goal { at + 1 } else { at - 1 }
    segment = try @stops[max(at, next)].link
    legs.push(Leg { from: @stops[at].ident, to: @stops[next].ident, segment })
    at = next
  }

  legs
}
