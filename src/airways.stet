// The airways file. Its segments may come in any order, and are linked into chains here.
import ./leg { Leg, lead, never_return }
import ./names { Ident }
import ./rows { BadRow, Row }
import ./segment { Segment }
import ./waypoints { Waypoints }

pub type Airways {
  pub readonly by_name: Map<Text, Airway>,
  names_at: Map<Ident, List<Text>>,  // The airways that pass through each waypoint.
}
  claim every name, airway in @by_name { airway.name == name }
  claim every name, airway in @by_name {
    every stop in airway.stops {
      @names_at.get(stop.ident) is some(passing) and passing.has(name)
    }
  }

// An airway's waypoints in order. If it has gaps, its chains are laid end to end. No chain forks
// or loops, so there's never more than one way between two waypoints.
pub type Airway {
  pub readonly name: Text,
  stops: List<Stop> = [],
  places: Map<Ident, Size> = Map(),
}
  claim every ident, at in @places { at < @stops.size and @stops[at].ident == ident }
  claim every at, stop in @stops { @places.get(stop.ident) == at }
  claim every at, stop in @stops {
    if stop.link is some(segment) {
      at > 0 and segment.joins(@stops[at - 1].ident, stop.ident) and segment.airway == @name
    }
  }
  // No chain is a lone stop.
  claim every at, stop in @stops {
    stop.link is not none or @stops.get(at + 1)?.link is not none
  }

// `link` joins the stop to the one before it, and is none at the start of a chain.
type Stop { ident: Ident, link: Segment? }

// The segments of each airway, by its name.
type Groups = Map<Text, List<Segment>>

// For each waypoint of an airway, the indexes of the one or two segments that end there.
type Junctions = Map<Ident, List<Int>>

pub fn Airways.parse(text: Str, known: Waypoints) -> Airways {
  // The airways have every row of the file, just as it was read, and nothing else.
  claim if succeeds {
    every index, line in rows.lines(text) {
      if Row.of(index, line) is some(row) {
        Segment.parse(row, known) returns segment and result.lists(segment)
      }
    }
  }

  claim if succeeds {
    every segment: Segment {
      if result.lists(segment) {
        rows.lines(text).get(segment.line - 1) is some(line)
          and Row.of(segment.line - 1, line) is some(row)
          and Segment.parse(row, known) == segment
      }
    }
  }

  var groups: Groups = Map()
  lines = rows.lines(text)
  for index, line in lines {
    invariant every done in 0..index {
      if Row.of(done, lines[done]) is some(row) {
        Segment.parse(row, known) returns segment and is_grouped(groups, segment)
      }
    }

    invariant every name, group in groups {
      every segment in group {
        segment.airway == name
          and 0 < segment.line <= index
          and Row.of(segment.line - 1, lines[segment.line - 1]) is some(row)
          and Segment.parse(row, known) == segment
      }
    }

    row = Row.of(index, line) else continue
    segment = Segment.parse(row, known)
    groups.get_or_insert(segment.airway, []).push(segment)
  }

  Airways.link(groups)
}

spec fn is_grouped(groups: Groups, segment: Segment) -> Bool {
  groups.get(segment.airway) is some(group) and group.has(segment)
}

// Whether the segment is on the airway that it names.
pub spec fn Airways.lists(self, segment: Segment) -> Bool {
  @by_name.get(segment.airway) is some(airway) and airway.lists(segment)
}

fn Airways.link(groups: Groups) -> Airways {
  proved require every name, group in groups {
    every segment in group { segment.airway == name }
  }

  claim if succeeds {
    every segment: Segment { result.lists(segment) == is_grouped(groups, segment) }
  }

  var by_name = Map<Text, Airway>()
  for name, segments in groups {
    invariant every done, airway in by_name {
      airway.name == done
        and groups.get(done) is some(group)
        and every segment: Segment { airway.lists(segment) == group.has(segment) }
    }

    invariant every done, _ in groups { _rest.has(done) or by_name.has(done) }

    by_name[name] = Airway.link(name, segments)
  }

  var names_at = Map<Ident, List<Text>>()
  for name, airway in by_name {
    invariant every done, earlier in by_name {
      _rest.has(done) or every stop in earlier.stops { is_named_at(names_at, stop.ident, done) }
    }

    add_name(edit names_at, name, airway.stops)
  }

  Airways { by_name, names_at }
}

spec fn is_named_at(names_at: Map<Ident, List<Text>>, ident: Ident, name: Str) -> Bool {
  names_at.get(ident) is some(passing) and passing.has(name)
}

fn add_name(edit names_at: Map<Ident, List<Text>>, name: Str, stops: [Stop]) {
  claim every stop in stops { is_named_at(names_at, stop.ident, name) }
  claim every ident, passing in old names_at {
    every other in passing { is_named_at(names_at, ident, other) }
  }

  for stop in stops { names_at.get_or_insert(stop.ident, []).push(name) }
}

// The segments, of any airway, whose ends are these two waypoints.
pub fn Airways.segments_joining(self, a: Ident, b: Ident) -> List<Segment> {
  claim every segment: Segment {
    result.has(segment) == (@lists(segment) and segment.joins(a, b))
  }

  passing = @names_at.get(a) else return []
  passing.filter_map(name => {
    airway = @by_name.get(name) else panic("names_at is made from by_name")
    airway.segment_joining(a, b)
  })
}

fn Airway.segment_joining(self, a: Ident, b: Ident) -> Segment? {
  claim every segment: Segment {
    (result == segment) == (@lists(segment) and segment.joins(a, b))
  }

  first = try @places.get(a)
  second = try @places.get(b)
  if (first - second).abs() == 1 { @stops[max(first, second)].link } else { none }
}

fn Airway.link(name: Str, segments: [Segment]) -> Airway {
  proved require every segment in segments { segment.airway == name }
  claim if succeeds { result.name == name }
  claim if succeeds {
    every segment: Segment { result.lists(segment) == segments.has(segment) }
  }

  junctions = find_junctions(segments)
  var airway = Airway { name }
  for ident, touching in junctions {
    invariant airway.name == name and airway.has_whole_chains(segments)

    if touching.size == 1 and not airway.has(ident) { airway.add_chain(ident, segments, junctions) }
  }

  // Chains were followed from their ends, so only a loop can be left over.
  if segments.last_where(segment => not airway.has(segment.from)) is some(closing) {
    fail BadRow { line: closing.line, message: "{name} must be a chain, but this closes a loop" }
  }

  airway
}

// Whether each junction has just one or two different segments, which do end there.
spec fn are_sound(junctions: Junctions, segments: [Segment]) -> Bool {
  every ident, touching in junctions {
    1 <= touching.size <= 2
      and every index in touching {
        0 <= index < segments.size and segments[index].ends_at(ident)
      }
      and (touching.size == 1 or segments[touching[0]] != segments[touching[1]])
  }
}

spec fn is_at(junctions: Junctions, end: Ident, index: Int) -> Bool {
  junctions.get(end) is some(touching) and touching.has(index)
}

// Whether each segment has two different ends, and is at the junction of each.
spec fn cover(junctions: Junctions, segments: [Segment]) -> Bool {
  every index, segment in segments {
    segment.from != segment.to
      and is_at(junctions, segment.from, index)
      and is_at(junctions, segment.to, index)
  }
}

fn find_junctions(segments: [Segment]) -> Junctions {
  claim if succeeds { are_sound(result, segments) and cover(result, segments) }

  var junctions: Junctions = Map()
  for index, segment in segments {
    invariant are_sound(junctions, segments) and cover(junctions, segments[..index])

    add_end(edit junctions, segment.from, index, segments)
    add_end(edit junctions, segment.to, index, segments)
  }

  junctions
}

fn add_end(edit junctions: Junctions, end: Ident, index: Size, segments: [Segment]) {
  proved require index < segments.size and segments[index].ends_at(end)
  proved require are_sound(junctions, segments)
  claim if succeeds { are_sound(junctions, segments) }
  claim if succeeds {
    is_at(junctions, end, index) and not is_at(old junctions, end, index)
  }

  claim every ident: Ident {
    ident == end or junctions.get(ident) == (old junctions).get(ident)
  }

  claim if succeeds {
    junctions.get(end) == ((old junctions).get(end) else []) + [index]
  }

  Segment { airway, from, to, line, .. } = segments[index]
  edit touching = junctions.get_or_insert(end, [])
  if touching.first_where(other => segments[other].joins(from, to)) is some(twin) {
    message = "{airway} already joins {from} and {to}, on line {segments[twin].line}"
    fail BadRow { line, message }
  }

  if touching.size == 2 {
    fail BadRow { line, message: "{airway} must be a chain, but this forks it at {end}" }
  }

  touching.push(index)
}

// Whether it's made only of these segments, and has each one that ends at any of its stops.
spec fn Airway.has_whole_chains(self, segments: [Segment]) -> Bool {
  every stop in @stops {
    if stop.link is some(segment) { segments.has(segment) }
  }
    and every segment in segments {
      if @has(segment.from) or @has(segment.to) { @lists(segment) }
    }
}

fn Airway.add_chain(edit self, start: Ident, segments: [Segment], junctions: Junctions) {
  proved require are_sound(junctions, segments) and cover(junctions, segments)
  proved require every segment in segments { segment.airway == @name }
  proved require junctions.get(start)?.size == 1 and not @has(start)
  proved require @has_whole_chains(segments)
  claim @has_whole_chains(segments) and @name == old @name

  @places[start] = @stops.size
  @stops.push(Stop { ident: start, link: none })

  var came_by: Int? = none
  loop {
    invariant every ident, at in @places { at < @stops.size and @stops[at].ident == ident }
    invariant every at, stop in @stops { @places.get(stop.ident) == at }
    invariant every at, stop in @stops {
      if stop.link is some(segment) {
        at > 0
          and segment.joins(@stops[at - 1].ident, stop.ident)
          and segment.airway == @name
          and segments.has(segment)
      }
    }

    invariant every at in 0..@stops.size - 1 {
      @stops[at].link is not none or @stops[at + 1].link is not none
    }

    invariant if came_by is some(last) {
      0 <= last < segments.size and @stops[@stops.size - 1].link == segments[last]
    } else {
      @stops[@stops.size - 1] == Stop { ident: start, link: none }
    }

    // Only the last stop can have a segment that's still to be added.
    invariant every at in 0..@stops.size - 1 {
      every segment in segments {
        if segment.ends_at(@stops[at].ident) {
          any stop in @stops { stop.link == segment }
        }
      }
    }

    here = @stops[@stops.size - 1].ident
    touching = junctions.get(here) else panic("each end of a segment has a junction")
    index = touching.first_where(other => other != came_by) else return
    segment = segments[index]
    next = segment.other_end(here) else panic("a junction's segments end there")

    prove if came_by is some(last) { touching.has(last) and segments[last] != segment }
    prove every stop in @stops { stop.link != segment }

    // Had the walk been there before, this segment would already have been added.
    prove not @places.has(next)
    prove every other in segments {
      if other.ends_at(here) { other == segment or other == @stops[@stops.size - 1].link }
    }

    @places[next] = @stops.size
    @stops.push(Stop { ident: next, link: segment })
    came_by = index
  }
}

pub fn Airway.has(self, ident: Ident) -> Bool {
  claim result == any segment: Segment { @lists(segment) and segment.ends_at(ident) }

  @places.has(ident)
}

pub spec fn Airway.lists(self, segment: Segment) -> Bool {
  any stop in @stops { stop.link == segment }
}

// Whether the leg is exactly one of this airway's segments, flown in either direction.
pub spec fn Airway.carries(self, leg: Leg) -> Bool {
  leg.segment is some(segment) and segment.joins(leg.from, leg.to) and @lists(segment)
}

// Whether the legs follow the airway from one waypoint to the other, without doubling back.
pub spec fn Airway.is_way(self, legs: [Leg], from: Ident, to: Ident) -> Bool {
  lead(legs, from, to) and never_return(legs) and every leg in legs { @carries(leg) }
}

// Whether the legs visit the stops one by one from `start`, up or down the list.
spec fn Airway.is_run(self, legs: [Leg], start: Int, is_up: Bool) -> Bool {
  every i, leg in legs {
    (at, next) = if is_up { (start + i, start + i + 1) } else { (start - i, start - i - 1) }
    0 <= at < @stops.size
      and 0 <= next < @stops.size
      and leg.from == @stops[at].ident
      and leg.to == @stops[next].ident
      and leg.segment is not none
      and leg.segment == @stops[max(at, next)].link
  }
}

proof fn carried_leg_is_one_step(airway: Airway, leg: Leg) {
  require airway.carries(leg)
  claim airway.places.get(leg.from) is some(at)
    and airway.places.get(leg.to) is some(next)
    and (next == at + 1 or next == at - 1)
    and leg.segment == airway.stops[max(at, next)].link
}

// The segment that a leg carries is its airway's only row between those two waypoints.
pub proof fn carried_row_is_unique(airways: Airways, name: Text, leg: Leg) {
  require airways.by_name.get(name) is some(airway) and airway.carries(leg)
  claim leg.from != leg.to
  claim every row: Segment {
    (leg.segment == row)
      == (row.airway == name and airways.lists(row) and row.joins(leg.from, leg.to))
  }
}

// A way can't turn round, since it would be back at the stop that it had just left.
proof fn way_is_run(airway: Airway, legs: [Leg], from: Ident, to: Ident) {
  require airway.is_way(legs, from, to)
  claim airway.places.get(from) is some(start)
    and airway.places.get(to) is some(goal)
    and legs.size == (goal - start).abs()
    and airway.is_run(legs, start, start < goal)
  decreases legs.size

  last = legs[legs.size - 1]
  carried_leg_is_one_step(airway, last)
  if legs.size > 1 {
    way_is_run(airway, legs[..legs.size - 1], from, last.from)
    prove legs[legs.size - 2].from != last.to
  }
}

// Every leg along the airway, whatever its restrictions. It's none unless the two waypoints are
// different ones on the same chain.
pub fn Airway.legs_between(self, from: Ident, to: Ident) -> List<Leg>? {
  claim if result is some(legs) { @is_way(legs, from, to) }

  // If there's a way at all, it's found, and so it's the only one.
  claim every way: List<Leg> {
    if @is_way(way, from, to) { result == way }
  }

  prove every way: List<Leg> {
    if @is_way(way, from, to) {
      @places.get(from) is some(first)
        and @places.get(to) is some(last)
        and way.size == (last - first).abs()
        and @is_run(way, first, first < last)
    }
  } by {
    way_is_run(self, way, from, to)
  }

  start = try @places.get(from)
  goal = try @places.get(to)
  if start == goal { return none }

  var legs = List<Leg>(), at = start
  while at != goal {
    invariant if start < goal {
      at == start + legs.size and at <= goal
    } else {
      at == start - legs.size and at >= goal
    }

    invariant @is_run(legs, start, start < goal)

    next = if at < goal { at + 1 } else { at - 1 }
    prove every way: List<Leg> {
      if @is_way(way, from, to) {
        legs.size < way.size
          and way[legs.size].segment is not none
          and way[legs.size].segment == @stops[max(at, next)].link
      }
    }

    segment = try @stops[max(at, next)].link
    legs.push(Leg { from: @stops[at].ident, to: @stops[next].ident, segment })
    at = next
  }

  prove every way: List<Leg> {
    if @is_way(way, from, to) {
      way.size == legs.size and every i in 0..way.size { way[i] == legs[i] }
    }
  }

  legs
}
