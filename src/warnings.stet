// The warnings for a flight that has passed: about direct hops that their segments would refuse,
// and about hops that fly through a namesake of their end.
import ./charts { Charts }
import ./diagnostic { Diagnostic, Span }
import ./expand { Stage }
import ./fault { Fault, retraces }
import ./flight { Flight, on_way_back }
import ./leg { Leg }
import ./names { Ident }
import ./plan { Plan, explain, leg_faults, obeys_segment }
import ./route { Hop, Mention }
import ./segment { Segment }
import ./warning_rules {
  flies_through_namesake, flight_earns, is_barred, is_covered, is_first_namesake, needs_warning,
  repeats, stage_earns, warns_of, warns_of_namesake, way_earns, would_have,
}

// A reason for a warning. It's only worded once it's known not to be a repeat.
type Cause = direct(Fault) | namesake(Namesake)

// The name that ends a hop means `chosen`, but the hop comes to `first` before it.
data Namesake { written: Mention, chosen: Ident, first: Ident }

spec fn Namesake.is_first_in(self, stage: Stage) -> Bool {
  opaque
  @written == stage.hop.to and any at, leg in stage.legs {
    is_first_namesake(stage, at)
      and @first == leg.to
      and @chosen == stage.legs[stage.legs.size - 1].to
  }
}

type Heading = out | back

// Every warning that's printed for the flight, in the order flown.
pub fn warnings_for(flight: Flight, charts: Charts) -> List<Diagnostic> {
  claim every warning in result {
    any fault: Fault {
      flight_earns(flight, fault, charts) and warns_of(warning, fault)
    } or any stage in flight.out.stages { warns_of_namesake(warning, stage) }
  }

  claim every fault: Fault {
    if flight_earns(flight, fault, charts) {
      any warning in result { warns_of(warning, fault) }
    }
  }

  // A direct hop that its segments would all refuse never passes in silence.
  claim every stage in flight.out.stages {
    if needs_warning(stage, charts) {
      any fault: Fault {
        stage_earns(stage, fault, charts) and any warning in result { warns_of(warning, fault) }
      }
    }
  }

  // Nor does it on the way back, though the warning may be the one that it would have repeated.
  claim if flight.back is some(back) {
    every stage in back.stages {
      if needs_warning(stage, charts) {
        any fault: Fault {
          stage_earns(stage, fault, charts) and is_covered(fault, result)
        }
      }
    }
  }

  // A hop never flies past the name that was written in silence.
  claim every stage in flight.out.stages {
    if flies_through_namesake(stage) {
      any warning in result { warns_of_namesake(warning, stage) }
    }
  }

  given = causes_along(flight.out, :out, charts)
  warnings = given.map(word)
  back = flight.back else return warnings
  added = without_repeats(causes_along(back, :back, charts), given)
  prove every fault: Fault {
    flight_earns(flight, fault, charts) == (given.has(:direct(fault)) or added.has(:direct(fault)))
  }

  warnings + added.map(cause => on_way_back(word(cause)))
}

// Names are only chosen going out, so the way back has no namesakes.
fn causes_along(way: Plan, heading: Heading, charts: Charts) -> List<Cause> {
  claim every fault: Fault { result.has(:direct(fault)) == way_earns(way, fault, charts) }
  claim every stage in way.stages {
    if needs_warning(stage, charts) {
      any fault: Fault {
        stage_earns(stage, fault, charts) and result.has(:direct(fault))
      }
    }
  }

  claim every cause in result {
    if cause is :namesake(namesake) {
      heading == :out and any stage in way.stages { namesake.is_first_in(stage) }
    }
  }

  claim every stage in way.stages {
    if heading == :out and flies_through_namesake(stage) {
      any cause in result { cause is :namesake(namesake) and namesake.is_first_in(stage) }
    }
  }

  var causes = List<Cause>()
  for at, stage in way.stages {
    invariant every fault: Fault {
      causes.has(:direct(fault))
        == any done in way.stages[..at] { stage_earns(done, fault, charts) }
    }

    found = direct_faults_of(stage, charts)
    prove if needs_warning(stage, charts) {
      found.size > 0 and stage_earns(stage, found[0], charts)
    }

    add_faults(edit causes, found)
    if heading == :out and namesake_in(stage) is some(namesake) { causes.push(:namesake(namesake)) }
  }

  causes
}

// This moves each fault, where `map` would copy it.
fn add_faults(edit causes: List<Cause>, take found: List<Fault>) {
  claim causes == old causes + (old found).map(fault => Cause.direct(fault))

  for fault in take found { causes.push(:direct(fault)) }
}

// A direct hop isn't bound by any airway. But if it retraces segments, and none of them would allow
// it, the dispatcher should know.
fn direct_faults_of(stage: Stage, charts: Charts) -> List<Fault> {
  claim every fault: Fault { result.has(fault) == stage_earns(stage, fault, charts) }
  claim (result.size > 0) == needs_warning(stage, charts)

  if stage.hop.via == :direct { retracings(stage.hop, stage.legs[0], charts) } else { [] }
}

fn retracings(hop: Hop, leg: Leg, charts: Charts) -> List<Fault> {
  claim every fault: Fault {
    result.has(fault) == (is_barred(hop, leg, charts) and would_have(fault, hop, leg, charts))
  }

  claim (result.size > 0) == is_barred(hop, leg, charts)

  var found = List<Fault>()
  retraced = charts.airways.segments_joining(leg.from, leg.to)
  for at, segment in retraced {
    // Each segment so far has objected. Without this, the proof takes a long search.
    invariant (found.size > 0) == (at > 0) and every earlier in retraced[..at] {
      not obeys_segment(Leg { ..leg, segment: earlier }, hop.cruise.altitude.feet)
    }

    invariant every fault: Fault {
      found.has(fault)
        == (retraced[..at].has(fault.segment) and would_have(fault, hop, leg, charts))
    }

    objections = leg_faults(hop, Leg { ..leg, segment })
    if objections.is_empty() { return [] }
    found.append(objections)
  }

  // The first segment shows that the leg retraces one.
  prove retraced.size == 0 or retraces(leg, retraced[0], charts)
  found
}

// A shared name means the nearest in a straight line, which needn't be the first along the airway.
fn namesake_in(stage: Stage) -> Namesake? {
  claim (result is not none) == flies_through_namesake(stage)
  claim if result is some(namesake) { namesake.is_first_in(stage) }

  reference = stage.hop.to.reference
  if reference.region is not none { return none }
  first = try stage.legs.find_where(leg => leg.to.name == reference.name)
  last = stage.legs.size - 1
  if first == last { return none }
  Namesake { written: stage.hop.to, chosen: stage.legs[last].to, first: stage.legs[first].to }
}

fn without_repeats(found: [Cause], given: [Cause]) -> List<Cause> {
  claim every cause in result { found.has(cause) }
  claim every fault: Fault {
    result.has(:direct(fault))
      == (found.has(:direct(fault)) and every other: Fault {
        if given.has(:direct(other)) { not repeats(fault, other) }
      })
  }

  raised = Set.of(given.map(concern_of))
  found.filter(cause => not raised.has(concern_of(cause)))
}

// What a warning tells the dispatcher. A segment's direction or band is one concern, whichever hop
// raises it.
type Concern = direction(read Segment) | band(read Segment, feet: Int) | name(Span)

fn concern_of(cause: Cause) -> Concern {
  match cause {
    :direct(fault) if fault.breach == :wrong_way => :direction(fault.segment)
    :direct(fault) => :band(fault.segment, fault.hop.cruise.altitude.feet)
    :namesake(namesake) => :name(namesake.written.span)
  }
}

fn word(cause: Cause) -> Diagnostic {
  claim if cause is :direct(fault) { warns_of(result, fault) }
  claim every stage: Stage {
    if cause is :namesake(namesake) and namesake.is_first_in(stage) {
      warns_of_namesake(result, stage)
    }
  }

  match cause {
    :direct(fault) => {
      error = explain(fault)
      Diagnostic { ..error, message: "direct {error.message}" }
    }
    :namesake(Namesake { written, chosen, first }) => Diagnostic {
      span: written.span,
      message: "{written.reference.name} means {chosen}, but the hop flies through {first} first",
      notes: ["add a region to say which you mean"],
    }
  }
}
