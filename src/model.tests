// Compares all that the command prints, and its exit code, with a plain model of the spec on small
// worlds. The model is in model/, and calls none of the program's code.
import random
import server/scenarios { run_command, write_file }
import ./helpers { with_files }
import ./model/advice { Advice, advice_for }
import ./model/answer { Flown, fly, outcome_going_out, outcome_with_return, squeezed }
import ./model/draw { Favor, Terrain, favored_trip, random_world }
import ./model/kind { Kind }
import ./model/world { Trip }

const routes_per_world = 3

// What a test draws, and the options that it runs the command with.
data Trial {
  worlds: Int,
  terrain: Terrain = :tangled,
  favor: Favor = :any_route,
  fit: Bool = false,
  wants_return: Bool = false,
}

test "the command agrees with the model, on plenty of each outcome" with scenarios {
  set_time_limit(120s)
  expect_agreement(Trial { worlds: 5000 }, at_least: 300, kinds: [
    :passed,
    :unknown_waypoint,
    :unknown_airway,
    :off_airway,
    :unsettled_start,
    :tie,
    :goes_nowhere,
    :gap,
    :broken_restriction,
    :direct_warning,
    :wrong_way,
    :too_low,
    :too_high,
  ])
}

test "hops through a namesake agree with the model, and plenty are warned about" with scenarios {
  set_time_limit(120s)
  trial = Trial { worlds: 1000, favor: :through_namesake }
  expect_agreement(trial, at_least: 100, kinds: [:namesake])
}

test "--return agrees with the model, on plenty of each outcome" with scenarios {
  set_time_limit(120s)
  trial = Trial { worlds: 1500, favor: :passing, wants_return: true }
  expect_agreement(trial, at_least: 50, kinds: [
    :refused_going_out,
    :refused_coming_back,
    :passed_both_ways,
    :repeated_warning,
    :new_warning,
  ])
}

test "--fit agrees with the model, and its offers pass when they're pasted back" with scenarios {
  set_time_limit(120s)
  trial = Trial { worlds: 1200, terrain: :banded(0), fit: true }
  expect_agreement(trial, at_least: 100, kinds: [
    :wrong_way_too,
    :no_fit,
    :steady_only,
    :stepped_only,
    :both_offers,
    :hump,
    :dip,
  ])
}

test "--fit agrees with the model where heights lie on both sides of FL999" with scenarios {
  set_time_limit(120s)
  trial = Trial { worlds: 400, terrain: :banded(88_900), fit: true }
  expect_agreement(trial, at_least: 20, kinds: [:no_fit, :steady_only, :stepped_only, :both_offers])
}

test "an offer passes with --return just if it came with no line against that" with scenarios {
  set_time_limit(120s)
  trial = Trial { worlds: 500, terrain: :banded(0), fit: true, wants_return: true }
  expect_agreement(trial, at_least: 50, kinds: [:no_way_back, :comes_home, :no_fit])
}

// Each of the kinds has to come up in enough worlds, or the comparison would say little about it.
fn expect_agreement(trial: Trial, at_least: Int, kinds: [Kind]) {
  with_files("", "", () => {
    var by_world = List<List<Kind>>()
    for seed in 0..trial.worlds { by_world.push(compare(trial, seed)) }
    rare = kinds.filter(kind => by_world.count(seen => seen.has(kind)) < at_least)
    expect rare == []
  })
}

// Runs the command on one world and its routes, and returns the kinds of case that came up.
fn compare(trial: Trial, seed: Int) -> List<Kind> {
  var rng = random.new(u64(seed))
  world = random_world(edit rng, trial.terrain, seed)
  write_file("w", world.points.map(point => point.row()).join("\n"))
  write_file("a", world.edges.map(edge => edge.row()).join("\n"))

  var input = "", stdout = List<Text>(), stderr = List<Text>(), exit_code = 0, seen = List<Kind>()
  for line in 1..=routes_per_world {
    trip = favored_trip(edit rng, world, trial.terrain, trial.favor)
    outcome = if trial.wants_return {
      outcome_with_return(world, trip)
    } else {
      outcome_going_out(world, trip)
    }

    advice = if trial.fit {
      advice_for(edit rng, world, trip, trial.wants_return)
    } else {
      Advice {}
    }

    if not advice.lines.is_empty() { check_advice(trial, seed, trip, fly(world, trip), advice) }

    input += "{trip.line}\n"
    stdout.append(outcome.stdout(trip, line) + advice.lines)
    stderr.append(outcome.stderr(trip, line))
    if outcome.table.is_empty() { exit_code = 1 }
    seen.append(outcome.kinds + outcome.remarks.map(remark => remark.kind) + advice.kinds)
  }

  ran = run_command(trial.options(), input: input)
  expect (seed, unpadded(ran.stdout)) == (seed, stdout)
  expect (seed, unpadded(ran.stderr)) == (seed, stderr)
  expect (seed, ran.exit_code) == (seed, exit_code)

  // --fit doesn't change so much as the padding of a message.
  if trial.fit {
    plain = run_command(Trial { ..trial, fit: false }.options(), input: input)
    expect (seed, ran.stderr, ran.exit_code) == (seed, plain.stderr, plain.exit_code)
  }

  seen
}

fn Trial.options(self) -> Text {
  "-w w -a a" + (if @fit { " --fit" } else { "" }) + (if @wants_return { " --return" } else { "" })
}

// Gives the route on the command line, and pastes back each offer that it gets.
fn check_advice(trial: Trial, seed: Int, trip: Trip, legs: [Flown], advice: Advice) {
  ran = run_command("{trial.options()} {trip.line}")
  expect (seed, ran.exit_code, unpadded(ran.stdout)) == (seed, 1, advice.lines)

  for offer in ran.stdout.lines().filter_map(offered_route) {
    check_pasted(offer, legs)
    if not trial.wants_return { continue }

    // This doesn't rely on the model: an offer comes home unless the answer says that it won't.
    pasted = run_command("-w w -a a --return {offer}")
    is_stranded = ran.stdout.contains("No way back")
    expect (seed, offer, pasted.exit_code) == (seed, offer, if is_stranded { 1 } else { 0 })
  }
}

fn offered_route(line: Str) -> Text? {
  ("Steady" | "Stepped", some(offer)) = line.cut_text(": ") else return none
  offer
}

// Pastes the offer back, and compares its table's legs with those of the trip.
fn check_pasted(offer: Str, legs: [Flown]) {
  ran = run_command("-w w -a a {offer}")
  rows = ran.stdout.lines().filter(line => line.starts_with(" "))
  expect (offer, ran.exit_code) == (offer, 0)
  expect rows.map(row => row.words().list()[1..4].join(" "))
    == legs.map(leg => "{leg.from.id()} {leg.to.id()} {leg.via.text}")
}

// The padding of tables is left to the examples in other files, but a pointer's matters.
fn unpadded(output: Str) -> List<Text> {
  output.lines()
    .filter(line => not line.is_empty())
    .map(line => if line.ends_with("^") { "{line}" } else { squeezed(line) })
}
