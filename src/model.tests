// Compares all that the command prints, and its exit code, with a plain model of the spec on small
// worlds. The model is in model/, and calls none of the program's code.
import random
import server/scenarios { run_command, write_file }
import ./main
import ./model/advice { model_fit }
import ./model/answer { Flown, Outcome, fly, model, model_return, squeezed }
import ./model/draw { Favor, favored_trip, random_world }
import ./model/world { Trip, World }

// The padding of tables is left to the examples in other files, but a pointer's matters.
fn unpadded(output: Str) -> List<Text> {
  output.lines()
    .filter(line => not line.is_empty())
    .map(line => if line.ends_with("^") { "{line}" } else { squeezed(line) })
}

const routes_per_world = 3

// Each of these has to come up often, or the comparison would say little about it.
const kinds_of_outcome: List<Text> = [
  "Total:",
  "error: there's no waypoint",
  "error: there's no airway",
  "doesn't pass through",
  "there's no previous position",
  "they're equally near",
  "the route is already at",
  "has a gap",
  "error: leg",
  "warning: direct leg",
  "runs against",
  "is below",
  "is above",
]

fn World.write_files(self) {
  write_file("w", @points.map(point => point.row()).join("\n"))
  write_file("a", @edges.map(edge => edge.row()).join("\n"))
}

// Runs the command on a world and its routes, and returns all that it printed.
fn compare(seed: Int, options: Str, favor: Favor, predict: fn(World, Trip) -> Outcome) -> Text {
  var rng = random.new(u64(seed))
  world = random_world(edit rng, :tangled, seed)
  world.write_files()

  var input = "", stdout = List<Text>(), stderr = List<Text>(), exit_code = 0
  for line in 1..=routes_per_world {
    trip = favored_trip(edit rng, world, :tangled, favor)
    expected = predict(world, trip)
    input += "{trip.line}\n"
    stdout.extend(expected.stdout(trip, line))
    stderr.extend(expected.stderr(trip, line))
    if expected.table.is_empty() { exit_code = 1 }
  }

  ran = run_command("-w w -a a {options}", input: input)
  expect (seed, unpadded(ran.stdout)) == (seed, stdout)
  expect (seed, unpadded(ran.stderr)) == (seed, stderr)
  expect (seed, ran.exit_code) == (seed, exit_code)
  ran.stdout + ran.stderr
}

test "the command agrees with the model, on plenty of each outcome" with scenarios {
  set_time_limit(120s)
  scenarios.run(main.main, autostart: false, () => {
    var printed = List<Text>()
    for seed in 0..5000 { printed.push(compare(seed, "", :any_route, model)) }
    rare = kinds_of_outcome.filter(kind => printed.count(text => text.contains(kind)) < 300)
    expect rare == []
  })
}

test "--return agrees with the model, on plenty of each outcome" with scenarios {
  set_time_limit(120s)
  scenarios.run(main.main, autostart: false, () => {
    var seen = Map<Text, Int>()
    for seed in 0..1500 {
      _ = compare(seed, "--return", :passing, (world, trip) => model_return(world, trip, edit seen))
    }

    kinds = [
      "refused going out",
      "refused coming back",
      "passed",
      "repeated warning",
      "new warning",
    ]
    expect kinds.filter(kind => (seen.get(kind) else 0) < 50) == []
  })
}

test "hops through a namesake agree with the model, and plenty are warned about" with scenarios {
  set_time_limit(120s)
  scenarios.run(main.main, autostart: false, () => {
    var printed = List<Text>()
    for seed in 0..1000 { printed.push(compare(seed, "", :through_namesake, model)) }
    expect printed.count(text => text.contains("flies through")) >= 100
  })
}

fn offered_route(line: Str) -> Text? {
  ("Steady" | "Stepped", some(offer)) = line.cut_text(": ") else return none
  offer
}

// Pastes the offer back, and compares its table's legs with those of the trip.
fn check_pasted(offer: Str, legs: [Flown]) {
  ran = run_command("-w w -a a {offer}")
  rows = ran.stdout.lines().filter(line => line.starts_with(" "))
  expect (offer, ran.exit_code) == (offer, 0)
  expect rows.map(row => row.words().list()[1..4].join(" "))
    == legs.map(leg => "{leg.from.id()} {leg.to.id()} {leg.via.text}")
}

fn compare_fit(seed: Int, base_feet: Int, edit seen: Map<Text, Int>) {
  var rng = random.new(u64(seed))
  world = random_world(edit rng, :banded(base_feet), seed)
  world.write_files()

  var input = "", stdout = List<Text>()
  for line in 1..=routes_per_world {
    trip = favored_trip(edit rng, world, :banded(base_feet), :any_route)
    added = model_fit(edit rng, world, trip, edit seen)
    input += "{trip.line}\n"
    stdout.extend(model(world, trip).stdout(trip, line) + added)
    for text in added {
      if offered_route(text) is some(offer) { check_pasted(offer, fly(world, trip)) }
    }
  }

  plain = run_command("-w w -a a", input: input)
  ran = run_command("-w w -a a --fit", input: input)
  expect (seed, unpadded(ran.stdout)) == (seed, stdout)
  expect (seed, ran.stderr, ran.exit_code) == (seed, plain.stderr, plain.exit_code)
}

test "--fit agrees with the model, and its offers pass when they're pasted back" with scenarios {
  set_time_limit(120s)
  scenarios.run(main.main, autostart: false, () => {
    var seen = Map<Text, Int>()
    for seed in 0..1200 { compare_fit(seed, 0, edit seen) }
    kinds = ["wrong way too", "no fit", "steady", "stepped", "both", "hump", "dip"]
    expect kinds.filter(kind => (seen.get(kind) else 0) < 100) == []
  })
}

test "--fit agrees with the model where heights lie on both sides of FL999" with scenarios {
  set_time_limit(120s)
  scenarios.run(main.main, autostart: false, () => {
    var seen = Map<Text, Int>()
    for seed in 0..400 { compare_fit(seed, 88_900, edit seen) }
    kinds = ["no fit", "steady", "stepped", "both"]
    expect kinds.filter(kind => (seen.get(kind) else 0) < 20) == []
  })
}

fn compare_fit_return(seed: Int, edit seen: Map<Text, Int>) {
  var rng = random.new(u64(seed))
  world = random_world(edit rng, :banded(0), seed)
  world.write_files()

  for _ in 0..routes_per_world {
    trip = favored_trip(edit rng, world, :banded(0), :any_route)
    var stdout = model_fit(edit rng, world, trip, edit seen)
    if stdout.is_empty() { continue }

    // This part doesn't rely on the model: an offer comes home unless the answer says that it
    // won't.
    ran = run_command("-w w -a a --fit --return {trip.line}")
    offers = ran.stdout.lines().filter_map(offered_route)
    is_stranded = ran.stdout.contains("No way back")
    for offer in offers {
      pasted = run_command("-w w -a a --return {offer}")
      expect (seed, offer, pasted.exit_code) == (seed, offer, if is_stranded { 1 } else { 0 })
      seen.increment(if is_stranded { "no way back" } else { "comes home" })
    }

    for leg in reverse fly(world, trip) {
      if not offers.is_empty() and leg.edge is some(at) and world.edges[at].is_one_way {
        stdout.push("No way back: leg {leg.to.id()} to {leg.from.id()}")
      }
    }

    expect (seed, ran.exit_code, unpadded(ran.stdout)) == (seed, 1, stdout)
  }
}

test "an offer passes with --return just if it came with no line against that" with scenarios {
  set_time_limit(120s)
  scenarios.run(main.main, autostart: false, () => {
    var seen = Map<Text, Int>()
    for seed in 0..500 { compare_fit_return(seed, edit seen) }
    expect ["no way back", "comes home", "no fit"].filter(kind => (seen.get(kind) else 0) < 50)
      == []
  })
}
