// Each pair, such as "AB", is a segment of J1.
fn read_airway(pairs: Str) -> Airway {
  known = Waypoints.parse("A.X 0 0\nB.X 0 1\nC.X 0 2\nD.X 0 3\nE.X 0 4")
  lines = pairs.words().map(pair => "J1 {pair[..1]}.X {pair[1..]}.X both FL100 FL200")
  Airways.parse(lines.join("\n"), known).by_name.get("J1") else panic("there's a pair")
}

fn path(pairs: Str, from: Str, to: Str) -> Text? {
  airway = read_airway(pairs)
  legs = try airway.legs_between(Ident { name: from, region: "X" }, Ident { name: to, region: "X" })
  legs.map(leg => leg.from.name + leg.to.name).join(" ")
}

fn refusal(pairs: Str) -> Text {
  _ = read_airway(pairs) catch e { return "{e.line}: {e.message}" }
  "accepted"
}

test "segments link up in any order, whichever end is written first" {
  pairs = each("AB BC CD DE", "DE AB CD BC", "CB CD BA ED")
  expect path(pairs, "A", "E") == "AB BC CD DE"
  expect path(pairs, "D", "B") == "DC CB"
}

test "there's no way across a gap, off the airway or to the same waypoint" {
  expect path("AB CD", "D", "C") == "DC"
  expect path("AB CD", "B", each("B", "C", "D", "E")) is none
  expect path("AB CD", each("C", "D", "E"), "A") is none
}

test "a repeated segment, a fork and a loop are refused" {
  expect refusal("AB BC BA") == "3: J1 already joins B.X and A.X, on line 1"
  expect refusal("AB BC DB") == "3: J1 must be a chain, but this forks it at B.X"
  expect refusal("AB BC CA DE") == "3: J1 must be a chain, but this closes a loop"
}

// The letters that can be reached from `start`, including itself.
fn reachable(pairs: [Text], start: u8) -> List<u8> {
  var found: List<u8> = [start]
  for _ in pairs {
    for pair in pairs {
      if pair.bytes.any(end => found.has(end)) { found.extend(pair) }
    }
  }

  found
}

// A row that joins two waypoints which are already connected is a repeat, or closes a loop.
fn are_chains(pairs: [Text]) -> Bool {
  "ABCD".bytes.all(end => pairs.count(pair => pair.has(end)) <= 2)
    and every at, pair in pairs { not reachable(pairs[..at], pair[0]).has(pair[1]) }
}

// The proofs are about files that are accepted, and would still hold if none were.
test "of all files with up to four rows and four waypoints, just the chains are accepted" {
  set_time_limit(120s)
  var files: List<List<Text>> = [[]]
  for _ in 0..4 {
    files = files.flat_map(pairs => {
      "AB AC AD BA BC BD CA CB CD DA DB DC".words().map(pair => pairs + ["{pair}"])
    })

    for pairs in files {
      expect (pairs, refusal(pairs.join(" ")) == "accepted") == (pairs, are_chains(pairs))
    }
  }
}
