import server/scenarios { CommandResult, run_command }
import ./helpers { blame, first_lines, restricted_charts, with_files }
import ./route { Route }

// The warnings that the command prints for the route.
fn warnings_in(line: Str, wants_return: Bool = false) -> List<Text> {
  charts = restricted_charts()
  flight = Flight.of(Route.parse(line), charts, wants_return)
  warnings_for(flight, charts).map(warning => blame(line, warning))
}

test "a direct hop gets a warning if no segment that it retraces would allow it" {
  expect warnings_in("B/FL010 DCT A") == [
    "FL010@2: direct leg B.X to A.X at FL010 is below the band of segment J1 A.X <-> B.X "
      + "(FL050 to FL400)",
  ]
  expect warnings_in("C/FL150 DCT B").size == 2
  expect warnings_in(each("C/FL300 DCT B", "B/FL150 DCT C", "D/FL010 DCT A")).is_empty()
}

test "the way back adds a direct hop's warnings, apart from those that it had going out" {
  out = warnings_in("B/FL010 DCT C")
  expect out.size == 3
  expect warnings_in("B/FL010 DCT C", wants_return: true)
    == out + ["DCT@8: direct leg C.X to B.X runs against the one-way segment J1 B.X -> C.X"]
}

const namesake_waypoints: Str = embed "../sample/namesake/waypoints.txt"
const namesake_airways: Str = embed "../sample/namesake/airways.txt"

fn with_namesakes(scene: fn()) { with_files(namesake_waypoints, namesake_airways, scene) }

test "a hop that flies through a namesake of its end passes, with a warning" with scenarios {
  stdout = """
    LEG  FROM  TO   VIA     NM  ALTITUDE
      1  A.X   Q.N  L1   180.1  FL240
      2  Q.N   B.X  L1    84.9  FL240
      3  B.X   Q.F  L1   120.1  FL240
    Total: 3 legs, 385.1 NM

    """
  stderr = """
    1:12: warning: Q means Q.F, but the hop flies through Q.N first
      A/FL240 L1 Q
                 ^
      add a region to say which you mean

    """
  with_namesakes(() => {
    expect run_command("-w w -a a A/FL240 L1 Q") == CommandResult { stdout, stderr }
    expect run_command("-w w -a a A/FL240 L1 Q.F") == CommandResult { stdout }
  })
}

test "the way back adds no warning about a namesake" with scenarios {
  table = """
    LEG  FROM  TO   VIA     NM  ALTITUDE
      1  A.X   Q.N  L1   180.1  FL240
      2  Q.N   B.X  L1    84.9  FL240
      3  B.X   Q.F  L1   120.1  FL240
      4  Q.F   B.X  L1   120.1  FL240
      5  B.X   Q.N  L1    84.9  FL240
      6  Q.N   A.X  L1   180.1  FL240
    Total: 6 legs, 770.2 NM
    """
  with_namesakes(() => {
    ran = run_command("--return -w w -a a", input: "A/FL240 L1 Q.F\nA/FL240 L1 Q\n")
    expect ran.stdout == "Line 1: A/FL240 L1 Q.F\n{table}\n\nLine 2: A/FL240 L1 Q\n{table}\n"
    expect ran.exit_code == 0
    expect ran.stderr.starts_with("2:12: warning") and ran.stderr.count("warning") == 1
  })
}

test "each hop names just its first namesake, among the other warnings in the order flown"
    with scenarios {
  airways_text = """
    L1 A.X Q.N both FL100 FL400
    L1 Q.N Q.M both FL100 FL400
    L1 Q.M Q.F both FL100 FL400
    L2 Q.F A.X oneway FL100 FL200
    """
  with_files("A.X 0 0\nQ.M 1 2\nQ.N 0 3\nQ.F 1 0", airways_text, () => {
    ran = run_command("--return -w w -a a A/FL240 L1 Q DCT A L1 Q")
    expect first_lines(ran.stderr) == [
      "1:12: warning: Q means Q.F, but the hop flies through Q.N first",
      "1:3: warning: direct leg Q.F to A.X at FL240 is above the band of segment L2 Q.F -> A.X "
        + "(FL100 to FL200)",
      "1:23: warning: Q means Q.F, but the hop flies through Q.N first",
      "1:14: warning: direct leg A.X to Q.F runs against the one-way segment L2 Q.F -> A.X",
    ]

    // A namesake where the hop starts isn't between its ends.
    started = run_command("-w w -a a Q.M/FL150 L1 Q L2 A")
    expect (started.exit_code, started.stderr) == (0, "")

    refused = run_command("--return -w w -a a A/FL150 L1 Q L2 A")
    expect refused.exit_code == 1 and not refused.stderr.contains("warning")
  })
}
