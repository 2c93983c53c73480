// These tests run the real main with --fit, on waypoints that are 60 NM to a degree apart.
import server/scenarios { CommandResult, run_command }
import ./helpers { equator_waypoints, first_lines, read_charts, with_files }

const one_way_airways = """
  L9 ALPHA.EG BRAVO.EG both 3000FT FL460
  L9 BRAVO.EG CHARL.EG oneway FL100 FL285
  L9 CHARL.EG DELTA.LF both 3000FT FL460
  L9 DELTA.LF ECHO.LF both 3000FT FL460
  """

// Lays L9 from ALPHA onward, with a segment for each band.
fn airway_with(bands: [Str]) -> Text {
  stops = equator_waypoints.lines().map(line => line.cut(' ').0)
  var rows = ""
  for at, band in bands { rows += "L9 {stops[at]} {stops[at + 1]} both {band}\n" }
  rows
}

// What --fit adds to the output for a route. It mustn't change anything else.
fn advice(airways_text: Str, route: Str) -> Text {
  var added = ""
  with_files(equator_waypoints, airways_text, () => {
    plain = run_command("-w w -a a {route}")
    fitted = run_command("--fit -w w -a a {route}")
    added = fitted.stdout.trim_prefix(plain.stdout)
    expect fitted == CommandResult { ..plain, stdout: plain.stdout + added }
  })

  added
}

test "each leg that allows no level is named, in the order flown" with scenarios {
  airways_text = airway_with(["FL245 FL255", "FL065 FL195", "FL250 FL250", "3000FT FL460"])
  expect advice(airways_text, "ECHO/FL240 L9 ALPHA")
    == "No fit: leg DELTA.LF to CHARL.EG\nNo fit: leg BRAVO.EG to ALPHA.EG\n"
}

test "a route that passes, or is refused for more than its bands, gets no advice" with scenarios {
  route = each(
    "ALPHA/FL350 L9 BRAVO/FL270 L9 CHARL/FL350 L9 ECHO",
    "CHARL/FL350 DCT BRAVO",
    "ECHO/FL350 L9 ALPHA",
    "ALPHA/FL350 L9 ECHO/FL270 L9 ALPHA",
    "ALPHA/FL350 L9 ECHO DCT ZULU",
    "ALPHA/FL350 L9 ECHO L9",
  )
  expect advice(one_way_airways, route) == ""
}

test "an altitude is written only where the height changes, whatever its unit" with scenarios {
  airways_text = airway_with(["FL065 FL245", "3000FT FL460", "FL065 FL245", "3000FT FL460"])
  expect advice(airways_text, "ALPHA/FL300 L9 BRAVO/FL310 L9 CHARL/FL300 L9 DELTA/24000FT L9 ECHO")
    == """
      Steady: ALPHA/FL240 L9 BRAVO/FL310 L9 CHARL/FL240 L9 DELTA.LF L9 ECHO
        120.1 NM at another altitude

      """
}

test "an altitude that's written again begins a new stretch" with scenarios {
  expect advice(one_way_airways, "ALPHA/FL350 L9 BRAVO/FL350 L9 CHARL/35000FT L9 ECHO") == """
    Steady: ALPHA/FL350 L9 BRAVO/FL270 L9 CHARL/35000FT L9 ECHO
      60.0 NM at another altitude

    """
}

test "on standard input, an offer follows its route's refusal" with scenarios {
  input = "ECHO/FL350 L9 ALPHA\nBRAVO/FL050 L9 CHARL\nALPHA/FL350 L9 BRAVO\n"
  stdout = """
    Line 1: ECHO/FL350 L9 ALPHA
    Refused

    Line 2: BRAVO/FL050 L9 CHARL
    Refused
    Steady: BRAVO/FL110 L9 CHARL
      60.0 NM at another altitude

    Line 3: ALPHA/FL350 L9 BRAVO
    LEG  FROM      TO        VIA    NM  ALTITUDE
      1  ALPHA.EG  BRAVO.EG  L9   60.0  FL350
    Total: 1 leg, 60.0 NM

    """
  with_files(equator_waypoints, one_way_airways, () => {
    stderr = run_command("-w w -a a", input: input).stderr
    expect run_command("-w w -a a --fit", input: input)
      == CommandResult { exit_code: 1, stdout, stderr }
  })
}

test "a stepped offer adds waypoints where the height changes partway along a hop" with scenarios {
  expect advice(one_way_airways, "alpha.eg/fl350 l9 echo") == """
    Steady: ALPHA/FL270 L9 ECHO
      240.2 NM at another altitude
    Stepped: ALPHA/FL350 L9 BRAVO/FL270 L9 CHARL/FL350 L9 ECHO
      60.0 NM at another altitude

    """
}

test "a short hump comes down to its nearer neighbor, and a long one stays" with scenarios {
  (low, middle, wide) = ("FL065 FL245", "FL065 FL285", "3000FT FL460")
  expect advice(airway_with([low, wide, middle, wide, wide, low]), "ALPHA/FL360 L9 GOLF") == """
    Steady: ALPHA/FL240 L9 GOLF
      420.3 NM at another altitude
    Stepped: ALPHA/FL240 L9 BRAVO/FL280 L9 DELTA.LF/FL360 L9 FOXTR/FL240 L9 GOLF
      240.2 NM at another altitude

    """
}

test "a direct hop allows every level, so a dip there is flattened" with scenarios {
  airways_text = """
    L9 ALPHA.EG BRAVO.EG both FL105 FL460
    L9 CHARL.EG DELTA.LF both FL080 FL460
    L9 DELTA.LF ECHO.LF both 3000FT FL460
    """
  expect advice(airways_text, "ALPHA/6500FT L9 BRAVO DCT CHARL L9 ECHO") == """
    Steady: ALPHA/10500FT L9 BRAVO DCT CHARL L9 ECHO
      240.2 NM at another altitude
    Stepped: ALPHA/10500FT L9 BRAVO/8500FT DCT CHARL L9 DELTA.LF/6500FT L9 ECHO
      180.1 NM at another altitude

    """
}

test "bands that share no level get only a stepped offer, which keeps its hump" with scenarios {
  airways_text = airway_with(["FL065 FL195", "FL245 FL460", "FL065 FL195", "3000FT FL460"])
  expect advice(airways_text, "ALPHA/FL220 L9 DELTA") == """
    Stepped: ALPHA/FL180 L9 BRAVO/FL260 L9 CHARL/FL180 L9 DELTA.LF
      180.1 NM at another altitude

    """
}

test "FL999 passes however it's written, and a foot more gets no offer" with scenarios {
  input = """
    ALPHA/FL0999 DCT CHARL/99900FT DCT ECHO
    ALPHA/FL240 DCT CHARL/99901FT DCT ECHO
    ALPHA/FL1000 L9 BRAVO DCT ECHO
    """
  stdout = """
    Line 1: ALPHA/FL0999 DCT CHARL/99900FT DCT ECHO
    LEG  FROM      TO        VIA     NM  ALTITUDE
      1  ALPHA.EG  CHARL.EG  DCT  120.1  FL999
      2  CHARL.EG  ECHO.LF   DCT  120.1  99900FT
    Total: 2 legs, 240.2 NM

    Line 2: ALPHA/FL240 DCT CHARL/99901FT DCT ECHO
    Refused

    Line 3: ALPHA/FL1000 L9 BRAVO DCT ECHO
    Refused

    """
  with_files(equator_waypoints, one_way_airways, () => {
    ran = run_command("--fit -w w -a a", input: input)
    expect (ran.exit_code, ran.stdout) == (1, stdout)
    expect first_lines(ran.stderr) == [
      "2:23: error: expected an altitude of at most FL999, but found '99901FT'",
      "3:7: error: expected an altitude of at most FL999, but found 'FL1000'",
    ]
  })
}

test "the levels stop at FL999, though a band reaches higher" with scenarios {
  stdout = """
    Line 1: ALPHA/FL250 L9 BRAVO
    Refused
    Steady: ALPHA/FL990 L9 BRAVO
      60.0 NM at another altitude

    Line 2: ALPHA/FL240 L9 BRAVO
    Refused
    No fit: leg ALPHA.EG to BRAVO.EG

    """
  with_files(equator_waypoints, airway_with(["FL990 FL9999"]), () => {
    ran = run_command("--fit -w w -a a", input: "ALPHA/FL250 L9 BRAVO\nALPHA/FL240 L9 BRAVO\n")
    expect (ran.exit_code, ran.stdout) == (1, stdout)
    expect ran.stderr.count("is below the band") == 2
  })
}

test "an offer's check refuses a route that's refused, or has other legs or heights" {
  charts = read_charts(equator_waypoints, one_way_airways)
  legs = legs_of(Plan.of(Route.parse("ALPHA/FL240 L9 CHARL DCT DELTA.LF"), charts).stages)
  heights = [35_000, 27_000, 27_000]
  expect pastes_back("ALPHA/FL350 L9 BRAVO/FL270 L9 CHARL DCT DELTA.LF", legs, heights, charts)
  expect not pastes_back("ALPHA/FL350 L9 CHARL DCT DELTA.LF", legs, [35_000; 3], charts)

  wrong = each(
    "ALPHA/FL350 L9 BRAVO/FL270 L9 CHARL DCT DELTA.EG",
    "ALPHA/FL350 L9 BRAVO/FL270 L9 DELTA.LF",
    "ALPHA/FL350 L9 BRAVO/FL270 L9 CHARL",
    "ALPHA/FL270 L9 CHARL DCT DELTA.LF",
    "ALPHA/FL350 L9",
  )
  expect not pastes_back(wrong, legs, heights, charts)
}
