// These tests run the real main with --return, on waypoints that are 60 NM to a degree apart.
import server/scenarios { CommandResult, run_command }
import ./helpers { equator_waypoints, with_files }

const two_way_airways = """
  L9 ALPHA.EG BRAVO.EG both 3000FT FL460
  L9 BRAVO.EG CHARL.EG both FL080 FL285
  L9 CHARL.EG DELTA.LF both 3000FT FL460
  L9 DELTA.LF ECHO.LF both 3000FT FL460
  UN5 FOXTR.LF ECHO.LF both FL250 FL460
  """

const one_way_airways = two_way_airways.replace("CHARL.EG both", "CHARL.EG oneway")
const twice_one_way_airways = one_way_airways.replace("ECHO.LF both 3000", "ECHO.LF oneway 3000")

fn expect_table(route: Str, table: Str) {
  with_files(equator_waypoints, two_way_airways, () => {
    expect run_command("--return -w w -a a {route}") == CommandResult { stdout: "{table}\n" }
  })
}

test "the table goes on with the way back, and has one total" with scenarios {
  table = """
    LEG  FROM      TO        VIA    NM  ALTITUDE
      1  ALPHA.EG  BRAVO.EG  L9   60.0  FL240
      2  BRAVO.EG  CHARL.EG  DCT  60.0  9000FT
      3  CHARL.EG  BRAVO.EG  DCT  60.0  9000FT
      4  BRAVO.EG  ALPHA.EG  L9   60.0  FL240
    Total: 4 legs, 240.2 NM
    """
  expect_table("ALPHA/FL240 L9 BRAVO/9000FT DCT CHARL", table)
}

test "legs that were never spelled out are flown back, each at its own altitude" with scenarios {
  table = """
    LEG  FROM      TO        VIA     NM  ALTITUDE
      1  ALPHA.EG  BRAVO.EG  L9    60.0  FL240
      2  BRAVO.EG  CHARL.EG  L9    60.0  FL240
      3  CHARL.EG  DELTA.LF  L9    60.0  FL350
      4  DELTA.LF  ECHO.LF   L9    60.0  FL350
      5  ECHO.LF   FOXTR.LF  UN5  120.1  FL350
      6  FOXTR.LF  ECHO.LF   UN5  120.1  FL350
      7  ECHO.LF   DELTA.LF  L9    60.0  FL350
      8  DELTA.LF  CHARL.EG  L9    60.0  FL350
      9  CHARL.EG  BRAVO.EG  L9    60.0  FL240
     10  BRAVO.EG  ALPHA.EG  L9    60.0  FL240
    Total: 10 legs, 720.5 NM
    """
  expect_table("alpha/fl240 l9 charl/fl350 l9 echo un5 foxtr", table)
}

test "the way back keeps to the same namesake, though another is nearer" with scenarios {
  table = """
    LEG  FROM      TO        VIA     NM  ALTITUDE
      1  ALPHA.EG  HOTEL.EH  DCT   60.0  FL100
      2  HOTEL.EH  ECHO.LF   DCT  247.5  FL120
      3  ECHO.LF   HOTEL.EH  DCT  247.5  FL120
      4  HOTEL.EH  ALPHA.EG  DCT   60.0  FL100
    Total: 4 legs, 615.2 NM
    """
  expect_table("ALPHA/FL100 DCT HOTEL/FL120 DCT ECHO", table)
}

test "a route that ends where it began is flown back like any other" with scenarios {
  table = """
    LEG  FROM      TO        VIA    NM  ALTITUDE
      1  ALPHA.EG  BRAVO.EG  L9   60.0  5000FT
      2  BRAVO.EG  HOTEL.EH  DCT  84.9  5000FT
      3  HOTEL.EH  ALPHA.EG  DCT  60.0  5000FT
      4  ALPHA.EG  HOTEL.EH  DCT  60.0  5000FT
      5  HOTEL.EH  BRAVO.EG  DCT  84.9  5000FT
      6  BRAVO.EG  ALPHA.EG  L9   60.0  5000FT
    Total: 6 legs, 410.0 NM
    """
  expect_table("ALPHA/5000FT L9 BRAVO DCT HOTEL DCT ALPHA", table)
}

test "each line of input is flown back, under its heading as written" with scenarios {
  input = "ECHO/FL300 L9 DELTA\nBRAVO/FL050 L9 CHARL\nDELTA/7000FT L9 CHARL DCT DELTA.EG\n"
  stdout = """
    Line 1: ECHO/FL300 L9 DELTA
    LEG  FROM      TO        VIA    NM  ALTITUDE
      1  ECHO.LF   DELTA.LF  L9   60.0  FL300
      2  DELTA.LF  ECHO.LF   L9   60.0  FL300
    Total: 2 legs, 120.1 NM

    Line 2: BRAVO/FL050 L9 CHARL
    Refused

    Line 3: DELTA/7000FT L9 CHARL DCT DELTA.EG
    LEG  FROM      TO        VIA    NM  ALTITUDE
      1  DELTA.LF  CHARL.EG  L9   60.0  7000FT
      2  CHARL.EG  DELTA.EG  DCT  60.0  7000FT
      3  DELTA.EG  CHARL.EG  DCT  60.0  7000FT
      4  CHARL.EG  DELTA.LF  L9   60.0  7000FT
    Total: 4 legs, 240.2 NM

    """
  with_files(equator_waypoints, two_way_airways, () => {
    stderr = run_command("-w w -a a", input: input).stderr
    expect stderr.contains("below")
    expect run_command("-w w -a a --return", input: input)
      == CommandResult { exit_code: 1, stdout, stderr }
  })
}

test "offers are for the way out alone, and then each leg with no way back is named"
    with scenarios {
  stdout = """
    Steady: ALPHA/FL270 L9 ECHO
      240.2 NM at another altitude
    Stepped: ALPHA/FL350 L9 BRAVO/FL270 L9 CHARL/FL350 L9 ECHO
      60.0 NM at another altitude

    """
  (airways_text, added): (Str, Str) = each(
    (two_way_airways, ""),
    (one_way_airways, "No way back: leg CHARL.EG to BRAVO.EG\n"),
    (
      twice_one_way_airways,
      "No way back: leg ECHO.LF to DELTA.LF\nNo way back: leg CHARL.EG to BRAVO.EG\n",
    ),
  )
  with_files(equator_waypoints, airways_text, () => {
    stderr = run_command("-w w -a a ALPHA/FL350 L9 ECHO").stderr
    expect stderr.count("above") == 1
    expect run_command("--return --fit -w w -a a ALPHA/FL350 L9 ECHO")
      == CommandResult { exit_code: 1, stdout: stdout + added, stderr }
  })
}

test "there's only said to be no way back under an offer, and never for a direct hop"
    with scenarios {
  // From FL050 the levels are odd. The first that BRAVO to CHARL allows is FL110, and UN5 allows
  // none.
  airways_text = """
    L9 ALPHA.EG BRAVO.EG both 3000FT FL460
    L9 BRAVO.EG CHARL.EG oneway FL100 FL285
    L9 CHARL.EG DELTA.LF both 3000FT FL460
    L9 DELTA.LF ECHO.LF oneway 3000FT FL460
    UN5 FOXTR.LF ECHO.LF both FL460 FL460
    """
  input = """
    ALPHA/FL470 L9 BRAVO/FL240 DCT CHARL
    CHARL/FL350 L9 BRAVO
    BRAVO/FL050 L9 CHARL
    BRAVO/FL050 L9 ECHO UN5 FOXTR
    """
  stdout = """
    Line 1: ALPHA/FL470 L9 BRAVO/FL240 DCT CHARL
    Refused
    Steady: ALPHA/FL450 L9 BRAVO/FL240 DCT CHARL
      60.0 NM at another altitude

    Line 2: CHARL/FL350 L9 BRAVO
    Refused

    Line 3: BRAVO/FL050 L9 CHARL
    Refused
    Steady: BRAVO/FL110 L9 CHARL
      60.0 NM at another altitude
    No way back: leg CHARL.EG to BRAVO.EG

    Line 4: BRAVO/FL050 L9 ECHO UN5 FOXTR
    Refused
    No fit: leg ECHO.LF to FOXTR.LF

    """
  with_files(equator_waypoints, airways_text, () => {
    stderr = run_command("-w w -a a", input: input).stderr
    expect stderr.contains("one-way")
    expect run_command("--fit --return -w w -a a", input: input)
      == CommandResult { exit_code: 1, stdout, stderr }
  })
}

test "a way back against a one-way segment refuses the route, with no offer" with scenarios {
  stderr = """
    1:13: error: leg CHARL.EG to BRAVO.EG runs against the one-way segment L9 BRAVO.EG -> CHARL.EG
      ALPHA/FL240 L9 ECHO
                  ^^
      the segment is on line 2 of the airways file
      the leg is on the way back

    """
  options = each("--return", "--return --fit")
  with_files(equator_waypoints, one_way_airways, () => {
    expect run_command("-w w -a a ALPHA/FL240 L9 ECHO").exit_code == 0
    expect run_command("{options} -w w -a a ALPHA/FL240 L9 ECHO")
      == CommandResult { exit_code: 1, stderr }
  })
}

test "a leg keeps its distance, though it would round differently from its other end"
    with scenarios {
  with_files("A.X 50 0\nB.X 51 0.9449435098181963", "", () => {
    expect run_command("-w w -a a B/FL100 DCT A").stdout.count("70.1  FL100") == 1
    expect run_command("--return -w w -a a A/FL100 DCT B").stdout.count("70.0  FL100") == 2
  })
}

test "a warning about a band isn't repeated for the way back" with scenarios {
  stdout = """
    LEG  FROM      TO        VIA    NM  ALTITUDE
      1  BRAVO.EG  CHARL.EG  DCT  60.0  FL350
      2  CHARL.EG  BRAVO.EG  DCT  60.0  FL350
    Total: 2 legs, 120.1 NM

    """
  with_files(equator_waypoints, two_way_airways, () => {
    stderr = run_command("-w w -a a BRAVO/FL350 DCT CHARL").stderr
    expect stderr.count("warning") == 1
    expect run_command("--return -w w -a a BRAVO/FL350 DCT CHARL")
      == CommandResult { stdout, stderr }
  })
}

test "a direct hop that comes back against a one-way segment is warned of that" with scenarios {
  route = "BRAVO/{each("FL240", "FL350")} DCT CHARL"
  segment = "L9 BRAVO.EG -> CHARL.EG"
  added = """
    1:13: warning: direct leg CHARL.EG to BRAVO.EG runs against the one-way segment {segment}
      {route}
                  ^^^
      the segment is on line 2 of the airways file
      the leg is on the way back

    """
  with_files(equator_waypoints, one_way_airways, () => {
    ran = run_command("--return -w w -a a {route}")
    expect ran.exit_code == 0
    expect ran.stderr == run_command("-w w -a a {route}").stderr + added
  })
}

test "a warning that another hop got on the way out isn't repeated either" with scenarios {
  route = "BRAVO/FL240 DCT CHARL/FL250 DCT BRAVO"
  with_files(equator_waypoints, one_way_airways, () => {
    stderr = run_command("-w w -a a {route}").stderr
    expect stderr.count("warning: direct leg CHARL.EG to BRAVO.EG runs against") == 1
    expect run_command("--return -w w -a a {route}").stderr == stderr
  })
}
