// These tests run the real main on a simulated machine, mostly with the sample files.
import server/scenarios { CommandResult, becomes_true, run_command, start_command, write_file }
import ./helpers { first_lines, with_files }

const sample_waypoints: Str = embed "../sample/waypoints.txt"
const sample_airways: Str = embed "../sample/airways.txt"

fn with_samples(scene: fn()) { with_files(sample_waypoints, sample_airways, scene) }

test "a route that passes prints every leg" with scenarios {
  stdout = """
    LEG  FROM      TO        VIA    NM  ALTITUDE
      1  ALPHA.EG  BRAVO.EG  L9   56.1  FL240
      2  BRAVO.EG  CHARL.EG  L9   63.9  FL240
      3  CHARL.EG  DELTA.LF  L9   71.2  FL240
      4  DELTA.LF  ECHO.LF   DCT  63.1  9000FT
    Total: 4 legs, 254.2 NM

    """
  with_samples(() => {
    expect run_command("-w w -a a 'ALPHA/FL240 L9 DELTA/9000FT DCT ECHO'")
      == CommandResult { stdout }
    expect run_command("-w w -a a alpha/fl240 l9 delta/9000ft dct echo") == CommandResult { stdout }
  })
}

test "a route that's refused prints no legs, and exits with 1" with scenarios {
  stderr = """
    1:12: error: leg CHARL.EG to BRAVO.EG runs against the one-way segment L9 BRAVO.EG -> CHARL.EG
      ECHO/FL240 L9 ALPHA
                 ^^
      the segment is on line 4 of the airways file

    """
  with_samples(() => {
    expect run_command("-w w -a a ECHO/FL240 L9 ALPHA") == CommandResult { exit_code: 1, stderr }
    expect run_command("-w w -a a ECHO/FL240 L9").exit_code == 1
  })
}

test "an altitude above FL999 is refused on any kind of hop, and gets no offer" with scenarios {
  route = each("ALPHA/FL2400 DCT GOLF", "ALPHA/FL2400 DCT ECHO", "ALPHA/FL2400 L9 BRAVO DCT GOLF")
  options = each("", "--fit")
  stderr = """
    1:7: error: expected an altitude of at most FL999, but found 'FL2400'
      {route}
            ^^^^^^

    """
  with_samples(() => {
    expect run_command("-w w -a a {options} {route}") == CommandResult { exit_code: 1, stderr }
  })
}

test "a word that's left out is blamed where it's missing, and not further on" with scenarios {
  with_samples(() => {
    expect run_command("-w w -a a ALPHA/FL240 BRAVO L9 ECHO").stderr
      .starts_with("1:13: error: there's no airway BRAVO\n")
    expect run_command("-w w -a a ALPHA/FL260 L9 UN5 FOXTR DCT GOLF").stderr
      .starts_with("1:16: error: there's no waypoint UN5\n")
  })
}

test "an unknown waypoint is blamed before the bad altitude that it carries" with scenarios {
  route = "ALPHA/FL240 L9 NOPE/FL24X DCT {each("GOLF", "ECHO")}"
  stderr = """
    1:16: error: there's no waypoint NOPE
      {route}
                     ^^^^

    """
  with_samples(() => {
    expect run_command("-w w -a a {route}") == CommandResult { exit_code: 1, stderr }
  })
}

// Pipes in routes that each have to be refused with one error, and returns those errors' first
// lines.
fn error_for_each(routes: [Text]) -> List<Text> {
  var errors = List<Text>()
  with_samples(() => {
    ran = run_command("-w w -a a", input: routes.join("\n"))
    errors = first_lines(ran.stderr)
    expect ran.exit_code == 1
  })

  expect errors.size == routes.size
  errors
}

// Each kind of word that a route has. In the sample files, both waypoints are on the airway.
table Word    | written: Str  | is_waypoint: Bool | is_via: Bool {
  waypoint    | "BRAVO"       | true              | false
  with_change | "CHARL/FL200" | true              | false
  airway      | "L9"          | false             | true
  direct      | "DCT"         | false             | true
  altitude    | "FL200"       | false             | false
}

// The column of the first word that can't stand where it does, or else of an ending that's too
// soon. It's none if the words make a route.
fn column_of_slip(words: [Word]) -> Int? {
  var column = 1
  for at, word in words {
    fits = if at == 0 {
      word == :with_change
    } else if at % 2 == 0 {
      word.is_waypoint
    } else {
      word.is_via
    }

    is_last = at == words.size - 1
    if not fits or (is_last and (at == 0 or word.is_via)) { return column }
    if is_last and word == :with_change { return column + "CHARL/".size }
    column += word.written.size + 1
  }

  none
}

fn every_line(size: Int) -> List<List<Word>> {
  if size == 0 { return [[]] }
  every_line(size - 1).flat_map(start => Word.all.map(word => start + [word]))
}

test "however words are left out, added or swapped, the first that's out of place is blamed"
    with scenarios {
  var routes = List<Text>(), expected = List<Text>()
  for size in 1..=6 {
    for words in every_line(size) {
      column = column_of_slip(words) else continue
      routes.push(words.map(word => word.written).join(" "))
      expected.push("{routes.size}:{column}: error: ")
    }
  }

  for at, error in error_for_each(routes) {
    expect (routes[at], error.first_bytes(expected[at].size)) == (routes[at], expected[at])
  }
}

// A part of a route, and what's wrong with it. An altitude's `text` begins with its slash, and any
// other's with a space.
data Piece { text: Text, mistake: Text? = none }

const name_pieces: List<Piece> = [
  Piece { text: " BRAVO" },
  Piece { text: " NOPE", mistake: "there's no waypoint NOPE" },
  Piece { text: " BRAVO.ZZ", mistake: "there's no waypoint BRAVO.ZZ" },
]

const altitude_pieces: List<Piece> = [
  Piece { text: "/FL240" },
  Piece { text: "/", mistake: "expected an altitude such as FL240 or 8500FT, but found nothing" },
  Piece { text: "/X", mistake: "expected an altitude such as FL240 or 8500FT, but found 'X'" },
  Piece { text: "/FL2400", mistake: "expected an altitude of at most FL999, but found 'FL2400'" },
]

const via_pieces: List<Piece> = [
  Piece { text: " DCT" },
  Piece { text: " J0", mistake: "there's no airway J0" },
  Piece { text: " L-9", mistake: "expected an airway or DCT, but found 'L-9'" },
]

test "of several mistakes in a line that breaks the notation, the first is blamed" with scenarios {
  var lines: List<List<Piece>> = [[]]
  for choices in [name_pieces, altitude_pieces, via_pieces, name_pieces, altitude_pieces] {
    lines = lines.flat_map(start => choices.map(piece => start + [piece]))
  }

  var routes = List<Text>(), expected = List<Text>()
  for pieces in lines {
    var route = "", first: Text? = none
    for piece in pieces + [Piece { text: " L9", mistake: "expected a waypoint after L9" }] {
      first = first else piece.mistake.map(mistake => "{route.size + 2}: error: {mistake}")
      route += piece.text
    }

    routes.push(route)
    if first is some(error) { expected.push("{routes.size}:{error}") }
  }

  for at, error in error_for_each(routes) {
    expect (routes[at], error) == (routes[at], expected[at])
  }
}

test "a bad file or command line exits with 2" with scenarios {
  with_samples(() => {
    write_file("bad", "\nL9 ALPHA.EG ZULU.EG both FL100 FL200")
    expect run_command("-w w -a bad A") == CommandResult {
      exit_code: 2,
      stderr: "flightroute: bad:2: ZULU.EG isn't in the waypoints file\n",
    }

    expect run_command("-w gone -a a A")
      == CommandResult { exit_code: 2, stderr: "flightroute: gone: no such file or folder\n" }
    expect run_command("-w w A").exit_code == 2
    expect run_command("-w w -a a -a a A").exit_code == 2
  })
}

test "each line of input is a route, and one refusal makes the exit code 1" with scenarios {
  input = "# Monday\nALPHA/FL100 L9 BRAVO #L9 ECHO\r\n\nALPHA/FL100  L9 BRAVO"
  stdout = """
    Line 2: ALPHA/FL100 L9 BRAVO #L9 ECHO
    Refused

    Line 4: ALPHA/FL100 L9 BRAVO
    LEG  FROM      TO        VIA    NM  ALTITUDE
      1  ALPHA.EG  BRAVO.EG  L9   56.1  FL100
    Total: 1 leg, 56.1 NM

    """
  stderr = """
    2:22: error: expected an airway or DCT, but found '#L9'
      ALPHA/FL100 L9 BRAVO #L9 ECHO
                           ^^^

    """
  with_samples(() => {
    expect run_command("-w w -a a", input: input) == CommandResult { exit_code: 1, stdout, stderr }
    expect run_command("-w w -a a", input: "ALPHA/FL100 L9 BRAVO\n".repeat(2)).exit_code == 0
  })
}

test "a route that's cut in two doesn't pass because its first half does" with scenarios {
  with_samples(() => {
    ran = run_command("-w w -a a", input: "ALPHA/FL240 L9 CHARL\nDCT HOTEL.EH")
    expect ran.exit_code == 1 and ran.stdout.contains("Total: 2 legs")
    expect ran.stdout.ends_with("Line 2: DCT HOTEL.EH\nRefused\n")
  })
}

test "a comment that ends with a lone CR doesn't hide the route after it" with scenarios {
  with_samples(() => {
    ran = run_command("-w w -a a", input: "ALPHA/FL100 L9 BRAVO\n# Tuesday\rECHO/FL240 L9 ALPHA\r")
    expect ran.exit_code == 1 and ran.stderr.starts_with("3:12: error: leg CHARL.EG to BRAVO.EG")
  })
}

test "a comment that ends with a lone CR doesn't hide the nearer namesake" with scenarios {
  with_files(sample_waypoints + "# Supplement\rGOLF.EG 51.6 -2\r", sample_airways, () => {
    expect run_command("-w w -a a ALPHA/FL100 DCT GOLF").stdout.contains("GOLF.EG")
  })
}

// The last is what CR LF becomes when it's converted twice.
table Ending | written: Str {
  lf         | "\n"
  cr_lf      | "\r\n"
  cr         | "\r"
  cr_cr_lf   | "\r\r\n"
}

// A blank line gets a space, or else a CR before it and an LF after it would be a single ending.
fn with_endings(text: Str, endings: [Ending; 16]) -> Text {
  var rewritten = ""
  for at, line in text.lines() {
    rewritten += "{line.pad_end(1)}{endings[at % endings.size].written}"
  }

  rewritten
}

test "however each line ends, the answers and their line numbers are the same" (
  in_waypoints: [Ending; 16],
  in_airways: [Ending; 16],
  in_routes: [Ending; 16],
) with scenarios {
  routes = """
    # Monday
    ALPHA/FL240 L9 CHARL/FL300 UN5 GOLF DCT DELTA

    # Tuesday
    GOLF/FL300 UN5 CHARL L9 ALPHA
    FOXTR/FL300 DCT HOTEL
    """
  with_samples(() => {
    plain = run_command("-w w -a a", input: routes)
    write_file("w", with_endings(sample_waypoints, in_waypoints))
    write_file("a", with_endings(sample_airways, in_airways))
    expect run_command("-w w -a a", input: with_endings(routes, in_routes)) == plain
  })
}

test "a typed route is answered at once, and its refusal isn't forgotten" with scenarios {
  with_samples(() => {
    typed = start_command("-w w -a a", has_terminal: true)
    typed.type_text("ECHO/FL240 L9 ALPHA\n")
    expect becomes_true(1s, () => typed.terminal_output().contains("Refused"))
    expect not typed.terminal_output().contains("Total:")

    typed.type_text("ALPHA/FL100 L9 BRAVO\n")
    expect becomes_true(1s, () => typed.terminal_output().contains("Total: 1 leg, 56.1 NM"))
    typed.close_input()
    expect typed.wait_for_exit(1s) == 1
  })
}

test "input with no route doesn't pass" with scenarios {
  with_samples(() => {
    expect run_command("-w w -a a", input: "\n# nothing\n")
      == CommandResult { exit_code: 2, stderr: "flightroute: no route was given\n" }
    expect run_command("-w w -a a ''").exit_code == 1
  })
}

test "a warning doesn't stop a route from passing" with scenarios {
  with_samples(() => {
    ran = run_command("-w w -a a CHARL/FL240 DCT BRAVO")
    expect ran.exit_code == 0 and ran.stdout.ends_with("Total: 1 leg, 63.9 NM\n")
    expect ran.stderr.starts_with("1:13: warning: direct leg CHARL.EG to BRAVO.EG runs against")
  })
}

// The two called HOTEL are equally near to ECHO.
const tied_waypoints = """
  ALPHA.EG 0 0
  BRAVO.EG 0 1
  CHARL.EG 0 2
  DELTA.LF 0 4
  ECHO.LF 0 5
  DELTA.EG 1 2
  HOTEL.EH 1 5
  HOTEL.EB -1 5
  """

const l9_rows: List<Text> = [
  "L9 ALPHA.EG BRAVO.EG both 3000FT FL460",
  "L9 BRAVO.EG CHARL.EG oneway FL100 FL280",
  "L9 CHARL.EG DELTA.LF both 3000FT FL460",
  "L9 DELTA.LF ECHO.LF both 3000FT FL460",
]

// The command's answer, with each message cut down to its first line.
fn brief_answer(airway_rows: [Text], args: Str, input: Str = "") -> CommandResult {
  var ran = CommandResult {}
  with_files(tied_waypoints, airway_rows.join("\n"), () => {
    ran = run_command("-w w -a a {args}", input: input)
  })

  CommandResult { ..ran, stderr: first_lines(ran.stderr).join("\n") }
}

test "a tie or a gap refuses the route, and a fork refuses the file" with scenarios {
  expect brief_answer(l9_rows, "ECHO/FL300 DCT HOTEL") == CommandResult {
    exit_code: 1,
    stderr: "1:16: error: HOTEL could be 2 waypoints, and they're equally near to ECHO.LF",
  }

  gapped = l9_rows.filter(row => not row.starts_with("L9 CHARL"))
  expect brief_answer(gapped, "ALPHA/FL240 L9 ECHO") == CommandResult {
    exit_code: 1,
    stderr: "1:13: error: L9 has a gap between ALPHA.EG and ECHO.LF",
  }

  forked = l9_rows + ["L9 CHARL.EG DELTA.EG both 3000FT FL460"]
  expect brief_answer(forked, "ALPHA/FL240 DCT ECHO") == CommandResult {
    exit_code: 2,
    stderr: "flightroute: a:5: L9 must be a chain, but this forks it at CHARL.EG",
  }
}

test "piped routes keep their line numbers, and a foot above a band is refused" with scenarios {
  input = "# Monday\r\nALPHA/FL240 DCT ALPHA\r\n\r\n"
    + "# Tuesday\rBRAVO/28000FT\tL9  CHARL\nBRAVO/28001FT L9 CHARL"
  stdout = """
    Line 2: ALPHA/FL240 DCT ALPHA
    Refused

    Line 5: BRAVO/28000FT L9 CHARL
    LEG  FROM      TO        VIA    NM  ALTITUDE
      1  BRAVO.EG  CHARL.EG  L9   60.0  28000FT
    Total: 1 leg, 60.0 NM

    Line 6: BRAVO/28001FT L9 CHARL
    Refused

    """
  stderr = "2:17: error: the route is already at ALPHA.EG\n"
    + "6:7: error: leg BRAVO.EG to CHARL.EG at 28001FT is above the band of segment "
    + "L9 BRAVO.EG -> CHARL.EG (FL100 to FL280)"
  expect brief_answer(l9_rows, "", input) == CommandResult { exit_code: 1, stdout, stderr }
  expect brief_answer(l9_rows, "", "\n# Nothing today\n")
    == CommandResult { exit_code: 2, stderr: "flightroute: no route was given" }
}

test "coming back against a one-way segment refuses an airway, but not a direct hop"
    with scenarios {
  against = "leg CHARL.EG to BRAVO.EG runs against the one-way segment L9 BRAVO.EG -> CHARL.EG"
  expect brief_answer(l9_rows, "--return ALPHA/FL240 L9 ECHO")
    == CommandResult { exit_code: 1, stderr: "1:13: error: {against}" }

  stdout = """
    LEG  FROM      TO        VIA    NM  ALTITUDE
      1  BRAVO.EG  CHARL.EG  DCT  60.0  FL240
      2  CHARL.EG  BRAVO.EG  DCT  60.0  FL240
    Total: 2 legs, 120.1 NM

    """
  expect brief_answer(l9_rows, "--return BRAVO/FL240 DCT CHARL")
    == CommandResult { stdout, stderr: "1:13: warning: direct {against}" }
}

test "the nearest may be across the date line, and the next airway outranks it" with scenarios {
  waypoints_text = """
    DATE.X 0 179.5
    LINE.E 0 177
    LINE.W 0 -179.5
    FAR.A 0 -179
    FAR.B 0 -176.5
    END.X 0 -175.5
    """
  stdout = """
    LEG  FROM    TO      VIA     NM  ALTITUDE
      1  DATE.X  LINE.W  DCT   60.0  FL300
      2  LINE.W  FAR.B   DCT  180.1  FL300
      3  FAR.B   END.X   J1    60.0  FL300
    Total: 3 legs, 300.2 NM

    """
  with_files(waypoints_text, "J1 END.X FAR.B both FL100 FL400", () => {
    expect run_command("-w w -a a DATE/FL300 DCT LINE DCT FAR J1 END") == CommandResult { stdout }
  })
}

type Damaged = waypoints_file | airways_file | routes

test "damaged input never crashes the command" (damaged: Damaged, position: u16, new_byte: u8?)
    with scenarios {
  trip = "ALPHA/FL240 L9 CHARL/30000FT UN5 FOXTR DCT HOTEL.EH DCT DELTA L9 ECHO DCT ALPHA L9 BRAVO"
  var inputs = [sample_waypoints, sample_airways, trip].map(text => copy text.bytes)
  edit target = inputs[Int(damaged)]
  index = Int(position) % target.size
  if new_byte is some(byte) { target[index] = byte } else { target.truncate(index) }

  with_files(inputs[0], inputs[1], () => {
    ran = run_command("-w w -a a", input: inputs[2])
    expect ran.exit_code is 0..=2

    // A new line ending can cut the route in two, and then one half may pass without the other.
    is_cut = damaged == :routes and new_byte is some('\n' | '\r')
    passed = ran.stdout.lines().count(line => line.starts_with("Total:"))
    refused = ran.stdout.lines().count(line => line == "Refused")
    expect passed + refused <= (if is_cut { 2 } else { 1 })
    expect (passed > 0 and refused == 0) == (ran.exit_code == 0)
    expect ran.exit_code == 0 or not ran.stderr.is_empty()
  })
}
