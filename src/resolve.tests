import ./helpers { blame, read_charts }

// On the equator, apart from the three called TIE.
const waypoints_text = """
  A.X 0 0
  DUP.FAR 0 9
  DUP.NEAR 0 1
  DUP.MID 0 5
  B.X 0 10
  C.X 0 6
  TIE.N 1 0
  TIE.FAR 8 0
  TIE.S -1 0
  DATE.X 0 179.5
  LINE.E 0 177
  LINE.W 0 -179.5
  """

const airways_text = """
  TOFAR A.X DUP.FAR oneway FL100 FL200
  TOMID DUP.MID C.X both FL100 FL200
  TWO DUP.MID DUP.FAR both FL100 FL200
  TWO DUP.FAR B.X both FL100 FL200
  """

fn resolved(line: Str) -> Text {
  charts = read_charts(waypoints_text, airways_text)
  points = resolve(Route.parse(line), charts) catch e {
    return ([blame(line, e)] + e.notes).join("\n")
  }

  points.map(ident => "{ident}").join(" ")
}

test "the airway before or after a name outranks distance" {
  expect resolved("A/FL100 TOFAR DUP") == "A.X DUP.FAR"
  expect resolved("A/FL100 DCT DUP TOMID C") == "A.X DUP.MID C.X"
  expect resolved("DUP/FL100 TOMID C") == "DUP.MID C.X"
}

test "between two airways, a name means the waypoint that's on both" {
  expect resolved("B/FL100 TWO DUP TOMID C") == "B.X DUP.MID C.X"
}

test "otherwise it means the nearest to the previous position" {
  expect resolved("A/FL100 DCT DUP") == "A.X DUP.NEAR"
  expect resolved("A/FL100 DCT B DCT DUP") == "A.X B.X DUP.FAR"
  expect resolved("A/FL100 DCT DUP TWO B") == "A.X DUP.MID B.X"
  expect resolved("DATE/FL100 DCT LINE") == "DATE.X LINE.W"
}

test "a region picks the waypoint, and is never overruled" {
  expect resolved("A/FL100 DCT DUP.FAR") == "A.X DUP.FAR"
  expect resolved("A/FL100 TOFAR DUP.MID") == "DUP.MID@14: TOFAR doesn't pass through DUP.MID"
}

test "a tie shows the candidates that are tied" {
  expect resolved("A/FL100 DCT TIE") == """
    TIE@12: TIE could be 2 waypoints, and they're equally near to A.X
    write one of these instead:
      TIE.N   1.0000  0.0000  60.0 NM
      TIE.S  -1.0000  0.0000  60.0 NM
    """
}

test "a first waypoint that its airway doesn't settle shows the candidates" {
  expect resolved("DUP/FL100 DCT A").starts_with("DUP@0: DUP could be 3 waypoints")
  expect resolved("DUP/FL100 TWO B") == """
    DUP@0: DUP could be 2 waypoints, and there's no previous position
    write one of these instead:
      DUP.FAR  0.0000  9.0000
      DUP.MID  0.0000  5.0000
    """
}

test "a name that's unknown, or off its airway, is refused" {
  expect resolved("A/FL100 DCT Z") == "Z@12: there's no waypoint Z"
  expect resolved("A.Y/FL100 DCT B") == "A.Y@0: there's no waypoint A.Y"
  expect resolved("A/FL100 J9 B") == "J9@8: there's no airway J9"
  expect resolved("A/FL100 TOFAR LINE") == "LINE@14: TOFAR doesn't pass through LINE.E or LINE.W"
  expect resolved("A/FL100 TOFAR DUP TOMID C") == "TOMID@18: TOMID doesn't pass through DUP.FAR"
}
