import ./helpers { blame, read_charts }
import ./resolve { resolve }
import ./route { Route }

const airways_text = """
  J1 A.X B.X both FL100 FL200
  J1 B.X C.X both FL100 FL200
  J1 D.X E.X both FL100 FL200
  J2 A.X C.X both FL100 FL200
  """

fn expanded(line: Str) -> Text {
  charts = read_charts("A.X 0 0\nB.X 0 1\nC.X 0 2\nD.X 0 3\nE.X 0 4\nE.Y 9 9", airways_text)
  parsed = Route.parse(line)
  stages = expand(parsed.hops, resolve(parsed, charts), charts) catch e { return blame(line, e) }
  stages.map(stage => stage.legs.map(leg => leg.from.name + leg.to.name).join(" ")).join(", ")
}

test "a hop becomes each segment of its own airway, or one direct leg" {
  expect expanded("A/FL100 J1 C J2 A DCT E J1 D") == "AB BC, CA, AE, ED"
}

test "a gap is blamed on the airway" {
  expect expanded("A/FL100 J1 E") == "J1@8: J1 has a gap between A.X and E.X"
}

test "a hop that goes nowhere is refused, and isn't sent to a namesake" {
  expect expanded("A/FL100 J1 A") == "A@11: the route is already at A.X"
  expect expanded("E.X/FL100 DCT E") == "E@14: the route is already at E.X"
}
