// What the tests of several modules share.
import server/scenarios
import ./airways { Airways }
import ./charts { Charts }
import ./diagnostic { Diagnostic }
import ./main
import ./waypoints { Waypoints }

// ALPHA to GOLF go east along the equator, where a degree is 60 NM. The rest have shared names.
pub const equator_waypoints = """
  ALPHA.EG 0 0
  BRAVO.EG 0 1
  CHARL.EG 0 2
  DELTA.LF 0 3
  ECHO.LF 0 4
  FOXTR.LF 0 6
  GOLF.LF 0 7
  DELTA.EG 1 2
  HOTEL.EH 1 0
  HOTEL.EB 1 4
  """

// Runs the scene on a simulated machine that has the real main, and these as its files w and a.
pub fn with_files(waypoints_file: [u8], airways_file: [u8], scene: fn()) {
  scenarios.run(
    main.main,
    autostart: false,
    files: [("w", waypoints_file), ("a", airways_file)],
    scene,
  )
}

// The first line of each error or warning. Its other lines are indented.
pub fn first_lines(stderr: Str) -> List<Text> {
  stderr.lines().filter(line => not line.starts_with(" ")).map(line => "{line}")
}

pub fn read_charts(waypoints_text: Str, airways_text: Str) -> Charts {
  known = Waypoints.parse(waypoints_text)
  Charts { waypoints: known, airways: Airways.parse(airways_text, known) }
}

// Only J1's middle segment is one-way, and it has the narrowest band. J2 joins the same two
// waypoints, in the opposite direction and with a higher band.
pub fn restricted_charts() -> Charts {
  airways_text = """
    J1 A.X B.X both FL050 FL400
    J1 B.X C.X oneway FL100 FL200
    J1 C.X D.X both FL050 FL400
    J2 C.X B.X oneway FL300 FL400
    """
  read_charts("A.X 0 0\nB.X 0 1\nC.X 0 2\nD.X 0 3", airways_text)
}

// The token that's blamed, where it starts, and the message.
pub fn blame(line: Str, problem: Diagnostic) -> Text {
  "{line[problem.span.start..problem.span.end]}@{problem.span.start}: {problem.message}"
}
