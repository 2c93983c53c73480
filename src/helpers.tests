import ./airways { Airways }
import ./charts { Charts }
import ./diagnostic { Diagnostic }
import ./waypoints { Waypoints }

pub fn read_charts(waypoints_text: Str, airways_text: Str) -> Charts {
  known = Waypoints.parse(waypoints_text)
  Charts { waypoints: known, airways: Airways.parse(airways_text, known) }
}

// The token that's blamed, where it starts, and the message.
pub fn blame(line: Str, problem: Diagnostic) -> Text {
  "{line[problem.span.start..problem.span.end]}@{problem.span.start}: {problem.message}"
}
