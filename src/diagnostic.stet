// A message about a route, which points to the token responsible.
import printf
import unicode

// A longer route is cut down to the token and its surroundings, since the pointer wouldn't line up
// once a terminal had wrapped it.
const max_whole_route = 76
const context_bytes = 28

// Byte offsets in the route. A route is refused at its first token that isn't ASCII, so `start`
// counts columns too.
pub data Span { start: Int, end: Int }

pub data Diagnostic { span: Span, message: Text, notes: List<Text> = [] }

pub fn Span.problem(self, message: Str) -> Diagnostic { Diagnostic { span: self, message } }

pub fn Diagnostic.render(self, label: Str, route: Str, line: Int) -> Text {
  token = printf.replace_control_chars(route[@span.start..@span.end])
  (before, after) = surroundings(route, @span)
  pointer = " ".repeat(before.size) + "^".repeat(max(unicode.display_width(token), 1))

  var lines: List<Text> = [
    "{line}:{@span.start + 1}: {label}: {@message}",
    "  {before}{token}{after}",
    "  {pointer}",
  ]
  for note in @notes { lines.push("  {note}") }
  lines.map(text => printf.replace_control_chars(text.replace("\t", " "))).join("\n")
}

fn surroundings(route: Str, span: Span) -> (Text, Text) {
  before = route[..span.start]
  after = route[span.end..]
  if route.size <= max_whole_route { return (before, after) }

  (
    if before.size > context_bytes { "...{before.last_bytes(context_bytes)}" } else { before },
    if after.size > context_bytes { "{after.first_bytes(context_bytes)}..." } else { after },
  )
}
