// The command: it reads the files and the routes, and prints the legs or the errors.
import cli
import io
import printf
import ./airways { Airways }
import ./charts { Charts }
import ./diagnostic { Diagnostic }
import ./expand { Stage }
import ./fit
import ./flight { Flight }
import ./plan { Refusal }
import ./report
import ./route { Route }
import ./rows { BadRow }
import ./warnings { warnings_for }
import ./waypoints { Waypoints }

const route_refused: u8 = 1
const bad_input: u8 = 2

// Expands a flight route into its legs, and checks their directions and altitudes.
// A route looks like this: ALPHA/FL240 L9 CHARL/FL300 UN5 FOXTR DCT HOTEL.EH
data Options {
  waypoints: cli.File,  // rows of NAME.REGION LATITUDE LONGITUDE
  airways: cli.File,    // rows of AIRWAY FROM TO oneway|both LOWEST HIGHEST
  fit: Bool,            // if a route breaks only bands, offer it at altitudes that fit
  wants_return: Bool,   // check and show the way back too, along the same legs
  route: List<Text>,    // with none, each line of standard input is a route
}

Options is cli.Cli {
  waypoints as "-w --waypoints",
  airways as "-a --airways",
  wants_return as "--return",
  route as "ROUTE"
}

type BadInput { message: Text }

// A refusal has the route's stages if it's only for its bands.
type Verdict = passed | refused(out_of_band: List<Stage>?)

// The only legs that are ever laid out are those of the route that has just passed.
claim before report.leg_table(shown, _) {
  last Flight.of returned passed and identical(shown, passed)
}

fn main() -> u8 {
  claim cli.read<Options> called and (run called) == (cli.read<Options> returned _)
  claim if run returned false or run failed _ { result != 0 }
  claim if run returned true { result == 0 }

  options = cli.read<Options>("flightroute", reject_repeats: true) catch e { return cli.report(e) }
  passed = run(options) catch e {
    io.print_error("flightroute: {printf.replace_control_chars(e.message)}")
    return bad_input
  }

  if passed { 0 } else { route_refused }
}

fn run(options: Options) -> Bool {
  claim if succeeds {
    interpret called and result == not (interpret returned :refused(_))
  }

  claim before Flight.of(_, _, wants_return) { wants_return == options.wants_return }
  claim before fit.advise(_, _, wants_return) { wants_return == options.wants_return }

  known = load(options.waypoints, text => Waypoints.parse(text))
  charts = Charts {
    waypoints: known,
    airways: load(options.airways, text => Airways.parse(text, known)),
  }

  if options.route.is_empty() { return answer_input(charts, options) }
  answer(options.route.join(" "), 1, charts, options)
}

// Bytes that aren't UTF-8 do no harm in a comment, and `parse` refuses them anywhere else.
fn load<T: Owned>(file: cli.File, parse: fn(Str) -> T fails BadRow) -> T {
  bytes = io.read(file.path()) catch e { fail BadInput { message: "{e.unquoted()}" } }
  parse(bytes.utf8_lossy()) catch e {
    fail BadInput { message: "{file.text()}:{e.line}: {e.message}" }
  }
}

// Answers each line of standard input as it arrives, and returns whether every route passed.
fn answer_input(charts: Charts, options: Options) -> Bool {
  claim if succeeds {
    interpret called and result == not (interpret returned :refused(_))
  }

  is_typed = Terminal.is_terminal(:input)
  if is_typed {
    io.print_error("Type a route on each line, and Ctrl-D to finish.")
  }

  var line = 0, has_route = false, all_passed = true
  io.each_stdin_line(bytes => {
    piece = bytes.utf8_lossy()
    for text in rows.split_at_returns(piece) {
      line += 1

      // Only a whole line can be a comment, so that a stray # can't hide the rest of a route.
      if text.is_blank() or text.trim_start().starts_with("#") { continue }

      if has_route and not is_typed { Console.print("") }
      if not is_typed { Console.print("Line {line}: {shown_route(text)}") }
      has_route = true
      if not answer(text, line, charts, options) { all_passed = false }
    }
  }) catch e {
    fail BadInput { message: "{e.unquoted()}" }
  }

  // An empty pipe mustn't look like a route that passed.
  if not has_route { fail BadInput { message: "no route was given" } }
  all_passed
}

fn shown_route(text: Str) -> Text { printf.replace_control_chars(text.words().list().join(" ")) }

// Prints the whole answer to one route, and returns whether it passed.
fn answer(text: Str, line: Int, charts: Charts, options: Options) -> Bool {
  :refused(out_of_band) = interpret(text, line, charts, options.wants_return) else return true

  // On standard input there may be several routes, so the output says which were refused.
  if options.route.is_empty() { Console.print("Refused") }
  if options.fit and out_of_band is some(stages) {
    advice = fit.advise(stages, charts, options.wants_return)
    for advice_line in report.advice_lines(advice) { Console.print(advice_line) }
  }

  false
}

// Prints the route's legs and warnings, or its errors.
fn interpret(text: Str, line: Int, charts: Charts, wants_return: Bool) -> Verdict {
  claim Route.parse called and (Flight.of called) == (Route.parse returned _)
  claim (result is :passed) == (Flight.of returned _)
  claim before Flight.of(planned, _, _) { Route.parse(text) returns parsed and parsed == planned }
  claim (result is :passed) == (report.leg_table called)
  claim result is :passed or Console.print never called

  passed = Flight.of(Route.parse(text), charts, wants_return) catch e {
    Refusal { errors, out_of_band } = match take e {
      Diagnostic(error) => Refusal { errors: [route.first_mistake(text, error, charts)] }
      Refusal(refusal) => refusal
    }

    for error in errors { io.print_error(error.render("error", text, line)) }
    return :refused(out_of_band)
  }

  for warning in warnings_for(passed, charts) {
    io.print_error(warning.render("warning", text, line))
  }

  Console.print(report.leg_table(passed, charts.waypoints))
  :passed
}
