// The command: it reads the files and the route, and prints the legs or the errors.
import cli
import io
import printf
import ./airways { Airways }
import ./charts { Charts }
import ./diagnostic { Diagnostic }
import ./plan { Plan }
import ./report
import ./route { Route }
import ./rows { BadRow }
import ./waypoints { Waypoints }

const route_refused: u8 = 1
const bad_input: u8 = 2

// Expands a flight route into its legs, and checks their directions and altitudes.
// A route looks like this: ALPHA/FL240 L9 CHARL/FL300 UN5 FOXTR DCT HOTEL.EH
data Options {
  waypoints: cli.File,  // rows of NAME.REGION LATITUDE LONGITUDE
  airways: cli.File,    // rows of AIRWAY FROM TO oneway|both LOWEST HIGHEST
  route: List<Text>,    // the route, with or without quotes
}

Options is cli.Cli {
  waypoints as "-w --waypoints", airways as "-a --airways", route as "ROUTE"
}

type BadInput { message: Text }

fn main() -> u8 {
  options = cli.read<Options>("flightroute", reject_repeats: true) catch e { return cli.report(e) }
  passed = run(options) catch e {
    io.print_error("flightroute: {printf.replace_control_chars(e.message)}")
    return bad_input
  }

  if passed { 0 } else { route_refused }
}

fn run(options: Options) -> Bool {
  known = load(options.waypoints, text => Waypoints.parse(text))
  loaded = Charts {
    waypoints: known,
    airways: load(options.airways, text => Airways.parse(text, known)),
  }

  interpret(options.route.join(" "), 1, loaded)
}

// Bytes that aren't UTF-8 do no harm in a comment, and `parse` refuses them anywhere else.
fn load<T: Owned>(file: cli.File, parse: fn(Str) -> T fails BadRow) -> T {
  bytes = io.read(file.path()) catch e { fail BadInput { message: "{e.unquoted()}" } }
  parse(bytes.utf8_lossy()) catch e {
    fail BadInput { message: "{file.text()}:{e.line}: {e.message}" }
  }
}

// Prints the route's legs or its errors, and returns whether it passed.
fn interpret(text: Str, line: Int, loaded: Charts) -> Bool {
  passed = Plan.of(Route.parse(text), loaded) catch e {
    errors: List<Diagnostic> = match e {
      Diagnostic(error) => [error]
      plan.Refusal(refusal) => refusal.errors
    }

    for error in errors { io.print_error(error.render("error", text, line)) }
    return false
  }

  Console.print(report.leg_table(passed, loaded.waypoints))
  true
}
