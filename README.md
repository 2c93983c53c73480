# Flight Route String Expander

Expands a one-line flight route into every leg flown, works out which waypoint a shared name means,
and points to the tokens that break a direction or an altitude restriction.

`stet build` writes the program to tmp/main. Give it a waypoints file, an airways file and a route:

    $ tmp/main -w sample/waypoints.txt -a sample/airways.txt ALPHA/FL240 L9 DELTA/9000FT DCT ECHO
    LEG  FROM      TO        VIA    NM  ALTITUDE
      1  ALPHA.EG  BRAVO.EG  L9   56.1  FL240
      2  BRAVO.EG  CHARL.EG  L9   63.9  FL240
      3  CHARL.EG  DELTA.LF  L9   71.2  FL240
      4  DELTA.LF  ECHO.LF   DCT  63.1  9000FT
    Total: 4 legs, 254.2 NM

    $ tmp/main -w sample/waypoints.txt -a sample/airways.txt ECHO/FL240 L9 ALPHA
    1:12: error: leg CHARL.EG to BRAVO.EG runs against the one-way segment L9 BRAVO.EG -> CHARL.EG
      ECHO/FL240 L9 ALPHA
                 ^^
      the segment is on line 4 of the airways file

With no route on the command line, it answers each line of standard input, typed or piped. Legs go
to standard output, and errors to standard error with their line and column. It exits with 0 if
every route passed, 1 if one was refused, and 2 for a bad file or command line.

## Routes

    route    = waypoint "/" altitude { via waypoint [ "/" altitude ] } via waypoint
    via      = airway | "DCT"
    waypoint = name [ "." region ]
    altitude = "FL" digits | digits "FT"

- Spaces or tabs separate waypoints from airways. Names, regions and airways are ASCII letters and
  digits, in either case, and can't be `DCT`.
- An airway stands for all of its segments between the two waypoints.
- `DCT` is a direct hop. It uses no airway, so it has no direction or band. You get a warning if it
  joins the two ends of a segment, and no segment between them would have allowed it.
- An altitude holds from its waypoint until the next change. `FL240` is `24000FT`. To change partway
  along an airway, name the airway again: `ALPHA/FL240 L9 CHARL/FL300 L9 ECHO`.
- An altitude may be at most `FL999`, which is `99900FT`, and leading zeros don't matter. A higher
  one is a mistake in the notation, on any kind of hop, and gets no offer from `--fit`.
- If a waypoint or its region is unknown, and its altitude is also malformed, empty or too high, the
  error points to the waypoint, which comes first.

A shared name means the waypoint that's on the airways before and after it. If that leaves several,
it means the one nearest to the previous waypoint in the line. If they tie, or nothing comes before,
the route stops, and you choose by adding a region:

    $ tmp/main -w sample/waypoints.txt -a sample/airways.txt FOXTR/FL300 DCT HOTEL
    1:17: error: HOTEL could be 2 waypoints, and they're equally near to FOXTR.EH
      FOXTR/FL300 DCT HOTEL
                      ^^^^^
      write one of these instead:
        HOTEL.EH  53.0000  4.0000  60.0 NM
        HOTEL.EB  51.0000  4.0000  60.0 NM

The nearest in a straight line needn't be the first along the airway. So in a route that passes, a
hop gets one warning if it ends at a name with no region, and has another waypoint of that name
strictly between its ends. The warning points to the name, and gives the waypoint chosen and the
first namesake flown through. It comes among the way out's other warnings, in the order flown.

    1:12: warning: Q means Q.F, but the hop flies through Q.N first
      A/FL240 L1 Q
                 ^
      add a region to say which you mean

## Altitudes that fit

With `--fit`, a route that's refused only for its bands also gets corrected routes to paste back.
It's still refused, with the same errors and exit code. The offers go to standard output, after any
`Refused` line. Every other route, including one that also breaks a direction, is answered as usual.

    $ tmp/main --fit -w sample/waypoints.txt -a sample/airways.txt ALPHA/FL350 L9 ECHO 2> errors
    Steady: ALPHA/FL270 L9 ECHO
      254.2 NM at another altitude
    Stepped: ALPHA/FL350 L9 BRAVO/FL270 L9 CHARL/FL350 L9 ECHO
      63.9 NM at another altitude

- A *stretch* is the legs from one written altitude up to the next. Its *levels* are that altitude
  plus or minus any multiple of 2,000 feet, up to `FL999`. A leg allows the levels inside its band,
  and a direct hop allows them all. If any leg allows none, there's no offer, and each such leg gets
  a line, in the order flown: `No fit: leg BRAVO.EG to CHARL.EG`.
- **Steady** flies each stretch at the level nearest to its written altitude that all its legs
  allow. It's left out if some stretch has none.
- **Stepped** gives each leg its own nearest level, and then flattens short humps and dips. A run of
  legs at one level moves if it's under 100 NM, and the legs on either side are in its stretch, and
  are both lower or both higher. It moves to the nearer of their levels, if all its legs allow that,
  and this repeats until no run can move. The offer is left out if it's the same as the steady one.

Under each offer is the distance of the legs that aren't at the height you wrote. An offer keeps
your waypoints and airways, and adds one of each where the height changes partway along a hop. It
has an altitude at the start and at each change, in its stretch's unit, and a region for each shared
name.

## The way back

With `--return`, the table goes on with the same legs in the opposite order. Each has its ends
swapped, and keeps its airway or `DCT`, its distance and its altitude. The total counts both ways.

    $ tmp/main --return -w sample/waypoints.txt -a sample/airways.txt ALPHA/FL240 L9 BRAVO/9000FT DCT GOLF
    LEG  FROM      TO        VIA     NM  ALTITUDE
      1  ALPHA.EG  BRAVO.EG  L9    56.1  FL240
      2  BRAVO.EG  GOLF.ED   DCT  280.2  9000FT
      3  GOLF.ED   BRAVO.EG  DCT  280.2  9000FT
      4  BRAVO.EG  ALPHA.EG  L9    56.1  FL240
    Total: 4 legs, 672.5 NM

- A route that's refused on the way out is answered as usual, with the same errors and offers.
- The way back has to pass too, so a route along a one-way segment is refused. The error points to
  the airway.
- No altitude mends that, so an offer from `--fit` along such a segment only passes without
  `--return`. With both options, the last offer and its distance are followed by a line for each leg
  that would come back against a one-way segment, in the order flown back:
  `No way back: leg CHARL.EG to BRAVO.EG`. A direct hop never gets one, and nor does a route with no
  offer. An offer that comes with no such line passes with `--return` too.
- The way out's warnings aren't repeated. A direct hop can get a new one, if it comes back against a
  one-way segment. The way back adds none about namesakes.

## Files

Both have a row on each line, with spaces or tabs between fields. `#` starts a comment.

    # NAME.REGION  LATITUDE  LONGITUDE
    ALPHA.EG       51.5      -2.0

Coordinates are decimal degrees, with north and east positive. A region is any label that tells
waypoints of the same name apart.

    # AIRWAY  FROM      TO        DIRECTION  LOWEST  HIGHEST
    L9        ALPHA.EG  BRAVO.EG  both       5000FT  FL460
    L9        BRAVO.EG  CHARL.EG  oneway     FL100   FL280

`oneway` allows only FROM to TO, and a band includes both of its limits, which may be above `FL999`.
Segments may come in any order. An airway may have gaps, but it may not fork, loop or join the same
two waypoints twice.

## Limits

- A direct hop over several segments gets no warning.
- An offer's direct hops are only warned about once it's pasted back.
- A file that's cut short inside its last number can't be detected.
- A piped route that ends with a lone CR waits for an LF or the end of the input.
- If standard output can't be written, the exit code is 101. But a run that refuses a route can
  still exit with 1, and a pipe that's closed early, as by `| head`, ends the run with 141.

## What's proved, and what's only tested

The proofs cover how a route is worked out and judged. Most of the reading that comes before that,
and the printing that comes after, is only tested.

Proved, for all files and routes:
- **Restrictions.** In a route that passes, each leg along an airway is a segment of that airway,
  and neither runs against its direction nor leaves its band.
- **The ceiling.** No route that passes, and no offer, has a leg above 99,900 feet.
- **Legs.** They join up, and go through the route's waypoints in order, from the first to the last.
  A hop follows the airway named and never doubles back, and `DCT` is one leg. Each hop has the last
  altitude written before it.
- **Names.** A name means a waypoint that has that name and any region written, and is on the
  adjoining airways. If several fit, it means the nearest to the previous waypoint, which has to win
  by more than a meter, in whole meters. If they tie, or nothing comes before, the route is refused,
  and the candidates are just those still in the running.
- **No false refusals.** A route that has been read passes if its names are settled, each hop leads
  to a different waypoint that its airway can reach, and no leg breaks a restriction.
- **The way back.** It has the way out's legs in the opposite order, with their ends swapped, and
  with the same airways and altitudes. `--return` doesn't change a refusal of the way out. If the
  way out passes, the way back is refused if it uses a one-way segment, and never otherwise.
- **Errors.** Once a route's legs are known, each broken restriction gets one error, in the order
  flown, and there are no others. The way back only counts if the way out passes. The error blames
  the airway or the altitude in force, and names the leg and the segment.
- **Warnings.** A direct hop is warned about if it joins the two ends of a segment, and no segment
  between them would allow it. Each of those warnings names a restriction that such a hop would
  break. The way back gets them too, except for those that NOTES.md calls repeats. A hop of the way
  out is warned about if it flies through a namesake of the name that ends it, unless that has a
  region. The warning points to the name, and gives the waypoint chosen and the first namesake.
  There are no other warnings.
- **Offers.** A route qualifies for `--fit` if its way out breaks a band and has no other mistake,
  and never otherwise. It then has an offer, unless some legs allow no level, and then just those
  are named. In an offer, each leg's height is a level that it allows.
- **Files.** If a file is accepted, every row is kept, with each column in its place and each
  segment under its own airway, and nothing is added.
- **The command.** A table of legs is only made for a route that has just passed. Once the command
  line has been accepted, the exit code is 0 only if there was a route and none was refused.

Each offer is also checked as it's made: its text is read back against the same files, without
`--return`, and has to pass with the same legs and airways. It's proved that no offer skips this
check. That the check never fails, which would crash the program, is only tested.
Given that check, it's proved that an offer made with `--return` passes with `--return` if, and only
if, no leg was found to have no way back.

Only tested:
- **Reading.** Splitting text into lines and words, and reading a route's words as names, altitudes
  or `DCT`. That a well-formed file or route is accepted, and that a fork, a loop or a repeated
  segment isn't.
- **Distances.** They're great circles on a sphere, and the same on the way back.
- **Running.** That each route you give is answered, against the files that you name, and that a
  bad command line exits with 2.
- **The table.** That it shows the legs and altitudes that were worked out, both out and back, and
  adds up their distances.
- **Messages.** That the errors, warnings and candidates which were found all get printed, with the
  pointer and the line number in the right place. That a warning is given once, and not more often,
  and that warnings come in the order flown.
- **Other errors.** Those for a mistake in the notation, a file, a name or a hop. For a name or a
  hop, it's proved that the error blames the token that NOTES.md gives, but not that it reaches you
  unchanged.
- **Offers.** Which of the allowed levels each takes, whether there's a steady one, and the distance
  under each. That `--fit` prints them for the routes that qualify, and changes no other output.
  Which legs get a `No way back` line, their order, and that the lines are printed.
- **Spelling.** How a waypoint, an altitude, a segment or an offer is written out.

The proofs don't rule out a crash or an endless loop.

The tests have examples, damaged input, mixed line endings, every wrong order of up to six waypoints,
airways and altitudes, every airways file of up to four rows on four waypoints, and a run with
300,000 waypoints. A plain model also predicts the output and exit code for 15,000 routes in 5,000
random worlds, which lie on the equator, across the date line, around a pole, meters apart or
anywhere at all. It does so for 3,000 more that are drawn to favor hops through a namesake. It
predicts what `--fit` adds for 4,800 routes, 1,200 of them near `FL999`, and each of their offers is
pasted back. It also predicts the answer with `--return` for 4,500 routes, and the advice with both
options for 1,500, whose offers are pasted back with `--return`.
