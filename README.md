# Flight Route String Expander

This is a terminal command for flight dispatchers. You write a route as one short line, and it lists
every leg flown, with its distance and altitude. If a leg would go the wrong way, or fly too high or
too low, it refuses the route and points to the word responsible.

## Words used here

- A **waypoint** is a named position on the map. Several can share a name, and each is then a
  **namesake** of the others. A **region** tells them apart, as in `DELTA.LF` and `DELTA.EG`.
- An **airway** is a named chain of waypoints, such as `L9`.
- A **segment** is one link of an airway, between two neighboring waypoints. It may be one-way.
- A segment's **band** is the range of altitudes that it allows, from the lowest to the highest. Its
  direction and its band are its **restrictions**.
- A **hop** is one step of the route that you write, from one waypoint to the next one that you
  name. It follows an airway, or else it's a **direct hop**, which is written `DCT`.
- A **leg** is one step of the route that's flown. A hop along an airway has a leg for each segment
  that it covers, and a direct hop is one leg.

## Running it

Run `stet build`, which writes the program to tmp/main. Then give it a waypoints file, an airways
file and a route. The examples here run from the project's top folder.

This route starts at ALPHA at 24,000 feet, and follows L9 to DELTA. There it changes to 9,000 feet,
and goes directly to ECHO. Its two hops make four legs, whose distances are in nautical miles (NM).

    $ tmp/main -w sample/waypoints.txt -a sample/airways.txt ALPHA/FL240 L9 DELTA/9000FT DCT ECHO
    LEG  FROM      TO        VIA    NM  ALTITUDE
      1  ALPHA.EG  BRAVO.EG  L9   56.1  FL240
      2  BRAVO.EG  CHARL.EG  L9   63.9  FL240
      3  CHARL.EG  DELTA.LF  L9   71.2  FL240
      4  DELTA.LF  ECHO.LF   DCT  63.1  9000FT
    Total: 4 legs, 254.2 NM

A route that's refused gets errors in place of its legs. Each begins with a line and a column.

    $ tmp/main -w sample/waypoints.txt -a sample/airways.txt ECHO/FL240 L9 ALPHA
    1:12: error: leg CHARL.EG to BRAVO.EG runs against the one-way segment L9 BRAVO.EG -> CHARL.EG
      ECHO/FL240 L9 ALPHA
                 ^^
      the segment is on line 4 of the airways file

With no route on the command line, the program answers each line of standard input, typed or piped.
Legs go to standard output, and errors and warnings go to standard error. It exits with 0 if every
route passed, with 1 if one was refused, and with 2 for a bad file or command line.

## The two files

Both files have a row on each line, with spaces or tabs between its fields. `#` starts a comment.

The waypoints file has a row for each waypoint. Coordinates are decimal degrees, with north and east
positive. A region can be any label that tells waypoints of the same name apart.

    # NAME.REGION  LATITUDE  LONGITUDE
    ALPHA.EG       51.5      -2.0

The airways file has a row for each segment.

    # AIRWAY  FROM      TO        DIRECTION  LOWEST  HIGHEST
    L9        ALPHA.EG  BRAVO.EG  both       5000FT  FL460
    L9        BRAVO.EG  CHARL.EG  oneway     FL100   FL280

`oneway` allows only FROM to TO. A band includes both of its limits, which may be above `FL999`.
Segments may come in any order. An airway may have gaps, but it may not fork, loop or join the same
two waypoints twice.

## Writing a route

A route alternates waypoints with airways or `DCT`, and its first waypoint has an altitude. In this
grammar, square brackets mark what's optional, and braces mark what may be repeated or left out.

    route    = waypoint "/" altitude { via waypoint [ "/" altitude ] } via waypoint
    via      = airway | "DCT"
    waypoint = name [ "." region ]
    altitude = "FL" digits | digits "FT"

- Spaces or tabs separate waypoints from airways. Names, regions and airways are ASCII letters and
  digits, in either case, and can't be `DCT`.
- An airway stands for all of its segments between the two waypoints.
- An altitude is in feet, or is a flight level, which counts hundreds of feet. `FL240` is `24000FT`.
- An altitude holds from its waypoint until the next change. To change partway along an airway, name
  the airway again, as in `ALPHA/FL240 L9 CHARL/FL300 L9 ECHO`.
- The ceiling is `FL999`, which is `99900FT`, and leading zeros don't matter. A higher altitude is a
  mistake in the notation, on any kind of hop, and gets no offer from `--fit`.
- If a waypoint or its region is unknown, and its altitude is also malformed, empty or too high, the
  error points to the waypoint, which comes first.

### Shared names

A shared name means the waypoint that's on the airways before and after it. If that leaves several,
it means the one nearest to the previous waypoint in the line. If they tie, or nothing comes before,
the route is refused, and you choose by adding a region.

    $ tmp/main -w sample/waypoints.txt -a sample/airways.txt FOXTR/FL300 DCT HOTEL
    1:17: error: HOTEL could be 2 waypoints, and they're equally near to FOXTR.EH
      FOXTR/FL300 DCT HOTEL
                      ^^^^^
      write one of these instead:
        HOTEL.EH  53.0000  4.0000  60.0 NM
        HOTEL.EB  51.0000  4.0000  60.0 NM

### Warnings

A route that passes can get two kinds of warning, which come together in the order flown.

The first is about a direct hop, which uses no airway, and so has no restrictions. You're warned if
it joins the two ends of a segment, and no segment between them would have allowed it.

The second is about a shared name, since the nearest waypoint in a straight line needn't be the
first along the airway. A hop gets one warning if it ends at a name with no region, and has a
namesake of that waypoint strictly between its ends. The warning points to the name, and gives the
waypoint chosen and the first namesake flown through. In the files of this example, L1 runs from A.X
through Q.N and B.X to Q.F, but Q.F is nearer to A.X than Q.N is.

    $ tmp/main -w sample/namesake/waypoints.txt -a sample/namesake/airways.txt A/FL240 L1 Q
    1:12: warning: Q means Q.F, but the hop flies through Q.N first
      A/FL240 L1 Q
                 ^
      add a region to say which you mean
    LEG  FROM  TO   VIA     NM  ALTITUDE
      1  A.X   Q.N  L1   180.1  FL240
      2  Q.N   B.X  L1    84.9  FL240
      3  B.X   Q.F  L1   120.1  FL240
    Total: 3 legs, 385.1 NM

## Finding altitudes that fit

With `--fit`, a route that's refused only for its bands also gets *offers*, which are corrected
routes that you can paste back. It's still refused, with the same errors and exit code. The offers
go to standard output, after the `Refused` line that a route from standard input gets. Every other
route, including one that also breaks a direction, is answered as usual.

This example hides the errors, to show just the offers.

    $ tmp/main --fit -w sample/waypoints.txt -a sample/airways.txt ALPHA/FL350 L9 ECHO 2> /dev/null
    Steady: ALPHA/FL270 L9 ECHO
      254.2 NM at another altitude
    Stepped: ALPHA/FL350 L9 BRAVO/FL270 L9 CHARL/FL350 L9 ECHO
      63.9 NM at another altitude

A *stretch* is the legs from one written altitude up to the next, even if that repeats the same
height. Its *levels* are its altitude plus or minus any multiple of 2,000 feet, up to `FL999`. A leg
allows the levels inside its band, and a direct hop allows them all.

- The **steady** offer flies each stretch at the level nearest to its written altitude that all its
  legs allow. It's left out if some stretch has no such level.
- The **stepped** offer gives each leg its own nearest level, and then flattens short humps and
  dips. A run of legs at one level moves if it's under 100 NM, and the legs on either side are in
  its stretch, and are both lower or both higher. It moves to the nearer of their levels, if all its
  legs allow that, and this repeats until no run can move. The offer is left out if it's the same as
  the steady one.
- If any leg allows no level, there's no offer. Each such leg gets a line in the order flown, such
  as `No fit: leg BRAVO.EG to CHARL.EG`.

Under each offer is the distance of the legs that aren't at the height you wrote. An offer keeps
your waypoints and airways, and adds one of each where the height changes partway along a hop. It
has an altitude at the start and at each change, in its stretch's unit, and a region for each shared
name.

## Checking the way back

With `--return`, the table goes on with the same legs in the opposite order. Each has its ends
swapped, and keeps its airway or `DCT`, its distance and its altitude. The total counts both ways.

    $ tmp/main --return -w sample/waypoints.txt -a sample/airways.txt ALPHA/FL240 L9 BRAVO/9000FT DCT GOLF
    LEG  FROM      TO        VIA     NM  ALTITUDE
      1  ALPHA.EG  BRAVO.EG  L9    56.1  FL240
      2  BRAVO.EG  GOLF.ED   DCT  280.2  9000FT
      3  GOLF.ED   BRAVO.EG  DCT  280.2  9000FT
      4  BRAVO.EG  ALPHA.EG  L9    56.1  FL240
    Total: 4 legs, 672.5 NM

- A route that's refused on the way out is answered as usual, with the same errors and offers.
- The way back has to pass too, so a route along a one-way segment is refused. The error points to
  the airway.
- No altitude mends that, so an offer from `--fit` along such a segment only passes without
  `--return`. With both options, the last offer and its distance are followed by a line for each leg
  that would come back against a one-way segment, in the order flown back, such as
  `No way back: leg CHARL.EG to BRAVO.EG`. A direct hop never gets one, and nor does a route with no
  offer. An offer that comes with no such line passes with `--return` too.
- The way out's warnings aren't repeated. A direct hop can get a new one, if it comes back against a
  one-way segment. The way back adds none about namesakes.

## Limits

- A direct hop over several segments gets no warning.
- An offer's direct hops are only warned about once it's pasted back, at their new heights.
- A file that's cut short inside its last number can't be detected.
- A piped route that ends with a lone CR waits for an LF or the end of the input.
- If standard output can't be written, the exit code is 101. But a run that refuses a route can
  still exit with 1, and a pipe that's closed early, as by `| head`, ends the run with 141.

## What's proved, and what's only tested

What's proved holds for all files and routes. What's tested has only been tried on many of them.

**The main thing to rely on is that no route passes with a leg that runs against a one-way segment,
leaves its band or is above the ceiling.** That's proved, and so is the way that a route becomes
legs. Most of the reading that comes before that, and the printing that comes after, is only tested.
The proofs don't rule out a crash or an endless loop.

The rest of this section takes one subject at a time.

### Whether a route passes

- **Proved:** In a route that passes, each leg along an airway is a segment of that airway, and
  keeps to its direction and its band. No leg of it is above 99,900 feet.
- **Proved:** A route that has been read does pass if its names are settled, each hop leads to a
  different waypoint that its airway can reach, and no leg breaks a restriction.
- **Proved:** A table of legs is only made for a route that has just passed. Once the command line
  has been accepted, the exit code is 0 only if there was a route and none was refused.
- **Only tested:** Each route that you give is answered, against the files that you name. A bad
  command line exits with 2.

### The legs

- **Proved:** The legs join up, and go through the route's waypoints in order, from first to last.
- **Proved:** A hop follows the airway named and never doubles back, and `DCT` is one leg. Each hop
  has the last altitude written before it.
- **Only tested:** Distances are great circles on a sphere. The table shows the legs and altitudes
  that were worked out, and adds up their distances.

### Names

- **Proved:** A name means a waypoint that has that name and any region written, and is on the
  adjoining airways.
- **Proved:** If several fit, it means the nearest to the previous waypoint, which has to win by
  more than a meter, in whole meters. If they tie, or nothing comes before, the route is refused,
  and the candidates are just those still in the running.

### Errors and warnings

- **Proved:** Once a route's legs are known, each broken restriction gets one error, in the order
  flown, and there are no others. The error blames the airway or the altitude in force, and names
  the leg and the segment.
- **Proved:** Each hop of the way out that earns one of the two warnings gets it, and no warning is
  given that wasn't earned. A direct hop's warning names a restriction that it would break. A
  warning about a namesake points to the name, and gives the waypoint chosen and the first namesake.
- **Proved:** An error about a name or a hop blames the word that NOTES.md gives. That it reaches
  you unchanged is only tested.
- **Only tested:** The errors for a mistake in the notation or in a file are right, and so is the
  wording of those about a name or a hop.
- **Only tested:** The errors, warnings and candidates that were found all get printed, with the
  pointer and the line number in the right place. Warnings come once each, in the order flown.

### Offers

- **Proved:** A route qualifies for `--fit` if its way out breaks a band and has no other mistake,
  and never otherwise. It then has an offer, unless some legs allow no level, and then just those
  are named.
- **Proved:** In an offer, each leg's height is a level that it allows, and so isn't above 99,900
  feet.
- **Checked on every call:** Each offer's text is read back against the same files, without
  `--return`, and has to pass with the same legs and airways. It's proved that no offer skips this
  check. That the check never fails, which would crash the program, is only tested.
- **Only tested:** An offer takes the levels described above, and has the right distance under it.
  There's a steady one just when there should be. `--fit` prints the offers for the routes that
  qualify, and changes no other output.

### The way back

- **Proved:** It has the way out's legs in the opposite order, with their ends swapped, and with the
  same airways and altitudes.
- **Proved:** `--return` doesn't change a refusal of the way out. If the way out passes, the way
  back is refused if it uses a one-way segment, and never otherwise. Its errors are then as above.
- **Proved:** Its direct hops get their warnings, except for those that NOTES.md calls repeats.
- **Proved, given the check of each offer:** An offer made with `--return` passes with `--return`
  if, and only if, no leg was found to have no way back.
- **Only tested:** The table shows the way back, with the same distances. The right legs get a
  `No way back` line, in the right order, and those lines are printed.

### Reading and writing text

- **Proved:** If a file is accepted, every row is kept, with each column in its place and each
  segment under its own airway, and nothing is added.
- **Only tested:** Text is split into the right lines and words, and a route's words are read as the
  right names, altitudes or `DCT`. A well-formed file or route is accepted, and a fork, a loop or a
  repeated segment isn't.
- **Only tested:** Waypoints, altitudes, segments and offers are written out correctly.

### How it's tested

The tests have examples, damaged input and mixed line endings. They try every wrong order of up to
six waypoints, airways and altitudes, every airways file of up to four rows on four waypoints, and a
run with 300,000 waypoints.

A plain model, which shares no code with the program, also predicts the output and the exit code for
random routes on small random maps. Each offer that those routes get is pasted back.

| Routes | Options | How they're drawn |
|-:|-|-|
| 15,000 | none | on the equator, across the date line, around a pole, meters apart or anywhere |
| 3,000 | none | to favor hops through a namesake |
| 4,500 | `--return` | to favor routes that pass going out |
| 4,800 | `--fit` | with deep bands, and 1,200 of them near `FL999` |
| 1,500 | `--fit --return` | with deep bands |

To check it all, run `stet prove --thorough` and then `stet test --thorough --scripts`.
