# Flight Route String Expander

Expands a one-line flight route into every leg flown, works out which waypoint a shared name means,
and points to the tokens that break a direction or an altitude restriction.

`stet build` writes the program to tmp/main. Give it a waypoints file, an airways file and a route:

    $ tmp/main -w sample/waypoints.txt -a sample/airways.txt ALPHA/FL240 L9 DELTA/9000FT DCT ECHO
    LEG  FROM      TO        VIA    NM  ALTITUDE
      1  ALPHA.EG  BRAVO.EG  L9   56.1  FL240
      2  BRAVO.EG  CHARL.EG  L9   63.9  FL240
      3  CHARL.EG  DELTA.LF  L9   71.2  FL240
      4  DELTA.LF  ECHO.LF   DCT  63.1  9000FT
    Total: 4 legs, 254.2 NM

    $ tmp/main -w sample/waypoints.txt -a sample/airways.txt ECHO/FL240 L9 ALPHA
    1:12: error: leg CHARL.EG to BRAVO.EG runs against the one-way segment L9 BRAVO.EG -> CHARL.EG
      ECHO/FL240 L9 ALPHA
                 ^^
      the segment is on line 4 of the airways file

With no route on the command line, it answers each line of standard input, typed or piped. Legs go
to standard output, and errors to standard error with their line and column. It exits with 0 if
every route passed, 1 if one was refused, and 2 for a bad file or command line.

## Routes

    route    = waypoint "/" altitude { via waypoint [ "/" altitude ] } via waypoint
    via      = airway | "DCT"
    waypoint = name [ "." region ]
    altitude = "FL" digits | digits "FT"

- Spaces or tabs separate waypoints from airways. Names, regions and airways are ASCII letters and
  digits, in either case, and can't be `DCT`.
- An airway stands for all of its segments between the two waypoints.
- `DCT` is a direct hop. It uses no airway, so it has no restrictions. You get a warning if it joins
  the two ends of a segment, and no segment between them would have allowed it.
- An altitude holds from its waypoint until the next change. `FL240` is `24000FT`. To change partway
  along an airway, name the airway again: `ALPHA/FL240 L9 CHARL/FL300 L9 ECHO`.

A shared name means the waypoint that's on the airways before and after it. If that leaves several,
it means the one nearest to the previous waypoint in the line. If they tie, or nothing comes before,
the route stops, and you choose by adding a region:

    $ tmp/main -w sample/waypoints.txt -a sample/airways.txt FOXTR/FL300 DCT HOTEL
    1:17: error: HOTEL could be 2 waypoints, and they're equally near to FOXTR.EH
      FOXTR/FL300 DCT HOTEL
                      ^^^^^
      write one of these instead:
        HOTEL.EH  53.0000  4.0000  60.0 NM
        HOTEL.EB  51.0000  4.0000  60.0 NM

## Files

Both have a row on each line, with spaces or tabs between fields. `#` starts a comment.

    # NAME.REGION  LATITUDE  LONGITUDE
    ALPHA.EG       51.5      -2.0

Coordinates are decimal degrees, with north and east positive. A region is any label that tells
waypoints of the same name apart.

    # AIRWAY  FROM      TO        DIRECTION  LOWEST  HIGHEST
    L9        ALPHA.EG  BRAVO.EG  both       5000FT  FL460
    L9        BRAVO.EG  CHARL.EG  oneway     FL100   FL280

`oneway` allows only FROM to TO, and a band includes both of its limits. Segments may come in any
order. An airway may have gaps, but it may not fork, loop or join the same two waypoints twice.

## What's proved, and what's only tested

Proved, of the route and the airways once they've been read:
- In a route that passes, no leg on an airway runs against a one-way segment or outside its band.
- No leg escapes that check. The legs join up, each hop keeps its altitude, and each leg of a hop
  along an airway is a segment of that airway.
- Once a route has been expanded, it's refused only if a leg does break a restriction.
- Given the distances to a name's candidates, one wins only if it's nearer than all the others.

Only tested, by examples, damaged input, a plain model on 5,000 random worlds and a run with 300,000
waypoints: reading the files and the route, linking segments into airways, finding a name's
candidates, that a hop is expanded whenever its airway joins its ends, distances (great circles on a
sphere, in nautical miles), warnings, which token an error points to, and all that's printed.
