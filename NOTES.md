# Notes

## Rules that must always hold
1. No route passes if a leg runs against a one-way segment, or is below or above its segment's band,
   even a leg that I never spelled out. A direct hop lies on no segment, and only gets a warning.
2. No route passes, and none is offered, with a leg above 99,900 feet.
3. The legs are the route that I wrote: they join up from my first waypoint to my last, along the
   airways that I named, at the altitudes that I gave.
4. A shared name means the waypoint on the adjoining airway, or otherwise the nearest to the
   previous position. If that doesn't settle it, I'm shown the candidates, and nothing is guessed.
5. In a route that passes, I'm always warned if a hop flies through a namesake of the name that
   ends it, unless I wrote the region.
6. Each error points to the token responsible. I'm only told that a leg breaks a restriction when it
   does, and then the segment is named.
7. `--fit` never changes whether a route passes, its table, its errors or its warnings. It always
   adds an offer for a route that's refused only for its bands, unless a leg allows no level.
8. Every offer passes when I paste it back with the same files, and flies the same legs, between the
   same waypoints and along the same airways, as the route that I wrote. An offer from
   `--fit --return` passes with `--return` if, and only if, it came with no `No way back` line.
9. With `--return`, the way back goes through the very waypoints of the way out, in the opposite
   order, even where a name is shared, and each leg has the altitude that it had going out.

## Other rules

### Input
- In the files and on standard input, a line can end with LF, CR LF or a lone CR.
- A mistake anywhere in either file stops the run, even if the route doesn't use that row.
- On standard input, blank lines and lines that begin with `#` are skipped, and a refused route
  doesn't stop the later ones. Input with no route at all exits with 2.

### Names and legs
- Directions, bands and gaps play no part in choosing among waypoints that share a name. So if the
  nearer one is beyond a gap in the airway, the route is refused for the gap until a region is
  written.
- Candidates tie if their distances, rounded to meters, are at most a meter apart. They're listed in
  the waypoints file's order.
- A hop that ends where it began is refused, even if another waypoint has the same name.
- Each leg has one altitude, and no climb is checked.
- The total is added up before rounding, so it can differ a little from the sum of the legs shown.

### Errors and warnings
- Every broken restriction is reported, in the order flown. Any other mistake stops the route at
  once, before its restrictions are checked.
- A wrong direction is blamed on the airway's token, and a band on the altitude in force, however
  far back that was written. If a waypoint isn't on an airway, whichever is written second is blamed.
  A gap or an unknown airway is blamed on the airway, and an unknown or unsettled name, or a hop
  that goes nowhere, on that waypoint.
- If a line breaks the notation, the first name up to there that isn't a known waypoint or airway,
  whichever its place calls for, is blamed. So a missing or extra word is found where it is.
- A direct hop's warnings come in the order that the airways file first names their airways.
- An error or a warning about the way back points to the airway, `DCT` or altitude that was written
  for the way out, and says that it's the way back.
- A warning for the way back is a repeat, and is left out, if any hop of the way out was warned about
  the same segment's direction, or about its band at the same height.

### Offers
- An offer compares heights and not units, so going from `FL240` to `24000FT` isn't a change.
- The warnings that its direct hops would get play no part in choosing an offer's heights.
