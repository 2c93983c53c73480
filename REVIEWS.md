# Reviews

## 2027-01-06, of commit 2dcb365

**No bug found.**

### What I tried
All of it was on the built program.
- A model of my own, on 100,000 routes in 2,500 random worlds, with `--fit`, and both with and
  without `--return`. Every table, offer and exit code matched, as did the number of errors and
  warnings. The worlds had ties, gaps, the pole, the date line, and names like `FL240` and `DCT1`.
  The model flattened humps and dips in a random order.
- 400,000 lines of junk, with bad UTF-8, control characters and mixed line endings. Altitudes from
  `0FT` to the largest that can be read. Nothing crashed.
- Files that were empty, swapped, doubled, cut short, in UTF-16, behind a link, from a pipe, or
  emptied during a run. Routes typed at a terminal, and the program piped into itself.
- 300,000 waypoints, with 10,000 to 14,000 routes in a run. The slowest run took 7 s, where each
  route chose among 2,000 namesakes.

### For the owner to decide
These follow README.md and NOTES.md, but could hurt a user. Routes use the files in sample/, unless
others are given.
1. **`--fit --return` can offer a route that `--return` refuses.** `ALPHA/FL350 L9 ECHO` is offered
   `ALPHA/FL270 L9 ECHO`, with no hint that it can't be flown home. Pasted back with `--return`,
   it's refused for the one-way segment from BRAVO to CHARL. NOTES.md has this as an open question.
2. **A direct hop can go against a one-way segment, and exit with 0.**
   `--return BRAVO/FL240 DCT CHARL` does so on the way back, which the dispatcher never wrote. The
   only sign is a warning on standard error, so a saved table doesn't show it. You settled this rule
   before `--return` existed.
3. **An offer can move a direct hop out of a band, without saying so.** With the segments
   `L1 A.X B.X both FL100 FL200` and `L2 B.X C.X both FL250 FL400`, the route `A/FL300 L1 B DCT C`
   is offered `Steady: A/FL200 L1 B DCT C`. Its direct hop was inside L2's band, and is now below
   it. The warning only comes when the offer is pasted back.
4. **A file that's cut short inside its last number is accepted.** If `BRAVO.EG 51.5 -0.5` is cut to
   `BRAVO.EG 51.5 -0`, then `ALPHA/FL240 DCT BRAVO` passes with 74.7 NM instead of 56.1. Only the
   missing line ending gives it away, and a file written by hand often has none.

### Harmless
`ALPHA/FL240 L9 NOPE/FL24X DCT GOLF` is blamed on `FL24X`, though by NOTES.md the unknown `NOPE`
would come first. Both are mistakes, so the error still points to one.

## 2027-01-06, second review, of commit e0a57ad

**No bug found.**

### What I tried
All of it was on the built program, and in places where the review above didn't look.
- The text of each message, where that review counted them. A model of my own predicted both outputs
  for 120,000 routes in 2,000 worlds, with and without `--return`. Every line number, column,
  pointer, shortened route, candidate, segment and warning matched, and so did their order. The
  input had tabs, comments, blank lines and each kind of line ending. This model left out `--fit`.
- About 40 odd command lines: options among the route's words, `--`, `--return=false`, empty
  arguments, and file names with spaces, a dash or bad UTF-8.
- Routes with a byte order mark, sent a byte at a time, or sent by a program that waits for each
  answer. A full disk, and closed input and output.
- `--fit` on a hump just under and just over 100 NM that includes a direct hop, and on bands at
  both ends of the range. Antipodes, and coordinates such as `51,5`, `51.5N` and `nan`.
- Lopsided data, each 100,000 strong: airways at one waypoint, airways between one pair, tied
  namesakes, and waypoints of a shuffled, broken or looped airway. No run took over 5 s, except for
  2,000,000 routes, which took 30 s and no more memory than 100,000.

### For the owner to decide
These follow README.md and NOTES.md, but could hurt a user. The four above are still open.
1. **A direct hop's warning only covers a single segment.** With
   `L1 A.X B.X oneway FL100 FL200` and `L1 B.X C.X oneway FL100 FL200` in a straight line,
   `C/FL350 DCT A` flies over both, the wrong way and too high. It passes with no warning, though
   `C/FL350 DCT B DCT A` is warned about each.
2. **A route can fly through a waypoint with the name written, and go on to its namesake.** Take
   `A.X 0 0`, `Q.N 0 3`, `B.X 1 2` and `Q.F 1 0`, joined in that order by L1. `A/FL240 L1 Q` passes
   through Q.N after 180.1 NM, and ends at Q.F after 385.1 NM, since Q.F is nearer to A in a
   straight line. Only the table shows that there was a choice.
3. **A direct hop takes any altitude.** With sample/, `ALPHA/FL2400 DCT GOLF` passes at 240,000
   feet, though it's surely a slip for `FL240` or `2400FT`.

### Harmless
- If standard output can't be written, the program says so and exits with 101, a code that
  README.md doesn't list. If standard error can't be, a warning is lost and the exit code is still 0.
- A route on standard input that ends with a lone CR isn't answered until an LF or the end of the
  input, so a program that sends one and waits gets no answer.
