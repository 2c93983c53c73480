# Reviews

## 2027-01-06, of commit 2dcb365

**No bug found.**

### What I tried
All of it was on the built program.
- A model of my own, on 100,000 routes in 2,500 random worlds, with `--fit`, and both with and
  without `--return`. Every table, offer and exit code matched, as did the number of errors and
  warnings. The worlds had ties, gaps, the pole, the date line, and names like `FL240` and `DCT1`.
  The model flattened humps and dips in a random order.
- 400,000 lines of junk, with bad UTF-8, control characters and mixed line endings. Altitudes from
  `0FT` to the largest that can be read. Nothing crashed.
- Files that were empty, swapped, doubled, cut short, in UTF-16, behind a link, from a pipe, or
  emptied during a run. Routes typed at a terminal, and the program piped into itself.
- 300,000 waypoints, with 10,000 to 14,000 routes in a run. The slowest run took 7 s, where each
  route chose among 2,000 namesakes.

### For the owner to decide
These follow README.md and NOTES.md, but could hurt a user. Routes use the files in sample/, unless
others are given.
1. **`--fit --return` can offer a route that `--return` refuses.** `ALPHA/FL350 L9 ECHO` is offered
   `ALPHA/FL270 L9 ECHO`, with no hint that it can't be flown home. Pasted back with `--return`,
   it's refused for the one-way segment from BRAVO to CHARL. NOTES.md has this as an open question.
2. **A direct hop can go against a one-way segment, and exit with 0.**
   `--return BRAVO/FL240 DCT CHARL` does so on the way back, which the dispatcher never wrote. The
   only sign is a warning on standard error, so a saved table doesn't show it. You settled this rule
   before `--return` existed.
3. **An offer can move a direct hop out of a band, without saying so.** With the segments
   `L1 A.X B.X both FL100 FL200` and `L2 B.X C.X both FL250 FL400`, the route `A/FL300 L1 B DCT C`
   is offered `Steady: A/FL200 L1 B DCT C`. Its direct hop was inside L2's band, and is now below
   it. The warning only comes when the offer is pasted back.
4. **A file that's cut short inside its last number is accepted.** If `BRAVO.EG 51.5 -0.5` is cut to
   `BRAVO.EG 51.5 -0`, then `ALPHA/FL240 DCT BRAVO` passes with 74.7 NM instead of 56.1. Only the
   missing line ending gives it away, and a file written by hand often has none.

### Harmless
`ALPHA/FL240 L9 NOPE/FL24X DCT GOLF` is blamed on `FL24X`, though by NOTES.md the unknown `NOPE`
would come first. Both are mistakes, so the error still points to one.
