# Reviews

## 2027-01-09, after `--margin`: no bug found

**Tried:**
- About 47,000 runs against a separate model, with a search of every plane and 160-digit angles.
  Every cell of every report matched. The shapes were grids, boxes, measured cartons, plates, prisms
  and points at the ends of 64 bits, with and without `--rock` and `--margin`. Slopes were set one
  last digit to either side of a tipping slope, uphill and down, in each mix of degrees and grades.
  About 2,400 of them were exact ties.
- Twelve shapes of about 100,000 corners, including balls, a drum, a cone, a lens, a needle, a grid
  and a scanned carton. With a margin and `--rock`, the worst took 7 seconds, or 331 MB.
- Margins and slopes at and past their limits, oddly spelled, repeated or missing.
- Files with other line endings, a byte order mark, Latin-1 comments, UTF-16, commented-out corners
  and repeated content. A file cut at every byte, a link, a pipe, a folder, a full disk, closed
  streams, and the report piped back in.

**For the owner to decide.** None of these breaks the spec.
1. **Rocking's momentum isn't counted.** `examples/measured-carton.txt --rock 2 --slope 25.3`
   approves S4, which tips at 25.34° and rocks by 0.70°. It stands on either face, but a real carton
   that rocks downhill from one to the other arrives moving, and might go over. Should `--rock` ask
   for a `--margin`?
2. **A file that's cut short can still get a report.** `head -n -1 examples/leaning-block.txt`, or
   `head -c -2`, with `--slope 12` approves F1 F3 F6 F8 and exits with 0. The whole file approves
   F1 F3 F6 F7. What's left is a valid product, so nothing can tell. The examples put `center`
   first. If it had to come last, a file that had lost a corner would be refused.
3. **A larger `--rock` can lose an approval that a smaller one gives,** as README.md warns. Take the
   corners (x, z) = (-60, 1), (-10, 0), (60, 0), (160, 10), (160, 300) and (-60, 300), each at
   y = ±300, and the center (0, 0, 100). Its bottom passes `--slope 27` with `--rock 2`, and fails
   with `--rock 6`. That errs on the safe side.

## 2027-01-09, a second look: no bug in the code, but an approved side can topple

The last review compared reports with the rules. This one compared the rules with how a body rolls,
and tried the inputs that were left.

**Tried:**
- Rolling about 47,000 random cartons and pebbles in a simulation with no sliding or momentum, from
  every face of each side that rocks, in 72 headings, just under its tipping slope. None toppled.
  A search that bent the shapes toward toppling then found question 1 below.
- 5,000 products that were turned, mirrored, scaled, moved and reordered. All kept their faces,
  sides and verdicts. One that was built with a tie didn't, and is question 2.
- Up to 1.2 million points: solid grids, a scan in whole millimeters, stacked rings, a helix, skew
  lines and repeats. Also 10,000 slopes, and 200 slopes on a ball of 100,000 corners (14 seconds).
  The worst was a ball of a million corners, at 59 seconds and 2.2 GB, against README.md's 4 seconds
  and 230 MB for a tenth as many.
- Signals during a read, slow and non-blocking pipes, a terminal, a reset socket, odd file names,
  odd spellings of coordinates, and 3,000 files with random bytes in their comments. Each gave the
  right report or none.

**For the owner to decide.** In both, the program does just what the ticket for `--rock` asked.
1. **An approved side can topple under its weight alone, though README.md says that it can't.** Run
   this product with `--rock 10 --slope 32`:

       center 18 -47 -151
       corner -1249 -156 939
       corner 111 98 -332
       corner -27 98 -323
       corner -436 -382 -311
       corner 286 124 -319
       corner 166 -383 -296
       corner -34 -142 -328
       corner 297 275 -302

   It approves S4 (F6 to F11), which "tips at" 32.91° and "rocks by" 10.00°. Set the product down on
   F10, with downhill along (-0.69, 0.72, 0.04) in its own axes. It pivots on corner 2 and then on
   corner 3, and so comes to lean 12° from the starting face, F8. Then it goes over the edge 4-3,
   and falls more than 45° onto F1. That happens from about 31.4°. A second simulation, with springs
   for contacts and a heavy drag to take away momentum, topples it at 32° too.

   Rule 7 of NOTES.md holds, since the plumb line is inside the rim while the product lies on any of
   the side's faces. But on its way from one to another it can stand on a corner of the rim, and
   lean further than the side "rocks by".

   The worst that the search found was 1.7° under "Tips at", with `--rock 10`. Every case started on
   an unstable face, and a search from stable faces found none. Here `--margin 1` refuses S4. Should
   the rule allow for this, or should README.md promise only rule 7?
2. **The order of the corners' lines can change a verdict with `--rock`,** since poses whose centers
   are equally high start groups in order of their face numbers. Take the corners (x, z) =
   (-100, 2), (0, 0), (200, 4), (200, 400) and (-100, 400), at y = -300 and then at y = 300, and the
   center (0, 0, 200). With `--rock 3 --slope 25`, the bottom tips at 23.35° and fails. With each
   five in reverse order, it tips at 25.65° and is approved. So two people who measure the same
   product can get different verdicts, and README.md doesn't warn of it.
