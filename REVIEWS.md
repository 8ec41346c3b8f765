# Reviews

## 2027-01-09, after `--margin`: no bug found

**Tried:**
- About 47,000 runs against a separate model, with a search of every plane and 160-digit angles.
  Every cell of every report matched. The shapes were grids, boxes, measured cartons, plates, prisms
  and points at the ends of 64 bits, with and without `--rock` and `--margin`. Slopes were set one
  last digit to either side of a tipping slope, uphill and down, in each mix of degrees and grades.
  About 2,400 of them were exact ties.
- Twelve shapes of about 100,000 corners, including balls, a drum, a cone, a lens, a needle, a grid
  and a scanned carton. With a margin and `--rock`, the worst took 7 seconds, or 331 MB.
- Margins and slopes at and past their limits, oddly spelled, repeated or missing.
- Files with other line endings, a byte order mark, Latin-1 comments, UTF-16, commented-out corners
  and repeated content. A file cut at every byte, a link, a pipe, a folder, a full disk, closed
  streams, and the report piped back in.

**For the owner to decide.** None of these breaks the spec.
1. **Rocking's momentum isn't counted.** `examples/measured-carton.txt --rock 2 --slope 25.3`
   approves S4, which tips at 25.34° and rocks by 0.70°. It stands on either face, but a real carton
   that rocks downhill from one to the other arrives moving, and might go over. Should `--rock` ask
   for a `--margin`?
2. **A file that's cut short can still get a report.** `head -n -1 examples/leaning-block.txt`, or
   `head -c -2`, with `--slope 12` approves F1 F3 F6 F8 and exits with 0. The whole file approves
   F1 F3 F6 F7. What's left is a valid product, so nothing can tell. The examples put `center`
   first. If it had to come last, a file that had lost a corner would be refused.
3. **A larger `--rock` can lose an approval that a smaller one gives,** as README.md warns. Take the
   corners (x, z) = (-60, 1), (-10, 0), (60, 0), (160, 10), (160, 300) and (-60, 300), each at
   y = ±300, and the center (0, 0, 100). Its bottom passes `--slope 27` with `--rock 2`, and fails
   with `--rock 6`. That errs on the safe side.
