# Notes

## Open questions about the spec
None.

## Rules that must always hold
1. The faces are the product's real outside: no corner sticks out past one, and a flat side is one
   face, however many points lie on it.
2. A pose is called stable only when the center is strictly inside its face. One that balances
   exactly on an edge is listed separately, and rounding never decides which it is.
3. A pose's tipping slope is that of its weakest edge, and every edge that ties for it is named.
4. The face that a pose falls onto is the one on the other side of its tipping edge.
5. A pose is approved only if it passes every listed slope.
6. An approved pose doesn't topple on any listed slope, whichever way it's turned on the belt.
7. While the product lies on one of an approved side's faces, the plumb line from the center is
   strictly inside the side's rim, on any listed slope and however it's turned. Rounding never
   approves a side.
8. Every stable pose is in exactly one side, and no face is in two.
9. Allowing rocking never loses an approval: if a pose is approved without it, its side is approved
   with it.
10. With a margin, rules 5 to 7 and 9 hold at each listed slope plus the margin.
11. A margin changes nothing in the tables of faces and sides.
12. The warning names just the approved sides that have little to spare, and changes no verdict.
    Rounding never hides it.
13. Reordering the corners' lines changes only how things are numbered and listed, and never which
    faces make up a side, its angles, its verdict or its warning.

## Other rules
- The worst heading counts: a pose or a side passes a slope only if it stands however it's turned.
- A slope that's exactly the tipping slope fails.
- "Falls onto" is the first face that's hit, or its side. The report doesn't follow the roll.
- A line, and any comment on it, ends at any of Unicode's line breaks, such as LF, CR LF or CR.
- A negative slope is a decline, and is judged as the same incline is.
- With no slopes, the report has no verdict.
- A point that's inside the hull, or partway along an edge or on a face, keeps its number but isn't
  listed. A repeated corner goes by its first number.
- Faces are numbered in order of their lists of corners.
- A face that a pose falls onto is marked if it's balanced or unstable.
- An unstable face lists its edges four to a row, and goes on in the rows below.
- A product is refused if it's flat, or if its center is outside the hull or on its surface.

With `--rock ANGLE`:
- A group takes faces whether they're stable or not, but never one that an earlier group took, even
  if that group didn't become a side.
- A group's rim is its faces' edges that border a face outside it, so it goes around any hole too.
- Sides are numbered in order of their lowest faces, and list their faces by number.
- Every rim edge that holds a point at the reach gets a row, in order of the faces and then as each
  face's corners run.
- A side that falls onto a face that's in no side names that face, marked as balanced or unstable.
- The table of sides is printed even with no slopes.
- The warning names its sides in order.

With `--margin ANGLE`:
- The heading of the slopes shows the margin as a slope is shown, even if it's 0. With no slopes, it
  isn't shown.
