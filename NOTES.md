# Notes

## Open questions about the spec
None.

## Rules that must always hold
Below, a slope is a listed slope plus any margin.

1. The faces are the product's real outside: no corner sticks out past one, and a flat stretch is
   one face, however many points lie on it.
2. A pose is called stable only when the center is strictly inside its face. One that balances
   exactly on an edge is listed separately, and rounding never decides which it is.
3. A pose's tipping slope is that of its weakest edge. Every edge that ties for it is named, with
   the face on that edge's other side as the one that the pose falls onto.
4. A pose or a side is approved only if it passes every slope, whichever way it's turned on the
   belt, and rounding never approves one. On those slopes an approved pose doesn't topple. While the
   product lies on one of an approved side's faces, the plumb line from the center is strictly
   inside the side's rim.
5. Every stable pose is in exactly one side, and no face is in two.
6. Allowing rocking never loses an approval: if a pose is approved without it, its side is approved
   with it, on the same slopes.
7. The warning names just the approved sides that have little to spare, and rounding never hides it.
8. Reordering the corners' lines changes only how things are numbered and listed, and never which
   faces make up a side, its angles, its verdict or its warning.

## Other rules
- "Falls onto" is the first face that's hit, or its side. The report doesn't follow the roll.
- A line, and any comment on it, ends at any of Unicode's line breaks, such as LF, CR LF or CR.
- A point that's inside the hull, or partway along an edge or on a face, keeps its number but isn't
  listed.
- Faces are numbered in order of their lists of corners.
- An unstable face lists its edges four to a row, and goes on in the rows below.

With `--rock ANGLE`:
- A group takes faces whether they're stable or not, but never one that an earlier group took, even
  if that group didn't become a side.
- A group's rim is its faces' edges that border a face outside it, so it goes around any hole too.
- Sides are numbered in order of their lowest faces, and list their faces by number.
- Every rim edge that holds a point at the reach gets a row, in order of the faces and then as each
  face's corners run.
- A side that falls onto a face that's in no side names that face, marked as balanced or unstable.
- The table of sides is printed even with no slopes.

With `--margin ANGLE`:
- The heading of the slopes shows the margin as a slope is shown, even if it's 0. With no slopes, it
  isn't shown.
