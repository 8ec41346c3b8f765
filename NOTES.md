# Notes

## Open questions about the spec
- **Which way does the product face on the belt?** The spec doesn't say, so the worst heading is
  assumed: a pose passes a slope only if it stands however it's turned. Guides that hold one heading
  could make a refused pose safe.
- **Does a pose pass a slope that's exactly its tipping slope?** No. The center is then over an edge,
  which the spec doesn't count as stable.
- **What unit is a slope in?** Degrees, or a grade if it ends with `%`.
- **Is "the face it would fall onto" where the product ends up?** It's taken to be the first face
  that it lands on, across the tipping edge. Whether it rolls further depends on its speed.

## Rules that must always hold
1. The faces are the product's real outside: no corner sticks out past one, and a flat side is one
   face, however many points lie on it.
2. A pose is called stable only when the center is strictly inside its face. One that balances
   exactly on an edge is listed separately, and rounding never decides which it is.
3. A pose's tipping slope is that of its weakest edge, and every edge that ties for it is named.
4. The face that a pose falls onto is the one on the other side of its tipping edge.
5. A pose is approved only if it passes every listed slope.
6. An approved pose doesn't topple on any listed slope, whichever way it's turned on the belt.

## Other rules
- A line, and any comment on it, ends at any of Unicode's line breaks, such as LF, CR LF or CR.
- A negative slope is a decline, and is judged as the same incline is.
- With no slopes, the report has no verdict.
- A point that's inside the hull, or partway along an edge or on a face, keeps its number but isn't
  listed. A repeated corner goes by its first number.
- Faces are numbered in order of their lists of corners.
- A face that a pose falls onto is marked if it's balanced or unstable.
- An unstable face lists its edges four to a row, and goes on in the rows below.
- A product is refused if it's flat, or if its center is outside the hull or on its surface.
