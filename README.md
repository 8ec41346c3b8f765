# Which Way a Product Rests

`rests` tells you whether an unboxed product will topple on a sloping conveyor. From its corner
points and center of mass, it lists the faces that it can rest on, the slope that tips each pose,
the face that it would fall onto, and the poses that survive each belt slope.

It assumes that the product is rigid, doesn't slide, and may face any way on the belt. It allows
nothing for jolts, starts or stops, so add your safety margin to the slopes that you give it.

## Running it

    stet build -o tmp/rests
    tmp/rests examples/leaning-block.txt --slope 10 --slope -25 --slope 70%

That prints:

    Stable poses:
    Face  Tips at  Over edge  Falls onto     Corners
    F1    27.11°   4-5        F6             1 2 3 4 5
    F3    33.69°   7-2        F4             1 6 7 2
    F4    11.30°   2-7        F3             2 7 8 3
    F6    39.80°   4-9        F5 (balanced)  4 9 10 5
    F7    22.73°   10-9       F6             6 10 9 8 7

    Balanced exactly on an edge:
    Face  On edge  Corners
    F5    9-4      3 8 9 4

    Unstable faces:
    Face  Center is beyond edge  Corners
    F2    5-10                   1 5 10 6

    Belt slopes:
    Slope  Poses that survive
    10°    F1 F3 F4 F6 F7
    -25°   F1 F3 F6
    70%    F6

    Approved for this conveyor: F6

Corners are numbered from 1, in the order of their lines, and a face lists them counterclockwise as
seen from outside. So standing on F3, this block tips at 33.69° over the edge from corner 7 to
corner 2, and lands on F4. Edges that tie get a row each. Tipping slopes are shown rounded down.

**The product** is a file, or `-` for standard input. It has a line `corner X Y Z` for each point and
one line `center X Y Z`, and `#` starts a comment. Coordinates are whole numbers that fit in 64 bits,
in any one unit.

**A slope** is in degrees, under 90, or is a grade such as `20%`. It may have up to 9 decimal places.

**The exit code** is 0 for a report, even if no pose is approved, 1 for a mistake in the product, 2
for a wrong option or an unreadable file, and 3 if the report couldn't be written.

A ball with 100,000 corners takes about 3 seconds and 230 MB. The worst case is quadratic: a rim of
100,000 corners around as many points that barely stick out takes over a minute.

## How far to trust it

**Proved,** for any face and center, with no rounding:
- A pose is stable exactly when the center is strictly inside every edge of its face. It's unstable
  exactly when the center is beyond one, and otherwise it's balanced.
- A pose's tipping slope is that of its weakest edge, and its tipping edges are all those that tie.
- A pose survives a slope exactly when it's stable and the slope is less than its tipping slope.
- A pose is approved exactly when there are slopes and it survives them all.
- An approved pose can't topple: on any listed slope or a gentler one, however it's turned, its
  weight holds it back from every edge.

**Only tested:**
- Building the hull, merging its flat faces and finding the face across each edge. These are compared
  with a search of every plane. The proofs above take the faces as given.
- Reading the product and the slopes. Grades and 0°, 30°, 45° and 60° are exact. Other degrees are
  rounded up by less than 10⁻¹¹ of a degree, so rounding can refuse a pose but not approve one.
- The report, including the degrees that it shows.

**Checked on every run:** that the center is strictly inside the hull, and that every edge has a
face on its other side.
