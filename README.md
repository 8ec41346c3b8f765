# Which Way a Product Rests

`rests` tells you whether an unboxed product will topple on a sloping conveyor. From its corner
points and center of mass, it lists the faces that it can rest on, the slope that tips each pose,
the face that it would fall onto, and the poses that survive each belt slope.

It assumes that the product is rigid, doesn't slide, and may face any way on the belt. It allows
nothing for jolts, starts or stops, unless you give it a safety margin with `--margin`.

## Running it

    stet build -o tmp/rests
    tmp/rests examples/leaning-block.txt --slope 10 --slope -25 --slope 70%

That prints:

    Stable poses:
    Face  Tips at  Over edge  Falls onto     Corners
    F1    27.11°   4-5        F6             1 2 3 4 5
    F3    33.69°   7-2        F4             1 6 7 2
    F4    11.30°   2-7        F3             2 7 8 3
    F6    39.80°   4-9        F5 (balanced)  4 9 10 5
    F7    22.73°   10-9       F6             6 10 9 8 7

    Balanced exactly on an edge:
    Face  On edge  Corners
    F5    9-4      3 8 9 4

    Unstable faces:
    Face  Center is beyond edge  Corners
    F2    5-10                   1 5 10 6

    Belt slopes:
    Slope  Poses that survive
    10°    F1 F3 F4 F6 F7
    -25°   F1 F3 F6
    70%    F6

    Approved for this conveyor: F6

Corners are numbered from 1, in the order of their lines, and a face lists them counterclockwise as
seen from outside. So standing on F3, this block tips at 33.69° over the edge from corner 7 to
corner 2, and lands on F4. Edges that tie get a row each. Tipping slopes are shown rounded down.

**The product** is a file, or `-` for standard input. It has a line `corner X Y Z` for each point and
one line `center X Y Z`, and `#` starts a comment. Coordinates are whole numbers that fit in 64 bits,
in any one unit. If a file is cut short but is still a valid product, that can't be noticed, and it
gets its report.

**A slope** is in degrees, under 90, or is a grade such as `20%`. It may have up to 9 decimal places.

**The exit code** is 0 for a report, even if no pose is approved, 1 for a mistake in the product, 2
for a wrong option or an unreadable file, and 3 if the report couldn't be written.

A ball with 100,000 corners takes about 4 seconds and 230 MB, and is the slowest shape of that size
that has been tried. With `--rock`, it takes up to about twice as long, and 340 MB.

## A safety margin

`--margin ANGLE`, or `-m`, judges each slope at that slope plus ANGLE. It's written like a slope,
from 0° to 45° or from 0% to 100%, and can be given once.

    tmp/rests examples/leaning-block.txt --slope 10 --slope -20 --margin 3

After the same three tables of faces, that prints:

    Belt slopes, with a margin of 3°:
    Slope  Poses that survive
    10°    F1 F3 F6 F7
    -20°   F1 F3 F6

    Approved for this conveyor: F1 F3 F6

The rows show the slopes as you gave them, and pass just what 13° and -23° would, since a margin
makes a decline steeper too. It's the angles that add, however they're written: 20% with a margin of
5% is 11.31° plus 2.86°, a little steeper than 25%. A sum that's exactly the tipping slope fails,
and nothing survives a sum of 90° or more. With `--rock`, sides are judged in the same way.

## Rocking

A measured product isn't flat. A 400 x 300 x 200 carton has six poses approved at 15°, but with its
corners off by a millimeter it usually has none. Each side becomes two triangles that "tip" at under
1°, though it only rocks from one to the other.

`--rock ANGLE`, or `-r`, says how far the product may rock and still count as lying on the same
side. It's written like a slope, from 0° to 10°, and can be given once.

    tmp/rests examples/measured-carton.txt --rock 2 --slope 15 --slope -30

After the same three tables of faces, that prints:

    Sides:
    Side  Tips at  Rocks by  Over edge  Falls onto  Faces
    S1    32.43°   0.64°     1-2        S2          F1 F4
    S2    55.68°   0.48°     4-3        S5          F2 F7
    S3    26.44°   0.01°     5-8        S6          F3 F5
    S4    25.34°   0.70°     7-6        S6          F6 F9
    S5    32.43°   0.64°     3-4        S2          F8 F10
    S6    55.29°   0.72°     7-8        S5          F11 F12

    Belt slopes:
    Slope  Sides that survive
    15°    S1 S2 S3 S4 S5 S6
    -30°   S1 S2 S5 S6

    Approved for this conveyor: S1 S2 S5 S6

The stable pose with the lowest center starts a group. The group takes every face that leans at most
ANGLE from that one, and is joined to it through such faces. Then the next pose that isn't taken
starts another.

- A group **rocks by** its greatest lean, which is shown rounded up.
- It **tips at** its reach less what it rocks by, which is shown rounded down. Its reach is the
  smallest angle, seen from the center, between straight down on the starting face and its rim.
- It's a side only if it tips at a steeper slope than each of its stable faces does alone. Otherwise
  each of those is a side by itself, and its other faces are in no side.

**A larger ANGLE can lower a side's tipping slope,** since a side that takes another face may rock
further and reach no further. So give an ANGLE that just covers the unevenness. No ANGLE loses an
approval that a pose has without the option.

**If two poses' centers are exactly equally high,** take the point of each one's face that's
straight below the center when it rests on that face. The pose whose point has the least x starts
first, then the least y, then the least z, in the product's own coordinates and compared exactly. So
the order of the corners' lines changes only how things are numbered and listed. But measuring the
product along other axes can still settle such a tie the other way, and change a verdict.

**An approved side can still topple.** The verdict says that the plumb line from the center is
inside the side's rim while the product lies on one of the side's faces. Passing between faces, and
the momentum of that, aren't judged. On its way, a product can stand on a corner, lean further than
it "rocks by" and go over.

So the report warns of an approved side with **little to spare**: some slope, with any margin, is at
least what the side tips at less what it rocks by. With `--rock 2 --slope 25.3`, the carton's report
ends:

    Little to spare for rocking: S4

    Approved for this conveyor: S1 S2 S3 S4 S5 S6

That goes by the exact angles and not the shown ones, and a tie warns. A side of one face is never
named, and if no side is, the line is left out. It changes no verdict and no exit code. The warning
is a rule of thumb, so its absence is no guarantee. To allow for more, use `--margin`.

## How far to trust it

The proofs cover every product and use no rounding. They're about the runs that finish: that a good
product gets a report at all is only tested. "Can't topple" means that the product's weight holds it
in place. The proofs leave out sliding, passing between a side's faces, and any momentum from
rocking or a jolt.

**Proved, of the hull,** with the help of the checks below:
- No given point sticks out past a face. A face's corners are given points, under their own numbers,
  and lie in its plane.
- A face's edges close up, and each edge's neighbor has that same edge, running the other way.
- The edges run counterclockwise around every given point in the face's plane.
- A product is refused as flat only if all its points are in one plane. One that isn't flat is
  refused exactly when its center is outside a face or in the plane of one.

**Proved, of a pose:**
- It's stable exactly when the center is strictly inside every edge of its face. It's unstable
  exactly when the center is beyond one, and otherwise it's balanced. It lists just the edges that
  the center is beyond, or balanced on.
- Its tipping slope is that of its weakest edge, and its tipping edges are all those that tie, once
  each. At that slope, some heading really does bring the center over the edge.
- It survives a slope exactly when it's stable and the slope is less than its tipping slope.
- It's approved exactly when there are slopes and it survives them all.
- An approved pose can't topple: on any listed slope or a gentler one, however it's turned, its
  weight holds it back from every edge.

**Proved, of sides:**
- Every stable pose is in exactly one side, and no face is in two.
- A side is one stable pose, or a group that tips later than each of its stable faces. A group rocks
  by its greatest lean from one of those faces, and its reach is the least of any point on its rim.
  Its tipping edges are all the rim's edges that tie.
- It survives a slope exactly when that's less than it tips at, and is approved exactly when there
  are slopes and it survives them all.
- While the product lies on one of an approved side's faces, the plumb line from the center is
  strictly inside the side's rim: on any listed slope or a gentler one, however it's turned.
- If a pose is approved, so is its side.
- A side has little to spare exactly when it has several faces, is approved, and some slope is at
  least what it tips at less what it rocks by. The slopes are taken as they're judged, with any
  margin.

**Proved, of a slope as you type it:** a grade, and 0°, 30°, 45° and 60°, are judged as exactly that
angle, uphill or down. Other degrees are rounded up, which is checked on every run.

**Proved, of a margin:**
- It's accepted exactly when it's a slope from 0° to 45°, or from 0% to 100%.
- The report's last line approves just the poses or sides that survive every slope plus the margin,
  so what's proved above of an approval holds at those sums. That each slope's row uses the margin
  too is only tested.
- Degrees plus degrees are judged just as their sum is: 12° or -12° with a margin of 3° is judged as
  15°. Here and below, 0% and 100% count as the degrees 0° and 45°.
- Two grades are judged as exactly the sum of their angles, and so is a grade with 0° or 45°. Other
  degrees are rounded up before they're added to a grade, which is checked on every run.
- A sum of 90° or more is judged as 90°, which no pose or side survives.
- The sum covers a jolt in any direction that swings gravity by up to the margin. That's proved when
  the slope or the margin is a grade. For degrees plus degrees, only their sum is proved, as above.
- The report starts with the same tables of faces and sides with any margin, or none.

**Proved, of the report:**
- Each face has one entry, among the stable, the balanced or the unstable ones as its pose says,
  with its own edges and corners. "Falls onto" names the neighbor across the tipping edge, and marks
  it if it isn't stable.
- Each slope's row names just the poses that survive it, and the last line just the approved ones.
  With `--rock`, they name sides in the same way.
- If any sides have little to spare, a warning just before the last line names just those, in order.
  If none has, the last line follows the table of slopes.
- Each side has one entry, with its own faces and tipping edges. "Falls onto" names the side of the
  face across the edge, or that face if it's in none.
- When the exit code is 0, what was printed is the report on the product and the options that were
  read.

**Checked on every run.** If one of these failed, it would be a bug, and `rests` would stop with
exit code 101 and no report.
- As the hull grows, each edge that it grows from bends inward, and every edge has a face on its
  other side.
- The hull has at least four faces, and no edge is listed twice in one direction. Every outline
  turns left at each corner, and no edge has the same plane on both sides.
- Degrees that can't be held exactly were rounded up, so rounding can refuse a pose but not approve
  one. The check uses whole numbers, and takes 30 decimal places of π and the sine's series on
  trust.

**Only tested:**
- That no face is missing, that a flat side is only one face, how the faces are ordered, and that a
  repeated corner goes by its first number. These are compared with a search of every plane: on
  small grids, on cartons with nearly flat sides, and on points scattered over all 64 bits.
- Reading the product's file, and splitting the command line into options.
- That degrees are rounded up by less than 10⁻¹¹ of a degree, and that the degrees shown are rounded
  down. Both are compared with angles that are worked out another way, including all 9,000 that a
  report can show.
- Which face starts a group and which faces it takes, that a group which tips later than its stable
  faces does become a side, and the order of the sides and their faces. These are compared with a
  slow model, on pebbles, cartons, cones, and blocks with two poses that are equally high.
- That reordering the corners changes no side's faces, angles, verdict or warning.
- Reading `--rock`'s ANGLE. That a lean is compared with it exactly, even in degrees, and that a
  group's two angles are shown rounded from their exact values. A side of one face shows its pose's
  slope.
- That a margin of 0 changes no verdict, and that rounding never makes a sum of degrees gentler than
  the slope alone. The heading that shows the margin.
- Laying the report's entries and rows out in tables, under their headings, with little padding.
- That awkward shapes take less than three times as long as a ball with as many corners, and
  that `--rock` takes less than three times as long as a run without it.
