# Which Way a Product Rests

`rests` tells a warehouse engineer whether an unboxed product will topple on a sloping conveyor. You
give it the product's corner points and its center of mass. It lists the faces that the product can
rest on, which are its **poses**, the slope that tips each pose and the face that it would fall
onto. Then it approves the poses that survive all of your belt's slopes.

It assumes that the product is rigid, doesn't slide, and may face any way on the belt. It allows
nothing for jolts, starts or stops, unless you give it a [safety margin](#a-safety-margin).

**If you measured your product's corners, you need [`--rock`](#a-measured-product).** Without it, an
error of a millimeter is usually enough to have every pose refused.

## A first run

A product is a text file. This one is examples/leaning-block.txt:

    # A block that leans to one side, in millimeters. It's 100 deep, along y.
    center 60 45 30

    # The front
    corner   0   0   0
    corner  80   0   0
    corner 140   0  60
    corner  60   0  60
    corner   0   0  10

    # The back
    corner   0 100   0
    corner  80 100   0
    corner 140 100  60
    corner  60 100  60
    corner   0 100  10

From the top of this project, build the program and try the block on a belt with three slopes:

    stet build -o tmp/rests
    tmp/rests examples/leaning-block.txt --slope 10 --slope -25 --slope 70%

That prints:

    Stable poses:
    Face  Tips at  Over edge  Falls onto     Corners
    F1    27.11°   4-5        F6             1 2 3 4 5
    F3    33.69°   7-2        F4             1 6 7 2
    F4    11.30°   2-7        F3             2 7 8 3
    F6    39.80°   4-9        F5 (balanced)  4 9 10 5
    F7    22.73°   10-9       F6             6 10 9 8 7

    Balanced exactly on an edge:
    Face  On edge  Corners
    F5    9-4      3 8 9 4

    Unstable faces:
    Face  Center is beyond edge  Corners
    F2    5-10                   1 5 10 6

    Belt slopes:
    Slope  Poses that survive
    10°    F1 F3 F4 F6 F7
    -25°   F1 F3 F6
    70%    F6

    Approved for this conveyor: F6

Corners are numbered from 1, in the order of their lines, and a face lists them counterclockwise as
seen from outside. So standing on F3, this block tips at 33.69° over the edge from corner 7 to
corner 2, and lands on F4. Edges that tie get a row each, and a face that a pose falls onto is
marked if it's balanced or unstable. Tipping slopes are shown rounded down.

A pose survives a slope that's less than its tipping slope, so one that's exactly equal fails. Only
F6 survives all three here, so this block should ride on that face.

## What you can give it

**The product** is a file, or `-` for standard input. It has a line `corner X Y Z` for each point
and one line `center X Y Z`, and `#` starts a comment. Coordinates are whole numbers that fit in 64
bits, in any one unit. A repeated corner goes by its first number. A product is refused if it's
flat, or if its center is outside it or on its surface. If a file is cut short but is still a valid
product, that can't be noticed, and it gets its report.

**A slope,** after `--slope` or `-s`, is in degrees, under 90, or is a grade such as `20%`. It may
have up to 9 decimal places. A negative slope is a decline, and is judged as the same incline is.
With no slopes, the report has no verdict.

**The exit code** is 0 for a report, even if no pose is approved, 1 for a mistake in the product, 2
for a wrong option or an unreadable file, and 3 if the report couldn't be written.

A ball with 100,000 corners takes about 4 seconds and 230 MB, and is the slowest shape of that size
that has been tried. With `--rock`, it takes up to about twice as long, and 340 MB.

## A measured product

A measured product isn't flat. A 400 x 300 x 200 carton has six poses approved at 15°, but with its
corners off by a millimeter it usually has none. Each side becomes two triangles that "tip" at under
1°, though it only rocks from one to the other.

`--rock ANGLE`, or `-r`, says how far the product may rock and still count as lying on the same
**side**, and the slopes are then judged on sides. ANGLE is written like a slope, from 0° to 10°,
and can be given once.

    tmp/rests examples/measured-carton.txt --rock 2 --slope 15 --slope -30

After the three tables of faces, that prints:

    Sides:
    Side  Tips at  Rocks by  Over edge  Falls onto  Faces
    S1    32.43°   0.64°     1-2        S2          F1 F4
    S2    55.68°   0.48°     4-3        S5          F2 F7
    S3    26.44°   0.01°     5-8        S6          F3 F5
    S4    25.34°   0.70°     7-6        S6          F6 F9
    S5    32.43°   0.64°     3-4        S2          F8 F10
    S6    55.29°   0.72°     7-8        S5          F11 F12

    Belt slopes:
    Slope  Sides that survive
    15°    S1 S2 S3 S4 S5 S6
    -30°   S1 S2 S5 S6

    Approved for this conveyor: S1 S2 S5 S6

**Give an ANGLE that just covers the unevenness.** A larger one can lower a side's tipping slope,
since a side that takes another face may rock further and reach no further. But no ANGLE loses an
approval that a pose has without the option.

### An approved side can still topple

The verdict says that the plumb line from the center is inside the side's rim while the product lies
on one of the side's faces. Passing between faces, and the momentum of that, aren't judged. On its
way, a product can stand on a corner, lean further than it "rocks by" and go over.

So the report warns of an approved side with **little to spare**: some slope, with any margin, is at
least what the side tips at less what it rocks by.

    tmp/rests examples/measured-carton.txt --rock 2 --slope 25.3

That report ends:

    Little to spare for rocking: S4

    Approved for this conveyor: S1 S2 S3 S4 S5 S6

The warning goes by the exact angles and not the shown ones, and a tie warns. It names its sides in
order, and never a side of one face. If it has none to name, the line is left out. It changes no
verdict and no exit code. It's a rule of thumb, so its absence is no guarantee. To allow for more,
use `--margin`.

### How faces make up a side

The stable pose with the lowest center starts a group. The group takes every face that leans at most
ANGLE from that one, and is joined to it through such faces. Then the next pose that isn't taken
starts another.

- A group **rocks by** its greatest lean, which is shown rounded up.
- It **tips at** its reach less what it rocks by, which is shown rounded down. Its reach is the
  smallest angle, seen from the center, between straight down on the starting face and its rim.
- It's a side only if it tips at a steeper slope than each of its stable faces does alone. Otherwise
  each of those is a side by itself, and its other faces are in no side.

If two poses' centers are exactly equally high, take the point of each one's face that's straight
below the center when it rests on that face. The pose whose point has the least x starts first, then
the least y, then the least z, in the product's own coordinates and compared exactly. So the order
of the corners' lines changes only how things are numbered and listed. But measuring the product
along other axes can still settle such a tie the other way, and change a verdict.

## A safety margin

`--margin ANGLE`, or `-m`, judges each slope at that slope plus ANGLE. It's written like a slope,
from 0° to 45° or from 0% to 100%, and can be given once.

    tmp/rests examples/leaning-block.txt --slope 10 --slope -20 --margin 3

After the same three tables of faces as without it, that prints:

    Belt slopes, with a margin of 3°:
    Slope  Poses that survive
    10°    F1 F3 F6 F7
    -20°   F1 F3 F6

    Approved for this conveyor: F1 F3 F6

The rows show the slopes as you gave them, and pass just what 13° and -23° would, since a margin
makes a decline steeper too. It's the angles that add, however they're written: 20% with a margin of
5% is 11.31° plus 2.86°, a little steeper than 25%. A sum that's exactly the tipping slope fails,
and nothing survives a sum of 90° or more. With `--rock`, sides are judged in the same way.

## How far to trust it

### What's proved

These hold for every product, on the runs that finish. They rely on the checks in the next section.

1. **An approved pose can't topple.** On any listed slope plus the margin, or a gentler one, its
   weight holds it back from every edge, however it's turned.
2. **An approved side holds the plumb line.** On those slopes, however it's turned, the line is
   strictly inside the side's rim while the product lies on one of the side's faces.
3. **Each pose is judged exactly.** It's stable just when the center is strictly inside its face. It
   tips at the slope of its weakest edge, and is approved just when there are slopes and each, with
   any margin and once it's rounded up, is gentler than that. A side is approved in the same way, by
   what it tips at.
4. **Rocking loses nothing.** Every stable pose is in exactly one side, no face is in two, and the
   side of an approved pose is approved.
5. **The faces enclose the product.** No given point sticks out past one, their corners are given
   points, and their edges join up.
6. **The report gives those verdicts.** When the exit code is 0, its last line names just the
   approved poses or sides, if there are slopes. The warning names just the sides with little to
   spare, and a margin changes nothing in the tables of faces and sides.

The proofs leave out sliding, passing between a side's faces, and any momentum from rocking or a
jolt. That a margin covers a jolt, which swings gravity by up to that much in any direction, is
proved when the slope or the margin is a grade other than 0% or ±100%. Otherwise both count as
degrees, and it's only proved that they're judged as their sum is.

`stet prove --list-claims` lists everything that's proved.

### What's checked on every run

If one of these checks failed, it would be a bug, and `rests` would stop with exit code 101 and no
report.

- **Rounding a slope can refuse a pose, but not approve one.** A grade, and 0°, 30°, 45° and 60°,
  are proved to be judged exactly, and so is a grade plus a grade, 0° or 45°. Other degrees are
  rounded up, as are 30° and 60° before they're added to a grade, and that's checked. The check uses
  whole numbers, and takes 30 decimal places of π and the sine's series on trust.
- **The hull is a proper solid.** As it grows, each edge that it grows from bends inward, and every
  edge has a face on its other side. In the end it has at least four faces, no edge is listed twice
  in one direction, every outline turns left at each corner, and no edge has the same plane on both
  sides.

### What's only tested

- **Getting a report at all.** It's only tested that a good product gets one, and that the product's
  file, the command line's options and `--rock`'s ANGLE are read as they should be.
- **The list of faces.** A search of every plane confirms that no face is missing, that a flat
  stretch is one face, how the faces are ordered and which number a repeated corner gets. It's tried
  on small grids, on nearly flat cartons and on points scattered over all 64 bits.
- **Which faces make up a side.** A slow model confirms which face starts a group, which faces it
  takes, that a group which tips later than its stable faces does become a side, and the order of
  the sides and their faces. It's tried on pebbles, cartons, cones and blocks with two equally high
  poses. Other tests show that a lean is compared with ANGLE exactly, even in degrees, and that
  reordering the corners changes no side's faces, angles, verdict or warning.
- **How close the rounding is.** Degrees are rounded up by less than 10⁻¹¹ of a degree, and tipping
  slopes are shown rounded down. Both are compared with angles that are worked out another way,
  including all 9,000 that a report can show. It's also only tested that a group's two angles are
  shown rounded from their exact values, and that a side of one face shows its pose's slope.
- **Some details of a margin.** Tests show that each slope's row uses it, that the heading shows it,
  that a margin of 0 changes no verdict, and that rounding never makes a sum of degrees gentler than
  the slope alone.
- **Layout and speed.** Tests show that the rows are laid out under their headings with little
  padding. They also show that awkward shapes take less than three times as long as a ball with as
  many corners, and that `--rock` takes less than three times as long as a run without it.

`stet prove --thorough` checks the proofs, and `stet test --thorough --scripts` runs the tests.
