// The sides that a product can lie on if it may rock, and which of them get through a belt's
// slopes.
part proofs/side

import ./angle { Hundredths }
import ./conveyor { JudgedSlope }
import ./group { Group }
import ./hull { Edge, Face }
import ./ideal
import ./pose { Pose, Tipping }
import ./product { Product }
import ./rock_limit { RockLimit }
import ./rocking { Rocking }
import ./rounding
import ./space { Point }

// Faces are given by their positions in the hull, in order.
pub data Side { faces: List<Size>, stance: Stance }

pub type Stance =
  | still(Tipping)  // The side is one stable face.
  | rocking(Rocking)

pub spec fn count_with(sides: [Side], at: Size) -> Int { sides.count(side => side.faces.has(at)) }

// A side is a stable pose, or has several faces, is measured from one that's stable and tips later
// than each pose that it holds.
pub spec fn Side.is_sound(self, item: Product, poses: [Pose]) -> Bool {
  opaque

  match @stance {
    :still(tipping) =>
      @faces.size == 1 and @faces[0] < poses.size and poses[@faces[0]] == :stable(tipping)
    :rocking(together) => @faces.size > 1
      and (any start in @faces {
        group.is_stable(poses, start) and together.is_measure_of(item, start, @faces)
      })
      and every at in @faces { at < poses.size and ideal_improves_on(together, poses[at]) }
  }
}

spec fn ideal_improves_on(together: Rocking, standing: Pose) -> Bool {
  if standing is :stable(alone) { together.ideal_survives(alone.slope.value()) } else { true }
}

// Returns the sides in order of their first faces. Each pose is at the same position as its face.
pub fn find(item: Product, poses: [Pose], limit: RockLimit) -> List<Side> {
  // Every stable pose is in exactly one side, and no face is in two.
  claim every at in 0..poses.size {
    Int(group.is_stable(poses, at)) <= count_with(result, at) <= 1
  }

  claim every side in result { side.is_sound(item, poses) }

  groups = group.gather(item, poses, limit)
  var sides = List<Side>()
  for i, gathered in groups {
    invariant every at in 0..poses.size {
      covers(sides, at, poses, group.count_with(groups[..i], at))
    }

    sides.append(sides_of(gathered, item, poses))
  }

  sides.sort_by_int(side => side.faces[0])
  sides
}

// The face is in this many sides if it's stable, and otherwise in at most this many.
spec fn covers(sides: [Side], at: Size, poses: [Pose], count: Int) -> Bool {
  if group.is_stable(poses, at) {
    count_with(sides, at) == count
  } else {
    count_with(sides, at) <= count
  }
}

fn sides_of(gathered: Group, item: Product, poses: [Pose]) -> List<Side> {
  proved require gathered.is_sound(poses)

  claim every side in result { side.is_sound(item, poses) }
  claim every at in 0..poses.size { covers(result, at, poses, Int(gathered.faces.has(at))) }

  // A group of one face tips just as that face does, so there's no need to measure it.
  if gathered.faces.size > 1 {
    together = rocking.measure(item, gathered)
    if gathered.faces.all(at => improves_on(together, poses[at])) {
      return [Side { faces: gathered.faces, stance: :rocking(together) }]
    }
  }

  var sides = List<Side>()
  for i, at in gathered.faces {
    invariant every side in sides { side.is_sound(item, poses) }
    invariant every face in 0..poses.size {
      covers(sides, face, poses, gathered.faces[..i].count_of(face))
    }

    if poses[at] is :stable(tipping) { sides.push(Side { faces: [at], stance: :still(tipping) }) }
  }

  sides
}

fn improves_on(together: Rocking, standing: Pose) -> Bool {
  claim result == ideal_improves_on(together, standing)

  :stable(alone) = standing else return true
  together.survives(alone.slope)
}

pub fn Side.tipping_edges(self) -> [Edge] {
  match @stance {
    :still(tipping) => tipping.edges
    :rocking(together) => together.edges
  }
}

pub fn Side.floor_tipping_degrees(self) -> Hundredths {
  match @stance {
    :still(tipping) => rounding.floor_degrees(tipping.slope)
    :rocking(together) => together.floor_tipping_degrees()
  }
}

pub fn Side.ceil_rocking_degrees(self) -> Hundredths {
  match @stance {
    :still(_) => 0
    :rocking(together) => together.ceil_rocking_degrees()
  }
}

pub spec fn Side.ideal_survives(self, slope: ideal.Angle) -> Bool {
  match @stance {
    :still(tipping) => slope.is_below(tipping.slope.value())
    :rocking(together) => together.ideal_survives(slope)
  }
}

pub fn Side.survives(self, slope: JudgedSlope) -> Bool {
  claim result == @ideal_survives(slope.angle.value())

  match @stance {
    :still(tipping) => slope.angle.is_below(tipping.slope)
    :rocking(together) => together.survives(slope.angle)
  }
}

// With no slopes nothing has been checked, so nothing is approved.
pub fn Side.is_approved(self, slopes: [JudgedSlope]) -> Bool {
  claim result
    == (slopes.size > 0 and every slope in slopes { @ideal_survives(slope.angle.value()) })

  not slopes.is_empty() and slopes.all(slope => @survives(slope))
}

pub spec fn Side.ideal_has_little_to_spare(self, slopes: [JudgedSlope]) -> Bool {
  @stance is :rocking(together)
    and (every slope in slopes { @ideal_survives(slope.angle.value()) })
    and any slope in slopes { together.ideal_has_little_to_spare(slope.angle.value()) }
}

// The report warns of such a side, which has to be an approved one. This is a rule of thumb:
// between its faces a side can stand on a corner, and lean further than it rocks by.
pub fn Side.has_little_to_spare(self, slopes: [JudgedSlope]) -> Bool {
  claim result == @ideal_has_little_to_spare(slopes)

  @stance is :rocking(together)
    and slopes.any(slope => together.has_little_to_spare(slope.angle))
    and @is_approved(slopes)
}

// Allowing rocking never loses an approval.
pub proof fn approved_pose_has_an_approved_side(
  item: Product,
  poses: [Pose],
  limit: RockLimit,
  slopes: [JudgedSlope],
  side: Side,
  at: Size,
) {
  require find(item, poses, limit).has(side), side.faces.has(at)
  require at < poses.size, conveyor.approves(poses[at], slopes)

  claim if side.is_approved(slopes) returns is_approved { is_approved }

  prove every slope in slopes { side.ideal_survives(slope.angle.value()) } by {
    outlasts_its_pose(item, poses, side, at, slope)
  }
}

// Let an approved side lie on any of its faces, and let gravity lean from that face's normal in any
// direction, by as much as any slope with its margin: the plumb line from the center is still
// strictly inside the rim. This says nothing of its way from one face to another.
pub proof fn approved_side_holds_the_plumb_line(
  item: Product,
  poses: [Pose],
  limit: RockLimit,
  slopes: [JudgedSlope],
  side: Side,
  slope: JudgedSlope,
  at: Size,
  gravity: ideal.Vector,
) {
  require poses.size == item.faces.size
  require every i, face in item.faces {
    pose.on(face, item.center) returns _ and poses[i] == pose.on(face, item.center)
  }

  require find(item, poses, limit).has(side), side.is_approved(slopes), slopes.has(slope)
  require side.faces.has(at), at < item.faces.size
  require gravity.is_within(slope.angle.value(), item.faces[at].plane.normal.value())

  claim match side.stance {
    :still(_) => side.faces.size == 1 and every edge in item.faces[at].edges {
      gravity.dot(pose.pivot_normal(edge, item.center)) > 0
    }
    :rocking(_) => any start in side.faces { is_inside_rim(gravity, item, side.faces, start) }
  }

  prove side.is_sound(item, poses) and side.ideal_survives(slope.angle.value())

  match side.stance {
    :still(tipping) =>
      conveyor.stays_on_its_face(item.faces[at], item.center, tipping, slope, gravity)
    :rocking(together) => {
      prove every start in side.faces {
        if group.is_stable(poses, start) and together.is_measure_of(item, start, side.faces) {
          is_inside_rim(gravity, item, side.faces, start)
        }
      } by {
        stays_inside_rim(item, side.faces, start, together, slope, at, gravity)
      }
    }
  }
}

// No side survives a right angle, even if its reach is more than that.
pub proof fn no_side_survives_a_right_angle(
  item: Product,
  poses: [Pose],
  side: Side,
  slope: JudgedSlope,
) {
  require side.is_sound(item, poses), slope.angle.value().is_right()

  claim not side.ideal_survives(slope.angle.value())

  if side.stance is :rocking(together) {
    prove every start in side.faces {
      if together.is_measure_of(item, start, side.faces) {
        not together.ideal_survives(slope.angle.value())
      }
    } by {
      falls_at_a_right_angle(item, side.faces, start, together, slope)
    }
  }
}

// Straight down from the center is strictly inside the starting face, and gravity is nearer to
// straight down than any point on the rim is.
pub spec fn is_inside_rim(
  gravity: ideal.Vector,
  item: Product,
  members: [Size],
  start: Size,
) -> Bool {
  opaque

  start < item.faces.size
    and pose.is_strictly_inside(item.faces[start], item.center)
    and every edge in rocking.ideal_rim(item.faces, members) {
      is_short_of(gravity, item.faces[start], edge, item.center)
    }
}

spec fn is_short_of(gravity: ideal.Vector, start: Face, edge: Edge, center: Point) -> Bool {
  opaque

  down = start.plane.normal.value()
  (a, b) = (rocking.way_to(edge.start, center), rocking.way_to(edge.end, center))
  every blend: ideal.Blend {
    if blend.is_on(a, b) { down.arc_to(gravity).is_below(down.arc_to(blend.of(a, b))) }
  }
}
