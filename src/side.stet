// The sides that a product can lie on if it may rock, and which of them get through a belt's
// slopes.
import ./angle { Hundredths }
import ./conveyor { Slope }
import ./group { Group }
import ./hull { Edge }
import ./pose { Pose, Tipping }
import ./product { Product }
import ./rock { Rock }
import ./rocking { Rocking }

// Faces are given by their positions in the hull, in order.
pub data Side { faces: List<Size>, stance: Stance }

pub type Stance =
  | still(Tipping)  // The side is one stable face.
  | rocking(Rocking)

// Returns the sides in order of their first faces. Each pose is at the same position as its face.
pub fn find(item: Product, poses: [Pose], limit: Rock) -> List<Side> {
  var sides = List<Side>()
  for members in group.gather(item, poses, limit) { sides.append(sides_of(members, item, poses)) }
  sides.sort_by_int(side => side.faces[0])
  sides
}

fn sides_of(members: Group, item: Product, poses: [Pose]) -> List<Side> {
  // A group of one face tips just as that face does, so there's no need to measure it.
  if members.faces.size > 1 {
    together = rocking.measure(item, members)
    if members.faces.all(at => improves_on(together, poses[at])) {
      return [Side { faces: members.faces, stance: :rocking(together) }]
    }
  }

  var sides = List<Side>()
  for at in members.faces {
    if poses[at] is :stable(tipping) { sides.push(Side { faces: [at], stance: :still(tipping) }) }
  }

  sides
}

fn improves_on(together: Rocking, standing: Pose) -> Bool {
  :stable(alone) = standing else return true
  together.tips_above(alone.slope)
}

pub fn Side.tipping_edges(self) -> [Edge] {
  match @stance {
    :still(tipping) => tipping.edges
    :rocking(together) => together.edges
  }
}

pub fn Side.floor_tipping_degrees(self) -> Hundredths {
  match @stance {
    :still(tipping) => tipping.slope.floor_degrees()
    :rocking(together) => together.floor_tipping_degrees()
  }
}

pub fn Side.ceil_rocking_degrees(self) -> Hundredths {
  match @stance {
    :still(_) => 0
    :rocking(together) => together.ceil_rocking_degrees()
  }
}

pub fn Side.survives(self, slope: Slope) -> Bool {
  match @stance {
    :still(tipping) => slope.angle.is_below(tipping.slope)
    :rocking(together) => together.tips_above(slope.angle)
  }
}

// With no slopes nothing has been checked, so nothing is approved.
pub fn Side.is_approved(self, slopes: [Slope]) -> Bool {
  not slopes.is_empty() and slopes.all(slope => @survives(slope))
}
