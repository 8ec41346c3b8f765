// Gathers the faces that a product may rock between.
import big { Integer }
import ./arc { Arc }
import ./hull { Face }
import ./ideal
import ./pose { Pose }
import ./product { Product }
import ./rock_limit { RockLimit }
import ./space { Point, Vector }

// Faces are given by their positions in the hull. They're in order, and include the starting one.
pub data Group { start: Size, faces: List<Size> }

pub spec fn count_with(groups: [Group], at: Size) -> Int {
  groups.count(group => group.faces.has(at))
}

pub spec fn is_stable(poses: [Pose], at: Size) -> Bool {
  at < poses.size and poses[at] is :stable(_)
}

pub spec fn Group.is_sound(self, poses: [Pose]) -> Bool {
  @faces.has(@start)
    and is_stable(poses, @start)
    and every at in 0..poses.size { @faces.count_of(at) <= 1 }
}

// Each pose is at the same position as its face.
pub fn gather(item: Product, poses: [Pose], limit: RockLimit) -> List<Group> {
  require poses.size == item.faces.size

  claim every at in 0..poses.size { Int(is_stable(poses, at)) <= count_with(result, at) <= 1 }
  claim every group in result { group.is_sound(poses) }

  var groups = List<Group>(), taken = List.filled(item.faces.size, false)
  ranks = starting_order(item, poses)
  for i, rank in ranks {
    invariant every at in 0..poses.size { count_with(groups, at) == Int(taken[at]) }
    invariant every done in ranks[..i] { taken[done.at] }

    if not taken[rank.at] { groups.push(grow(item.faces, rank.at, limit, edit taken)) }
  }

  groups
}

pub spec fn ideal_lean(start: Face, face: Face) -> ideal.Arc {
  start.plane.normal.value().arc_to(face.plane.normal.value())
}

pub fn lean(start: Face, face: Face) -> Arc {
  claim result.value() == ideal_lean(start, face)

  arc.between(start.plane.normal, face.plane.normal)
}

fn grow(faces: [Face], start: Size, limit: RockLimit, edit taken: List<Bool>) -> Group {
  require start < taken.size, not taken[start]

  claim result.start == start and result.faces.has(start)
  claim are_newly_taken(result.faces, old taken, taken)

  var members: List<Size> = [start], visited = 0
  taken[start] = true
  while visited < members.size {
    invariant members.has(start) and are_newly_taken(members, old taken, taken)

    for edge in faces[members[visited]].edges {
      if not taken[edge.neighbor] and limit.allows(lean(faces[start], faces[edge.neighbor])) {
        taken[edge.neighbor] = true
        members.push(edge.neighbor)
      }
    }

    visited += 1
  }

  members.sort()
  Group { start, faces: members }
}

spec fn are_newly_taken(members: [Size], before: [Bool], after: [Bool]) -> Bool {
  after.size == before.size
    and every at in 0..after.size { members.count_of(at) == Int(after[at]) - Int(before[at]) }
}

// What decides when the pose at one position starts a group. The square of the center's height is
// `top / bottom`. `down` is the face's normal, and the square of its length is `bottom`.
type Rank { at: Size, top: Integer, bottom: Integer, down: read Vector }

fn Rank.new(at: Size, face: Face, center: Point) -> Rank {
  scaled = face.plane.height(center)
  down = face.plane.normal
  Rank { at, top: scaled.mul(scaled), bottom: down.length_squared(), down }
}

// The lower center goes first. A tie goes by the point of each face that's straight below the
// center: the least x, then y, then z. Those points are equally far from the center, so they're in
// the same order as the normals would be at a length of 1. No two faces have the same one.
fn Rank.goes_before(self, other: Rank) -> Bool {
  by_height = @top.mul(other.bottom).compare(other.top.mul(@bottom))
  if by_height != 0 { return by_height < 0 }

  order = (
    compare_parts(@down.x, @bottom, other.down.x, other.bottom),
    compare_parts(@down.y, @bottom, other.down.y, other.bottom),
    compare_parts(@down.z, @bottom, other.down.z, other.bottom),
  )
  order < (0, 0, 0)
}

// Compares a / √a_bottom with b / √b_bottom.
fn compare_parts(a: Integer, a_bottom: Integer, b: Integer, b_bottom: Integer) -> Int {
  arc.signed_square(a).mul(b_bottom).compare(arc.signed_square(b).mul(a_bottom))
}

// Returns the stable poses in the order that they start groups.
fn starting_order(item: Product, poses: [Pose]) -> List<Rank> {
  claim every rank in result { is_stable(poses, rank.at) }
  claim every at in 0..item.faces.size {
    if is_stable(poses, at) {
      any rank in result { rank.at == at }
    }
  }

  var ranks = List<Rank>()
  for at, face in item.faces {
    invariant every rank in ranks { is_stable(poses, rank.at) }
    invariant every done in 0..at {
      if is_stable(poses, done) {
        any rank in ranks { rank.at == done }
      }
    }

    if poses[at] is :stable(_) { ranks.push(Rank(at, face, item.center)) }
  }

  ranks.sort_with((a, b) => a.goes_before(b))
  ranks
}
