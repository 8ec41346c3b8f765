// Gathers the faces that a product may rock between.
import big { Integer }
import ./arc { Arc }
import ./hull { Face }
import ./ideal
import ./pose { Pose }
import ./product { Product }
import ./rock { Rock }
import ./space { Point }

// Faces are given by their positions in the hull. They're in order, and include the starting one.
pub data Group { start: Size, faces: List<Size> }

// Each pose is at the same position as its face.
pub fn gather(item: Product, poses: [Pose], rock: Rock) -> List<Group> {
  var groups = List<Group>(), taken = List.filled(item.faces.size, false)
  for height in stable_heights(item, poses) {
    if not taken[height.at] { groups.push(grow(item.faces, height.at, rock, edit taken)) }
  }

  groups
}

pub spec fn lean_of(start: Face, face: Face) -> ideal.Arc {
  start.plane.normal.value().arc_to(face.plane.normal.value())
}

pub fn lean(start: Face, face: Face) -> Arc {
  claim result.value() == lean_of(start, face)

  arc.between(start.plane.normal, face.plane.normal)
}

fn grow(faces: [Face], start: Size, rock: Rock, edit taken: List<Bool>) -> Group {
  var members: List<Size> = [start], visited = 0
  taken[start] = true
  while visited < members.size {
    for edge in faces[members[visited]].edges {
      if not taken[edge.neighbor] and rock.allows(lean(faces[start], faces[edge.neighbor])) {
        taken[edge.neighbor] = true
        members.push(edge.neighbor)
      }
    }

    visited += 1
  }

  members.sort()
  Group { start, faces: members }
}

// The square of the center's height above the face at one position, as a fraction.
type Height { at: Size, top: Integer, bottom: Integer }

fn Height.new(at: Size, face: Face, center: Point) -> Height {
  scaled = face.plane.height(center)
  Height { at, top: scaled.mul(scaled), bottom: face.plane.normal.length_squared() }
}

fn Height.is_below(self, other: Height) -> Bool {
  @top.mul(other.bottom).compare(other.top.mul(@bottom)) < 0
}

// Returns the lowest first. The sort is stable, so ties stay in order of their faces.
fn stable_heights(item: Product, poses: [Pose]) -> List<Height> {
  var heights = List<Height>()
  for at, face in item.faces {
    if poses[at] is :stable(_) { heights.push(Height(at, face, item.center)) }
  }

  heights.sort_with((a, b) => a.is_below(b))
  heights
}
