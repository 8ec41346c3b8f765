// The product's outer hull: the mesh, with each flat side merged into one face.
part proofs/hull

import ./ideal
import ./mesh { Mesh, Triangle, point_at }
import ./space { Plane, Point }

// Corners are numbered from 1, in the order that they were given.
pub data Corner { number: Int, point: Point }

// `neighbor` is the position in the hull of the face on the edge's other side.
pub data Edge { start: Corner, end: Corner, neighbor: Size }

// The plane's normal points outward. The edges run counterclockwise when seen from outside,
// starting from the corner with the lowest number.
pub data Face { plane: Plane, edges: List<Edge> }

pub fn Face.corner_numbers(self) -> List<Int> { @edges.map(edge => edge.start.number) }

// The face's corners are among the points and lie in its plane, and no point sticks out past it.
pub spec fn Face.touches_outside_of(self, points: [Point]) -> Bool {
  opaque

  mesh.encloses(@plane.value(), points) and every edge in @edges {
    edge.start.is_among(points) and @plane.value().height(edge.start.point.value()) == 0
  }
}

pub spec fn Corner.is_among(self, points: [Point]) -> Bool {
  1 <= @number <= points.size and points[@number - 1] == @point
}

pub spec fn Face.edge_after(self, at: Size) -> Edge {
  require at < @edges.size

  @edges[if at + 1 < @edges.size { at + 1 } else { 0 }]
}

pub spec fn Face.is_closed(self) -> Bool {
  opaque

  every at, edge in @edges { edge.end == @edge_after(at).start }
}

// The edge's neighbor has the same edge, running the other way.
pub spec fn Edge.is_shared(self, faces: [Face]) -> Bool {
  opaque

  @neighbor < faces.size
    and any other in faces[@neighbor].edges { other.start == @end and other.end == @start }
}

// Returns the faces in order of their corners' numbers, so that how the mesh was cut doesn't show.
pub fn build(points: [Point]) -> List<Face> {
  claim if succeeds {
    every face in result { face.touches_outside_of(points) and face.is_closed() }
  }

  claim if succeeds {
    every face in result {
      every edge in face.edges { edge.is_shared(result) }
    }
  }

  surface = mesh.wrap(points)
  var sides = List<Side>(), merged = Set<Triangle>()
  for triangle in surface.triangles() {
    invariant every side in sides { side.is_sound(points) }

    if merged.has(triangle) { continue }
    rim = merge_flat_side(surface, points, triangle, edit merged)
    sides.push(Side { triangle, corners: outline(rim, points) })
  }

  sides.sort_by(side => side.corners[..])
  link_faces(sides, points)
}

// A flat side of the mesh: one of its triangles, and the positions of its corners.
type Side { triangle: Triangle, corners: List<Size> }

// Marks every triangle in the plane of `first` as merged, and returns the edges around them, as a
// map from each one's start to its end.
fn merge_flat_side(
  surface: Mesh,
  points: [Point],
  first: Triangle,
  edit merged: Set<Triangle>,
) -> Map<Size, Size> {
  claim every _, end in result { is_in_plane(first, points, end) }

  plane = first.plane(points)
  var rim = Map<Size, Size>(), to_visit: List<Triangle> = [first]
  merged.add(first)
  proof ideal.plane_holds_its_points(
    point_at(points, first.a),
    point_at(points, first.b),
    point_at(points, first.c),
  )
  while to_visit.pop() is some(triangle) {
    invariant every next in to_visit { is_level_with(next, first, points) }
    invariant every _, end in rim { is_in_plane(first, points, end) }

    for edge in triangle.edges() {
      invariant every next in to_visit { is_level_with(next, first, points) }
      invariant every _, end in rim { is_in_plane(first, points, end) }

      neighbor = surface.across(edge)
      if not plane.holds(points[neighbor.opposite(edge)]) {
        rim[edge.start] = edge.end
      } else if not merged.has(neighbor) {
        merged.add(neighbor)
        to_visit.push(neighbor)
      }
    }
  }

  rim
}

// Returns the points at which the rim turns, in order, starting from the lowest position.
fn outline(rim: Map<Size, Size>, points: [Point]) -> List<Size> {
  claim every at in result {
    any _, end in rim { end == at }
  }

  var turns = List<Size>(), previous = rim.keys()[0]
  for _ in 0..rim.size {
    invariant every at in turns {
      any _, end in rim { end == at }
    }

    current = rim.get(previous) else panic("a rim is a closed loop")
    next = rim.get(current) else panic("a rim is a closed loop")
    if not space.are_in_line(points[previous], points[current], points[next]) {
      turns.push(current)
    }

    previous = current
  }

  lowest = turns.find_min_by(position => position) else panic("a closed loop has to turn")
  turns[lowest..] + turns[..lowest]
}

fn Side.edge(self, at: Size) -> mesh.Edge {
  mesh.Edge { start: @corners[at], end: @corners[if at + 1 < @corners.size { at + 1 } else { 0 }] }
}

fn corner_at(points: [Point], position: Size) -> Corner {
  Corner { number: position + 1, point: points[position] }
}

fn link_faces(sides: [Side], points: [Point]) -> List<Face> {
  proved require every side in sides { side.is_sound(points) }

  claim every face in result { face.touches_outside_of(points) and face.is_closed() }
  claim every face in result {
    every edge in face.edges { edge.is_shared(result) }
  }

  owners = edge_owners(sides)
  var faces = List<Face>()
  for position, side in sides {
    invariant faces.size == position
    invariant every at, face in faces { face.is_made_from(sides[at], points, owners) }

    faces.push(side.face(points, owners))
  }

  prove every at, face in faces { face.touches_outside_of(points) and face.is_closed() } by {
    face_is_sound(face, sides[at], points, owners)
  }

  prove every at, face in faces {
    every edge in face.edges { edge.is_shared(faces) }
  } by {
    edges_are_shared(faces, sides, points, owners, at)
  }

  faces
}

// Where an edge is: the position of its side, and its position there.
data Owner { side: Size, at: Size }

fn edge_owners(sides: [Side]) -> Map<mesh.Edge, Owner> {
  claim are_owners(result, sides)

  var owners = Map<mesh.Edge, Owner>()
  for position, side in sides {
    invariant are_owners(owners, sides)

    for at in 0..side.corners.size {
      invariant are_owners(owners, sides)

      owners[side.edge(at)] = Owner { side: position, at }
    }
  }

  owners
}

fn Side.face(self, points: [Point], owners: Map<mesh.Edge, Owner>) -> Face {
  claim result.is_made_from(self, points, owners)

  edges = List.filled_by(@corners.size, at => {
    edge = @edge(at)
    across = owners.get(edge.reversed()) else panic("every edge joins two faces")
    Edge {
      start: corner_at(points, edge.start),
      end: corner_at(points, edge.end),
      neighbor: across.side,
    }
  })

  Face { plane: @triangle.plane(points), edges }
}
