// The product's outer hull: the mesh, with the triangles in each plane merged into one face.
part proofs/hull

import ./ideal
import ./mesh { Mesh, Triangle, point_at }
import ./space { Plane, Point }

// Corners are numbered from 1, in the order that they were given.
pub data Corner { number: Int, point: Point }

// `neighbor` is the position in the hull of the face on the edge's other side.
pub data Edge { start: Corner, end: Corner, neighbor: Size }

// The plane's normal points outward. The edges run counterclockwise when seen from outside,
// starting from the corner with the lowest number.
pub data Face { plane: Plane, edges: List<Edge> }

pub fn Face.corner_numbers(self) -> List<Int> { @edges.map(edge => edge.start.number) }

// The face's corners are among the points and lie in its plane, and no point sticks out past it.
pub spec fn Face.touches_outside_of(self, points: [Point]) -> Bool {
  opaque

  mesh.encloses(@plane.value(), points) and every edge in @edges {
    edge.start.is_among(points) and @plane.value().height(edge.start.point.value()) == 0
  }
}

pub spec fn Corner.is_among(self, points: [Point]) -> Bool {
  1 <= @number <= points.size and points[@number - 1] == @point
}

pub spec fn Face.edge_after(self, at: Size) -> Edge {
  require at < @edges.size

  @edges[if at + 1 < @edges.size { at + 1 } else { 0 }]
}

pub spec fn Face.is_closed(self) -> Bool {
  opaque

  every at, edge in @edges { edge.end == @edge_after(at).start }
}

// The edge's neighbor has the same edge, running the other way.
pub spec fn Edge.is_shared(self, faces: [Face]) -> Bool {
  opaque

  @neighbor < faces.size
    and any other in faces[@neighbor].edges { other.start == @end and other.end == @start }
}

// At the end of the edge, the outline turns left as seen from outside, and leaves the plane of the
// edge's neighbor. So that corner isn't partway along an edge, and the edge doesn't cut a flat
// stretch in two.
pub spec fn Face.is_sharp_at(self, at: Size, faces: [Face]) -> Bool {
  opaque

  if at >= @edges.size { return false }
  (edge, next) = (@edges[at], @edge_after(at).end.point.value())
  @leftness(edge, next) > 0
    and edge.neighbor < faces.size
    and faces[edge.neighbor].plane.value().height(next) < 0
}

pub spec fn Face.is_sharp(self, faces: [Face]) -> Bool {
  @edges.size > 0 and every at in 0..@edges.size { @is_sharp_at(at, faces) }
}

// This is positive if the point is left of the edge as seen from outside, and 0 if it's on its
// line.
pub spec fn Face.leftness(self, edge: Edge, point: ideal.Vector) -> Int {
  @plane.normal.value()
    .dot(ideal.plane_through(edge.start.point.value(), edge.end.point.value(), point).normal)
}

// No edge is listed twice in the same direction, by one face or by two.
pub spec fn has_no_repeated_edge(faces: [Face]) -> Bool {
  opaque

  every f, face in faces {
    every g, other in faces {
      every i, edge in face.edges {
        every j, twin in other.edges {
          if edge.start.number == twin.start.number and edge.end.number == twin.end.number {
            f == g and i == j
          }
        }
      }
    }
  }
}

pub spec fn is_hull_of(faces: [Face], points: [Point]) -> Bool {
  faces.size >= 4 and has_no_repeated_edge(faces) and every face in faces {
    face.touches_outside_of(points)
      and face.is_closed()
      and face.is_sharp(faces)
      and every edge in face.edges { edge.is_shared(faces) }
  }
}

// An outline runs counterclockwise around all that the product would stand on: no point in a face's
// plane is beyond one of its edges. So an edge that the product tips over is really there.
pub proof fn outline_encloses_its_face(
  faces: [Face],
  points: [Point],
  face: Face,
  at: Size,
  point: Point,
) {
  require is_hull_of(faces, points), faces.has(face), at < face.edges.size
  require points.has(point), face.plane.value().height(point.value()) == 0

  claim face.leftness(face.edges[at], point.value()) >= 0

  edge = face.edges[at]
  next = face.edge_after(at).end.point
  prove edge.is_shared(faces)
  neighbor = faces[edge.neighbor]
  prove face.touches_outside_of(points) and face.is_closed() and face.is_sharp_at(at, faces)
  ends_are_in_plane(neighbor, points)
  ideal.inside_is_left(
    face.plane.value(),
    neighbor.plane.value(),
    edge.start.point.value(),
    edge.end.point.value(),
    next.value(),
    point.value(),
  )
}

// Returns the faces in order of their corners' numbers, so that how the mesh was cut doesn't show.
pub fn build(points: [Point]) -> List<Face> {
  claim if succeeds { is_hull_of(result, points) } else { mesh.is_flat(points) }

  surface = mesh.wrap(points)
  var patches = List<Patch>(), merged = Set<Triangle>()
  for triangle in surface.triangles() {
    if merged.has(triangle) { continue }
    rim = merge_patch(surface, points, triangle, edit merged)
    patches.push(Patch { triangle, corners: outline(rim, points) })
  }

  patches.sort_by(patch => patch.corners[..])
  faces = link_faces(patches, points)
  if not is_sharp_solid(faces) { panic("a hull is a solid with sharp edges and corners") }
  faces
}

// This follows from how the mesh is built, but that isn't proved, so it's checked.
fn is_sharp_solid(faces: [Face]) -> Bool {
  claim result == (faces.size >= 4 and every face in faces { face.is_sharp(faces) })

  faces.size >= 4 and faces.all(face => face.has_sharp_outline(faces))
}

fn Face.has_sharp_outline(self, faces: [Face]) -> Bool {
  claim result == @is_sharp(faces)

  for at in 0..@edges.size {
    if not @has_sharp_turn(at, faces) { return false }
  }

  not @edges.is_empty()
}

fn Face.has_sharp_turn(self, at: Size, faces: [Face]) -> Bool {
  claim result == @is_sharp_at(at, faces)

  edge = @edges[at]
  next = @edges[position_after(at, @edges.size)].end.point
  turn = Plane.through(edge.start.point, edge.end.point, next)
  @plane.normal.dot(turn.normal).sign() > 0 and faces[edge.neighbor].plane.is_over(next)
}

fn position_after(at: Size, size: Size) -> Size {
  if at + 1 < size { at + 1 } else { 0 }
}

// All the mesh's triangles in one plane, which will become a face. It keeps one of them, and the
// positions of its corners.
type Patch { triangle: Triangle, corners: List<Size> }

// Marks every triangle in the plane of `first` as merged, and returns the edges around them, as a
// map from each one's start to its end.
fn merge_patch(
  surface: Mesh,
  points: [Point],
  first: Triangle,
  edit merged: Set<Triangle>,
) -> Map<Size, Size> {
  claim every _, end in result { is_in_plane(first, points, end) }

  plane = first.plane(points)
  var rim = Map<Size, Size>(), to_visit: List<Triangle> = [first]
  merged.add(first)
  proof ideal.plane_holds_its_points(
    point_at(points, first.a),
    point_at(points, first.b),
    point_at(points, first.c),
  )
  while to_visit.pop() is some(triangle) {
    invariant every next in to_visit { is_level_with(next, first, points) }
    invariant every _, end in rim { is_in_plane(first, points, end) }

    for edge in triangle.edges() {
      invariant every next in to_visit { is_level_with(next, first, points) }
      invariant every _, end in rim { is_in_plane(first, points, end) }

      neighbor = surface.across(edge)
      if not plane.holds(points[neighbor.opposite(edge)]) {
        rim[edge.start] = edge.end
      } else if not merged.has(neighbor) {
        merged.add(neighbor)
        to_visit.push(neighbor)
      }
    }
  }

  rim
}

// Returns the points at which the rim turns, in order, starting from the lowest position.
fn outline(rim: Map<Size, Size>, points: [Point]) -> List<Size> {
  claim every at in result {
    any _, end in rim { end == at }
  }

  var turns = List<Size>(), previous = rim.keys()[0]
  for _ in 0..rim.size {
    invariant every at in turns {
      any _, end in rim { end == at }
    }

    current = rim.get(previous) else panic("a rim is a closed loop")
    next = rim.get(current) else panic("a rim is a closed loop")
    if not space.are_in_line(points[previous], points[current], points[next]) {
      turns.push(current)
    }

    previous = current
  }

  lowest = turns.find_min_by(position => position) else panic("a closed loop has to turn")
  turns[lowest..] + turns[..lowest]
}

fn Patch.edge(self, at: Size) -> mesh.Edge {
  mesh.Edge { start: @corners[at], end: @corners[position_after(at, @corners.size)] }
}

fn corner_at(points: [Point], position: Size) -> Corner {
  Corner { number: position + 1, point: points[position] }
}

fn link_faces(patches: [Patch], points: [Point]) -> List<Face> {
  proved require every patch in patches { patch.is_sound(points) }

  claim has_no_repeated_edge(result)
  claim every face in result { face.touches_outside_of(points) and face.is_closed() }
  claim every face in result {
    every edge in face.edges { edge.is_shared(result) }
  }

  owners = edge_owners(patches)
  var faces = List<Face>()
  for position, patch in patches {
    invariant faces.size == position

    faces.push(patch.face(points, owners))
  }

  prove every at, face in faces { face.touches_outside_of(points) and face.is_closed() } by {
    face_is_sound(face, patches[at], points, owners)
  }

  prove every at, face in faces {
    every edge in face.edges { edge.is_shared(faces) }
  } by {
    edges_are_shared(faces, patches, points, owners, at)
  }

  faces
}

// Where an edge is: the position of its patch, and its position there.
data Owner { patch: Size, at: Size }

fn edge_owners(patches: [Patch]) -> Map<mesh.Edge, Owner> {
  claim are_owners(result, patches)
  claim every position, patch in patches { patch.is_listed(position, patch.corners.size, result) }

  var owners = Map<mesh.Edge, Owner>()
  for position, patch in patches {
    for at in 0..patch.corners.size {
      invariant every i in 0..position { patches[i].is_listed(i, patches[i].corners.size, owners) }
      invariant patch.is_listed(position, at, owners)

      if owners.has(patch.edge(at)) { panic("only one face is on the left of an edge") }
      owners[patch.edge(at)] = Owner { patch: position, at }
    }
  }

  owners
}

fn Patch.face(self, points: [Point], owners: Map<mesh.Edge, Owner>) -> Face {
  claim result.is_made_from(self, points, owners)

  edges = List.filled_by(@corners.size, at => {
    edge = @edge(at)
    across = owners.get(edge.reversed()) else panic("every edge joins two faces")
    Edge {
      start: corner_at(points, edge.start),
      end: corner_at(points, edge.end),
      neighbor: across.patch,
    }
  })

  Face { plane: @triangle.plane(points), edges }
}
