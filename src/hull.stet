// The product's outer hull: the mesh, with each flat side merged into one face.
import ./mesh { Mesh, Triangle }
import ./space { Plane, Point }

// Corners are numbered from 1, in the order that they were given.
pub data Corner { number: Int, point: Point }

// `neighbor` is the position in the hull of the face on the edge's other side.
pub data Edge { start: Corner, end: Corner, neighbor: Size }

// The plane's normal points outward. The edges run counterclockwise when seen from outside,
// starting from the corner with the lowest number.
pub data Face { plane: Plane, edges: List<Edge> }

pub fn Face.corner_numbers(self) -> List<Int> { @edges.map(edge => edge.start.number) }

// Returns the faces in order of their corners' numbers, so that how the mesh was cut doesn't show.
pub fn build(points: [Point]) -> List<Face> {
  surface = mesh.wrap(points)
  var outlines = List<List<Size>>(), merged = Set<Triangle>()
  for triangle in surface.triangles() {
    if merged.has(triangle) { continue }
    rim = merge_flat_side(surface, points, triangle, edit merged)
    outlines.push(outline(rim, points))
  }

  outlines.sort()
  link_faces(outlines, points)
}

// Marks every triangle in the plane of `first` as merged, and returns the edges around them, as a
// map from each one's start to its end.
fn merge_flat_side(
  surface: Mesh,
  points: [Point],
  first: Triangle,
  edit merged: Set<Triangle>,
) -> Map<Size, Size> {
  plane = first.plane(points)
  var rim = Map<Size, Size>(), to_visit: List<Triangle> = [first]
  merged.add(first)
  while to_visit.pop() is some(triangle) {
    for edge in triangle.edges() {
      neighbor = surface.across(edge)
      if not plane.holds(points[neighbor.opposite(edge)]) {
        rim[edge.start] = edge.end
      } else if not merged.has(neighbor) {
        merged.add(neighbor)
        to_visit.push(neighbor)
      }
    }
  }

  rim
}

// Returns the points at which the rim turns, in order, starting from the lowest position.
fn outline(rim: Map<Size, Size>, points: [Point]) -> List<Size> {
  var turns = List<Size>(), previous = rim.keys()[0]
  for _ in 0..rim.size {
    current = rim.get(previous) else panic("a rim is a closed loop")
    next = rim.get(current) else panic("a rim is a closed loop")
    if not space.are_in_line(points[previous], points[current], points[next]) {
      turns.push(current)
    }

    previous = current
  }

  lowest = turns.find_min_by(position => position) else panic("a closed loop has to turn")
  turns[lowest..] + turns[..lowest]
}

fn edges_around(outline: [Size]) -> List<mesh.Edge> {
  List.filled_by(outline.size, i => mesh.Edge {
    start: outline[i],
    end: outline[(i + 1) % outline.size],
  })
}

fn corner_at(points: [Point], position: Size) -> Corner {
  Corner { number: position + 1, point: points[position] }
}

fn link_faces(outlines: [List<Size>], points: [Point]) -> List<Face> {
  var face_of = Map<mesh.Edge, Size>()
  for position, corners in outlines {
    for edge in edges_around(corners) { face_of[edge] = position }
  }

  outlines.map(corners => Face {
    plane: Plane.through(points[corners[0]], points[corners[1]], points[corners[2]]),
    edges: edges_around(corners).map(edge => Edge {
      start: corner_at(points, edge.start),
      end: corner_at(points, edge.end),
      neighbor: face_of.get(edge.reversed()) else panic("every edge joins two faces"),
    }),
  })
}
