// Wraps points in a convex surface of triangles, by the Quickhull method: start with a tetrahedron,
// and stretch it over the farthest outside point until none is left outside.
import ./space { Plane, Point }

// The points all lie in one plane, so they don't enclose anything.
pub data Flat {}

// The positions of three points, which run counterclockwise when seen from outside.
pub data Triangle { a: Size, b: Size, c: Size }
pub data Edge { start: Size, end: Size }

pub fn Triangle.edges(self) -> [Edge; 3] {
  [Edge { start: @a, end: @b }, Edge { start: @b, end: @c }, Edge { start: @c, end: @a }]
}

pub fn Triangle.plane(self, points: [Point]) -> Plane {
  Plane.through(points[@a], points[@b], points[@c])
}

// Returns the corner that isn't on the edge.
pub fn Triangle.opposite(self, edge: Edge) -> Size { @a + @b + @c - edge.start - edge.end }

// Returns the same edge as the triangle on its other side has it.
pub fn Edge.reversed(self) -> Edge { Edge { start: @end, end: @start } }

// A closed convex surface. A flat side may be cut into many triangles.
pub type Mesh { by_edge: Map<Edge, Triangle> }

pub fn Mesh.triangles(self) -> List<Triangle> { Set.of(@by_edge.values()).keys() }

pub fn Mesh.across(self, edge: Edge) -> Triangle {
  @by_edge.get(edge.reversed()) else panic("a closed surface has a triangle across every edge")
}

fn Mesh.add(edit self, triangle: Triangle) {
  for edge in triangle.edges() { @by_edge[edge] = triangle }
}

fn Mesh.remove(edit self, triangle: Triangle) {
  for edge in triangle.edges() { _ = @by_edge.swap_remove(edge) }
}

// If a point is repeated, the mesh uses only its first position.
pub fn wrap(points: [Point]) -> Mesh {
  var builder = Builder { points, mesh: Mesh { by_edge: Map() }, outside: Map() }
  builder.add(tetrahedron(points), first_positions(points))
  while builder.next_outside() is some((triangle, apex)) { builder.stretch(triangle, apex) }
  builder.mesh
}

fn first_positions(points: [Point]) -> List<Size> {
  var positions = Map<Point, Size>()
  for position, point in points { _ = positions.get_or_insert(point, position) }
  positions.values()
}

fn tetrahedron(points: [Point]) -> [Triangle; 4] {
  first = points.first() else fail Flat {}
  second = points.find_where(point => point != first) else fail Flat {}
  third = points.find_where(point => not space.are_in_line(first, points[second], point))
    else fail Flat {}
  base = Plane.through(first, points[second], points[third])
  apex = points.find_where(point => not base.height(point).is_zero()) else fail Flat {}

  // The base has to face away from the apex.
  (b, c) = if base.is_under(points[apex]) { (third, second) } else { (second, third) }
  [
    Triangle { a: 0, b, c },
    Triangle { a: b, b: 0, c: apex },
    Triangle { a: c, b, c: apex },
    Triangle { a: 0, b: c, c: apex },
  ]
}

type Builder {
  points: [Point],
  mesh: Mesh,
  // Each point that's still outside the mesh is listed under one triangle that it's above.
  outside: Map<Triangle, List<Size>>,
  // The triangles that are yet to be looked at. Some may have been removed since.
  pending: Deque<Triangle> = Deque(),
}

// Adds the triangles, and hands each candidate to one that it's above. The rest are now enclosed.
fn Builder.add(edit self, triangles: [Triangle], candidates: [Size]) {
  for triangle in triangles {
    @mesh.add(triangle)
    @pending.push_back(triangle)
  }

  planes = triangles.map(triangle => triangle.plane(@points))
  for candidate in candidates {
    below = planes.find_where(plane => plane.is_under(@points[candidate])) else continue
    @outside.get_or_insert(triangles[below], []).push(candidate)
  }
}

// Returns a triangle that has points above it, and the highest of those.
fn Builder.next_outside(edit self) -> (Triangle, Size)? {
  loop {
    triangle = try @pending.pop_front()
    above = @outside.get(triangle) else continue
    plane = triangle.plane(@points)
    var highest = above[0]
    for candidate in above[1..] {
      if plane.normal.dot(@points[highest].to(@points[candidate])).sign() > 0 {
        highest = candidate
      }
    }

    return (triangle, highest)
  }
}

// Replaces all the triangles that the apex is above, of which `first` is one, with a cone from
// their rim to the apex.
fn Builder.stretch(edit self, first: Triangle, apex: Size) {
  var covered = Set.of([first]), to_visit: List<Triangle> = [first], cone = List<Triangle>()
  while to_visit.pop() is some(triangle) {
    for edge in triangle.edges() {
      neighbor = @mesh.across(edge)
      if covered.has(neighbor) { continue }
      if neighbor.plane(@points).is_under(@points[apex]) {
        covered.add(neighbor)
        to_visit.push(neighbor)
      } else {
        cone.push(Triangle { a: edge.start, b: edge.end, c: apex })
      }
    }
  }

  var candidates = List<Size>()
  for triangle in covered {
    @mesh.remove(triangle)
    if @outside.swap_remove(triangle) is some(above) { candidates.extend(above) }
  }

  @add(cone, candidates)
}
