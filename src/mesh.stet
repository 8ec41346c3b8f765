// Wraps points in a convex surface of triangles, by the Quickhull method: start with a tetrahedron,
// and stretch it over the farthest outside point until none is left outside.
import ./sieve
import ./space { Plane, Point }

// The points all lie in one plane, so they don't enclose anything.
pub data Flat {}

// The positions of three points, which run counterclockwise when seen from outside.
pub data Triangle { a: Size, b: Size, c: Size }
pub data Edge { start: Size, end: Size }

pub fn Triangle.edges(self) -> [Edge; 3] {
  [Edge { start: @a, end: @b }, Edge { start: @b, end: @c }, Edge { start: @c, end: @a }]
}

pub fn Triangle.plane(self, points: [Point]) -> Plane {
  Plane.through(points[@a], points[@b], points[@c])
}

// Returns the corner that isn't on the edge.
pub fn Triangle.opposite(self, edge: Edge) -> Size { @a + @b + @c - edge.start - edge.end }

// Returns the same edge as the triangle on its other side has it.
pub fn Edge.reversed(self) -> Edge { Edge { start: @end, end: @start } }

// A closed convex surface. A flat side may be cut into many triangles.
pub type Mesh { by_edge: Map<Edge, Triangle> }

pub fn Mesh.triangles(self) -> List<Triangle> { Set.of(@by_edge.values()).keys() }

pub fn Mesh.across(self, edge: Edge) -> Triangle {
  @by_edge.get(edge.reversed()) else panic("a closed surface has a triangle across every edge")
}

fn Mesh.add(edit self, triangle: Triangle) {
  for edge in triangle.edges() { @by_edge[edge] = triangle }
}

fn Mesh.remove(edit self, triangle: Triangle) {
  for edge in triangle.edges() { _ = @by_edge.swap_remove(edge) }
}

// If a point is repeated, the mesh uses only its first position.
pub fn wrap(points: [Point]) -> Mesh {
  var builder = Builder { points, mesh: Mesh { by_edge: Map() }, outside: Map() }
  candidates = first_positions(points)
  for triangle in tetrahedron(points) {
    builder.add(triangle, sieve.above(triangle.plane(points), points, candidates))
  }

  while builder.next_outside() is some((triangle, apex)) { builder.stretch(triangle, apex) }
  builder.mesh
}

fn first_positions(points: [Point]) -> List<Size> {
  var positions = Map<Point, Size>()
  for position, point in points { _ = positions.get_or_insert(point, position) }
  positions.values()
}

fn tetrahedron(points: [Point]) -> [Triangle; 4] {
  first = points.first() else fail Flat {}
  second = points.find_where(point => point != first) else fail Flat {}
  third = points.find_where(point => not space.are_in_line(first, points[second], point))
    else fail Flat {}
  base = Plane.through(first, points[second], points[third])
  apex = points.find_where(point => not base.height(point).is_zero()) else fail Flat {}

  // The base has to face away from the apex.
  (b, c) = if base.is_under(points[apex]) { (third, second) } else { (second, third) }
  [
    Triangle { a: 0, b, c },
    Triangle { a: b, b: 0, c: apex },
    Triangle { a: c, b, c: apex },
    Triangle { a: 0, b: c, c: apex },
  ]
}

type Builder {
  points: [Point],
  mesh: Mesh,
  // All the points that are above each triangle, in order. A triangle with none is left out.
  outside: Map<Triangle, List<Size>>,
  // The triangles that are yet to be looked at. Some may have been removed since.
  pending: Deque<Triangle> = Deque(),
}

fn Builder.above(self, triangle: Triangle) -> [Size] { @outside.get(triangle) else [] }

fn Builder.add(edit self, triangle: Triangle, take above: List<Size>) {
  @mesh.add(triangle)
  if above.is_empty() { return }
  @outside[triangle] = above
  @pending.push_back(triangle)
}

fn Builder.remove(edit self, triangle: Triangle) {
  @mesh.remove(triangle)
  _ = @outside.swap_remove(triangle)
}

// Returns a triangle that has points above it, and the highest of those.
fn Builder.next_outside(edit self) -> (Triangle, Size)? {
  loop {
    triangle = try @pending.pop_front()
    above = @outside.get(triangle) else continue
    plane = triangle.plane(@points)
    var highest = above[0]
    for candidate in above[1..] {
      if plane.normal.dot(@points[highest].to(@points[candidate])).sign() > 0 {
        highest = candidate
      }
    }

    return (triangle, highest)
  }
}

// Replaces all the triangles that the apex is above, of which `first` is one, with a cone from
// their rim to the apex.
fn Builder.stretch(edit self, first: Triangle, apex: Size) {
  var covered = Set.of([first]), to_visit: List<Triangle> = [first]
  var cone = List<(Triangle, List<Size>)>()
  while to_visit.pop() is some(triangle) {
    for edge in triangle.edges() {
      neighbor = @mesh.across(edge)
      if covered.has(neighbor) { continue }
      if @above(neighbor).has(apex) {
        covered.add(neighbor)
        to_visit.push(neighbor)
      } else {
        cone.push(@raise(edge, triangle, neighbor, apex))
      }
    }
  }

  for triangle in covered { @remove(triangle) }
  for (triangle, above) in take cone { @add(triangle, above) }
}

// Returns the triangle from an edge of the rim to the apex, and the points above it. It lies
// between the planes of the two that met at that edge, so those points were above one of them.
fn Builder.raise(
  self,
  edge: Edge,
  covered: Triangle,
  kept: Triangle,
  apex: Size,
) -> (Triangle, List<Size>) {
  raised = Triangle { a: edge.start, b: edge.end, c: apex }
  var candidates = merged(@above(covered), @above(kept))
  candidates.retain(at => at != apex)
  (raised, sieve.above(raised.plane(@points), @points, candidates))
}

// Merges two lists that are in order, and keeps just one of a position that's in both.
fn merged(left: [Size], right: [Size]) -> List<Size> {
  var both = List<Size>(), i = 0, j = 0
  while i < left.size and j < right.size {
    least = min(left[i], right[j])
    both.push(least)
    if left[i] == least { i += 1 }
    if right[j] == least { j += 1 }
  }

  both.extend(left[i..])
  both.extend(right[j..])
  both
}
