// Wraps points in a convex surface of triangles: start with a tetrahedron, and stretch it over one
// outside point at a time until none is left outside.
//
// The points take their turns in a shuffled order, for which the expected work is n log n on any
// shape (Clarkson and Shor). Taking the farthest point first, as Quickhull does, can cost n³.
part proofs/mesh

import random
import ./ideal
import ./sieve
import ./space { Plane, Point }

// The points all lie in one plane, so they don't enclose anything.
pub data Flat {}

// No three of the points make a tetrahedron with the first.
pub spec fn is_flat(points: [Point]) -> Bool {
  opaque

  every b in points {
    every c in points {
      every d in points {
        ideal.plane_through(points[0].value(), b.value(), c.value()).height(d.value()) == 0
      }
    }
  }
}

// The positions of three points, which run counterclockwise when seen from outside.
pub data Triangle { a: Size, b: Size, c: Size }
pub data Edge { start: Size, end: Size }

pub fn Triangle.edges(self) -> [Edge; 3] {
  [Edge { start: @a, end: @b }, Edge { start: @b, end: @c }, Edge { start: @c, end: @a }]
}

pub spec fn Triangle.has(self, edge: Edge) -> Bool {
  (edge.start == @a and edge.end == @b)
    or (edge.start == @b and edge.end == @c)
    or (edge.start == @c and edge.end == @a)
}

// A claim needs a value for every position, even one that the code would panic at.
pub spec fn point_at(points: [Point], at: Int) -> ideal.Vector {
  if 0 <= at < points.size { points[at].value() } else { ideal.Vector { x: 0, y: 0, z: 0 } }
}

pub spec fn Triangle.ideal_plane(self, points: [Point]) -> ideal.Plane {
  ideal.plane_through(point_at(points, @a), point_at(points, @b), point_at(points, @c))
}

pub fn Triangle.plane(self, points: [Point]) -> Plane {
  claim result.value() == @ideal_plane(points)

  Plane.through(points[@a], points[@b], points[@c])
}

// No point sticks out past the plane.
pub spec fn encloses(plane: ideal.Plane, points: [Point]) -> Bool {
  opaque

  every point in points { plane.height(point.value()) <= 0 }
}

// Returns the corner that isn't on the edge.
pub fn Triangle.opposite(self, edge: Edge) -> Size { @a + @b + @c - edge.start - edge.end }

// Returns the same edge as the triangle on its other side has it.
pub fn Edge.reversed(self) -> Edge { Edge { start: @end, end: @start } }

// A closed convex surface. A flat stretch may be cut into many triangles.
pub type Mesh { by_edge: Map<Edge, Triangle> }
  claim every edge, triangle in @by_edge { triangle.has(edge) }

pub spec fn Mesh.has(self, triangle: Triangle) -> Bool {
  opaque

  any _, each_one in @by_edge { each_one == triangle }
}

pub fn Mesh.triangles(self) -> List<Triangle> {
  claim every triangle in result { @has(triangle) }

  Set.of(@by_edge.values()).keys()
}

pub fn Mesh.across(self, edge: Edge) -> Triangle {
  claim @has(result) and result.has(edge.reversed())

  @by_edge.get(edge.reversed()) else panic("a closed surface has a triangle across every edge")
}

fn Mesh.add(edit self, triangle: Triangle) {
  claim every other: Triangle {
    if @has(other) { other == triangle or (old self).has(other) }
  }

  for edge in triangle.edges() { @by_edge[edge] = triangle }
}

fn Mesh.remove(edit self, triangle: Triangle) {
  claim every other: Triangle {
    if @has(other) { other != triangle and (old self).has(other) }
  }

  for edge in triangle.edges() { _ = @by_edge.swap_remove(edge) }
}

// If a point is repeated, the mesh uses only its first position.
pub fn wrap(points: [Point]) -> Mesh {
  claim if fails { is_flat(points) }
  claim if succeeds {
    every triangle: Triangle {
      if result.has(triangle) { encloses(triangle.ideal_plane(points), points) }
    }
  }

  var builder = Builder {
    points,
    distinct: first_positions(points),
    turns: shuffled_turns(points.size),
    mesh: Mesh { by_edge: Map() },
    outside: Map(),
  }

  for triangle in tetrahedron(points) {
    builder.add(triangle, sieve.above(triangle.plane(points), points, builder.distinct))
  }

  while builder.next_outside() is some((triangle, apex)) { builder.stretch(triangle, apex) }
  builder.mesh
}

fn first_positions(points: [Point]) -> List<Size> {
  claim every point in points {
    any at in result { point_at(points, at) == point.value() }
  }

  var positions = Map<Point, Size>()
  for position, point in points {
    invariant every seen, at in positions { point_at(points, at) == seen.value() }

    if not positions.has(point) { positions[point] = position }
  }

  positions.values()
}

// The seed is fixed, so that every run on a product does the same work.
fn shuffled_turns(count: Size) -> List<Size> {
  var turns = List.filled_by(count, at => Size(at)), rng = random.new(0)
  rng.shuffle(edit turns)
  turns
}

fn tetrahedron(points: [Point]) -> [Triangle; 4] {
  claim if fails { is_flat(points) }

  first = points.first() else fail Flat {}
  second = points.find_where(point => point != first) else fail Flat {}
  third = points.find_where(point => not space.are_in_line(first, points[second], point)) else {
    proof line_is_flat(points, points[second].value())
    fail Flat {}
  }

  base = Plane.through(first, points[second], points[third])
  apex = points.find_where(point => not base.holds(point)) else {
    proof plane_is_flat(points, base.value())
    fail Flat {}
  }

  // The base has to face away from the apex.
  (b, c) = if base.is_under(points[apex]) { (third, second) } else { (second, third) }
  [
    Triangle { a: 0, b, c },
    Triangle { a: b, b: 0, c: apex },
    Triangle { a: c, b, c: apex },
    Triangle { a: 0, b: c, c: apex },
  ]
}

type Builder {
  points: [Point],
  distinct: List<Size>,  // The first position of each point.
  turns: List<Size>,     // When the point at each position has its turn.
  mesh: Mesh,
  // All the points that are above each triangle, in order. A triangle with none is left out.
  outside: Map<Triangle, List<Size>>,
  // The triangles that are yet to be looked at. Some may have been removed since.
  pending: Heap<Pending> = Heap(),
}
  claim every triangle, above in @outside { are_all_above(above, triangle, @points, @distinct) }
  claim every triangle: Triangle {
    if @mesh.has(triangle) and not @outside.has(triangle) {
      are_all_above([], triangle, @points, @distinct)
    }
  }
  claim every triangle, _ in @outside {
    any waiting in @pending.items() { waiting.triangle == triangle }
  }

// A triangle waits for the earliest turn of the points above it.
data Pending { triangle: Triangle, turn: Size }

fn is_sooner(a: Pending, b: Pending) -> Bool { a.turn < b.turn }

// `listed` has just those of the positions whose points are above the triangle.
spec fn are_all_above(
  listed: [Size],
  triangle: Triangle,
  points: [Point],
  positions: [Size],
) -> Bool {
  opaque

  (every at in listed { positions.has(at) }) and every at in positions {
    listed.has(at) == (triangle.ideal_plane(points).height(point_at(points, at)) > 0)
  }
}

spec fn Builder.knows(self, triangle: Triangle) -> Bool {
  @mesh.has(triangle) or @outside.has(triangle)
}

fn Builder.above(self, triangle: Triangle) -> [Size] {
  claim if @knows(triangle) { are_all_above(result, triangle, @points, @distinct) }

  @outside.get(triangle) else []
}

fn Builder.add(edit self, triangle: Triangle, take above: List<Size>) {
  proved require are_all_above(above, triangle, @points, @distinct)

  @mesh.add(triangle)
  if above.is_empty() { return }
  @pending.push(Pending { triangle, turn: @turns[earliest(above, @turns)] }, is_sooner)
  @outside[triangle] = above
}

fn Builder.remove(edit self, triangle: Triangle) {
  @mesh.remove(triangle)
  _ = @outside.swap_remove(triangle)
}

// Returns the outside point whose turn is next, with a triangle that it's above.
fn Builder.next_outside(edit self) -> (Triangle, Size)? {
  claim if result is none { @outside.is_empty() }
  claim if result is some((triangle, apex)) {
    @outside.get(triangle) is some(above) and above.has(apex)
  }

  loop {
    triangle = try @pending.peek()?.triangle
    if @outside.get(triangle) is some(above) { return (triangle, earliest(above, @turns)) }
    @pending.pop(is_sooner)
  }
}

fn earliest(candidates: [Size], turns: [Size]) -> Size {
  claim candidates.has(result)

  candidates.min_by(at => turns[at]) else panic("a pending triangle has a point above it")
}

// Replaces all the triangles that the apex is above, of which `first` is one, with a cone from
// their rim to the apex.
fn Builder.stretch(edit self, first: Triangle, apex: Size) {
  proved require @knows(first) and @above(first).has(apex)

  var covered = Set.of([first]), to_visit: List<Triangle> = [first]
  var cone = List<(Triangle, List<Size>)>()
  while to_visit.pop() is some(triangle) {
    invariant every next in to_visit { @knows(next) and @above(next).has(apex) }
    invariant every raised in cone { are_all_above(raised.1, raised.0, @points, @distinct) }

    for edge in triangle.edges() {
      invariant every next in to_visit { @knows(next) and @above(next).has(apex) }
      invariant every raised in cone { are_all_above(raised.1, raised.0, @points, @distinct) }

      neighbor = @mesh.across(edge)
      if covered.has(neighbor) { continue }
      if @above(neighbor).has(apex) {
        covered.add(neighbor)
        to_visit.push(neighbor)
      } else {
        cone.push(@raise(edge, triangle, neighbor, apex))
      }
    }
  }

  for triangle in covered { @remove(triangle) }
  for (triangle, above) in take cone { @add(triangle, above) }
}

// Returns the triangle from an edge of the rim to the apex, and the points above it. It lies
// between the planes of the two that met at that edge, so those points were above one of them.
fn Builder.raise(
  self,
  edge: Edge,
  covered: Triangle,
  kept: Triangle,
  apex: Size,
) -> (Triangle, List<Size>) {
  proved require @knows(covered) and covered.has(edge) and @above(covered).has(apex)
  proved require @knows(kept) and kept.has(edge.reversed()) and not @above(kept).has(apex)

  claim are_all_above(result.1, result.0, @points, @distinct)

  if not covered.plane(@points).is_over(@points[kept.opposite(edge)]) {
    panic("a convex surface bends inward at the rim")
  }

  raised = Triangle { a: edge.start, b: edge.end, c: apex }
  var candidates = merged(@above(covered), @above(kept))
  candidates.retain(at => at != apex)
  prove every at in @distinct {
    if raised.ideal_plane(@points).height(point_at(@points, at)) > 0 { candidates.has(at) }
  } by {
    raised_lies_between(@points, edge, covered, kept, raised, at)
  }

  (raised, sieve.above(raised.plane(@points), @points, candidates))
}

// Merges two lists that are in order, and keeps just one of a position that's in both.
fn merged(left: [Size], right: [Size]) -> List<Size> {
  claim every at: Size { result.has(at) == (left.has(at) or right.has(at)) }

  var both = List<Size>(), i = 0, j = 0
  while i < left.size and j < right.size {
    least = min(left[i], right[j])
    both.push(least)
    if left[i] == least { i += 1 }
    if right[j] == least { j += 1 }
  }

  both.extend(left[i..])
  both.extend(right[j..])
  both
}
