part of ideal

// A direction can't get across a plane by leaning from the axis less than the plane does.
pub proof fn stays_clear_of_plane(
  direction: Vector,
  axis: Vector,
  normal: Vector,
  limit: Angle,
  clearance: Angle,
) {
  require limit.hypotenuse_squared > 0, direction.is_within(limit, axis)
  require axis.dot(normal) > 0, not axis.angle_to_plane(normal).is_below(clearance)
  require clearance.hypotenuse_squared > 0, limit.is_below(clearance)

  claim direction.dot(normal) > 0

  has_length(direction, axis)
  has_length(axis, normal)
  lagrange_identity(direction, axis)
  gram_determinant(direction, axis, normal)

  (dd, aa, nn) = (direction.length_squared(), axis.length_squared(), normal.length_squared())
  (da, an, dn) = (direction.dot(axis), axis.dot(normal), direction.dot(normal))
  tilt = Angle { opposite_squared: dd * aa - da * da, hypotenuse_squared: dd * aa }
  at_most_then_below(tilt, limit, clearance)
  at_most_then_below(axis.angle_to_plane(normal), tilt, clearance)
  prove tilt.is_below(axis.angle_to_plane(normal))
  third_product_is_positive(dd, aa, nn, da, an, dn)
}

// A direction can get to a plane by leaning from the axis as much as the plane does. `along` is any
// vector in the plane that shows that it isn't square to the axis.
pub proof fn reaches_the_plane(axis: Vector, normal: Vector, along: Vector) {
  require axis.dot(normal) > 0, normal.dot(along) == 0, axis.dot(along) != 0

  claim any direction: Vector {
    direction.is_within(axis.angle_to_plane(normal), axis) and direction.dot(normal) == 0
  }

  // This is the axis's shadow on the plane.
  direction = normal.cross(axis).cross(normal)
  (aa, nn, an) = (axis.length_squared(), normal.length_squared(), axis.dot(normal))
  has_length(axis, normal)
  shadow(axis, normal, along)
  lagrange_identity(direction, axis)
  if direction.dot(along) > 0 {
    has_length(direction, along)
  } else {
    has_length(direction, Vector { x: -along.x, y: -along.y, z: -along.z })
  }

  prove aa * nn - an * an > 0
  prove direction.is_within(axis.angle_to_plane(normal), axis)
}

proof fn shadow(axis: Vector, normal: Vector, along: Vector) {
  spec direction = normal.cross(axis).cross(normal)
  spec (aa, nn, an) = (axis.length_squared(), normal.length_squared(), axis.dot(normal))

  claim direction.dot(normal) == 0 and direction.dot(axis) == aa * nn - an * an
  claim direction.length_squared() == nn * (aa * nn - an * an)
  claim direction.dot(along) == nn * axis.dot(along) - an * normal.dot(along)
}

proof fn has_length(a: Vector, b: Vector) {
  require a.dot(b) > 0

  claim a.length_squared() > 0 and b.length_squared() > 0
}

proof fn lagrange_identity(a: Vector, b: Vector) {
  claim a.cross(b).length_squared() == a.length_squared() * b.length_squared() - a.dot(b) * a.dot(b)
}

// Each parameter is the dot product of the two vectors that its letters name.
spec fn gram(aa: Int, bb: Int, cc: Int, ab: Int, bc: Int, ac: Int) -> Int {
  aa * bb * cc + 2 * ab * bc * ac - aa * bc * bc - bb * ac * ac - cc * ab * ab
}

proof fn gram_determinant(a: Vector, b: Vector, c: Vector) {
  claim gram(a.dot(a), b.dot(b), c.dot(c), a.dot(b), b.dot(c), a.dot(c)) >= 0

  // It's the square of the volume that the vectors span.
  volume = a.cross(b).dot(c)
  prove gram(a.dot(a), b.dot(b), c.dot(c), a.dot(b), b.dot(c), a.dot(c)) == volume * volume
}

proof fn third_product_is_positive(aa: Int, bb: Int, cc: Int, ab: Int, bc: Int, ac: Int) {
  require bb > 0, ab > 0, bc > 0, gram(aa, bb, cc, ab, bc, ac) >= 0
  require (aa * bb - ab * ab) * (bb * cc) < bc * bc * (aa * bb)

  claim ac > 0
}

proof fn at_most_then_below(a: Angle, b: Angle, c: Angle) {
  require a.hypotenuse_squared > 0, b.hypotenuse_squared > 0, c.hypotenuse_squared > 0

  claim if not b.is_below(a) and b.is_below(c) { a.is_below(c) }
}

pub proof fn plane_ignores_rotation(a: Vector, b: Vector, c: Vector, point: Vector) {
  claim plane_through(a, b, c).height(point) == plane_through(b, c, a).height(point)
}

// Of three planes through the line from a to b, each is a sum of multiples of the other two.
pub proof fn planes_on_one_edge(
  a: Vector,
  b: Vector,
  near: Vector,
  far: Vector,
  apex: Vector,
  point: Vector,
) {
  claim plane_through(a, b, near).height(far) * plane_through(a, b, apex).height(point)
    == plane_through(a, b, near).height(point) * plane_through(b, a, far).height(apex)
      - plane_through(a, b, near).height(apex) * plane_through(b, a, far).height(point)

  prove every seen in [apex, point] {
    plane_through(b, a, far).height(seen) == -plane_through(a, b, far).height(seen)
  }

  plucker_identity(b.minus(a), near.minus(a), far.minus(a), apex.minus(a), point.minus(a))
}

proof fn plucker_identity(u: Vector, a: Vector, b: Vector, c: Vector, d: Vector) {
  claim u.cross(a).dot(b) * u.cross(c).dot(d)
    == u.cross(a).dot(c) * u.cross(b).dot(d) - u.cross(a).dot(d) * u.cross(b).dot(c)
}

// Two planes meet along the line from a to b. If one point of `top` that's below `wall` is left of
// that line, then none that's below or in `wall` is right of it.
pub proof fn inside_is_left(
  top: Plane,
  wall: Plane,
  a: Vector,
  b: Vector,
  known: Vector,
  point: Vector,
) {
  require top.height(a) == 0, top.height(b) == 0, top.height(known) == 0, top.height(point) == 0
  require wall.height(a) == 0, wall.height(b) == 0, wall.height(known) < 0, wall.height(point) <= 0
  require top.normal.dot(plane_through(a, b, known).normal) > 0

  claim top.normal.dot(plane_through(a, b, point).normal) >= 0

  (n, m) = (top.normal, wall.normal)
  (u, w, q) = (b.minus(a), known.minus(a), point.minus(a))
  prove n.dot(u) == 0 and n.dot(w) == 0 and n.dot(q) == 0
  prove m.dot(u) == 0 and m.dot(w) < 0 and m.dot(q) <= 0
  cramers_rule(n, m, u, w, q)

  // So in the top plane, being left of the line is in proportion to being below the wall.
  prove n.dot(u.cross(q)) * m.dot(w) == n.dot(u.cross(w)) * m.dot(q)
  prove n.dot(u.cross(q)) >= 0
}

proof fn cramers_rule(n: Vector, m: Vector, u: Vector, w: Vector, q: Vector) {
  claim n.dot(u.cross(q)) * m.dot(w) - n.dot(u.cross(w)) * m.dot(q) - n.dot(w.cross(q)) * m.dot(u)
    == m.dot(u.cross(q)) * n.dot(w) - m.dot(u.cross(w)) * n.dot(q) - m.dot(w.cross(q)) * n.dot(u)
}

pub proof fn no_volume_in_line(line: Vector, a: Vector, b: Vector, c: Vector) {
  require line != Vector { x: 0, y: 0, z: 0 }
  require line.cross(a).length_squared() == 0, line.cross(b).length_squared() == 0

  claim a.cross(b).dot(c) == 0

  only_zero_has_no_length(line.cross(a))
  only_zero_has_no_length(line.cross(b))
  prove line.length_squared() * a.cross(b).dot(c) == 0
}

pub proof fn no_volume_in_plane(normal: Vector, a: Vector, b: Vector, c: Vector) {
  require normal.length_squared() != 0, normal.dot(a) == 0, normal.dot(b) == 0, normal.dot(c) == 0

  claim a.cross(b).dot(c) == 0

  volume_along(normal, a, b, c)
}

proof fn only_zero_has_no_length(a: Vector) {
  claim (a.length_squared() == 0) == (a == Vector { x: 0, y: 0, z: 0 })
}

proof fn volume_along(n: Vector, a: Vector, b: Vector, c: Vector) {
  claim n.length_squared() * a.cross(b).dot(c)
    == n.dot(a) * n.cross(b).dot(c) - n.dot(b) * n.cross(a).dot(c) + n.dot(c) * n.cross(a).dot(b)
}

pub proof fn below_is_apart(plane: Plane, level: Vector, below: Vector) {
  require plane.height(level) == 0, plane.height(below) < 0

  claim plane.normal.length_squared() > 0 and level.minus(below).length_squared() > 0
  claim level.minus(below).dot(plane.normal) > 0

  has_length(plane.normal, level.minus(below))
}
