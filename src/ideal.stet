// Geometry as a textbook has it, for claims to use: vectors and planes, angles and the sine's
// series, arcs and their sums, and the nearest point of a segment. Its numbers have no limit, and
// none of it is built into the program. The lemmas about it are in the parts below.
//
// In other modules, a spec function named `ideal_x` says what the function `x` should return.
part proofs/ideal, proofs/arcs, proofs/nearest, proofs/sums

pub spec data Vector { x: Int, y: Int, z: Int }

pub spec fn Vector.minus(self, other: Vector) -> Vector {
  Vector { x: @x - other.x, y: @y - other.y, z: @z - other.z }
}

pub spec fn Vector.dot(self, other: Vector) -> Int { @x * other.x + @y * other.y + @z * other.z }

pub spec fn Vector.cross(self, other: Vector) -> Vector {
  Vector {
    x: @y * other.z - @z * other.y,
    y: @z * other.x - @x * other.z,
    z: @x * other.y - @y * other.x,
  }
}

pub spec fn Vector.length_squared(self) -> Int { @dot(self) }

pub spec data Plane { origin: Vector, normal: Vector }

// The normal points to the side from which a, b and c are seen to run counterclockwise.
pub spec fn plane_through(a: Vector, b: Vector, c: Vector) -> Plane {
  opaque

  Plane { origin: a, normal: b.minus(a).cross(c.minus(a)) }
}

// The point's distance from the plane, times the normal's length. It's positive on the side that
// the normal points to.
pub spec fn Plane.height(self, point: Vector) -> Int {
  opaque

  @normal.dot(point.minus(@origin))
}

// Pins down the two definitions above: the plane holds its three points, and its normal is up if
// they run counterclockwise on the floor.
pub proof fn plane_holds_its_points(a: Vector, b: Vector, c: Vector) {
  claim every point in [a, b, c] { plane_through(a, b, c).height(point) == 0 }
  claim if a.z == 0 and b.z == 0 and c.z == 0 and a.y == b.y and a.x < b.x and c.y > a.y {
    plane_through(a, b, c).height(Vector { ..a, z: 1 }) > 0
  }
}

// An angle from 0° to 90°, as the squares of two sides of a right triangle that has it.
pub spec data Angle { opposite_squared: Int, hypotenuse_squared: Int }

pub spec fn gradient(rise: Int, run: Int) -> Angle {
  Angle { opposite_squared: rise * rise, hypotenuse_squared: rise * rise + run * run }
}

// A rise of this many billionths, for a run of 100.
pub spec fn grade(billionths: Int) -> Angle { gradient(billionths, 100 * 1_000_000_000) }

pub spec fn Angle.is_right(self) -> Bool { @opposite_squared == @hypotenuse_squared }

pub spec data Fraction { top: Int, bottom: Int }

// An angle that's at least this many billionths of a degree, if that's from 0° to 90°, and whose
// sine is too high by less than 10^-29. It rests on two facts that aren't proved here: π is less
// than 3.141592653589793238462643383280, and a sine's series is too high if its last term is added.
pub spec fn just_above(billionths: Int) -> Angle {
  opaque

  sine_bound(Fraction {
    top: billionths * 3_141592_653589_793238_462643_383280,
    bottom: 180_000_000_000 * 1_000000_000000_000000_000000_000000,
  })
}

pub spec fn sine_bound(radians: Fraction) -> Angle {
  opaque

  tail = sine_tail(radians, 2)
  (opposite, hypotenuse) = (radians.top * tail.top, radians.bottom * tail.bottom)
  Angle { opposite_squared: opposite * opposite, hypotenuse_squared: hypotenuse * hypotenuse }
}

// sin x = x (1 - x²/(2·3) (1 - x²/(4·5) (1 - …))), which is taken as far as + x³³/33!. This is the
// part in parentheses that starts with 1 - x²/(n·(n + 1)).
pub spec fn sine_tail(x: Fraction, n: Int) -> Fraction {
  opaque

  decreases 33 - n

  if n > 32 { return Fraction { top: 1, bottom: 1 } }
  rest = sine_tail(x, n + 2)
  bottom = x.bottom * x.bottom * (n * (n + 1)) * rest.bottom
  Fraction { top: bottom - x.top * x.top * rest.top, bottom }
}

// A smaller angle has a smaller sine.
pub spec fn Angle.is_below(self, other: Angle) -> Bool {
  opaque

  @opposite_squared * other.hypotenuse_squared < other.opposite_squared * @hypotenuse_squared
}

pub proof fn below_is_transitive(a: Angle, b: Angle, c: Angle) {
  require a.hypotenuse_squared > 0, b.hypotenuse_squared > 0, c.hypotenuse_squared > 0

  claim if a.is_below(b) and b.is_below(c) { a.is_below(c) }
}

// Whether the direction is at most `limit` away from the axis.
pub spec fn Vector.is_within(self, limit: Angle, axis: Vector) -> Bool {
  tilt = Angle {
    opposite_squared: @cross(axis).length_squared(),
    hypotenuse_squared: @length_squared() * axis.length_squared(),
  }

  @dot(axis) > 0 and not limit.is_below(tilt)
}

// The angle between this direction and a plane with the given normal.
pub spec fn Vector.angle_to_plane(self, normal: Vector) -> Angle {
  Angle {
    opposite_squared: @dot(normal) * @dot(normal),
    hypotenuse_squared: @length_squared() * normal.length_squared(),
  }
}

// An angle from 0° to 180°. As a fraction, this is the square of its cosine, with the cosine's
// sign.
pub spec data Arc { adjacent_squared: Int, hypotenuse_squared: Int }

pub spec fn Arc.is_valid(self) -> Bool {
  @hypotenuse_squared > 0 and -@hypotenuse_squared <= @adjacent_squared <= @hypotenuse_squared
}

pub spec fn Arc.is_acute(self) -> Bool { @is_valid() and @adjacent_squared >= 0 }

pub spec fn Angle.arc(self) -> Arc {
  Arc {
    adjacent_squared: @hypotenuse_squared - @opposite_squared,
    hypotenuse_squared: @hypotenuse_squared,
  }
}

pub spec fn signed_square(n: Int) -> Int {
  if n < 0 { -n * n } else { n * n }
}

pub spec fn Vector.arc_to(self, other: Vector) -> Arc {
  opaque

  Arc {
    adjacent_squared: signed_square(@dot(other)),
    hypotenuse_squared: @length_squared() * other.length_squared(),
  }
}

// A smaller arc has a larger cosine.
pub spec fn Arc.is_below(self, other: Arc) -> Bool {
  opaque

  @adjacent_squared * other.hypotenuse_squared > other.adjacent_squared * @hypotenuse_squared
}

// Whether a + b is less than the total, by cos(a + b) = cos a cos b - sin a sin b.
pub spec fn sum_is_below(a: Arc, b: Arc, total: Arc) -> Bool {
  opaque

  roots_exceed(
    a.adjacent_squared * b.adjacent_squared * total.hypotenuse_squared,
    (a.hypotenuse_squared - a.adjacent_squared) * (b.hypotenuse_squared - b.adjacent_squared)
      * total.hypotenuse_squared,
    total.adjacent_squared * (a.hypotenuse_squared * b.hypotenuse_squared),
  )
}

// Twice an acute arc, by cos 2a = 2 cos² a - 1.
pub spec fn Arc.doubled(self) -> Arc {
  opaque

  Arc {
    adjacent_squared: signed_square(2 * @adjacent_squared - @hypotenuse_squared),
    hypotenuse_squared: @hypotenuse_squared * @hypotenuse_squared,
  }
}

// Pins down the definition above: twice an arc is below just the angles that it plus itself is
// below.
pub proof fn doubled_is_a_sum(a: Arc, limit: Arc) {
  require a.is_acute(), limit.is_acute()

  claim a.doubled().is_below(limit) == sum_is_below(a, a, limit)

  (x, y) = (a.adjacent_squared, a.hypotenuse_squared - a.adjacent_squared)
  scale = limit.hypotenuse_squared
  target = limit.adjacent_squared * (a.hypotenuse_squared * a.hypotenuse_squared)
  sum_by_roots(a, a, limit, x * x * scale, y * y * scale, target)
  roots_of_multiples(x, y, scale, target)
}

// Whether this is a + b, or is a right angle if they come to more than that. Either way, it's below
// just the angles that their sum is below.
pub spec fn Angle.is_sum_of(self, a: Angle, b: Angle) -> Bool {
  opaque

  every limit: Angle {
    if limit.arc().is_acute() {
      @is_below(limit) == sum_is_below(a.arc(), b.arc(), limit.arc())
    }
  }
}

// Whether √x - √y > √z, where a negative z stands for -√|z|.
pub spec fn roots_exceed(x: Int, y: Int, z: Int) -> Bool {
  opaque

  if z >= 0 { root_excess(x, y, z) > 0 } else { root_excess(y, x, -z) < 0 }
}

// This has the sign of √x - (√y + √z).
pub spec fn root_excess(x: Int, y: Int, z: Int) -> Int { signed_square(x - y - z) - 4 * (y * z) }

// Pins down the two definitions above, on numbers whose roots are whole.
pub proof fn roots_exceed_as_they_should(x: Int, y: Int, z: Int) {
  require x >= 0, y >= 0

  claim roots_exceed(x * x, y * y, signed_square(z)) == (x - y > z)

  if z >= 0 { excess_of_squares(x, y, z) } else { excess_of_squares(y, x, -z) }
}

// If a and b lead to the ends of a segment, this gives the direction of a point on it.
pub spec data Blend { of_a: Int, of_b: Int }

pub spec fn Blend.of(self, a: Vector, b: Vector) -> Vector {
  Vector {
    x: @of_a * a.x + @of_b * b.x,
    y: @of_a * a.y + @of_b * b.y,
    z: @of_a * a.z + @of_b * b.z,
  }
}

pub spec fn Blend.is_on(self, a: Vector, b: Vector) -> Bool {
  @of_a >= 0 and @of_b >= 0 and @of(a, b).length_squared() > 0
}

// The smallest arc from this direction to a point on the segment from a to b.
pub spec fn Vector.arc_to_segment(self, a: Vector, b: Vector) -> Arc {
  opaque

  if @falls_between(a, b) { return @angle_to_plane(a.cross(b)).arc() }
  if @arc_to(b).is_below(@arc_to(a)) { @arc_to(b) } else { @arc_to(a) }
}

// Whether this direction's shadow on the plane of a and b is strictly between them.
pub spec fn Vector.falls_between(self, a: Vector, b: Vector) -> Bool {
  opaque

  @dot(a) * b.length_squared() > @dot(b) * a.dot(b)
    and @dot(b) * a.length_squared() > @dot(a) * a.dot(b)
}

// Pins down the two definitions above: some point of the segment is at that arc, and none is
// nearer.
pub proof fn arc_to_segment_is_least(from: Vector, a: Vector, b: Vector) {
  require from.length_squared() > 0, a.length_squared() > 0, b.length_squared() > 0

  claim from.arc_to_segment(a, b).is_valid()
  claim any blend: Blend {
    blend.is_on(a, b) and not from.arc_to_segment(a, b).is_below(from.arc_to(blend.of(a, b)))
  }

  claim every blend: Blend {
    if blend.is_on(a, b) {
      not from.arc_to(blend.of(a, b)).is_below(from.arc_to_segment(a, b))
    }
  } by {
    none_is_nearer(from, a, b, blend)
  }

  nearest_is_reached(from, a, b)
}
