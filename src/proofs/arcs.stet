part of ideal

pub proof fn arcs_are_ordered(a: Arc, b: Arc, c: Arc) {
  require a.hypotenuse_squared > 0, b.hypotenuse_squared > 0, c.hypotenuse_squared > 0

  claim not (a.is_below(b) and b.is_below(a))
  claim if a.is_below(b) and not c.is_below(b) { a.is_below(c) }
  claim if not b.is_below(a) and b.is_below(c) { a.is_below(c) }
}

pub proof fn arc_is_valid(a: Vector, b: Vector) {
  require a.length_squared() > 0, b.length_squared() > 0

  claim a.arc_to(b).is_valid() and a.arc_to(b) == b.arc_to(a)

  lagrange_identity(a, b)
}

// A sum that's below a total stays so if its parts shrink or the total grows.
pub proof fn sum_stays_below(a: Arc, b: Arc, total: Arc, small_a: Arc, small_b: Arc, large: Arc) {
  require a.is_acute(), b.is_acute(), small_a.is_valid(), small_b.is_valid()
  require total.is_valid(), large.is_valid(), sum_is_below(a, b, total)
  require not a.is_below(small_a), not b.is_below(small_b), not large.is_below(total)

  claim sum_is_below(small_a, small_b, large)

  // The three arcs change one at a time. The parts swap places, since only the first may shrink.
  part_may_shrink(a, b, total, small_a)
  part_may_shrink(b, small_a, total, small_b)
  total_may_grow(small_a, small_b, total, large)
}

// Gravity that leans from a face's normal by at most `slope` is less than `reach` from `down`, if
// the face leans from that by at most `rock`, and those two add up to less than the reach.
pub proof fn stays_within_reach(
  gravity: Vector,
  normal: Vector,
  down: Vector,
  slope: Angle,
  rock: Arc,
  reach: Arc,
) {
  require down.length_squared() > 0, slope.arc().is_acute(), rock.is_acute(), reach.is_valid()
  require gravity.is_within(slope, normal), not rock.is_below(down.arc_to(normal))
  require sum_is_below(slope.arc(), rock, reach)

  claim down.arc_to(gravity).is_valid() and down.arc_to(gravity).is_below(reach)

  arc_is_valid(gravity, normal)
  within_as_arc(gravity, normal, slope)
  (tilt, lean) = (gravity.arc_to(normal), normal.arc_to(down))
  no_shortcut(gravity, normal, down)
  if not gravity.arc_to(down).is_below(reach) {
    sum_stays_below(slope.arc(), rock, reach, tilt, lean, gravity.arc_to(down))
  }
}

proof fn within_as_arc(direction: Vector, axis: Vector, limit: Angle) {
  require direction.is_within(limit, axis)

  claim not limit.arc().is_below(direction.arc_to(axis))

  lagrange_identity(direction, axis)
}

// This is the triangle inequality for directions.
proof fn no_shortcut(from: Vector, via: Vector, to: Vector) {
  require from.length_squared() > 0, via.length_squared() > 0, to.length_squared() > 0
  require from.arc_to(via).is_acute(), via.arc_to(to).is_acute()

  claim not sum_is_below(from.arc_to(via), via.arc_to(to), from.arc_to(to))

  gram_determinant(from, via, to)
  no_shortcut_by_products(
    from.length_squared(),
    via.length_squared(),
    to.length_squared(),
    from.dot(via),
    via.dot(to),
    from.dot(to),
    from.arc_to(via),
    via.arc_to(to),
    from.arc_to(to),
  )
}

proof fn no_shortcut_by_products(
  aa: Int,
  bb: Int,
  cc: Int,
  ab: Int,
  bc: Int,
  ac: Int,
  first: Arc,
  second: Arc,
  direct: Arc,
) {
  require aa > 0, bb > 0, cc > 0, gram(aa, bb, cc, ab, bc, ac) >= 0
  require first == Arc { adjacent_squared: signed_square(ab), hypotenuse_squared: aa * bb }
  require second == Arc { adjacent_squared: signed_square(bc), hypotenuse_squared: bb * cc }
  require direct == Arc { adjacent_squared: signed_square(ac), hypotenuse_squared: aa * cc }
  require first.is_acute(), second.is_acute()

  claim not sum_is_below(first, second, direct)

  (cosines, sines, target) = (ab * bc, (aa * bb - ab * ab) * (bb * cc - bc * bc), bb * ac)

  // The triangle inequality is the Gram determinant's sign, in another form.
  prove sines - (cosines - target) * (cosines - target) == bb * gram(aa, bb, cc, ab, bc, ac)
  gap_is_covered(cosines, sines, target)
  roots_scale(cosines * cosines, sines, signed_square(target), aa * cc)
  sum_by_roots(
    first,
    second,
    direct,
    aa * cc * (cosines * cosines),
    aa * cc * sines,
    aa * cc * signed_square(target),
  )
}

pub proof fn sum_by_roots(a: Arc, b: Arc, total: Arc, x: Int, y: Int, z: Int) {
  require x == a.adjacent_squared * b.adjacent_squared * total.hypotenuse_squared
  require y
    == (a.hypotenuse_squared - a.adjacent_squared) * (b.hypotenuse_squared - b.adjacent_squared)
      * total.hypotenuse_squared
  require z == total.adjacent_squared * (a.hypotenuse_squared * b.hypotenuse_squared)

  claim sum_is_below(a, b, total) == roots_exceed(x, y, z)
}

proof fn gap_is_covered(x: Int, y: Int, z: Int) {
  require x >= 0, y >= (x - z) * (x - z)

  claim not roots_exceed(x * x, y, signed_square(z))

  gap = if x > z { x - z } else { z - x }
  roots_keep_order(x * x, y, signed_square(z), x * x, gap * gap, signed_square(z))
}

// The three numbers whose roots `sum_is_below` compares.
spec fn terms(a: Arc, b: Arc, total: Arc) -> Vector {
  Vector {
    x: a.adjacent_squared * b.adjacent_squared * total.hypotenuse_squared,
    y: (a.hypotenuse_squared - a.adjacent_squared) * (b.hypotenuse_squared - b.adjacent_squared)
      * total.hypotenuse_squared,
    z: total.adjacent_squared * (a.hypotenuse_squared * b.hypotenuse_squared),
  }
}

proof fn part_may_shrink(a: Arc, b: Arc, total: Arc, small: Arc) {
  require a.is_acute(), b.is_acute(), small.is_acute(), total.is_valid()
  require sum_is_below(a, b, total), not a.is_below(small)

  claim sum_is_below(small, b, total)

  (was, now) = (terms(a, b, total), terms(small, b, total))
  gain =
    small.adjacent_squared * a.hypotenuse_squared - a.adjacent_squared * small.hypotenuse_squared
  prove gain >= 0
  prove small.hypotenuse_squared * was.y - a.hypotenuse_squared * now.y
    == gain * (b.hypotenuse_squared - b.adjacent_squared) * total.hypotenuse_squared
  scaled_roots_keep_order(was, small.hypotenuse_squared, now, a.hypotenuse_squared)
}

proof fn total_may_grow(a: Arc, b: Arc, total: Arc, large: Arc) {
  require a.is_acute(), b.is_acute(), total.is_valid(), large.is_valid()
  require sum_is_below(a, b, total), not large.is_below(total)

  claim sum_is_below(a, b, large)

  (was, now) = (terms(a, b, total), terms(a, b, large))
  scaled_roots_keep_order(was, large.hypotenuse_squared, now, total.hypotenuse_squared)
}

proof fn scaled_roots_keep_order(was: Vector, s: Int, now: Vector, t: Int) {
  require s > 0, t > 0, was.x >= 0, now.y >= 0, roots_exceed(was.x, was.y, was.z)
  require t * now.x >= s * was.x, t * now.y <= s * was.y, t * now.z <= s * was.z

  claim roots_exceed(now.x, now.y, now.z)

  roots_scale(was.x, was.y, was.z, s)
  roots_scale(now.x, now.y, now.z, t)
  roots_keep_order(s * was.x, s * was.y, s * was.z, t * now.x, t * now.y, t * now.z)
}

proof fn roots_scale(x: Int, y: Int, z: Int, scale: Int) {
  require scale > 0

  claim roots_exceed(scale * x, scale * y, scale * z) == roots_exceed(x, y, z)

  prove root_excess(scale * x, scale * y, scale * z) == scale * scale * root_excess(x, y, z)
  prove root_excess(scale * y, scale * x, -(scale * z)) == scale * scale * root_excess(y, x, -z)
}

proof fn roots_keep_order(x: Int, y: Int, z: Int, more_x: Int, less_y: Int, less_z: Int) {
  require 0 <= x <= more_x, 0 <= less_y <= y, less_z <= z

  claim if roots_exceed(x, y, z) { roots_exceed(more_x, less_y, less_z) }
}

proof fn excess_of_squares(x: Int, y: Int, z: Int) {
  require x >= 0, y >= 0, z >= 0

  claim (root_excess(x * x, y * y, z * z) > 0) == (x > y + z)
  claim (root_excess(x * x, y * y, z * z) < 0) == (x < y + z)

  signed_square_keeps_order(2 * y * z, x * x - y * y - z * z)
}

proof fn signed_square_keeps_order(a: Int, b: Int) {
  claim (signed_square(a) < signed_square(b)) == (a < b)
}
