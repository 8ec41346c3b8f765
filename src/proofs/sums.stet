part of ideal

// The formula for the tangent of a sum agrees with the one for its cosine.
pub proof fn gradients_add(rise_a: Int, run_a: Int, rise_b: Int, run_b: Int, total: Angle) {
  spec (a, b) = (gradient(rise_a, run_a), gradient(rise_b, run_b))
  spec (rise, run) = (rise_a * run_b + rise_b * run_a, run_a * run_b - rise_a * rise_b)

  require rise_a >= 0, run_a > 0, rise_b >= 0, run_b > 0
  require total == if run > 0 { gradient(rise, run) } else { gradient(1, 0) }

  claim total.is_sum_of(a, b)

  prove every limit: Angle {
    if limit.arc().is_acute() {
      total.is_below(limit) == sum_is_below(a.arc(), b.arc(), limit.arc())
    }
  } by {
    gradients_add_below(rise_a, run_a, rise_b, run_b, limit)
  }
}

proof fn gradients_add_below(rise_a: Int, run_a: Int, rise_b: Int, run_b: Int, limit: Angle) {
  spec (a, b) = (gradient(rise_a, run_a), gradient(rise_b, run_b))
  spec (rise, run) = (rise_a * run_b + rise_b * run_a, run_a * run_b - rise_a * rise_b)

  require rise_a >= 0, run_a > 0, rise_b >= 0, run_b > 0, limit.arc().is_acute()

  claim sum_is_below(a.arc(), b.arc(), limit.arc())
    == (run > 0 and gradient(rise, run).is_below(limit))

  // The hypotenuses multiply, as the lengths of complex numbers do.
  prove a.hypotenuse_squared * b.hypotenuse_squared == rise * rise + run * run
  (runs, rises, scale) = (run_a * run_b, rise_a * rise_b, limit.hypotenuse_squared)
  target = limit.arc().adjacent_squared * (rise * rise + run * run)
  sum_by_roots(a.arc(), b.arc(), limit.arc(), runs * runs * scale, rises * rises * scale, target)
  roots_of_multiples(runs, rises, scale, target)
}

// √(x²s) - √(y²s) is (x - y)√s.
proof fn roots_of_multiples(x: Int, y: Int, scale: Int, z: Int) {
  require x >= 0, y >= 0, scale > 0, z >= 0

  claim roots_exceed(x * x * scale, y * y * scale, z) == (x > y and (x - y) * (x - y) * scale > z)

  // These are the two factors of what's left after squaring twice.
  (low, high) = ((x - y) * (x - y) * scale - z, (x + y) * (x + y) * scale - z)
  excess_by_factors(x * x * scale, y * y * scale, z, low, high)
}

proof fn excess_by_factors(x: Int, y: Int, z: Int, low: Int, high: Int) {
  spec gap = x - y - z

  require y >= 0, z >= 0, high >= gap, gap * gap - 4 * (y * z) == low * high

  claim roots_exceed(x, y, z) == (gap > 0 and low > 0)
}

// A direction that's within b of one that's within a of the axis is within their sum of the axis.
pub proof fn leans_add(
  direction: Vector,
  via: Vector,
  axis: Vector,
  a: Angle,
  b: Angle,
  total: Angle,
) {
  require a.arc().is_acute(), b.arc().is_acute(), total.arc().is_acute(), total.is_sum_of(a, b)
  require via.is_within(a, axis), direction.is_within(b, via)

  claim total.is_right() or direction.is_within(total, axis)

  if total.is_right() { return }
  has_length(via, axis)
  has_length(direction, via)
  arc_is_valid(direction, axis)
  within_as_arc(via, axis, a)

  // The direction is nearer to the axis than any angle that's above the total. A right angle is
  // one.
  right = gradient(1, 0)
  prove total.is_below(right)
  stays_within_reach(direction, via, axis, b, a.arc(), right.arc())
  prove direction.dot(axis) > 0

  // So its own tilt can't be one.
  lagrange_identity(direction, axis)
  tilt = Angle {
    opposite_squared: direction.cross(axis).length_squared(),
    hypotenuse_squared: direction.length_squared() * axis.length_squared(),
  }

  prove tilt.arc() == direction.arc_to(axis)
  if total.is_below(tilt) {
    stays_within_reach(direction, via, axis, b, a.arc(), tilt.arc())
  }
}

// The segment from a to b starts on a face that leans from `down` by at most `rock`. So it's less
// than a right angle more than that from `down`.
pub proof fn reach_is_short_of_right(
  a: Vector,
  b: Vector,
  normal: Vector,
  down: Vector,
  right: Angle,
  rock: Arc,
  reach: Arc,
) {
  require down.length_squared() > 0, b.length_squared() > 0, a.dot(normal) > 0
  require right.is_right(), right.hypotenuse_squared > 0, reach.is_valid()
  require not rock.is_below(down.arc_to(normal)), not down.arc_to_segment(a, b).is_below(reach)

  claim not (rock.is_acute() and sum_is_below(right.arc(), rock, reach))

  if rock.is_acute() and sum_is_below(right.arc(), rock, reach) {
    lagrange_identity(a, normal)
    stays_within_reach(a, normal, down, right, rock, reach)
    arc_to_segment_is_least(down, a, b)
    start = Blend { of_a: 1, of_b: 0 }
    prove start.of(a, b) == a and start.is_on(a, b)
    arcs_are_ordered(down.arc_to(a), reach, down.arc_to_segment(a, b))
  }
}
