part of ideal

// The formula for the tangent of a sum agrees with the one for its cosine.
pub proof fn gradients_add(rise_a: Int, run_a: Int, rise_b: Int, run_b: Int, total: Angle) {
  spec (a, b) = (gradient(rise_a, run_a), gradient(rise_b, run_b))
  spec (rise, run) = (rise_a * run_b + rise_b * run_a, run_a * run_b - rise_a * rise_b)

  require rise_a >= 0, run_a > 0, rise_b >= 0, run_b > 0
  require total == if run > 0 { gradient(rise, run) } else { gradient(1, 0) }

  claim total.is_sum_of(a, b)

  prove every limit: Angle {
    if limit.arc().is_acute() {
      total.is_below(limit) == sum_is_below(a.arc(), b.arc(), limit.arc())
    }
  } by {
    gradients_add_below(rise_a, run_a, rise_b, run_b, limit)
  }
}

proof fn gradients_add_below(rise_a: Int, run_a: Int, rise_b: Int, run_b: Int, limit: Angle) {
  spec (a, b) = (gradient(rise_a, run_a), gradient(rise_b, run_b))
  spec (rise, run) = (rise_a * run_b + rise_b * run_a, run_a * run_b - rise_a * rise_b)

  require rise_a >= 0, run_a > 0, rise_b >= 0, run_b > 0, limit.arc().is_acute()

  claim sum_is_below(a.arc(), b.arc(), limit.arc())
    == (run > 0 and gradient(rise, run).is_below(limit))

  (runs, rises, scale) = (run_a * run_b, rise_a * rise_b, limit.hypotenuse_squared)
  prove a.hypotenuse_squared * b.hypotenuse_squared == rise * rise + run * run
  target = limit.arc().adjacent_squared * (rise * rise + run * run)
  sum_by_roots(a.arc(), b.arc(), limit.arc(), runs * runs * scale, rises * rises * scale, target)
  roots_of_multiples(runs, rises, scale, target)
  prove gradient(rise, run).is_below(limit) == (run * run * scale > target)
}

// √(x²s) - √(y²s) is (x - y)√s.
proof fn roots_of_multiples(x: Int, y: Int, scale: Int, z: Int) {
  require x >= 0, y >= 0, scale > 0, z >= 0

  claim roots_exceed(x * x * scale, y * y * scale, z) == (x > y and (x - y) * (x - y) * scale > z)

  gap = x * x * scale - y * y * scale - z
  (low, high) = ((x - y) * (x - y) * scale - z, (x + y) * (x + y) * scale - z)
  prove gap * gap - 4 * (y * y * scale * z) == low * high
  prove high >= gap
  prove if x > y { gap >= low } else { gap <= 0 }
  prove y * y * scale * z >= 0
  excess_by_factors(x * x * scale, y * y * scale, z, low, high)
}

proof fn excess_by_factors(x: Int, y: Int, z: Int, low: Int, high: Int) {
  spec gap = x - y - z

  require y >= 0, z >= 0, high >= gap, gap * gap - 4 * (y * z) == low * high

  claim roots_exceed(x, y, z) == (gap > 0 and low > 0)
}
