import ./gradient { Gradient }
import ./helpers { spread_degrees }

fn is_under(degrees: Degrees, limit: Arc) -> Bool { Bounds(degrees).pass(it => it.is_below(limit)) }

// The squares of the cosines are (2 + √3)/4, (5 + √5)/8, (2 + √2)/4, (3 + √5)/8 and (2 - √3)/4.
test "degrees are told from an arc that's nearer than any fixed precision would see" {
  known: List<(Degrees, Int, Int, Int)> = [
    (15, 2, 3, 4),
    (18, 5, 5, 8),
    (22.5, 2, 2, 4),
    (36, 3, 5, 8),
    (75, 2, -3, 4),
  ]
  bits = each(20, 100, 128, 200, 1500)
  for (degrees, whole, square, divisor) in known {
    root = scaled_one(2 * bits).mul_int(square.abs()).magnitude.sqrt().to_integer()
    near = scaled_one(bits).mul_int(whole).add(root.mul_int(square.sign()))
    hypotenuse_squared = scaled_one(bits).mul_int(divisor)
    expect is_under(degrees, Arc { adjacent_squared: near.sub_int(1), hypotenuse_squared })
    expect not is_under(degrees, Arc { adjacent_squared: near.add_int(1), hypotenuse_squared })
  }
}

test "degrees that an arc can hold are equal to it" {
  degrees: Degrees = each(0, 30, 45, 60)
  exact = arc.of(rounding.angle_of(degrees))
  expect not is_under(degrees, exact) and Bounds(degrees).pass(it => not exact.is_below(it))
}

fn expect_sound(degrees: Degrees) {
  (coarse, fine) = (Bounds(degrees), Bounds(degrees, 512))
  expect not fine.low.is_below(coarse.low) and not coarse.high.is_below(fine.high)
  expect not arc.of(rounding.angle_of(degrees)).is_below(fine.high)

  // Two angles that make up 60° or 90° do so to the last bit.
  right = Arc { adjacent_squared: Integer.from_int(0), hypotenuse_squared: Integer.from_int(1) }
  totals: List<(Amount, Arc)> = [(60, arc.of(rounding.angle_of(60))), (90, right)]
  for (total, whole) in totals {
    rest = Bounds(Degrees.of(total - degrees) else continue, 512)
    expect arc.compare_sum(fine.low, rest.low, whole) <= 0
    expect arc.compare_sum(fine.high, rest.high, whole) >= 0
  }
}

test "any degrees lie between their bounds" (degrees: Degrees, bits: u64) {
  expect_sound(degrees)
  expect_sound(spread_degrees(bits))
}

test "the smallest and the largest degrees lie between their bounds" {
  expect_sound(each(0.000000001, 89.999999999))
}

test "the first hundredth to fail doesn't depend on the guess" {
  guess = each(-5.0, 0.0, 26.56, 26.57, 45.0, 200.0, F64.nan())
  (half, whole) = (arc.of(Gradient(1, 2).angle()), arc.of(Gradient(1, 1).angle()))
  expect first_to_fail(guess, it => it.is_below(half)) == 26.57  // 26.565°
  expect first_to_fail(guess, it => it.is_below(whole)) == 45
  expect first_to_fail(guess, it => not whole.is_below(it)) == 45.01
  expect first_to_fail(guess, _ => false) == 0 and first_to_fail(guess, _ => true) == 90
}
