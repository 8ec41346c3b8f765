import big { Integer }
import ./helpers { are_equal, spread_degrees }

test "an exact angle keeps its value, and any other is rounded down" {
  expect floor_degrees(Gradient(0, 7).angle()) == 0
  expect floor_degrees(angle.of_squares(5, 15)) == 30
  expect floor_degrees(Gradient(7, 7).angle()) == 45
  expect floor_degrees(angle.of_squares(15, 5)) == 60
  expect floor_degrees(Gradient(1, 2).angle()) == 26.56  // 26.565°
  expect floor_degrees(Gradient(Int.max_value() - 1, Int.max_value()).angle()) == 44.99
  expect floor_degrees(Gradient(Int.min_value(), 1).angle()) == 89.99
}

// The tangents, times 10^18 and rounded down, are 2 - √3, √2 - 1, √(5 - 2√5) and 2 + √3.
test "degrees are rounded up, and only just" {
  known: List<(Degrees, Int)> = [
    (15, 267_949_192_431_122_706),
    (22.5, 414_213_562_373_095_048),
    (36, 726_542_528_005_360_885),
    (75, 3_732_050_807_568_877_293),
  ]
  for (degrees, rise) in known {
    expect Gradient(rise + 1, 10.pow(18)).angle().is_below(angle_of(degrees))
    expect angle_of(degrees).is_below(Gradient(rise + rise / 10.pow(13), 10.pow(18)).angle())
  }
}

// A rotation, whose cosine and sine are scaled by 2^128.
data Turn { cos: Integer, sin: Integer }

fn Turn.then(self, other: Turn) -> Turn {
  Turn {
    cos: @cos.mul(other.cos).sub(@sin.mul(other.sin)).shr(128),
    sin: @sin.mul(other.cos).add(@cos.mul(other.sin)).shr(128),
  }
}

fn root(n: Integer) -> Integer { n.magnitude.sqrt().to_integer() }

fn quotient(n: Integer, divisor: Integer) -> Integer {
  n.div_rem_floor(divisor)?.quotient else panic("the divisor isn't 0")
}

// 45°, 22.5° and so on, by the half-angle formulas.
fn halved_right_angles() -> List<Turn> {
  one = Integer.from_int(1).shl(128)
  var turns = List<Turn>(), last = Turn { cos: Integer.from_int(0), sin: one }
  for _ in 0..120 {
    cos = root(one.add(last.cos).shl(127))
    last = Turn { cos, sin: quotient(last.sin.shl(127), cos) }
    turns.push(last)
  }

  turns
}

const halvings = halved_right_angles()

// The angle of `count` units of 10^-27 degrees, which is off by less than one of them. It shares
// nothing with the code: no floats, no π and no series.
fn true_angle(count: i128) -> Angle {
  right_angle = 90 * degree
  var sum = Turn { cos: Integer.from_int(1).shl(128), sin: Integer.from_int(0) }, left = count
  for half in halvings {
    left *= 2
    if left < right_angle { continue }
    left -= right_angle
    sum = sum.then(half)
  }

  Angle { opposite_squared: sum.sin.pow(2), hypotenuse_squared: sum.sin.pow(2).add(sum.cos.pow(2)) }
}

const degree: i128 = 1_000_000_000_000_000_000_000_000_000

fn expect_rounded_up(degrees: Degrees) {
  count = degrees.units * (degree / 1_000_000_000)
  if [0, 30, 45, 60].any(exact => count == exact * degree) { return }
  expect true_angle(count + 1).is_below(angle_of(degrees))
  expect angle_of(degrees).is_below(true_angle(count + degree / 100_000_000_000))
}

test "any degrees are rounded up, by less than 10^-11" (degrees: Degrees, bits: u64) {
  expect_rounded_up(degrees)
  expect_rounded_up(spread_degrees(bits))
}

test "degrees next to an exact angle or a right angle are rounded up, by less than 10^-11" {
  for whole in [0, 30, 45, 60, 90] {
    for step in -20..=20 {
      expect_rounded_up(Degrees.of(Amount.units(whole * 1_000_000_000 + step)) else continue)
    }
  }
}

test "every angle that a report can show is rounded up, by less than 10^-11" {
  whole = each(0..90)
  for count in 100 * whole..100 * (whole + 1) {
    degrees: Degrees = Amount.units(count * 10_000_000)
    expect_rounded_up(degrees)
    expect estimate_hundredths(count) == angle_of(degrees)
  }
}

test "the bound that degrees are checked against is just above the truth" (degrees: Degrees) {
  count = degrees.units * (degree / 1_000_000_000)
  expect not sine.just_above(degrees).is_below(true_angle(max(count - 1, 0)))
  expect sine.just_above(degrees).is_below(true_angle(count + degree / 1_000_000_000_000_000))
}

test "the smallest step in degrees gives a steeper angle" (degrees: Degrees) {
  for lower in [degrees, 0, 29.999999999, 30, 44.999999999, 45, 59.999999999, 60, 89.999999998] {
    higher = Degrees.of(lower + Amount.units(1)) else continue
    expect angle_of(lower).is_below(angle_of(higher))
  }
}

test "degrees agree with the arctangent" (rise: u16, run: u16) {
  exact = F64(rise).atan2(F64(run) + 1.0).to_degrees()
  shown = F64(floor_degrees(Gradient(rise, Int(run) + 1).angle()).units) / 100.0
  expect exact - 0.01 < shown <= exact
}

test "degrees other than 30 and 60 are rounded alike as a Gradient and as an Angle" (
  degrees: Degrees,
) {
  if degrees == 30 or degrees == 60 { return }
  expect are_equal(gradient_of(degrees).angle(), angle_of(degrees))
}

// The tangents, times 10^18 and rounded down, are 1/√3 and √3.
test "as gradients, 30° and 60° are rounded up, and only just" {
  known: List<(Degrees, Int)> = [(30, 577_350_269_189_625_764), (60, 1_732_050_807_568_877_293)]
  for (degrees, rise) in known {
    rounded = gradient_of(degrees).angle()
    expect Gradient(rise + 1, 10.pow(18)).angle().is_below(rounded)
    expect rounded.is_below(Gradient(rise + rise / 10.pow(13), 10.pow(18)).angle())
  }
}
