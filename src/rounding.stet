// Goes between degrees and exact angles. A slope is rounded up, and a tipping slope is shown
// rounded down, so that neither makes a product look steadier than it is.
import ./angle { Amount, Angle, Degrees, Hundredths }
import ./gradient { Gradient }
import ./ideal
import ./sine

// Of the angles that a decimal can name, only these four can be held exactly (Niven's theorem), so
// only they can equal a tipping slope, and they mustn't be rounded. Their sines are 0, 1/2, √(1/2)
// and √(3/4).
pub spec fn is_at_least(held: Angle, degrees: Amount) -> Bool {
  (opposite, hypotenuse) = (held.opposite_squared.value(), held.hypotenuse_squared.value())
  if degrees == 0 { return opposite == 0 }
  if degrees == 30 { return 4 * opposite == hypotenuse }
  if degrees == 45 { return 2 * opposite == hypotenuse }
  if degrees == 60 { return 4 * opposite == 3 * hypotenuse }
  not held.value().is_below(ideal.just_above(degrees.units))
}

// An angle that can't be held exactly is rounded up, by less than 10^-11 degrees, so that rounding
// can't approve a pose. Nothing is proved about a float's sine, so that's checked without floats.
pub fn angle_of(degrees: Degrees) -> Angle {
  claim is_at_least(result, degrees)

  rounded = estimate(degrees)
  if not is_exact(degrees) and rounded.is_below(sine.just_above(degrees)) {
    panic("degrees are rounded up")
  }

  rounded
}

// Only 0° and 45° can be held exactly. Other degrees are rounded up, by less than 10^-11 degrees.
pub fn gradient_of(degrees: Degrees) -> Gradient {
  claim not result.value().is_below(angle_of(degrees).value())
  claim if degrees == 0 or degrees == 45 { not angle_of(degrees).value().is_below(result.value()) }

  if degrees == 0 { return Gradient(0, 1) }
  if degrees == 45 { return Gradient(1, 1) }

  rounded = estimate_gradient(degrees)
  if rounded.angle().is_below(angle_of(degrees)) { panic("degrees are rounded up") }
  rounded
}

pub fn is_exact(degrees: Degrees) -> Bool {
  degrees == 0 or degrees == 30 or degrees == 45 or degrees == 60
}

fn estimate(degrees: Degrees) -> Angle {
  if degrees == 0 { return angle.of_squares(0, 1) }
  if degrees == 30 { return angle.of_squares(1, 3) }
  if degrees == 45 { return angle.of_squares(1, 1) }
  if degrees == 60 { return angle.of_squares(3, 1) }

  estimate_gradient(degrees).angle()
}

// This is a little too steep.
fn estimate_gradient(degrees: Degrees) -> Gradient {
  radians = (F64(degrees.units) / 1e9).to_radians()
  Gradient(scaled(radians.sin()) + slack, scaled(radians.cos()) - slack)
}

// A scaled sine or cosine is off by less than 2, so this leaves plenty to spare.
const slack = 10

fn scaled(ratio: F64) -> Int { (ratio * 1e15).to_int() else panic("a sine is at most 1") }

// Rounds down, so that a report never overstates what a pose can stand. It searches by the same
// comparison that judges a slope, so the two can't disagree.
pub fn floor_degrees(exact: Angle) -> Hundredths {
  claim 0 <= result < 90
  claim result == 0 or not exact.is_below(estimate_hundredths(result.units))
  claim result == 89.99 or exact.is_below(estimate_hundredths(result.units + 1))

  var low = 0, high = 90_00
  while high - low > 1 {
    invariant 0 <= low < high <= 90_00

    middle = (low + high) / 2
    if exact.is_below(estimate_hundredths(middle)) { high = middle } else { low = middle }
  }

  Hundredths.units(low)
}

// This skips the slow check, since a test makes it on all 9,000 of these.
fn estimate_hundredths(count: Int) -> Angle { estimate(Amount.units(count * 10_000_000)) }
