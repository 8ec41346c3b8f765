// Angles from 0° to 90° that are compared exactly.
import big { Integer }
import ./ideal

// The squares of two sides of a right triangle that has the angle. Between vectors of whole
// numbers, those are whole numbers too.
pub data Angle { opposite_squared: Integer, hypotenuse_squared: Integer }
  where hypotenuse_squared.sign() > 0
    and opposite_squared.sign() >= 0
    and opposite_squared.compare(hypotenuse_squared) <= 0

pub type Amount = Decimal(9)
pub type Degrees = Amount where 0 <= it < 90
pub type Hundredths = Decimal(2)

// An angle as the user types it. A grade is a rise for a run of 100.
pub type Typed = degrees(Amount) | grade(Amount)

pub fn read(text: Str) -> Typed? {
  if text.strip_suffix("%") is some(number) { return :grade(try Amount.read(number)) }
  :degrees(try Amount.read(text.trim_suffix("°")))
}

pub spec fn Angle.value(self) -> ideal.Angle {
  ideal.Angle {
    opposite_squared: @opposite_squared.value(),
    hypotenuse_squared: @hypotenuse_squared.value(),
  }
}

pub fn Angle.is_below(self, other: Angle) -> Bool {
  claim result == @value().is_below(other.value())

  mine = @opposite_squared.mul(other.hypotenuse_squared)
  theirs = other.opposite_squared.mul(@hypotenuse_squared)
  mine.compare(theirs) < 0
}

pub fn smallest(angles: [Angle]) -> Angle {
  require not angles.is_empty()

  claim any angle in angles { angle.value() == result.value() }
  claim every angle in angles { not angle.value().is_below(result.value()) }

  var least = 0
  for at, angle in angles {
    invariant every i in 0..at { not angles[i].value().is_below(angles[least].value()) }

    if angle.is_below(angles[least]) {
      prove every i in 0..at { not angles[i].value().is_below(angle.value()) } by {
        ideal.below_is_transitive(angles[i].value(), angle.value(), angles[least].value())
      }

      least = at
    }
  }

  angles[least]
}

fn of_squares(rise_squared: i128, run_squared: i128) -> Angle {
  claim result.value() == ideal.Angle {
    opposite_squared: rise_squared,
    hypotenuse_squared: rise_squared + run_squared,
  }

  Angle {
    opposite_squared: Integer.from_i128(rise_squared),
    hypotenuse_squared: Integer.from_i128(rise_squared + run_squared),
  }
}

pub fn right() -> Angle {
  claim result.value() == ideal.gradient(1, 0)

  of_squares(1, 0)
}

// A fall gives the same angle as a rise.
pub fn of_gradient(rise: Int, run: Int) -> Angle {
  require run > 0

  claim result.value() == ideal.gradient(rise, run)

  of_squares(i128(rise) * rise, i128(run) * run)
}

pub fn of_grade(grade: Amount) -> Angle {
  claim result.value() == ideal.gradient(grade.units, 100 * 1_000_000_000)

  run: Amount = 100
  of_gradient(grade.units, run.units)
}

// Of the angles that a decimal can name, only these four can be held exactly (Niven's theorem), so
// only they can equal a tipping slope, and they mustn't be rounded. Their sines are 0, 1/2, √(1/2)
// and √(3/4).
pub spec fn Angle.is_at_least(self, degrees: Amount) -> Bool {
  (opposite, hypotenuse) = (@opposite_squared.value(), @hypotenuse_squared.value())
  if degrees == 0 { return opposite == 0 }
  if degrees == 30 { return 4 * opposite == hypotenuse }
  if degrees == 45 { return 2 * opposite == hypotenuse }
  if degrees == 60 { return 4 * opposite == 3 * hypotenuse }
  not @value().is_below(ideal.just_above(degrees.units))
}

// An angle that can't be held exactly is rounded up, by less than 10^-11 degrees, so that rounding
// can't approve a pose. Nothing is proved about a float's sine, so that's checked without floats.
pub fn of_degrees(degrees: Degrees) -> Angle {
  claim result.is_at_least(degrees)

  angle = estimate(degrees)
  if not is_exact(degrees) and angle.is_below(just_above(degrees)) {
    panic("degrees are rounded up")
  }

  angle
}

pub fn is_exact(degrees: Degrees) -> Bool {
  degrees == 0 or degrees == 30 or degrees == 45 or degrees == 60
}

fn just_above(degrees: Degrees) -> Angle {
  claim result.value() == ideal.just_above(degrees.units)

  top = Integer.from_i128(3_141592_653589_793238_462643_383280).mul_int(degrees.units)
  bottom = Integer.from_i128(1_000000_000000_000000_000000_000000).mul_int(180_000_000_000)
  prove top.value() == degrees.units * 3_141592_653589_793238_462643_383280
  prove bottom.value() == 180_000_000_000 * 1_000000_000000_000000_000000_000000
  prove ideal.just_above(degrees.units)
    == ideal.sine_bound(ideal.Fraction { top: top.value(), bottom: bottom.value() })
  sine_bound(top, bottom)
}

// The angle is `top / bottom` radians.
fn sine_bound(top: Integer, bottom: Integer) -> Angle {
  claim result.value()
    == ideal.sine_bound(ideal.Fraction { top: top.value(), bottom: bottom.value() })

  (tail_top, tail_bottom) = sine_tail(top, bottom, 2)
  (opposite, hypotenuse) = (top.mul(tail_top), bottom.mul(tail_bottom))
  Angle { opposite_squared: opposite.mul(opposite), hypotenuse_squared: hypotenuse.mul(hypotenuse) }
}

fn sine_tail(top: Integer, bottom: Integer, n: Int) -> (Integer, Integer) {
  claim ideal.Fraction { top: result.0.value(), bottom: result.1.value() }
    == ideal.sine_tail(ideal.Fraction { top: top.value(), bottom: bottom.value() }, n)

  if n > 32 { return (Integer.from_int(1), Integer.from_int(1)) }
  (rest_top, rest_bottom) = sine_tail(top, bottom, n + 2)
  common = bottom.mul(bottom).mul_int(n * (n + 1)).mul(rest_bottom)
  (common.sub(top.mul(top).mul(rest_top)), common)
}

fn estimate(degrees: Degrees) -> Angle {
  if degrees == 0 { return of_squares(0, 1) }
  if degrees == 30 { return of_squares(1, 3) }
  if degrees == 45 { return of_squares(1, 1) }
  if degrees == 60 { return of_squares(3, 1) }

  (rise, run) = estimate_gradient(degrees)
  of_gradient(rise, run)
}

// Returns a rise and a run that are a little too steep.
pub fn estimate_gradient(degrees: Degrees) -> (Int, Int) {
  radians = (F64(degrees.units) / 1e9).to_radians()
  (scaled(radians.sin()) + rounding_margin, scaled(radians.cos()) - rounding_margin)
}

// A scaled sine or cosine is off by less than 2, so this leaves plenty to spare.
const rounding_margin = 10

fn scaled(ratio: F64) -> Int { (ratio * 1e15).to_int() else panic("a sine is at most 1") }

// Rounds down, so that a report never overstates what a pose can stand. It searches by the same
// comparison that judges a slope, so the two can't disagree.
pub fn Angle.floor_degrees(self) -> Hundredths {
  claim 0 <= result < 90
  claim result == 0 or not @is_below(estimate_hundredths(result.units))
  claim result == 89.99 or @is_below(estimate_hundredths(result.units + 1))

  var low = 0, high = 90_00
  while high - low > 1 {
    invariant 0 <= low < high <= 90_00

    middle = (low + high) / 2
    if @is_below(estimate_hundredths(middle)) { high = middle } else { low = middle }
  }

  Hundredths.units(low)
}

// This skips the slow check, since a test makes it on all 9,000 of these.
fn estimate_hundredths(count: Int) -> Angle { estimate(Amount.units(count * 10_000_000)) }
