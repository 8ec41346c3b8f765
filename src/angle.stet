// Angles from 0° to 90° that are compared exactly.
import big { Integer }
import ./ideal

// The squares of two sides of a right triangle that has the angle. Between vectors of whole
// numbers, those are whole numbers too.
pub data Angle { opposite_squared: Integer, hypotenuse_squared: Integer }
  where hypotenuse_squared.sign() > 0

pub type Amount = Decimal(9)
pub type Degrees = Amount where 0 <= it < 90
pub type Hundredths = Decimal(2)

pub spec fn Angle.value(self) -> ideal.Angle {
  ideal.Angle {
    opposite_squared: @opposite_squared.value(),
    hypotenuse_squared: @hypotenuse_squared.value(),
  }
}

pub fn Angle.is_below(self, other: Angle) -> Bool {
  claim result == @value().is_below(other.value())

  mine = @opposite_squared.mul(other.hypotenuse_squared)
  theirs = other.opposite_squared.mul(@hypotenuse_squared)
  mine.compare(theirs) < 0
}

pub fn smallest(angles: [Angle]) -> Angle {
  require not angles.is_empty()

  claim any angle in angles { angle.value() == result.value() }
  claim every angle in angles { not angle.value().is_below(result.value()) }

  var least = 0
  for at, angle in angles {
    invariant every i in 0..at { not angles[i].value().is_below(angles[least].value()) }

    if angle.is_below(angles[least]) {
      prove every i in 0..at { not angles[i].value().is_below(angle.value()) } by {
        ideal.below_is_transitive(angles[i].value(), angle.value(), angles[least].value())
      }

      least = at
    }
  }

  angles[least]
}

fn of_squares(rise_squared: i128, run_squared: i128) -> Angle {
  Angle {
    opposite_squared: Integer.from_i128(rise_squared),
    hypotenuse_squared: Integer.from_i128(rise_squared + run_squared),
  }
}

// A fall gives the same angle as a rise.
pub fn of_gradient(rise: Int, run: Int) -> Angle {
  require run > 0

  of_squares(i128(rise) * rise, i128(run) * run)
}

// Of the angles that a decimal can name, only these four can be held exactly (Niven's theorem), so
// only they can equal a tipping slope. Any other is rounded up, by less than 10^-11 degrees, so
// that rounding can't approve a pose.
pub fn of_degrees(degrees: Degrees) -> Angle {
  if degrees == 0 { return of_squares(0, 1) }
  if degrees == 30 { return of_squares(1, 3) }
  if degrees == 45 { return of_squares(1, 1) }
  if degrees == 60 { return of_squares(3, 1) }

  radians = (F64(degrees.units) / 1e9).to_radians()
  of_gradient(scaled(radians.sin()) + rounding_margin, scaled(radians.cos()) - rounding_margin)
}

// A scaled sine or cosine is off by less than 2, so this leaves plenty to spare.
const rounding_margin = 10

fn scaled(ratio: F64) -> Int { (ratio * 1e15).to_int() else panic("a sine is at most 1") }

// Rounds down, so that a report never overstates what a pose can stand. It searches by the same
// comparison that judges a slope, so the two can't disagree.
pub fn Angle.floor_degrees(self) -> Hundredths {
  var low = 0, high = 90_00
  while high - low > 1 {
    middle = (low + high) / 2
    if @is_below(of_degrees(Amount.units(middle * 10_000_000))) {
      high = middle
    } else {
      low = middle
    }
  }

  Hundredths.units(low)
}
