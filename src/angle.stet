// Angles from 0° to 90° that are compared exactly.
//
// No one form of an angle can do every job without rounding, so the program has several:
// - An `Angle` is for comparing a belt's slope with a pose's. Use it unless you need another.
// - An `Arc` (arc.stet) goes up to 180°. Use it between two directions, or to compare a sum of two
//   angles with a third.
// - A `Gradient` (gradient.stet) is a whole rise for a whole run. Use it for a grade, or where you
//   need the sum itself.
// - `Bounds` (bounds.stet) compare degrees with an Arc. Use them where degrees mustn't be rounded
//   either way. Where it's safe to round them up, rounding.stet makes an Angle or a Gradient.
//
// What the user types is a `Slope` (slope.stet), and what's judged is a `JudgedSlope`
// (conveyor.stet), which includes any margin.
import big { Integer }
import ./ideal

// The squares of two sides of a right triangle that has the angle. Between vectors of whole
// numbers, those are whole numbers too.
pub data Angle { opposite_squared: Integer, hypotenuse_squared: Integer }
  where hypotenuse_squared.sign() > 0
    and opposite_squared.sign() >= 0
    and opposite_squared.compare(hypotenuse_squared) <= 0

pub type Amount = Decimal(9)  // The number in a slope as it's typed.
pub type Degrees = Amount where 0 <= it < 90
pub type Hundredths = Decimal(2)  // Degrees as the report's tables show them.

pub spec fn Angle.value(self) -> ideal.Angle {
  ideal.Angle {
    opposite_squared: @opposite_squared.value(),
    hypotenuse_squared: @hypotenuse_squared.value(),
  }
}

pub fn Angle.is_below(self, other: Angle) -> Bool {
  claim result == @value().is_below(other.value())

  mine = @opposite_squared.mul(other.hypotenuse_squared)
  theirs = other.opposite_squared.mul(@hypotenuse_squared)
  mine.compare(theirs) < 0
}

pub fn smallest(angles: [Angle]) -> Angle {
  require not angles.is_empty()

  claim any angle in angles { angle.value() == result.value() }
  claim every angle in angles { not angle.value().is_below(result.value()) }

  var least = 0
  for at, angle in angles {
    invariant every i in 0..at { not angles[i].value().is_below(angles[least].value()) }

    if angle.is_below(angles[least]) {
      prove every i in 0..at { not angles[i].value().is_below(angle.value()) } by {
        ideal.below_is_transitive(angles[i].value(), angle.value(), angles[least].value())
      }

      least = at
    }
  }

  angles[least]
}

pub fn of_squares(rise_squared: i128, run_squared: i128) -> Angle {
  claim result.value() == ideal.Angle {
    opposite_squared: rise_squared,
    hypotenuse_squared: rise_squared + run_squared,
  }

  Angle {
    opposite_squared: Integer.from_i128(rise_squared),
    hypotenuse_squared: Integer.from_i128(rise_squared + run_squared),
  }
}

pub fn right() -> Angle {
  claim result.value() == ideal.gradient(1, 0)

  of_squares(1, 0)
}
