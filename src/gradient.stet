// Angles under 90°, as a rise for a run. The sum of two of them can be held exactly, which isn't so
// of angles in general.
import big { Integer }
import ./angle { Amount, Angle, Degrees }
import ./ideal

// A fall gives the same angle as a rise.
pub data Gradient { rise: Int, run: Int } where run > 0

pub spec fn Gradient.value(self) -> ideal.Angle { ideal.gradient(@rise, @run) }

pub fn of_grade(grade: Amount) -> Gradient {
  claim result.value() == ideal.gradient(grade.units, 100 * 1_000_000_000)

  run: Amount = 100
  Gradient { rise: grade.units, run: run.units }
}

// Only 0° and 45° can be held exactly. Other degrees are rounded up, by less than 10^-11 degrees.
pub fn of_degrees(degrees: Degrees) -> Gradient {
  claim not result.value().is_below(angle.of_degrees(degrees).value())
  claim if degrees == 0 or degrees == 45 {
    not angle.of_degrees(degrees).value().is_below(result.value())
  }

  if degrees == 0 { return Gradient { rise: 0, run: 1 } }
  if degrees == 45 { return Gradient { rise: 1, run: 1 } }

  (rise, run) = angle.estimate_gradient(degrees)
  if angle.of_gradient(rise, run).is_below(angle.of_degrees(degrees)) {
    panic("degrees are rounded up")
  }

  Gradient { rise, run }
}

// Adds the two angles, by tan(a + b) = (tan a + tan b) / (1 - tan a tan b). If they come to 90° or
// more, it returns a right angle.
pub fn sum(a: Gradient, b: Gradient) -> Angle {
  claim result.value().is_sum_of(a.value(), b.value())

  (rise_a, rise_b) = (Integer.from_int(a.rise).abs(), Integer.from_int(b.rise).abs())
  rise = rise_a.mul_int(b.run).add(rise_b.mul_int(a.run))
  run = Integer.from_int(a.run).mul_int(b.run).sub(rise_a.mul(rise_b))
  total = if run.sign() > 0 {
    Angle { opposite_squared: rise.mul(rise), hypotenuse_squared: rise.mul(rise).add(run.mul(run)) }
  } else {
    angle.right()
  }

  proof ideal.gradients_add(rise_a.value(), a.run, rise_b.value(), b.run, total.value())
  total
}
