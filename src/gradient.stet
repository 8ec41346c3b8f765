// Angles under 90°, as a rise for a run. The sum of two of them can be held exactly, which isn't so
// of angles in general.
import big { Integer }
import ./angle { Amount, Angle }
import ./ideal

// A fall gives the same angle as a rise.
pub data Gradient { rise: Int, run: Int } where run > 0

pub fn Gradient.new(rise: Int, run: Int) -> Gradient { Gradient { rise, run } }

pub spec fn Gradient.value(self) -> ideal.Angle { ideal.gradient(@rise, @run) }

pub fn Gradient.angle(self) -> Angle {
  claim result.value() == @value()

  angle.of_squares(i128(@rise) * @rise, i128(@run) * @run)
}

// A grade is a rise for a run of 100.
pub fn of_grade(grade: Amount) -> Gradient {
  claim result.value() == ideal.grade(grade.units)

  run: Amount = 100
  Gradient(grade.units, run.units)
}

// Adds the two angles, by tan(a + b) = (tan a + tan b) / (1 - tan a tan b). If they come to 90° or
// more, it returns a right angle.
pub fn sum(a: Gradient, b: Gradient) -> Angle {
  claim result.value().is_sum_of(a.value(), b.value())

  (rise_a, rise_b) = (Integer.from_int(a.rise).abs(), Integer.from_int(b.rise).abs())
  rise = rise_a.mul_int(b.run).add(rise_b.mul_int(a.run))
  run = Integer.from_int(a.run).mul_int(b.run).sub(rise_a.mul(rise_b))
  total = if run.sign() > 0 {
    Angle { opposite_squared: rise.mul(rise), hypotenuse_squared: rise.mul(rise).add(run.mul(run)) }
  } else {
    angle.right()
  }

  proof ideal.gradients_add(rise_a.value(), a.run, rise_b.value(), b.run, total.value())
  total
}
