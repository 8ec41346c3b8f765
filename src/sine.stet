// Bounds the sine of a number of degrees with whole numbers alone, to check what floats gave.
import big { Integer }
import ./angle { Angle, Degrees }
import ./ideal

// Returns an angle that's at least these degrees, and hardly more.
pub fn just_above(degrees: Degrees) -> Angle {
  claim result.value() == ideal.just_above(degrees.units)

  top = Integer.from_i128(3_141592_653589_793238_462643_383280).mul_int(degrees.units)
  bottom = Integer.from_i128(1_000000_000000_000000_000000_000000).mul_int(180_000_000_000)
  prove top.value() == degrees.units * 3_141592_653589_793238_462643_383280
  prove bottom.value() == 180_000_000_000 * 1_000000_000000_000000_000000_000000
  prove ideal.just_above(degrees.units)
    == ideal.sine_bound(ideal.Fraction { top: top.value(), bottom: bottom.value() })
  sine_bound(top, bottom)
}

// The angle is `top / bottom` radians.
fn sine_bound(top: Integer, bottom: Integer) -> Angle {
  claim result.value()
    == ideal.sine_bound(ideal.Fraction { top: top.value(), bottom: bottom.value() })

  (tail_top, tail_bottom) = sine_tail(top, bottom, 2)
  (opposite, hypotenuse) = (top.mul(tail_top), bottom.mul(tail_bottom))
  Angle { opposite_squared: opposite.mul(opposite), hypotenuse_squared: hypotenuse.mul(hypotenuse) }
}

fn sine_tail(top: Integer, bottom: Integer, n: Int) -> (Integer, Integer) {
  claim ideal.Fraction { top: result.0.value(), bottom: result.1.value() }
    == ideal.sine_tail(ideal.Fraction { top: top.value(), bottom: bottom.value() }, n)

  if n > 32 { return (Integer.from_int(1), Integer.from_int(1)) }
  (rest_top, rest_bottom) = sine_tail(top, bottom, n + 2)
  common = bottom.mul(bottom).mul_int(n * (n + 1)).mul(rest_bottom)
  (common.sub(top.mul(top).mul(rest_top)), common)
}
