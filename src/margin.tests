import random
import ./angle { Amount }
import ./conveyor { JudgedSlope }
import ./helpers { are_equal, margin_of, slope_of }

fn judged(text: Str, extra: Str) -> Angle { margin_of(extra).add_to(slope_of(text)) }

test "a margin is written like a slope, from 0° to 45° or from 0% to 100%" {
  for text in ["0", "0%", "0.000000001", "3°", "45", "1e1", "46%", "100%"] {
    expect Margin.read(text) is not none
  }

  for text in ["", "%", "-1", "-0.000000001%", "45.000000001", "100.000000001%", "1.0000000001"] {
    expect Margin.read(text) is none
  }
}

test "a margin is shown as a slope would be, and a slope keeps its own label" {
  expect "{margin_of("2.50")} {margin_of("5%")} {margin_of("-0")}" == "2.5° 5% 0°"
  expect JudgedSlope(slope_of("-20.0%"), margin_of("3")).label == "-20%"
}

test "a sum that can be typed is judged just as that slope is, uphill or down" {
  sums = [
    ("12", "3", "15"),
    ("27.5", "2.5", "30"),
    ("44.999999999", "0.000000001", "45"),
    ("30", "30", "60"),
    ("15", "100%", "60"),
    ("100%", "15", "60"),
    ("30", "0%", "30"),
    ("0%", "30", "30"),
    ("45", "44.999999999", "89.999999999"),
    ("50%", "45", "300%"),
    ("45", "50%", "300%"),
  ]
  sign = each("", "-")
  for (text, extra, total) in sums {
    expect are_equal(judged("{sign}{text}", extra), slope_of(total).angle())
  }
}

test "a sum of 90° or more is a right angle, however it's written" {
  sums = [
    ("45", "45"),
    ("100%", "100%"),
    ("-200%", "50%"),
    ("89.999999999", "0.000000001"),
    ("89.999999999", "45"),
    ("60", "57.735026919%"),
    ("-9223372036.854775808%", "45"),
  ]
  for (text, extra) in sums { expect judged(text, extra) == angle.right() }

  // The tangent of 30° is 0.57735026918962...
  expect judged("60", "57.735026918%").is_below(angle.right())
}

test "a margin of 0 changes no slope, and the smallest makes each one steeper" (given: Slope) {
  for zero in ["0", "0%"] {
    expect are_equal(margin_of(zero).add_to(given), given.angle())
  }

  for least in ["0.000000001", "0.000000001%"] {
    expect given.angle().is_below(margin_of(least).add_to(given))
  }
}

// Returns an angle that's up to `degrees` or `grade`, and its size in radians.
fn drawn(edit rng: random.Rng, degrees: Int, grade: Int) -> (Text, F64) {
  is_grade = rng.below(2) == 0
  units = rng.below(1_000_000_000 * if is_grade { grade } else { degrees })
  if is_grade {
    return ("{Amount.units(units)}%", (F64(units) / 1e11).atan())
  }

  ("{Amount.units(units)}", (F64(units) / 1e9).to_radians())
}

test "any sum is within 10^-11 degrees of what floats give" (seed: u64) {
  var rng = random.new(seed)
  (text, first) = drawn(edit rng, 90, 1000)
  (extra, second) = drawn(edit rng, 45, 100)
  total = judged(text, extra)
  adjacent_squared = total.hypotenuse_squared.sub(total.opposite_squared)
  cotangent_squared =
    adjacent_squared.divide_to_float(total.opposite_squared) else panic("the sum isn't 0")
  shortfall = cotangent_squared.sqrt().atan().to_degrees()
  expect (shortfall - max(90.0 - (first + second).to_degrees(), 0.0)).abs() < 1e-11
}
