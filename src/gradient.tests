import ./angle { Degrees }
import ./arc
import ./rounding

fn are_equal(a: Angle, b: Angle) -> Bool { not a.is_below(b) and not b.is_below(a) }

test "it's the angles that add, and not the grades" {
  total = sum(of_grade(each(20, -20)), of_grade(5))
  expect are_equal(total, Gradient(25, 99).angle()) and of_grade(25).angle().is_below(total)
  expect are_equal(sum(of_grade(50), rounding.gradient_of(45)), of_grade(300).angle())
  expect are_equal(sum(of_grade(50), rounding.gradient_of(0)), of_grade(50).angle())
}

test "a sum of 90° or more is a right angle, and doesn't turn back" {
  expect sum(of_grade(each(200, 200.000000001, -9_000_000_000)), of_grade(50)) == angle.right()
  expect sum(of_grade(199.999999999), of_grade(50)).is_below(angle.right())
}

test "a sum agrees with the sum of two arcs" (a: Gradient, b: Gradient) {
  total = sum(a, b)
  excess = arc.compare_sum(arc.of(a.angle()), arc.of(b.angle()), arc.of(total))
  expect excess == 0 or (excess > 0 and total == angle.right())
}

test "degrees have the angle that they have as a slope" (degrees: Degrees) {
  if degrees == 30 or degrees == 60 { return }
  expect are_equal(rounding.gradient_of(degrees).angle(), rounding.angle_of(degrees))
}

// The tangents, times 10^18 and rounded down, are 1/√3 and √3.
test "but 30° and 60° are rounded up, and only just" {
  known: List<(Degrees, Int)> = [(30, 577_350_269_189_625_764), (60, 1_732_050_807_568_877_293)]
  for (degrees, rise) in known {
    rounded = rounding.gradient_of(degrees).angle()
    expect Gradient(rise + 1, 10.pow(18)).angle().is_below(rounded)
    expect rounded.is_below(Gradient(rise + rise / 10.pow(13), 10.pow(18)).angle())
  }
}
