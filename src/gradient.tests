import ./arc
import ./helpers { are_equal }
import ./rounding

test "two gradients add as their angles do, and not as their grades" {
  total = sum(of_grade(each(20, -20)), of_grade(5))
  expect are_equal(total, Gradient(25, 99).angle()) and of_grade(25).angle().is_below(total)
  expect are_equal(sum(of_grade(50), rounding.gradient_of(45)), of_grade(300).angle())
  expect are_equal(sum(of_grade(50), rounding.gradient_of(0)), of_grade(50).angle())
}

test "a sum of 90° or more is a right angle, and doesn't turn back" {
  expect sum(of_grade(each(200, 200.000000001, -9_000_000_000)), of_grade(50)) == angle.right()
  expect sum(of_grade(199.999999999), of_grade(50)).is_below(angle.right())
}

test "a sum agrees with the sum of two arcs" (a: Gradient, b: Gradient) {
  total = sum(a, b)
  excess = arc.compare_sum(arc.of(a.angle()), arc.of(b.angle()), arc.of(total))
  expect excess == 0 or (excess > 0 and total == angle.right())
}
