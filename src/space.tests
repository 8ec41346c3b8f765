test "a plane's height is positive above it, zero in it and negative below it" {
  floor = Plane.through(Point(0, 0, 0), Point(1, 0, 0), Point(0, 1, 0))
  z = each(-3, 0, 5)
  point = Point(7, -9, z)
  expect floor.height(point).to_int() == z
  expect (floor.is_under(point), floor.holds(point), floor.is_over(point)) == (z > 0, z == 0, z < 0)
}

test "the farthest points don't overflow" {
  (low, high) = (Int.min_value(), Int.max_value())
  floor = Plane.through(Point(low, low, low), Point(high, low, low), Point(low, high, low))
  length = Integer.from_int(2).pow(64).sub_int(1)
  expect floor.height(Point(high, high, high)) == length.pow(3)
}

test "a plane holds the points that it's made from" (a: Point, b: Point, c: Point) {
  plane = Plane.through(a, b, c)
  expect [a, b, c].all(point => plane.height(point).is_zero())
}
