test "the quick test for points above a plane agrees with the exact one" (
  corners: [Point; 3],
  others: List<Point>,
) {
  [a, b, c] = corners
  plane = Plane.through(a, b, c)

  // Those that are one step from a corner are often too close to call.
  var points = copy others
  for corner in corners {
    for step in [-1, 0, 1] { points.push(Point(corner.x, corner.y, corner.z +% step)) }
  }

  positions = List.filled_by(points.size, at => Size(at))
  expect above(plane, points, positions)
    == positions.filter(at => plane.height(points[at]).sign() > 0)
}
