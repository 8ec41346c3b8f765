import ./shapes { GridPoint, box }

expect wrap(box(1, 2, 3)).triangles().size == 12

test "points that enclose nothing are refused" {
  expect wrap([]) fails Flat {}
  expect wrap(box(0, 0, 0)) fails Flat {}
  expect wrap(box(5, 0, 0)) fails Flat {}
  expect wrap(box(5, 5, 0)) fails Flat {}
}

test "the mesh is closed, and no point is outside it" (grid: List<GridPoint>) {
  points = grid.map(spot => spot.point()) + box(1, 1, 1)
  mesh = wrap(points)
  for triangle in mesh.triangles() {
    plane = triangle.plane(points)
    expect not plane.normal.length_squared().is_zero()
    expect not points.any(point => plane.is_under(point))
    for edge in triangle.edges() {
      expect mesh.across(edge).edges().has(edge.reversed())
      expect points.find(points[edge.start]) == edge.start
    }
  }
}

test merged {
  [1, 4, 5], [2, 4, 7, 8] => [1, 2, 4, 5, 7, 8]
  [3], []                 => [3]
}
