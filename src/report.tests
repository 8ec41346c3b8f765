import ./shapes { GridPoint, box }
import ./space { Point }

// Turns a point about a slanted axis, scales it by 3,000,000,000 and shifts it.
fn moved(p: Point) -> Point {
  scale = 1_000_000_000
  Point(
    scale * (2 * p.x - p.y + 2 * p.z) + 7,
    scale * (2 * p.x + 2 * p.y - p.z) - 11,
    scale * (2 * p.y + 2 * p.z - p.x) + 13,
  )
}

test "the report doesn't depend on the axes, the origin or the unit" (grid: List<GridPoint>) {
  corners = grid.map(spot => spot.point()) + box(2, 2, 2)
  center = Point(1, 1, 1)
  slopes = ["0", "30", "45", "50%"].map(text => Slope.read(text) else panic("that's a slope"))
  expect write(Product(corners.map(moved), moved(center)), slopes)
    == write(Product(corners, center), slopes)
}
