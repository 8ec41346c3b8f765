import random
import ./helpers { MarginGrade, margin_of, slope_of, slopes_of, without_padding }
import ./pose_model
import ./shapes { GridPoint, Unit, box, leaning_cone }
import ./space { Point }

type BaseCorners = Int where 3 <= it <= 200
type Offset = Int where 0 <= it <= 12  // In quarters of the radius.

fn expect_the_model_report(item: Product, grades: [i8], margin: MarginGrade) {
  slopes = slopes_of(grades)
  expect without_padding(write(item, slopes)) == pose_model.report(item, slopes, none)

  extra = margin_of("{margin}%")
  expect without_padding(write(item, slopes, margin: extra))
    == pose_model.report(item, slopes, extra)
}

// Turns a point about a slanted axis, scales it by 3,000,000,000 and shifts it.
fn moved(p: Point) -> Point {
  scale = 1_000_000_000
  Point(
    scale * (2 * p.x - p.y + 2 * p.z) + 7,
    scale * (2 * p.x + 2 * p.y - p.z) - 11,
    scale * (2 * p.y + 2 * p.z - p.x) + 13,
  )
}

test "the report doesn't depend on the axes, the origin or the unit" (grid: List<GridPoint>) {
  corners = grid.map(spot => spot.point()) + box(2, 2, 2)
  center = Point(1, 1, 1)
  slopes = ["0", "30", "45", "50%"].map(slope_of)
  expect write(Product(corners.map(moved), moved(center)), slopes)
    == write(Product(corners, center), slopes)
}

test "the printed report matches a model, where poses often tie or balance" (
  grid: List<GridPoint>,
  grades: [i8; 3],
  margin: MarginGrade,
) {
  corners = grid.map(spot => spot.point()) + box(2, 2, 2)
  expect_the_model_report(Product(corners, Point(1, 1, 1)), grades, margin)
}

test "the printed report matches a model on a measured carton" (
  seed: u64,
  unit: Unit,
  grades: [i8; 2],
  margin: MarginGrade,
) {
  var rng = random.new(seed)
  expect_the_model_report(
    Product(shapes.measured_carton(edit rng, unit), Point(3, -2, 1)),
    grades,
    margin,
  )
}

test "the printed report matches a model on a cone with many faces, however it leans" (
  count: BaseCorners,
  offset: Offset,
  grades: [i8; 2],
  margin: MarginGrade,
) {
  expect_the_model_report(leaning_cone(count, 250_000 * offset), grades, margin)
}

test "a leaning cone's report takes less than 100 bytes for each face" {
  expect write(leaning_cone(1000, 3_000_000), []).size < 100_000
}

test "a long list of edges goes on in the rows below" {
  expected = """
    Face  Center is beyond edge    Corners
    F2    1-16, 16-15, 15-14, 4-3  1 16 15 14 13 12 11 10 9 8 7 6 5 4 3 2
          3-2, 2-1
    """
  expect write(leaning_cone(16, 2_000_000), []).contains(expected)
}
