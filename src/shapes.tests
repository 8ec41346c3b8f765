// Shapes that several modules' tests use.
import math { tau }
import random
import ./product { Product }
import ./space { Point }

// Bits 0, 1 and 2 of a corner's position say whether it's at the far end of x, y and z.
pub fn box(width: Int, depth: Int, height: Int) -> List<Point> {
  List.filled_by(8, i => Point(i % 2 * width, i / 2 % 2 * depth, i / 4 * height))
}

// On so small a grid, points often repeat, line up and share a plane.
pub type GridLine = Int where 0 <= it <= 3
pub data GridPoint { x: GridLine, y: GridLine, z: GridLine }

pub fn GridPoint.point(self) -> Point { Point(@x, @y, @z) }

// The largest brings coordinates close to the limits of 64 bits.
pub table Unit | step: Int {
  coarse       | 10
  fine         | 1_000_003
  finer        | 1_000_000_000_039
  finest       | 700_000_000_000_000_001
}

// Returns 24 points on a slanted carton around the origin, in no order: its corners, and others on
// its edges and sides. About half are then off by one, as if they'd been measured.
pub fn measured_carton(edit rng: random.Rng, unit: Unit) -> List<Point> {
  var spots = box(4, 4, 4)
  while spots.size < 24 {
    spot = Point(rng.below(5), rng.below(5), rng.below(5))
    if [spot.x, spot.y, spot.z].any(along => along % 4 == 0) { spots.push(spot) }
  }

  rng.shuffle(edit spots)
  var points = List<Point>()
  for spot in spots {
    (x, y, z) = (spot.x - 2, spot.y - 2, spot.z - 2)
    error = rng.below(2)
    points.push(
      Point(
        unit.step * (3 * x + y - z) + error * (rng.below(3) - 1),
        unit.step * (4 * y + 2 * z) + error * (rng.below(3) - 1),
        unit.step * (5 * z - x) + error * (rng.below(3) - 1),
      )
    )
  }

  points
}

// A prism along y, whose ends have an outline of (x, z). Corners 1 to n are on the near end.
pub fn prism(outline: [(Int, Int)], half_length: Int) -> List<Point> {
  outline.map(((x, z)) => Point(x, -half_length, z))
    + outline.map(((x, z)) => Point(x, half_length, z))
}

// A cone whose base is nearly round, with a radius of a million. It leans by twice `offset`, so
// that its center is `offset` away from the middle of its base.
pub fn leaning_cone(count: Int, offset: Int) -> Product {
  var corners = List.filled_by(count, i => {
    turn = tau * F64(i) / F64(count)
    Point(millionths(turn.cos()) - offset, millionths(turn.sin()), -1_000_000)
  })

  corners.push(Point(offset, 0, 1_000_000))
  Product(corners, Point(0, 0, 0))
}

fn millionths(ratio: F64) -> Int { (ratio * 1e6).to_int() else panic("a sine is at most 1") }

// A dish with a flat foot, whose four sides rise by 10% to a lid that's above the origin.
pub const dish = [
  Point(-10, -10, -1),
  Point(10, -10, -1),
  Point(10, 10, -1),
  Point(-10, 10, -1),
  Point(-110, -110, 9),
  Point(110, -110, 9),
  Point(110, 110, 9),
  Point(-110, 110, 9),
]

// Returns the points of a thin pebble around the origin, whose many faces lean only a little from
// each other. On so coarse a grid, heights and angles often tie, and a mirrored one always has
// ties.
pub fn pebble(edit rng: random.Rng) -> List<Point> {
  var points: List<Point> = [
    Point(0, 0, -1),
    Point(0, 0, 1),
    Point(9, 0, 0),
    Point(-9, 9, 0),
    Point(-9, -9, 0),
  ]
  (width, depth, is_mirrored) = (10 + 10 * rng.below(30), 1 + rng.below(300), rng.below(2) == 0)
  for _ in 0..4 + rng.below(16) {
    (x, y) = (rng.below(9) - 4, rng.below(9) - 4)
    z = (32 + depth - x * x - y * y - rng.below(3)) * if rng.below(4) == 0 { 1 } else { -1 }
    points.push(Point(width * x, width * y, z))
    if is_mirrored { points.push(Point(-width * x, width * y, z)) }
  }

  points
}

// Returns a prism around the origin, whose floor is two stable faces that hold the center equally
// high. They seldom have the same width, so it matters which of them starts a group.
pub fn keeled_block(edit rng: random.Rng) -> List<Point> {
  (left, right, run) = (1 + rng.below(9), 1 + rng.below(9), 30 + rng.below(100))
  outline = [
    (-left * run, left - 200),
    (0, -200),
    (right * run, right - 200),
    (right * run, 200),
    (-left * run, 200),
  ]
  prism(outline, 1000)
}

// Measures the points along other axes, which may be slanted and are in any order and direction.
// The origin stays where it is.
pub fn along_other_axes(edit rng: random.Rng, points: [Point]) -> List<Point> {
  var axes: List<Point> = if rng.below(2) == 0 {
    [Point(1, 0, 0), Point(0, 1, 0), Point(0, 0, 1)]
  } else {
    [Point(3, 4, 0), Point(-4, 3, 0), Point(0, 0, 5)]
  }

  rng.shuffle(edit axes)
  for edit axis in axes {
    if rng.below(2) == 0 { axis = Point(-axis.x, -axis.y, -axis.z) }
  }

  points.map(point => Point(dot(point, axes[0]), dot(point, axes[1]), dot(point, axes[2])))
}

fn dot(a: Point, b: Point) -> Int { a.x * b.x + a.y * b.y + a.z * b.z }
