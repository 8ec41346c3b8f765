// Shapes that several modules' tests use.
import ./space { Point }

// Bits 0, 1 and 2 of a corner's position say whether it's at the far end of x, y and z.
pub fn box(width: Int, depth: Int, height: Int) -> List<Point> {
  List.filled_by(8, i => Point(i % 2 * width, i / 2 % 2 * depth, i / 4 * height))
}

// On so small a grid, points often repeat, line up and share a plane.
pub type GridLine = Int where 0 <= it <= 3
pub data GridPoint { x: GridLine, y: GridLine, z: GridLine }

pub fn GridPoint.point(self) -> Point { Point(@x, @y, @z) }
