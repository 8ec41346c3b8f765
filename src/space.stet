// Points and vectors. A vector holds big integers, so nothing overflows and nothing is rounded.
import big { Integer }
import ./ideal

pub data Point { x: Int, y: Int, z: Int }
pub data Vector { x: Integer, y: Integer, z: Integer }

pub fn Point.new(x: Int, y: Int, z: Int) -> Point { Point { x, y, z } }

pub spec fn Point.value(self) -> ideal.Vector { ideal.Vector { x: @x, y: @y, z: @z } }

pub spec fn Vector.value(self) -> ideal.Vector {
  ideal.Vector { x: @x.value(), y: @y.value(), z: @z.value() }
}

// Returns the vector that leads from this point to `end`.
pub fn Point.to(self, end: Point) -> Vector {
  claim result.value() == end.value().minus(@value())

  Vector {
    x: Integer.from_i128(i128(end.x) - @x),
    y: Integer.from_i128(i128(end.y) - @y),
    z: Integer.from_i128(i128(end.z) - @z),
  }
}

pub fn Vector.dot(self, other: Vector) -> Integer {
  claim result.value() == @value().dot(other.value())

  @x.mul(other.x).add(@y.mul(other.y)).add(@z.mul(other.z))
}

pub fn Vector.cross(self, other: Vector) -> Vector {
  claim result.value() == @value().cross(other.value())

  Vector {
    x: @y.mul(other.z).sub(@z.mul(other.y)),
    y: @z.mul(other.x).sub(@x.mul(other.z)),
    z: @x.mul(other.y).sub(@y.mul(other.x)),
  }
}

pub fn Vector.length_squared(self) -> Integer {
  claim result.value() == @value().length_squared()

  @dot(self)
}

pub data Plane { origin: Point, normal: Vector }

pub spec fn Plane.value(self) -> ideal.Plane {
  ideal.Plane { origin: @origin.value(), normal: @normal.value() }
}

// The normal points to the side from which a, b and c are seen to run counterclockwise.
pub fn Plane.through(a: Point, b: Point, c: Point) -> Plane {
  claim result.value() == ideal.plane_through(a.value(), b.value(), c.value())

  Plane { origin: a, normal: a.to(b).cross(a.to(c)) }
}

// Returns the point's distance from the plane, times the normal's length. It's positive on the side
// that the normal points to.
pub fn Plane.height(self, point: Point) -> Integer {
  claim result.value() == @value().height(point.value())

  @normal.dot(@origin.to(point))
}

pub fn Plane.is_under(self, point: Point) -> Bool {
  claim result == (@value().height(point.value()) > 0)

  @height(point).sign() > 0
}

pub fn Plane.is_over(self, point: Point) -> Bool {
  claim result == (@value().height(point.value()) < 0)

  @height(point).sign() < 0
}

pub fn Plane.holds(self, point: Point) -> Bool {
  claim result == (@value().height(point.value()) == 0)

  @height(point).is_zero()
}

pub fn are_in_line(a: Point, b: Point, c: Point) -> Bool {
  claim result
    == (b.value().minus(a.value()).cross(c.value().minus(a.value())).length_squared() == 0)

  a.to(b).cross(a.to(c)).length_squared().is_zero()
}
