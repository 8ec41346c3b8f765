// Picks out the points that are above a plane. This is the hull's inner loop, so it only turns to
// big integers for a point that's too close to call without them.
import big { Integer }
import ./ideal
import ./space { Plane, Point, Vector }

// Returns those of the candidates whose points are above the plane.
pub fn above(plane: Plane, points: [Point], candidates: [Size]) -> List<Size> {
  claim every at in result { candidates.has(at) }
  claim every at in candidates {
    at < points.size and result.has(at) == (plane.value().height(points[at].value()) > 0)
  }

  if candidates.is_empty() { return [] }
  normal = rough(plane.normal)
  var found = List<Size>()
  for at in candidates {
    invariant every kept in found {
      candidates.has(kept) and kept < points.size and plane.value().height(points[kept].value()) > 0
    }

    if is_above(plane, normal, points[at]) { found.push(at) }
  }

  found
}

fn is_above(plane: Plane, normal: RoughVector, point: Point) -> Bool {
  proved require normal.rounds(plane.normal.value())

  claim result == (plane.value().height(point.value()) > 0)

  origin = plane.origin
  (x, y, z) = (i128(point.x) - origin.x, i128(point.y) - origin.y, i128(point.z) - origin.z)
  estimate = x * normal.x + y * normal.y + z * normal.z
  proof rounding_error(plane.normal.x.value(), normal.x, normal.scale(), x)
  proof rounding_error(plane.normal.y.value(), normal.y, normal.scale(), y)
  proof rounding_error(plane.normal.z.value(), normal.z, normal.scale(), z)

  // What was rounded off adds less than 1 to each part of the normal.
  if estimate + min(x, 0) + min(y, 0) + min(z, 0) > 0 { return true }
  if estimate + max(x, 0) + max(y, 0) + max(z, 0) <= 0 { return false }
  plane.is_under(point)
}

// A vector that has been divided by 2 to the power of `shift`, and rounded down.
type RoughVector { x: RoughPart, y: RoughPart, z: RoughPart, shift: Size }
type RoughPart = Int where -(1 << rough_bits) <= it <= 1 << rough_bits

// This leaves room in 128 bits for a dot product with the way from any point to another.
const rough_bits = 60

fn rough(exact: Vector) -> RoughVector {
  claim result.rounds(exact.value())

  shift = max(excess_bits(exact.x), max(excess_bits(exact.y), excess_bits(exact.z)))
  RoughVector {
    x: rough_part(exact.x, shift),
    y: rough_part(exact.y, shift),
    z: rough_part(exact.z, shift),
    shift,
  }
}

fn excess_bits(part: Integer) -> Size { max(part.magnitude.bit_length() - rough_bits, 0) }

fn rough_part(part: Integer, shift: Size) -> RoughPart {
  claim rounds_down(part.value(), result, big.power(2, shift))

  part.shr(shift).to_int() else panic("the shift leaves 60 bits at most")
}

spec fn RoughVector.scale(self) -> Int { big.power(2, @shift) }

spec fn RoughVector.rounds(self, exact: ideal.Vector) -> Bool {
  rounds_down(exact.x, @x, @scale())
    and rounds_down(exact.y, @y, @scale())
    and rounds_down(exact.z, @z, @scale())
}

spec fn rounds_down(exact: Int, rounded: Int, scale: Int) -> Bool {
  rounded * scale <= exact < (rounded + 1) * scale
}

proof fn rounding_error(exact: Int, rounded: Int, scale: Int, factor: Int) {
  require rounds_down(exact, rounded, scale)

  claim scale * (factor * rounded + min(factor, 0)) <= exact * factor
  claim exact * factor <= scale * (factor * rounded + max(factor, 0))
}
