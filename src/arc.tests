import ./gradient { Gradient }
import ./rounding
import ./space { Point }

fn toward(x: Int, y: Int, z: Int) -> Vector { Point(0, 0, 0).to(Point(x, y, z)) }

// The arc from the x axis to (x, y).
fn turn(x: Int, y: Int) -> Arc { between(toward(1, 0, 0), toward(x, y, 0)) }

test "an arc over 90° isn't taken for the acute one with the same sine" {
  arcs = [turn(1, 0), turn(9, 1), turn(1, 9), turn(0, 1), turn(-1, 9), turn(-9, 1), turn(-1, 0)]
  (i, j) = (each(0..7), each(0..7))
  expect arcs[i].is_below(arcs[j]) == (i < j)
}

test "an arc is the angle that it's made from" (rise: u32, run: u32) {
  made = of(Gradient(rise, Int(run) + 1).angle())
  expect made == turn(Int(run) + 1, rise)
}

test "a sum of arcs in different planes can tie exactly" {
  (thirty, sixty) = (of(rounding.angle_of(30)), between(toward(1, 1, 0), toward(0, 1, 1)))
  expect compare_sum(thirty, thirty, sixty) == 0
  expect compare_sum(thirty, sixty, turn(0, 1)) == 0
  expect compare_sum(sixty, sixty, between(toward(1, 1, 0), toward(0, -1, 1))) == 0
}

// Multiplying complex numbers adds their angles.
test "a sum ties with the product of two turns, and with nothing beside it" (
  a: [u16; 2],
  b: [u16; 2],
) {
  (ax, ay, bx, by) = (Int(a[0]), Int(a[1]) + 1, Int(b[0]) + 1, Int(b[1]))
  (x, y) = (1_000_000 * (ax * bx - ay * by), 1_000_000 * (ax * by + ay * bx))
  step = each(-1, 0, 1)
  expect compare_sum(turn(ax, ay), turn(bx, by), turn(x + step, y)) == step
}

test "a sum compares as floats do, where they can tell" (a: [u8; 2], b: [u8; 2], x: i8, y: u8) {
  arcs = [turn(a[0], Int(a[1]) + 1), turn(Int(b[0]) + 1, b[1]), turn(x, Int(y) + 1)]
  excess = arcs[0].rough_degrees() + arcs[1].rough_degrees() - arcs[2].rough_degrees()
  if excess.abs() < 1e-6 { return }
  expect compare_sum(arcs[0], arcs[1], arcs[2]) == if excess < 0.0 { -1 } else { 1 }
}

test "twice an arc ties with the sum of it and itself" (x: u32, y: u32, z: u32) {
  half = between(toward(1, 0, 0), toward(x, y, Int(z) + 1))
  expect compare_sum(half, half, half.doubled()) == 0
}
