import ./helpers { ends }
import ./rounding
import ./shapes { dish, prism }

// Measures the faces that have just the given corners. The first is the starting face, and the
// center is at the origin.
fn measured(corners: [Point], outlines: [List<Int>]) -> Rocking {
  item = Product(corners, Point(0, 0, 0))
  faces: List<Size> = outlines.map(outline => {
    item.faces.find_where(face => face.corner_numbers().sorted() == outline)
      else panic("that's a face")
  })

  measure(item, Group { start: faces[0], faces: faces.sorted() })
}

fn Rocking.describe(self) -> Text {
  names = @edges.map(ends).join(" ")
  "rocks by {@ceil_rocking_degrees()}, tips at {@floor_tipping_degrees()} over {names}"
}

// The floor is 100 below the center, and from its right end a ramp rises to (x, z).
fn ramp(end: Int, x: Int, z: Int, unit: Int = 1) -> Rocking {
  outline = [(-900 * unit, -100 * unit), (end, -100 * unit), (x, z), (0, 900 * unit)]
  measured(prism(outline, 900 * unit), [[1, 2, 5, 6], [2, 3, 6, 7]])
}

// The reach is 53.13°, whose tangent is 4/3, and the lean is 8.13°, whose tangent is 1/7.
test "a group that tips at exactly 45° shows that, and doesn't survive it" {
  rocking = ramp(50, 120, -90)
  expect rocking.describe() == "rocks by 8.14, tips at 45.00 over 7-3"
  expect not rocking.survives(rounding.angle_of(45))
  expect rocking.survives(rounding.angle_of(44.999999999))
}

test "one unit in 10^18 decides whether a group survives 45°" {
  unit = 10.pow(16) / 2
  expect ramp(50 * unit, 120 * unit - 1, -90 * unit, unit).floor_tipping_degrees() == 44.99
  expect ramp(50 * unit, 120 * unit + 1, -90 * unit, unit).survives(rounding.angle_of(45))
}

// The tangent of 5° is 0.0874886635259240052.
test "what a group rocks by is rounded up from the exact angle" {
  (unit, run) = (10.pow(16) / 2, 10.pow(18))
  expect ramp(0, run, 87_488_663_525_924_005 - 100 * unit, unit).ceil_rocking_degrees() == 5
  expect ramp(0, run, 87_488_663_525_924_006 - 100 * unit, unit).ceil_rocking_degrees() == 5.01
}

// The reach is 93.311°, and the lean is 5.711°.
test "a rim that's higher than the center has a reach of over 90°" {
  rocking = measured(dish, [[1, 2, 3, 4], [1, 2, 5, 6], [2, 3, 6, 7], [3, 4, 7, 8], [1, 4, 5, 8]])
  expect rocking.describe() == "rocks by 5.72, tips at 87.60 over 6-5 5-8 7-6 8-7"
}

// The floor is a shallow pyramid, and the group has three of its four faces.
test "both edges tie at a dent in the rim, though their lines pass nearer" {
  corners = [
    Point(10, 0, -101),
    Point(-300, -300, -100),
    Point(300, -300, -100),
    Point(300, 300, -100),
    Point(-300, 300, -100),
    Point(0, 0, 100),
  ]
  rocking = measured(corners, [[1, 2, 5], [1, 2, 3], [1, 4, 5]])
  expect rocking.describe() == "rocks by 0.27, tips at 5.57 over 1-3 4-1"
}

// The reach is 61.26°, whose tangent is 31/17. That's exactly 45° and twice the lean of 8.13°.
test "a tie leaves little to spare, and one unit in 10^18 decides it" {
  (unit, step) = (10.pow(16) / 2, each(-1, 0, 1))
  rocking = ramp(50 * unit + step, 155 * unit + step, -85 * unit, unit)
  expect rocking.has_little_to_spare(rounding.angle_of(45)) == (step <= 0)
  expect not rocking.has_little_to_spare(rounding.angle_of(44.999999999))
}
