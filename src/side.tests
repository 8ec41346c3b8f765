import random
import ./helpers { limit_of, poses_of, without_margin }
import ./shapes { Unit, prism }
import ./space { Point, Vector }

fn sides_at(item: Product, text: Str) -> List<Side> { find(item, poses_of(item), limit_of(text)) }

// Alone, the floor tips at exactly 45°, onto a ramp that leans by 8.13°. If the ramp rises by 40,
// the two together reach 53.13°, and so they tip at exactly 45° too.
fn has_a_rocking_floor(ramp: Int) -> Bool {
  outline = [(-9000, -1000), (1000, -1000), (1000 + 7 * ramp, ramp - 1000), (0, 9000)]
  sides_at(Product(prism(outline, 9000), Point(0, 0, 0)), "10").any(side => side.faces.size > 1)
}

test "a group that only ties with one of its faces isn't a side" {
  expect has_a_rocking_floor(41) and not has_a_rocking_floor(each(39, 40))
}

type Tenths = Int where 0 <= it <= 100

// The plumb line comes down on the side, so the point where it leaves the product is on one of the
// side's faces and on no other. This knows nothing of rims or reaches.
fn expect_plumb_line_inside(item: Product, side: Side, gravity: Vector) {
  // The line gets to a face's plane after a time of depth / speed.
  depths = item.faces.map(face => face.plane.height(item.center).neg())
  speeds = item.faces.map(face => face.plane.normal.dot(gravity))
  expect side.faces.any(exit => {
    for at in 0..item.faces.size {
      if side.faces.has(at) { continue }
      if speeds[at].mul(depths[exit]).compare(speeds[exit].mul(depths[at])) >= 0 { return false }
    }

    true
  })
}

// Returns a direction that leans from `down` by just under the grade, toward a point.
fn tilted(down: Vector, toward: Vector, grade: Int) -> Vector {
  across = down.cross(toward).cross(down)
  along = across.length_squared().magnitude.sqrt().to_integer().add_int(1).mul_int(100)
  aside = down.length_squared().magnitude.sqrt().to_integer().mul_int(grade)
  Vector {
    x: down.x.mul(along).add(across.x.mul(aside)),
    y: down.y.mul(along).add(across.y.mul(aside)),
    z: down.z.mul(along).add(across.z.mul(aside)),
  }
}

fn grade_of(percent: Int) -> JudgedSlope { without_margin("{percent}%") }

fn expect_what_must_hold(item: Product, tenths: Tenths) {
  sides = sides_at(item, "{tenths / 10}.{tenths % 10}")
  grades = [0, 1, 2, 3, 5, 8, 13, 20, 30, 45, 70, 100, 150, 250, 500, 2000]
  slopes = grades.map(grade_of)
  for at, standing in poses_of(item) {
    owners = sides.filter(side => side.faces.has(at))
    expect owners.size == 1 or (owners.is_empty() and standing is not :stable(_))
    for slope in slopes {
      if conveyor.approves(standing, [slope]) { expect owners[0].is_approved([slope]) }
    }
  }

  for side in sides {
    steepest = slopes.find_last_where(slope => side.is_approved([slope])) else continue
    edges = side.faces
      .flat_map(at => item.faces[at].edges)
      .filter(edge => not side.faces.has(edge.neighbor))
    for at in side.faces {
      for edge in edges {
        gravity =
          tilted(item.faces[at].plane.normal, item.center.to(edge.start.point), grades[steepest])
        expect_plumb_line_inside(item, side, gravity)
      }
    }
  }
}

test "on a pebble, no pose or approval is lost, and an approved side holds the plumb line" (
  seed: u64,
  tenths: Tenths,
) {
  var rng = random.new(seed)
  expect_what_must_hold(Product(shapes.pebble(edit rng), Point(0, 0, 0)), tenths)
}

test "on a carton, no pose or approval is lost, and an approved side holds the plumb line" (
  seed: u64,
  unit: Unit,
  tenths: Tenths,
) {
  var rng = random.new(seed)
  expect_what_must_hold(Product(shapes.measured_carton(edit rng, unit), Point(3, -2, 1)), tenths)
}

// Describes each side by where its corners are, so that no corner's or face's number shows.
fn unnumbered_sides(corners: [Point], tenths: Tenths) -> List<Text> {
  item = Product(corners, Point(0, 0, 0))
  slopes = [0, 2, 8, 20, 45, 100, 250].map(grade_of)
  descriptions = sides_at(item, "{tenths / 10}.{tenths % 10}").map(side => {
    faces = side.faces.map(at => item.faces[at].edges.map(edge => "{edge.start.point}").sorted())
    edges = side.tipping_edges().map(edge => "{edge.start.point}-{edge.end.point}")
    angles = (side.floor_tipping_degrees(), side.ceil_rocking_degrees())
    verdicts = slopes.map(slope => (side.is_approved([slope]), side.has_little_to_spare([slope])))
    "{angles} {verdicts} {faces.sorted()} {edges.sorted()}"
  })

  descriptions.sorted()
}

type Shape = keeled_block | pebble | carton

test "reordering the corners changes no side's faces, angles, verdict or warning" (
  seed: u64,
  shape: Shape,
  tenths: Tenths,
) {
  var rng = random.new(seed)
  points = match shape {
    :keeled_block => shapes.keeled_block(edit rng)
    :pebble => shapes.pebble(edit rng)
    :carton => shapes.measured_carton(edit rng, :coarse)
  }

  var corners = shapes.along_other_axes(edit rng, points)
  before = unnumbered_sides(corners, tenths)
  rng.shuffle(edit corners)
  expect unnumbered_sides(corners, tenths) == before
}
