import big { Integer }
import random
import ./shapes { GridPoint, Unit, box }

const box_faces: List<List<Int>> = [
  [1, 2, 6, 5],
  [1, 3, 4, 2],
  [1, 5, 7, 3],
  [2, 4, 8, 6],
  [3, 7, 8, 4],
  [5, 6, 8, 7],
]

fn faces_of(points: [Point]) -> List<List<Int>> { build(points).map(face => face.corner_numbers()) }

expect faces_of(box(2, 4, 6)) == box_faces

test "a point that's repeated, on an edge, on a face or inside isn't a corner" {
  extra = each(Point(2, 4, 6), Point(1, 0, 0), Point(1, 2, 0), Point(1, 2, 3))
  expect faces_of(box(2, 4, 6) + [extra]) == box_faces
}

test "a point that's given first is still dropped from an edge or a face" {
  extras: List<Point> = [Point(1, 0, 0), Point(1, 2, 0), Point(0, 2, 6), Point(2, 2, 3)]
  expect faces_of(extras + box(2, 4, 6)) == box_faces.map(face => face.map(number => number + 4))
}

test "a bulge of one unit in a huge face isn't merged away" {
  length = Int.max_value() - 1
  expect build(box(length, length, length) + [Point(length / 2, length / 2, length + 1)]).size == 9
}

fn offset(from: Point, to: Point) -> [Integer; 3] {
  [
    Integer.from_int(to.x).sub_int(from.x),
    Integer.from_int(to.y).sub_int(from.y),
    Integer.from_int(to.z).sub_int(from.z),
  ]
}

// Returns the sign of each point's height above the plane through a, b and c: 1 if it sees them run
// counterclockwise, and 0 if it's in the plane. The model shares no geometry with the code.
fn height_signs(a: Point, b: Point, c: Point, points: [Point]) -> List<Int> {
  (u, v) = (offset(a, b), offset(a, c))
  minors = List.filled_by(3, i => {
    (j, k) = ((i + 1) % 3, (i + 2) % 3)
    u[j].mul(v[k]).sub(u[k].mul(v[j]))
  })

  points.map(point => {
    w = offset(a, point)
    w[0].mul(minors[0]).add(w[1].mul(minors[1])).add(w[2].mul(minors[2])).sign()
  })
}

// Tries every plane through three points, and keeps those with all the points on one side. Each is
// described by which of the points it holds.
fn supporting_planes(points: [Point]) -> Set<List<Bool>> {
  var planes = Set<List<Bool>>()
  for i, a in points {
    for j, b in points[..i] {
      for c in points[..j] {
        signs = height_signs(a, b, c, points)
        if signs.has(1) != signs.has(-1) { planes.add(signs.map(sign => sign == 0)) }
      }
    }
  }

  planes
}

fn expect_the_faces_that_a_search_finds(given: [Point]) {
  points = Set.of(given).keys()
  var expected = supporting_planes(points)
  if expected.is_empty() {
    expect build(given) fails mesh.Flat {}
    return
  }

  faces = build(given)
  expect faces.map(face => face.corner_numbers()).is_sorted()
  for position, face in faces {
    [a, b, c, ..] = face.edges.map(edge => edge.start.point) else panic("a face has three corners")
    signs = height_signs(a, b, c, points)
    expect not signs.has(1)
    expect points.map(point => face.plane.height(point).sign()) == signs
    expect expected.swap_remove(signs.map(sign => sign == 0))

    numbers = face.corner_numbers()
    expect numbers.first() == numbers.min() and Set.of(numbers).size == numbers.size
    for i, edge in face.edges {
      next = face.edges[(i + 1) % face.edges.size]
      expect edge.end == next.start and given.find(edge.start.point) == edge.start.number - 1

      // The outline turns left at every corner, and the neighbor has the same edge in reverse.
      expect height_signs(edge.start.point, edge.end.point, next.end.point, points) == signs
      expect edge.neighbor != position
      expect faces[edge.neighbor].edges.has(Edge {
        start: edge.end,
        end: edge.start,
        neighbor: position,
      })
    }
  }

  expect expected.is_empty()
}

test "the faces are those that a search of every plane finds" (grid: List<GridPoint>) {
  expect_the_faces_that_a_search_finds(grid.map(spot => spot.point()))
}

test "a measured carton's faces are those that a search of every plane finds" (
  seed: u64,
  unit: Unit,
) {
  var rng = random.new(seed)
  expect_the_faces_that_a_search_finds(shapes.measured_carton(edit rng, unit))
}

test "scattered points have the faces that a search of every plane finds" (points: [Point; 9]) {
  expect_the_faces_that_a_search_finds(points)
}

test "the hull's check refuses a face that's inside out, cut in two or has a needless corner" {
  corners = box(2, 2, 2)
  good = build(corners)
  expect is_sharp_solid(good) and not is_sharp_solid([])

  var inside_out = copy good
  inside_out[0].plane = Plane.through(corners[0], corners[5], corners[1])
  expect not inside_out[0].has_sharp_outline(inside_out)

  var cut_in_two = copy good
  cut_in_two[0].edges[2].neighbor = 0
  expect not is_sharp_solid(cut_in_two)

  var needless = copy good
  (first, middle) = (good[0].edges[0], Corner { number: 9, point: Point(1, 0, 0) })
  needless[0].edges[0].end = middle
  needless[0].edges.insert(1, Edge { ..first, start: middle })
  expect not is_sharp_solid(needless)
}
