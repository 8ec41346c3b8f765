import ./shapes { GridPoint, box }

const box_faces: List<List<Int>> = [
  [1, 2, 6, 5],
  [1, 3, 4, 2],
  [1, 5, 7, 3],
  [2, 4, 8, 6],
  [3, 7, 8, 4],
  [5, 6, 8, 7],
]

fn faces_of(points: [Point]) -> List<List<Int>> { build(points).map(face => face.corner_numbers()) }

expect faces_of(box(2, 4, 6)) == box_faces

test "a point that's repeated, on an edge, on a face or inside isn't a corner" {
  extra = each(Point(2, 4, 6), Point(1, 0, 0), Point(1, 2, 0), Point(1, 2, 3))
  expect faces_of(box(2, 4, 6) + [extra]) == box_faces
}

test "a point that's given first is still dropped from an edge or a face" {
  extras: List<Point> = [Point(1, 0, 0), Point(1, 2, 0), Point(0, 2, 6), Point(2, 2, 3)]
  expect faces_of(extras + box(2, 4, 6)) == box_faces.map(face => face.map(number => number + 4))
}

test "a bulge of one unit in a huge face isn't merged away" {
  side = Int.max_value() - 1
  expect build(box(side, side, side) + [Point(side / 2, side / 2, side + 1)]).size == 9
}

// The model shares no arithmetic with the code.
fn volume(a: Point, b: Point, c: Point, d: Point) -> Int {
  [u, v, w] = [b, c, d].map(p => Point(p.x - a.x, p.y - a.y, p.z - a.z)) else panic("three points")
  u.x * (v.y * w.z - v.z * w.y) - u.y * (v.x * w.z - v.z * w.x) + u.z * (v.x * w.y - v.y * w.x)
}

// Tries every plane through three points, and keeps those with all the points on one side. Each is
// described by which of the points it holds.
fn supporting_planes(points: [Point]) -> Set<List<Bool>> {
  var planes = Set<List<Bool>>()
  for i, a in points {
    for j, b in points[..i] {
      for c in points[..j] {
        sides = points.map(point => volume(a, b, c, point).sign())
        if sides.has(1) != sides.has(-1) { planes.add(sides.map(side => side == 0)) }
      }
    }
  }

  planes
}

test "the faces are those that a search of every plane finds" (grid: List<GridPoint>) {
  given = grid.map(spot => spot.point())
  points = Set.of(given).keys()
  var expected = supporting_planes(points)
  if expected.is_empty() {
    expect build(given) fails mesh.Flat {}
    return
  }

  faces = build(given)
  for position, face in faces {
    [a, b, c, ..] = face.edges.map(edge => edge.start.point) else panic("a face has three corners")
    expect points.all(point => volume(a, b, c, point) <= 0)
    expect points.all(point => face.plane.height(point).sign() == volume(a, b, c, point).sign())
    expect expected.swap_remove(points.map(point => volume(a, b, c, point) == 0))

    for i, edge in face.edges {
      next = face.edges[(i + 1) % face.edges.size]
      expect edge.end == next.start and given[edge.start.number - 1] == edge.start.point

      // The outline turns left at every corner, and the neighbor has the same edge in reverse.
      expect points.any(
        point => volume(edge.start.point, edge.end.point, next.end.point, point) < 0
      )
      expect edge.neighbor != position
      expect faces[edge.neighbor].edges.has(Edge {
        start: edge.end,
        end: edge.start,
        neighbor: position,
      })
    }
  }

  expect expected.is_empty()
}
