import ./helpers { ends }
import ./rounding
import ./shapes { GridPoint, box }

// Stands a product on the rectangle from (0, 0) to (40, 60), whose corners are 1, 3, 4 and 2.
fn on_base(center: Point) -> Pose { on(hull.build(box(40, 60, 100))[1], center) }

fn names(edges: [Edge]) -> Text { edges.map(ends).join(" ") }

fn describe(pose: Pose) -> Text {
  match pose {
    :stable(tipping) =>
      "tips at {rounding.floor_degrees(tipping.slope)} over {names(tipping.edges)}"
    :balanced(edges) => "balanced on {names(edges)}"
    :unstable(edges) => "beyond {names(edges)}"
  }
}

test "a pose is stable, balanced or unstable as the center is inside, on or beyond an edge" {
  expect describe(on_base(Point(39, 30, 10))) == "tips at 5.71 over 4-2"
  expect describe(on_base(Point(40, 30, 10))) == "balanced on 4-2"
  expect describe(on_base(Point(41, 30, 10))) == "beyond 4-2"
}

test "the center over a corner balances, but not further along an edge's line" {
  expect describe(on_base(Point(40, 60, 10))) == "balanced on 3-4 4-2"
  expect describe(on_base(Point(40, 61, 10))) == "beyond 3-4"
}

test "every edge that the center is beyond is named" {
  expect describe(on_base(Point(41, 61, 10))) == "beyond 3-4 4-2"
}

test "every edge that ties is named" {
  expect describe(on_base(Point(20, 30, 20))) == "tips at 45.00 over 1-3 4-2"
  expect describe(on_base(Point(20, 20, 40))) == "tips at 26.56 over 1-3 4-2 2-1"
}

fn distance(a: Point, b: Point) -> F64 {
  F64((a.x - b.x).pow(2) + (a.y - b.y).pow(2) + (a.z - b.z).pow(2)).sqrt()
}

// Works as one would with a ruler: the cosine of the slope is the center's height above the face,
// divided by its distance from the edge.
fn measured_degrees(face: Face, edge: Edge, center: Point) -> F64 {
  height_squared = face.plane.height(center)
      .pow(2)
      .divide_to_float(face.plane.normal.length_squared())
    else panic("a face has an area")
  (start, end) = (edge.start.point, edge.end.point)
  along = (
    distance(start, center).powi(2) + distance(start, end).powi(2) - distance(end, center).powi(2)
  ) / (2.0 * distance(start, end))
  (height_squared / (distance(start, center).powi(2) - along.powi(2))).sqrt().acos().to_degrees()
}

test "every solid can rest somehow, and tips where a ruler says" (grid: List<GridPoint>) {
  points =
    (grid.map(spot => spot.point()) + box(1, 1, 1)).map(p => Point(5 * p.x, 5 * p.y, 5 * p.z))
  center = Point(4, 3, 2)
  var stable_count = 0
  for face in hull.build(points) {
    :stable(tipping) = on(face, center) else continue
    stable_count += 1
    shown = F64(rounding.floor_degrees(tipping.slope).units) / 100.0
    expect face.edges.all(edge => measured_degrees(face, edge, center) > shown - 1e-6)
    expect tipping.edges.all(edge => measured_degrees(face, edge, center) < shown + 0.01)
    expect not tipping.edges.is_empty()
  }

  expect stable_count > 0
}
