// How a product stands on one of its faces, and what slope tips it.
import ./angle { Angle }
import ./hull { Edge, Face }
import ./ideal
import ./space { Plane, Point }

pub type Pose =
  | stable(Tipping)
  | balanced(on: List<Edge>)      // The center is over one edge, or the corner where two meet.
  | unstable(beyond: List<Edge>)  // The center overhangs these edges.

// The gentlest slope that brings the center over an edge, and each edge for which it does.
pub data Tipping { slope: Angle, edges: List<Edge> }

// The normal of the plane through the edge and the center. The product's weight holds it back from
// turning over the edge for as long as gravity has a positive dot product with this.
pub spec fn pivot_normal(edge: Edge, center: Point) -> ideal.Vector {
  opaque

  start = edge.start.point.value()
  edge.end.point.value().minus(start).cross(center.value().minus(start))
}

// On a level belt, this is positive if the center is on the face's side of the edge, and zero if
// it's right over the edge's line.
pub spec fn inset(face: Face, edge: Edge, center: Point) -> Int {
  face.plane.normal.value().dot(pivot_normal(edge, center))
}

// The angle between the face's normal and the plane through the edge and the center.
pub spec fn ideal_tipping_slope(face: Face, edge: Edge, center: Point) -> ideal.Angle {
  opaque

  face.plane.normal.value().angle_to_plane(pivot_normal(edge, center))
}

pub spec fn is_strictly_inside(face: Face, center: Point) -> Bool {
  every edge in face.edges { inset(face, edge, center) > 0 }
}

// A tipping slope isn't understated. Gravity that leans by just that much, straight toward the
// edge, leaves the product with nothing to hold it back.
pub proof fn tipping_slope_is_reached(face: Face, edge: Edge, center: Point) {
  require face.plane.value().height(edge.start.point.value()) == 0
  require face.plane.value().height(center.value()) < 0, inset(face, edge, center) > 0

  claim any gravity: ideal.Vector {
    gravity.is_within(ideal_tipping_slope(face, edge, center), face.plane.normal.value())
      and gravity.dot(pivot_normal(edge, center)) == 0
  }

  ideal.reaches_the_plane(
    face.plane.normal.value(),
    pivot_normal(edge, center),
    center.value().minus(edge.start.point.value()),
  )
}

pub fn on(face: Face, center: Point) -> Pose {
  claim (result is :stable(_)) == is_strictly_inside(face, center)
  claim (result is :unstable(_)) == any edge in face.edges { inset(face, edge, center) < 0 }
  claim if result is :balanced(edges) {
    edges == face.edges.filter(edge => inset(face, edge, center) == 0)
  }

  claim if result is :unstable(edges) {
    edges == face.edges.filter(edge => inset(face, edge, center) < 0)
  }

  claim if result is :stable(tipping) {
    is_weakest(tipping, face, center) and tipping.edges.size > 0
  }

  beyond = face.edges.filter(edge => inset_sign(face, edge, center) < 0)
  if not beyond.is_empty() { return :unstable(beyond) }

  under = face.edges.filter(edge => inset_sign(face, edge, center) == 0)
  if not under.is_empty() { return :balanced(under) }

  :stable(find_weakest(face, center))
}

// Some edge tips at this slope and none tips sooner. The listed edges are all those that tie,
// once each and in the face's order.
pub spec fn is_weakest(tipping: Tipping, face: Face, center: Point) -> Bool {
  slope = tipping.slope.value()
  (any edge in face.edges { ideal_tipping_slope(face, edge, center) == slope })
    and (every edge in face.edges { not ideal_tipping_slope(face, edge, center).is_below(slope) })
    and tipping.edges == ties(face, face.edges, center, slope)
}

pub spec fn ties(face: Face, edges: [Edge], center: Point, slope: ideal.Angle) -> [Edge] {
  edges.filter(edge => not slope.is_below(ideal_tipping_slope(face, edge, center)))
}

fn find_weakest(face: Face, center: Point) -> Tipping {
  claim is_weakest(result, face, center) and result.edges.size > 0

  slopes = face.edges.map(edge => tipping_slope(face, edge, center))
  prove every at, edge in face.edges {
    slopes[at].value() == ideal_tipping_slope(face, edge, center)
  }

  slope = angle.smallest(slopes)
  var edges = List<Edge>()
  for at, edge in face.edges {
    invariant edges == ties(face, face.edges[..at], center, slope.value())

    if not slope.is_below(slopes[at]) { edges.push(edge) }
  }

  Tipping { slope, edges }
}

fn pivot_plane(edge: Edge, center: Point) -> Plane {
  claim result.normal.value() == pivot_normal(edge, center)

  Plane.through(edge.start.point, edge.end.point, center)
}

fn inset_sign(face: Face, edge: Edge, center: Point) -> Int {
  claim (result < 0) == (inset(face, edge, center) < 0)
  claim (result == 0) == (inset(face, edge, center) == 0)

  face.plane.normal.dot(pivot_plane(edge, center).normal).sign()
}

pub fn tipping_slope(face: Face, edge: Edge, center: Point) -> Angle {
  claim result.value() == ideal_tipping_slope(face, edge, center)

  (down, pivot) = (face.plane.normal, pivot_plane(edge, center).normal)
  opposite = down.dot(pivot)
  Angle {
    opposite_squared: opposite.mul(opposite),
    hypotenuse_squared: down.length_squared().mul(pivot.length_squared()),
  }
}
