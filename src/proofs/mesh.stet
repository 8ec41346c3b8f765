part of mesh

// A triangle has the same plane whichever of its edges is taken first.
proof fn plane_from_edge(points: [Point], triangle: Triangle, edge: Edge, point: ideal.Vector) {
  require triangle.has(edge)

  claim triangle.ideal_plane(points).height(point)
    == ideal.plane_through(
      point_at(points, edge.start),
      point_at(points, edge.end),
      point_at(points, triangle.opposite(edge)),
    ).height(point)

  (a, b, c) =
    (point_at(points, triangle.a), point_at(points, triangle.b), point_at(points, triangle.c))
  ideal.plane_ignores_rotation(a, b, c, point)
}

proof fn raised_lies_between(
  points: [Point],
  edge: Edge,
  covered: Triangle,
  kept: Triangle,
  raised: Triangle,
  at: Size,
) {
  require covered.has(edge), kept.has(edge.reversed()), raised.a == edge.start, raised.b == edge.end
  require covered.ideal_plane(points).height(point_at(points, kept.opposite(edge))) < 0
  require covered.ideal_plane(points).height(point_at(points, raised.c)) > 0
  require kept.ideal_plane(points).height(point_at(points, raised.c)) <= 0

  claim if raised.ideal_plane(points).height(point_at(points, at)) > 0 {
    at != raised.c
      and (covered.ideal_plane(points).height(point_at(points, at)) > 0
        or kept.ideal_plane(points).height(point_at(points, at)) > 0)
  }

  (start, end) = (point_at(points, edge.start), point_at(points, edge.end))
  (near, far) = (point_at(points, covered.opposite(edge)), point_at(points, kept.opposite(edge)))
  (apex, point) = (point_at(points, raised.c), point_at(points, at))
  plane_from_edge(points, covered, edge, far)
  plane_from_edge(points, covered, edge, apex)
  plane_from_edge(points, covered, edge, point)
  plane_from_edge(points, kept, edge.reversed(), apex)
  plane_from_edge(points, kept, edge.reversed(), point)
  ideal.planes_on_one_edge(start, end, near, far, apex, point)
}

proof fn line_is_flat(points: [Point], other: ideal.Vector) {
  require points.size > 0, other != points[0].value()
  require every point in points {
    other.minus(points[0].value()).cross(point.value().minus(points[0].value())).length_squared()
      == 0
  }

  claim is_flat(points)

  a = points[0].value()
  prove every b in points {
    every c in points {
      every d in points {
        ideal.plane_through(a, b.value(), c.value()).height(d.value()) == 0
      }
    }
  } by {
    ideal.no_volume_in_line(
      other.minus(a),
      b.value().minus(a),
      c.value().minus(a),
      d.value().minus(a),
    )
  }
}

proof fn plane_is_flat(points: [Point], plane: ideal.Plane) {
  require points.size > 0, plane.origin == points[0].value(), plane.normal.length_squared() != 0
  require every point in points { plane.height(point.value()) == 0 }

  claim is_flat(points)

  a = points[0].value()
  prove every b in points {
    every c in points {
      every d in points {
        ideal.plane_through(a, b.value(), c.value()).height(d.value()) == 0
      }
    }
  } by {
    ideal.no_volume_in_plane(
      plane.normal,
      b.value().minus(a),
      c.value().minus(a),
      d.value().minus(a),
    )
  }
}
