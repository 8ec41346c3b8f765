part of side

proof fn outlasts_its_pose(item: Product, poses: [Pose], side: Side, at: Size, slope: JudgedSlope) {
  require side.is_sound(item, poses), side.faces.has(at), at < poses.size
  require poses[at] is :stable(alone) and slope.angle.value().is_below(alone.slope.value())

  claim side.ideal_survives(slope.angle.value())

  if side.stance is :rocking(together) and poses[at] is :stable(tipping) {
    (steep, gentle) = (tipping.slope.value(), slope.angle.value())
    (rocks_by, reach) = (together.rocks_by.value(), together.reach.value())
    ideal.sum_stays_below(steep.arc(), rocks_by, reach, gentle.arc(), rocks_by, reach)
  }
}

proof fn stays_inside_rim(
  item: Product,
  members: [Size],
  start: Size,
  together: Rocking,
  slope: JudgedSlope,
  at: Size,
  gravity: ideal.Vector,
) {
  require start < item.faces.size, pose.is_strictly_inside(item.faces[start], item.center)
  require together.is_measure_of(item, start, members), together.ideal_survives(slope.angle.value())
  require members.has(at), at < item.faces.size
  require gravity.is_within(slope.angle.value(), item.faces[at].plane.normal.value())

  claim is_inside_rim(gravity, item, members, start)

  base = item.faces[start]
  stands_clear(item, base)
  ideal.stays_within_reach(
    gravity,
    item.faces[at].plane.normal.value(),
    base.plane.normal.value(),
    slope.angle.value(),
    together.rocks_by.value(),
    together.reach.value(),
  )
  prove every face in item.faces { is_clear(face, item.center) } by { stands_clear(item, face) }
  prove every edge in rocking.ideal_rim(item.faces, members) {
    is_short_of(gravity, base, edge, item.center)
  } by {
    prove any face in item.faces { face.edges.has(edge) }
    stays_short_of(gravity, base, edge, item.center, together.reach.value())
  }
}

// Every corner of a face is less than 90° from its normal, so gravity can point straight at the
// rim.
proof fn falls_at_a_right_angle(
  item: Product,
  members: [Size],
  start: Size,
  together: Rocking,
  slope: JudgedSlope,
) {
  require together.is_measure_of(item, start, members), slope.angle.value().is_right()

  claim not together.ideal_survives(slope.angle.value())

  rim = rocking.ideal_rim(item.faces, members)
  prove rim.size > 0
  edge = rim[0]
  prove any at in members { item.faces[at].edges.has(edge) }
  prove every at in members {
    if item.faces[at].edges.has(edge) { not together.ideal_survives(slope.angle.value()) }
  } by {
    (base, face) = (item.faces[start], item.faces[at])
    stands_clear(item, base)
    stands_clear(item, face)
    ideal.reach_is_short_of_right(
      rocking.way_to(edge.start, item.center),
      rocking.way_to(edge.end, item.center),
      face.plane.normal.value(),
      base.plane.normal.value(),
      slope.angle.value(),
      together.rocks_by.value(),
      together.reach.value(),
    )
  }
}

spec fn is_apart(edge: Edge, center: Point) -> Bool {
  opaque

  rocking.way_to(edge.start, center).length_squared() > 0
    and rocking.way_to(edge.end, center).length_squared() > 0
}

spec fn is_clear(face: Face, center: Point) -> Bool {
  every edge in face.edges { is_apart(edge, center) }
}

proof fn stands_clear(item: Product, face: Face) {
  require item.faces.has(face)

  claim face.plane.normal.value().length_squared() > 0 and is_clear(face, item.center)
  claim every edge in face.edges {
    rocking.way_to(edge.start, item.center).dot(face.plane.normal.value()) > 0
  }

  (plane, center) = (face.plane.value(), item.center.value())
  prove every corners: List<Point> {
    if hull.is_hull_of(item.faces, corners) {
      face.edges.size > 0 and every edge in face.edges {
        plane.height(edge.start.point.value()) == 0 and plane.height(edge.end.point.value()) == 0
      }
    }
  } by {
    hull.ends_are_in_plane(face, corners)
  }

  ideal.below_is_apart(plane, face.edges[0].start.point.value(), center)
  prove every edge in face.edges {
    is_apart(edge, item.center) and rocking.way_to(edge.start, item.center).dot(plane.normal) > 0
  } by {
    ideal.below_is_apart(plane, edge.start.point.value(), center)
    ideal.below_is_apart(plane, edge.end.point.value(), center)
  }
}

proof fn stays_short_of(
  gravity: ideal.Vector,
  start: Face,
  edge: Edge,
  center: Point,
  reach: ideal.Arc,
) {
  spec down = start.plane.normal.value()

  require down.length_squared() > 0, is_apart(edge, center), reach.is_valid()
  require down.arc_to(gravity).is_valid(), down.arc_to(gravity).is_below(reach)
  require not rocking.ideal_edge_reach(start, edge, center).is_below(reach)

  claim is_short_of(gravity, start, edge, center)

  (a, b) = (rocking.way_to(edge.start, center), rocking.way_to(edge.end, center))
  ideal.arc_to_segment_is_least(down, a, b)
  ideal.arcs_are_ordered(down.arc_to(gravity), reach, down.arc_to_segment(a, b))
  prove every blend: ideal.Blend {
    if blend.is_on(a, b) { down.arc_to(gravity).is_below(down.arc_to(blend.of(a, b))) }
  } by {
    ideal.arcs_are_ordered(
      down.arc_to(gravity),
      down.arc_to_segment(a, b),
      down.arc_to(blend.of(a, b)),
    )
  }
}
