part of hull

spec fn is_in_plane(triangle: Triangle, points: [Point], at: Int) -> Bool {
  triangle.ideal_plane(points).height(point_at(points, at)) == 0
}

spec fn is_level_with(triangle: Triangle, first: Triangle, points: [Point]) -> Bool {
  is_in_plane(first, points, triangle.a)
    and is_in_plane(first, points, triangle.b)
    and is_in_plane(first, points, triangle.c)
}

spec fn Side.is_sound(self, points: [Point]) -> Bool {
  opaque

  mesh.encloses(@triangle.ideal_plane(points), points)
    and every at in @corners { is_in_plane(@triangle, points, at) }
}

spec fn are_owners(owners: Map<mesh.Edge, Owner>, sides: [Side]) -> Bool {
  every edge, owner in owners {
    owner.side < sides.size
      and owner.at < sides[owner.side].corners.size
      and sides[owner.side].edge(owner.at) == edge
  }
}

spec fn Face.is_made_from(
  self,
  side: Side,
  points: [Point],
  owners: Map<mesh.Edge, Owner>,
) -> Bool {
  opaque

  @plane.value() == side.triangle.ideal_plane(points)
    and @edges.size == side.corners.size
    and every at, edge in @edges {
      edge.start.is_among(points)
        and edge.start.number == side.edge(at).start + 1
        and edge.end.is_among(points)
        and edge.end.number == side.edge(at).end + 1
        and owners.get(side.edge(at).reversed()) is some(across)
        and edge.neighbor == across.side
    }
}

proof fn face_is_sound(face: Face, side: Side, points: [Point], owners: Map<mesh.Edge, Owner>) {
  require side.is_sound(points), face.is_made_from(side, points, owners)

  claim face.touches_outside_of(points)
  claim face.is_closed()
}

proof fn edges_are_shared(
  faces: [Face],
  sides: [Side],
  points: [Point],
  owners: Map<mesh.Edge, Owner>,
  position: Size,
) {
  require faces.size == sides.size, position < faces.size, are_owners(owners, sides)
  require every at, face in faces { face.is_made_from(sides[at], points, owners) }

  claim every edge in faces[position].edges { edge.is_shared(faces) }
}

// The side's first `count` edges are listed as its own.
spec fn Side.is_listed(self, position: Size, count: Size, owners: Map<mesh.Edge, Owner>) -> Bool {
  count <= @corners.size
    and every at in 0..count { owners.get(@edge(at)) == Owner { side: position, at } }
}

pub proof fn ends_are_in_plane(face: Face, points: [Point]) {
  require face.touches_outside_of(points), face.is_closed()

  claim every edge in face.edges {
    face.plane.value().height(edge.start.point.value()) == 0
      and face.plane.value().height(edge.end.point.value()) == 0
  }
}
