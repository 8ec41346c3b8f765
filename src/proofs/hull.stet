part of hull

spec fn is_in_plane(triangle: Triangle, points: [Point], at: Int) -> Bool {
  triangle.ideal_plane(points).height(point_at(points, at)) == 0
}

spec fn is_level_with(triangle: Triangle, first: Triangle, points: [Point]) -> Bool {
  is_in_plane(first, points, triangle.a)
    and is_in_plane(first, points, triangle.b)
    and is_in_plane(first, points, triangle.c)
}

spec fn Patch.is_sound(self, points: [Point]) -> Bool {
  opaque

  mesh.encloses(@triangle.ideal_plane(points), points)
    and every at in @corners { is_in_plane(@triangle, points, at) }
}

spec fn are_owners(owners: Map<mesh.Edge, Owner>, patches: [Patch]) -> Bool {
  every edge, owner in owners {
    owner.patch < patches.size
      and owner.at < patches[owner.patch].corners.size
      and patches[owner.patch].edge(owner.at) == edge
  }
}

spec fn Face.is_made_from(
  self,
  patch: Patch,
  points: [Point],
  owners: Map<mesh.Edge, Owner>,
) -> Bool {
  opaque

  @plane.value() == patch.triangle.ideal_plane(points)
    and @edges.size == patch.corners.size
    and every at, edge in @edges {
      edge.start.is_among(points)
        and edge.start.number == patch.edge(at).start + 1
        and edge.end.is_among(points)
        and edge.end.number == patch.edge(at).end + 1
        and owners.get(patch.edge(at).reversed()) is some(across)
        and edge.neighbor == across.patch
    }
}

proof fn face_is_sound(face: Face, patch: Patch, points: [Point], owners: Map<mesh.Edge, Owner>) {
  require patch.is_sound(points), face.is_made_from(patch, points, owners)

  claim face.touches_outside_of(points)
  claim face.is_closed()
}

proof fn edges_are_shared(
  faces: [Face],
  patches: [Patch],
  points: [Point],
  owners: Map<mesh.Edge, Owner>,
  position: Size,
) {
  require faces.size == patches.size, position < faces.size, are_owners(owners, patches)
  require every at, face in faces { face.is_made_from(patches[at], points, owners) }

  claim every edge in faces[position].edges { edge.is_shared(faces) }
}

// The patch's first `count` edges are listed as its own.
spec fn Patch.is_listed(self, position: Size, count: Size, owners: Map<mesh.Edge, Owner>) -> Bool {
  count <= @corners.size
    and every at in 0..count { owners.get(@edge(at)) == Owner { patch: position, at } }
}

pub proof fn ends_are_in_plane(face: Face, points: [Point]) {
  require face.touches_outside_of(points), face.is_closed()

  claim every edge in face.edges {
    face.plane.value().height(edge.start.point.value()) == 0
      and face.plane.value().height(edge.end.point.value()) == 0
  }
}
