// Measures how far a group of faces rocks, and what slope tips it.
import ./angle { Angle, Hundredths }
import ./arc { Arc }
import ./bounds
import ./group { Group }
import ./hull { Corner, Edge, Face }
import ./ideal
import ./pose
import ./product { Product }
import ./space { Point, Vector }

// The group tips at its reach less what it rocks by. The edges are those of its rim that hold a
// point at that reach. The reach is over 90° if the whole rim is higher than the center.
pub data Rocking { rocks_by: Arc, reach: Arc, edges: List<Edge> }

// The smallest arc, seen from the center, between straight down on the starting face and a point on
// the edge.
pub spec fn ideal_edge_reach(start: Face, edge: Edge, center: Point) -> ideal.Arc {
  opaque

  start.plane.normal.value().arc_to_segment(way_to(edge.start, center), way_to(edge.end, center))
}

pub spec fn way_to(corner: Corner, center: Point) -> ideal.Vector {
  corner.point.value().minus(center.value())
}

// The members' edges that border another face, which go around any hole in the group too.
pub spec fn ideal_rim(faces: [Face], members: [Size]) -> [Edge] {
  members.flat_map(at => edges_at(faces, at)).filter(edge => not members.has(edge.neighbor))
}

spec fn edges_at(faces: [Face], at: Size) -> [Edge] {
  if at < faces.size { faces[at].edges } else { [] }
}

// It rocks by the greatest lean, and its reach is the least on its rim. The listed edges are all
// those that tie, in order of their faces.
pub spec fn Rocking.is_measure_of(self, item: Product, start: Size, members: [Size]) -> Bool {
  opaque

  if start >= item.faces.size or any at in members { at >= item.faces.size } { return false }
  (base, edges) = (item.faces[start], ideal_rim(item.faces, members))
  (any at in members { group.ideal_lean(base, item.faces[at]) == @rocks_by.value() })
    and (every at in members {
      not @rocks_by.value().is_below(group.ideal_lean(base, item.faces[at]))
    })
    and (any edge in edges { ideal_edge_reach(base, edge, item.center) == @reach.value() })
    and (every edge in edges {
      not ideal_edge_reach(base, edge, item.center).is_below(@reach.value())
    })
    and @edges == ties(base, edges, item.center, @reach.value())
}

spec fn ties(start: Face, edges: [Edge], center: Point, reach: ideal.Arc) -> [Edge] {
  edges.filter(edge => not reach.is_below(ideal_edge_reach(start, edge, center)))
}

pub fn measure(item: Product, gathered: Group) -> Rocking {
  claim result.is_measure_of(item, gathered.start, gathered.faces)

  start = item.faces[gathered.start]
  leans = gathered.faces.map(at => group.lean(start, item.faces[at]))
  prove every i, at in gathered.faces {
    at < item.faces.size and leans[i].value() == group.ideal_lean(start, item.faces[at])
  }

  edges = rim(item.faces, gathered.faces)
  reaches = List.filled_by(edges.size, at => edge_reach(start, edges[at], item.center))
  prove every at, edge in edges {
    reaches[at].value() == ideal_edge_reach(start, edge, item.center)
  }

  reach = arc.smallest(reaches)
  var tied = List<Edge>()
  for at, edge in edges {
    invariant tied == ties(start, edges[..at], item.center, reach.value())

    if not reach.is_below(reaches[at]) { tied.push(edge) }
  }

  Rocking { rocks_by: arc.largest(leans), reach, edges: tied }
}

fn rim(faces: [Face], members: [Size]) -> List<Edge> {
  claim result == ideal_rim(faces, members)

  inside = Set.of(members)
  var edges = List<Edge>()
  for i, at in members {
    invariant edges == members[..i].flat_map(done => edges_at(faces, done))

    edges.extend(faces[at].edges)
  }

  edges.filter(edge => not inside.has(edge.neighbor))
}

// A rim can have dents, so the nearest point of an edge's line may be past the edge's end.
fn edge_reach(start: Face, edge: Edge, center: Point) -> Arc {
  claim result.value() == ideal_edge_reach(start, edge, center)

  (down, a, b) = (start.plane.normal, center.to(edge.start.point), center.to(edge.end.point))
  prove pose.pivot_normal(edge, center) == a.value().cross(b.value())
  if falls_between(down, a, b) { return arc.of(pose.tipping_slope(start, edge, center)) }
  (to_a, to_b) = (arc.between(down, a), arc.between(down, b))
  if to_b.is_below(to_a) { to_b } else { to_a }
}

fn falls_between(down: Vector, a: Vector, b: Vector) -> Bool {
  claim result == down.value().falls_between(a.value(), b.value())

  (down_a, down_b, a_b) = (down.dot(a), down.dot(b), a.dot(b))
  down_a.mul(b.length_squared()).compare(down_b.mul(a_b)) > 0
    and down_b.mul(a.length_squared()).compare(down_a.mul(a_b)) > 0
}

// The slope and what the group rocks by come to less than its reach.
pub spec fn Rocking.ideal_survives(self, slope: ideal.Angle) -> Bool {
  @rocks_by.value().is_acute()
    and ideal.sum_is_below(slope.arc(), @rocks_by.value(), @reach.value())
}

pub fn Rocking.survives(self, slope: Angle) -> Bool {
  claim result == @ideal_survives(slope.value())

  arc.compare_sum(arc.of(slope), @rocks_by, @reach) < 0
}

// The slope is at least what the group tips at less what it rocks by, which is its reach less twice
// what it rocks by.
pub spec fn Rocking.ideal_has_little_to_spare(self, slope: ideal.Angle) -> Bool {
  not ideal.sum_is_below(slope.arc(), @rocks_by.value().doubled(), @reach.value())
}

pub fn Rocking.has_little_to_spare(self, slope: Angle) -> Bool {
  claim result == @ideal_has_little_to_spare(slope.value())

  arc.compare_sum(arc.of(slope), @rocks_by.doubled(), @reach) >= 0
}

pub fn Rocking.floor_tipping_degrees(self) -> Hundredths {
  guess = @reach.rough_degrees() - @rocks_by.rough_degrees()
  bounds.first_to_fail(guess, it => arc.compare_sum(it, @rocks_by, @reach) <= 0) - 0.01
}

pub fn Rocking.ceil_rocking_degrees(self) -> Hundredths {
  bounds.first_to_fail(@rocks_by.rough_degrees(), it => it.is_below(@rocks_by))
}
