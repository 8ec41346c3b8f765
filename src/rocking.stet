// How far a group of faces rocks, and what slope tips it.
import ./angle { Hundredths }
import ./arc { Arc }
import ./bounds
import ./group { Group }
import ./hull { Edge, Face }
import ./pose
import ./product { Product }
import ./space { Point }

// The group tips at its reach less what it rocks by. The edges are those of its rim that hold a
// point at that reach. The reach is over 90° if the whole rim is higher than the center.
pub data Rocking { rocks_by: Arc, reach: Arc, edges: List<Edge> }

pub fn measure(item: Product, members: Group) -> Rocking {
  start = item.faces[members.start]
  leans = members.faces.map(at => group.lean(start, item.faces[at]))
  edges = rim(item.faces, members.faces)
  reaches = edges.map(edge => reach_of(start, edge, item.center))
  reach = arc.smallest(reaches)
  var tied = List<Edge>()
  for at, edge in edges {
    if not reach.is_below(reaches[at]) { tied.push(edge) }
  }

  Rocking { rocks_by: arc.largest(leans), reach, edges: tied }
}

// The rim goes around any hole in the group, too.
fn rim(faces: [Face], members: [Size]) -> List<Edge> {
  inside = Set.of(members)
  members.flat_map(at => faces[at].edges.filter(edge => not inside.has(edge.neighbor)))
}

// Returns the smallest arc, seen from the center, between straight down on the starting face and a
// point on the edge. A rim can have dents, so the nearest point of the edge's line may be past its
// end.
fn reach_of(start: Face, edge: Edge, center: Point) -> Arc {
  (down, a, b) = (start.plane.normal, center.to(edge.start.point), center.to(edge.end.point))
  (a_down, b_down, a_b) = (a.dot(down), b.dot(down), a.dot(b))
  is_between_the_ends = a_down.mul(b.length_squared()).compare(b_down.mul(a_b)) > 0
    and b_down.mul(a.length_squared()).compare(a_down.mul(a_b)) > 0
  if is_between_the_ends { return arc.of(pose.slope_over(start, edge, center)) }
  arc.smallest([arc.between(down, a), arc.between(down, b)])
}

pub fn Rocking.tips_above(self, slope: Arc) -> Bool {
  arc.compare_sum(slope, @rocks_by, @reach) < 0
}

pub fn Rocking.floor_tipping_degrees(self) -> Hundredths {
  guess = @reach.rough_degrees() - @rocks_by.rough_degrees()
  bounds.first_to_fail(guess, it => arc.compare_sum(it, @rocks_by, @reach) <= 0) - 0.01
}

pub fn Rocking.ceil_rocking_degrees(self) -> Hundredths {
  bounds.first_to_fail(@rocks_by.rough_degrees(), it => it.is_below(@rocks_by))
}
