// A slow, plain model of the table of sides and its verdict. It works with sines and cosines to 600
// binary places, and shares no arcs, groups or rims with the code.
import big { Integer }
import ./angle { Angle, Hundredths }
import ./helpers { ends, poses_of }
import ./hull { Edge, Face }
import ./pose { Pose }
import ./product { Product }
import ./rounding
import ./space { Point, Vector }

const places = 600
const tolerance = Integer.from_int(1).shl(100)  // Angles within 2^-500 of each other tie.

type Turn { cos: Integer, sin: Integer }

fn root(n: Integer) -> Integer { n.shl(2 * places).magnitude.sqrt().to_integer() }

fn quotient(n: Integer, divisor: Integer) -> Integer {
  n.shl(places).div_rem_floor(divisor)?.quotient else panic("the divisor isn't 0")
}

fn turn(from: Vector, to: Vector) -> Turn {
  length = root(from.length_squared().mul(to.length_squared()))
  Turn {
    cos: quotient(from.dot(to).shl(places), length),
    sin: quotient(root(from.cross(to).length_squared()), length),
  }
}

fn grade(percent: Int) -> Turn {
  origin = Point(0, 0, 0)
  turn(origin.to(Point(1, 0, 0)), origin.to(Point(100, percent, 0)))
}

fn Turn.plus(self, other: Turn) -> Turn { @minus(Turn { cos: other.cos, sin: other.sin.neg() }) }

fn Turn.minus(self, other: Turn) -> Turn {
  Turn {
    cos: @cos.mul(other.cos).add(@sin.mul(other.sin)).shr(places),
    sin: @sin.mul(other.cos).sub(@cos.mul(other.sin)).shr(places),
  }
}

fn Turn.is_below(self, other: Turn) -> Bool { @cos.sub(other.cos).compare(tolerance) > 0 }

fn Turn.floor_degrees(self) -> Hundredths {
  opposite_squared = @sin.add(tolerance).pow(2)
  hypotenuse_squared = opposite_squared.add(@cos.pow(2))
  rounding.floor_degrees(Angle { opposite_squared, hypotenuse_squared })
}

// The nearest point is an end, or is where the edge crosses an upright plane that's square to the
// plane through the edge and the center.
fn nearest(down: Vector, edge: Edge, center: Point) -> Turn {
  (a, b) = (center.to(edge.start.point), center.to(edge.end.point))
  upright = a.cross(b).cross(down)
  (p, q) = (b.dot(upright), a.dot(upright).neg())
  var points: List<Vector> = [a, b]
  if p.sign() * q.sign() > 0 {
    points.push(Vector {
      x: a.x.mul(p.abs()).add(b.x.mul(q.abs())),
      y: a.y.mul(p.abs()).add(b.y.mul(q.abs())),
      z: a.z.mul(p.abs()).add(b.z.mul(q.abs())),
    })
  }

  sorted(points.map(point => turn(down, point)))[0]
}

fn sorted(take turns: List<Turn>) -> List<Turn> {
  turns.sort_with((a, b) => a.is_below(b))
  turns
}

type ModelSide { faces: List<Int>, rocks_by: Turn, tips_at: Turn, edges: List<Edge> }

fn measured(item: Product, start: Int, faces: [Int]) -> ModelSide {
  down = item.faces[start].plane.normal
  rocks_by = sorted(faces.map(at => turn(down, item.faces[at].plane.normal)))[faces.size - 1]
  rim = faces.flat_map(at => item.faces[at].edges).filter(edge => not faces.has(edge.neighbor))
  reach = sorted(rim.map(edge => nearest(down, edge, item.center)))[0]
  ModelSide {
    faces,
    rocks_by,
    tips_at: if rocks_by.is_below(reach) { reach.minus(rocks_by) } else { grade(0) },
    edges: rim.filter(edge => not reach.is_below(nearest(down, edge, item.center))),
  }
}

fn height(face: Face, center: Point) -> Integer {
  quotient(face.plane.height(center).abs().shl(places), root(face.plane.normal.length_squared()))
}

// Returns the center's height above the face, and then the x, y and z of the point below it.
fn rank(face: Face, center: Point) -> List<Integer> {
  (down, drop) = (face.plane.normal, height(face, center))
  length = root(down.length_squared())
  below = [(center.x, down.x), (center.y, down.y), (center.z, down.z)].map(((from, way)) => {
    Integer.from_int(from).shl(places).add(quotient(way.mul(drop), length))
  })

  [drop] + below
}

fn is_before(first: [Integer], second: [Integer]) -> Bool {
  for i, number in first {
    gap = second[i].sub(number)
    if gap.abs().compare(tolerance) > 0 { return gap.sign() > 0 }
  }

  false
}

fn model_sides(item: Product, poses: [Pose], limit: Turn) -> List<ModelSide> {
  ranks = item.faces.map(face => rank(face, item.center))
  var untaken = List.filled_by(poses.size, at => Int(at)), sides = List<ModelSide>()
  while untaken.first_where(at => poses[at] is :stable(_)) is some(first) {
    var start = first
    for at in untaken {
      if poses[at] is :stable(_) and is_before(ranks[at], ranks[start]) { start = at }
    }

    down = item.faces[start].plane.normal
    near = untaken.filter(at => not limit.is_below(turn(down, item.faces[at].plane.normal)))
    var faces: List<Int> = [start]
    for _ in near {
      faces = near.filter(
        at => faces.has(at) or item.faces[at].edges.any(edge => faces.has(edge.neighbor))
      )
    }

    untaken.retain(at => not faces.has(at))
    together = measured(item, start, faces)
    apart = faces.filter(at => poses[at] is :stable(_)).map(at => measured(item, at, [at]))
    if apart.all(alone => alone.tips_at.is_below(together.tips_at)) {
      sides.push(together)
    } else {
      sides.append(apart)
    }
  }

  sides.sorted_by(side => side.faces[0])
}

fn landing(sides: [ModelSide], poses: [Pose], at: Int) -> Text {
  if sides.find_where(side => side.faces.has(at)) is some(found) { return "S{found + 1}" }
  if poses[at] is :balanced(_) { "F{at + 1} (balanced)" } else { "F{at + 1} (unstable)" }
}

fn ModelSide.survives(self, grades: [i8], margin: Turn) -> Bool {
  if not margin.is_below(@tips_at) { return false }
  spare = @tips_at.minus(margin)
  grades.all(percent => grade(percent).is_below(spare))
}

// The slope and the margin come to at least what it tips at less what it rocks by.
fn ModelSide.has_little_to_spare(self, percent: Int, margin: Turn) -> Bool {
  @faces.size > 1 and not grade(percent).plus(margin).plus(@rocks_by).is_below(@tips_at)
}

fn names_where(sides: [ModelSide], passes: fn(ModelSide) -> Bool) -> List<Text> {
  var names = List<Text>()
  for at, side in sides {
    if passes(side) { names.push("S{at + 1}") }
  }

  names
}

fn survivors(sides: [ModelSide], grades: [i8], margin: Turn) -> Text {
  names = names_where(sides, side => side.survives(grades, margin))
  if names.is_empty() { "none" } else { names.join(" ") }
}

fn warning(sides: [ModelSide], grades: [i8], margin: Turn) -> Text {
  names = names_where(sides, side => {
    side.survives(grades, margin)
      and grades.any(percent => side.has_little_to_spare(percent, margin))
  })

  if names.is_empty() { "" } else { "\nLittle to spare for rocking: {names.join(" ")}\n" }
}

// Returns the least whole grade that leaves each side little to spare, if an i8 can hold it.
pub fn close_grades(item: Product, rock: Int, margin: Int) -> List<i8> {
  poses = poses_of(item)
  (grades, extra) = (List.filled_by(128, percent => i8(percent)), grade(margin))
  model_sides(item, poses, grade(rock)).filter_map(
    side => i8.of(grades.partition_point(percent => not side.has_little_to_spare(percent, extra)))
  )
}

// Returns the report from "Sides:" on, with one space between its columns. The angles are grades.
pub fn ending(item: Product, rock: Int, grades: [i8], margin: Int?) -> Text {
  poses = poses_of(item)
  sides = model_sides(item, poses, grade(rock))
  var text = "Sides:\nSide Tips at Rocks by Over edge Falls onto Faces\n"
  for at, side in sides {
    falls = side.edges.map(edge => "{ends(edge)} {landing(sides, poses, edge.neighbor)}")
    rocks_by: Hundredths = if side.faces.size == 1 {
      0
    } else {
      side.rocks_by.floor_degrees() + 0.01
    }

    faces = side.faces.map(face => "F{face + 1}").join(" ")
    text.add("S{at + 1} {side.tips_at.floor_degrees()}° {rocks_by}° {falls[0]} {faces}\n")
    for fall in falls[1..] { text.add("{fall}\n") }
  }

  extra = grade(margin else 0)
  text.add("\nBelt slopes")
  if margin is some(percent) { text.add(", with a margin of {percent}%") }
  text.add(":\nSlope Sides that survive\n")
  for percent in grades {
    text.add("{percent}% {survivors(sides, [percent], extra)}\n")
  }

  text.add(warning(sides, grades, extra))
  text + "\nApproved for this conveyor: {survivors(sides, grades, extra)}\n"
}
