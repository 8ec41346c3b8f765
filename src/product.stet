// Reads a product: a line `corner X Y Z` for each corner point, and one line `center X Y Z`.
import unicode
import ./hull { Face }
import ./mesh
import ./space { Point }

// The center of mass is strictly inside the hull.
pub type Product { pub readonly faces: List<Face>, pub readonly center: Point }
  claim any corners: List<Point> { hull.is_hull_of(@faces, corners) }
  claim every face in @faces { face.plane.value().height(@center.value()) < 0 }

pub table LineProblem | message: LogLine {
  not_a_point         | "expected \"corner X Y Z\" or \"center X Y Z\""
  bad_coordinate      | "a coordinate must be a whole number that fits in 64 bits"
  second_center       | "the center has already been given"
}

pub data BadLine { number: Int, problem: LineProblem }

pub table BadShape  | message: LogLine {
  no_center         | "the center of mass is missing: add a line \"center X Y Z\""
  flat              | "a product needs at least four corners that aren't all in one plane"
  center_outside    | "the center of mass is outside the product"
  center_on_surface | "the center of mass is on the product's surface, and has to be inside it"
}

pub fn Product.new(corners: [Point], center: Point) -> Product {
  claim if succeeds {
    hull.is_hull_of(result.faces, corners) and result.center == center
  }

  claim if fails BadShape.flat { mesh.is_flat(corners) }

  // A product that isn't flat is refused only for where its center is.
  claim if hull.build(corners) returns faces {
    if any face in faces { face.plane.value().height(center.value()) > 0 } {
      fails BadShape.center_outside
    } else if any face in faces { face.plane.value().height(center.value()) == 0 } {
      fails BadShape.center_on_surface
    } else {
      succeeds
    }
  }

  faces = hull.build(corners) catch mesh.Flat(_) { fail BadShape.flat }
  if faces.any(face => face.plane.is_under(center)) { fail BadShape.center_outside }
  if not faces.all(face => face.plane.is_over(center)) { fail BadShape.center_on_surface }
  Product { faces, center }
}

pub fn parse(text: Str) -> Product {
  var corners = List<Point>(), center: Point? = none
  for index, line in lines_of(text) {
    number = index + 1
    match parse_line(line) catch problem { fail BadLine { number, problem } } {
      :blank => {}
      :corner(point) => corners.push(point)
      :center(point) if center is none => center = point
      :center(_) => fail BadLine { number, problem: :second_center }
    }
  }

  Product(corners, center else fail BadShape.no_center)
}

// `lines` drops a byte order mark, but only splits at LF and CR LF. A comment mustn't run on past
// any other line break either, or it would hide a corner.
fn lines_of(text: Str) -> List<Str> {
  text.lines().flat_map(line => unicode.split_where(line, is_line_break))
}

fn is_line_break(c: Char) -> Bool { c is '\n'..='\r' | '\u{85}' | '\u{2028}' | '\u{2029}' }

type Line = blank | corner(Point) | center(Point)

fn parse_line(line: Str) -> Line {
  (content, _comment) = line.cut('#')
  match content.words().list() {
    [] => :blank
    ["corner", x, y, z] => :corner(Point(coordinate(x), coordinate(y), coordinate(z)))
    ["center", x, y, z] => :center(Point(coordinate(x), coordinate(y), coordinate(z)))
    else => fail LineProblem.not_a_point
  }
}

fn coordinate(word: Str) -> Int { word.to_int() else fail LineProblem.bad_coordinate }
