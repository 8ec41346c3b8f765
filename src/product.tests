import ./shapes { box }

const tetrahedron = "corner 0 0 0\ncorner 9 0 0\ncorner 0 9 0\ncorner 0 0 -9\n"

test "comments, blank lines, tabs and a Windows editor's marks are ignored" {
  product = parse("\u{feff}# A test piece\r\n\r\n  center\t1 +2  -3 # measured\r\n{tetrahedron}")
  expect product.center == Point(1, 2, -3)
  expect product.faces
    == hull.build([Point(0, 0, 0), Point(9, 0, 0), Point(0, 9, 0), Point(0, 0, -9)])
}

test "only corners are numbered, and every number is read as it's written" (
  points: [Point; 5],
  center_line: u8,
) {
  corners = box(2, 2, 2) + points
  var lines =
    corners.map(point => "corner {point.x} {point.y} {point.z} # 1 2 3\n\n# corner 9 9 9\n")
  lines.insert(Int(center_line) % (lines.size + 1), "center 1 1 1\n")
  expect parse(lines.join("")) == Product(corners, Point(1, 1, 1))
}

// Every line break that Unicode has.
table LineBreak       | written: Str {
  line_feed           | "\n"
  windows             | "\r\n"
  carriage_return     | "\r"
  vertical_tab        | "\u{b}"
  form_feed           | "\u{c}"
  next_line           | "\u{85}"
  line_separator      | "\u{2028}"
  paragraph_separator | "\u{2029}"
}

data LineEnd { has_comment: Bool, line_break: LineBreak }

test "every line is read and counted, however the lines end" (ends: [LineEnd; 9]) {
  corners = box(2, 2, 2)
  lines = corners.map(point => "corner {point.x} {point.y} {point.z}") + ["center 1 1 1"]
  var text = ""
  for at, end in ends {
    text.add(lines[at])
    if end.has_comment { text.add(" # measured at 20°") }
    text.add(end.line_break.written)
  }

  expect parse(text) == Product(corners, Point(1, 1, 1))
  expect parse("{text}oops") fails BadLine { number: 10, problem: :not_a_point }
}

test "a corner isn't lost after a comment that ends with a lone CR" {
  expect parse("center 1 1 -1\n{tetrahedron}# The foot\rcorner 1 1 1\n").faces.size == 6
}

test "a bad line is reported by its number" {
  expect parse("\n{each("1 2 3", "corner 1 2", "center 1 2 3 4", "edge 1 2 3")}") fails BadLine {
    number: 2,
    problem: :not_a_point,
  }

  expect parse("corner 1 2 {each("1.5", "x", "9223372036854775808")}") fails BadLine {
    number: 1,
    problem: :bad_coordinate,
  }

  expect parse("center 1 1 -1\n{tetrahedron}center 1 1 -1") fails BadLine {
    number: 6,
    problem: :second_center,
  }
}

test "a product that can't exist is refused" {
  expect parse(each("", tetrahedron)) fails BadShape.no_center
  expect parse("center 1 1 0\ncorner 0 0 0\ncorner 9 0 0\ncorner 0 9 0") fails BadShape.flat
  expect parse("{tetrahedron}center {each("3 3 -4", "10 0 0")}") fails BadShape.center_outside
  expect parse(
    "{tetrahedron}center {each("3 3 -3", "4 0 0", "0 0 0")}"
  ) fails BadShape.center_on_surface
}

test "damaged input is read or refused, and never panics" (position: u16, new_byte: u8?) {
  var input = "{tetrahedron}center 1 2 -3 # measured".into_bytes()
  index = Int(position) % input.size
  if new_byte is some(byte) { input[index] = byte } else { input.truncate(index) }
  product = parse(input.utf8_lossy()) catch _ { return }
  expect product.faces.size == 4
}
