// The tables of faces, and the verdict on poses.
import server/scenarios { CommandResult, run_command }
import /src/main { block_report, expect_report, product_file, with_tool }
import /src/shapes { box }
import /src/space { Point }

type Gap = Int where 1 <= it <= 5
type Grade = Int where -8 <= it <= 8  // In steps of 25%, which often tie with a tipping slope.

test "stable, balanced and unstable faces each have a table" with scenarios {
  with_tool(() => {
    expect run_command("block --slope 10 --slope -25 -s 70%")
      == CommandResult { stdout: block_report }
  })
}

test "tied edges are all listed, and with no slopes there's no verdict" with scenarios {
  expected = """
    Stable poses:
    Face  Tips at  Over edge  Falls onto  Corners
    F1    26.56°   2-6        F4          1 2 6 5
                   5-1        F3
    F2    18.43°   1-3        F3          1 3 4 2
                   4-2        F4
    F3    63.43°   1-5        F1          1 5 7 3
                   7-3        F5
    F4    63.43°   4-8        F5          2 4 8 6
                   6-2        F1
    F5    26.56°   3-7        F3          3 7 8 4
                   8-4        F4
    F6    18.43°   6-8        F4          5 6 8 7
                   7-5        F3

    Balanced exactly on an edge: none

    Unstable faces: none

    """
  input = product_file(box(2, 4, 6), Point(1, 2, 3))
  with_tool(() => {
    expect run_command("-", input: input) == CommandResult { stdout: expected }
  })
}

test "a pose that falls onto an unstable face says so" with scenarios {
  // The center is near corners 1 and 2, and the face above them leans far outward.
  corners = [Point(0, 0, 0), Point(0, 100, 0), Point(100, 50, 0), Point(-100, 50, 20)]
  with_tool(() => {
    output = run_command("-", input: product_file(corners, Point(10, 50, 5))).stdout
    expect output.contains("F1    63.43°   1-2        F3 (unstable)  1 2 3\n")
  })
}

test "an unstable face lists its edges four to a row" with scenarios {
  base = [
    (-1000, 0),
    (-1076, 383),
    (-1293, 707),
    (-1617, 924),
    (-2000, 1000),
    (-2383, 924),
    (-2707, 707),
    (-2924, 383),
    (-3000, 0),
    (-2924, -383),
    (-2707, -707),
    (-2383, -924),
    (-2000, -1000),
    (-1617, -924),
    (-1293, -707),
    (-1076, -383),
  ]
  corners = base.map(((x, y)) => Point(x, y, -1000)) + [Point(2000, 0, 1000)]
  expected = """
    Stable poses:
    Face  Tips at  Over edge  Falls onto  Corners
    F1    6.28°    17-1       F3          1 2 17
    F3    6.28°    1-17       F1          1 17 16
    F10   4.21°    9-17       F11         8 9 17
    F11   4.21°    17-9       F10         9 10 17

    Balanced exactly on an edge: none

    Unstable faces:
    Face  Center is beyond edge    Corners
    F2    1-16, 16-15, 15-14, 4-3  1 16 15 14 13 12 11 10 9 8 7 6 5 4 3 2
          3-2, 2-1
    F4    17-2                     2 3 17
    F5    17-3                     3 4 17
    F6    5-17                     4 5 17
    F7    6-17                     5 6 17
    F8    7-17                     6 7 17
    F9    8-17                     7 8 17
    F12   17-10                    10 11 17
    F13   17-11                    11 12 17
    F14   17-12                    12 13 17
    F15   17-13                    13 14 17
    F16   15-17                    14 15 17
    F17   16-17                    15 16 17

    """
  expect_report(product_file(corners, Point(0, 0, 0)), "", expected)
}

// The gaps are from the center to a box's front, bottom, left, right, back and top, which is the
// order of its faces.
test "a box's approved poses match a simple model" (gaps: [Gap; 6], first: Grade, more: List<Grade>)
    with scenarios {
  grades = List.filled(1, first) + more.first_items(3)
  axes = ["y", "z", "x", "x", "y", "z"]
  var approved = List<Text>()
  for face, height in gaps {
    var passes = true
    for other, reach in gaps {
      if axes[other] == axes[face] { continue }
      if grades.any(grade => grade.abs() * height >= 4 * reach) { passes = false }
    }

    if passes { approved.push("F{face + 1}") }
  }

  expected = if approved.is_empty() { "none" } else { approved.join(" ") }
  [front, bottom, left, right, back, top] = gaps
  input = product_file(box(left + right, front + back, bottom + top), Point(left, front, bottom))
  options = grades.map(grade => "--slope {25 * grade}%").join(" ")
  with_tool(() => {
    output = run_command("- {options}", input: input).stdout
    expect output.ends_with("\nApproved for this conveyor: {expected}\n")
  })
}

test "one unit decides a verdict on a cube that reaches the ends of 64 bits" with scenarios {
  ends = [-Int.max_value(), Int.max_value()]
  corners = List.filled_by(8, i => Point(ends[i / 4], ends[i / 2 % 2], ends[i % 2]))
  expected = """
    Stable poses:
    Face  Tips at  Over edge  Falls onto  Corners
    F1    45.00°   1-2        F3          1 2 4 3
                   2-4        F4
                   4-3        F5
                   3-1        F2
    F2    44.99°   1-3        F1          1 3 7 5
    F3    44.99°   2-1        F1          1 5 6 2
    F4    44.99°   4-2        F1          2 6 8 4
    F5    44.99°   3-4        F1          3 4 8 7
    F6    44.99°   5-7        F2          5 7 8 6
                   7-8        F5
                   8-6        F4
                   6-5        F3

    Balanced exactly on an edge: none

    Unstable faces: none

    Belt slopes:
    Slope          Poses that survive
    44.999999999°  F1 F2 F3 F4 F5 F6
    100%           F1

    Approved for this conveyor: F1

    """
  expect_report(product_file(corners, Point(-1, 0, 0)), "-s 44.999999999 -s 100%", expected)
}
