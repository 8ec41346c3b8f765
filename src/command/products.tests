// The product's file, and the products that are refused.
import server/scenarios { CommandResult, run_command }
import /src/main { expect_report, product_file, with_tool }
import /src/shapes { box }
import /src/space { Point }

fn expect_bad_product(input: Str, message: Str) {
  with_tool(() => {
    expect run_command("- -s 10", input: input)
      == CommandResult { exit_code: 1, stderr: "rests: {message}\n" }
  })
}

test "points that aren't corners keep their numbers, in a named file" with scenarios {
  // One is inside, one is on an edge, one is on a face and the last is a repeat.
  points = [Point(10, 20, 30), Point(10, 0, 0), Point(10, 20, 0)]
    + box(20, 40, 60).sorted_by(point => (point.x, point.y, point.z))
    + [Point(0, 0, 0)]
  expected = """
    Stable poses:
    Face  Tips at  Over edge  Falls onto  Corners
    F1    63.43°   4-5        F3          4 5 7 6
                   7-6        F5
                   6-4        F2
    F2    26.56°   4-6        F1          4 6 10 8
                   10-8       F6
    F3    26.56°   8-9        F6          4 8 9 5
                   5-4        F1
    F4    14.03°   9-11       F6          5 9 11 7
                   7-5        F1
    F5    26.56°   6-7        F1          6 7 11 10
                   11-10      F6
    F6    63.43°   8-10       F2          8 10 11 9
                   10-11      F5
                   9-8        F3

    Balanced exactly on an edge: none

    Unstable faces: none

    Belt slopes:
    Slope   Poses that survive
    -49.9%  F1 F2 F3 F5 F6
    26.56°  F1 F2 F3 F5 F6

    Approved for this conveyor: F1 F2 F3 F5 F6

    """
  with_tool(() => {
    scenarios.write_file("parts/box.txt", product_file(points, Point(10, 20, 20)))
    expect run_command("parts/box.txt -s -49.9% --slope 26.56")
      == CommandResult { stdout: expected }
  })
}

test "a file may mix its line breaks, and needn't end with one" with scenarios {
  input = "\u{feff}# A wedge\r\ncenter 2 2 2\r\ncorner 0 0 0 # the heel\rcorner 12 0 0\n"
    + "corner\t0 12 0 # left\u{2028}corner 0 0 12"
  expected = """
    Stable poses:
    Face  Tips at  Over edge  Falls onto  Corners
    F1    45.00°   1-2        F2          1 2 4
                   4-1        F3
    F2    45.00°   1-3        F3          1 3 2
                   2-1        F1
    F3    45.00°   1-4        F1          1 4 3
                   3-1        F2
    F4    54.73°   2-3        F2          2 3 4
                   3-4        F3
                   4-2        F1

    Balanced exactly on an edge: none

    Unstable faces: none

    Belt slopes:
    Slope  Poses that survive
    30°    F1 F2 F3 F4

    Approved for this conveyor: F1 F2 F3 F4

    """
  expect_report(input, "-s 30", expected)
}

test "a product whose center is on its surface is refused" with scenarios {
  expect_bad_product(
    "corner 0 0 0\ncorner 9 0 0\ncorner 0 9 0\ncorner 0 0 9\ncenter 3 3 3\n",
    "the center of mass is on the product's surface, and has to be inside it",
  )
}

test "a flat product is refused" with scenarios {
  expect_bad_product(
    "corner 0 0 0\ncorner 9 0 0\ncorner 0 9 0\ncorner 9 9 0\ncenter 3 3 0\n",
    "a product needs at least four corners that aren't all in one plane",
  )
}

test "a coordinate that isn't whole is refused, with its line's number" with scenarios {
  expect_bad_product(
    "center 1 1 1\n\ncorner 0 0 0\ncorner 9 0 0.5\ncorner 0 9 0\ncorner 0 0 9\n",
    "line 4: a coordinate must be a whole number that fits in 64 bits",
  )
}
