// These tests run the real main on a simulated machine.
import server/scenarios { CommandResult, run_command }
import ./shapes { box, prism }
import ./space { Point }

const block: Str = embed "../examples/leaning-block.txt"
const block_report: Str = embed "../test/leaning-block.out"
const carton: Str = embed "../examples/measured-carton.txt"
const carton_report: Str = embed "../test/measured-carton.out"

fn with_tool(scene: fn()) {
  scenarios.run(main, autostart: false, files: [("block", block), ("carton", carton)], scene)
}

fn product_file(corners: [Point], center: Point) -> Text {
  corners.map(point => "corner {point.x} {point.y} {point.z}\n").join("")
    + "center {center.x} {center.y} {center.z}\n"
}

fn expect_report(input: Str, options: Str, report: Str) {
  with_tool(() => {
    expect run_command("- {options}", input: input) == CommandResult { stdout: report }
  })
}

// The options add this ending to the tables that the product has with just the `base` options.
fn expect_ending(input: Str, options: Str, ending: Str, base: Str = "") {
  with_tool(() => {
    tables = run_command("- {base}", input: input).stdout
    expect run_command("- {base} {options}", input: input)
      == CommandResult { stdout: "{tables}\n{ending}" }
  })
}

fn expect_bad_product(input: Str, message: Str) {
  with_tool(() => {
    expect run_command("- -s 10", input: input)
      == CommandResult { exit_code: 1, stderr: "rests: {message}\n" }
  })
}

// The center is in the middle, and the corners are numbered with z changing first and x last.
fn even_box(width: Int, depth: Int, height: Int) -> Text {
  corners = box(width, depth, height).sorted_by(point => (point.x, point.y, point.z))
  product_file(corners, Point(width / 2, depth / 2, height / 2))
}

// The floor's two faces are both stable, and hold the center equally high.
const keeled_outline = [(-100, 2), (0, 0), (200, 4), (200, 400), (-100, 400)]

fn expect_keeled_sides(corners: [Point], sides: Str) {
  expect_ending(product_file(corners, Point(0, 0, 200)), "--rock 3 --slope 25", sides)
}

type Gap = Int where 1 <= it <= 5
type Grade = Int where -8 <= it <= 8  // In steps of 25%, which often tie with a tipping slope.

test "the help explains the margin, the cost of a larger --rock and the warning" with scenarios {
  with_tool(() => {
    help = run_command("--help").stdout
    expect help.contains("-m, --margin ANGLE") and help.contains("With --margin 3")
    expect help.contains("can lower a side's tipping slope")
    expect help.contains("Little to spare for rocking") and help.contains("rule of thumb")
  })
}

test "a product with stable, balanced and unstable faces" with scenarios {
  with_tool(() => {
    expect run_command("block --slope 10 --slope -25 -s 70%")
      == CommandResult { stdout: block_report }
  })
}

test "tied edges are all listed, and with no slopes there's no verdict" with scenarios {
  expected = """
    Stable poses:
    Face  Tips at  Over edge  Falls onto  Corners
    F1    26.56°   2-6        F4          1 2 6 5
                   5-1        F3
    F2    18.43°   1-3        F3          1 3 4 2
                   4-2        F4
    F3    63.43°   1-5        F1          1 5 7 3
                   7-3        F5
    F4    63.43°   4-8        F5          2 4 8 6
                   6-2        F1
    F5    26.56°   3-7        F3          3 7 8 4
                   8-4        F4
    F6    18.43°   6-8        F4          5 6 8 7
                   7-5        F3

    Balanced exactly on an edge: none

    Unstable faces: none

    """
  input = product_file(box(2, 4, 6), Point(1, 2, 3))
  with_tool(() => {
    expect run_command("-", input: input) == CommandResult { stdout: expected }
  })
}

test "a pose that falls onto an unstable face says so" with scenarios {
  // The center is near corners 1 and 2, and the face above them leans far outward.
  corners = [Point(0, 0, 0), Point(0, 100, 0), Point(100, 50, 0), Point(-100, 50, 20)]
  with_tool(() => {
    output = run_command("-", input: product_file(corners, Point(10, 50, 5))).stdout
    expect output.contains("F1    63.43°   1-2        F3 (unstable)  1 2 3\n")
  })
}

// The gaps are from the center to a box's front, bottom, left, right, back and top, which is the
// order of its faces.
test "a box's approved poses match a simple model" (gaps: [Gap; 6], first: Grade, more: List<Grade>)
    with scenarios {
  grades = List.filled(1, first) + more.first_items(3)
  axes = ["y", "z", "x", "x", "y", "z"]
  var approved = List<Text>()
  for face, height in gaps {
    var passes = true
    for other, reach in gaps {
      if axes[other] == axes[face] { continue }
      if grades.any(grade => grade.abs() * height >= 4 * reach) { passes = false }
    }

    if passes { approved.push("F{face + 1}") }
  }

  expected = if approved.is_empty() { "none" } else { approved.join(" ") }
  [front, bottom, left, right, back, top] = gaps
  input = product_file(box(left + right, front + back, bottom + top), Point(left, front, bottom))
  options = grades.map(grade => "--slope {25 * grade}%").join(" ")
  with_tool(() => {
    output = run_command("- {options}", input: input).stdout
    expect output.ends_with("\nApproved for this conveyor: {expected}\n")
  })
}

test "each mistake has its message and its exit code" with scenarios {
  with_tool(() => {
    expect run_command("-", input: "\ncorner 1 2 0.5") == CommandResult {
      exit_code: 1,
      stderr: "rests: line 2: a coordinate must be a whole number that fits in 64 bits\n",
    }

    expect run_command("-", input: product_file(box(2, 2, 2), Point(1, 1, 3))) == CommandResult {
      exit_code: 1,
      stderr: "rests: the center of mass is outside the product\n",
    }

    expect run_command("missing")
      == CommandResult { exit_code: 2, stderr: "rests: \"missing\": no such file or folder\n" }

    too_steep = run_command("block --slope 90")
    expect too_steep.exit_code == 2 and too_steep.stderr.contains("must be degrees under 90")
  })
}

test "a measured carton is only approved if it may rock" with scenarios {
  with_tool(() => {
    expect run_command("carton -s 15").stdout.ends_with("\nApproved for this conveyor: none\n")
    expect run_command("carton --rock 2 --slope 15 --slope -30")
      == CommandResult { stdout: carton_report }
  })
}

test "sides are listed with no slopes, and can fall onto a face that's in none" with scenarios {
  sides = """
    Sides:
    Side  Tips at  Rocks by  Over edge  Falls onto      Faces
    S1    0.91°    0.00°     6-1        F4 (unstable)   F1
    S2    55.68°   0.48°     4-3        S5              F2 F7
    S3    26.44°   0.01°     5-8        S7              F3 F5
    S4    0.26°    0.00°     3-6        S6              F6
    S5    0.99°    0.00°     8-3        F10 (unstable)  F8
    S6    0.43°    0.00°     6-3        S4              F9
    S7    0.23°    0.00°     6-8        S8              F11
    S8    0.47°    0.00°     8-6        S7              F12

    """
  expect_ending(carton, "-r 0.6", sides)
}

test "a side takes a balanced face that leans by exactly the angle" with scenarios {
  corners = prism([(-100, 0), (0, 0), (100, 2), (100, 180), (-100, 180)], 200)
  sides = """
    Sides:
    Side  Tips at  Rocks by  Over edge  Falls onto  Faces
    S1    21.80°   0.00°     4-5        S5          F1
    S2    38.65°   0.00°     5-10       S5          F2
    S3    43.28°   1.15°     8-3        S4          F3 F4
    S4    38.65°   0.00°     9-4        S5          F5
    S5    51.34°   0.00°     4-9        S4          F6
                             10-5       S2
    S6    21.80°   0.00°     10-9       S5          F7

    Belt slopes:
    Slope   Sides that survive
    43°     S3 S5
    -43.5°  S5

    Approved for this conveyor: S5

    """
  expect_ending(
    product_file(corners, Point(0, 0, 100)),
    "--rock 2% --slope 43 --slope -43.5",
    sides,
  )
}

test "a group that would tip sooner than its stable face isn't a side" with scenarios {
  corners = prism([(-40, 0), (2, 0), (8, 1), (8, 200), (-40, 200)], 60)
  sides = """
    Sides:
    Side  Tips at  Rocks by  Over edge  Falls onto     Faces
    S1    7.59°    0.00°     3-4        S4             F1
    S2    56.30°   0.00°     1-5        S1             F2
                             10-6       S6
    S3    1.14°    0.00°     7-2        F4 (unstable)  F3
    S4    82.40°   0.00°     8-9        S6             F5
                             4-3        S1
    S5    4.57°    0.00°     4-9        S4             F6
    S6    7.59°    0.00°     9-8        S4             F7

    Belt slopes:
    Slope  Sides that survive
    1°     S1 S2 S3 S4 S5 S6
    2°     S1 S2 S4 S5 S6

    Approved for this conveyor: S1 S2 S4 S5 S6

    """
  expect_ending(product_file(corners, Point(0, 0, 100)), "--rock 10 --slope 1 --slope 2", sides)
}

test "with no rocking allowed, each stable pose is a side" with scenarios {
  sides = """
    Sides:
    Side  Tips at  Rocks by  Over edge  Falls onto     Faces
    S1    27.11°   0.00°     4-5        S4             F1
    S2    33.69°   0.00°     7-2        S3             F3
    S3    11.30°   0.00°     2-7        S2             F4
    S4    39.80°   0.00°     4-9        F5 (balanced)  F6
    S5    22.73°   0.00°     10-9       S4             F7

    Belt slopes:
    Slope  Sides that survive
    10°    S1 S2 S3 S4 S5
    -25°   S1 S2 S4
    70%    S4

    Approved for this conveyor: S4

    """
  expect_ending(block, "--rock 0 --slope 10 --slope -25 --slope 70%", sides)
}

test "an angle that's out of range or given twice is a wrong option" with scenarios {
  options = each("--rock 10.01", "--rock -1", "--rock 1 --rock 2", "-r 1 -r 1", "-r 18%", "--rock")
  with_tool(() => {
    refusal = run_command("carton {options}")
    expect refusal.exit_code == 2 and refusal.stdout == "" and refusal.stderr.contains("rock")
  })
}

test "a larger angle can lower a side's tipping slope" with scenarios {
  corners = prism([(-60, 1), (-10, 0), (60, 0), (160, 10), (160, 300), (-60, 300)], 300)
  input = product_file(corners, Point(0, 0, 100))
  with_tool(() => {
    expect run_command("- -r 2", input: input).stdout.contains("\nS3    29.81°   1.15°")
    expect run_command("- -r 6", input: input).stdout.contains("\nS3    25.50°   5.72°")
  })
}

test "a margin is added to each slope, and the rows show the slopes as given" with scenarios {
  verdict = """
    Belt slopes, with a margin of 3°:
    Slope  Poses that survive
    10°    F1 F3 F6 F7
    20°    F1 F3 F6

    Approved for this conveyor: F1 F3 F6

    """
  expect_ending(block, "--slope 10 --slope 20 --margin 3", verdict)
}

test "a sum that's exactly the tipping slope fails" with scenarios {
  verdict = """
    Belt slopes, with a margin of 5°:
    Slope   Poses that survive
    39.99°  F1 F2 F4 F6
    40°     none

    Approved for this conveyor: none

    """
  expect_ending(even_box(100, 200, 100), "-m 5 --slope 39.99 --slope 40", verdict)
}

// F2 and F4 tip at a gradient of 25 in 99, which is exactly the sum of 20% and 5%.
test "it's the angles that add, however they're written" with scenarios {
  verdict = """
    Belt slopes, with a margin of 5%:
    Slope   Poses that survive
    19.99%  F1 F2 F3 F4 F5 F6
    20%     F1 F3 F5 F6
    11.3°   F1 F2 F3 F4 F5 F6

    Approved for this conveyor: F1 F3 F5 F6

    """
  options = "--margin 5% --slope 19.99% --slope 20% --slope 11.3"
  expect_ending(even_box(50, 120, 198), options, verdict)
}

test "sides are judged with the margin too" with scenarios {
  verdict = """
    Belt slopes, with a margin of 2.5°:
    Slope  Sides that survive
    15°    S1 S2 S3 S4 S5 S6
    23°    S1 S2 S3 S5 S6
    50%    S1 S2 S5 S6

    Approved for this conveyor: S1 S2 S5 S6

    """
  expect_ending(
    carton,
    "--margin 2.50 --slope 15 --slope 23 --slope 50%",
    verdict,
    base: "--rock 2",
  )
}

test "a sum of 90° or more is no mistake, but nothing survives it" with scenarios {
  verdict = """
    Belt slopes, with a margin of 45°:
    Slope  Poses that survive
    0°     F2 F4
    43°    F2 F4
    45°    none
    50°    none

    Approved for this conveyor: none

    """
  options = "--slope 0 --slope 43 --slope 45 --slope 50 --margin 45"
  expect_ending(even_box(600, 400, 10), options, verdict)
}

test "a margin of 0 changes only the heading" with scenarios {
  zero = each("0°", "0%")
  expected = block_report.replace("Belt slopes:", "Belt slopes, with a margin of {zero}:")
  with_tool(() => {
    expect run_command("block -s 10 -s -25 -s 70% -m {zero}") == CommandResult { stdout: expected }
  })
}

test "with no slopes, the margin isn't shown" with scenarios {
  command = each("block", "carton --rock 2")
  with_tool(() => {
    expect run_command("{command} --margin 3")
      == CommandResult { stdout: run_command(command).stdout }
  })
}

test "a margin that's out of range or given twice is a wrong option" with scenarios {
  options = each("--margin -1", "--margin 100.01%", "-m 45.01", "--margin 1 -m 1", "--margin")
  with_tool(() => {
    refusal = run_command("block --slope 10 {options}")
    expect refusal.exit_code == 2 and refusal.stdout == "" and refusal.stderr.contains("margin")
  })
}

// The floor rocks onto a ramp, and together they tip at exactly 45°, which is 60% plus 25%.
test "a side that rocks fails at a sum that's exactly its tipping slope" with scenarios {
  corners = prism([(-900, -100), (50, -100), (120, -90), (0, 900)], 900)
  input = product_file(corners, Point(0, 0, 0))
  (margin, gentler, tie) = each(("3", "41.999999999", "42"), ("25%", "59.999999999%", "60%"))
  with_tool(() => {
    output = run_command("- -r 10 -m {margin} -s {gentler} -s {tie}", input: input).stdout
    expect output.contains("\nS3    45.00°   8.14°")
    [.., survived, failed, _, _] = output.lines() else panic("there's a verdict")
    expect survived.contains("S3") and not failed.contains("S3")
  })
}

// Set down on F10, this can pivot on a corner, lean by 12° and go over at 32°.
test "an approved side that can topple between its faces gets a warning" with scenarios {
  corners = [
    Point(-1249, -156, 939),
    Point(111, 98, -332),
    Point(-27, 98, -323),
    Point(-436, -382, -311),
    Point(286, 124, -319),
    Point(166, -383, -296),
    Point(-34, -142, -328),
    Point(297, 275, -302),
  ]
  sides = """
    Sides:
    Side  Tips at  Rocks by  Over edge  Falls onto  Faces
    S1    7.21°    0.00°     1-3        S3          F1
    S2    84.20°   0.00°     8-1        S3          F3
    S3    18.99°   0.00°     3-1        S1          F4
    S4    32.91°   10.00°    4-3        S1          F6 F7 F8 F9 F10 F11

    Belt slopes:
    Slope  Sides that survive
    32°    S2 S4

    Little to spare for rocking: S4

    Approved for this conveyor: S2 S4

    """
  expect_ending(product_file(corners, Point(18, -47, -151)), "-r 10 --slope 32", sides)
}

test "a carton's side with less to spare than it rocks by gets a warning" with scenarios {
  verdict = """
    Belt slopes:
    Slope  Sides that survive
    25.3°  S1 S2 S3 S4 S5 S6

    Little to spare for rocking: S4

    Approved for this conveyor: S1 S2 S3 S4 S5 S6

    """
  expect_ending(carton, "--slope 25.3", verdict, base: "--rock 2")
}

test "a warning goes by any slope with its margin, and leaves out sides that fail" with scenarios {
  verdict = """
    Belt slopes, with a margin of 3°:
    Slope  Sides that survive
    10°    S1 S2 S3 S4 S5 S6
    -29°   S1 S2 S5 S6

    Little to spare for rocking: S1 S5

    Approved for this conveyor: S1 S2 S5 S6

    """
  expect_ending(carton, "--slope 10 --slope -29 --margin 3", verdict, base: "--rock 2")
}

// S3 rocks by 10% and reaches 199 in 475, so what it tips at less what it rocks by is exactly 20%.
test "a tie warns, and a slope that's just under it doesn't" with scenarios {
  corners = prism([(-199, 0), (60, 0), (360, 30), (360, 700), (-199, 700)], 400)
  input = product_file(corners, Point(0, 0, 475))
  tied = """
    Belt slopes:
    Slope  Sides that survive
    20%    S1 S2 S3 S4 S5 S6

    Little to spare for rocking: S3

    Approved for this conveyor: S1 S2 S3 S4 S5 S6

    """
  under = """
    Belt slopes:
    Slope   Sides that survive
    19.99%  S1 S2 S3 S4 S5 S6

    Approved for this conveyor: S1 S2 S3 S4 S5 S6

    """
  (slope, verdict) = each(("20%", tied), ("19.99%", under))
  expect_ending(input, "--slope {slope}", verdict, base: "--rock 6")
}

test "of two equally high poses, the one with the least x under the center starts" with scenarios {
  sides = """
    Sides:
    Side  Tips at  Rocks by  Over edge  Falls onto  Faces
    S1    18.43°   0.00°     5-1        S2          F1
    S2    63.20°   0.00°     6-1        S3          F2
    S3    23.35°   2.30°     1-6        S2          F3 F4
    S4    44.42°   0.00°     3-8        S3          F5
    S5    26.56°   0.00°     10-5       S2          F6
    S6    18.43°   0.00°     6-10       S2          F7

    Belt slopes:
    Slope  Sides that survive
    25°    S2 S4 S5

    Approved for this conveyor: S2 S4 S5

    """
  expect_keeled_sides(prism(keeled_outline, 300), sides)
}

test "it still starts if the corners are in another order" with scenarios {
  sides = """
    Sides:
    Side  Tips at  Rocks by  Over edge  Falls onto  Faces
    S1    26.56°   0.00°     6-1        S3          F1
    S2    18.43°   0.00°     1-5        S3          F2
    S3    63.20°   0.00°     10-5       S5          F3
    S4    44.42°   0.00°     3-8        S5          F4
    S5    23.35°   2.30°     5-10       S3          F5 F6
    S6    18.43°   0.00°     10-6       S3          F7

    Belt slopes:
    Slope  Sides that survive
    25°    S1 S3 S4

    Approved for this conveyor: S1 S3 S4

    """
  expect_keeled_sides(prism(keeled_outline.reversed(), 300), sides)
}

test "measuring along other axes can settle the tie the other way" with scenarios {
  sides = """
    Sides:
    Side  Tips at  Rocks by  Over edge  Falls onto  Faces
    S1    18.43°   0.00°     5-1        S2          F1
    S2    63.20°   0.00°     6-1        S3          F2
    S3    25.65°   2.30°     1-6        S2          F3 F4
    S4    44.42°   0.00°     3-8        S3          F5
    S5    26.56°   0.00°     10-5       S2          F6
    S6    18.43°   0.00°     6-10       S2          F7

    Belt slopes:
    Slope  Sides that survive
    25°    S2 S3 S4 S5

    Little to spare for rocking: S3

    Approved for this conveyor: S2 S3 S4 S5

    """
  expect_keeled_sides(prism(keeled_outline, 300).map(p => Point(p.y, -p.x, p.z)), sides)
}

test "points that aren't corners keep their numbers, in a named file" with scenarios {
  // One is inside, one is on an edge, one is on a face and the last is a repeat.
  points = [Point(10, 20, 30), Point(10, 0, 0), Point(10, 20, 0)]
    + box(20, 40, 60).sorted_by(point => (point.x, point.y, point.z))
    + [Point(0, 0, 0)]
  expected = """
    Stable poses:
    Face  Tips at  Over edge  Falls onto  Corners
    F1    63.43°   4-5        F3          4 5 7 6
                   7-6        F5
                   6-4        F2
    F2    26.56°   4-6        F1          4 6 10 8
                   10-8       F6
    F3    26.56°   8-9        F6          4 8 9 5
                   5-4        F1
    F4    14.03°   9-11       F6          5 9 11 7
                   7-5        F1
    F5    26.56°   6-7        F1          6 7 11 10
                   11-10      F6
    F6    63.43°   8-10       F2          8 10 11 9
                   10-11      F5
                   9-8        F3

    Balanced exactly on an edge: none

    Unstable faces: none

    Belt slopes:
    Slope   Poses that survive
    -49.9%  F1 F2 F3 F5 F6
    26.56°  F1 F2 F3 F5 F6

    Approved for this conveyor: F1 F2 F3 F5 F6

    """
  with_tool(() => {
    scenarios.write_file("parts/box.txt", product_file(points, Point(10, 20, 20)))
    expect run_command("parts/box.txt -s -49.9% --slope 26.56")
      == CommandResult { stdout: expected }
  })
}

test "a file may mix its line breaks, and needn't end with one" with scenarios {
  input = "\u{feff}# A wedge\r\ncenter 2 2 2\r\ncorner 0 0 0 # the heel\rcorner 12 0 0\n"
    + "corner\t0 12 0 # left\u{2028}corner 0 0 12"
  expected = """
    Stable poses:
    Face  Tips at  Over edge  Falls onto  Corners
    F1    45.00°   1-2        F2          1 2 4
                   4-1        F3
    F2    45.00°   1-3        F3          1 3 2
                   2-1        F1
    F3    45.00°   1-4        F1          1 4 3
                   3-1        F2
    F4    54.73°   2-3        F2          2 3 4
                   3-4        F3
                   4-2        F1

    Balanced exactly on an edge: none

    Unstable faces: none

    Belt slopes:
    Slope  Poses that survive
    30°    F1 F2 F3 F4

    Approved for this conveyor: F1 F2 F3 F4

    """
  expect_report(input, "-s 30", expected)
}

test "an unstable face lists its edges four to a row" with scenarios {
  base = [
    (-1000, 0),
    (-1076, 383),
    (-1293, 707),
    (-1617, 924),
    (-2000, 1000),
    (-2383, 924),
    (-2707, 707),
    (-2924, 383),
    (-3000, 0),
    (-2924, -383),
    (-2707, -707),
    (-2383, -924),
    (-2000, -1000),
    (-1617, -924),
    (-1293, -707),
    (-1076, -383),
  ]
  corners = base.map(((x, y)) => Point(x, y, -1000)) + [Point(2000, 0, 1000)]
  expected = """
    Stable poses:
    Face  Tips at  Over edge  Falls onto  Corners
    F1    6.28°    17-1       F3          1 2 17
    F3    6.28°    1-17       F1          1 17 16
    F10   4.21°    9-17       F11         8 9 17
    F11   4.21°    17-9       F10         9 10 17

    Balanced exactly on an edge: none

    Unstable faces:
    Face  Center is beyond edge    Corners
    F2    1-16, 16-15, 15-14, 4-3  1 16 15 14 13 12 11 10 9 8 7 6 5 4 3 2
          3-2, 2-1
    F4    17-2                     2 3 17
    F5    17-3                     3 4 17
    F6    5-17                     4 5 17
    F7    6-17                     5 6 17
    F8    7-17                     6 7 17
    F9    8-17                     7 8 17
    F12   17-10                    10 11 17
    F13   17-11                    11 12 17
    F14   17-12                    12 13 17
    F15   17-13                    13 14 17
    F16   15-17                    14 15 17
    F17   16-17                    15 16 17

    """
  expect_report(product_file(corners, Point(0, 0, 0)), "", expected)
}

test "one unit decides a verdict on a cube that reaches the ends of 64 bits" with scenarios {
  ends = [-Int.max_value(), Int.max_value()]
  corners = List.filled_by(8, i => Point(ends[i / 4], ends[i / 2 % 2], ends[i % 2]))
  expected = """
    Stable poses:
    Face  Tips at  Over edge  Falls onto  Corners
    F1    45.00°   1-2        F3          1 2 4 3
                   2-4        F4
                   4-3        F5
                   3-1        F2
    F2    44.99°   1-3        F1          1 3 7 5
    F3    44.99°   2-1        F1          1 5 6 2
    F4    44.99°   4-2        F1          2 6 8 4
    F5    44.99°   3-4        F1          3 4 8 7
    F6    44.99°   5-7        F2          5 7 8 6
                   7-8        F5
                   8-6        F4
                   6-5        F3

    Balanced exactly on an edge: none

    Unstable faces: none

    Belt slopes:
    Slope          Poses that survive
    44.999999999°  F1 F2 F3 F4 F5 F6
    100%           F1

    Approved for this conveyor: F1

    """
  expect_report(product_file(corners, Point(-1, 0, 0)), "-s 44.999999999 -s 100%", expected)
}

test "a side whose rim is above the center is judged with its margin" with scenarios {
  expected = """
    Stable poses:
    Face  Tips at  Over edge  Falls onto     Corners
    F2    84.28°   1-4        F3 (unstable)  1 4 3 2
                   4-3        F5 (unstable)
                   3-2        F4 (unstable)
                   2-1        F1 (unstable)
    F6    85.32°   5-6        F1 (unstable)  5 6 7 8
                   6-7        F4 (unstable)
                   7-8        F5 (unstable)
                   8-5        F3 (unstable)

    Balanced exactly on an edge: none

    Unstable faces:
    Face  Center is beyond edge  Corners
    F1    1-2                    1 2 6 5
    F3    4-1                    1 5 8 4
    F4    2-3                    2 3 7 6
    F5    3-4                    3 4 8 7

    Sides:
    Side  Tips at  Rocks by  Over edge  Falls onto  Faces
    S1    87.60°   5.72°     6-5        S2          F1 F2 F3 F4 F5
                             5-8        S2
                             7-6        S2
                             8-7        S2
    S2    85.32°   0.00°     5-6        S1          F6
                             6-7        S1
                             7-8        S1
                             8-5        S1

    Belt slopes, with a margin of 2°:
    Slope  Sides that survive
    85°    S1

    Little to spare for rocking: S1

    Approved for this conveyor: S1

    """
  expect_report(product_file(shapes.dish, Point(0, 0, 0)), "-r 6 -s 85 -m 2", expected)
}

test "a product whose center is on its surface is refused" with scenarios {
  expect_bad_product(
    "corner 0 0 0\ncorner 9 0 0\ncorner 0 9 0\ncorner 0 0 9\ncenter 3 3 3\n",
    "the center of mass is on the product's surface, and has to be inside it",
  )
}

test "a flat product is refused" with scenarios {
  expect_bad_product(
    "corner 0 0 0\ncorner 9 0 0\ncorner 0 9 0\ncorner 9 9 0\ncenter 3 3 0\n",
    "a product needs at least four corners that aren't all in one plane",
  )
}

test "a coordinate that isn't whole is refused, with its line's number" with scenarios {
  expect_bad_product(
    "center 1 1 1\n\ncorner 0 0 0\ncorner 9 0 0.5\ncorner 0 9 0\ncorner 0 0 9\n",
    "line 4: a coordinate must be a whole number that fits in 64 bits",
  )
}
