// The table of sides that --rock adds, and the verdict on them.
import server/scenarios { CommandResult, run_command }
import /src/main { block, carton, carton_report, expect_ending, product_file, with_tool }
import /src/shapes { prism }
import /src/space { Point }

// The floor's two faces are both stable, and hold the center equally high.
const keeled_outline = [(-100, 2), (0, 0), (200, 4), (200, 400), (-100, 400)]

fn expect_keeled_sides(corners: [Point], sides: Str) {
  expect_ending(product_file(corners, Point(0, 0, 200)), "--rock 3 --slope 25", sides)
}

test "a measured carton is only approved if it may rock" with scenarios {
  with_tool(() => {
    expect run_command("carton -s 15").stdout.ends_with("\nApproved for this conveyor: none\n")
    expect run_command("carton --rock 2 --slope 15 --slope -30")
      == CommandResult { stdout: carton_report }
  })
}

test "with no rocking allowed, each stable pose is a side" with scenarios {
  sides = """
    Sides:
    Side  Tips at  Rocks by  Over edge  Falls onto     Faces
    S1    27.11°   0.00°     4-5        S4             F1
    S2    33.69°   0.00°     7-2        S3             F3
    S3    11.30°   0.00°     2-7        S2             F4
    S4    39.80°   0.00°     4-9        F5 (balanced)  F6
    S5    22.73°   0.00°     10-9       S4             F7

    Belt slopes:
    Slope  Sides that survive
    10°    S1 S2 S3 S4 S5
    -25°   S1 S2 S4
    70%    S4

    Approved for this conveyor: S4

    """
  expect_ending(block, "--rock 0 --slope 10 --slope -25 --slope 70%", sides)
}

test "sides are listed with no slopes, and can fall onto a face that's in none" with scenarios {
  sides = """
    Sides:
    Side  Tips at  Rocks by  Over edge  Falls onto      Faces
    S1    0.91°    0.00°     6-1        F4 (unstable)   F1
    S2    55.68°   0.48°     4-3        S5              F2 F7
    S3    26.44°   0.01°     5-8        S7              F3 F5
    S4    0.26°    0.00°     3-6        S6              F6
    S5    0.99°    0.00°     8-3        F10 (unstable)  F8
    S6    0.43°    0.00°     6-3        S4              F9
    S7    0.23°    0.00°     6-8        S8              F11
    S8    0.47°    0.00°     8-6        S7              F12

    """
  expect_ending(carton, "-r 0.6", sides)
}

test "a side takes a balanced face that leans by exactly the limit" with scenarios {
  corners = prism([(-100, 0), (0, 0), (100, 2), (100, 180), (-100, 180)], 200)
  sides = """
    Sides:
    Side  Tips at  Rocks by  Over edge  Falls onto  Faces
    S1    21.80°   0.00°     4-5        S5          F1
    S2    38.65°   0.00°     5-10       S5          F2
    S3    43.28°   1.15°     8-3        S4          F3 F4
    S4    38.65°   0.00°     9-4        S5          F5
    S5    51.34°   0.00°     4-9        S4          F6
                             10-5       S2
    S6    21.80°   0.00°     10-9       S5          F7

    Belt slopes:
    Slope   Sides that survive
    43°     S3 S5
    -43.5°  S5

    Approved for this conveyor: S5

    """
  expect_ending(
    product_file(corners, Point(0, 0, 100)),
    "--rock 2% --slope 43 --slope -43.5",
    sides,
  )
}

test "a group that would tip sooner than its stable face isn't a side" with scenarios {
  corners = prism([(-40, 0), (2, 0), (8, 1), (8, 200), (-40, 200)], 60)
  sides = """
    Sides:
    Side  Tips at  Rocks by  Over edge  Falls onto     Faces
    S1    7.59°    0.00°     3-4        S4             F1
    S2    56.30°   0.00°     1-5        S1             F2
                             10-6       S6
    S3    1.14°    0.00°     7-2        F4 (unstable)  F3
    S4    82.40°   0.00°     8-9        S6             F5
                             4-3        S1
    S5    4.57°    0.00°     4-9        S4             F6
    S6    7.59°    0.00°     9-8        S4             F7

    Belt slopes:
    Slope  Sides that survive
    1°     S1 S2 S3 S4 S5 S6
    2°     S1 S2 S4 S5 S6

    Approved for this conveyor: S1 S2 S4 S5 S6

    """
  expect_ending(product_file(corners, Point(0, 0, 100)), "--rock 10 --slope 1 --slope 2", sides)
}

test "a larger --rock can lower a side's tipping slope" with scenarios {
  corners = prism([(-60, 1), (-10, 0), (60, 0), (160, 10), (160, 300), (-60, 300)], 300)
  input = product_file(corners, Point(0, 0, 100))
  with_tool(() => {
    expect run_command("- -r 2", input: input).stdout.contains("\nS3    29.81°   1.15°")
    expect run_command("- -r 6", input: input).stdout.contains("\nS3    25.50°   5.72°")
  })
}

test "of two equally high poses, the one with the least x under the center starts" with scenarios {
  sides = """
    Sides:
    Side  Tips at  Rocks by  Over edge  Falls onto  Faces
    S1    18.43°   0.00°     5-1        S2          F1
    S2    63.20°   0.00°     6-1        S3          F2
    S3    23.35°   2.30°     1-6        S2          F3 F4
    S4    44.42°   0.00°     3-8        S3          F5
    S5    26.56°   0.00°     10-5       S2          F6
    S6    18.43°   0.00°     6-10       S2          F7

    Belt slopes:
    Slope  Sides that survive
    25°    S2 S4 S5

    Approved for this conveyor: S2 S4 S5

    """
  expect_keeled_sides(prism(keeled_outline, 300), sides)
}

test "the corners' order doesn't change which of two equally high poses starts" with scenarios {
  sides = """
    Sides:
    Side  Tips at  Rocks by  Over edge  Falls onto  Faces
    S1    26.56°   0.00°     6-1        S3          F1
    S2    18.43°   0.00°     1-5        S3          F2
    S3    63.20°   0.00°     10-5       S5          F3
    S4    44.42°   0.00°     3-8        S5          F4
    S5    23.35°   2.30°     5-10       S3          F5 F6
    S6    18.43°   0.00°     10-6       S3          F7

    Belt slopes:
    Slope  Sides that survive
    25°    S1 S3 S4

    Approved for this conveyor: S1 S3 S4

    """
  expect_keeled_sides(prism(keeled_outline.reversed(), 300), sides)
}

test "measuring along other axes can change which of two equally high poses starts" with scenarios {
  sides = """
    Sides:
    Side  Tips at  Rocks by  Over edge  Falls onto  Faces
    S1    18.43°   0.00°     5-1        S2          F1
    S2    63.20°   0.00°     6-1        S3          F2
    S3    25.65°   2.30°     1-6        S2          F3 F4
    S4    44.42°   0.00°     3-8        S3          F5
    S5    26.56°   0.00°     10-5       S2          F6
    S6    18.43°   0.00°     6-10       S2          F7

    Belt slopes:
    Slope  Sides that survive
    25°    S2 S3 S4 S5

    Little to spare for rocking: S3

    Approved for this conveyor: S2 S3 S4 S5

    """
  expect_keeled_sides(prism(keeled_outline, 300).map(p => Point(p.y, -p.x, p.z)), sides)
}
