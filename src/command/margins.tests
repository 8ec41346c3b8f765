// What --margin does to a verdict.
import server/scenarios { CommandResult, run_command }
import /src/main {
  block, block_report, carton, expect_ending, expect_report, product_file, with_tool,
}
import /src/shapes { box, prism }
import /src/space { Point }

// The center is in the middle, and the corners are numbered with z changing first and x last.
fn even_box(width: Int, depth: Int, height: Int) -> Text {
  corners = box(width, depth, height).sorted_by(point => (point.x, point.y, point.z))
  product_file(corners, Point(width / 2, depth / 2, height / 2))
}

test "a margin is added to each slope, and the rows show the slopes as given" with scenarios {
  verdict = """
    Belt slopes, with a margin of 3°:
    Slope  Poses that survive
    10°    F1 F3 F6 F7
    20°    F1 F3 F6

    Approved for this conveyor: F1 F3 F6

    """
  expect_ending(block, "--slope 10 --slope 20 --margin 3", verdict)
}

// F2 and F4 tip at a gradient of 25 in 99, which is exactly the sum of 20% and 5%.
test "a slope and a margin add as angles, however they're written" with scenarios {
  verdict = """
    Belt slopes, with a margin of 5%:
    Slope   Poses that survive
    19.99%  F1 F2 F3 F4 F5 F6
    20%     F1 F3 F5 F6
    11.3°   F1 F2 F3 F4 F5 F6

    Approved for this conveyor: F1 F3 F5 F6

    """
  options = "--margin 5% --slope 19.99% --slope 20% --slope 11.3"
  expect_ending(even_box(50, 120, 198), options, verdict)
}

test "a pose fails if a slope plus the margin is exactly its tipping slope" with scenarios {
  verdict = """
    Belt slopes, with a margin of 5°:
    Slope   Poses that survive
    39.99°  F1 F2 F4 F6
    40°     none

    Approved for this conveyor: none

    """
  expect_ending(even_box(100, 200, 100), "-m 5 --slope 39.99 --slope 40", verdict)
}

test "a slope plus the margin may be 90° or more, but nothing survives that" with scenarios {
  verdict = """
    Belt slopes, with a margin of 45°:
    Slope  Poses that survive
    0°     F2 F4
    43°    F2 F4
    45°    none
    50°    none

    Approved for this conveyor: none

    """
  options = "--slope 0 --slope 43 --slope 45 --slope 50 --margin 45"
  expect_ending(even_box(600, 400, 10), options, verdict)
}

test "a margin of 0 changes only the heading" with scenarios {
  zero = each("0°", "0%")
  expected = block_report.replace("Belt slopes:", "Belt slopes, with a margin of {zero}:")
  with_tool(() => {
    expect run_command("block -s 10 -s -25 -s 70% -m {zero}") == CommandResult { stdout: expected }
  })
}

test "with no slopes, the margin isn't shown" with scenarios {
  command = each("block", "carton --rock 2")
  with_tool(() => {
    expect run_command("{command} --margin 3")
      == CommandResult { stdout: run_command(command).stdout }
  })
}

test "sides are judged with the margin" with scenarios {
  verdict = """
    Belt slopes, with a margin of 2.5°:
    Slope  Sides that survive
    15°    S1 S2 S3 S4 S5 S6
    23°    S1 S2 S3 S5 S6
    50%    S1 S2 S5 S6

    Approved for this conveyor: S1 S2 S5 S6

    """
  expect_ending(
    carton,
    "--margin 2.50 --slope 15 --slope 23 --slope 50%",
    verdict,
    base: "--rock 2",
  )
}

// The floor rocks onto a ramp, and together they tip at exactly 45°, which is 60% plus 25%.
test "a side that rocks fails at a sum that's exactly its tipping slope" with scenarios {
  corners = prism([(-900, -100), (50, -100), (120, -90), (0, 900)], 900)
  input = product_file(corners, Point(0, 0, 0))
  (margin, gentler, tie) = each(("3", "41.999999999", "42"), ("25%", "59.999999999%", "60%"))
  with_tool(() => {
    output = run_command("- -r 10 -m {margin} -s {gentler} -s {tie}", input: input).stdout
    expect output.contains("\nS3    45.00°   8.14°")
    [.., survived, failed, _, _] = output.lines() else panic("there's a verdict")
    expect survived.contains("S3") and not failed.contains("S3")
  })
}

test "a side whose rim is above the center is judged with its margin" with scenarios {
  expected = """
    Stable poses:
    Face  Tips at  Over edge  Falls onto     Corners
    F2    84.28°   1-4        F3 (unstable)  1 4 3 2
                   4-3        F5 (unstable)
                   3-2        F4 (unstable)
                   2-1        F1 (unstable)
    F6    85.32°   5-6        F1 (unstable)  5 6 7 8
                   6-7        F4 (unstable)
                   7-8        F5 (unstable)
                   8-5        F3 (unstable)

    Balanced exactly on an edge: none

    Unstable faces:
    Face  Center is beyond edge  Corners
    F1    1-2                    1 2 6 5
    F3    4-1                    1 5 8 4
    F4    2-3                    2 3 7 6
    F5    3-4                    3 4 8 7

    Sides:
    Side  Tips at  Rocks by  Over edge  Falls onto  Faces
    S1    87.60°   5.72°     6-5        S2          F1 F2 F3 F4 F5
                             5-8        S2
                             7-6        S2
                             8-7        S2
    S2    85.32°   0.00°     5-6        S1          F6
                             6-7        S1
                             7-8        S1
                             8-5        S1

    Belt slopes, with a margin of 2°:
    Slope  Sides that survive
    85°    S1

    Little to spare for rocking: S1

    Approved for this conveyor: S1

    """
  expect_report(product_file(shapes.dish, Point(0, 0, 0)), "-r 6 -s 85 -m 2", expected)
}
