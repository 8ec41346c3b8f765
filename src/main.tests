// These tests run the real main on a simulated machine.
import server/scenarios { CommandResult, run_command }
import ./shapes { box }
import ./space { Point }

const block: Str = embed "../examples/leaning-block.txt"
const block_report: Str = embed "../test/leaning-block.out"

fn with_tool(scene: fn()) {
  scenarios.run(main, autostart: false, files: [("block", block)], scene)
}

fn product_file(corners: [Point], center: Point) -> Text {
  corners.map(point => "corner {point.x} {point.y} {point.z}\n").join("")
    + "center {center.x} {center.y} {center.z}\n"
}

test "a product with stable, balanced and unstable faces" with scenarios {
  with_tool(() => {
    expect run_command("block --slope 10 --slope -25 -s 70%")
      == CommandResult { stdout: block_report }
  })
}

test "tied edges are all listed, and with no slopes there's no verdict" with scenarios {
  expected = """
    Stable poses:
    Face  Tips at  Over edge  Falls onto  Corners
    F1    26.56°   2-6        F4          1 2 6 5
                   5-1        F3
    F2    18.43°   1-3        F3          1 3 4 2
                   4-2        F4
    F3    63.43°   1-5        F1          1 5 7 3
                   7-3        F5
    F4    63.43°   4-8        F5          2 4 8 6
                   6-2        F1
    F5    26.56°   3-7        F3          3 7 8 4
                   8-4        F4
    F6    18.43°   6-8        F4          5 6 8 7
                   7-5        F3

    Balanced exactly on an edge: none

    Unstable faces: none

    """
  input = product_file(box(2, 4, 6), Point(1, 2, 3))
  with_tool(() => {
    expect run_command("-", input: input) == CommandResult { stdout: expected }
  })
}

test "a pose that falls onto an unstable face says so" with scenarios {
  // The center is near corners 1 and 2, and the face above them leans far outward.
  corners = [Point(0, 0, 0), Point(0, 100, 0), Point(100, 50, 0), Point(-100, 50, 20)]
  with_tool(() => {
    output = run_command("-", input: product_file(corners, Point(10, 50, 5))).stdout
    expect output.contains("F1    63.43°   1-2        F3 (unstable)  1 2 3\n")
  })
}

type Gap = Int where 1 <= it <= 5
type Grade = Int where -8 <= it <= 8  // In steps of 25%, which often tie with a tipping slope.

// The gaps are from the center to a box's front, bottom, left, right, back and top, which is the
// order of its faces.
test "a box's approved poses match a simple model" (gaps: [Gap; 6], first: Grade, more: List<Grade>)
    with scenarios {
  grades = List.filled(1, first) + more.first_items(3)
  axes = ["y", "z", "x", "x", "y", "z"]
  var approved = List<Text>()
  for face, height in gaps {
    var passes = true
    for side, reach in gaps {
      if axes[side] == axes[face] { continue }
      if grades.any(grade => grade.abs() * height >= 4 * reach) { passes = false }
    }

    if passes { approved.push("F{face + 1}") }
  }

  expected = if approved.is_empty() { "none" } else { approved.join(" ") }
  [front, bottom, left, right, back, top] = gaps
  input = product_file(box(left + right, front + back, bottom + top), Point(left, front, bottom))
  options = grades.map(grade => "--slope {25 * grade}%").join(" ")
  with_tool(() => {
    output = run_command("- {options}", input: input).stdout
    expect output.ends_with("\nApproved for this conveyor: {expected}\n")
  })
}

test "each mistake has its message and its exit code" with scenarios {
  with_tool(() => {
    expect run_command("-", input: "\ncorner 1 2 0.5") == CommandResult {
      exit_code: 1,
      stderr: "rests: line 2: a coordinate must be a whole number that fits in 64 bits\n",
    }

    expect run_command("-", input: product_file(box(2, 2, 2), Point(1, 1, 3))) == CommandResult {
      exit_code: 1,
      stderr: "rests: the center of mass is outside the product\n",
    }

    expect run_command("missing")
      == CommandResult { exit_code: 2, stderr: "rests: \"missing\": no such file or folder\n" }

    too_steep = run_command("block --slope 90")
    expect too_steep.exit_code == 2 and too_steep.stderr.contains("must be degrees under 90")
  })
}
