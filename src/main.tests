// These tests run the real main on a simulated machine. This file has the help, the exit codes
// and what the other such tests share. Those are in command/, by subject.
import server/scenarios { CommandResult, run_command }
import ./shapes { box }
import ./space { Point }

pub const block: Str = embed "../examples/leaning-block.txt"
pub const block_report: Str = embed "../test/leaning-block.out"
pub const carton: Str = embed "../examples/measured-carton.txt"
pub const carton_report: Str = embed "../test/measured-carton.out"

pub fn with_tool(scene: fn()) {
  scenarios.run(main, autostart: false, files: [("block", block), ("carton", carton)], scene)
}

pub fn product_file(corners: [Point], center: Point) -> Text {
  corners.map(point => "corner {point.x} {point.y} {point.z}\n").join("")
    + "center {center.x} {center.y} {center.z}\n"
}

pub fn expect_report(input: Str, options: Str, report: Str) {
  with_tool(() => {
    expect run_command("- {options}", input: input) == CommandResult { stdout: report }
  })
}

// The options add this ending to the tables that the product has with just the `base` options.
pub fn expect_ending(input: Str, options: Str, ending: Str, base: Str = "") {
  with_tool(() => {
    tables = run_command("- {base}", input: input).stdout
    expect run_command("- {base} {options}", input: input)
      == CommandResult { stdout: "{tables}\n{ending}" }
  })
}

test "the help explains the margin, the cost of a larger --rock and the warning" with scenarios {
  with_tool(() => {
    help = run_command("--help").stdout
    expect help.contains("-m, --margin ANGLE") and help.contains("With --margin 3")
    expect help.contains("can lower a side's tipping slope")
    expect help.contains("Little to spare for rocking") and help.contains("rule of thumb")
  })
}

test "each mistake has its message and its exit code" with scenarios {
  with_tool(() => {
    expect run_command("-", input: "\ncorner 1 2 0.5") == CommandResult {
      exit_code: 1,
      stderr: "rests: line 2: a coordinate must be a whole number that fits in 64 bits\n",
    }

    expect run_command("-", input: product_file(box(2, 2, 2), Point(1, 1, 3))) == CommandResult {
      exit_code: 1,
      stderr: "rests: the center of mass is outside the product\n",
    }

    expect run_command("missing")
      == CommandResult { exit_code: 2, stderr: "rests: \"missing\": no such file or folder\n" }

    too_steep = run_command("block --slope 90")
    expect too_steep.exit_code == 2 and too_steep.stderr.contains("must be degrees under 90")
  })
}

test "a margin that's out of range or given twice is a wrong option" with scenarios {
  options = each("--margin -1", "--margin 100.01%", "-m 45.01", "--margin 1 -m 1", "--margin")
  with_tool(() => {
    refusal = run_command("block --slope 10 {options}")
    expect refusal.exit_code == 2 and refusal.stdout == "" and refusal.stderr.contains("margin")
  })
}

test "a --rock that's out of range or given twice is a wrong option" with scenarios {
  options = each("--rock 10.01", "--rock -1", "--rock 1 --rock 2", "-r 1 -r 1", "-r 18%", "--rock")
  with_tool(() => {
    refusal = run_command("carton {options}")
    expect refusal.exit_code == 2 and refusal.stdout == "" and refusal.stderr.contains("rock")
  })
}
