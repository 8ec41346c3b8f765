import cli
import io
import ./margin { Margin }
import ./product { BadLine, BadShape }
import ./report
import ./rock_limit { RockLimit }
import ./slope { Slope }

// Lists the faces on which a product can rest, the slope that tips each pose and the face that it
// would fall onto.
//
// FILE has a line "corner X Y Z" for each corner point, and one line "center X Y Z" for the center
// of mass, in whole units. The report numbers the corners from 1, in the order of their lines.
//
// A belt jolts, starts and stops. With --margin 3, a slope of 12° or -12° is judged as 15° is. It's
// the angles that add, even for grades, and the report shows the slopes as they were given.
//
// A measured product isn't flat. If a carton's corners are off by a millimeter, each of its sides
// is two faces that tip at under 1°, though it only rocks from one to the other. With --rock 2,
// faces that lean by up to 2° count as one side, and the slopes are judged on sides. A larger ANGLE
// can lower a side's tipping slope.
//
// "Little to spare for rocking" names each approved side of several faces for which a slope, with
// any margin, is at least what it tips at less what it rocks by. Passing between faces, and the
// momentum of that, aren't judged, so such a side might still go over. It's a rule of thumb, and
// its absence is no guarantee. To allow for more, use --margin.
data Options {
  file: cli.FileOrDash,  // the product, or - for standard input
  slopes: List<Slope>,   // a belt slope in degrees (12.5) or as a grade (20%)
  margin: Margin?,       // added to each slope, from 0° to 45°, or from 0% to 100%
  rock: RockLimit?,      // how far it may rock on one side, written like a slope, from 0° to 10°
}

Options is cli.Cli {
  file as "FILE",
  slopes as "-s --slope SLOPE",
  margin as "-m --margin ANGLE",
  rock as "-r --rock ANGLE"
}

const bad_product: u8 = 1
const unreadable: u8 = 2
const output_lost: u8 = 3

fn main() -> u8 {
  // What's printed is the report on the product that was read, with the options that were given.
  claim if result == 0 {
    any cli.read<Options>(_, _, _, _, _) returned options {
      any product.parse(_) returned item {
        io.printed() == report.write(item, options.slopes, options.rock, options.margin)
      }
    }
  }

  options = cli.read<Options>("rests", reject_repeats: true) catch e { return cli.report(e) }
  input = io.reader_or_stdin(options.file.path()).read_all() catch e {
    return io.report(unreadable, "rests: {e}")
  }

  // Bytes that aren't UTF-8 do no harm in a comment, and anywhere else their line is refused.
  item = product.parse(input.utf8_lossy()) catch e {
    return match e {
      BadLine(line) => io.report(bad_product, "rests: line {line.number}: {line.problem.message}")
      BadShape(shape) => io.report(bad_product, "rests: {shape.message}")
    }
  }

  io.with_stdout(
    add => add(report.write(item, options.slopes, options.rock, options.margin))
  ) catch e {
    return io.report(output_lost, "rests: the report is incomplete: {e}")
  }

  0
}
