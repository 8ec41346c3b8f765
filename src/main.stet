import cli
import io
import ./conveyor { Slope }
import ./product { BadLine, BadShape }
import ./report

// Lists the faces on which a product can rest, the slope that tips each pose and the face that it
// would fall onto.
//
// FILE has a line "corner X Y Z" for each corner point, and one line "center X Y Z" for the center
// of mass, in whole units. The report numbers the corners from 1, in the order of their lines.
data Options {
  file: cli.FileOrDash,  // the product, or - for standard input
  slopes: List<Slope>,   // a belt slope in degrees (12.5) or as a grade (20%)
}

Options is cli.Cli { file as "FILE", slopes as "-s --slope SLOPE" }

const bad_product: u8 = 1
const unreadable: u8 = 2
const output_lost: u8 = 3

fn main() -> u8 {
  // What's printed is the report on the product that was read, for the slopes that were given.
  claim if result == 0 {
    any cli.read<Options>(_, _, _, _, _) returned options {
      any product.parse(_) returned item { io.printed() == report.write(item, options.slopes) }
    }
  }

  options = cli.read<Options>("rests") catch e { return cli.report(e) }
  input = io.reader_or_stdin(options.file.path()).read_all() catch e {
    return io.report(unreadable, "rests: {e}")
  }

  // Bytes that aren't UTF-8 do no harm in a comment, and anywhere else their line is refused.
  item = product.parse(input.utf8_lossy()) catch e {
    return match e {
      BadLine(line) => io.report(bad_product, "rests: line {line.number}: {line.problem.message}")
      BadShape(shape) => io.report(bad_product, "rests: {shape.message}")
    }
  }

  io.with_stdout(add => add(report.write(item, options.slopes))) catch e {
    return io.report(output_lost, "rests: the report is incomplete: {e}")
  }

  0
}
