// The command: it reads the arguments and the design, and prints what the other modules work out.
import cli
import io
import system
import ./mesh
import ./pattern

// Checks a grid-based crease pattern.
data Options { file: cli.FileOrDash }

Options is cli.Cli { file as "FILE" }

const invalid_input: u8 = 2

fn report_error(exit_code: u8, message: Str) -> u8 {
  io.report(exit_code, "creases: {system.unquoted_line(message)}")
}

fn main() -> u8 {
  options = cli.read<Options>("creases") catch e { return cli.report(e) }
  bytes = io.reader_or_stdin(options.file.path()).read_all() catch e {
    return report_error(invalid_input, "{e}")
  }

  text = bytes.utf8() else return report_error(invalid_input, "the design isn't UTF-8 text")
  design = pattern.parse(text) catch e {
    return report_error(invalid_input, "line {e.line_number}: {e.mistake.message}")
  }

  split = mesh.split(design) catch e {
    return report_error(
      invalid_input,
      "the mountain on line {e.mountain_line} overlaps the valley on line {e.valley_line}",
    )
  }

  Console.print(split.creases.size.with_noun("crease", "creases"))
  0
}
