// The command: it reads the arguments and the design, and prints what the other modules work out.
import cli
import io
import system
import ./analysis { Analysis, Options }
import ./completed_file
import ./face_list
import ./mesh
import ./pattern
import ./picture
import ./report
import ./summary
import ./wording

// Checks a grid-based crease pattern. FILE may be - for standard input. It has a line such as
// "sheet 4 4", and then one such as "M 0,0 4,4" for each crease: M for a mountain, V for a valley,
// or ? if it's unmarked.
data Arguments {
  layers: Bool,  // search for directions and an order of the layers that avoid a collision
  mirror: Bool,  // fill in each unmarked crease like its left-right mirror image, if it can fold so
  command: Command,
}

type Command =
  | check(file: cli.FileOrDash)     // report the troublesome points
  | complete(file: cli.FileOrDash)  // print the design with its missing directions filled in
  | faces(file: cli.FileOrDash)     // list where each face lands
  | draw(file: cli.FileOrDash)      // print the sheet and its silhouette as an SVG picture

Arguments is cli.Cli { command as "COMMAND" }

const trouble_found: u8 = 1
const invalid_input: u8 = 2
const output_lost: u8 = 3
const search_gave_up: u8 = 4

data Unreadable { message: Text }

fn read_design(file: cli.FileOrDash) -> Text {
  bytes = io.reader_or_stdin(file.path()).read_all() catch e { fail Unreadable { message: "{e}" } }

  bytes.into_text() else fail Unreadable { message: "the design isn't UTF-8 text" }
}

fn Command.file(self) -> cli.FileOrDash {
  match self {
    :check(file) | :complete(file) | :faces(file) | :draw(file) => file
  }
}

fn run(command: Command, options: Options) -> u8 {
  // Unless the layers were settled, what was found never goes out without the warning about them.
  claim if succeeds and result != output_lost and (not options.layers or result == search_gave_up) {
    if command is :check(_) {
      io.printed() is some(text) and text.ends_with("{wording.caveat}\n")
    } else {
      any tell(_, message) returned _ { message.ends_with(wording.caveat) }
    }
  }

  // The exit code and all that's said come from the analysis of the design that was read.
  claim if succeeds and result != output_lost {
    any read_design(_) returned design {
      analysis.analyze(design, options) returns found
        and (result == 0)
          == (found.troubles.is_empty() and found.layers is none | some(:stacked(_)))
        and (result == search_gave_up) == (found.layers is some(:gave_up))
        and if command is :complete(_) { io.printed() == completed_file.text(design, found).bytes }
        and if command is :check(_) {
          io.printed() == report.check(found).bytes
        } else {
          any tell(_, message) returned _ { message == summary.text(found) }
        }
    }
  }

  design = read_design(command.file())
  found = analysis.analyze(design, options)
  output = match command {
    :check(_) => report.check(found)
    :complete(_) => completed_file.text(design, found)
    :faces(_) => face_list.text(found)
    :draw(_) => picture.svg(found)
  }

  io.with_stdout(add => add(output)) catch e {
    return tell(output_lost, "the output is incomplete: {e}")
  }

  exit_code = exit_code_for(found)
  if command is :check(_) { exit_code } else { tell(exit_code, summary.text(found)) }
}

fn exit_code_for(found: Analysis) -> u8 {
  if not found.troubles.is_empty() { return trouble_found }
  match found.layers {
    none | some(:stacked(_)) => 0
    some(:collision(_)) => trouble_found
    some(:gave_up) => search_gave_up
  }
}

// Prints the message on standard error, with any control characters escaped, and returns the code.
fn tell(exit_code: u8, message: Str) -> u8 {
  io.report(exit_code, "creases: {system.unquoted_line(message)}")
}

fn main() -> u8 {
  arguments = cli.read<Arguments>("creases") catch e { return cli.report(e) }
  options = Options { layers: arguments.layers, mirror: arguments.mirror }
  run(arguments.command, options) catch e {
    message = match e {
      Unreadable(input) => input.message
      pattern.InvalidLine(line) => "line {line.line_number}: {line.mistake.message}"
      mesh.Contradiction(lines) =>
        "the mountain on line {lines.mountain_line} overlaps the valley on line {lines.valley_line}"
    }

    tell(invalid_input, message)
  }
}
