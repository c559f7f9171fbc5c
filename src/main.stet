// canopy FILE
import cli
import io
import system
import ./design { Mistake }
import ./design_file

// Finds the shape of a canopy, and pole heights that send the rain away from the guests.
data Options {
  file: cli.FileOrDash,  // the design, or - for standard input
}

Options is cli.Cli { file as "FILE" }

fn run(options: Options) -> u8 {
  bytes = io.reader_or_stdin(options.file.path()).read_all()
  text = bytes.utf8() else fail Mistake { message: "the design isn't UTF-8 text" }
  given = design_file.parse(text)
  io.write_stdout("{given.names.size} nodes and {given.cords.size} cords\n")
  0
}

fn main() -> u8 {
  options = cli.read<Options>("canopy") catch e { return cli.report(e) }
  run(options) catch e {
    match e {
      Mistake(mistake) => io.report(2, "canopy: {system.unquoted_line(mistake.message)}")
      io.Error(error) => io.report(2, "canopy: {error}")
    }
  }
}
