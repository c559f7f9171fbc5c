// canopy FILE [--tries N]
//
// Exits with 0 if the canopy is ready, 1 if it isn't, and 2 if there's no verdict.
import cli
import io
import system
import ./canopy { Canopy }
import ./design { Mistake }
import ./design_file
import ./report
import ./search

// Finds the shape of a canopy, and pole heights that send the rain away from the guests.
data Options {
  file: cli.FileOrDash,  // the design, or - for standard input
  tries: search.Tries?,  // try at most N choices of pole heights; 1 keeps the first heights
}

Options is cli.Cli { file as "FILE", tries as "--tries N" }

fn run(options: Options) -> u8 {
  // The report is all that's printed, and the exit code agrees with it.
  claim if succeeds {
    any report.write(_, _) returned written {
      io.printed() == written.bytes and result == if written.starts_with("READY") { 0 } else { 1 }
    }
  }

  bytes = io.reader_or_stdin(options.file.path()).read_all()
  text = bytes.utf8() else fail Mistake { message: "the design isn't UTF-8 text" }
  net = Canopy(design_file.parse(text))
  outcome = search.adjust(net, options.tries else search.usual_tries(net))
  io.write_stdout(report.write(net, outcome))
  if outcome.shape.is_ready() { 0 } else { 1 }
}

fn main() -> u8 {
  options = cli.read<Options>("canopy") catch e { return cli.report(e) }
  run(options) catch e {
    match e {
      Mistake(mistake) => io.report(2, "canopy: {system.unquoted_line(mistake.message)}")
      io.Error(error) => io.report(2, "canopy: {error}")
    }
  }
}
