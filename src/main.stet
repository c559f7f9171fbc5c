// canopy FILE [--tries N] [--condition NAME]
//
// Exits with 0 if the canopy is ready, 1 if it isn't, and 2 if there's no verdict.
import cli
import io
import system
import ./design { Mistake }
import ./design_file
import ./report
import ./search
import ./wedding { Wedding }

// Finds the shape of a canopy, and pole heights that send the rain away from the guests.
data Options {
  file: cli.FileOrDash,  // the design, or - for standard input
  tries: search.Tries?,  // try at most N choices of pole heights; 1 keeps the first heights
  condition: Text?,      // show the tables for this condition
}

Options is cli.Cli {
  file as "FILE", tries as "--tries N", condition as "--condition NAME"
}

fn run(options: Options) -> u8 {
  // The report is all that's printed, and the exit code agrees with it.
  claim if succeeds {
    any report.write(_, _, _) returned written {
      io.printed() == written.bytes and result == if written.starts_with("READY") { 0 } else { 1 }
    }
  }

  bytes = io.reader_or_stdin(options.file.path()).read_all()
  text = bytes.utf8() else fail Mistake { message: "the design isn't UTF-8 text" }
  wedding = Wedding(design_file.parse(text))
  picked = options.condition.map(name => wedding.find_condition(name))
  outcome = search.adjust(wedding, options.tries else search.usual_tries(wedding))
  io.write_stdout(report.write(wedding, outcome, picked))
  if outcome.trial.is_ready() { 0 } else { 1 }
}

fn main() -> u8 {
  options = cli.read<Options>("canopy") catch e { return cli.report(e) }
  run(options) catch e {
    match e {
      Mistake(mistake) => io.report(2, "canopy: {system.unquoted_line(mistake.message)}")
      io.Error(error) => io.report(2, "canopy: {error}")
    }
  }
}
