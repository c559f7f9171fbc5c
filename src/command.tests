// Helpers for the tests that run the real main, on a simulated machine. The whole reports that
// those tests expect are in expected/, each named for what it shows.
import server/scenarios { CommandResult, run_command }
import ./main

// If the arguments begin with `-`, the design is on standard input. Otherwise it's in a file that's
// called `design`.
pub fn run_canopy(arguments: Str, design: Str) -> CommandResult {
  (input, saved) = if arguments.starts_with("-") { (design, "") } else { ("", design) }
  var ended = CommandResult {}
  scenarios.run(main.main, autostart: false, files: [("design", saved.bytes)], () => {
    ended = run_command(arguments, input: input)
  })

  ended
}

const reports = embed "expected/"

fn report_called(name: Str) -> Text {
  (_, bytes) =
    reports.first_where(((file, _)) => file == "{name}.txt") else panic("expected/ has the report")
  bytes.utf8_lossy()
}

// How a run ends if it prints just this report, and the canopy is ready.
pub fn ready(report: Str) -> CommandResult { CommandResult { stdout: report_called(report) } }

pub fn not_ready(report: Str) -> CommandResult {
  CommandResult { exit_code: 1, stdout: report_called(report) }
}

// How a run ends if the design can't be used.
pub fn refused(message: Str) -> CommandResult {
  CommandResult { exit_code: 2, stderr: "canopy: {message}\n" }
}

// Checks that a run exits with 1, that its report has this opening, and that it has this line.
pub fn expect_unready(arguments: Str, design: Str, opening: Str, line: Str) {
  run = run_canopy(arguments, design)
  expect run.exit_code == 1 and run.stdout.starts_with("NOT READY: {opening}")
  expect run.stdout.lines().any(printed => printed.words().list().join(" ") == line)
}
