// Runs the real main on a simulated machine, and reads what it prints. The tests that do so are in
// end_to_end/, with a file for each subject.
import server/scenarios { CommandResult, run_command, write_file }

pub fn with_files(files: [(Text, Text)], scene: fn()) {
  scenarios.run(main, autostart: false, () => {
    for (path, text) in files { write_file(path, text) }
    scene()
  })
}

// Runs a command that has to succeed, and saves its chart as chart.svg.
pub fn summary_of(command: Str) -> Text {
  result = run_command("{command} -o chart.svg")
  expect result.exit_code == 0 and result.stdout == ""
  result.stderr
}

pub fn warnings_in(summary: Str) -> List<Text> {
  summary.lines().filter_map(line => line.strip_prefix("Warning: ").map(rest => Text(rest)))
}

pub fn refused(message: Str) -> CommandResult {
  CommandResult { exit_code: 2, stderr: "spectra: {message}\n" }
}

pub fn guesses_about(names: Str) -> Text {
  "Warning: The choice also rests on guesses about {names}. Chart a dye alone to see them.\n"
}
