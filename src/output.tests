// Reads what a command has printed.
import server/scenarios { run_command }

// The lines under the heading that begins with these words.
pub fn listed(report: Str, heading: Str) -> List<Text> {
  section = report.cut_text("\n{heading}").1 else return []
  section.cut_text("\n\n").0.lines()[1..].map(line => Text(line.trim()))
}

// The first word of each of those lines, which is its path.
pub fn listed_paths(report: Str, heading: Str) -> List<Text> {
  listed(report, heading).map(line => Text(line.cut(' ').0))
}

// Runs a command that has to be refused, and returns why it was.
pub fn refusal(command: Str) -> Text {
  result = run_command(command)
  expect result.exit_code == 2
  result.stderr
}
