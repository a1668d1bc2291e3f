// guestlist FILE
//
// Reads a guest list, and prints its envelopes and meal totals. FORMAT.md describes the list.
import cli
import io
import system
import ./households
import ./report
import ./warnings

// Prints the envelopes and meal totals for a guest list. FILE can be - for standard input.
// Write each household at the margin, as "@ ADDRESS | MORE ADDRESS".
// Indent each guest beneath it, as "NAME | yes or no | MEAL".
// Indent each plus-one beneath their guest, as "+ NAME | yes or no | MEAL", with ? for no name.
data Options { file: cli.FileOrDash }

Options is cli.Cli { file as "FILE" }

fn print_report(file: [u8]) -> u8 {
  claim if households.parse(file) fails _ { result == 1 and io.write_stdout never called }

  list = households.parse(file) catch mistake { return report_error(1, mistake.message()) }
  io.write_stdout(report.render(list)) catch e {
    return report_error(3, "the output is incomplete: {e}")
  }

  // These come last, so that a long report doesn't scroll them away.
  for warning in warnings.about(list) { Log.line("guestlist: {system.unquoted_line(warning)}") }

  0
}

fn report_error(exit_code: u8, message: Str) -> u8 {
  io.report(exit_code, "guestlist: {system.unquoted_line(message)}")
}

fn main() -> u8 {
  options = cli.read<Options>("guestlist") catch e { return cli.report(e) }
  file = io.reader_or_stdin(options.file.path()).read_all() catch e {
    return report_error(2, "{e}")
  }

  print_report(file)
}
