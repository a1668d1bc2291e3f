// guestlist [--caterer] FILE
//
// Reads a guest list, and prints its envelopes and meal totals, or a sheet for the caterer.
// FORMAT.md describes the list.
must not panic

import cli
import io
import system
import ./households { GuestList }
import ./indentation
import ./lines
import ./report
import ./sheet
import ./warnings

// Prints the envelopes and meal totals for a guest list. FILE can be - for standard input.
// Write each household at the margin, as "@ ADDRESS | MORE ADDRESS".
// Indent each guest beneath it, as "NAME | yes or no | MEAL | NOTE".
// Indent each plus-one beneath their guest, as "+ NAME | yes or no | MEAL | NOTE".
// Write ? for a plus-one with no name. A NOTE, such as "No nuts", is only shown on the sheet.
// A household's line may begin with its reply, as "@ yes or no | ADDRESS".
// Everyone there whose reply is blank or left out takes it. A person's own yes, no or ? stands.
// An unnamed plus-one is only ever counted if their own guest is.
// You may put one menu at the margin above the first household, as "= DISH | DISH".
// Then every dish has a row, and anyone who's counted or awaited must have a dish or be undecided.
// A guest or a named plus-one is awaited if they have no reply. An unnamed plus-one is awaited if
// they aren't counted, and neither they nor their guest has said no.
// The caterer's sheet lists who's counted for each meal and who's awaited, with their notes.
// It ends with "At most", which is the total plus those who are awaited.
data Options {
  file: cli.FileOrDash,
  caterer: Bool,  // print the caterer's sheet in place of the envelopes and totals
}

Options is cli.Cli { file as "FILE" }

// Apart from the help, all that's ever printed is the report or the sheet for the list that was
// read.
claim never uses Stdout except [io.write_stdout, cli.read, cli.report]

claim before io.write_stdout(output) {
  io.write_stdout never called and any io.Reader.read_all returned file {
    households.parse(file) returns list
      and any render(given, _) returned text { given == list and output == text }
  }
}

fn render(list: GuestList, for_caterer: Bool) -> Text {
  claim if for_caterer { result == sheet.render(list) } else { result == report.render(list) }

  if for_caterer { sheet.render(list) } else { report.render(list) }
}

fn print_report(file: [u8], for_caterer: Bool) -> u8 {
  claim if households.parse(file) fails _ { result == 1 and io.write_stdout never called }

  // Unclear indentation stops the run, and the message is about the first line that's unclear.
  claim if lines.split(file) returns list and not indentation.is_all_clear(list) {
    result == 1
      and io.write_stdout never called
      and households.parse(file) fails mistake
      and indentation.is_first_unclear(mistake.line_number, list)
      and any report_error(_, message) returned _ { message == mistake.message() }
  }

  // A valid list's report is printed whole, unless the write fails, and then the exit code says so.
  claim if households.parse(file) returns list {
    if io.write_stdout failed _ {
      result == 3
    } else {
      result == 0
        and io.printed() == if for_caterer { sheet.render(list) } else { report.render(list) }
    }
  }

  list = households.parse(file) catch mistake { return report_error(1, mistake.message()) }
  io.write_stdout(render(list, for_caterer)) catch e {
    return report_error(3, "the output is incomplete: {e}")
  }

  // These come last, so that a long report doesn't scroll them away.
  for warning in warnings.about(list.households) {
    Log.line("guestlist: {system.unquoted_line(warning)}")
  }

  0
}

fn report_error(exit_code: u8, message: Str) -> u8 {
  claim result == exit_code and io.report called

  io.report(exit_code, "guestlist: {system.unquoted_line(message)}")
}

fn main() -> u8 {
  claim after io.Reader.read_all returned file {
    any print_report(given, _) returned _ { given == file }
  }

  claim before print_report(_, for_caterer) {
    any cli.read<Options> returned given { for_caterer == given.caterer }
  }

  claim every print_report returned code { result == code }

  // A run that doesn't get as far as the list says why, or else it was asked for the help.
  claim print_report called or cli.read<Options> failed _ or (result == 2 and report_error called)

  options = cli.read<Options>("guestlist") catch e { return cli.report(e) }
  file = io.reader_or_stdin(options.file.path()).read_all() catch e {
    return report_error(2, "{e}")
  }

  print_report(file, options.caterer)
}
