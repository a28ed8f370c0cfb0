// The command line. README.md describes the commands and the exit codes.
import cli
import io
import system
import ./book { Book }
import ./outline
import ./report

const sheets_differ: u8 = 1
const bad_input: u8 = 2
const lost_output: u8 = 3

// Draws a nested list of activities as four-sided process sheets.
type Command =
  | check(file: cli.File)  // number the activities, and list the differences

Command is cli.Cli

fn complain(exit_code: u8, message: Str) -> u8 {
  io.report(exit_code, "sheets: {system.unquoted_line(message)}")
}

fn main() -> u8 {
  :check(file) = cli.read<Command>("sheets") catch e { return cli.report(e) }
  source = io.read_text(file.path()) catch e { return complain(bad_input, "{e}") }
  process = outline.parse(source) catch e {
    return complain(bad_input, "line {e.line}: {e.problem.message}")
  }

  sheets = Book.new(process)
  io.write_stdout("{report.index(sheets)}\n{report.differences(sheets)}") catch e {
    return complain(lost_output, "{e}")
  }

  if sheets.difference_count() > 0 { sheets_differ } else { 0 }
}
