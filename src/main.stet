// The command line. README.md describes the commands and the exit codes.
import cli
import io
import system
import ./numbering
import ./order
import ./outline

const bad_input: u8 = 2
const lost_output: u8 = 3

// Draws a nested list of activities as four-sided process sheets.
type Command =
  | check(file: cli.File)  // number the activities

Command is cli.Cli

fn complain(exit_code: u8, message: Str) -> u8 {
  io.report(exit_code, "sheets: {system.unquoted_line(message)}")
}

fn main() -> u8 {
  :check(file) = cli.read<Command>("sheets") catch e { return cli.report(e) }
  source = io.read_text(file.path()) catch e { return complain(bad_input, "{e}") }
  var process = outline.parse(source) catch e {
    return complain(bad_input, "line {e.line}: {e.problem.message}")
  }

  order.arrange(edit process)
  var index = ""
  for node in numbering.all_nodes(process.activities) {
    index.add("{"  ".repeat(node.path.size)}{node.number()} {process.activities[node.id].title}\n")
  }

  io.write_stdout(index) catch e { return complain(lost_output, "{e}") }
  0
}
