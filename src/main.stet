// The command line. README.md describes the commands and the exit codes.
import cli
import io
import system
import ./above
import ./area { Area }
import ./book { Book, file_name }
import ./changes
import ./folder
import ./mistakes { Mistake }
import ./numbering { overview_number }
import ./outline
import ./page
import ./report

const sheets_differ: u8 = 1
const bad_input: u8 = 2
const lost_output: u8 = 3

// Files only change through replace_sheets, whose own claims say which it may remove.
claim never uses files except [files.read, folder.replace_sheets]

// Draws a nested list of activities as four-sided process sheets.
type Command =
  | draw(file: cli.File, Draw)  // write the sheets as SVG files, and list the differences
  | check(file: cli.File)  // number the activities, and list the differences
  | number(file: cli.File)  // print the list with every activity's number fixed
  | changes(old: cli.File, new: cli.File)  // list what changed, and the sheets to approve again

data Draw {
  out: cli.File,  // the folder for the sheets
  only: Text?,    // draw just this activity's sheet, and those below it
}

Command is cli.Cli
Draw is cli.Cli { out as "-o --out FOLDER", only as "--only NUMBER" }

data Stop { exit_code: u8, message: Text }

fn read_list(path: Path) -> Text {
  io.read_text(path) catch e { fail Stop { exit_code: bad_input, message: "{e}" } }
}

fn read_book(path: Path) -> Book { parse_book(read_list(path)) }

// With two lists, a mistake has to say which one it's in.
fn read_revision(file: cli.File) -> Book {
  read_book(file.path()) catch Mistake(mistake) {
    fail Stop { exit_code: bad_input, message: "\"{file.text()}\": {describe(mistake)}" }
  }
}

fn parse_book(source: Str) -> Book {
  sheets = Book.new(outline.parse(source))
  numbering.check_positions(sheets.process.activities)
  sheets
}

fn describe(mistake: Mistake) -> Text { "line {mistake.line}: {mistake.problem.message}" }

fn chosen_area(sheets: Book, only: Text?) -> Area {
  number = only else return :whole
  area.find(sheets, number) else fail Stop {
    exit_code: bad_input,
    message: "\"{number}\" isn't the number of an activity that has steps",
  }
}

fn save_sheets(sheets: Book, chosen: Area, out: Path) {
  claim before folder.replace_sheets(_, _, saved, _) { saved == page.render_area(sheets, chosen) }

  pages = page.render_area(sheets, chosen)
  folder.replace_sheets(
    out,
    chosen,
    pages,
    above.sheets(sheets, chosen),
  ) catch folder.InTheWay(found) {
    message =
      "the folder's {found.file_name} isn't a sheet from this program, so nothing was written"
    fail Stop { exit_code: lost_output, message }
  }
}

fn describe_clash(found: folder.OutOfDate) -> Text {
  remedy = if found.sheet == overview_number {
    "leave out --only"
  } else {
    "use --only {found.sheet}"
  }

  "the folder's {file_name(found.sheet)} {found.clash.message} box {found.box}, "
    + "so nothing was written: {remedy} to draw that sheet too"
}

fn print_report(sheets: Book, chosen: Area, preface: Str) -> u8 {
  io.write_stdout(preface + report.differences(sheets, chosen))
  if sheets.difference_count(chosen) > 0 { sheets_differ } else { 0 }
}

fn print_changes(old_book: Book, new_book: Book) -> u8 {
  sheets = changes.to_sheets(page.render_all(old_book), page.render_all(new_book))
  io.write_stdout(report.revision(changes.to_activities(old_book, new_book), sheets))
  if sheets.is_empty() { 0 } else { sheets_differ }
}

fn run(command: Command) -> u8 {
  claim if command is not :draw(_, _) { folder.replace_sheets never called }

  // The folder is given the area that was asked for.
  claim before folder.replace_sheets(_, replaced, _, _) {
    command is :draw(_, options)
      and if options.only is some(number) { replaced == :under(number) } else { replaced is :whole }
  }

  match command {
    :check(file) => {
      sheets = read_book(file.path())
      print_report(sheets, :whole, "{report.index(sheets)}\n")
    }
    :draw(file, options) => {
      sheets = read_book(file.path())
      chosen = chosen_area(sheets, options.only)
      save_sheets(sheets, chosen, options.out.path())
      print_report(sheets, chosen, "")
    }
    :number(file) => {
      source = read_list(file.path())
      io.write_stdout(report.numbered_list(parse_book(source), source))
      0
    }
    :changes(old_file, new_file) => print_changes(read_revision(old_file), read_revision(new_file))
  }
}

fn main() -> u8 {
  command = cli.read<Command>("sheets") catch e { return cli.report(e) }
  run(command) catch e {
    match e {
      Stop(stop) => io.report(stop.exit_code, "sheets: {system.unquoted_line(stop.message)}")
      Mistake(mistake) => io.report(bad_input, "sheets: {system.unquoted_line(describe(mistake))}")
      folder.OutOfDate(found) =>
        io.report(lost_output, "sheets: {system.unquoted_line(describe_clash(found))}")
      io.Error(failure) => io.report(lost_output, "sheets: {failure}")
    }
  }
}
