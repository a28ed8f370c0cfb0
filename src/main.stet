// The command line. README.md describes the commands and the exit codes.
import cli
import io
import system
import ./above
import ./area { Area }
import ./book { Book, file_name }
import ./changes
import ./folder
import ./mistakes { Mistake }
import ./numbering { overview_number }
import ./outline
import ./page
import ./report

const sheets_differ: u8 = 1
const bad_input: u8 = 2
const lost_output: u8 = 3

// Files only change through replace_sheets, whose own claims say which it may remove.
claim never uses files except [files.read, folder.replace_sheets]

// Draws a nested list of activities as four-sided process sheets.
type Command =
  | draw(file: cli.File, Draw)  // write the sheets as SVG files, and list the differences
  | check(file: cli.File)  // number the activities, and list the differences
  | number(file: cli.File)  // print the list with every activity's number fixed
  | changes(old: cli.File, new: cli.File)  // list what changed, and the sheets to approve again

data Draw {
  out: cli.File,  // the folder for the sheets
  only: Text?,    // draw just this activity's sheet, and those below it
}

Command is cli.Cli
Draw is cli.Cli { out as "-o --out FOLDER", only as "--only NUMBER" }

// These failures and the other modules' are all put into words by `main`.
data UnreadableList { error: io.Error }
data MistakeInRevision { file: Text, mistake: Mistake }
data NoSuchArea { number: Text }

fn read_list(path: Path) -> Text {
  io.read_text(path) catch error { fail UnreadableList { error } }
}

fn read_book(path: Path) -> Book { parse_book(read_list(path)) }

// With two lists, a mistake has to say which one it's in.
fn read_revision(file: cli.File) -> Book {
  read_book(file.path()) catch Mistake(mistake) {
    fail MistakeInRevision { file: file.text(), mistake }
  }
}

fn parse_book(source: Str) -> Book {
  book = Book.new(outline.parse(source))
  numbering.check_positions(book.process.activities)
  book
}

fn chosen_area(book: Book, only: Text?) -> Area {
  number = only else return :whole
  area.find(book, number) else fail NoSuchArea { number }
}

fn save_sheets(book: Book, chosen: Area, out: Path) {
  claim before folder.replace_sheets(_, _, saved, _) { saved == page.render_area(book, chosen) }

  pages = page.render_area(book, chosen)
  folder.replace_sheets(out, chosen, pages, above.way_down(book, chosen))
}

fn print_report(book: Book, chosen: Area, preface: Str) -> u8 {
  io.write_stdout(preface + report.differences(book, chosen))
  if book.difference_count(chosen) > 0 { sheets_differ } else { 0 }
}

fn print_changes(old_book: Book, new_book: Book) -> u8 {
  changed = changes.to_sheets(page.render_all(old_book), page.render_all(new_book))
  io.write_stdout(report.revision(changes.to_activities(old_book, new_book), changed))
  if changed.is_empty() { 0 } else { sheets_differ }
}

fn run(command: Command) -> u8 {
  claim if command is not :draw(_, _) { folder.replace_sheets never called }

  // The folder is given the area that was asked for.
  claim before folder.replace_sheets(_, replaced, _, _) {
    command is :draw(_, options)
      and if options.only is some(number) { replaced == :under(number) } else { replaced is :whole }
  }

  match command {
    :check(file) => {
      book = read_book(file.path())
      print_report(book, :whole, "{report.index(book)}\n")
    }
    :draw(file, options) => {
      book = read_book(file.path())
      chosen = chosen_area(book, options.only)
      save_sheets(book, chosen, options.out.path())
      print_report(book, chosen, "")
    }
    :number(file) => {
      source = read_list(file.path())
      io.write_stdout(report.numbered_list(parse_book(source), source))
      0
    }
    :changes(old_file, new_file) => print_changes(read_revision(old_file), read_revision(new_file))
  }
}

fn main() -> u8 {
  command = cli.read<Command>("sheets") catch e { return cli.report(e) }
  run(command) catch e {
    match e {
      UnreadableList(list) => stop(bad_input, "{list.error}")
      Mistake(mistake) => stop(bad_input, describe_mistake(mistake))
      MistakeInRevision(found) =>
        stop(bad_input, "\"{found.file}\": {describe_mistake(found.mistake)}")
      NoSuchArea(asked) =>
        stop(bad_input, "\"{asked.number}\" isn't the number of an activity that has steps")
      folder.InTheWay(found) => stop(lost_output, describe_in_the_way(found))
      folder.OutOfDate(found) => stop(lost_output, describe_out_of_date(found))
      io.Error(failure) => io.report(lost_output, "sheets: {failure}")
    }
  }
}

fn stop(exit_code: u8, message: Str) -> u8 {
  io.report(exit_code, "sheets: {system.unquoted_line(message)}")
}

fn describe_mistake(mistake: Mistake) -> Text { "line {mistake.line}: {mistake.problem.message}" }

fn describe_in_the_way(found: folder.InTheWay) -> Text {
  "the folder's {found.file_name} isn't a sheet from this program, so nothing was written"
}

fn describe_out_of_date(found: folder.OutOfDate) -> Text {
  (file, box) = ("the folder's {file_name(found.sheet)}", found.box)
  reason = match found.clash {
    :unreadable => "{file} has been edited too far to compare box {box}"
    :no_box => "{file} doesn't have box {box}"
    :other_activity => "{file} has another title on box {box}"
    :other_heading => "{file} has another title in the heading above box {box}"
    :other_arrows => "{file} has other arrows on box {box}"
    :old_mark => "{file} marks a difference that's been mended at box {box}"
    :new_mark => "{file} has no mark for a new difference at box {box}"
  }

  remedy = if found.sheet == overview_number {
    "leave out --only"
  } else {
    "use --only {found.sheet}"
  }

  "{reason}, so nothing was written: {remedy} to draw that sheet too"
}
