// The sheets that a run draws: all of them, or one activity's and those below it.
import ./book { Book, sheet_named_by }
import ./numbering { Node, overview_number }

pub type Area = whole | under(Text)

// Returns none unless this is the number of an activity that has steps.
pub fn find(book: Book, number: Str) -> Area? {
  claim (result is none) == every _, sheet in book.details { sheet.number() != number }
  claim if result is some(found) { found == :under(number) }

  if book.details.any((_, sheet) => sheet.number() == number) { :under(number) } else { none }
}

// This goes by the number alone, since an old sheet's activity may no longer be in the list.
pub fn Area.has(self, sheet_number: Str) -> Bool {
  match self {
    :whole => true
    :under(top) if top == "A0" => sheet_number != overview_number
    :under(top) => sheet_number == top or sheet_number.starts_with("{top}.")
  }
}

pub fn Area.has_file(self, file_name: Str) -> Bool {
  claim every number: Text {
    if file_name == "{number}.svg" { result == @has(number) }
  }

  sheet_named_by(file_name) is some(number) and @has(number)
}

// An area has the sheets of just its own activity and those below it, and never the overview.
pub proof fn has_just_those_below(top: Node, other: Node) {
  claim Area.under(top.number()).has(other.number())
    == (top.path.size <= other.path.size and other.path[..top.path.size] == top.path)
  claim not Area.under(top.number()).has(overview_number)

  if top.path.size > 0 { numbering.continues_from_above(top.path, other.path) }
}

const numbers = ["A-0", "A0", "A1", "A1.2", "A1.2.1", "A1.20", "A10", "A10.1", "A2.1"]

expect numbers.filter(number => Area.under("A1").has(number)) == ["A1", "A1.2", "A1.2.1", "A1.20"]
expect numbers.filter(number => Area.under("A1.2").has(number)) == ["A1.2", "A1.2.1"]
expect numbers.filter(number => not Area.under("A0").has(number)) == ["A-0"]
