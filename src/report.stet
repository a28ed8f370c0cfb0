// The text that the commands print.
import ./area { Area }
import ./book { Book }
import ./changes { SheetChanges }
import ./list_line
import ./numbering { overview_number }

pub fn index(book: Book) -> Text {
  var text = ""
  for node in numbering.all_nodes(book.process.activities) {
    text.add("{"  ".repeat(node.path.size)}{node.number()} {book.activity(node).title}\n")
  }

  text
}

// Returns the list that the book was read from, with every activity's number fixed.
pub fn numbered_list(book: Book, source: Str) -> Text {
  // This keeps any carriage returns and byte order mark, which `lines` would drop.
  var lines = source.split('\n').map(line => Text(line))
  for node in numbering.all_nodes(book.process.activities) {
    edit line = lines[book.activity(node).line - 1]
    line = list_line.with_number(line, node.number())
  }

  lines.join("\n")
}

pub fn differences(book: Book, area: Area) -> Text {
  var text = "", sheet_count = if area.has(overview_number) { 1 } else { 0 }
  for id, sheet in book.details {
    if not area.has(sheet.number()) { continue }
    sheet_count += 1
    for _, finding in sheet.findings {
      text.add("{finding.tag} (line {book.process.activities[id].line}): {finding.sentence}\n")
    }
  }

  sheet_total = sheet_count.with_noun("sheet", "sheets")
  difference_total = book.difference_count(area).with_noun("difference", "differences")
  text + "{sheet_total}, {difference_total}\n"
}

pub fn revision(activity_lines: [Text], changed: SheetChanges) -> Text {
  activity_lines.map(line => "{line}\n").join("")
    + "Reissue: {listed(changed.reissue)}\nWithdraw: {listed(changed.withdraw)}\n"
}

fn listed(numbers: [Text]) -> Text {
  if numbers.is_empty() { "none" } else { numbers.join(", ") }
}
