// The text that the commands print.
import ./book { Book }
import ./numbering

pub fn index(book: Book) -> Text {
  var text = ""
  for node in numbering.all_nodes(book.process.activities) {
    text.add("{"  ".repeat(node.path.size)}{node.number()} {book.activity(node).title}\n")
  }

  text
}

pub fn differences(book: Book) -> Text {
  var text = ""
  for id, sheet in book.details {
    for _, finding in sheet.findings {
      text.add("{finding.tag} (line {book.process.activities[id].line}): {finding.sentence}\n")
    }
  }

  sheets = (book.details.size + 1).with_noun("sheet", "sheets")
  text + "{sheets}, {book.difference_count().with_noun("difference", "differences")}\n"
}
