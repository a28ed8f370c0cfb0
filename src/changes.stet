// Compares two revisions of a list.
import ./arrows { Arrow }
import ./book { Book }
import ./numbering { Node }
import ./outline { Position }
import ./page { Page }

// The numbers of the sheets that need approving again, and of those that are gone.
pub data SheetChanges { reissue: List<Text>, withdraw: List<Text> }

pub fn SheetChanges.is_empty(self) -> Bool { @reissue.is_empty() and @withdraw.is_empty() }

// Compares the drawn files, since a sheet can change when none of its own activities has.
pub fn to_sheets(old_pages: [Page], new_pages: [Page]) -> SheetChanges {
  claim every number: Text {
    result.reissue.has(number) == any page in new_pages {
      page.number == number
        and not any was in old_pages { was.number == number and was.svg == page.svg }
    }
  }

  claim every number: Text {
    result.withdraw.has(number)
      == ((any was in old_pages { was.number == number })
        and not any page in new_pages { page.number == number })
  }

  old_files = Set.of(old_pages.map(was => (was.number, was.svg)))
  new_numbers = Set.of(new_pages.map(page => page.number))
  SheetChanges {
    reissue: numbers_of(new_pages.filter(page => not old_files.has((page.number, page.svg)))),
    withdraw: numbers_of(old_pages.filter(was => not new_numbers.has(was.number))),
  }
}

// The overview has the same path as A0, and stays before it.
fn numbers_of(take pages: List<Page>) -> List<Text> {
  pages.sort_by(page => page.path[..])
  pages.map(page => page.number)
}

// Returns a line for each change to an activity. Activities are matched by number alone.
pub fn to_activities(old_book: Book, new_book: Book) -> List<Text> {
  (old_nodes, new_nodes) = (nodes_by_path(old_book), nodes_by_path(new_book))
  var lines = List<Text>()
  for path in Set.of(old_nodes.keys() + new_nodes.keys()).keys().sorted() {
    if not new_nodes.has(path) {
      lines.push(mention(old_book, old_nodes[path], "removed"))
    } else if not old_nodes.has(path) {
      lines.push(mention(new_book, new_nodes[path], "added"))
    } else {
      lines += edits(old_book, old_nodes[path], new_book, new_nodes[path])
    }
  }

  lines
}

fn nodes_by_path(book: Book) -> Map<List<Position>, Node> {
  Map.of(numbering.all_nodes(book.process.activities), node => (node.path, node))
}

fn mention(book: Book, node: Node, verb: Str) -> Text {
  "{node.number()} {verb} \"{book.activity(node).title}\""
}

fn edits(old_book: Book, was: Node, new_book: Book, now: Node) -> List<Text> {
  number = now.number()
  var lines = List<Text>()
  (old_title, new_title) = (old_book.activity(was).title, new_book.activity(now).title)
  if old_title != new_title {
    lines.push("{number} retitled from \"{old_title}\" to \"{new_title}\"")
  }

  (old_arrows, new_arrows) = (plain_arrows(old_book, was), plain_arrows(new_book, now))
  for arrow in unmatched(old_arrows, new_arrows) {
    lines.push("{number} loses {arrow.role.name} \"{arrow.name}\"")
  }

  for arrow in unmatched(new_arrows, old_arrows) {
    lines.push("{number} gains {arrow.role.name} \"{arrow.name}\"")
  }

  lines
}

fn plain_arrows(book: Book, node: Node) -> Set<Arrow> {
  book.process.bundles.expand_all(book.activity(node).arrows.keys())
}

// A list has one spelling of each name, but the other's may differ, so names are matched by their
// keys. A key is slow to make, and most arrows are spelled alike, so those are set aside first.
fn unmatched(arrows: Set<Arrow>, others: Set<Arrow>) -> List<Arrow> {
  respelled = Set.of(others.difference(arrows).map(other => other.keyed()))
  arrows.difference(others)
    .keys()
    .filter(arrow => not respelled.has(arrow.keyed()))
    .sorted_by(arrow => (Int(arrow.role), arrow.name[..]))
}
