// Compares two revisions of a list.
import ./arrows { Arrow }
import ./book { Book }
import ./numbering { Node }
import ./outline { Position }
import ./spelling

// Returns a line for each change to an activity. Activities are matched by number alone.
pub fn to_activities(old_book: Book, new_book: Book) -> List<Text> {
  (old_nodes, new_nodes) = (nodes_by_path(old_book), nodes_by_path(new_book))
  var lines = List<Text>()
  for path in Set.of(old_nodes.keys() + new_nodes.keys()).keys().sorted() {
    lines += match (old_nodes.get(path), new_nodes.get(path)) {
      (some(was), some(now)) => edits(old_book, was, new_book, now)
      (some(was), none) => ["{was.number()} removed \"{old_book.activity(was).title}\""]
      (none, some(now)) => ["{now.number()} added \"{new_book.activity(now).title}\""]
      (none, none) => panic("each path is from one of the lists")
    }
  }

  lines
}

fn nodes_by_path(book: Book) -> Map<List<Position>, Node> {
  Map.of(numbering.all_nodes(book.process.activities), node => (node.path, node))
}

fn edits(old_book: Book, was: Node, new_book: Book, now: Node) -> List<Text> {
  number = now.number()
  var lines = List<Text>()
  (old_title, new_title) = (old_book.activity(was).title, new_book.activity(now).title)
  if old_title != new_title {
    lines.push("{number} retitled from \"{old_title}\" to \"{new_title}\"")
  }

  (old_arrows, new_arrows) = (plain_arrows(old_book, was), plain_arrows(new_book, now))
  for arrow in unmatched(old_arrows, new_arrows) {
    lines.push("{number} loses {arrow.role.name} \"{arrow.name}\"")
  }

  for arrow in unmatched(new_arrows, old_arrows) {
    lines.push("{number} gains {arrow.role.name} \"{arrow.name}\"")
  }

  lines
}

fn plain_arrows(book: Book, node: Node) -> Set<Arrow> {
  book.process.bundles.expand_all(book.activity(node).arrows.keys())
}

// A list has one spelling of each name, but the other's may differ, so names are matched by their
// keys. A key is slow to make, and most arrows are spelled alike, so those are set aside first.
fn unmatched(arrows: Set<Arrow>, others: Set<Arrow>) -> List<Arrow> {
  respelled = Set.of(others.difference(arrows).map(other => keyed(other)))
  arrows.difference(others)
    .keys()
    .filter(arrow => not respelled.has(keyed(arrow)))
    .sorted_by(arrow => (Int(arrow.role), arrow.name[..]))
}

fn keyed(arrow: Arrow) -> Arrow { Arrow { role: arrow.role, name: spelling.key(arrow.name) } }
