// Books, pages and random processes for the tests.
import random
import ./arrows { Role }
import ./book { Book }
import ./outline
import ./page { Page }

pub fn book_of(source: Str) -> Book { Book.new(outline.parse(source)) }

pub fn pages_of(source: Str) -> List<Page> { page.render_all(book_of(source)) }

// There are few names, so that forks, joins and loops are common.
const plain_names: List<Text> = [
  "a",
  "Solder",
  "Work order",
  "Electroencephalograph",
  "A name that needs four lines to hold it",
  "f",
  "g",
]

// Returns the source of a process with two levels below its top activity.
pub fn source(seed: Int) -> Text {
  var rng = random.new(seed), text = ""
  var names = copy plain_names
  for number in 0..rng.below(4) {
    text.add("bundle Kit {number}: {pick(edit rng, names, 1 + rng.below(3))}\n")
    names.push("Kit {number}")
  }

  text.add(activity(edit rng, names, ""))
  for _ in 0..=rng.below(5) {
    text.add(activity(edit rng, names, "  "))
    for _ in 0..rng.below(3) { text.add(activity(edit rng, names, "    ")) }
  }

  text
}

fn activity(edit rng: random.Rng, names: [Text], indent: Str) -> Text {
  var text = "{indent}- Do{" some more".repeat(rng.below(6))}\n"
  for role in Role.all {
    count = rng.below(3)
    if count > 0 {
      text.add("{indent}  {role.name}: {pick(edit rng, names, count)}\n")
    }
  }

  text
}

fn pick(edit rng: random.Rng, names: [Text], count: Size) -> Text {
  List.filled_by(count, _ => names[rng.below(names.size)]).join(", ")
}
