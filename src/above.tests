fn book_of(source: Str) -> Book { Book.new(outline.parse(source)) }

// Returns the highest of the old list's sheets that clashes with an area of the new one, and how.
fn clash(old_source: Str, new_source: Str, number: Str) -> (Text, Clash)? {
  kept = Map.of(page.render_all(book_of(old_source)), page => (page.number, page.svg))
  sheets(book_of(new_source), :under(number))
    .filter_map(above => (above.page.number, try above.clash_with(try kept.get(above.page.number))))
    .first()
}

const cut = " - Cut\n  - Saw\n   - Mark\n"
const pack = " - Pack\n  - Saw\n   - Mark\n"

test "the sheets above an area lead down to it" {
  book = book_of("- Make\n - [A1] Cut\n  - Saw\n - [A10] Pack\n  - Fold\n  - Seal\n   - Heat")
  expect sheets(book, :under("A10.2")).map(above => (above.page.number, above.box))
    == [("A-0", "A0"), ("A0", "A10"), ("A10", "A10.2")]
  expect sheets(book, :whole).is_empty()
}

test "a renumbered activity clashes, even if the new numbers have been fixed" {
  number = each("A1", "A1.1")
  new_steps = each(
    "{pack}{cut}",
    pack.replace("Pack", "[A1] Pack"),
    " - [A2] Cut\n - [A1] Dry\n  - Saw\n   - Mark",
  )
  expect clash("- Make\n{cut}{pack}", "- Make\n{new_steps}", number) == ("A0", :other_activity)
}

test "a new step has no box on the old sheet" {
  expect clash("- Make\n{cut}", "- Make\n{cut}{pack}", "A2") == ("A0", :no_box)
}

test "an activity may be retitled just if its number is fixed" {
  source = "- Make\n{cut}{pack}"
  expect clash(source, source.replace("Cut", "Trim"), "A1") == ("A0", :other_activity)
  expect clash(source, source.replace("Cut", each("CUT", "[A1] Trim", "[A1] Pack")), "A1") is none
  expect clash(source, source.replace("Make", "Build"), each("A0", "A1")) is none
}

test "changes inside an area, and to other boxes, don't clash" {
  expect clash("- Make\n{cut}{pack}", "- Make\n - Cut\n  - Shear\n - Ship\n - Bill", "A1") is none
  expect clash("- Make\n - Cut", "- Make\n{cut}", "A1") is none
}
