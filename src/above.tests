fn book_of(source: Str) -> Book { Book.new(outline.parse(source)) }

// Returns the highest of the old list's sheets that clashes with an area of the new one, and how.
fn clash(old_source: Str, new_source: Str, number: Str) -> (Text, Clash)? {
  kept = Map.of(page.render_all(book_of(old_source)), page => (page.number, page.svg))
  sheets(book_of(new_source), :under(number))
    .filter_map(above => (above.page.number, try above.clash_with(try kept.get(above.page.number))))
    .first()
}

const cut = " - Cut\n  - Saw\n   - Mark\n"
const pack = " - Pack\n  - Saw\n   - Mark\n"

test "the sheets above an area lead down to it" {
  book = book_of("- Make\n - [A1] Cut\n  - Saw\n - [A10] Pack\n  - Fold\n  - Seal\n   - Heat")
  expect sheets(book, :under("A10.2")).map(above => (above.page.number, above.box))
    == [("A-0", "A0"), ("A0", "A10"), ("A10", "A10.2")]
  expect sheets(book, :whole).is_empty()
}

test "a renumbered activity clashes, even if the new numbers have been fixed" {
  number = each("A1", "A1.1")
  new_steps = each(
    "{pack}{cut}",
    pack.replace("Pack", "[A1] Pack"),
    " - [A2] Cut\n - [A1] Dry\n  - Saw\n   - Mark",
  )
  expect clash("- Make\n{cut}{pack}", "- Make\n{new_steps}", number) == ("A0", :other_activity)
}

test "a new step has no box on the old sheet" {
  expect clash("- Make\n{cut}", "- Make\n{cut}{pack}", "A2") == ("A0", :no_box)
}

test "an activity may be retitled just if its number is fixed" {
  source = "- Make\n{cut}{pack}"
  expect clash(source, source.replace("Cut", "Trim"), "A1") == ("A0", :other_activity)
  expect clash(source, source.replace("Cut", each("CUT", "[A1] Trim", "[A1] Pack")), "A1") is none
  expect clash(source, source.replace("Make", "Build"), each("A0", "A1")) is none
}

test "changes inside an area, and to other boxes, don't clash" {
  expect clash("- Make\n{cut}{pack}", "- Make\n - Cut\n  - Shear\n - Ship\n - Bill", "A1") is none
  expect clash("- Make\n - Cut", "- Make\n{cut}", "A1") is none
}

// A list whose step A1 has these arrows on its box, and those on its one step.
fn with_arrows(on_box: Str, on_step: Str, bundles: Str = "") -> Text {
  "- Make\n - Cut\n  {on_box}\n  - Saw\n   {on_step}\n   - Mark\n - Pack\n{bundles}"
}

fn agreeing(arrows: Str, bundles: Str = "") -> Text { with_arrows(arrows, arrows, bundles) }

test "a box whose arrows have changed clashes with its own sheet, and not with those below" {
  was = agreeing("input: Tube 5 mm, DC → AC")
  changed = each(
    "input: Tube 5 mm",
    "rule: Tube 5 mm, DC → AC",
    "input: Tube 5 Mm, DC → AC",
    "input: Tube 5 mm, DC → DC",
  )
  expect clash(was, agreeing(changed), "A1") == ("A0", :other_arrows)
  expect clash(agreeing(changed), was, "A1") == ("A0", :other_arrows)
  expect clash(was, with_arrows(changed, "input: Tube 5 mm, DC → AC"), "A1.1") is none
}

test "a box's arrows are compared with each sheet's own bundles expanded" {
  was = agreeing("input: Kit", "bundle Kit: Tube, Small\nbundle Small: Nut, Bolt")
  expect clash(was, agreeing("input: BOLT, nut, Tube"), "A1") is none
  expect clash(was, agreeing("input: Kit"), "A1") == ("A0", :other_arrows)
  expect clash(was, was.replace("Bolt", "Screw"), "A1") == ("A0", :other_arrows)
}

test "a box's arrows are the same wherever they come from" {
  was = agreeing("input: Tube")
  expect clash(was, "{was} - Extrude\n  output: Tube".replace("Cut", "[A1] Cut"), "A1") is none
}

test "a difference may appear or change its tag, but a kept mark has to stay true" {
  right = agreeing("input: Tube")
  wrong = with_arrows("input: Tube", each("", "input: Tube, Glue", "rule: Tube"))
  expect clash(right, wrong, "A1") is none
  expect clash(wrong, wrong.replace("Make", "Make\n rule: Plan").replace("Tube", "TUBE"), "A1")
    is none
  expect clash(wrong, right, "A1") == ("A0", :old_mark)
}

test "the top activity's arrows are on the overview" {
  expect clash("- Make\n - Cut", "- Make\n rule: Plan\n - Cut", "A0") == ("A-0", :other_arrows)
}

test "sheets that are up to date never clash, whatever the names are" (first: Text, second: Text) {
  name = "{first}{each("", " + ", " = ", " → ", " → A1 rule: ", ": ")}{second}"
  source =
    with_arrows("input: Kit, {name}", "rule: {name}", "bundle Kit: {name}, x").replace("Cut", name)
  _ = outline.parse(source) catch _ { return }
  expect clash(source, source, "A1") is none
}
