import ./arrows { Role }
import ./outline
import ./samples { book_of, pages_of }
import ./stamps { Stamp }

// Returns the highest of the old list's sheets that clashes with an area of the new one, and how.
fn clash(old_source: Str, new_source: Str, number: Str) -> (Text, Clash)? {
  kept = Map.of(pages_of(old_source), page => (page.number, page.svg))
  way_down(book_of(new_source), :under(number))
    .filter_map(above => {
      svg = try kept.get(above.page.number)
      (above.page.number, try above.clash_with(svg, lacks_own_box: false))
    })
    .first()
}

const cut = " - Cut\n  - Saw\n   - Mark\n"
const pack = " - Pack\n  - Saw\n   - Mark\n"

test "the sheets above an area lead down to it" {
  book = book_of("- Make\n - [A1] Cut\n  - Saw\n - [A10] Pack\n  - Fold\n  - Seal\n   - Heat")
  expect way_down(book, :under("A10.2")).map(above => (above.page.number, above.box))
    == [("A-0", "A0"), ("A0", "A10"), ("A10", "A10.2")]
  expect way_down(book, :whole).is_empty()
}

test "a renumbered activity clashes, even if the new numbers have been fixed" {
  number = each("A1", "A1.1")
  new_steps = each(
    "{pack}{cut}",
    pack.replace("Pack", "[A1] Pack"),
    " - [A2] Cut\n - [A1] Dry\n  - Saw\n   - Mark",
  )
  expect clash("- Make\n{cut}{pack}", "- Make\n{new_steps}", number) == ("A0", :other_activity)
}

test "a new step has no box on the old sheet" {
  expect clash("- Make\n{cut}", "- Make\n{cut}{pack}", "A2") == ("A0", :no_box)
}

test "a retitled activity clashes, even if its number is fixed, unless just the case differs" {
  source = "- Make\n{cut}{pack}"
  expect clash(source, source.replace("Cut", each("Trim", "[A1] Trim", "[A1] Pack")), "A1")
    == ("A0", :other_activity)
  expect clash(source, source.replace("Make", "Build"), each("A0", "A1"))
    == ("A-0", :other_activity)
  expect clash(source, source.replace("Cut", "CUT").replace("Make", "make"), "A1") is none
}

test "changes inside an area, and to other boxes, don't clash" {
  expect clash("- Make\n{cut}{pack}", "- Make\n - Cut\n  - Shear\n - Ship\n - Bill", "A1") is none
  expect clash("- Make\n - Cut", "- Make\n{cut}", "A1") is none
}

// A list whose step A1 has these arrows on its box, and those on its one step.
fn with_arrows(on_box: Str, on_step: Str, bundles: Str = "") -> Text {
  "- Make\n - Cut\n  {on_box}\n  - Saw\n   {on_step}\n   - Mark\n - Pack\n{bundles}"
}

fn agreeing(arrows: Str, bundles: Str = "") -> Text { with_arrows(arrows, arrows, bundles) }

test "a box whose arrows have changed clashes with its own sheet, and not with those below" {
  was = agreeing("input: Tube 5 mm, DC → AC")
  changed = each(
    "input: Tube 5 mm",
    "rule: Tube 5 mm, DC → AC",
    "input: Tube 5 Mm, DC → AC",
    "input: Tube 5 mm, DC → DC",
  )
  expect clash(was, agreeing(changed), "A1") == ("A0", :other_arrows)
  expect clash(agreeing(changed), was, "A1") == ("A0", :other_arrows)
  expect clash(was, with_arrows(changed, "input: Tube 5 mm, DC → AC"), "A1.1") is none
}

test "a box's arrows are compared with each sheet's own bundles expanded" {
  was = agreeing("input: Kit", "bundle Kit: Tube, Small\nbundle Small: Nut, Bolt")
  expect clash(was, agreeing("input: BOLT, nut, Tube"), "A1") is none
  expect clash(was, agreeing("input: Kit"), "A1") == ("A0", :other_arrows)
  expect clash(was, was.replace("Bolt", "Screw"), "A1") == ("A0", :other_arrows)
}

test "a sign in a bundle's name or its members hides no change" {
  (was, now) = each(
    ("bundle Kit = 7: Nut, Bolt", "bundle Kit = 7: Nut, Screw"),
    ("bundle Kit = 7: Resin + hardener", "bundle Kit = 7: hardener + Resin"),
    ("bundle Kit = 7: Nut + Bolt, Nut", "bundle Kit = 7: Nut, Bolt"),
  )

  expect clash(agreeing("input: Kit = 7", was), agreeing("input: Kit = 7", now), "A1")
    == ("A0", :other_arrows)
}

test "one member isn't taken for two if a line or a difference shows which it is" {
  (one, two) = ("bundle Kit: Nut + Bolt", "bundle Kit: Nut, Bolt")
  (was, now) = each((one, two), (two, one))
  expect clash(agreeing("input: Kit", was), agreeing("input: Kit", now), "A1")
    == ("A0", :other_arrows)

  maker = "- Make\n - Turn\n  output: Nut + Bolt\n - Fit\n  input: Kit\n  - Screw\n   input: Kit\n"
  expect clash("{maker}{one}", "{maker}{two}", "A2") == ("A0", :other_arrows)
}

test "a box may have two names, and also the two joined by a sign" {
  listings = [
    "input: Kit\nbundle Kit: Nut, Bolt, Nut + Bolt",
    "input: Kit\nbundle Kit: Nut + Bolt, Bolt, Nut",
    "input: Kit, Nut + Bolt\nbundle Kit: Nut, Bolt",
    "input: Kit, Nut, Bolt\nbundle Kit: Nut + Bolt",
    "input: Nut, Nut = Bolt\nbundle Nut = Bolt: Nut + Bolt, Bolt",
    "input: Nut, Bolt, Nut + Bolt",
  ]

  step = "input: Nut, Bolt, Nut + Bolt"
  expect clash(with_arrows(each(listings), step), with_arrows(each(listings), step), "A1") is none
}

test "a sign in a name causes no refusal" {
  was = agreeing("input: Kit", "bundle Kit: Resin + hardener")
  expect clash(was, agreeing("input: Resin + hardener"), "A1") is none

  labeled = agreeing("output: Flow label →")
  expect clash(labeled, "{labeled} - Stick\n  input: Flow label →", "A1") is none
}

test "a box's arrows are the same wherever they come from" {
  was = agreeing("input: Tube")
  expect clash(was, "{was} - Extrude\n  output: Tube".replace("Cut", "[A1] Cut"), "A1") is none
}

test "a box clashes just if its differences have changed, whatever their tags are" {
  steps = ["input: Tube", "", "input: Tube, Glue", "input: Glue", "rule: Tube"]
  (was, now) = (each(steps), each(steps))
  retagged = with_arrows("input: TUBE", now).replace("Make", "Make\n rule: Plan")
  found = clash(with_arrows("input: Tube", was), retagged, "A1")
  if was == now { expect found is none } else { expect found?.0 == "A0" }
}

test "a mended difference clashes, and a new one further down doesn't" {
  right = agreeing("input: Tube")
  wrong = with_arrows("input: Tube", each("", "input: Tube, Glue", "rule: Tube"))
  expect clash(wrong, right, "A1") == ("A0", :old_mark)
  expect clash(right, right.replace("- Mark", "- Mark\n    rule: Plan"), "A1") is none
}

test "the top activity's arrows are on the overview" {
  expect clash("- Make\n - Cut", "- Make\n rule: Plan\n - Cut", "A0") == ("A-0", :other_arrows)
}

test "sheets that are up to date never clash, whatever the names are" (first: Text, second: Text) {
  name = "{first}{each("", " + ", " = ", " → ", " → A1 rule: ", ": ")}{second}"
  source =
    with_arrows("input: Kit, {name}", "rule: {name}", "bundle Kit: {name}, x").replace("Cut", name)
  _ = outline.parse(source) catch _ { return }
  expect clash(source, source, "A1") is none
}

const marked = """
  bundle Kit: Nut, Bolt
  - Make
    - Cut the tube to the length that the drawing gives
      input: Kit
      rule: Plan
      output: Tube
      - Saw
        input: Nut
        rule: Plan
        output: Tube
    - Pack
      input: Tube
  """

// Each of these changes something that A0's sheet says of itself, or of box A1.
fn revisions_of_marked() -> List<Text> {
  [
    marked.replace("Make", "Build"),
    marked.replace("Cut", "Trim"),
    marked.replace("Bolt", "Screw"),
    marked.replace("rule: Plan", ""),
    marked.replace("input: Nut", "input: Kit"),
    "- Make\n - Cut the tube to the length that the drawing gives\n  - Saw",
  ]
}

fn clash_on_a0(kept_svg: Str, new_source: Str) -> Clash? {
  way_down(book_of(new_source), :under("A1"))[1].clash_with(kept_svg, lacks_own_box: true)
}

fn marked_a0() -> Text { pages_of(marked)[1].svg }

test "added classes, tooltips and prefixes make no difference to a clash" (applied: List<Stamp>) {
  svg = marked_a0()
  kept = stamps.stamped(svg, applied)
  expect clash_on_a0(kept, marked) is none
  for revision in revisions_of_marked() {
    expect clash_on_a0(kept, revision) == clash_on_a0(svg, revision)
  }
}

// Removes each stretch from one of these texts to the next of the other.
fn without(svg: Str, from: Str, to: Str) -> Text {
  pieces = svg.split_text(from)
  pieces[0] + pieces[1..].map(piece => piece.cut_text(to).1 else "").join("")
}

test "an edit that removes what a box is compared by never hides a change" {
  svg = marked_a0()
  (from, to) = each(
    (" id=\"", "\""),
    (" class=\"", "\""),
    (" class=\"box", "\""),
    (" class=\"arrow", "\""),
    (" class=\"note", "\""),
    ("<title>", "</title>"),
    ("<text", "</text>"),
    ("<g class=\"box\"", "\n"),
    ("<g class=\"note\"", "\n"),
    ("<g class=\"footer\"", "</svg>"),
  )

  for revision in revisions_of_marked() {
    expect clash_on_a0(without(svg, from, to), revision) is not none
  }
}

test "a sheet that's been cut short always clashes" (size: Size) {
  svg = marked_a0().trim_end()
  expect clash_on_a0(svg.first_bytes(size % svg.size), marked) is not none
}

// Whatever a tooltip or a note has between its names.
table Sign   | text: Str {
  nothing    | ""
  arrow      | "→"
  plus       | "+"
  equals     | "="
  colon      | ":"
  quote      | "\""
  line_end   | "→ A1 input:"
  edge_end   | "→ outside output:"
  lost       | "\" on box A1 disappears on its detail sheet."
  added      | "\" on detail sheet A1 isn't on its box."
  not_in_xml | "\u{fffe}"
}

data Signs { before: Sign, between: Sign, after: Sign }

fn Signs.around(self, first: Str, second: Str) -> Text {
  "“{@before.text} {first} {@between.text} {second} {@after.text}”"
}

type Listing = directly | in_bundle | in_inner_bundle

// The ways that lists may differ while box A1 has the same arrows. With a partner, the next box is
// at the other end of one of them.
data Layout { listing: Listing, in_bundle_names: Signs, has_partner: Bool }

fn Layout.list_with(self, role: Role, on_box: [Text], on_step: [Text]) -> Text {
  (kit, small) = (@in_bundle_names.around("big", "kit"), @in_bundle_names.around("small", "kit"))
  names = on_box.join(", ")
  (listed, bundles) = match @listing {
    :directly => (names, "")
    :in_bundle => (kit, "bundle {kit}: {names}")
    :in_inner_bundle =>
      (kit, "bundle {kit}: {small}, {on_box[0]}\nbundle {small}: {on_box.reversed().join(", ")}")
  }

  other_end = if role is :output { Role.rule } else { Role.output }
  partner = if @has_partner { "  {other_end.name}: {on_box[0]}\n" } else { "" }
  with_arrows("{role.name}: {listed}", "{role.name}: {on_step.join(", ")}", partner + bundles)
    .replace("- Cut", "- [A1] Cut")
}

// A bit for each of three names, which says whether it's listed.
type Picks = Int where 0 <= it < 8

test "whatever signs its names have, a box clashes just if its arrows or its marks have changed" (
  role: Role,
  signs: (Signs, Signs),
  layouts: (Layout, Layout),
  on_box: Picks,
  on_step: Picks,
) {
  names = [
    signs.0.around("nut", "hex"),
    signs.1.around("long", "bolt"),
    signs.1.around("bolt", "long"),
  ]
  first = signs.0.around("hex", "nut")
  was = layouts.0.list_with(role, picked(first, names, on_box), picked(first, names, on_step))
  for (box_edit, step_edit) in [(0, 0), (1, 1), (2, 2), (6, 6), (2, 0), (0, 4), (0, 6)] {
    now = layouts.1.list_with(
      role,
      picked(first, names, on_box ^ box_edit),
      picked(first, names, on_step ^ step_edit),
    )

    expect (clash(was, now, "A1") is none) == (box_edit == 0 and step_edit == 0)
  }
}

fn picked(first: Text, names: [Text], bits: Int) -> List<Text> {
  var chosen: List<Text> = [first]
  for at, name in names {
    if (bits >> at) & 1 == 1 { chosen.push(name) }
  }

  chosen
}
