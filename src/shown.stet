// Reads back what a sheet's file shows of its boxes. A stamp may have added classes and tooltips
// anywhere, so a part is known by what it holds as well as by its class.
//
// Two lists may spell a name differently, so every name and title that this gives is a key.
import ./arrows { Arrow }
import ./balance { Difference }
import ./bundles { Bundles }
import ./elements { Element }
import ./numbering
import ./shown_bundles { Clues }
import ./shown_lines { Shape, ShownLines }
import ./spelling
import ./wording

pub data Shown {
  heading: Text?,
  boxes: List<ShownBox>,
  lines: ShownLines,
  notes: Notes,
  is_whole: Bool,  // The file hasn't been cut short.
}

// `difference_count` is the one on the box. An edit may have taken its number.
pub data ShownBox { number: Text?, title: Text, difference_count: Int }

pub data Notes {
  bundles: Set<Text> = Set(),                       // Their definitions.
  differences: Map<Text, Set<Difference>> = Map(),  // By the number of their box and its sheet.
}

pub fn Shown.new(svg: Str) -> Shown {
  var heading: Text? = none
  var boxes = List<ShownBox>(), shapes = List<Shape>(), labels = Set<Text>(), notes = Notes {}
  is_whole = elements.visit_all(svg, element => {
    if heading is none { heading = heading_in(element) }
    if box_in(element) is some(box) { boxes.push(box) }
    if shape_in(element, is_before_boxes: boxes.is_empty()) is some(shape) { shapes.push(shape) }
    if words_of(element, "label") is some(name) { labels.add(name) }
    if words_of(element, "note") is some(note) { notes.add(note) }
  })

  Shown { heading, boxes, lines: ShownLines.new(shapes, labels), notes, is_whole }
}

fn heading_in(element: Element) -> Text? {
  if element.name != "text" { return none }
  words = spelling.tidy(element.words)
  if numbering.is_number(try wording.number_in_heading(words)) { spelling.key(words) } else { none }
}

fn box_in(element: Element) -> ShownBox? {
  id = if element.id is some(given) and numbering.is_number(given) { element.id } else { none }
  if (id is none and not element.has_class("box")) or not element.has_child("rect") { return none }

  blocks = element.blocks().map(block => spelling.tidy(block.words))
  title = spelling.key(try blocks.first())
  ShownBox {
    number: if element.has_class("box") { id } else { none },
    title,
    difference_count: blocks[1..].filter_map(words => wording.count_in_warning(words)).first()
      else 0,
  }
}

// Lines are painted before the boxes. An arrow that comes later may be the footer's, or a stamp's.
fn shape_in(element: Element, is_before_boxes: Bool) -> Shape? {
  if not element.has_child("path") { return none }
  tooltips = element.children.filter(child => child.name == "title")
  Shape {
    tooltips: tooltips.map(child => spelling.tidy(child.words)),
    is_surely_line: element.has_class("arrow") and is_before_boxes,
  }
}

// A label's or a note's rows are in its first group, unless an editor has merged the two.
fn words_of(element: Element, class: Str) -> Text? {
  if element.name != "g" or not element.has_class(class) { return none }
  blocks = element.blocks()
  first = try blocks.first()
  spelling.tidy(if first.name == "g" { first.words } else { element.words })
}

fn Notes.add(edit self, words: Str) {
  match wording.read_note(words) {
    some(:bundle(definition)) => @bundles.add(spelling.key(definition))
    some(:difference(number, difference)) =>
      @differences.get_or_insert(number, Set()).add(difference.keyed())
    none => {}
  }
}

// Returns none unless just one box has this number.
pub fn Shown.box(self, number: Str) -> ShownBox? {
  [found] = @boxes.filter(box => box.number == number) else return none
  found
}

pub fn Shown.repeats(self, title: Str) -> Bool { @boxes.count(box => box.title == title) > 1 }

// The plain arrows that the list now gives a box, and the bundles on its sheet.
pub data Listed { arrows: Set<Arrow>, bundles: Bundles }

// Returns a box's plain arrows. The list only decides between the readings of a note that has
// several.
pub fn Shown.arrows_on(self, box: Str, listed: Listed) -> Set<Arrow> {
  names = @lines.names_for(box)
  bundles = @clues(names.at_box, listed).bundles()

  // The box has each plain arrow that a line joins it to, whatever a note seems to say.
  plain_far_ends = names.at_far_ends.filter(arrow => not bundles.members.has(arrow.name))
  bundles.expand_all(names.at_box + plain_far_ends)
}

fn Shown.clues(self, at_box: [Arrow], listed: Listed) -> Clues {
  labels = @lines.label_keys()
  Clues {
    notes: @notes.bundles,
    names_at_box: Set.of(at_box.map(arrow => arrow.name)),

    // An arrow that crosses the edge with no label of its own has to be in a bundle there.
    sure_members: @added_at_edge().difference(labels),
    labels,
    listed_bundles: listed.bundles,
    listed_plain_names: Set.of(listed.arrows.map(arrow => arrow.name)),
  }
}

// Returns the names of the plain arrows that this sheet has, and its own box doesn't. The notes
// also have the differences of the boxes on the sheet, which are passed over.
fn Shown.added_at_edge(self) -> Set<Text> {
  box_numbers = Set.of(@boxes.filter_map(box => box.number))
  var names = Set<Text>()
  for number, differences in @notes.differences {
    if box_numbers.has(number) { continue }
    for difference in differences {
      if difference is :added(arrow) { names.add(arrow.name) }
    }
  }

  names
}

// Returns the differences that are marked between a box and its detail sheet.
pub fn Shown.marked_on(self, box: Str) -> Set<Difference> { @notes.differences.get(box) else Set() }
