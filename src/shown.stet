// Reads back what a sheet's file shows of its boxes. A stamp may have added classes and tooltips
// anywhere, so a part is known by what it holds as well as by its class.
import ./arrows { Arrow, Role }
import ./bundles { Bundles }
import ./elements { Element }
import ./numbering
import ./spelling

pub data Shown {
  heading: Text? = none,  // Its key.
  boxes: List<ShownBox> = [],
  ends: List<LineEnd> = [],
  bundles: Bundles = Bundles {},
  differences: Set<Text> = Set(),  // Their sentences, without tags.
  is_whole: Bool = true,           // The file hasn't been cut short.
  has_every_line: Bool = true,     // No line has lost its tooltip or its labels.
}

// `title` is a key, and `difference_count` is the one on the box. An edit may have taken its
// number.
pub data ShownBox { number: Text?, title: Text, difference_count: Int }

// `owner` is a box's number, or "outside".
pub data LineEnd { owner: Text, arrow: Arrow }

// Lines are painted before the boxes. An arrow that comes later may be the key's, or a stamp's.
data Path { tooltips: List<Text>, is_surely_line: Bool }

pub fn Shown.new(svg: Str) -> Shown {
  var shown = Shown {}, paths = List<Path>(), labels = Set<Text>()
  is_whole = elements.visit_all(svg, element => {
    if shown.heading is none { shown.heading = heading_in(element) }
    if box_in(element) is some(box) { shown.boxes.push(box) }
    if words_of(element, "label") is some(name) { labels.add(name) }
    if words_of(element, "note") is some(note) { shown.add_note(note) }
    if element.has_child("path") {
      tooltips = element.children.filter(child => child.name == "title")
      paths.push(Path {
        tooltips: tooltips.map(child => spelling.tidy(child.words)),
        is_surely_line: element.has_class("arrow") and shown.boxes.is_empty(),
      })
    }
  })

  shown.is_whole = is_whole
  for path in paths {
    own = path.tooltips.filter(tooltip => ends_in_label(tooltip, labels))
    if own.is_empty() and path.is_surely_line { shown.has_every_line = false }
    shown.ends += own.flat_map(tooltip => ends_in(tooltip))
  }

  shown
}

fn heading_in(element: Element) -> Text? {
  if element.name != "text" { return none }
  words = spelling.tidy(element.words)
  (number, some(_)) = words.cut_text(" · ") else return none
  if numbering.is_number(number) { spelling.key(words) } else { none }
}

fn box_in(element: Element) -> ShownBox? {
  id = if element.id is some(given) and numbering.is_number(given) { element.id } else { none }
  if (id is none and not element.has_class("box")) or not element.has_child("rect") { return none }

  blocks = element.blocks().map(block => spelling.tidy(block.words))
  title = spelling.key(try blocks.first())
  ShownBox {
    number: if element.has_class("box") { id } else { none },
    title,
    difference_count: blocks[1..].filter_map(words => count_in(words)).first() else 0,
  }
}

fn count_in(warning: Str) -> Int? {
  (count, noun) = warning.cut(' ')
  if (try noun) is "difference" | "differences" { count.to_int() } else { none }
}

// A label's or a note's rows are in its first group, unless an editor has merged the two.
fn words_of(element: Element, class: Str) -> Text? {
  if element.name != "g" or not element.has_class(class) { return none }
  blocks = element.blocks()
  first = try blocks.first()
  spelling.tidy(if first.name == "g" { first.words } else { element.words })
}

fn Shown.add_note(edit self, note: Str) {
  (heading, some(text)) = note.cut_text(": ") else return
  if heading != "Bundle" {
    @differences.add(text)
  } else if text.cut_text(" = ") is (name, some(members)) {
    @bundles.members[name] = members.split_text(" + ").map(member => Text(member))
  }
}

// A line's names are also on the sheet as labels, which tells its own tooltip from a stamp's.
fn ends_in_label(tooltip: Str, labels: Set<Text>) -> Bool {
  (_, some(rest)) = tooltip.cut_text(": ") else return false
  labels.has(rest) or ends_in_label(rest, labels)
}

// A tooltip has an arrow sign between its ends, but a name may have one too.
fn ends_in(tooltip: Str) -> List<LineEnd> {
  var ends = List<LineEnd>()
  for piece in tooltip.split_text(" → ") {
    if parse_end(piece) is some(end) {
      ends.push(end)
    } else if edit ends.last() is some(latest) {
      latest.arrow.name.add(" → {piece}")
    }
  }

  ends
}

fn parse_end(text: Str) -> LineEnd? {
  (owner, rest) = text.cut(' ')
  (role, name) = (try rest).cut_text(": ")
  LineEnd { owner, arrow: Arrow { role: try Role.from_name(role), name: try name } }
}

// Returns none unless just one box has this number.
pub fn Shown.box(self, number: Str) -> ShownBox? {
  [found] = @boxes.filter(box => box.number == number) else return none
  found
}

pub fn Shown.repeats(self, title: Str) -> Bool { @boxes.count(box => box.title == title) > 1 }

// Returns a box's plain arrows, with keys for names, since two lists may spell one differently.
pub fn Shown.arrows_on(self, box: Str) -> Set<Arrow> {
  listed = Set.of(@ends.filter(end => end.owner == box).map(end => end.arrow)).keys()
  Set.of(@bundles.expand_all(listed).map(arrow => arrow.keyed()))
}

// Returns keys for the arrows that are marked as differing between a box and its detail sheet.
pub fn Shown.marked_on(self, box: Str) -> Set<Text> {
  var marked = Set<Text>()
  for sentence in @differences {
    for verdict in [" on box {box} disappears on", " on detail sheet {box} isn't on"] {
      if sentence.cut_text(verdict) is (arrow, some(_)) { marked.add(spelling.key(arrow)) }
    }
  }

  marked
}
