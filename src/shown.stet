// Reads back what a sheet's file shows of its boxes. A stamp may have added classes and tooltips
// anywhere, so a part is known by what it holds as well as by its class.
import ./arrows { Arrow, Role }
import ./bundles { Bundles }
import ./elements { Element }
import ./numbering
import ./signs { Clues }
import ./spelling

pub data Shown {
  heading: Text? = none,  // Its key.
  boxes: List<ShownBox> = [],
  lines: List<Line> = [],
  labels: Set<Text> = Set(),
  bundle_notes: Set<Text> = Set(),  // Their keys, without "Bundle: ".
  differences: Set<Marked> = Set(),
  is_whole: Bool = true,        // The file hasn't been cut short.
  has_every_line: Bool = true,  // No line has lost its tooltip or its labels.
}

// `title` is a key, and `difference_count` is the one on the box. An edit may have taken its
// number.
pub data ShownBox { number: Text?, title: Text, difference_count: Int }

// `owner` is a box's number, or "outside".
pub data LineEnd { owner: Text, arrow: Arrow }

// A tooltip that can be read in several ways gives a line for each, and none of them is certain.
pub data Line { from: LineEnd, to: LineEnd, is_certain: Bool }

// A difference between the box and the sheet that have this number. The arrow's name is a key.
pub data Marked { number: Text, arrow: Arrow, is_lost: Bool }

// Lines are painted before the boxes. An arrow that comes later may be the key's, or a stamp's.
data Path { tooltips: List<Text>, is_surely_line: Bool }

pub fn Shown.new(svg: Str) -> Shown {
  var shown = Shown {}, paths = List<Path>()
  is_whole = elements.visit_all(svg, element => {
    if shown.heading is none { shown.heading = heading_in(element) }
    if box_in(element) is some(box) { shown.boxes.push(box) }
    if words_of(element, "label") is some(name) { shown.labels.add(name) }
    if words_of(element, "note") is some(note) { shown.add_note(note) }
    if element.has_child("path") {
      tooltips = element.children.filter(child => child.name == "title")
      paths.push(Path {
        tooltips: tooltips.map(child => spelling.tidy(child.words)),
        is_surely_line: element.has_class("arrow") and shown.boxes.is_empty(),
      })
    }
  })

  shown.is_whole = is_whole
  for path in take paths {
    readings = path.tooltips.flat_map(tooltip => shown.readings_of(tooltip))
    if readings.is_empty() and path.is_surely_line { shown.has_every_line = false }
    shown.lines += readings.map(((from, to)) => Line { from, to, is_certain: readings.size == 1 })
  }

  shown
}

fn heading_in(element: Element) -> Text? {
  if element.name != "text" { return none }
  words = spelling.tidy(element.words)
  (number, some(_)) = words.cut_text(" · ") else return none
  if numbering.is_number(number) { spelling.key(words) } else { none }
}

fn box_in(element: Element) -> ShownBox? {
  id = if element.id is some(given) and numbering.is_number(given) { element.id } else { none }
  if (id is none and not element.has_class("box")) or not element.has_child("rect") { return none }

  blocks = element.blocks().map(block => spelling.tidy(block.words))
  title = spelling.key(try blocks.first())
  ShownBox {
    number: if element.has_class("box") { id } else { none },
    title,
    difference_count: blocks[1..].filter_map(words => count_in(words)).first() else 0,
  }
}

fn count_in(warning: Str) -> Int? {
  (count, noun) = warning.cut(' ')
  if (try noun) is "difference" | "differences" { count.to_int() } else { none }
}

// A label's or a note's rows are in its first group, unless an editor has merged the two.
fn words_of(element: Element, class: Str) -> Text? {
  if element.name != "g" or not element.has_class(class) { return none }
  blocks = element.blocks()
  first = try blocks.first()
  spelling.tidy(if first.name == "g" { first.words } else { element.words })
}

fn Shown.add_note(edit self, note: Str) {
  (heading, some(text)) = note.cut_text(": ") else return
  if heading == "Bundle" {
    @bundle_notes.add(spelling.key(text))
  } else if marked_by(text) is some(marked) {
    @differences.add(marked)
  }
}

// The arrow's name may have anything in it, so the sentence is read from both ends.
fn marked_by(sentence: Str) -> Marked? {
  (start, verdict) = (try sentence.strip_prefix("The ")).cut_last_text("\" on ")
  (role, name) = start.cut_text(" \"")
  arrow = Arrow { role: try Role.from_name(role), name: try name }
  (place, _) = (try verdict).cut_text(" disappears on its detail sheet")
  match place.strip_prefix("box ") {
    some(number) => Marked { number, arrow: arrow.keyed(), is_lost: true }
    none => {
      number = try (try place.strip_prefix("detail sheet ")).strip_suffix(" isn't on its box.")
      Marked { number, arrow: arrow.keyed(), is_lost: false }
    }
  }
}

// A tooltip has an arrow sign between its ends, but a name may have one too. Both ends' names are
// on the sheet as labels, which shows where to cut, and tells a line's own tooltip from a stamp's.
fn Shown.readings_of(self, tooltip: Str) -> List<(LineEnd, LineEnd)> {
  signs.positions(tooltip, " → ").filter_map(at => {
    to = try @end_in(tooltip[at + " → ".size..])
    (try @end_in(tooltip[..at]), to)
  })
}

fn Shown.end_in(self, text: Str) -> LineEnd? {
  (owner, rest) = text.cut(' ')
  (role, name) = (try rest).cut_text(": ")
  end = LineEnd { owner, arrow: Arrow { role: try Role.from_name(role), name: try name } }
  if @labels.has(end.arrow.name) { end } else { none }
}

// Returns none unless just one box has this number.
pub fn Shown.box(self, number: Str) -> ShownBox? {
  [found] = @boxes.filter(box => box.number == number) else return none
  found
}

pub fn Shown.repeats(self, title: Str) -> Bool { @boxes.count(box => box.title == title) > 1 }

// The plain arrows that the list now gives a box, and the bundles on its sheet. Names are keys,
// since two lists may spell one differently.
pub data Listed { arrows: Set<Arrow>, bundles: Bundles }

// Returns a box's plain arrows, with keys for names. The list only decides between the readings of
// a note that has several.
pub fn Shown.arrows_on(self, box: Str, listed: Listed) -> Set<Arrow> {
  var direct = Set<Arrow>(), joined_to = Set<Arrow>()
  for line in @lines {
    for (near, far) in [(line.from, line.to), (line.to, line.from)] {
      if near.owner != box { continue }
      direct.add(near.arrow)
      if line.is_certain {
        joined_to.add(Arrow { role: near.arrow.role, name: far.arrow.name })
      }
    }
  }

  on_box = direct.map(arrow => arrow.keyed())
  labels = Set.of(@labels.map(name => spelling.key(name)))
  bundles = Clues {
    notes: @bundle_notes,
    names_at_box: Set.of(on_box.map(arrow => arrow.name)),
    proven_members: @added_at_edge().difference(labels),
    labels,
    listed_bundles: listed.bundles,
    listed_plain_names: Set.of(listed.arrows.map(arrow => arrow.name)),
  }.bundles()

  // The box has each plain arrow that a line joins it to, whatever a note seems to say.
  plain = joined_to.map(arrow => arrow.keyed()).filter(arrow => not bundles.members.has(arrow.name))
  bundles.expand_all(on_box + plain)
}

// Returns the keys of the plain arrows that this sheet has, and its own box doesn't.
fn Shown.added_at_edge(self) -> Set<Text> {
  numbers = Set.of(@boxes.filter_map(box => box.number))
  added = @differences.filter(marked => not marked.is_lost and not numbers.has(marked.number))
  Set.of(added.map(marked => marked.arrow.name))
}

// Returns the differences that are marked between a box and its detail sheet.
pub fn Shown.marked_on(self, box: Str) -> Set<Marked> {
  @differences.filter(marked => marked.number == box)
}
