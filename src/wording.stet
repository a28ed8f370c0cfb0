// The words that are written on a sheet and later read back from it. Each form's writer is followed
// by its reader.
//
// Users keep approved sheets that earlier versions drew, and `draw` reads those too. So if you
// change a form, its reader still has to take the old one. The tests keep some old sheets in
// golden/.
import ./arrows { Arrow, Role }
import ./balance { Difference }

// The picture's description, which tells a later run that the file is a sheet.
pub const signature = "Drawn by Four Sided Process Sheets"

// The heading, which is also the picture's title, such as "A2 · Test".

const heading_sign = " · "

pub fn heading(sheet_number: Str, title: Str) -> Text { "{sheet_number}{heading_sign}{title}" }

// Returns whatever is in the place of the number, if these words have the form of a heading.
pub fn number_in_heading(words: Str) -> Str? {
  (number, some(_)) = words.cut_text(heading_sign) else return none
  number
}

// The warning on a box, such as "2 differences".

pub fn warning(difference_count: Int) -> Text {
  difference_count.with_noun("difference", "differences")
}

// A count of 1,000 or more is written with commas, and isn't read. NOTES.md asks about that.
pub fn count_in_warning(words: Str) -> Int? {
  (count, noun) = words.cut(' ')
  if (try noun) is "difference" | "differences" { count.to_int() } else { none }
}

// A line's tooltip, such as "A1 output: Boards → A2 input: Boards".

const tooltip_sign = " → "

// The owner of an end that's at the sheet's edge. Any other's is a box's number.
pub const outside = "outside"

pub fn tooltip(from_end: Str, to_end: Str) -> Text { "{from_end}{tooltip_sign}{to_end}" }

pub fn line_end(owner: Str, arrow: Arrow) -> Text { "{owner} {arrow.role.name}: {arrow.name}" }

pub data LineEnd { owner: Text, arrow: Arrow }

// Returns each way to read a tooltip, since a name may have an arrow sign too. Both ends' names are
// on the sheet as labels, which shows where to cut, and tells a line's own tooltip from a stamp's.
pub fn read_tooltip(words: Str, labels: Set<Text>) -> List<(LineEnd, LineEnd)> {
  positions(words, tooltip_sign).filter_map(at => {
    to = try read_line_end(words[at + tooltip_sign.size..], labels)
    (try read_line_end(words[..at], labels), to)
  })
}

fn read_line_end(words: Str, labels: Set<Text>) -> LineEnd? {
  (owner, rest) = words.cut(' ')
  (role, name) = (try rest).cut_text(": ")
  end = LineEnd { owner, arrow: Arrow { role: try Role.from_name(role), name: try name } }
  if labels.has(end.arrow.name) { end } else { none }
}

// The sentence on a difference, which is in the report and in a note.

const is_lost = " disappears on its detail sheet"
const is_added = " isn't on its box."

// `all` has every difference of the activity with this number.
pub fn sentence(difference: Difference, number: Str, all: Set<Difference>) -> Text {
  match difference {
    :lost(arrow) => {
      lost = "The {arrow.role.name} \"{arrow.name}\" on box {number}{is_lost}"
      new_role = Role.all.first_where(role => all.has(:added(Arrow { role, name: arrow.name })))
      if new_role is some(role) {
        "{lost}, where it's {role.with_article} instead."
      } else {
        "{lost}."
      }
    }
    :added(arrow) => "The {arrow.role.name} \"{arrow.name}\" on detail sheet {number}{is_added}"
  }
}

// The arrow's name may have anything in it, so the sentence is read from both ends.
fn read_sentence(words: Str) -> Note? {
  (start, verdict) = (try words.strip_prefix("The ")).cut_last_text("\" on ")
  (role, name) = start.cut_text(" \"")
  arrow = Arrow { role: try Role.from_name(role), name: try name }
  (place, _) = (try verdict).cut_text(is_lost)
  if place.strip_prefix("box ") is some(number) { return :difference(number, :lost(arrow)) }

  number = try (try place.strip_prefix("detail sheet ")).strip_suffix(is_added)
  :difference(number, :added(arrow))
}

// The notes below a diagram, such as "D1: The input ..." and "Bundle: Kit = Nut + Bolt".

// A name may have these signs too, so it takes shown_bundles.stet to cut a definition at them.
pub const name_sign = " = "
pub const member_sign = " + "

pub fn difference_note(tag: Str, its_sentence: Str) -> Text { "{tag}: {its_sentence}" }

pub fn bundle_note(name: Str, members: [Text]) -> Text { "Bundle: {definition(name, members)}" }

pub fn definition(name: Str, members: [Text]) -> Text {
  "{name}{name_sign}{members.join(member_sign)}"
}

pub type Note = bundle(definition: Str) | difference(number: Str, Difference)

pub fn read_note(words: Str) -> Note? {
  (tag, some(rest)) = words.cut_text(": ") else return none
  if tag == "Bundle" { :bundle(rest) } else { read_sentence(rest) }
}

// Returns each position where a sign begins. In "A + + B", the two share a space.
pub fn positions(text: Str, sign: Str) -> List<Int> {
  var found = List<Int>(), from = 0
  while text.bytes[from..].find_bytes(sign) is some(offset) {
    found.push(from + offset)
    from += offset + 1
  }

  found
}
