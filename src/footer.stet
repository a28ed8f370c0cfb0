// What's printed below a diagram: its differences, its bundles, and a key to the lines.
import markup
import ./book { Book, Sheet }
import ./drawing { Ink }
import ./geometry { Point }
import ./lettering
import ./wording

// `width` is that of the widest note. A word is never split, so it may be more than was asked for.
pub data Footer { parts: List<Html> = [], width: Int = 0, height: Int = 0 }

// The footer's top left corner is at 0,0.
pub fn Footer.new(book: Book, sheet: Sheet, width: Int) -> Footer {
  var footer = Footer {}
  findings = sheet.findings.values() + sheet.boxes.flat_map(box => book.findings_below(box))
  footer.add_key(not findings.is_empty())
  difference_notes = findings.map(found => wording.difference_note(found.tag, found.sentence))
  footer.add_notes(difference_notes, :difference, width)
  footer.add_notes(bundle_notes(book, sheet), :plain, width)
  footer
}

// Returns each bundle on the sheet or on its parent box. They're spelled out, so that a reader can
// compare the two.
pub fn noted_bundles(book: Book, sheet: Sheet) -> List<(Text, List<Text>)> {
  var names = List<Text>()
  if sheet.subject is some(node) { names = book.activity(node).arrows.map(arrow => arrow.name) }
  names += sheet.wiring.ports.map(port => port.arrow.name)

  bundles = book.process.bundles
  bundles.within(names).keys().filter_map(name => (name, try bundles.members.get(name)))
}

fn bundle_notes(book: Book, sheet: Sheet) -> List<Text> {
  noted_bundles(book, sheet).map(((name, members)) => wording.bundle_note(name, members))
}

fn Footer.add_notes(edit self, notes: [Text], ink: Ink, width: Int) {
  if not notes.is_empty() { @height += 12 }
  for note in notes {
    block = lettering.wrap(note, :note, width)
    words = drawing.text(block.lines, :note, Point { x: 0, y: @height }, :start, ink.color)

    // shown.stet finds the notes on an approved sheet by this class.
    @parts.push("<g class=\"note\">{words}</g>\n")
    @width = max(@width, block.width)
    @height += block.height
  }
}

const key_lines: List<(Ink, Text)> = [
  (:input, "Input (left)"),
  (:rule, "Rule (top)"),
  (:plain, "Output (right)"),
  (:equipment, "Equipment (bottom)"),
  (:feedback, "Feedback"),
]

const key_height = 16
const sample_length = 26

fn Footer.add_key(edit self, has_marks: Bool) {
  var x = 0
  y = @height + key_height / 2
  for (ink, meaning) in key_lines {
    sample = drawing.arrow([Point { x, y }, Point { x: x + sample_length, y }], ink, meaning)
    x = @add_key_entry(x, sample, meaning)
  }

  if has_marks {
    x = @add_key_entry(x, drawing.mark(:ring(Point { x: x + sample_length - 9, y })), "No match")
    stub = drawing.mark(:stub(Point { x, y }, Point { x: x + sample_length - 5, y }))
    _ = @add_key_entry(x, stub, "Disappeared")
  }

  @height += key_height
}

// Returns where the next entry starts.
fn Footer.add_key_entry(edit self, x: Int, sample: Html, meaning: Str) -> Int {
  at = Point { x: x + sample_length + 6, y: @height }
  @parts.push(sample)
  @parts.push(drawing.text([meaning], :label, at, :start, drawing.muted_color))
  at.x + lettering.width(meaning, :label) + 18
}
