// Reads back what a sheet's file shows of its boxes. The user may have stamped it, and an editor
// may have written it out again in its own way.
import html
import ./arrows { Arrow, Role }
import ./bundles { Bundles }
import ./spelling

pub data Shown {
  titles: Map<Text, Text> = Map(),  // The key of each box's title, by its number.
  ends: List<LineEnd> = [],
  bundles: Bundles = Bundles {},
  differences: List<Text> = [],  // Their sentences, without tags.
}

// `owner` is a box's number, or "outside".
pub data LineEnd { owner: Text, arrow: Arrow }

type Part = box(number: Text) | line | note

// A part's words are in its first child that isn't a shape.
data Reading { part: Part, depth: Int = 0, words: Text = "" }

pub fn Shown.new(svg: Str) -> Shown {
  var shown = Shown {}, open: Reading? = none
  for token in html.tokenizer(svg) {
    if edit open is some(reading) {
      if reading.ends_at(token) {
        shown.add(reading.part, spelling.tidy(reading.words))
        open = none
      }
    } else if token is :start(tag) and not tag.is_self_closing {
      open = part_begun_by(tag).map(part => Reading { part })
    }
  }

  shown
}

fn part_begun_by(tag: html.Tag) -> Part? {
  match try tag.get("class") {
    "box" => :box(try tag.get("id"))
    "arrow" => :line
    "note" => :note
    else => none
  }
}

// Takes in the next token, and returns whether that completes the words.
fn Reading.ends_at(edit self, token: html.Token) -> Bool {
  match token {
    :start(tag) if not tag.is_self_closing => @depth += 1
    :text(words) => @words.add(words)
    :end(name) => {
      @depth -= 1
      if name == "text" { @words.add(" ") }
      return @depth < 0 or (@depth == 0 and not spelling.looks_empty(@words))
    }
    else => {}
  }

  false
}

fn Shown.add(edit self, part: Part, words: Str) {
  match part {
    :box(number) => @titles[number] = spelling.key(words)
    :line => @ends += ends_in(words)
    :note => {
      (heading, some(text)) = words.cut_text(": ") else return
      if heading != "Bundle" {
        @differences.push(text)
      } else if text.cut_text(" = ") is (name, some(members)) {
        @bundles.members[name] = members.split_text(" + ").map(member => Text(member))
      }
    }
  }
}

// A tooltip has an arrow sign between its ends, but a name may have one too.
fn ends_in(tooltip: Str) -> List<LineEnd> {
  var ends = List<LineEnd>()
  for piece in tooltip.split_text(" → ") {
    if parse_end(piece) is some(end) {
      ends.push(end)
    } else if edit ends.last() is some(latest) {
      latest.arrow.name.add(" → {piece}")
    }
  }

  ends
}

fn parse_end(text: Str) -> LineEnd? {
  (owner, rest) = text.cut(' ')
  (role, name) = (try rest).cut_text(": ")
  LineEnd { owner, arrow: Arrow { role: try Role.from_name(role), name: try name } }
}

// Returns a box's plain arrows, with keys for names, since two lists may spell one differently.
pub fn Shown.arrows_on(self, box: Str) -> Set<Arrow> {
  listed = Set.of(@ends.filter(end => end.owner == box).map(end => end.arrow)).keys()
  Set.of(@bundles.expand_all(listed).map(arrow => arrow.keyed()))
}

// Returns keys for the arrows that are marked as differing between a box and its detail sheet.
pub fn Shown.marked_on(self, box: Str) -> Set<Text> {
  var marked = Set<Text>()
  for sentence in @differences {
    for verdict in [" on box {box} disappears on", " on detail sheet {box} isn't on"] {
      if sentence.cut_text(verdict) is (arrow, some(_)) { marked.add(spelling.key(arrow)) }
    }
  }

  marked
}
