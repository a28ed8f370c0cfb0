// Reads back what a sheet's file shows of its boxes. The user may have stamped it, and an editor
// may have written it out again in its own way.
import html
import ./spelling

pub data Shown {
  titles: Map<Text, Text> = Map(),  // The key of each box's title, by its number.
}

type Part = box(number: Text)

// A part's words are in its first child that isn't a shape.
data Reading { part: Part, depth: Int = 0, words: Text = "" }

pub fn Shown.new(svg: Str) -> Shown {
  var shown = Shown {}, open: Reading? = none
  for token in html.tokenizer(svg) {
    if edit open is some(reading) {
      if reading.ends_at(token) {
        shown.add(reading.part, spelling.tidy(reading.words))
        open = none
      }
    } else if token is :start(tag) and not tag.is_self_closing {
      open = part_begun_by(tag).map(part => Reading { part })
    }
  }

  shown
}

fn part_begun_by(tag: html.Tag) -> Part? {
  match try tag.get("class") {
    "box" => :box(try tag.get("id"))
    else => none
  }
}

// Takes in the next token, and returns whether that completes the words.
fn Reading.ends_at(edit self, token: html.Token) -> Bool {
  match token {
    :start(tag) if not tag.is_self_closing => @depth += 1
    :text(words) => @words.add(words)
    :end(name) => {
      @depth -= 1
      if name == "text" { @words.add(" ") }
      return @depth < 0 or (@depth == 0 and not spelling.looks_empty(@words))
    }
    else => {}
  }

  false
}

fn Shown.add(edit self, part: Part, words: Str) {
  match part {
    :box(number) => @titles[number] = spelling.key(words)
  }
}
