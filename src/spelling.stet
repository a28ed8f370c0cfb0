// Treats text as it looks. What's pasted from a web page or a word processor may have spaces that
// aren't ASCII, and invisible characters such as soft hyphens.
import unicode

pub fn without_invisible(text: Str) -> Text {
  unicode.split_where(text, c => unicode.is_default_ignorable(c)).join("")
}

// Returns the spaces and invisible characters that a text begins with, and then the rest.
pub fn cut_margin(text: Str) -> (Str, Str) {
  unicode.split_prefix_where(text, c => c.is_space() or unicode.is_default_ignorable(c))
}

pub fn looks_empty(text: Str) -> Bool { cut_margin(text).1.is_empty() }

// Puts one plain space between words. A word keeps its invisible characters, since in Persian or an
// emoji they change how their neighbors are drawn.
pub fn tidy(text: Str) -> Text {
  unicode.words(text).filter(word => not looks_empty(word)).join(" ")
}

// Skips what `tidy` would leave out at the start. Invisible characters that touch the first word
// are part of it.
pub fn from_first_word(text: Str) -> Str {
  (margin, _) = cut_margin(text)
  touching = unicode.split_where(margin, c => c.is_space()).last() else ""
  text[margin.size - touching.size..]
}

// Texts have the same key if they differ only in spacing, in invisible characters, or in case
// outside their units. A unit is any run of letters that follows a digit, directly or after spaces.
pub fn key(text: Str) -> Text {
  unicode.name_key(tag_unit_capitals(without_invisible(tidy(text))))
}

type Place = after_digit | in_unit | elsewhere

fn Place.next(self, c: Char) -> Place {
  if unicode.is_digit(c) { return :after_digit }
  if self is :elsewhere { return :elsewhere }
  if unicode.is_letter(c) { return :in_unit }
  is_accent = unicode.category(c).label.starts_with("M")
  if is_accent or (c == ' ' and self is :after_digit) { self } else { :elsewhere }
}

// Puts a tag that survives case folding before each capital in a unit. It has a tab, which tidy
// text doesn't. NFD turns the ohm sign into omega, and folding turns the micro sign into mu.
fn tag_unit_capitals(text: Str) -> Text {
  var tagged = "", place = Place.elsewhere
  for c in unicode.nfd(text).chars {
    place = place.next(c)
    if place is :in_unit and unicode.lower_char(c) != c { tagged.add("\t{Int(c)}") }
    tagged.push_char(c)
  }

  tagged
}

expect tidy("\u{200b} نیم\u{200c}فاصله\u{a0}\u{a0}⚠\u{fe0f} ") == "نیم\u{200c}فاصله ⚠\u{fe0f}"
