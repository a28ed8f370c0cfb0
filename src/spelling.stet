// Treats text as it looks. What's pasted from a web page or a word processor may have spaces that
// aren't ASCII, and invisible characters such as soft hyphens.
import unicode

pub fn without_invisible(text: Str) -> Text {
  unicode.split_where(text, c => unicode.is_default_ignorable(c)).join("")
}

// Returns the spaces and invisible characters that a text begins with, and then the rest.
pub fn cut_margin(text: Str) -> (Str, Str) {
  unicode.split_prefix_where(text, c => c.is_space() or unicode.is_default_ignorable(c))
}

pub fn looks_empty(text: Str) -> Bool { cut_margin(text).1.is_empty() }

// Puts one plain space between words. A word keeps its invisible characters, since in Persian or an
// emoji they change how their neighbors are drawn.
pub fn tidy(text: Str) -> Text {
  unicode.words(text).filter(word => not looks_empty(word)).join(" ")
}

// Texts have the same key if they differ only in case, spacing or invisible characters.
pub fn key(text: Str) -> Text { unicode.name_key(without_invisible(tidy(text))) }

expect tidy("\u{200b} نیم\u{200c}فاصله\u{a0}\u{a0}⚠\u{fe0f} ") == "نیم\u{200c}فاصله ⚠\u{fe0f}"
