// Measures and wraps text. An SVG file can't ask its viewer how wide a word is, so the sheets ask
// for Helvetica or a font with the same widths.
import unicode
import unicode/wrapping

pub table Style | size: Int | line_height: Int {
  label         | 13        | 15
  title         | 16        | 19
  note          | 14        | 20
  heading       | 24        | 30
}

pub data Block { lines: List<Text>, width: Size, height: Size }

// Helvetica's widths from the space to the tilde, in thousandths of the font's size.
const ascii_widths = [
  278, 278, 355, 556, 556, 889, 667, 191, 333, 333, 389, 584, 278, 333, 278, 278,
  556, 556, 556, 556, 556, 556, 556, 556, 556, 556, 278, 278, 584, 584, 584, 556,
  1015, 667, 667, 722, 722, 667, 611, 778, 722, 278, 500, 667, 556, 833, 722, 778,
  667, 778, 722, 667, 611, 722, 667, 944, 667, 667, 611, 278, 278, 278, 469, 556,
  333, 556, 556, 500, 556, 556, 278, 556, 556, 222, 222, 500, 222, 833, 556, 556,
  556, 556, 333, 500, 278, 556, 500, 722, 500, 500, 500, 334, 260, 334, 584,
]

// The rest get an estimate that's usually too generous. These are up to a whole em wide.
const wide_letters = "ÆæŒœ¼½¾—…‰™←→"
const width_per_column = 800

pub fn width(text: Str, style: Style) -> Int { (thousandths(text) * style.size).ceil_div(1000) }

fn thousandths(text: Str) -> Int {
  var total = 0
  for c in unicode.nfd(text).chars {
    total += if c is ' '..='~' {
      ascii_widths[Int(c) - 32]
    } else if wide_letters.chars.has(c) {
      1000
    } else {
      unicode.char_width(c) * width_per_column
    }
  }

  total
}

// A word is never split, so the block is wider than `max_width` if one of its words is.
pub fn wrap(text: Str, style: Style, max_width: Int) -> Block {
  if text.is_empty() { return Block { lines: [], width: 0, height: 0 } }
  lines =
    wrapping.at_spaces(text, F64(max_width * 1000 / style.size), word => F64(thousandths(word)))
  Block {
    width: lines.map(line => width(line, style)).max() else 0,
    height: lines.size * style.line_height,
    lines,
  }
}
