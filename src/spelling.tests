import ./outline { names_in }

test "case and spacing don't make a new arrow" {
  expect names_in("Work  order, work ORDER, Öl, öl") == ["Work order", "Öl"]
}

// `small_too` and `capital_too` are other ways to type the same thing.
table Glyph  | small: Str | small_too: Str | capital: Str | capital_too: Str {
  digit      | "5"        | "5"            | "5"          | "5"
  wide_digit | "５"       | "５"           | "５"         | "５"
  space      | " "        | "\u{a0} "      | " "          | "\u{202f}"
  slash      | "/"        | "/"            | "/"          | "/"
  uncased    | "本"       | "本"           | "本"         | "本"
  latin      | "m"        | "m\u{ad}"      | "M"          | "\u{200b}M"
  mu         | "\u{3bc}"  | "\u{b5}"       | "\u{39c}"    | "\u{39c}"
  omega      | "ω"        | "ω"            | "\u{3a9}"    | "\u{2126}"
  accented   | "\u{e5}"   | "a\u{30a}"     | "\u{c5}"     | "\u{212b}"
  marked     | "q\u{307}" | "q\u{307}"     | "Q\u{307}"   | "Q\u{307}"
  ligature   | "fi"       | "\u{fb01}"     | "FI"         | "FI"
}

data Typed { glyph: Glyph, is_capital: Bool }

// Looks back past letters, and then past spaces.
fn follows_digit(before: [Typed]) -> Bool {
  start = before.find_last_where(typed => typed.glyph is :digit | :wide_digit | :space | :slash)
    else return false
  before[..start + 1].last_where(typed => typed.glyph is not :space)?.glyph
    is some(:digit | :wide_digit)
}

test "a letter's case makes a new name just if its run follows a digit" (rest: List<Typed>) {
  name = [Typed { glyph: each(Glyph.digit, Glyph.latin), is_capital: false }] + rest
  usual = name.map(typed => if typed.is_capital { typed.glyph.capital } else { typed.glyph.small })
  for at, changed in name {
    var recased = copy name
    recased[at].is_capital = not changed.is_capital
    other = recased.map(typed => if typed.is_capital {
      typed.glyph.capital_too
    } else {
      typed.glyph.small_too
    })

    is_new = changed.glyph.small != changed.glyph.capital and follows_digit(name[..at])
    expect names_in("x{usual.join("")}, X{other.join("")}").size == if is_new { 2 } else { 1 }
  }
}

test "after a digit, no capital of any alphabet is taken for its small letter" {
  for pair in unicode.case_pairs().chunks(2) {
    [capital, small] = pair.filter_map(code => Char.of(u32(code))) else panic("it's a pair")
    if unicode.is_letter(capital) and unicode.is_lower(small) and not unicode.is_lower(capital) {
      expect names_in("5 {capital}, 5 {small}").size == 2
    }
  }
}
