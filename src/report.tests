import ./samples { book_of, pages_of }

fn numbered(source: Str) -> Text { numbered_list(book_of(source), source) }

test "the numbered list draws the same sheets, and has nothing left to number" (seed: Int) {
  source = samples.source(seed)
  fixed = numbered(source)
  expect pages_of(fixed) == pages_of(source)
  expect book_of(fixed).process.activities[1..].all(step => step.fixed is not none)
  expect numbered(fixed) == fixed
}

test "a number goes directly before its title, and every other byte stays" {
  start = each("- ", "*\t ", "\u{feff}- ", "\u{200b}-\u{ad}\u{a0}\u{200b} \u{3000}")
  title = each("Top", "\u{200b}Top", "\u{fe0f}[A] Öl", "[A1", "retired: jig", "\u{301}", "- x")
  end = each("", "\n", " \r\n\r\n", "\r", "\n# - Step\n")
  expect numbered("{start}{title}{end}") == "{start}[A0] {title}{end}"
  expect pages_of("{start}[A0] {title}{end}") == pages_of("{start}{title}{end}")
  expect numbered("{start}[A0]{title}{end}") == "{start}[A0]{title}{end}"
}

test "numbering changes no title, whatever it is" (first: Text, second: Text) {
  source = "- Top\n - {first}\n - {second}"
  pages = pages_of(source) catch _ { return }
  expect pages_of(numbered(source)) == pages
}
