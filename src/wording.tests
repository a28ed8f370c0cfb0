// Each form reads back as it was written.

test "a heading gives its number, whatever its title is" (title: Text) {
  expect number_in_heading(heading("A2.1", title)) == "A2.1"
}

test "a warning gives its count, up to 999" {
  count = each(1, 2, 999)
  expect count_in_warning(warning(count)) == count
}

test "a tooltip's ends are among its readings, whatever their names are" (from: Arrow, to: Arrow) {
  words = tooltip(line_end(outside, from), line_end("A1", to))
  expect read_tooltip(words, Set.of([from.name, to.name]))
    .has((LineEnd { owner: outside, arrow: from }, LineEnd { owner: "A1", arrow: to }))
}

test "a difference's note gives that difference" (difference: Difference, all: Set<Difference>) {
  expect read_note(difference_note("D7", sentence(difference, "A3", all)))
    == :difference("A3", difference)
}

test "a bundle's note gives its definition" (name: Text, members: List<Text>) {
  expect read_note(bundle_note(name, members)) == :bundle(definition(name, members))
}
