import ./outline

fn labels_on(source: Str) -> Labels {
  book = Book.new(outline.parse(source))
  Labels.new(book, book.details[outline.top])
}

test "a line is named where it starts, and where a bundle changes its name" {
  labels = labels_on("""
    bundle kit: tube, clamp
    - Top
      - A
        input: stock
        output: kit, scrap
      - B
        input: kit
      - C
        input: tube
    """)

  expect labels.at_ports.map(at_port => at_port.map(found => found.name.lines[0]) else "")
    == ["", "kit", "", "", "tube"]
  expect labels.at_edge.map(found => found.name.lines[0]) == ["stock", "scrap"]
  expect labels.captions.map(caption => caption.number) == ["A1", "A2", "A3"]
}
