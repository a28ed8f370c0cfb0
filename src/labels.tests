import ./outline
import ./samples { book_of }

fn labels_on(source: Str) -> Labels {
  book = book_of(source)
  Labels.new(book, book.details[outline.top])
}

test "a difference is tagged on the box and on its detail sheet" {
  book = book_of("""
    bundle kit: tube, clamp, cap
    - Top
      input: kit
      rule: plan
      - A
        input: tube
        rule: plan
        output: scrap
    """)

  above = Labels.new(book, book.overview)
  expect above.at_ports.map(at_port => at_port?.tags.lines) == [["D1, D2"], none]
  expect above.captions[0].warning == "3 differences"
  expect not above.at_edge.any(found => found.is_marked)

  below = Labels.new(book, book.details[outline.top])
  expect below.at_edge.map(found => (found.name.lines + found.tags.lines).join(" "))
    == ["tube", "plan", "scrap D3", "clamp D1", "cap D2"]
  expect below.captions[0].warning is none
}

test "a line is named where it starts, and where a bundle changes its name" {
  labels = labels_on("""
    bundle kit: tube, clamp
    - Top
      - A
        input: stock
        output: kit, scrap
      - B
        input: kit
      - C
        input: tube
    """)

  expect labels.at_ports.map(at_port => at_port.map(found => found.name.lines[0]) else "")
    == ["", "kit", "", "", "tube"]
  expect labels.at_edge.map(found => found.name.lines[0]) == ["stock", "scrap"]
  expect labels.captions.map(caption => caption.number) == ["A1", "A2", "A3"]
}
