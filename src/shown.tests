import ./book { Book }
import ./outline
import ./page

const source = """
  - Make
    - [A7] Cut <R&D> "tube" to the length that the drawing gives
      - Saw
    - Pack
  """

fn drawn() -> Text { page.render_all(Book.new(outline.parse(source)))[1].svg }

test "a title is read whole, however it's wrapped" {
  expect Shown.new(drawn()).titles.values()
    == ["cut <r&d> \"tube\" to the length that the drawing gives", "pack"]
}

test "stamps and an editor's way of writing make no difference" {
  svg = drawn()
  edited = each(
    svg.replace("</svg>", "<g><text>Approved</text></g></svg>"),
    svg.replace("</g></g>", "</g><text>Approved</text></g>"),
    svg.replace("><", ">\n  <").replace("<g ", "<g\n   style=\"opacity:1\" "),
    svg.replace("stroke-width=\"2\"/>", "stroke-width=\"2\"></rect>").replace("<path", "<rect"),
    svg.replace(">Pack<", "><tspan>Pa</tspan><!-- kerned --><tspan>ck</tspan><"),
    svg.replace("&quot;", "\"").replace("&#39;", "'"),
  )

  expect Shown.new(edited) == Shown.new(svg)
}

test "any text can be read" (start: Size, junk: Text) {
  svg = drawn()
  _ = Shown.new(svg.first_bytes(start % svg.size) + junk)
}
