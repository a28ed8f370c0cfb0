import ./samples { pages_of }

const source = """
  bundle Kit: Nut, Bolt
  - Make
    - [A7] Cut <R&D> "tube" to the length that the drawing gives
      input: Kit, DC → AC
      - Saw
        input: Nut, DC → AC
        rule: Plan
    - Pack
  """

fn drawn() -> Text { pages_of(source)[1].svg }

test "a title is read whole, however it's wrapped" {
  expect Shown.new(drawn()).boxes.map(box => box.title)
    == ["cut <r&d> \"tube\" to the length that the drawing gives", "pack"]
}

test "a box's arrows and marks are read from the tooltips and the notes" {
  shown = Shown.new(drawn())
  arrows = Set.of(["nut", "bolt", "dc → ac"].map(name => Arrow { role: :input, name }))
  listed = Listed { arrows, bundles: Bundles {} }
  expect shown.arrows_on("A7", listed) == arrows
  expect shown.marked_on("A7").keys()
    == [:lost(Arrow { role: :input, name: "bolt" }), :added(Arrow { role: :rule, name: "plan" })]
  expect shown.arrows_on("A8", listed).is_empty() and shown.marked_on("A8").is_empty()
}

test "stamps and an editor's way of writing make no difference" {
  svg = drawn()
  edited = each(
    svg.replace("</svg>", "<g><text>Approved</text></g></svg>"),
    svg.replace("</g></g>", "</g><text>Approved</text></g>"),
    svg.replace("><", ">\n  <").replace("<g ", "<g\n   style=\"opacity:1\" "),
    svg
      .replace("stroke-width=\"2\"/>", "stroke-width=\"2\"></rect>")
      .replace("</rect><polygon", "</path><polygon"),
    svg.replace(">Pack<", "><tspan>Pa</tspan><!-- kerned --><tspan>ck</tspan><"),
    svg.replace("&quot;", "\"").replace("&#39;", "'"),
  )

  expect Shown.new(edited) == Shown.new(svg)
}

test "any text can be read" (start: Size, junk: Text) {
  svg = drawn()
  _ = Shown.new(svg.first_bytes(start % svg.size) + junk)
}
