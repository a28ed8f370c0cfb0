import ./outline { top }

// Describes each line on the top activity's detail sheet.
fn lines_on(source: Str) -> List<Text> {
  process = outline.parse(source)
  parent = process.activities[top]
  boxes = parent.steps.map(id => process.activities[id])
  wiring = connect(boxes, process.bundles.expand_all(parent.arrows.keys()), process.bundles)
  ends =
    wiring.ports.map(port => "{boxes[port.box].title}.{port.arrow.role.name}.{port.arrow.name}")
  wiring.links.map(link => "{ends[link.from]} > {ends[link.to]}")
    + wiring.outside.map(edge => "{edge.arrow.name} | {edge.ports.map(id => ends[id]).join(" ")}")
}

test "an output forks to every box that takes it, and the rest cross the edge" {
  expect lines_on("""
    - Top
      - A
        rule: plan
        output: x, scrap
      - B
        input: x
        rule: plan
      - C
        equipment: x
    """)
    == [
      "A.output.x > B.input.x",
      "A.output.x > C.equipment.x",
      "plan | A.rule.plan B.rule.plan",
      "scrap | A.output.scrap",
    ]
}

test "an arrow that's used inside also crosses the edge if the parent has it" {
  expect lines_on("- Top\n input: x\n output: x\n - A\n  output: x\n - B\n  input: x")
    == ["A.output.x > B.input.x", "x | A.output.x", "x | B.input.x"]
}

test "a box doesn't feed itself" {
  expect lines_on("- Top\n - A\n  input: x\n  output: x") == ["x | A.input.x", "x | A.output.x"]
}

test "what boxes only pass on crosses the edge at each of them, and they stay linked" {
  source = "- Top\n - A\n  input: x\n  output: x\n - B\n  rule: x\n  output: x\n"
  expect lines_on(source) == [
    "A.output.x > B.rule.x",
    "B.output.x > A.input.x",
    "x | A.input.x",
    "x | A.output.x B.output.x",
    "x | B.rule.x",
  ]
}

test "a bundle connects to its parts, and what's left over crosses the edge" {
  expect lines_on("bundle kit: x, y\n- Top\n - A\n  output: kit\n - B\n  input: x")
    == ["A.output.kit > B.input.x", "y | A.output.kit"]
  expect lines_on("bundle kit: x, y\n- Top\n - A\n  output: x\n - B\n  input: kit")
    == ["A.output.x > B.input.kit", "y | B.input.kit"]
}

test "a bundle splits at the edge only if the parent has just some of it" {
  source = "bundle kit: x, y\n- Top\n - A\n  input: kit\n"
  expect lines_on(source) == ["kit | A.input.kit"]
  expect lines_on("{source} input: x, y") == ["kit | A.input.kit"]
  expect lines_on("{source} input: x") == ["x | A.input.kit", "y | A.input.kit"]
}
