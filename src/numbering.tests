test "numbers stay distinct past the ninth step" {
  source = "- Top\n" + " - Step\n  - Below\n".repeat(11)
  numbers = all_nodes(outline.parse(source).activities).map(node => node.number())
  expect numbers[..4] == ["A0", "A1", "A1.1", "A2"] and numbers[21..] == ["A11", "A11.1"]
  expect Set.of(numbers).size == 23
}

test "different paths have different numbers" (first: List<Size>, second: List<Size>) {
  expect (Node { id: top, path: first }.number() == Node { id: top, path: second }.number())
    == (first == second)
}
