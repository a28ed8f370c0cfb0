test "numbers stay distinct past the ninth step" {
  source = "- Top\n" + " - Step\n  - Below\n".repeat(11)
  numbers = all_nodes(outline.parse(source).activities).map(node => node.number())
  expect numbers[..4] == ["A0", "A1", "A1.1", "A2"] and numbers[21..] == ["A11", "A11.1"]
  expect Set.of(numbers).size == 23
}

test "different paths have different numbers" (first: List<Position>, second: List<Position>) {
  expect (Node { id: top, path: first }.number() == Node { id: top, path: second }.number())
    == (first == second)
}

fn numbers_in(source: Str) -> List<Text> {
  all_nodes(outline.parse(source).activities).map(node => node.number())
}

test "steps without a number count on from the highest fixed one" {
  expect numbers_in("- Top\n - a\n  - b\n - [A7] c\n  - d\n  - [A7.4] e\n - [A2] f\n - g")
    == ["A0", "A8", "A8.1", "A7", "A7.5", "A7.4", "A2", "A9"]
}

test "a retired number is never given, even if its line comes after the steps" {
  expect numbers_in("- Top\n - a\n - [A2] b\n  retired: A2.5\n  - c\n retired: A4, A1")
    == ["A0", "A5", "A2", "A2.6"]
}
