fn bundles_of(members: [(Text, List<Text>)]) -> Bundles {
  Bundles { members: Map.of_pairs(members) }
}

test "a bundle expands at every depth, and gives each arrow once" {
  bundles =
    bundles_of([("Record", ["Drawings", "Plans", "Limits"]), ("Plans", ["Tests", "Limits"])])
  expect bundles.expand("Record") == ["Drawings", "Limits", "Tests"]
  expect bundles.expand("Drawings") == ["Drawings"]
  expect bundles.find_circular() is none
}

test "a bundle inside itself is found" {
  expect bundles_of([("A", ["B"]), ("B", ["X", "B"])]).find_circular() == "B"
  expect bundles_of([("A", ["B"]), ("B", ["A"])]).find_circular() is not none
}
