fn rule(name: Str) -> Arrow { Arrow { role: :rule, name } }

const record = Bundles { members: Map.of_pairs([("Record", ["Drawings", "Limits"])]) }

test "a bundle matches its parts, whichever side has it" {
  expect compare([rule("Record")], [rule("Limits"), rule("Drawings")], record).is_empty()
  expect compare([rule("Limits"), rule("Drawings")], [rule("Record")], record).is_empty()
}

test "the part of a bundle that's missing is a difference" {
  expect compare([rule("Record")], [rule("Limits")], record).keys() == [:lost(rule("Drawings"))]
  expect compare([rule("Limits")], [rule("Record")], record).keys() == [:added(rule("Drawings"))]
}

test "an arrow that changes its role is lost in one and added in the other" {
  input = Arrow { role: :input, name: "Limits" }
  expect compare([rule("Limits")], [input], record).keys() == [:lost(rule("Limits")), :added(input)]
}
