import ./outline
import ./samples { book_of }

const source = """
  - Top
    - A
      input: rework, stock
      rule: advice
      output: part, scrap, label, limits
    - B
      input: glue, label, part
      rule: law, limits
      output: rework, pump, advice
  """

fn seat(box: Size, role: Role) -> (List<Text>, List<Track>) {
  wired = book_of(source).details[outline.top].wiring
  side = Seating.new(2, wired, routes.plan(wired)).side(box, role)
  (side.ports.map(id => wired.ports[id].arrow.name), side.tracks)
}

test "ports are ordered by where their lines go" {
  expect seat(0, :input).0 == ["stock", "rework"]
  expect seat(0, :output).0 == ["scrap", "limits", "part", "label"]
  expect seat(1, :input).0 == ["part", "label", "glue"]
  expect seat(1, :rule).0 == ["limits", "law"]
  expect seat(1, :output).0 == ["advice", "pump", "rework"]
}

test "a line to a later box passes below the one to the next box" {
  skipping = "- Top\n - A\n  output: far, near\n - B\n  input: near\n - C\n  input: far"
  wired = book_of(skipping).details[outline.top].wiring
  expect Seating.new(3, wired, routes.plan(wired)).side(0, :output).ports == [1, 0]
}

test "only the tracks that a route uses get a place" {
  expect seat(0, :input).1 == [:riser(0)]
  expect seat(0, :rule).1 == [:over(14)]
  expect seat(0, :output).1 == [:trunk(5), :trunk(3)]
  expect seat(1, :equipment).1 == [:under(12)]
  expect seat(1, :rule).1.is_empty()
}
