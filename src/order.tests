type Step = Int where 0 <= it < 6

test "steps move after what feeds them, and a loop keeps the author's order" {
  expect flow_order([]).is_empty()
  expect flow_order([[], [], []]) == [0, 1, 2]
  expect flow_order([[], [0], [1]]) == [2, 1, 0]
  expect flow_order([[2], [], [0]]) == [0, 1, 2]
  expect flow_order([[1], [0], [1]]) == [0, 2, 1]
}

fn leads_to(edges: [(Step, Step)], from: Int, to: Int) -> Bool {
  var reached: List<Int> = [from]
  for _ in 0..6 {
    for (a, b) in edges {
      if reached.has(a) { reached.push_unique(b) }
    }
  }

  reached.has(to)
}

test "no step is lost, and an arrow only runs backward in a loop" (edges: List<(Step, Step)>) {
  var feeds = List.filled(6, List<Int>())
  for (from, to) in edges { feeds[from].push(to) }

  order = flow_order(feeds)
  expect order.sorted() == [0, 1, 2, 3, 4, 5]
  for (from, to) in edges {
    is_backward = (order.find(from) else panic("lost")) > (order.find(to) else panic("lost"))
    expect is_backward == (from > to and leads_to(edges, to, from))
  }

  if edges.all(((from, to)) => from <= to or leads_to(edges, to, from)) { expect order.is_sorted() }
}
