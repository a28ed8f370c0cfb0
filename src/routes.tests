import ./outline
import ./samples { book_of }

fn tracks_on(source: Str) -> List<List<Track>> {
  plan(book_of(source).details[outline.top].wiring).map(route => route.tracks)
}

test "feedback goes over the row to a rule, and under it to an input or equipment" {
  tracks = tracks_on("""
    - Top
      - A
        input: back
        rule: back
        equipment: back
        output: on
      - B
        rule: on
        output: back
    """)

  expect tracks == [
    [:port(3), :port(4)],
    [:port(5), :trunk(5), :under(5), :riser(0), :port(0)],
    [:port(5), :trunk(5), :over(5), :port(1)],
    [:port(5), :trunk(5), :under(5), :port(2)],
  ]
}

test "a shared outside arrow crosses the edge once" {
  expect tracks_on("- Top\n - A\n  rule: x\n - B\n  rule: x")
    == [[:port(0)], [:port(0), :bus(0), :port(1)]]
  expect tracks_on("- Top\n - A\n  output: x\n - B\n  output: x")
    == [[:port(0), :bus(0), :port(1)], [:port(1)]]
}

test "outside arrows that share a port each get a track" {
  expect tracks_on("bundle kit: x, y\n- Top\n input: x\n - A\n  input: kit")
    == [[:spare(0), :bus(0), :port(0)], [:spare(1), :bus(1), :port(0)]]
}
