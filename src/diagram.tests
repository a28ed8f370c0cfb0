import ./samples { book_of }

fn each_diagram(seed: Int, check: fn(Sheet, Diagram)) {
  book = book_of(samples.source(seed))
  for sheet in [book.overview] + book.details.values() { check(sheet, Diagram.new(book, sheet)) }
}

fn span_between(a: Int, b: Int) -> Span { Span { from: min(a, b), to: max(a, b) } }

fn segments(line: Line) -> List<Rect> {
  List.filled_by(line.points.size - 1, at => {
    (a, b) = (line.points[at], line.points[at + 1])
    Rect { x: span_between(a.x, b.x), y: span_between(a.y, b.y) }
  })
}

fn overlaps(a: Rect, b: Rect) -> Bool {
  a.x.from < b.x.to and b.x.from < a.x.to and a.y.from < b.y.to and b.y.from < a.y.to
}

test "boxes go down the diagonal, and nothing hides a box or a label" (seed: Int) {
  each_diagram(seed, (_, diagram) => {
    boxes = diagram.boxes.map(box => box.rect)
    for at in 1..boxes.size {
      expect boxes[at - 1].x.to < boxes[at].x.from and boxes[at - 1].y.to < boxes[at].y.from
    }

    solids = boxes + diagram.labels.map(placed => placed.rect)
    pieces = diagram.lines.flat_map(line => segments(line))
    expect pieces.all(piece => (piece.x.length() == 0) != (piece.y.length() == 0))
    for at, solid in solids {
      expect not solids[..at].any(other => overlaps(solid, other))
      expect not pieces.any(piece => overlaps(solid, piece))
    }

    for rect in solids + pieces {
      expect 0 <= rect.x.from and rect.x.to <= diagram.width
      expect 0 <= rect.y.from and rect.y.to <= diagram.height
    }
  })
}

test "a lost arrow's stub touches no line, box or label" (seed: Int) {
  each_diagram(seed, (sheet, diagram) => {
    others = diagram.boxes.map(box => box.rect)
      + diagram.labels.map(placed => placed.rect)
      + diagram.lines.flat_map(line => segments(line))
    var stubs = 0
    for placed in diagram.marks {
      :stub(start, cross) = placed else continue
      (x, y) = (span_between(start.x, cross.x), span_between(start.y, cross.y))
      around = Rect {
        x: Span.of(x.from - 5, x.length() + 10),
        y: Span.of(y.from - 5, y.length() + 10),
      }

      expect not others.any(other => overlaps(around, other))
      stubs += 1
    }

    expect stubs == sheet.findings.count((difference, _) => difference is :lost(_))
  })
}

test "feedback passes over the boxes to a rule, and otherwise under them" (seed: Int) {
  each_diagram(seed, (sheet, diagram) => {
    for line in diagram.lines {
      (:port(from), :port(to)) = (line.from, line.to) else continue
      (source, target) = (sheet.wiring.ports[from], sheet.wiring.ports[to])
      leftward = List
        .filled_by(line.points.size - 1, at => at + 1)
        .filter(at => line.points[at].x < line.points[at - 1].x)
      expect leftward.size == if target.box < source.box { 1 } else { 0 }
      for at in leftward {
        if target.arrow.role is :rule {
          expect line.points[at].y < diagram.boxes[target.box].rect.y.from
        } else {
          expect line.points[at].y > diagram.boxes[source.box].rect.y.to
        }
      }
    }
  })
}
