// Lays out one sheet's boxes, lines and labels.
import ./arrows { Role }
import ./book { Book, Sheet }
import ./geometry { Axis, Point, Rect, Span, axis_of }
import ./labels { Caption, Label, Labels }
import ./routes { End, Route, Track }
import ./ruler { Plan, Ruler, label_inset, label_offset }
import ./seating { Seating }
import ./wiring { Wiring }

pub data PlacedBox { rect: Rect, caption: Caption }
pub data Line { from: End, to: End, points: List<Point> }

// `role` is the side that the label is on, of a box or of the whole sheet.
pub data PlacedLabel { label: Label, rect: Rect, role: Role, at: End }

// A ring around the end of an arrow that has no match, or the stub of one that was lost.
pub type Mark = ring(Point) | stub(start: Point, cross: Point)

pub data Diagram {
  width: Int,
  height: Int,
  boxes: List<PlacedBox>,
  lines: List<Line>,
  labels: List<PlacedLabel>,
  marks: List<Mark>,
}

type Grid { plan: Plan, x: Ruler, y: Ruler, boxes: List<PlacedBox> }
  claim @boxes.size == @x.boxes.size and @boxes.size == @y.boxes.size
  claim every at, box in @boxes { box.rect.x == @x.boxes[at] and box.rect.y == @y.boxes[at] }
  claim @x.is_right(@plan.wiring) and @y.is_right(@plan.wiring)

// Whether a line's end, if it's at a port, meets that box on the side of the port's role. `outer`
// is the line's next point from there.
pub spec fn meets_side(
  wiring: Wiring,
  boxes: [PlacedBox],
  end: End,
  tip: Point,
  outer: Point,
) -> Bool {
  :port(id) = end else return true
  wiring.ports.get(id) is some(port)
    and boxes.get(port.box) is some(box)
    and box.rect.is_met(port.arrow.role, outer, tip)
}

pub spec fn Line.meets_sides(self, wiring: Wiring, boxes: [PlacedBox]) -> Bool {
  last = @points.size - 1
  last > 0
    and meets_side(wiring, boxes, @from, @points[0], @points[1])
    and meets_side(wiring, boxes, @to, @points[last], @points[last - 1])
}

pub fn Diagram.new(book: Book, sheet: Sheet) -> Diagram {
  // Every arrow meets the side that belongs to its role.
  claim every line in result.lines { line.meets_sides(sheet.wiring, result.boxes) }

  // There's a line between just the ends that the wiring joins.
  claim every from: End {
    every to: End {
      routes.are_joined(sheet.wiring, from, to)
        == any line in result.lines { line.from == from and line.to == to }
    }
  }

  // The boxes go down the diagonal, so none overlaps another.
  claim result.boxes.size == sheet.boxes.size
  claim every at, box in result.boxes {
    every earlier in result.boxes[..at] {
      earlier.rect.x.to < box.rect.x.from and earlier.rect.y.to < box.rect.y.from
    }
  }

  planned = routes.plan(sheet.wiring)
  plan = Plan {
    wiring: sheet.wiring,
    seating: Seating.new(sheet.boxes.size, sheet.wiring, planned),
    labels: Labels.new(book, sheet),
    edge_tracks: routes.edge_tracks(sheet.wiring),
  }

  grid = Grid.new(plan)
  placed_labels = grid.place_labels()
  Diagram {
    width: grid.x.length,
    height: grid.y.length,
    boxes: grid.boxes,
    lines: planned.map(route => grid.trace_route(route)),
    marks: placed_labels
      .filter(placed => placed.label.is_marked)
      .map(placed => grid.mark(placed.at)),
    labels: placed_labels,
  }
}

fn Grid.new(take plan: Plan) -> Grid {
  proved require plan.seating.suits(plan.wiring)
  claim result.plan.wiring == old plan.wiring and result.boxes.size == old plan.labels.captions.size

  (x, y) = (Ruler.new(plan, :x), Ruler.new(plan, :y))
  captions = plan.labels.captions
  boxes = List.filled_by(captions.size, box => PlacedBox {
    rect: Rect { x: x.boxes[box], y: y.boxes[box] },
    caption: captions[box],
  })

  Grid { plan, x, y, boxes }
}

// The x of a vertical track, or the y of a horizontal one.
fn Grid.position(self, track: Track, axis: Axis) -> Int {
  claim ruler.is_placed(@plan.wiring, if axis is :x { @x.boxes } else { @y.boxes }, track, result)

  if axis is :x { @x.tracks[track] } else { @y.tracks[track] }
}

fn Grid.position_at(self, end: End) -> Int {
  (_, role) = @side_at(end)
  track = match end {
    :port(id) => Track.port(id)
    :edge(index) => @plan.edge_tracks[index]
  }

  @position(track, axis_of(role).other())
}

// The box or the sheet's edge that a line ends on, and which side of it.
fn Grid.side_at(self, end: End) -> (Rect, Role) {
  match end {
    :port(id) => (@boxes[@plan.wiring.ports[id].box].rect, @plan.wiring.ports[id].arrow.role)
    :edge(index) => (Rect { x: @x.edges, y: @y.edges }, @plan.wiring.outside[index].arrow.role)
  }
}

fn Grid.trace_route(self, route: Route) -> Line {
  proved require routes.is_sound(@plan.wiring, route)
  claim result.from == route.from
    and result.to == route.to
    and result.meets_sides(@plan.wiring, @boxes)

  (source, source_role) = @side_at(route.from)
  (target, target_role) = @side_at(route.to)
  var heading = axis_of(source_role), along = @position(route.tracks[0], heading.other())
  var at = source.point_off(source_role, along, 0)
  var points: List<Point> = [at]
  for turn in 1..route.tracks.size {
    invariant points.size == turn and points[turn - 1] == at
    invariant (heading == axis_of(source_role)) == (turn % 2 == 1)
    invariant along == if heading is :x { at.y } else { at.x }
    invariant @is_on(route.tracks[turn - 1], heading.other(), at)
    invariant if turn > 1 {
      @is_on(route.tracks[turn - 2], heading, at)
    } else {
      at == source.point_off(source_role, along, 0)
    }

    invariant if turn > 1 {
      meets_side(@plan.wiring, @boxes, route.from, points[0], points[1])
    }

    along = @position(route.tracks[turn], heading)
    if heading is :x { at.x = along } else { at.y = along }
    heading = heading.other()
    points.push(at)
  }

  points.push(target.point_off(target_role, along, 0))
  Line { from: route.from, to: route.to, points }
}

// Whether a point's coordinate on one axis is where a track may be.
spec fn Grid.is_on(self, track: Track, axis: Axis, point: Point) -> Bool {
  match axis {
    :x => ruler.is_placed(@plan.wiring, @x.boxes, track, point.x)
    :y => ruler.is_placed(@plan.wiring, @y.boxes, track, point.y)
  }
}

fn Grid.mark(self, at: End) -> Mark {
  (owner, role) = @side_at(at)
  line = @position_at(at)
  match at {
    :port(_) => :ring(owner.point_off(role, line, 7))
    :edge(index) if @plan.wiring.outside[index].ports.is_empty() =>
      :stub(owner.point_off(role, line, 10), owner.point_off(role, line, -20))
    :edge(_) => :ring(owner.point_off(role, line, if role is :output { -5 } else { 4 }))
  }
}

fn Grid.place_labels(self) -> List<PlacedLabel> {
  var placed = List<PlacedLabel>()
  for id, at_port in @plan.labels.at_ports {
    if at_port is some(label) { placed.push(@place_label(label, :port(id))) }
  }

  for index, label in @plan.labels.at_edge { placed.push(@place_label(label, :edge(index))) }

  placed
}

fn Grid.place_label(self, label: Label, at: End) -> PlacedLabel {
  (owner, role) = @side_at(at)
  axis = axis_of(role)
  (line, breadth) = (@position_at(at), label.extent(axis.other()))
  start = if at is :edge(_) {
    line - breadth / 2
  } else if axis is :y {
    line + label_offset
  } else {
    line - label_offset - breadth
  }

  rect = owner.rect_off(role, Span.of(start, breadth), label_inset, label.extent(axis))
  PlacedLabel { label, rect, role, at }
}
