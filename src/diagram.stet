// Lays out one sheet's boxes, lines and labels.
import ./arrows { Role }
import ./book { Book, Sheet }
import ./geometry { Axis, Point, Rect, Span, axis_of }
import ./labels { Caption, Label, Labels }
import ./routes { End, Route, Track }
import ./ruler { Plan, Ruler, label_inset, label_offset }
import ./seating { Seating }

pub data PlacedBox { rect: Rect, caption: Caption }
pub data Line { from: End, to: End, points: List<Point> }

// `role` is the side that the label is on, of a box or of the whole sheet.
pub data PlacedLabel { label: Label, rect: Rect, role: Role, at: End }

// A ring around the end of an arrow that has no match, or the stub of one that was lost.
pub type Mark = ring(Point) | stub(start: Point, cross: Point)

pub data Diagram {
  width: Int,
  height: Int,
  boxes: List<PlacedBox>,
  lines: List<Line>,
  labels: List<PlacedLabel>,
  marks: List<Mark>,
}

type Grid { plan: Plan, x: Ruler, y: Ruler }

pub fn Diagram.new(book: Book, sheet: Sheet) -> Diagram {
  planned = routes.plan(sheet.wiring)
  plan = Plan {
    wiring: sheet.wiring,
    seating: Seating.new(sheet.boxes.size, sheet.wiring, planned),
    labels: Labels.new(book, sheet),
    edge_tracks: routes.edge_tracks(sheet.wiring),
  }

  grid = Grid { x: Ruler.new(plan, :x), y: Ruler.new(plan, :y), plan }
  captions = grid.plan.labels.captions
  placed_labels = grid.place_labels()
  Diagram {
    width: grid.x.length,
    height: grid.y.length,
    boxes: List.filled_by(captions.size, box => PlacedBox {
      rect: grid.box(box),
      caption: captions[box],
    }),
    lines: planned.map(route => grid.trace_route(route)),
    marks: placed_labels
      .filter(placed => placed.label.is_marked)
      .map(placed => grid.mark(placed.at)),
    labels: placed_labels,
  }
}

fn Grid.box(self, box: Size) -> Rect { Rect { x: @x.boxes[box], y: @y.boxes[box] } }

// The x of a vertical track, or the y of a horizontal one.
fn Grid.position(self, track: Track) -> Int {
  @x.tracks.get(track) else @y.tracks.get(track) else panic("every track in use has a place")
}

fn Grid.position_at(self, end: End) -> Int {
  match end {
    :port(id) => @position(:port(id))
    :edge(index) => @position(@plan.edge_tracks[index])
  }
}

// The box or the sheet's edge that a line ends on, and which side of it.
fn Grid.side_at(self, end: End) -> (Rect, Role) {
  match end {
    :port(id) => (@box(@plan.wiring.ports[id].box), @plan.wiring.ports[id].arrow.role)
    :edge(index) => (Rect { x: @x.edges, y: @y.edges }, @plan.wiring.outside[index].arrow.role)
  }
}

fn Grid.trace_route(self, route: Route) -> Line {
  (source, source_role) = @side_at(route.from)
  (target, target_role) = @side_at(route.to)
  positions = route.tracks.map(track => @position(track))

  var at = source.point_off(source_role, positions[0], 0), heading = axis_of(source_role)
  var points: List<Point> = [at]
  for position in positions[1..] {
    if heading is :x { at.x = position } else { at.y = position }
    heading = heading.other()
    points.push(at)
  }

  tip = target.point_off(target_role, positions[positions.size - 1], 0)
  points.push(tip)

  // A wrong picture could be filed as a quality record, so it's better to draw none.
  leaves_right = route.from is :edge(_) or source.is_met(source_role, points[1], points[0])
  arrives_right = route.to is :edge(_) or target.is_met(target_role, at, tip)
  if not (leaves_right and arrives_right) { panic("an arrow misses the side of its role") }

  Line { from: route.from, to: route.to, points }
}

fn Grid.mark(self, at: End) -> Mark {
  (owner, role) = @side_at(at)
  line = @position_at(at)
  match at {
    :port(_) => :ring(owner.point_off(role, line, 7))
    :edge(index) if @plan.wiring.outside[index].ports.is_empty() =>
      :stub(owner.point_off(role, line, 10), owner.point_off(role, line, -20))
    :edge(_) => :ring(owner.point_off(role, line, if role is :output { -5 } else { 4 }))
  }
}

fn Grid.place_labels(self) -> List<PlacedLabel> {
  var placed = List<PlacedLabel>()
  for id, at_port in @plan.labels.at_ports {
    if at_port is some(label) { placed.push(@place_label(label, :port(id))) }
  }

  for index, label in @plan.labels.at_edge { placed.push(@place_label(label, :edge(index))) }

  placed
}

fn Grid.place_label(self, label: Label, at: End) -> PlacedLabel {
  (owner, role) = @side_at(at)
  axis = axis_of(role)
  (line, breadth) = (@position_at(at), label.extent(axis.other()))
  start = if at is :edge(_) {
    line - breadth / 2
  } else if axis is :y {
    line + label_offset
  } else {
    line - label_offset - breadth
  }

  rect = owner.rect_off(role, Span.of(start, breadth), label_inset, label.extent(axis))
  PlacedLabel { label, rect, role, at }
}
