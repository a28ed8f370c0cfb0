// Turns a diagram into SVG elements. shown.stet and origin.stet read approved sheets by the
// classes, the ids and the order of these elements, so they still have to take whatever was once
// drawn.
import markup
import ./book { Book, Sheet, file_name }
import ./diagram { Diagram, Line, Mark, PlacedBox, PlacedLabel }
import ./geometry { Point }
import ./lettering { Style }
import ./numbering { Node }
import ./routes { End }
import ./ruler { caption_padding, number_height }
import ./wiring { Link }
import ./wording

// Lines are painted in this order, so where two share a track, the later color shows.
pub table Ink | color: Str {
  difference  | "#d01c1c"
  feedback    | "#8246af"
  input       | "#1b7a4b"
  rule        | "#1d5fb8"
  equipment   | "#96600a"
  plain       | "#1f2a37"
}

pub const link_color = "#0b57d0"
pub const muted_color = "#566272"
const corner_radius = 7
const head_length = 11

pub fn draw(book: Book, sheet: Sheet, diagram: Diagram) -> List<Html> {
  lines = diagram.lines
    .map(line => (ink_of_line(book, sheet, line), line))
    .sorted_by(inked => Int(inked.0))
  lines.map(((ink, line)) => arrow(line.points, ink, tooltip_of(sheet, line)))
    + List.filled_by(sheet.boxes.size, at => box(book, sheet.boxes[at], diagram.boxes[at]))
    + diagram.labels.map(placed => label(placed, ink_at(book, sheet, placed.at)))
    + diagram.marks.map(placed => mark(placed))
}

fn ink_of_line(book: Book, sheet: Sheet, line: Line) -> Ink {
  match (line.from, line.to) {
    (:port(from), :port(to)) if routes.is_feedback(sheet.wiring, Link { from, to }) => :feedback
    (_, :edge(_)) => ink_at(book, sheet, line.to)
    else => ink_at(book, sheet, line.from)
  }
}

fn ink_at(book: Book, sheet: Sheet, end: End) -> Ink {
  :edge(index) = end else return :plain
  outside = sheet.wiring.outside[index]
  if not book.tags_at_edge(sheet, outside).is_empty() { return :difference }
  match outside.arrow.role {
    :input => :input
    :rule => :rule
    :output => :plain
    :equipment => :equipment
  }
}

fn tooltip_of(sheet: Sheet, line: Line) -> Text {
  wording.tooltip(describe_end(sheet, line.from), describe_end(sheet, line.to))
}

fn describe_end(sheet: Sheet, end: End) -> Text {
  match end {
    :port(id) => {
      port = sheet.wiring.ports[id]
      wording.line_end(sheet.boxes[port.box].number(), port.arrow)
    }
    :edge(index) => wording.line_end(wording.outside, sheet.wiring.outside[index].arrow)
  }
}

pub fn arrow(points: [Point], ink: Ink, tooltip: Str) -> Html {
  (before, tip) = (points[points.size - 2], points[points.size - 1])
  base = toward(tip, before, head_length)
  var path = "M{pair(points[0])}"
  for at in 1..points.size - 1 {
    (previous, corner, next) = (points[at - 1], points[at], points[at + 1])
    radius = min(corner_radius, min(distance(previous, corner), distance(corner, next)) / 2)
    path.add(" L{pair(toward(corner, previous, radius))}")
    path.add(" Q{pair(corner)} {pair(toward(corner, next, radius))}")
  }

  path.add(" L{pair(base)}")
  (dx, dy) = ((tip.y - base.y).abs().sign() * 4, (tip.x - base.x).abs().sign() * 4)
  head = "{pair(tip)} {base.x - dx},{base.y - dy} {base.x + dx},{base.y + dy}"
  """
    <g class="arrow"><title>{tooltip}</title><path d="{path}" fill="none" stroke="{ink.color}" stroke-width="2"/><polygon points="{head}" fill="{ink.color}"/></g>

    """
}

fn pair(point: Point) -> Text { "{point.x},{point.y}" }

fn distance(a: Point, b: Point) -> Int { (a.x - b.x).abs() + (a.y - b.y).abs() }

// The two points have to be level, or one above the other.
fn toward(from: Point, to: Point, length: Int) -> Point {
  Point { x: from.x + (to.x - from.x).sign() * length, y: from.y + (to.y - from.y).sign() * length }
}

// A box that has a detail sheet is tinted, and is a link to it.
fn box(book: Book, node: Node, placed: PlacedBox) -> Html {
  (x, y, title) = (placed.rect.x, placed.rect.y, placed.caption.title)
  has_detail = book.details.has(node.id)
  title_at = Point { x: x.middle(), y: y.middle() - (title.height + number_height / 2) / 2 }
  number_at = Point { x: x.to - caption_padding, y: y.to - number_height - 2 }
  (fill, number_color) = if has_detail { ("#e4eefc", link_color) } else { ("#f7f8fa", muted_color) }
  var words: List<Html> = [
    text(title.lines, :title, title_at, :middle, Ink.plain.color),
    text([placed.caption.number], :label, number_at, :end, number_color),
  ]

  if placed.caption.warning is some(warning) {
    warning_at = Point { x: x.from + caption_padding, y: number_at.y }
    words.push(text([warning], :label, warning_at, :start, Ink.difference.color))
  }

  shape: Html = """
    <g class="box" id="{node.number()}"><rect x="{x.from}" y="{y.from}" width="{x.length()}" height="{y.length()}" fill="{fill}" stroke="{Ink.plain.color}" stroke-width="2"/>{words}</g>

    """

  if has_detail { "<a href=\"{file_name(node.number())}\">{shape}</a>\n" } else { shape }
}

fn label(placed: PlacedLabel, ink: Ink) -> Html {
  x = placed.rect.x
  (anchor, at) = match placed.role {
    :input => (Anchor.end, x.to)
    :rule | :equipment if placed.at is :edge(_) => (Anchor.middle, x.middle())
    else => (Anchor.start, x.from)
  }

  (name, tags, top) = (placed.label.name, placed.label.tags, placed.rect.y.from)
  var blocks: List<Html> = [text(name.lines, :label, Point { x: at, y: top }, anchor, ink.color)]
  if placed.label.is_marked {
    below = Point { x: at, y: top + name.height }
    blocks.push(text(tags.lines, :label, below, anchor, Ink.difference.color))
  }

  "<g class=\"label\">{blocks}</g>\n"
}

pub fn mark(placed: Mark) -> Html {
  shape: Html = match placed {
    :ring(at) => "<circle cx=\"{at.x}\" cy=\"{at.y}\" r=\"9\"/>"
    :stub(start, cross) => """
      <path d="M{pair(start)} L{pair(cross)}" stroke-dasharray="4 3"/><path d="M{pair(cross)} m-5,-5 l10,10 m0,-10 l-10,10"/>
      """
  }

  "<g class=\"mark\" fill=\"none\" stroke=\"{Ink.difference.color}\" stroke-width=\"2\">{shape}</g>\n"
}

pub type Anchor = start | middle | end

// `at` is on the top edge of the first line.
pub fn text(lines: [Text], style: Style, at: Point, anchor: Anchor, color: Str) -> Html {
  var rows = List<Html>()
  for row, line in lines {
    baseline = at.y + row * style.line_height + style.line_height / 2 + style.size / 3
    rows.push("<text x=\"{at.x}\" y=\"{baseline}\">{line}</text>")
  }

  "<g font-size=\"{style.size}\" text-anchor=\"{anchor.name}\" fill=\"{color}\">{rows}</g>"
}
