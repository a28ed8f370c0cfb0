// Reads back a sheet's lines, from their tooltips and labels. A tooltip has to match its labels
// letter for letter, so names are kept here as they're spelled. They only leave as keys.
import ./arrows { Arrow }
import ./spelling
import ./wording { LineEnd }

// An element that has a path, and so may be a line. If it isn't surely one, it may be a stamp.
pub data Shape { tooltips: List<Text>, is_surely_line: Bool }

pub type ShownLines {
  labels: Set<Text>,
  lines: List<Line> = [],
  pub readonly is_complete: Bool = true,  // No line has lost its tooltip or its labels.
}

// A tooltip that can be read in several ways gives a line for each, and none of them is certain.
data Line { from: LineEnd, to: LineEnd, is_certain: Bool }

pub fn ShownLines.new(take shapes: List<Shape>, take labels: Set<Text>) -> ShownLines {
  var shown = ShownLines { labels }
  for shape in take shapes {
    readings = shape.tooltips.flat_map(tooltip => wording.read_tooltip(tooltip, shown.labels))
    if readings.is_empty() and shape.is_surely_line { shown.is_complete = false }
    shown.lines += readings.map(((from, to)) => Line { from, to, is_certain: readings.size == 1 })
  }

  shown
}

pub fn ShownLines.label_keys(self) -> Set<Text> { Set.of(@labels.map(name => spelling.key(name))) }

// What a box's lines are called at the box, and at their other ends. The two differ where a bundle
// meets one of its parts. Both have the roles that the lines have at the box.
pub data LineNames { at_box: List<Arrow>, at_far_ends: List<Arrow> }

// A line that isn't certain gives no name for its far end.
pub fn ShownLines.names_for(self, box: Str) -> LineNames {
  // A key is slow to make, and many lines may share a name, so repeats are dropped first.
  var at_box = Set<Arrow>(), at_far_ends = Set<Arrow>()
  for line in @lines {
    for (near, far) in [(line.from, line.to), (line.to, line.from)] {
      if near.owner != box { continue }
      at_box.add(near.arrow)
      if line.is_certain {
        at_far_ends.add(Arrow { role: near.arrow.role, name: far.arrow.name })
      }
    }
  }

  LineNames {
    at_box: at_box.map(arrow => arrow.keyed()),
    at_far_ends: at_far_ends.map(arrow => arrow.keyed()),
  }
}
