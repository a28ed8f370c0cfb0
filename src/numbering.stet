// Gives each activity the number that sheets refer to it by: A0 for the top one, A2 for its second
// step, and A2.1 for the first step of that, unless the list fixes other numbers.
part proofs/numbering

import ./mistakes { Mistake }
import ./outline {
  Activity, ActivityId, Position, fixed_of, gives_numbers_once, is_tree, max_position, top,
}

// `path` has the position of each step on the way down from the top activity.
pub data Node { id: ActivityId, path: List<Position> }

// How a path is written: "A", and then each position, with dots between them.
pub spec fn written(path: [Position]) -> [u8] {
  position = path.last() else return "A0"
  before = if path.size == 1 { "A".bytes } else { written(path[..path.size - 1]) + ['.'] }
  before + signed_decimal(position)
}

pub fn Node.number(self) -> Text {
  claim result == written(@path)

  number_at(@path)
}

// The number of the sheet that shows the top activity alone.
pub const overview_number = "A-0"

// This goes by the number alone, since an old sheet's boxes may no longer be in the list.
pub fn sheet_with_box(box_number: Str) -> Text {
  claim every path: List<Position> {
    if box_number == written(path) {
      if path.is_empty() {
        result == overview_number
      } else {
        result == written(path[..path.size - 1])
      }
    }
  }

  if box_number == "A0" { return overview_number }
  (parent, position) = box_number.cut_last('.')
  if position is none { "A0" } else { parent }
}

// The dots keep the eleventh step of A0 apart from the first step of A1.
fn number_at(path: [Position]) -> Text {
  claim result == written(path)

  if path.is_empty() { return "A0" }
  var number = "A"
  for at, position in path {
    invariant number == if at == 0 { "A".bytes } else { written(path[..at]) }

    if at > 0 { number.add(".") }
    number.add("{position}")
  }

  number
}

spec fn highest(positions: [Position]) -> Int {
  claim every position in positions { position <= result }
  claim if positions.size == 0 {
    result == 0
  } else {
    any position in positions { position == result }
  }

  last = positions.last() else return 0
  max(highest(positions[..positions.size - 1]), last)
}

// The highest position that's fixed or retired under a parent, or 0 if there's none.
spec fn highest_given(activities: [Activity], parent: Activity) -> Int {
  highest(parent.retired + parent.steps.filter_map(id => fixed_of(activities, id)))
}

// A step has its fixed position. Those without one count on from the highest fixed or retired one.
pub spec fn position_at(activities: [Activity], parent: Activity, at: Int) -> Int {
  step = parent.steps.get(at) else return 0
  counted = parent.steps[..at].count(id => fixed_of(activities, id) is none)
  fixed_of(activities, step) else (highest_given(activities, parent) + counted + 1)
}

// A step keeps its fixed position, and no step has another's position or a retired one.
pub proof fn positions_are_kept(activities: [Activity], parent: Activity, at: Int, other: Int) {
  require gives_numbers_once(activities) and activities.has(parent)
  require 0 <= at < parent.steps.size and 0 <= other < parent.steps.size

  spec position = position_at(activities, parent, at)

  claim if fixed_of(activities, parent.steps[at]) is some(fixed) { position == fixed }
  claim (position == position_at(activities, parent, other)) == (at == other)
  claim every retired in parent.retired { position != retired }
}

// Returns the position of each of an activity's steps, in their order.
fn positions_under(activities: [Activity], parent: Activity) -> List<Position> {
  claim result.size == parent.steps.size
  claim every at, position in result { position == position_at(activities, parent, at) }

  var latest: Int =
    (parent.retired + parent.steps.filter_map(id => activities[id].fixed)).max() else 0
  var positions = List<Position>()
  for at, id in parent.steps {
    invariant latest
      == highest_given(activities, parent)
        + parent.steps[..at].count(id => fixed_of(activities, id) is none)

    if activities[id].fixed is some(position) {
      positions.push(position)
    } else {
      latest += 1
      positions.push(latest)
    }
  }

  positions
}

// Refuses a list in which counting on leads to a position that couldn't be written in it. The steps
// have to be in order of flow, which decides whose position that is.
pub fn check_positions(activities: [Activity]) {
  claim succeeds == every parent in activities {
    every at in 0..parent.steps.size { position_at(activities, parent, at) <= 999_999_999 }
  }

  for parent in activities {
    if positions_under(activities, parent).find_where(position => position > max_position)
        is some(at) {
      fail Mistake { line: activities[parent.steps[at]].line, problem: :no_number_left }
    }
  }
}

// The activity that a reader finds by looking for each position in turn, sheet by sheet.
pub spec fn found_at(activities: [Activity], path: [Position]) -> ActivityId? {
  position = path.last() else return top
  parent = try activities.get(try found_at(activities, path[..path.size - 1]))
  boxes = range_list(0, parent.steps.size)
  parent.steps.get(try boxes.find_where(at => position_at(activities, parent, at) == position))
}

pub spec fn is_right(activities: [Activity], node: Node) -> Bool {
  found_at(activities, node.path) == node.id
}

// Two activities never share a number, and an activity never has two.
pub proof fn numbers_are_unique(activities: [Activity], a: Node, b: Node) {
  require is_tree(activities) and is_right(activities, a) and is_right(activities, b)
  claim (written(a.path) == written(b.path)) == (a.id == b.id)
  claim (a.path == b.path) == (a.id == b.id)

  is_written_one_way(a.path, b.path)
  has_one_path(activities, a.path, b.path)
}

// A number continues another, after a dot, just if its activity is below that one.
pub proof fn continues_from_above(upper: [Position], lower: [Position]) {
  require upper.size > 0
  decreases lower.size
  claim (written(lower) == written(upper) or written(lower).starts_with(written(upper) + ['.']))
    == (upper.size <= lower.size and lower[..upper.size] == upper)

  is_written_one_way(upper, lower)
  if lower.size > 0 { continues_from_above(upper, lower[..lower.size - 1]) }
}

pub fn top_node() -> Node { Node { id: top, path: [] } }

pub fn steps_of(activities: [Activity], parent: Node) -> List<Node> {
  claim result.map(step => step.id) == activities[parent.id].steps
  claim every at, step in result {
    step.path == parent.path + [position_at(activities, activities[parent.id], at)]
  }

  claim if gives_numbers_once(activities) and is_right(activities, parent) {
    every step in result { is_right(activities, step) }
  }

  var steps = List<Node>()
  positions = positions_under(activities, activities[parent.id])
  for at, id in activities[parent.id].steps {
    steps.push(Node { id, path: parent.path + [positions[at]] })
  }

  steps
}

// Returns all the activities, each followed by those below it.
pub fn all_nodes(activities: [Activity]) -> List<Node> {
  claim if gives_numbers_once(activities) {
    every node in result { is_right(activities, node) }
  }

  claim if is_tree(activities) {
    every id in 0..activities.size {
      any node in result { node.id == id }
    }
  }

  var nodes = List<Node>(), pending: List<Node> = [top_node()]
  while pending.pop() is some(node) {
    invariant if gives_numbers_once(activities) {
      every node in nodes + pending { is_right(activities, node) }
    }

    invariant has_id(nodes, top) or has_id(pending, top)
    invariant every node in nodes {
      node.id < activities.size
        and every step in activities[node.id].steps { has_id(nodes, step) or has_id(pending, step) }
    }

    steps = steps_of(activities, node)
    spec (done, waiting, parent) = (nodes, pending, node.id)
    pending += steps.reversed()
    nodes.push(node)
    prove every step in activities[parent].steps { has_id(steps, step) }
    prove every id: Size {
      has_id(pending, id) == (has_id(waiting, id) or has_id(steps, id))
    }

    prove every id: Size { has_id(nodes, id) == (has_id(done, id) or id == parent) }
  }

  prove every id in 0..activities.size {
    if is_tree(activities) { has_id(nodes, id) }
  } by {
    is_reached(activities, nodes, id)
  }

  nodes
}

// Whether a text from a sheet or a file's name has the form of an activity's number. It's stricter
// than `list_line.looks_like_number`, since a file such as A1..svg is the user's.
pub fn is_number(text: Str) -> Bool {
  positions = text.strip_prefix("A") else return false
  positions.split('.').all(part => part.parse_digits(10) is not none)
}

pub fn is_sheet_number(text: Str) -> Bool { text == overview_number or is_number(text) }
