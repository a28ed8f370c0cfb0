// Gives each activity the number that sheets refer to it by: A0 for the top one, A2 for its second
// step, and A2.1 for the first step of that.
part proofs/numbering

import ./outline { Activity, ActivityId, is_tree, top }

// `path` has the position of each step on the way down from the top activity, counting from 0.
pub data Node { id: ActivityId, path: List<Size> }

// How a path is written: "A", and then each position, counting from 1, with dots between them.
pub spec fn written(path: [Size]) -> [u8] {
  position = path.last() else return "A0"
  before = if path.size == 1 { "A".bytes } else { written(path[..path.size - 1]) + ['.'] }
  before + signed_decimal(position + 1)
}

pub fn Node.number(self) -> Text {
  claim result == written(@path)

  number_at(@path)
}

pub fn Node.parent_number(self) -> Text? {
  claim (result is none) == @path.is_empty()
  claim if result is some(number) { number == written(@path[..@path.size - 1]) }

  if @path.is_empty() { none } else { number_at(@path[..@path.size - 1]) }
}

// The dots keep the eleventh step of A0 apart from the first step of A1.
fn number_at(path: [Size]) -> Text {
  claim result == written(path)

  if path.is_empty() { return "A0" }
  var number = "A"
  for at, position in path {
    invariant number == if at == 0 { "A".bytes } else { written(path[..at]) }

    if at > 0 { number.add(".") }
    number.add("{position + 1}")
  }

  number
}

// The activity that a reader finds by counting boxes down from the top, sheet by sheet.
pub spec fn found_at(activities: [Activity], path: [Size]) -> ActivityId? {
  position = path.last() else return top
  parent = try found_at(activities, path[..path.size - 1])
  (try activities.get(parent)).steps.get(position)
}

pub spec fn is_right(activities: [Activity], node: Node) -> Bool {
  found_at(activities, node.path) == node.id
}

// Two activities never share a number, and an activity never has two.
pub proof fn numbers_are_unique(activities: [Activity], a: Node, b: Node) {
  require is_tree(activities) and is_right(activities, a) and is_right(activities, b)
  claim (written(a.path) == written(b.path)) == (a.id == b.id)
  claim (a.path == b.path) == (a.id == b.id)

  is_written_one_way(a.path, b.path)
  has_one_path(activities, a.path, b.path)
}

pub fn top_node() -> Node { Node { id: top, path: [] } }

pub fn steps_of(activities: [Activity], parent: Node) -> List<Node> {
  claim result.map(step => step.id) == activities[parent.id].steps
  claim every position, step in result { step.path == parent.path + [position] }
  claim if is_right(activities, parent) {
    every step in result { is_right(activities, step) }
  }

  var steps = List<Node>()
  for position, id in activities[parent.id].steps {
    steps.push(Node { id, path: parent.path + [position] })
  }

  steps
}

// Returns all the activities, each followed by those below it.
pub fn all_nodes(activities: [Activity]) -> List<Node> {
  claim every node in result { is_right(activities, node) }
  claim if is_tree(activities) {
    every id in 0..activities.size {
      any node in result { node.id == id }
    }
  }

  var nodes = List<Node>(), pending: List<Node> = [top_node()]
  while pending.pop() is some(node) {
    invariant every node in nodes + pending { is_right(activities, node) }
    invariant has_id(nodes, top) or has_id(pending, top)
    invariant every node in nodes {
      node.id < activities.size
        and every step in activities[node.id].steps { has_id(nodes, step) or has_id(pending, step) }
    }

    steps = steps_of(activities, node)
    spec (done, waiting, parent) = (nodes, pending, node.id)
    pending += steps.reversed()
    nodes.push(node)
    prove every step in activities[parent].steps { has_id(steps, step) }
    prove every id: Size {
      has_id(pending, id) == (has_id(waiting, id) or has_id(steps, id))
    }

    prove every id: Size { has_id(nodes, id) == (has_id(done, id) or id == parent) }
  }

  prove every id in 0..activities.size {
    if is_tree(activities) { has_id(nodes, id) }
  } by {
    is_reached(activities, nodes, id)
  }

  nodes
}
