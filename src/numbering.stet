// Gives each activity the number that sheets refer to it by: A0 for the top one, A2 for its second
// step, and A2.1 for the first step of that.
import ./outline { Activity, ActivityId, top }

// `path` has the position of each step on the way down from the top activity, counting from 0.
pub data Node { id: ActivityId, path: List<Size> }

pub fn Node.number(self) -> Text { number_at(@path) }

pub fn Node.parent_number(self) -> Text? {
  if @path.is_empty() { none } else { number_at(@path[..@path.size - 1]) }
}

// The dots keep the eleventh step of A0 apart from the first step of A1.
fn number_at(path: [Size]) -> Text {
  if path.is_empty() { return "A0" }
  "A" + path.map(position => "{position + 1}").join(".")
}

// The activity that a reader finds by counting boxes down from the top, sheet by sheet.
pub spec fn found_at(activities: [Activity], path: [Size]) -> ActivityId? {
  position = path.last() else return top
  parent = try found_at(activities, path[..path.size - 1])
  (try activities.get(parent)).steps.get(position)
}

pub spec fn is_right(activities: [Activity], node: Node) -> Bool {
  found_at(activities, node.path) == node.id
}

pub fn top_node() -> Node { Node { id: top, path: [] } }

pub fn steps_of(activities: [Activity], parent: Node) -> List<Node> {
  claim result.map(step => step.id) == activities[parent.id].steps
  claim if is_right(activities, parent) {
    every step in result { is_right(activities, step) }
  }

  var steps = List<Node>()
  for position, id in activities[parent.id].steps {
    steps.push(Node { id, path: parent.path + [position] })
  }

  steps
}

// Returns all the activities, each followed by those below it.
pub fn all_nodes(activities: [Activity]) -> List<Node> {
  claim every node in result { is_right(activities, node) }

  var nodes = List<Node>(), pending: List<Node> = [top_node()]
  while pending.pop() is some(node) {
    for step in reverse steps_of(activities, node) { pending.push(step) }
    nodes.push(node)
  }

  nodes
}
