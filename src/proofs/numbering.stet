part of numbering

spec fn has_id(nodes: [Node], id: Int) -> Bool {
  any node in nodes { node.id == id }
}

// Nodes that include the top one, and all their own steps, include every activity.
proof fn is_reached(activities: [Activity], nodes: [Node], id: Int) {
  require is_tree(activities) and 0 <= id < activities.size and has_id(nodes, top)
  require every node in nodes {
    node.id < activities.size and every step in activities[node.id].steps { has_id(nodes, step) }
  }

  decreases id
  claim has_id(nodes, id)

  prove every parent in 0..id { has_id(nodes, parent) } by { is_reached(activities, nodes, parent) }
}

proof fn has_one_path(activities: [Activity], a: [Position], b: [Position]) {
  require is_tree(activities)
  decreases a.size
  claim if found_at(activities, a) is some(id) and found_at(activities, b) == id { a == b }

  if a.size > 0 and b.size > 0 { has_one_path(activities, a[..a.size - 1], b[..b.size - 1]) }
}

proof fn is_written_one_way(a: [Position], b: [Position]) {
  claim if written(a) == written(b) { a == b }
}
