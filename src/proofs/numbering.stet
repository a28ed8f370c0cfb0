part of numbering

spec fn has_id(nodes: [Node], id: Int) -> Bool {
  any node in nodes { node.id == id }
}

// Nodes that include the top one, and all their own steps, include every activity.
proof fn is_reached(activities: [Activity], nodes: [Node], id: Int) {
  require is_tree(activities) and 0 <= id < activities.size and has_id(nodes, top)
  require every node in nodes {
    node.id < activities.size and every step in activities[node.id].steps { has_id(nodes, step) }
  }

  decreases id
  claim has_id(nodes, id)

  prove every parent in 0..id { has_id(nodes, parent) } by { is_reached(activities, nodes, parent) }
}

proof fn has_one_path(activities: [Activity], a: [Size], b: [Size]) {
  require is_tree(activities)
  decreases a.size
  claim if found_at(activities, a) is some(id) and found_at(activities, b) == id { a == b }

  if a.size > 0 and b.size > 0 { has_one_path(activities, a[..a.size - 1], b[..b.size - 1]) }
}

// What's between the dots of a number.
proof fn parts_of_number(path: [Size]) {
  require path.size > 0
  decreases path.size
  claim written(path).parts('.').size == path.size
  claim written(path).parts('.')[0] == "A" + signed_decimal(path[0] + 1)
  claim every at in 1..path.size { written(path).parts('.')[at] == signed_decimal(path[at] + 1) }

  last = signed_decimal(path[path.size - 1] + 1)
  prove not last.has('.')
  if path.size == 1 {
    parts_join("A" + last, '.', [])
  } else {
    parts_of_number(path[..path.size - 1])
    parts_join(written(path[..path.size - 1]), '.', last)
  }
}

proof fn is_not_top(path: [Size]) {
  require path.size > 0
  claim written(path) != "A0"

  parts_of_number(path)
  parts_join("A0", '.', [])
  distinct_ints_print_differently(path[0] + 1, 0)
}

proof fn is_written_one_way(a: [Size], b: [Size]) {
  claim if written(a) == written(b) { a == b }

  if a.size > 0 { is_not_top(a) }
  if b.size > 0 { is_not_top(b) }
  if a.size > 0 and b.size > 0 and written(a) == written(b) {
    parts_of_number(a)
    parts_of_number(b)
    prove signed_decimal(a[0] + 1) == ("A" + signed_decimal(a[0] + 1))[1..]
    prove every at in 0..a.size { a[at] == b[at] } by {
      distinct_ints_print_differently(a[at] + 1, b[at] + 1)
    }
  }
}
