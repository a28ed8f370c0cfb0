// A bundle is one name for several arrows. Its members may be bundles too.
import graph
import ./arrows { Arrow }

pub data Bundles { members: Map<Text, List<Text>> = Map() }

// Returns the plain arrows that a name stands for, each once. A plain arrow stands for itself.
pub fn Bundles.expand(self, name: Str) -> List<Text> {
  @within([name]).keys().filter(found => not @members.has(found))
}

// Whether one of `arrows` is the plain arrow, or is a bundle that has it, in the same role.
pub spec fn Bundles.carries(self, arrows: [Arrow], plain: Arrow) -> Bool {
  any arrow in arrows {
    arrow.role == plain.role and @expand(arrow.name).has(plain.name)
  }
}

// Returns the plain arrows that these stand for. Each has the role of the bundle that it came from.
pub fn Bundles.expand_all(self, arrows: [Arrow]) -> Set<Arrow> {
  claim every found: Arrow { result.has(found) == @carries(arrows, found) }

  var plain = Set<Arrow>()
  for arrow in arrows {
    for name in @expand(arrow.name) { plain.add(Arrow { role: arrow.role, name }) }
  }

  plain
}

// Returns these names, and every name inside them at any depth.
pub fn Bundles.within(self, names: [Text]) -> Set<Text> {
  graph.reachable(names, name => @members.get(name) else [])
}

// Returns a bundle that is inside itself, if there is one.
pub fn Bundles.find_circular(self) -> Text? {
  var edges = List<(Text, Text)>()
  for bundle, members in @members {
    for member in members {
      if @members.has(member) { edges.push((bundle, member)) }
    }
  }

  match graph.dependency_order(@members.keys(), edges) {
    :sorted(_) => none
    :cycle(names) => names[0]
  }
}
