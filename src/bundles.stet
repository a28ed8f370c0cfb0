// A bundle is one name for several arrows. Its members may be bundles too.
part proofs/bundles

import graph
import ./arrows { Arrow }

pub data Bundles { members: Map<Text, List<Text>> = Map() }

// Whether `inner` is `outer` itself, or is found by opening at most `depth` bundles, one inside
// another.
pub spec fn Bundles.is_inside(self, inner: Text, outer: Text, depth: Int) -> Bool {
  decreases depth

  if inner == outer { return true }
  depth > 0 and any bundle, members in @members {
    members.has(inner) and @is_inside(bundle, outer, depth - 1)
  }
}

// Whether `plain` isn't a bundle, and is either the name itself or inside it at some depth.
pub spec fn Bundles.stands_for(self, name: Text, plain: Text) -> Bool {
  opaque

  not @members.has(plain) and any depth: Size { @is_inside(plain, name, depth) }
}

// Returns the plain arrows that a name stands for, each once. A plain arrow stands for itself.
pub fn Bundles.expand(self, name: Text) -> List<Text> {
  claim every plain: Text { result.has(plain) == @stands_for(name, plain) }

  found = @within([name])
  prove every plain: Text {
    if @stands_for(name, plain) { found.has(plain) }
  } by {
    prove every depth: Size {
      if @is_inside(plain, name, depth) { found.has(plain) }
    } by {
      finds_all_inside(self, name, found, plain, depth)
    }
  }

  prove every at, plain in found.keys() {
    if not @members.has(plain) { @stands_for(name, plain) }
  } by {
    finds_only_inside(self, name, found.keys(), at, at)
  }

  found.keys().filter(inner => not @members.has(inner))
}

// Whether an arrow is the plain arrow, or is a bundle that has it, in the same role.
pub spec fn Bundles.covers(self, arrow: Arrow, plain: Arrow) -> Bool {
  arrow.role == plain.role and @stands_for(arrow.name, plain.name)
}

pub spec fn Bundles.carries(self, arrows: [Arrow], plain: Arrow) -> Bool {
  any arrow in arrows { @covers(arrow, plain) }
}

// Returns the plain arrows that these stand for. Each has the role of the bundle that it came from.
pub fn Bundles.expand_all(self, arrows: [Arrow]) -> Set<Arrow> {
  claim every found: Arrow { result.has(found) == @carries(arrows, found) }

  var plain = Set<Arrow>()
  for arrow in arrows {
    for name in @expand(arrow.name) { plain.add(Arrow { role: arrow.role, name }) }
  }

  plain
}

// Returns these names, and every name inside them at any depth.
pub fn Bundles.within(self, names: [Text]) -> Set<Text> {
  graph.reachable(names, name => @members.get(name) else [])
}

// Returns a bundle that is inside itself, if there is one.
pub fn Bundles.find_circular(self) -> Text? {
  var edges = List<(Text, Text)>()
  for bundle, members in @members {
    for member in members {
      if @members.has(member) { edges.push((bundle, member)) }
    }
  }

  match graph.dependency_order(@members.keys(), edges) {
    :sorted(_) => none
    :cycle(names) => names[0]
  }
}
