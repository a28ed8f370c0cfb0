part of bundles

// A search that only adds the members of names that it already has stays inside where it began.
proof fn finds_only_inside(bundles: Bundles, name: Text, found: [Text], at: Int, depth: Int) {
  require 0 <= at < found.size and at <= depth
  require every later, inner in found {
    inner == name
      or any earlier in 0..later { (bundles.members.get(found[earlier]) else []).has(inner) }
  }

  decreases at
  claim bundles.is_inside(found[at], name, depth)

  prove every earlier in 0..at { bundles.is_inside(found[earlier], name, depth - 1) } by {
    finds_only_inside(bundles, name, found, earlier, depth - 1)
  }
}

// A search that leaves no bundle unopened finds all that's inside where it began.
proof fn finds_all_inside(bundles: Bundles, name: Text, found: Set<Text>, inner: Text, depth: Int) {
  require found.has(name)
  require every bundle, members in bundles.members {
    if found.has(bundle) {
      every member in members { found.has(member) }
    }
  }

  decreases depth
  claim if bundles.is_inside(inner, name, depth) { found.has(inner) }

  if depth > 0 {
    prove every bundle, _ in bundles.members {
      if bundles.is_inside(bundle, name, depth - 1) { found.has(bundle) }
    } by {
      finds_all_inside(bundles, name, found, bundle, depth - 1)
    }
  }
}

// A plain arrow, such as a part of `name`, stands for itself alone.
pub proof fn Bundles.plain_stands_for_itself(self, name: Text, part: Text, other: Text) {
  require @stands_for(name, part)
  claim @stands_for(part, other) == (other == part)

  prove every depth: Size {
    if @is_inside(other, part, depth) { other == part }
  } by {
    holds_nothing(self, part, other, depth)
  }
}

proof fn holds_nothing(bundles: Bundles, plain: Text, inner: Text, depth: Int) {
  require not bundles.members.has(plain)
  decreases depth
  claim if bundles.is_inside(inner, plain, depth) { inner == plain }

  if depth > 0 {
    prove every bundle, _ in bundles.members {
      not bundles.is_inside(bundle, plain, depth - 1)
    } by {
      holds_nothing(bundles, plain, bundle, depth - 1)
    }
  }
}
