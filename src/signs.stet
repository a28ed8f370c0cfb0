// A sheet joins names with signs that a name may have too, so a note such as "Kit = A + B" can have
// several readings. This chooses the one that fits the rest of the sheet, and then the list.
import ./bundles { Bundles }

// Returns each position where a sign begins. In "A + + B", the two share a space.
pub fn positions(text: Str, sign: Str) -> List<Int> {
  var found = List<Int>(), from = 0
  while text.bytes[from..].find_bytes(sign) is some(offset) {
    found.push(from + offset)
    from += offset + 1
  }

  found
}

// What's known of the names in a sheet's notes, for reading one box's bundles. All are keys.
pub data Clues {
  notes: Set<Text>,     // The sheet's notes on bundles.
  labels: Set<Text>,    // The names of its arrows.
  inside: Set<Text>,    // The plain arrows that its differences show to be in some bundle.
  direct: Set<Text>,    // The names on the box.
  listed: Bundles,      // The bundles that the list now gives the sheet.
  expected: Set<Text>,  // The plain arrows that the list now gives the box.
}

pub fn Clues.bundles(self) -> Bundles {
  joined = @joined_members()
  known = @expected.union(@inside).union(Set.of(joined.keys()))
  longest = known.map(name => name.size).max() else 0
  unlisted = @inside.difference(Set.of(@listed.members.values().flat_map(members => members)))

  var bundles = Bundles {}, placed = copy @direct
  for name, text in joined {
    members = if @listed.members.get(name) is some(same)
        and same.join(" + ") == text
        and not unlisted.any(member => has_member(text, member)) {
      same
    } else {
      @members_in(text, choices(text, known, longest), name, placed) else [text]
    }

    placed.extend(members)
    bundles.members[name] = members
  }

  bundles
}

// Returns what each note has after its bundle's name, by that name.
fn Clues.joined_members(self) -> Map<Text, Text> {
  var joined = Map<Text, Text>(), unchanged = Set<Text>()
  for name, members in @listed.members {
    text = members.join(" + ")
    if @notes.has("{name} = {text}") {
      joined[name] = text
      unchanged.add("{name} = {text}")
    }
  }

  for note in @notes.difference(unchanged) {
    names = positions(note, " = ").map(at => note[..at]).filter(name => not joined.has(name))
    name = names.max_by(
      name => (names.size > 1 and @is_used(name, note), @listed.members.has(name), name.size)
    ) else continue
    joined[name] = note[name.size + 3..]
  }

  joined
}

// Whether a name is an arrow's, or could be a member in another note. A bundle's name is, unless
// just the sheet's own box has that bundle.
fn Clues.is_used(self, name: Str, own_note: Str) -> Bool {
  @labels.has(name)
    or @notes.any(
      note => note != own_note
        and note.contains(name)
        and ["=", "+"].any(sign => "{note} + ".contains(" {sign} {name} + "))
    )
}

fn has_member(joined: Str, name: Str) -> Bool {
  joined.contains(name) and " + {joined} + ".contains(" + {name} + ")
}

// For each position where a member can begin, returns the known names that it could be, if the
// rest of the text is made of known names too.
fn choices(text: Str, known: Set<Text>, longest: Int) -> Map<Int, List<Text>> {
  ends = positions(text, " + ") + [text.size]
  var found = Map<Int, List<Text>>()
  for index in reverse 0..ends.size {
    start = if index == 0 { 0 } else { ends[index - 1] + 3 }
    for end in ends[index..] {
      if end - start > longest { break }
      if end > start and (end == text.size or found.has(end + 3)) and known.has(text[start..end]) {
        found.get_or_insert(start, []).push(text[start..end])
      }
    }
  }

  found
}

// A bundle never has itself, or one member twice. Of the rest, a name that has no other place goes
// first.
fn Clues.members_in(
  self,
  text: Str,
  found: Map<Int, List<Text>>,
  bundle: Str,
  placed: Set<Text>,
) -> List<Text>? {
  var members = Set<Text>(), start = 0
  while start < text.size {
    names = (try found.get(start)).filter(name => name != bundle and not members.has(name))
    member = try names.max_by(
      name => (not placed.has(name), @inside.has(name), @expected.has(name), name.size)
    )
    members.add(member)
    start += member.size + 3
  }

  members.keys()
}
