// Reads a kept sheet's notes on bundles. A note joins names with signs that a name may have too, so
// "Kit = A + B" can have several readings. This chooses the one that fits the rest of the sheet,
// and then the list. Every name here is a key.
import ./bundles { Bundles }
import ./wording { member_sign, name_sign, positions }

// A sheet's notes, and what else is known of the names in them, for reading one box's bundles.
pub data Clues {
  // From the kept sheet:
  notes: Set<Text>,
  labels: Set<Text>,
  names_at_box: Set<Text>,  // What the box's lines are called, whether bundles or not.
  sure_members: Set<Text>,  // Plain arrows that the sheet shows to be in some bundle.

  // From the list as it is now:
  listed_bundles: Bundles,        // The bundles that it gives the sheet.
  listed_plain_names: Set<Text>,  // The plain arrows that it gives the box.
}

// Cuts each note after its bundle's name, and then cuts the rest of it into members.
pub fn Clues.bundles(self) -> Bundles {
  member_texts = @member_texts()
  vocabulary =
    Vocabulary.new(@listed_plain_names.union(@sure_members).union(Set.of(member_texts.keys())))

  dropped_members = @dropped_members()
  var bundles = Bundles {}, accounted_for = copy @names_at_box
  for bundle, member_text in member_texts {
    // A text that has a name from neither the sheet nor the list stays whole. If the box has that
    // bundle, its arrows then differ from the list's, as they should.
    members = @members_as_listed(bundle, member_text, dropped_members)
      else @members_by_fit(bundle, member_text, vocabulary, accounted_for)
      else [member_text]

    accounted_for.extend(members)
    bundles.members[bundle] = members
  }

  bundles
}

// Returns what each note has after its bundle's name, by that name. The notes that the list would
// write again go first, since their names aren't in doubt.
fn Clues.member_texts(self) -> Map<Text, Text> {
  var member_texts = Map<Text, Text>(), unchanged_notes = Set<Text>()
  for bundle, members in @listed_bundles.members {
    note = wording.definition(bundle, members)
    if @notes.has(note) {
      member_texts[bundle] = after_name(bundle, note)
      unchanged_notes.add(note)
    }
  }

  for note in @notes.difference(unchanged_notes) {
    // A bundle has just one note.
    names =
      positions(note, name_sign).map(at => note[..at]).filter(name => not member_texts.has(name))
    bundle = @likeliest_name(names, note) else continue
    member_texts[bundle] = after_name(bundle, note)
  }

  member_texts
}

fn after_name(bundle: Str, note: Str) -> Text { note[bundle.size + name_sign.size..] }

// How likely a text is to be a note's bundle. Fields are compared in order. The sheet outranks the
// list, which may have changed since, and a long name is less likely to fit by chance.
data NameFit { is_used_on_sheet: Bool, is_listed: Bool, size: Int }

NameFit is Ordered

fn Clues.likeliest_name(self, names: [Str], note: Str) -> Text? {
  if names is [only] { return only }  // This saves searching every other note.
  try names.max_by(name => NameFit {
    is_used_on_sheet: @is_used(name, note),
    is_listed: @listed_bundles.members.has(name),
    size: name.size,
  })
}

// Whether a name is a label's, or could be a member in another note. A bundle's name is, unless
// just the sheet's own box has that bundle.
fn Clues.is_used(self, name: Str, own_note: Str) -> Bool {
  if @labels.has(name) { return true }

  // With one more sign at its end, a note has one after its last member too.
  as_member = [name_sign, member_sign].map(before => "{before}{name}{member_sign}")
  @notes.any(note => {
    if note == own_note or not note.contains(name) { return false }
    closed = "{note}{member_sign}"
    as_member.any(pattern => closed.contains(pattern))
  })
}

// Returns the members that the sheet is sure to have, and that none of the list's bundles has now.
fn Clues.dropped_members(self) -> Set<Text> {
  @sure_members.difference(Set.of(@listed_bundles.members.values().flat_map(members => members)))
}

// Returns the list's members if they'd be written as this text, unless it could have a dropped one.
fn Clues.members_as_listed(
  self,
  bundle: Str,
  member_text: Str,
  dropped_members: Set<Text>,
) -> List<Text>? {
  members = try @listed_bundles.members.get(bundle)
  if members.join(member_sign) != member_text { return none }
  if dropped_members.any(name => could_have(member_text, name)) { none } else { members }
}

fn could_have(member_text: Str, name: Str) -> Bool {
  member_text.contains(name)
    and "{member_sign}{member_text}{member_sign}".contains("{member_sign}{name}{member_sign}")
}

// How likely a name is to be a bundle's next member. Fields are compared in order. A name that
// isn't at the box or in an earlier note has to be somewhere, so it goes first. The rest are ranked
// as in NameFit: by the sheet, then by the list, and then by length.
data MemberFit { needs_a_place: Bool, is_sure: Bool, is_listed: Bool, size: Int }

MemberFit is Ordered

// Takes the likeliest member at each point, from the left. Returns none if it finds no next one.
fn Clues.members_by_fit(
  self,
  bundle: Str,
  member_text: Str,
  vocabulary: Vocabulary,
  accounted_for: Set<Text>,
) -> List<Text>? {
  choices = vocabulary.choices_in(member_text)
  var members = Set<Text>(), start = 0
  while start < member_text.size {
    // A bundle never has itself, or one member twice.
    names = (try choices.get(start)).filter(name => name != bundle and not members.has(name))
    member = try names.max_by(name => MemberFit {
      needs_a_place: not accounted_for.has(name),
      is_sure: @sure_members.has(name),
      is_listed: @listed_plain_names.has(name),
      size: name.size,
    })

    members.add(member)
    start += member.size + member_sign.size
  }

  members.keys()
}

// The names that a member may have.
type Vocabulary { names: Set<Text>, longest_size: Int }

fn Vocabulary.new(take names: Set<Text>) -> Vocabulary {
  Vocabulary { longest_size: names.map(name => name.size).max() else 0, names }
}

// For each position where a member can begin, returns the names that it could have, such that the
// rest of the text is made of names too. That's why it works back from the end.
fn Vocabulary.choices_in(self, member_text: Str) -> Map<Int, List<Text>> {
  ends = positions(member_text, member_sign) + [member_text.size]
  var choices = Map<Int, List<Text>>()
  for index in reverse 0..ends.size {
    start = if index == 0 { 0 } else { ends[index - 1] + member_sign.size }
    for end in ends[index..] {
      if end - start > @longest_size { break }
      can_read_rest = end == member_text.size or choices.has(end + member_sign.size)
      if end > start and can_read_rest and @names.has(member_text[start..end]) {
        choices.get_or_insert(start, []).push(member_text[start..end])
      }
    }
  }

  choices
}
