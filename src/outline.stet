// Reads the nested list that describes a process. README.md has the format.
import unicode
import ./arrows { Arrow, Role }
import ./bundles { Bundles }
import ./spelling

// A position in `Outline.activities`.
pub type ActivityId = Size

pub const top: ActivityId = 0

// One of the parts of a number, such as the 3 or the 2 of A3.2.
pub type Position = Int where it >= 1

pub const max_position = 999_999_999

pub data Activity {
  title: Text,
  line: Int,
  fixed: Position? = none,       // The last position of a step's number, if the list gives it.
  retired: List<Position> = [],  // The positions that none of its steps may have.
  arrows: Set<Arrow> = Set(),
  steps: List<ActivityId> = [],
}

pub data Outline { activities: List<Activity>, bundles: Bundles }

// Each activity but the top one is a step of exactly one earlier activity, and is listed there
// once.
pub spec fn is_tree(activities: [Activity]) -> Bool {
  (every parent, activity in activities {
    every step in activity.steps { parent < step < activities.size }
  })
    and (every activity in activities { activity.steps.all_distinct(step => step) })
    and (every id in 1..activities.size {
      any activity in activities { activity.steps.has(id) }
    })
    and every parent, activity in activities {
      every other in 0..activities.size {
        every step in activity.steps {
          if activities[other].steps.has(step) { other == parent }
        }
      }
    }
}

pub spec fn fixed_of(activities: [Activity], id: ActivityId) -> Position? {
  (try activities.get(id)).fixed
}

// No step's fixed position is retired, or is another step's under the same parent.
pub spec fn gives_numbers_once(activities: [Activity]) -> Bool {
  every parent in activities {
    every at, step in parent.steps {
      if fixed_of(activities, step) is some(position) {
        not parent.retired.has(position)
          and every other in 0..at { fixed_of(activities, parent.steps[other]) != position }
      }
    }
  }
}

pub table Problem | message: Str {
  no_activity     | "there's no activity: begin with a line such as \"- Make the device\""
  second_top      | "there's already a top activity: indent this one below it"
  no_owner        | "these arrows have to be indented below their activity"
  under_arrows    | "this is under a bullet of arrows: indent it less, or retitle that activity"
  uneven_indent   | "this activity doesn't line up with the steps before it"
  tab_indent      | "indent with plain spaces, and not with tabs"
  unknown_line    | "begin the line with -, input:, rule:, output:, equipment: or bundle"
  empty_name      | "a name is missing"
  bad_quotes      | "a quoted name needs a closing quote, and then a comma or the end of the line"
  control_char    | "the line has a control character"
  bad_bundle      | "write a bundle as \"bundle Name: First arrow, Second arrow\""
  unclear_bundle  | "quote the bundle's name, since it could end at more than one colon"
  bundle_twice    | "this bundle is already declared"
  circular_bundle | "this bundle is inside itself"
  loose_retired   | "retired numbers have to be indented below their parent"
  bad_retired     | "write retired numbers as \"retired: A3.1, A3.4\""
  retired_bullet  | "remove the bullet, so that this line retires its numbers"
  top_number      | "the top activity's number has to be A0"
  loose_parent    | "give this number's parent a fixed number too"
  wrong_parent    | "a number has to continue its parent's by one position, as A3 does A0 and A3.2 does A3"
  bad_position    | "a position has one to nine digits, and doesn't begin with 0"
  no_number_left  | "this step's position would have more than nine digits: give it a number"
  number_twice    | "this number is already given"
}

pub data Mistake { line: Int, problem: Problem }

// An activity that later lines can still add to.
data OpenActivity {
  id: ActivityId,
  indent: Int,
  prefix: Text?,  // How its steps' numbers begin, such as "A3.", if it's the top or is fixed.
  step_indent: Int? = none,
}

type Reader {
  line: Int = 1,
  activities: List<Activity> = [],
  open: List<OpenActivity> = [],       // From the top activity down to the latest one.
  arrows_bullet: Int? = none,          // The latest line's indent, if it's a bullet of arrows.
  spellings: Map<Text, Text> = Map(),  // The first spelling of each name, by its key.
  bundles: Bundles = Bundles {},
  bundle_lines: Map<Text, Int> = Map(),
  given: Set<(ActivityId, Position)> = Set(),  // Each number so far, with its parent.
}
  claim is_tree(@activities) and gives_numbers_once(@activities)
  claim every id, parent in @activities {
    (every position in parent.retired { @given.has((id, position)) })
      and every step in parent.steps {
        if fixed_of(@activities, step) is some(position) { @given.has((id, position)) }
      }
  }

pub fn parse(source: Str) -> Outline {
  claim if succeeds { result.activities.size > 0 and is_tree(result.activities) }
  claim if succeeds { gives_numbers_once(result.activities) }

  var reader = Reader {}
  for index, line in source.lines() {
    reader.line = index + 1
    reader.read_line(line)
  }

  if reader.activities.is_empty() { fail reader.mistake(:no_activity) }
  if reader.bundles.find_circular() is some(name) {
    fail Mistake { line: reader.bundle_lines[name], problem: :circular_bundle }
  }

  Outline { activities: reader.activities, bundles: reader.bundles }
}

fn Reader.mistake(self, problem: Problem) -> Mistake { Mistake { line: @line, problem } }

fn Reader.read_line(edit self, line: Str) {
  if unicode.trim(line).chars.any(c => c != '\t' and c.is_unsafe_to_print()) {
    fail @mistake(:control_char)
  }

  (margin, content) = spelling.cut_margin(line)
  if content.is_empty() or content.starts_with("#") { return }

  spaces = spelling.without_invisible(margin)
  if spaces.bytes.any(byte => byte != ' ') { fail @mistake(:tab_indent) }

  (first_word, rest) = cut_word(content)
  keyword = spelling.key(first_word)
  has_bullet = keyword is "-" | "*"
  (heading, listed) = (if has_bullet { rest } else { content }).cut(':')
  if listed is some(names) and role_named(heading) is some(role) {
    @add_arrows(spaces.size, role, names)
    if has_bullet { @arrows_bullet = spaces.size }
  } else if has_bullet {
    if listed is some(numbers) and looks_retired(heading, numbers) {
      fail @mistake(:retired_bullet)
    }

    @add_activity(spaces.size, rest)
  } else if listed is some(numbers) and spelling.key(heading) == "retired" {
    @retire(spaces.size, numbers)
  } else if keyword == "bundle" {
    @add_bundle(rest)
  } else {
    fail @mistake(:unknown_line)
  }
}

fn cut_word(text: Str) -> (Str, Str) { unicode.split_prefix_where(text, c => not c.is_space()) }

fn role_named(heading: Str) -> Role? {
  word = spelling.key(heading)
  Role.all.first_where(role => word == role.name or word == role.plural)
}

// Closes the bullets that a line with this indent is outside of. Nothing can be inside a bullet of
// arrows, which may have been meant as an activity, such as "- Equipment: qualify the press".
fn Reader.close_to(edit self, indent: Int) {
  if @arrows_bullet.take() is some(above) and above < indent { fail @mistake(:under_arrows) }
  while @open.last() is some(latest) and latest.indent >= indent { _ = @open.pop() }
}

fn Reader.add_activity(edit self, indent: Int, written: Str) {
  (number, rest) = cut_number(written)
  title = @tidy(rest)
  id = @activities.size
  @close_to(indent)
  fixed = if number is some(given) and @open.last() is some(parent) {
    @reserve(parent, given)
  } else {
    none
  }

  if edit @open.last() is some(parent) {
    if (parent.step_indent else indent) != indent {
      fail Mistake { line: @line, problem: :uneven_indent }
    }

    parent.step_indent = indent
    @activities[parent.id].steps.push(id)
  } else if id != top {
    fail @mistake(:second_top)
  } else if number is some(given) and given != "A0" {
    fail @mistake(:top_number)
  }

  prefix: Text? = if id == top { "A" } else { number.map(given => "{given}.") }
  @activities.push(Activity { title, line: @line, fixed })
  @open.push(OpenActivity { id, indent, prefix })
}

// Returns the number in brackets that an activity begins with, if it has one, and then its title.
fn cut_number(written: Str) -> (Text?, Str) {
  opened = spelling.cut_margin(written).1.strip_prefix("[") else return (none, written)
  (inside, some(title)) = opened.cut(']') else return (none, written)
  number = spelling.without_invisible(inside)
  if looks_like_number(number) { (number, title) } else { (none, written) }
}

// Returns an activity's line with this number directly before its title, unless it has a number.
pub fn with_number(line: Str, number: Str) -> Text {
  (_, written) = cut_word(spelling.cut_margin(line).1)
  if cut_number(written).0 is not none { return line }

  title = spelling.from_first_word(written)
  "{line[..line.size - title.size]}[{number}] {title}"
}

// Whether a text was meant as a number. It's looser than `numbering.is_number`, so that a slip such
// as "[A1.]" is refused, and doesn't quietly become part of a title.
fn looks_like_number(text: Str) -> Bool {
  positions = text.strip_prefix("A") else return false
  not positions.is_empty() and positions.bytes.all(byte => byte.is_digit() or byte == '.')
}

fn looks_retired(heading: Str, listed: Str) -> Bool {
  retired_numbers(listed).all(number => looks_like_number(number))
    and spelling.key(heading) == "retired"
}

fn retired_numbers(listed: Str) -> List<Text> {
  listed.split(',').map(written => spelling.without_invisible(spelling.tidy(written)))
}

fn Reader.retire(edit self, indent: Int, listed: Str) {
  @close_to(indent)
  parent = @open.last() else fail @mistake(:loose_retired)
  for number in retired_numbers(listed) {
    if not looks_like_number(number) { fail @mistake(:bad_retired) }

    position = @reserve(parent, number)
    @activities[parent.id].retired.push(position)
  }
}

// Returns a number's last position, which no later line can then give under that parent.
fn Reader.reserve(edit self, parent: OpenActivity, number: Str) -> Position {
  prefix = parent.prefix else fail @mistake(:loose_parent)
  digits = number.strip_prefix(prefix) else fail @mistake(:wrong_parent)
  if digits.has('.') { fail @mistake(:wrong_parent) }

  value = digits.parse_digits(10) else fail @mistake(:bad_position)
  position = Position.of(value) else fail @mistake(:bad_position)
  if digits.starts_with("0") or position > max_position { fail @mistake(:bad_position) }
  if @given.has((parent.id, position)) { fail @mistake(:number_twice) }
  @given.add((parent.id, position))
  position
}

fn Reader.add_arrows(edit self, indent: Int, role: Role, listed: Str) {
  @close_to(indent)
  owner = @open.last()?.id else fail @mistake(:no_owner)
  for name in @read_names(listed) { @activities[owner].arrows.add(Arrow { role, name }) }
}

fn Reader.add_bundle(edit self, declaration: Str) {
  (written, listed) = @cut_bundle_name(declaration)
  name = @usual_spelling(written)
  if @bundle_lines.has(name) { fail @mistake(:bundle_twice) }

  members = Set.of(@read_names(listed)).keys()
  @bundle_lines[name] = @line
  @bundles.members[name] = members
}

// Returns a bundle's name, and then its members. Either may have colons, as "Epoxy 2:1" does.
fn Reader.cut_bundle_name(self, declaration: Str) -> (Str, Str) {
  from declaration

  (name, some(listed)) = cut_name(declaration, ':') else fail @mistake(:bad_bundle)
  if open_quote(declaration) is not none { return (name, listed) }

  colons = colons_outside_members(declaration)
  ends = colons.filter(at => colons.size == 1 or begins_with_space(declaration[at + 1..]))
  [end] = ends else fail @mistake(:unclear_bundle)
  (declaration[..end], declaration[end + 1..])
}

// Returns the positions of the colons that aren't inside a quoted member. A member may begin after
// any colon until one has a space after it, and after any comma but those before the first colon.
fn colons_outside_members(declaration: Str) -> List<Int> {
  var colons = List<Int>(), at = 0, is_past_name = false
  while declaration[at..].bytes.find_in(separators) is some(offset) {
    is_colon = declaration[at + offset] == ':'
    if is_colon { colons.push(at + offset) }
    at += offset + 1

    rest = declaration[at..]
    may_begin_member = if is_colon { not is_past_name } else { not colons.is_empty() }
    if is_colon and begins_with_space(rest) { is_past_name = true }
    if may_begin_member
        and open_quote(rest) is not none
        and cut_name(rest, ',') is some((_, after)) {
      others = after else return colons
      at = declaration.size - others.size - 1
    }
  }

  colons
}

const separators = ascii_set(":,")

fn begins_with_space(text: Str) -> Bool { spelling.cut_margin(text).0.chars.any(c => c.is_space()) }

fn Reader.read_names(edit self, listed: Str) -> List<Text> {
  var names = List<Text>(), rest = listed
  loop {
    (written, after) = cut_name(rest, ',') else fail @mistake(:bad_quotes)
    names.push(@usual_spelling(written))
    rest = after else return names
  }
}

// Returns the name before a separator, and what follows it. A name in double quotes can have
// separators of its own. Returns none if the quotes are wrong.
fn cut_name(text: Str, separator: u8) -> (Str, Str?)? {
  require separator < 128

  (quoted, closing) = open_quote(text) else return text.cut(separator)
  (name, after_quote) = quoted.cut_text(closing)
  (stray, rest) = (try after_quote).cut(separator)
  if spelling.looks_empty(stray) { (name, rest) } else { none }
}

// If a text begins with a quote, returns what follows it, and the quote that would close it.
fn open_quote(text: Str) -> (Str, Str)? {
  (_, written) = spelling.cut_margin(text)
  (opening, closing) = if written.starts_with("“") { ("“", "”") } else { ("\"", "\"") }
  (try written.strip_prefix(opening), closing)
}

// Names that have the same key get one spelling, so later code can compare with `==`.
fn Reader.usual_spelling(edit self, written: Str) -> Text {
  name = @tidy(written)
  @spellings.get_or_insert(spelling.key(name), name)
}

fn Reader.tidy(self, written: Str) -> Text {
  if spelling.looks_empty(written) { fail @mistake(:empty_name) }
  spelling.tidy(written)
}
