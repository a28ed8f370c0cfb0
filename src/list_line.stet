// Cuts one line of a list into its parts, without looking at any other. It fails with a Problem.
import unicode
import ./arrows { Role }
import ./mistakes { Problem }
import ./spelling

pub data Line { indent: Int, entry: Entry }

// `names` and `members` are left for `cut_names`, and `numbers` aren't checked yet, since a line
// that's in the wrong place is refused for that first.
pub type Entry =
  | activity(number: Text?, title: Text)
  | arrows(Role, names: Str, has_bullet: Bool)
  | retired(numbers: List<Text>)
  | bundle(name: Text, members: Str)

// Returns none for a blank line or a comment.
pub fn cut(line: Str) -> Line? {
  if unicode.trim(line).chars.any(c => c != '\t' and c.is_unsafe_to_print()) {
    fail Problem.control_char
  }

  (margin, content) = spelling.cut_margin(line)
  if content.is_empty() or content.starts_with("#") { return none }

  spaces = spelling.without_invisible(margin)
  if spaces.bytes.any(byte => byte != ' ') { fail Problem.tab_indent }
  Line { indent: spaces.size, entry: entry_in(content) }
}

fn entry_in(content: Str) -> Entry {
  (first_word, rest) = cut_word(content)
  keyword = spelling.key(first_word)
  has_bullet = keyword is "-" | "*"
  if (if has_bullet { rest } else { content }).cut(':') is (before_colon, some(listed)) {
    heading = spelling.key(before_colon)
    if role_named(heading) is some(role) { return :arrows(role, listed, has_bullet) }
    if heading == "retired" {
      numbers = listed.split(',').map(written => spelling.without_invisible(spelling.tidy(written)))
      if not has_bullet { return :retired(numbers) }

      // With anything but numbers, it's an activity, such as "- Retired: old tooling".
      if numbers.all(number => looks_like_number(number)) { fail Problem.retired_bullet }
    }
  }

  if has_bullet {
    (number, title) = cut_number(rest)
    :activity(number, tidy_name(title))
  } else if keyword == "bundle" {
    (name, members) = cut_bundle_name(rest)
    :bundle(tidy_name(name), members)
  } else {
    fail Problem.unknown_line
  }
}

fn cut_word(text: Str) -> (Str, Str) { unicode.split_prefix_where(text, c => not c.is_space()) }

fn role_named(key: Str) -> Role? {
  Role.all.first_where(role => key == role.name or key == role.plural)
}

fn tidy_name(written: Str) -> Text {
  if spelling.looks_empty(written) { fail Problem.empty_name }
  spelling.tidy(written)
}

// Returns the number in brackets that an activity begins with, if it has one, and then its title.
fn cut_number(written: Str) -> (Text?, Str) {
  opened = spelling.cut_margin(written).1.strip_prefix("[") else return (none, written)
  (inside, some(title)) = opened.cut(']') else return (none, written)
  number = spelling.without_invisible(inside)
  if looks_like_number(number) { (number, title) } else { (none, written) }
}

// Returns an activity's line with this number directly before its title, unless it has a number.
pub fn with_number(line: Str, number: Str) -> Text {
  (_, written) = cut_word(spelling.cut_margin(line).1)
  if cut_number(written).0 is not none { return line }

  title = spelling.from_first_word(written)
  "{line[..line.size - title.size]}[{number}] {title}"
}

// Whether a text was meant as a number. It's looser than `numbering.is_number`, so that a slip such
// as "[A1.]" is refused, and doesn't quietly become part of a title.
pub fn looks_like_number(text: Str) -> Bool {
  positions = text.strip_prefix("A") else return false
  not positions.is_empty() and positions.bytes.all(byte => byte.is_digit() or byte == '.')
}

// Returns the names on a line of arrows, or a bundle's members.
pub fn cut_names(listed: Str) -> List<Text> {
  var names = List<Text>(), rest = listed
  loop {
    (written, others) = match read_quotes(rest, ',') {
      :unquoted => rest.cut(',')
      :misquoted => fail Problem.bad_quotes
      :quoted(name, after) => (name, after.strip_prefix(","))
    }

    names.push(tidy_name(written))
    rest = others else return names
  }
}

// How a name is written. `after` is empty, or begins with the separator that follows the name.
type Quoting = unquoted | misquoted | quoted(name: Str, after: Str)

// Reads the name that a text begins with, if it's in quotes. It can then hold separators.
fn read_quotes(text: Str, separator: u8) -> Quoting {
  (_, written) = spelling.cut_margin(text)
  (opening, closing) = if written.starts_with("“") { ("“", "”") } else { ("\"", "\"") }
  opened = written.strip_prefix(opening) else return :unquoted
  (name, some(closed)) = opened.cut_text(closing) else return :misquoted
  (_, after) = spelling.cut_margin(closed)
  if after.is_empty() or after[0] == separator { :quoted(name, after) } else { :misquoted }
}

// Returns a bundle's name, and then its members. Either may have colons, as "Epoxy 2:1" does.
fn cut_bundle_name(declaration: Str) -> (Str, Str) {
  match read_quotes(declaration, ':') {
    :unquoted => {
      end = end_of_unquoted_name(declaration)
      (declaration[..end], declaration[end + 1..])
    }
    :misquoted => fail Problem.bad_bundle
    :quoted(name, after) => (name, after.strip_prefix(":") else fail Problem.bad_bundle)
  }
}

// The name ends at the only colon, or else at the only one that has a space after it.
fn end_of_unquoted_name(declaration: Str) -> Int {
  colons = colons_outside_members(declaration)
  if colons.is_empty() { fail Problem.bad_bundle }
  ends = colons.filter(colon => colons.size == 1 or colon.is_before_space)
  [end] = ends else fail Problem.unclear_bundle
  end.at
}

data Colon { at: Int, is_before_space: Bool }

const separators = ascii_set(":,")

// Goes from one separator to the next, from the first colon on, and skips each quoted member. One
// may begin after any comma, and after any colon until one has had a space after it.
fn colons_outside_members(declaration: Str) -> List<Colon> {
  var colons = List<Colon>(), is_past_name = false, next = declaration.find(':')
  while next is some(at) {
    var rest = declaration[at + 1..]
    is_colon = declaration[at] == ':'
    may_begin_member = not (is_colon and is_past_name)
    if is_colon {
      is_before_space = spelling.cut_margin(rest).0.chars.any(c => c.is_space())
      colons.push(Colon { at, is_before_space })
      if is_before_space { is_past_name = true }
    }

    if may_begin_member and read_quotes(rest, ',') is :quoted(_, after) { rest = after }
    next = rest.bytes.find_in(separators).map(offset => declaration.size - rest.size + offset)
  }

  colons
}
