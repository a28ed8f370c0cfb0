// Cuts one line of a list into its parts, without looking at any other. It fails with a Problem.
import unicode
import ./arrows { Role }
import ./mistakes { Problem }
import ./spelling

pub data Line { indent: Int, entry: Entry }

// `names` and `members` are left for `cut_names`, and `numbers` aren't checked yet, since a line
// that's in the wrong place is refused for that first.
pub type Entry =
  | activity(number: Text?, title: Text)
  | arrows(Role, names: Str, has_bullet: Bool)
  | retired(numbers: List<Text>)
  | bundle(name: Text, members: Str)

// Returns none for a blank line or a comment.
pub fn cut(line: Str) -> Line? {
  if unicode.trim(line).chars.any(c => c != '\t' and c.is_unsafe_to_print()) {
    fail Problem.control_char
  }

  (margin, content) = spelling.cut_margin(line)
  if content.is_empty() or content.starts_with("#") { return none }

  spaces = spelling.without_invisible(margin)
  if spaces.bytes.any(byte => byte != ' ') { fail Problem.tab_indent }
  Line { indent: spaces.size, entry: entry_in(content) }
}

fn entry_in(content: Str) -> Entry {
  (first_word, rest) = cut_word(content)
  keyword = spelling.key(first_word)
  has_bullet = keyword is "-" | "*"
  if (if has_bullet { rest } else { content }).cut(':') is (before_colon, some(listed)) {
    heading = spelling.key(before_colon)
    if role_named(heading) is some(role) { return :arrows(role, listed, has_bullet) }
    if heading == "retired" {
      numbers = listed.split(',').map(written => spelling.without_invisible(spelling.tidy(written)))
      if not has_bullet { return :retired(numbers) }

      // With anything but numbers, it's an activity, such as "- Retired: old tooling".
      if numbers.all(number => looks_like_number(number)) { fail Problem.retired_bullet }
    }
  }

  if has_bullet {
    (number, title) = cut_number(rest)
    :activity(number, tidy_name(title))
  } else if keyword == "bundle" {
    (name, members) = cut_bundle_name(rest)
    :bundle(tidy_name(name), members)
  } else {
    fail Problem.unknown_line
  }
}

fn cut_word(text: Str) -> (Str, Str) { unicode.split_prefix_where(text, c => not c.is_space()) }

fn role_named(key: Str) -> Role? {
  Role.all.first_where(role => key == role.name or key == role.plural)
}

fn tidy_name(written: Str) -> Text {
  if spelling.looks_empty(written) { fail Problem.empty_name }
  spelling.tidy(written)
}

// Returns the number in brackets that an activity begins with, if it has one, and then its title.
fn cut_number(written: Str) -> (Text?, Str) {
  opened = spelling.cut_margin(written).1.strip_prefix("[") else return (none, written)
  (inside, some(title)) = opened.cut(']') else return (none, written)
  number = spelling.without_invisible(inside)
  if looks_like_number(number) { (number, title) } else { (none, written) }
}

// Returns an activity's line with this number directly before its title, unless it has a number.
pub fn with_number(line: Str, number: Str) -> Text {
  (_, written) = cut_word(spelling.cut_margin(line).1)
  if cut_number(written).0 is not none { return line }

  title = spelling.from_first_word(written)
  "{line[..line.size - title.size]}[{number}] {title}"
}

// Whether a text was meant as a number. It's looser than `numbering.is_number`, so that a slip such
// as "[A1.]" is refused, and doesn't quietly become part of a title.
pub fn looks_like_number(text: Str) -> Bool {
  positions = text.strip_prefix("A") else return false
  not positions.is_empty() and positions.bytes.all(byte => byte.is_digit() or byte == '.')
}

// Returns a bundle's name, and then its members. Either may have colons, as "Epoxy 2:1" does.
fn cut_bundle_name(declaration: Str) -> (Str, Str) {
  (name, some(listed)) = cut_name(declaration, ':') else fail Problem.bad_bundle
  if open_quote(declaration) is not none { return (name, listed) }

  colons = colons_outside_members(declaration)
  ends = colons.filter(at => colons.size == 1 or begins_with_space(declaration[at + 1..]))
  [end] = ends else fail Problem.unclear_bundle
  (declaration[..end], declaration[end + 1..])
}

// Returns the positions of the colons that aren't inside a quoted member. A member may begin after
// any colon until one has a space after it, and after any comma but those before the first colon.
fn colons_outside_members(declaration: Str) -> List<Int> {
  var colons = List<Int>(), at = 0, is_past_name = false
  while declaration[at..].bytes.find_in(separators) is some(offset) {
    is_colon = declaration[at + offset] == ':'
    if is_colon { colons.push(at + offset) }
    at += offset + 1

    rest = declaration[at..]
    may_begin_member = if is_colon { not is_past_name } else { not colons.is_empty() }
    if is_colon and begins_with_space(rest) { is_past_name = true }
    if may_begin_member
        and open_quote(rest) is not none
        and cut_name(rest, ',') is some((_, after)) {
      others = after else return colons
      at = declaration.size - others.size - 1
    }
  }

  colons
}

const separators = ascii_set(":,")

fn begins_with_space(text: Str) -> Bool { spelling.cut_margin(text).0.chars.any(c => c.is_space()) }

pub fn cut_names(listed: Str) -> List<Text> {
  var names = List<Text>(), rest = listed
  loop {
    (written, after) = cut_name(rest, ',') else fail Problem.bad_quotes
    names.push(tidy_name(written))
    rest = after else return names
  }
}

// Returns the name before a separator, and what follows it. A name in double quotes can have
// separators of its own. Returns none if the quotes are wrong.
fn cut_name(text: Str, separator: u8) -> (Str, Str?)? {
  require separator < 128

  (quoted, closing) = open_quote(text) else return text.cut(separator)
  (name, after_quote) = quoted.cut_text(closing)
  (stray, rest) = (try after_quote).cut(separator)
  if spelling.looks_empty(stray) { (name, rest) } else { none }
}

// If a text begins with a quote, returns what follows it, and the quote that would close it.
fn open_quote(text: Str) -> (Str, Str)? {
  (_, written) = spelling.cut_margin(text)
  (opening, closing) = if written.starts_with("“") { ("“", "”") } else { ("\"", "\"") }
  (try written.strip_prefix(opening), closing)
}
