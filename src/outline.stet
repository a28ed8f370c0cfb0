// Builds the tree of activities from a list's lines, which list_line.stet cuts into their parts.
// README.md has the format.
import ./arrows { Arrow, Role }
import ./bundles { Bundles }
import ./list_line
import ./mistakes { Mistake, Problem }
import ./spelling

// A position in `Outline.activities`.
pub type ActivityId = Size

pub const top: ActivityId = 0

// One of the parts of a number, such as the 3 or the 2 of A3.2.
pub type Position = Int where it >= 1

pub const max_position = 999_999_999

pub data Activity {
  title: Text,
  line: Int,
  fixed: Position? = none,       // The last position of a step's number, if the list gives it.
  retired: List<Position> = [],  // The positions that none of its steps may have.
  arrows: Set<Arrow> = Set(),
  steps: List<ActivityId> = [],
}

pub data Outline { activities: List<Activity>, bundles: Bundles }

// Each activity but the top one is a step of exactly one earlier activity, and is listed there
// once.
pub spec fn is_tree(activities: [Activity]) -> Bool {
  (every parent, activity in activities {
    every step in activity.steps { parent < step < activities.size }
  })
    and (every activity in activities { activity.steps.all_distinct(step => step) })
    and (every id in 1..activities.size {
      any activity in activities { activity.steps.has(id) }
    })
    and every parent, activity in activities {
      every other in 0..activities.size {
        every step in activity.steps {
          if activities[other].steps.has(step) { other == parent }
        }
      }
    }
}

pub spec fn fixed_of(activities: [Activity], id: ActivityId) -> Position? {
  (try activities.get(id)).fixed
}

// No step's fixed position is retired, or is another step's under the same parent.
pub spec fn gives_numbers_once(activities: [Activity]) -> Bool {
  every parent in activities {
    every at, step in parent.steps {
      if fixed_of(activities, step) is some(position) {
        not parent.retired.has(position)
          and every other in 0..at { fixed_of(activities, parent.steps[other]) != position }
      }
    }
  }
}

// An activity that later lines can still add to.
data OpenActivity {
  id: ActivityId,
  indent: Int,
  prefix: Text?,  // How its steps' numbers begin, such as "A3.", if it's the top or is fixed.
  step_indent: Int? = none,
}

type Reader {
  line: Int = 1,
  activities: List<Activity> = [],
  open: List<OpenActivity> = [],       // From the top activity down to the latest one.
  arrows_bullet: Int? = none,          // The latest line's indent, if it's a bullet of arrows.
  spellings: Map<Text, Text> = Map(),  // The first spelling of each name, by its key.
  bundles: Bundles = Bundles {},
  bundle_lines: Map<Text, Int> = Map(),
  given: Set<(ActivityId, Position)> = Set(),  // Each number so far, with its parent.
}
  claim is_tree(@activities) and gives_numbers_once(@activities)
  claim every id, parent in @activities {
    (every position in parent.retired { @given.has((id, position)) })
      and every step in parent.steps {
        if fixed_of(@activities, step) is some(position) { @given.has((id, position)) }
      }
  }

pub fn parse(source: Str) -> Outline {
  claim if succeeds { result.activities.size > 0 and is_tree(result.activities) }
  claim if succeeds { gives_numbers_once(result.activities) }

  var reader = Reader {}
  for index, line in source.lines() {
    reader.line = index + 1
    reader.add_line(line) catch problem { fail Mistake { line: index + 1, problem } }
  }

  if reader.activities.is_empty() { fail Mistake { line: reader.line, problem: :no_activity } }
  if reader.bundles.find_circular() is some(name) {
    fail Mistake { line: reader.bundle_lines[name], problem: :circular_bundle }
  }

  Outline { activities: reader.activities, bundles: reader.bundles }
}

fn Reader.add_line(edit self, written: Str) {
  line = list_line.cut(written) else return
  match line.entry {
    :activity(number, title) => @add_activity(line.indent, number, title)
    :arrows(role, names, has_bullet) => {
      @add_arrows(line.indent, role, names)
      if has_bullet { @arrows_bullet = line.indent }
    }
    :retired(numbers) => @retire(line.indent, numbers)
    :bundle(name, members) => @add_bundle(name, members)
  }
}

// Closes the bullets that a line with this indent is outside of. Nothing can be inside a bullet of
// arrows, which may have been meant as an activity, such as "- Equipment: qualify the press".
fn Reader.close_to(edit self, indent: Int) {
  if @arrows_bullet.take() is some(above) and above < indent { fail Problem.under_arrows }
  while @open.last() is some(latest) and latest.indent >= indent { _ = @open.pop() }
}

fn Reader.add_activity(edit self, indent: Int, number: Text?, title: Text) {
  id = @activities.size
  @close_to(indent)
  fixed = if number is some(given) and @open.last() is some(parent) {
    @reserve(parent, given)
  } else {
    none
  }

  if edit @open.last() is some(parent) {
    if (parent.step_indent else indent) != indent { fail Problem.uneven_indent }
    parent.step_indent = indent
    @activities[parent.id].steps.push(id)
  } else if id != top {
    fail Problem.second_top
  } else if number is some(given) and given != "A0" {
    fail Problem.top_number
  }

  prefix: Text? = if id == top { "A" } else { number.map(given => "{given}.") }
  @activities.push(Activity { title, line: @line, fixed })
  @open.push(OpenActivity { id, indent, prefix })
}

fn Reader.retire(edit self, indent: Int, numbers: [Text]) {
  @close_to(indent)
  parent = @open.last() else fail Problem.loose_retired
  for number in numbers {
    if not list_line.looks_like_number(number) { fail Problem.bad_retired }

    position = @reserve(parent, number)
    @activities[parent.id].retired.push(position)
  }
}

// Returns a number's last position, which no later line can then give under that parent.
fn Reader.reserve(edit self, parent: OpenActivity, number: Str) -> Position {
  prefix = parent.prefix else fail Problem.loose_parent
  digits = number.strip_prefix(prefix) else fail Problem.wrong_parent
  if digits.has('.') { fail Problem.wrong_parent }

  value = digits.parse_digits(10) else fail Problem.bad_position
  position = Position.of(value) else fail Problem.bad_position
  if digits.starts_with("0") or position > max_position { fail Problem.bad_position }
  if @given.has((parent.id, position)) { fail Problem.number_twice }
  @given.add((parent.id, position))
  position
}

fn Reader.add_arrows(edit self, indent: Int, role: Role, listed: Str) {
  @close_to(indent)
  owner = @open.last()?.id else fail Problem.no_owner
  for name in @read_names(listed) { @activities[owner].arrows.add(Arrow { role, name }) }
}

fn Reader.add_bundle(edit self, written: Str, listed: Str) {
  name = @usual_spelling(written)
  if @bundle_lines.has(name) { fail Problem.bundle_twice }

  members = Set.of(@read_names(listed)).keys()
  @bundle_lines[name] = @line
  @bundles.members[name] = members
}

fn Reader.read_names(edit self, listed: Str) -> List<Text> {
  list_line.cut_names(listed).map(name => @usual_spelling(name))
}

// Names that have the same key get one spelling, so later code can compare with `==`.
fn Reader.usual_spelling(edit self, name: Str) -> Text {
  @spellings.get_or_insert(spelling.key(name), name)
}
