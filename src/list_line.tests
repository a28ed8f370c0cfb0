// These go through `parse`, so that they also see each mistake's line.
import ./mistakes { Mistake }
import ./outline { Outline, arrows_of, names_in, parse, refusal, step_of, top }

// Quotes, and where a bundle's name ends.

fn declared(declaration: Str) -> Map<Text, List<Text>> {
  parse("- Top\nbundle {declaration}").bundles.members
}

test "quotes keep a comma in a name" {
  expect names_in(`"Screws, M3" , 1/4" tube, Mix 2:1`) == ["Screws, M3", `1/4" tube`, "Mix 2:1"]
}

test "so do the curly quotes that an editor puts in their place" {
  expect names_in("“Screws, M3”, Nuts") == ["Screws, M3", "Nuts"]
}

table Piece | text: Str {
  word      | "a"
  comma     | ", a"
  colon     | ": a"
  hash      | " #"
  straight  | "\""
  opening   | "“"
  closing   | "”"
}

test "a name in quotes is read whole, in a list or as a bundle" (pieces: List<Piece>) {
  (opening, closing) = each((Piece.straight, Piece.straight), (Piece.opening, Piece.closing))
  name = "a{pieces.filter(piece => piece != closing).map(piece => piece.text).join("")}"
  quoted = "{opening.text}{name}{closing.text}"
  expect names_in("x, {quoted}, y") == ["x", name, "y"]
  expect parse("- Top\nbundle {quoted}: x").bundles.members.keys() == [name]
  expect names_in("{opening.text}{name}") fails Mistake { line: 2, problem: :bad_quotes }
}

test "only a member's own quotes keep its colons from counting" {
  expect declared(`Kit:"SOP 7: Bonding"`) == Map.of_pairs([("Kit", ["SOP 7: Bonding"])])
  expect declared(`Hose 1/2" 2:1: Clip 3"`) == Map.of_pairs([(`Hose 1/2" 2:1`, [`Clip 3"`])])
  expect declared(`Kit, "small" 2:1: Nut`) == Map.of_pairs([(`Kit, "small" 2:1`, ["Nut"])])
  expect declared(
    each(`Kit: Step 1:"Soak: hot"`, `Kit: Hose 1/2", Step 1: Clip 3"`, `Kit, "a: b", c: d`)
  ) fails Mistake { line: 2, problem: :unclear_bundle }
}

table Joint | text: Str         | is_colon: Bool | is_before_space: Bool {
  space     | " "               | false          | false
  inch_mark | "\" "             | false          | false
  ratio     | ":"               | true           | false
  set_off   | " :"              | true           | false
  heading   | ": "              | true           | true
  pasted    | ":\u{200b}\u{a0}" | true           | true
}

test "a bundle means the same quoted or not, unless its colons leave the name's end in doubt" (
  in_name: Joint,
  in_first: Joint,
  in_second: Joint,
) {
  separator = each(Joint.all.filter(joint => joint.is_colon))
  var members = List<Text>(), colons = [in_name, separator].filter(joint => joint.is_colon)
  for joint in [in_first, in_second] {
    if each(false, true) {
      members.push("“b{joint.text}2, c”")
    } else {
      members.push("b{joint.text}2")
      if joint.is_colon { colons.push(joint) }
    }
  }

  (name, rest) = ("a{in_name.text}1", separator.text + members.join(","))
  before_space = colons.count(colon => colon.is_before_space)
  if colons.size == 1 or (before_space == 1 and separator.is_before_space) {
    expect declared("{name}{rest}") == declared("“{name}”{rest}")
  } else if before_space != 1 {
    expect declared("{name}{rest}") fails Mistake { line: 2, .. }
  }
}

// Numbers in brackets, and bullets before `retired:`.

test "a number in brackets isn't part of the title" {
  expect step_of(each("[A3] Swage", "  [A3]Swage", "\u{200b}[A\u{ad}3]\u{a0}Swage")) == (3, "Swage")
  expect step_of("[A999999999] [A2] Swage") == (999_999_999, "[A2] Swage")
  expect step_of("[A1] Output: final check") == (1, "Output: final check")
  expect step_of("[A1] ") fails Mistake { line: 2, problem: :empty_name }
  expect parse("- [A0] Top").activities[top].title == "Top"
}

test "other brackets stay in the title" {
  start = each(
    "[Draft]",
    "[]",
    "[A]",
    "[a1]",
    "[A 1]",
    "[ A1]",
    "[A1b]",
    "[A-0]",
    "[A３]",
    "[A1",
    "x [A1]",
  )
  expect step_of("{start} Swage") == (none, "{start} Swage")
}

test "a bullet before retired numbers is refused, however they're written" {
  bullet = each("- ", "*\t", "\u{200b}-\u{a0} ")
  text = each("retired: A3", "RETIRED :A2,\u{a0}A\u{200b}3 ", "re\u{ad}tired: A1.1", "retired: A01")
  expect refusal("- Top\n {bullet}{text}") == (2, :retired_bullet)
  expect refusal("{bullet}{text}") == (1, :retired_bullet)
}

test "any other title may begin with retired" {
  title = each(
    "Retired: old tooling",
    "retired:",
    "retired: A3,",
    "retired: A3, old tooling",
    "retired: A2 A3",
    "retired: a3",
    "retired A3",
    "Retired steps: A3",
  )

  expect step_of(title) == (none, title)
}

// Spaces, invisible characters and line breaks.

test "a no-break space is a space" {
  expect names_in("\u{a0}\"Screws, M3\",\u{a0}\"Nuts, M3\"\u{a0}") == ["Screws, M3", "Nuts, M3"]
  process = parse("- Top\n  - input\u{a0}: Parts\n  - \u{a0}rule: Plan")
  expect arrows_of(process.activities[top]) == ["input Parts", "rule Plan"]
}

test "an invisible character doesn't make a new arrow, and isn't a name" {
  expect names_in("Work order, Work or\u{ad}der, Work \u{200b} order\u{200b}") == ["Work order"]
  expect names_in("\u{200b}") fails Mistake { line: 2, problem: :empty_name }
  expect parse("- \u{200b}") fails Mistake { line: 1, problem: :empty_name }
}

// `_` is where any space may go, and `~` is where an invisible character may.
const with_gaps = """
  ~#~_A comment
  ~bun~dle~_~"~Kit,_~small~"~_~:~_~Work~_~or~der~,~_Cups~
  ~_~
  ~-~_~Make~_~it~
  ~ ~ ~in~put~_~:~_~"kit,_small"~,~_~"~Screws~,_M3"~
  ~ ~ ~*~_~_~rule~_~:~work_~_order~
  ~ ~ ~-~_~Build~
  ~   ~ ~out~puts~:~_~cups~,~screws~_~
  """

table Space | text: Str {
  plain     | " "
  tab       | "\t"
  no_break  | "\u{a0}"
  narrow    | "\u{202f}"
  wide      | "\u{3000}"
}

table Invisible | text: Str {
  nothing       | ""
  soft_hyphen   | "\u{ad}"
  zero_width    | "\u{200b}"
  joiner        | "\u{200d}"
  word_joiner   | "\u{2060}"
  selector      | "\u{fe0f}"
  order_mark    | "\u{feff}"
}

// Uses the spaces in turn, and the invisible characters too.
fn filled(spaces: [Space], invisibles: [Invisible]) -> Text {
  var source = ""
  for at, c in with_gaps.char_list() {
    match c {
      '_' => source.add(spaces[at % spaces.size].text)
      '~' => source.add(invisibles[at % invisibles.size].text)
      else => source.push_char(c)
    }
  }

  source
}

// Names keep their invisible characters, so those are taken out here.
fn as_seen(process: Outline) -> Text {
  activities =
    process.activities.map(activity => "{activity.title}: {arrows_of(activity).join("; ")}")
  bundles = process.bundles.members.map((name, members) => "{name} = {members.join("; ")}")
  var seen = (activities + bundles).join("\n")
  for invisible in Invisible.all[1..] { seen = seen.replace(invisible.text, "") }
  seen
}

test "lists that look the same are read the same" (spaces: List<Space>, extra: List<Invisible>) {
  expect as_seen(parse(filled(spaces + [Space.plain], extra + [Invisible.nothing]))) == """
    Make it: input Kit, small; input Screws, M3; rule Work order
    Build: output Cups; output screws
    Kit, small = Work order; Cups
    """
}

test "a file from Windows is read" {
  expect arrows_of(parse("\u{feff}- Top\r\n  input: A\r\n").activities[top]) == ["input A"]
}

test "a comment can't hide the line after it" {
  expect parse("- Top\n  # From the old list\r  input: A\n") fails Mistake {
    line: 2,
    problem: :control_char,
  }
}

test "any other kind of line break is refused, or is read as a line feed would be" {
  source = "# a\n- Top\n  # b input: c\n  rule: d\n  # - Step\nbundle d: e"
  at = each(0..=source.size)
  line_break = each("\r", "\u{b}", "\u{c}", "\u{85}", "\u{2028}", "\u{2029}")
  process = parse("{source[..at]}{line_break}{source[at..]}") catch _ { return }
  expect as_seen(process) == as_seen(parse("{source[..at]}\n{source[at..]}"))
}
