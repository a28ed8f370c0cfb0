import unicode

fn arrows_of(activity: Activity) -> List<Text> {
  activity.arrows.map(arrow => "{arrow.role.name} {arrow.name}")
}

fn names_in(listed: Str) -> List<Text> {
  parse("- Top\n  input: {listed}").activities[top].arrows.map(arrow => arrow.name)
}

test "indents say which activity a line belongs to" {
  activities = parse("""
    # A comment
    - Make
      inputs: Parts, Solder

      - Build
          * Step 1: glue
            - Equipment: Press
      Rule: Drawing
      - Test
        output: Pump
    """).activities

  expect activities.map(each_one => each_one.title) == ["Make", "Build", "Step 1: glue", "Test"]
  expect activities.map(each_one => each_one.line) == [2, 5, 6, 9]
  expect activities[0].steps == [1, 3] and activities[1].steps == [2]
  expect arrows_of(activities[0]) == ["input Parts", "input Solder", "rule Drawing"]
  expect arrows_of(activities[1]).is_empty()
  expect arrows_of(activities[2]) == ["equipment Press"]
  expect arrows_of(activities[3]) == ["output Pump"]
}

test "an activity whose title begins like a line of arrows doesn't vanish" {
  expect parse("""
    - Make
      - Equipment: qualify the press
        rule: Protocol
        - Install
    """) fails Mistake { line: 3, problem: :under_arrows }
}

test "quotes keep a comma in a name" {
  expect names_in(`"Screws, M3" , 1/4" tube, Mix 2:1`) == ["Screws, M3", `1/4" tube`, "Mix 2:1"]
}

test "so do the curly quotes that an editor puts in their place" {
  expect names_in("“Screws, M3”, Nuts") == ["Screws, M3", "Nuts"]
}

test "case and spacing don't make a new arrow" {
  expect names_in("Work  order, work ORDER, Öl, öl") == ["Work order", "Öl"]
}

test "a no-break space is a space" {
  expect names_in("\u{a0}\"Screws, M3\",\u{a0}\"Nuts, M3\"\u{a0}") == ["Screws, M3", "Nuts, M3"]
  process = parse("- Top\n  - input\u{a0}: Parts\n  - \u{a0}rule: Plan")
  expect arrows_of(process.activities[top]) == ["input Parts", "rule Plan"]
}

test "an invisible character doesn't make a new arrow, and isn't a name" {
  expect names_in("Work order, Work or\u{ad}der, Work \u{200b} order\u{200b}") == ["Work order"]
  expect names_in("\u{200b}") fails Mistake { line: 2, problem: :empty_name }
  expect parse("- \u{200b}") fails Mistake { line: 1, problem: :empty_name }
}

test "a bundle can be declared anywhere, and shares its spellings with the arrows" {
  process = parse("""
    Bundle "Mix 2:1": Resin, Hardener, resin
    - Top
      input: KIT
    bundle Kit: mix 2:1, Cups
    """)

  expect process.bundles.members
    == Map.of_pairs([("Mix 2:1", ["Resin", "Hardener"]), ("KIT", ["Mix 2:1", "Cups"])])
}

test "only a member's own quotes keep its colons from counting" {
  expect declared(`Kit:"SOP 7: Bonding"`) == Map.of_pairs([("Kit", ["SOP 7: Bonding"])])
  expect declared(`Hose 1/2" 2:1: Clip 3"`) == Map.of_pairs([(`Hose 1/2" 2:1`, [`Clip 3"`])])
  expect declared(`Kit, "small" 2:1: Nut`) == Map.of_pairs([(`Kit, "small" 2:1`, ["Nut"])])
  expect declared(
    each(`Kit: Step 1:"Soak: hot"`, `Kit: Hose 1/2", Step 1: Clip 3"`, `Kit, "a: b", c: d`)
  ) fails Mistake { line: 2, problem: :unclear_bundle }
}

test "a wrong bundle names its line" {
  expect parse("- A\nbundle X") fails Mistake { line: 2, problem: :bad_bundle }
  expect parse("- A\nbundle X:") fails Mistake { line: 2, problem: :empty_name }
  expect parse("- A\nbundle X: Y\nbundle x: Z") fails Mistake { line: 3, problem: :bundle_twice }
  expect parse("- A\nbundle X: Y\nbundle Y: y") fails Mistake { line: 3, problem: :circular_bundle }
}

test "a file from Windows is read" {
  expect arrows_of(parse("\u{feff}- Top\r\n  input: A\r\n").activities[top]) == ["input A"]
}

test "a comment can't hide the line after it" {
  expect parse("- Top\n  # From the old list\r  input: A\n") fails Mistake {
    line: 2,
    problem: :control_char,
  }
}

test "each mistake names its line" {
  expect parse("") fails Mistake { line: 1, problem: :no_activity }
  expect parse("- A\n- B") fails Mistake { line: 2, problem: :second_top }
  expect parse("- A\ninput: X") fails Mistake { line: 2, problem: :no_owner }
  expect parse("- A\n    - B\n  - C") fails Mistake { line: 3, problem: :uneven_indent }
  expect parse("- A\n \t- B") fails Mistake { line: 2, problem: :tab_indent }
  expect parse("- A\n  inptu: X") fails Mistake { line: 2, problem: :unknown_line }
  expect parse("- A\n  -") fails Mistake { line: 2, problem: :empty_name }
  expect parse("- A\u{1b}[2J") fails Mistake { line: 1, problem: :control_char }
  expect names_in(each("", "X,", "X,,Y", `""`)) fails Mistake { line: 2, problem: :empty_name }
  expect names_in(each(`"X`, `"X" Y`)) fails Mistake { line: 2, problem: :bad_quotes }
}

test "any text is read or refused, and never panics" (before: Text, after: Text) {
  _ = parse("- Top\n{before}\n  input: {after}") catch _ { return }
}

// `_` is where any space may go, and `~` is where an invisible character may.
const with_gaps = """
  ~#~_A comment
  ~bun~dle~_~"~Kit,_~small~"~_~:~_~Work~_~or~der~,~_Cups~
  ~_~
  ~-~_~Make~_~it~
  ~ ~ ~in~put~_~:~_~"kit,_small"~,~_~"~Screws~,_M3"~
  ~ ~ ~*~_~_~rule~_~:~work_~_order~
  ~ ~ ~-~_~Build~
  ~   ~ ~out~puts~:~_~cups~,~screws~_~
  """

table Space | text: Str {
  plain     | " "
  tab       | "\t"
  no_break  | "\u{a0}"
  narrow    | "\u{202f}"
  wide      | "\u{3000}"
}

table Invisible | text: Str {
  nothing       | ""
  soft_hyphen   | "\u{ad}"
  zero_width    | "\u{200b}"
  joiner        | "\u{200d}"
  word_joiner   | "\u{2060}"
  selector      | "\u{fe0f}"
  order_mark    | "\u{feff}"
}

// Uses the spaces in turn, and the invisible characters too.
fn filled(spaces: [Space], invisibles: [Invisible]) -> Text {
  var source = ""
  for at, c in with_gaps.char_list() {
    match c {
      '_' => source.add(spaces[at % spaces.size].text)
      '~' => source.add(invisibles[at % invisibles.size].text)
      else => source.push_char(c)
    }
  }

  source
}

// Names keep their invisible characters, so those are taken out here.
fn as_seen(process: Outline) -> Text {
  activities =
    process.activities.map(activity => "{activity.title}: {arrows_of(activity).join("; ")}")
  bundles = process.bundles.members.map((name, members) => "{name} = {members.join("; ")}")
  var seen = (activities + bundles).join("\n")
  for invisible in Invisible.all[1..] { seen = seen.replace(invisible.text, "") }
  seen
}

test "lists that look the same are read the same" (spaces: List<Space>, extra: List<Invisible>) {
  expect as_seen(parse(filled(spaces + [Space.plain], extra + [Invisible.nothing]))) == """
    Make it: input Kit, small; input Screws, M3; rule Work order
    Build: output Cups; output screws
    Kit, small = Work order; Cups
    """
}

table Kind      | start: Str {
  activity      | "- "
  arrows        | "input: "
  bullet_arrows | "- input: "
}

type Indent = Int where 1 <= it <= 3
data ListLine { indent: Indent, kind: Kind }

// The bullet that a reader sees a line under, or none if that's the top activity.
fn bullet_above(lines: [ListLine], at: Int) -> Int? {
  above = try lines[..at].find_last_where(line => line.indent < lines[at].indent)
  if lines[above].kind is :arrows { bullet_above(lines, above) } else { above }
}

test "each line belongs to the bullet that it's under, or is refused" (lines: List<ListLine>) {
  var source = "- Top"
  for at, line in lines {
    source.add("\n{" ".repeat(line.indent)}{line.kind.start}{at}")
  }

  activities = parse(source).activities catch e {
    is_under_arrows =
      bullet_above(lines, e.line - 2) is some(above) and lines[above].kind is :bullet_arrows
    expect is_under_arrows or e.problem is :uneven_indent
    return
  }

  for at, _ in lines {
    owners = activities.filter(
      owner => owner.arrows.any(arrow => arrow.name == "{at}")
        or owner.steps.any(id => activities[id].title == "{at}")
    )
    expect owners.map(owner => owner.title)
      == [bullet_above(lines, at).map(above => "{above}") else "Top"]
  }
}

table Piece | text: Str {
  word      | "a"
  comma     | ", a"
  colon     | ": a"
  hash      | " #"
  straight  | "\""
  opening   | "“"
  closing   | "”"
}

test "a name in quotes is read whole, in a list or as a bundle" (pieces: List<Piece>) {
  (opening, closing) = each((Piece.straight, Piece.straight), (Piece.opening, Piece.closing))
  name = "a{pieces.filter(piece => piece != closing).map(piece => piece.text).join("")}"
  quoted = "{opening.text}{name}{closing.text}"
  expect names_in("x, {quoted}, y") == ["x", name, "y"]
  expect parse("- Top\nbundle {quoted}: x").bundles.members.keys() == [name]
  expect names_in("{opening.text}{name}") fails Mistake { line: 2, problem: :bad_quotes }
}

table Joint | text: Str         | is_colon: Bool | is_before_space: Bool {
  space     | " "               | false          | false
  inch_mark | "\" "             | false          | false
  ratio     | ":"               | true           | false
  set_off   | " :"              | true           | false
  heading   | ": "              | true           | true
  pasted    | ":\u{200b}\u{a0}" | true           | true
}

fn declared(declaration: Str) -> Map<Text, List<Text>> {
  parse("- Top\nbundle {declaration}").bundles.members
}

test "a bundle means the same quoted or not, unless its colons leave the name's end in doubt" (
  in_name: Joint,
  in_first: Joint,
  in_second: Joint,
) {
  separator = each(Joint.all.filter(joint => joint.is_colon))
  var members = List<Text>(), colons = [in_name, separator].filter(joint => joint.is_colon)
  for joint in [in_first, in_second] {
    if each(false, true) {
      members.push("“b{joint.text}2, c”")
    } else {
      members.push("b{joint.text}2")
      if joint.is_colon { colons.push(joint) }
    }
  }

  (name, rest) = ("a{in_name.text}1", separator.text + members.join(","))
  before_space = colons.count(colon => colon.is_before_space)
  if colons.size == 1 or (before_space == 1 and separator.is_before_space) {
    expect declared("{name}{rest}") == declared("“{name}”{rest}")
  } else if before_space != 1 {
    expect declared("{name}{rest}") fails Mistake { line: 2, .. }
  }
}

test "any other kind of line break is refused, or is read as a line feed would be" {
  source = "# a\n- Top\n  # b input: c\n  rule: d\n  # - Step\nbundle d: e"
  at = each(0..=source.size)
  line_break = each("\r", "\u{b}", "\u{c}", "\u{85}", "\u{2028}", "\u{2029}")
  process = parse("{source[..at]}{line_break}{source[at..]}") catch _ { return }
  expect as_seen(process) == as_seen(parse("{source[..at]}\n{source[at..]}"))
}

// `small_too` and `capital_too` are other ways to type the same thing.
table Glyph  | small: Str | small_too: Str | capital: Str | capital_too: Str {
  digit      | "5"        | "5"            | "5"          | "5"
  wide_digit | "５"       | "５"           | "５"         | "５"
  space      | " "        | "\u{a0} "      | " "          | "\u{202f}"
  slash      | "/"        | "/"            | "/"          | "/"
  uncased    | "本"       | "本"           | "本"         | "本"
  latin      | "m"        | "m\u{ad}"      | "M"          | "\u{200b}M"
  mu         | "\u{3bc}"  | "\u{b5}"       | "\u{39c}"    | "\u{39c}"
  omega      | "ω"        | "ω"            | "\u{3a9}"    | "\u{2126}"
  accented   | "\u{e5}"   | "a\u{30a}"     | "\u{c5}"     | "\u{212b}"
  marked     | "q\u{307}" | "q\u{307}"     | "Q\u{307}"   | "Q\u{307}"
  ligature   | "fi"       | "\u{fb01}"     | "FI"         | "FI"
}

data Typed { glyph: Glyph, is_capital: Bool }

// Looks back past letters, and then past spaces.
fn follows_digit(before: [Typed]) -> Bool {
  start = before.find_last_where(typed => typed.glyph is :digit | :wide_digit | :space | :slash)
    else return false
  before[..start + 1].last_where(typed => typed.glyph is not :space)?.glyph
    is some(:digit | :wide_digit)
}

test "a letter's case makes a new name just if its run follows a digit" (rest: List<Typed>) {
  name = [Typed { glyph: each(Glyph.digit, Glyph.latin), is_capital: false }] + rest
  usual = name.map(typed => if typed.is_capital { typed.glyph.capital } else { typed.glyph.small })
  for at, changed in name {
    var recased = copy name
    recased[at].is_capital = not changed.is_capital
    other = recased.map(typed => if typed.is_capital {
      typed.glyph.capital_too
    } else {
      typed.glyph.small_too
    })

    is_new = changed.glyph.small != changed.glyph.capital and follows_digit(name[..at])
    expect names_in("x{usual.join("")}, X{other.join("")}").size == if is_new { 2 } else { 1 }
  }
}

test "after a digit, no capital of any alphabet is taken for its small letter" {
  for pair in unicode.case_pairs().chunks(2) {
    [capital, small] = pair.filter_map(code => Char.of(u32(code))) else panic("it's a pair")
    if unicode.is_letter(capital) and unicode.is_lower(small) and not unicode.is_lower(capital) {
      expect names_in("5 {capital}, 5 {small}").size == 2
    }
  }
}

fn step_of(written: Str) -> (Position?, Text) {
  step = parse("- Top\n  - {written}").activities[1]
  (step.fixed, step.title)
}

test "a number in brackets isn't part of the title" {
  expect step_of(each("[A3] Swage", "  [A3]Swage", "\u{200b}[A\u{ad}3]\u{a0}Swage")) == (3, "Swage")
  expect step_of("[A999999999] [A2] Swage") == (999_999_999, "[A2] Swage")
  expect step_of("[A1] Output: final check") == (1, "Output: final check")
  expect step_of("[A1] ") fails Mistake { line: 2, problem: :empty_name }
  expect parse("- [A0] Top").activities[top].title == "Top"
}

test "other brackets stay in the title" {
  start = each(
    "[Draft]",
    "[]",
    "[A]",
    "[a1]",
    "[A 1]",
    "[ A1]",
    "[A1b]",
    "[A-0]",
    "[A３]",
    "[A1",
    "x [A1]",
  )
  expect step_of("{start} Swage") == (none, "{start} Swage")
}

test "a wrong number names its line" {
  expect parse("- [{each("A1", "A00", "A0.", "A0.1")}] Top") fails Mistake {
    line: 1,
    problem: :top_number,
  }

  expect step_of("[{each("A0.1", "A1.1", "A1.", "A.1", "A.")}] x") fails Mistake {
    line: 2,
    problem: :wrong_parent,
  }

  expect step_of("[{each("A0", "A01", "A1000000000", "A{"9".repeat(30)}")}] x") fails Mistake {
    line: 2,
    problem: :bad_position,
  }
}

test "a number continues its parent's, which is fixed" {
  above = "- Top\n - [A3] Build\n"
  expect parse("{above}  - [A3.2] x\n   - [A3.2.2] y\n - [A2] z") succeeds
  expect parse(
    "{above}  - [{each("A3", "A4", "A32", "A33.1", "A2.1", "A03.1", "A3.1.1", "A3..1")}] x"
  ) fails Mistake { line: 3, problem: :wrong_parent }
  expect parse("{above}  - [{each("A3.", "A3.0", "A3.01")}] x") fails Mistake {
    line: 3,
    problem: :bad_position,
  }

  expect parse("{above}  - x\n   - [A3.1.1] y") fails Mistake { line: 4, problem: :loose_parent }
  expect parse("{above} - x\n - [A3] y") fails Mistake { line: 4, problem: :number_twice }
}

test "retired numbers belong to the activity that they're indented under" {
  activities = parse("""
    - Top
      retired: A9,\u{a0}A\u{200b}2 ,A4
      - [A3] Build
        Retired : A3.2
        - [A3.1] retired: A3.1
      retired: A1
      input: a9
    """).activities

  expect activities.map(activity => activity.retired) == [[9, 2, 4, 1], [2], []]
  expect activities[2].title == "retired: A3.1" and arrows_of(activities[top]) == ["input a9"]
}

fn refusal(source: Str) -> (Int, Problem)? {
  _ = parse(source) catch e { return (e.line, e.problem) }
  none
}

test "a wrong retired number names its line" {
  expect refusal("- Top\nretired: A1") == (2, :loose_retired)
  expect refusal("- Top\n - input: x\n  retired: A1") == (3, :under_arrows)
  expect refusal("- Top\n - Step\n  retired: A1.1") == (3, :loose_parent)
  expect refusal("- Top\n - [A1] Step\n  retired: A2") == (3, :wrong_parent)
  expect refusal("- Top\n retired: A1.1") == (2, :wrong_parent)
  expect refusal("- Top\n retired: {each("A0", "A01", "A1000000000")}") == (2, :bad_position)
  expect refusal("- Top\n retired: {each("", "A1,", "a1", "[A1]", "A1 A2", "1")}")
    == (2, :bad_retired)
}

test "a bullet before retired numbers is refused, however they're written" {
  bullet = each("- ", "*\t", "\u{200b}-\u{a0} ")
  text = each("retired: A3", "RETIRED :A2,\u{a0}A\u{200b}3 ", "re\u{ad}tired: A1.1", "retired: A01")
  expect refusal("- Top\n {bullet}{text}") == (2, :retired_bullet)
  expect refusal("{bullet}{text}") == (1, :retired_bullet)
}

test "any other title may begin with retired" {
  title = each(
    "Retired: old tooling",
    "retired:",
    "retired: A3,",
    "retired: A3, old tooling",
    "retired: A2 A3",
    "retired: a3",
    "retired A3",
    "Retired steps: A3",
  )

  expect step_of(title) == (none, title)
}

test "the later line is the mistake if a number is given twice" {
  (first, second) = (each("- [A2] x", "retired: A2"), each("- [A2] y", "retired: A1, A2"))
  expect refusal("- Top\n {first}\n - z\n {second}") == (4, :number_twice)
  expect refusal("- Top\n retired: A2, A2") == (2, :number_twice)
}
