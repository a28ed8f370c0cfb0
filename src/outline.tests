// list_line.tests and spelling.tests use these too.

pub fn arrows_of(activity: Activity) -> List<Text> {
  activity.arrows.map(arrow => "{arrow.role.name} {arrow.name}")
}

pub fn names_in(listed: Str) -> List<Text> {
  parse("- Top\n  input: {listed}").activities[top].arrows.map(arrow => arrow.name)
}

pub fn step_of(written: Str) -> (Position?, Text) {
  step = parse("- Top\n  - {written}").activities[1]
  (step.fixed, step.title)
}

pub fn refusal(source: Str) -> (Int, Problem)? {
  _ = parse(source) catch e { return (e.line, e.problem) }
  none
}

test "each mistake names its line" {
  expect parse("") fails Mistake { line: 1, problem: :no_activity }
  expect parse("- A\n- B") fails Mistake { line: 2, problem: :second_top }
  expect parse("- A\ninput: X") fails Mistake { line: 2, problem: :no_owner }
  expect parse("- A\n    - B\n  - C") fails Mistake { line: 3, problem: :uneven_indent }
  expect parse("- A\n \t- B") fails Mistake { line: 2, problem: :tab_indent }
  expect parse("- A\n  inptu: X") fails Mistake { line: 2, problem: :unknown_line }
  expect parse("- A\n  -") fails Mistake { line: 2, problem: :empty_name }
  expect parse("- A\u{1b}[2J") fails Mistake { line: 1, problem: :control_char }
  expect names_in(each("", "X,", "X,,Y", `""`)) fails Mistake { line: 2, problem: :empty_name }
  expect names_in(each(`"X`, `"X" Y`)) fails Mistake { line: 2, problem: :bad_quotes }
}

test "any text is read or refused, and never panics" (before: Text, after: Text) {
  _ = parse("- Top\n{before}\n  input: {after}") catch _ { return }
}

// Indents.

test "indents say which activity a line belongs to" {
  activities = parse("""
    # A comment
    - Make
      inputs: Parts, Solder

      - Build
          * Step 1: glue
            - Equipment: Press
      Rule: Drawing
      - Test
        output: Pump
    """).activities

  expect activities.map(each_one => each_one.title) == ["Make", "Build", "Step 1: glue", "Test"]
  expect activities.map(each_one => each_one.line) == [2, 5, 6, 9]
  expect activities[0].steps == [1, 3] and activities[1].steps == [2]
  expect arrows_of(activities[0]) == ["input Parts", "input Solder", "rule Drawing"]
  expect arrows_of(activities[1]).is_empty()
  expect arrows_of(activities[2]) == ["equipment Press"]
  expect arrows_of(activities[3]) == ["output Pump"]
}

test "an activity whose title begins like a line of arrows doesn't vanish" {
  expect parse("""
    - Make
      - Equipment: qualify the press
        rule: Protocol
        - Install
    """) fails Mistake { line: 3, problem: :under_arrows }
}

table Kind      | start: Str {
  activity      | "- "
  arrows        | "input: "
  bullet_arrows | "- input: "
}

type Indent = Int where 1 <= it <= 3
data ListLine { indent: Indent, kind: Kind }

// The bullet that a reader sees a line under, or none if that's the top activity.
fn bullet_above(lines: [ListLine], at: Int) -> Int? {
  above = try lines[..at].find_last_where(line => line.indent < lines[at].indent)
  if lines[above].kind is :arrows { bullet_above(lines, above) } else { above }
}

test "each line belongs to the bullet that it's under, or is refused" (lines: List<ListLine>) {
  var source = "- Top"
  for at, line in lines {
    source.add("\n{" ".repeat(line.indent)}{line.kind.start}{at}")
  }

  activities = parse(source).activities catch e {
    is_under_arrows =
      bullet_above(lines, e.line - 2) is some(above) and lines[above].kind is :bullet_arrows
    expect is_under_arrows or e.problem is :uneven_indent
    return
  }

  for at, _ in lines {
    owners = activities.filter(
      owner => owner.arrows.any(arrow => arrow.name == "{at}")
        or owner.steps.any(id => activities[id].title == "{at}")
    )
    expect owners.map(owner => owner.title)
      == [bullet_above(lines, at).map(above => "{above}") else "Top"]
  }
}

// Bundles.

test "a bundle can be declared anywhere, and shares its spellings with the arrows" {
  process = parse("""
    Bundle "Mix 2:1": Resin, Hardener, resin
    - Top
      input: KIT
    bundle Kit: mix 2:1, Cups
    """)

  expect process.bundles.members
    == Map.of_pairs([("Mix 2:1", ["Resin", "Hardener"]), ("KIT", ["Mix 2:1", "Cups"])])
}

test "a wrong bundle names its line" {
  expect parse("- A\nbundle X") fails Mistake { line: 2, problem: :bad_bundle }
  expect parse("- A\nbundle X:") fails Mistake { line: 2, problem: :empty_name }
  expect parse("- A\nbundle X: Y\nbundle x: Z") fails Mistake { line: 3, problem: :bundle_twice }
  expect parse("- A\nbundle X: Y\nbundle Y: y") fails Mistake { line: 3, problem: :circular_bundle }
}

// Fixed and retired numbers.

test "a wrong number names its line" {
  expect parse("- [{each("A1", "A00", "A0.", "A0.1")}] Top") fails Mistake {
    line: 1,
    problem: :top_number,
  }

  expect step_of("[{each("A0.1", "A1.1", "A1.", "A.1", "A.")}] x") fails Mistake {
    line: 2,
    problem: :wrong_parent,
  }

  expect step_of("[{each("A0", "A01", "A1000000000", "A{"9".repeat(30)}")}] x") fails Mistake {
    line: 2,
    problem: :bad_position,
  }
}

test "a number continues its parent's, which is fixed" {
  above = "- Top\n - [A3] Build\n"
  expect parse("{above}  - [A3.2] x\n   - [A3.2.2] y\n - [A2] z") succeeds
  expect parse(
    "{above}  - [{each("A3", "A4", "A32", "A33.1", "A2.1", "A03.1", "A3.1.1", "A3..1")}] x"
  ) fails Mistake { line: 3, problem: :wrong_parent }
  expect parse("{above}  - [{each("A3.", "A3.0", "A3.01")}] x") fails Mistake {
    line: 3,
    problem: :bad_position,
  }

  expect parse("{above}  - x\n   - [A3.1.1] y") fails Mistake { line: 4, problem: :loose_parent }
  expect parse("{above} - x\n - [A3] y") fails Mistake { line: 4, problem: :number_twice }
}

test "retired numbers belong to the activity that they're indented under" {
  activities = parse("""
    - Top
      retired: A9,\u{a0}A\u{200b}2 ,A4
      - [A3] Build
        Retired : A3.2
        - [A3.1] retired: A3.1
      retired: A1
      input: a9
    """).activities

  expect activities.map(activity => activity.retired) == [[9, 2, 4, 1], [2], []]
  expect activities[2].title == "retired: A3.1" and arrows_of(activities[top]) == ["input a9"]
}

test "a wrong retired number names its line" {
  expect refusal("- Top\nretired: A1") == (2, :loose_retired)
  expect refusal("- Top\n - input: x\n  retired: A1") == (3, :under_arrows)
  expect refusal("- Top\n - Step\n  retired: A1.1") == (3, :loose_parent)
  expect refusal("- Top\n - [A1] Step\n  retired: A2") == (3, :wrong_parent)
  expect refusal("- Top\n retired: A1.1") == (2, :wrong_parent)
  expect refusal("- Top\n retired: {each("A0", "A01", "A1000000000")}") == (2, :bad_position)
  expect refusal("- Top\n retired: {each("", "A1,", "a1", "[A1]", "A1 A2", "1")}")
    == (2, :bad_retired)
}

test "the later line is the mistake if a number is given twice" {
  (first, second) = (each("- [A2] x", "retired: A2"), each("- [A2] y", "retired: A1, A2"))
  expect refusal("- Top\n {first}\n - z\n {second}") == (4, :number_twice)
  expect refusal("- Top\n retired: A2, A2") == (2, :number_twice)
}
