// Tests of `draw --only`.
import server/scenarios { CommandResult, check_concurrent, read_file, run_command, write_file }
import ../main { with_files, with_list, with_revisions }
import ../wording

// Returns every file in the folder "out", by its path.
fn folder_files() -> Map<Text, List<u8>> {
  scenarios.main_host().edit_disk(disk => disk.files.filter((path, _) => path.starts_with("out/")))
}

// Expects `--only` of the list "new" to print this error, and to leave the folder as it was.
fn expect_error(number: Str, message: Str) {
  before = folder_files()
  expect run_command("draw new -o out --only {number}")
    == CommandResult { exit_code: 3, stderr: "sheets: {message}\n" }
  expect folder_files() == before and not before.is_empty()
}

// The same, for a kept sheet that would be wrong about the area.
fn expect_refusal(number: Str, sheet: Str, reason: Str) {
  remedy = if sheet == "A-0" { "leave out --only" } else { "use --only {sheet}" }
  expect_error(
    number,
    "the folder's {sheet}.svg {reason}, so nothing was written: {remedy} to draw that sheet too",
  )
}

const nested = "- Make\n  - Build\n    - Glue\n"

const pump = """
  - Make pump
    input: Parts
    output: Packed pump
    - [A1] Assemble
      input: Parts
      output: Pump
      - [A1.2] Fit seal
        input: Parts
        output: Pump
        - Press seal
          input: Parts
          output: Pump
          equipment: Press
    - [A10] Test
      input: Pump
      output: Tested pump
      - Run
        input: Pump
        rule: Test limits
        output: Tested pump
    - [A2] Pack
      input: Tested pump
      output: Packed pump
      - Seal pouch
        input: Tested pump
        output: Packed pump
    - [A3] Clean line

  """

const pump_sheets = ["A-0", "A0", "A1", "A1.2", "A10", "A2"]

fn pump_files() -> List<Text?> { pump_sheets.map(number => read_file("out/{number}.svg")) }

// Draws the pump's list, stamps every sheet, and returns their files.
fn draw_and_stamp() -> List<Text?> {
  expect run_command("draw list -o out").exit_code == 1
  for number in pump_sheets {
    svg = read_file("out/{number}.svg") else panic("it was drawn")
    write_file("out/{number}.svg", svg.replace("</svg>", "<text>Approved</text></svg>"))
  }

  pump_files()
}

// The area's own sheets.

test "only reports its area's differences, with the tags of a full draw" with scenarios {
  with_list(pump, () => {
    d1 = "D1 (line 7): The equipment \"Press\" on detail sheet A1.2 isn't on its box.\n"
    d2 = "D2 (line 14): The rule \"Test limits\" on detail sheet A10 isn't on its box.\n"
    expect run_command("draw list -o out")
      == CommandResult { exit_code: 1, stdout: "{d1}{d2}6 sheets, 2 differences\n" }

    write_file("list", pump.replace("Press seal", "Press and check seal"))
    expect run_command("draw list -o out --only A1")
      == CommandResult { exit_code: 1, stdout: "{d1}2 sheets, 1 difference\n" }
    expect run_command("draw list -o out --only A10")
      == CommandResult { exit_code: 1, stdout: "{d2}1 sheet, 1 difference\n" }
    expect run_command("draw list -o out --only A2")
      == CommandResult { stdout: "1 sheet, 0 differences\n" }
    expect run_command("draw list -o out --only A0")
      == CommandResult { exit_code: 1, stdout: "{d1}{d2}5 sheets, 2 differences\n" }
  })
}

test "only replaces and removes its area's sheets, and keeps the other stamps" with scenarios {
  with_list(pump, () => {
    stamped = draw_and_stamp()
    approved = read_file("out/A1.2.svg") else panic("Fit seal has a sheet")
    write_file("out/A1.2.2027.svg", approved)
    arrows = "   input: Parts\n   output: Pump\n"
    write_file("list", "- Make pump\n - [A1] Assemble\n{arrows}  - Glue\n{arrows}")
    expect run_command("draw list -o out --only A1").exit_code == 0
    expect run_command("draw list -o full").exit_code == 1

    expect pump_files() == stamped[..2] + [read_file("full/A1.svg"), none] + stamped[4..]
    expect read_file("out/A1.2.2027.svg") == approved
  })
}

test "only writes nothing for a number that has no sheet, or a wrong list" with scenarios {
  with_list(pump, () => {
    stamped = draw_and_stamp()
    for number in ["A3", "A1.2.1", "A7", "A-0", "a1", "A01", "A1.", "A", "A1.svg"] {
      expect run_command("draw list -o out --only {number}") == CommandResult {
        exit_code: 2,
        stderr: "sheets: \"{number}\" isn't the number of an activity that has steps\n",
      }
    }

    write_file("list", "{pump}    input:")
    expect run_command("draw list -o out --only A1")
      == CommandResult { exit_code: 2, stderr: "sheets: line 28: a name is missing\n" }
    expect pump_files() == stamped
  })
}

test "two runs that draw areas of one folder take turns" with scenarios {
  with_list(pump, () => {
    _ = draw_and_stamp()
    write_file("other", pump.replace("Press seal", "Glue seal"))
    check_concurrent("draw list -o out --only A1", "draw other -o out --only A1.2")
  })
}

test "an area's run that's cut short keeps the other stamps" with scenarios {
  with_list(pump, () => {
    stamped = draw_and_stamp()
    simulate(() => { _ = run_command("draw list -o out --only A1") })

    left = pump_files()
    expect left[..2] == stamped[..2] and left[4..] == stamped[4..]
    expect Set.of(left[2..4].filter_map(svg => svg?.contains("Approved"))).size <= 1
  })
}

// A kept box that would lead to another activity.

test "only writes nothing if a kept box would lead to another activity" with scenarios {
  with_list(nested, () => {
    expect run_command("draw list -o out").exit_code == 0
    write_file("new", "- Make\n  - Cut\n    - Saw\n  - Build\n    - Glue\n")
    expect_refusal("A1", "A0", "has another title on box A1")
    expect_refusal("A2", "A0", "doesn't have box A2")
    expect run_command("draw new -o out --only A0").exit_code == 0
  })
}

test "only takes no other title for a box, even if its number is fixed" with scenarios {
  source = "- Make pump\n  - [A1] Extrude\n    - [A1.1] Cut\n      - Saw\n"
  with_revisions(source, source.replace("Cut", "Melt resin"), () => {
    expect run_command("draw old -o out").exit_code == 0
    expect_refusal("A1.1", "A1", "has another title on box A1.1")
  })
}

test "only goes by a kept sheet's heading if its box isn't in the folder" with scenarios {
  cut = "  - Cut\n    - Inspect\n      - Gauge tube\n"
  pack = "  - Pack\n    - Inspect\n      - Check seal\n"
  with_revisions("- Make pump\n{cut}{pack}", "- Make pump\n{pack}", () => {
    expect run_command("draw old -o out --only A1").exit_code == 0
    expect_refusal("A1.1", "A1", "has another title in the heading above box A1.1")
    expect run_command("draw old -o out --only A1.1").exit_code == 0
  })
}

test "only tells two steps of one title apart by their arrows" with scenarios {
  incoming = "  - Inspect\n    rule: Incoming plan\n    - Measure\n      - Gauge tube\n"
  final = "  - Inspect\n    rule: Final plan\n    - Measure\n      - Gauge pump\n"
  with_revisions("- Make pump\n{incoming}{final}", "- Make pump\n{final}", () => {
    expect run_command("draw old -o out").exit_code == 1
    expect_refusal("A1.1", "A0", "has other arrows on box A1")
    expect run_command("draw old -o out --only A1.1").exit_code == 0
  })
}

test "a stamp that adds classes, tooltips and prefixes hides no renumbering" with scenarios {
  (cut, pack) = ("  - Cut\n    - Saw\n", "  - Pack\n    - Seal\n")
  with_revisions("- Make pump\n{cut}{pack}", "- Make pump\n{pack}{cut}", () => {
    expect run_command("draw old -o out").exit_code == 0
    stamped = (read_file("out/A0.svg") else panic("it was drawn"))
      .replace(`class="box"`, `class="box approved"`)
      .replace(`id="A1">`, `id="A1"><title>Approved by QA</title>`)
      .replace("<", "<ns0:")
      .replace("<ns0:/", "</ns0:")
      .replace("xmlns=", "xmlns:ns0=")
    write_file("out/A0.svg", stamped)

    before = folder_files()
    expect_refusal("A1", "A0", "has another title on box A1")
    expect run_command("draw old -o out --only A1")
      == CommandResult { stdout: "1 sheet, 0 differences\n" }
    expect folder_files() == before
  })
}

// A kept box whose arrows or marks would be wrong.

test "only writes nothing if the kept parent box would disagree with its sheet" with scenarios {
  with_list(pump, () => {
    _ = draw_and_stamp()
    write_file("new", pump.replace("Parts", "Castings"))
    expect_refusal("A0", "A-0", "has other arrows on box A0")

    write_file("new", pump.replace("equipment: Press", ""))
    expect_refusal("A1.2", "A1", "marks a difference that's been mended at box A1.2")
    expect run_command("draw new -o out --only A1")
      == CommandResult { stdout: "2 sheets, 0 differences\n" }
  })
}

test "only writes nothing if the kept box would hide a new difference" with scenarios {
  source = """
    - Make pump
      rule: Bonding WI
      - Assemble
        rule: Bonding WI
        - Bond hub
          rule: Bonding WI
          equipment: UV lamp
    """

  with_revisions(source, source.replace("      rule: Bonding WI\n", ""), () => {
    expect run_command("draw old -o out").exit_code == 1
    expect_refusal("A1", "A0", "has no mark for a new difference at box A1")
  })
}

test "an arrow sign at either end of a name hides no change" with scenarios {
  arrow = each("output: → Scrap", "input: Flow label →")
  source = "- Make\n  {arrow}\n  - Cut\n    {arrow}\n    - Saw\n      {arrow}\n"
  with_revisions(source, "- Make\n  - Cut\n    - Saw\n", () => {
    expect run_command("draw old -o out").exit_code == 0
    expect_refusal("A1", "A0", "has other arrows on box A1")
    expect run_command("draw old -o out --only A1").exit_code == 0
  })
}

// Sheets that are missing, edited or drawn by an earlier version.

test "only goes ahead past a missing sheet, but not a file that it can't compare" with scenarios {
  with_list(nested, () => {
    expect run_command("draw list -o out --only A1")
      == CommandResult { stdout: "1 sheet, 0 differences\n" }
    expect folder_files().keys() == ["out/A1.svg"]

    write_file("new", nested.replace("Glue", "Weld"))
    write_file("out/A0.svg", "<svg><g class=\"box\" id=\"A1\"><text>Mine</text></g></svg>")
    expect_error(
      "A1",
      "the folder's A0.svg isn't a sheet from this program, so nothing was written",
    )

    flattened = "<svg><title>A0 · Make</title><desc>{wording.signature}</desc><path/></svg>"
    write_file("out/A0.svg", flattened)
    expect_refusal("A1", "A0", "has been edited too far to compare box A1")
  })
}

// An earlier version of the program drew these, so they also show that approved sheets can still be
// read. The first has since lost a line's tooltip, and the second its note on a difference.
const without_tooltip: [u8] = embed "../golden/A0-no-tooltip.svg"
const without_note: [u8] = embed "../golden/A0-no-note.svg"
const with_unit: [u8] = embed "../golden/A0-unit-in-title.svg"
const with_signs: [u8] = embed "../golden/A0-signs-in-bundle.svg"

fn with_kept_a0(svg: [u8], new_source: Str, scene: fn()) {
  with_files([("out/A0.svg", svg), ("new", new_source)], scene)
}

test "a line that has lost its tooltip doesn't hide that the list has dropped it" with scenarios {
  with_kept_a0(without_tooltip, "- Make pump\n  - Cut\n    - Saw\n", () => {
    expect_refusal("A1", "A0", "has been edited too far to compare box A1")
  })
}

test "a note that's been removed doesn't hide that its box still counts a difference"
    with scenarios {
  with_kept_a0(without_note, "- Make pump\n  - Bond hub\n    - Cure\n", () => {
    expect_refusal("A1", "A0", "has been edited too far to compare box A1")
  })
}

test "a kept box's title ignores case, except after a digit" with scenarios {
  with_kept_a0(with_unit, "- Make pump\n  - Mark at 5 MW\n    - Aim laser\n", () => {
    expect_refusal("A1", "A0", "has another title on box A1")

    write_file("new", "- Make pump\n  - MARK AT 5 mW\n    - Aim laser\n")
    expect run_command("draw new -o out --only A1")
      == CommandResult { stdout: "1 sheet, 0 differences\n" }
  })
}

test "a kept bundle with signs in its names may be reordered, but not changed" with scenarios {
  steps = """
    - Make reagent
      input: Buffers pH = 7
      - Mix
        input: Buffers pH = 7
        - Stir
          input: Buffers pH = 7

    """

  with_kept_a0(with_signs, "bundle Buffers pH = 7: Citrate, Phosphate + saline\n{steps}", () => {
    expect run_command("draw new -o out --only A1")
      == CommandResult { stdout: "1 sheet, 0 differences\n" }

    write_file("new", "bundle Buffers pH = 7: Phosphate + saline, Borate\n{steps}")
    expect_refusal("A1", "A0", "has other arrows on box A1")
  })
}
