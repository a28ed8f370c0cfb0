// These tests run the real main on a simulated machine.
import server/scenarios { CommandResult, check_concurrent, read_file, run_command, write_file }
import ./wording

fn with_list(source: Str, scene: fn()) {
  scenarios.run(main, autostart: false, files: [("list", source)], scene)
}

test "check numbers the activities in the order of their flow" with scenarios {
  with_list("- Make\n  - Test\n    input: Pump\n  - Build\n    output: Pump\n", () => {
    expect run_command("check list")
      == CommandResult { stdout: "A0 Make\n  A1 Build\n  A2 Test\n\n2 sheets, 0 differences\n" }
  })
}

test "check lists each difference, and exits with 1" with scenarios {
  source = """
    - Make
      rule: Order
      - Build
        input: Order
        equipment: Press
        - Glue
          input: Order
    """

  with_list(source, () => {
    expect run_command("check list") == CommandResult {
      exit_code: 1,
      stdout: """
        A0 Make
          A1 Build
            A1.1 Glue

        D1 (line 1): The rule "Order" on box A0 disappears on its detail sheet, where it's an input instead.
        D2 (line 1): The input "Order" on detail sheet A0 isn't on its box.
        D3 (line 1): The equipment "Press" on detail sheet A0 isn't on its box.
        D4 (line 3): The equipment "Press" on box A1 disappears on its detail sheet.
        3 sheets, 4 differences

        """,
    }
  })
}

test "a milliohm resistor isn't taken for a megohm one" with scenarios {
  source = """
    - Build board
      input: Resistor 10 mΩ
      output: Board
      - Fit bleeder
        input: Resistor 10 MΩ
        output: Board
    """

  with_list(source, () => {
    expect run_command("check list") == CommandResult {
      exit_code: 1,
      stdout: """
        A0 Build board
          A1 Fit bleeder

        D1 (line 1): The input "Resistor 10 mΩ" on box A0 disappears on its detail sheet.
        D2 (line 1): The input "Resistor 10 MΩ" on detail sheet A0 isn't on its box.
        2 sheets, 2 differences

        """,
    }
  })
}

test "two bundles may differ in just the case of a unit" with scenarios {
  source = """
    bundle Lasers 5mW: Red diode
    bundle Lasers 5MW: Pulsed head
    - Mark housing
      equipment: Lasers 5mW, Lasers 5MW
      - Aim
        equipment: LASERS 5mW
    """

  with_list(source, () => {
    expect run_command("check list") == CommandResult {
      exit_code: 1,
      stdout: """
        A0 Mark housing
          A1 Aim

        D1 (line 3): The equipment "Pulsed head" on box A0 disappears on its detail sheet.
        2 sheets, 1 difference

        """,
    }
  })
}

test "the micro and ohm signs match their letters, and case is ignored elsewhere" with scenarios {
  source = """
    - Build sensor
      input: Filter 5 \u{b5}m, Resistor 10 k\u{2126}
      equipment: LASER 5 mW Source
      - Fit
        input: filter 5 \u{3bc}m, resistor 10  k\u{3a9}
        equipment: laser 5 mW source
    """

  with_list(source, () => {
    expect run_command("check list")
      == CommandResult { stdout: "A0 Build sensor\n  A1 Fit\n\n2 sheets, 0 differences\n" }
  })
}

const passed_on = """
  - Make pump
    input: Parts
    output: Tested pump
    - Assemble
      input: Parts, Traveller
      output: Pump, Traveller
    - Test
      input: Pump, Traveller
      output: Tested pump, Traveller

  """

test "a traveller that nothing issues or files is marked at both ends" with scenarios {
  with_list(passed_on, () => {
    expect run_command("check list") == CommandResult {
      exit_code: 1,
      stdout: """
        A0 Make pump
          A1 Assemble
          A2 Test

        D1 (line 1): The input "Traveller" on detail sheet A0 isn't on its box.
        D2 (line 1): The output "Traveller" on detail sheet A0 isn't on its box.
        2 sheets, 2 differences

        """,
    }
  })
}

test "a traveller that's issued and never filed is marked where it leaves" with scenarios {
  with_list(passed_on + "  - Issue traveller\n    output: Traveller\n", () => {
    expect run_command("check list") == CommandResult {
      exit_code: 1,
      stdout: """
        A0 Make pump
          A1 Issue traveller
          A2 Assemble
          A3 Test

        D1 (line 1): The output "Traveller" on detail sheet A0 isn't on its box.
        2 sheets, 1 difference

        """,
    }
  })
}

test "a traveller that's issued and filed stays on its sheet" with scenarios {
  source = """
    - Make pump
      input: Parts
      output: Tested pump
      - Issue traveller
        output: Traveller
      - Assemble
        input: Parts, Traveller
        output: Pump, Traveller
      - Test
        input: Pump, Traveller
        output: Tested pump, Traveller
      - File traveller
        input: Traveller
    """

  with_list(source, () => {
    expect run_command("check list") == CommandResult {
      stdout: """
        A0 Make pump
          A1 Issue traveller
          A2 Assemble
          A3 Test
          A4 File traveller

        2 sheets, 0 differences

        """,
    }
  })
}

test "a traveller is passed on as a rule, and in a bundle" with scenarios {
  source = """
    bundle Paperwork: Traveller, Lot record
    - Make pump
      rule: Lot record
      output: Lot record
      - Assemble
        rule: Paperwork
        output: Paperwork
      - Test
        rule: Traveller
        output: Traveller
      - File traveller
        input: Traveller
    """

  with_list(source, () => {
    expect run_command("check list") == CommandResult {
      exit_code: 1,
      stdout: """
        A0 Make pump
          A1 Assemble
          A2 Test
          A3 File traveller

        D1 (line 2): The rule "Traveller" on detail sheet A0 isn't on its box.
        2 sheets, 1 difference

        """,
    }
  })
}

test "a list that can't be read exits with 2" with scenarios {
  with_list("- Make\n  input:\n", () => {
    expect run_command("check list")
      == CommandResult { exit_code: 2, stderr: "sheets: line 2: a name is missing\n" }
    expect run_command("check x")
      == CommandResult { exit_code: 2, stderr: "sheets: \"x\": no such file or folder\n" }
  })
}

test "draw writes a file for each sheet" with scenarios {
  with_list("- Make\n  - Build\n", () => {
    expect run_command("draw list -o out") == CommandResult { stdout: "2 sheets, 0 differences\n" }
    expect read_file("out/A-0.svg") is some(overview) and overview.contains("Make")
    expect read_file("out/A0.svg") is some(detail) and detail.contains("Build")
    expect run_command("draw list -o list/out").exit_code == 3
  })
}

const nested = "- Make\n  - Build\n    - Glue\n"

test "old sheets are removed, and other files are kept" with scenarios {
  with_list(nested, () => {
    expect run_command("draw list -o out").exit_code == 0
    old_sheet = read_file("out/A1.svg") else panic("Build has a sheet")
    write_file("out/A1 approved.svg", old_sheet)
    write_file("out/A7.svg", "<svg/>")

    write_file("list", "- Make\n  - Cut\n  - Build\n    - Glue\n")
    expect run_command("draw list -o out").exit_code == 0
    expect read_file("out/A1.svg") is none and read_file("out/A2.svg") is not none
    expect read_file("out/A1 approved.svg") == old_sheet and read_file("out/A7.svg") == "<svg/>"
  })
}

test "a dated copy of a sheet is kept" with scenarios {
  with_list("- Make\n  - Cut\n  - Build\n    - Glue\n", () => {
    expect run_command("draw list -o out").exit_code == 0
    sheet = read_file("out/A2.svg") else panic("Build has a sheet")
    write_file("out/A2.2027.svg", sheet)
    expect run_command("draw list -o out").exit_code == 0
    expect read_file("out/A2.2027.svg") == sheet
  })
}

// An earlier version of the program drew this.
const old_overview: [u8] = embed "golden/A-0.svg"

test "a sheet is replaced under its own name, and is in the way under another's" with scenarios {
  with_list("- Make\n  input: Parts\n  - Fit\n    input: Parts\n", () => {
    write_file("out/A0.svg", old_overview)
    expect run_command("draw list -o out") == CommandResult {
      exit_code: 3,
      stderr: "sheets: the folder's A0.svg isn't a sheet from this program, so nothing was written\n",
    }

    expect read_file("out/A0.svg") == old_overview.utf8() and read_file("out/A-0.svg") is none

    write_file("other/A-0.svg", old_overview)
    expect run_command("draw list -o other").exit_code == 0
  })
}

test "a picture that only quotes the signature isn't taken for a sheet" with scenarios {
  with_list(nested, () => {
    cover = "<svg><text>{wording.signature}</text></svg>"
    expect run_command("draw list -o out").exit_code == 0
    write_file("out/A7.svg", cover)
    expect run_command("draw list -o out").exit_code == 0
    write_file("out/A1.svg", cover)
    expect run_command("draw list -o out").exit_code == 3
    expect read_file("out/A7.svg") == cover and read_file("out/A1.svg") == cover
  })
}

test "a poster with a sheet pasted into it isn't taken for a sheet" with scenarios {
  with_list(nested, () => {
    expect run_command("draw list -o out").exit_code == 0
    sheet = read_file("out/A0.svg") else panic("Make has a sheet")
    poster = "<svg><desc>For the audit</desc>{sheet}</svg>"
    write_file("out/A3.svg", poster)
    expect run_command("draw list -o out").exit_code == 0
    expect read_file("out/A3.svg") == poster
  })
}

test "nothing changes if a file is in the way, or the list is wrong" with scenarios {
  with_list("- Old\n  - Step\n", () => {
    expect run_command("draw list -o out").exit_code == 0
    before = read_file("out/A0.svg")
    write_file("out/A1.svg", nested)
    expect run_command("draw out/A1.svg -o out") == CommandResult {
      exit_code: 3,
      stderr: "sheets: the folder's A1.svg isn't a sheet from this program, so nothing was written\n",
    }

    write_file("list", "nonsense")
    expect run_command("draw list -o out").exit_code == 2
    expect read_file("out/A0.svg") == before and read_file("out/A1.svg") == nested
  })
}

test "two runs into one folder take turns" with scenarios {
  with_list(nested, () => {
    write_file("other", "- Make\n  - Cut\n  - Pack\n    - Seal\n")
    check_concurrent("draw list -o out", "draw other -o out")
  })
}

test "a run that's cut short never leaves old sheets beside new ones" with scenarios {
  with_list("- Old\n  - Old step\n    - Old detail\n", () => {
    expect run_command("draw list -o out").exit_code == 0
    write_file("list", "- New\n  - New step\n    - New detail\n")
    simulate(() => { _ = run_command("draw list -o out") })

    left = ["A-0", "A0", "A1"].filter_map(number => read_file("out/{number}.svg"))
    expect left.all(svg => svg.contains("Old")) or left.all(svg => svg.contains("New"))
    expect run_command("draw list -o out").exit_code == 0
  })
}

test "a fixed number under a parent that has none is refused" with scenarios {
  with_list("- Make pump\n  - [A1] Assemble\n  - Test\n    - [A2.1] Calibrate\n", () => {
    expect run_command("check list") == CommandResult {
      exit_code: 2,
      stderr: "sheets: line 4: give this number's parent a fixed number too\n",
    }
  })
}

test "check keeps fixed numbers, and counts the rest on in order of flow" with scenarios {
  source = """
    - Make catheter
      input: Resin
      output: Catheter
      retired: A4
      - Leak test
        input: Assembly
        output: Catheter
      - [A1] Extrude
        input: Dry resin
        output: Tube
      - [A3] Assemble
        input: Tube
        output: Assembly
        - [A3.2] Bond hub
          input: Marked tube
          output: Assembly
        - Swage bands
          input: Tube
          output: Marked tube
          equipment: Swager
      - Dry resin
        input: Resin
        output: Dry resin
        - Load dryer
          input: Resin
          output: Dry resin
    """

  with_list(source, () => {
    expect run_command("check list") == CommandResult {
      exit_code: 1,
      stdout: """
        A0 Make catheter
          A5 Dry resin
            A5.1 Load dryer
          A1 Extrude
          A3 Assemble
            A3.3 Swage bands
            A3.2 Bond hub
          A6 Leak test

        D1 (line 11): The equipment "Swager" on detail sheet A3 isn't on its box.
        4 sheets, 1 difference

        """,
    }
  })
}

test "nothing is drawn if a number is both fixed and retired" with scenarios {
  with_list("- [A0] Make pump\n  - [A1] Assemble\n  - [A2] Test\n  retired: A3, A2\n", () => {
    expect run_command("draw list -o out")
      == CommandResult { exit_code: 2, stderr: "sheets: line 4: this number is already given\n" }
    expect read_file("out/A-0.svg") is none
  })
}

test "the first step in the flow that has no number left is refused" with scenarios {
  source = "- Make\n  - Test\n    input: Pump\n  - Build\n    output: Pump\n"
  with_list("{source}  retired: A999999997", () => {
    expect run_command("check list").stdout.contains("A999999998 Build\n  A999999999 Test\n")

    message = "this step's position would have more than nine digits: give it a number"
    write_file("list", "{source}  retired: A999999998")
    expect run_command("check list")
      == CommandResult { exit_code: 2, stderr: "sheets: line 2: {message}\n" }

    write_file("list", "{source}  - [A999999999] Pack")
    expect run_command("draw list -o out")
      == CommandResult { exit_code: 2, stderr: "sheets: line 4: {message}\n" }
  })
}

test "number fixes every number, and exits with 0 despite differences" with scenarios {
  source = "# Revision B\n- Make  pump\r\n  - input: Parts\n\n  *  [Draft] Test\n     input: Pump\n"
    + "     - Run\n       input: Pump\n  - [A2] Pack\n  - Assemble\n    output: Pump\n  retired: A1, A7"
  stdout = "# Revision B\n- [A0] Make  pump\r\n  - input: Parts\n\n  *  [A9] [Draft] Test\n     input: Pump\n"
    + "     - [A9.1] Run\n       input: Pump\n  - [A2] Pack\n  - [A8] Assemble\n    output: Pump\n  retired: A1, A7"

  with_list(source, () => {
    expect run_command("number list") == CommandResult { stdout }
    expect run_command("check list").exit_code == 1
  })
}

test "number prints nothing for a wrong list" with scenarios {
  with_list("- Make\n  - Build\n  retired: A999999999\n", () => {
    refused = run_command("number list")
    expect refused.exit_code == 2
      and refused.stdout == ""
      and refused.stderr.starts_with("sheets: line 2: ")
  })
}

fn with_revisions(old_source: Str, new_source: Str, scene: fn()) {
  scenarios.run(main, autostart: false, files: [("old", old_source), ("new", new_source)], scene)
}

test "a new step among fixed ones reissues just its own sheet" with scenarios {
  old_source = """
    - [A0] Make catheter
      input: Resin
      output: Catheter
      - [A1] Extrude
        input: Resin
        output: Tube
      - [A2] Assemble
        input: Tube
        output: Catheter
        - [A2.1] Bond hub
          input: Tube
          output: Catheter
    """

  new_source = """
    - [A0] Make catheter
      input: Resin
      output: Catheter
      - Dry resin
        input: Resin
        output: Dry resin
      - [A1] Extrude
        input: Dry resin
        output: Tube
      - [A2] Assemble
        input: Tube
        output: Catheter
        - [A2.1] Bond hub
          input: Tube
          output: Catheter
    """

  with_revisions(old_source, new_source, () => {
    expect run_command("changes old new") == CommandResult {
      exit_code: 1,
      stdout: """
        A1 loses input "Resin"
        A1 gains input "Dry resin"
        A3 added "Dry resin"
        Reissue: A0
        Withdraw: none

        """,
    }
  })
}

test "changes lists each activity's changes, and the sheets to reissue and withdraw"
    with scenarios {
  old_source = """
    bundle Specs: Drawings, Label spec
    - Make pump
      rule: Specs
      - [A10] Test
        rule: Specs
        equipment: Laser 5 mW
      - [A2] Build
        input: Parts
        - [A2.1] Fit
          input: Parts
      - [A3] Pack
        - [A3.1] Seal
    """

  new_source = """
    bundle Specs: drawings, eIFU spec, Test limits
    - Make pump
      rule: Specs
      retired: A3
      - [A10] Final test
        equipment: Laser 5 MW
        rule: Specs
      - [A2] Build
        input: Parts
        - [A2.1] Fit
          input: Parts
    """

  with_revisions(old_source, new_source, () => {
    expect run_command("changes old new") == CommandResult {
      exit_code: 1,
      stdout: """
        A0 loses rule "Label spec"
        A0 gains rule "Test limits"
        A0 gains rule "eIFU spec"
        A3 removed "Pack"
        A3.1 removed "Seal"
        A10 retitled from "Test" to "Final test"
        A10 loses rule "Label spec"
        A10 loses equipment "Laser 5 mW"
        A10 gains rule "Test limits"
        A10 gains rule "eIFU spec"
        A10 gains equipment "Laser 5 MW"
        Reissue: A-0, A0
        Withdraw: A3

        """,
    }
  })
}

test "a sheet is reissued even if just a tag on it has changed" with scenarios {
  old_source = """
    - Make pump
      - Build
        - Fit
      - Test
        - Run
          equipment: Rig
    """

  new_source = """
    - Make pump
      - Build
        - Fit
          equipment: Press
      - Test
        - Run
          equipment: Rig
    """

  with_revisions(old_source, new_source, () => {
    expect run_command("changes old new") == CommandResult {
      exit_code: 1,
      stdout: """
        A1.1 gains equipment "Press"
        Reissue: A0, A1, A2
        Withdraw: none

        """,
    }
  })
}

test "a list that's only been numbered and respelled needs no new approval" with scenarios {
  old_source = """
    - Make pump
      input: Parts
      rule: Drawings
      - Build
        input: Parts
    """

  new_source = """
    # Numbers fixed for revision B
    - [A0] Make   pump
      input: Parts
      rule: Drawings
      retired: A2
      * [A1] Build
        Inputs: PARTS
    """

  with_revisions(old_source, new_source, () => {
    expect run_command("changes old new") == CommandResult {
      stdout: """
        Reissue: none
        Withdraw: none

        """,
    }
  })
}

test "changes names the first list that's wrong or can't be read, and prints nothing"
    with scenarios {
  with_revisions("- Make\n  - [A0] Build", "- Make", () => {
    wrong = CommandResult {
      exit_code: 2,
      stderr: "sheets: \"old\": line 2: a position has one to nine digits, and doesn't begin with 0\n",
    }

    expect run_command("changes old new") == wrong and run_command("changes new old") == wrong
    expect run_command("changes old x") == wrong
    expect run_command("changes x old")
      == CommandResult { exit_code: 2, stderr: "sheets: \"x\": no such file or folder\n" }

    write_file("bytes", [u8(0xff)])
    unreadable = run_command("changes new bytes")
    expect unreadable.exit_code == 2
      and unreadable.stdout == ""
      and unreadable.stderr.contains("\"bytes\"")
  })
}

test "a bullet before retired numbers is refused, and other titles aren't" with scenarios {
  with_list("- Make pump\n  - [A1] Assemble\n  * Retired: A2, A3\n  - Test\n", () => {
    expect run_command("check list") == CommandResult {
      exit_code: 2,
      stderr: "sheets: line 3: remove the bullet, so that this line retires its numbers\n",
    }

    write_file("list", "- Make pump\n  - Retired: old tooling\n  - [A1] retired: A3\n")
    expect run_command("check list") == CommandResult {
      stdout: "A0 Make pump\n  A2 Retired: old tooling\n  A1 retired: A3\n\n2 sheets, 0 differences\n",
    }
  })
}

const pump = """
  - Make pump
    input: Parts
    output: Packed pump
    - [A1] Assemble
      input: Parts
      output: Pump
      - [A1.2] Fit seal
        input: Parts
        output: Pump
        - Press seal
          input: Parts
          output: Pump
          equipment: Press
    - [A10] Test
      input: Pump
      output: Tested pump
      - Run
        input: Pump
        rule: Test limits
        output: Tested pump
    - [A2] Pack
      input: Tested pump
      output: Packed pump
      - Seal pouch
        input: Tested pump
        output: Packed pump
    - [A3] Clean line

  """

const pump_sheets = ["A-0", "A0", "A1", "A1.2", "A10", "A2"]

test "only reports its area's differences, with the tags of a full draw" with scenarios {
  with_list(pump, () => {
    d1 = "D1 (line 7): The equipment \"Press\" on detail sheet A1.2 isn't on its box.\n"
    d2 = "D2 (line 14): The rule \"Test limits\" on detail sheet A10 isn't on its box.\n"
    expect run_command("draw list -o out")
      == CommandResult { exit_code: 1, stdout: "{d1}{d2}6 sheets, 2 differences\n" }

    write_file("list", pump.replace("Press seal", "Press and check seal"))
    expect run_command("draw list -o out --only A1")
      == CommandResult { exit_code: 1, stdout: "{d1}2 sheets, 1 difference\n" }
    expect run_command("draw list -o out --only A10")
      == CommandResult { exit_code: 1, stdout: "{d2}1 sheet, 1 difference\n" }
    expect run_command("draw list -o out --only A2")
      == CommandResult { stdout: "1 sheet, 0 differences\n" }
    expect run_command("draw list -o out --only A0")
      == CommandResult { exit_code: 1, stdout: "{d1}{d2}5 sheets, 2 differences\n" }
  })
}

fn pump_files(folder_name: Str) -> List<Text?> {
  pump_sheets.map(number => read_file("{folder_name}/{number}.svg"))
}

// Draws the pump's list, stamps every sheet, and returns their files.
fn draw_and_stamp() -> List<Text?> {
  expect run_command("draw list -o out").exit_code == 1
  for number in pump_sheets {
    svg = read_file("out/{number}.svg") else panic("it was drawn")
    write_file("out/{number}.svg", svg.replace("</svg>", "<text>Approved</text></svg>"))
  }

  pump_files("out")
}

test "only replaces and removes its area's sheets, and keeps the other stamps" with scenarios {
  with_list(pump, () => {
    stamped = draw_and_stamp()
    approved = read_file("out/A1.2.svg") else panic("Fit seal has a sheet")
    write_file("out/A1.2.2027.svg", approved)
    arrows = "   input: Parts\n   output: Pump\n"
    write_file("list", "- Make pump\n - [A1] Assemble\n{arrows}  - Glue\n{arrows}")
    expect run_command("draw list -o out --only A1").exit_code == 0
    expect run_command("draw list -o full").exit_code == 1

    expect pump_files("out") == stamped[..2] + [read_file("full/A1.svg"), none] + stamped[4..]
    expect read_file("out/A1.2.2027.svg") == approved
  })
}

test "only writes nothing for a number that has no sheet, or a wrong list" with scenarios {
  with_list(pump, () => {
    stamped = draw_and_stamp()
    for number in ["A3", "A1.2.1", "A7", "A-0", "a1", "A01", "A1.", "A", "A1.svg"] {
      expect run_command("draw list -o out --only {number}") == CommandResult {
        exit_code: 2,
        stderr: "sheets: \"{number}\" isn't the number of an activity that has steps\n",
      }
    }

    write_file("list", "{pump}    input:")
    expect run_command("draw list -o out --only A1")
      == CommandResult { exit_code: 2, stderr: "sheets: line 28: a name is missing\n" }
    expect pump_files("out") == stamped
  })
}

test "two runs that draw areas of one folder take turns" with scenarios {
  with_list(pump, () => {
    _ = draw_and_stamp()
    write_file("other", pump.replace("Press seal", "Glue seal"))
    check_concurrent("draw list -o out --only A1", "draw other -o out --only A1.2")
  })
}

test "an area's run that's cut short keeps the other stamps" with scenarios {
  with_list(pump, () => {
    stamped = draw_and_stamp()
    simulate(() => { _ = run_command("draw list -o out --only A1") })

    left = pump_files("out")
    expect left[..2] == stamped[..2] and left[4..] == stamped[4..]
    expect Set.of(left[2..4].filter_map(svg => svg?.contains("Approved"))).size <= 1
  })
}

test "only writes nothing if a kept box would lead to another activity" with scenarios {
  with_list(nested, () => {
    expect run_command("draw list -o out").exit_code == 0
    before = pump_files("out")
    write_file("list", "- Make\n  - Cut\n    - Saw\n  - Build\n    - Glue\n")
    expect run_command("draw list -o out --only A1") == CommandResult {
      exit_code: 3,
      stderr: "sheets: the folder's A0.svg has another title on box A1, so nothing was written: "
        + "use --only A0 to draw that sheet too\n",
    }

    expect run_command("draw list -o out --only A2").stderr.contains("A0.svg doesn't have box A2")
    expect pump_files("out") == before
    expect run_command("draw list -o out --only A0").exit_code == 0
  })
}

test "only goes ahead past a missing sheet, but not a file that it can't compare" with scenarios {
  with_list(nested, () => {
    expect run_command("draw list -o out --only A1")
      == CommandResult { stdout: "1 sheet, 0 differences\n" }
    drawn = read_file("out/A1.svg")
    expect read_file("out/A0.svg") is none and drawn is not none

    write_file("list", nested.replace("Glue", "Weld"))
    mine = "<svg><g class=\"box\" id=\"A1\"><text>Mine</text></g></svg>"
    flattened = "<svg><title>A0 · Make</title><desc>{wording.signature}</desc><path/></svg>"
    for (svg, reason) in [
      (mine, "isn't a sheet from this program, so nothing was written"),
      (
        flattened,
        "has been edited too far to compare box A1, so nothing was written: "
          + "use --only A0 to draw that sheet too",
      ),
    ] {
      write_file("out/A0.svg", svg)
      expect run_command("draw list -o out --only A1")
        == CommandResult { exit_code: 3, stderr: "sheets: the folder's A0.svg {reason}\n" }
      expect read_file("out/A0.svg") == svg and read_file("out/A1.svg") == drawn
    }
  })
}

test "a stamp that adds classes, tooltips and prefixes hides no renumbering" with scenarios {
  (cut, pack) = ("  - Cut\n    - Saw\n", "  - Pack\n    - Seal\n")
  with_revisions("- Make pump\n{cut}{pack}", "- Make pump\n{pack}{cut}", () => {
    expect run_command("draw old -o out").exit_code == 0
    stamped = (read_file("out/A0.svg") else panic("it was drawn"))
      .replace(`class="box"`, `class="box approved"`)
      .replace(`id="A1">`, `id="A1"><title>Approved by QA</title>`)
      .replace("<", "<ns0:")
      .replace("<ns0:/", "</ns0:")
      .replace("xmlns=", "xmlns:ns0=")
    write_file("out/A0.svg", stamped)

    before = pump_files("out")
    expect run_command("draw new -o out --only A1") == CommandResult {
      exit_code: 3,
      stderr: "sheets: the folder's A0.svg has another title on box A1, so nothing was written: "
        + "use --only A0 to draw that sheet too\n",
    }

    expect run_command("draw old -o out --only A1")
      == CommandResult { stdout: "1 sheet, 0 differences\n" }
    expect pump_files("out") == before
  })
}

test "only writes nothing if the kept parent box would disagree with its sheet" with scenarios {
  with_list(pump, () => {
    stamped = draw_and_stamp()
    write_file("list", pump.replace("Parts", "Castings"))
    expect run_command("draw list -o out --only A0") == CommandResult {
      exit_code: 3,
      stderr: "sheets: the folder's A-0.svg has other arrows on box A0, so nothing was written: "
        + "leave out --only to draw that sheet too\n",
    }

    write_file("list", pump.replace("equipment: Press", ""))
    expect run_command("draw list -o out --only A1.2") == CommandResult {
      exit_code: 3,
      stderr: "sheets: the folder's A1.svg marks a difference that's been mended at box A1.2, "
        + "so nothing was written: use --only A1 to draw that sheet too\n",
    }

    expect pump_files("out") == stamped
    expect run_command("draw list -o out --only A1")
      == CommandResult { stdout: "2 sheets, 0 differences\n" }
  })
}

test "a changed member of a bundle whose name has a colon needs approval" with scenarios {
  source = """
    bundle Epoxy 2:1: Resin, Hardener
    bundle Standards: ISO 13485:2016, "SOP 7: Bonding"
    - Make pump
      input: Epoxy 2:1
      rule: Standards
      - Bond
        input: Epoxy 2:1
        rule: ISO 13485:2016, SOP 7: Bonding
    """

  with_revisions(source, source.replace("Hardener", "Fast hardener"), () => {
    expect run_command("changes old new") == CommandResult {
      exit_code: 1,
      stdout: """
        A0 loses input "Hardener"
        A0 gains input "Fast hardener"
        A1 loses input "Hardener"
        A1 gains input "Fast hardener"
        Reissue: A-0, A0
        Withdraw: none

        """,
    }
  })
}

test "a bundle whose name could end at several colons is refused" with scenarios {
  source = """
    bundle Kit:Tube,Hub
    bundle "SOP 6: Rinsing": Step 1: Soak, Drain
    bundle SOP 7: Cleaning: Rinse, Dry
    - Make pump
      rule: SOP 7: Cleaning
    """

  with_list(source, () => {
    expect run_command("check list") == CommandResult {
      exit_code: 2,
      stderr: "sheets: line 3: quote the bundle's name, since it could end at more than one colon\n",
    }
  })
}

// Expects `--only` to refuse because of a kept sheet, and to leave the folder as it was.
fn expect_refusal(number: Str, sheet: Str, reason: Str) {
  names = ["A-0", "A0", "A1", "A1.1", "A2", "A2.1"]
  before = names.map(name => read_file("out/{name}.svg"))
  expect run_command("draw new -o out --only {number}") == CommandResult {
    exit_code: 3,
    stderr: "sheets: the folder's {sheet}.svg {reason}, so nothing was written: "
      + "use --only {sheet} to draw that sheet too\n",
  }

  expect names.map(name => read_file("out/{name}.svg")) == before
}

test "only goes by a kept sheet's heading if its box isn't in the folder" with scenarios {
  cut = "  - Cut\n    - Inspect\n      - Gauge tube\n"
  pack = "  - Pack\n    - Inspect\n      - Check seal\n"
  with_revisions("- Make pump\n{cut}{pack}", "- Make pump\n{pack}", () => {
    expect run_command("draw old -o out --only A1").exit_code == 0
    expect_refusal("A1.1", "A1", "has another title in the heading above box A1.1")
    expect run_command("draw old -o out --only A1.1").exit_code == 0
  })
}

test "only tells two steps of one title apart by their arrows" with scenarios {
  incoming = "  - Inspect\n    rule: Incoming plan\n    - Measure\n      - Gauge tube\n"
  final = "  - Inspect\n    rule: Final plan\n    - Measure\n      - Gauge pump\n"
  with_revisions("- Make pump\n{incoming}{final}", "- Make pump\n{final}", () => {
    expect run_command("draw old -o out").exit_code == 1
    expect_refusal("A1.1", "A0", "has other arrows on box A1")
    expect run_command("draw old -o out --only A1.1").exit_code == 0
  })
}

test "only takes no other title for a box, even if its number is fixed" with scenarios {
  source = "- Make pump\n  - [A1] Extrude\n    - [A1.1] Cut\n      - Saw\n"
  with_revisions(source, source.replace("Cut", "Melt resin"), () => {
    expect run_command("draw old -o out").exit_code == 0
    expect_refusal("A1.1", "A1", "has another title on box A1.1")
  })
}

test "only writes nothing if the kept box would hide a new difference" with scenarios {
  source = """
    - Make pump
      rule: Bonding WI
      - Assemble
        rule: Bonding WI
        - Bond hub
          rule: Bonding WI
          equipment: UV lamp
    """

  with_revisions(source, source.replace("      rule: Bonding WI\n", ""), () => {
    expect run_command("draw old -o out").exit_code == 1
    expect_refusal("A1", "A0", "has no mark for a new difference at box A1")
  })
}

test "an arrow sign at either end of a name hides no change" with scenarios {
  arrow = each("output: → Scrap", "input: Flow label →")
  source = "- Make\n  {arrow}\n  - Cut\n    {arrow}\n    - Saw\n      {arrow}\n"
  with_revisions(source, "- Make\n  - Cut\n    - Saw\n", () => {
    expect run_command("draw old -o out").exit_code == 0
    expect_refusal("A1", "A0", "has other arrows on box A1")
    expect run_command("draw old -o out --only A1").exit_code == 0
  })
}

// An earlier version of the program drew these, so they also show that approved sheets can still be
// read. The first has since lost a line's tooltip, and the second its note on a difference.
const without_tooltip: [u8] = embed "golden/A0-no-tooltip.svg"
const without_note: [u8] = embed "golden/A0-no-note.svg"
const with_unit: [u8] = embed "golden/A0-unit-in-title.svg"
const with_signs: [u8] = embed "golden/A0-signs-in-bundle.svg"

fn with_kept_a0(svg: [u8], new_source: Str, scene: fn()) {
  scenarios.run(main, autostart: false, files: [("out/A0.svg", svg), ("new", new_source)], scene)
}

test "a line that has lost its tooltip doesn't hide that the list has dropped it" with scenarios {
  with_kept_a0(without_tooltip, "- Make pump\n  - Cut\n    - Saw\n", () => {
    expect_refusal("A1", "A0", "has been edited too far to compare box A1")
  })
}

test "a note that's been removed doesn't hide that its box still counts a difference"
    with scenarios {
  with_kept_a0(without_note, "- Make pump\n  - Bond hub\n    - Cure\n", () => {
    expect_refusal("A1", "A0", "has been edited too far to compare box A1")
  })
}

test "a kept box's title ignores case, except after a digit" with scenarios {
  with_kept_a0(with_unit, "- Make pump\n  - Mark at 5 MW\n    - Aim laser\n", () => {
    expect_refusal("A1", "A0", "has another title on box A1")

    write_file("new", "- Make pump\n  - MARK AT 5 mW\n    - Aim laser\n")
    expect run_command("draw new -o out --only A1")
      == CommandResult { stdout: "1 sheet, 0 differences\n" }
  })
}

test "a kept bundle with signs in its names may be reordered, but not changed" with scenarios {
  steps = """
    - Make reagent
      input: Buffers pH = 7
      - Mix
        input: Buffers pH = 7
        - Stir
          input: Buffers pH = 7

    """

  with_kept_a0(with_signs, "bundle Buffers pH = 7: Citrate, Phosphate + saline\n{steps}", () => {
    expect run_command("draw new -o out --only A1")
      == CommandResult { stdout: "1 sheet, 0 differences\n" }

    write_file("new", "bundle Buffers pH = 7: Phosphate + saline, Borate\n{steps}")
    expect_refusal("A1", "A0", "has other arrows on box A1")
  })
}

test "quoted names that differ after a comma are two arrows, on a sheet with a loop"
    with scenarios {
  source = """
    - Make coil
      input: "Wire 0,5 mm"
      rule: Work order
      output: Packed coil
      - Pack
        input: Good coil
        output: Packed coil
      - Wind
        input: "Wire 0,2 mm", Work order
        rule: Tension offset
        output: Coil
      - Measure
        input: Coil
        output: Good coil, Tension offset
    """

  with_list(source, () => {
    expect run_command("check list") == CommandResult {
      exit_code: 1,
      stdout: """
        A0 Make coil
          A1 Wind
          A2 Measure
          A3 Pack

        D1 (line 1): The input "Wire 0,5 mm" on box A0 disappears on its detail sheet.
        D2 (line 1): The rule "Work order" on box A0 disappears on its detail sheet, where it's an input instead.
        D3 (line 1): The input "Wire 0,2 mm" on detail sheet A0 isn't on its box.
        D4 (line 1): The input "Work order" on detail sheet A0 isn't on its box.
        2 sheets, 4 differences

        """,
    }
  })
}

test "changes names a list that has no number left for a step" with scenarios {
  with_revisions("- Make pump\n  - Cut\n", "- Make pump\n  retired: A999999999\n  - Cut\n", () => {
    expect run_command("changes old new") == CommandResult {
      exit_code: 2,
      stderr: "sheets: \"new\": line 3: "
        + "this step's position would have more than nine digits: give it a number\n",
    }
  })
}
