// Tests of `check`, and so of how any command reads a list.
import server/scenarios { CommandResult, run_command, write_file }
import ../main { with_list }

test "check numbers the activities in the order of their flow" with scenarios {
  with_list("- Make\n  - Test\n    input: Pump\n  - Build\n    output: Pump\n", () => {
    expect run_command("check list")
      == CommandResult { stdout: "A0 Make\n  A1 Build\n  A2 Test\n\n2 sheets, 0 differences\n" }
  })
}

test "check lists each difference, and exits with 1" with scenarios {
  source = """
    - Make
      rule: Order
      - Build
        input: Order
        equipment: Press
        - Glue
          input: Order
    """

  with_list(source, () => {
    expect run_command("check list") == CommandResult {
      exit_code: 1,
      stdout: """
        A0 Make
          A1 Build
            A1.1 Glue

        D1 (line 1): The rule "Order" on box A0 disappears on its detail sheet, where it's an input instead.
        D2 (line 1): The input "Order" on detail sheet A0 isn't on its box.
        D3 (line 1): The equipment "Press" on detail sheet A0 isn't on its box.
        D4 (line 3): The equipment "Press" on box A1 disappears on its detail sheet.
        3 sheets, 4 differences

        """,
    }
  })
}

test "a list that can't be read exits with 2" with scenarios {
  with_list("- Make\n  input:\n", () => {
    expect run_command("check list")
      == CommandResult { exit_code: 2, stderr: "sheets: line 2: a name is missing\n" }
    expect run_command("check x")
      == CommandResult { exit_code: 2, stderr: "sheets: \"x\": no such file or folder\n" }
  })
}

// Names and bundles.

test "a milliohm resistor isn't taken for a megohm one" with scenarios {
  source = """
    - Build board
      input: Resistor 10 mΩ
      output: Board
      - Fit bleeder
        input: Resistor 10 MΩ
        output: Board
    """

  with_list(source, () => {
    expect run_command("check list") == CommandResult {
      exit_code: 1,
      stdout: """
        A0 Build board
          A1 Fit bleeder

        D1 (line 1): The input "Resistor 10 mΩ" on box A0 disappears on its detail sheet.
        D2 (line 1): The input "Resistor 10 MΩ" on detail sheet A0 isn't on its box.
        2 sheets, 2 differences

        """,
    }
  })
}

test "two bundles may differ in just the case of a unit" with scenarios {
  source = """
    bundle Lasers 5mW: Red diode
    bundle Lasers 5MW: Pulsed head
    - Mark housing
      equipment: Lasers 5mW, Lasers 5MW
      - Aim
        equipment: LASERS 5mW
    """

  with_list(source, () => {
    expect run_command("check list") == CommandResult {
      exit_code: 1,
      stdout: """
        A0 Mark housing
          A1 Aim

        D1 (line 3): The equipment "Pulsed head" on box A0 disappears on its detail sheet.
        2 sheets, 1 difference

        """,
    }
  })
}

test "the micro and ohm signs match their letters, and case is ignored elsewhere" with scenarios {
  source = """
    - Build sensor
      input: Filter 5 \u{b5}m, Resistor 10 k\u{2126}
      equipment: LASER 5 mW Source
      - Fit
        input: filter 5 \u{3bc}m, resistor 10  k\u{3a9}
        equipment: laser 5 mW source
    """

  with_list(source, () => {
    expect run_command("check list")
      == CommandResult { stdout: "A0 Build sensor\n  A1 Fit\n\n2 sheets, 0 differences\n" }
  })
}

test "quoted names that differ after a comma are two arrows, on a sheet with a loop"
    with scenarios {
  source = """
    - Make coil
      input: "Wire 0,5 mm"
      rule: Work order
      output: Packed coil
      - Pack
        input: Good coil
        output: Packed coil
      - Wind
        input: "Wire 0,2 mm", Work order
        rule: Tension offset
        output: Coil
      - Measure
        input: Coil
        output: Good coil, Tension offset
    """

  with_list(source, () => {
    expect run_command("check list") == CommandResult {
      exit_code: 1,
      stdout: """
        A0 Make coil
          A1 Wind
          A2 Measure
          A3 Pack

        D1 (line 1): The input "Wire 0,5 mm" on box A0 disappears on its detail sheet.
        D2 (line 1): The rule "Work order" on box A0 disappears on its detail sheet, where it's an input instead.
        D3 (line 1): The input "Wire 0,2 mm" on detail sheet A0 isn't on its box.
        D4 (line 1): The input "Work order" on detail sheet A0 isn't on its box.
        2 sheets, 4 differences

        """,
    }
  })
}

test "a bundle whose name could end at several colons is refused" with scenarios {
  source = """
    bundle Kit:Tube,Hub
    bundle "SOP 6: Rinsing": Step 1: Soak, Drain
    bundle SOP 7: Cleaning: Rinse, Dry
    - Make pump
      rule: SOP 7: Cleaning
    """

  with_list(source, () => {
    expect run_command("check list") == CommandResult {
      exit_code: 2,
      stderr: "sheets: line 3: quote the bundle's name, since it could end at more than one colon\n",
    }
  })
}

// Arrows that steps only pass on.

const passed_on = """
  - Make pump
    input: Parts
    output: Tested pump
    - Assemble
      input: Parts, Traveller
      output: Pump, Traveller
    - Test
      input: Pump, Traveller
      output: Tested pump, Traveller

  """

test "a traveller that nothing issues or files is marked at both ends" with scenarios {
  with_list(passed_on, () => {
    expect run_command("check list") == CommandResult {
      exit_code: 1,
      stdout: """
        A0 Make pump
          A1 Assemble
          A2 Test

        D1 (line 1): The input "Traveller" on detail sheet A0 isn't on its box.
        D2 (line 1): The output "Traveller" on detail sheet A0 isn't on its box.
        2 sheets, 2 differences

        """,
    }
  })
}

test "a traveller that's issued and never filed is marked where it leaves" with scenarios {
  with_list(passed_on + "  - Issue traveller\n    output: Traveller\n", () => {
    expect run_command("check list") == CommandResult {
      exit_code: 1,
      stdout: """
        A0 Make pump
          A1 Issue traveller
          A2 Assemble
          A3 Test

        D1 (line 1): The output "Traveller" on detail sheet A0 isn't on its box.
        2 sheets, 1 difference

        """,
    }
  })
}

test "a traveller that's issued and filed stays on its sheet" with scenarios {
  source = """
    - Make pump
      input: Parts
      output: Tested pump
      - Issue traveller
        output: Traveller
      - Assemble
        input: Parts, Traveller
        output: Pump, Traveller
      - Test
        input: Pump, Traveller
        output: Tested pump, Traveller
      - File traveller
        input: Traveller
    """

  with_list(source, () => {
    expect run_command("check list") == CommandResult {
      stdout: """
        A0 Make pump
          A1 Issue traveller
          A2 Assemble
          A3 Test
          A4 File traveller

        2 sheets, 0 differences

        """,
    }
  })
}

test "a traveller is passed on as a rule, and in a bundle" with scenarios {
  source = """
    bundle Paperwork: Traveller, Lot record
    - Make pump
      rule: Lot record
      output: Lot record
      - Assemble
        rule: Paperwork
        output: Paperwork
      - Test
        rule: Traveller
        output: Traveller
      - File traveller
        input: Traveller
    """

  with_list(source, () => {
    expect run_command("check list") == CommandResult {
      exit_code: 1,
      stdout: """
        A0 Make pump
          A1 Assemble
          A2 Test
          A3 File traveller

        D1 (line 2): The rule "Traveller" on detail sheet A0 isn't on its box.
        2 sheets, 1 difference

        """,
    }
  })
}

// Fixed and retired numbers.

test "check keeps fixed numbers, and counts the rest on in order of flow" with scenarios {
  source = """
    - Make catheter
      input: Resin
      output: Catheter
      retired: A4
      - Leak test
        input: Assembly
        output: Catheter
      - [A1] Extrude
        input: Dry resin
        output: Tube
      - [A3] Assemble
        input: Tube
        output: Assembly
        - [A3.2] Bond hub
          input: Marked tube
          output: Assembly
        - Swage bands
          input: Tube
          output: Marked tube
          equipment: Swager
      - Dry resin
        input: Resin
        output: Dry resin
        - Load dryer
          input: Resin
          output: Dry resin
    """

  with_list(source, () => {
    expect run_command("check list") == CommandResult {
      exit_code: 1,
      stdout: """
        A0 Make catheter
          A5 Dry resin
            A5.1 Load dryer
          A1 Extrude
          A3 Assemble
            A3.3 Swage bands
            A3.2 Bond hub
          A6 Leak test

        D1 (line 11): The equipment "Swager" on detail sheet A3 isn't on its box.
        4 sheets, 1 difference

        """,
    }
  })
}

test "a fixed number under a parent that has none is refused" with scenarios {
  with_list("- Make pump\n  - [A1] Assemble\n  - Test\n    - [A2.1] Calibrate\n", () => {
    expect run_command("check list") == CommandResult {
      exit_code: 2,
      stderr: "sheets: line 4: give this number's parent a fixed number too\n",
    }
  })
}

test "the first step in the flow that has no number left is refused" with scenarios {
  source = "- Make\n  - Test\n    input: Pump\n  - Build\n    output: Pump\n"
  with_list("{source}  retired: A999999997", () => {
    expect run_command("check list").stdout.contains("A999999998 Build\n  A999999999 Test\n")

    message = "this step's position would have more than nine digits: give it a number"
    write_file("list", "{source}  retired: A999999998")
    expect run_command("check list")
      == CommandResult { exit_code: 2, stderr: "sheets: line 2: {message}\n" }

    write_file("list", "{source}  - [A999999999] Pack")
    expect run_command("draw list -o out")
      == CommandResult { exit_code: 2, stderr: "sheets: line 4: {message}\n" }
  })
}

test "a bullet before retired numbers is refused, and other titles aren't" with scenarios {
  with_list("- Make pump\n  - [A1] Assemble\n  * Retired: A2, A3\n  - Test\n", () => {
    expect run_command("check list") == CommandResult {
      exit_code: 2,
      stderr: "sheets: line 3: remove the bullet, so that this line retires its numbers\n",
    }

    write_file("list", "- Make pump\n  - Retired: old tooling\n  - [A1] retired: A3\n")
    expect run_command("check list") == CommandResult {
      stdout: "A0 Make pump\n  A2 Retired: old tooling\n  A1 retired: A3\n\n2 sheets, 0 differences\n",
    }
  })
}
