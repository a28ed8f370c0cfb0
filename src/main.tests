// These tests run the real main on a simulated machine.
import server/scenarios { CommandResult, read_file, run_command }

fn with_list(source: Str, scene: fn()) {
  scenarios.run(main, autostart: false, files: [("list", source)], scene)
}

test "check numbers the activities in the order of their flow" with scenarios {
  with_list("- Make\n  - Test\n    input: Pump\n  - Build\n    output: Pump\n", () => {
    expect run_command("check list")
      == CommandResult { stdout: "A0 Make\n  A1 Build\n  A2 Test\n\n2 sheets, 0 differences\n" }
  })
}

test "check lists each difference, and exits with 1" with scenarios {
  source = """
    - Make
      rule: Order
      - Build
        input: Order
        equipment: Press
        - Glue
          input: Order
    """

  with_list(source, () => {
    expect run_command("check list") == CommandResult {
      exit_code: 1,
      stdout: """
        A0 Make
          A1 Build
            A1.1 Glue

        D1 (line 1): The rule "Order" on box A0 disappears on its detail sheet, where it's an input instead.
        D2 (line 1): The input "Order" on detail sheet A0 isn't on its box.
        D3 (line 1): The equipment "Press" on detail sheet A0 isn't on its box.
        D4 (line 3): The equipment "Press" on box A1 disappears on its detail sheet.
        3 sheets, 4 differences

        """,
    }
  })
}

test "a list that can't be read exits with 2" with scenarios {
  with_list("- Make\n  input:\n", () => {
    expect run_command("check list")
      == CommandResult { exit_code: 2, stderr: "sheets: line 2: a name is missing\n" }
    expect run_command("check x")
      == CommandResult { exit_code: 2, stderr: "sheets: \"x\": no such file or folder\n" }
  })
}

test "draw writes a file for each sheet" with scenarios {
  with_list("- Make\n  - Build\n", () => {
    expect run_command("draw list -o out") == CommandResult { stdout: "2 sheets, 0 differences\n" }
    expect read_file("out/A-0.svg") is some(overview) and overview.contains("Make")
    expect read_file("out/A0.svg") is some(detail) and detail.contains("Build")
    expect run_command("draw list -o list/out").exit_code == 3
  })
}
