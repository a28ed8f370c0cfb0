// These tests run the real main on a simulated machine.
import server/scenarios { CommandResult, run_command }

fn with_list(source: Str, scene: fn()) {
  scenarios.run(main, autostart: false, files: [("list", source)], scene)
}

test "check numbers the activities in the order of their flow" with scenarios {
  with_list("- Make\n  - Test\n    input: Pump\n  - Build\n    output: Pump\n", () => {
    expect run_command("check list") == CommandResult { stdout: "A0 Make\n  A1 Build\n  A2 Test\n" }
  })
}

test "a list that can't be read exits with 2" with scenarios {
  with_list("- Make\n  input:\n", () => {
    expect run_command("check list")
      == CommandResult { exit_code: 2, stderr: "sheets: line 2: a name is missing\n" }
    expect run_command("check x")
      == CommandResult { exit_code: 2, stderr: "sheets: \"x\": no such file or folder\n" }
  })
}
