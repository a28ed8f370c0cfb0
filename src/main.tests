// These tests run the real main on a simulated machine.
import server/scenarios { CommandResult, run_command }

fn with_list(source: Str, scene: fn()) {
  scenarios.run(main, autostart: false, files: [("list", source)], scene)
}

test "check lists the activities" with scenarios {
  with_list("- Make\n  - Build\n", () => {
    expect run_command("check list") == CommandResult { stdout: "Make\nBuild\n" }
  })
}

test "a list that can't be read exits with 2" with scenarios {
  with_list("- Make\n  input:\n", () => {
    expect run_command("check list")
      == CommandResult { exit_code: 2, stderr: "sheets: line 2: a name is missing\n" }
    expect run_command("check x")
      == CommandResult { exit_code: 2, stderr: "sheets: \"x\": no such file or folder\n" }
  })
}
