// Tests of `number`.
import server/scenarios { CommandResult, run_command }
import ../main { with_list }

test "number fixes every number, and exits with 0 despite differences" with scenarios {
  source = "# Revision B\n- Make  pump\r\n  - input: Parts\n\n  *  [Draft] Test\n     input: Pump\n"
    + "     - Run\n       input: Pump\n  - [A2] Pack\n  - Assemble\n    output: Pump\n  retired: A1, A7"
  stdout = "# Revision B\n- [A0] Make  pump\r\n  - input: Parts\n\n  *  [A9] [Draft] Test\n     input: Pump\n"
    + "     - [A9.1] Run\n       input: Pump\n  - [A2] Pack\n  - [A8] Assemble\n    output: Pump\n  retired: A1, A7"

  with_list(source, () => {
    expect run_command("number list") == CommandResult { stdout }
    expect run_command("check list").exit_code == 1
  })
}

test "number prints nothing for a wrong list" with scenarios {
  with_list("- Make\n  - Build\n  retired: A999999999\n", () => {
    refused = run_command("number list")
    expect refused.exit_code == 2
      and refused.stdout == ""
      and refused.stderr.starts_with("sheets: line 2: ")
  })
}
