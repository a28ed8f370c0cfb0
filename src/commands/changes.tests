// Tests of `changes`.
import server/scenarios { CommandResult, run_command, write_file }
import ../main { with_revisions }

test "a new step among fixed ones reissues just its own sheet" with scenarios {
  old_source = """
    - [A0] Make catheter
      input: Resin
      output: Catheter
      - [A1] Extrude
        input: Resin
        output: Tube
      - [A2] Assemble
        input: Tube
        output: Catheter
        - [A2.1] Bond hub
          input: Tube
          output: Catheter
    """

  new_source = """
    - [A0] Make catheter
      input: Resin
      output: Catheter
      - Dry resin
        input: Resin
        output: Dry resin
      - [A1] Extrude
        input: Dry resin
        output: Tube
      - [A2] Assemble
        input: Tube
        output: Catheter
        - [A2.1] Bond hub
          input: Tube
          output: Catheter
    """

  with_revisions(old_source, new_source, () => {
    expect run_command("changes old new") == CommandResult {
      exit_code: 1,
      stdout: """
        A1 loses input "Resin"
        A1 gains input "Dry resin"
        A3 added "Dry resin"
        Reissue: A0
        Withdraw: none

        """,
    }
  })
}

test "changes lists each activity's changes, and the sheets to reissue and withdraw"
    with scenarios {
  old_source = """
    bundle Specs: Drawings, Label spec
    - Make pump
      rule: Specs
      - [A10] Test
        rule: Specs
        equipment: Laser 5 mW
      - [A2] Build
        input: Parts
        - [A2.1] Fit
          input: Parts
      - [A3] Pack
        - [A3.1] Seal
    """

  new_source = """
    bundle Specs: drawings, eIFU spec, Test limits
    - Make pump
      rule: Specs
      retired: A3
      - [A10] Final test
        equipment: Laser 5 MW
        rule: Specs
      - [A2] Build
        input: Parts
        - [A2.1] Fit
          input: Parts
    """

  with_revisions(old_source, new_source, () => {
    expect run_command("changes old new") == CommandResult {
      exit_code: 1,
      stdout: """
        A0 loses rule "Label spec"
        A0 gains rule "Test limits"
        A0 gains rule "eIFU spec"
        A3 removed "Pack"
        A3.1 removed "Seal"
        A10 retitled from "Test" to "Final test"
        A10 loses rule "Label spec"
        A10 loses equipment "Laser 5 mW"
        A10 gains rule "Test limits"
        A10 gains rule "eIFU spec"
        A10 gains equipment "Laser 5 MW"
        Reissue: A-0, A0
        Withdraw: A3

        """,
    }
  })
}

test "a sheet is reissued even if just a tag on it has changed" with scenarios {
  old_source = """
    - Make pump
      - Build
        - Fit
      - Test
        - Run
          equipment: Rig
    """

  new_source = """
    - Make pump
      - Build
        - Fit
          equipment: Press
      - Test
        - Run
          equipment: Rig
    """

  with_revisions(old_source, new_source, () => {
    expect run_command("changes old new") == CommandResult {
      exit_code: 1,
      stdout: """
        A1.1 gains equipment "Press"
        Reissue: A0, A1, A2
        Withdraw: none

        """,
    }
  })
}

test "a list that's only been numbered and respelled needs no new approval" with scenarios {
  old_source = """
    - Make pump
      input: Parts
      rule: Drawings
      - Build
        input: Parts
    """

  new_source = """
    # Numbers fixed for revision B
    - [A0] Make   pump
      input: Parts
      rule: Drawings
      retired: A2
      * [A1] Build
        Inputs: PARTS
    """

  with_revisions(old_source, new_source, () => {
    expect run_command("changes old new") == CommandResult {
      stdout: """
        Reissue: none
        Withdraw: none

        """,
    }
  })
}

test "a changed member of a bundle whose name has a colon needs approval" with scenarios {
  source = """
    bundle Epoxy 2:1: Resin, Hardener
    bundle Standards: ISO 13485:2016, "SOP 7: Bonding"
    - Make pump
      input: Epoxy 2:1
      rule: Standards
      - Bond
        input: Epoxy 2:1
        rule: ISO 13485:2016, SOP 7: Bonding
    """

  with_revisions(source, source.replace("Hardener", "Fast hardener"), () => {
    expect run_command("changes old new") == CommandResult {
      exit_code: 1,
      stdout: """
        A0 loses input "Hardener"
        A0 gains input "Fast hardener"
        A1 loses input "Hardener"
        A1 gains input "Fast hardener"
        Reissue: A-0, A0
        Withdraw: none

        """,
    }
  })
}

test "changes names the first list that's wrong or can't be read, and prints nothing"
    with scenarios {
  with_revisions("- Make\n  - [A0] Build", "- Make", () => {
    wrong = CommandResult {
      exit_code: 2,
      stderr: "sheets: \"old\": line 2: a position has one to nine digits, and doesn't begin with 0\n",
    }

    expect run_command("changes old new") == wrong and run_command("changes new old") == wrong
    expect run_command("changes old x") == wrong
    expect run_command("changes x old")
      == CommandResult { exit_code: 2, stderr: "sheets: \"x\": no such file or folder\n" }

    write_file("bytes", [u8(0xff)])
    unreadable = run_command("changes new bytes")
    expect unreadable.exit_code == 2
      and unreadable.stdout == ""
      and unreadable.stderr.contains("\"bytes\"")
  })
}

test "changes names a list that has no number left for a step" with scenarios {
  with_revisions("- Make pump\n  - Cut\n", "- Make pump\n  retired: A999999999\n  - Cut\n", () => {
    expect run_command("changes old new") == CommandResult {
      exit_code: 2,
      stderr: "sheets: \"new\": line 3: "
        + "this step's position would have more than nine digits: give it a number\n",
    }
  })
}
