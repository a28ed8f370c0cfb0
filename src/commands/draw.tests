// Tests of `draw` without `--only`.
import server/scenarios { CommandResult, check_concurrent, read_file, run_command, write_file }
import ../main { with_list }
import ../wording

const nested = "- Make\n  - Build\n    - Glue\n"

test "draw writes a file for each sheet" with scenarios {
  with_list("- Make\n  - Build\n", () => {
    expect run_command("draw list -o out") == CommandResult { stdout: "2 sheets, 0 differences\n" }
    expect read_file("out/A-0.svg") is some(overview) and overview.contains("Make")
    expect read_file("out/A0.svg") is some(detail) and detail.contains("Build")
    expect run_command("draw list -o list/out").exit_code == 3
  })
}

test "nothing is drawn if a number is both fixed and retired" with scenarios {
  with_list("- [A0] Make pump\n  - [A1] Assemble\n  - [A2] Test\n  retired: A3, A2\n", () => {
    expect run_command("draw list -o out")
      == CommandResult { exit_code: 2, stderr: "sheets: line 4: this number is already given\n" }
    expect read_file("out/A-0.svg") is none
  })
}

test "old sheets are removed, and other files are kept" with scenarios {
  with_list(nested, () => {
    expect run_command("draw list -o out").exit_code == 0
    old_sheet = read_file("out/A1.svg") else panic("Build has a sheet")
    write_file("out/A1 approved.svg", old_sheet)
    write_file("out/A7.svg", "<svg/>")

    write_file("list", "- Make\n  - Cut\n  - Build\n    - Glue\n")
    expect run_command("draw list -o out").exit_code == 0
    expect read_file("out/A1.svg") is none and read_file("out/A2.svg") is not none
    expect read_file("out/A1 approved.svg") == old_sheet and read_file("out/A7.svg") == "<svg/>"
  })
}

test "a dated copy of a sheet is kept" with scenarios {
  with_list("- Make\n  - Cut\n  - Build\n    - Glue\n", () => {
    expect run_command("draw list -o out").exit_code == 0
    sheet = read_file("out/A2.svg") else panic("Build has a sheet")
    write_file("out/A2.2027.svg", sheet)
    expect run_command("draw list -o out").exit_code == 0
    expect read_file("out/A2.2027.svg") == sheet
  })
}

// An earlier version of the program drew this.
const old_overview: [u8] = embed "../golden/A-0.svg"

test "a sheet is replaced under its own name, and is in the way under another's" with scenarios {
  with_list("- Make\n  input: Parts\n  - Fit\n    input: Parts\n", () => {
    write_file("out/A0.svg", old_overview)
    expect run_command("draw list -o out") == CommandResult {
      exit_code: 3,
      stderr: "sheets: the folder's A0.svg isn't a sheet from this program, so nothing was written\n",
    }

    expect read_file("out/A0.svg") == old_overview.utf8() and read_file("out/A-0.svg") is none

    write_file("other/A-0.svg", old_overview)
    expect run_command("draw list -o other").exit_code == 0
  })
}

test "a picture that only quotes the signature isn't taken for a sheet" with scenarios {
  with_list(nested, () => {
    cover = "<svg><text>{wording.signature}</text></svg>"
    expect run_command("draw list -o out").exit_code == 0
    write_file("out/A7.svg", cover)
    expect run_command("draw list -o out").exit_code == 0
    write_file("out/A1.svg", cover)
    expect run_command("draw list -o out").exit_code == 3
    expect read_file("out/A7.svg") == cover and read_file("out/A1.svg") == cover
  })
}

test "a poster with a sheet pasted into it isn't taken for a sheet" with scenarios {
  with_list(nested, () => {
    expect run_command("draw list -o out").exit_code == 0
    sheet = read_file("out/A0.svg") else panic("Make has a sheet")
    poster = "<svg><desc>For the audit</desc>{sheet}</svg>"
    write_file("out/A3.svg", poster)
    expect run_command("draw list -o out").exit_code == 0
    expect read_file("out/A3.svg") == poster
  })
}

test "nothing changes if a file is in the way, or the list is wrong" with scenarios {
  with_list("- Old\n  - Step\n", () => {
    expect run_command("draw list -o out").exit_code == 0
    before = read_file("out/A0.svg")
    write_file("out/A1.svg", nested)
    expect run_command("draw out/A1.svg -o out") == CommandResult {
      exit_code: 3,
      stderr: "sheets: the folder's A1.svg isn't a sheet from this program, so nothing was written\n",
    }

    write_file("list", "nonsense")
    expect run_command("draw list -o out").exit_code == 2
    expect read_file("out/A0.svg") == before and read_file("out/A1.svg") == nested
  })
}

test "two runs into one folder take turns" with scenarios {
  with_list(nested, () => {
    write_file("other", "- Make\n  - Cut\n  - Pack\n    - Seal\n")
    check_concurrent("draw list -o out", "draw other -o out")
  })
}

test "a run that's cut short never leaves old sheets beside new ones" with scenarios {
  with_list("- Old\n  - Old step\n    - Old detail\n", () => {
    expect run_command("draw list -o out").exit_code == 0
    write_file("list", "- New\n  - New step\n    - New detail\n")
    simulate(() => { _ = run_command("draw list -o out") })

    left = ["A-0", "A0", "A1"].filter_map(number => read_file("out/{number}.svg"))
    expect left.all(svg => svg.contains("Old")) or left.all(svg => svg.contains("New"))
    expect run_command("draw list -o out").exit_code == 0
  })
}
