import ./samples { book_of, pages_of }

fn lines_between(old_source: Str, new_source: Str) -> List<Text> {
  to_activities(book_of(old_source), book_of(new_source))
}

test "activities go by number, position by position, and one that's added or removed has one line" {
  expect lines_between(
    "- Top\n - [A10] a\n  input: x\n  - b\n - [A2] c\n  - [A2.10] d",
    "- Top\n - [A9] e\n  rule: y\n - [A2] c\n  - [A2.9] f\n   - g",
  )
    == [
      `A2.9 added "f"`,
      `A2.9.1 added "g"`,
      `A2.10 removed "d"`,
      `A9 added "e"`,
      `A10 removed "a"`,
      `A10.1 removed "b"`,
    ]
}

test "a new step that takes an old one's number looks retitled" {
  expect lines_between("- Top\n - Cut", "- Top\n - Dry\n - Cut")
    == [`A1 retitled from "Cut" to "Dry"`, `A2 added "Cut"`]
}

test "titles are compared exactly as shown" {
  expect lines_between("- Leak test", "- [A0]  Leak\u{a0} test ").is_empty()
  expect lines_between("- Leak test", "- Leak Test")
    == [`A0 retitled from "Leak test" to "Leak Test"`]
}

test "losses come before gains, and each go by role and then by code point" {
  expect lines_between(
    "- Top\n equipment: a\n output: \u{1f527}, \u{ff5a}, é, z, Y\n input: Tube",
    "- Top\n output: b\n rule: tube",
  )
    == [
      `A0 loses input "Tube"`,
      `A0 loses output "Y"`,
      `A0 loses output "z"`,
      `A0 loses output "é"`,
      "A0 loses output \"\u{ff5a}\"",
      "A0 loses output \"\u{1f527}\"",
      `A0 loses equipment "a"`,
      `A0 gains rule "tube"`,
      `A0 gains output "b"`,
    ]
}

test "names match as they would within one list" {
  expect lines_between(
    "- Top\n input: Work order, 1 mg/mL, 5 \u{b5}m, 5 mW",
    "- Top\n input: WORK  or\u{ad}der, 1 mg/ml, 5 \u{3bc}m, 5 MW",
  ) == [`A0 loses input "5 mW"`, `A0 gains input "5 MW"`]
}

test "each list's own bundles are expanded, and its first spelling is shown" {
  old_source = "bundle Kit: Tube, Caps\nbundle Caps: Red cap\n- Top\n input: Kit"
  expect lines_between(old_source, "- Top\n input: red cap, tube").is_empty()
  expect lines_between(old_source, "bundle Spare: KIT\n- Top\n input: kit, tube")
    == [`A0 loses input "Red cap"`, `A0 gains input "KIT"`]
}

test "sheets go by number, with the overview first" {
  small = pages_of("- Old")
  large = pages_of("- New\n - [A10] a\n  - b\n - [A2] c\n  - d\n   - e\n - [A9] f\n  - g")
  details: List<Text> = ["A0", "A2", "A2.1", "A9", "A10"]
  expect to_sheets(small, large).reissue == ["A-0"] + details
  expect to_sheets(large, small) == SheetChanges { reissue: ["A-0"], withdraw: details }
  expect to_sheets(large, large).is_empty()
}
