import ./samples { pages_of }

test "each activity with steps has a sheet, which is linked both ways" {
  pages = pages_of("- Make\n - Cut\n - Build\n  - Glue")
  expect pages.map(page => page.file_name) == ["A-0.svg", "A0.svg", "A2.svg"]
  expect pages[0].svg.contains(`<a href="A0.svg"><g class="box" id="A0">`)
  expect pages[1].svg.contains(`<a href="A2.svg"><g class="box" id="A2">`)
  expect pages[1].svg.contains(`<a href="A-0.svg#A0">`) and not pages[1].svg.contains("A1.svg")
  expect pages[2].svg.contains(`<a href="A0.svg#A2">`)
  expect pages[2].svg.contains("<title>A2 · Build</title>")
}

test "a difference and its bundle are spelled out on both sheets" {
  pages = pages_of(
    "bundle Kit: Tube, Cap\nbundle Spares: Fuse\n- Make\n input: Kit\n - Cut\n  input: Tube"
  )
  for page in pages {
    expect page.svg.contains(
      "D1: The input &quot;Cap&quot; on box A0 disappears on its detail sheet."
    )
    expect page.svg.contains("Bundle: Kit = Tube + Cap") and not page.svg.contains("Spares")
  }
}

test "names can't add markup" {
  svg = pages_of("- <script>\n input: R&D</text>")[0].svg
  expect not svg.contains("<script>") and svg.contains("R&amp;D&lt;/text&gt;")
}

test "boxes, headings, links and files have the fixed numbers" {
  pages = pages_of("- Make\n - Cut\n - [A7] Build\n  - [A7.30] Glue")
  expect pages.map(page => page.file_name) == ["A-0.svg", "A0.svg", "A7.svg"]
  expect pages[1].svg.contains(`<a href="A7.svg"><g class="box" id="A7">`)
  expect pages[1].svg.contains(`id="A8"`) and pages[2].svg.contains(`id="A7.30"`)
  expect pages[2].svg.contains(`<a href="A0.svg#A7">`)
  expect pages[2].svg.contains("<title>A7 · Build</title>")
}
