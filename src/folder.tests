import file_details
import system { FakeDisk }
import ./book { Book }
import ./samples { book_of, pages_of }
import ./stamps { Stamp }

with Fs, Disk, FileInfo, FileControl = FakeDisk.new()

fn replace_all(pages: [Page]) { replace_sheets("out", :whole, pages, []) }

// What may be added around a sheet's drawing. An editor may add the first three, and the rest put
// it inside another picture.
type Wrapping =
  | add_prolog
  | add_attributes
  | add_shapes
  | nest
  | nest_in_described
  | paste_in_group
  | paste_after_description
  | comment_out
  | quote

fn wrapped(svg: Str, wrapping: Wrapping) -> Text {
  (opening, some(rest)) = svg.cut_text("<svg") else panic("it's a picture")
  (attributes, some(body)) = rest.cut('>') else panic("its first tag ends")
  contents = body.trim_end().trim_suffix("</svg>")
  match wrapping {
    :add_prolog => "<?xml version=\"1.0\"?>\n<!-- <desc>Saved again</desc> -->\n{svg}"
    :add_attributes => svg.replace("<desc>", "<desc\n id=\"desc1\">")
    :add_shapes => "{opening}<svg{attributes}><defs/><g><desc>A logo</desc><path/></g>{body}"
    :nest => "<svg>{svg}</svg>"
    :nest_in_described => "<svg><desc>Mine</desc>{svg}</svg>"
    :paste_in_group => "<svg><g>{contents}</g></svg>"
    :paste_after_description => "<svg><desc>Mine</desc>{contents}</svg>"
    :comment_out => "<svg><!-- {contents.replace("--", "")} --></svg>"
    :quote => "<svg><text><![CDATA[{svg.replace("]]>", "")}]]></text></svg>"
  }
}

test "an edited sheet is removed, and a picture that holds one is kept" (
  wrappings: List<Wrapping>,
) {
  pages = pages_of("- Make")
  var svg = copy pages_of("- Old\n - Cut\n - Build\n - Pack\n  - Seal")[2].svg
  for wrapping in wrappings { svg = wrapped(svg, wrapping) }
  Fs.files["out/A3.svg"] = copy svg.bytes

  replace_all(pages)
  is_sheet = wrappings.all(wrapping => wrapping is :add_prolog | :add_attributes | :add_shapes)
  expect Fs.files.has("out/A3.svg") == not is_sheet
}

// An edit to the parts of a sheet that have numbers in them.
type NumberEdit =
  | unedited
  | retitle
  | title_as_file
  | drop_title
  | drop_boxes
  | drop_ids
  | paste_sheet

fn with_edit(sheet: Page, how: NumberEdit, file_name: Str) -> Text {
  (svg, heading) = (sheet.svg, "{sheet.file_name.trim_suffix(".svg")} · ")
  match how {
    :unedited => svg
    :retitle => svg.replace(heading, "Approved: ")
    :title_as_file => svg.replace(heading, "{file_name.trim_suffix(".svg")} · ")
    :drop_title => svg.lines().filter(line => not line.starts_with("<title>")).join("\n")
    :drop_boxes => "{svg.cut_text("<g class=\"diagram\"").0}</svg>"
    :drop_ids => svg.replace(` id="A`, ` id="g`)
    :paste_sheet => svg.replace("</desc>", "</desc>{pages_of("- Other\n - Cut\n  - Saw")[2].svg}")
  }
}

test "a sheet is replaced under the name that it was drawn with, and is kept under any other" {
  old_pages = pages_of("- Old\n - Cut\n  - Saw\n   - Mark\n{" - Build\n".repeat(10)}  - Glue")
  sheet = old_pages[each(0..old_pages.size)]
  name = "{each("A-0", "A0", "A1", "A1.1", "A11", "A01", "A1.0", "A1.2027")}.svg"
  svg = with_edit(sheet, each(NumberEdit.all), name)
  Fs.files["out/{name}"] = copy svg.bytes

  new_pages = pages_of("- New\n - Cut\n  - Saw")
  new_names = new_pages.map(page => page.file_name)
  if name == sheet.file_name {
    expect replace_all(new_pages) succeeds
    expect io.list_names("out") == new_names
    expect new_pages.all(page => io.read_text("out/{page.file_name}") == page.svg)
  } else if new_names.has(name) {
    expect replace_all(new_pages) fails InTheWay { .. }
    expect io.list_names("out") == [name] and io.read_text("out/{name}") == svg
  } else {
    expect replace_all(new_pages) succeeds
    expect io.read_text("out/{name}") == svg
  }
}

test "a stamped sheet is still a sheet, and a stamped copy is still a copy" (applied: List<Stamp>) {
  sheet = pages_of("- Old\n - Cut\n  - Saw")[2]
  svg = stamps.stamped(
    with_edit(sheet, each(NumberEdit.unedited, NumberEdit.drop_ids), ""),
    applied,
  )
  for name in ["A1.svg", "A1.2027.svg", "A2.svg"] { Fs.files["out/{name}"] = copy svg.bytes }

  replace_all(pages_of("- New"))
  expect io.list_names("out") == ["A-0.svg", "A1.2027.svg", "A2.svg"]
}

test "a link to a file elsewhere doesn't stop the sheets from being replaced" {
  pages = pages_of("- Make\n  - Build")
  replace_all(pages)
  io.save("poster.svg", "<svg/>")
  file_details.make_symlink("../poster.svg", "out/A3.svg")

  expect replace_all(pages) succeeds
  expect io.list_names("out") == ["A-0.svg", "A0.svg", "A3.svg"]
}

test "a link to an approved copy is kept" {
  pages = pages_of("- Make")
  replace_all(pages)
  io.save("out/approved.svg", pages[0].svg)
  file_details.make_symlink("approved.svg", "out/A3.svg")

  replace_all(pages)
  expect io.exists("out/A3.svg")
}

type Stranger =
  | picture
  | locked_file
  | folder
  | link_to_copy
  | link_to_sheet
  | link_elsewhere
  | broken_link
  | link_to_itself

fn put(stranger: Stranger, name: Str) {
  path: Path = "out/{name}"
  match stranger {
    :picture => io.save(path, "<svg/>")
    :locked_file => {
      io.save(path, "<svg/>")
      file_details.chmod(path, 0)
    }
    :folder => io.make_folders(path)
    :link_to_copy => file_details.make_symlink("approved.svg", path)
    :link_to_sheet => file_details.make_symlink("A0.svg", path)
    :link_elsewhere => file_details.make_symlink("../list", path)
    :broken_link => file_details.make_symlink("gone", path)
    :link_to_itself => file_details.make_symlink_below(io.Folder.open_to_edit("out"), name, name)
  }
}

test "whatever else is in the folder, it's kept, and all the sheets are replaced or none is" {
  (stranger, name) = (each(Stranger.all), each("A1.svg", "A1.1.svg", "A3.svg", "A9.svg"))
  old_pages = pages_of("- Old\n - Cut\n - Build\n  - Glue\n - Test\n - Pack\n  - Seal")
  new_pages = pages_of("- New\n - Cut\n  - Saw\n - Build\n - Test\n  - Weigh")
  replace_all(old_pages)
  io.save("list", "- New")
  io.save("out/approved.svg", old_pages[0].svg)
  put(stranger, name)
  before = io.list("out")

  // A file that can't be read may be an old sheet, so new ones can't go beside it.
  if stranger is :locked_file {
    expect replace_all(new_pages) fails io.Error { reason: :denied, .. }
    expect io.list("out") == before
  } else if new_pages.any(page => page.file_name == name) {
    expect replace_all(new_pages) fails InTheWay { .. }
    expect io.list("out") == before
  } else {
    expect replace_all(new_pages) succeeds
    expect new_pages.all(page => io.read_text("out/{page.file_name}") == page.svg)
    expect io.list("out").filter(entry => not new_pages.any(page => page.file_name == entry.name))
      == before.filter(entry => entry.name == name or entry.name == "approved.svg")
  }
}

test "whatever is outside an area is kept, and whatever is inside it is treated as usual" {
  (stranger, name) = (each(Stranger.all), each("A1.svg", "A1.7.svg", "A10.svg", "A2.1.svg"))
  old_pages = pages_of("- Make\n - Cut\n  - Saw\n   - Mark\n - Build\n  - Glue")
  new_pages = pages_of("- Make\n - Cut\n  - Shear")[2..]
  replace_all(old_pages)
  io.save("list", "- Make")
  io.save("out/approved.svg", old_pages[0].svg)
  io.remove("out/{name}")
  put(stranger, name)
  before = io.list("out")

  if stranger is :locked_file and name.starts_with("A1.") {
    expect replace_sheets("out", :under("A1"), new_pages, []) fails io.Error { reason: :denied, .. }
    expect io.list("out") == before
  } else if name == "A1.svg" {
    expect replace_sheets("out", :under("A1"), new_pages, []) fails InTheWay { .. }
    expect io.list("out") == before
  } else {
    expect replace_sheets("out", :under("A1"), new_pages, []) succeeds
    expect io.read_text("out/A1.svg") == new_pages[0].svg
    expect io.list("out").filter(entry => entry.name != "A1.svg")
      == before.filter(entry => entry.name != "A1.svg" and entry.name != "A1.1.svg")
  }
}

fn draw_only(book: Book, number: Str) {
  chosen = Area.under(number)
  replace_sheets("out", chosen, page.render_area(book, chosen), above.way_down(book, chosen))
}

test "nothing changes if anything else has the name of a sheet above the area" {
  (stranger, name) = (each(Stranger.all), each("A-0.svg", "A1.svg"))
  book = book_of("- Make\n - Cut\n  - Saw\n   - Mark")
  replace_all(page.render_all(book))
  io.save("list", "- Make")
  io.rename("out/{name}", "out/approved.svg")
  put(stranger, name)
  io.remove("out/A1.1.svg")
  before = io.list("out")

  expect draw_only(book, "A1.1") fails
  expect io.list("out") == before
}

// Each is a different activity, though they all have the same step.
table Job  | title: Str | rule: Str {
  cut      | "Cut"      | "Plan"
  pack     | "Pack"     | "Plan"
  incoming | "Inspect"  | "Incoming plan"
  final    | "INSPECT"  | "Final plan"
}

fn book_with(jobs: [Job], is_fixed: Bool) -> Book {
  var source = "- Make\n"
  for at, job in jobs {
    number = if is_fixed { "[A{at + 1}]" } else { "" }
    source.add(" - {number} {job.title}\n  rule: {job.rule}\n  - Measure\n   - Gauge {job.name}\n")
  }

  book_of(source)
}

test "a kept sheet never leads to another activity's steps, unless it's a lookalike" (
  was: Job,
  now: Job,
  was_beside: Set<Job>,
  now_beside: Set<Job>,
  is_fixed: Bool,
) {
  (old_jobs, new_jobs) = (Set.of([was] + was_beside.keys()), Set.of([now] + now_beside.keys()))
  (old_book, new_book) =
    (book_with(old_jobs.keys(), is_fixed), book_with(new_jobs.keys(), is_fixed))
  drawn = each(Area.whole, Area.under("A0"), Area.under("A1"))
  replace_sheets("out", drawn, page.render_area(old_book, drawn), [])

  // README.md's lookalikes have one title, and either no box or no twin to be told apart by.
  twins = Set.of([Job.incoming, Job.final])
  is_lookalike = twins.has(was)
    and twins.has(now)
    and (drawn == :under("A1") or not (old_jobs.has_all(twins) or new_jobs.has_all(twins)))
  if was == now or is_lookalike {
    expect draw_only(new_book, "A1.1") succeeds
  } else {
    expect draw_only(new_book, "A1.1") fails OutOfDate { .. }
  }
}
