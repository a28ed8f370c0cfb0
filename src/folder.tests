import file_details
import system { FakeDisk }
import ./book { Book }
import ./outline

with Fs, Disk, FileInfo, FileControl = FakeDisk.new()

fn pages_of(source: Str) -> List<Page> { page.render_all(Book.new(outline.parse(source))) }

// The first three are what an editor may do to a picture. The rest put it inside another.
type Change =
  | add_prolog
  | add_attributes
  | add_shapes
  | nest
  | nest_in_described
  | paste_in_group
  | paste_after_description
  | comment_out
  | quote

fn changed(svg: Str, change: Change) -> Text {
  (opening, some(rest)) = svg.cut_text("<svg") else panic("it's a picture")
  (attributes, some(body)) = rest.cut('>') else panic("its first tag ends")
  contents = body.trim_end().trim_suffix("</svg>")
  match change {
    :add_prolog => "<?xml version=\"1.0\"?>\n<!-- <desc>Saved again</desc> -->\n{svg}"
    :add_attributes => svg.replace("<desc>", "<desc\n id=\"desc1\">")
    :add_shapes => "{opening}<svg{attributes}><defs/><g><desc>A logo</desc><path/></g>{body}"
    :nest => "<svg>{svg}</svg>"
    :nest_in_described => "<svg><desc>Mine</desc>{svg}</svg>"
    :paste_in_group => "<svg><g>{contents}</g></svg>"
    :paste_after_description => "<svg><desc>Mine</desc>{contents}</svg>"
    :comment_out => "<svg><!-- {contents.replace("--", "")} --></svg>"
    :quote => "<svg><text><![CDATA[{svg.replace("]]>", "")}]]></text></svg>"
  }
}

test "an edited sheet is removed, and a picture that holds one is kept" (changes: List<Change>) {
  pages = pages_of("- Make")
  var svg = copy pages[0].svg
  for change in changes { svg = changed(svg, change) }
  Fs.files["out/A3.svg"] = copy svg.bytes

  replace_sheets("out", pages)
  is_sheet = changes.all(change => change is :add_prolog | :add_attributes | :add_shapes)
  expect Fs.files.has("out/A3.svg") == not is_sheet
}

test "a link to a file elsewhere doesn't stop the sheets from being replaced" {
  pages = pages_of("- Make\n  - Build")
  replace_sheets("out", pages)
  io.save("poster.svg", "<svg/>")
  file_details.make_symlink("../poster.svg", "out/A3.svg")

  expect replace_sheets("out", pages) succeeds
  expect io.list_names("out") == ["A-0.svg", "A0.svg", "A3.svg"]
}

test "a link to an approved copy is kept" {
  pages = pages_of("- Make")
  replace_sheets("out", pages)
  io.save("out/approved.svg", pages[0].svg)
  file_details.make_symlink("approved.svg", "out/A3.svg")

  replace_sheets("out", pages)
  expect io.exists("out/A3.svg")
}
