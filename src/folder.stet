// Saves the sheets in a folder that may also hold older sheets, and files of the user's own.
import io
import ./above { Above, Clash }
import ./area { Area }
import ./book { overview_number }
import ./elements
import ./numbering
import ./page { Page }
import ./wording

// A file of the user's has the name of a sheet that's needed, to write or to compare.
pub data InTheWay { file_name: Text }

// A sheet above the area would be wrong about the new ones.
pub data OutOfDate { sheet: Text, box: Text, clash: Clash }

// All the area's old sheets go before any new one is written. Activities may have been renumbered,
// so a run that stopped halfway would otherwise leave links that lead to the wrong activity.
pub fn replace_sheets(path: Path, area: Area, pages: [Page], above_area: [Above] = []) {
  proved require every page in pages { area.has_file(page.file_name) }

  // No file outside the area is removed or written.
  claim before io.Folder.remove(_, removed, _) { area.has_file(removed) }
  claim before io.Folder.save_new(_, saved, _, _, _) { area.has_file(saved) }

  claim before io.Folder.remove(_, removed, _) { is_own_sheet(name: removed) returned true }
  claim never uses files except [
    files.read,
    io.Folder.open_or_create,
    io.Folder.lock,
    io.Folder.remove,
    io.Folder.save_new,
  ]

  // Each file that's written holds the sheet that has its name.
  claim before io.Folder.save_new(_, saved, contents, _, _) {
    any page in pages { page.file_name == saved and page.svg.bytes == contents }
  }

  // Nothing changes until every sheet above the area has been checked.
  claim before io.Folder.remove(_, _, _) {
    every kept in above_area { check_kept(sheet: kept) returned _ }
  }

  claim before io.Folder.save_new(_, _, _, _, _) {
    every kept in above_area { check_kept(sheet: kept) returned _ }
  }

  // Nothing is removed until every file has been looked at, since looking may fail.
  claim before is_own_sheet(_, _) { io.Folder.remove never called }

  folder = io.Folder.open_or_create(path)
  _lock = folder.lock()
  for sheet in above_area { check_kept(folder, sheet) }

  var old_sheets = Set<Text>()
  for name in folder.list_names() {
    invariant every found in old_sheets {
      area.has_file(found) and is_own_sheet(name: found) returned true
    }

    if area.has_file(name) and is_own_sheet(folder, name) { old_sheets.add(name) }
  }

  for page in pages {
    if folder.exists(page.file_name) and not old_sheets.has(page.file_name) {
      fail InTheWay { file_name: page.file_name }
    }
  }

  for name in old_sheets { folder.remove(name) }
  for page in pages { folder.save_new(page.file_name, page.svg) }
}

fn check_kept(folder: io.Folder, sheet: Above) {
  // Whatever has the sheet's name is compared with it, and doesn't clash.
  claim if succeeds {
    io.Folder.exists(path: sheet.page.file_name) returned false
      or Above.clash_with(self: sheet) returned none
  }

  name = sheet.page.file_name
  if not folder.exists(name) { return }
  if not is_own_sheet(folder, name) { fail InTheWay { file_name: name } }

  lacks_own_box = sheet.outer_file is some(outer) and not folder.exists(outer)
  if sheet.clash_with(folder.read(name).utf8_lossy(), lacks_own_box) is some(clash) {
    fail OutOfDate { sheet: sheet.page.number, box: sheet.box, clash }
  }
}

// A link is always the user's, wherever it leads, and so is a sheet that they've given another
// name.
fn is_own_sheet(folder: io.Folder, name: Str) -> Bool {
  if not is_sheet_name(name) or folder.stat(name)?.kind != :file { return false }
  origin = Origin.new(folder.read(name).utf8_lossy())
  origin.description == wording.signature and origin.is_sheet(name.trim_suffix(".svg"))
}

fn is_sheet_name(file_name: Str) -> Bool {
  file_name.strip_suffix(".svg") is some(number) and is_sheet_number(number)
}

fn is_sheet_number(text: Str) -> Bool { text == overview_number or numbering.is_number(text) }

// What a file says of how it was drawn. The sets have the sheets that its boxes' ids belong to, and
// those that its titles name.
data Origin { description: Text? = none, by_boxes: Set<Text> = Set(), by_titles: Set<Text> = Set() }

// Only the whole picture's description and titles count. One that's deeper belongs to a part of it,
// such as a sheet that the user has pasted in.
fn Origin.new(svg: Str) -> Origin {
  var origin = Origin {}
  _ = elements.visit_all(svg, element => {
    if element.id is some(id) and numbering.is_number(id) {
      origin.by_boxes.add(sheet_with_box(id))
    }

    if element.depth != 1 or element.words.is_empty() { return }
    if element.name == "desc" and origin.description is none { origin.description = element.words }
    if element.name == "title"
        and wording.number_in_heading(element.words) is some(number)
        and is_sheet_number(number) {
      origin.by_titles.add(number)
    }
  })

  origin
}

// The boxes' ids say which sheet this is, even if the user has retitled it. The title only decides
// if they've removed the ids, or pasted in another sheet's boxes.
fn Origin.is_sheet(self, number: Str) -> Bool {
  is_titled = @by_titles.size == 1 and @by_titles.has(number)
  if @by_boxes.has(number) {
    @by_boxes.size == 1 or is_titled
  } else {
    @by_boxes.is_empty() and is_titled
  }
}

fn sheet_with_box(box_number: Str) -> Text {
  if box_number == "A0" { return overview_number }
  (parent, position) = box_number.cut_last('.')
  if position is none { "A0" } else { parent }
}

expect ["A-0.svg", "A0.svg", "A12.3.svg"].all(name => is_sheet_name(name))
expect not ["A.svg", "A1..svg", "A1 old.svg", "A1.png", "B1.svg"].any(name => is_sheet_name(name))
