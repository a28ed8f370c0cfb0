// Saves the sheets in a folder that may also hold older sheets, and files of the user's own.
import io
import ./above { Above, Clash }
import ./area { Area }
import ./book
import ./numbering
import ./origin
import ./page { Page }

// A file of the user's has the name of a sheet that's needed, to write or to compare.
pub data InTheWay { file_name: Text }

// A sheet above the area would be wrong about the new ones.
pub data OutOfDate { sheet: Text, box: Text, clash: Clash }

// All the area's old sheets go before any new one is written. Activities may have been renumbered,
// so a run that stopped halfway would otherwise leave links that lead to the wrong activity.
pub fn replace_sheets(path: Path, area: Area, pages: [Page], above_area: [Above]) {
  proved require every page in pages { area.has_file(page.file_name) }

  // No file outside the area is removed or written.
  claim before io.Folder.remove(_, removed, _) { area.has_file(removed) }
  claim before io.Folder.save_new(_, saved, _, _, _) { area.has_file(saved) }

  claim before io.Folder.remove(_, removed, _) { is_own_sheet(name: removed) returned true }
  claim never uses files except [
    files.read,
    io.Folder.open_or_create,
    io.Folder.lock,
    io.Folder.remove,
    io.Folder.save_new,
  ]

  // Each file that's written holds the sheet that has its name.
  claim before io.Folder.save_new(_, saved, contents, _, _) {
    any page in pages { page.file_name == saved and page.svg.bytes == contents }
  }

  // Nothing changes until every sheet above the area has been checked.
  claim before io.Folder.remove(_, _, _) {
    every kept in above_area { check_kept(sheet: kept) returned _ }
  }

  claim before io.Folder.save_new(_, _, _, _, _) {
    every kept in above_area { check_kept(sheet: kept) returned _ }
  }

  // Nothing is removed until every file has been looked at, since looking may fail.
  claim before is_own_sheet(_, _) { io.Folder.remove never called }

  folder = io.Folder.open_or_create(path)
  _lock = folder.lock()
  for sheet in above_area { check_kept(folder, sheet) }

  var old_sheets = Set<Text>()
  for name in folder.list_names() {
    invariant every found in old_sheets {
      area.has_file(found) and is_own_sheet(name: found) returned true
    }

    if area.has_file(name) and is_own_sheet(folder, name) { old_sheets.add(name) }
  }

  for page in pages {
    if folder.exists(page.file_name) and not old_sheets.has(page.file_name) {
      fail InTheWay { file_name: page.file_name }
    }
  }

  for name in old_sheets { folder.remove(name) }
  for page in pages { folder.save_new(page.file_name, page.svg) }
}

fn check_kept(folder: io.Folder, sheet: Above) {
  // Whatever has the sheet's name is compared with it, and doesn't clash.
  claim if succeeds {
    io.Folder.exists(path: sheet.page.file_name) returned false
      or Above.clash_with(self: sheet) returned none
  }

  name = sheet.page.file_name
  if not folder.exists(name) { return }
  if not is_own_sheet(folder, name) { fail InTheWay { file_name: name } }

  lacks_own_box = sheet.outer_file is some(outer) and not folder.exists(outer)
  if sheet.clash_with(folder.read(name).utf8_lossy(), lacks_own_box) is some(clash) {
    fail OutOfDate { sheet: sheet.page.number, box: sheet.box, clash }
  }
}

// A link is always the user's, wherever it leads, and so is a sheet that they've given another
// name.
fn is_own_sheet(folder: io.Folder, name: Str) -> Bool {
  sheet_number_of(name) is some(number)
    and folder.stat(name)?.kind == :file
    and origin.is_drawn_as(folder.read(name).utf8_lossy(), number)
}

fn sheet_number_of(file_name: Str) -> Str? {
  number = try book.sheet_named_by(file_name)
  if numbering.is_sheet_number(number) { number } else { none }
}

expect ["A-0.svg", "A0.svg", "A12.3.svg"].all(name => sheet_number_of(name) is not none)

expect ["A.svg", "A1..svg", "A1 old.svg", "A1.png", "B1.svg"].all(
  name => sheet_number_of(name) is none
)
