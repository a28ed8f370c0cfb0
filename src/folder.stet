// Saves the sheets in a folder that may also hold older sheets, and files of the user's own.
import html
import io
import ./above { Above, Clash }
import ./area { Area }
import ./book { overview_number }
import ./page { Page, signature }

// A file of the user's has the name that a sheet needs.
pub data InTheWay { file_name: Text }

// A sheet above the area would be wrong about the new ones.
pub data OutOfDate { sheet: Text, box: Text, clash: Clash }

// All the area's old sheets go before any new one is written. Activities may have been renumbered,
// so a run that stopped halfway would otherwise leave links that lead to the wrong activity.
pub fn replace_sheets(path: Path, area: Area, pages: [Page], above_area: [Above] = []) {
  proved require every page in pages { area.has_file(page.file_name) }

  // No file outside the area is removed or written.
  claim before io.Folder.remove(_, removed, _) { area.has_file(removed) }
  claim before io.Folder.save_new(_, saved, _, _, _) { area.has_file(saved) }

  claim before io.Folder.remove(_, removed, _) { is_own_sheet(name: removed) returned true }
  claim never uses files except [
    files.read,
    io.Folder.open_or_create,
    io.Folder.lock,
    io.Folder.remove,
    io.Folder.save_new,
  ]

  // Each file that's written holds the sheet that has its name.
  claim before io.Folder.save_new(_, saved, contents, _, _) {
    any page in pages { page.file_name == saved and page.svg.bytes == contents }
  }

  // Nothing changes until every sheet above the area has been checked.
  claim before io.Folder.remove(_, _, _) {
    every kept in above_area { check_kept(sheet: kept) returned _ }
  }

  claim before io.Folder.save_new(_, _, _, _, _) {
    every kept in above_area { check_kept(sheet: kept) returned _ }
  }

  // Nothing is removed until every file has been looked at, since looking may fail.
  claim before is_own_sheet(_, _) { io.Folder.remove never called }

  folder = io.Folder.open_or_create(path)
  _lock = folder.lock()
  for sheet in above_area { check_kept(folder, sheet) }

  var old_sheets = Set<Text>()
  for name in folder.list_names() {
    invariant every found in old_sheets {
      area.has_file(found) and is_own_sheet(name: found) returned true
    }

    if area.has_file(name) and is_own_sheet(folder, name) { old_sheets.add(name) }
  }

  for page in pages {
    if folder.exists(page.file_name) and not old_sheets.has(page.file_name) {
      fail InTheWay { file_name: page.file_name }
    }
  }

  for name in old_sheets { folder.remove(name) }
  for page in pages { folder.save_new(page.file_name, page.svg) }
}

fn check_kept(folder: io.Folder, sheet: Above) {
  // Whatever has the sheet's name is compared with it, and doesn't clash.
  claim if succeeds {
    io.Folder.exists(path: sheet.page.file_name) returned false
      or Above.clash_with(self: sheet) returned none
  }

  name = sheet.page.file_name
  if is_own_sheet(folder, name)
      and sheet.clash_with(folder.read(name).utf8_lossy()) is some(clash) {
    fail OutOfDate { sheet: sheet.page.number, box: sheet.box, clash }
  }
}

// A link is always the user's, wherever it leads, and so is a sheet that they've given another
// name.
fn is_own_sheet(folder: io.Folder, name: Str) -> Bool {
  if not is_sheet_name(name) or folder.stat(name)?.kind != :file { return false }
  svg = folder.read(name).utf8_lossy()
  outer_text(svg, "desc") == signature and was_drawn_as(svg, name.trim_suffix(".svg"))
}

fn is_sheet_name(file_name: Str) -> Bool {
  number = file_name.strip_suffix(".svg") else return false
  number == overview_number or is_activity_number(number)
}

fn is_activity_number(text: Str) -> Bool {
  positions = text.strip_prefix("A") else return false
  positions.split('.').all(part => part.parse_digits(10) is not none)
}

// The boxes' ids say which sheet this is, even if the user has retitled it. The title only decides
// if they've removed the ids, or pasted in another sheet's boxes.
fn was_drawn_as(svg: Str, number: Str) -> Bool {
  var by_boxes = Set<Text>()
  for token in html.tokenizer(svg) {
    if token is :start(tag) and tag.get("id") is some(id) and is_activity_number(id) {
      by_boxes.add(sheet_with_box(id))
    }
  }

  is_titled = outer_text(svg, "title") is some(title) and title.starts_with("{number} · ")
  if by_boxes.has(number) {
    by_boxes.size == 1 or is_titled
  } else {
    by_boxes.is_empty() and is_titled
  }
}

fn sheet_with_box(box_number: Str) -> Text {
  if box_number == "A0" { return overview_number }
  (parent, position) = box_number.cut_last('.')
  if position is none { "A0" } else { parent }
}

// Returns the description or the title of the whole picture. One that's deeper belongs to a part of
// it, such as a sheet that the user has pasted in.
fn outer_text(svg: Str, element: Str) -> Text? {
  var depth = 0, found: Text? = none
  for token in html.tokenizer(svg) {
    match token {
      :start(tag) if not tag.is_self_closing => {
        if depth == 1 and tag.name == element { found = "" }
        depth += 1
      }
      :text(words) => if edit found is some(so_far) { so_far.add(words) }
      :end(_) if found is not none => return found
      :end(_) => depth -= 1
      else => {}
    }
  }

  none
}

expect ["A-0.svg", "A0.svg", "A12.3.svg"].all(name => is_sheet_name(name))
expect not ["A.svg", "A1..svg", "A1 old.svg", "A1.png", "B1.svg"].any(name => is_sheet_name(name))
