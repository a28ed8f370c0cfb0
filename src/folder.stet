// Saves the sheets in a folder that may also hold older sheets, and files of the user's own.
import html
import io
import ./page { Page, signature }

// A file that this program didn't draw has the name that a sheet needs.
pub data InTheWay { file_name: Text }

// All the old sheets go before any new one is written. Activities may have been renumbered, so a
// run that stopped halfway would otherwise leave links that lead to the wrong activity.
pub fn replace_sheets(path: Path, pages: [Page]) {
  claim before io.Folder.remove(_, removed, _) { is_own_sheet(name: removed) returned true }
  claim never uses files except [
    files.read,
    io.Folder.open_or_create,
    io.Folder.lock,
    io.Folder.remove,
    io.Folder.save_new,
  ]

  // Each file that's written holds the sheet that has its name.
  claim before io.Folder.save_new(_, saved, contents, _, _) {
    any page in pages { page.file_name == saved and page.svg.bytes == contents }
  }

  // Nothing is removed until every file has been looked at, since looking may fail.
  claim before is_own_sheet(_, _) { io.Folder.remove never called }

  folder = io.Folder.open_or_create(path)
  _lock = folder.lock()
  var old_sheets = Set<Text>()
  for name in folder.list_names() {
    if is_own_sheet(folder, name) { old_sheets.add(name) }
  }

  for page in pages {
    if folder.exists(page.file_name) and not old_sheets.has(page.file_name) {
      fail InTheWay { file_name: page.file_name }
    }
  }

  for name in old_sheets { folder.remove(name) }
  for page in pages { folder.save_new(page.file_name, page.svg) }
}

// A link is always the user's, wherever it leads.
fn is_own_sheet(folder: io.Folder, name: Str) -> Bool {
  is_sheet_name(name)
    and folder.stat(name)?.kind == :file
    and description(folder.read(name).utf8_lossy()) == signature
}

// A copy that the user has given a name of their own is theirs.
fn is_sheet_name(file_name: Str) -> Bool {
  number = file_name.strip_prefix("A")?.strip_suffix(".svg") else return false
  number == "-0" or number.split('.').all(part => part.parse_digits(10) is not none)
}

// Returns the description of the whole picture. One that's deeper describes a part of it, such as a
// sheet that the user has pasted in.
fn description(svg: Str) -> Text? {
  var depth = 0, found: Text? = none
  for token in html.tokenizer(svg) {
    match token {
      :start(tag) if not tag.is_self_closing => {
        if depth == 1 and tag.name == "desc" { found = "" }
        depth += 1
      }
      :text(words) => if edit found is some(so_far) { so_far.add(words) }
      :end(_) if found is not none => return found
      :end(_) => depth -= 1
      else => {}
    }
  }

  none
}

expect ["A-0.svg", "A0.svg", "A12.3.svg"].all(name => is_sheet_name(name))
expect not ["A.svg", "A1..svg", "A1 old.svg", "A1.png", "B1.svg"].any(name => is_sheet_name(name))
