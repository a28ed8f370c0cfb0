// Saves the sheets in a folder that may also hold older sheets, and files of the user's own.
import html
import io
import ./page { Page, signature }

// A file that this program didn't draw has the name that a sheet needs.
pub data InTheWay { file_name: Text }

// All the old sheets go before any new one is written. Activities may have been renumbered, so a
// run that stopped halfway would otherwise leave links that lead to the wrong activity.
pub fn replace_sheets(folder: Path, pages: [Page]) {
  claim before io.remove(removed, _) { is_own_sheet(removed) returned true }
  claim never uses files except [files.read, io.make_folders, io.lock, io.remove, io.save_new]

  io.make_folders(folder)
  _lock = io.lock("{folder}/")
  for page in pages {
    path: Path = "{folder}/{page.file_name}"
    if io.exists(path) and not is_own_sheet(path) { fail InTheWay { file_name: page.file_name } }
  }

  for name in io.list_names(folder) {
    path: Path = "{folder}/{name}"
    if is_sheet_name(name) and is_own_sheet(path) { io.remove(path) }
  }

  for page in pages { io.save_new("{folder}/{page.file_name}", page.svg) }
}

// A copy that the user has given a name of their own is theirs.
fn is_sheet_name(file_name: Str) -> Bool {
  number = file_name.strip_prefix("A")?.strip_suffix(".svg") else return false
  number == "-0" or number.split('.').all(part => part.parse_digits(10) is not none)
}

fn is_own_sheet(path: Path) -> Bool {
  io.stat(path)?.kind == :file and description(io.read(path).utf8_lossy()) == signature
}

// Returns the description of the whole picture. One that's deeper describes a part of it, such as a
// sheet that the user has pasted in.
fn description(svg: Str) -> Text? {
  var depth = 0, found: Text? = none
  for token in html.tokenizer(svg) {
    match token {
      :start(tag) if not tag.is_self_closing => {
        if depth == 1 and tag.name == "desc" { found = "" }
        depth += 1
      }
      :text(words) => if edit found is some(so_far) { so_far.add(words) }
      :end(_) if found is not none => return found
      :end(_) => depth -= 1
      else => {}
    }
  }

  none
}

expect ["A-0.svg", "A0.svg", "A12.3.svg"].all(name => is_sheet_name(name))
expect not ["A.svg", "A1..svg", "A1 old.svg", "A1.png", "B1.svg"].any(name => is_sheet_name(name))
