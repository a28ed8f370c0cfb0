// The sheets above an area aren't drawn with it, so the ones in the folder may be from an older
// list. This finds out whether they'd still be right about the area's new sheets.
import ./area { Area }
import ./book { Book, Sheet }
import ./outline
import ./page { Page }
import ./shown { Shown }

// A sheet as it would be drawn now, and its box that leads down to the area. `is_parent` says
// whether that's the box of the area's own top sheet.
pub data Above { page: Page, box: Text, is_fixed: Bool, is_parent: Bool }

pub table Clash  | message: Str {
  unreadable     | "has been edited too far to compare"
  no_box         | "doesn't have"
  other_activity | "has another title on"
  other_arrows   | "has other arrows on"
  old_mark       | "marks a difference that's been mended at"
}

// Returns them from the overview down.
pub fn sheets(book: Book, area: Area) -> List<Above> {
  :under(top) = area else return []
  var found = List<Above>(), sheet: read Sheet = book.overview
  while sheet.boxes.first_where(box => Area.under(box.number()).has(top)) is some(box) {
    is_fixed = box.id == outline.top or book.activity(box).fixed is not none
    is_parent = box.number() == top
    found.push(Above { page: page.render(book, sheet), box: box.number(), is_fixed, is_parent })
    sheet = book.details[box.id]
  }

  found
}

// Both files are read in the same way, so one that's up to date never clashes.
pub fn Above.clash_with(self, kept_svg: Str) -> Clash? {
  // A sheet only passes if it's whole, and its box was found there.
  claim if result is none {
    Shown.new(kept_svg).is_whole and Shown.new(kept_svg).box(@box) is not none
  }

  // A box that passes has the title of the activity that it will lead to.
  claim if result is none {
    Shown.new(kept_svg).box(@box)?.title == Shown.new(@page.svg).box(@box)?.title
  }

  (kept, now) = (Shown.new(kept_svg), Shown.new(@page.svg))
  if not kept.is_whole or kept.boxes.all(box => box.number is none) { return :unreadable }
  if not kept.boxes.any(box => box.number == @box) { return :no_box }
  kept_box = kept.box(@box) else return :unreadable
  if not @is_same_activity(kept, now) { return :other_activity }
  if not @is_parent { return none }
  if not kept.has_every_line or kept_box.difference_count != kept.marked_on(@box).size {
    return :unreadable
  }

  if kept.arrows_on(@box) != now.arrows_on(@box) { return :other_arrows }

  // A new difference doesn't clash, since it's marked on the area's own sheet.
  if not now.marked_on(@box).has_all(kept.marked_on(@box)) { return :old_mark }
  none
}

// Without a fixed number, a new title can't be told from a new activity. With one, a title that has
// moved shows that the steps were renumbered before their numbers were fixed.
fn Above.is_same_activity(self, kept: Shown, now: Shown) -> Bool {
  kept.box(@box)?.title == now.box(@box)?.title
    or (@is_fixed and not has_moved(@box, kept, now) and not has_moved(@box, now, kept))
}

// Whether a box's title on one sheet is, on the other, new to some box.
fn has_moved(box: Text, from: Shown, to: Shown) -> Bool {
  title = from.box(box)?.title
  to.boxes.any(other => other.title == title and from.box(other.number else "")?.title != title)
}
