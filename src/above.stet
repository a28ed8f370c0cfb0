// The sheets above an area aren't drawn with it, so the ones in the folder may be from an older
// list. This finds out whether they'd still be right about the area's new sheets.
import ./area { Area }
import ./arrows { Arrow }
import ./book { Book, Sheet }
import ./bundles { Bundles }
import ./footer
import ./numbering { Node }
import ./page { Page }
import ./shown { Listed, Shown }
import ./spelling

// A sheet as it would be drawn now, and its box that leads down to the area. `is_parent` says
// whether that's the box of the area's own top sheet. `outer_file` is the sheet before it on the
// way.
pub data Above { page: Page, box: Text, listed: Listed, is_parent: Bool, outer_file: Text? }

// Why a kept sheet would be wrong about its box on the way, or can't be shown to be right.
pub type Clash =
  | unreadable  // An edit has removed something that the box is compared by.
  | no_box
  | other_activity  // The box has another title.
  | other_heading
  | other_arrows
  | old_mark  // It marks a difference that the list no longer has.
  | new_mark  // The list has a difference that it doesn't mark.

// Returns the sheets above an area, from the overview down.
pub fn way_down(book: Book, area: Area) -> List<Above> {
  :under(top) = area else return []
  var found = List<Above>(), sheet: read Sheet = book.overview
  while sheet.boxes.first_where(box => Area.under(box.number()).has(top)) is some(box) {
    found.push(Above {
      page: page.render(book, sheet),
      box: box.number(),
      listed: listed_for(book, sheet, box),
      is_parent: box.number() == top,
      outer_file: found.last()?.page.file_name,
    })

    sheet = book.details[box.id]
  }

  found
}

fn listed_for(book: Book, sheet: Sheet, box: Node) -> Listed {
  plain = book.process.bundles.expand_all(book.activity(box).arrows.keys())
  Listed {
    arrows: Set.of(plain.map(arrow => Arrow { role: arrow.role, name: drawn_key(arrow.name) })),
    bundles: Bundles {
      members: Map.of(
        footer.noted_bundles(book, sheet),
        ((name, members)) => (drawn_key(name), members.map(member => drawn_key(member))),
      ),
    },
  }
}

// A list may have two characters that XML forbids, and a sheet has U+FFFD for them.
fn drawn_key(name: Str) -> Text {
  spelling.key(name.replace("\u{fffe}", "\u{fffd}").replace("\u{ffff}", "\u{fffd}"))
}

// A sheet whose own box isn't in the folder has only its heading to say which activity it details.
pub fn Above.clash_with(self, kept_svg: Str, lacks_own_box: Bool) -> Clash? {
  // A sheet only passes if it's whole, and its box was found there.
  claim if result is none {
    Shown.new(kept_svg).is_whole and Shown.new(kept_svg).box(@box) is not none
  }

  // A box that passes has the title of the activity that it will lead to.
  claim if result is none {
    Shown.new(kept_svg).box(@box)?.title == Shown.new(@page.svg).box(@box)?.title
  }

  // The area's own box only passes with the marks that a full draw would give it.
  claim if result is none and @is_parent {
    Shown.new(kept_svg).marked_on(@box) == Shown.new(@page.svg).marked_on(@box)
  }

  (kept, now) = (Shown.new(kept_svg), Shown.new(@page.svg))
  if not kept.is_whole or kept.boxes.all(box => box.number is none) { return :unreadable }
  if lacks_own_box and kept.heading != now.heading { return :other_heading }
  if not kept.boxes.any(box => box.number == @box) { return :no_box }
  kept_box = kept.box(@box) else return :unreadable
  if kept_box.title != now.box(@box)?.title { return :other_activity }

  // Steps that share a title can only be told apart by their arrows.
  if @is_parent or kept.repeats(kept_box.title) or now.repeats(kept_box.title) {
    if not kept.lines.is_complete { return :unreadable }

    // A sheet that's up to date passes, even if its words could be read in another way.
    if kept != now and kept.arrows_on(@box, @listed) != @listed.arrows { return :other_arrows }
  }

  if not @is_parent { return none }
  (kept_marks, marks) = (kept.marked_on(@box), now.marked_on(@box))
  if kept_box.difference_count != kept_marks.size { return :unreadable }
  if kept_marks == marks { return none }
  if marks.has_all(kept_marks) { :new_mark } else { :old_mark }
}
