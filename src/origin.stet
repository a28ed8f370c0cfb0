// Recognizes a sheet that this program drew, and which one it is, however it's been stamped since.
import ./elements
import ./numbering
import ./wording

pub fn is_drawn_as(svg: Str, sheet_number: Str) -> Bool {
  origin = Origin.new(svg)
  origin.description == wording.signature and origin.is_sheet(sheet_number)
}

// What a file says of how it was drawn. The sets have the sheets that its boxes' ids belong to, and
// those that its titles name.
data Origin { description: Text? = none, by_boxes: Set<Text> = Set(), by_titles: Set<Text> = Set() }

// Only the whole picture's description and titles count. One that's deeper belongs to a part of it,
// such as a sheet that the user has pasted in.
fn Origin.new(svg: Str) -> Origin {
  var origin = Origin {}
  _ = elements.visit_all(svg, element => {
    if element.id is some(id) and numbering.is_number(id) {
      origin.by_boxes.add(numbering.sheet_with_box(id))
    }

    if element.depth != 1 or element.words.is_empty() { return }
    if element.name == "desc" and origin.description is none { origin.description = element.words }
    if element.name == "title"
        and wording.number_in_heading(element.words) is some(number)
        and numbering.is_sheet_number(number) {
      origin.by_titles.add(number)
    }
  })

  origin
}

// The boxes' ids say which sheet this is, even if the user has retitled it. The title only decides
// if they've removed the ids, or pasted in another sheet's boxes.
fn Origin.is_sheet(self, number: Str) -> Bool {
  is_titled = @by_titles.size == 1 and @by_titles.has(number)
  if @by_boxes.has(number) {
    @by_boxes.size == 1 or is_titled
  } else {
    @by_boxes.is_empty() and is_titled
  }
}
