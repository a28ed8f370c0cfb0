// Puts a diagram on a page, under its heading.
import markup
import ./area { Area }
import ./book { Book, Sheet, file_name }
import ./diagram { Diagram }
import ./drawing { Ink, link_color }
import ./footer { Footer }
import ./geometry { Point }
import ./lettering
import ./numbering { sheet_with_box }
import ./outline { Position }
import ./wording

const margin = 32
const smallest_width = 900
const header_height = 104
const frame_padding = 20

// `path` is that of the activity in the sheet's heading.
pub data Page { number: Text, path: List<Position>, file_name: Text, svg: Text }

pub fn render_all(book: Book) -> List<Page> {
  // Each sheet becomes one page, which is named by its number.
  claim result.size == book.details.size + 1
    and result[0].file_name == "{book.overview.number()}.svg"
  claim every at, sheet in book.details.values() {
    result[at + 1].file_name == "{sheet.number()}.svg"
  }

  claim every page in result { page.file_name == "{page.number}.svg" }
  claim result[0] == render(book, book.overview)
  claim every at, sheet in book.details.values() { result[at + 1] == render(book, sheet) }

  [render(book, book.overview)] + book.details.map((_, sheet) => render(book, sheet))
}

pub fn render_area(book: Book, area: Area) -> List<Page> {
  // These are a full draw's pages, byte for byte, for just the sheets that are in the area.
  claim every page in result {
    area.has(page.number)
      and (page == render(book, book.overview)
        or any _, sheet in book.details { page == render(book, sheet) })
  }

  claim every page in render_all(book) {
    if area.has(page.number) { result.has(page) }
  }

  claim every page in result { area.has_file(page.file_name) }

  overview: List<Page> = if area.has(book.overview.number()) {
    [render(book, book.overview)]
  } else {
    []
  }

  overview + book.details.filter_map((_, sheet) => if area.has(sheet.number()) {
    render(book, sheet)
  } else {
    none
  })
}

pub fn render(book: Book, sheet: Sheet) -> Page {
  claim result.file_name == "{sheet.number()}.svg" and result.number == sheet.number()

  diagram = Diagram.new(book, sheet)
  subject = sheet.subject else sheet.boxes[0]
  heading = wording.heading(sheet.number(), book.activity(subject).title)
  subheading = if sheet.subject is some(node) {
    "↑ Detail of box {node.number()} on sheet {sheet_with_box(node.number())}"
  } else {
    "Overview of the whole process"
  }

  text_width = max(lettering.width(heading, :heading), lettering.width(subheading, :note))
  note_width = max(max(smallest_width, text_width), diagram.width + 2 * frame_padding)
  footer = Footer.new(book, sheet, note_width)
  inner_width = max(note_width, footer.width)
  frame_height = diagram.height + 2 * frame_padding
  footer_top = header_height + frame_height + frame_padding
  (width, height) = (inner_width + 2 * margin, footer_top + footer.height + margin)
  offset = "translate({(width - diagram.width) / 2} {header_height + frame_padding})"

  svg: Html = """
    <svg xmlns="http://www.w3.org/2000/svg" viewBox="0 0 {width} {height}" font-family="Helvetica, Arial, 'Liberation Sans', sans-serif">
    <title>{heading}</title>
    <desc>{wording.signature}</desc>
    <rect width="{width}" height="{height}" fill="#fff"/>
    {header(sheet, heading, subheading)}
    <rect x="{margin}" y="{header_height}" width="{inner_width}" height="{frame_height}" fill="none" stroke="#b9c1cc"/>
    <g class="diagram" transform="{offset}">
    {drawing.draw(book, sheet, diagram)}</g>
    <g class="footer" transform="translate({margin} {footer_top})">
    {footer.parts}</g>
    </svg>

    """

  number = sheet.number()
  Page { number, path: subject.path, file_name: file_name(number), svg: svg.xml() }
}

fn header(sheet: Sheet, heading: Str, subheading: Str) -> Html {
  title = drawing.text([heading], :heading, Point { x: margin, y: margin }, :start, Ink.plain.color)
  below = Point { x: margin, y: margin + 36 }
  node = sheet.subject
    else return "{title}{drawing.text([subheading], :note, below, :start, Ink.plain.color)}"
  way_up = drawing.text([subheading], :note, below, :start, link_color)
  target = "{file_name(sheet_with_box(node.number()))}#{node.number()}"
  "{title}<a href=\"{target}\">{way_up}</a>"
}
