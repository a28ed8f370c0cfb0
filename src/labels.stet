// Decides what's written on a sheet's boxes and beside its lines.
import ./book { Book, Sheet }
import ./geometry { Axis }
import ./lettering { Block }
import ./numbering { Node }
import ./routes
import ./wording

const label_width = 100
const title_width = 150

// `tags` goes below the name, and lists the differences that the arrow is part of.
pub data Label { name: Block, tags: Block, is_marked: Bool }

pub fn Label.extent(self, axis: Axis) -> Int {
  if axis is :x { max(@name.width, @tags.width) } else { @name.height + @tags.height }
}

// `warning` counts the differences from the box's detail sheet. It shares a row with the number.
pub data Caption { title: Block, number: Text, warning: Text? }

pub fn Caption.width(self) -> Int {
  max(@title.width, lettering.width("{@warning else ""}    {@number}", :label))
}

pub data Labels {
  captions: List<Caption>,  // One for each box.
  at_ports: List<Label?>,   // One for each port.
  at_edge: List<Label>,     // One for each outside arrow.
}

pub fn Labels.new(book: Book, sheet: Sheet) -> Labels {
  // Each arrow that differs is marked, at its box or at the edge, and no other is.
  claim result.at_ports.size == sheet.wiring.ports.size
  claim every id, port in sheet.wiring.ports {
    port.box < sheet.boxes.size
      and (result.at_ports[id]?.is_marked else false)
        == book.differs_at_box(sheet.boxes[port.box], port.arrow)
  }

  claim result.at_edge.map(label => label.is_marked)
    == sheet.wiring.outside.map(edge => book.differs_at_edge(sheet, edge))

  // A box has a warning just if its detail sheet has findings.
  claim result.captions.size == sheet.boxes.size
  claim every at, box in sheet.boxes {
    (result.captions[at].warning is not none)
      == (book.details.get(box.id) is some(detail) and detail.findings.size > 0)
  }

  is_named = named_ports(sheet)
  var at_ports = List<Label?>()
  for id, port in sheet.wiring.ports {
    tags = book.tags_at_box(sheet.boxes[port.box], port.arrow)
    at_ports.push(
      if is_named[id] or not tags.is_empty() { label(port.arrow.name, tags) } else { none }
    )
  }

  Labels {
    captions: sheet.boxes.map(box => caption(book, box)),
    at_ports,
    at_edge: sheet.wiring.outside.map(
      edge => label(edge.arrow.name, book.tags_at_edge(sheet, edge))
    ),
  }
}

fn caption(book: Book, box: Node) -> Caption {
  count = book.findings_below(box).size
  Caption {
    title: lettering.wrap(book.activity(box).title, :title, title_width),
    number: box.number(),
    warning: if count > 0 { wording.warning(count) } else { none },
  }
}

fn label(name: Str, tags: [Text]) -> Label {
  Label {
    name: lettering.wrap(name, :label, label_width),
    tags: lettering.wrap(tags.join(", "), :label, label_width),
    is_marked: not tags.is_empty(),
  }
}

// A line is named where it starts, and again wherever a bundle changes its name. An output that
// only runs straight to the edge is named just there.
fn named_ports(sheet: Sheet) -> List<Bool> {
  ports = sheet.wiring.ports
  var is_named = List.filled(ports.size, false)
  for link in sheet.wiring.links {
    is_named[link.from] = true
    if ports[link.to].arrow.name != ports[link.from].arrow.name { is_named[link.to] = true }
  }

  for index, at_edge in routes.edge_tracks(sheet.wiring) {
    outside = sheet.wiring.outside[index]
    for id in outside.ports {
      has_bend = outside.arrow.role is :output and at_edge != :port(id)
      if has_bend or ports[id].arrow != outside.arrow { is_named[id] = true }
    }
  }

  is_named
}
