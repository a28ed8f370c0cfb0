// Decides what's written on a sheet's boxes and beside its lines.
import ./book { Book, Sheet }
import ./geometry { Axis }
import ./lettering { Block }
import ./routes

const label_width = 100
const title_width = 150

pub data Label { name: Block }

pub fn Label.extent(self, axis: Axis) -> Int {
  if axis is :x { @name.width } else { @name.height }
}

pub data Caption { title: Block, number: Text }

pub fn Caption.width(self) -> Int { max(@title.width, lettering.width(@number, :label)) }

pub data Labels {
  captions: List<Caption>,  // One for each box.
  at_ports: List<Label?>,   // One for each port.
  at_edge: List<Label>,     // One for each outside arrow.
}

pub fn Labels.new(book: Book, sheet: Sheet) -> Labels {
  captions = sheet.boxes.map(box => Caption {
    title: lettering.wrap(book.activity(box).title, :title, title_width),
    number: box.number(),
  })

  var at_ports = List<Label?>()
  for id, is_named in named_ports(sheet) {
    at_ports.push(if is_named { label(sheet.wiring.ports[id].arrow.name) } else { none })
  }

  Labels { captions, at_ports, at_edge: sheet.wiring.outside.map(edge => label(edge.arrow.name)) }
}

fn label(name: Str) -> Label { Label { name: lettering.wrap(name, :label, label_width) } }

// A line is named where it starts, and again wherever a bundle changes its name. An output that
// only runs straight to the edge is named just there.
fn named_ports(sheet: Sheet) -> List<Bool> {
  ports = sheet.wiring.ports
  var is_named = List.filled(ports.size, false)
  for link in sheet.wiring.links {
    is_named[link.from] = true
    if ports[link.to].arrow.name != ports[link.from].arrow.name { is_named[link.to] = true }
  }

  for index, at_edge in routes.edge_tracks(sheet.wiring) {
    outside = sheet.wiring.outside[index]
    for id in outside.ports {
      has_bend = outside.arrow.role is :output and at_edge != :port(id)
      if has_bend or ports[id].arrow != outside.arrow { is_named[id] = true }
    }
  }

  is_named
}
