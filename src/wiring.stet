// Works out what connects to what on one sheet, from the names of the arrows.
import ./arrows { Arrow }
import ./bundles { Bundles }
import ./outline { Activity }

// A position in `Wiring.ports`.
pub type PortId = Size

// One arrow on one box. Boxes count from 0, down the diagonal.
pub data Port { box: Size, arrow: Arrow }

// An output that reaches another box on the sheet.
pub data Link { from: PortId, to: PortId }

// An arrow between the edge of the sheet and these ports. One that was lost on the way down from
// the parent box has no ports.
pub data Outside { arrow: Arrow, ports: List<PortId> }

pub data Wiring { ports: List<Port>, links: List<Link>, outside: List<Outside> }

// The ports that make each plain arrow, and those that take it in any role.
type Directory { makers: Map<Text, List<PortId>> = Map(), takers: Map<Text, List<PortId>> = Map() }

// `on_parent` has the plain arrows of the box that this sheet details.
pub fn connect(boxes: [Activity], on_parent: Set<Arrow>, bundles: Bundles) -> Wiring {
  var ports = List<Port>()
  for box, activity in boxes {
    for arrow in activity.arrows { ports.push(Port { box, arrow }) }
  }

  directory = Directory.new(ports, bundles)
  var links = Set<Link>(), outside = Map<Arrow, List<PortId>>()
  for id, port in ports {
    role = port.arrow.role
    parts = bundles.expand(port.arrow.name)
    var crossing = List<Arrow>()
    for name in parts {
      partners =
        directory.partners(Arrow { role, name }).filter(other => ports[other].box != port.box)
      if role is :output { links.extend(partners.map(to => Link { from: id, to })) }
      if partners.is_empty() or on_parent.has(Arrow { role, name }) {
        crossing.push(Arrow { role, name })
      }
    }

    // A bundle stays one arrow if all its parts cross the edge, and the parent has all or none.
    matching = crossing.count(arrow => on_parent.has(arrow))
    is_whole = crossing.size == parts.size and (matching == 0 or matching == parts.size)
    if is_whole { crossing = [port.arrow] }
    for arrow in crossing { outside.get_or_insert(arrow, []).push(id) }
  }

  Wiring {
    ports,
    links: links.keys(),
    outside: outside.map((arrow, reached) => Outside { arrow, ports: reached }),
  }
}

fn Directory.new(ports: [Port], bundles: Bundles) -> Directory {
  var directory = Directory {}
  for id, port in ports {
    edit by_name = if port.arrow.role is :output { directory.makers } else { directory.takers }
    for name in bundles.expand(port.arrow.name) { by_name.get_or_insert(name, []).push(id) }
  }

  directory
}

// Returns the ports that could be at the other end of a plain arrow.
fn Directory.partners(self, arrow: Arrow) -> List<PortId> {
  (if arrow.role is :output { @takers.get(arrow.name) } else { @makers.get(arrow.name) }) else []
}
