// Works out what connects to what on one sheet, from the names of the arrows.
import ./arrows { Arrow }
import ./bundles { Bundles }
import ./outline { Activity }

// A position in `Wiring.ports`.
pub type PortId = Size

// One arrow on one box. Boxes count from 0, down the diagonal.
pub data Port { box: Size, arrow: Arrow }

// An output that reaches another box on the sheet.
pub data Link { from: PortId, to: PortId }

// An arrow between the edge of the sheet and these ports. One that was lost on the way down from
// the parent box has no ports.
pub data Outside { arrow: Arrow, ports: List<PortId> }

pub type Wiring {
  pub readonly ports: List<Port>,
  pub readonly links: List<Link>,
  pub readonly outside: List<Outside>,
}
  claim every link in @links {
    link.from < @ports.size
      and link.to < @ports.size
      and @ports[link.from].arrow.role is :output
      and are_opposite(@ports[link.from], @ports[link.to])
  }
  claim every edge in @outside {
    every id in edge.ports {
      id < @ports.size and @ports[id].arrow.role == edge.arrow.role
    }
  }

// Adds an outside arrow with no ports for each of these.
pub fn Wiring.add_stubs(edit self, lost: [Arrow]) {
  claim @ports == old @ports and @links == old @links
  claim @outside == old @outside + lost.map(arrow => Outside { arrow, ports: [] })

  @outside += lost.map(arrow => Outside { arrow, ports: [] })
}

// The ports that make each plain arrow, and those that take it in any role.
type Directory { makers: Map<Text, List<PortId>> = Map(), takers: Map<Text, List<PortId>> = Map() }

// Whether two ports could be the ends of a line: they're on different boxes, and just one of them
// is an output.
pub spec fn are_opposite(port: Port, other: Port) -> Bool {
  port.box != other.box and (port.arrow.role is :output) != (other.arrow.role is :output)
}

// Whether a plain arrow at one port has its other end at another.
pub spec fn is_other_end(other: Port, port: Port, name: Text, bundles: Bundles) -> Bool {
  are_opposite(port, other) and bundles.stands_for(other.arrow.name, name)
}

// Whether one port makes a plain arrow that another takes.
pub spec fn feeds(from: Port, to: Port, bundles: Bundles) -> Bool {
  from.arrow.role is :output and any name: Text {
    bundles.stands_for(from.arrow.name, name) and is_other_end(to, from, name, bundles)
  }
}

// Whether a box both makes a plain arrow and takes it.
pub spec fn passes_on(box: Size, name: Text, ports: [Port], bundles: Bundles) -> Bool {
  (any port in ports {
    port.box == box and port.arrow.role is :output and bundles.stands_for(port.arrow.name, name)
  })
    and any port in ports {
      port.box == box
        and port.arrow.role is not :output
        and bundles.stands_for(port.arrow.name, name)
    }
}

// Whether a plain arrow at a port has an end on the sheet. Boxes that only pass it on don't count
// as each other's ends.
pub spec fn ends_inside(port: Port, name: Text, ports: [Port], bundles: Bundles) -> Bool {
  any other in ports {
    is_other_end(other, port, name, bundles)
      and not (passes_on(port.box, name, ports, bundles)
        and passes_on(other.box, name, ports, bundles))
  }
}

// A plain arrow at a port crosses the sheet's edge if the parent box has it in the same role, or if
// it has no end on the sheet.
pub spec fn crosses_at(
  port: Port,
  plain: Arrow,
  ports: [Port],
  on_parent: Set<Arrow>,
  bundles: Bundles,
) -> Bool {
  bundles.covers(port.arrow, plain)
    and (on_parent.has(plain) or not ends_inside(port, plain.name, ports, bundles))
}

// `on_parent` has the plain arrows of the box that this sheet details.
pub fn connect(boxes: [Activity], on_parent: Set<Arrow>, bundles: Bundles) -> Wiring {
  // The ports are the arrows that were listed.
  claim every port: Port {
    result.ports.has(port) == (port.box < boxes.size and boxes[port.box].arrows.has(port.arrow))
  }

  // An output is linked to every port that takes it, and to no other.
  claim every link: Link {
    result.links.has(link)
      == (link.from < result.ports.size
        and link.to < result.ports.size
        and feeds(result.ports[link.from], result.ports[link.to], bundles))
  }

  // The outside arrows at each port are just those that cross the edge there.
  claim every id, port in result.ports {
    every plain: Arrow {
      crosses_at(port, plain, result.ports, on_parent, bundles)
        == any edge in result.outside { edge.ports.has(id) and bundles.covers(edge.arrow, plain) }
    }
  }

  claim every edge in result.outside { edge.ports.size > 0 }

  ports = ports_of(boxes)
  directory = Directory.new(ports, bundles)
  links = directory.links(ports, bundles)
  outside = directory.outside(ports, on_parent, bundles)
  Wiring {
    ports,
    links: links.keys(),
    outside: outside.map((arrow, reached) => Outside { arrow, ports: reached }),
  }
}

fn ports_of(boxes: [Activity]) -> List<Port> {
  claim every port: Port {
    result.has(port) == (port.box < boxes.size and boxes[port.box].arrows.has(port.arrow))
  }

  var ports = List<Port>()
  for box, activity in boxes { ports += activity.arrows.map(arrow => Port { box, arrow }) }

  ports
}

// Whether the directory has each port under just the plain arrows that it carries.
spec fn Directory.lists(self, ports: [Port], bundles: Bundles) -> Bool {
  every name: Text {
    every id: PortId {
      carries = id < ports.size and bundles.stands_for(ports[id].arrow.name, name)
      (@makers.get(name) else []).has(id) == (carries and ports[id].arrow.role is :output)
        and (@takers.get(name) else []).has(id) == (carries and ports[id].arrow.role is not :output)
    }
  }
}

fn Directory.new(ports: [Port], bundles: Bundles) -> Directory {
  claim result.lists(ports, bundles)

  var directory = Directory {}
  for id, port in ports {
    edit by_name = if port.arrow.role is :output { directory.makers } else { directory.takers }
    file_under(edit by_name, bundles.expand(port.arrow.name), id)
  }

  directory
}

// Adds a port to the list of each of these keys.
fn file_under<K: Key + Copy>(edit lists: Map<K, List<PortId>>, keys: [K], id: PortId) {
  from keys

  claim every key: K {
    every other: PortId {
      (lists.get(key) else []).has(other)
        == (((old lists).get(key) else []).has(other) or (other == id and keys.has(key)))
    }
  }

  claim every key: K { lists.has(key) == ((old lists).has(key) or keys.has(key)) }

  for key in keys { lists.get_or_insert(key, []).push(id) }
}

fn Directory.links(self, ports: [Port], bundles: Bundles) -> Set<Link> {
  proved require @lists(ports, bundles)
  claim every link: Link {
    result.has(link)
      == (link.from < ports.size
        and link.to < ports.size
        and feeds(ports[link.from], ports[link.to], bundles))
  }

  var links = Set<Link>()
  for from, port in ports {
    invariant every link: Link {
      links.has(link)
        == (link.from < from
          and link.to < ports.size
          and feeds(ports[link.from], ports[link.to], bundles))
    }

    links.extend(@fed_by(port, ports, bundles).map(to => Link { from, to }))
  }

  links
}

fn Directory.fed_by(self, port: Port, ports: [Port], bundles: Bundles) -> List<PortId> {
  proved require @lists(ports, bundles)
  claim every id: PortId {
    result.has(id) == (id < ports.size and feeds(port, ports[id], bundles))
  }

  if port.arrow.role is not :output { return [] }
  var fed = List<PortId>()
  parts = bundles.expand(port.arrow.name)
  for at, name in parts {
    invariant every id: PortId {
      fed.has(id)
        == (id < ports.size
          and any part in parts[..at] { is_other_end(ports[id], port, part, bundles) })
    }

    fed += (@takers.get(name) else []).filter(id => ports[id].box != port.box)
  }

  fed
}

// Returns the ports that each outside arrow reaches.
fn Directory.outside(
  self,
  ports: [Port],
  on_parent: Set<Arrow>,
  bundles: Bundles,
) -> Map<Arrow, List<PortId>> {
  proved require @lists(ports, bundles)
  claim every id, port in ports {
    every plain: Arrow {
      crosses_at(port, plain, ports, on_parent, bundles)
        == any arrow, reached in result { reached.has(id) and bundles.covers(arrow, plain) }
    }
  }

  claim every arrow, reached in result {
    reached.size > 0
      and every id in reached { id < ports.size and ports[id].arrow.role == arrow.role }
  }

  var outside = Map<Arrow, List<PortId>>()
  for id, port in ports {
    invariant every arrow, reached in outside {
      reached.size > 0
        and every done in reached { done < id and ports[done].arrow.role == arrow.role }
    }

    invariant every done in 0..id {
      every plain: Arrow {
        crosses_at(ports[done], plain, ports, on_parent, bundles)
          == any arrow, reached in outside { reached.has(done) and bundles.covers(arrow, plain) }
      }
    }

    spec earlier = outside
    crossing = @crossing(port, ports, on_parent, bundles)
    file_under(edit outside, crossing, id)
    prove every arrow, reached in earlier {
      every done in reached { outside.has(arrow) and outside[arrow].has(done) }
    }

    prove every arrow, reached in outside {
      every done in reached {
        if done == id {
          crossing.has(arrow)
        } else {
          earlier.has(arrow) and earlier[arrow].has(done)
        }
      }
    }

    prove every done in 0..id {
      every plain: Arrow {
        (any arrow, reached in outside { reached.has(done) and bundles.covers(arrow, plain) })
          == (any arrow, reached in earlier { reached.has(done) and bundles.covers(arrow, plain) })
      }
    }

    prove every arrow in crossing { outside.has(arrow) and outside[arrow].has(id) }
  }

  outside
}

// Returns the outside arrows at one port.
fn Directory.crossing(
  self,
  port: Port,
  ports: [Port],
  on_parent: Set<Arrow>,
  bundles: Bundles,
) -> List<Arrow> {
  proved require @lists(ports, bundles) and ports.has(port)
  claim every plain: Arrow {
    bundles.carries(result, plain) == crosses_at(port, plain, ports, on_parent, bundles)
  }

  claim every arrow in result { arrow.role == port.arrow.role }

  parts = bundles.expand(port.arrow.name).map(name => Arrow { role: port.arrow.role, name })
  prove every plain: Arrow { parts.has(plain) == bundles.covers(port.arrow, plain) }
  var crossing = List<Arrow>()
  for at, part in parts {
    invariant if crossing.size == at { crossing == parts[..at] }
    invariant every plain: Arrow {
      crossing.has(plain)
        == (parts[..at].has(plain) and crosses_at(port, plain, ports, on_parent, bundles))
    }

    if on_parent.has(part) or @is_loose(port, part.name, ports, bundles) { crossing.push(part) }
  }

  prove every part in parts {
    every name: Text { bundles.stands_for(part.name, name) == (name == part.name) }
  } by {
    bundles.plain_stands_for_itself(port.arrow.name, part.name, name)
  }

  // A bundle stays one arrow if all its parts cross the edge, and the parent has all or none.
  matching = crossing.count(part => on_parent.has(part))
  is_whole = crossing.size == parts.size and (matching == 0 or matching == parts.size)
  if is_whole { [port.arrow] } else { crossing }
}

// Whether one of a port's plain arrows has to come from outside the sheet, or go there.
fn Directory.is_loose(self, port: Port, name: Text, ports: [Port], bundles: Bundles) -> Bool {
  proved require @lists(ports, bundles)
  proved require ports.has(port) and bundles.stands_for(port.arrow.name, name)
  claim result == not ends_inside(port, name, ports, bundles)

  (makers, takers) = (@makers.get(name) else [], @takers.get(name) else [])
  (near, far) = if port.arrow.role is :output { (makers, takers) } else { (takers, makers) }
  if not far.any(id => ports[id].box == port.box) { return far.is_empty() }

  // This box only passes the arrow on, so it's loose if all those at the far end do too.
  near_boxes = Set.of(near.map(id => ports[id].box))
  prove passes_on(port.box, name, ports, bundles)
  prove every id in far {
    near_boxes.has(ports[id].box) == passes_on(ports[id].box, name, ports, bundles)
  }

  far.all(id => near_boxes.has(ports[id].box))
}
