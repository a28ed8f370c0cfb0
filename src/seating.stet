// Orders the ports on each side of a box, and the tracks around it, so that few lines cross. Any
// order gives a correct picture.
import ./arrows { Role }
import ./routes { Route, Track }
import ./wiring { PortId, Wiring }

pub data Side {
  ports: List<PortId> = [],  // From left to right, or from top to bottom.
  tracks: List<Track> = [],  // Those that run along this side, nearest first.
}

pub type Seating { sides: List<[Side; 4]> }

pub fn Seating.side(self, box: Size, role: Role) -> edit Side { @sides[box][Int(role)] }

pub fn Seating.new(box_count: Size, wiring: Wiring, planned: [Route]) -> Seating {
  var seating = Seating { sides: List.filled(box_count, [Side {}, Side {}, Side {}, Side {}]) }
  for id, port in wiring.ports { seating.side(port.box, port.arrow.role).ports.push(id) }

  var partners = List.filled(wiring.ports.size, List<PortId>())
  for link in wiring.links {
    partners[link.from].push(link.to)
    partners[link.to].push(link.from)
  }

  seating.order_ports(wiring, partners)
  seating.add_tracks(wiring, partners, Set.of(planned.flat_map(route => route.tracks)))
  seating
}

fn Seating.order_ports(edit self, wiring: Wiring, partners: [List<PortId>]) {
  var positions = List.filled(wiring.ports.size, 0)
  for box in 0..@sides.size {
    edit outputs = @side(box, :output).ports
    outputs.sort_by(id => output_rank(wiring, box, partners[id]))
    for position, id in outputs { positions[id] = position }
  }

  for box in 0..@sides.size {
    for role in [Role.input, Role.rule, Role.equipment] {
      @side(box, role).ports.sort_by(id => entry_rank(wiring, id, partners[id], positions))
    }
  }
}

// From the top: outputs that turn up, those that go straight on, those that turn down to a later
// box, and those that turn down and back. Among equals, the lines nest.
fn output_rank(wiring: Wiring, box: Size, targets: [PortId]) -> (Int, Int) {
  ranks = targets.map(id => {
    target = wiring.ports[id]
    if target.arrow.role is :rule {
      if target.box < box { (0, -target.box) } else { (2, -target.box) }
    } else {
      if target.box < box { (4, target.box) } else { (3, target.box) }
    }
  })

  ranks.first_where(rank => rank.0 == 0) else ranks.max() else (1, 0)
}

// Arrows from earlier boxes are first, then those from outside, and then feedback. Arrows from one
// box stay side by side as they turn, which reverses them on the way to a rule.
fn entry_rank(wiring: Wiring, id: PortId, sources: [PortId], positions: [Int]) -> (Int, Int, Int) {
  entry = wiring.ports[id]
  ranks = sources.map(source => {
    box = wiring.ports[source].box
    position = if entry.arrow.role is :rule { -positions[source] } else { positions[source] }
    (if box < entry.box { 0 } else { 2 }, -box, position)
  })

  ranks.min() else (1, 0, 0)
}

fn Seating.add_tracks(edit self, wiring: Wiring, partners: [List<PortId>], used: Set<Track>) {
  for box in 0..@sides.size {
    outputs = copy @side(box, :output).ports
    (rising, falling) = (
      outputs.filter(id => used.has(:over(id))),
      outputs.filter(id => not used.has(:over(id))).reversed(),
    )

    risers = @side(box, :input).ports.reversed().map(id => Track.riser(id))
    trunks = (rising + falling).map(id => Track.trunk(id))
    below = @side(box, :equipment).ports.map(id => Track.lead_in(id))
      + outputs.reversed().map(id => Track.under(id))
    @side(box, :input).tracks = risers.filter(track => used.has(track))
    @side(box, :output).tracks = trunks.filter(track => used.has(track))
    @side(box, :equipment).tracks = below.filter(track => used.has(track))

    for id in rising {
      rules =
        partners[id].map(target => wiring.ports[target]).filter(port => port.arrow.role is :rule)
      first = rules.map(port => port.box).min() else panic("a track over the row leads to a rule")
      @side(first, :rule).tracks.push(:over(id))
    }
  }
}
