// Orders the ports on each side of a box, and the tracks around it, so that few lines cross. Any
// order gives a correct picture.
import ./arrows { Role }
import ./routes { Route, Track, is_after, is_before }
import ./wiring { PortId, Wiring }

pub data Side {
  ports: List<PortId> = [],  // From left to right, or from top to bottom.
  tracks: List<Track> = [],  // Those that run along this side, nearest first.
}

pub type Seating { sides: List<[Side; 4]> }

pub fn Seating.side(self, box: Size, role: Role) -> edit Side { @sides[box][Int(role)] }

// Whether a track may run between the first `count` boxes and the rest.
pub spec fn may_follow(wiring: Wiring, track: Track, count: Int) -> Bool {
  track is not :port(_) and every box: Size {
    if box < count { not is_before(wiring, track, box) } else { not is_after(wiring, track, box) }
  }
}

// Whether a side has only its own ports, and tracks that may run along it.
pub spec fn Side.suits(self, wiring: Wiring, box: Int, role: Role) -> Bool {
  boxes_before = if role is :input | :rule { box } else { box + 1 }
  (every id in @ports {
    id < wiring.ports.size and wiring.ports[id].box == box and wiring.ports[id].arrow.role == role
  }) and every track in @tracks { may_follow(wiring, track, boxes_before) }
}

pub spec fn Seating.suits(self, wiring: Wiring) -> Bool {
  every box, sides in @sides {
    every role: Role { sides[Int(role)].suits(wiring, box, role) }
  }
}

pub fn Seating.new(box_count: Size, wiring: Wiring, planned: [Route]) -> Seating {
  claim result.suits(wiring)

  var seating = Seating { sides: List.filled(box_count, [Side {}, Side {}, Side {}, Side {}]) }
  for id, port in wiring.ports { seating.side(port.box, port.arrow.role).ports.push(id) }

  partners = partners_of(wiring)
  seating.order_ports(wiring, partners)
  seating.add_tracks(wiring, partners, Set.of(planned.flat_map(route => route.tracks)))
  seating
}

spec fn has_targets(partners: [List<PortId>], wiring: Wiring) -> Bool {
  every link in wiring.links {
    link.from < partners.size and partners[link.from].has(link.to)
  }
}

// Returns the ports that each port is linked to.
fn partners_of(wiring: Wiring) -> List<List<PortId>> {
  claim has_targets(result, wiring)

  var partners = List.filled(wiring.ports.size, List<PortId>())
  for link in wiring.links {
    partners[link.from].push(link.to)
    partners[link.to].push(link.from)
  }

  partners
}

fn Seating.order_ports(edit self, wiring: Wiring, partners: [List<PortId>]) {
  proved require @suits(wiring)
  claim @suits(wiring)

  var positions = List.filled(wiring.ports.size, 0)
  for box in 0..@sides.size {
    edit outputs = @side(box, :output).ports
    outputs.sort_by(id => output_rank(wiring, box, partners[id]))
    for position, id in outputs { positions[id] = position }
  }

  for box in 0..@sides.size {
    invariant @suits(wiring)

    for role in [Role.input, Role.rule, Role.equipment] {
      @side(box, role).ports.sort_by(id => entry_rank(wiring, id, partners[id], positions))
    }
  }
}

// From the top: outputs that turn up, those that go straight on, those that turn down to a later
// box, and those that turn down and back. Among equals, the lines nest.
fn output_rank(wiring: Wiring, box: Size, targets: [PortId]) -> (Int, Int) {
  ranks = targets.map(id => {
    target = wiring.ports[id]
    if target.arrow.role is :rule {
      if target.box < box { (0, -target.box) } else { (2, -target.box) }
    } else {
      if target.box < box { (4, target.box) } else { (3, target.box) }
    }
  })

  ranks.first_where(rank => rank.0 == 0) else ranks.max() else (1, 0)
}

// Arrows from earlier boxes are first, then those from outside, and then feedback. Arrows from one
// box stay side by side as they turn, which reverses them on the way to a rule.
fn entry_rank(wiring: Wiring, id: PortId, sources: [PortId], positions: [Int]) -> (Int, Int, Int) {
  entry = wiring.ports[id]
  ranks = sources.map(source => {
    box = wiring.ports[source].box
    position = if entry.arrow.role is :rule { -positions[source] } else { positions[source] }
    (if box < entry.box { 0 } else { 2 }, -box, position)
  })

  ranks.min() else (1, 0, 0)
}

fn Seating.add_tracks(edit self, wiring: Wiring, partners: [List<PortId>], used: Set<Track>) {
  proved require @suits(wiring) and has_targets(partners, wiring)
  claim @suits(wiring)

  for box in 0..@sides.size {
    invariant @suits(wiring)

    outputs = copy @side(box, :output).ports
    (rising, falling) = (
      outputs.filter(id => used.has(:over(id))),
      outputs.filter(id => not used.has(:over(id))).reversed(),
    )

    risers = @side(box, :input).ports.reversed().map(id => Track.riser(id))
    trunks = (rising + falling).map(id => Track.trunk(id))
    below = @side(box, :equipment).ports.map(id => Track.lead_in(id))
      + outputs.reversed().map(id => Track.under(id))
    prove every track in risers { may_follow(wiring, track, box) }
    prove every track in trunks { may_follow(wiring, track, box + 1) }
    prove every track in below { may_follow(wiring, track, box + 1) }
    @side(box, :input).tracks = risers.filter(track => used.has(track))
    prove @suits(wiring)
    @side(box, :output).tracks = trunks.filter(track => used.has(track))
    prove @suits(wiring)
    @side(box, :equipment).tracks = below.filter(track => used.has(track))

    for id in rising {
      invariant @suits(wiring)

      @side(first_rule_box(wiring, id, partners), :rule).tracks.push(:over(id))
    }
  }
}

// Returns the first box that takes an output as a rule.
fn first_rule_box(wiring: Wiring, output: PortId, partners: [List<PortId>]) -> Size {
  proved require has_targets(partners, wiring)
  claim may_follow(wiring, :over(output), result)

  rules = partners[output].map(id => wiring.ports[id]).filter(port => port.arrow.role is :rule)
  rules.map(port => port.box).min() else panic("a track over the row leads to a rule")
}
