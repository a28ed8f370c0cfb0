// Chooses the way that each line takes, as a list of tracks that have no coordinates yet.
//
// No two boxes share a row or a column, so a port's own track can run to the edge of the sheet
// without meeting a box. Every other track belongs either to one source or to one target, and a
// route uses its source's tracks first. So lines fork before they join, and following them can't
// lead from a source to a target that it doesn't feed.
import ./arrows { Role }
import ./geometry { axis_of }
import ./wiring { Link, PortId, Wiring }

// A straight line, horizontal or vertical.
pub type Track =
  | port(PortId)     // Straight out from the side of the box.
  | trunk(PortId)    // Vertical, to the right of an output's box.
  | over(PortId)     // Horizontal, above the first box whose rule an output feeds back to.
  | under(PortId)    // Horizontal, below an output's box.
  | riser(PortId)    // Vertical, to the left of an input's box.
  | lead_in(PortId)  // Horizontal, below the box that a piece of equipment enters.
  | bus(Size)        // Along the edge of the sheet, where an outside arrow forks or joins.
  | spare(Size)      // In from the edge, for an outside arrow that has no port to line up with.

// `edge` holds a position in `Wiring.outside`, as `bus` and `spare` do.
pub type End = port(PortId) | edge(Size)

// Each track is at a right angle to the one before it.
pub data Route { from: End, to: End, tracks: List<Track> }

// Whether a track has to be laid out before a box: to its left if it's vertical, or else above it.
pub spec fn is_before(wiring: Wiring, track: Track, box: Int) -> Bool {
  match track {
    :port(id) | :trunk(id) => wiring.ports.get(id) is some(port) and port.box < box
    :riser(id) => wiring.ports.get(id) is some(port) and port.box <= box
    :over(id) => any link in wiring.links {
      link.from == id
        and wiring.ports.get(link.to) is some(port)
        and port.arrow.role is :rule
        and port.box == box
    }
    :bus(index) => wiring.outside.get(index) is some(edge) and edge.arrow.role is :input | :rule
    :under(_) | :lead_in(_) | :spare(_) => false
  }
}

// Whether it has to be laid out after the box: to its right, or below it.
pub spec fn is_after(wiring: Wiring, track: Track, box: Int) -> Bool {
  match track {
    :port(id) => wiring.ports.get(id) is some(port) and box < port.box
    :trunk(id) | :under(id) | :lead_in(id) => wiring.ports.get(id) is some(port) and box <= port.box
    :bus(index) =>
      wiring.outside.get(index) is some(edge) and edge.arrow.role is :output | :equipment
    :over(_) | :riser(_) | :spare(_) => false
  }
}

// Whether a track is outside a port's box, on the side of the port's role.
pub spec fn faces(wiring: Wiring, track: Track, id: PortId) -> Bool {
  port = wiring.ports.get(id) else return false
  if port.arrow.role is :input | :rule {
    is_before(wiring, track, port.box)
  } else {
    is_after(wiring, track, port.box)
  }
}

pub spec fn role_at(wiring: Wiring, end: End) -> Role? {
  match end {
    :port(id) => wiring.ports.get(id)?.arrow.role
    :edge(index) => wiring.outside.get(index)?.arrow.role
  }
}

// A sound route makes the right number of turns. It meets a box on the port's own track, and comes
// to that from a track that faces the port, or straight from the edge.
pub spec fn is_sound(wiring: Wiring, route: Route) -> Bool {
  (some(from_role), some(to_role)) =
    (role_at(wiring, route.from), role_at(wiring, route.to)) else return false
  (tracks, count) = (route.tracks, route.tracks.size)
  is_straight =
    count == 1 and from_role == to_role and (route.from is :edge(_) or route.to is :edge(_))
  (count > 1 or is_straight)
    and (count % 2 == 1) == (axis_of(from_role) == axis_of(to_role))
    and (if route.from is :port(id) {
      tracks[0] == :port(id) and (is_straight or faces(wiring, tracks[1], id))
    })
    and (if route.to is :port(id) {
      tracks[count - 1] == :port(id) and (is_straight or faces(wiring, tracks[count - 2], id))
    })
}

// Whether a line has to run between two ends. An output runs out to the edge, and the rest run in.
pub spec fn are_joined(wiring: Wiring, from: End, to: End) -> Bool {
  match (from, to) {
    (:port(source), :port(target)) => wiring.links.has(Link { from: source, to: target })
    (:port(id), :edge(index)) =>
      wiring.outside.get(index) is some(edge) and edge.arrow.role is :output and edge.ports.has(id)
    (:edge(index), :port(id)) => wiring.outside.get(index) is some(edge)
      and edge.arrow.role is not :output
      and edge.ports.has(id)
    (:edge(_), :edge(_)) => false
  }
}

pub fn is_feedback(wiring: Wiring, link: Link) -> Bool {
  wiring.ports[link.to].box < wiring.ports[link.from].box
}

// For each outside arrow, returns the track on which it crosses the edge. That's the track of one
// of its ports, unless each of them has other outside arrows, which would hide it.
pub fn edge_tracks(wiring: Wiring) -> List<Track> {
  claim result.size == wiring.outside.size

  var arrows_at = List.filled(wiring.ports.size, 0)
  for outside in wiring.outside {
    for id in outside.ports { arrows_at[id] += 1 }
  }

  var tracks = List<Track>()
  for index, outside in wiring.outside {
    free = outside.ports.filter(id => arrows_at[id] == 1)
    chosen = if outside.arrow.role is :output { free.last() } else { free.first() }
    tracks.push(if chosen is some(id) { :port(id) } else { :spare(index) })
  }

  tracks
}

pub fn plan(wiring: Wiring) -> List<Route> {
  claim every route in result {
    is_sound(wiring, route) and are_joined(wiring, route.from, route.to)
  }

  claim every from: End {
    every to: End {
      if are_joined(wiring, from, to) {
        any route in result { route.from == from and route.to == to }
      }
    }
  }

  var routes = wiring.links.map(link => between_boxes(wiring, link))
  for index, at_edge in edge_tracks(wiring) {
    invariant every route in routes {
      is_sound(wiring, route) and are_joined(wiring, route.from, route.to)
    }

    invariant every done in 0..index {
      every id in wiring.outside[done].ports {
        any route in routes {
          if wiring.outside[done].arrow.role is :output {
            route.from == :port(id) and route.to == :edge(done)
          } else {
            route.from == :edge(done) and route.to == :port(id)
          }
        }
      }
    }

    routes += wiring.outside[index].ports.map(id => across_edge(wiring, index, at_edge, id))
  }

  routes
}

fn across_edge(wiring: Wiring, index: Size, at_edge: Track, id: PortId) -> Route {
  claim if index < wiring.outside.size and wiring.outside[index].ports.has(id) {
    is_sound(wiring, result)
  }

  inward: List<Track> = if at_edge == :port(id) {
    [at_edge]
  } else {
    [at_edge, :bus(index), :port(id)]
  }

  if wiring.outside[index].arrow.role is :output {
    Route { from: :port(id), to: :edge(index), tracks: inward.reversed() }
  } else {
    Route { from: :edge(index), to: :port(id), tracks: inward }
  }
}

fn between_boxes(wiring: Wiring, link: Link) -> Route {
  claim if wiring.links.has(link) { is_sound(wiring, result) }

  (from, to) = (link.from, link.to)
  is_back = is_feedback(wiring, link)
  middle: List<Track> = match wiring.ports[to].arrow.role {
    :input if is_back => [:trunk(from), :under(from), :riser(to)]
    :input => [:trunk(from)]
    :rule if is_back => [:trunk(from), :over(from)]
    :rule => []
    :equipment if is_back => [:trunk(from), :under(from)]
    :equipment => [:trunk(from), :lead_in(to)]
    :output => panic("a link never ends at an output")
  }

  Route { from: :port(from), to: :port(to), tracks: [Track.port(from)] + middle + [Track.port(to)] }
}
