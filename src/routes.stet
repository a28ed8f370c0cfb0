// Chooses the way that each line takes, as a list of tracks that have no coordinates yet.
//
// No two boxes share a row or a column, so a port's own track can run to the edge of the sheet
// without meeting a box. Every other track belongs either to one source or to one target, and a
// route uses its source's tracks first. So lines fork before they join, and following them can't
// lead from a source to a target that it doesn't feed.
import ./wiring { Link, PortId, Wiring }

// A straight line, horizontal or vertical.
pub type Track =
  | port(PortId)     // Straight out from the side of the box.
  | trunk(PortId)    // Vertical, to the right of an output's box.
  | over(PortId)     // Horizontal, above the first box whose rule an output feeds back to.
  | under(PortId)    // Horizontal, below an output's box.
  | riser(PortId)    // Vertical, to the left of an input's box.
  | lead_in(PortId)  // Horizontal, below the box that a piece of equipment enters.
  | bus(Size)        // Along the edge of the sheet, where an outside arrow forks or joins.
  | spare(Size)      // In from the edge, for an outside arrow that has no port to line up with.

// `edge` holds a position in `Wiring.outside`, as `bus` and `spare` do.
pub type End = port(PortId) | edge(Size)

// Each track is at a right angle to the one before it.
pub data Route { from: End, to: End, tracks: List<Track> }

pub fn is_feedback(wiring: Wiring, link: Link) -> Bool {
  wiring.ports[link.to].box < wiring.ports[link.from].box
}

// For each outside arrow, returns the track on which it crosses the edge. That's the track of one
// of its ports, unless each of them has other outside arrows, which would hide it.
pub fn edge_tracks(wiring: Wiring) -> List<Track> {
  var arrows_at = List.filled(wiring.ports.size, 0)
  for outside in wiring.outside {
    for id in outside.ports { arrows_at[id] += 1 }
  }

  var tracks = List<Track>()
  for index, outside in wiring.outside {
    free = outside.ports.filter(id => arrows_at[id] == 1)
    chosen = if outside.arrow.role is :output { free.last() } else { free.first() }
    tracks.push(if chosen is some(id) { :port(id) } else { :spare(index) })
  }

  tracks
}

pub fn plan(wiring: Wiring) -> List<Route> {
  var routes = wiring.links.map(link => between_boxes(wiring, link))
  for index, at_edge in edge_tracks(wiring) {
    outside = wiring.outside[index]
    for id in outside.ports {
      inward: List<Track> = if at_edge == :port(id) {
        [at_edge]
      } else {
        [at_edge, :bus(index), :port(id)]
      }

      routes.push(
        if outside.arrow.role is :output {
          Route { from: :port(id), to: :edge(index), tracks: inward.reversed() }
        } else {
          Route { from: :edge(index), to: :port(id), tracks: inward }
        }
      )
    }
  }

  routes
}

fn between_boxes(wiring: Wiring, link: Link) -> Route {
  (from, to) = (link.from, link.to)
  is_back = is_feedback(wiring, link)
  middle: List<Track> = match wiring.ports[to].arrow.role {
    :input if is_back => [:trunk(from), :under(from), :riser(to)]
    :input => [:trunk(from)]
    :rule if is_back => [:trunk(from), :over(from)]
    :rule => []
    :equipment if is_back => [:trunk(from), :under(from)]
    :equipment => [:trunk(from), :lead_in(to)]
    :output => panic("a link never ends at an output")
  }

  Route { from: :port(from), to: :port(to), tracks: [Track.port(from)] + middle + [Track.port(to)] }
}
