// Gives coordinates to the boxes and tracks along one axis. Both axes are laid out alike, as bands
// that don't overlap:
//
//     labels | buses | (tracks | labels | box | labels | tracks) for each box | buses | labels
//
// So a label only has to keep clear of the ports beside it, and the box grows to let it.
part proofs/ruler

import ./arrows { Role }
import ./geometry { Axis, Span, axis_of }
import ./labels { Caption, Label, Labels }
import ./routes { Track, is_after, is_before }
import ./seating { Seating, may_follow }
import ./wiring { PortId, Wiring }

pub const label_inset = 18  // From a box or the sheet's edge to a label, past the arrowhead.
pub const label_offset = 5  // From a line to the label beside it.
pub const caption_padding = 12
pub const number_height = 20
const track_gap = 14
const port_clearance = 11
const edge_run = 30  // How far an outside arrow runs before it can fork.
const box_gap = 14

// What both axes need to know about a sheet.
pub data Plan { wiring: Wiring, seating: Seating, labels: Labels, edge_tracks: List<Track> }

pub data Ruler {
  boxes: List<Span> = [],
  tracks: Map<Track, Int> = Map(),
  edges: Span = Span { from: 0, to: 0 },  // Where outside arrows start and end.
  length: Int = 0,
}

// The room that a line needs on each side of it.
data Slot { track: Track, before: Room = port_clearance, after: Room = port_clearance }
type Room = Int where it > 0

// Whether a track is on the right side of every box, and within its own box if it's a port's.
pub spec fn is_placed(wiring: Wiring, boxes: [Span], track: Track, at: Int) -> Bool {
  (every box, span in boxes {
    (if is_before(wiring, track, box) { at < span.from })
      and (if is_after(wiring, track, box) { span.to < at })
  })
    and if track is :port(id) {
      wiring.ports.get(id) is some(port)
        and boxes.get(port.box) is some(span)
        and span.from < at < span.to
    }
}

// Whether the boxes are in order between the sheet's edges, and each track is in its place.
pub spec fn Ruler.is_right(self, wiring: Wiring) -> Bool {
  (every box, span in @boxes {
    @edges.from < span.from
      and span.to < @edges.to
      and every earlier in 0..box { @boxes[earlier].to < span.from }
  }) and every track, at in @tracks { is_placed(wiring, @boxes, track, at) }
}

pub fn Ruler.new(plan: Plan, axis: Axis) -> Ruler {
  proved require plan.seating.suits(plan.wiring)
  claim result.is_right(plan.wiring) and result.boxes.size == plan.labels.captions.size

  var ruler = Ruler {}
  (first, last) = (axis.first_side, axis.last_side)
  crossing = [axis.other().first_side, axis.other().last_side]
  edge_labels =
    Map.of_pairs(List.filled_by(plan.edge_tracks.size, index => (plan.edge_tracks[index], index)))

  ruler.length = plan.edge_band(first)
  ruler.edges.from = ruler.length
  ruler.length += edge_run
  ruler.add_tracks(plan.buses(first).reversed(), proof_only(plan.wiring))

  for box, caption in plan.labels.captions {
    invariant ruler.boxes.size == box
      and ruler.is_right_so_far(plan.wiring)
      and ruler.can_go_on(plan.wiring)

    ruler.length += box_gap
    ruler.add_tracks(plan.seating.side(box, first).tracks.reversed(), proof_only(plan.wiring))
    ruler.length += plan.port_band(box, first)
    sides = crossing.map(role => plan.slots(box, role, axis, edge_labels))
    ruler.add_box(smallest_box(caption, axis), sides, proof_only(plan.wiring))
    ruler.length += plan.port_band(box, last)
    ruler.add_tracks(plan.seating.side(box, last).tracks, proof_only(plan.wiring))
  }

  for role in crossing { ruler.add_spares(plan, role, axis) }

  ruler.length += box_gap
  ruler.add_tracks(plan.buses(last).reversed(), proof_only(plan.wiring))
  ruler.length += edge_run
  ruler.edges.to = ruler.length
  ruler.length += plan.edge_band(last)
  ruler
}

fn smallest_box(caption: Caption, axis: Axis) -> Int {
  match axis {
    :x => max(170, caption.width() + 2 * caption_padding)
    :y => max(88, caption.title.height + number_height + 2 * caption_padding)
  }
}

fn Ruler.add_tracks(edit self, tracks: [Track], wiring: ProofOnly<Wiring>) {
  proved require @is_right_so_far(wiring)
  proved require every track in tracks {
    track is not :port(_) and every box in 0..@boxes.size { not is_before(wiring, track, box) }
  }

  claim @is_right_so_far(wiring) and @boxes == old @boxes and @length >= old @length
  claim if (old self).can_go_on(wiring)
      and every track in tracks { may_follow(wiring, track, @boxes.size) } {
    @can_go_on(wiring)
  }

  for track in tracks {
    @tracks[track] = @length + track_gap / 2
    @length += track_gap
  }
}

// Spreads the ports of two opposite sides along a box that's long enough for both.
fn Ruler.add_box(edit self, smallest: Room, sides: [List<Slot>], wiring: ProofOnly<Wiring>) {
  proved require @is_right_so_far(wiring) and @can_go_on(wiring)
  proved require every span in @boxes { span.to < @length }
  proved require every slots in sides { are_ports_of(slots, wiring, @boxes.size) }
  claim @is_right_so_far(wiring) and @can_go_on(wiring) and @boxes.size == old @boxes.size + 1

  needs = sides.map(slots => room_for(slots))
  box = Span.of(@length, max(smallest, needs.max() else 0))
  @boxes.push(box)
  @length = box.to
  for slots in sides {
    invariant @is_right_so_far(wiring)
      and @can_go_on(wiring)
      and @boxes == old @boxes + [box]
      and @length == box.to

    @add_ports(slots, box, wiring)
  }
}

fn room_for(slots: [Slot]) -> Int { slots.sum(slot => slot.before + slot.after) }

fn Ruler.add_ports(edit self, slots: [Slot], box: Span, wiring: ProofOnly<Wiring>) {
  proved require @is_right_so_far(wiring) and @can_go_on(wiring) and @boxes.last() == box
  proved require are_ports_of(slots, wiring, @boxes.size - 1)
  proved require slots.sum(slot => slot.before + slot.after) <= box.to - box.from
  claim @is_right_so_far(wiring)
    and @can_go_on(wiring)
    and @boxes == old @boxes
    and @length == old @length

  slack = (box.length() - room_for(slots)) / (slots.size + 1)
  prove slack >= 0
    and slack * slots.size + slots.sum(slot => slot.before + slot.after) <= box.to - box.from
  var at = box.from
  for done, slot in slots {
    invariant box.from <= at
      and at + slack * (slots.size - done) + slots[done..].sum(each => each.before + each.after)
        <= box.to

    @tracks[slot.track] = at + slack + slot.before
    at += slack + slot.before + slot.after
  }
}

// Spare tracks go past the last box that has an outside arrow in their role, where the edge is
// free.
fn Ruler.add_spares(edit self, plan: Plan, role: Role, axis: Axis) {
  proved require @is_right_so_far(plan.wiring)
  claim @is_right_so_far(plan.wiring) and @boxes == old @boxes

  indexes = plan.outside_in(role)
  reached = indexes.flat_map(index => plan.wiring.outside[index].ports)
  var at = reached.map(id => @boxes[plan.wiring.ports[id].box].to).max() else @boxes[0].from
  for index in indexes.filter(index => plan.edge_tracks[index] is :spare(_)) {
    half = half_room(plan.labels.at_edge[index], axis)
    @tracks[:spare(index)] = at + half
    at += 2 * half
  }

  @length = max(@length, at)
}

// A label at the edge is centered on its line.
fn half_room(label: Label, axis: Axis) -> Int { max(port_clearance, label.extent(axis) / 2 + 7) }

fn Plan.slots(self, box: Size, role: Role, axis: Axis, edge_labels: Map<Track, Int>) -> List<Slot> {
  claim if @seating.suits(@wiring) { are_ports_of(result, @wiring, box) }

  @seating.side(box, role).ports.map(id => @port_slot(id, axis, edge_labels))
}

// A port's own label is to the right of a vertical line, and above a horizontal one.
fn Plan.port_slot(self, id: PortId, axis: Axis, edge_labels: Map<Track, Int>) -> Slot {
  var slot = Slot { track: :port(id) }
  if edge_labels.get(slot.track) is some(index) {
    slot.before = half_room(@labels.at_edge[index], axis)
    slot.after = slot.before
  }

  if @labels.at_ports[id] is some(label) {
    edit room = if axis is :x { slot.after } else { slot.before }
    room = max(room, label_offset + label.extent(axis))
  }

  slot
}

fn Plan.outside_in(self, role: Role) -> List<Size> {
  var indexes = List<Size>()
  for index, outside in @wiring.outside {
    if outside.arrow.role == role { indexes.push(index) }
  }

  indexes
}

fn Plan.buses(self, role: Role) -> List<Track> {
  claim every track in result {
    track is :bus(index) and @wiring.outside.get(index)?.arrow.role == role
  }

  @outside_in(role)
    .filter(index => @wiring.outside[index].ports.any(id => @edge_tracks[index] != :port(id)))
    .map(index => Track.bus(index))
}

fn Plan.edge_band(self, role: Role) -> Int {
  band_for(@outside_in(role).map(index => @labels.at_edge[index]), role)
}

fn Plan.port_band(self, box: Size, role: Role) -> Int {
  band_for(@seating.side(box, role).ports.filter_map(id => @labels.at_ports[id]), role)
}

fn band_for(labels: [Label], role: Role) -> Int {
  claim result > 0

  label_inset + (labels.map(label => label.extent(axis_of(role))).max() else 0) + 4
}
