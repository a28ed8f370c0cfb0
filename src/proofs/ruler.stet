part of ruler

// What's true of a ruler while it's being built.
spec fn Ruler.is_right_so_far(self, wiring: Wiring) -> Bool {
  @edges.from < @length
    and (every box, span in @boxes {
      @edges.from < span.from < span.to <= @length
        and every earlier in 0..box { @boxes[earlier].to < span.from }
    })
    and every track, at in @tracks { is_placed(wiring, @boxes, track, at) }
}

// Whether more boxes can be added at the end, with no track then being out of place.
spec fn Ruler.can_go_on(self, wiring: Wiring) -> Bool {
  every track, at in @tracks {
    at < @length and every box: Size {
      if box >= @boxes.size { not is_after(wiring, track, box) }
    }
  }
}

spec fn are_ports_of(slots: [Slot], wiring: Wiring, box: Int) -> Bool {
  every slot in slots {
    slot.track is :port(id) and wiring.ports.get(id) is some(port) and port.box == box
  }
}
