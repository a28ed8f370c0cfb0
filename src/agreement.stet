// What it means for a sheet to be right. These definitions are only for claims.
part of book

// Whether an activity lists a plain arrow, by itself or in a bundle.
pub spec fn has_arrow(process: Outline, id: ActivityId, plain: Arrow) -> Bool {
  id < process.activities.size
    and any arrow in process.activities[id].arrows { process.bundles.covers(arrow, plain) }
}

pub spec fn makes(process: Outline, id: ActivityId, name: Text) -> Bool {
  has_arrow(process, id, Arrow { role: :output, name })
}

pub spec fn takes(process: Outline, id: ActivityId, name: Text) -> Bool {
  any role: Role {
    role is not :output and has_arrow(process, id, Arrow { role, name })
  }
}

pub spec fn passes_on(process: Outline, id: ActivityId, name: Text) -> Bool {
  takes(process, id, name) and makes(process, id, name)
}

// Whether an activity takes a plain arrow that's an output, or makes one that isn't.
pub spec fn has_other_end(process: Outline, id: ActivityId, plain: Arrow) -> Bool {
  id < process.activities.size and any arrow in process.activities[id].arrows {
    (arrow.role is :output) != (plain.role is :output)
      and process.bundles.stands_for(arrow.name, plain.name)
  }
}

// A step's arrow crosses the edge of its parent's sheet if the parent has it in the same role, or
// if no other step is at its other end. For a step that only passes the arrow on, others that do
// the same don't count.
pub spec fn crosses_edge(process: Outline, parent: ActivityId, plain: Arrow) -> Bool {
  opaque

  steps = process.activities.get(parent)?.steps else return false
  any at, step in steps {
    is_loose = not any other in 0..steps.size {
      other != at
        and has_other_end(process, steps[other], plain)
        and not (passes_on(process, step, plain.name)
          and passes_on(process, steps[other], plain.name))
    }

    has_arrow(process, step, plain) and (has_arrow(process, parent, plain) or is_loose)
  }
}

// The ports are the arrows that the boxes list, and each output is linked to just those that take
// it.
pub spec fn shows_arrows(sheet: Sheet, process: Outline) -> Bool {
  ports = sheet.wiring.ports
  (every box in sheet.boxes { box.id < process.activities.size })
    and (every port: Port {
      ports.has(port)
        == (port.box < sheet.boxes.size
          and process.activities[sheet.boxes[port.box].id].arrows.has(port.arrow))
    })
    and every link: Link {
      sheet.wiring.links.has(link)
        == (link.from < ports.size
          and link.to < ports.size
          and wiring.feeds(ports[link.from], ports[link.to], process.bundles))
    }
}

// The sheet has the activity's own number, and a box for each step, whose number continues it.
pub spec fn shows_steps(sheet: Sheet, process: Outline, id: ActivityId) -> Bool {
  node = sheet.subject else return false
  node.id == id
    and id < process.activities.size
    and numbering.is_right(process.activities, node)
    and sheet.boxes.map(box => box.id) == process.activities[id].steps
    and every at, box in sheet.boxes {
      box.path
          == node.path + [numbering.position_at(process.activities, process.activities[id], at)]
        and numbering.is_right(process.activities, box)
    }
}

// There's a finding for each arrow that's only on the box or only at the sheet's edge, and no
// other.
pub spec fn finds_differences(sheet: Sheet, process: Outline, id: ActivityId) -> Bool {
  every plain: Arrow {
    (on_box, on_sheet) = (has_arrow(process, id, plain), crosses_edge(process, id, plain))
    sheet.findings.has(:lost(plain)) == (on_box and not on_sheet)
      and sheet.findings.has(:added(plain)) == (on_sheet and not on_box)
  }
}

// The edge has a line for just the arrows that cross it, and a stub for just those that were lost.
pub spec fn shows_edge(sheet: Sheet, process: Outline, id: ActivityId) -> Bool {
  every plain: Arrow {
    has_line = any edge in sheet.wiring.outside {
      edge.ports.size > 0 and process.bundles.covers(edge.arrow, plain)
    }

    has_stub = any edge in sheet.wiring.outside { edge.ports.size == 0 and edge.arrow == plain }
    has_line == crosses_edge(process, id, plain) and has_stub == sheet.findings.has(:lost(plain))
  }
}

pub spec fn is_detail(sheet: Sheet, process: Outline, id: ActivityId) -> Bool {
  opaque

  shows_steps(sheet, process, id)
    and shows_arrows(sheet, process)
    and shows_edge(sheet, process, id)
    and finds_differences(sheet, process, id)
}

// Whether a plain arrow has a line at the sheet's edge, and is either on the parent box or marked.
pub spec fn is_accounted_for(sheet: Sheet, process: Outline, id: ActivityId, plain: Arrow) -> Bool {
  (any edge in sheet.wiring.outside {
    edge.ports.size > 0 and process.bundles.covers(edge.arrow, plain)
  }) and (has_arrow(process, id, plain) or sheet.findings.has(:added(plain)))
}

// Whether an outside arrow has a part that was added, or is the stub of one that was lost.
pub spec fn Book.differs_at_edge(self, sheet: Sheet, outside: Outside) -> Bool {
  opaque

  any plain: Arrow {
    @process.bundles.covers(outside.arrow, plain)
      and if outside.ports.size == 0 {
        sheet.findings.has(:lost(plain))
      } else {
        sheet.findings.has(:added(plain))
      }
  }
}

// Whether an arrow on a box has a part that's lost on the box's detail sheet.
pub spec fn Book.differs_at_box(self, box: Node, on_box: Arrow) -> Bool {
  opaque

  detail = @details.get(box.id) else return false
  any plain: Arrow {
    @process.bundles.covers(on_box, plain) and detail.findings.has(:lost(plain))
  }
}
