part of book

// What crosses the edge is the same whether it's worked out from the steps or from their ports.
proof fn crosses_at_a_port(
  process: Outline,
  parent: ActivityId,
  ports: [Port],
  on_parent: Set<Arrow>,
  plain: Arrow,
) {
  require parent < process.activities.size
    and on_parent.has(plain) == has_arrow(process, parent, plain)

  spec steps = process.activities[parent].steps

  require every step in steps { step < process.activities.size }
  require every port: Port {
    ports.has(port)
      == (port.box < steps.size and process.activities[steps[port.box]].arrows.has(port.arrow))
  }

  claim crosses_edge(process, parent, plain) == any port in ports {
    wiring.crosses_at(port, plain, ports, on_parent, process.bundles)
  }

  prove every box in 0..steps.size {
    every arrow in process.activities[steps[box]].arrows { ports.has(Port { box, arrow }) }
  }

  prove every port in ports {
    ports.has(port)
      and port.box < steps.size
      and process.activities[steps[port.box]].arrows.has(port.arrow)
  }
}
