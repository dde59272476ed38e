// Why the beams, all together, have no more power than the lasers.
part of lab

// No light is made or counted twice anywhere in the lab.
pub proof fn beams_have_no_more_than_lasers(lab: Lab) {
  claim lab.nodes.sum(node => at_the_atoms(node)) <= lab.nodes.sum(node => made(node))

  light_is_taken_once(lab, lab.nodes.size)
  prove every node in lab.nodes {
    at_the_atoms(node) + put_out(node) <= made(node) + node.received_mw.units
  }

  prove lab.nodes.sum(node => at_the_atoms(node) + put_out(node))
    <= lab.nodes.sum(node => made(node) + node.received_mw.units)
}

spec fn at_the_atoms(node: Node) -> Int {
  if node.part is :endpoint(_) { node.received_mw.units } else { 0 }
}

spec fn made(node: Node) -> Int {
  if node.part is :laser(laser) { return laser.power_mw.units }
  if node.part is :tied_laser(laser) { laser.power_mw.units } else { 0 }
}

spec fn put_out(node: Node) -> Int { node.outputs_mw.sum(output => output.units) }

// The light at output n of the part at `at`, unless one of the first `count` parts takes it.
spec fn spare(nodes: [Node], count: Int, at: Int, n: Int) -> Int {
  claim result >= 0

  is_taken = any i, node in nodes {
    i < count and node.upstream == at and node.part.output_taken() == n + 1
  }

  if not is_taken and nodes.get(at) is some(node) and node.outputs_mw.get(n) is some(output) {
    output.units
  } else {
    0
  }
}

spec fn spare_at(nodes: [Node], count: Int, at: Int) -> Int {
  claim result >= 0

  node = nodes.get(at) else return 0
  range_list(0, node.outputs_mw.size).sum(n => spare(nodes, count, at, n))
}

spec fn all_spare(nodes: [Node], count: Int) -> Int {
  claim result >= 0

  range_list(0, nodes.size).sum(at => spare_at(nodes, count, at))
}

// What the first `count` parts receive, and what they leave spare, is all that's put out.
proof fn light_is_taken_once(lab: Lab, count: Int) {
  require 0 <= count <= lab.nodes.size
  claim lab.nodes[..count].sum(node => node.received_mw.units) + all_spare(lab.nodes, count)
    == lab.nodes.sum(node => put_out(node))
  decreases count

  if count == 0 {
    prove every at, node in lab.nodes { spare_at(lab.nodes, 0, at) == put_out(node) }
  } else {
    light_is_taken_once(lab, count - 1)
    takes_spare_light(lab, count - 1)
  }
}

proof fn takes_spare_light(lab: Lab, taker: Int) {
  require 0 <= taker < lab.nodes.size
  claim all_spare(lab.nodes, taker + 1)
    == all_spare(lab.nodes, taker) - lab.nodes[taker].received_mw.units

  nodes = lab.nodes
  if nodes[taker].upstream is some(up) and nodes[taker].part.output_taken() is some(output) {
    // No earlier part took this output, so all of its light was spare.
    prove spare(nodes, taker, up, output - 1) == nodes[taker].received_mw.units

    // Now none of it is.
    prove spare(nodes, taker + 1, up, output - 1) == 0
    prove every at in 0..nodes.size, n in 0..nodes[at].outputs_mw.size {
      (at == up and n == output - 1) or spare(nodes, taker + 1, at, n) == spare(nodes, taker, at, n)
    }

    sum_differs_at(
      range_list(0, nodes[up].outputs_mw.size),
      output - 1,
      n => spare(nodes, taker + 1, up, n),
      n => spare(nodes, taker, up, n),
    )

    sum_differs_at(
      range_list(0, nodes.size),
      up,
      at => spare_at(nodes, taker + 1, at),
      at => spare_at(nodes, taker, at),
    )
  } else {
    prove every at in 0..nodes.size { spare_at(nodes, taker + 1, at) == spare_at(nodes, taker, at) }
  }
}
