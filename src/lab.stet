// The family tree of a lab's light: which part comes from which, and the frequency and the power
// at each.
part proofs/connecting, proofs/power

import ./part { Milliwatts, Part, are_outputs_of, makes_no_light, output_count }
import ./refusal { Refusal }

pub const max_parts = 1_000

// A part in its place in the tree.
pub data Node {
  part: Part,
  upstream: Size?,  // The position of the part's source.
  khz: Int,  // The frequency of the light that leaves the part, or reaches an endpoint.
  received_mw: Milliwatts,  // Zero for a laser.
  outputs_mw: List<Milliwatts>,
}

// Each part comes after its source, so there can be no loop.
pub type Lab { pub readonly nodes: List<Node> }
  claim @nodes.size <= max_parts
  // Every part but a reference laser follows the part that it names, and no two have one name.
  claim every at, node in @nodes {
    match node.upstream {
      some(up) => up < at and node.part.source() == @nodes[up].part.name()
      none => node.part is :laser(_)
    }
  }
  claim every i, a in @nodes, j, b in @nodes {
    if i != j { a.part.name() != b.part.name() }
  }
  // Each frequency is its source's, plus the part's own shift.
  claim every node in @nodes { node.khz == source_khz(@nodes, node) + shift_of(node.part) }
  // So a frequency never overflows.
  claim every at, node in @nodes { node.khz.abs() <= (at + 1) * 5_000_000_000_000 }
  // A part receives what's at the output that it takes, no other part takes that output, and only
  // a laser puts out more than it receives.
  claim every node in @nodes {
    if node.upstream is some(up) and node.part.output_taken() is some(output) {
      @nodes.get(up) is some(source) and source.outputs_mw.get(output - 1) == node.received_mw
    }
  }
  claim every i, a in @nodes, j, b in @nodes {
    if i != j and a.upstream == b.upstream and a.part.output_taken() is some(output) {
      b.part.output_taken() != output
    }
  }
  claim every node in @nodes { makes_no_light(node.part, node.received_mw, node.outputs_mw) }
  // Each output has just the power that the part's own figures give, and a laser receives none.
  claim every node in @nodes { are_outputs_of(node.part, node.received_mw, node.outputs_mw) }
  claim every node in @nodes {
    if node.part is :laser(_) | :tied_laser(_) { node.received_mw == 0 }
  }

spec fn source_khz(nodes: [Node], node: Node) -> Int {
  if node.upstream is some(up) and up < nodes.size { nodes[up].khz } else { 0 }
}

// What the spec says that a part adds to a frequency. Keep this apart from `Part.added_khz`, which
// it checks.
pub spec fn shift_of(part: Part) -> Int {
  if part is :laser(laser) { return laser.reference_khz }
  if part is :tied_laser(laser) { return laser.offset_khz }
  if part is :shifter(shifter) { return shifter.passes * shifter.shift_khz }
  0
}

spec fn shift_at(nodes: [Node], at: Size) -> Int {
  if at < nodes.size { shift_of(nodes[at].part) } else { 0 }
}

// Whether the path to the part at `at` goes through the one at `ancestor`, or ends there.
pub spec fn goes_through(nodes: [Node], at: Int, ancestor: Int) -> Bool {
  decreases max(at, 0)

  node = nodes.get(at) else return false
  at == ancestor or (node.upstream is some(up) and up < at and goes_through(nodes, up, ancestor))
}

// The parts are the lab's, each once, in any order.
pub spec fn has_just(lab: Lab, parts: [Part]) -> Bool {
  have_own_names(parts)
    and (every node in lab.nodes { parts.has(node.part) })
    and every part in parts {
      any node in lab.nodes { node.part == part }
    }
}

// These are the lab's parts in some order, though their frequencies and powers may differ.
pub spec fn are_wired_like(parts: [Part], lab: Lab) -> Bool {
  have_own_names(parts)
    and (every part in parts {
      any node in lab.nodes { is_wired_like(part, node.part) }
    })
    and every node in lab.nodes {
      any part in parts { is_wired_like(part, node.part) }
    }
}

pub spec fn is_wired_like(part: Part, other: Part) -> Bool {
  part.name() == other.name()
    and part.source() == other.source()
    and part.output_taken() == other.output_taken()
    and output_count(part) == output_count(other)
}

pub spec fn have_own_names(parts: [Part]) -> Bool {
  every i, a in parts, j, b in parts { i == j or a.name() != b.name() }
}

// The lab has the node's part, with the same frequency and powers.
pub spec fn has_node_like(lab: Lab, node: Node) -> Bool {
  any own in lab.nodes {
    own.part == node.part
      and own.khz == node.khz
      and own.received_mw == node.received_mw
      and own.outputs_mw == node.outputs_mw
  }
}

// The lab has all of the other's parts, and perhaps more.
pub spec fn includes(lab: Lab, other: Lab) -> Bool {
  every node in other.nodes {
    any own in lab.nodes { own.part == node.part }
  }
}

// Connects parts that come in any order.
pub fn Lab.of(parts: [Part]) -> Lab {
  claim if succeeds { has_just(result, parts) }

  // Parts that could make a lab are never refused.
  claim every like: Lab {
    if are_wired_like(parts, like) { succeeds }
  }

  // A lab whose parts were stored is read back with the light that it had, whatever their order.
  claim every saved: Lab {
    if has_just(saved, parts) {
      succeeds and every node in saved.nodes { has_node_like(result, node) }
    }
  }

  claim never panics
  claim terminates

  var lab = Lab { nodes: [] }
  order = sources_first(parts)
  for done, at in order {
    invariant is_start_of(lab, parts, order) and lab.nodes.size == done

    prove every like: Lab {
      if are_wired_like(parts, like) { fits(lab, parts[at]) }
    } by {
      next_part_fits(lab, parts, order, like)
    }

    lab.add(parts[at])
  }

  prove has_just(lab, parts)
  prove every saved: Lab {
    if has_just(saved, parts) {
      every node in saved.nodes { has_node_like(lab, node) }
    }
  } by {
    same_parts_give_same_light(saved, lab, parts)
  }

  lab
}

pub fn Lab.find(self, name: Str) -> Size? {
  claim every at, node in @nodes { (result == at) == (node.part.name() == name) }

  @nodes.find_where(node => node.part.name() == name)
}

pub fn Lab.part_named(self, name: Str) -> Part? {
  claim every node in @nodes {
    if node.part.name() == name { result == node.part }
  }

  claim result is none or any node in @nodes { node.part.name() == name }

  @nodes[try @find(name)].part
}

// The positions of the parts from the reference laser to this one.
pub fn Lab.path_to(self, position: Size) -> List<Size> {
  require position < @nodes.size
  claim every step in result { step < @nodes.size and goes_through(@nodes, position, step) }
  claim every step: Size {
    if goes_through(@nodes, position, step) { result.has(step) }
  }

  claim result.last() == position and @nodes[result[0]].part is :laser(_)
  claim every i in 1..result.size { @nodes[result[i]].upstream == result[i - 1] }

  // A frequency is exactly its reference plus every shift along the way.
  claim @nodes[position].khz == result.sum(step => shift_at(@nodes, step))

  var path: List<Size> = [position], at = position
  while @nodes[at].upstream is some(source) {
    invariant at < @nodes.size and path.first() == position and path.last() == at
    invariant every step in path { step < @nodes.size and goes_through(@nodes, position, step) }
    invariant every ancestor: Int {
      if goes_through(@nodes, at, ancestor) { goes_through(@nodes, position, ancestor) }
    }

    invariant every step: Size {
      if goes_through(@nodes, position, step) { path.has(step) or goes_through(@nodes, at, step) }
    }

    invariant every i in 1..path.size { @nodes[path[i - 1]].upstream == path[i] }
    invariant @nodes[position].khz
      == source_khz(@nodes, @nodes[at]) + path.sum(step => shift_at(@nodes, step))

    path.push(source)
    at = source
  }

  path.reversed()
}

// Says of each part whether the path to it goes through the one at this position.
pub fn Lab.behind(self, position: Size) -> List<Bool> {
  claim result.size == @nodes.size
  claim every at, flag in result { flag == goes_through(@nodes, at, position) }

  var is_behind = List<Bool>()
  for at, node in @nodes {
    invariant is_behind.size == at

    is_behind.push(at == position or (node.upstream is some(source) and is_behind[source]))
  }

  is_behind
}

// The lab has room for the part, its name is new, and it has a source with a free output.
pub spec fn fits(lab: Lab, part: Part) -> Bool {
  lab.nodes.size < max_parts
    and (every node in lab.nodes {
      node.part.name() != part.name() and not compete(node.part, part)
    })
    and (part is :laser(_) or any node in lab.nodes { can_feed(node.part, part) })
}

spec fn compete(a: Part, b: Part) -> Bool {
  a.output_taken() is not none and a.output_taken() == b.output_taken() and a.source() == b.source()
}

spec fn can_feed(source: Part, part: Part) -> Bool {
  part.source() == source.name() and (part.output_taken() else 0) <= output_count(source)
}

// Adds a part whose source is already in the lab.
pub fn Lab.add(edit self, take part: Part) {
  claim succeeds == fits(old self, old part)

  // Recording a part changes no light that's already there.
  claim if succeeds {
    @nodes.size == old @nodes.size + 1 and @nodes[..old @nodes.size] == old @nodes
  }

  claim if succeeds { @nodes[old @nodes.size].part == old part } else { @nodes == old @nodes }

  if @find(part.name()) is not none { fail Refusal { part: part.name(), reason: :name_taken } }
  if @nodes.size >= max_parts { fail Refusal { part: part.name(), reason: :lab_full } }

  var upstream: Size? = none, khz = part.added_khz(), received_mw: Milliwatts = 0
  if part.source() is some(source) {
    at = @find(source) else fail Refusal { part: part.name(), reason: :unknown_source }
    upstream = at
    khz += @nodes[at].khz
    received_mw = @light_for(part, at)
  }

  outputs_mw = part.outputs_mw(received_mw)
  @nodes.push(Node { part, upstream, khz, received_mw, outputs_mw })
}

// The power that a new part would take from its source.
fn Lab.light_for(self, part: Part, source: Size) -> Milliwatts {
  output = part.output_taken() else return 0
  if @nodes.any(node => node.upstream == source and node.part.output_taken() == output) {
    fail Refusal { part: part.name(), reason: :output_taken }
  }

  @nodes[source].outputs_mw.get(output - 1)
    else fail Refusal { part: part.name(), reason: :no_such_output }
}

// Returns the parts' positions, with each part after its source.
fn sources_first(parts: [Part]) -> List<Size> {
  claim if succeeds { have_own_names(parts) and is_whole_order(parts, result) }
  claim every like: Lab {
    if are_wired_like(parts, like) { succeeds }
  }

  var positions = Map<Text, Size>()
  for at, part in parts {
    invariant every name, i in positions { i < at and parts[i].name() == name }
    invariant every i in 0..at { positions.get(parts[i].name()) == i }

    if positions.has(part.name()) { fail Refusal { part: part.name(), reason: :name_taken } }
    positions[part.name()] = at
  }

  var order = List<Size>(), is_placed = List.filled(parts.size, false)
  for start in 0..parts.size {
    invariant is_placed.size == parts.size and is_order(parts, order)
    invariant every i in 0..parts.size { is_placed[i] == order.has(i) }
    invariant every i in 0..start { is_placed[i] }

    // Climb to a part that's placed or has no source here, and place the parts on the way back.
    var climbed = Set<Size>(), next: Size? = start
    while next is some(at) and not is_placed[at] {
      decreases parts.size - climbed.size
      invariant climbed.size <= parts.size
      invariant is_climb(parts, climbed.keys(), next)
      invariant (climbed.keys().first() else next) == start
      invariant every step in climbed.keys() { not is_placed[step] }

      prove every like: Lab {
        if are_wired_like(parts, like) { not climbed.has(at) }
      } by {
        climb_never_returns(parts, climbed.keys(), at, like)
      }

      if climbed.has(at) { fail Refusal { part: parts[at].name(), reason: :in_a_loop } }
      climbed.add(at)
      proof pigeonhole_in_range(climbed.keys(), step => step, 0, parts.size)
      next = if parts[at].source() is some(source) { positions.get(source) } else { none }
    }

    descent = climbed.keys().reversed()
    for done, at in descent {
      invariant is_placed.size == parts.size and is_order(parts, order)
      invariant every i in 0..parts.size { is_placed[i] == order.has(i) }
      invariant every i in 0..start { is_placed[i] }
      invariant every i, step in descent { is_placed[step] == (i < done) }
      invariant if next is some(top) { is_placed[top] }

      is_placed[at] = true
      order.push(at)
    }
  }

  proof lists_each_once(parts, order)
  order
}
