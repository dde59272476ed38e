// The family tree of a lab's light: which part comes from which, and the frequency and the power
// at each.
part proofs/power

import ./part { Milliwatts, Part, are_outputs_of, makes_no_light }
import ./refusal { Refusal }

pub const max_parts = 1_000

// A part in its place in the tree.
pub data Node {
  part: Part,
  upstream: Size?,  // The position of the part's source.
  khz: Int,  // The frequency of the light that leaves the part, or reaches an endpoint.
  received_mw: Milliwatts,  // Zero for a laser.
  outputs_mw: List<Milliwatts>,
}

// Each part comes after its source, so there can be no loop.
pub type Lab { pub readonly nodes: List<Node> }
  // Every part but a reference laser follows the part that it names, and no two have one name.
  claim every at, node in @nodes {
    match node.upstream {
      some(up) => up < at and node.part.source() == @nodes[up].part.name()
      none => node.part is :laser(_)
    }
  }
  claim every i, a in @nodes, j, b in @nodes {
    if i != j { a.part.name() != b.part.name() }
  }
  // Each frequency is its source's, plus the part's own shift.
  claim every node in @nodes { node.khz == source_khz(@nodes, node) + shift_of(node.part) }
  // A part receives what's at the output that it takes, no other part takes that output, and only
  // a laser puts out more than it receives.
  claim every node in @nodes {
    if node.upstream is some(up) and node.part.output_taken() is some(output) {
      @nodes.get(up) is some(source) and source.outputs_mw.get(output - 1) == node.received_mw
    }
  }
  claim every i, a in @nodes, j, b in @nodes {
    if i != j and a.upstream == b.upstream and a.part.output_taken() is some(output) {
      b.part.output_taken() != output
    }
  }
  claim every node in @nodes { makes_no_light(node.part, node.received_mw, node.outputs_mw) }
  // Each output has just the power that the part's own figures give, and a laser receives none.
  claim every node in @nodes { are_outputs_of(node.part, node.received_mw, node.outputs_mw) }
  claim every node in @nodes {
    if node.part is :laser(_) | :tied_laser(_) { node.received_mw == 0 }
  }

spec fn source_khz(nodes: [Node], node: Node) -> Int {
  if node.upstream is some(up) and up < nodes.size { nodes[up].khz } else { 0 }
}

// What the spec says that a part adds to a frequency. Keep this apart from `Part.added_khz`, which
// it checks.
pub spec fn shift_of(part: Part) -> Int {
  if part is :laser(laser) { return laser.reference_khz }
  if part is :tied_laser(laser) { return laser.offset_khz }
  if part is :shifter(shifter) { return shifter.passes * shifter.shift_khz }
  0
}

spec fn shift_at(nodes: [Node], at: Size) -> Int {
  if at < nodes.size { shift_of(nodes[at].part) } else { 0 }
}

// Whether the path to the part at `at` goes through the one at `ancestor`, or ends there.
pub spec fn goes_through(nodes: [Node], at: Int, ancestor: Int) -> Bool {
  decreases max(at, 0)

  node = nodes.get(at) else return false
  at == ancestor or (node.upstream is some(up) and up < at and goes_through(nodes, up, ancestor))
}

// Connects parts that come in any order.
pub fn Lab.of(parts: [Part]) -> Lab {
  var lab = Lab { nodes: [] }
  for at in sources_first(parts) { lab.add(parts[at]) }
  lab
}

pub fn Lab.find(self, name: Str) -> Size? {
  claim every at, node in @nodes { (result == at) == (node.part.name() == name) }

  @nodes.find_where(node => node.part.name() == name)
}

pub fn Lab.part_named(self, name: Str) -> Part? { @nodes[try @find(name)].part }

// The positions of the parts from the reference laser to this one.
pub fn Lab.path_to(self, position: Size) -> List<Size> {
  require position < @nodes.size
  claim every step in result { step < @nodes.size and goes_through(@nodes, position, step) }
  claim every step: Size {
    if goes_through(@nodes, position, step) { result.has(step) }
  }

  claim result.last() == position and @nodes[result[0]].part is :laser(_)
  claim every i in 1..result.size { @nodes[result[i]].upstream == result[i - 1] }

  // A frequency is exactly its reference plus every shift along the way.
  claim @nodes[position].khz == result.sum(step => shift_at(@nodes, step))

  var path: List<Size> = [position], at = position
  while @nodes[at].upstream is some(source) {
    invariant at < @nodes.size and path.first() == position and path.last() == at
    invariant every step in path { step < @nodes.size and goes_through(@nodes, position, step) }
    invariant every ancestor: Int {
      if goes_through(@nodes, at, ancestor) { goes_through(@nodes, position, ancestor) }
    }

    invariant every step: Size {
      if goes_through(@nodes, position, step) { path.has(step) or goes_through(@nodes, at, step) }
    }

    invariant every i in 1..path.size { @nodes[path[i - 1]].upstream == path[i] }
    invariant @nodes[position].khz
      == source_khz(@nodes, @nodes[at]) + path.sum(step => shift_at(@nodes, step))

    path.push(source)
    at = source
  }

  path.reversed()
}

// Says of each part whether the path to it goes through the one at this position.
pub fn Lab.behind(self, position: Size) -> List<Bool> {
  claim result.size == @nodes.size
  claim every at, flag in result { flag == goes_through(@nodes, at, position) }

  var is_behind = List<Bool>()
  for at, node in @nodes {
    invariant is_behind.size == at

    is_behind.push(at == position or (node.upstream is some(source) and is_behind[source]))
  }

  is_behind
}

// Adds a part whose source is already in the lab.
pub fn Lab.add(edit self, take part: Part) {
  // Recording a part changes no light that's already there.
  claim if succeeds {
    @nodes.size == old @nodes.size + 1 and @nodes[..old @nodes.size] == old @nodes
  }

  claim if succeeds { @nodes[old @nodes.size].part == old part } else { @nodes == old @nodes }

  if @find(part.name()) is not none { fail Refusal { part: part.name(), reason: :name_taken } }
  if @nodes.size >= max_parts { fail Refusal { part: part.name(), reason: :lab_full } }

  var upstream: Size? = none, khz = part.added_khz(), received_mw: Milliwatts = 0
  if part.source() is some(source) {
    at = @find(source) else fail Refusal { part: part.name(), reason: :unknown_source }
    upstream = at
    khz += @nodes[at].khz
    received_mw = @light_for(part, at)
  }

  outputs_mw = part.outputs_mw(received_mw)
  @nodes.push(Node { part, upstream, khz, received_mw, outputs_mw })
}

// The power that a new part would take from its source.
fn Lab.light_for(self, part: Part, source: Size) -> Milliwatts {
  output = part.output_taken() else return 0
  if @nodes.any(node => node.upstream == source and node.part.output_taken() == output) {
    fail Refusal { part: part.name(), reason: :output_taken }
  }

  @nodes[source].outputs_mw.get(output - 1)
    else fail Refusal { part: part.name(), reason: :no_such_output }
}

// Returns the parts' positions, with each part after its source.
fn sources_first(parts: [Part]) -> List<Size> {
  var positions = Map<Text, Size>()
  for at, part in parts {
    if positions.has(part.name()) { fail Refusal { part: part.name(), reason: :name_taken } }
    positions[part.name()] = at
  }

  var order = List<Size>(), is_placed = List.filled(parts.size, false)
  for start in 0..parts.size {
    // Climb to a part that's placed or has no source here, and place the parts on the way back.
    var climbed = Set<Size>(), next: Size? = start
    while next is some(at) and not is_placed[at] {
      if climbed.has(at) { fail Refusal { part: parts[at].name(), reason: :in_a_loop } }
      climbed.add(at)
      next = if parts[at].source() is some(source) { positions.get(source) } else { none }
    }

    for at in climbed.keys().reversed() {
      is_placed[at] = true
      order.push(at)
    }
  }

  order
}
