// The family tree of a lab's light: which part comes from which, and the frequency and the power
// at each.
import ./part { Milliwatts, Part }
import ./refusal { Refusal }

pub const max_parts = 1_000

// A part in its place in the tree.
pub data Node {
  part: Part,
  upstream: Size?,  // The position of the part's source.
  khz: Int,  // The frequency of the light that leaves the part, or reaches an endpoint.
  received_mw: Milliwatts,  // Zero for a laser.
  outputs_mw: List<Milliwatts>,
}

// Each part comes after its source, so there can be no loop.
pub type Lab { pub readonly nodes: List<Node> }

// Connects parts that come in any order.
pub fn Lab.of(parts: [Part]) -> Lab {
  var lab = Lab { nodes: [] }
  for at in sources_first(parts) { lab.add(parts[at]) }
  lab
}

pub fn Lab.find(self, name: Str) -> Size? { @nodes.find_where(node => node.part.name() == name) }

pub fn Lab.part_named(self, name: Str) -> Part? { @nodes[try @find(name)].part }

// The positions of the parts from the reference laser to this one.
pub fn Lab.path_to(self, position: Size) -> List<Size> {
  var path: List<Size> = [position], at = position
  while @nodes[at].upstream is some(source) {
    path.push(source)
    at = source
  }

  path.reversed()
}

// Says of each part whether the path to it goes through the one at this position.
pub fn Lab.behind(self, position: Size) -> List<Bool> {
  var is_behind = List<Bool>()
  for at, node in @nodes {
    is_behind.push(at == position or (node.upstream is some(source) and is_behind[source]))
  }

  is_behind
}

// Adds a part whose source is already in the lab.
pub fn Lab.add(edit self, take part: Part) {
  if @find(part.name()) is not none { fail Refusal { part: part.name(), reason: :name_taken } }
  if @nodes.size >= max_parts { fail Refusal { part: part.name(), reason: :lab_full } }

  var upstream: Size? = none, khz = part.added_khz(), received_mw: Milliwatts = 0
  if part.source() is some(source) {
    at = @find(source) else fail Refusal { part: part.name(), reason: :unknown_source }
    upstream = at
    khz += @nodes[at].khz
    received_mw = @light_for(part, at)
  }

  outputs_mw = part.outputs_mw(received_mw)
  @nodes.push(Node { part, upstream, khz, received_mw, outputs_mw })
}

// The power that a new part would take from its source.
fn Lab.light_for(self, part: Part, source: Size) -> Milliwatts {
  output = part.output_taken() else return 0
  if @nodes.any(node => node.upstream == source and node.part.output_taken() == output) {
    fail Refusal { part: part.name(), reason: :output_taken }
  }

  @nodes[source].outputs_mw.get(output - 1)
    else fail Refusal { part: part.name(), reason: :no_such_output }
}

// Returns the parts' positions, with each part after its source.
fn sources_first(parts: [Part]) -> List<Size> {
  var positions = Map<Text, Size>()
  for at, part in parts {
    if positions.has(part.name()) { fail Refusal { part: part.name(), reason: :name_taken } }
    positions[part.name()] = at
  }

  var order = List<Size>(), is_placed = List.filled(parts.size, false)
  for start in 0..parts.size {
    // Climb to a part that's placed or has no source here, and place the parts on the way back.
    var climbed = Set<Size>(), next: Size? = start
    while next is some(at) and not is_placed[at] {
      if climbed.has(at) { fail Refusal { part: parts[at].name(), reason: :in_a_loop } }
      climbed.add(at)
      next = if parts[at].source() is some(source) { positions.get(source) } else { none }
    }

    for at in climbed.keys().reversed() {
      is_placed[at] = true
      order.push(at)
    }
  }

  order
}
