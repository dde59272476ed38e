// What reaches the atoms at each endpoint, and the way that it came.
import json { Json }
import ./lab { Lab, Node, shift_of }
import ./part { Khz, Milliwatts, Name, Part, ToleranceKhz }

pub data Beam {
  name: Name,
  experiment: Name,
  frequency_khz: Int,
  power_mw: Milliwatts,
  target_khz: Khz,
  tolerance_khz: ToleranceKhz,
  protected: Bool,
  in_tolerance: Bool,
}

pub Beam is Json { is_saved = true }

// Returns none unless the node is an endpoint.
pub fn at(node: Node) -> Beam? {
  claim (result is not none) == (node.part is :endpoint(_))
  claim if result is some(beam) and node.part is :endpoint(endpoint) {
    beam.name == endpoint.name
      and beam.experiment == endpoint.experiment
      and beam.target_khz == endpoint.target_khz
      and beam.tolerance_khz == endpoint.tolerance_khz
      and beam.protected == endpoint.protected
      and beam.frequency_khz == node.khz
      and beam.power_mw == node.received_mw
      and beam.in_tolerance == ((node.khz - endpoint.target_khz).abs() <= endpoint.tolerance_khz)
  }

  :endpoint(endpoint) = node.part else return none
  Beam {
    name: endpoint.name,
    experiment: endpoint.experiment,
    frequency_khz: node.khz,
    power_mw: node.received_mw,
    target_khz: endpoint.target_khz,
    tolerance_khz: endpoint.tolerance_khz,
    protected: endpoint.protected,
    in_tolerance: endpoint.tolerates(node.khz),
  }
}

pub fn named(lab: Lab, name: Str) -> Beam? {
  claim every node in lab.nodes {
    if node.part.name() == name { result == at(node) }
  }

  claim result is none or any node in lab.nodes { node.part.name() == name }

  at(lab.nodes[try lab.find(name)])
}

pub fn all(lab: Lab) -> List<Beam> {
  // Each endpoint is listed once, and nothing else is.
  claim every node in lab.nodes {
    if at(node) is some(beam) { result.has(beam) }
  }

  claim every beam in result {
    any node in lab.nodes { at(node) == beam }
  }

  claim result.size == lab.nodes.count(node => node.part is :endpoint(_))

  lab.nodes.filter_map(node => at(node))
}

// The beams of one experiment, or of all, by experiment and then by name.
pub fn listing(lab: Lab, experiment: Str?) -> List<Beam> {
  claim is_permutation(
    result,
    all(lab).filter(beam => experiment is none or experiment == beam.experiment),
  )
  claim every i in 1..result.size {
    (result[i - 1].experiment, result[i - 1].name) <= (result[i].experiment, result[i].name)
  }

  var beams = all(lab)
  if experiment is some(wanted) { beams.retain(beam => beam.experiment == wanted) }
  beams.sort_by(beam => (beam.experiment[..], beam.name[..]))
  beams
}

// One part in a beam's ancestry, with the frequency after it.
pub data Ancestor {
  part: Part,
  added_khz: Int,
  frequency_khz: Int,
  received_mw: Milliwatts,
  outputs_mw: List<Milliwatts>,
}

pub Ancestor is Json

spec fn Ancestor.shows(self, node: Node) -> Bool {
  @part == node.part
    and @added_khz == shift_of(node.part)
    and @frequency_khz == node.khz
    and @received_mw == node.received_mw
    and @outputs_mw == node.outputs_mw
}

spec fn Ancestor.follows(self, source: Ancestor) -> Bool {
  @part.source() == source.part.name()
    and @frequency_khz == source.frequency_khz + @added_khz
    and if @part.output_taken() is some(output) {
      source.outputs_mw.get(output - 1) == @received_mw
    } else {
      @received_mw == 0
    }
}

// Lists the parts from the reference laser to this one, across any ties.
pub fn ancestry(lab: Lab, position: Size) -> List<Ancestor> {
  require position < lab.nodes.size
  claim result.first()?.part is some(:laser(_))
  claim result.last() is some(last) and last.shows(lab.nodes[position])
  claim every ancestor in result {
    any node in lab.nodes { ancestor.shows(node) }
  }

  // Each part comes from the one before it, and the frequencies can be added up down the page.
  claim every i in 1..result.size { result[i].follows(result[i - 1]) }
  claim result.sum(ancestor => ancestor.added_khz) == lab.nodes[position].khz

  lab.path_to(position).map(step => {
    Node { part, khz, received_mw, outputs_mw, .. } = lab.nodes[step]
    Ancestor { part, added_khz: part.added_khz(), frequency_khz: khz, received_mw, outputs_mw }
  })
}
