// What reaches the atoms at each endpoint, and the way that it came.
import json { Json }
import ./lab { Lab, Node }
import ./part { Khz, Milliwatts, Name, Part, ToleranceKhz }

pub data Beam {
  name: Name,
  experiment: Name,
  frequency_khz: Int,
  power_mw: Milliwatts,
  target_khz: Khz,
  tolerance_khz: ToleranceKhz,
  protected: Bool,
  in_tolerance: Bool,
}

pub Beam is Json { is_saved = true }

// Returns none unless the node is an endpoint.
pub fn at(node: Node) -> Beam? {
  claim (result is not none) == (node.part is :endpoint(_))
  claim if result is some(beam) and node.part is :endpoint(endpoint) {
    beam.name == endpoint.name
      and beam.experiment == endpoint.experiment
      and beam.target_khz == endpoint.target_khz
      and beam.tolerance_khz == endpoint.tolerance_khz
      and beam.protected == endpoint.protected
      and beam.frequency_khz == node.khz
      and beam.power_mw == node.received_mw
      and beam.in_tolerance == ((node.khz - endpoint.target_khz).abs() <= endpoint.tolerance_khz)
  }

  :endpoint(endpoint) = node.part else return none
  Beam {
    name: endpoint.name,
    experiment: endpoint.experiment,
    frequency_khz: node.khz,
    power_mw: node.received_mw,
    target_khz: endpoint.target_khz,
    tolerance_khz: endpoint.tolerance_khz,
    protected: endpoint.protected,
    in_tolerance: endpoint.tolerates(node.khz),
  }
}

pub fn named(lab: Lab, name: Str) -> Beam? {
  claim every node in lab.nodes {
    if node.part.name() == name { result == at(node) }
  }

  claim result is none or any node in lab.nodes { node.part.name() == name }

  at(lab.nodes[try lab.find(name)])
}

pub fn all(lab: Lab) -> List<Beam> { lab.nodes.filter_map(node => at(node)) }

// One part in a beam's ancestry, with the frequency after it.
pub data Ancestor {
  part: Part,
  added_khz: Int,
  frequency_khz: Int,
  received_mw: Milliwatts,
  outputs_mw: List<Milliwatts>,
}

pub Ancestor is Json

// Lists the parts from the reference laser to this one, across any ties.
pub fn ancestry(lab: Lab, position: Size) -> List<Ancestor> {
  lab.path_to(position).map(step => {
    Node { part, khz, received_mw, outputs_mw, .. } = lab.nodes[step]
    Ancestor { part, added_khz: part.added_khz(), frequency_khz: khz, received_mw, outputs_mw }
  })
}
