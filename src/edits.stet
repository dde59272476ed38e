// The steps that a change is made of, and the lab that they lead to.
import json { Json }
import ./lab { Lab }
import ./part { Khz, Name, Part, ShiftKhz, Shifter }
import ./refusal { Refusal }

pub type Edit =
  | add(WholePart)
  | replace(WholePart)
  | remove(Removal)
  | set_shift(NewShift)
  | set_target(NewTarget)

pub Edit is Json {
  tag = :member("op")
  is_saved = true
}

pub data WholePart { part: Part }
pub data Removal { name: Name }
pub data NewShift { shifter: Name, shift_khz: ShiftKhz }
pub data NewTarget { beam: Name, target_khz: Khz }

pub type Edits = List<Edit> where not it.is_empty(), "can't be empty"

// The parts only have to connect after the last edit, so a change can put a part into a beam's
// path.
pub fn apply(lab: Lab, edits: [Edit]) -> Lab {
  var parts = Map.of(lab.nodes, node => (Text(node.part.name()), node.part))
  for step in edits { step.apply_to(edit parts) }
  Lab.of(parts.values())
}

fn Edit.apply_to(self, edit parts: Map<Text, Part>) {
  match self {
    :add(WholePart { part }) => {
      if parts.has(part.name()) { fail Refusal { part: part.name(), reason: :name_taken } }
      parts[part.name()] = part
    }
    :replace(WholePart { part }) => {
      if not parts.has(part.name()) { fail Refusal { part: part.name(), reason: :no_such_part } }
      parts[part.name()] = part
    }
    :remove(Removal { name }) => {
      if parts.swap_remove(name) is none { fail Refusal { part: name, reason: :no_such_part } }
    }
    :set_shift(NewShift { shifter: name, shift_khz }) => {
      some(:shifter(shifter)) = parts.get(name)
        else fail Refusal { part: name, reason: :no_such_shifter }
      if not shifter.reaches(shift_khz) { fail Refusal { part: name, reason: :out_of_range } }
      parts[name] = :shifter(Shifter { ..shifter, shift_khz })
    }
    :set_target(NewTarget { beam: name, target_khz }) => {
      if edit parts.get(name) is some(:endpoint(endpoint)) {
        endpoint.target_khz = target_khz
      } else {
        fail Refusal { part: name, reason: :no_such_beam }
      }
    }
  }
}
