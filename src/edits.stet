// The steps that a change is made of, and the lab that they lead to.
import json { Json }
import ./lab { Lab, are_wired_like, have_own_names, is_wired_like }
import ./part { Endpoint, Khz, Name, Part, ShiftKhz, Shifter, TiedLaser }
import ./refusal { Refusal }

pub type Edit =
  | add(WholePart)
  | replace(WholePart)
  | remove(Removal)
  | set_shift(NewShift)
  | set_target(NewTarget)
  | set_offset(NewOffset)

pub Edit is Json {
  tag = :member("op")
  is_saved = true
}

pub data WholePart { part: Part }
pub data Removal { name: Name }
pub data NewShift { shifter: Name, shift_khz: ShiftKhz }
pub data NewTarget { beam: Name, target_khz: Khz }
pub data NewOffset { laser: Name, offset_khz: Khz }

pub type Edits = List<Edit> where not it.is_empty(), "can't be empty"

// The name of the one part that an edit is about.
pub spec fn Edit.subject(self) -> Name {
  match self {
    :add(WholePart { part }) | :replace(WholePart { part }) => part.name()
    :remove(Removal { name }) => name
    :set_shift(NewShift { shifter, .. }) => shifter
    :set_target(NewTarget { beam, .. }) => beam
    :set_offset(NewOffset { laser, .. }) => laser
  }
}

// Whether the edit can be made, given the part that has its subject's name.
pub spec fn Edit.suits(self, part: Part?) -> Bool {
  match self {
    :add(_) => part is none
    :replace(_) | :remove(_) => part is not none
    :set_shift(new) => part is some(:shifter(it)) and it.min_khz <= new.shift_khz <= it.max_khz
    :set_target(_) => part is some(:endpoint(_))
    :set_offset(new) => part is some(:tied_laser(it))
      and (if it.min_offset_khz is some(low) { low <= new.offset_khz })
      and (if it.max_offset_khz is some(high) { new.offset_khz <= high })
  }
}

// What the edit makes of its subject. Keep this apart from `Edit.apply_to`, which it checks.
pub spec fn Edit.outcome(self, part: Part?) -> Part? {
  match (self, part) {
    (:add(new), _) | (:replace(new), _) => new.part
    (:remove(_), _) => none
    (:set_shift(new), some(:shifter(it))) if @suits(part) =>
      :shifter(Shifter { ..it, shift_khz: new.shift_khz })
    (:set_target(new), some(:endpoint(it))) =>
      :endpoint(Endpoint { ..it, target_khz: new.target_khz })
    (:set_offset(new), some(:tied_laser(it))) if @suits(part) =>
      :tied_laser(TiedLaser { ..it, offset_khz: new.offset_khz })
    else => part
  }
}

// The part that has this name once the edits are made, in order.
pub spec fn part_after(lab: Lab, edits: [Edit], name: Name) -> Part? {
  last = edits.last() else return lab.part_named(name)
  part = part_after(lab, edits[..edits.size - 1], name)
  if last.subject() == name { last.outcome(part) } else { part }
}

pub spec fn each_suits(lab: Lab, edits: [Edit]) -> Bool {
  every at, step in edits { step.suits(part_after(lab, edits[..at], step.subject())) }
}

pub spec fn lead_to(lab: Lab, edits: [Edit], after: Lab) -> Bool {
  each_suits(lab, edits)
    and every name: Name { after.part_named(name) == part_after(lab, edits, name) }
}

// The edits leave parts that connect as those of `like` do.
pub spec fn leave_wired_like(lab: Lab, edits: [Edit], like: Lab) -> Bool {
  every name: Name {
    if part_after(lab, edits, name) is some(part) {
      like.part_named(name) is some(other) and is_wired_like(part, other)
    } else {
      like.part_named(name) is none
    }
  }
}

// The parts only have to connect after the last edit, so a change can put a part into a beam's
// path.
pub fn apply(lab: Lab, edits: [Edit]) -> Lab {
  claim if succeeds { lead_to(lab, edits, result) }

  // A part that no edit names is left as it was.
  claim every name: Name {
    if succeeds and edits.all(step => step.subject() != name) {
      result.part_named(name) == lab.part_named(name)
    }
  }

  // Edits that can be made, and that leave parts which could make a lab, are never refused.
  claim every like: Lab {
    if each_suits(lab, edits) and leave_wired_like(lab, edits, like) { succeeds }
  }

  claim never panics
  claim terminates

  var parts = Map.of(lab.nodes, node => (Text(node.part.name()), node.part))
  for at, step in edits {
    invariant is_by_name(parts) and each_suits(lab, edits[..at])
    invariant every name: Name { parts.get(name) == part_after(lab, edits[..at], name) }

    step.apply_to(edit parts)
  }

  prove every name: Name {
    if edits.all(step => step.subject() != name) {
      part_after(lab, edits, name) == lab.part_named(name)
    }
  } by {
    others_are_left_alone(lab, edits, name)
  }

  prove every name: Name { parts.get(name) == part_after(lab, edits, name) }
  prove have_own_names(parts.values())
  prove every like: Lab {
    if leave_wired_like(lab, edits, like) { are_wired_like(parts.values(), like) }
  }

  Lab.of(parts.values())
}

proof fn others_are_left_alone(lab: Lab, edits: [Edit], name: Name) {
  require edits.all(step => step.subject() != name)
  claim part_after(lab, edits, name) == lab.part_named(name)
}

spec fn is_by_name(parts: Map<Text, Part>) -> Bool {
  every name, part in parts { part.name() == name }
}

fn Edit.apply_to(self, edit parts: Map<Text, Part>) {
  claim succeeds == @suits((old parts).get(@subject()))
  claim if succeeds {
    parts.get(@subject()) == @outcome((old parts).get(@subject()))
  }

  claim every name: Text {
    name == @subject() or parts.get(name) == (old parts).get(name)
  }

  claim if is_by_name(old parts) { is_by_name(parts) }

  match self {
    :add(WholePart { part }) => {
      if parts.has(part.name()) { fail Refusal { part: part.name(), reason: :name_taken } }
      parts[part.name()] = part
    }
    :replace(WholePart { part }) => {
      if not parts.has(part.name()) { fail Refusal { part: part.name(), reason: :no_such_part } }
      parts[part.name()] = part
    }
    :remove(Removal { name }) => {
      if parts.swap_remove(name) is none { fail Refusal { part: name, reason: :no_such_part } }
    }
    :set_shift(NewShift { shifter: name, shift_khz }) => {
      some(:shifter(shifter)) = parts.get(name)
        else fail Refusal { part: name, reason: :no_such_shifter }
      if not shifter.reaches(shift_khz) { fail Refusal { part: name, reason: :bad_shift } }
      parts[name] = :shifter(Shifter { ..shifter, shift_khz })
    }
    :set_target(NewTarget { beam: name, target_khz }) => {
      if edit parts.get(name) is some(:endpoint(endpoint)) {
        endpoint.target_khz = target_khz
      } else {
        fail Refusal { part: name, reason: :no_such_beam }
      }
    }
    :set_offset(NewOffset { laser: name, offset_khz }) => {
      some(:tied_laser(tie)) = parts.get(name)
        else fail Refusal { part: name, reason: :no_such_tie }
      if not tie.reaches(offset_khz) { fail Refusal { part: name, reason: :bad_offset } }
      parts[name] = :tied_laser(TiedLaser { ..tie, offset_khz })
    }
  }
}
