// Describes what a change does to every beam. This is what the lab head sees before approving it.
// Its two warnings come from harm.stet and tie_light.stet.
import json { Json }
import ./beam { Beam }
import ./harm
import ./lab { Lab, goes_through }
import ./part { Millionths, Name, Part }
import ./tie_light

pub data Effect {
  experiments: List<Name>,   // Those with a beam that changes, or has a changed part on its path.
  harmed_beams: List<Name>,  // A change that has any can't be approved.
  changed_beams: List<BeamChange>,
  unchanged_beams: List<Name>,
  changed_parts: List<PartChange>,
  dark_ties: List<Name>? = none,  // An effect that an older build kept has none.
}

pub Effect is Json { is_saved = true }

pub fn between(before: Lab, after: Lab) -> Effect {
  claim are_beam_changes(result.changed_beams, before, after)
  claim result.changed_beams.all_distinct(change => change.name)
  claim every name: Name {
    result.unchanged_beams.has(name)
      == (beam.named(before, name) is some(was) and beam.named(after, name) == was)
  }

  claim every experiment: Name {
    result.experiments.has(experiment)
      == (changes_a_path_of(before, after, experiment)
        or any change in result.changed_beams { change.concerns(experiment) })
  }

  claim are_part_changes(result.changed_parts, before, after)

  // The head is warned of just the beams that would block an approval.
  claim every name: Name {
    result.harmed_beams.has(name) == harm.harms(before, after, name)
  }

  claim result.harmed_beams.is_empty() == harm.keeps_protected_beams(before, after)

  // They're also warned of just the ties that would lose their light, each once and by name.
  claim result.dark_ties is some(ties)
    and (every name: Name { ties.has(name) == tie_light.darkens(before, after, name) })
    and every i in 1..ties.size { ties[i - 1] < ties[i] }

  (changed_beams, changed_parts) = (beam_changes(before, after), part_changes(before, after))
  experiments =
    experiments_in(changed_beams).union(experiments_behind(changed_parts, before, after))
  prove every experiment: Name {
    experiments.keys().sorted().has(experiment) == experiments.has(experiment)
  }

  Effect {
    experiments: experiments.keys().sorted(),
    harmed_beams: harm.harmed_beams(before, after),
    unchanged_beams: beam_names(before)
      .filter(name => not changed_beams.any(change => change.name == name)),
    changed_beams,
    changed_parts,
    dark_ties: tie_light.dark_ties(before, after),
  }
}

// ## Beams

// A beam that's added has no `before`, and one that's removed has no `after`. Neither has the
// differences.
pub data BeamChange {
  name: Name,
  moved_khz: Int?,
  gained_mw: Millionths?,
  before: Beam?,
  after: Beam?,
}

spec fn BeamChange.shows_a_difference(self) -> Bool {
  @before != @after
    and if @before is some(was) and @after is some(now) {
      @moved_khz is some(moved)
        and was.frequency_khz + moved == now.frequency_khz
        and @gained_mw is some(gained)
        and was.power_mw.units + gained.units == now.power_mw.units
    } else {
      @moved_khz is none and @gained_mw is none
    }
}

// Each beam that changes, comes or goes is listed, with what it was and what it will be, and no
// other is.
pub spec fn are_beam_changes(changes: [BeamChange], before: Lab, after: Lab) -> Bool {
  (every name: Name {
    if beam.named(before, name) != beam.named(after, name) {
      any change in changes { change.name == name }
    }
  })
    and every change in changes {
      change.before == beam.named(before, change.name)
        and change.after == beam.named(after, change.name)
        and change.shows_a_difference()
    }
}

pub fn beam_changes(before: Lab, after: Lab) -> List<BeamChange> {
  claim are_beam_changes(result, before, after)
  claim result.all_distinct(change => change.name)

  var changes = List<BeamChange>()
  names = names_in_either(before, after)
  for at, name in names {
    invariant every change in changes { names[..at].has(change.name) }
    invariant every done in names[..at] {
      if beam.named(before, done) != beam.named(after, done) {
        any change in changes { change.name == done }
      }
    }

    (was, now) = (beam.named(before, name), beam.named(after, name))
    if was != now { changes.push(BeamChange.of(name, was, now)) }
  }

  changes
}

fn BeamChange.of(name: Name, before: Beam?, after: Beam?) -> BeamChange {
  var change = BeamChange { name, moved_khz: none, gained_mw: none, before, after }
  if before is some(was) and after is some(now) {
    change.moved_khz = now.frequency_khz - was.frequency_khz
    change.gained_mw = now.power_mw - was.power_mw
  }

  change
}

fn beam_names(lab: Lab) -> List<Name> {
  claim every name: Name { result.has(name) == (beam.named(lab, name) is not none) }

  beam.all(lab).map(one => one.name)
}

// ## Parts

pub data PartChange { name: Name, before: Part?, after: Part? }

// Each part that differs is listed once, with what it was and what it will be, and no other is.
pub spec fn are_part_changes(changes: [PartChange], before: Lab, after: Lab) -> Bool {
  changes.all_distinct(change => change.name)
    and (every change in changes {
      change.before == before.part_named(change.name)
        and change.after == after.part_named(change.name)
        and change.before != change.after
    })
    and every name: Name {
      if before.part_named(name) != after.part_named(name) {
        any change in changes { change.name == name }
      }
    }
}

pub fn part_changes(before: Lab, after: Lab) -> List<PartChange> {
  claim are_part_changes(result, before, after)

  var changes = List<PartChange>()
  names = names_in_either(before, after)
  for at, name in names {
    invariant every change in changes { names[..at].has(change.name) }
    invariant every done in names[..at] {
      if before.part_named(done) != after.part_named(done) {
        any change in changes { change.name == done }
      }
    }

    (was, now) = (before.part_named(name), after.part_named(name))
    if was != now { changes.push(PartChange { name, before: was, after: now }) }
  }

  changes
}

fn names_in_either(before: Lab, after: Lab) -> List<Name> {
  claim every node in before.nodes { result.has(node.part.name()) }
  claim every node in after.nodes { result.has(node.part.name()) }
  claim result.all_distinct(name => name)

  var names = List<Name>()
  for node in before.nodes { names.push(node.part.name()) }
  for at, node in after.nodes {
    invariant every name in names {
      before.find(name) is not none or any i in 0..at { after.nodes[i].part.name() == name }
    }

    if before.find(node.part.name()) is none { names.push(node.part.name()) }
  }

  names
}

// ## Experiments

spec fn BeamChange.concerns(self, experiment: Name) -> Bool {
  @before?.experiment == experiment or @after?.experiment == experiment
}

// A beam that goes from one experiment to another counts for both.
fn experiments_in(changes: [BeamChange]) -> Set<Name> {
  claim every experiment: Name {
    result.has(experiment) == any change in changes { change.concerns(experiment) }
  }

  var experiments = Set<Name>()
  for at, change in changes {
    invariant every experiment: Name {
      experiments.has(experiment) == any done in changes[..at] { done.concerns(experiment) }
    }

    if change.before is some(was) { experiments.add(was.experiment) }
    if change.after is some(now) { experiments.add(now.experiment) }
  }

  experiments
}

// One of the experiment's beams has a part on its path that the change alters or removes.
spec fn changes_a_path_of(before: Lab, after: Lab, experiment: Name) -> Bool {
  any at, node in before.nodes {
    node.part is :endpoint(end)
      and end.experiment == experiment
      and changes_path_to(before, after, at)
  }
}

spec fn changes_path_to(before: Lab, after: Lab, at: Int) -> Bool {
  any up, node in before.nodes {
    goes_through(before.nodes, at, up) and after.part_named(node.part.name()) != node.part
  }
}

// The paths in `after` needn't be followed too. A beam's path only differs there if one of the
// parts on it has changed.
fn experiments_behind(changes: [PartChange], before: Lab, after: Lab) -> Set<Name> {
  proved require are_part_changes(changes, before, after)
  claim every experiment: Name {
    result.has(experiment) == changes_a_path_of(before, after, experiment)
  }

  changed = Set.of(changes.map(change => change.name))
  var is_behind = List<Bool>(), experiments = Set<Name>()
  for at, node in before.nodes {
    invariant is_behind.size == at
    invariant every done, flag in is_behind { flag == changes_path_to(before, after, done) }
    invariant every experiment: Name {
      experiments.has(experiment) == any done in 0..at {
        before.nodes[done].part is :endpoint(end)
          and end.experiment == experiment
          and is_behind[done]
      }
    }

    is_behind.push(
      changed.has(node.part.name()) or (node.upstream is some(source) and is_behind[source])
    )
    if is_behind[at] and node.part is :endpoint(end) { experiments.add(end.experiment) }
  }

  experiments
}
