// Which protected beams a change would harm. A change that harms any is refused.
import ./beam { Beam }
import ./lab { Lab, Node }
import ./part { Name }
import ./refusal { Refusal }

// Rule 4 for a beam that keeps its name. If it's protected before or after a change, it may only
// end out of tolerance if it began so, and hasn't moved. Keep this apart from `is_harmed`, which it
// checks.
pub spec fn is_spared(was: Node, now: Node) -> Bool {
  if was.part is :endpoint(first)
      and now.part is :endpoint(second)
      and first.name == second.name
      and (first.protected or second.protected)
      and (now.khz - second.target_khz).abs() > second.tolerance_khz {
    (was.khz - first.target_khz).abs() > first.tolerance_khz and now.khz == was.khz
  } else {
    true
  }
}

// Rule 4 for a beam with a new name. It must end in tolerance if the change drops a beam that was
// protected and in tolerance. Keep this apart from `harmed_newcomers`, which it checks.
pub spec fn is_spoiled_newcomer(before: Lab, after: Lab, now: Node) -> Bool {
  now.part is :endpoint(new)
    and beam.named(before, new.name) is none
    and (now.khz - new.target_khz).abs() > new.tolerance_khz
    and any was in before.nodes {
      was.part is :endpoint(dropped)
        and beam.named(after, dropped.name) is none
        and dropped.protected
        and (was.khz - dropped.target_khz).abs() <= dropped.tolerance_khz
    }
}

pub spec fn keeps_protected_beams(before: Lab, after: Lab) -> Bool {
  (every was in before.nodes, now in after.nodes { is_spared(was, now) })
    and every now in after.nodes { not is_spoiled_newcomer(before, after, now) }
}

pub spec fn harms(before: Lab, after: Lab, name: Str) -> Bool {
  (any was in before.nodes, now in after.nodes {
    was.part.name() == name and not is_spared(was, now)
  })
    or any now in after.nodes {
      now.part.name() == name and is_spoiled_newcomer(before, after, now)
    }
}

// What rule 4 is for: if a protected beam was in tolerance, so is each beam that it may have
// become.
pub spec fn spoils_no_beam(before: Lab, after: Lab) -> Bool {
  every was in before.nodes, now in after.nodes {
    if may_become(before, after, was.part.name(), now.part.name()) { stays_in_tolerance(was, now) }
  }
}

// A beam keeps its name, or else its name is gone, and it could be any beam whose name is new.
spec fn may_become(before: Lab, after: Lab, first: Str, second: Str) -> Bool {
  first == second or (beam.named(after, first) is none and beam.named(before, second) is none)
}

spec fn stays_in_tolerance(was: Node, now: Node) -> Bool {
  if was.part is :endpoint(first)
      and now.part is :endpoint(second)
      and first.protected
      and (was.khz - first.target_khz).abs() <= first.tolerance_khz {
    (now.khz - second.target_khz).abs() <= second.tolerance_khz
  } else {
    true
  }
}

pub fn require_harmless(before: Lab, after: Lab) {
  claim succeeds == keeps_protected_beams(before, after)
  claim if succeeds { spoils_no_beam(before, after) }
  claim if fails Refusal(why) {
    why.reason == :harms_protected and harms(before, after, why.part)
  }

  if harmed_beams(before, after).first() is some(name) {
    fail Refusal { part: name, reason: :harms_protected }
  }
}

// Names the protected beams that the change would put out of tolerance, as they're named after it.
pub fn harmed_beams(before: Lab, after: Lab) -> List<Name> {
  claim every name: Name { result.has(name) == harms(before, after, name) }
  claim result.is_empty() == keeps_protected_beams(before, after)

  var harmed = List<Name>()
  for at, node in before.nodes {
    invariant every name in harmed { harms(before, after, name) }
    invariant every done in before.nodes[..at], now in after.nodes {
      is_spared(done, now) or harmed.has(done.part.name())
    }

    was = beam.at(node) else continue
    now = beam.named(after, was.name) else continue
    if is_harmed(was, now) { harmed.push(was.name) }
  }

  harmed + harmed_newcomers(before, after)
}

// Nothing can tell which new beam is a dropped one under another name, so each is taken to be.
fn harmed_newcomers(before: Lab, after: Lab) -> List<Name> {
  claim every now in after.nodes {
    if is_spoiled_newcomer(before, after, now) { result.has(now.part.name()) }
  }

  claim every name in result {
    any now in after.nodes {
      now.part.name() == name and is_spoiled_newcomer(before, after, now)
    }
  }

  drops_a_protected_beam = beam.all(before)
    .any(was => was.protected and was.in_tolerance and beam.named(after, was.name) is none)
  if not drops_a_protected_beam { return [] }

  beam.all(after)
    .filter(now => not now.in_tolerance and beam.named(before, now.name) is none)
    .map(now => now.name)
}

// Protection on either side counts, so that one change can't both drop it and spoil the beam. A
// beam that's already out of tolerance isn't harmed by being left where it is.
fn is_harmed(was: Beam, now: Beam) -> Bool {
  if now.in_tolerance or not (was.protected or now.protected) { return false }
  was.in_tolerance or now.frequency_khz != was.frequency_khz
}
