// Finds the setting at which one knob would bring one beam to a new target.
import ./knob { Knob }
import ./lab { Lab, Node, goes_through, shift_of }
import ./part { Endpoint, Khz }

// A beam, by its position in the lab, and where it should go. It keeps its tolerance.
pub data Aim { beam: Size, target_khz: Khz }

pub type Verdict =
  | set_to(Khz)
  | between_steps  // With several passes, each whole kilohertz steps over the tolerance.
  | out_of_range
  | blocked_by(Size)  // The position of a protected beam that would be out of tolerance.

pub spec fn knob_in(lab: Lab, at: Int) -> Knob? { Knob.of((try lab.nodes.get(at)).part) }

// The frequency that a part would have with one knob at another setting, added up afresh from
// its reference.
pub spec fn khz_if(nodes: [Node], at: Int, knob_at: Int, setting: Int) -> Int {
  decreases max(at, 0)

  node = nodes.get(at) else return 0
  own = if at == knob_at and Knob.of(node.part) is some(knob) {
    knob.passes * setting
  } else {
    shift_of(node.part)
  }

  own + if node.upstream is some(up) and up < at { khz_if(nodes, up, knob_at, setting) } else { 0 }
}

// How far the beam would be from its new target.
pub spec fn miss(lab: Lab, knob_at: Int, aim: Aim, setting: Int) -> Int {
  (khz_if(lab.nodes, aim.beam, knob_at, setting) - aim.target_khz).abs()
}

// The setting is in the knob's range, and puts the beam within tolerance of its new target.
pub spec fn does_the_job(lab: Lab, knob_at: Int, aim: Aim, setting: Int) -> Bool {
  knob_in(lab, knob_at) is some(knob)
    and lab.nodes.get(aim.beam)?.part is some(:endpoint(endpoint))
    and knob.min_khz <= setting <= knob.max_khz
    and miss(lab, knob_at, aim, setting) <= endpoint.tolerance_khz
}

// Some whole setting would do the job, if the knob's range had no ends.
pub spec fn can_come_near(lab: Lab, knob_at: Int, aim: Aim) -> Bool {
  lab.nodes.get(aim.beam)?.part is some(:endpoint(endpoint))
    and any setting: Int { miss(lab, knob_at, aim, setting) <= endpoint.tolerance_khz }
}

// The part at `at` would be in tolerance, or else it's not a protected beam behind the knob.
pub spec fn spares(lab: Lab, knob_at: Int, setting: Int, at: Int) -> Bool {
  if lab.nodes.get(at)?.part is some(:endpoint(other))
      and other.protected
      and goes_through(lab.nodes, at, knob_at) {
    (khz_if(lab.nodes, at, knob_at, setting) - other.target_khz).abs() <= other.tolerance_khz
  } else {
    true
  }
}

spec fn is_present(lab: Lab, knob_at: Int, setting: Int) -> Bool {
  knob_in(lab, knob_at) is some(knob) and setting == knob.setting
}

// The present setting moves nothing, so it needn't bring in a beam that's already out of tolerance.
pub spec fn is_allowed(lab: Lab, knob_at: Int, aim: Aim, setting: Int) -> Bool {
  does_the_job(lab, knob_at, aim, setting)
    and (is_present(lab, knob_at, setting)
      or every at in 0..lab.nodes.size { at == aim.beam or spares(lab, knob_at, setting, at) })
}

// The part at `at` is another protected beam, which rules out a setting that would do the job.
pub spec fn is_in_the_way(lab: Lab, knob_at: Int, aim: Aim, at: Int) -> Bool {
  at != aim.beam
    and lab.nodes.get(at)?.part is some(:endpoint(other))
    and other.protected
    and any setting: Int {
      does_the_job(lab, knob_at, aim, setting) and not spares(lab, knob_at, setting, at)
    }
}

// Every other protected beam that was in tolerance stays in it, wherever in the lab it is.
pub spec fn keeps_others_in_tolerance(lab: Lab, knob_at: Int, aim: Aim, setting: Int) -> Bool {
  every at, node in lab.nodes {
    if at != aim.beam
        and node.part is :endpoint(other)
        and other.protected
        and (node.khz - other.target_khz).abs() <= other.tolerance_khz {
      (khz_if(lab.nodes, at, knob_at, setting) - other.target_khz).abs() <= other.tolerance_khz
    }
  }
}

// A knob moves all that's behind it by the same amount, and nothing else.
pub proof fn moves_together(lab: Lab, knob_at: Int, at: Int) {
  require 0 <= at < lab.nodes.size
  claim every setting: Int {
    khz_if(lab.nodes, at, knob_at, setting)
      == lab.nodes[at].khz
        + if goes_through(lab.nodes, at, knob_at) and knob_in(lab, knob_at) is some(knob) {
          knob.passes * (setting - knob.setting)
        } else {
          0
        }
  }

  decreases at

  if lab.nodes[at].upstream is some(up) {
    moves_together(lab, knob_at, up)
    only_looks_upstream(lab.nodes, up, knob_at)
  }
}

pub proof fn only_looks_upstream(nodes: [Node], at: Int, ancestor: Int) {
  claim if goes_through(nodes, at, ancestor) { ancestor <= at }
  decreases max(at, 0)

  if nodes.get(at)?.upstream is some(up) and up < at { only_looks_upstream(nodes, up, ancestor) }
}

// The settings from `low` to `high`, of which there may be none.
data Window { low: Int, high: Int }

spec fn Window.has(self, setting: Int) -> Bool { @low <= setting <= @high }

fn Window.is_empty(self) -> Bool { @low > @high }

fn Window.overlap(self, other: Window) -> Window {
  Window { low: max(@low, other.low), high: min(@high, other.high) }
}

// Of the settings that suit the beam, and that either move nothing or suit every other protected
// beam behind the knob, returns the one that comes closest to the target.
pub fn judge(lab: Lab, knob_at: Size, aim: Aim) -> Verdict {
  proved require goes_through(lab.nodes, aim.beam, knob_at)
  claim if result is :set_to(setting) { is_allowed(lab, knob_at, aim, setting) }
  claim if result is :set_to(setting) { keeps_others_in_tolerance(lab, knob_at, aim, setting) }

  // No setting that would do is overlooked, and none would come closer.
  claim every other: Int {
    if is_allowed(lab, knob_at, aim, other) {
      result is :set_to(setting)
        and miss(lab, knob_at, aim, setting) <= miss(lab, knob_at, aim, other)
    }
  }

  // The reason that's given is true.
  claim (result is :between_steps) == not can_come_near(lab, knob_at, aim)
  claim (result is :between_steps | :out_of_range)
    == not any setting: Int { does_the_job(lab, knob_at, aim, setting) }
  claim if result is :blocked_by(at) { is_in_the_way(lab, knob_at, aim, at) }

  knob = Knob.of(lab.nodes[knob_at].part) else panic("only a knob is judged")
  :endpoint(endpoint) = lab.nodes[aim.beam].part else panic("only a beam is retuned")
  khz = lab.nodes[aim.beam].khz
  proof moves_together(lab, knob_at, aim.beam)

  var window = settings_within(knob, aim.target_khz - khz, endpoint.tolerance_khz)
  if window.is_empty() { return :between_steps }
  prove miss(lab, knob_at, aim, window.low) <= endpoint.tolerance_khz
  window = window.overlap(Window { low: knob.min_khz, high: knob.max_khz })
  if window.is_empty() { return :out_of_range }

  present_miss = (khz - aim.target_khz).abs()
  can_stay = present_miss <= endpoint.tolerance_khz
  prove every at, node in lab.nodes { khz_if(lab.nodes, at, knob_at, knob.setting) == node.khz }

  is_behind = lab.behind(knob_at)
  for at, node in lab.nodes {
    // The window holds just the settings that do the job and spare the beams seen so far.
    invariant window.low <= window.high
    invariant every setting: Int {
      if window.has(setting) { does_the_job(lab, knob_at, aim, setting) }
    }

    invariant every setting: Int {
      if window.has(setting) {
        every i in 0..at { i == aim.beam or spares(lab, knob_at, setting, i) }
      }
    }

    invariant every setting: Int {
      if is_allowed(lab, knob_at, aim, setting) { window.has(setting) or setting == knob.setting }
    }

    proof moves_together(lab, knob_at, at)
    if at != aim.beam and is_behind[at] and node.part is :endpoint(other) and other.protected {
      allowed = settings_within(knob, other.target_khz - node.khz, other.tolerance_khz)
      prove allowed.has(window.low) or not spares(lab, knob_at, window.low, at)
      window = window.overlap(allowed)
      if window.is_empty() {
        return if can_stay { :set_to(knob.setting) } else { :blocked_by(at) }
      }
    }
  }

  best = knob.closest(aim.target_khz - khz).clamp(window.low, window.high)
  best_miss = (khz + knob.move_at(best) - aim.target_khz).abs()
  prove does_the_job(lab, knob_at, aim, best) and best_miss == miss(lab, knob_at, aim, best)
  if present_miss <= best_miss { return :set_to(knob.setting) }

  prove every at in 0..lab.nodes.size {
    goes_through(lab.nodes, at, knob_at)
      or khz_if(lab.nodes, at, knob_at, best) == lab.nodes[at].khz
  } by {
    moves_together(lab, knob_at, at)  // A knob moves nothing that isn't behind it.
  }

  :set_to(best)
}

// The settings that move a beam by `move_khz`, give or take the tolerance.
fn settings_within(knob: Knob, move_khz: Int, tolerance_khz: Int) -> Window {
  claim every setting: Int {
    result.has(setting)
      == ((knob.passes * (setting - knob.setting) - move_khz).abs() <= tolerance_khz)
  }

  Window {
    low: knob.setting + (move_khz - tolerance_khz).ceil_div(knob.passes),
    high: knob.setting + (move_khz + tolerance_khz).floor_div(knob.passes),
  }
}
