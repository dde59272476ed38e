// Finds the setting at which one shifter would bring one beam to a new target.
import ./lab { Lab, Node, goes_through, shift_of }
import ./part { Endpoint, Khz, ShiftKhz, Shifter }

// A beam, by its position in the lab, and where it should go. It keeps its tolerance.
pub data Aim { beam: Size, target_khz: Khz }

pub type Verdict =
  | set_to(ShiftKhz)
  | between_steps  // With several passes, each whole kilohertz steps over the tolerance.
  | out_of_range
  | blocked_by(Size)  // The position of a protected beam that would be out of tolerance.

// The frequency that a part would have with one shifter at another setting, added up afresh from
// its reference.
pub spec fn khz_if(nodes: [Node], at: Int, shifter_at: Int, setting: Int) -> Int {
  decreases max(at, 0)

  node = nodes.get(at) else return 0
  own = if at == shifter_at and node.part is :shifter(shifter) {
    shifter.passes * setting
  } else {
    shift_of(node.part)
  }

  own
    + if node.upstream is some(up) and up < at { khz_if(nodes, up, shifter_at, setting) } else { 0 }
}

// How far the beam would be from its new target.
pub spec fn miss(lab: Lab, shifter_at: Int, aim: Aim, setting: Int) -> Int {
  (khz_if(lab.nodes, aim.beam, shifter_at, setting) - aim.target_khz).abs()
}

// The setting is in the shifter's range, and puts the beam within tolerance of its new target.
pub spec fn does_the_job(lab: Lab, shifter_at: Int, aim: Aim, setting: Int) -> Bool {
  lab.nodes.get(shifter_at)?.part is some(:shifter(shifter))
    and lab.nodes.get(aim.beam)?.part is some(:endpoint(endpoint))
    and shifter.min_khz <= setting <= shifter.max_khz
    and miss(lab, shifter_at, aim, setting) <= endpoint.tolerance_khz
}

// Some whole setting would do the job, if the shifter's range had no ends.
pub spec fn can_come_near(lab: Lab, shifter_at: Int, aim: Aim) -> Bool {
  lab.nodes.get(aim.beam)?.part is some(:endpoint(endpoint)) and any setting: Int {
    miss(lab, shifter_at, aim, setting) <= endpoint.tolerance_khz
  }
}

// The part at `at` would be in tolerance, or else it's not a protected beam behind the shifter.
pub spec fn spares(lab: Lab, shifter_at: Int, setting: Int, at: Int) -> Bool {
  if lab.nodes.get(at)?.part is some(:endpoint(other))
      and other.protected
      and goes_through(lab.nodes, at, shifter_at) {
    (khz_if(lab.nodes, at, shifter_at, setting) - other.target_khz).abs() <= other.tolerance_khz
  } else {
    true
  }
}

spec fn is_present(lab: Lab, shifter_at: Int, setting: Int) -> Bool {
  lab.nodes.get(shifter_at)?.part is some(:shifter(shifter)) and setting == shifter.shift_khz
}

// The present setting moves nothing, so it needn't bring in a beam that's already out of tolerance.
pub spec fn is_allowed(lab: Lab, shifter_at: Int, aim: Aim, setting: Int) -> Bool {
  does_the_job(lab, shifter_at, aim, setting)
    and (is_present(lab, shifter_at, setting)
      or every at in 0..lab.nodes.size { at == aim.beam or spares(lab, shifter_at, setting, at) })
}

// The part at `at` is another protected beam, which rules out a setting that would do the job.
pub spec fn is_in_the_way(lab: Lab, shifter_at: Int, aim: Aim, at: Int) -> Bool {
  at != aim.beam
    and lab.nodes.get(at)?.part is some(:endpoint(other))
    and other.protected
    and any setting: Int {
      does_the_job(lab, shifter_at, aim, setting) and not spares(lab, shifter_at, setting, at)
    }
}

// The harm that an adjustment must never do, wherever in the lab the other beam is.
pub spec fn keeps_others_in_tolerance(lab: Lab, shifter_at: Int, aim: Aim, setting: Int) -> Bool {
  every at, node in lab.nodes {
    if at != aim.beam
        and node.part is :endpoint(other)
        and other.protected
        and (node.khz - other.target_khz).abs() <= other.tolerance_khz {
      (khz_if(lab.nodes, at, shifter_at, setting) - other.target_khz).abs() <= other.tolerance_khz
    }
  }
}

// A shifter moves all that's behind it by the same amount, and nothing else.
pub proof fn moves_together(lab: Lab, shifter_at: Int, shifter: Shifter, at: Int) {
  require 0 <= at < lab.nodes.size
  require 0 <= shifter_at < lab.nodes.size and lab.nodes[shifter_at].part == :shifter(shifter)
  claim every setting: Int {
    khz_if(lab.nodes, at, shifter_at, setting)
      == lab.nodes[at].khz
        + if goes_through(lab.nodes, at, shifter_at) {
          shifter.passes * (setting - shifter.shift_khz)
        } else {
          0
        }
  }

  decreases at

  if lab.nodes[at].upstream is some(up) {
    moves_together(lab, shifter_at, shifter, up)
    only_looks_upstream(lab.nodes, up, shifter_at)
  }
}

proof fn only_looks_upstream(nodes: [Node], at: Int, ancestor: Int) {
  claim if goes_through(nodes, at, ancestor) { ancestor <= at }
  decreases max(at, 0)

  if nodes.get(at)?.upstream is some(up) and up < at { only_looks_upstream(nodes, up, ancestor) }
}

// The settings from `low` to `high`, of which there may be none.
data Window { low: Int, high: Int }

spec fn Window.has(self, setting: Int) -> Bool { @low <= setting <= @high }

fn Window.is_empty(self) -> Bool { @low > @high }

fn Window.overlap(self, other: Window) -> Window {
  Window { low: max(@low, other.low), high: min(@high, other.high) }
}

// Of the settings that suit the beam, and that either move nothing or suit every other protected
// beam behind the shifter, returns the one that comes closest to the target.
pub fn judge(lab: Lab, shifter_at: Size, aim: Aim) -> Verdict {
  proved require goes_through(lab.nodes, aim.beam, shifter_at)
  claim if result is :set_to(setting) { is_allowed(lab, shifter_at, aim, setting) }
  claim if result is :set_to(setting) { keeps_others_in_tolerance(lab, shifter_at, aim, setting) }

  // No setting that would do is overlooked, and none would come closer.
  claim every other: Int {
    if is_allowed(lab, shifter_at, aim, other) {
      result is :set_to(setting)
        and miss(lab, shifter_at, aim, setting) <= miss(lab, shifter_at, aim, other)
    }
  }

  // The reason that's given is true.
  claim (result is :between_steps) == not can_come_near(lab, shifter_at, aim)
  claim (result is :between_steps | :out_of_range)
    == not any setting: Int { does_the_job(lab, shifter_at, aim, setting) }
  claim if result is :blocked_by(at) { is_in_the_way(lab, shifter_at, aim, at) }

  :shifter(shifter) = lab.nodes[shifter_at].part else panic("only a shifter is judged")
  :endpoint(endpoint) = lab.nodes[aim.beam].part else panic("only a beam is retuned")
  khz = lab.nodes[aim.beam].khz
  proof moves_together(lab, shifter_at, shifter, aim.beam)

  var window = settings_within(shifter, aim.target_khz - khz, endpoint.tolerance_khz)
  if window.is_empty() { return :between_steps }
  prove miss(lab, shifter_at, aim, window.low) <= endpoint.tolerance_khz
  window = window.overlap(Window { low: shifter.min_khz, high: shifter.max_khz })
  if window.is_empty() { return :out_of_range }

  present_miss = (khz - aim.target_khz).abs()
  can_stay = present_miss <= endpoint.tolerance_khz
  prove every at, node in lab.nodes {
    khz_if(lab.nodes, at, shifter_at, shifter.shift_khz) == node.khz
  }

  is_behind = lab.behind(shifter_at)
  for at, node in lab.nodes {
    // The window holds just the settings that do the job and spare the beams seen so far.
    invariant window.low <= window.high
    invariant every setting: Int {
      if window.has(setting) { does_the_job(lab, shifter_at, aim, setting) }
    }

    invariant every setting: Int {
      if window.has(setting) {
        every i in 0..at { i == aim.beam or spares(lab, shifter_at, setting, i) }
      }
    }

    invariant every setting: Int {
      if is_allowed(lab, shifter_at, aim, setting) {
        window.has(setting) or setting == shifter.shift_khz
      }
    }

    proof moves_together(lab, shifter_at, shifter, at)
    if at != aim.beam and is_behind[at] and node.part is :endpoint(other) and other.protected {
      allowed = settings_within(shifter, other.target_khz - node.khz, other.tolerance_khz)
      prove allowed.has(window.low) or not spares(lab, shifter_at, window.low, at)
      window = window.overlap(allowed)
      if window.is_empty() {
        return if can_stay { :set_to(shifter.shift_khz) } else { :blocked_by(at) }
      }
    }
  }

  best = nearest_setting(shifter, aim.target_khz - khz).clamp(window.low, window.high)
  best_miss = (khz + (best - shifter.shift_khz) * shifter.passes - aim.target_khz).abs()
  prove does_the_job(lab, shifter_at, aim, best) and best_miss == miss(lab, shifter_at, aim, best)
  if present_miss <= best_miss { return :set_to(shifter.shift_khz) }

  prove every at in 0..lab.nodes.size {
    goes_through(lab.nodes, at, shifter_at)
      or khz_if(lab.nodes, at, shifter_at, best) == lab.nodes[at].khz
  } by {
    moves_together(lab, shifter_at, shifter, at)
  }

  :set_to(best)
}

// The settings that move a beam by `move_khz`, give or take the tolerance.
fn settings_within(shifter: Shifter, move_khz: Int, tolerance_khz: Int) -> Window {
  claim every setting: Int {
    result.has(setting)
      == ((shifter.passes * (setting - shifter.shift_khz) - move_khz).abs() <= tolerance_khz)
  }

  Window {
    low: shifter.shift_khz + (move_khz - tolerance_khz).ceil_div(shifter.passes),
    high: shifter.shift_khz + (move_khz + tolerance_khz).floor_div(shifter.passes),
  }
}

// If two settings are equally near, this is the one that moves the beam less.
fn nearest_setting(shifter: Shifter, move_khz: Int) -> Int {
  claim 2 * (shifter.passes * (result - shifter.shift_khz) - move_khz).abs() <= shifter.passes

  steps = (move_khz.abs() + (shifter.passes - 1) / 2) / shifter.passes
  shifter.shift_khz + if move_khz < 0 { -steps } else { steps }
}
