// Finds the setting at which one shifter would bring one beam to a new target.
import ./lab { Lab, Node }
import ./part { Endpoint, Khz, ShiftKhz, Shifter }

// A beam, by its position in the lab, and where it should go. It keeps its tolerance.
pub data Aim { beam: Size, target_khz: Khz }

pub type Verdict =
  | set_to(ShiftKhz)
  | between_steps  // With several passes, each whole kilohertz steps over the tolerance.
  | out_of_range
  | blocked_by(Size)  // The position of a protected beam that would be out of tolerance.

// The settings from `low` to `high`, of which there may be none.
data Window { low: Int, high: Int }

fn Window.is_empty(self) -> Bool { @low > @high }

fn Window.overlap(self, other: Window) -> Window {
  Window { low: max(@low, other.low), high: min(@high, other.high) }
}

// Of the settings that suit the beam and every other protected beam behind the shifter, returns the
// one that comes closest to the target. The shifter has to be on the beam's path.
pub fn judge(lab: Lab, shifter_at: Size, aim: Aim) -> Verdict {
  :shifter(shifter) = lab.nodes[shifter_at].part else panic("only a shifter is judged")
  :endpoint(endpoint) = lab.nodes[aim.beam].part else panic("only a beam is retuned")
  khz = lab.nodes[aim.beam].khz

  var window = settings_within(shifter, aim.target_khz - khz, endpoint.tolerance_khz)
  if window.is_empty() { return :between_steps }
  window = window.overlap(Window { low: shifter.min_khz, high: shifter.max_khz })
  if window.is_empty() { return :out_of_range }

  is_behind = lab.behind(shifter_at)
  for at, node in lab.nodes {
    if at != aim.beam and is_behind[at] and node.part is :endpoint(other) and other.protected {
      allowed = settings_within(shifter, other.target_khz - node.khz, other.tolerance_khz)
      window = window.overlap(allowed)
      if window.is_empty() { return :blocked_by(at) }
    }
  }

  :set_to(nearest_setting(shifter, aim.target_khz - khz).clamp(window.low, window.high))
}

// The settings that move a beam by `move_khz`, give or take the tolerance.
fn settings_within(shifter: Shifter, move_khz: Int, tolerance_khz: Int) -> Window {
  Window {
    low: shifter.shift_khz + (move_khz - tolerance_khz).ceil_div(shifter.passes),
    high: shifter.shift_khz + (move_khz + tolerance_khz).floor_div(shifter.passes),
  }
}

// If two settings are equally near, this is the one that moves the beam less.
fn nearest_setting(shifter: Shifter, move_khz: Int) -> Int {
  steps = (move_khz.abs() + (shifter.passes - 1) / 2) / shifter.passes
  shifter.shift_khz + if move_khz < 0 { -steps } else { steps }
}
