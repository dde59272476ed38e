// What can be turned to retune a beam: a shifter, or a tie that has a range.
import ./part { Khz, Part, Passes, Shifter, TiedLaser }

// The setting is a shifter's shift on one pass, or a tie's offset.
pub data Knob { setting: Khz, min_khz: Khz, max_khz: Khz, passes: Passes }
  where min_khz <= setting <= max_khz

pub fn Knob.of(part: Part) -> Knob? {
  claim (result is not none)
    == (part is :shifter(_) or (part is :tied_laser(tie) and tie.min_offset_khz is not none))

  // The claims about proposals and plans read a part's range through this function.
  claim if result is some(knob) and part is :shifter(it) {
    (knob.setting, knob.min_khz, knob.max_khz) == (it.shift_khz, it.min_khz, it.max_khz)
      and knob.passes == it.passes
  }

  claim if result is some(knob) and part is :tied_laser(it) {
    (it.offset_khz, it.min_offset_khz, it.max_offset_khz)
        == (knob.setting, knob.min_khz, knob.max_khz)
      and knob.passes == 1
  }

  match part {
    :shifter(it) => Knob {
      setting: it.shift_khz,
      min_khz: it.min_khz,
      max_khz: it.max_khz,
      passes: it.passes,
    }
    :tied_laser(it) => Knob {
      setting: it.offset_khz,
      min_khz: try it.min_offset_khz,
      max_khz: try it.max_offset_khz,
      passes: 1,
    }
    :laser(_) | :splitter(_) | :loss(_) | :endpoint(_) => none
  }
}

// The part with its shift or its offset at this setting, if its range has that.
pub spec fn turned(part: Part, setting: Khz) -> Part {
  if part is :shifter(it) and it.min_khz <= setting <= it.max_khz {
    return :shifter(Shifter { ..it, shift_khz: setting })
  }

  if part is :tied_laser(it)
      and it.min_offset_khz is some(low)
      and it.max_offset_khz is some(high)
      and low <= setting <= high {
    return :tied_laser(TiedLaser { ..it, offset_khz: setting })
  }

  part
}

// How far the light behind the knob moves when it's turned to this setting.
pub fn Knob.move_at(self, setting: Khz) -> Int { @passes * (setting - @setting) }

pub fn Knob.closest(self, move_khz: Int) -> Khz {
  claim @is_closest(result, move_khz)
  claim @error(result, move_khz) <= move_khz.abs()

  steps = (move_khz.abs() + (@passes - 1) / 2) / @passes
  (@setting + if move_khz < 0 { -steps } else { steps }).clamp(@min_khz, @max_khz)
}

// No setting in the range comes closer to moving the light by `move_khz`, and none that comes as
// close is a smaller move.
pub spec fn Knob.is_closest(self, setting: Int, move_khz: Int) -> Bool {
  @min_khz <= setting <= @max_khz and every other in @min_khz..=@max_khz {
    (@error(setting, move_khz), (setting - @setting).abs())
      <= (@error(other, move_khz), (other - @setting).abs())
  }
}

spec fn Knob.error(self, setting: Int, move_khz: Int) -> Int {
  (@passes * (setting - @setting) - move_khz).abs()
}
