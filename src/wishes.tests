// Generated edits, which suit whatever part of a grown lab they land on.
import ./edits { Edit }
import ./model { Small }
import ./part { Laser, Loss, Part, Splitter, TiedLaser }
import ./samples { adding, removing, replacing, set_target, tied }

// Something to do to the part that `pick` chooses.
pub type Verb = retune | dim | block | retie | remove | follow

pub data Wish { verb: Verb, pick: u8, amount: Small }
pub type Wishes = List<Wish> where it.size <= 3

pub fn Wish.step(self, parts: [Part]) -> Edit {
  part = parts[Int(@pick) % parts.size]
  name = model.name_of(part)
  match (@verb, part) {
    (:remove, _) => removing(name)
    (:follow, _) => adding(tied("follows-{name}", name, @amount))
    (:dim, :laser(it)) => replacing(:laser(Laser { ..it, power_mw: 50 }))
    (:block, :laser(it)) => replacing(:laser(Laser { ..it, power_mw: 0 }))
    (:block, :tied_laser(it)) => replacing(:tied_laser(TiedLaser { ..it, power_mw: 0 }))
    (:block, :splitter(it)) => replacing(:splitter(Splitter { ..it, shares: [0, it.shares[1]] }))
    (:block, :loss(it)) => replacing(:loss(Loss { ..it, transmission: 0 }))
    (:retie, :tied_laser(it)) => {
      tied_to = model.name_of(parts[@amount.abs() % parts.size])
      replacing(:tied_laser(TiedLaser { ..it, tied_to }))
    }
    (_, :laser(it)) => replacing(:laser(Laser { ..it, reference_khz: it.reference_khz + @amount }))
    (_, :endpoint(it)) => set_target(name, it.target_khz + @amount)
    else => {
      setting = model.settings(part).get(@amount.abs()) else return replacing(part)
      model.setting_edit(part, setting)
    }
  }
}
