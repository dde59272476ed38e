// The routes that show beams, as they are and as they would be. None of them saves anything.
import error
import json { Json }
import server/db { Tx }
import server/http
import server/verbs { Verbs }
import ./access { Caller, Member }
import ./beam { Ancestor, Beam }
import ./edits { Edits }
import ./effect { Effect }
import ./lab { Lab }
import ./lab_store
import ./offer { Advice, RuledOut, Why }
import ./part { Khz, Name }
import ./plan { Plan }
import ./proposal { Proposal }
import ./query
import ./refusal { Refusal }
import ./retune { Aim }

pub fn add_routes(edit router: http.Router<Caller>) {
  router.query("GET /beams", list_beams)
  router.query("GET /beams/:name", show_beam)
  router.query("GET /beams/:name/proposals", propose)
  router.query("POST /previews", preview)

  // The largest plans come to 25 MB, and take most of the 250 ms after which a request is stopped.
  router.with(http.Options { cpu: 2s }, group => group.query("GET /beams/:name/plans", list_plans))
}

// ## Beams

data Filter is http.Query { experiment: Text? = none }
data BeamList is Json { revision: Int, beams: List<Beam> }

fn list_beams(_: Member, edit tx: Tx, _only: query.Only<Filter>, filter: Filter) -> BeamList {
  claim if succeeds {
    any lab_store.load(_) returned stored {
      result.revision == stored.revision
        and result.beams == beam.listing(stored.lab, filter.experiment)
    }
  }

  lab_store.Stored { revision, lab } = lab_store.load(edit tx)
  BeamList { revision, beams: beam.listing(lab, filter.experiment) }
}

data Lineage is Json { revision: Int, beam: Beam, ancestry: List<Ancestor> }

fn show_beam(_: Member, edit tx: Tx, name: Str) -> Lineage {
  claim if succeeds {
    any lab_store.load(_) returned stored {
      result.revision == stored.revision
        and result.beam == beam.named(stored.lab, name)
        and stored.lab.find(name) is some(at)
        and result.ancestry == beam.ancestry(stored.lab, at)
    }
  }

  lab_store.Stored { revision, lab } = lab_store.load(edit tx)
  (position, found) = find_beam(lab, name)
  Lineage { revision, beam: found, ancestry: beam.ancestry(lab, position) }
}

fn find_beam(lab: Lab, name: Str) -> (Size, Beam) {
  position = error.found(lab.find(name))
  (position, error.found(beam.at(lab.nodes[position])))
}

// ## Proposals and plans

// With no target, the beam is brought to the one that it has. An empty one is refused.
data Wish { target_khz: Khz? = none }
Wish is http.Query { null_is_none = false }

// The wish, for one beam in one reading of the lab.
data Question { revision: Int, lab: Lab, beam: Beam, aim: Aim }

fn read_question(edit tx: Tx, name: Str, wish: Wish) -> Question {
  claim if succeeds {
    any lab_store.load(_) returned stored {
      result.revision == stored.revision
        and result.lab == stored.lab
        and result.beam == beam.named(stored.lab, name)
        and stored.lab.find(name) == result.aim.beam
        and result.aim.target_khz == (wish.target_khz else result.beam.target_khz)
    }
  }

  lab_store.Stored { revision, lab } = lab_store.load(edit tx)
  (position, found) = find_beam(lab, name)
  aim = Aim { beam: position, target_khz: wish.target_khz else found.target_khz }
  Question { revision, lab, beam: found, aim }
}

// Callers know a knob that's ruled out as a `shifter` here, and as a `lead` in the plans.
data RuledOutShifter is Json { shifter: Name, why: Why, beam: Name? = none }

spec fn RuledOutShifter.meaning(self) -> RuledOut {
  RuledOut { knob: @shifter, why: @why, beam: @beam }
}

data Proposals is Json {
  revision: Int,
  beam: Beam,
  proposals: List<Proposal>,
  ruled_out: List<RuledOutShifter>,
}

fn propose(_: Member, edit tx: Tx, name: Str, _only: query.Only<Wish>, wish: Wish) -> Proposals {
  claim if succeeds {
    any read_question(_, of, wanted) returned asked {
      (of, wanted, result.revision, result.beam) == (name, wish, asked.revision, asked.beam)
        and proposal.advise(asked.lab, asked.aim) == Advice {
          offers: result.proposals,
          ruled_out: result.ruled_out.map(one => one.meaning()),
        }
    }
  }

  Question { revision, lab, beam: found, aim } = read_question(edit tx, name, wish)
  Advice { offers, ruled_out } = proposal.advise(lab, aim)
  worded = ruled_out.map(one => RuledOutShifter { shifter: one.knob, why: one.why, beam: one.beam })
  Proposals { revision, beam: found, proposals: offers, ruled_out: worded }
}

data RuledOutLead is Json { lead: Name, why: Why, beam: Name? = none }

spec fn RuledOutLead.meaning(self) -> RuledOut { RuledOut { knob: @lead, why: @why, beam: @beam } }

data Plans is Json { revision: Int, beam: Beam, plans: List<Plan>, ruled_out: List<RuledOutLead> }

fn list_plans(_: Member, edit tx: Tx, name: Str, _only: query.Only<Wish>, wish: Wish) -> Plans {
  claim if succeeds {
    any read_question(_, of, wanted) returned asked {
      (of, wanted, result.revision, result.beam) == (name, wish, asked.revision, asked.beam)
        and plan.advise(asked.lab, asked.aim)
          == Advice { offers: result.plans, ruled_out: result.ruled_out.map(one => one.meaning()) }
    }
  }

  Question { revision, lab, beam: found, aim } = read_question(edit tx, name, wish)
  Advice { offers, ruled_out } = plan.advise(lab, aim)
  worded = ruled_out.map(one => RuledOutLead { lead: one.knob, why: one.why, beam: one.beam })
  Plans { revision, beam: found, plans: offers, ruled_out: worded }
}

// ## Previews

data Trial is Json { edits: Edits }
data Preview is Json { revision: Int, effect: Effect }

fn preview(_: Member, edit tx: Tx, trial: Trial) -> Preview {
  claim if succeeds {
    any lab_store.load(_) returned stored {
      result.revision == stored.revision
        and result.effect == effect.between(stored.lab, edits.apply(stored.lab, trial.edits))
    }
  }

  lab_store.Stored { revision, lab } = lab_store.load(edit tx)
  after = edits.apply(lab, trial.edits) catch Refusal(why) { fail why.error() }
  Preview { revision, effect: effect.between(lab, after) }
}
