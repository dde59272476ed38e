// Generated runs of recording, asking, deciding and restarting, against a plain list of parts.
import json
import server/scenarios { TestClient, kill, start }
import ../edits { Edit }
import ../effect { Effect }
import ../main { with_server }
import ../model
import ../part { Part }
import ../samples {
  adding, cooling_khz, endpoint, imaging_khz, laser, loss, ranged_tie, removing, replacing,
  rubidium_parts, set_offset, set_shift, set_target, shifter, splitter, tied,
}
import ./helpers {
  Seen, add_student, approve, ask, head, listed_beams, record, record_all, seen_in,
}

with main

// Whether one of these can be recorded depends on what has happened before it.
fn spare_parts() -> List<Part> {
  [
    tied("probe-laser", "imaging-aom", 5),
    endpoint("probe", "probe-laser", imaging_khz, experiment: "lattice"),
    endpoint("imaging", "fiber", 0),
    tied("follower", "repump", 0),
    loss("isolator", "master", 0.5),
    endpoint("monitor", "follower", 0, protected: false),
    laser("spare", 0),
  ]
}

// Several of these are harmless alone, and harmful or impossible after another.
fn wishes() -> List<List<Edit>> {
  [
    [set_shift("common", 80_400)],
    [set_shift("cooling-aom", 80_200)],
    [set_shift("imaging-aom", -109_000)],
    [set_offset("repump-laser", 6_836_500)],
    [replacing(ranged_tie("repump-laser", "cube", 6_834_683, (6_834_000, 6_835_000)))],
    [set_shift("cooling-aom", 83_000), set_target("cooling", cooling_khz + 6_000)],
    [replacing(endpoint("imaging", "fiber", imaging_khz))],
    [replacing(splitter("cube", "common", [0.2, 0.75]))],
    [replacing(splitter("cube", "common", [0.75, 0]))],
    [removing("imaging")],
    [removing("cooling"), adding(endpoint("mot", "cooling-aom", cooling_khz - 200))],
    [removing("repump"), removing("repump-laser")],
    [replacing(shifter("common", "isolator", 80_000)), adding(loss("isolator", "master", 0.5))],
    [replacing(tied("master", "probe-laser", 0))],
  ]
}

type Action = record(u8) | ask(u8) | look(u8) | approve(u8) | reject(u8) | withdraw(u8) | crash
type Actions = List<Action> where it.size <= 12

// What the head read of a change, and the parts that the lab then had.
data Reading { given: Seen, effect: Text?, parts: List<Part> }

data ModelChange { steps: List<Edit>, asked_on: List<Part>, seen: Reading, is_pending: Bool = true }

data Model {
  parts: List<Part>,
  revision: Int,
  last_approval: Int = 0,  // The revision that it led to.
  changes: List<ModelChange> = [],
}

fn Model.read(self, at: Size) -> Reading {
  review = head().get("/changes/{at + 1}")
  effect = if review.contains(`"obstacle"`) { none } else { some(review.json_at("effect")) }
  Reading { given: seen_in(review), effect, parts: @parts }
}

fn Model.act(edit self, student: TestClient, action: Action) {
  match action {
    :record(pick) => {
      part = spare_parts()[Int(pick) % spare_parts().size]
      after = model.edited(@parts, [adding(part)])
      expect record(student, part).status() == if after is none { 409 } else { 201 }
      if after is some(parts) { (@parts, @revision) = (parts, @revision + 1) }
    }
    :ask(pick) => {
      steps = wishes()[Int(pick) % wishes().size]
      is_allowed = model.allowed(@parts, steps) is not none
      expect ask(student, steps).status() == if is_allowed { 201 } else { 409 }
      if is_allowed {
        @changes.push(ModelChange { steps, asked_on: @parts, seen: @read(@changes.size) })
      }
    }
    :look(pick) => {
      at = Int(pick) % @changes.size
      if @changes[at].is_pending { @changes[at].seen = @read(at) }
    }
    :approve(pick) => @approve(Int(pick) % @changes.size)
    :reject(pick) => @close(head(), Int(pick) % @changes.size, "reject")
    :withdraw(pick) => @close(student, Int(pick) % @changes.size, "withdraw")
    :crash => {
      kill()
      start([])
    }
  }
}

fn Model.close(edit self, client: TestClient, at: Size, verb: Str) {
  expect client.post("/changes/{at + 1}/{verb}", "").status()
    == if @changes[at].is_pending { 204 } else { 409 }
  @changes[at].is_pending = false
}

// The lab that approving the change leads to, or none if that's refused.
fn Model.outcome(self, change: ModelChange) -> List<Part>? {
  ModelChange { steps, asked_on, seen, is_pending } = change
  if not is_pending or seen.given.revision < @last_approval or seen.effect is none { return none }

  after = try model.allowed(@parts, steps)
  if not model.altered(asked_on, @parts, steps).is_empty() { return none }

  changes_unseen_beam = model.endpoints(@parts).any(one => {
    not seen.parts.has(:endpoint(one))
      and (model.khz(@parts, one.name) != model.khz(after, one.name)
        or model.nanowatts(@parts, one.from, one.output)
          != model.nanowatts(after, one.from, one.output))
  })

  darkens_unseen_tie =
    model.dark_ties(@parts, after).any(name => not seen.parts.has(model.named(@parts, name)))
  if changes_unseen_beam or darkens_unseen_tie { none } else { after }
}

fn Model.approve(edit self, at: Size) {
  (seen, after, beams) = (copy @changes[at].seen, @outcome(@changes[at]), listed_beams())
  expect approve(head(), at + 1, seen.given).status() == if after is none { 409 } else { 200 }
  (@parts, @revision) = (after else return, @revision + 1)
  @last_approval = @revision
  @changes[at].is_pending = false

  kept = head().get("/changes/{at + 1}")
  expect kept.int_at("revision") == seen.given.revision and kept.json_at("effect") == seen.effect

  // The beams are now just those that the head was shown, and those recorded since, as they were.
  effect = json.decode<Effect>(kept.json_at("effect"))
  seen_beams = Set.of(model.endpoints(seen.parts).map(one => one.name))
  promised = beams.filter(
    one => effect.unchanged_beams.has(one.name) or not seen_beams.has(one.name)
  ) + effect.changed_beams.filter_map(change => change.after)
  expect listed_beams().sorted_by(one => one.name[..]) == promised.sorted_by(one => one.name[..])
}

fn Model.expect_same_lab(self) {
  listed = head().get("/parts")
  parts = json.decode<List<Part>>(listed.json_at("parts"))
  expect listed.int_at("revision") == @revision
  expect parts.sorted_by(part => model.name_of(part))
    == @parts.sorted_by(part => model.name_of(part))
  expect listed_beams().map(one => (Text(one.name), one.frequency_khz, one.in_tolerance)).sorted()
    == model.endpoints(@parts)
      .map(end => (Text(end.name), model.khz(@parts, end.name), model.is_in_tolerance(@parts, end)))
      .sorted()
}

test "the stored lab agrees with a plain list of parts, whatever is asked and decided" (
  first: u8,
  actions: Actions,
) {
  set_time_limit(5m)
  with_server(() => {
    ann = add_student("ann")
    record_all(ann, rubidium_parts())
    var lab = Model { parts: rubidium_parts(), revision: 10 }

    // All but the last wish can be asked for in a new lab, so there's always a change to pick.
    lab.act(ann, :ask(first % u8(wishes().size - 1)))
    for action in actions {
      lab.act(ann, action)
      lab.expect_same_lab()
    }

    // Whatever is left is approved if it still can be, as it was last read or else as it is now.
    for at in 0..lab.changes.size {
      lab.approve(at)
      lab.act(ann, :look(u8(at)))
      lab.approve(at)
      lab.expect_same_lab()
    }
  })
}
