// Keeps the lab in the database. Only parts are stored. Frequency and power are worked out from
// them for each request, so they can't go stale.
import json
import sql { Row }
import server/db { Tx }
import server/row
import ./access { Writer, WritingHead }
import ./effect
import ./harm
import ./lab { Lab, fits, has_just, have_own_names }
import ./part { Name, Part }
import ./refusal { Refusal }

// The revision goes up by one with each write to the lab.
pub data Stored { revision: Int, lab: Lab }

// The lab as a writer sees it. Writers take turns, so it stays so until the transaction ends.
pub check Locked { pub readonly revision: Int, pub readonly lab: Lab }

// A part that an approval wrote has no `recorded_revision`.
data PartRow is Row { name: Text, definition: json.AsText<Part>, recorded_revision: Int? }

fn PartRow.of(part: Part, recorded_revision: Int? = none) -> PartRow {
  PartRow { name: part.name(), definition: json.AsText(part), recorded_revision }
}

pub fn load(edit tx: Tx) -> Stored {
  revision = row.required(tx.one<Int>("select revision from {access.lab()}"))
  Stored { revision, lab: connect(load_parts(edit tx, revision)) }
}

// The parts are read after the lock is taken, so they include the last writer's.
pub fn lock(edit tx: Tx) -> Locked {
  revision = row.required(tx.one<Int>("select revision from {access.lab()} for update"))
  Locked { revision, lab: connect(load_parts(edit tx, revision)) }
}

// The lab just as `load` gave it at this revision. Returns none unless the lab has had that
// revision, and has only had parts recorded since.
pub fn look_back(edit tx: Tx, locked: Locked, revision: Int) -> Lab? {
  if revision == locked.revision { return locked.lab }

  // Each revision since has to have a recorded part to show for it, which an approval's doesn't.
  parts = load_parts(edit tx, revision)
  recorded_since = locked.lab.nodes.size - parts.size
  if revision != locked.revision - recorded_since { return none }
  connect(parts)
}

// Leaves out the parts that were recorded after this revision.
fn load_parts(edit tx: Tx, revision: Int) -> List<Part> {
  rows = tx.all<json.AsText<Part>>("""
    select definition from {access.parts()}
    where recorded_revision is null or recorded_revision <= {revision}
    order by name
    """)
  rows.map(stored => stored.value)
}

fn connect(parts: [Part]) -> Lab {
  Lab.of(parts) catch Refusal(_) { panic("parts are only stored once they've been connected") }
}

// Stores a new part, and returns the new revision.
pub fn record(edit tx: Tx, _: Writer, take locked: Locked, part: Part) -> Int {
  claim before insert(_, new, revision) {
    new == part and fits(old locked.lab, part) and revision == old locked.revision + 1
  }

  claim if fits(old locked.lab, part) { succeeds }
  claim if succeeds {
    insert called and advance called and result == old locked.revision + 1
  }

  var lab = copy locked.lab
  lab.add(part)
  insert(edit tx, part, locked.revision + 1)
  advance(edit tx, locked)
}

// Stores the lab as a change leaves it, and returns the new revision. This is the only way to alter
// or remove a recorded part.
pub fn replace(edit tx: Tx, _: WritingHead, take locked: Locked, after: Lab) -> Int {
  claim if succeeds { harm.keeps_protected_beams(old locked.lab, after) }
  claim if succeeds { harm.spoils_no_beam(old locked.lab, after) }
  claim if fails Refusal(_) { not harm.keeps_protected_beams(old locked.lab, after) }

  // The rows that are written turn the lab's into those of `after`, and the revision moves on.
  claim before rewrite(_, writes) { writes.turn(old locked.lab, into: after) }
  claim if succeeds {
    rewrite returned _ and advance called and result == old locked.revision + 1
  }

  harm.require_harmless(locked.lab, after)
  rewrite(edit tx, Writes.between(locked.lab, after))
  advance(edit tx, locked)
}

// A part that's altered is deleted and inserted again.
data Writes { deleted: List<Name>, inserted: List<Part> }

// What `rewrite`'s two statements are taken to do.
spec fn Writes.applied_to(self, stored: [Part]) -> [Part] {
  stored.filter(part => not @deleted.has(part.name())) + @inserted
}

// `Lab.of` reads such rows back with the very frequencies and powers that `into` has.
spec fn Writes.turn(self, lab: Lab, into: Lab) -> Bool {
  every stored: List<Part> {
    if has_just(lab, stored) { has_just(into, @applied_to(stored)) }
  }
}

fn Writes.between(before: Lab, after: Lab) -> Writes {
  claim result.turn(before, into: after)

  changes = effect.part_changes(before, after)
  writes = Writes {
    deleted: changes.map(change => change.name),
    inserted: changes.filter_map(change => change.after),
  }

  prove have_own_names(writes.inserted)
  prove every part in writes.inserted {
    writes.deleted.has(part.name()) and after.part_named(part.name()) == part
  }

  prove every name: Name {
    writes.deleted.has(name) or before.part_named(name) == after.part_named(name)
  }

  prove every stored: List<Part> {
    if has_just(before, stored) { has_just(after, writes.applied_to(stored)) }
  } by {
    kept = stored.filter(part => not writes.deleted.has(part.name()))
    prove every part in kept { after.part_named(part.name()) == part }
    prove every node in after.nodes { writes.deleted.has(node.part.name()) or kept.has(node.part) }
  }

  writes
}

fn insert(edit tx: Tx, part: Part, revision: Int) {
  tx.insert(access.parts(), PartRow.of(part, revision))
}

fn rewrite(edit tx: Tx, writes: Writes) {
  tx.execute("delete from {access.parts()} where name = any({writes.deleted})")
  _ = tx.insert_all(access.parts(), writes.inserted.map(part => PartRow.of(part)))
}

fn advance(edit tx: Tx, locked: Locked) -> Int {
  revision = locked.revision + 1
  tx.must_change("update {access.lab()} set revision = {revision}")
  revision
}
