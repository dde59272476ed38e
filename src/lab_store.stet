// Keeps the lab in the database. Only parts are stored. Frequency and power are worked out from
// them for each request, so they can't go stale.
import json
import sql { Row }
import server/db { Tx }
import server/row
import ./access { Head }
import ./effect
import ./lab { Lab }
import ./part { Part }
import ./refusal { Refusal }

// The revision goes up by one with each write to the lab.
pub data Stored { revision: Int, lab: Lab }

// The lab as a writer sees it. Writers take turns, so it stays so until the transaction ends.
pub check Locked { pub readonly revision: Int, pub readonly lab: Lab }

data PartRow is Row { name: Text, definition: json.AsText<Part> }

fn PartRow.of(part: Part) -> PartRow {
  PartRow { name: part.name(), definition: json.AsText(part) }
}

pub fn load(edit tx: Tx) -> Stored {
  revision = row.required(tx.one<Int>("select revision from {access.lab()}"))
  Stored { revision, lab: load_parts(edit tx) }
}

// The parts are read after the lock is taken, so they include the last writer's.
pub fn lock(edit tx: Tx) -> Locked {
  revision = row.required(tx.one<Int>("select revision from {access.lab()} for update"))
  Locked { revision, lab: load_parts(edit tx) }
}

fn load_parts(edit tx: Tx) -> Lab {
  rows = tx.all<json.AsText<Part>>("select definition from {access.parts()} order by name")
  Lab.of(rows.map(stored => stored.value)) catch Refusal(_) {
    panic("parts are only stored once they've been connected")
  }
}

// Stores a new part, and returns the new revision.
pub fn record(edit tx: Tx, take locked: Locked, part: Part) -> Int {
  var lab = copy locked.lab
  lab.add(part)
  tx.insert(access.parts(), PartRow.of(part))
  advance(edit tx, locked)
}

// Stores the lab as a change leaves it, and returns the new revision. This is the only way to alter
// or remove a recorded part.
pub fn replace(edit tx: Tx, _: Head, take locked: Locked, after: Lab) -> Int {
  claim if succeeds { effect.keeps_protected_beams(old locked.lab, after) }
  claim if succeeds { effect.spoils_no_beam(old locked.lab, after) }

  effect.require_harmless(locked.lab, after)

  changes = effect.part_changes(locked.lab, after)
  names = changes.map(change => change.name)
  tx.execute("delete from {access.parts()} where name = any({names})")
  rows = changes.filter_map(change => change.after.map(part => PartRow.of(part)))
  _ = tx.insert_all(access.parts(), rows)
  advance(edit tx, locked)
}

fn advance(edit tx: Tx, locked: Locked) -> Int {
  revision = locked.revision + 1
  tx.must_change("update {access.lab()} set revision = {revision}")
  revision
}
