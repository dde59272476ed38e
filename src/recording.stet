// The routes by which students record the lab's parts.
import json { Json }
import server/db { Tx }
import server/http { Created }
import server/verbs { Verbs }
import ./access { Caller, Member, Writer }
import ./lab_store
import ./part { Part }
import ./refusal { Refusal }

pub fn add_routes(edit router: http.Router<Caller>) {
  router.query("GET /parts", list_parts)
  router.change("POST /parts", record_part)
}

data PartList is Json { revision: Int, parts: List<Part> }

// Each part is listed after its source, so the list can be recorded again in this order.
fn list_parts(_: Member, edit tx: Tx) -> PartList {
  stored = lab_store.load(edit tx)
  PartList { revision: stored.revision, parts: stored.lab.nodes.map(node => node.part) }
}

data Recorded is Json { revision: Int }

// This needs no approval, since a new part changes no beam that's already there.
fn record_part(writer: Writer, edit tx: Tx, part: Part) -> Created<Recorded> {
  locked = lab_store.lock(edit tx)
  revision = lab_store.record(edit tx, writer, locked, part) catch Refusal(why) { fail why.error() }
  Created(Recorded { revision })
}
