// The routes by which students record the lab's parts.
import json { Json }
import server/db { Tx }
import server/http
import server/verbs { Verbs }
import ./access { Member }
import ./part { Part }

pub fn add_routes(edit router: http.Router<Text>) { router.query("GET /parts", list_parts) }

data PartList is Json { parts: List<Part> }

fn list_parts(member: Member, edit tx: Tx) -> PartList {
  rows = tx.all<json.AsText<Part>>("select definition from {access.parts(member)} order by name")
  PartList { parts: rows.map(row => row.value) }
}
