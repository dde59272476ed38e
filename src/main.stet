// A service that follows a lab's laser light from its lasers to the atoms. Any number of copies can
// share the database.
//
// What must never happen, and what stops it. NOTES.md has these rules in full.
// - A frequency is wrong, light is made or counted twice, or ties form a loop. The claims on Lab,
//   in lab.stet, rule those out, and proofs/power.stet adds up the whole lab's light.
// - A proposal or a plan misses what it promised, leaves a knob's range or spoils a protected beam.
//   See the claims on `proposal.advise` and `plan.advise`, and proofs/keeping_a_promise.stet for
//   the lab that their edits lead to.
// - A knob is ruled out though a head could approve a setting that does the job. See the same
//   claims, and `offer.approvable_setting_is_allowed`.
// - A plan moves a beam farther than its lead would alone. See proofs/following_a_plan.stet.
// - A shifter or a tie is left outside its range. Their types, in part.stet, rule that out.
// - An approval spoils a protected beam, even under a new name. `lab_store.replace` refuses that,
//   by the rules in harm.stet.
// - A change is approved that no head read. `changes.approve` needs the receipt that came with it,
//   and `approval.receipt` gives no two changes or revisions the same one.
// - A beam changes in a way that no head saw. Only `changes.approve` replaces parts, and only if
//   `approval.judge` finds that the effect at the head's revision has every beam that would change.
//   The claims on `effect.between` say that what's shown is true, and those on `edits.apply`,
//   `lab_store.replace` and `Lab.of` that it's what is stored and read.
// - A tie loses its light, and no head was warned. See the claims on `effect.between` and
//   `approval.judge`.
// - An experiment isn't named though a part on its beam's path is changed. See `effect.between`.
// - A replace undoes a later change to its part. A change keeps the parts that it replaces, and
//   `approval.judge` refuses it while one differs. See `approval.replace_undoes_nothing`.
// - An approval loses a part that was recorded since the head looked, or is stale for one that has
//   nothing to do with it. See the claims on `approval.judge`, and proofs/standing.stet.
// - An approval that's refused leaves something changed. It's one transaction, and a failure rolls
//   that back.
// - An older build starts, and drops what it can't read. A migration shuts it out, and a test asks
//   for a new one whenever a stored type changes.
// - Someone writes after their token was ended. Each write needs an `access.Writer` or an
//   `access.WritingHead`, which checks the token again, and holds it until the commit.
// - Someone acts as the first head without ADMIN_TOKEN. A constraint keeps that account from having
//   a stored token.
// - A request that's at fault gets a 500. Tests send every route an oversized body from each kind
//   of caller, and search for other requests that get one.
// - A misspelled query gets the answer to another question. Each route that reads its query takes a
//   `query.Only`, and a test finds any that doesn't.

import cores
import keys
import settings
import system
import server/config
import server/db { Db, Tx }
import server/http
import ./access { Caller, Role }
import ./accounts
import ./changes
import ./database
import ./lab_store
import ./recording
import ./refusal
import ./viewing

// A recorded part is only altered or removed by a lab head's approval.
claim never uses lab_store.replace except [changes.approve]

// No other code writes a part, so none is written unchecked, or without a new revision.
claim never uses access.parts except [lab_store.load_parts, lab_store.record, lab_store.replace]

fn add_routes(edit router: http.Router<Caller>) {
  accounts.add_routes(edit router)
  recording.add_routes(edit router)
  viewing.add_routes(edit router)
  changes.add_routes(edit router)
  router.health("/healthz", () => true)
}

// HOSTS lists the names that the server answers to, and DATABASE_URL names the database.
fn main() {
  system.private_file_modes()  // so that this machine's other users can't read what it saves
  host = settings.host("HOST") else "127.0.0.1"
  port = settings.port("PORT") else 8080
  admin_token = Keys.get("ADMIN_TOKEN") else fail config.invalid("ADMIN_TOKEN", "it isn't set")
  if not keys.has_min_size(admin_token, 16) {
    fail config.invalid("ADMIN_TOKEN", "it's under 16 bytes, so it could be guessed")
  }

  http_config = http.Config { max_body: 65_536, staff_role: Int(Role.head) }

  // Check the settings first, since a migration can't be undone.
  http_config.validate(host)

  // Every write to the lab reads all of it, so serializable writers would only fail each other.
  // They queue at `lab_store.lock` instead.
  var opened = db.open_from_settings(db.all_read_committed())
  opened.migrate<database.Migrations>()

  // Up to four cores serve requests. They share what's created above, and the database's
  // connections. Each has its own copy of anything that's created inside this call
  // (`stet doc SERVICE.cores`).
  cores.each(config.core_count(port), _ => {
    with Db = opened {
      http.serve(
        host,
        port,
        http_config,
        request => access.sign_in(request, admin_token),
        refusal.respond,
        add_routes,
      )
    }
  })
}
