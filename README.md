# Laser Beam Family Tree

In an ultracold atom lab, a few lasers feed dozens of beams, so turning one shifter can spoil someone else's experiment. This HTTP service follows the light from the lasers to the atoms. It gives each beam's frequency and power, suggests how to retune one, and shows what a change would do to all the rest. Students record the lab's parts and ask for changes, and a lab head approves each change after seeing its effect.

This page relies on a few words:
- A **beam** is the light at an endpoint, where it reaches the atoms. It's *in tolerance* if its frequency is close enough to its target. Its *path* is the parts that lead to it from a reference laser.
- A **protected beam** is one that no change may take out of tolerance.
- A **shifter** adds a set frequency each time that the light passes through it.
- A **tie** locks a laser at an offset from the light somewhere else in the lab. When that light moves, the laser and all that's behind it move too.
- A **change** is a list of edits to the parts, which waits for a head's approval. Its **effect** is what it would do to each beam.
- The **revision** counts the writes to the lab. It begins at 0, and goes up by one with each recorded part and each approved change.

## Running it

`stet build` writes the program to tmp/main. It needs two settings: `DATABASE_URL`, which names a database on Postgres 14 or later, and `ADMIN_TOKEN`, which is the first lab head's token, of at least 16 bytes. It listens on `HOST` and `PORT`, or else on 127.0.0.1:8080. Any number of servers may share one database.

This example retunes a beam on a new development database. Paste it into bash in the project's folder. It needs curl 7.82 or later, and its comments show the part of each reply that matters.

```bash
stet build
export ADMIN_TOKEN=$(openssl rand -hex 16)
DATA=$(mktemp -d) kit/bin/with-database tmp/main > tmp/server.log 2>&1 &
SERVER=$!
curl -s --retry 60 --retry-delay 1 --retry-connrefused 127.0.0.1:8080/healthz; echo
# ok

# The head adds a student, Ann, and gets a token for her.
as() { curl -s "127.0.0.1:8080$2" -H "Authorization: Bearer $1" "${@:3}"; echo; }
as $ADMIN_TOKEN /accounts --json '{"name": "Ann", "role": "student"}'
# {"id":2}
ANN=$(as $ADMIN_TOKEN /accounts/2/token -X POST | cut -d '"' -f 4)

# She records a laser, a double-pass shifter and a beam.
as $ANN /parts --json '{"kind": "laser", "name": "master", "power_mw": 200,
  "reference_khz": 384230000000}'
# {"revision":1}
as $ANN /parts --json '{"kind": "shifter", "name": "aom", "from": "master", "passes": 2,
  "shift_khz": 80000, "min_khz": 70000, "max_khz": 90000, "efficiency": 0.8}'
# {"revision":2}
as $ANN /parts --json '{"kind": "endpoint", "name": "cooling", "from": "aom", "experiment": "bec",
  "target_khz": 384230160000, "tolerance_khz": 500, "protected": true}'
# {"revision":3}

# She asks how to move the beam up by 6 MHz.
as $ANN '/beams/cooling/proposals?target_khz=384230166000'
# ..."proposals":[{"shifter":"aom","shift_khz":83000,..."miss_khz":0,"also_moves":[],"edits":[...

# She asks for those edits as a change.
as $ANN /changes --json '{"reason": "Less detuning", "edits": [
  {"op": "set_shift", "shifter": "aom", "shift_khz": 83000},
  {"op": "set_target", "beam": "cooling", "target_khz": 384230166000}]}'
# {"id":1}

# The head reads its effect, and approves with the revision and the receipt that came with it.
SHOWN=$(as $ADMIN_TOKEN /changes/1); echo "$SHOWN"
# ..."revision":3,"receipt":"...","effect":{"experiments":["bec"],"harmed_beams":[],
# "changed_beams":[{"name":"cooling","moved_khz":6000,...
RECEIPT=$(echo "$SHOWN" | grep -o '"receipt":"[^"]*"')
as $ADMIN_TOKEN /changes/1/approve --json '{"revision": 3, '$RECEIPT'}'
# {"revision":4}

as $ANN /beams
# ..."frequency_khz":384230166000,"power_mw":128.000000,..."in_tolerance":true}]}
kill $SERVER
```

## Routes

Every route but `GET /healthz` needs a bearer token.

| Route | Who | What it does |
|-|-|-|
| `GET /parts`, `POST /parts` | Any account | Lists the [parts](#parts), each after its source, or records a new one |
| `GET /beams?experiment=` | Any account | Lists each beam's frequency and power, and whether it's in tolerance |
| `GET /beams/:name` | Any account | Shows one beam, with each part on its path |
| `GET /beams/:name/proposals?target_khz=` | Any account | Lists the [shifters that could retune it](#proposals) by themselves |
| `GET /beams/:name/plans?target_khz=` | Any account | Lists the [plans](#plans) that would retune it while holding the other beams still |
| `POST /previews` | Any account | Shows the [effect](#effects) that `{"edits"}` would have, and saves nothing |
| `POST /changes` | Any account | Asks for a change, with a `reason` and its [`edits`](#edits) |
| `GET /changes?status=` | Any account | Lists the changes, newest first |
| `GET /changes/:id` | Any account | Shows a change. A pending one has the effect that it would have now, and an approved one the effect that it had |
| `POST /changes/:id/withdraw` | Its author | Drops a pending change |
| `POST /changes/:id/approve` | A head | [Applies it](#approving), given `{"revision", "receipt"}` |
| `POST /changes/:id/reject` | A head | Turns it down |
| `GET /accounts`, `POST /accounts` | A head | Lists the accounts, or adds a `student` or a `head` |
| `POST` or `DELETE /accounts/:id/token` | A head | Replaces or ends an account's token. Account 1 gets a 409, since its only token is the setting `ADMIN_TOKEN` |

### Queries
On a route that reads its query, a field that it doesn't know gets 400, with the `code` `unknown_name` and its name as `field`, just as in a body. A 401 or a 403 comes first. Those routes are `GET /beams`, `GET /changes`, `GET /accounts`, and the two for proposals and plans. The others ignore their query.

If `target_khz` is left out, the beam's own target is used. An empty `target_khz=` gets 400.

### Pages
The lists of changes and of accounts come in pages of `items`. A page has up to `limit` of them, which is 1 to 100, and is 100 if it's left out. If there are more, the reply has a `next`. Send the same query again with that as `after`, as in `GET /changes?limit=2&after=NEXT`, to get the next page.

### Repeating a write
To retry a write safely, send it with an `Idempotency-Key` header. A repeat with that key gets the first reply, and isn't done again. A different request with a key that has been used gets 409 `key_reused`. A key belongs to its account and lasts for a day, after which a repeat counts as a new request. Replacing a token ignores the key.

### Limits
- A lab holds 1,000 parts.
- An author may have 100 pending changes.
- A request's body holds 64 KiB. A larger one gets 413, and saves nothing.

## Parts

Each part has a `kind` and a `name`. A name has 1 to 40 letters, digits, dots, hyphens and underscores, and can't begin with a dot. Every kind but the lasers takes its light `from` another part's `output`, which is 1 unless you give it. An output feeds one part at most.

| `kind` | Its other fields |
|-|-|
| `laser` | `power_mw`, `reference_khz` |
| `tied_laser` | `power_mw`, `tied_to`, `offset_khz`. It may be tied to the light after any part, and takes no power from it. For a range, give both `min_offset_khz` and `max_offset_khz`, with `offset_khz` between them, ends included |
| `splitter` | `shares`: 2 to 16 fractions that add up to 1 at most, one for each output |
| `loss` | `transmission`, a fraction |
| `shifter` | `shift_khz`, `min_khz`, `max_khz` and `efficiency` (default 1), all for one pass, and `passes` (1 to 16, default 1). A shift downward is negative |
| `endpoint` | `experiment`, `target_khz`, `tolerance_khz`, `protected` |

Frequencies are whole kilohertz, and may be counted from zero or from an atomic line. Powers and fractions have up to six decimal places, and power is rounded down to the nanowatt at each part and each pass.

## Changing the lab

### Edits

| `op` | Its other fields | What it does |
|-|-|-|
| `set_shift` | `shifter`, `shift_khz` | Sets a shifter's shift on one pass |
| `set_offset` | `laser`, `offset_khz` | Sets a tie's offset. A tie with no range takes any |
| `set_target` | `beam`, `target_khz` | Moves a beam's target |
| `add` | `part` | Adds a whole part |
| `replace` | `part` | Puts a whole part in place of the one with its name. This is how a recorded tie gets a range |
| `remove` | `name` | Removes a part |

Edits are made in order, and the parts only have to connect after the last one. A part or an edit that doesn't fit the lab gets a 409 with an `error`, a `code` and the `part` at fault. For example, a shift or an offset outside its part's range gets `out_of_range`. src/refusal.stet lists these codes.

### Effects
An effect has `changed_beams` and `changed_parts`, with each one's state before and after, and names the `unchanged_beams`. It has three more lists of names:
- `experiments` has each experiment with a beam that changes, comes or goes, or that has a changed part on its path, even across a tie. Such a beam may still be in `unchanged_beams`, as when a plan turns its shifter to hold it still.
- `harmed_beams` has the protected beams that the change would take out of tolerance. If there are any, asking for the change or approving it gets 409 `harms_protected`. NOTES.md has the finer rules.
- `dark_ties` has, in order of name, each laser that's tied both before and after, and whose tie has light before and none after. A tie has light if the part that it's tied to puts out any power, or is an endpoint that receives any. This is only a warning for the head. The rest of the effect is worked out as if the laser kept its lock.

### Renaming a beam
A beam is known by its name, so nothing can tell which new beam is an old one renamed. A change *drops* a beam if no beam has that name afterward, whether it was removed or replaced by another kind of part. If a change drops a beam that was protected and in tolerance, then every beam with a new name, protected or not, must end in tolerance. Each one that doesn't is in `harmed_beams` under its new name. So to remove a protected beam and add one that isn't tuned yet, use two changes.

This rule sees only names, and one change at a time. It doesn't follow a beam that takes a name which another beam had, that leaves its old name to another beam, or that's removed by one change and added or recorded later. Nor does it notice another beam being moved into a dropped one's place. The head has to judge those from the effect.

### Approving
A pending change is shown with a `revision` and a `receipt`, and the head gives both back to approve it. A receipt is a short text that's good only for that change and that revision, on any server and after a restart. It isn't secret. An approval with none gets 400, with the `field` `receipt`.

Parts may have been recorded since the head looked. The change is applied to the lab as it now stands, and the reply has the new revision. From then on, `GET /changes/:id` shows the head's revision and the effect that came with it.

An approval of a pending change is refused with the first of these 409s that applies, and then changes nothing:

1. It gets `stale_revision` if another change has been approved since that revision, or the lab never had it.
2. It gets `wrong_receipt` if the receipt isn't the one for this change at that revision.
3. If the edits no longer fit the lab, it gets what asking for them would, such as `name_taken`.
4. It gets `part_altered` while a part that the change `replace`s differs from what it was when the change was asked for, and the reply names one such `part`. Other edits aren't held up like this, so a `set_shift`, or a `remove` with an `add`, overwrites a later setting.
5. It gets `harms_protected` if it would now harm a protected beam.
6. It gets `stale_revision` if it would change the frequency or the power of a beam that was recorded since, or darken a tie that was, which the head hasn't seen. A revision at which the edits didn't fit, and had no effect to show, is stale too. A new beam that only has a changed part on its path doesn't make it stale, even if its experiment wasn't named.

While 3 or 4 applies, `GET /changes/:id` shows that refusal as the `obstacle`, and no effect.

## Retuning a beam

Proposals and plans both say where the beam would be (`frequency_khz`), how far that is above the target (`miss_khz`), and which other beams would end up even 1 kHz away (`also_moves`). Their `edits` are ready to ask for. The reply also has the `revision` and the `beam` as they are now. Each `shifter` or `lead` that can't do the job is in `ruled_out`, with one of these as its `why`:
- `between_steps` means that with several passes, each whole kilohertz steps over the beam's tolerance.
- `out_of_range` means that no setting in its range brings the beam within tolerance.
- `harms_protected` means that another protected beam is in the way, and `beam` names it.

### Proposals
A proposal turns one `shifter` on the beam's path, to the `shift_khz` that comes closest to the target without harming a protected beam. Those that move the fewest other beams come first, and then those with the smallest miss.

### Plans
A plan may turn several *knobs*. A knob is a shifter, or a tie with a range, which counts as one pass. Each knob on the beam's path is tried as the `lead`:

1. The lead takes the setting in its range that brings the beam closest to the target. If that isn't within the beam's tolerance, it's ruled out as `between_steps` or `out_of_range`. The other knobs on the path stay as they are.
2. Each knob that's behind the lead, even across a tie, and that's off the path and has some beam behind it, makes up for the move. Working outward, each takes the setting in its range that brings its output closest to the frequency that it has now, and leaves the rest to the next.
3. If that would harm a protected beam, the plan is the lead alone, at the setting that a proposal would have. If it has none, it's ruled out as `harms_protected`, with a `beam` that step 2 left harmed.

Of two settings that are equally close, a knob takes the smaller move.

**No other combination is tried.** A plan never shares the move between two knobs on the path, and never has the lead stop short so that the others can keep up. So a lead may be ruled out though some settings, worked out by hand, would do.

A plan's `edits` set the lead, even if it's unchanged, then the other knobs that change, by name, and last the target if it's new. Plans are ordered by fewest `also_moves`, then smallest miss, then fewest edits, then the lead nearest the beam.

If a plan sets more than about 650 knobs, and they have the longest names, its edits may not fit in one request. It's still shown whole.

## Upgrading

Before you start a newer build of this program on a lab's database, **stop every server that's running, and take a backup.** The new build updates the tables as it starts. From then on, any build that would lose some of what it stores refuses to start on that database. But nothing stops one that's already running, and it would go on approving changes without the newer checks. Going back needs the backup, and loses whatever was saved since.

Two checks rely on facts that the earliest builds didn't store. A change that was asked for before `part_altered` existed never gets that refusal. And if a part was recorded by a build that didn't note its revision, an approval at a revision from before that part is stale.

## What's proved, and what's only tested

These are proved, for any lab:
- **Light.** A beam's frequency is exactly its reference plus every shift and offset on its path, and there are no loops. Each part puts out just the power that its figures give, only a laser makes light, and the beams together have no more than the lasers. Recording a part changes no light that's already there.
- **Proposals and plans.** On the lab that they were made for, their edits can be applied, stay in range and harm no protected beam. They put the beam within tolerance, just where they say, and move just the other beams that they name. Each shifter on the path, or for plans each knob, is offered or ruled out, and none is ruled out that could do the job alone at a setting that a head could approve. No such setting comes closer than a proposal's. A plan leaves no beam farther from where it was than its lead alone would.
- **Effects.** Each edit does what it says, and leaves the other parts alone. A preview, or a pending change with no obstacle, shows the effect on the lab at its `revision`. An effect lists just the beams, parts, experiments and ties that [Effects](#effects) describes, with their true states.
- **Approvals.** Only an approval alters or removes a part. It applies its own change's edits, keeps every part that was recorded since the head looked, and keeps the effect that the edits had then. No two changes or revisions have the same receipt. If the edits fit both then and now, the check of the new parts never makes the head look again unless a new beam would change or a new tie would go dark.

These are checked on every call, with a proof that the check is made and is enough:
- A protected beam that was in tolerance before an approval is in tolerance after it, if it keeps its name. If its name is gone, every beam with a new name ends in tolerance. The change may still move the beam's target, widen its tolerance or cut its power.
- An approval needs a pending change and its receipt, and the parts that the change has kept from when it was asked for must be unaltered.
- An approval changes just the beams in the effect at the head's revision, as they were shown, and darkens no tie that it didn't name.
- The settings of a plan's step 2 are offered only if they harm no protected beam.

The proofs stop at the database and at HTTP, and most cover only the calls that return. They say what the checks accept, but not that a route then goes through with it. So these are only tested:
- A request to record, ask or approve succeeds when it should. A harmful change is refused as soon as it's asked for. A refusal has the right code, and changes nothing.
- The database stores and returns what it's given, including the parts that a change keeps. It gives back the lab as it was at the head's revision, and tells whether anything has been approved since. The proofs about approvals rely on all of that, and every proof relies on a part's name being read off correctly.
- Simultaneous callers, repeated writes, restarts and crashes do no harm.
- Only the right callers can use each route, and nothing is saved by a token once it has been ended or replaced.
- The limits, the pages and the rules for queries hold, and generated requests find no 500.
- A plan follows the three steps under [Plans](#plans), so that a lead is only ruled out as `harms_protected` if step 2 would do harm too. Settings or plans that are equally good are chosen between as described.
- What earlier builds stored still works, and they won't start after an upgrade. The test runs their migrations, and not the builds themselves.

The tests compare generated labs, and generated runs of the server, with a slow, plain model. test/full_lab.py tries the largest labs on the built program, where the slowest requests take about 0.3 s. `stet prove --list-claims` lists every claim, and `stet test --scripts` runs every test.
