# Laser Beam Family Tree

An HTTP service that follows a lab's laser light through ties, splitters, losses and frequency shifters. It gives the power and the frequency at every endpoint, shows what an adjustment would do to each beam, proposes which single shifter could retune one, and plans a retune that holds the other beams still. Students record parts and ask for changes, and a lab head approves a change after seeing its effect. The data is in Postgres 14 or later.

## Running it

`stet build` writes the program to tmp/main. It needs `ADMIN_TOKEN`, which is the first lab head's token, and `DATABASE_URL`. It listens on `HOST` and `PORT`, or else 127.0.0.1:8080. To try it on a development database:

    export ADMIN_TOKEN=$(openssl rand -hex 16)
    kit/bin/with-database tmp/main &

Add a student:

    as() { curl -s "127.0.0.1:8080$2" -H "Authorization: Bearer $1" "${@:3}"; echo; }
    as $ADMIN_TOKEN /accounts --json '{"name": "Ann", "role": "student"}'
    ANN=$(as $ADMIN_TOKEN /accounts/2/token -X POST | cut -d '"' -f 4)

She records a laser, a double-pass shifter and a beam, and asks how to move the beam up by 6 MHz:

    as $ANN /parts --json '{"kind": "laser", "name": "master", "power_mw": 200, "reference_khz": 384230000000}'
    as $ANN /parts --json '{"kind": "shifter", "name": "aom", "from": "master", "passes": 2,
      "shift_khz": 80000, "min_khz": 70000, "max_khz": 90000, "efficiency": 0.8}'
    as $ANN /parts --json '{"kind": "endpoint", "name": "cooling", "from": "aom", "experiment": "bec",
      "target_khz": 384230160000, "tolerance_khz": 500, "protected": true}'
    as $ANN '/beams/cooling/proposals?target_khz=384230166000'

She asks for the proposal's `edits`. The head looks at their effect, and approves with the `revision` and the `receipt` that came with it:

    as $ANN /changes --json '{"reason": "Less detuning", "edits": [
      {"op": "set_shift", "shifter": "aom", "shift_khz": 83000},
      {"op": "set_target", "beam": "cooling", "target_khz": 384230166000}]}'
    as $ADMIN_TOKEN /changes/1
    RECEIPT=$(as $ADMIN_TOKEN /changes/1 | grep -o '"receipt":"[^"]*"')
    as $ADMIN_TOKEN /changes/1/approve --json '{"revision": 3, '$RECEIPT'}'
    as $ANN /beams

## Upgrading

**Stop the old servers first,** and take a backup. Once this version has started on a database, every earlier build refuses to start on it, since it would drop what it doesn't know. But nothing stops one that's already running, and it would go on approving changes without this version's checks.

**Going back needs a backup** from before the upgrade, and loses whatever was saved since.

## Parts

Each part has a `kind` and a `name`. Every kind but the lasers takes its light `from` another part's `output`, which is 1 unless you give it. An output feeds one part at most.

| `kind` | Its other fields |
|-|-|
| `laser` | `power_mw`, `reference_khz` |
| `tied_laser` | `power_mw`, `tied_to`, `offset_khz`. It may be tied to the light after any part, and takes no power from it. For a range, give both `min_offset_khz` and `max_offset_khz`, with `offset_khz` between them, ends included |
| `splitter` | `shares`: 2 to 16 fractions that add up to 1 at most, one for each output |
| `loss` | `transmission`, a fraction |
| `shifter` | `shift_khz`, `min_khz`, `max_khz` and `efficiency` (default 1), all for one pass, and `passes` (1 to 16, default 1). A shift downward is negative |
| `endpoint` | `experiment`, `target_khz`, `tolerance_khz`, `protected` |

Frequencies are whole kilohertz, and may be counted from zero or from an atomic line. Powers and fractions have up to six decimal places, and power is rounded down to the nanowatt at each part and each pass. A name has up to 40 letters, digits, dots, hyphens and underscores.

## Routes

Every route but `GET /healthz` needs a bearer token.

| Route | Who | What it does |
|-|-|-|
| `GET /parts`, `POST /parts` | Any account | Lists the parts, or records a new one |
| `GET /beams?experiment=` | Any account | Each endpoint's frequency and power, and whether it's in tolerance |
| `GET /beams/:name` | Any account | One beam, with each part from its reference laser on |
| `GET /beams/:name/proposals?target_khz=` | Any account | The shifters that could retune it, those that move the fewest other beams first, and why the rest can't. With no target, it uses the beam's own |
| `GET /beams/:name/plans?target_khz=` | Any account | The plans that would retune it while other knobs hold the other beams still, as below. With no target, it uses the beam's own |
| `POST /previews` | Any account | The effect that `{"edits"}` would have. It saves nothing |
| `POST /changes` | Any account | Asks for `{"reason", "edits"}` |
| `GET /changes?status=`, `GET /changes/:id` | Any account | Lists changes, or shows one. A pending one has a `receipt` and the effect that it would have now, and an approved one the effect that it had |
| `POST /changes/:id/withdraw` | Its author | Drops a pending change |
| `POST /changes/:id/approve` | A head | Applies it, if the effect that came with `{"revision", "receipt"}` still holds, as below, and no protected beam is harmed |
| `POST /changes/:id/reject` | A head | Turns it down |
| `GET /accounts`, `POST /accounts` | A head | Lists accounts, or adds a `student` or a `head` |
| `POST` or `DELETE /accounts/:id/token` | A head | Replaces or ends an account's token. Account 1 gets a 409, since its only token is the setting `ADMIN_TOKEN` |

An edit's `op` is `set_shift` or `set_target` as above, `set_offset` with a `laser` and an `offset_khz`, `add` or `replace` with a whole `part`, or `remove` with a `name`. A shift or an offset outside its part's range gets `out_of_range`, and a tie with no range takes any offset. A recorded tie gets a range by a `replace`. The parts only have to connect after the last edit. What doesn't fit the lab gets a 409 with an `error`, a `code` and the `part` at fault. Lists of changes and accounts come in pages, by `limit` and `after`. A write that's repeated with the same `Idempotency-Key` header is done once, apart from replacing a token.

On `GET /beams`, `GET /beams/:name/proposals`, `GET /beams/:name/plans`, `GET /changes` and `GET /accounts`, a query field that the route doesn't know gets 400, with the `code` `unknown_name` and its name as `field`, as in a body. An empty `target_khz=` gets 400 too. A 401 or a 403 comes first. Other routes ignore their query.

A beam is known by its name, so nothing can tell which new beam is an old one renamed. A change *drops* a beam if no beam has that name afterward, whether it was removed or replaced by another kind of part. If a change drops a beam that was protected and in tolerance, then every beam with a new name, protected or not, must end in tolerance. Each one that doesn't is in `harmed_beams` under its new name, and asking for the change or approving it gets 409 `harms_protected`. So to remove a protected beam and add one that isn't tuned yet, use two changes.

That rule's limit is that it sees only names, and one change at a time. It doesn't follow a beam that takes a name which another beam had, that leaves its old name to another beam, or that's removed by one change and added by the next. The head has to judge those from the effect.

A lab holds 1,000 parts, a request 64 KiB, and an author 100 pending changes. A larger request gets 413, and saves nothing.

## Effects

An effect's `experiments` names each experiment with a beam that changes, comes or goes, or that has a changed part on its path, even across a tie. Such a beam may still be in `unchanged_beams`, as when a plan turns its shifter to hold it still.

Its `dark_ties` names, in order of name, each laser that's tied both before and after, and whose tie has light before and none after. A tie has light if the part that it's tied to puts out any power, or is an endpoint that receives any. It's a warning for the head to judge. Frequencies, powers and `harmed_beams` are worked out as if the laser kept its lock.

## Approving

An approval gives the `revision` and the `receipt` that came with the effect which the head read. A receipt is a short text that's good only for that change and that revision, on any server and after a restart. It isn't secret. An approval with none gets 400, with the `field` `receipt`.

Parts may have been recorded since the head looked. The change is applied to the lab as it now stands, and the reply has the new revision. From then on, `GET /changes/:id` shows the head's revision and the effect that came with it.

An approval of a pending change is refused with the first of these 409s that applies, and then changes nothing:

1. `stale_revision`, if another change has been approved since that revision, or the lab never had it. A revision from before a part that an older build recorded is stale too.
2. `wrong_receipt`, if the receipt isn't the one for this change at that revision.
3. What asking for the edits would get now if they don't fit the lab, such as `name_taken`.
4. `part_altered`, while a part that the change `replace`s differs from what it was when the change was asked for. It names one such `part`. A change that an older build left pending never gets this.
5. `harms_protected`, as asking would get now.
6. `stale_revision`, if it would change the frequency or the power of a beam that was recorded since, or darken a tie that was, which the head hasn't seen. A revision at which the edits didn't fit, and had no effect to show, is stale too. A new beam that only has a changed part on its path doesn't make it stale, even if its experiment wasn't named.

While 3 or 4 applies, `GET /changes/:id` shows that refusal as the `obstacle`, and no effect.

## Plans

A *knob* is a shifter, or a tie with a range, which counts as one pass. Each knob on the beam's path is tried as the *lead*:

1. The lead takes the setting in its range that brings the beam closest to the target. If that isn't within the beam's tolerance, it's ruled out as `between_steps` or `out_of_range`. The other knobs on the path stay as they are.
2. Each knob that's behind the lead, even across a tie, and that's off the path and has some beam behind it, makes up for the move. Working outward, each takes the setting in its range that brings its output closest to the frequency that it has now, and leaves the rest to the next.
3. If that would harm a protected beam, the plan is the lead alone, at the setting that a proposal would have. If it has none, it's ruled out as `harms_protected`, with a `beam` that step 2 left harmed.

Of two settings that are equally close, a knob takes the smaller move.

**No other combination is tried.** A plan never shares the move between two knobs on the path, and never has the lead stop short so that the others can keep up. So a lead may be ruled out though some settings, worked out by hand, would do.

The reply has `revision`, `beam`, `plans` and `ruled_out`, whose entries have `lead` and `why`. A plan has `lead`, `frequency_khz`, `miss_khz`, `also_moves`, which names each other beam that ends up even 1 kHz away, and `edits`, ready to ask for. Those set the lead, even if it's unchanged, then the other knobs that change, by name, and last the target if it's new. Plans are ordered by fewest `also_moves`, then smallest miss, then fewest edits, then the lead nearest the beam.

A plan that turns over 650 knobs with the longest names may be too large to ask for in one request. It's still shown whole.

## What's proved, and what isn't

Proved of the light, for any lab:
- A beam's frequency is exactly its reference plus every shift and tie offset along its path. Every path begins at a reference laser, so there are no loops.
- Each output has exactly the power that its part's shares, transmission or efficiency give, rounded down at each pass. A part receives just what's at the output that it takes, and no two parts take one output.
- No splitter, loss or shifter puts out more power than it receives, and all the beams together have no more than the lasers.
- A new part is accepted exactly when its name is new, the lab has room, and its source exists and has that output free. It changes no frequency or power that's already there.
- The list of beams has each endpoint once, or each of one experiment's, in order. A beam's ancestry runs from its reference laser, each part follows from the one before, and its shifts add up to the beam's frequency.

Proved of a proposal:
- Its setting is within the shifter's range, and puts the beam within tolerance of its target. Every other protected beam that was in tolerance stays in it.
- Its `edits` can be applied to the lab that it was made for, and harm no protected beam. They give the beam the frequency and the miss that it states, and move just the other beams in `also_moves`.
- A shifter on the beam's path is proposed whenever it has a setting that puts the beam in tolerance and that a head could approve. No such setting comes closer than the one that's proposed.
- Every other shifter on the path is in `ruled_out`, with a true reason. Proposals are in order of fewest `also_moves`, and then smallest miss.

Proved of a plan:
- Its `edits` begin with its lead, can be applied to the lab that it was made for, keep each shifter and tie in its range, and harm no protected beam. They put the beam within tolerance, at the frequency and the miss that it states, and another beam moves just if it's in `also_moves`.
- They leave no beam farther from where it was than the first edit alone would.
- Each knob on the beam's path has a plan or is ruled out. None is ruled out that could do the job by itself, at a setting that a head could approve. A `why` of `between_steps` or `out_of_range` is true.
- Plans are in order of fewest `also_moves`, smallest miss and fewest edits.
- Step 2 turns just the knobs that it names, each to the closest setting in its range, with the smaller move if two are equally close.

It's only tested that a plan comes from step 2 whenever that does no harm, and otherwise from the lead alone. So `harms_protected` is proved to mean just that the lead would do harm by itself, and not that making up for it would fail.

Proved of a change:
- Each edit does what it says, and a part that no edit names is left alone. Edits are never refused if each can be made and the parts then connect.
- An effect lists just the beams and the parts that would differ, with their states before and after. Its differences and its unchanged beams are right.
- `experiments` names just those with a beam that would differ, or that now has a part on its path which would.
- `dark_ties` names just the lasers whose ties would lose their light, each once and in order.
- `harmed_beams` names just the beams that NOTES.md's rules and the rule for a rename say are harmed, and the check for harm refuses a change exactly when there is one.
- A protected beam that was in tolerance before an approval is in tolerance after it, if it keeps its name. If its name is gone, every beam with a new name ends in tolerance. The change may still move the beam's target, widen its tolerance or cut its power.
- A change is shown with just the edits that are stored for it, and an approved one with the effect that's stored for it.
- A preview, or a pending change, shows the effect on the lab that was read with its `revision`. A pending change has an obstacle instead just when its edits don't fit, or one of the parts that it has kept is altered. Each reply with beams, ancestry, proposals or plans also comes from one reading of the lab.
- A pending change comes with the receipt for its own id and that revision, and no other id or revision has the same one.
- While the parts that a change keeps when it's asked for are unaltered, and its edits fit, the lab has each part that it replaces just as it was then. That those are the parts which get stored with it is only tested.
- An approval applies its own change's edits to the lab as it now stands, and the parts that it stores are exactly those of the result.
- It keeps the effect that those edits had at the head's revision, and leaves every part that's been recorded since as it is.
- The check of those new parts never makes the head look again, if the edits fit both then and now, leave each new beam as it is, and darken no new tie.
- A lab's parts, read in any order, connect again with the same frequencies and powers, and a part reads back from its JSON.
- Only recording and approving write parts, and each goes on to advance the revision.

Checked on every call, with a proof that the check is made and is enough:
- The settings of a plan's step 2 are offered only if they harm no protected beam.
- An approval is refused if its change isn't pending, if it lacks the receipt for that change and revision, if one of the parts that the change has kept is altered, or if it would harm a protected beam.
- It's refused unless the beams that it would change are just those in the effect at the head's revision, with the same states before and after, and that effect names each tie that it would darken.

Where the proofs stop:
- They stop at the database and at HTTP. They know which statements are sent, and not what those do.
- Whatever is said above of the head's revision relies on reading the lab back as it was then, and on telling that nothing has been approved since. Both are only tested.
- They say what the checks accept, but not that a route then goes through with it. So it's only tested that a request to record, ask or approve succeeds when it should, even at an older revision.
- Most cover only the calls that return, though connecting parts and applying edits are proved to end without a panic.

Only tested:
- That the statements store and return what they're given, including the revision. Generated runs of recording, asking, deciding and restarting are compared with a plain list of parts, and after each approval the beams have to be those that were shown, and those recorded since.
- Simultaneous writers, a reader during an approval, a repeated approval, and crashes during one.
- That a refused approval changes nothing, which 409 it gets, and that a lab which an older build stored can be approved at its last revision.
- That a change's receipt stays the same across servers and restarts.
- That an older build won't start after this one, and that the changes which it left pending or approved are as they were. The test runs the older builds' migrations, and not the builds themselves.
- Who may call what, that a student can't tell when an account is added, and that someone who has left can't tell what's recorded. Generated requests also search for a 500.
- That every route gives 413 for a body over 64 KiB, chunked or not, to each kind of caller who may use it.
- That an unknown query field, or an empty target, is refused.
- That nothing is saved by a token once it has been ended or replaced, even by a request that had begun, and that the first head has no token but `ADMIN_TOKEN`.
- That a harmful change is refused as soon as it's asked for, and the limit on pending changes.
- Reading off a part's name, the codes of other refusals, and which of two equally close settings is proposed.
- That a plan's lead has the closest setting, the order of its other edits, which harmed beam is named, that no knob is listed twice, and that of plans which are otherwise equal the nearest lead comes first. Generated labs are compared with a search of every setting.
- That a tie with half a range, or with its offset outside it, gets 400, and that labs and changes from before ties had ranges still work.
- test/full_lab.py fills the largest lab through two servers at once, and tries the routes for parts, beams and approval on it, with the largest rename that fits in a request. It also requires the largest plans, 499 of 500 edits each, within two seconds. They take about 0.2 s. An approval at an older revision that moves 935 beams has the same limit, and takes about 0.3 s. So has one that replaces 345 parts and darkens 998 ties, which takes about 0.2 s.
