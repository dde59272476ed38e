# Notes

## Open questions
None.

## Rules that must always hold
1. A beam's frequency is exactly its reference plus every shift along the way, in whole kilohertz. Every beam traces back to one reference laser, through any number of ties, so no part hangs from nothing and ties never form a loop.
2. A splitter never puts out more power than it receives, and no light is counted twice.
3. No proposal, plan or edit leaves a shifter or a tie outside its range.
4. Nobody's adjustment takes my protected beam out of tolerance, even if the same change renames it. README.md gives the rule for a rename, and its limits.
5. A recorded beam changes only when a lab head approves a change. An approval applies only the change that the head read, and just as they were shown, with each beam that it changes and each tie that it darkens.
6. A part that's recorded while a change is pending is never lost by its approval. If it has nothing to do with the change, it never makes the head look again.
7. An approval that's refused changes nothing, and a pending change stays pending.
8. A `replace` never undoes a change that was made to its part after it was asked for. The exception is one that a build without this check left pending.
9. An effect names every experiment that has, at its revision, a changed part on a beam's path.
10. Approved on the lab that it was made for, a proposal or a plan puts my beam within tolerance of its target, just where it says. It harms no protected beam, and moves only the other beams that it names.
11. A shifter, or a plan's lead, is ruled out only if it has no setting of its own that does the job and that a head could approve.
12. Making up for a plan's lead never leaves another beam farther from where it was than the lead alone would.
13. Once I've been told that a token is ended or replaced, nothing more is saved by it.
14. A request that's at fault is told so, and never gets a 500.
15. Once a build has started on a database, no build from before the last change to what's stored starts on it.

## Other rules
### Parts
- One database is one lab. Everyone with an account sees all of it, and anyone may record a part for any experiment. Nothing shows who recorded a part.
- Names are compared exactly, so `AOM` and `aom` are two parts. An experiment is just the name that its endpoints give.
- Recording a new part needs no approval, even if it's a protected beam with a mistyped target, which then blocks the shifters above it. Every change to a recorded part does, even the mending of a typo.
- A shifter's efficiency doesn't depend on its setting.
- A null `min_offset_khz` or `max_offset_khz` counts as left out. A `replace` that gives neither takes the tie's range away.

### Protected beams
- A beam counts as protected in a change if it is protected before or after it. So letting a beam go out of tolerance takes two approvals: one to drop its protection, and one to move it.
- A protected beam that's already out of tolerance doesn't block a change that leaves it where it is. One that moves it has to bring it into tolerance, unless it also renames it, and then the beam may end anywhere.
- Protection is about frequency alone. Anyone's change may remove a protected beam, cut its power to nothing, widen its tolerance or move its target along with it. Each of those is shown in the effect, for the lab head to judge.
- A beam's name is new if no beam had it before the change, even if another kind of part did.

### Changes and approvals
- A change that doesn't fit the lab, or would harm a protected beam, is refused when it's asked for. It can't be edited afterward, only withdrawn.
- A part is changed if it differs in any field, so a change to a splitter names the experiments behind all of its outputs. An edit that leaves a part as it was names none.
- A laser whose tie goes dark still puts out light, so a laser that's tied to that one isn't in `dark_ties`.
- A change that was approved before effects had `dark_ties` has no such field, not even an empty one, since nothing looked for them.
- A `replace` is held up even if its part has been altered to just what it asks for. A part that was removed and recorded again as it was isn't altered.
- A receipt guards against a slip, and not against a head who makes one up. Anyone who reads a pending change gets the same one, even if the change has an obstacle. A decided change has none.
- In rule 6, a part has to do with a change only if it stops the edits from fitting, is what makes them fit, is a beam whose frequency or power they'd change, or is a tie that they'd darken. Such a beam makes the head look again even if it isn't protected, or stays in tolerance. A new shifter doesn't, until there's a beam behind it.
- A lab head may approve their own change, since a lab may have only one head.

### Proposals and plans
- A proposal keeps the beam's tolerance, and may miss the target by up to that much if the range, the passes or another beam leave nothing closer. Of two settings that are equally close, it takes the smaller move.
- A shifter's present setting is allowed whenever it leaves the beam within tolerance of the wanted target. Any other setting must put every other protected beam behind the shifter in tolerance.
- A shifter that's ruled out for harming a protected beam names one such beam. Others may be in its way too.
- A plan holds other beams at the frequencies that they have now, and not at their targets. So a protected beam that's out of tolerance doesn't block a plan that holds it exactly still.
- A laser may be tied to the very beam that's being retuned. It's then behind the lead and off the beam's path, so it makes up for the move if it has a range.
- In proposals and plans alike, `also_moves` is in the order of `GET /parts`, and `ruled_out` begins with the knob nearest the beam.

### Accounts and the server
- Accounts are trusted, and have no quotas but README.md's limit on pending changes. Nothing limits how fast they call, and decided changes are kept for good.
- A head may replace any token but the first head's, and so sign in as its owner. A change that they then approve has that owner as its `decided_by`, and nothing shows who really did.
- Ending someone's token leaves their pending changes for a head to decide.
- `GET /healthz` says that the server is up, even while the database is down and other routes get 503.
