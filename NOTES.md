# Notes

## Open questions
None.

## Rules that must always hold
1. A beam's frequency is exactly its reference plus every shift along the way, in whole kilohertz, through any number of ties.
2. A splitter never puts out more power than it receives, and no light is counted twice.
3. A proposed adjustment stays within the shifter's range, and puts my beam within tolerance of its target.
4. Nobody's adjustment takes my protected beam out of tolerance, even if the same change renames it. README.md gives the rule for a rename, and its limit.
5. A beam that is recorded only changes when the lab head approves a change, and then just as the head was shown.
6. Every beam traces back to one reference laser: no part hangs from nothing, and ties never form a loop.
7. Once I've been told that a token is ended or replaced, nothing more is saved by it.
8. A request that's at fault is told so, and never gets a 500.
9. A shifter, or a plan's lead, is ruled out only if it has no setting of its own that does the job and that a head could approve.
10. Approved on the lab that it was made for, a plan puts my beam within tolerance just where it says, harms no protected beam, and moves only the other beams that it names.
11. No plan or edit leaves a shifter or a tie outside its range.
12. Making up for a plan's lead never leaves another beam farther from where it was than the lead alone would.
13. Recording a part that has nothing to do with a change never makes the head look at that change again.
14. An approval loses no part that was recorded in the meantime.
15. An approval that's refused changes nothing, and a pending change stays pending.
16. An approval applies only the change that the head read, and the head was shown each beam that it changes and each tie that it darkens.
17. A `replace` never undoes a change that was made to its part after it was asked for. Those that an older build left pending are the exception.
18. An effect names every experiment that has, at its revision, a changed part on a beam's path.
19. Once this version has started on a database, no earlier build starts on it.

## Other rules
- One server is one lab. Everyone with an account sees all of it, and anyone may record a part for any experiment.
- Names are compared exactly, so `AOM` and `aom` are two parts. An experiment is just the name that its endpoints give.
- A laser's frequency is worked out from its tie alone. A tie that has no light still holds, so a laser that's tied to that laser isn't in `dark_ties`.
- Tolerance is about frequency alone, and a shifter's efficiency doesn't depend on its setting. A change of power is shown to the lab head, and never refused.
- Recording a new part needs no approval, even if it's a protected beam that then blocks the shifters above it. Every change to a recorded part does, even the mending of a typo.
- A beam counts as protected in a change if it is protected before or after it. So letting a beam go out of tolerance takes two approvals: one to drop its protection, and one to move it.
- A change may remove a protected beam, widen its tolerance or move its target along with it. Each of those is shown in the effect, for the lab head to judge.
- A beam's name is new if no beam had it before the change, even if another kind of part did.
- A change that doesn't fit the lab, or would harm a protected beam, is refused when it's asked for. It can't be edited afterward, only withdrawn.
- Only a `replace` is held up by an altered part. A `set_shift`, `set_offset` or `set_target` still takes the place of a later setting, and so does a `remove` with an `add`.
- A `replace` is held up even if its part has been altered to just what it asks for. A part that was removed and recorded again as it was isn't altered.
- A part is changed if it differs in any field, so a change to a splitter names the experiments behind all of its outputs. An edit that leaves a part as it was names none.
- A receipt guards against a slip, and not against a head who makes one up. Anyone who reads a pending change gets the same one, even if the change has an obstacle. A decided change has none.
- A part has to do with a change only if it stops the edits from fitting, is what makes them fit, is a beam whose frequency or power they'd change, or is a tie that they'd darken. So a new shifter, or a tie that keeps its light, doesn't hold a change up until there's a beam behind that.
- An approval at an older revision that would change a beam which was recorded since is stale by rule 5, even if the beam isn't protected, stays in tolerance or only changes in power.
- An approval that would harm a protected beam which was recorded since gets `harms_protected`, as asking would, and not `stale_revision`.
- A change that an older build approved has no `dark_ties` in its effect, not even an empty one, since nothing looked for them.
- A revision from before a part that an older build recorded is stale.
- A request holds 64 KiB on every route. A plan that's too large to ask for is still shown whole.
- A lab head may approve their own change, since a lab may have only one head.
- A protected beam that's already out of tolerance doesn't block a change that leaves it where it is. One that moves it has to bring it into tolerance.
- So a shifter's present setting is allowed whenever it leaves the beam within tolerance of the wanted target. Any other setting must put every other protected beam behind the shifter in tolerance.
- A proposal keeps the beam's tolerance, and may miss the target by up to that much if the range, the passes or another beam leave nothing closer. Of two settings that are equally close, it takes the smaller move.
- A shifter that's ruled out for harming a protected beam names one such beam. Others may be in its way too.
- Only shifters are proposed. A plan may also set the offset of a tie that has a range. Neither moves a laser's reference.
- A plan holds other beams at the frequencies that they have now, and not at their targets. So a protected beam that's out of tolerance doesn't block a plan that holds it exactly still.
- A laser may be tied to the very beam that's being retuned. It's then behind the lead and off the beam's path, so it makes up for the move if it has a range.
- A plan's `also_moves` is in the order of `GET /parts`, and `ruled_out` begins with the knob nearest the beam, as for proposals.
- A null `min_offset_khz` or `max_offset_khz` counts as left out. A `replace` that gives neither takes the tie's range away.
- Accounts are trusted, and have no quotas but README.md's limit on pending changes. Nothing limits how fast they call, and decided changes are kept for good.
- A head may replace any token but the first head's, and so sign in as its owner.
- Ending someone's token leaves their pending changes for a head to decide.
- `GET /healthz` says that the server is up, even while the database is down and other routes get 503.
