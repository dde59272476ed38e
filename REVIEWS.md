# Reviews

## 2027-01-07, at e5b252c

**No bug found.**

### What I tried
All of it went over HTTP, to the built program on Postgres.
- 92,000 requests to two servers, in 145 generated labs, against a separate model written from README.md. It compared frequencies, powers, effects, every proposal and plan with its order, and 562 approvals at an older revision. They all agreed.
- Three students, three heads and two readers at once on three servers, one of which was killed 22 times. Cut-off writes were repeated with their keys. Of 997 parts and 612 approvals, none was lost or done twice, no approval passed over another, and every reading matched its revision.
- The build from before the last ticket beside this one, on one database, each recording and approving.
- Five shapes of the largest lab with the longest names, with eight readers at once. No request failed. The slowest by itself was a late approval, at 0.28 s.
- Odd names (`null`, `a..b`), numbers, text, queries and revisions, a key reused by another caller or for another request, strangers, and ended tokens. None got a 500.

### For the owner to decide
README.md or NOTES.md names each of these gaps, so I don't count them as bugs. I saw each one, and each could hurt someone. In 1 to 3, `master` feeds `cube`, whose output 1 feeds `aom`, two passes at 80000. That feeds the protected beam `mot`, with target 160000 and tolerance 1000.

1. **Some renames still take a protected beam out of tolerance, with no warning.** One change replaces `mot` to take output 2 of `cube` with target 0, adds the protected `mot2` behind `aom` with the old target, and sets `aom` to 85000. `harmed_beams` is empty and it's approved, with `mot2` 10 MHz off. So is a change that removes `mot` and moves an existing unprotected beam into its place, or one that removes `mot` and turns `aom`, after which `mot` is recorded again. Should the effect warn of these?
2. **Protection doesn't cover power.** A change that sets the first share of `cube` to 0 leaves `mot` with 0 mW. The loss is in `changed_beams`, but `harmed_beams` is empty, and `mot` is still `in_tolerance`. Should a protected beam have a least power?
3. **Anyone's change may move a protected beam's target, or widen its tolerance.** A student's proposal for `mot` at 170000 moves it by ten times its tolerance, with `harmed_beams` empty, whoever's experiment it is. Only the head's reading of the effect stands in the way. Is that enough?
4. **Recording needs no approval, and can block everyone.** A student records a protected beam behind a shared shifter, with target 16000 mistyped for 160000. Then even a move of 1 kHz gets `harms_protected`, until a head approves a mend. Nothing shows who recorded a part. Should a protected beam that's out of tolerance need approval?
5. **A head can approve in another head's name.** Head A replaces head B's token, and approves A's own change with it. The change shows B as `decided_by` for good, and nothing in it says that A approved it. Should only the first head replace a head's token?
6. **A new beam that the change would move still makes the head look again,** even if it's unprotected and stays in tolerance. The ticket doesn't list that refusal, and building a table behind the shifter brings back the race that it describes. This is the open question in NOTES.md.
7. **A lead may be ruled out as `harms_protected` though a safe retune exists.** My beam is at 0 with tolerance 10, and I ask for 50. The lead also feeds a protected beam with tolerance 0, through a shifter that can take back 45. There's no plan, but the lead at 45 and that shifter at -45 is approved, and does the job. Should the reply say that it didn't try stopping short?

A plan of 802 edits with the longest names is shown, and gets 413 when it's asked for. The owner has settled that one.

## 2027-01-07, at 1924488

**No bug found.** The code is the same as in the review above, so I looked where that one didn't.

### What I tried
All of it went over HTTP, to the built program on Postgres 15.
- A failing database. Three servers and five writers, with about 1,300 connections cut (83 in the reply to a commit), four outages, and a server frozen for 5 s four times. Of 726 parts and 806 approvals, none was lost or done twice, and each approval kept the effect that was read. Of 106 parts that got 503 and weren't sent again, only those told "it may have been done" were saved.
- Races on two servers: two heads shutting each other out, a token ended among its own writes, approving against rejecting and withdrawing, the 100th pending change and the 1,000th part. Also four servers starting at once on an empty database.
- Upgrades from the first build (fdce7dd) and from the last before ties had ranges (f6929d3), with their changes, tokens and idempotency keys. A late approval after a dump and restore, and with names in English collation. Recording `GET /parts` again in a new lab.
- Pages of 806 changes across servers, and 3,000 damaged `after` values.
- Previews and changes near 64 KiB on the largest lab, which took 0.12 s at most by themselves. Up to 120 callers at once, on those and on the largest plans, and 80 stalled readers and uploads. A move of more than 2^53 kHz, which was kept exactly.
- Decimals with huge exponents or 30,000 digits, repeated fields, deep nesting, NUL and half a surrogate pair in text, and odd paths, keys and targets. None got a 500.

### For the owner to decide
These are in addition to the seven above. I saw each one. 8 to 12 follow from rules in README.md or NOTES.md, so I don't count them as bugs. `master`, `cube`, `aom` and `mot` are as above.

8. **An approval isn't tied to the change that the head read.** The head reads change 1 at revision 4. A student then asks for change 2, which removes `mot`. The head mistypes the id, and approves change 2 with revision 4. It gets 200, `mot` is gone, and change 2 shows that effect as the one that the head saw, though nobody ever read it. Should an approval give something that comes only with its own change's effect?
9. **Cutting off the light that a laser is tied to shows no effect.** The laser `rep` is tied to the loss `pickoff`, and feeds another experiment's protected beam. A change sets the transmission of `pickoff` to 0. `experiments` and `changed_beams` are empty, and that beam is in `unchanged_beams`, though a real laser would lose its lock. Should the effect name a tie that loses its light?
10. **A rename can move a protected beam anywhere, if it's already just out of tolerance.** Give `mot` the target 161001, so it's out by 1 kHz. Setting `aom` to 75000 gets `harms_protected`. The same edit, with `mot` renamed to the protected `mot2`, is approved with `harmed_beams` empty, and leaves it 11 MHz off. Should the rule for a rename cover every protected beam?
11. **A plan can turn another experiment's shifter, and the effect doesn't name that experiment.** A plan moves my beam by 10 MHz, and holds their protected beam still by turning their shifter from 80000 to the end of its range, 70000. `experiments` has only mine, and their beam is in `unchanged_beams`. Only `changed_parts` shows it, and a real shifter's power would change. Should the effect name each experiment that has a changed part on its path?
12. **A pending `replace` undoes a later retune.** Change 1 replaces `aom` only to correct its efficiency. Change 2 sets `aom` to 80250, and is approved. Approving change 1 at the new revision then puts `aom` back at 80000. Its effect does show `mot` moving by -500, but nothing says that its author never meant that. Should a change say when a part that it replaces has been altered since it was asked for?
13. **A build from before ties had ranges still starts on today's database, and drops a range without a word.** A change gives a tie a range, and the head reads it on this build. The approval reaches a server that still runs f6929d3, and gets 200. The tie has no range, and the effect that's kept has no `changed_parts`. This build isn't the one at fault, and README.md gives no rule for going back. Should a migration shut such builds out?
