# Reviews

## 2027-01-07, at e5b252c

**No bug found.**

### What I tried
All of it went over HTTP, to the built program on Postgres.
- 92,000 requests to two servers, in 145 generated labs, against a separate model written from README.md. It compared frequencies, powers, effects, every proposal and plan with its order, and 562 approvals at an older revision. They all agreed.
- Three students, three heads and two readers at once on three servers, one of which was killed 22 times. Cut-off writes were repeated with their keys. Of 997 parts and 612 approvals, none was lost or done twice, no approval passed over another, and every reading matched its revision.
- The build from before the last ticket beside this one, on one database, each recording and approving.
- Five shapes of the largest lab with the longest names, with eight readers at once. No request failed. The slowest by itself was a late approval, at 0.28 s.
- Odd names (`null`, `a..b`), numbers, text, queries and revisions, a key reused by another caller or for another request, strangers, and ended tokens. None got a 500.

### For the owner to decide
README.md or NOTES.md names each of these gaps, so I don't count them as bugs. I saw each one, and each could hurt someone. In 1 to 3, `master` feeds `cube`, whose output 1 feeds `aom`, two passes at 80000. That feeds the protected beam `mot`, with target 160000 and tolerance 1000.

1. **Some renames still take a protected beam out of tolerance, with no warning.** One change replaces `mot` to take output 2 of `cube` with target 0, adds the protected `mot2` behind `aom` with the old target, and sets `aom` to 85000. `harmed_beams` is empty and it's approved, with `mot2` 10 MHz off. So is a change that removes `mot` and moves an existing unprotected beam into its place, or one that removes `mot` and turns `aom`, after which `mot` is recorded again. Should the effect warn of these?
2. **Protection doesn't cover power.** A change that sets the first share of `cube` to 0 leaves `mot` with 0 mW. The loss is in `changed_beams`, but `harmed_beams` is empty, and `mot` is still `in_tolerance`. Should a protected beam have a least power?
3. **Anyone's change may move a protected beam's target, or widen its tolerance.** A student's proposal for `mot` at 170000 moves it by ten times its tolerance, with `harmed_beams` empty, whoever's experiment it is. Only the head's reading of the effect stands in the way. Is that enough?
4. **Recording needs no approval, and can block everyone.** A student records a protected beam behind a shared shifter, with target 16000 mistyped for 160000. Then even a move of 1 kHz gets `harms_protected`, until a head approves a mend. Nothing shows who recorded a part. Should a protected beam that's out of tolerance need approval?
5. **A head can approve in another head's name.** Head A replaces head B's token, and approves A's own change with it. The change shows B as `decided_by` for good, and nothing in it says that A approved it. Should only the first head replace a head's token?
6. **A new beam that the change would move still makes the head look again,** even if it's unprotected and stays in tolerance. The ticket doesn't list that refusal, and building a table behind the shifter brings back the race that it describes. This is the open question in NOTES.md.
7. **A lead may be ruled out as `harms_protected` though a safe retune exists.** My beam is at 0 with tolerance 10, and I ask for 50. The lead also feeds a protected beam with tolerance 0, through a shifter that can take back 45. There's no plan, but the lead at 45 and that shifter at -45 is approved, and does the job. Should the reply say that it didn't try stopping short?

A plan of 802 edits with the longest names is shown, and gets 413 when it's asked for. The owner has settled that one.
