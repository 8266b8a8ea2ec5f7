# Reviews

## 2027-01-09, of 3efcd54
One bug was found. It misleads the coordinator, but costs nobody a plan.

### Bug: a check's `planned_for` leaves out people whom the release sends to that last run
**Input**
1. In 2026-1, publish a 2026 edition with GAS (4 credits, every term), and a program WELD that requires it.
2. Set the term to 2027-1. Enroll Ann until 2027-3 and Bo until 2027-1, both in WELD from 2026-1, with 8 credits a term.
3. In a 2027 draft, retire GAS. Add ELEC (2 credits, every term) and TIG (4, every term, needs ELEC), pair TIG with GAS, and have WELD require TIG.
4. As the coordinator, call `GET /draft/check`, publish that revision, and call `GET /apprentices/:id/plan` for Ann.

**The right answer.** The check and the plans agree on who takes the last run. README.md says that the check tells the coordinator "whom each last run is `planned_for`", and that a release "publishes what that check showed". NOTES.md says that a release chooses between plans by the same rule as the plan that's shown.

**What it did.** The check had a last run of GAS in 2027-1, planned for Bo alone. Straight after the release, with nothing else changed, Ann's plan was that last run too. With 50 apprentices like Ann, the check named 1 person and 51 were sent to the run, so a coordinator who books a room by the check is far out. Setting the same run by hand makes the check name all 51.

### For the owner to decide
Each of these is a gap that README.md or NOTES.md names. Each was tried, and could hurt someone.

1. **Should an instructor be able to find out any pass?** NOTES.md says that they can learn who still needs a course. It works for any course, even one that no program lists. An instructor gave REMED 60 credits and made it a prerequisite of GAS. The check then had Ann, who had passed REMED, as `planned`, and Bo as `unresolved`. Undoing the two edits left the draft as it had been.
2. **Should a mistaken pair of equivalents be permanent?** An instructor paired REMED (2 credits) with GAS (4). The check doesn't list new pairs, and said `can_publish`. After the release, Ann's pass of REMED met her whole program, and the next draft couldn't withdraw the pair (409 `published_equivalent`).
3. **Should a course and its equivalent both earn credit?** A requirement took 8 credits from OLD (4), its equivalent NEW (4), and PIPE (5). Ann had passed OLD, and her plan was to take NEW. Nothing warns whoever drafts such a program, and SPEC.md says that one course's credits are never spent twice.
4. **Should equivalents chain when a course is renumbered twice?** With A paired with B and B with C, GAS needed C. Ann had passed A, and her plan had her take C first.
5. **Should an exception outlast a transfer?** Bo had an exception in WELD, and moved to a program that needed the retired PIPE. He had terms to spare, but the review suggested no run for him. A published exception can't be removed.
6. **Should a transfer to a newer edition's program be allowed?** It gets 409 `no_program`, though the ticket asks for it. This is the open question in NOTES.md.
7. **Should a check put a last run in the term that's under way?** It put the only run of GAS in the current term, for someone who had five more terms. If it's too late to teach it, she has no plan once the term moves on, and needs an extra run.
8. **Is the newcomer too generous a test?** A program whose prerequisites take ten years was published with no warning, since the newcomer has 30 terms of 60 credits.
9. **Is it acceptable that the search misses plans for those with full terms?** In programs of up to 36 courses, built around a known plan, it missed 36 of 607 plans that filled nearly every term, and none of 824 that had 3 credits spare in each. Three more terms cured every miss. In 3 of 40 such schools of 150 apprentices, a check left up to six people `unresolved` who were `planned` once its own last runs were set by hand and it was run again. NOTES.md says that nobody is left unresolved while the search can find them a plan by adding runs. It works the other way too: in one school of 4,574, setting the check's runs by hand took the unresolved from 786 to 807.

### What else was tried
All of it was through the built server, and showed no other bug.
- Three years of schools of up to 5,000, with failed courses, retirements and equivalents. The review listed exactly those who had no plan, the remedies that were applied worked, and everyone still current had a plan after each release. The slowest check took 8 seconds. slow/largest.py passes, and its slowest call took 15.
- 1,500 small schools, where setting a check's last runs by hand never changed who was unresolved.
- Strangers and apprentices on the staff's routes, odd names and titles, unknown, null and repeated fields, paging, a repeated enrollment, the first and last terms of the calendar, and an apprentice's name as `COORDINATOR_NAME`.
- Transfers racing with passes, six releases at once, and two cancellations at once.
- A kill and restart between a check and its release, a second server on the same data, and data reached through a link. With its journal cut in half by hand, the server logged a warning and started with the records before the cut. That's the server library's way, so it isn't counted.
