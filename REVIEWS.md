# Reviews
The bugs below have since been fixed, and the questions settled. README.md and NOTES.md say what holds today.

## 2027-01-09, of 3efcd54
One bug was found. It misleads the coordinator, but costs nobody a plan.

### Bug: a check's `planned_for` leaves out people whom the release sends to that last run
**Input**
1. In 2026-1, publish a 2026 edition with GAS (4 credits, every term), and a program WELD that requires it.
2. Set the term to 2027-1. Enroll Ann until 2027-3 and Bo until 2027-1, both in WELD from 2026-1, with 8 credits a term.
3. In a 2027 draft, retire GAS. Add ELEC (2 credits, every term) and TIG (4, every term, needs ELEC), pair TIG with GAS, and have WELD require TIG.
4. As the coordinator, call `GET /draft/check`, publish that revision, and call `GET /apprentices/:id/plan` for Ann.

**The right answer.** The check and the plans agree on who takes the last run. README.md says that the check tells the coordinator "whom each last run is `planned_for`", and that a release "publishes what that check showed". NOTES.md says that a release chooses between plans by the same rule as the plan that's shown.

**What it did.** The check had a last run of GAS in 2027-1, planned for Bo alone. Straight after the release, with nothing else changed, Ann's plan was that last run too. With 50 apprentices like Ann, the check named 1 person and 51 were sent to the run, so a coordinator who books a room by the check is far out. Setting the same run by hand makes the check name all 51.

### For the owner to decide
Each of these is a gap that README.md or NOTES.md names. Each was tried, and could hurt someone.

1. **Should an instructor be able to find out any pass?** NOTES.md says that they can learn who still needs a course. It works for any course, even one that no program lists. An instructor gave REMED 60 credits and made it a prerequisite of GAS. The check then had Ann, who had passed REMED, as `planned`, and Bo as `unresolved`. Undoing the two edits left the draft as it had been.
2. **Should a mistaken pair of equivalents be permanent?** An instructor paired REMED (2 credits) with GAS (4). The check doesn't list new pairs, and said `can_publish`. After the release, Ann's pass of REMED met her whole program, and the next draft couldn't withdraw the pair (409 `published_equivalent`).
3. **Should a course and its equivalent both earn credit?** A requirement took 8 credits from OLD (4), its equivalent NEW (4), and PIPE (5). Ann had passed OLD, and her plan was to take NEW. Nothing warns whoever drafts such a program, and SPEC.md says that one course's credits are never spent twice.
4. **Should equivalents chain when a course is renumbered twice?** With A paired with B and B with C, GAS needed C. Ann had passed A, and her plan had her take C first.
5. **Should an exception outlast a transfer?** Bo had an exception in WELD, and moved to a program that needed the retired PIPE. He had terms to spare, but the review suggested no run for him. A published exception can't be removed.
6. **Should a transfer to a newer edition's program be allowed?** It gets 409 `no_program`, though the ticket asks for it. This is the open question in NOTES.md.
7. **Should a check put a last run in the term that's under way?** It put the only run of GAS in the current term, for someone who had five more terms. If it's too late to teach it, she has no plan once the term moves on, and needs an extra run.
8. **Is the newcomer too generous a test?** A program whose prerequisites take ten years was published with no warning, since the newcomer has 30 terms of 60 credits.
9. **Is it acceptable that the search misses plans for those with full terms?** In programs of up to 36 courses, built around a known plan, it missed 36 of 607 plans that filled nearly every term, and none of 824 that had 3 credits spare in each. Three more terms cured every miss. In 3 of 40 such schools of 150 apprentices, a check left up to six people `unresolved` who were `planned` once its own last runs were set by hand and it was run again. NOTES.md says that nobody is left unresolved while the search can find them a plan by adding runs. It works the other way too: in one school of 4,574, setting the check's runs by hand took the unresolved from 786 to 807.

### What else was tried
All of it was through the built server, and showed no other bug.
- Three years of schools of up to 5,000, with failed courses, retirements and equivalents. The review listed exactly those who had no plan, the remedies that were applied worked, and everyone still current had a plan after each release. The slowest check took 8 seconds. slow/largest.py passes, and its slowest call took 15.
- 1,500 small schools, where setting a check's last runs by hand never changed who was unresolved.
- Strangers and apprentices on the staff's routes, odd names and titles, unknown, null and repeated fields, paging, a repeated enrollment, the first and last terms of the calendar, and an apprentice's name as `COORDINATOR_NAME`.
- Transfers racing with passes, six releases at once, and two cancellations at once.
- A kill and restart between a check and its release, a second server on the same data, and data reached through a link. With its journal cut in half by hand, the server logged a warning and started with the records before the cut. That's the server library's way, so it isn't counted.

## 2027-01-09, of 17d9981
This looked where the review above didn't. The code is the same, so that review's bug and questions still stand. Two more bugs were found.

### Bug: an extra run takes away the plan of someone with years to spare, and the review then asks for a needless run
**Input**
1. In 2026-1, publish a 2026 edition with SAFE (2 credits), GAS (4), twelve day courses D1 to D12 (3 each), and twelve evening courses E1 to E12 (3 each). Pair each D with its E. All run every term, with no prerequisites. WELD has one requirement, for all of SAFE, GAS and D1 to D12.
2. Set the term to 2027-1. Publish a 2027 edition that retires SAFE, pairs it with a new SAFE2 (3 credits, every term), and retires GAS with a last run set by hand for 2027-2. Name WELD in `despite`.
3. Enroll Ann in WELD from 2026-3 to 2036-2, with 4 credits a term. Her plan is SAFE2 in 2027-1, GAS in 2027-2, and a D in each term until 2031-2, which leaves 15 terms spare.
4. Call `PUT /extra-runs/SAFE/2027-2`, as one might for somebody else. Then get her plan, and `GET /review`.

**The right answer.** She still has a plan, since every course in hers runs as it did, and the review suggests nothing. NOTES.md says that "no suggested run is needless". README.md does say that the search can miss a plan, but nobody would expect one more offering to take away a plan that was just shown and still works.

**What it did.** Her plan became `not_found`, with an empty `stuck_on`. The review listed her with no `with_last_term`, and suggested running GAS again in 2031-2, for her alone. A 2028 check added a last run of GAS in 2031-2 too. Cancelling the run of SAFE brought her plan back. It happens with 12, 13 or 14 pairs, and not with 11. Unlike the misses in question 9 above, it doesn't take someone who's short of time.

### Bug: the review's `planned_for` leaves out people whom a suggested run would draw
This is like the last review's bug in a check's `planned_for`, but on another route.

**Input**
1. In 2026-1, publish a 2026 edition with GAS (4 credits), ELEC (2) and TIG (4, needs ELEC), all every term. Pair TIG with GAS, and have WELD require GAS.
2. Publish a 2027 edition that retires GAS and has WELD require TIG. Set the term to 2027-1.
3. Enroll Bo until 2027-1 and 50 others until 2027-3, all in WELD from 2026-1, with 8 credits a term. The 50 are shown ELEC and then TIG.
4. Call `GET /review`, schedule the run that it suggests, and get everyone's plan.

**The right answer.** README.md says that the review gives the `suggested_runs` "with whom each is `planned_for`". So that names everyone whose plan will have the run, or else the others keep their plans. Neither README.md nor NOTES.md says that it names only those who are listed.

**What it did.** It suggested GAS in 2027-1, planned for Bo alone. Once that was scheduled, all 51 plans had it. In random small schools, 39 of 487 suggested runs drew someone who wasn't named.

### For the owner to decide
These are more gaps that README.md or NOTES.md names. Each was tried, and could hurt someone.

10. **Should a check try harder to find terms that serve everyone?** It retired five courses, A to E, of 4 credits each. Four apprentices had 4 credits a term until 2027-3. Three needed ABD, AE and BCD from 2027-1, and the fourth needed BC from 2027-2. The check left the fourth `unresolved`. Setting D and E by hand for 2027-1, B for 2027-2, and A and C for 2027-3 served all four. Of 10,885 small schools where some terms served everyone, the check missed them in 13, and the review in as many.
11. **Should someone who has finished ever be told to take more?** With five overlapping requirements, and 24 passes that met them with no credit to spare, 13 of 1,000 were shown more courses. README.md says fewer than 1 in 1,000. With four requirements it was none of 1,000, and with eight it was 11 of 100.
12. **Is one check enough when a whole catalog is renumbered?** This is question 9 on a larger scale. In a school of 4,993, with 270 courses renumbered and some moved to other terms, a check left 1,274 unresolved. Setting its own last runs by hand and checking again added nine runs, and left 1,171. Nothing tells the coordinator to try that before recording exceptions.
13. **Should a run that's under way be cancellable?** In 2026-2, Ann's plan had that term's extra run of GAS. Cancelling it got 204, and moved her GAS to 2027-1, since she had the time. Nobody is told.
14. **Should a later draft be free to move a last run that was announced?** The 2027 edition announced GAS for 2028-3. In 2028-1 that was removed from the next draft, as any instructor may do. The check put it in 2028-1, which had already begun, and didn't say that it had moved.
15. **Should a removed coordinator's invitations still work?** One invited an instructor, kept the code, and was removed. With that code they then joined, edited the draft and read the check. README.md's handover covers this, but only if the successor thinks to do it.

### What else was tried
All of it was through the built server, and showed no other bug.
- 1,096 small schools with 70 random steps each, held against a separate program that tries every plan. The steps included putting the term back, publishing ahead and late, changing credits and prerequisites, removing passes and last runs, transfers, exceptions, extra runs and restarts. It agreed with some 68,000 plans, 2,300 checks, 4,900 reviews and 1,400 cancellations, and no run was needless.
- Twelve schools of 1,000 to 5,000 in which half or all of the courses were retired or renumbered at once. Three apprentices with an easy need were served in each, and the slowest check took 28 seconds.
- Data saved by the version before 9e7ad68, with a released plan, an exception, an open draft and an unused invitation. All of it came through the upgrade.
- Old and reissued codes, a removed person's code after their name was reused, a class of 60 joining from one address, and repeats with an idempotency key.
- Hanging up on waiting checks and reviews, 600 checks at once from an instructor while the coordinator worked, and stopping the server during a release.
