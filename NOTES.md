# Notes

## Rules that must always hold
**Editions and releases**

1. No catalog is released while a current apprentice has neither a verified plan nor a recorded exception.
2. No program is published without a plan for a newcomer, unless the coordinator named it in that release.
3. What's published is the draft, with nothing changed but last runs, and the check never moves a last run that's still ahead.
4. A published edition never changes, whatever extra runs there are. Every edition keeps the earlier ones' courses and equivalents, and each pair of equivalents works in both directions.
5. Nobody is left unresolved while the search can find them a plan by adding runs of retired courses that have none. So unless effort ran short, setting a check's own last runs by hand and checking again gets nobody a plan.

**Plans**

6. Any plan that an apprentice is shown meets the requirements of the program that they're now in, as the edition that they enrolled under has them, even after a transfer.
7. A plan has only courses that really run in those terms, puts every prerequisite in an earlier term than the course that needs it, and stays within the apprentice's term limits.
8. A plan never spends one course's credits twice, even by way of an equivalent.
9. Someone who passes just what their plan shows, term after term, never has more courses left than it said, if nothing else changes. A plan that has nothing in the current term needn't be kept for this.
10. If no plan or remedy was found, nobody is told that none exists.

**Reviews and extra runs**

11. Every current apprentice without a plan is in the review, and any remedy that it offers works if it's applied before anything else changes.
12. Scheduling or cancelling an extra run never leaves a current apprentice who had a plan without one.
13. A run's `planned_for` names just the people who are then sent to it: the current apprentices whose plans have it once that check is published, or once all of the review's runs are scheduled in the order that it lists them. That's if nothing else changes, and unless effort ran short.

**Records and access**

14. An apprentice can't see another's record. An instructor sees each one's name, edition and standing in a check, but not their record, the courses that they're stuck on or planned for, or the reason for their exception.
15. Only the staff change the draft. Only the coordinator opens or discards one, changes a record, records an exception, publishes, changes the extra runs or sees the review.
16. A removed coordinator can do nothing, and at least one coordinator always remains, even if two remove each other at the same moment.
17. A transfer never loses or changes a pass.
18. A request that's refused changes nothing, whatever other fields it has.

## Other rules
**Editions**
- An edition is in force from the first term of its year. One that's published ahead doesn't affect the terms before that, except that its equivalents count at once.
- A plan that runs past the latest edition's year assumes that the same courses run in the same terms.
- A draft's year has to be after the latest edition's, and at most one after the current term's. There's one draft at a time.
- A published course can be changed or retired. A program can be removed, and those who are in it keep it.
- An edit is refused if it would leave the draft with an unknown course, a cycle of prerequisites, or a requirement for more credits than it lists.
- Equivalents don't chain: pairing A with B and B with C doesn't pair A with C.

**Checks**
- Each of the draft's programs is tried for an imagined newcomer, who has no passes and may take 60 credits a term. They take no extra run and no retired course, even one with a last run. They have 30 terms from the first of the draft's year, or from the current term if that's later, but none after 2199-3, where terms end.
- The newcomer never causes a last run, and never costs a real apprentice their plan.
- A release is refused for `stale_check` first, then `unresolved`, and then `program_without_plan`. `despite` overrules only the last, and only for that release. Other codes in it are ignored.
- The `revision` shows an instructor how many changes have been made, though not to what.

**Apprentices**
- An apprentice gets the newest edition that's in force in their first term, of those that are published when they're enrolled. That term may be in the past.
- Their term limits are a first term, a last term and the most credits in one term.
- A pass can be recorded for the current term or an earlier one. A course that's under way isn't assumed to be passed, so record a term's passes before moving on to the next.
- They're current until they're marked as completed or withdrawn, even after their last term. Someone who is made current again isn't checked until the next release.
- An enrollment can be deleted only while it has no passes.
- They can be transferred whatever their status. A bad field gets its 400 before an unknown program gets `no_program`.
- Undoing a transfer, before anything else changes, brings back the plan that they had, even a kept or released one.

**Accounts**
- An invitation's code works once, within a week. The coordinator can issue a new one, and so could sign in as that person.
- A removed coordinator's check, release, review, scheduling or cancellation that's waiting gets 403 when its turn comes.

**Plans**
- A course earns the credits that the apprentice's edition gave the course that it counts as. Credits beyond a requirement don't carry over to another.
- Prerequisites, terms on offer and a term's workload follow the edition in force when a course is taken.
- A course can be a prerequisite and count toward a requirement too.
- A plan is kept when a pass is recorded that it shows for the current term. No other pass keeps one, and looking at a plan changes nothing. If a shorter plan turns up between two passes of a term, the apprentice may follow either.
- A plan is also kept when an extra run is scheduled, but only if the search would otherwise find that apprentice none.
- An apprentice keeps seeing a kept or released plan while it works, unless one with fewer courses is found, and a release goes by the same rule. Otherwise they get a new one from the published offerings and the extra runs, which adds no last run, and isn't always the one with the fewest courses.

**Last runs and exceptions**
- An edition gives a retired course one last run, even if no one term suits everybody. Whoever that leaves out needs an exception or new term limits.
- A last run may be in a later year, and later drafts keep it unless an instructor moves or removes it by hand. Once it's past, or is before the draft's year, a later edition can give the course another.
- No last run is added for someone with an exception. They still get a plan if one is found without.
- Each check chooses the last runs afresh, so recording an exception can move one, and on rare occasions leave someone else out.
- An exception covers one edition, and has to be recorded again for the next.

**Extra runs**
- An extra run belongs to no edition, and outlasts later releases. A course may have several.
- Plans, checks and releases use one like any other offering, so a check adds no last run that one makes needless. Scheduling or cancelling one makes an earlier check stale, but repeating one that's scheduled doesn't.
- If a later edition runs the course in that term anyway, the extra run stays listed, plans don't mark it as one, and scheduling it again gets `already_runs`.
- An apprentice with an exception who has a plan holds up a cancellation like anyone else.

**The review**
- It changes nothing. Names are in order without regard to case.
- Its runs are chosen as a check chooses last runs. Only a course that's retired in that term is suggested, and only once, but it may already have a last run or an extra run ahead.
- No suggested run is needless, or for the sake of someone who has a plan or an exception, though they may use one. It suggests no more than can still be scheduled.
- `with_last_term` is left out if no plan is found with all 30 terms.

**Limits**
- The instructors' checks run one at a time, and so do the coordinator's checks, releases, reviews and cancellations. One that has waited five minutes for its turn gets 429.
- Extra runs are scheduled one at a time, in a queue of their own, where one can wait for all of its request's ten minutes.
- A catalog has at most 2,000 courses and 200 programs. A course has 1 to 60 credits, and at most 10 prerequisites and 10 equivalents. A program lists at most 200 courses.
- There are at most 5,000 current apprentices. Each has at most 30 terms, 200 passes and 200 planned courses.
- An extra run can't be scheduled while there are 1,000 that aren't past.
