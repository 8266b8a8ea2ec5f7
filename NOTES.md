# Notes

## Open questions
None.

## Rules that must always hold
1. No catalog is released while a current apprentice has neither a verified plan nor a recorded exception.
2. I finish under the requirements of the edition that I enrolled under, even after a transfer, and a published edition never changes, whatever extra runs there are.
3. My plan puts every prerequisite in an earlier term than the course that needs it.
4. My plan never spends one course's credits twice, even by way of an equivalent.
5. My plan has only courses that really run in those terms, and stays within my term limits.
6. If no plan or remedy was found for me, nobody is told that none exists.
7. Other apprentices can't see my record, and only the coordinator can change it, record an exception, publish, change the extra runs or see the review.
8. An instructor sees my name, edition and standing in a check, but not my record, the courses that I'm stuck on or planned for, or the reason for my exception.
9. Only the staff change the draft, and only the coordinator opens or discards one.
10. What's published is the draft, with nothing changed but last runs, and the check never moves a last run that's still ahead.
11. Every edition keeps the earlier ones' courses and equivalents, and each pair of equivalents works in both directions.
12. If I pass just what my plan shows, term after term, and nothing else changes, I never have more courses left than it said. A plan that has nothing in the current term needn't be kept for this.
13. No program is published without a plan for a newcomer, unless the coordinator named it in that release.
14. A removed coordinator can do nothing, and at least one coordinator always remains, even if two remove each other at the same moment.
15. Every current apprentice without a plan is in the review, and any remedy that it offers works if it's applied before anything else changes.
16. Cancelling an extra run never leaves a current apprentice who had a plan without one.
17. A transfer never loses or changes a pass.
18. Any plan that I'm shown after a transfer meets the requirements of my new program.
19. A request that's refused changes nothing, whatever other fields it has.
20. Scheduling an extra run never leaves a current apprentice who had a plan without one.
21. Nobody is left unresolved while the search can find them a plan by adding runs of retired courses that have none. So unless effort ran short, setting a check's own last runs by hand and checking again gets nobody a plan.
22. A run's `planned_for` names just the people who are then sent to it: the current apprentices whose plans have it once that check is published, or once all of the review's runs are scheduled in the order that it lists them. That's if nothing else changes, and unless effort ran short.

## Other rules
**Editions**
- The service has no calendar. A year has three terms, and the coordinator says which one is current.
- An edition is in force from the first term of its year. One that's published ahead doesn't affect the terms before that, except that its equivalents count at once.
- A plan that runs past the latest edition's year assumes that the same courses run in the same terms.
- A draft's year has to be after the latest edition's, and at most one after the current term's. There's one draft at a time.
- A published course can be changed or retired, but not removed. A program can be removed, and those who are in it keep it.
- An edit is refused if it would leave the draft with an unknown course, a cycle of prerequisites, or a requirement for more credits than it lists.
- Equivalents don't chain: pairing A with B and B with C doesn't pair A with C. A published pair can't be withdrawn, even if it was a mistake.

**Checks**
- Instructors keep the check and each apprentice's standing in it, since they can't draft without it. So one who makes a course impossible to take in the draft can learn who still needs it. The `revision` shows them how many changes have been made, though not to what.
- Each of the draft's programs is tried for an imagined newcomer, who has no passes, may take 60 credits a term, and takes no retired course, even one with a last run. They take no extra run either. They have 30 terms from the first of the draft's year, or from the current term if that's later, but none after 2199-3, where terms end.
- The newcomer never causes a last run, and never costs a real apprentice their plan.
- A release is refused for `stale_check` first, then `unresolved`, and then `program_without_plan`. `despite` overrules only the last, and only for that release. Other codes in it are ignored.

**Apprentices**
- They're promised the program's requirements, and the credits that their edition gave each course. Prerequisites, terms on offer and a term's workload follow the edition in force when a course is taken.
- An apprentice gets the newest edition that's in force in their first term, of those that are published when they're enrolled. That term may be in the past.
- Their term limits are a first term, a last term and the most credits in one term.
- A pass can be recorded for the current term or an earlier one. A course that's under way isn't assumed to be passed, so record a term's passes before moving on to the next.
- Only the coordinator marks someone as completed or withdrawn. Until then they're current, even after their last term. Someone who is made current again isn't checked until the next release.
- An enrollment can be deleted only while it has no passes.

**Transfers**
- Anyone who's enrolled can be transferred, whatever their status, to any program of their own edition, even one that has since been dropped.
- A bad field gets its 400 before an unknown program gets `no_program`.
- Kept and released plans stay through a transfer, and one is shown only if it meets the new program's requirements. So undoing a transfer, before anything else changes, brings back the plan that they had.

**Accounts**
- An invitation's code works once, within a week. The coordinator can issue a new one, and so could sign in as that person.
- A coordinator can remove any coordinator but themselves. That ends the person's sessions and login at once, and a check, release, review, scheduling or cancellation of theirs that's waiting gets 403 when its turn comes. Starting the server with their name doesn't undo it. What they published or recorded stays.
- Invitations outlive the coordinator who issued them.

**Plans**
- A course earns the credits that the apprentice's edition gave the course that it counts as. Credits beyond a requirement don't carry over to another.
- Two equivalent courses both earn credit if the apprentice's own edition lists both, so a plan may have both.
- A plan isn't always the one with the fewest courses.
- A course can be a prerequisite and count toward a requirement too.
- A plan is kept when a pass is recorded that it shows for the current term. No other pass keeps one, and looking at a plan changes nothing. If a shorter plan turns up between two passes of a term, the apprentice may follow either.
- A plan is also kept when an extra run is scheduled, but only if the search would otherwise find that apprentice none.
- An apprentice keeps seeing a kept or released plan while it works, unless one with fewer courses is found, and a release goes by the same rule. Otherwise they get a new one from the published offerings and the extra runs, which adds no last run.

**Last runs and exceptions**
- An edition gives a retired course one last run, even if no one term suits everybody. Whoever that leaves out needs an exception or new term limits.
- A last run may be in a later year, and later drafts keep it unless an instructor moves or removes it by hand. Once it's past, or is before the draft's year, a later edition can give the course another.
- No last run is added for someone with an exception. They still get a plan if one is found without.
- Each check chooses the last runs afresh, so recording an exception can move one, and on rare occasions leave someone else out. Setting the runs by hand keeps them where they were.
- An exception covers one edition, and has to be recorded again for the next.

**Extra runs**
- An extra run offers a course, retired or not, in one more term, as the edition in force then describes it. It belongs to no edition, and outlasts later releases. A course may have several.
- Plans, checks and releases use one like any other offering, so a check adds no last run that one makes needless. Scheduling or cancelling one makes an earlier check stale, but repeating one that's scheduled doesn't.
- If a later edition runs the course in that term anyway, the extra run stays listed, plans don't mark it as one, and scheduling it again gets `already_runs`.
- One that's past can't be scheduled or cancelled, and stays listed.
- An apprentice with an exception who has a plan holds up a cancellation like anyone else. If effort runs short, cancelling is refused with `run_needed`.

**The review**
- It ignores any draft, and changes nothing. Names are in order without regard to case.
- Its runs are chosen as a check chooses last runs. Only a course that's retired in that term is suggested, and only once, but it may already have a last run or an extra run ahead.
- No suggested run is needless, or for the sake of someone who has a plan or an exception, though they may use one, and are then in its `planned_for`. It suggests no more than can still be scheduled.
- `with_last_term` is the earliest later last term that gives a plan without any suggested run. It's left out if none is found with all 30 terms.
- If effort runs short, it may list too many people or offer fewer remedies.

**Limits**
- The instructors' checks run one at a time, and so do the coordinator's checks, releases, reviews and cancellations. One that has waited five minutes for its turn gets 429.
- Extra runs are scheduled one at a time, in a queue of their own, where one can wait for all of its request's ten minutes.
- A catalog has at most 2,000 courses and 200 programs. A course has 1 to 60 credits, and at most 10 prerequisites and 10 equivalents. A program lists at most 200 courses.
- There are at most 5,000 current apprentices. Each has at most 30 terms, 200 passes and 200 planned courses.
- An extra run can't be scheduled while there are 1,000 that aren't past.
