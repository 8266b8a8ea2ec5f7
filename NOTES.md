# Notes

## Open questions
SPEC.md is a short brief. These are the guesses that the owner is most likely to want changed.

- **Should instructors see each apprentice's standing?** They do, and it follows from the passes, as do the last runs. So an instructor who makes a course impossible to take in the draft, and checks, can learn who still needs it. One check for each required course gives everyone's passes in those courses. The check's `revision` also shows how many changes have been made, though not to what. Only keeping the check from instructors would stop both.
- **Can two equivalent courses both earn credit?** Yes, if the apprentice's own edition lists both, so a plan may have both. Each is spent once. Counting only one would let a later pairing take away what an older edition promised.
- **Should a program that nobody can finish be refused?** It isn't. One that needs the same course for two requirements can be published, since a release only checks current apprentices. Whoever enrolls in it then has no plan.
- **How does a coordinator lose their access?** They can't. Starting the server with another `COORDINATOR_NAME` adds a second one, and neither can remove the other.
- **Should a plan be saved when it's first shown?** Only a release saves plans. Until someone's first release, or once they leave the released plan, each view is a new search. Their courses can then change, and grow in number, even as they follow what they were shown.
- **What is promised?** The program's requirements, and the credits that the apprentice's edition gave each course. Prerequisites, terms on offer and a term's workload follow the edition in force when a course is taken.
- **Do equivalents chain?** No. A pair works in both directions, but pairing A with B and B with C doesn't pair A with C. Otherwise, merging two courses into one would make the two equivalent to each other.
- **Can a published equivalence be withdrawn?** No, since an apprentice may have taken a course on the strength of it. So a mistaken one stays too.
- **Can a retired course run twice if no one term suits everybody?** No. An edition gives it one last run, and whoever that leaves out needs an exception or new term limits.
- **When do terms begin?** The service has no calendar. A year has three terms, and the coordinator says which one is current.

## Rules that must always hold
1. No catalog is released while a current apprentice has neither a verified plan nor a recorded exception.
2. I finish under the requirements of the edition that I enrolled under, and a published edition never changes.
3. My plan puts every prerequisite in an earlier term than the course that needs it.
4. My plan never spends one course's credits twice, even by way of an equivalent.
5. My plan has only courses that really run in those terms, and stays within my term limits.
6. If no plan was found for me, nobody is told that none exists.
7. Other apprentices can't see my record, and only the coordinator can change it, record an exception or publish.
8. An instructor sees my name, edition and standing in a check, but not my record, the courses that I'm stuck on or planned for, or the reason for my exception.
9. Only the staff change the draft, and only the coordinator opens or discards one.
10. What's published is the draft, with nothing changed but last runs, and the check never moves a last run that's still ahead.
11. Every edition keeps the earlier ones' courses and equivalents, and each pair of equivalents works in both directions.

## Other rules
**Editions**
- An edition is in force from the first term of its year. One that's published ahead doesn't affect the terms before that, except that its equivalents count at once.
- A plan that runs past the latest edition's year assumes that the same courses run in the same terms.
- A draft's year has to be after the latest edition's, and at most one after the current term's. There's one draft at a time.
- A published course can be changed or retired, but not removed. A program can be removed, and those who are in it keep it.
- An edit is refused if it would leave the draft with an unknown course, a cycle of prerequisites, or a requirement for more credits than it lists.

**Apprentices**
- An apprentice gets the newest edition that's in force in their first term, of those that are published when they're enrolled. That term may be in the past.
- Their term limits are a first term, a last term and the most credits in one term.
- A pass can be recorded for the current term or an earlier one. A course that's under way isn't assumed to be passed, so record a term's passes before moving on to the next.
- Only the coordinator marks someone as completed or withdrawn. Until then they're current, even after their last term. Someone who is made current again isn't checked until the next release.
- An enrollment can be deleted only while it has no passes.
- An invitation's code works once, within a week. The coordinator can issue a new one, and so could sign in as that person.

**Plans**
- A course earns the credits that the apprentice's edition gave the course that it counts as. Credits beyond a requirement don't carry over to another.
- A plan isn't always the one with the fewest courses.
- A course can be a prerequisite and count toward a requirement too.
- An apprentice keeps seeing the plan that was released while it works, unless one with fewer courses is found. Otherwise they get a new one from the published offerings, which adds no last run.

**Last runs and exceptions**
- A last run may be in a later year, and later drafts keep it unless an instructor moves or removes it by hand. Once it's past, or is before the draft's year, a later edition can give the course another.
- Nobody is left unresolved while the search can find them a plan by adding runs of retired courses that have none.
- No last run is added for someone with an exception. They still get a plan if one is found without.
- Each check chooses the last runs afresh, so recording an exception can move one, and on rare occasions leave someone else out. Setting the runs by hand keeps them where they were.
- An exception covers one edition, and has to be recorded again for the next.

**Limits**
- The instructors' checks run one at a time, and so do the coordinator's checks and releases. One that has waited five minutes for its turn gets 429.
- A catalog has at most 2,000 courses and 200 programs. A course has 1 to 60 credits, and at most 10 prerequisites and 10 equivalents. A program lists at most 200 courses.
- There are at most 5,000 current apprentices. Each has at most 30 terms, 200 passes and 200 planned courses.
