# Notes

## Open questions
SPEC.md is a short brief. These are the guesses that the owner is most likely to want changed.

- **What is promised?** The program's requirements, and the credits that the apprentice's edition gave each course. Prerequisites, terms on offer and a term's workload follow the edition in force when a course is taken.
- **Do equivalents chain?** No. A pair works in both directions, but pairing A with B and B with C doesn't pair A with C. Otherwise, merging two courses into one would make the two equivalent to each other.
- **Can a published equivalence be withdrawn?** No, since an apprentice may have taken a course on the strength of it. So a mistaken one stays too.
- **Can a retired course run twice if no one term suits everybody?** No. An edition gives it one last run, and whoever that leaves out needs an exception or new term limits.
- **When do terms begin?** The service has no calendar. A year has three terms, and the coordinator says which one is current.

## Rules that must always hold
1. No catalog is released while a current apprentice has neither a verified plan nor a recorded exception.
2. I finish under the requirements of the edition that I enrolled under, and a published edition never changes.
3. My plan puts every prerequisite in an earlier term than the course that needs it.
4. My plan never spends one course's credits twice, even by way of an equivalent.
5. My plan has only courses that really run in those terms, and stays within my term limits.
6. If no plan was found for me, nobody is told that none exists.
7. Other apprentices can't see my record, and only the coordinator can change it, record an exception or publish.
