# A Catalog Apprentices Can Finish

An HTTP service that publishes a trade school's yearly catalog, once it has checked that apprentices admitted under older editions can still finish. Instructors draft the next edition. The service looks for a plan for each current apprentice, and works out which retired courses need one last run. The coordinator publishes the catalog with those runs, and each apprentice sees a plan under their own edition. Between releases, a review finds those who have lost their plan, and suggests extra runs or more time.

## Running it

    stet build
    COORDINATOR_NAME=cora COORDINATOR_PASSWORD='a long password' tmp/main

It listens on `HOST` and `PORT` (127.0.0.1:8080), and keeps its data in `DATA` (data/). This session publishes an edition, enrolls Ann, and then replaces a course that she still needs. A term is written as its school year and its place in that year, from `2026-1` to `2026-3`.

```sh
call() { curl -s -X "$1" "127.0.0.1:8080$2" -H "Authorization: Bearer $TOKEN" ${3:+--json "$3"}; }
field() { python3 -c "import json, sys; print(json.load(sys.stdin)['$1'])"; }
publish() { call POST /editions "{\"revision\": $(call GET /draft/check | field revision)}"; }
log_in() { curl -s 127.0.0.1:8080/login --json "{\"name\": \"$1\", \"password\": \"$2\"}" | field token; }
TOKEN=$(log_in cora 'a long password')

call PUT /term '{"term": "2026-1"}'
call POST /draft '{"year": 2026}'
call PUT /draft/courses/SAFE '{"title": "Shop safety", "credits": 2, "terms": [1, 2, 3]}'
call PUT /draft/courses/GAS '{"title": "Gas welding", "credits": 4, "terms": [2], "prerequisites": ["SAFE"]}'
call PUT /draft/programs/WELD '{"title": "Welding", "requirements": [{"name": "Core", "courses": ["SAFE", "GAS"]}]}'
call PUT /draft/courses/PIPE '{"title": "Pipework", "credits": 4, "terms": [3], "prerequisites": ["SAFE"]}'
call PUT /draft/programs/FIT '{"title": "Fitting", "requirements": [{"name": "Core", "courses": ["SAFE", "PIPE"]}]}'
publish
CODE=$(call POST /apprentices '{"name": "ann", "program": "WELD", "first_term": "2026-3",
  "last_term": "2027-3", "max_credits_per_term": 12}' | field code)

call PUT /term '{"term": "2026-3"}'
call POST /draft '{"year": 2027}'
call PUT /draft/courses/GAS '{"title": "Gas welding", "credits": 4, "retired": true, "prerequisites": ["SAFE"]}'
call PUT /draft/courses/TIG '{"title": "TIG welding", "credits": 4, "terms": [2], "prerequisites": ["SAFE"]}'
call PUT /draft/programs/WELD '{"title": "Welding", "requirements": [{"name": "Core", "courses": ["SAFE", "TIG"]}]}'
call GET /draft/check    # Newcomers will take TIG, and Ann needs a last run of GAS, in 2027-1
publish

curl -s 127.0.0.1:8080/join --json "{\"code\": \"$CODE\", \"password\": \"her own password\"}"
TOKEN=$(log_in ann 'her own password')
call GET /me/plan        # SAFE in 2026-3, and then GAS
```

## Rescuing someone between releases
Call `GET /review` whenever a term's passes are in and the term has moved on. It lists each current apprentice who has no plan, and two remedies:
- `with_runs` is true if they'll have a plan once all of the `suggested_runs` are scheduled.
- `with_last_term` is the earliest later last term that gives them a plan without those runs.

Each suggested run is `planned_for` everyone whose plan will have it, including those who aren't listed. Schedule the runs in the order that they're given, since in another order someone with barely room to finish may end up in different ones.

A remedy works if you apply it before anything else changes. One that isn't offered may still exist. **Give someone who needs both time and a run the time first.** The review tries each remedy alone, so it offers them neither, but it can suggest the run once they have the time.

To go on from the session above, Ann fails SAFE, and so can't take GAS in its last run. Neither can Ed, whose time is also nearly up.

```sh
TOKEN=$(log_in cora 'a long password')
ED=$(call POST /apprentices '{"name": "ed", "program": "WELD", "first_term": "2026-3",
  "last_term": "2027-1", "max_credits_per_term": 12}' | field id)
call PUT /term '{"term": "2027-1"}'
call GET /review         # Both are stuck on GAS. A run in 2027-2 would serve Ann, but not Ed

call PATCH /apprentices/$ED '{"last_term": "2027-2"}'
call GET /review         # Now that run would serve both
call PUT /extra-runs/GAS/2027-2
call GET /review         # Nobody is listed
call GET /apprentices/$ED/plan       # SAFE in 2027-1, and then GAS as an extra run
call DELETE /extra-runs/GAS/2027-2   # 409 run_needed
```

The review only suggests retired courses, but you can schedule an extra run of any.

## Transferring someone to another program
Send `program` to `PATCH /apprentices/:id`, alone or with the other fields. They keep their login, passes, exceptions and the rest of their record, and their plan goes by the new program from then on. To go on from above, Ed takes up fitting.

```sh
call PATCH /apprentices/$ED '{"program": "FIT"}'
call GET /review                     # He's stuck on PIPE, but has a plan with a last term of 2027-3
call PATCH /apprentices/$ED '{"last_term": "2027-3"}'
call GET /apprentices/$ED/plan       # SAFE in 2027-1, and PIPE in 2027-3
```

- **They keep their edition, so the program has to be one of that edition's,** and they get its requirements as that edition has them. Any other gets 409 `no_program`, even if another edition has it.
- It may have been dropped since, so you can undo a mistake by transferring them back.
- A transfer isn't refused for want of a plan, so look at their plan or the review afterward. It also makes an earlier check stale, unless they were in that program already.

## Handing over to a successor
1. Start the server with the successor's `COORDINATOR_NAME` and `COORDINATOR_PASSWORD`, which adds a second coordinator. The name has to be one that nobody has, and that the server hasn't been started with before.
2. The successor logs in, and changes that password with `PUT /me/password`.
3. They find their predecessor's id in `GET /coordinators`, and call `DELETE /coordinators/:id`. That person's sessions and login end at once, and starting the server with their name doesn't bring them back. What they published or recorded stays.
4. Invitations stay too. If the predecessor may have kept someone's code, or joined in their place, issue a new one with `POST /people/:id/invitation`. Remove anyone in `GET /instructors` who shouldn't be there.

## Routes
Bodies are JSON. A refusal has an `error` code and a `message`. The coordinator may also do whatever an instructor may.

| Who | Route | What it does |
|-|-|-|
| Anyone | `GET /editions`, `GET /editions/:year`, `GET /term` | The published catalogs, and the current term |
| | `GET /extra-runs` | Every extra run, including past ones, by term and then code |
| | `POST /join` `{code, password}`, `POST /login` `{name, password}` | Accepts an invitation, and logs in |
| Signed in | `POST /logout`, `PUT /me/password` `{old_password, password}` | |
| Apprentice | `GET /me`, `GET /me/plan` | Their record, and their `plan` or else `not_found`, with any `exception`. A planned course says whether it's an edition's `last_run`, or only runs then as an `extra_run` |
| Instructor | `GET /draft` | The draft |
| | `PUT`, `DELETE /draft/courses/:code` `{title, credits, terms, prerequisites, retired}` | Drafts or retires a course |
| | `PUT`, `DELETE /draft/equivalents/:code/:other` | Lets either course count as the other. List only one of the two in a program, or both will earn credit |
| | `PUT`, `DELETE /draft/programs/:code` `{title, requirements: [{name, courses, credits}]}` | A requirement takes that many credits from its courses, or all of them if `credits` is left out |
| | `PUT`, `DELETE /draft/last-runs/:code` `{term}` | Sets a last run by hand, which the check then leaves where it is |
| | `GET /draft/check` | The last runs that a release would have, whether each current apprentice is `planned`, `excepted` or `unresolved`, the `programs_without_plan` for a newcomer, whether it `can_publish`, and a `revision`. Only the coordinator is told whom each last run is `planned_for`, and what an apprentice is `stuck_on` |
| Coordinator | `PUT /term` `{term}` | Sets the current term, which is the first that plans may use |
| | `POST /draft` `{year}`, `DELETE /draft` | Opens a draft as a copy of the latest edition, or discards it |
| | `PUT`, `DELETE /draft/exceptions/:id` `{reason}`, `GET /exceptions/:year` | Exceptions, by apprentice |
| | `POST /editions` `{revision, despite}` | Publishes what that check showed. It's refused if anything has changed since, if anyone is unresolved, or if a program without a plan isn't among the codes in `despite`, which is optional |
| | `GET /review` | The current `term`, the `suggested_runs` with whom each is `planned_for`, and the `apprentices` who have no plan, in order of name. It ignores any draft, and takes its turn with the coordinator's checks |
| | `PUT /extra-runs/:code/:term` | Offers a course in one more term, as the edition in force then describes it. Its refusals are `past_term`, 404 if that edition lacks the course, `already_runs` and `too_many_runs`. Every current apprentice who had a plan still has one, and seeing to that can take as long as cancelling |
| | `DELETE /extra-runs/:code/:term` | Cancels one, in its turn with the coordinator's checks. Its refusals are 404, `past_term`, and `run_needed` if a current apprentice who has a plan would be left with none found |
| | `POST /apprentices` `{name, program, first_term, last_term, max_credits_per_term}` | Enrolls someone, and returns their invitation's `code` |
| | `GET /apprentices?from=&limit=`, `GET /apprentices/:id`, `GET /apprentices/:id/plan` | Records and plans |
| | `PATCH /apprentices/:id` `{program, last_term, max_credits_per_term, status}`, `DELETE /apprentices/:id` | A new `program` transfers them. `status` is `current`, `completed` or `withdrawn` |
| | `PUT`, `DELETE /apprentices/:id/passes/:code` `{term}` | Records a passed course |
| | `POST /instructors` `{name}`, `GET /instructors`, `DELETE /instructors/:id` | Instructors' accounts |
| | `GET /coordinators`, `DELETE /coordinators/:id` | Coordinators' accounts. Nobody can remove their own |
| | `POST /people/:id/invitation` | A new code, for a lost one or a forgotten password |

## How sure it is
**Proved of plans** (src/promises.stet says what a plan promises)
- A plan is valid, and the plan checker accepts it, exactly when all of these hold:
  - Each course is one that the apprentice hasn't passed, runs in its term by the edition in force or as an extra run, and is within their term limits.
  - Every prerequisite, or an equivalent of it, is in an earlier term.
  - The requirements of the program in their record are met, as their own edition has them.
  - No course is spent twice, and no course that the program lists is counted twice. **If a program lists two equivalent courses, both can earn credit.**
- The edition in force is the newest whose year has begun.
- Only valid plans are handed out. If what's left of an apprentice's kept or released plan still works, they get a plan, and it has no more courses than that.
- Passing a plan's course in its term leaves the rest of the plan working. So does moving on from a term in which it has nothing left.
- When a pass follows the shown plan in the current term, that plan is chosen to be kept, with every earlier one that still works. That they're then saved, and that a plan isn't swapped for another with as many courses, is only tested.
- The plan that's shown has each course of the valid plan once, in its term, and no others. It lists the requirements of the apprentice's own edition, each with just the courses that are spent on it.
- A new edition can't stop the same courses from meeting an apprentice's requirements.

**Proved of checks and releases**
- The edition that a check proposes is the draft with nothing changed but last runs. One that's still ahead stays where it is. A new one is for a retired course, in a term that's still ahead.
- Each apprentice who is `planned` has a valid plan under that edition. That it's the plan that they're shown after the release is only tested.
- Each program that a release publishes is named in `despite`, or has a valid plan for a newcomer. The newcomer has no passes and up to 30 terms of 60 credits, and takes no retired course or extra run. That no other route publishes an edition isn't proved.

**Proved of reviews and extra runs,** even when the search runs out of effort
- The review lists each apprentice who would be shown no plan.
- Someone with `with_runs` would be shown a plan once the suggested runs are added. Someone with a `with_last_term` would be shown one with that last term, which is later than their own and within their 30.
- Each suggested run is of a course that's retired and has no run in that term, and there's room to schedule them all. Telling which courses those are, and counting the room, is only tested.
- If a cancellation is allowed, each apprentice who would be shown a plan with the run would be shown one without it.
- An apprentice who would be shown a plan without a new run would be shown one with it, given the plans that are chosen to be kept. That leaves out those whom the run can't matter to, since it's outside their terms, they've passed it, or their program doesn't lead to it. That it makes no difference to them is only tested.
- These cover the apprentices who were tried. That those are all of the current ones, and that scheduling or cancelling then saves what it should and leads to the plans that were foreseen, is only tested.

**Proved of every route** (src/state.stet)
- No edition is released unless each current apprentice has an exception or a valid plan.
- A published edition never changes, and neither do its exceptions. No extra run is added or removed in a term before the current one.
- Only the staff change the draft. Only the coordinator opens or discards one, or changes the term, the editions, the records, the plans, the exceptions or the extra runs. This trusts the role that signing in gives, and doesn't cover accounts.
- Editions are in order of year, each keeps the earlier ones' courses and equivalents, and each pair of equivalents works in both directions. An apprentice keeps their edition, and is only enrolled in or transferred to one of its programs. These proofs take it on trust that data saved by an earlier version obeys them.
- A transfer leaves an apprentice's passes as they were.
- A check, a release or a review always waits for its turn. That each role runs just one at a time is only tested.

**Proved of privacy**
- Of the apprentices, an instructor's check shows only their ids, names, editions and standings, the last runs, and a `revision` that counts changes. **That doesn't keep passes secret.** By editing the draft and watching the standings, an instructor can work out who has passed a course.
- The reply with one apprentice's plan doesn't depend on another's stored record, plan or exception.
- Both trust the route to say who is calling, and neither covers how long a reply takes.

**What the proofs leave out**
- They judge a plan by the editions, the extra runs and the current term as the service gathers them from its store. That it gathers the right ones is only tested, even for a release.
- They're about calls that return, so they don't rule out a panic.
- They assume that the store and the rest of the server library work as documented.

**Checked at run time**
- The search itself isn't proved. Each plan that it proposes goes through the checker, and a plan is checked again each time that it's shown. The proofs that a plan holds rest on that check.
- The proofs of routes rest on each change testing its caller's role, and on a release testing that the records, and the draft's courses, equivalents and programs, are the ones that were checked. That the draft's last runs are too rests on the revision, which is only tested.
- The store also tests each change against the rules above, except that pairs go both ways. The limits of 5,000 current apprentices and 200 passes are only checked there, and a catalog's limits and cycles of prerequisites only when the draft is edited.

**Only tested**
- That the search finds plans, and chooses few last runs in good terms. It's compared with trying everything in 4,000 schools of four courses, and in 300 that have five editions, two programs, up to eight courses, apprentices under four editions at once, and last runs that carry over. In those 300, and in 3,000 where six apprentices compete for the terms of last runs, no run is missing or needless, with or without extra runs. Whether other terms for the last runs would serve everyone is only tried in the smaller schools.
- That setting a check's own last runs by hand and checking again gets nobody a plan. That's tried in 220 renumbered schools whose apprentices have barely room to finish. Where the search can't tell that someone could do without a run, the run stays.
- That each run's `planned_for` names just those whose plans then have it. Checks and reviews are held against everyone's plan in 30 random schools, and in one of 5,000.
- That the check lists only the programs that a newcomer can't finish. It's compared with taking every course in those 300 schools. A miss is what `despite` is for.
- That the review lists nobody who has a plan, gives the earliest last term, and misses no remedy, and that no suggested run is needless or for someone with an exception. It's compared with trying everything in 1,000 small schools, as is cancelling. Whether other terms for the runs would serve more people isn't tried. If effort runs short, the review may list too many people, with an empty `stuck_on`, or offer fewer remedies, and cancelling may refuse.
- That a cancellation goes by the records as they are when it's saved, even if they change, or another run is cancelled, at the same moment, and that scheduling does too. That at most 1,000 extra runs can be scheduled ahead.
- That someone who follows a plan next sees the rest of it, or one with fewer courses. 1,920 apprentices follow theirs through the server for three years, with failed courses, restarts and passes in any order. A plan that has nothing in the current term isn't kept until a pass follows it, and may change before then.
- That a transfer saves the program that was named and keeps the rest of the record, that one that's refused changes nothing, and that plans, checks, releases, reviews and cancellations then go by the new program, even in a race with it. The plans that are shown after 960 random transfers are held against the catalog, as is a sample after all 5,000 apprentices have moved.
- That a removed coordinator's sessions, login and waiting checks, releases and reviews end, and that one of two who remove each other at once remains.
- That the search copes with requirements that list the same courses. **It can still miss someone who has finished,** who is then shown no plan, or courses that they don't need. That takes passes with little or no credit to spare:
  - With courses of 2 to 5 credits, it missed none of 6,000 who had up to five lists that were the same, or up to eight that overlapped in part. It misses about 1 in 1,000 with eight that are the same, and about half with twenty short ones that overlap.
  - With courses of anything up to 60 credits, it misses up to 1 in 20 with five lists that are the same, and up to two in three with eight.
  - With up to five lists, it also misses up to 1 in 500 who have a few courses left and just enough room for them.
- That one more run of a course doesn't lead the search astray. For someone with barely room to finish, it still can. Scheduling an extra run keeps their plan, but setting a last run by hand doesn't, unless it's a kept or released one.
- That a failed search is never presented as proof. The search has a limit on its effort and can miss a plan, so its only other answer is "not found", which says that one may still exist.
- That valid requests are accepted, that the routes for plans give the planner the right records, the titles, credits and flags that are shown beside a plan's courses, how replies are written as JSON, and who may call each route.
- That no route tells an instructor or another apprentice which course someone passed, where the standings and last runs are the same, or the reason for an exception.
- Races, crashes and sizes. With 5,000 apprentices, a check takes from about a second to three (test/full_school.py). With the largest catalog and 5,000 of the longest or hardest plans, the slower checks have taken 11 to 30 seconds, and the server 1 GB of memory (slow/largest.py), or 2 GB if an instructor and the coordinator check at once. A review or a cancellation has taken about as long as the slowest of those at most. Scheduling a run takes about as long as cancelling one, but has taken 45 seconds where a cancellation gave up after 20, since nearly all 5,000 searches failed. Their effort is limited in steps and not in time, so a slow or busy machine takes longer.

**Where effort runs short**

A check, a review and a cancellation each have a limit on their effort. It can run short with thousands of plans of some 200 courses, or with hundreds of apprentices for whom search after search fails.
- A check may then leave someone `unresolved` who has a plan or could be given one, even someone who has finished. Setting its last runs by hand and checking again may help.
- A check's `planned_for` may leave out people who are then sent to the run, or name someone who is then shown a shorter plan without it.
- A review's `planned_for` may leave people out too, or be wrong about someone whose plan has to be kept while the runs are scheduled.
- Scheduling has no such limit, and misses nobody. It takes longer instead.
