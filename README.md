# A Catalog Apprentices Can Finish

This is an HTTP service that publishes a trade school's yearly catalog. Apprentices are promised the requirements of the edition that they enrolled under, even as courses change, so it only publishes once each of them has a plan to finish or a recorded exception.

Instructors draft the next edition. A *check* of the draft looks for a plan for each current apprentice, and works out which retired courses need one *last run*. The coordinator publishes the catalog with those runs, and each apprentice sees their own plan. Between releases, a *review* finds those who have lost their plan, and suggests *extra runs* or more time.

If you're the coordinator, also read [Limits that a coordinator has to know](#limits-that-a-coordinator-has-to-know). NOTES.md has the finer rules.

## Publishing a catalog
Build the server, and start it with a name and a password for the first coordinator.

    stet build
    COORDINATOR_NAME=cora COORDINATOR_PASSWORD='a long password' tmp/main

It listens on `HOST` and `PORT` (127.0.0.1:8080), and keeps its data in the folder `DATA` (data/). The examples on this page follow on from each other, and need that folder to start empty. Run them in bash in another terminal, with curl 7.82 or later and Python 3.

First define some helpers, and log in. `call` prints each request and its reply on one line, and most changes have an empty reply.

```sh
URL=http://127.0.0.1:${PORT:-8080}
send() { curl -sS -X "$1" "$URL$2" -H "Authorization: Bearer $TOKEN" ${3:+--json "$3"}; }
call() { echo "$1 $2 $(send "$@")"; }
field() { python3 -c "import json, sys; print(json.load(sys.stdin)['$1'])"; }
log_in() { curl -sS "$URL/login" --json "{\"name\": \"$1\", \"password\": \"$2\"}" | field token; }
publish() { call POST /editions "{\"revision\": $(send GET /draft/check | field revision)}"; }
TOKEN=$(log_in cora 'a long password')
```

Publish a first edition, and enroll Ann in welding. The service has no calendar, so you tell it the current term. A year has three, which are written from `2026-1` to `2026-3`.

```sh
call PUT /term '{"term": "2026-1"}'
call POST /draft '{"year": 2026}'
call PUT /draft/courses/SAFE '{"title": "Shop safety", "credits": 2, "terms": [1, 2, 3]}'
call PUT /draft/courses/GAS '{"title": "Gas welding", "credits": 4, "terms": [2], "prerequisites": ["SAFE"]}'
call PUT /draft/programs/WELD '{"title": "Welding", "requirements": [{"name": "Core", "courses": ["SAFE", "GAS"]}]}'
call PUT /draft/courses/PIPE '{"title": "Pipework", "credits": 4, "terms": [3], "prerequisites": ["SAFE"]}'
call PUT /draft/programs/FIT '{"title": "Fitting", "requirements": [{"name": "Core", "courses": ["SAFE", "PIPE"]}]}'
publish
CODE=$(send POST /apprentices '{"name": "ann", "program": "WELD", "first_term": "2026-3",
  "last_term": "2027-3", "max_credits_per_term": 12}' | field code)
```

The next edition replaces GAS with TIG. Ann still needs GAS, so the check gives it a last run. She then joins with her invitation's code, and looks at her plan.

```sh
call PUT /term '{"term": "2026-3"}'
call POST /draft '{"year": 2027}'
call PUT /draft/courses/GAS '{"title": "Gas welding", "credits": 4, "retired": true, "prerequisites": ["SAFE"]}'
call PUT /draft/courses/TIG '{"title": "TIG welding", "credits": 4, "terms": [2], "prerequisites": ["SAFE"]}'
call PUT /draft/programs/WELD '{"title": "Welding", "requirements": [{"name": "Core", "courses": ["SAFE", "TIG"]}]}'
call GET /draft/check    # Ann is planned, with a last run of GAS in 2027-1
publish

call POST /join "{\"code\": \"$CODE\", \"password\": \"her own password\"}"
TOKEN=$(log_in ann 'her own password')
call GET /me/plan        # SAFE in 2026-3, and then GAS
```

## Rescuing someone between releases
Call `GET /review` whenever a term's passes are in and the term has moved on. It lists each current apprentice who has no plan, and two remedies:
- `with_runs` is true if they'll have a plan once all of the `suggested_runs` are scheduled.
- `with_last_term` is the earliest later last term that gives them a plan without those runs.

Each suggested run is `planned_for` everyone whose plan will have it, including those who aren't listed. Schedule the runs in the order that they're given, since in another order someone with barely room to finish may end up in different ones.

A remedy works if you apply it before anything else changes. One that isn't offered may still exist. **Give someone who needs both time and a run the time first.** The review tries each remedy alone, so it offers them neither, but it can suggest the run once they have the time.

To go on from the session above, Ann fails SAFE, and so can't take GAS in its last run. Neither can Ed, whose time is also nearly up.

```sh
TOKEN=$(log_in cora 'a long password')
ED=$(send POST /apprentices '{"name": "ed", "program": "WELD", "first_term": "2026-3",
  "last_term": "2027-1", "max_credits_per_term": 12}' | field id)
call PUT /term '{"term": "2027-1"}'
call GET /review         # Both are stuck on GAS. A run in 2027-2 would serve Ann, but not Ed

call PATCH /apprentices/$ED '{"last_term": "2027-2"}'
call GET /review         # Now that run would serve both
call PUT /extra-runs/GAS/2027-2
call GET /review         # Nobody is listed
call GET /apprentices/$ED/plan       # SAFE in 2027-1, and then GAS as an extra run
call DELETE /extra-runs/GAS/2027-2   # 409 run_needed
```

The review only suggests retired courses, but you can schedule an extra run of any.

## Transferring someone to another program
Send `program` to `PATCH /apprentices/:id`, alone or with the other fields. They keep their login, passes, exceptions and the rest of their record, and their plan goes by the new program from then on. To go on from above, Ed takes up fitting.

```sh
call PATCH /apprentices/$ED '{"program": "FIT"}'
call GET /review                     # He's stuck on PIPE, but has a plan with a last term of 2027-3
call PATCH /apprentices/$ED '{"last_term": "2027-3"}'
call GET /apprentices/$ED/plan       # SAFE in 2027-1, and PIPE in 2027-3
```

- **They keep their edition, so the program has to be one of that edition's,** and they get its requirements as that edition has them. Any other gets 409 `no_program`, even if another edition has it.
- It may have been dropped since, so you can undo a mistake by transferring them back.
- A transfer isn't refused for want of a plan, so look at their plan or the review afterward. It also makes an earlier check stale, unless they were in that program already.

## Handing over to a successor
1. Start the server with the successor's `COORDINATOR_NAME` and `COORDINATOR_PASSWORD`, which adds a second coordinator. The name has to be one that nobody has, and that the server hasn't been started with before.
2. The successor logs in, and changes that password with `PUT /me/password`.
3. They find their predecessor's id in `GET /coordinators`, and call `DELETE /coordinators/:id`. That person's sessions and login end at once, and starting the server with their name doesn't bring them back. What they published or recorded stays.
4. Invitations stay too. If the predecessor may have kept someone's code, or joined in their place, issue a new one with `POST /people/:id/invitation`. Remove anyone in `GET /instructors` who shouldn't be there.

## Limits that a coordinator has to know
- **"Not found" doesn't mean impossible.** The search can miss the plan of someone who has barely room to finish, and another term or more credits a term may help.
- **Someone who has finished can be shown no plan, or courses that they don't need.** That takes requirements that list the same courses, and passes with little credit to spare. With courses of 2 to 5 credits, it happens to about 1 in 1,000 of them with eight such lists, and to half with twenty. With courses of up to 60 credits, it's up to 1 in 20 with five lists, and two in three with eight.
- **Setting a last run by hand can cost someone their plan,** if they have barely room to finish and it was never kept or released. Check again afterward.
- **The last runs aren't always the best.** Other terms may serve more people, and a run stays if the search can't tell that someone could do without it.
- **If a program lists two equivalent courses, both can earn credit,** so list just one. A published pair can't be withdrawn, even if it was a mistake.
- **Passes aren't secret from instructors.** By editing the draft and watching the check, one can work out who has passed a course.
- **Effort can run short** with thousands of plans of some 200 courses, or hundreds of apprentices whose searches all fail. Then:
  - A check may leave someone `unresolved` who could have a plan. Setting its last runs by hand and checking again may help.
  - A review may list too many people, with an empty `stuck_on`, or offer fewer remedies.
  - A run's `planned_for` may leave people out, or name the wrong ones.
  - Cancelling a run may be refused with `run_needed`. Scheduling one never gives up, and takes longer instead.
- **A large school takes time.** A check of 5,000 apprentices takes a few seconds. At every size limit, a check, a review or a cancellation has taken up to 30 seconds and scheduling 45, and the server needs 1 GB of memory, or 2 GB for two checks at once.

## Routes
Bodies are JSON. A refusal has an `error` code and a `message`. The coordinator may also do whatever an instructor may.

| Who | Route | What it does |
|-|-|-|
| Anyone | `GET /editions`, `GET /editions/:year`, `GET /term` | The published catalogs, and the current term |
| | `GET /extra-runs` | Every extra run, including past ones, by term and then code |
| | `POST /join` `{code, password}`, `POST /login` `{name, password}` | Accepts an invitation, and logs in |
| Signed in | `POST /logout`, `PUT /me/password` `{old_password, password}` | |
| Apprentice | `GET /me`, `GET /me/plan` | Their record, and their `plan` or else `not_found`, with any `exception`. A planned course says whether it's an edition's `last_run`, or only runs then as an `extra_run` |
| Instructor | `GET /draft` | The draft |
| | `PUT`, `DELETE /draft/courses/:code` `{title, credits, terms, prerequisites, retired}` | Drafts or retires a course |
| | `PUT`, `DELETE /draft/equivalents/:code/:other` | Lets either course count as the other |
| | `PUT`, `DELETE /draft/programs/:code` `{title, requirements: [{name, courses, credits}]}` | A requirement takes that many credits from its courses, or all of them if `credits` is left out |
| | `PUT`, `DELETE /draft/last-runs/:code` `{term}` | Sets a last run by hand, which the check then leaves where it is |
| | `GET /draft/check` | The last runs that a release would have, whether each current apprentice is `planned`, `excepted` or `unresolved`, the `programs_without_plan` for a newcomer, whether it `can_publish`, and a `revision`. Only the coordinator is told whom each last run is `planned_for`, and what an apprentice is `stuck_on` |
| Coordinator | `PUT /term` `{term}` | Sets the current term, which is the first that plans may use |
| | `POST /draft` `{year}`, `DELETE /draft` | Opens a draft as a copy of the latest edition, or discards it |
| | `PUT`, `DELETE /draft/exceptions/:id` `{reason}`, `GET /exceptions/:year` | Exceptions, by apprentice |
| | `POST /editions` `{revision, despite}` | Publishes what that check showed. It's refused if anything has changed since, if anyone is unresolved, or if a program without a plan isn't among the codes in `despite`, which is optional |
| | `GET /review` | The current `term`, the `suggested_runs` with whom each is `planned_for`, and the `apprentices` who have no plan, in order of name. It ignores any draft, and takes its turn with the coordinator's checks |
| | `PUT /extra-runs/:code/:term` | Offers a course in one more term, as the edition in force then describes it. Its refusals are `past_term`, 404 if that edition lacks the course, `already_runs` and `too_many_runs`. Every current apprentice who had a plan still has one |
| | `DELETE /extra-runs/:code/:term` | Cancels one, in its turn with the coordinator's checks. Its refusals are 404, `past_term`, and `run_needed` if a current apprentice who has a plan would be left with none found |
| | `POST /apprentices` `{name, program, first_term, last_term, max_credits_per_term}` | Enrolls someone, and returns their invitation's `code` |
| | `GET /apprentices?from=&limit=`, `GET /apprentices/:id`, `GET /apprentices/:id/plan` | Records and plans |
| | `PATCH /apprentices/:id` `{program, last_term, max_credits_per_term, status}`, `DELETE /apprentices/:id` | A new `program` transfers them. `status` is `current`, `completed` or `withdrawn` |
| | `PUT`, `DELETE /apprentices/:id/passes/:code` `{term}` | Records a passed course |
| | `POST /instructors` `{name}`, `GET /instructors`, `DELETE /instructors/:id` | Instructors' accounts |
| | `GET /coordinators`, `DELETE /coordinators/:id` | Coordinators' accounts. Nobody can remove their own |
| | `POST /people/:id/invitation` | A new code, for a lost one or a forgotten password |

## How sure it is
`stet prove` checks the proofs, and `stet test --scripts` runs the tests. slow/largest.py tries every size limit.

The search for plans isn't proved. Each plan that it proposes goes through a checker, every time that it's shown, and a release tests that the records are still the ones that were checked. The proofs rest on those checks.

**These are proved,** of the records that the routes gather.
- The checker accepts a plan exactly when it keeps the promises in src/promises.stet. Its courses run in their terms, come after their prerequisites, fit the apprentice's term limits, and meet their own edition's requirements with no course spent twice.
- Only valid plans are shown, and an apprentice whose kept or released plan still works gets one with no more courses.
- No edition is released unless each current apprentice has a valid plan or an exception. A release also needs a valid plan for a newcomer in each program that `despite` doesn't name.
- A check changes nothing in the draft but last runs, and moves none that's still ahead.
- A published edition never changes, an apprentice keeps their edition, and a transfer leaves their passes as they were.
- The review lists everyone who would be shown no plan, and each remedy that it offers would give them one.
- A cancellation that's allowed costs nobody their plan. Nor does scheduling a run, for those who could take it, given the plans that are chosen to be kept.
- Only the staff change the draft, and only the coordinator changes the rest of the school's data, apart from accounts. Each change also tests this as it runs.
- Of the apprentices, an instructor's check shows only their ids, names, editions and standings, the last runs, and a count of changes.

The proofs trust the server library, the role that signing in gives, and data that an earlier version saved. They don't rule out a crash.

**These are only tested.**
- The search finds a plan where there is one, no last run or suggested run is needless, and the review misses no remedy. Thousands of small schools are compared with trying everything.
- The routes gather the right records and apprentices for the proved code, save what it chooses, and write its answers out correctly, even in a race or after a crash.
- A run makes no difference to those who couldn't take it, and its `planned_for` names just those who are then sent to it.
- Someone who follows their plan next sees the rest of it, or a shorter one.
- Each route is open only to its roles, accounts work as described, and valid requests are accepted.
- A failed search is never presented as proof that there's no plan.
