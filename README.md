# A Catalog Apprentices Can Finish

An HTTP service that publishes a trade school's yearly catalog, once it has checked that apprentices admitted under older editions can still finish. Instructors draft the next edition. The service looks for a plan for each current apprentice, and works out which retired courses need one last run. The coordinator publishes the catalog with those runs, and each apprentice sees a plan under their own edition.

## Running it

    stet build
    COORDINATOR_NAME=cora COORDINATOR_PASSWORD='a long password' tmp/main

It listens on `HOST` and `PORT` (127.0.0.1:8080), and keeps its data in `DATA` (data/). This session publishes an edition, enrolls Ann, and then retires a course that she still needs. A term is written as its school year and its place in that year, from `2026-1` to `2026-3`.

```sh
call() { curl -s -X "$1" "127.0.0.1:8080$2" -H "Authorization: Bearer $TOKEN" ${3:+--json "$3"}; }
field() { python3 -c "import json, sys; print(json.load(sys.stdin)['$1'])"; }
publish() { call POST /editions "{\"revision\": $(call GET /draft/check | field revision)}"; }
log_in() { curl -s 127.0.0.1:8080/login --json "{\"name\": \"$1\", \"password\": \"$2\"}" | field token; }
TOKEN=$(log_in cora 'a long password')

call PUT /term '{"term": "2026-1"}'
call POST /draft '{"year": 2026}'
call PUT /draft/courses/SAFE '{"title": "Shop safety", "credits": 2, "terms": [1, 2, 3]}'
call PUT /draft/courses/GAS '{"title": "Gas welding", "credits": 4, "terms": [2], "prerequisites": ["SAFE"]}'
call PUT /draft/programs/WELD '{"title": "Welding", "requirements": [{"name": "Core", "courses": ["SAFE", "GAS"]}]}'
publish
CODE=$(call POST /apprentices '{"name": "ann", "program": "WELD", "first_term": "2026-3",
  "last_term": "2027-3", "max_credits_per_term": 12}' | field code)

call PUT /term '{"term": "2026-3"}'
call POST /draft '{"year": 2027}'
call PUT /draft/courses/GAS '{"title": "Gas welding", "credits": 4, "retired": true, "prerequisites": ["SAFE"]}'
call GET /draft/check    # GAS needs a last run, in 2027-1
publish

curl -s 127.0.0.1:8080/join --json "{\"code\": \"$CODE\", \"password\": \"her own password\"}"
TOKEN=$(log_in ann 'her own password')
call GET /me/plan        # SAFE in 2026-3, and then GAS
```

## Routes
Bodies are JSON. A refusal has an `error` code and a `message`. The coordinator may also do whatever an instructor may.

| Who | Route | What it does |
|-|-|-|
| Anyone | `GET /editions`, `GET /editions/:year`, `GET /term` | The published catalogs, and the current term |
| | `POST /join` `{code, password}`, `POST /login` `{name, password}` | Accepts an invitation, and logs in |
| Signed in | `POST /logout`, `PUT /me/password` `{old_password, password}` | |
| Apprentice | `GET /me`, `GET /me/plan` | Their record, and their `plan` or else `not_found`, with any `exception` |
| Instructor | `GET /draft` | The draft |
| | `PUT`, `DELETE /draft/courses/:code` `{title, credits, terms, prerequisites, retired}` | Drafts or retires a course |
| | `PUT`, `DELETE /draft/equivalents/:code/:other` | Lets either course count as the other |
| | `PUT`, `DELETE /draft/programs/:code` `{title, requirements: [{name, courses, credits}]}` | A requirement takes that many credits from its courses, or all of them if `credits` is left out |
| | `PUT`, `DELETE /draft/last-runs/:code` `{term}` | Sets a last run by hand, which the check then leaves where it is |
| | `GET /draft/check` | The last runs that a release would have, whether each current apprentice is `planned`, `excepted` or `unresolved`, and a `revision`. Only the coordinator is told whom each last run is `planned_for`, and what anyone is `stuck_on` |
| Coordinator | `PUT /term` `{term}` | Sets the current term, which is the first that plans may use |
| | `POST /draft` `{year}`, `DELETE /draft` | Opens a draft as a copy of the latest edition, or discards it |
| | `PUT`, `DELETE /draft/exceptions/:id` `{reason}`, `GET /exceptions/:year` | Exceptions, by apprentice |
| | `POST /editions` `{revision}` | Publishes what that check showed. It's refused if anyone is unresolved, or anything has changed since |
| | `POST /apprentices` `{name, program, first_term, last_term, max_credits_per_term}` | Enrolls someone, and returns their invitation's `code` |
| | `GET /apprentices?from=&limit=`, `GET /apprentices/:id`, `GET /apprentices/:id/plan` | Records and plans |
| | `PATCH /apprentices/:id` `{last_term, max_credits_per_term, status}`, `DELETE /apprentices/:id` | `status` is `current`, `completed` or `withdrawn` |
| | `PUT`, `DELETE /apprentices/:id/passes/:code` `{term}` | Records a passed course |
| | `POST /instructors` `{name}`, `GET /instructors`, `DELETE /instructors/:id` | Instructors' accounts |
| | `POST /people/:id/invitation` | A new code, for a lost one or a forgotten password |

## How sure it is
**Proved** (src/promises.stet says what a plan promises)
- The plan checker accepts a plan exactly when all of these hold. Each course is one that the apprentice hasn't passed, runs in its term, and is within their term limits. Every prerequisite is in an earlier term. No course is spent twice, and no listed course is counted twice by way of an equivalent. The requirements of the apprentice's own edition are met.
- The planner hands out only plans that the checker accepts, and always has one if what's left of the earlier plan that it's given still works.
- A new edition that keeps the last one's equivalents can't stop the same courses from meeting an apprentice's requirements.

**Checked at run time**
- The search itself isn't proved. Each plan that it proposes goes through the checker, and a plan is checked again each time that it's shown.
- Every release is refused by the store unless each current apprentice has an exception or a plan that passes the checker. That this test overlooks nobody is proved.
- Every change is refused by the store if it would alter a published edition or its exceptions, or an apprentice's edition or program, or if anyone but the coordinator changes more than the draft.

**Only tested**
- That the search finds plans, and chooses few last runs in good terms. It's compared with trying everything in thousands of small schools. It has a limit on its effort and can miss a plan, so its only other answer is "not found", which says that one may still exist.
- Which year and place a term has, that the routes give the planner the right records, how a plan is written as JSON, and who may call each route.
- Races, crashes and sizes. With 5,000 apprentices, a check takes about a second (test/full_school.py). With everything at its limit it takes about ten, and 1 GB of memory (slow/largest.py).
