#!/usr/bin/env python3
"""Takes the most apprentices that are allowed through a release that retires 20 of their courses,
rescues those who miss the last runs, and then transfers everyone."""
import os
import random
import sys
from concurrent.futures import FIRST_COMPLETED, ThreadPoolExecutor, wait

sys.path.insert(0, os.path.join(os.path.dirname(os.path.abspath(__file__)), "lib"))
from school import LOGIN, School

rng = random.Random(1)
PROGRAMS, APPRENTICES = 10, 5000

# Each program has 30 courses, which are meant to be taken four or five to a term.
courses = {}
for program in range(PROGRAMS):
    for number in range(30):
        term = number // 5
        needs = rng.sample(range(term * 5), rng.randrange(3)) if term else []
        courses[f"P{program}-{number}"] = {
            "title": "A course",
            "credits": rng.randint(2, 4),
            "terms": sorted({term % 3 + 1, rng.randint(1, 3)}),
            "prerequisites": [f"P{program}-{needed}" for needed in needs],
        }


def requirements(program):
    codes = [f"P{program}-{number}" for number in range(30)]
    electives = codes[::3]
    return [
        {"name": "Core", "courses": [code for code in codes if code not in electives]},
        {"name": "Electives", "courses": electives, "credits": 12},
    ]


def enroll(number):
    program, last_term = number % PROGRAMS, ["2028-3", "2029-1", "2029-3"][number % 3]
    id = school.enroll(f"a{number}", f"P{program}", "2026-1", last_term, 16 + number % 7)
    for passed in random.Random(number).sample(range(10), 4):
        school.call("PUT", f"/apprentices/{id}/passes/P{program}-{passed}", {"term": "2026-1"})
    return id


def check_plan(id):
    """Reads a plan as its apprentice would, and holds it against this script's own catalog."""
    reply, record = school.call("GET", f"/apprentices/{id}/plan"), school.call("GET", f"/apprentices/{id}")
    done = set(record["passes"])
    for term in reply["plan"]["terms"]:
        codes = [course["code"] for course in term["courses"]]
        assert "2027-1" <= term["term"] <= record["last_term"]
        assert sum(courses[code]["credits"] for code in codes) <= record["max_credits_per_term"]
        for code in codes:
            assert done.issuperset(courses[code]["prerequisites"])
            if (code, term["term"]) in extra_runs:
                assert code in retired and last_runs[code] != term["term"]
            elif code in retired:
                assert last_runs[code] == term["term"]
            else:
                assert int(term["term"][-1]) in courses[code]["terms"]
        done.update(codes)
    core, electives = requirements(int(record["program"][1:]))
    assert done.issuperset(core["courses"])
    assert sum(courses[code]["credits"] for code in done.intersection(electives["courses"])) >= 12


def check_class_lists(runs):
    """Holds whom each run was planned for against everyone's plan."""
    sent = {}
    for id, reply in zip(ids, school.for_each(ids, lambda id: school.call("GET", f"/apprentices/{id}/plan"))):
        for term in reply.get("plan", {"terms": []})["terms"]:
            for course in term["courses"]:
                sent.setdefault((course["code"], term["term"]), []).append(id)
    for run in runs:
        assert sorted(run["planned_for"]) == sorted(sent[run["course"], run["term"]]), run["course"]


def start_checks(pool, token):
    """Asks for 16 checks at once, and returns when the first has ended."""
    checks = [pool.submit(school.call, "GET", "/draft/check", token=token) for _ in range(16)]
    wait(checks, return_when=FIRST_COMPLETED)
    return checks


with School() as school:
    school.open_draft(2026)
    for code, course in courses.items():
        school.call("PUT", f"/draft/courses/{code}", course)
    for program in range(PROGRAMS):
        body = {"title": "A program", "requirements": requirements(program)}
        school.call("PUT", f"/draft/programs/P{program}", body)
    school.publish(school.check())
    ids = school.for_each(range(APPRENTICES), enroll)

    invitation = school.call("POST", "/instructors", {"name": "ivan"})
    assert school.call("GET", "/instructors")["instructors"] == [{"id": invitation["id"], "name": "ivan"}]
    ivan = school.join(invitation)

    school.open_draft(2027)
    retired = [f"P{program}-{number}" for program in range(PROGRAMS) for number in (7, 16)]
    for code in retired:
        school.call("PUT", f"/draft/courses/{code}", courses[code] | {"retired": True})
    report = school.check()
    assert [each for each in report["apprentices"] if each["standing"] != "planned"] == []

    # The programs still require the retired courses, so nobody new could finish them.
    stuck = [f"P{program}" for program in range(PROGRAMS)]
    assert [each["program"] for each in report["programs_without_plan"]] == stuck

    # One check takes about a quarter of this memory. Sixteen at once all get their answer, and the
    # coordinator's doesn't wait for the instructors'.
    school.kill()
    school.start(STET_MEMORY="256M", COORDINATOR_NAME="dana")
    with ThreadPoolExecutor(18) as pool:
        checks = start_checks(pool, ivan)
        assert school.check() == report
        is_ahead = not all(check.done() for check in checks)
        assert all(check.result()["apprentices"] == report["apprentices"] for check in checks)
        assert is_ahead

        # A check that's still waiting when its instructor is removed is refused.
        checks = start_checks(pool, ivan)
        school.call("DELETE", f"/instructors/{invitation['id']}")
        assert {check.exception().args[0][2] for check in checks if check.exception()} == {403}

        # So are a removed coordinator's checks, and the release and review that are waiting behind them.
        dana = school.call("POST", "/login", LOGIN | {"name": "dana"})
        checks = start_checks(pool, dana["token"])
        approval = {"revision": report["revision"], "despite": stuck}
        release = pool.submit(school.call, "POST", "/editions", approval, dana["token"])
        review = pool.submit(school.call, "GET", "/review", None, dana["token"])
        wait([check for check in checks if not check.done()], return_when=FIRST_COMPLETED)
        school.call("DELETE", f"/coordinators/{dana['id']}")
        assert {check.exception().args[0][2] for check in checks if check.exception()} == {403}
        assert release.exception().args[0][2] == review.exception().args[0][2] == 403
        assert school.call("GET", "/editions")["years"] == [2026]

    last_runs = school.publish(report, stuck)["last_runs"]
    assert last_runs == {run["course"]: run["term"] for run in report["last_runs"]}
    assert sorted(last_runs) == sorted(retired)

    # The release is really on the disk.
    extra_runs = set()
    school.kill()
    school.start()
    school.for_each(ids[::7], check_plan)
    check_class_lists(report["last_runs"])

    # Two terms go by in which nobody passes anything.
    school.call("PUT", "/term", {"term": "2027-3"})
    review = school.timed("GET", "/review")
    listed = {each["id"]: each for each in review["apprentices"]}
    has_plan = lambda id: "plan" in school.call("GET", f"/apprentices/{id}/plan")
    assert school.for_each(ids, has_plan) == [id not in listed for id in ids]

    extra_runs = {(run["course"], run["term"]) for run in review["suggested_runs"]}
    for run in review["suggested_runs"]:
        school.timed("PUT", f"/extra-runs/{run['course']}/{run['term']}")
    check_class_lists(review["suggested_runs"])
    served = [id for id, each in listed.items() if each["with_runs"]]
    print(f"{len(listed)} listed, {len(served)} served by {len(extra_runs)} runs")
    assert len(served) > 1000 and school.for_each(listed, has_plan) == [each["with_runs"] for each in listed.values()]
    school.for_each(served[::7], check_plan)
    assert not school.cancel("/extra-runs/{}/{}".format(*min(extra_runs)))

    # A spare run can be cancelled though records and other runs change while everyone is tried.
    spare = f"/extra-runs/{retired[0]}/2040-1"
    school.call("PUT", spare)
    with ThreadPoolExecutor(1) as pool:
        cancellation = pool.submit(school.cancel, spare)
        for number, id in enumerate(served):
            if cancellation.done():
                break
            school.call("PATCH", f"/apprentices/{id}", {"last_term": "2030-1"})
            if number == 3:
                school.call("PUT", f"/extra-runs/{retired[0]}/2040-2")
        assert cancellation.result()

    # Everyone moves to the next program, which has no use for their passes or their released plans.
    def transfer(id):
        record = school.call("GET", f"/apprentices/{id}")
        change = {"program": f"P{(int(record['program'][1:]) + 1) % PROGRAMS}", "last_term": "2031-3"}
        assert school.call("PATCH", f"/apprentices/{id}", change) == record | change

    school.for_each(ids, transfer)
    assert school.timed("GET", "/review")["apprentices"] == []
    school.for_each(ids[::7], check_plan)
