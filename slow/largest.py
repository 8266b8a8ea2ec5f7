#!/usr/bin/env python3
"""Runs a catalog at every size limit, and searches that can't succeed, through the built server.

Run it in an empty folder, with the program's path in PROGRAM and a free port in PORT. It takes about
fifteen minutes, and prints how long each route took.
"""
import os
import sys
import time
from concurrent.futures import ThreadPoolExecutor

sys.path.insert(0, os.path.join(os.path.dirname(os.path.abspath(__file__)), "..", "test", "lib"))
from school import School


def code(number):
    return f"C{number:015}"


def course(number):
    """The first 200 are a program in layers of 10, where each needs all of the layer before."""
    layer = number // 10 * 10
    needs = range(layer - 10, layer) if number % 200 >= 10 else []
    return {"title": "t" * 200, "credits": 3, "terms": [1, 2, 3], "prerequisites": [code(n) for n in needs]}


def has_plan(id):
    return "plan" in school.call("GET", f"/apprentices/{id}/plan")


def review():
    """Returns the review, once a sample has shown that it leaves out nobody who has no plan."""
    reply = school.timed("GET", "/review")
    listed = reply["apprentices"]
    print(
        f"{len(listed)} listed, {sum(each['with_runs'] for each in listed)} served by",
        f"{len(reply['suggested_runs'])} runs, {sum('with_last_term' in each for each in listed)} by more time",
    )
    assert all(school.for_each(set(ids[::50]) - {each["id"] for each in listed}, has_plan))
    return reply


def cancel_spare_run():
    """Nobody could take this run, but each apprentice has to be tried without it."""
    path = f"/extra-runs/{code(1999)}/2150-2"
    school.call("PUT", path)
    began = time.monotonic()
    is_cancelled = school.cancel(path)
    print(f"DELETE {path}: {time.monotonic() - began:.2f} s, {'done' if is_cancelled else 'refused'}")
    return is_cancelled


def schedule_run(number, term):
    """Everyone could take this run, so each has to be tried with it and without."""
    had_plan = school.for_each(ids[::50], has_plan)
    school.timed("PUT", f"/extra-runs/{code(number)}/{term}")
    assert all(has or not had for had, has in zip(had_plan, school.for_each(ids[::50], has_plan)))


def release(least_planned, programs_without_plan):
    report = school.check()
    planned = sum(each["standing"] == "planned" for each in report["apprentices"])
    print(f"{planned} planned, {len(report['last_runs'])} last runs")
    assert planned >= least_planned
    stuck = [each["program"] for each in report["programs_without_plan"]]
    assert len(stuck) == programs_without_plan, stuck
    while school.excuse_unresolved(report):
        report = school.check()
    school.publish(report, stuck)
    for id in ids[:2]:
        school.timed("GET", f"/apprentices/{id}/plan")


with School() as school:
    school.open_draft(2026)
    for number in range(2000):
        school.call("PUT", f"/draft/courses/{code(number)}", course(number))
    school.call("PUT", f"/draft/courses/{code(1999)}", course(1999) | {"terms": [1]})
    for number in range(200):
        listed = [{"name": "n" * 200, "courses": [code(n)]} for n in range(200)]
        school.call("PUT", f"/draft/programs/P{number}", {"title": "t" * 200, "requirements": listed})
    school.publish(school.check())

    # Everyone has a plan of 200 courses to find.
    ids = school.for_each(range(5000), lambda n: school.enroll(f"a{n}", f"P{n % 200}", "2026-1", "2035-3", 30))
    school.open_draft(2027)
    assert review()["apprentices"] == [] and cancel_spare_run()
    release(5000, 0)
    assert review()["apprentices"] == []

    # While records keep changing, a cancellation has to compare everyone's inside its own change.
    with ThreadPoolExecutor(1) as pool:
        cancellation = pool.submit(cancel_spare_run)
        while not cancellation.done():
            for credits in (31, 30):
                school.call("PATCH", f"/apprentices/{ids[0]}", {"max_credits_per_term": credits})
        assert cancellation.result()

    # With too few terms, everyone needs eleven more.
    school.for_each(ids, lambda id: school.call("PATCH", f"/apprentices/{id}", {"last_term": "2029-3"}))
    listed = review()["apprentices"]
    assert len(listed) == 5000 and {each.get("with_last_term") for each in listed} - {None} == {"2033-2"}
    school.for_each(ids, lambda id: school.call("PATCH", f"/apprentices/{id}", {"last_term": "2035-3"}))

    # Everyone moves to the next program, where their released plans still work.
    school.for_each(range(5000), lambda n: school.call("PATCH", f"/apprentices/{ids[n]}", {"program": f"P{(n + 1) % 200}"}))
    assert review()["apprentices"] == []

    # A pass that follows one of those plans has to look for a shorter one first.
    path = f"/apprentices/{ids[1]}/passes/{code(0)}"
    school.timed("PUT", path, {"term": "2027-1"})
    school.call("DELETE", path)

    # Each of those courses needs a last run.
    school.open_draft(2028)
    for number in range(200):
        school.call("PUT", f"/draft/courses/{code(number)}", course(number) | {"retired": True})
    school.for_each(ids, lambda id: school.call("PATCH", f"/apprentices/{id}", {"max_credits_per_term": 60}))
    school.call("PUT", "/term", {"term": "2028-2"})
    release(5000, 200)

    # Everyone misses the first of those last runs, and so needs another run of every course.
    school.call("PUT", "/term", {"term": "2028-3"})
    reply = review()
    assert len(reply["apprentices"]) == 5000 and len(reply["suggested_runs"]) == 200
    assert {len(run["planned_for"]) for run in reply["suggested_runs"]} == {5000}
    runs = [f"/extra-runs/{run['course']}/{run['term']}" for run in reply["suggested_runs"]]
    for path in runs:
        school.call("PUT", path)
    assert all(school.for_each([each["id"] for each in reply["apprentices"] if each["with_runs"]][::50], has_plan))

    # With all the extra runs that there can be, each plan is found afresh.
    spare = [f"/extra-runs/{code(n % 200)}/{2100 + n // 200}-1" for n in range(797)]
    school.for_each(spare, lambda path: school.call("PUT", path))
    schedule_run(199, "2035-3")
    assert review()["apprentices"] == [] and cancel_spare_run()
    assert not school.cancel(runs[0])

    # Each has nine equivalents, and only one apprentice has the room to finish.
    school.open_draft(2029)
    for number in range(200):
        for other in range(200, 2000, 200):
            school.call("PUT", f"/draft/equivalents/{code(number)}/{code(number + other)}")
    for number in range(200):
        school.call("PUT", f"/apprentices/{ids[0]}/passes/{code(number)}", {"term": "2026-1"})
    assert len(school.timed("PATCH", f"/apprentices/{ids[0]}", {"program": "P199"})["passes"]) == 200
    school.for_each(ids, lambda id: school.call("PATCH", f"/apprentices/{id}", {"max_credits_per_term": 29}))
    spare = [code(layer + n) for layer in range(200, 2000, 200) for n in range(10)][:41]
    program = {"title": "Too tight", "requirements": [{"name": "All", "courses": spare}]}
    school.call("PUT", "/draft/programs/P0", program)
    release(1, 0)
    review()
    cancel_spare_run()
    schedule_run(198, "2035-3")

    # 41 courses don't fit two to a term in 20 terms, but no search sees that before it runs out.
    school.for_each(ids, lambda id: school.call("PATCH", f"/apprentices/{id}", {"status": "withdrawn"}))
    ids = school.for_each(range(5000), lambda n: school.enroll(f"b{n}", "P0", "2030-1", "2036-2", 8))
    school.open_draft(2030)

    # Nor do 61 fit two to a term in a newcomer's 30.
    for number in range(1900, 1961):
        school.call("PUT", f"/draft/courses/{code(number)}", course(number) | {"credits": 21, "prerequisites": []})
    program = {"title": "Too tight", "requirements": [{"name": "All", "courses": [code(n) for n in range(1900, 1961)]}]}
    for number in range(1, 200):
        school.call("PUT", f"/draft/programs/P{number}", program)
    release(0, 199)
    assert len(review()["apprentices"]) == 5000
    cancel_spare_run()

    for path in ["/editions/2029", "/exceptions/2029", "/apprentices?limit=200"]:
        school.timed("GET", path)
    with open(f"/proc/{school.server.pid}/status") as status:
        print([line for line in status if line.startswith("VmHWM")][0])
