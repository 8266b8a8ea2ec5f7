#!/usr/bin/env python3
"""Runs README.md's examples as they're shown, and holds the replies against its comments."""
import json
import os
import re
import subprocess
import sys

HERE = os.path.dirname(os.path.abspath(__file__))
sys.path.insert(0, os.path.join(HERE, "lib"))
from school import School

with open(os.path.join(HERE, "..", "README.md")) as readme:
    examples = "".join(re.findall(r"```sh\n(.*?)```", readme.read(), re.DOTALL))
with School():
    printed = subprocess.run(["bash", "-e", "-c", examples], stdout=subprocess.PIPE, text=True, check=True).stdout

# Each line is a method, a path and one reply.
lines = [line.split(" ", 2) for line in printed.splitlines()]
replies = [(path, json.loads(reply)) for _, path, reply in lines if reply]


def replies_from(ending):
    return [reply for path, reply in replies if path.endswith(ending)]


def runs_in(runs):
    return [(run["course"], run["term"], len(run["planned_for"])) for run in runs]


def steps_in(reply):
    return [f"{term['term']} {course['code']}" for term in reply["plan"]["terms"] for course in term["courses"]]


assert [reply["error"] for _, reply in replies if "error" in reply] == ["run_needed"]
[check] = replies_from("/draft/check")
assert check["can_publish"] and runs_in(check["last_runs"]) == [("GAS", "2027-1", 1)]
assert [steps_in(reply) for reply in replies_from("/plan")] == [
    ["2026-3 SAFE", "2027-1 GAS"],
    ["2027-1 SAFE", "2027-2 GAS"],
    ["2027-1 SAFE", "2027-3 PIPE"],
]

reviews = replies_from("/review")
assert [runs_in(review["suggested_runs"]) for review in reviews] == [[("GAS", "2027-2", 1)], [("GAS", "2027-2", 2)], [], []]
assert [[each["not_found"]["stuck_on"] for each in review["apprentices"]] for review in reviews] == [
    [["GAS"], ["GAS"]],
    [["GAS"], ["GAS"]],
    [],
    [["PIPE"]],
]
assert reviews[-1]["apprentices"][0]["with_last_term"] == "2027-3"
