import ./samples { course, edition, next_edition, requirement, school_of, term, welder }

fn plan_of(steps: [(Code, Str)], uses: [(Code, Code, Size)]) -> Plan {
  Plan {
    terms: Map.of(steps, step => (step.0, term(step.1))),
    uses: uses.map(use => Use { course: use.0, counts_as: use.1, requirement: use.2 }),
  }
}

// GAS needs SAFE, and doesn't run in a year's third term.
fn welding() -> Catalog {
  edition([("SAFE", course()), ("GAS", course([1, 2], ["SAFE"]))], [requirement(["GAS"])])
}

fn takes(safety: Str, gas: Str) -> Plan {
  plan_of([("SAFE", safety), ("GAS", gas)], [("GAS", "GAS", 0)])
}

test "a prerequisite has to be in an earlier term" {
  (school, ann) = (school_of([welding()]), welder("2028-3"))
  expect takes("2027-1", "2027-2").is_valid(school, ann)
  expect not takes(each("2027-2", "2027-3"), "2027-2").is_valid(school, ann)

  gas_alone = plan_of([("GAS", "2026-1")], [("GAS", "GAS", 0)])
  expect not gas_alone.is_valid(school_of([welding()], "2026-1"), welder("2028-3", ["SAFE"]))
}

test "a course has to run in its term, which has to be one that the apprentice has left" {
  (school, plan) = (school_of([welding()]), takes("2027-1", "2027-2"))
  expect plan.is_valid(school, welder("2027-2"))
  expect not plan.is_valid(school, welder("2027-1"))
  expect not plan.is_valid(school, Apprentice { ..welder("2027-2"), first_term: term("2027-2") })
  expect not plan.is_valid(school, welder("2027-2", ["SAFE"]))
  expect not takes("2026-3", "2027-2").is_valid(school, welder("2028-3"))
  expect not takes("2027-1", "2027-3").is_valid(school, welder("2028-3"))
}

test "an edition that's published ahead applies from its own year" {
  school = school_of([welding(), next_edition(welding(), retired: ["GAS"])], "2026-1")
  expect takes("2026-1", "2026-2").is_valid(school, welder("2028-3"))
  expect not takes("2026-1", "2027-1").is_valid(school, welder("2028-3"))
}

test "a term's workload includes what was already passed in it" {
  catalog = edition([("A", course()), ("B", course())], [requirement(["A", "B"])])
  school = school_of([catalog], "2026-1")
  both = plan_of([("A", "2026-1"), ("B", "2026-1")], [("A", "A", 0), ("B", "B", 0)])
  expect both.is_valid(school, welder("2026-1", max_credits: 8))
  expect not both.is_valid(school, welder("2026-1", max_credits: 7))

  second = Plan { ..plan_of([("B", "2026-1")], []), uses: both.uses }
  expect second.is_valid(school, welder("2026-1", ["A"], max_credits: 8))
  expect not second.is_valid(school, welder("2026-1", ["A"], max_credits: 7))
}

test "credits aren't spent twice, even by way of an equivalent" {
  var catalog = edition(
    [("A", course()), ("B", course()), ("AB", course())],
    [requirement(["A", "B"], 4), requirement(["A", "B"], 4)],
  )
  for code in ["A", "B"] { catalog.pair("AB", code) }
  (school, ann) = (school_of([catalog]), welder("2027-1", ["A", "AB"]))
  expect plan_of([], [("A", "A", 0), ("AB", "B", 1)]).is_valid(school, ann)
  expect not plan_of([], [("A", "A", 0), ("A", "A", 1)]).is_valid(school, ann)
  expect not plan_of([], [("AB", "A", 0), ("AB", "B", 1)]).is_valid(school, ann)
  expect not plan_of([], [("A", "A", 0), ("AB", "A", 1)]).is_valid(school, ann)
  expect not plan_of([], [("AB", "A", 0), ("A", "B", 1)]).is_valid(school, ann)
  expect not plan_of([], [("A", "A", 0), ("B", "B", 1)]).is_valid(school, ann)
  expect not plan_of([], [("A", "A", 0), ("AB", "B", 2)]).is_valid(school, ann)
}

test "requirements and their credits come from the apprentice's own edition" {
  own = edition([("A", course()), ("B", course())], [requirement(["A"], 4)])
  courses: List<(Code, catalog.Course)> = [("A", course(credits: 1)), ("B", course())]
  school = school_of([own, Catalog { ..edition(courses, [requirement(["B"])]), year: 2027 }])
  expect plan_of([("A", "2027-1")], [("A", "A", 0)]).is_valid(school, welder("2027-1"))
  expect not plan_of([("B", "2027-1")], [("B", "B", 0)]).is_valid(school, welder("2027-1"))
  expect not Plan {}.is_valid(school, welder("2027-1"))
}

test "a retired course runs only in the term of its last run" {
  var next = next_edition(welding(), retired: ["GAS"])
  next.last_runs["GAS"] = term("2027-3")
  school = school_of([welding(), next])
  expect takes("2027-1", "2027-3").is_valid(school, welder("2028-3"))
  expect not takes("2027-1", each("2027-2", "2028-3")).is_valid(school, welder("2028-3"))
}
