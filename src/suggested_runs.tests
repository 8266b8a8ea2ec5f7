import ./catalog { Catalog }
import ./samples { course, edition, next_edition, requirement, school_of, term, welder }
import ./terms

fn candidate(id: Str, last_term: Str, passed: [Code]) -> Candidate {
  Candidate { id, who: welder(last_term, passed), earlier: [], has_exception: false }
}

// The runs, as in "A 2027-1", and whether each apprentice would have a plan.
fn suggested(school: School, stranded: [Candidate]) -> (List<Text>, List<Bool>) {
  var budget = Budget(release.steps_per_proposal, stranded.size)
  Suggestion { runs, plans } = suggest(school, stranded, edit budget)
  (runs.map(run => "{run.course} {run.term}"), plans.map(each => each is not none))
}

// The program takes A, B and C, and C needs A.
fn three_courses() -> Catalog {
  edition(
    [("A", course()), ("B", course()), ("C", course(needs: ["A"]))],
    [requirement(["A", "B", "C"])],
  )
}

test "a course is suggested only for a term in which it's retired" {
  var own = three_courses()
  own.courses["B"].terms = [1]
  school = school_of([own, next_edition(own, retired: ["B"])], "2026-2")
  expect suggested(school, [candidate("ann", "2026-3", ["A", "C"])]) == ([], [false])
  expect suggested(school, [candidate("ann", "2027-1", ["A", "C"])]) == (["B 2027-1"], [true])

  // This one is brought back, but too late.
  later = [own, next_edition(own, retired: ["B"]), Catalog { ..own, year: 2028 }]
  expect suggested(school_of(later), [candidate("ann", "2027-3", ["A", "C"])])
    == (["B 2027-1"], [true])
}

test "where only a few more runs can be scheduled, they go to those whom they serve in full" {
  editions = [three_courses(), next_edition(three_courses(), retired: ["A", "B", "C"])]
  stranded = [
    candidate("ann", "2027-2", ["B"]),
    candidate("bo", "2027-1", ["A", "C"]),
    candidate("cy", "2027-1", ["A", "C"]),
  ]
  (room, runs, served) = each(
    (0, "", [false, false, false]),
    (1, "B 2027-1", [false, true, true]),
    (2, "B 2027-1", [false, true, true]),
    (3, "A 2027-1, B 2027-1, C 2027-2", [true, true, true]),
  )
  far = List.filled_by(1_000 - room, at => {
    Run { course: ["A", "B", "C"][at % 3], term: terms.Term(Int(term("2050-1")) + at / 3) }
  })

  found = suggested(school_of(editions, "2027-1", far), stranded)
  expect found.0.join(", ") == runs and found.1 == served
}

test "a run that the trial left in for want of effort is dropped" {
  own = edition([("A", course()), ("B", course())], [requirement(["A", "B"], 4)])
  school = school_of([own, next_edition(own, retired: ["A", "B"])])
  runs = [Run { course: "A", term: term("2027-1") }, Run { course: "B", term: term("2027-1") }]
  needy = [candidate("ann", "2027-1", []), candidate("bo", "2027-1", [])]
  var shortlist = Shortlist { runs, taken: [[runs[0]], [runs[1]]] }
  var budget = Budget(release.steps_per_proposal)
  expect shortlist.drop_needless_runs(school, needy, edit budget).runs == [runs[0]]
}
