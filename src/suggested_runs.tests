import random
import ./catalog { Catalog, Course }
import ./samples { candidate, course, edition, next_edition, requirement, school_of, term, welder }
import ./terms

// The runs, as in "A 2027-1", and whether each apprentice would have a plan.
fn suggested(school: School, stranded: [Candidate]) -> (List<Text>, List<Bool>) {
  var budget = Budget(allowance.planning_everyone, stranded.size)
  Suggestion { runs, plans } = suggest(school, stranded, edit budget)
  (runs.map(run => "{run.course} {run.term}"), plans.map(each => each is not none))
}

// The program takes A, B and C, and C needs A.
fn three_courses() -> Catalog {
  edition(
    [("A", course()), ("B", course()), ("C", course(needs: ["A"]))],
    [requirement(["A", "B", "C"])],
  )
}

test "a course is suggested only for a term in which it's retired" {
  var own = three_courses()
  own.courses["B"].terms = [1]
  school = school_of([own, next_edition(own, retired: ["B"])], "2026-2")
  expect suggested(school, [candidate(welder("2026-3", ["A", "C"]))]) == ([], [false])
  expect suggested(school, [candidate(welder("2027-1", ["A", "C"]))]) == (["B 2027-1"], [true])

  // This one is brought back, but too late.
  later = [own, next_edition(own, retired: ["B"]), Catalog { ..own, year: 2028 }]
  expect suggested(school_of(later), [candidate(welder("2027-3", ["A", "C"]))])
    == (["B 2027-1"], [true])
}

test "where only a few more runs can be scheduled, they go to those whom they serve in full" {
  editions = [three_courses(), next_edition(three_courses(), retired: ["A", "B", "C"])]
  stranded = [
    candidate(welder("2027-2", ["B"])),
    candidate(welder("2027-1", ["A", "C"]), "bo"),
    candidate(welder("2027-1", ["A", "C"]), "cy"),
  ]
  (room, runs, served) = each(
    (0, "", [false, false, false]),
    (1, "B 2027-1", [false, true, true]),
    (2, "B 2027-1", [false, true, true]),
    (3, "A 2027-1, B 2027-1, C 2027-2", [true, true, true]),
  )
  far = List.filled_by(1_000 - room, at => {
    Run { course: ["A", "B", "C"][at % 3], term: terms.Term(Int(term("2050-1")) + at / 3) }
  })

  found = suggested(school_of(editions, "2027-1", far), stranded)
  expect found.0.join(", ") == runs and found.1 == served
}

test "a run that the trial left in for want of effort is dropped" {
  own = edition([("A", course()), ("B", course())], [requirement(["A", "B"], 4)])
  school = school_of([own, next_edition(own, retired: ["A", "B"])])
  runs = [Run { course: "A", term: term("2027-1") }, Run { course: "B", term: term("2027-1") }]
  needy = [candidate(welder("2027-1")), candidate(welder("2027-1"), "bo")]
  var shortlist = Shortlist { runs, taken: [[runs[0]], [runs[1]]] }
  var budget = Budget(allowance.planning_everyone)
  expect shortlist.drop_needless_runs(school, needy, edit budget).runs == [runs[0]]
}

// Thirty courses that are meant to be taken five to a term. The 2027 edition retires half of them,
// and gives each of those a last run in its usual term.
fn school_with_many_last_runs(edit rng: random.Rng) -> List<Catalog> {
  courses = List.filled_by<(Code, Course)>(30, at => {
    var places: catalog.Terms = [at / 5 % 3 + 1], needs: catalog.Prerequisites = []
    places.push_unique(1 + rng.below(3))
    for _ in 0..if at < 5 { 0 } else { rng.below(3) } {
      needs.push_unique("C{rng.below(at / 5 * 5)}")
    }

    ("C{at}", course(places, needs, 2 + rng.below(3)))
  })

  var codes = courses.map(each => copy each.0)
  rng.shuffle(edit codes)
  own = edition(courses, [requirement(copy codes[..22]), requirement(copy codes[22..], 12)])
  var next = next_edition(own)
  for at, (code, _) in courses {
    if rng.below(2) == 0 { continue }
    next.courses[code].retired = true
    next.last_runs[code] = terms.Term(Int(term("2027-1")) + at / 5)
  }

  [own, next]
}

test "someone who has fallen behind many last runs is served if running those courses always would do" {
  set_time_limit(5m)
  var missed = List<Int>(), served = 0
  for seed in 0..1_000 {
    var rng = random.new(seed)
    editions = school_with_many_last_runs(edit rng)
    school = school_of(editions, "2027-2")
    passed = List.filled_by<Code>(5, at => "C{at}").filter(_ => rng.below(3) > 0)
    who = welder(["2028-3", "2029-1"][rng.below(2)], passed, 12 + rng.below(8))
    if planner.shown(school, who, []) is :planned(_) { continue }

    var revived = copy editions[1]
    for _, edit each in revived.courses {
      if each.retired { each = Course { ..each, retired: false, terms: [1, 2, 3] } }
    }

    if planner.shown(school_of([editions[0], revived], "2027-2"), who, []) is :not_found(_) {
      continue
    }

    if suggested(school, [candidate(who)]).1[0] { served += 1 } else { missed.push(seed) }
  }

  expect missed == [] and served > 400
}
