import ./samples { school_of, term }
import ./small_schools { small_codes }
import ./terms { Term }

test "a plan is kept only for someone who would otherwise lose it" {
  (own, next, who) = samples.only_just_planned()
  (school, run) = (school_of([own, next]), Run { course: "C0", term: term("2027-2") })
  with_run = school.with_runs([run])
  :planned(current) = planner.shown(school, who, []) else panic("she has a plan")
  expect planner.shown(with_run, who, []) is :not_found(_)

  // An earlier plan that doesn't work now may do again, as when a transfer is undone.
  ann = Candidate {
    id: "ann",
    who,
    earlier: [Frozen.of(Plan {})],
    has_exception: each(false, true),
  }

  var budget = Budget(allowance.planning_everyone)
  budget.spend(each(0, allowance.planning_everyone))
  kept = ann.earlier + [Frozen.of(current)]
  expect plans_to_keep_for_run(run, school, with_run, ann, edit budget) == kept

  for other in [
    Candidate { ..ann, earlier: kept },
    Candidate { ..ann, who: Apprentice { ..who, max_credits_per_term: 60 } },
    Candidate { ..ann, who: Apprentice { ..who, max_credits_per_term: 1 } },
  ] {
    expect plans_to_keep_for_run(run, school, with_run, other, edit budget) is none
  }
}

// What the search is given, and the effort that's left for it.
fn posed(school: School, who: Apprentice) -> (problem.Problem?, Int) {
  var effort = Effort(allowance.search_before_retries)
  (problem.pose(school, who, none, edit effort), effort.left)
}

test "a run that couldn't matter to someone leaves their search as it was" {
  var ignored = 0
  for seed in 0..1_000 {
    (school, drawn) = small_schools.draw(seed)
    who = Apprentice { ..drawn, first_term: Term(Int(drawn.first_term) + seed % 3) }
    for course in small_codes {
      for offset in 0..5 {
        run = Run { course, term: Term(Int(school.term) + offset) }
        with_run = school.with_runs([run])
        if could_matter(run, with_run, who) { continue }
        expect posed(with_run, who) == posed(school, who)
        ignored += 1
      }
    }
  }

  expect ignored > 10_000
}
