// Compares reviews with trying everything.
import ./model_schools { Interim, draw_interim }

// What has to hold of a review however little effort it had.
fn judge_remedies(interim: Interim, case: Str, found: Review) {
  Review { stranded, suggestion, last_terms, .. } = found
  for student in interim.candidates {
    is_listed = stranded.any(each => each.candidate.id == student.id)
    expect (case, is_listed or interim.can_finish(student.who)) == (case, true)
  }

  runs = suggestion.runs
  for at, each in stranded {
    who = each.candidate.who
    if suggestion.plans[at] is some(promised) {
      expect planner.shown(interim.school().with_runs(runs), who, []) == :planned(promised)
      expect (case, interim.can_finish(who, runs)) == (case, true)
    }

    if last_terms[at] is not none {
      expect (case, last_terms[at]) == (case, interim.earliest_last_term(who))
    }
  }

  expect runs == runs.sorted_by(run => (run.term, run.course[..]))
  expect Set.of(runs.map(run => run.course)).size == runs.size
  for run in runs {
    others = runs.filter(other => other != run)
    is_needed = List.filled_by(stranded.size, at => at).any(at => {
      student = stranded[at].candidate
      not student.has_exception
        and suggestion.plans[at]?.terms.get(run.course) == run.term
        and not interim.can_finish(student.who, others)
    })

    expect (case, interim.possible_runs().has(run), is_needed) == (case, true, true)
  }
}

test "a review lists just those who can't finish, and misses no remedy that trying everything finds" {
  set_time_limit(5m)
  var seen = Map<Text, Int>()
  for seed in 0..1_000 {
    (interim, case) = (draw_interim(seed), "seed {seed}")
    found = review(interim.school(), interim.candidates, allowance.planning_everyone)
    judge_remedies(interim, case, found)

    runs = found.suggestion.runs
    unused = interim.possible_runs().filter(run => runs.all(other => other.course != run.course))
    for at, each in found.stranded {
      Candidate { who, has_exception, .. } = each.candidate
      is_served = found.suggestion.plans[at] is not none
      expect (case, interim.can_finish(who)) == (case, false)
      expect (case, is_served) == (case, interim.can_finish(who, runs))
      expect (case, found.last_terms[at]) == (case, interim.earliest_last_term(who))

      // Nobody is left out for want of runs of courses that it doesn't suggest.
      if not (is_served or has_exception) {
        expect (case, interim.can_finish(who, runs + unused)) == (case, false)
      }

      if is_served and has_exception { seen.increment("shared run") }
      if found.last_terms[at] is not none { seen.increment("more time") }
    }

    if runs.size > 1 { seen.increment("several runs") }
    if runs.any(run => interim.extra_runs.any(other => other.course == run.course)) {
      seen.increment("second run")
    }
  }

  for kind in ["shared run", "more time", "several runs", "second run"] {
    expect (kind, min(seen.get(kind) else 0, 30)) == (kind, 30)
  }
}

test "with too little effort, a review misses nobody, and offers nothing that's false or needless" {
  set_time_limit(5m)
  var with_runs = 0
  for seed in 0..40 {
    interim = draw_interim(seed)
    for steps in 0..400_000 by 10_000 {
      found = review(interim.school(), interim.candidates, steps)
      judge_remedies(interim, "seed {seed} with {steps}", found)
      if not found.suggestion.runs.is_empty() { with_runs += 1 }
    }
  }

  expect with_runs > 200
}
