// Works out whom a run is `planned_for`, in a check or in a review.
import ./allowance
import ./candidate { Candidate }
import ./catalog { Code }
import ./effort { Budget }
import ./plan { Plan }
import ./planner { Outcome }
import ./scheduling
import ./school { Run, School }
import ./terms { Term }

// The ids of those whose plans have this last run. `outcomes` has a check's for each candidate.
pub fn of_last_run(
  course: Code,
  term: Term,
  candidates: [Candidate],
  outcomes: [Outcome],
) -> List<Text> {
  var ids = List<Text>()
  for at, outcome in outcomes {
    if outcome is :planned(found) and found.terms.get(course) == term {
      ids.push(candidates[at].id)
    }
  }

  ids
}

// For each run, the ids of those whose plans would have it once all are scheduled, in this order.
// `foreseen` has the plans that were already worked out, by id, though as if scheduling kept none.
pub fn of_suggested_runs(
  school: School,
  runs: [Run],
  candidates: [Candidate],
  foreseen: Map<Text, Plan?>,
  steps: Int,
) -> List<List<Text>> {
  var lists = runs.map(_ => List<Text>())
  if runs.is_empty() { return lists }

  stages = List.filled_by(runs.size + 1, count => school.with_runs(runs[..count]))
  keeping_steps = allowance.foreseeing_kept_plans(steps)
  var for_keeping = Budget(keeping_steps), for_plans = Budget(steps - keeping_steps)
  for each in candidates {
    kept = kept_on_the_way(runs, stages, each, edit for_keeping)
    plan = if kept is none and foreseen.get(each.id) is some(known) {
      known else continue
    } else {
      outcome = planner.shown_if_affordable(
        stages[runs.size],
        each.who,
        kept else each.earlier,
        edit for_plans,
      )
      some(:planned(found)) = outcome else continue
      found
    }

    for at, run in runs {
      if plan.terms.get(run.course) == run.term { lists[at].push(each.id) }
    }
  }

  lists
}

// The plans that scheduling would keep for someone. `stages` has the school before each run, and
// then after the last. A plan that's kept goes on working, so that happens at most once.
fn kept_on_the_way(
  runs: [Run],
  stages: [School],
  each: Candidate,
  edit budget: Budget,
) -> List<Frozen<Plan>>? {
  if budget.is_spent() or planner.has_working_plan(stages[0], each.who, each.earlier, edit budget) {
    return none
  }

  that_matter = scheduling.runs_that_could_matter(runs, stages[runs.size], each.who)
  for at, run in runs {
    if not that_matter.has(run) { continue }
    kept = scheduling.plans_to_keep_for_run(run, stages[at], stages[at + 1], each, edit budget)
    if kept is not none or budget.is_spent() { return kept }
  }

  none
}
