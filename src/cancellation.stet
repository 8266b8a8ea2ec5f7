// Works out whether an extra run can be cancelled.
import ./candidate { Candidate }
import ./effort { Budget }
import ./planner
import ./school { Run, School }

// Whether each of these apprentices who has a plan would still have one without the run. It's also
// false if the effort runs out before that's known.
pub fn is_harmless(school: School, run: Run, candidates: [Candidate], edit budget: Budget) -> Bool {
  claim if result {
    every each in candidates {
      if planner.shown(school, each.who, each.earlier) returns :planned(_) {
        if planner.shown(school.without_run(run), each.who, each.earlier) returns seen {
          seen is :planned(_)
        }
      }
    }
  }

  after = school.without_run(run)
  for each in candidates {
    if budget.is_spent() { return false }
    if planner.has_working_plan(after, each.who, each.earlier, edit budget) { continue }
    if planner.shown_if_affordable(after, each.who, each.earlier, edit budget)
        is some(:planned(_)) {
      continue
    }

    if planner.shown_if_affordable(school, each.who, each.earlier, edit budget)
        is not some(:not_found(_)) {
      return false
    }
  }

  true
}
