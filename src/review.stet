// Finds the current apprentices who have no plan, and what would give them one.
import ./allowance
import ./apprentice { Apprentice }
import ./candidate { Candidate }
import ./catalog { Code }
import ./class_lists
import ./effort { Budget }
import ./planner
import ./school { School }
import ./suggested_runs { Suggestion }
import ./terms { Term }

// An apprentice for whom no plan was found.
pub data Stranded { candidate: Candidate, stuck_on: List<Code> }

// The suggestion's plans and `last_terms` have one for each of `stranded`. `planned_for` has a list
// of ids for each suggested run.
pub data Review {
  stranded: List<Stranded>,
  suggestion: Suggestion,
  last_terms: List<Term?>,
  planned_for: List<List<Text>>,
}

pub fn review(school: School, candidates: [Candidate], steps: Int) -> Review {
  // However little effort there is, it lists everyone who would be shown no plan.
  claim every each in candidates {
    if planner.shown(school, each.who, each.earlier) returns :not_found(_) {
      any listed in result.stranded { listed.candidate.id == each.id }
    }
  }

  // Each remedy that it offers gives a plan.
  claim suggested_runs.are_allowed(school, result.suggestion.runs)
  claim result.suggestion.plans.size == result.last_terms.size == result.stranded.size
  claim every at, each in result.stranded {
    if result.suggestion.plans[at] is some(promised) {
      suggested_runs.is_shown(school.with_runs(result.suggestion.runs), each.candidate, promised)
    }
  }

  claim every at, each in result.stranded {
    if result.last_terms[at] is some(last_term) {
      has_plan_until(school, each.candidate, last_term)
    }
  }

  var budget = Budget(steps, candidates.size)
  stranded = find_stranded(school, candidates, edit budget)

  suggestion = budget.share(allowance.suggesting_runs(budget.left()), stranded.size, share => {
    suggested_runs.suggest(school, stranded.map(each => each.candidate), edit share)
  })

  last_terms = budget.share(budget.left(), stranded.size, share => {
    stranded.map(each => later_last_term(school, each.candidate, edit share))
  })

  foreseen = Map.of_pairs(
    List.filled_by(stranded.size, at => (copy stranded[at].candidate.id, copy suggestion.plans[at]))
  )
  for_lists = allowance.review_class_lists(steps)
  planned_for =
    class_lists.of_suggested_runs(school, suggestion.runs, candidates, foreseen, for_lists)
  Review { stranded, suggestion, last_terms, planned_for }
}

// This is a later last term that they may have, and with it they'd be shown a plan.
spec fn has_plan_until(school: School, each: Candidate, last_term: Term) -> Bool {
  last_term > each.who.last_term
    and apprentice.is_span(each.who.first_term, last_term)
    and if planner.shown(school, Apprentice { ..each.who, last_term }, each.earlier) returns seen {
      seen is :planned(_)
    }
}

fn find_stranded(school: School, candidates: [Candidate], edit budget: Budget) -> List<Stranded> {
  claim every each in candidates {
    if planner.shown(school, each.who, each.earlier) returns :not_found(_) {
      any listed in result { listed.candidate.id == each.id }
    }
  }

  var stranded = List<Stranded>()
  for candidate in candidates {
    Candidate { who, earlier, .. } = candidate
    if planner.has_working_plan(school, who, earlier, edit budget) { continue }
    if planner.shown_or_missed(school, who, earlier, edit budget) is :not_found(stuck_on) {
      stranded.push(Stranded { candidate, stuck_on })
    }
  }

  stranded
}

// The earliest later last term that gives them a plan, if the latest does.
fn later_last_term(school: School, each: Candidate, edit budget: Budget) -> Term? {
  claim if result is some(last_term) { has_plan_until(school, each, last_term) }

  latest = apprentice.latest_last_term(each.who.first_term)
  if latest == each.who.last_term { return none }
  var who = Apprentice { ..each.who, last_term: latest }
  if planner.shown_or_missed(school, who, each.earlier, edit budget) is :not_found(_) {
    return none
  }

  for term in max(Int(each.who.last_term) + 1, Int(school.term))..Int(latest) {
    invariant identical(who, Apprentice { ..each.who, last_term: who.last_term })

    who = Apprentice { ..who, last_term: Term(term) }
    outcome = try planner.shown_if_affordable(school, who, each.earlier, edit budget)
    if outcome is :planned(_) { return Term(term) }
  }

  latest
}
