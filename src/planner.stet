// Finds a verified plan for one apprentice. Which function to call depends on the job:
//
//   shown                You need one apprentice's plan, and have no budget.
//   shown_if_affordable  You need it exactly, but can stop once the budget is spent.
//   shown_at_any_cost    You need it exactly, and can't stop.
//   shown_or_missed      You're going through many people, and may wrongly find someone no plan.
//   has_working_plan     You hope to learn without a search that there is one.
//   plan_for             Any valid plan will do, and you choose the effort.
import ./allowance
import ./apprentice { Apprentice }
import ./catalog { Code }
import ./effort { Budget, Effort }
import ./plan { Plan }
import ./problem
import ./promises
import ./school { School }
import ./search
import ./terms { Term }

// There's no case for "impossible", since the search never shows that. `stuck_on` is a hint: the
// courses that it saw no way to take, where a requirement falls short without them.
pub type Outcome = planned(Plan) | not_found(stuck_on: List<Code>)

// `earlier` has the plans that the apprentice was given before, from the oldest. What's left of one
// is kept while it's valid, unless there's now a plan with fewer courses.
pub fn plan_for(
  school: School,
  who: Apprentice,
  earlier: [Frozen<Plan>],
  edit effort: Effort,
) -> Outcome {
  claim if result is :planned(found) { promises.are_kept(school, who, found) }

  // However little effort there is, nobody loses a plan that still works, or gets a longer one.
  claim every given in earlier {
    if promises.are_kept(school, who, given.remainder(who)) {
      result is :planned(found) and found.terms.size <= given.remainder(who).terms.size
    }
  }

  var best = search_for(school, who, edit effort)
  for given in reverse earlier {
    kept = given.remainder(who)
    if best is :planned(found) and found.terms.size < kept.terms.size { continue }
    if kept.is_valid(school, who) { best = :planned(kept) }
  }

  best
}

// The plan that the apprentice sees. The same records always give the same one.
pub fn shown(school: School, who: Apprentice, earlier: [Frozen<Plan>]) -> Outcome {
  claim if result is :planned(found) { promises.are_kept(school, who, found) }

  var effort = Effort(allowance.search_before_retries)
  plan_for(school, who, earlier, edit effort)
}

// The same as `shown`, but paid for from a budget, and none if that's spent. A search with less
// effort could take another path, so neither its plan nor its failure says what would be shown.
pub fn shown_if_affordable(
  school: School,
  who: Apprentice,
  earlier: [Frozen<Plan>],
  edit budget: Budget,
) -> Outcome? {
  claim if result is some(outcome) {
    if shown(school, who, earlier) returns seen { identical(seen, outcome) }
  }

  if budget.is_spent() { none } else { shown_at_any_cost(school, who, earlier, edit budget) }
}

// The same as `shown`, and charged to the budget even if that's spent.
pub fn shown_at_any_cost(
  school: School,
  who: Apprentice,
  earlier: [Frozen<Plan>],
  edit budget: Budget,
) -> Outcome {
  claim if shown(school, who, earlier) returns seen { identical(seen, result) }

  var effort = Effort(allowance.search_before_retries)
  outcome = plan_for(school, who, earlier, edit effort)
  steps =
    allowance.search_before_retries - effort.left + earlier.sum(given => steps_to_check(given))
  match outcome {
    :planned(found) => budget.spend_unrationed(steps + steps_to_check(found))
    :not_found(_) => budget.spend(steps)
  }

  outcome
}

// A plan that this returns is the one that would be shown, but it may miss one. Once failed
// searches have brought on the rationing, a full search is only made where a rationed one succeeds.
pub fn shown_or_missed(
  school: School,
  who: Apprentice,
  earlier: [Frozen<Plan>],
  edit budget: Budget,
) -> Outcome {
  claim if result is :planned(_) {
    if shown(school, who, earlier) returns seen { identical(seen, result) }
  }

  if budget.is_rationed()
      and budget.lend(share => plan_for(school, who, earlier, edit share)) is :not_found(stuck_on) {
    return :not_found(stuck_on)
  }

  shown_if_affordable(school, who, earlier, edit budget) else :not_found([])
}

// Whether one of the earlier plans still works, which shows without a search that there is a plan.
pub fn has_working_plan(
  school: School,
  who: Apprentice,
  earlier: [Frozen<Plan>],
  edit budget: Budget,
) -> Bool {
  claim if result {
    if shown(school, who, earlier) returns seen { seen is :planned(_) }
  }

  budget.spend_unrationed(earlier.sum(given => steps_to_check(given)))
  earlier.any(given => given.remainder(who).is_valid(school, who))
}

fn steps_to_check(plan: Plan) -> Int { 500 * (plan.terms.size + plan.uses.size) }

// Returns the plans to keep in place of `earlier` when this pass is added to the record, or none if
// it isn't one that the apprentice's plan shows for the current term.
//
// A shorter plan can turn up between two passes of one term. There's no telling yet which of the
// two the apprentice is following, so the older one stays for as long as it works.
pub fn plans_to_keep_for_pass(
  school: School,
  who: Apprentice,
  earlier: [Frozen<Plan>],
  passed: Code,
  term: Term,
) -> List<Frozen<Plan>>? {
  claim if shown(school, who, earlier) returns :planned(seen) {
    if term == school.term and seen.terms.get(passed) == term {
      result is some(plans) and any given in plans { given.remainder(who) == seen }
    }
  }

  claim if result is some(plans) {
    every given in earlier {
      if promises.are_kept(school, who, given.remainder(who)) { plans.has(given) }
    }
  }

  if term != school.term { return none }
  :planned(followed) = shown(school, who, earlier) else return none
  if followed.terms.get(passed) != term { return none }

  var kept = earlier.filter(given => given.remainder(who).is_valid(school, who))
  if not kept.any(given => given.remainder(who) == followed) { kept.push(Frozen.of(followed)) }
  kept
}

fn search_for(school: School, who: Apprentice, edit effort: Effort) -> Outcome {
  claim if result is :planned(found) { promises.are_kept(school, who, found) }

  posed = problem.pose(school, who, none, edit effort) else return :not_found([])
  proposed = search.find(posed, edit effort) else return :not_found(posed.stuck_on())
  if not proposed.is_valid(school, who) { panic("the search proposed an invalid plan") }
  :planned(proposed)
}
