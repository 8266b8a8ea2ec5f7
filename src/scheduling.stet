// Works out whose plans have to be kept when an extra run is scheduled. One more run breaks no
// plan, but it sends the search down other paths, and those may not lead to one.
import ./allowance
import ./apprentice { Apprentice }
import ./candidate { Candidate }
import ./effort { Budget, Effort }
import ./plan { Plan }
import ./planner
import ./problem
import ./promises
import ./school { Run, School }

// Returns the plans to keep in place of their earlier ones, if they'd otherwise lose the plan that
// they're shown `before` the run is added. It charges the budget, but doesn't stop when that's
// spent.
pub fn plans_to_keep_for_run(
  run: Run,
  before: School,
  after: School,
  each: Candidate,
  edit budget: Budget,
) -> List<Frozen<Plan>>? {
  claim if promises.only_adds_extra_runs(after, before) and could_matter(run, after, each.who) {
    if planner.shown(before, each.who, each.earlier) returns :planned(_) {
      if planner.shown(after, each.who, result else each.earlier) returns seen {
        seen is :planned(_)
      }
    }
  }

  Candidate { who, earlier, .. } = each
  if not could_matter(run, after, who) { return none }
  if planner.has_working_plan(after, who, earlier, edit budget) { return none }

  // One search settles it for most people. Once many have failed, this is the likelier one to.
  if budget.is_rationed()
      and planner.shown_at_any_cost(before, who, earlier, edit budget) is :not_found(_) {
    return none
  }

  if planner.shown_at_any_cost(after, who, earlier, edit budget) is :planned(_) { return none }
  :planned(current) = planner.shown_at_any_cost(before, who, earlier, edit budget) else return none

  prove if promises.only_adds_extra_runs(after, before) {
    promises.are_kept(after, who, current.remainder(who))
  } by {
    promises.extra_runs_break_no_plan(before, after, who, current)
    promises.valid_plan_is_all_left(after, who, current)
  }

  earlier + [Frozen.of(current)]
}

fn could_matter(run: Run, school: School, who: Apprentice) -> Bool {
  not runs_that_could_matter([run], school, who).is_empty()
}

// The school has all of these runs. Any that this leaves out makes no difference to their search.
pub fn runs_that_could_matter(runs: [Run], school: School, who: Apprentice) -> List<Run> {
  open = runs.filter(run => {
    who.first_term <= run.term <= who.last_term and not who.passes.has(run.course)
  })

  if open.is_empty() { return open }
  var effort = Effort(allowance.search_before_retries)
  posed = problem.pose(school, who, none, edit effort) else return open
  open.filter(run => posed.courses.any(node => node.code == run.course))
}
